// Why a call was refused. A call that fails has changed no sector.

pub type Error =
  | bad_geometry
  | too_small(Size)  // This holds the number of bytes that are needed.
  | not_formatted
  | damaged
  | no_such_sector
  | wrong_size
  | no_such_writer
  | no_such_reader
  | busy
  | would_wait
  | not_read_yet
  | empty_group
  | repeated_writer
  | repeated_sector
  | canceled

Error is Shown {
  fn text(self) -> Text {
    match self {
      :bad_geometry => "a device needs a writer, a sector of whole words, and at most 2^56 bytes"
      :too_small(needed) => "the memory is too small, as the device needs {needed} bytes"
      :not_formatted => "the memory doesn't hold a device"
      :damaged => "the device's header, a log or the map is damaged"
      :no_such_sector => "there's no such sector"
      :wrong_size => "the bytes have to be exactly one sector"
      :no_such_writer => "there's no such writer"
      :no_such_reader => "there's no such reader"
      :busy => "that writer or reader hasn't finished its last sector"
      :would_wait => "another writer or a reader has to take some steps first"
      :not_read_yet => "that reader doesn't have a whole sector"
      :empty_group => "a group needs at least one part"
      :repeated_writer => "two parts of the group have the same writer"
      :repeated_sector => "two parts of the group have the same sector"
      :canceled => "that writer's write was canceled"
    }
  }
}
