// Makes whole-sector writes atomic, on persistent memory that promises it for only eight bytes.

pub module

import ./device
import ./errors
import ./layout
import ./memory
import ./simulated

pub type StepSize = device.StepSize

pub trait Memory = memory.Memory
pub type SimulatedMemory = simulated.SimulatedMemory
pub type Geometry = layout.Geometry
pub type Device<M: Memory> = device.Device<M>
pub type Writer = device.Writer
pub type Reader = device.Reader
pub type Part = device.Part
pub type Progress = device.Progress
pub type Error = errors.Error

// Whether a memory holds a device. Ask this to choose between `Device.recover` and `Device.format`,
// since neither gives the memory back if it fails. It's also false of a device whose first word is
// damaged, so don't format a memory that ought to hold one.
pub fn is_formatted<M: Memory>(memory: M) -> Bool { layout.is_formatted(memory) }
