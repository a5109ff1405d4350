// The device locks no sector for a payment, so README.md has to tell the caller to.

import random
import untearable { Geometry, Part, Writer }
import ./helpers { TestDevice, contents, formatted, run_writer }

const readme: [u8] = embed "../README.md"

// Four accounts, of which the first has 500.
fn ledger() -> TestDevice {
  var device = formatted(Geometry { sector_size: 8, sectors: 4, writers: 4 })
  device.write(Writer(0), 0, u64(500).le_bytes())
  device
}

fn balances(device: TestDevice) -> List<u64> {
  List.filled_by(4, account => contents(device, account).load_le64(0))
}

fn begin_payment(edit device: TestDevice, writers: [Int; 2], accounts: [Int; 2], amount: u64) {
  [payer, payee] = accounts
  before = balances(device)
  device.begin_group([
    Part { writer: Writer(writers[0]), sector: payer, bytes: (before[payer] - amount).le_bytes() },
    Part { writer: Writer(writers[1]), sector: payee, bytes: (before[payee] + amount).le_bytes() },
  ])
}

test "two payments that overlap are both done, and the last to commit wins" {
  var device = ledger()
  begin_payment(edit device, writers: [0, 1], accounts: [0, 1], amount: 300)
  begin_payment(edit device, writers: [2, 3], accounts: [0, 2], amount: 300)
  expect run_writer(edit device, Writer(0)) == :done and run_writer(edit device, Writer(2)) == :done
  expect balances(device) == [200, 300, 300, 0]
}

test "a late cancel drops the payment that has its writer now" {
  var device = ledger()
  begin_payment(edit device, writers: [0, 1], accounts: [0, 1], amount: 300)
  expect run_writer(edit device, Writer(0)) == :done
  begin_payment(edit device, writers: [2, 1], accounts: [0, 2], amount: 100)
  expect device.cancel_write(Writer(1))
  expect device.step_writer(Writer(2)) fails :canceled
  expect balances(device) == [200, 300, 0, 0]
}

test "README.md warns of both beside its payment" {
  from_payment = readme.cut_bytes("device.write_group(").1 else panic("it shows no payment")
  (beside, _) = from_payment.cut_bytes("\n## ")
  expect beside.contains(each("commits last wins", "keep other writes off", "late cancel"))
}

data Payment { writers: [Int; 2], accounts: [Int; 2], amount: u64 }

test "a caller that holds a payment's sectors and writers until it ends has exact books" (
  seed: u64,
) {
  var rng = random.new(seed), device = ledger(), books = balances(device), held = List<Payment>()
  for _ in 0..1000 {
    accounts = [rng.below(4), rng.below(4)]
    writers = [rng.below(4), rng.below(4)]
    is_held = held.any(other => {
      accounts.any(n => other.accounts.has(n)) or writers.any(n => other.writers.has(n))
    })

    if not is_held and accounts[0] != accounts[1] and writers[0] != writers[1] {
      amount = u64(rng.between(0, Int(books[accounts[0]])))
      begin_payment(edit device, writers, accounts, amount)
      held.push(Payment { writers, accounts, amount })
    }

    rng.shuffle(edit held)
    payment = held.pop() else continue
    writer = Writer(payment.writers[rng.below(2)])
    if rng.below(20) == 0 and device.cancel_write(writer) { continue }
    if device.step_writer(writer) == :done {
      books[payment.accounts[0]] -= payment.amount
      books[payment.accounts[1]] += payment.amount
    } else {
      held.push(payment)
    }

    expect balances(device).sum() == 500
    for account, balance in balances(device) {
      expect balance == books[account] or held.any(other => other.accounts.has(account))
    }
  }
}
