// Upgrades a real file of 40,001 steps, and checks the time that takes and the bytes of each step.

import io
import undohistory { Conversion, History, StepId, Upgrade }
import undohistory/storage { Storage }
import ../demo/real_file { RealFile }
import ./checking { check }

const size = 4096
const limit = 1 << 20
const edit_count = 40_000

fn add_knob(block: [u8]) -> List<u8>? { [9, 9, 9, 9] + block }

fn save_at_layout_0() {
  var history = History.open([0; size], limit)
  for n in 0..edit_count { history.set(4 * (n % 1024), u32(n + 1).le_bytes()) }
  history.save()
}

fn check_steps(history: History) {
  check(history.steps().size == edit_count + 1, "every step is kept")
  var expected: List<u8> = [9, 9, 9, 9] + List.filled(size, u8(0))
  check(history.parameters_at(1) == expected, "the first step is converted")
  for n in 0..edit_count {
    expected.store_le32(4 + 4 * (n % 1024), u32(n + 1))
    check(history.parameters_at(StepId(n + 2)) == expected, "each step is converted")
    check(history.parent(StepId(n + 2)) == StepId(n + 1), "each step has its parent")
  }

  check(history.parameters == expected, "the sound is converted")
}

fn run() {
  save_at_layout_0()
  start = Clock.monotonic()
  conversions = [Conversion { from: 0, size, convert: add_knob }]
  var history = History.open([0; size + 4], limit, 1, conversions)
  took = Clock.monotonic() - start
  Console.print("It opened in {took}")
  check(took < 2s, "it opens in under two seconds")
  check(history.upgrade == Upgrade { from: 0, left_out: 0 }, "it's upgraded")
  check_steps(history)
  check(history.save() == 0, "the next save prunes nothing")
  check_steps(History.open([0; size + 4], limit, 1))
}

fn main() {
  io.with_temp_folder(folder => {
    var file = RealFile.open(folder)
    with Storage = edit file { run() }
  })
}
