// Fills a file twice over, and times each kind of call. The disk is simulated, so syncs are free.
//
// Its arguments are the size of the parameters and the limit on the file, in bytes.

import random
import undohistory { Conversion, FileSize, History }
import undohistory/simulated { SimulatedDisk }
import undohistory/storage { Storage }

const steps_per_save = 100

fn nanoseconds_each<E>(count: Int, work: fn() fails E) -> Int fails E {
  start = Clock.monotonic()
  for _ in 0..count { work() }
  (Clock.monotonic() - start).micros() * 1000 / count
}

fn add_knob(block: [u8]) -> List<u8>? { [9, 9, 9, 9] + block }

fn time_upgrade(size: Size, limit: FileSize) {
  conversions = [Conversion { from: 0, size, convert: add_knob }]
  start = Clock.monotonic()
  var upgraded = History.open(List.filled(size + 4, u8(0)), limit, 1, conversions)
  took = Clock.monotonic() - start
  ids = upgraded.steps()
  var rng = random.new(1)
  jump = nanoseconds_each(10_000, () => upgraded.jump(ids[rng.below(ids.size)]))
  Console.print("upgrade: {took}, and then {jump} ns for a jump")
}

fn run(size: Size, limit: FileSize) {
  defaults = List.filled(size, u8(0))
  var history = History.open(defaults, limit), rng = random.new(1)

  start = Clock.monotonic()
  var made = 0, pruned = 0, slowest = 0s, saving = 0s
  while pruned <= made / 2 {
    for _ in 0..steps_per_save {
      if rng.below(10) == 0 { history.undo() }
      history.set(4 * rng.below(size / 4), u32.wrap(rng.next()).le_bytes())
    }

    made += steps_per_save
    before = Clock.monotonic()
    pruned += history.save()
    took = Clock.monotonic() - before
    saving += took
    slowest = max(slowest, took)
  }

  editing = Clock.monotonic() - start - saving
  Console.print("set:   {editing.micros() * 1000 / made} ns, for {made} steps")
  Console.print("save:  {saving.micros() * steps_per_save / made} us, and {slowest} at worst")

  opening = Clock.monotonic()
  var reopened = History.open(defaults, limit)
  ids = reopened.steps()
  Console.print("open:  {Clock.monotonic() - opening}, for {ids.size} steps")
  if reopened.parameters != history.parameters { panic("it reopened with another sound") }

  jump = nanoseconds_each(10_000, () => reopened.jump(ids[rng.below(ids.size)]))
  Console.print("jump:  {jump} ns")
  drag = nanoseconds_each(10_000_000, () => reopened.drag(0, u32.wrap(rng.next()).le_bytes()))
  Console.print("drag:  {drag} ns")
}

fn main() -> u8 {
  numbers = Env.args().filter_map(arg => arg.to_int())
  if numbers.size != 2 or not 4 <= numbers[0] <= numbers[1] < 1 << 32 {
    Log.line("usage: bench PARAMETER_BYTES FILE_BYTES")
    return 2
  }

  with Storage = SimulatedDisk.new() {
    run(numbers[0], numbers[1])
    time_upgrade(numbers[0], numbers[1])
  }

  0
}
