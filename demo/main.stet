// A session with a three-knob synth, on a simulated disk that loses its power during a save.

import undohistory { DiskFailed, History }
import undohistory/simulated { SimulatedDisk }
import undohistory/storage { Storage }

// The plugin decides the layout. Here each knob is four bytes of float.
table Knob  | default_value: F32 {
  cutoff    | 1000.0
  resonance | 0.25
  gain      | 0.5
}

const max_file_size = 1024

fn Knob.offset(self) -> Int { 4 * Int(self) }

fn defaults() -> List<u8> {
  Knob.all.flat_map(knob => copy knob.default_value.bits().le_bytes()[..])
}

fn turn(edit history: History, knob: Knob, to: F32) {
  from = F32.from_bits(history.parameters.load_le32(knob.offset()))
  for move in 1..=64 {
    history.drag(knob.offset(), (from + (to - from) * F32(move) / 64.0).bits().le_bytes())
  }

  history.end_drag()
}

fn show(event: Str, history: History) {
  knobs = Knob.all.map(knob => {
    "{knob.name} {F32.from_bits(history.parameters.load_le32(knob.offset()))}"
  })

  Console.print("{event}: step {history.current}, {knobs.join(", ")} ({history.steps().size} kept)")
}

fn make_sounds() -> History {
  var history = History.open(defaults(), max_file_size)
  turn(edit history, :cutoff, 440.0)
  history.bookmark(history.current)
  show("Dragged the cutoff, and bookmarked it", history)

  history.undo()
  turn(edit history, :gain, 0.75)
  show("Undid that, and dragged the gain", history)

  for sweep in 1..=192 {
    turn(edit history, :resonance, F32(sweep) / 256.0)
    history.save()
  }

  show("Saved 192 more drags", history)
  history
}

fn main() {
  var disk = SimulatedDisk.new()
  var history = with Storage = edit disk { make_sounds() }

  turn(edit history, :gain, 1.0)
  disk.schedule(:crash, 1)
  _ = with Storage = edit disk { history.save() } catch DiskFailed(_) {
    Console.print("The power failed in the next save")
    0
  }

  disk.cut_power()
  history = with Storage = edit disk { History.open(defaults(), max_file_size) }
  show("Reopened", history)
  history.jump(history.bookmarks[0])
  show("Jumped to the bookmark", history)
  Console.print("The file never held more than {disk.largest_file} of its {max_file_size} bytes")
}
