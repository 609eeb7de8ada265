// Saves one history to two real folders, and two histories to one.

import io
import undohistory { History }
import undohistory/storage { Storage }
import ../demo/real_file { RealFile }
import ./checking { check }

fn fresh() -> History { History.start_over([0; 4], 4096) }

fn save(edit history: History, edit file: RealFile) {
  with Storage = edit file { history.save() }
}

fn check_reopened(edit file: RealFile, parameters: [u8], step_count: Size) {
  history = with Storage = edit file { History.open([0; 4], 4096) }
  check(history.parameters == parameters, "it reopens at {parameters.map(byte => Int(byte))}")
  check(history.steps().size == step_count, "it reopens with {step_count} steps")
}

fn save_as(folder: Path) {
  var a = RealFile.open("{folder}/a"), b = RealFile.open("{folder}/b"), history = fresh()
  history.set(0, [1])
  save(edit history, edit a)
  save(edit history, edit b)
  check_reopened(edit a, [1, 0, 0, 0], 2)
  check_reopened(edit b, [1, 0, 0, 0], 2)

  history.set(1, [2])
  save(edit history, edit b)
  history.set(2, [3])
  save(edit history, edit a)
  check_reopened(edit b, [1, 2, 0, 0], 3)
  check_reopened(edit a, [1, 2, 3, 0], 4)
}

fn share(folder: Path) {
  var file = RealFile.open("{folder}/shared"), h = fresh(), g = fresh()
  h.set(0, [1])
  save(edit h, edit file)
  g.set(0, [9])
  save(edit g, edit file)
  h.set(1, [2])
  save(edit h, edit file)
  check_reopened(edit file, [1, 2, 0, 0], 3)
  save(edit g, edit file)
  check_reopened(edit file, [9, 0, 0, 0], 2)
}

fn main() {
  io.with_temp_folder(folder => {
    save_as(folder)
    share(folder)
  })
}
