// A power cut can leave the sectors of any deleted file where an append was going.

import undohistory { History }
import undohistory/simulated { SimulatedDisk }
import undohistory/storage { Storage }

const defaults = [u8(0); 200]
const limit = 2000

// Each way for a history to come by a new file.
type Start = no_file | start_over | open_backup | salvage_backup

// There are few, so that two sessions often begin alike.
type Edit = first_knob | second_knob | undo
type Edits = List<Edit> where it.size <= 12

data Session { file: List<u8>, sound: List<u8>, step_count: Size }

// Saves at once, and then after each edit.
fn run(start: Start, backup: [u8], edits: [Edit]) -> Session {
  with Storage = SimulatedDisk.new(if start is :no_file { [] } else { backup }) {
    var history = match start {
      :no_file | :open_backup => History.open(defaults, limit)
      :start_over => History.start_over(defaults, limit)
      :salvage_backup => History.salvage(defaults, limit)
    }

    history.save()
    for change in edits {
      match change {
        :first_knob => history.set(0, [history.parameters[0] + 1])
        :second_knob => history.set(1, [history.parameters[1] + 1])
        :undo => history.undo()
      }

      history.save()
    }

    Session {
      file: Storage.contents(),
      sound: history.parameters,
      step_count: history.steps().size,
    }
  }
}

test "no other file's bytes pass as saves, or as damage" (mine: Edits, theirs: Edits, lost: u8) {
  backup = run(:no_file, [], []).file
  own = run(each(Start.all), backup, mine)
  var torn = run(each(Start.all), backup, theirs + [:first_knob; 13]).file
  torn[..own.file.size].copy_from(own.file)
  torn[own.file.size..][..min(lost, torn.size - own.file.size)].fill(0)

  reopened = with Storage = SimulatedDisk.new(torn) { History.open(defaults, limit) }
  expect reopened.parameters == own.sound and reopened.steps().size == own.step_count
}
