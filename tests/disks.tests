// Saving one history to several disks, and several histories to one.

import undohistory { BadFile, DiskFailed, History }
import undohistory/simulated { Fault, SimulatedDisk }
import undohistory/storage { Storage }

const defaults = [u8(0); 4]
const limit = 4096

fn fresh() -> History { History.start_over(defaults, limit) }

fn save(edit history: History, edit disk: SimulatedDisk) {
  with Storage = edit disk { history.save() }
}

fn describe(history: History) -> Text {
  "{history.parameters.map(byte => Int(byte))} with {history.steps()}"
}

// Describes the sound and the steps that a disk has, which a power cut mustn't change.
fn reopened(edit disk: SimulatedDisk) -> Text {
  before = with Storage = edit disk { History.open(defaults, limit) }
  disk.cut_power()
  after = with Storage = edit disk { History.open(defaults, limit) }
  expect describe(after) == describe(before)
  describe(after)
}

test "a history can be saved to a second disk, and then to either" {
  var a = SimulatedDisk.new(), b = SimulatedDisk.new(), history = fresh()
  history.set(0, [1])
  save(edit history, edit a)
  save(edit history, edit b)
  expect reopened(edit a) == "[1, 0, 0, 0] with [1, 2]"
  expect reopened(edit b) == "[1, 0, 0, 0] with [1, 2]"

  history.set(1, [2])
  save(edit history, edit b)
  history.set(2, [3])
  save(edit history, edit a)
  expect reopened(edit b) == "[1, 2, 0, 0] with [1, 2, 3]"
  expect reopened(edit a) == "[1, 2, 3, 0] with [1, 2, 3, 4]"
}

test "where two histories share a disk, the last to save wins" {
  var disk = SimulatedDisk.new(), h = fresh(), g = fresh()
  h.set(0, [1])
  save(edit h, edit disk)
  g.set(0, [9])
  save(edit g, edit disk)
  h.set(1, [2])
  save(edit h, edit disk)
  expect reopened(edit disk) == "[1, 2, 0, 0] with [1, 2, 3]"
  save(edit g, edit disk)
  expect reopened(edit disk) == "[9, 0, 0, 0] with [1, 2]"
}

test "a save to the same disk as the last only adds to the file, and doesn't read it" {
  var history = fresh()
  with Storage = SimulatedDisk.new() {
    history.set(0, [1])
    history.save()
    first = copy Storage.contents()
    history.save()
    expect Storage.bytes_written == first.size
    history.set(1, [2])
    history.save()
    expect Storage.contents().size > first.size and Storage.contents().starts_with(first)
    expect Storage.bytes_written == Storage.contents().size and Storage.read never called
  }
}

// What another program does to a file's bytes as it copies them.
type Spoiling = nothing | flip(u8) | cut(u8) | extend

type Action =
  | change(u8)
  | save
  | save_with_fault(Fault, u8)
  | reopen
  | cut_power
  | back_up
  | put_back(Spoiling)  // The backup may have come from either disk.

// One of two histories does something with one of two disks.
data Turn { is_second_history: Bool, is_second_disk: Bool, action: Action }

// There are too few to fill a file.
type Turns = List<Turn> where it.size <= 100

type Studio {
  histories: List<History> = [fresh(), fresh()],
  disks: List<SimulatedDisk> = [SimulatedDisk.new(), SimulatedDisk.new()],
  // For each history, the disk that its last save went to, if nothing has written there since.
  homes: List<Size?> = [none, none],
  backup: List<u8> = [],
}

fn Studio.take_turn(edit self, turn: Turn) {
  (who, at) = (Int(turn.is_second_history), Int(turn.is_second_disk))
  match turn.action {
    :change(value) => @histories[who].set(value % 4, [value % 3])
    :save => @save(who, at)
    :save_with_fault(fault, calls_before) => {
      @disks[at].schedule(fault, calls_before % 7)
      @save(who, at) catch DiskFailed(_) {
        @homes[who] = none
        @forget(at)
      }

      @disks[at].restart()
    }
    :reopen => {
      @histories[who] = with Storage = edit @disks[at] {
        History.open(defaults, limit) catch BadFile(_) { fresh() }
      }

      @homes[who] = none
    }
    :cut_power => @disks[at].cut_power()
    :back_up => @backup = @disks[at].contents()
    :put_back(spoiling) => {
      @forget(at)
      with Storage = edit @disks[at] {  // It syncs nothing.
        expect Storage.write_copy(spoiled(@backup, spoiling)) is :done
        expect Storage.install_copy() is :done
      }
    }
  }
}

fn spoiled(file: [u8], spoiling: Spoiling) -> List<u8> {
  var bytes = copy file
  match spoiling {
    :nothing => {}
    :flip(at) => if not bytes.is_empty() { bytes[Int(at) % bytes.size] ^= 1 }
    :cut(size) => bytes.truncate(size)
    :extend => bytes.push(0)
  }

  bytes
}

fn Studio.forget(edit self, at: Size) {
  for edit home in @homes {
    if home == at { home = none }
  }
}

fn Studio.save(edit self, who: Size, at: Size) {
  edit history = @histories[who]
  edit disk = @disks[at]
  (was, written) = (copy disk.contents(), disk.bytes_written)
  save(edit history, edit disk)
  if @homes[who] == at {
    expect disk.contents().starts_with(was)
    expect disk.bytes_written - written == disk.contents().size - was.size
  }

  // This is a copy, so that the real disk keeps whatever hasn't been synced.
  var after_cut = copy disk
  after_cut.restart()
  expect reopened(edit after_cut) == describe(history)
  @forget(at)
  @homes[who] = at
}

test "a disk reopens at a save that succeeds, whatever came before" (turns: Turns) {
  var studio = Studio {}
  for turn in turns { studio.take_turn(turn) }
  studio.save(each(0, 1), each(0, 1))
}

test "a backup of the last save isn't taken for the file itself" (spoiling: Spoiling) {
  var studio = Studio {}
  studio.histories[0].set(0, [1])
  studio.save(0, 0)
  at = each(0, 1)
  for (is_second_disk, action) in [(false, Action.back_up), (at == 1, Action.put_back(spoiling))] {
    studio.take_turn(Turn { is_second_history: false, is_second_disk, action })
  }

  studio.histories[0].set(1, [each(0, 2)])
  studio.save(0, at)
}
