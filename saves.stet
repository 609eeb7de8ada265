// What a save puts in the journal's payload.
//
// The first payload in a file begins with the size of the parameters. After that, each has:
// - the next id, the current one, and how far beyond that `last_undone` is
// - 0 if the bookmarks are unchanged, or else one more than their count, and the gaps between them
// - the size of the drag's patch, and that patch
// - in the first only, and unless it's 0, a zero and then the number of the parameters' layout
// - the records of the steps that are new
//
// The numbers are LEB128. No step's record starts with a zero, so a version of this package from
// before layouts refuses a file that has one.

part proofs/saves

import cursor
import leb128
import ./patch
import ./tree {
  StepId, Tree, descendants_are_newer, no_record_starts_with_zero, records_settle_steps,
}

// A larger number wouldn't load.
pub const max_next_id = 1 << 56

// All that's saved besides the steps.
pub data Marks {
  next_id: StepId,
  current: StepId,
  last_undone: StepId,  // where retracing every undo would lead, which may be the current step
  bookmarks: List<StepId>,  // in ascending order
  drag: List<u8>,  // the patch from the current step to the sound, which is empty outside a drag
  layout: u16 = 0,  // how the plugin lays out its parameters, which is the same throughout a file
} where Int(next_id) <= max_next_id

// A history as a file has it. Each of its marks names a step in its tree.
pub data Stored { tree: Tree, marks: Marks, undone: List<StepId> }

// Whether these marks make sense with this tree.
pub spec fn Marks.suit(self, tree: Tree, undone: [StepId]) -> Bool {
  @next_id > tree.last_id()
    and tree.has(@current)
    and tree.leads_up(undone, @current)
    and @last_undone == (undone.first() else @current)
    and patch.fits(@drag, tree.parameter_size)
    and is_ascending(@bookmarks)
    and every id in @bookmarks { tree.has(id) }
}

pub spec fn is_ascending(ids: [StepId]) -> Bool {
  every later, id in ids {
    every earlier in 0..later { ids[earlier] < id }
  }
}

pub spec fn whole_bytes(tree: Tree, marks: Marks) -> [u8] {
  head_bytes(tree.parameter_size, marks) + tree.records
}

pub spec fn head_bytes(parameter_size: Size, marks: Marks) -> [u8] {
  leb128.encoding(parameter_size) + marks_bytes(marks, []) + layout_bytes(marks.layout)
}

spec fn layout_bytes(layout: u16) -> [u8] {
  if layout == 0 { [] } else { number(0) + number(layout) }
}

pub spec fn marks_bytes(marks: Marks, earlier_bookmarks: [StepId]) -> [u8] {
  number(Int(marks.next_id))
    + number(Int(marks.current))
    + number(Int(marks.last_undone) - Int(marks.current))
    + bookmarks_bytes(marks.bookmarks, earlier_bookmarks)
    + number(marks.drag.size)
    + marks.drag
}

spec fn bookmarks_bytes(ids: [StepId], earlier: [StepId]) -> [u8] {
  if ids == earlier { number(0) } else { number(ids.size + 1) + gaps(ids, 0) }
}

// The gaps before the ids, starting with the one at `from`.
spec fn gaps(ids: [StepId], from: Int) -> [u8] {
  decreases ids.size - from

  id = ids.get(from) else return []
  number(Int(id) - Int(ids.get(from - 1) else 0)) + gaps(ids, from + 1)
}

spec fn number(value: Int) -> [u8] { leb128.encoding(max(value, 0)) }

// Whether these are the payloads of these saves, where each adds to the steps of the one before.
pub spec fn spell(payloads: [[u8]], saves: [Stored]) -> Bool {
  payloads.size == saves.size > 0 and every index, save in saves {
    save.marks.suit(save.tree, save.undone)
      and if saves.get(index - 1) is some(earlier) {
        earlier.tree.is_start_of(save.tree)
          and earlier.marks.layout == save.marks.layout
          and payloads[index]
            == marks_bytes(save.marks, earlier.marks.bookmarks)
              + save.tree.records[earlier.tree.records.size..]
      } else {
        payloads[index] == whole_bytes(save.tree, save.marks)
      }
  }
}

// Whether both have the same steps, with the same parents and bytes, and the same marks.
pub spec fn Stored.is_same_as(self, other: Stored) -> Bool {
  @tree.extends(other.tree)
    and other.tree.extends(@tree)
    and @marks == other.marks
    and @undone == other.undone
}

// Returns the payload that starts a file.
pub fn whole(tree: Tree, marks: Marks) -> List<u8> {
  claim result == whole_bytes(tree, marks)

  var out = List<u8>()
  leb128.put(edit out, u64(tree.parameter_size))
  put_marks(edit out, marks, [])
  if marks.layout != 0 {
    leb128.put(edit out, 0)
    leb128.put(edit out, marks.layout)
  }

  out.extend(tree.records)
  out
}

pub fn whole_size(tree: Tree, marks: Marks) -> Size {
  claim result == whole_bytes(tree, marks).size

  head_size(tree.parameter_size, marks) + tree.records.size
}

// How much of the first payload comes before the steps.
pub fn head_size(parameter_size: Size, marks: Marks) -> Size {
  claim result == head_bytes(parameter_size, marks).size

  whole(Tree.new(parameter_size), marks).size
}

// Returns a payload that follows one whose marks were `earlier`.
pub fn update(earlier: Marks, marks: Marks, new_records: [u8]) -> List<u8> {
  claim result == marks_bytes(marks, earlier.bookmarks) + new_records

  var out = List<u8>()
  put_marks(edit out, marks, earlier.bookmarks)
  out.extend(new_records)
  out
}

fn put_marks(edit out: List<u8>, marks: Marks, earlier_bookmarks: [StepId]) {
  claim out == old out + marks_bytes(marks, earlier_bookmarks)

  leb128.put(edit out, u64(marks.next_id))
  leb128.put(edit out, u64(marks.current))
  leb128.put(edit out, u64(marks.last_undone - marks.current))
  put_bookmarks(edit out, marks.bookmarks, earlier_bookmarks)
  cursor.put_length_prefixed(edit out, marks.drag)
}

fn put_bookmarks(edit out: List<u8>, ids: [StepId], earlier: [StepId]) {
  claim out == old out + bookmarks_bytes(ids, earlier)

  if ids == earlier {
    leb128.put(edit out, 0)
    return
  }

  leb128.put(edit out, u64(ids.size + 1))
  var previous: StepId = 0
  for index, id in ids {
    invariant previous == (ids.get(index - 1) else 0)
    invariant out + gaps(ids, index) == old out + number(ids.size + 1) + gaps(ids, 0)

    leb128.put(edit out, u64(id - previous))
    previous = id
  }
}

// Returns the history as of the last payload, or none if the payloads make no sense.
pub fn load(payloads: [[u8]]) -> Stored? {
  claim never panics
  claim if result is some(stored) { stored.marks.suit(stored.tree, stored.undone) }
  claim every saves: List<Stored> {
    if spell(payloads, saves) {
      result is some(stored) and stored.is_same_as(saves[saves.size - 1])
    }
  }

  var first = cursor.new(try payloads.first())
  var tree = Tree.new(first.varint_size() catch _ { return none })
  var marks = Marks { next_id: 0, current: 0, last_undone: 0, bookmarks: [], drag: [] }
  for index, payload in payloads {
    invariant is_ascending(marks.bookmarks)
    invariant every saves: List<Stored> {
      if spell(payloads, saves) {
        tree.parameter_size == saves[max(index - 1, 0)].tree.parameter_size
          and if saves.get(index - 1) is some(earlier) {
            tree.records == earlier.tree.records and marks == earlier.marks
          } else {
            tree.records == [] and marks.bookmarks == []
          }
      }
    }

    var input = cursor.new(if index == 0 { first.rest } else { payload })
    prove every saves: List<Stored> {
      if spell(payloads, saves) {
        saves[index].marks.is_writable()
          and tree.is_start_of(saves[index].tree)
          and input.rest
            == marks_bytes(saves[index].marks, marks.bookmarks)
              + (if index == 0 { layout_bytes(saves[index].marks.layout) } else { [] })
              + saves[index].tree.records[tree.records.size..]
      }
    } by {
      suited_marks_are_writable(saves[index])
    }

    read_marks(edit input, edit marks) catch _ { return none }
    if index == 0 {
      prove every saves: List<Stored> {
        if spell(payloads, saves) { saves[0].tree.records.first() != 0 }
      } by {
        no_record_starts_with_zero(saves[0].tree)
      }

      marks.layout = try read_layout(edit input)
    }

    if not tree.load(input.rest) { return none }
  }

  prove every saves: List<Stored> {
    if spell(payloads, saves) {
      tree.extends(saves[saves.size - 1].tree) and saves[saves.size - 1].tree.extends(tree)
    }
  } by {
    records_settle_steps(tree, saves[saves.size - 1].tree)
  }

  prove every saves: List<Stored> {
    if spell(payloads, saves) {
      marks == saves[saves.size - 1].marks and marks.suit(tree, saves[saves.size - 1].undone)
    }
  }

  if marks.next_id <= tree.last_id() or not patch.is_valid(marks.drag, tree.parameter_size) {
    return none
  }

  if marks.bookmarks.any(id => tree.find(id) is none) { return none }
  undone = try tree.path(try tree.find(marks.last_undone), try tree.find(marks.current))
  Stored { tree, marks, undone }
}

fn read_layout(edit input: cursor.Cursor) -> u16? {
  claim every layout: u16 {
    every records: List<u8> {
      if old input.rest == layout_bytes(layout) + records and records.first() != 0 {
        result == layout and input.rest == records
      }
    }
  }

  if input.rest.first() != 0 { return 0 }
  _ = read_number(edit input) catch _ { return none }
  layout = read_number(edit input) catch _ { return none }
  if layout == 0 { none } else { u16.of(layout) }
}

data BadBookmark {}

fn read_marks(edit input: cursor.Cursor, edit marks: Marks) {
  claim if succeeds and is_ascending(old marks.bookmarks) { is_ascending(marks.bookmarks) }
  claim every written: Marks {
    spec bytes = marks_bytes(written, old marks.bookmarks)
    if written.is_writable() and (old input.rest).starts_with(bytes) {
      succeeds
        and marks == Marks { ..written, layout: old marks.layout }
        and old input.rest == bytes + input.rest
    }
  }

  marks.next_id = StepId(read_number(edit input))
  marks.current = StepId(read_number(edit input))
  marks.last_undone = marks.current + StepId(read_number(edit input))
  read_bookmarks(edit input, edit marks.bookmarks)
  marks.drag = input.length_prefixed()
}

fn read_bookmarks(edit input: cursor.Cursor, edit ids: List<StepId>) {
  claim if succeeds and is_ascending(old ids) { is_ascending(ids) }
  claim every written: List<StepId> {
    spec bytes = bookmarks_bytes(written, old ids)
    if are_writable(written) and (old input.rest).starts_with(bytes) {
      succeeds and ids == written and old input.rest == bytes + input.rest
    }
  }

  count = read_number(edit input)
  if count == 0 { return }

  ids.clear()
  var id: Size = 0
  for index in 0..count - 1 {
    invariant ids.size == index and is_ascending(ids) and StepId(id) == (ids.last() else 0)
    invariant every written: List<StepId> {
      spec bytes = bookmarks_bytes(written, old ids)
      if are_writable(written) and (old input.rest).starts_with(bytes) {
        count == written.size + 1
          and ids == written[..index]
          and input.rest == gaps(written, index) + (old input.rest)[bytes.size..]
      }
    }

    gap = read_number(edit input)
    if gap == 0 { fail BadBookmark {} }
    id = Size.of(id + gap) else fail BadBookmark {}
    ids.push(StepId(id))
  }
}

fn read_number(edit input: cursor.Cursor) -> Size {
  claim every value: Size {
    if (old input.rest).starts_with(number(value)) {
      succeeds and result == value and old input.rest == number(value) + input.rest
    }
  }

  input.varint_size()
}
