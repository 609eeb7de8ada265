// What a save puts in the journal's payload.
//
// The first payload in a file begins with the size of the parameters. After that, each has:
// - the next id, the current one, and how far beyond that `last_undone` is
// - 0 if the bookmarks are unchanged, or else one more than their count, and the gaps between them
// - the size of the drag's patch, and that patch
// - the records of the steps that are new
//
// The numbers are LEB128.

import cursor
import leb128
import ./patch
import ./tree { StepId, Tree }

// All that's saved besides the steps.
pub data Marks {
  next_id: StepId,
  current: StepId,
  last_undone: StepId,  // where retracing every undo would lead, which may be the current step
  bookmarks: List<StepId>,  // in ascending order
  drag: List<u8>,  // the patch from the current step to the sound, which is empty outside a drag
}

// A history as a file has it. Each of its marks names a step in its tree.
pub data Stored { tree: Tree, marks: Marks, undone: List<StepId> }

// Whether these marks make sense with this tree.
pub spec fn Marks.suit(self, tree: Tree, undone: [StepId]) -> Bool {
  @next_id > tree.last_id()
    and tree.has(@current)
    and tree.leads_up(undone, @current)
    and @last_undone == (undone.first() else @current)
    and patch.fits(@drag, tree.parameter_size)
    and is_ascending(@bookmarks)
    and every id in @bookmarks { tree.has(id) }
}

pub spec fn is_ascending(ids: [StepId]) -> Bool {
  every later, id in ids {
    every earlier in 0..later { ids[earlier] < id }
  }
}

// Returns the payload that starts a file.
pub fn whole(tree: Tree, marks: Marks) -> List<u8> {
  var out = List<u8>()
  leb128.put(edit out, u64(tree.parameter_size))
  put_marks(edit out, marks, [])
  out.extend(tree.records)
  out
}

pub fn whole_size(tree: Tree, marks: Marks) -> Size {
  head_size(tree.parameter_size, marks) + tree.records.size
}

// How much of the first payload comes before the steps.
pub fn head_size(parameter_size: Size, marks: Marks) -> Size {
  whole(Tree.new(parameter_size), marks).size
}

// Returns a payload that follows one whose marks were `earlier`.
pub fn update(earlier: Marks, marks: Marks, new_records: [u8]) -> List<u8> {
  var out = List<u8>()
  put_marks(edit out, marks, earlier.bookmarks)
  out.extend(new_records)
  out
}

fn put_marks(edit out: List<u8>, marks: Marks, earlier_bookmarks: [StepId]) {
  leb128.put(edit out, u64(marks.next_id))
  leb128.put(edit out, u64(marks.current))
  leb128.put(edit out, u64(marks.last_undone - marks.current))
  if marks.bookmarks == earlier_bookmarks {
    leb128.put(edit out, 0)
  } else {
    leb128.put(edit out, u64(marks.bookmarks.size + 1))
    var previous: StepId = 0
    for id in marks.bookmarks {
      leb128.put(edit out, u64(id - previous))
      previous = id
    }
  }

  cursor.put_length_prefixed(edit out, marks.drag)
}

// Returns the history as of the last payload, or none if the payloads make no sense.
pub fn load(payloads: [[u8]]) -> Stored? {
  claim if result is some(stored) { stored.marks.suit(stored.tree, stored.undone) }

  var first = cursor.new(try payloads.first())
  var tree = Tree.new(first.varint_size() catch _ { return none })
  var marks = Marks { next_id: 0, current: 0, last_undone: 0, bookmarks: [], drag: [] }
  for index, payload in payloads {
    invariant is_ascending(marks.bookmarks)

    var input = cursor.new(if index == 0 { first.rest } else { payload })
    read_marks(edit input, edit marks) catch _ { return none }
    if not tree.load(input.rest) { return none }
  }

  if marks.next_id <= tree.last_id() or not patch.is_valid(marks.drag, tree.parameter_size) {
    return none
  }

  if marks.bookmarks.any(id => tree.find(id) is none) { return none }
  undone = try tree.path(try tree.find(marks.last_undone), try tree.find(marks.current))
  Stored { tree, marks, undone }
}

data BadBookmark {}

fn read_marks(edit input: cursor.Cursor, edit marks: Marks) {
  claim if succeeds and is_ascending(old marks.bookmarks) { is_ascending(marks.bookmarks) }

  marks.next_id = StepId(input.varint_size())
  marks.current = StepId(input.varint_size())
  marks.last_undone = marks.current + StepId(input.varint_size())
  count = input.varint_size()
  if count > 0 { marks.bookmarks.clear() }

  var id: Size = 0
  for _ in 1..count {
    invariant if count > 0 {
      is_ascending(marks.bookmarks) and every other in marks.bookmarks { other <= StepId(id) }
    } else {
      marks.bookmarks == old marks.bookmarks
    }

    gap = input.varint_size()
    if gap == 0 { fail BadBookmark {} }
    id = Size.of(id + gap) else fail BadBookmark {}
    marks.bookmarks.push(StepId(id))
  }

  marks.drag = input.length_prefixed()
}
