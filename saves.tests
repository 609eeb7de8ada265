import ./tree { Tree }

// Step 1 has two children, 2 and 3.
fn fork() -> Tree {
  var tree = Tree.new(2)
  _ = tree.add(1, none, [], "aa")
  _ = tree.add(2, 0, [0, 1, 'b'], "ba")
  _ = tree.add(3, 0, [0, 1, 'c'], "ca")
  tree
}

const marks = Marks { next_id: 300, current: 1, last_undone: 2, bookmarks: [1, 3], drag: [1, 1, 9] }

test "a whole history reads back" {
  loaded = load([whole(fork(), marks)]) else panic("it's valid")
  expect loaded.marks == marks and loaded.undone == [2] and loaded.tree.records == fork().records
}

test "an update brings new steps and marks" {
  var tree = fork()
  first = whole(tree, marks)
  saved = tree.records.size
  _ = tree.add(7, 2, [1, 1, 'd'], "cd")
  bookmarks = [1, 3, 7][..each(0, 2, 3)].map(id => StepId(id))
  later = Marks { next_id: 301, current: 3, last_undone: 7, bookmarks, drag: [] }
  loaded = load([first, update(marks, later, tree.records[saved..])]) else panic("it's valid")
  expect loaded.marks == later and loaded.undone == [7] and loaded.tree.records == tree.records
}

test "a layout reads back, and holds for the updates that follow" {
  first = Marks { ..marks, layout: each(0, 1, 127, 128, 65_535) }
  later = Marks { ..first, drag: [] }
  expect load([whole(fork(), first)])?.marks == first
  expect load([whole(fork(), first), update(first, later, [])])?.marks == later
}

test "a layout that's out of range or out of place is refused" {
  head = whole(Tree.new(2), marks)
  expect load([head + [0, 1] + fork().records]) is not none
  expect load([head + [0, 0] + fork().records]) is none
  expect load([head + [0, 0x80, 0x80, 4] + fork().records]) is none
  expect load([head + [0, 1, 0, 2] + fork().records]) is none
  expect load([head + [0]]) is none
  expect load([whole(fork(), marks), update(marks, marks, [0, 1])]) is none
}

// This is how `load` began before there were layouts. If it failed, so did `open` and `salvage`.
fn loads_without_layouts(payload: [u8]) -> Bool {
  var input = cursor.new(payload), found = copy marks
  var tree = Tree.new(input.varint_size())
  read_marks(edit input, edit found)
  tree.load(input.rest)
}

test "a version from before layouts reads layout 0 and no other" {
  for layout in 0..=65_535 {
    payload = whole(fork(), Marks { ..marks, layout: u16(layout) })
    expect loads_without_layouts(payload) == (layout == 0)
  }
}

expect update(marks, Marks { ..marks, drag: [] }, []) == [0xac, 2, 1, 1, 0, 0]

test "marks that don't match the steps are refused" {
  wrong = each(
    Marks { ..marks, next_id: 3 },
    Marks { ..marks, current: 4, last_undone: 4 },
    Marks { ..marks, current: 2, last_undone: 3 },
    Marks { ..marks, bookmarks: [4] },
    Marks { ..marks, bookmarks: [1, 1] },
    Marks { ..marks, drag: [2, 1, 9] },
  )

  expect load([whole(fork(), wrong)]) is none
}

test "whatever loads from a changed payload can be restored" {
  var payload = whole(fork(), Marks { ..marks, layout: each(0, 300) })
  for at in 0..payload.size {
    was = payload[at]
    for byte in [u8(0), 1, 2, 3, 0x7f, 0xff] {
      payload[at] = byte
      loaded = load([payload]) else continue
      var parameters = List.filled(loaded.tree.parameter_size, u8(0))
      for index in 0..loaded.tree.steps.size { loaded.tree.restore(index, edit parameters) }
      expect loaded.tree.find(loaded.marks.current) is not none
    }

    payload[at] = was
  }
}
