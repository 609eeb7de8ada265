import leb128
import random
import ./patch
import ./sizer { Sizer }
import ./tree { copy_of }

// Returns a tree that mostly grows in a line, from small edits and a few large ones. Some of its
// ids and parents are far enough apart to take two bytes.
fn random_tree(size: Size, count: Size, edit rng: random.Rng) -> Tree {
  var tree = Tree.new(size), before = List.filled(size, u8(0))
  _ = tree.add(1, none, [], before)
  for index in 1..count {
    parent = if rng.chance(0.1) { rng.below(index) } else { index - 1 }
    tree.restore(parent, edit before)
    var after = copy before
    for _ in 0..if rng.chance(0.05) { size } else { 1 } { after[rng.below(size)] +%= 1 }
    change = patch.between(before, after, patch.Span { from: 0, to: size })
    _ = tree.add(tree.last_id() + StepId(1 + rng.below(50)), parent, change, after)
  }

  tree
}

// Returns the record of a step with the next id, whose parent is this many steps back.
fn record(distance: Size, body: [u8]) -> List<u8> {
  var bytes = List<u8>()
  for number in [1, distance, body.size] { leb128.put(edit bytes, u64(number)) }
  bytes + body
}

// Marks a few steps, with some undos behind the current one.
fn random_marks(tree: Tree, edit rng: random.Rng) -> (Marks, List<StepId>) {
  var at: Index = tree.steps.size - 1, undone = List<StepId>()
  for _ in 0..rng.below(20) {
    parent = tree.steps[at].parent else break
    undone.push(tree.steps[at].id)
    at = parent
  }

  current = tree.steps[at].id
  marks = Marks {
    next_id: tree.last_id() + 1,
    current,
    last_undone: undone.first() else current,
    bookmarks: tree.steps.filter(_ => rng.chance(0.02)).map(step => step.id),
    drag: [],
  }

  (marks, undone)
}

// This is spelled out again on purpose, so that it doesn't share a slip with protection.stet.
fn model_protected(tree: Tree, marks: Marks, other_side: StepId? = none) -> List<Bool> {
  tree.steps.map(step => {
    step.id == marks.current or marks.bookmarks.has(step.id) or step.id == other_side
  })
}

// The size of the payload that has a copy's steps, and as many of the undos as are left in it.
fn payload_size(kept: Tree, marks: Marks, undone: [StepId]) -> Size {
  last_undone = undone.first_where(id => kept.find(id) is not none) else marks.current
  saves.whole(kept, Marks { ..marks, last_undone }).size
}

test "a copy is as large as it was measured to be" (seed: u64) {
  var rng = random.new(seed)
  tree = random_tree(each(1, 24, 200), 300, edit rng)
  var sizer = Sizer.new(tree)
  placement = each(Placement.all)
  for share in [1.0, 0.95, 0.5, 0.05, 0.0] {
    is_kept = tree.steps.map(_ => rng.chance(share))
    size = sizer.place(is_kept, placement)
    expect size == tree.keeping(is_kept, sizer.placed).records.size
  }
}

test "a trial gives the size of the payload, as undone steps go too" (seed: u64) {
  var rng = random.new(seed)
  tree = random_tree(24, 40, edit rng)
  (marks, undone) = random_marks(tree, edit rng)
  order = drop_order(tree, model_protected(tree, marks), marks.last_undone)
  var trial = Trial.new(tree, marks, undone)
  placement = each(Placement.all)
  for count in 0..=order.size {
    pruned = copy_of(tree, all_but(order[..count], tree.steps.size), placement)
    expect trial.size_without(order[..count], placement) == payload_size(pruned, marks, undone)
  }
}

// The model in tests/model/ checks short histories, which don't need a search.
test "a long history is pruned until the quarter is free, and not a step further" (seed: u64) {
  var rng = random.new(seed)
  tree = random_tree(40, 1200, edit rng)
  (marks, undone) = random_marks(tree, edit rng)
  other_side: StepId? = if rng.chance(0.5) { tree.steps[rng.below(1200)].id } else { none }
  is_protected = model_protected(tree, marks, other_side)
  order = drop_order(tree, is_protected, marks.last_undone)
  expect order.size * tree.steps.size > max_trial_work

  placement = Placement.all.min_by(placement => {
    copy_of(tree, is_protected, placement).records.size
  }) else panic("there's a placement")

  least = copy_of(tree, is_protected, placement)
  needed = payload_size(least, marks, undone)
  room = rng.between(needed, saves.whole_size(tree, marks))
  pruned = to_fit(tree, marks, undone, room, other_side)
  count = tree.steps.size - pruned.tree.steps.size
  expect room - saves.whole_size(pruned.tree, pruned.marks) >= (room - needed) / 4

  planned = copy_of(tree, all_but(order[..count], tree.steps.size), placement)
  expect pruned.tree.records == planned.records
  fewer = copy_of(tree, all_but(order[..count - 1], tree.steps.size), placement)
  expect room - payload_size(fewer, marks, undone) < (room - needed) / 4
}

test "a long history is refused if its protected steps don't fit" {
  var rng = random.new(1)
  tree = random_tree(40, 1200, edit rng)
  id = tree.last_id()
  marks = Marks { next_id: id + 1, current: id, last_undone: id, bookmarks: [], drag: [] }
  expect to_fit(tree, marks, [], 54) fails TooLarge { needed: 55 }
  expect to_fit(tree, marks, [], 55).tree.steps.size == 1
}

// Step 2 is a snapshot that could have been a patch. A copy makes it one, and then each of its
// children has to be a snapshot.
test "a history that grows when it's copied is pruned to fit" {
  var tree = Tree.new(24)
  expect tree.load([1, 0, 24] + [0; 24] + [1, 1, 24] + [1; 19] + [0; 5])
  for _ in 0..1200 { expect tree.load(record(tree.steps.size - 1, [0, 1, 2])) }

  id = tree.last_id()
  marks = Marks { next_id: id + 1, current: id, last_undone: id, bookmarks: [], drag: [] }
  room = 2 * saves.whole_size(tree, marks)
  pruned = to_fit(tree, marks, [], room)
  expect saves.whole_size(pruned.tree, pruned.marks) <= room
}

// Returns a tree as any writer might have stored it, with snapshots that it didn't need and patches
// that rewrite bytes which don't change.
fn wasteful_tree(size: Size, count: Size, edit rng: random.Rng) -> Tree {
  var tree = Tree.new(size)
  while tree.steps.size < count {
    distance = if rng.chance(0.5) {
      min(tree.steps.size, 1)
    } else {
      rng.below(tree.steps.size + 1)
    }

    bytes = List.filled_by(size, _ => u8(Int(rng.chance(0.1))))
    run = rng.below(size / 2)
    body = if rng.chance(0.3) { bytes } else { [u8(rng.below(size / 2)), u8(run)] + bytes[..run] }
    _ = tree.load(record(distance, body))  // It refuses a patch where a snapshot is due.
  }

  tree
}

test "any tree that loads is measured as it would be copied" (seed: u64) {
  var rng = random.new(seed)
  tree = wasteful_tree(24, 30, edit rng)
  var sizer = Sizer.new(tree)
  placement = each(Placement.all)
  for share in [1.0, 0.9, 0.5] {
    is_kept = tree.steps.map(_ => rng.chance(share))
    size = sizer.place(is_kept, placement)
    expect size == tree.keeping(is_kept, sizer.placed).records.size
  }

  (marks, undone) = random_marks(tree, edit rng)
  order = drop_order(tree, model_protected(tree, marks), marks.last_undone)
  target = saves.whole_size(tree, marks) - rng.below(2) * rng.below(100)
  var trial = Trial.new(tree, marks, undone)
  count = trial.search(order, placement, target) else panic("the protected steps fit")
  pruned = copy_of(tree, all_but(order[..count], tree.steps.size), placement)
  expect payload_size(pruned, marks, undone) <= target
}
