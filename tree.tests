import ./placing { Placement }
import ./patch
import ./sizer { Sizer }

const size = 24

// Sets one byte of an earlier step. With no parent, it starts from the last step.
data Growth { parent: u8?, at: u8, value: u8 }

// Returns a tree, and each of its steps' bytes.
fn grow(growths: [Growth]) -> (Tree, List<List<u8>>) {
  var tree = Tree.new(size), states: List<List<u8>> = [List.filled(size, u8(0))]
  _ = tree.add(1, none, [], states[0])
  for growth in growths {
    parent: Index? = growth.parent.map(back => states.size - 1 - Int(back) % states.size)
    before = states[parent else (states.size - 1)]
    var after = copy before
    after[Int(growth.at) % size] = growth.value
    change = patch.between(before, after, patch.Span { from: 0, to: size })
    _ = tree.add(tree.last_id() + 2, parent, change, after)
    states.push(after)
  }

  (tree, states)
}

fn line(steps: Size) -> List<Growth> {
  List.filled_by(steps, i => Growth { parent: 0, at: u8.wrap(i), value: u8(i % 255 + 1) })
}

fn states_of(tree: Tree) -> List<List<u8>> {
  List.filled_by(tree.steps.size, index => {
    var parameters = List.filled(size, u8(0xee))
    tree.restore(index, edit parameters)
    parameters
  })
}

test "every step gives back its bytes" (growths: List<Growth>) {
  (tree, states) = grow(line(5) + growths)
  expect states_of(tree) == states
}

test "a step gives back its bytes after any other" (growths: List<Growth>) {
  (tree, states) = grow(line(9) + growths.first_items(20))
  for held, state in states {
    for index in 0..states.size {
      var parameters = copy state
      tree.restore_after(held, index, edit parameters)
      expect parameters == states[index]
    }
  }
}

test "a snapshot is placed just where replay would cost more than one" {
  (tree, states) = grow(line(15))

  // Each patch has three bytes, and so costs four.
  expect tree.steps.map(step => Int(step.replay))
    == [0, 4, 8, 12, 16, 20, 24, 0, 4, 8, 12, 16, 20, 24, 0, 4]
  expect states_of(tree) == states
}

test "steps that change nothing get snapshots too" {
  (tree, _) = grow(List.filled(60, Growth { parent: 0, at: 0, value: 0 }))
  expect tree.steps.count(step => step.replay == 0) == 3
}

test "a step is found by its id" {
  (tree, _) = grow(line(2))
  expect tree.find(1) == 0 and tree.find(3) == 1 and tree.find(5) == 2
  expect tree.find(each(0, 2, 6)) is none
}

test "a tree loads from its records" (growths: List<Growth>) {
  (tree, _) = grow(line(9) + growths)
  var loaded = Tree.new(size)
  expect loaded.load(tree.records) and loaded.steps == tree.steps and loaded.records == tree.records
}

test "a malformed record is refused" {
  var tree = Tree.new(4)
  expect tree.load([1, 0, 4, 'a', 'b', 'c', 'd', 1, 1, 3, 0, 1, 'x'])
  expect not tree.load(match each(0..6) {
    0 => List.filled(1, u8(1))           // It's cut short.
    1 => [0, 2, 0]                       // Its id is taken.
    2 => [1, 3, 0]                       // Its parent is before the first step.
    3 => [1, 2, 3, 4, 1, 'x']            // Its patch is out of range.
    4 => [1, 2, 5, 0, 3, 'x', 'y', 'z']  // Its body is larger than a snapshot.
    else => [1, 1, 0]                    // Its replay is too long.
  })
}

test "the first step has to be a snapshot" {
  var tree = Tree.new(4)
  expect not tree.load([1, 0, 3, 0, 1, 'x'])
}

// Returns a tree with just the steps that `is_kept` marks.
pub fn copy_of(tree: Tree, is_kept: [Bool], placement: Placement = :late) -> Tree {
  var sizer = Sizer.new(tree)
  _ = sizer.place(is_kept, placement)
  tree.keeping(is_kept, sizer.placed)
}

test "a copy keeps the chosen steps' bytes" (growths: List<Growth>, drops: List<u8>) {
  (tree, states) = grow(line(20) + growths)
  is_kept = List.filled_by(states.size, i => not drops.any(drop => Int(drop) % states.size == i))
  kept = copy_of(tree, is_kept, each(Placement.all))
  indexes = List.filled_by(states.size, i => i).filter(i => is_kept[i])
  expect states_of(kept) == indexes.map(i => states[i])
  expect kept.steps.map(step => step.id) == indexes.map(i => tree.steps[i].id)
}

test "a copy of every step is the same" (growths: List<Growth>) {
  (tree, _) = grow(line(9) + growths)
  expect copy_of(tree, List.filled(tree.steps.size, true)).records == tree.records
}

test "a step whose parent is dropped gets its nearest ancestor" {
  (tree, _) = grow(line(4))
  kept = copy_of(tree, [false, true, false, false, true])
  expect kept.steps.size == 2 and kept.steps[0].parent is none and kept.steps[1].parent == 0
}

test "steps that lose their only ancestor share one snapshot" {
  (tree, states) = grow(List.filled_by(3, i => Growth { parent: u8(i), at: u8(i), value: 1 }))
  kept = copy_of(tree, [false, true, true, true])
  expect kept.steps.all(step => step.parent is none) and states_of(kept) == states[1..]
  expect kept.steps.count(step => step.replay == 0) == 1
}
