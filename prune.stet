// Decides which steps to give up when the file is full.

import ./saves { Marks, Stored }
import ./tree { Index, StepId, Tree }

// The current and bookmarked steps alone need a payload of this size.
pub data TooLarge { needed: Size }

// Returns a history whose payload fits in `room`. Of the room that the protected steps don't need,
// it leaves a quarter free, so that the next save doesn't have to copy the file again.
pub fn to_fit(tree: Tree, marks: Marks, undone: [StepId], room: Int) -> Stored fails TooLarge {
  claim if succeeds {
    every step in tree.steps {
      if step.id == marks.current or marks.bookmarks.has(step.id) { result.tree.has(step.id) }
    }
  }

  claim if succeeds { saves.whole_size(result.tree, result.marks) <= room }

  bookmarks = Set.of(marks.bookmarks)
  is_protected = tree.steps.map(step => step.id == marks.current or bookmarks.has(step.id))
  least = keeping(tree, marks, undone, is_protected)
  needed = saves.whole_size(least.tree, least.marks)

  // Don't give up yet if that's too large. Steps can be smaller with their common ancestor than
  // without it.
  target = if needed > room { room } else { room - (room - needed) / 4 }

  order = drop_order(tree, is_protected, marks.last_undone)
  var is_kept = List.filled(tree.steps.size, true), dropped = 0
  var excess = saves.whole_size(tree, marks) - target, batch = 0
  while dropped < order.size {
    invariant every index in 0..is_kept.size {
      if is_protected[index] { is_kept[index] }
    }

    // A step's record is only an estimate of what dropping it frees, since a step that stays may
    // grow. So measure, and go round again. The batches grow to keep the rounds few.
    at_least = dropped + batch
    while dropped < order.size and (excess > 0 or dropped < at_least) {
      is_kept[order[dropped]] = false
      excess -= tree.record_size(order[dropped])
      dropped += 1
    }

    pruned = keeping(tree, marks, undone, is_kept)
    excess = saves.whole_size(pruned.tree, pruned.marks) - target
    if excess <= 0 { return pruned }
    batch = 2 * batch + 1
  }

  if needed > room { fail TooLarge { needed } }
  least
}

// Lists the steps that may go. First come the abandoned branches, starting with the one that was
// last added to longest ago, and each from its tip down. Then come the others, oldest first.
fn drop_order(tree: Tree, is_protected: [Bool], last_undone: StepId) -> List<Index> {
  require is_protected.size == tree.steps.size
  claim every index in result { index < is_protected.size and not is_protected[index] }

  is_live = live_steps(tree, is_protected, last_undone)
  var newest_descendant = List.filled_by(tree.steps.size, index => index), order = List<Index>()
  for index, step in reverse tree.steps {
    if is_live[index] { continue }
    order.push(index)
    if step.parent is some(parent) {
      newest_descendant[parent] = max(newest_descendant[parent], newest_descendant[index])
    }
  }

  order.sort_by_int(index => newest_descendant[index])
  for index in 0..tree.steps.size {
    if is_live[index] and not is_protected[index] { order.push(index) }
  }

  order
}

// Marks the steps that aren't abandoned: those that undo or redo can reach, and those that lead to
// a bookmark.
fn live_steps(tree: Tree, is_protected: [Bool], last_undone: StepId) -> List<Bool> {
  claim result.size == is_protected.size
  claim every index in 0..result.size {
    if is_protected[index] { result[index] }
  }

  var is_live = copy is_protected
  var tip = tree.find(last_undone) else panic("an undone step is in the tree")
  while tree.steps[tip].newest_child is some(child) { tip = child }
  is_live[tip] = true

  for index, step in reverse tree.steps {
    if is_live[index] and step.parent is some(parent) { is_live[parent] = true }
  }

  is_live
}

fn keeping(tree: Tree, marks: Marks, undone: [StepId], is_kept: [Bool]) -> Stored {
  kept = tree.keeping(is_kept)
  still_undone = undone.filter(id => kept.find(id) is not none)
  last_undone = still_undone.first() else marks.current
  Stored { tree: kept, marks: Marks { ..marks, last_undone }, undone: still_undone }
}
