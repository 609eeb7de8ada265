// Decides which steps to give up when the file is full.

part proofs/prune

import ./saves { Marks, Stored }
import ./sizer { Sizer }
import ./tree { Index, StepId, Tree }

// Trying a count of steps to drop reads each step, and about a snapshot's worth of bytes. If trying
// every count would read more than this, which takes a few milliseconds, it searches instead.
const max_trial_work = 1 << 20

// The current and bookmarked steps alone need a payload of this size.
pub data TooLarge { needed: Size }

// Whether `least` has the protected steps of a tree and no others, and adds nothing to its marks.
pub spec fn is_least(least: Stored, tree: Tree, marks: Marks) -> Bool {
  least.tree.is_part_of(tree)
    and least.marks == Marks { ..marks, last_undone: least.marks.last_undone }
    and least.marks.suit(least.tree, least.undone)
    and every step in tree.steps {
      least.tree.has(step.id) == (step.id == marks.current or marks.bookmarks.has(step.id))
    }
}

// Returns a history whose payload fits in `room`. Of the room that the protected steps don't need,
// it leaves a quarter free, so that the next save doesn't have to copy the file again.
pub fn to_fit(tree: Tree, marks: Marks, undone: [StepId], room: Int) -> Stored fails TooLarge {
  proved require marks.suit(tree, undone)
  claim if succeeds { result.marks.suit(result.tree, result.undone) }
  claim if succeeds {
    result.marks == Marks { ..marks, last_undone: result.marks.last_undone }
  }

  claim if succeeds {
    every step in tree.steps {
      if step.id == marks.current or marks.bookmarks.has(step.id) { result.tree.has(step.id) }
    }
  }

  claim if succeeds { result.tree.is_part_of(tree) }
  claim if succeeds { saves.whole_bytes(result.tree, result.marks).size <= room }
  claim if fails too_large {
    too_large.needed > room and any least: Stored {
      is_least(least, tree, marks)
        and too_large.needed == saves.whole_bytes(least.tree, least.marks).size
    }
  }

  bookmarks = Set.of(marks.bookmarks)
  is_protected = tree.steps.map(step => step.id == marks.current or bookmarks.has(step.id))
  least = keeping(tree, marks, undone, is_protected)
  needed = saves.whole_size(least.tree, least.marks)

  // Don't give up yet if that's too large. Steps can be smaller with their common ancestor than
  // without it.
  target = if needed > room { room } else { room - (room - needed) / 4 }

  order = drop_order(tree, is_protected, marks.last_undone)
  var trial = Trial { tree, marks, undone, order, target }
  is_cheap = order.size <= max_trial_work / (tree.steps.size + tree.parameter_size)
  found = if is_cheap { trial.try_each() } else { trial.search() }
  if found is some(count) {
    pruned = keeping(tree, marks, undone, all_but(order[..count], tree.steps.size))
    if saves.whole_size(pruned.tree, pruned.marks) > target { panic("it was measured to fit") }
    return pruned
  }

  if needed > room { fail TooLarge { needed } }
  least
}

// Finds out how many steps from the start of `order` have to go to bring the payload down to
// `target`. Dropping one more can make the payload larger, since the steps that stay may grow.
type Trial {
  tree: read Tree,
  marks: read Marks,
  undone: [StepId],
  order: [Index],
  target: Int,
  sizer: Sizer = Sizer.new(),
}

// Returns the least count that's enough, or none if none is.
fn Trial.try_each(edit self) -> Size? {
  for count in 0..=@order.size {
    if @excess(count) <= 0 { return count }
  }

  none
}

// Returns a count that's enough where one fewer isn't, in a few rounds. It may pass over an earlier
// one.
fn Trial.search(edit self) -> Size? {
  var excess = saves.whole_size(@tree, @marks) - @target, too_few = 0, enough = 0, batch = 0

  // A copy may be larger, if another program wrote the file.
  if excess <= 0 { excess = @excess(0) }
  while excess > 0 {
    if enough == @order.size { return none }

    // A step's record is only an estimate of what dropping it frees. So measure, and go round
    // again. The batches grow to keep the rounds few.
    too_few = enough
    while enough < @order.size and (excess > 0 or enough < too_few + batch) {
      excess -= @tree.record_size(@order[enough])
      enough += 1
    }

    excess = @excess(enough)
    batch = 2 * batch + 1
  }

  // The estimate may have gone too far, though seldom by much.
  var reach = 8
  while too_few + 1 < enough {
    count = max(enough - reach, (too_few + enough) / 2)
    if @excess(count) <= 0 { enough = count } else { too_few = count }
    reach = min(8 * reach, enough)
  }

  enough
}

// How far the payload is over the target without the first `count` steps.
fn Trial.excess(edit self, count: Size) -> Int {
  is_kept = all_but(@order[..count], @tree.steps.size)
  last_undone = @undone.first_where(id => @tree.find(id) is some(index) and is_kept[index])
  marks = Marks { ..@marks, last_undone: last_undone else @marks.current }
  saves.head_size(@tree.parameter_size, marks) + @sizer.records_size(@tree, is_kept) - @target
}

fn all_but(dropped: [Index], count: Size) -> List<Bool> {
  claim result.size == count
  claim every index in 0..count { result[index] == not dropped.has(index) }

  var is_kept = List.filled(count, true)
  for index in dropped { is_kept[index] = false }
  is_kept
}

// Lists the steps that may go. First come the abandoned branches, starting with the one that was
// last added to longest ago, and each from its tip down. Then come the others, oldest first.
fn drop_order(tree: Tree, is_protected: [Bool], last_undone: StepId) -> List<Index> {
  require is_protected.size == tree.steps.size
  claim every index in result { index < is_protected.size and not is_protected[index] }

  is_live = live_steps(tree, is_protected, last_undone)
  var newest_descendant = List.filled_by(tree.steps.size, index => index), order = List<Index>()
  for index, step in reverse tree.steps {
    if is_live[index] { continue }
    order.push(index)
    if step.parent is some(parent) {
      newest_descendant[parent] = max(newest_descendant[parent], newest_descendant[index])
    }
  }

  order.sort_by_int(index => newest_descendant[index])
  for index in 0..tree.steps.size {
    if is_live[index] and not is_protected[index] { order.push(index) }
  }

  order
}

// Marks the steps that aren't abandoned: those that undo or redo can reach, and those that lead to
// a bookmark.
fn live_steps(tree: Tree, is_protected: [Bool], last_undone: StepId) -> List<Bool> {
  claim result.size == is_protected.size
  claim every index in 0..result.size {
    if is_protected[index] { result[index] }
  }

  var is_live = copy is_protected
  var tip = tree.find(last_undone) else panic("an undone step is in the tree")
  while tree.steps[tip].newest_child is some(child) { tip = child }
  is_live[tip] = true

  for index, step in reverse tree.steps {
    if is_live[index] and step.parent is some(parent) { is_live[parent] = true }
  }

  is_live
}

fn keeping(tree: Tree, marks: Marks, undone: [StepId], is_kept: [Bool]) -> Stored {
  require is_kept.size == tree.steps.size
  proved require marks.suit(tree, undone)
  proved require every index, step in tree.steps {
    if step.id == marks.current or marks.bookmarks.has(step.id) { is_kept[index] }
  }

  claim result.marks.suit(result.tree, result.undone)
  claim result.marks == Marks { ..marks, last_undone: result.marks.last_undone }
  claim result.tree.is_part_of(tree)
  claim every index, step in tree.steps { result.tree.has(step.id) == is_kept[index] }

  kept = tree.keeping(is_kept)
  still_undone = undone.filter(id => kept.find(id) is not none)
  proof still_leads_up(tree, kept, is_kept, undone, marks.current)
  last_undone = still_undone.first() else marks.current
  Stored { tree: kept, marks: Marks { ..marks, last_undone }, undone: still_undone }
}
