// Decides which steps to give up when the file is full.

part proofs/prune

import ./placing { Placed, Placement }
import ./protection { pinned_ids, pins, protected_steps, protects, with_forks }
import ./saves { Marks, Stored }
import ./sizer { Sizer }
import ./tree { Index, StepId, Tree }

// Trying a count of steps to drop reads each step, and about a snapshot's worth of bytes. If trying
// every count would read more than this, which takes a few milliseconds, it searches instead.
const max_trial_work = 1 << 20

// The protected steps alone need a payload of this size.
pub data TooLarge { needed: Size }

// Whether some way of storing a tree's protected steps and no others, which adds nothing to its
// marks, gives a payload of this size. Another way may give a smaller one.
pub spec fn is_size_of_protected(size: Int, tree: Tree, marks: Marks, other_side: StepId?) -> Bool {
  is_protected = tree.steps.map(step => protects(marks, other_side, step.id))
  any placed: List<Placed> {
    tree.is_listed_in(placed, is_protected)
      and placing.is_sound(placed, tree.parameter_size)
      and any last_undone: StepId {
        protects(marks, other_side, last_undone)
          and size
            == saves.head_bytes(tree.parameter_size, Marks { ..marks, last_undone }).size
              + placing.size_of(placed, tree.parameter_size)
      }
  }
}

// Whether this is no more than the size of the marks, the first protected step stored whole, and
// three times the other protected steps stored as patches.
pub spec fn is_within_allowance(size: Int, tree: Tree, marks: Marks, other_side: StepId?) -> Bool {
  is_protected = tree.steps.map(step => protects(marks, other_side, step.id))
  any placed: List<Placed> {
    tree.is_listed_in(placed, is_protected) and any last_undone: StepId {
      protects(marks, other_side, last_undone)
        and size
          <= saves.head_bytes(tree.parameter_size, Marks { ..marks, last_undone }).size
            + placing.allowance(placed, tree.parameter_size)
    }
  }
}

// Whether this is a true reason to say that the protected steps don't fit in `room`.
pub spec fn is_too_large(
  needed: Int,
  tree: Tree,
  marks: Marks,
  room: Int,
  other_side: StepId?,
) -> Bool {
  needed > room
    and is_size_of_protected(needed, tree, marks, other_side)
    and is_within_allowance(needed, tree, marks, other_side)
    and saves.whole_bytes(tree, marks).size > room
}

// Whether this is a history that fits in `room`, and has lost nothing but unpinned steps.
pub spec fn is_pruned(pruned: Stored, tree: Tree, marks: Marks, room: Int) -> Bool {
  pruned.marks.suit(pruned.tree, pruned.undone)
    and pruned.marks == Marks { ..marks, last_undone: pruned.marks.last_undone }
    and pruned.tree.is_part_of(tree)
    and saves.whole_bytes(pruned.tree, pruned.marks).size <= room
    and every step in tree.steps {
      if pins(marks.current, marks.bookmarks, step.id) { pruned.tree.has(step.id) }
    }
}

// Whether `is_kept` marks every pinned step.
spec fn has_pinned(is_kept: [Bool], tree: Tree, marks: Marks) -> Bool {
  is_kept.size == tree.steps.size and every index, step in tree.steps {
    if pins(marks.current, marks.bookmarks, step.id) { is_kept[index] }
  }
}

// Returns a history whose payload fits in `room`. It tries every way to keep the other side, and
// then every way again with that treated like any other step, so it's never a reason to refuse.
pub fn to_fit(
  tree: Tree,
  marks: Marks,
  undone: [StepId],
  room: Int,
  other_side: StepId? = none,
) -> Stored fails TooLarge {
  proved require marks.suit(tree, undone)
  claim if succeeds { is_pruned(result, tree, marks, room) }
  claim if succeeds and other_side is some(id) and tree.has(id) {
    result.tree.has(id) or any needed: Size { is_too_large(needed, tree, marks, room, other_side) }
  }

  claim if fails too_large { is_too_large(too_large.needed, tree, marks, room, none) }

  try_each_way(tree, marks, undone, room, other_side) catch too_large {
    id = other_side else fail too_large

    // A pinned step is protected either way, so a second round would end as the first did.
    if pinned_ids(marks.current, marks.bookmarks).has(id) { fail too_large }
    try_each_way(tree, marks, undone, room, other_side: none)
  }
}

// Takes the first of four ways to keep the protected steps that fits in `room`.
fn try_each_way(
  tree: Tree,
  marks: Marks,
  undone: [StepId],
  room: Int,
  other_side: StepId?,
) -> Stored fails TooLarge {
  proved require marks.suit(tree, undone)
  claim if succeeds { is_pruned(result, tree, marks, room) }
  claim if succeeds and other_side is some(id) and tree.has(id) { result.tree.has(id) }
  claim if fails too_large {
    is_too_large(too_large.needed, tree, marks, room, other_side)
  }

  // A small file may hold steps that would be huge on their own, so only a copy that fits is made.
  claim before Tree.keeping(_, _, placed) { placing.size_of(placed, tree.parameter_size) <= room }

  var trial = Trial.new(tree, marks, undone)

  // 1. They fit by themselves.
  is_protected = protected_steps(tree, marks, other_side)
  alone = trial.smallest_first(is_protected)
  if alone[0].size <= room { return trial.prune_around(is_protected, alone[0], room) }

  // 2. They fit along with their forks.
  is_forked = with_forks(tree, is_protected)
  forked = trial.smallest_first(is_forked)
  if forked[0].size <= room { return trial.prune_around(is_forked, forked[0], room) }

  // 3. They fit partway through pruning, with snapshots placed afresh, because the other steps that
  // are left make them smaller.
  order = drop_order(tree, is_protected, marks.last_undone)
  for measure in alone {
    if measure.placement is :unmoved { continue }
    count = trial.count_to_drop(order, measure.placement, room) else continue
    return trial.copy_without(order[..count], measure.placement, room)
  }

  // 4. The whole history fits as it stands.
  if saves.whole_size(tree, marks) <= room { return Stored { tree, marks, undone } }

  fail TooLarge { needed: alone[0].size }
}

// The size of a payload that has some of the steps, with their snapshots placed in this way.
data Measure { placement: Placement, size: Int }

// Measures copies of a history that have some of its steps, and makes the one that's chosen.
type Trial { marks: read Marks, undone: [StepId], sizer: Sizer }
  claim @marks.suit(@sizer.tree, @undone)

fn Trial.new(tree: Tree, marks: Marks, undone: [StepId]) -> Trial {
  proved require marks.suit(tree, undone)

  Trial { marks, undone, sizer: Sizer.new(tree) }
}

// Measures these steps with each placement. If two tie, the one that's measured first comes first.
fn Trial.smallest_first(edit self, is_kept: [Bool]) -> List<Measure> {
  claim identical(@sizer.tree, old @sizer.tree)
  claim every other_side: StepId? {
    if is_kept == @sizer.tree.steps.map(step => protects(@marks, other_side, step.id)) {
      result.first() is some(least)
        and is_size_of_protected(least.size, @sizer.tree, @marks, other_side)
        and is_within_allowance(least.size, @sizer.tree, @marks, other_side)
    }
  }

  late = Measure { placement: :late, size: @size_with(is_kept, :late) }
  early = Measure { placement: :early, size: @size_with(is_kept, :early) }
  unmoved = Measure { placement: :unmoved, size: @size_with(is_kept, :unmoved) }
  [late, early, unmoved].sorted_by(measure => measure.size)
}

// Prunes other steps than these, which have been measured to fit. Of the room that these don't
// need, it leaves a quarter free, so that the next save doesn't have to copy the file again.
fn Trial.prune_around(edit self, is_kept: [Bool], measure: Measure, room: Int) -> Stored {
  proved require has_pinned(is_kept, @sizer.tree, @marks)

  order = drop_order(@sizer.tree, is_kept, @marks.last_undone)
  target = room - (room - measure.size) / 4
  count = @count_to_drop(order, measure.placement, target) else panic("they fit by themselves")
  @copy_without(order[..count], measure.placement, target)
}

// Returns the history without these steps, which has been measured to fit in `room`.
fn Trial.copy_without(edit self, dropped: [Index], placement: Placement, room: Int) -> Stored {
  proved require every index, step in @sizer.tree.steps {
    if pins(@marks.current, @marks.bookmarks, step.id) { not dropped.has(index) }
  }

  is_kept = all_but(dropped, @sizer.tree.steps.size)
  if @size_with(is_kept, placement) > room { panic("it was measured to fit") }
  keeping(@sizer.tree, @marks, @undone, is_kept, @sizer.placed)
}

// Finds out how many steps from the start of `order` have to go to bring the payload down to a
// target. Dropping one more can make the payload larger, since the steps that stay may grow.
fn Trial.count_to_drop(edit self, order: [Index], placement: Placement, target: Int) -> Size? {
  work_per_count = @sizer.tree.steps.size + @sizer.tree.parameter_size
  is_cheap = order.size <= max_trial_work / work_per_count
  if is_cheap {
    @try_each_count(order, placement, target)
  } else {
    @search(order, placement, target)
  }
}

// Returns the least count that's enough, or none if none is.
fn Trial.try_each_count(edit self, order: [Index], placement: Placement, target: Int) -> Size? {
  for count in 0..=order.size {
    if @size_without(order[..count], placement) <= target { return count }
  }

  none
}

// Returns a count that's enough where one fewer isn't, in a few rounds. It may pass over an earlier
// one.
fn Trial.search(edit self, order: [Index], placement: Placement, target: Int) -> Size? {
  var excess = @size_without([], placement) - target, too_few = 0, enough = 0, batch = 0
  while excess > 0 {
    if enough == order.size { return none }

    // A step's record is only an estimate of what dropping it frees. So measure, and go round
    // again. The batches grow to keep the rounds few.
    too_few = enough
    while enough < order.size and (excess > 0 or enough < too_few + batch) {
      excess -= @sizer.tree.record_size(order[enough])
      enough += 1
    }

    excess = @size_without(order[..enough], placement) - target
    batch = 2 * batch + 1
  }

  // The estimate may have gone too far, though seldom by much.
  var reach = 8
  while too_few + 1 < enough {
    count = max(enough - reach, (too_few + enough) / 2)
    if @size_without(order[..count], placement) <= target {
      enough = count
    } else {
      too_few = count
    }

    reach = min(8 * reach, enough)
  }

  enough
}

fn Trial.size_without(edit self, dropped: [Index], placement: Placement) -> Int {
  @size_with(all_but(dropped, @sizer.tree.steps.size), placement)
}

fn Trial.size_with(edit self, is_kept: [Bool], placement: Placement) -> Int {
  marks = marks_keeping(@sizer.tree, @marks, @undone, is_kept)
  saves.head_size(@sizer.tree.parameter_size, marks) + @sizer.place(is_kept, placement)
}

// Redo can only retrace the undos whose steps stay.
fn marks_keeping(tree: Tree, marks: Marks, undone: [StepId], is_kept: [Bool]) -> Marks {
  last_undone = undone.first_where(id => stays(tree, id, is_kept))
  Marks { ..marks, last_undone: last_undone else marks.current }
}

fn stays(tree: Tree, id: StepId, is_kept: [Bool]) -> Bool {
  tree.find(id) is some(index) and is_kept.get(index) == true
}

fn all_but(dropped: [Index], count: Size) -> List<Bool> {
  claim result.size == count
  claim every index in 0..count { result[index] == not dropped.has(index) }

  var is_kept = List.filled(count, true)
  for index in dropped { is_kept[index] = false }
  is_kept
}

// Lists the steps that may go. First come the abandoned branches, starting with the one that was
// last added to longest ago, and each from its tip down. Then come the others, oldest first.
fn drop_order(tree: Tree, is_protected: [Bool], last_undone: StepId) -> List<Index> {
  require is_protected.size == tree.steps.size
  claim every index in result { index < is_protected.size and not is_protected[index] }

  is_live = live_steps(tree, is_protected, last_undone)
  var newest_descendant = List.filled_by(tree.steps.size, index => index), order = List<Index>()
  for index, step in reverse tree.steps {
    if is_live[index] { continue }
    order.push(index)
    if step.parent is some(parent) {
      newest_descendant[parent] = max(newest_descendant[parent], newest_descendant[index])
    }
  }

  order.sort_by_int(index => newest_descendant[index])
  for index in 0..tree.steps.size {
    if is_live[index] and not is_protected[index] { order.push(index) }
  }

  order
}

// Marks the steps that aren't abandoned: those that undo or redo can reach, and those that lead to
// a protected step.
fn live_steps(tree: Tree, is_protected: [Bool], last_undone: StepId) -> List<Bool> {
  claim result.size == is_protected.size
  claim every index in 0..result.size {
    if is_protected[index] { result[index] }
  }

  var is_live = copy is_protected
  var tip = tree.find(last_undone) else panic("an undone step is in the tree")
  while tree.steps[tip].newest_child is some(child) { tip = child }
  is_live[tip] = true

  for index, step in reverse tree.steps {
    if is_live[index] and step.parent is some(parent) { is_live[parent] = true }
  }

  is_live
}

fn keeping(
  tree: Tree,
  marks: Marks,
  undone: [StepId],
  is_kept: [Bool],
  placed: [Placed],
) -> Stored {
  require is_kept.size == tree.steps.size
  proved require tree.is_listed_in(placed, is_kept)
    and placing.is_sound(placed, tree.parameter_size)
  proved require marks.suit(tree, undone)
  proved require has_pinned(is_kept, tree, marks)
  claim result.marks.suit(result.tree, result.undone)
  claim result.marks == marks_keeping(tree, marks, undone, is_kept)
  claim result.tree.is_part_of(tree)
  claim result.tree.records.size == placing.size_of(placed, tree.parameter_size)
  claim every index, step in tree.steps { result.tree.has(step.id) == is_kept[index] }

  kept = tree.keeping(is_kept, placed)
  still_undone = undone.filter(id => kept.find(id) is not none)
  proof still_leads_up(tree, kept, is_kept, undone, marks.current)
  proof first_to_stay(tree, kept, is_kept, undone)
  last_undone = still_undone.first() else marks.current
  Stored { tree: kept, marks: Marks { ..marks, last_undone }, undone: still_undone }
}
