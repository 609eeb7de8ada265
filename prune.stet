// Decides which steps to give up when the file is full.

part proofs/prune

import ./layout { Placed, Placement }
import ./protection { pins, protected_steps, protects, with_forks }
import ./saves { Marks, Stored }
import ./sizer { Sizer }
import ./tree { Index, StepId, Tree }

// Trying a count of steps to drop reads each step, and about a snapshot's worth of bytes. If trying
// every count would read more than this, which takes a few milliseconds, it searches instead.
const max_trial_work = 1 << 20

// The protected steps alone need a payload of this size.
pub data TooLarge { needed: Size }

// Whether some way of storing a tree's protected steps and no others, which adds nothing to its
// marks, gives a payload of this size. Another way may give a smaller one.
pub spec fn is_size_of_protected(size: Int, tree: Tree, marks: Marks, other_side: StepId?) -> Bool {
  is_protected = tree.steps.map(step => protects(marks, other_side, step.id))
  any placed: List<Placed> {
    tree.is_listed_in(placed, is_protected)
      and layout.is_sound(placed, tree.parameter_size)
      and any last_undone: StepId {
        protects(marks, other_side, last_undone)
          and size
            == saves.head_bytes(tree.parameter_size, Marks { ..marks, last_undone }).size
              + layout.size_of(placed, tree.parameter_size)
      }
  }
}

// Whether this is no more than the size of the marks, the first protected step stored whole, and
// three times the other protected steps stored as patches.
pub spec fn is_within_allowance(size: Int, tree: Tree, marks: Marks, other_side: StepId?) -> Bool {
  is_protected = tree.steps.map(step => protects(marks, other_side, step.id))
  any placed: List<Placed> {
    tree.is_listed_in(placed, is_protected) and any last_undone: StepId {
      protects(marks, other_side, last_undone)
        and size
          <= saves.head_bytes(tree.parameter_size, Marks { ..marks, last_undone }).size
            + layout.allowance(placed, tree.parameter_size)
    }
  }
}

// Returns a history whose payload fits in `room`. It protects the current step, the bookmarks and
// any other side, and their forks too if that's what makes them fit. Of the room that those don't
// need, it leaves a quarter free, so that the next save doesn't have to copy the file again.
pub fn to_fit(
  tree: Tree,
  marks: Marks,
  undone: [StepId],
  room: Int,
  other_side: StepId? = none,
) -> Stored fails TooLarge {
  proved require marks.suit(tree, undone)
  claim if succeeds { result.marks.suit(result.tree, result.undone) }
  claim if succeeds {
    result.marks == Marks { ..marks, last_undone: result.marks.last_undone }
  }

  claim if succeeds {
    every step in tree.steps {
      if pins(marks.current, marks.bookmarks, step.id) { result.tree.has(step.id) }
    }
  }

  claim if succeeds and other_side is some(id) and tree.has(id) { result.tree.has(id) }
  claim if succeeds { result.tree.is_part_of(tree) }
  claim if succeeds { saves.whole_bytes(result.tree, result.marks).size <= room }
  claim if fails too_large {
    too_large.needed > room and is_size_of_protected(too_large.needed, tree, marks, other_side)
  }

  claim if fails too_large {
    is_within_allowance(too_large.needed, tree, marks, other_side)
  }

  claim if fails { saves.whole_bytes(tree, marks).size > room }

  // A small file may hold steps that would be huge on their own, so only a copy that fits is made.
  claim before Tree.keeping(_, _, placed) { layout.size_of(placed, tree.parameter_size) <= room }

  is_protected = protected_steps(tree, marks, other_side)
  order = drop_order(tree, is_protected, marks.last_undone)
  var trial = Trial { marks, undone, order, sizer: Sizer.new(tree) }
  alone = trial.sizes_with(is_protected)
  needed = alone.least()

  // A refusal is about this size, whatever is measured after it.
  prove is_size_of_protected(needed, tree, marks, other_side)
  prove is_within_allowance(needed, tree, marks, other_side)

  sizes = if needed > room { trial.protect_forks(is_protected, room) else alone } else { alone }
  prove every index in trial.order { index < is_protected.size and not is_protected[index] }

  // Don't give up yet if that's too large. Other steps may make them smaller still.
  spare = room - sizes.least()
  target = room - max(spare, 0) / 4

  // The placement that suits the protected steps best is enough whenever those fit.
  var placement: Placement = if sizes.early < sizes.late { :early } else { :late }
  if spare >= 0 and sizes.unmoved < min(sizes.late, sizes.early) { placement = :unmoved }
  var found = trial.count_to_drop(placement, target)
  if found is none and spare < 0 {
    placement = if placement is :early { :late } else { :early }
    found = trial.count_to_drop(placement, target)
    if found is none {
      if saves.whole_size(tree, marks) > room { fail TooLarge { needed } }
      return Stored { tree, marks, undone }  // It only fits as it stands.
    }
  }

  is_kept = all_but(trial.order[..found else trial.order.size], tree.steps.size)
  if trial.size_with(is_kept, placement) > target { panic("it was measured to fit") }
  keeping(tree, marks, undone, is_kept, trial.sizer.placed)
}

// The size of a payload with each placement.
data Sizes { late: Int, early: Int, unmoved: Int }

fn Sizes.least(self) -> Int { min(min(@late, @early), @unmoved) }

// Finds out how many steps from the start of `order` have to go to bring the payload down to a
// target. Dropping one more can make the payload larger, since the steps that stay may grow.
type Trial { marks: read Marks, undone: [StepId], order: List<Index>, sizer: Sizer }

// If the protected steps fit along with their forks, takes those out of `order` and returns the
// sizes with them.
fn Trial.protect_forks(edit self, is_protected: [Bool], room: Int) -> Sizes? {
  claim identical(@sizer.tree, old @sizer.tree)
  claim every index in @order { (old @order).has(index) }

  is_kept = with_forks(@sizer.tree, is_protected)
  sizes = @sizes_with(is_kept)
  if sizes.least() > room { return none }
  @order.retain(index => not is_kept[index])
  sizes
}

fn Trial.count_to_drop(edit self, placement: Placement, target: Int) -> Size? {
  work_per_count = @sizer.tree.steps.size + @sizer.tree.parameter_size
  is_cheap = @order.size <= max_trial_work / work_per_count
  if is_cheap { @try_each(placement, target) } else { @search(placement, target) }
}

// Returns the least count that's enough, or none if none is.
fn Trial.try_each(edit self, placement: Placement, target: Int) -> Size? {
  for count in 0..=@order.size {
    if @size_without(count, placement) <= target { return count }
  }

  none
}

// Returns a count that's enough where one fewer isn't, in a few rounds. It may pass over an earlier
// one.
fn Trial.search(edit self, placement: Placement, target: Int) -> Size? {
  var excess = @size_without(0, placement) - target, too_few = 0, enough = 0, batch = 0
  while excess > 0 {
    if enough == @order.size { return none }

    // A step's record is only an estimate of what dropping it frees. So measure, and go round
    // again. The batches grow to keep the rounds few.
    too_few = enough
    while enough < @order.size and (excess > 0 or enough < too_few + batch) {
      excess -= @sizer.tree.record_size(@order[enough])
      enough += 1
    }

    excess = @size_without(enough, placement) - target
    batch = 2 * batch + 1
  }

  // The estimate may have gone too far, though seldom by much.
  var reach = 8
  while too_few + 1 < enough {
    count = max(enough - reach, (too_few + enough) / 2)
    if @size_without(count, placement) <= target { enough = count } else { too_few = count }
    reach = min(8 * reach, enough)
  }

  enough
}

// The size of the payload without the first `count` steps.
fn Trial.size_without(edit self, count: Size, placement: Placement) -> Int {
  @size_with(all_but(@order[..count], @sizer.tree.steps.size), placement)
}

fn Trial.sizes_with(edit self, is_kept: [Bool]) -> Sizes {
  Sizes {
    late: @size_with(is_kept, :late),
    early: @size_with(is_kept, :early),
    unmoved: @size_with(is_kept, :unmoved),
  }
}

fn Trial.size_with(edit self, is_kept: [Bool], placement: Placement) -> Int {
  marks = marks_keeping(@sizer.tree, @marks, @undone, is_kept)
  saves.head_size(@sizer.tree.parameter_size, marks) + @sizer.lay_out(is_kept, placement)
}

// Redo can only retrace the undos whose steps stay.
fn marks_keeping(tree: Tree, marks: Marks, undone: [StepId], is_kept: [Bool]) -> Marks {
  last_undone = undone.first_where(id => stays(tree, id, is_kept))
  Marks { ..marks, last_undone: last_undone else marks.current }
}

fn stays(tree: Tree, id: StepId, is_kept: [Bool]) -> Bool {
  tree.find(id) is some(index) and is_kept.get(index) == true
}

fn all_but(dropped: [Index], count: Size) -> List<Bool> {
  claim result.size == count
  claim every index in 0..count { result[index] == not dropped.has(index) }

  var is_kept = List.filled(count, true)
  for index in dropped { is_kept[index] = false }
  is_kept
}

// Lists the steps that may go. First come the abandoned branches, starting with the one that was
// last added to longest ago, and each from its tip down. Then come the others, oldest first.
fn drop_order(tree: Tree, is_protected: [Bool], last_undone: StepId) -> List<Index> {
  require is_protected.size == tree.steps.size
  claim every index in result { index < is_protected.size and not is_protected[index] }

  is_live = live_steps(tree, is_protected, last_undone)
  var newest_descendant = List.filled_by(tree.steps.size, index => index), order = List<Index>()
  for index, step in reverse tree.steps {
    if is_live[index] { continue }
    order.push(index)
    if step.parent is some(parent) {
      newest_descendant[parent] = max(newest_descendant[parent], newest_descendant[index])
    }
  }

  order.sort_by_int(index => newest_descendant[index])
  for index in 0..tree.steps.size {
    if is_live[index] and not is_protected[index] { order.push(index) }
  }

  order
}

// Marks the steps that aren't abandoned: those that undo or redo can reach, and those that lead to
// a protected step.
fn live_steps(tree: Tree, is_protected: [Bool], last_undone: StepId) -> List<Bool> {
  claim result.size == is_protected.size
  claim every index in 0..result.size {
    if is_protected[index] { result[index] }
  }

  var is_live = copy is_protected
  var tip = tree.find(last_undone) else panic("an undone step is in the tree")
  while tree.steps[tip].newest_child is some(child) { tip = child }
  is_live[tip] = true

  for index, step in reverse tree.steps {
    if is_live[index] and step.parent is some(parent) { is_live[parent] = true }
  }

  is_live
}

fn keeping(
  tree: Tree,
  marks: Marks,
  undone: [StepId],
  is_kept: [Bool],
  placed: [Placed],
) -> Stored {
  require is_kept.size == tree.steps.size
  proved require tree.is_listed_in(placed, is_kept) and layout.is_sound(placed, tree.parameter_size)
  proved require marks.suit(tree, undone)
  proved require every index, step in tree.steps {
    if pins(marks.current, marks.bookmarks, step.id) { is_kept[index] }
  }

  claim result.marks.suit(result.tree, result.undone)
  claim result.marks == marks_keeping(tree, marks, undone, is_kept)
  claim result.tree.is_part_of(tree)
  claim result.tree.records.size == layout.size_of(placed, tree.parameter_size)
  claim every index, step in tree.steps { result.tree.has(step.id) == is_kept[index] }

  kept = tree.keeping(is_kept, placed)
  still_undone = undone.filter(id => kept.find(id) is not none)
  proof still_leads_up(tree, kept, is_kept, undone, marks.current)
  proof first_to_stay(tree, kept, is_kept, undone)
  last_undone = still_undone.first() else marks.current
  Stored { tree: kept, marks: Marks { ..marks, last_undone }, undone: still_undone }
}
