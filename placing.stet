// Decides which steps a copy stores whole, from nothing but the sizes of their patches.

part proofs/placing

import leb128

// Where the snapshots go. Any of these may make the smallest copy.
pub type Placement =
  | late     // on each step whose own replay would be too long, as when steps are first added
  | early    // as near the root as will do, so that a step's children can share one
  | unmoved  // on each step that has one now, and otherwise late

// A step that stays. Its base is its parent, or the step before it if it has none.
pub data Placed {
  index: Size,       // where it is in the whole tree
  parent: Size?,     // where its parent is in the copy
  head_size: Size,   // of the numbers that give its id and its parent
  patch_size: Size,  // of the patch from its base, even if it's stored whole
  replay: Size,      // the cost of the patches since the last snapshot, which is 0 for a snapshot
}

pub spec fn encoded_size(number: Int) -> Int { leb128.encoding(max(number, 0)).size }

spec fn Placed.size_with(self, body_size: Int) -> Int {
  @head_size + encoded_size(body_size) + body_size
}

// How many bytes the steps' records take.
pub spec fn size_of(placed: [Placed], parameter_size: Int) -> Int {
  placed.sum(
    step => step.size_with(if step.replay == 0 { parameter_size } else { step.patch_size })
  )
}

// Room for the first step stored whole, and for three times the others stored as patches.
pub spec fn allowance(placed: [Placed], parameter_size: Int) -> Int {
  first = placed.first() else return 0
  first.size_with(parameter_size) + 3 * placed[1..].sum(step => step.size_with(step.patch_size))
}

// Whether each step that's stored as a patch has a base, and a replay that isn't too long.
pub spec fn is_sound(placed: [Placed], parameter_size: Int) -> Bool {
  opaque
  every at, step in placed {
    if step.replay > 0 {
      spec base = step.parent else (at - 1)
      0 <= base < at and step.replay == placed[base].replay + step.patch_size + 1 <= parameter_size
    }
  }
}

pub spec fn has_parents_first(placed: [Placed]) -> Bool {
  every at, step in placed {
    if step.parent is some(parent) { parent < at }
  }
}

// Adds a step, which comes with the replay that it has in the whole tree. It's a snapshot if it's
// one that stays unmoved, or if its replay in the copy would be too long. Returns the size of its
// record.
pub inline fn add(
  edit placed: List<Placed>,
  step: Placed,
  placement: Placement,
  parameter_size: Size,
) -> Int {
  proved require is_sound(placed, parameter_size) and (step.parent else -1) < placed.size
  claim placed == old placed + [Placed { ..step, replay: placed[placed.size - 1].replay }]
  claim is_sound(placed, parameter_size)
  claim size_of(placed, parameter_size) == size_of(old placed, parameter_size) + result

  replay = match placement {
    :unmoved if step.replay == 0 => 0
    :unmoved | :late | :early => step.replay_after(placed, step.cost(), parameter_size)
  }

  added = Placed { ..step, replay }
  placed.push(added)
  added.record_size(parameter_size)
}

// Places the snapshots afresh, as near the root as will do. Returns the size of the records.
pub fn move_snapshots_up(edit placed: [Placed], parameter_size: Size) -> Int {
  proved require has_parents_first(placed)
  claim every at, step in placed { step == Placed { ..(old placed)[at], replay: step.replay } }
  claim is_sound(placed, parameter_size) and result == size_of(placed, parameter_size)
  claim result <= allowance(placed, parameter_size)

  reaches = find_reaches(placed, parameter_size)
  var size = 0
  for at in 0..placed.size {
    invariant every i, step in placed { step == Placed { ..(old placed)[i], replay: step.replay } }
    invariant is_sound(placed[..at], parameter_size)
    invariant size == size_of(placed[..at], parameter_size)
    invariant every i in 0..at {
      placed[i].replay + reaches[i] - placed[i].cost() <= parameter_size
        and (i == 0 or placed[i].replay > 0 or reaches[i] > parameter_size)
    }

    placed[at].replay = placed[at].replay_after(placed[..at], reaches[at], parameter_size)
    size += placed[at].record_size(parameter_size)
  }

  proof snapshots_are_paid_for(placed, reaches, parameter_size)
  size
}

// A step is a patch if its base's replay leaves room for `reach` more.
inline fn Placed.replay_after(self, earlier: [Placed], reach: Int, parameter_size: Size) -> Size {
  base = earlier.get(@parent else (earlier.size - 1)) else return 0
  if base.replay + reach <= parameter_size { base.replay + @cost() } else { 0 }
}

inline fn Placed.record_size(self, parameter_size: Size) -> Int {
  body_size = if @replay == 0 { parameter_size } else { @patch_size }
  @head_size + number_size(body_size) + body_size
}

// What a step's patch adds to a replay.
fn Placed.cost(self) -> Int { @patch_size + 1 }

// Returns the cost of the costliest series of patches that starts with each step's own. A step
// whose reach is more than a snapshot has to be one, so its reach doesn't add to its base's. Those
// series have no step in common, which is why snapshots can't outweigh the patches by much.
fn find_reaches(placed: [Placed], parameter_size: Size) -> List<Int> {
  proved require has_parents_first(placed)
  claim result.size == placed.size
  claim every at, step in placed {
    step.cost() <= result[at] <= step.cost() + parameter_size
      and if at > 0 and result[at] <= parameter_size {
        spec base = step.parent else (at - 1)
        result[base] >= placed[base].cost() + result[at]
      }
  }

  claim if placed.size > 0 {
    result[1..].sum(reach => toll(reach, parameter_size))
      <= placed[1..].sum(step => step.patch_size + 1)
  }

  var reaches = placed.map(step => step.cost())
  for at in reverse 1..placed.size {
    invariant every i, step in placed {
      step.cost() <= reaches[i] <= step.cost() + parameter_size
        and if i >= at and i > 0 and reaches[i] <= parameter_size {
          spec base = step.parent else (i - 1)
          reaches[base] >= placed[base].cost() + reaches[i]
        }
    }

    invariant if placed.size > 0 {
      reaches[..at].sum() + reaches[at..].sum(reach => toll(reach, parameter_size))
        <= placed.sum(step => step.patch_size + 1)
    }

    if reaches[at] > parameter_size { continue }
    base = placed[at].parent else (at - 1)
    reaches[base] = max(reaches[base], placed[base].cost() + reaches[at])
  }

  reaches
}

// How many bytes a number takes as LEB128.
pub fn number_size(number: Int) -> Size {
  claim result == encoded_size(number)

  var size = 1, rest = number
  while rest >= 128 {
    size += 1
    rest /= 128
  }

  size
}
