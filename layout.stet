// Decides which steps a copy stores whole, from nothing but the sizes of their patches.

import leb128

// A step that stays. Its base is its parent, or the step before it if it has none.
pub data Placed {
  index: Size,       // where it is in the whole tree
  parent: Size?,     // where its parent is in the copy
  head_size: Size,   // of the numbers that give its id and its parent
  patch_size: Size,  // of the patch from its base, even if it's stored whole
  replay: Size = 0,  // the cost of the patches since the last snapshot, which is 0 for a snapshot
}

pub spec fn encoded_size(number: Int) -> Int { leb128.encoding(max(number, 0)).size }

spec fn Placed.size_with(self, body_size: Int) -> Int {
  @head_size + encoded_size(body_size) + body_size
}

// How many bytes the steps' records take.
pub spec fn size_of(placed: [Placed], parameter_size: Int) -> Int {
  placed.sum(
    step => step.size_with(if step.replay == 0 { parameter_size } else { step.patch_size })
  )
}

// Whether each step that's stored as a patch has a base, and a replay that isn't too long.
pub spec fn is_sound(placed: [Placed], parameter_size: Int) -> Bool {
  opaque
  every at, step in placed {
    if step.replay > 0 {
      spec base = step.parent else (at - 1)
      0 <= base < at and step.replay == placed[base].replay + step.patch_size + 1 <= parameter_size
    }
  }
}

pub spec fn has_parents_first(placed: [Placed]) -> Bool {
  every at, step in placed {
    if step.parent is some(parent) { parent < at }
  }
}

// Gives each step its replay, and returns the size of the records.
pub fn place_snapshots(edit placed: [Placed], parameter_size: Size) -> Int {
  proved require has_parents_first(placed)
  claim every at, step in placed { step == Placed { ..(old placed)[at], replay: step.replay } }
  claim is_sound(placed, parameter_size) and result == size_of(placed, parameter_size)

  var size = 0
  for at in 0..placed.size {
    invariant every i, step in placed { step == Placed { ..(old placed)[i], replay: step.replay } }
    invariant is_sound(placed[..at], parameter_size)
    invariant size == size_of(placed[..at], parameter_size)

    step = placed[at]
    var body_size = parameter_size, replay: Size = 0
    if at > 0 {
      earlier = placed[step.parent else (at - 1)].replay
      if earlier + step.patch_size < parameter_size {
        (body_size, replay) = (step.patch_size, earlier + step.patch_size + 1)
      }
    }

    size += step.head_size + number_size(body_size) + body_size
    placed[at].replay = replay
  }

  size
}

// How many bytes a number takes as LEB128.
pub fn number_size(number: Int) -> Size {
  claim result == encoded_size(number)

  var size = 1, rest = number
  while rest >= 128 {
    invariant size - 1 + encoded_size(rest) == encoded_size(number)

    size += 1
    rest /= 128
  }

  size
}
