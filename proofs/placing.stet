// Why early snapshots take no more than twice what the patches would.

part of placing

// What a step with this reach is charged for its snapshot, if it has one.
spec fn toll(reach: Int, parameter_size: Int) -> Int {
  if reach > parameter_size { parameter_size + 1 } else { 0 }
}

proof fn number_is_short(number: Int) {
  require number >= 0
  decreases number
  claim encoded_size(number) <= number + 1

  if number >= 128 { number_is_short(number / 128) }
}

proof fn snapshots_are_paid_for(placed: [Placed], reaches: [Int], parameter_size: Size) {
  require reaches.size == placed.size
  require every i, step in placed {
    if i == 0 { step.replay == 0 } else { step.replay > 0 or reaches[i] > parameter_size }
  }

  decreases placed.size

  claim if placed.size > 0 {
    size_of(placed, parameter_size) + 2 * placed[1..].sum(step => step.patch_size + 1)
      <= allowance(placed, parameter_size)
        + 2 * reaches[1..].sum(reach => toll(reach, parameter_size))
  }

  number_is_short(parameter_size)
  if placed.size > 1 {
    snapshots_are_paid_for(placed[..placed.size - 1], reaches[..placed.size - 1], parameter_size)
  }
}
