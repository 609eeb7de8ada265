// Why a patch that's built a run at a time does what its runs do.

part of patch

import ../numbers

spec fn run_bytes(skip: Int, bytes: [u8]) -> [u8] {
  require skip >= 0

  leb128.encoding(skip) + leb128.encoding(bytes.size) + bytes
}

// Where the last run ends in the block, or none if these bytes aren't whole runs.
spec fn reach_of(patch: [u8]) -> Int? {
  decreases patch.size
  claim if result is some(reach) { reach >= 0 }

  if patch.size == 0 { return 0 }
  run = try first_run(patch)
  run.skip + run.end - run.start + try reach_of(patch[run.end..])
}

proof fn reach_fits(patch: [u8], size: Int) {
  require reach_of(patch) is some(reach) and reach <= size
  decreases patch.size
  claim fits(patch, size)

  if first_run(patch) is some(run) {
    reach_fits(patch[run.end..], size - (run.skip + run.end - run.start))
  }
}

proof fn first_run_ignores_rest(patch: [u8], rest: [u8]) {
  require first_run(patch) is not none
  claim first_run(patch + rest) == first_run(patch)

  numbers.ignores_rest(patch[leb128.end(patch, 0)..], rest)
}

proof fn one_more_run(patch: [u8], skip: Int, bytes: [u8], block: [u8]) {
  spec reach = reach_of(patch) else 0
  spec longer = patch + run_bytes(skip, bytes)

  require reach_of(patch) is not none, 0 <= skip, reach + skip + bytes.size <= block.size < 1 << 64
  decreases patch.size

  claim reach_of(longer) == reach + skip + bytes.size
  claim applied(longer, block)
    == applied(patch, block)[..reach]
      + block[reach..reach + skip]
      + bytes
      + block[reach + skip + bytes.size..]

  if first_run(patch) is some(run) {
    first_run_ignores_rest(patch, run_bytes(skip, bytes))
    one_more_run(patch[run.end..], skip, bytes, block[run.skip + run.end - run.start..])
  }
}
