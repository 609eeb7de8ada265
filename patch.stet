// A patch turns one block of parameter bytes into another of the same size.
//
// It's a series of runs. Each has the number of bytes to skip, the number to replace, and then the
// new bytes. The numbers are LEB128.

part proofs/patch

import leb128

// Starting a run costs at least two bytes, so a gap that's no longer is cheaper to write out.
const max_gap = 2

// The bytes at `from..to` of the parameters.
pub data Span { from: Size, to: Size } where from <= to

type Run { at: Size, bytes: [u8] }

// The run that a patch starts with. Its bytes are at `start..end` of the patch.
spec data FirstRun { skip: Int, start: Int, end: Int }

spec fn first_run(patch: [u8]) -> FirstRun? {
  claim if result is some(run) { 0 <= run.skip and 0 < run.start <= run.end <= patch.size }

  after_skip = patch[leb128.end(patch, 0)..]
  if leb128.end(patch, 0) == 0 or leb128.end(after_skip, 0) == 0 { return none }
  start = leb128.end(patch, 0) + leb128.end(after_skip, 0)
  end = start + Int(leb128.first(after_skip))
  if end > patch.size { none } else { FirstRun { skip: Int(leb128.first(patch)), start, end } }
}

// Whether these bytes are whole runs, which stay inside a block of this size.
pub spec fn fits(patch: [u8], size: Int) -> Bool {
  decreases patch.size

  run = first_run(patch) else return patch.size == 0
  reach = run.skip + run.end - run.start
  reach <= size and fits(patch[run.end..], size - reach)
}

// What a patch makes of a block.
pub spec fn applied(patch: [u8], block: [u8]) -> [u8] {
  decreases patch.size
  claim result.size == block.size

  run = first_run(patch) else return block
  reach = run.skip + run.end - run.start
  if reach > block.size { return block }
  block[..run.skip] + patch[run.start..run.end] + applied(patch[run.end..], block[reach..])
}

pub spec fn differ_only_in(before: [u8], after: [u8], span: Span) -> Bool {
  before.size == after.size
    and every at in 0..after.size { span.from <= at < span.to or before[at] == after[at] }
}

// Returns the patch from `before` to `after`, which may differ only inside `span`. It's empty if
// they're the same.
pub fn between(before: [u8], after: [u8], span: Span) -> List<u8> {
  require before.size == after.size, span.to <= after.size
  claim fits(result, after.size)
  claim if differ_only_in(before, after, span) {
    applied(result, before) == after and result.is_empty() == (before == after)
  }

  var patch = List<u8>(), written = 0, at: Int = span.from
  loop {
    decreases span.to - at
    invariant reach_of(patch) == written
    invariant if differ_only_in(before, after, span) {
      applied(patch, before) == after[..written] + before[written..]
        and every i in written..at { before[i] == after[i] }
    }

    start = at + before[at..span.to].common_prefix(after[at..span.to]).size
    if start == span.to {
      proof reach_fits(patch, after.size)
      return patch
    }

    at = end_of_run(before[..span.to], after[..span.to], start)
    spec earlier = patch
    leb128.put(edit patch, u64(start - written))
    leb128.put(edit patch, u64(at - start))
    patch.extend(after[start..at])
    proof one_more_run(earlier, start - written, after[start..at], before)
    written = at
  }
}

// Returns where the run ends that begins with the changed byte at `start`.
fn end_of_run(before: [u8], after: [u8], start: Size) -> Size {
  require before.size == after.size, start < after.size
  claim start < result <= after.size

  var end = start + 1
  for at in start + 1..after.size {
    if before[at] != after[at] { end = at + 1 } else if at - end >= max_gap { break }
  }

  end
}

pub fn apply(patch: [u8], edit parameters: [u8]) {
  proved require fits(patch, parameters.size)
  claim never panics
  claim parameters == applied(patch, old parameters)

  var read_to = 0, written = 0
  while read_to < patch.size {
    invariant 0 <= read_to <= patch.size and 0 <= written <= parameters.size
    invariant fits(patch[read_to..], parameters.size - written)
    invariant applied(patch, old parameters)
      == parameters[..written] + applied(patch[read_to..], parameters[written..])

    run = next_run(patch, edit read_to, written, parameters.size) else panic("an invalid patch")
    written = run.at + run.bytes.size
    parameters[run.at..written].copy_from(run.bytes)
  }
}

// Whether bytes from outside are a patch for a block of this size.
pub fn is_valid(patch: [u8], parameter_size: Size) -> Bool {
  claim result == fits(patch, parameter_size)

  var read_to = 0, written = 0
  while read_to < patch.size {
    invariant fits(patch, parameter_size) == fits(patch[read_to..], parameter_size - written)

    run = next_run(patch, edit read_to, written, parameter_size) else return false
    written = run.at + run.bytes.size
  }

  true
}

// Reads the run at `read_to`, where the one before it ended at `written` in the parameters.
inline fn next_run(patch: [u8], edit read_to: Int, written: Size, parameter_size: Size) -> Run? {
  claim if result is some(run) { run.at + run.bytes.size <= parameter_size }
  claim if result is not none { old read_to < read_to }
  claim if 0 <= old read_to <= patch.size {
    if first_run(patch[old read_to..]) is some(first)
        and written + first.skip + first.end - first.start <= parameter_size {
      result is some(run)
        and run.at == written + first.skip
        and read_to == old read_to + first.end
        and run.bytes == patch[old read_to + first.start..read_to]
    } else {
      result is none
    }
  }

  skip = try Size.of(try leb128.read(patch, edit read_to))
  size = try Size.of(try leb128.read(patch, edit read_to))
  if written + skip + size > parameter_size { return none }
  bytes = try patch.slice(read_to, read_to + size)
  read_to += size
  Run { at: written + skip, bytes }
}
