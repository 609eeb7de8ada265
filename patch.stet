// A patch turns one block of parameter bytes into another of the same size.
//
// It's a series of runs. Each has the number of bytes to skip, the number to replace, and then the
// new bytes. The numbers are LEB128.

import leb128

// Starting a run costs at least two bytes, so a gap that's no longer is cheaper to write out.
const max_gap = 2

// The bytes at `from..to` of the parameters.
pub data Span { from: Size, to: Size } where from <= to

type Run { at: Size, bytes: [u8] }

// Returns the patch from `before` to `after`, which may differ only inside `span`. It's empty if
// they're the same.
pub fn between(before: [u8], after: [u8], span: Span) -> List<u8> {
  require before.size == after.size, span.to <= after.size

  var patch = List<u8>(), written = 0, at: Int = span.from
  loop {
    decreases span.to - at

    start = at + before[at..span.to].common_prefix(after[at..span.to]).size
    if start == span.to { return patch }
    at = end_of_run(before[..span.to], after[..span.to], start)
    leb128.put(edit patch, u64(start - written))
    leb128.put(edit patch, u64(at - start))
    patch.extend(after[start..at])
    written = at
  }
}

// Returns where the run ends that begins with the changed byte at `start`.
fn end_of_run(before: [u8], after: [u8], start: Size) -> Size {
  require before.size == after.size, start < after.size
  claim start < result <= after.size

  var end = start + 1
  for at in start + 1..after.size {
    if before[at] != after[at] { end = at + 1 } else if at - end >= max_gap { break }
  }

  end
}

// The patch has to be one that `is_valid` accepts.
pub fn apply(patch: [u8], edit parameters: [u8]) {
  var read_to = 0, written = 0
  while read_to < patch.size {
    run = next_run(patch, edit read_to, written, parameters.size) else panic("an invalid patch")
    written = run.at + run.bytes.size
    parameters[run.at..written].copy_from(run.bytes)
  }
}

// Whether bytes from outside are a patch for a block of this size.
pub fn is_valid(patch: [u8], parameter_size: Size) -> Bool {
  var read_to = 0, written = 0
  while read_to < patch.size {
    run = next_run(patch, edit read_to, written, parameter_size) else return false
    written = run.at + run.bytes.size
  }

  true
}

// Reads the run at `read_to`, where the one before it ended at `written` in the parameters.
inline fn next_run(patch: [u8], edit read_to: Int, written: Size, parameter_size: Size) -> Run? {
  claim if result is some(run) { run.at + run.bytes.size <= parameter_size }
  claim if result is not none { old read_to < read_to }

  skip = try Size.of(try leb128.read(patch, edit read_to))
  size = try Size.of(try leb128.read(patch, edit read_to))
  if written + skip + size > parameter_size { return none }
  bytes = try patch.slice(read_to, read_to + size)
  read_to += size
  Run { at: written + skip, bytes }
}
