// What proofs need to know about LEB128 numbers in a longer series of bytes.

import leb128

// What follows a whole number doesn't change how it's read.
pub proof fn ignores_rest(bytes: [u8], rest: [u8]) {
  require leb128.end(bytes, 0) > 0
  claim leb128.end(bytes + rest, 0) == leb128.end(bytes, 0)
  claim leb128.first(bytes + rest) == leb128.first(bytes)

  same_end(bytes, rest, 0)
  same_value(bytes, rest, leb128.end(bytes, 0))
}

proof fn same_end(bytes: [u8], rest: [u8], from: Int) {
  require leb128.end(bytes, from) > 0
  claim leb128.end(bytes + rest, from) == leb128.end(bytes, from)
}

proof fn same_value(bytes: [u8], rest: [u8], size: Int) {
  require size <= bytes.size
  claim leb128.value(bytes + rest, size) == leb128.value(bytes, size)
}
