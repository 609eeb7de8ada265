fn whole(before: [u8], after: [u8]) -> List<u8> {
  between(before, after, Span { from: 0, to: after.size })
}

expect whole("abcdef", "abcdef").is_empty()
expect whole("abcdef", "abXYef") == [2, 2, 'X', 'Y']

test "a short gap is written out, and a longer one starts a new run" {
  expect whole("aaaaa", "XaaYa") == [0, 4, 'X', 'a', 'a', 'Y']
  expect whole("aaaaa", "XaaaY") == [0, 1, 'X', 3, 1, 'Y']
}

test "a patch gives exactly the later bytes" (pairs: List<(u8, u8?)>) {
  before = pairs.map(((was, _)) => was)
  after = pairs.map(((was, now)) => now else was)
  patch = whole(before, after)
  var restored = copy before
  apply(patch, edit restored)
  expect restored == after and is_valid(patch, after.size)
  expect patch.is_empty() == (before == after)
}

test "runs may be long and far apart, and a span doesn't change the patch" {
  before = List.filled(70_000, u8(0))
  after = List.filled_by(70_000, i => u8(if 200 <= i < 500 or i == 69_998 { 7 } else { 0 }))
  patch = between(before, after, Span { from: 150, to: 69_999 })
  var restored = copy before
  apply(patch, edit restored)
  expect restored == after and patch.size == 309 and patch == whole(before, after)
}

test is_valid {
  [3, 1, 9], 4    => true
  [4, 1, 9], 4    => false
  [0, 2, 9], 4    => false
  [0], 4          => false
  [0, 1, 9, 0], 4 => false
}

test "any bytes that pass as a patch can be applied" (patch: List<u8>, size: u8) {
  var parameters = List.filled(size, u8(0))
  if is_valid(patch, size) { apply(patch, edit parameters) }
  expect parameters.size == size
}
