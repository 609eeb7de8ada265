import ./simulated { Fault, SimulatedDisk }

// Returns a file with the payloads "one", "two" and "three".
fn sample() -> List<u8> {
  var disk = SimulatedDisk.new(), journal = Journal.new(100)
  with Storage = edit disk {
    journal.replace("one")
    journal.append("two")
    journal.append("three")
  }

  copy disk.contents()
}

// Describes what's found in a file, as in "one two" or "one damaged".
fn found(file: [u8]) -> Text {
  contents = parse(file) else return "foreign"
  var words = contents.payloads.map(payload => payload.utf8_lossy())
  if contents.is_damaged { words.push("damaged") }
  words.join(" ")
}

expect found(sample()) == "one two three"

test "a file that's cut short keeps its whole frames" {
  size = each(0..59)
  expect found(sample()[..size]) == match size {
    0..=11 => "foreign"
    12..=26 => "damaged"
    27..=41 => "one"
    else => "one two"
  }
}

test "a bad bit is reported as damage, unless a crash could have caused it" {
  var file = sample()
  at = each(0..59)
  file[at] ^= each(1, 0x80)
  expect found(file) == match at {
    0..=7 => "foreign"
    8..=26 => "damaged"
    27..=41 => "one damaged"
    else => "one two"
  }
}

test "damage is reported if a later frame is whole, or the broken one's header says it's not last" {
  var file = sample()
  file[40..].fill(0)
  expect found(file) == "one damaged"

  file = sample()
  file[27] ^= 1
  file[file.size - 1] ^= 1
  put_frame(edit file, file.load_le32(magic.size), file.size, "four")
  expect found(file) == "one damaged"
}

test "frames from an older copy, or from another position, are ignored" {
  older = sample()
  newer = sample()
  expect found(newer[..27] + older[27..]) == "one"
  expect found(older + older[27..]) == "one two three"
}

test "a header's check gives its position" (header: FrameHeader, stamp: u32, at: u32) {
  expect header.position(stamp, header.check(stamp, at)) == at
}

test "a frame that has moved is found, though the one before it ends as it begins" {
  var file = copy sample()[..27]
  stamp = file.load_le32(magic.size)
  put_frame(edit file, stamp, file.size, [4])
  put_frame(edit file, stamp, file.size, "four")
  _ = file.remove(39)
  expect found(file) == "one \u{4} damaged"
}

// For each stamp, there's one position where twelve zeros pass as a frame's header.
test "zeros that a power cut leaves aren't taken for a later frame" {
  stamp: u32 = 0x111c206a
  var file = copy magic.bytes
  file.put_le32(stamp)
  put_frame(edit file, stamp, header_size, "one")
  file.grow_to(1024, 0)
  expect header_at(file, stamp, 600) is not none
  expect found(file) == "one"
}

// The longer a torn frame is, the likelier that some of its bytes pass as a header by chance. So
// this plants one, whose own payload may be empty, fit in the file or reach past its end.
test "a torn frame is never damage, whatever it holds" (noise: List<u8>, place: u8, cut: u8) {
  var file = sample(), payload = noise + [0; 40]
  (stamp, synced) = (file.load_le32(magic.size), file.size)
  offset = Int(place) % (payload.size - frame_header_size)
  size = each(u32(0), 1, 1 << 31)
  header = FrameHeader { size, checksum: if size == 0 { 0 } else { 1 } }
  payload.store_le32(offset, header.size)
  payload.store_le32(offset + 4, header.checksum)
  payload.store_le32(offset + 8, header.check(stamp, synced + frame_header_size + offset))
  put_frame(edit file, stamp, synced, payload)

  match each(0..3) {
    0 => file.truncate(file.size - 1 - Int(cut) % (file.size - synced))
    1 => file[synced..synced + frame_header_size].fill(0)
    else => file[file.size - 1] ^= 1
  }

  expect found(file) == "one two three"
}

test "a payload can be added only while it fits" with Storage = SimulatedDisk.new() {
  var journal = Journal.new(42)
  expect not journal.can_append(0)
  journal.replace("one")
  expect journal.can_append(3) and not journal.can_append(4)
}

test "a fault at any call leaves the payloads from before or after" {
  fault = each(Fault.all)
  is_append = each(false, true)
  calls_before = each(0..if is_append { 3 } else { 5 })
  for seed in 0..40 {
    var disk = SimulatedDisk.new([], u64(seed)), journal = Journal.new(100)
    disk.schedule(fault, 5 + calls_before)
    with Storage = edit disk {
      journal.replace("old")
      if is_append {
        expect journal.append("new") fails DiskFailed { .. }
      } else {
        expect journal.replace("new") fails DiskFailed { .. }
      }
    }

    disk.cut_power()
    left = found(disk.contents())
    expect left == "old" or left == if is_append { "old new" } else { "new" }
    expect not journal.can_append(0)
  }
}
