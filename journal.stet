// Keeps a series of payloads in a bounded file, so that a crash leaves each whole or absent.
//
// The file has `magic`, a stamp, and then a frame for each payload. A frame has the payload's size,
// the payload's CRC-32C, a check, and then the payload. Each number has 32 bits, low byte first.
//
// The check covers the stamp, the frame's position, the size and the CRC. Each copy of the file
// gets a random stamp, so a frame that a power cut brings back from a deleted file doesn't pass,
// even if the two began with the same payloads.

part proofs/journal

import crc
import ./storage { Status, Storage, Target }

const magic = "UNDOLOG1"
const header_size = 12
const frame_header_size = 12

// How far a frame is looked for from where it was written, in case bytes were lost or added before
// it. A save's frame can be just 17 bytes, so losing more may leave exactly what a crash would.
const max_shift = 16

// What a file of one payload has besides that payload.
pub const overhead = header_size + frame_header_size

// The upper limit comes from a frame's 32-bit size.
pub type FileSize = Int where 0 <= it < 1 << 32

pub data DiskFailed { reason: Text }

pub DiskFailed is Shown {
  fn text(self) -> Text { "the disk failed: {@reason}" }
}

pub type Journal {
  pub readonly max_size: FileSize,
  stamp: u32,
  version: Text,  // what the provider called the file after our last write
  // The file's size, if we wrote and synced all of it. Otherwise it may end in a torn frame, or in
  // bytes that a failed sync has lost for good, so it has to be replaced and not added to.
  pub readonly size: Size?,
  // While there's a size, these are the bytes that were written, and the payloads in them.
  pub readonly file: ProofOnly<List<u8>>,
  pub readonly payloads: ProofOnly<List<List<u8>>>,
}
  claim if @size is some(size) {
    size == @file.size <= @max_size and holds(@file, @payloads) and @file.le32(magic.size) == @stamp
  }

// Whether a file is a journal of just these payloads.
pub spec fn holds(file: [u8], payloads: [[u8]]) -> Bool {
  opaque
  file.size == frame_start(payloads, payloads.size) and starts_with_frames(file, payloads)
}

// Whether a file is a journal of these payloads, followed by anything at all.
spec fn starts_with_frames(file: [u8], payloads: [[u8]]) -> Bool {
  frame_start(payloads, payloads.size) <= file.size < 1 << 32
    and payloads.size > 0
    and file.starts_with(magic)
    and file.le32(magic.size) is some(stamp)
    and every index, payload in payloads {
      spec at = frame_start(payloads, index)
      at < file.size and payload_at(file, stamp, at) == payload
    }
}

// Whether the rest of a file, from `at`, is some but not all of a frame that `append` would write.
spec fn is_cut_short(file: [u8], at: Int) -> Bool {
  0 <= at <= file.size < 1 << 32
    and file.le32(magic.size) is some(stamp)
    and any payload: List<u8> {
      file.size < at + frame_header_size + payload.size < 1 << 32
        and file[at..].is_prefix_of(frame_bytes(stamp, at, payload))
    }
}

spec fn frame_start(payloads: [[u8]], index: Int) -> Int {
  require 0 <= index <= payloads.size
  claim result >= header_size

  header_size + payloads[..index].sum(payload => frame_header_size + payload.size)
}

pub data Contents {
  payloads: List<[u8]>,
  is_damaged: Bool,  // payloads that had been synced are missing after these
}

pub fn Journal.new(max_size: FileSize) -> Journal {
  Journal {
    max_size,
    stamp: 0,
    version: "",
    size: none,
    file: proof_only([]),
    payloads: proof_only([]),
  }
}

// The size of the largest payload that `replace` accepts.
pub fn Journal.room(self) -> Int { @max_size - overhead }

// Whether a provider's answer has the size, the stamp and the version that our last write left.
pub spec fn Journal.matches(self, status: Status) -> Bool {
  @size is not none
    and status.size == @file.size
    and status.start.le32(magic.size) == @file.le32(magic.size)
    and status.version == @version
}

// Whether the file is as our last write left it. It may be on another disk by now, or another
// history or program may have had its turn.
pub fn Journal.is_as_left(edit self) -> Bool fails DiskFailed {
  claim if succeeds { identical(self, old self) } else { @size is none }
  claim if succeeds {
    result == (last Storage.inspect returned :found(status) and @matches(status))
  }

  size = @size.take() else return false
  status = inspect()
  @size = size
  status.size == size and status.start.le32(magic.size) == @stamp and status.version == @version
}

pub fn Journal.can_append(self, payload_size: Size) -> Bool {
  @size is some(size) and size + frame_header_size + payload_size <= @max_size
}

// Durably adds a payload.
pub fn Journal.append(edit self, payload: [u8]) fails DiskFailed {
  require @can_append(payload.size)
  claim before Storage.append(bytes) {
    old @size is some(size) and size + bytes.size <= old @max_size
  }

  claim if succeeds {
    Storage.append.calls.size == 1
      and last Storage.append(bytes) returned :done
      and old @size is some(size)
      and @size == size + bytes.size
  }

  claim if succeeds {
    after Storage.append(_) returned _ { Storage.sync(:file) returned :done }
  }

  claim if succeeds {
    last Storage.append(bytes) returned :done
      and @file == old @file + bytes
      and @payloads == old @payloads + [payload]
  }

  claim if fails { @size is none }

  size = @size.take() else panic("can_append checks this")
  var frame = List<u8>()
  put_frame(edit frame, @stamp, size, payload)
  require_done(:append(Storage.append(frame)))
  sync(:file)
  @version = inspect().version
  @size = size + frame.size
  proof one_more_frame(@file, @payloads, frame, payload)
  (@file, @payloads) = (proof_only(@file + frame), proof_only(@payloads + [payload]))
}

// Durably replaces all of the payloads with one. The old file stands until the new one is whole.
pub fn Journal.replace(edit self, payload: [u8]) fails DiskFailed {
  require payload.size <= @room()
  claim before Storage.write_copy(bytes) { bytes.size <= old @max_size }
  claim before Storage.install_copy() {
    Storage.write_copy returned :done
      and after Storage.write_copy(_) returned _ { Storage.sync(:copy_of_file) returned :done }
  }

  claim if succeeds { Storage.install_copy returned :done }
  claim if succeeds {
    after Storage.install_copy() returned _ { Storage.sync(:folder) returned :done }
  }

  claim if succeeds {
    last Storage.write_copy(bytes) returned :done
      and @size == bytes.size
      and @file == bytes
      and @payloads == [payload]
  } else {
    @size is none
  }

  @size = none
  @stamp = Random.bytes(4).load_le32(0)
  var file = copy magic.bytes
  file.put_le32(@stamp)
  proof frame_reads_back(file, @stamp, payload)
  put_frame(edit file, @stamp, header_size, payload)
  require_done(:write_copy(Storage.write_copy(file)))
  sync(:copy_of_file)
  require_done(:install_copy(Storage.install_copy()))
  sync(:folder)
  @version = inspect().version
  @size = file.size
  (@file, @payloads) = (proof_only(file), proof_only([payload]))
}

pub fn read_file() -> List<u8> fails DiskFailed {
  match Storage.read() {
    :found(bytes) => bytes
    other => fail failure(:read(other))
  }
}

// Finds the payloads up to the first frame that isn't whole. Returns none if it isn't a journal.
pub fn parse(file: [u8]) -> Contents? {
  claim never panics
  claim every written: List<List<u8>> {
    if holds(file, written) {
      result is some(found) and found.payloads == written and not found.is_damaged
    }
  }

  // An append that stopped partway costs nothing but its own payload, whatever was in that.
  claim every written: List<List<u8>> {
    if starts_with_frames(file, written)
        and is_cut_short(file, frame_start(written, written.size)) {
      result is some(found) and found.payloads == written and not found.is_damaged
    }
  }

  if not file.starts_with(magic) { return none }
  stamp = try file.le32(magic.size)

  var payloads = List<[u8]>(), at: Size = header_size
  while payload_at(file, stamp, at) is some(payload) {
    decreases file.size - at
    invariant every written: List<List<u8>> {
      if starts_with_frames(file, written)
          and payload_at(file, stamp, frame_start(written, written.size)) is none {
        payloads.size <= written.size
          and payloads == written[..payloads.size]
          and at == frame_start(written, payloads.size)
      }
    }

    payloads.push(payload)
    at += frame_header_size + payload.size
  }

  // A crash can only tear the last frame, since each is synced before the next is begun. Nor can
  // it tear the first, which is synced before the file gets its name.
  Contents { payloads, is_damaged: payloads.is_empty() or shows_damage(file, stamp, at) }
}

// Whether the frame at `broken_at` is more than a torn last one. It is if another was begun after
// it, or if it's whole but has moved.
fn shows_damage(file: [u8], stamp: u32, broken_at: Size) -> Bool {
  claim if is_cut_short(file, broken_at) and file.le32(magic.size) == stamp { not result }
  claim if broken_at == file.size { not result }

  start = broken_at + frame_header_size
  if start > file.size { return false }
  if header_at(file, stamp, broken_at) is some(broken) { return start + broken.size < file.size }
  has_whole_frame_since(file, stamp, broken_at)
}

// Searches for a frame that was written at `broken_at` or later. Among millions of torn bytes, some
// may pass as a header by chance, so only a whole frame counts.
fn has_whole_frame_since(file: [u8], stamp: u32, broken_at: Size) -> Bool {
  var at: Size = max(broken_at - max_shift, 0)
  while at < file.size - frame_header_size {
    decreases file.size - at

    if likely_frame_at(file, stamp, at, broken_at) is some(frame) {
      if frame.is_whole() { return true }
      at += frame.bytes_to_skip()
    }

    at += 1
  }

  false
}

// Returns the frame at `at`, if its header was written near there. An empty one doesn't count,
// since a run of zeros would be that. Nor does one from before `broken_at`, since the torn payload
// may have held a piece of this file.
fn likely_frame_at(file: [u8], stamp: u32, at: Size, broken_at: Size) -> Frame? {
  header = try read_header(file, at)
  if header.size == 0 { return none }
  frame = try header.frame_at(file, at)
  written_at = header.position(stamp, read_check(file, at))
  if written_at >= broken_at and (written_at - at).abs() <= max_shift { frame } else { none }
}

data FrameHeader { size: u32, checksum: u32 }

// A header, and the bytes after it that should be its payload.
type Frame { header: FrameHeader, payload: [u8] }

fn Frame.is_whole(self) -> Bool { crc.crc32c(0, @payload) == @header.checksum }

// How far the search jumps past a frame that isn't whole. If it went through the payload, a forged
// file could have it checksum each byte many times. The next frame may have moved back a little.
fn Frame.bytes_to_skip(self) -> Size { max(@payload.size - max_shift, 0) }

// Returns the payload of a whole frame that's where it was written.
fn payload_at(file: [u8], stamp: u32, at: Size) -> [u8]? {
  header = try header_at(file, stamp, at)
  frame = try header.frame_at(file, at)
  if frame.is_whole() { frame.payload } else { none }
}

// Returns a header that's where it was written.
fn header_at(file: [u8], stamp: u32, at: Size) -> FrameHeader? {
  header = try read_header(file, at)
  if read_check(file, at) == header.check(stamp, at) { header } else { none }
}

// Reads any bytes as a header, if there's room for one and its check.
fn read_header(file: [u8], at: Size) -> FrameHeader? {
  if at > file.size - frame_header_size { return none }
  FrameHeader { size: file.load_le32(at), checksum: file.load_le32(at + 4) }
}

fn read_check(file: [u8], at: Size) -> u32 { file.load_le32(at + 8) }

// Returns the frame that this header begins at `at`, or none if the file ends too soon.
fn FrameHeader.frame_at(self, file: [u8], at: Size) -> Frame? {
  Frame { header: self, payload: try file[at + frame_header_size..].slice(0, @size) }
}

fn put_frame(edit out: List<u8>, stamp: u32, at: Size, payload: [u8]) {
  require payload.size < 1 << 32
  claim out == old out + frame_bytes(stamp, at, payload)

  header = FrameHeader { size: u32(payload.size), checksum: crc.crc32c(0, payload) }
  out.put_le32(header.size)
  out.put_le32(header.checksum)
  out.put_le32(header.check(stamp, at))
  out.extend(payload)
}

fn FrameHeader.check(self, stamp: u32, at: Size) -> u32 {
  var covered = [u8(0); 16]
  covered.store_le64(0, u64(at))
  covered.store_le32(8, @size)
  covered.store_le32(12, @checksum)
  crc.crc32c(stamp, covered)
}

// Undoes CRC-32C's steps. This is its polynomial, reflected and then moved up by a bit.
const crc_backward = crc.HighCrc.of(0x05ec_76f1, 32)

// Returns the position at which this header has this check. A CRC is linear, so there's just one,
// and running the difference back through the 16 bytes gives it without a search.
fn FrameHeader.position(self, stamp: u32, check: u32) -> Int {
  crc_backward.update_raw(check ^ @check(stamp, 0), [0; 16])
}

fn inspect() -> Status fails DiskFailed {
  match Storage.inspect(header_size) {
    :found(status) => status
    other => fail failure(:inspect(other))
  }
}

fn sync(target: Target) fails DiskFailed { require_done(:sync(Storage.sync(target))) }

// Each of the port's operations has its own type of answer. This lets one match take any of them.
type Answer =
  | read(Storage.read)
  | inspect(Storage.inspect)
  | append(Storage.append)
  | write_copy(Storage.write_copy)
  | install_copy(Storage.install_copy)
  | sync(Storage.sync)

fn require_done(answer: Answer) fails DiskFailed {
  match answer {
    :append(:done) | :write_copy(:done) | :install_copy(:done) | :sync(:done) => {}
    else => fail failure(answer)
  }
}

// Explains an answer that isn't a success.
fn failure(answer: Answer) -> DiskFailed {
  match answer {
    :read(:failed(reason))
      | :inspect(:failed(reason))
      | :append(:failed(reason))
      | :write_copy(:failed(reason))
      | :install_copy(:failed(reason))
      | :sync(:failed(reason)) => DiskFailed { reason }
    else => DiskFailed { reason: "it gave no answer" }  // It timed out, was canceled or broke.
  }
}
