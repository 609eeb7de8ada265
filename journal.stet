// Keeps a series of payloads in a bounded file, so that a crash leaves each whole or absent.
//
// The file has `magic`, a stamp, and then a frame for each payload. A frame has the payload's size,
// the payload's CRC-32C, a check, and then the payload. Each number has 32 bits, low byte first.
//
// The check covers the stamp, the frame's position, the size and the CRC. Each copy of the file
// gets a random stamp, so a frame that a power cut brings back from a deleted file doesn't pass,
// even if the two began with the same payloads.

part proofs/journal

import crc
import ./storage { Status, Storage, Target }

const magic = "UNDOLOG1"
const header_size = 12
const frame_header_size = 12

// How far a frame is looked for from where it was written, in case bytes were lost or added before
// it. A save's frame can be just 17 bytes, so losing more may leave exactly what a crash would.
const max_shift = 16

// What a file of one payload has besides that payload.
pub const overhead = header_size + frame_header_size

// The upper limit comes from a frame's 32-bit size.
pub type FileSize = Int where 0 <= it < 1 << 32

pub data DiskFailed { reason: Text }

pub DiskFailed is Shown {
  fn text(self) -> Text { "the disk failed: {@reason}" }
}

pub type Journal {
  pub readonly max_size: FileSize,
  stamp: u32,
  version: Text,  // what the provider called the file after our last write
  // The file's size, if we wrote and synced all of it. Otherwise it may end in a torn frame, or in
  // bytes that a failed sync has lost for good, so it has to be replaced and not added to.
  pub readonly size: Size?,
  // While there's a size, these are the bytes that were written, and the payloads in them.
  pub readonly file: ProofOnly<List<u8>>,
  pub readonly payloads: ProofOnly<List<List<u8>>>,
}
  claim if @size is some(size) {
    size == @file.size <= @max_size and holds(@file, @payloads) and @file.le32(magic.size) == @stamp
  }

// Whether a file is a journal of just these payloads.
pub spec fn holds(file: [u8], payloads: [[u8]]) -> Bool {
  opaque
  file.size == frame_start(payloads, payloads.size) and starts_with_frames(file, payloads)
}

// Whether a file is a journal of these payloads, followed by anything at all.
spec fn starts_with_frames(file: [u8], payloads: [[u8]]) -> Bool {
  frame_start(payloads, payloads.size) <= file.size < 1 << 32
    and payloads.size > 0
    and file.starts_with(magic)
    and file.le32(magic.size) is some(stamp)
    and every index, payload in payloads {
      spec at = frame_start(payloads, index)
      at < file.size and payload_at(file, stamp, at) == payload
    }
}

// Whether the rest of a file, from `at`, is some but not all of a frame that `append` would write.
spec fn is_cut_short(file: [u8], at: Int) -> Bool {
  0 <= at <= file.size < 1 << 32
    and file.le32(magic.size) is some(stamp)
    and any payload: List<u8> {
      file.size < at + frame_header_size + payload.size < 1 << 32
        and file[at..].is_prefix_of(frame_bytes(stamp, at, payload))
    }
}

spec fn frame_start(payloads: [[u8]], index: Int) -> Int {
  require 0 <= index <= payloads.size
  claim result >= header_size

  header_size + payloads[..index].sum(payload => frame_header_size + payload.size)
}

pub data Contents {
  payloads: List<[u8]>,
  is_damaged: Bool,  // payloads that had been synced are missing after these
}

pub fn Journal.new(max_size: FileSize) -> Journal {
  Journal {
    max_size,
    stamp: 0,
    version: "",
    size: none,
    file: proof_only([]),
    payloads: proof_only([]),
  }
}

// The size of the largest payload that `replace` accepts.
pub fn Journal.room(self) -> Int { @max_size - overhead }

// Whether a provider's answer has the size, the stamp and the version that our last write left.
pub spec fn Journal.matches(self, status: Status) -> Bool {
  @size is not none
    and status.size == @file.size
    and status.start.le32(magic.size) == @file.le32(magic.size)
    and status.version == @version
}

// Whether the file is as our last write left it. It may be on another disk by now, or another
// history or program may have had its turn.
pub fn Journal.is_as_left(edit self) -> Bool fails DiskFailed {
  claim if succeeds { identical(self, old self) } else { @size is none }
  claim if succeeds {
    result == (last Storage.inspect returned :found(status) and @matches(status))
  }

  size = @size.take() else return false
  status = inspect()
  @size = size
  status.size == size and status.start.le32(magic.size) == @stamp and status.version == @version
}

pub fn Journal.can_append(self, payload_size: Size) -> Bool {
  @size is some(size) and size + frame_header_size + payload_size <= @max_size
}

// Durably adds a payload.
pub fn Journal.append(edit self, payload: [u8]) fails DiskFailed {
  require @can_append(payload.size)
  claim before Storage.append(bytes) {
    old @size is some(size) and size + bytes.size <= old @max_size
  }

  claim if succeeds {
    Storage.append.calls.size == 1
      and last Storage.append(bytes) returned :done
      and old @size is some(size)
      and @size == size + bytes.size
  }

  claim if succeeds {
    after Storage.append(_) returned _ { Storage.sync(:file) returned :done }
  }

  claim if succeeds {
    last Storage.append(bytes) returned :done
      and @file == old @file + bytes
      and @payloads == old @payloads + [payload]
  }

  claim if fails { @size is none }

  size = @size.take() else panic("can_append checks this")
  var frame = List<u8>()
  put_frame(edit frame, @stamp, size, payload)
  require_done(:append(Storage.append(frame)))
  sync(:file)
  @version = inspect().version
  @size = size + frame.size
  proof one_more_frame(@file, @payloads, frame, payload)
  (@file, @payloads) = (proof_only(@file + frame), proof_only(@payloads + [payload]))
}

// Durably replaces all of the payloads with one. The old file stands until the new one is whole.
pub fn Journal.replace(edit self, payload: [u8]) fails DiskFailed {
  require payload.size <= @room()
  claim before Storage.write_copy(bytes) { bytes.size <= old @max_size }
  claim before Storage.install_copy() {
    Storage.write_copy returned :done
      and after Storage.write_copy(_) returned _ { Storage.sync(:copy_of_file) returned :done }
  }

  claim if succeeds { Storage.install_copy returned :done }
  claim if succeeds {
    after Storage.install_copy() returned _ { Storage.sync(:folder) returned :done }
  }

  claim if succeeds {
    last Storage.write_copy(bytes) returned :done
      and @size == bytes.size
      and @file == bytes
      and @payloads == [payload]
  } else {
    @size is none
  }

  @size = none
  @stamp = Random.bytes(4).load_le32(0)
  var file = copy magic.bytes
  file.put_le32(@stamp)
  proof frame_reads_back(file, @stamp, payload)
  put_frame(edit file, @stamp, header_size, payload)
  require_done(:write_copy(Storage.write_copy(file)))
  sync(:copy_of_file)
  require_done(:install_copy(Storage.install_copy()))
  sync(:folder)
  @version = inspect().version
  @size = file.size
  (@file, @payloads) = (proof_only(file), proof_only([payload]))
}

pub fn read_file() -> List<u8> fails DiskFailed {
  match Storage.read() {
    :found(bytes) => bytes
    other => fail failure(:read(other))
  }
}

// Finds the payloads up to the first frame that isn't whole. Returns none if it isn't a journal.
pub fn parse(file: [u8]) -> Contents? {
  claim never panics
  claim every written: List<List<u8>> {
    if holds(file, written) {
      result is some(found) and found.payloads == written and not found.is_damaged
    }
  }

  // An append that stopped partway costs nothing but its own payload, whatever was in that.
  claim every written: List<List<u8>> {
    if starts_with_frames(file, written)
        and is_cut_short(file, frame_start(written, written.size)) {
      result is some(found) and found.payloads == written and not found.is_damaged
    }
  }

  if not file.starts_with(magic) { return none }
  stamp = try file.le32(magic.size)

  var payloads = List<[u8]>(), at: Size = header_size
  while payload_at(file, stamp, at) is some(payload) {
    decreases file.size - at
    invariant every written: List<List<u8>> {
      if starts_with_frames(file, written)
          and payload_at(file, stamp, frame_start(written, written.size)) is none {
        payloads.size <= written.size
          and payloads == written[..payloads.size]
          and at == frame_start(written, payloads.size)
      }
    }

    payloads.push(payload)
    at += frame_header_size + payload.size
  }

  // A crash can only tear the last frame, since each is synced before the next is begun. Nor can
  // it tear the first, which is synced before the file gets its name.
  Contents { payloads, is_damaged: payloads.is_empty() or has_frame_after(file, stamp, at) }
}

// Whether another frame was begun after the one at `broken_at`, or that one is whole but has moved.
fn has_frame_after(file: [u8], stamp: u32, broken_at: Size) -> Bool {
  claim if is_cut_short(file, broken_at) and file.le32(magic.size) == stamp { not result }
  claim if broken_at == file.size { not result }

  start = broken_at + frame_header_size
  if start > file.size { return false }
  if header_at(file, stamp, broken_at) is some(broken) { return start + broken.size < file.size }

  // Among millions of torn bytes, some may pass as a header by chance. So only a whole frame
  // counts, and not an empty one, which a run of zeros would be. Nor does an earlier one, since the
  // torn payload may have held a piece of this file.
  var at: Size = max(broken_at - max_shift, 0)
  while at < file.size - frame_header_size {
    decreases file.size - at

    header = FrameHeader { size: file.load_le32(at), checksum: file.load_le32(at + 4) }
    if header.size > 0 and file[at + frame_header_size..].slice(0, header.size) is some(payload) {
      written_at = header.position(stamp, file.load_le32(at + 8))
      if written_at >= broken_at and (written_at - at).abs() <= max_shift {
        if crc.crc32c(0, payload) == header.checksum { return true }

        // Otherwise a forged file could have us checksum each byte many times.
        at += max(payload.size - max_shift, 0)
      }
    }

    at += 1
  }

  false
}

data FrameHeader { size: u32, checksum: u32 }

fn payload_at(file: [u8], stamp: u32, at: Size) -> [u8]? {
  header = try header_at(file, stamp, at)
  start = at + frame_header_size
  payload = try file.slice(start, start + header.size)
  if crc.crc32c(0, payload) == header.checksum { payload } else { none }
}

fn header_at(file: [u8], stamp: u32, at: Size) -> FrameHeader? {
  header = FrameHeader { size: try file.le32(at), checksum: try file.le32(at + 4) }
  if file.le32(at + 8) == header.check(stamp, at) { header } else { none }
}

fn put_frame(edit out: List<u8>, stamp: u32, at: Size, payload: [u8]) {
  require payload.size < 1 << 32
  claim out == old out + frame_bytes(stamp, at, payload)

  header = FrameHeader { size: u32(payload.size), checksum: crc.crc32c(0, payload) }
  out.put_le32(header.size)
  out.put_le32(header.checksum)
  out.put_le32(header.check(stamp, at))
  out.extend(payload)
}

fn FrameHeader.check(self, stamp: u32, at: Size) -> u32 {
  var covered = [u8(0); 16]
  covered.store_le64(0, u64(at))
  covered.store_le32(8, @size)
  covered.store_le32(12, @checksum)
  crc.crc32c(stamp, covered)
}

// Undoes CRC-32C's steps. This is its polynomial, reflected and then moved up by a bit.
const crc_backward = crc.HighCrc.of(0x05ec_76f1, 32)

// Returns the position at which this header has this check. A CRC is linear, so there's just one,
// and running the difference back through the 16 bytes gives it without a search.
fn FrameHeader.position(self, stamp: u32, check: u32) -> Int {
  crc_backward.update_raw(check ^ @check(stamp, 0), [0; 16])
}

fn inspect() -> Status fails DiskFailed {
  match Storage.inspect(header_size) {
    :found(status) => status
    other => fail failure(:inspect(other))
  }
}

fn sync(target: Target) fails DiskFailed { require_done(:sync(Storage.sync(target))) }

// Each of the port's operations has its own type of answer. This lets one match take any of them.
type Answer =
  | read(Storage.read)
  | inspect(Storage.inspect)
  | append(Storage.append)
  | write_copy(Storage.write_copy)
  | install_copy(Storage.install_copy)
  | sync(Storage.sync)

fn require_done(answer: Answer) fails DiskFailed {
  match answer {
    :append(:done) | :write_copy(:done) | :install_copy(:done) | :sync(:done) => {}
    else => fail failure(answer)
  }
}

// Explains an answer that isn't a success.
fn failure(answer: Answer) -> DiskFailed {
  match answer {
    :read(:failed(reason))
      | :inspect(:failed(reason))
      | :append(:failed(reason))
      | :write_copy(:failed(reason))
      | :install_copy(:failed(reason))
      | :sync(:failed(reason)) => DiskFailed { reason }
    else => DiskFailed { reason: "it gave no answer" }  // It timed out, was canceled or broke.
  }
}
