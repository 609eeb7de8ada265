// Why a frame reads back, and leaves the ones before it alone.

part of journal

spec fn le32_bytes(n: u32) -> [u8] {
  [u8.wrap(n), u8.wrap(n >> 8), u8.wrap(n >> 16), u8.wrap(n >> 24)]
}

spec fn frame_bytes(stamp: u32, at: Size, payload: [u8]) -> [u8] {
  require payload.size < 1 << 32

  header = FrameHeader { size: u32(payload.size), checksum: crc.crc32c(0, payload) }
  le32_bytes(header.size)
    + le32_bytes(header.checksum)
    + le32_bytes(header.check(stamp, at))
    + payload
}

proof fn frame_reads_back(file: [u8], stamp: u32, payload: [u8]) {
  require file.size + frame_header_size + payload.size < 1 << 32
  claim payload_at(file + frame_bytes(stamp, file.size, payload), stamp, file.size) == payload
}

// This is why an append keeps the earlier saves, though the prover can do without it.
proof fn frame_stays(file: [u8], stamp: u32, at: Size, more: [u8]) {
  require file.size + more.size < 1 << 32, payload_at(file, stamp, at) is not none
  claim payload_at(file + more, stamp, at) == payload_at(file, stamp, at)
}

proof fn one_more_frame(file: [u8], payloads: [[u8]], frame: [u8], payload: [u8]) {
  spec stamp = file.le32(magic.size) else 0

  require holds(file, payloads), file.size + frame_header_size + payload.size < 1 << 32
  require frame == frame_bytes(stamp, file.size, payload)

  claim holds(file + frame, payloads + [payload]) and (file + frame).le32(magic.size) == stamp

  frame_reads_back(file, stamp, payload)
  prove every index, earlier in payloads {
    payload_at(file + frame, stamp, frame_start(payloads, index)) == earlier
  } by {
    frame_stays(file, stamp, frame_start(payloads, index), frame)
  }
}
