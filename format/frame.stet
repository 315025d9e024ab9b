// The bytes of one write, and how to find the whole ones on a disk that also holds torn ones.
//
//   0   magic: 0xff, and then "CL3" for show 0, or "CL4" for any other
//   4   CRC-32C of everything from byte 8 on, which starts from the magic's last byte
//   8   this write's stamp: session, era, end
//   32  the stamp of the write that it follows
//   56  in CL4 only, the show's id
//       the counts: lines, recovered
//       the payload's size, which ends the header
//       the payload, which never holds the byte 0xff
//
// Numbers are little-endian, and take 8 bytes from byte 8 on.
//
// Older disks have "CL1" and "CL2", which have no counts, and whose checksums start from 0.

must only panic explicitly

import crc

const start_byte: u8 = 0xff
const checksum_at = 4
const stamp_at = 8
const previous_at = 32
const show_at = 56

// Writes had no id at first. Those count as show 0's, which still leaves it out.
pub fn header_size(show: u64, has_counts: Bool = true) -> Size {
  64 + (if show == 0 { 0 } else { 8 }) + (if has_counts { 16 } else { 0 })
}

fn magic(show: u64, has_counts: Bool) -> [u8; 4] {
  [start_byte, 'C', 'L', version(show != 0, has_counts)]
}

// This makes the checksum cover the version. Otherwise one bad byte could turn a write into a whole
// one of another version, whenever the number that's then taken for its size happens to fit.
fn seed(show: u64, has_counts: Bool) -> u32 {
  if has_counts { version(show != 0, has_counts) } else { 0 }
}

table version(has_show: Bool, has_counts: Bool) -> u8 {
  false | false => '1'
  true  | false => '2'
  false | true  => '3'
  true  | true  => '4'
}

// Names a write. Stamps compare field by field, and a write that was made later has a greater one,
// unless it's a probe. A session is one opening of the log, and `end` counts the records up to the
// end of this write.
pub data Stamp { session: Size, era: Size, end: Size }

pub Stamp is Ordered

// No log lives long enough to use half of these numbers, and one that began there could run out.
pub fn Stamp.is_plausible(self) -> Bool {
  // proved.stet assumes that stamps are plausible, so a lower limit would quietly weaken it.
  claim if max(@session, @era) < 36_000_000_000_000_000 { result }

  @session < 1 << 55 and @era < 1 << 55
}

// What the first write of all follows.
pub const origin = Stamp { session: 0, era: 0, end: 0 }

// A write's place in a show's history. It holds the records `previous.end..stamp.end`, and
// `previous` was already durable when it was made.
pub data Link { show: u64, previous: Stamp, stamp: Stamp }

// True of the empty write that opens a show on empty disks.
pub fn Link.is_very_first(self) -> Bool {
  @previous == origin and @stamp == Stamp { session: 1, era: 1, end: 0 }
}

// What a salvage needs from a write if those before it are lost: how many lines came before its
// first record, and how many records its log recovered when it was opened.
pub data Counts { lines: Size, recovered: Size }

// Older writes have no counts.
pub data Frame { link: Link, counts: Counts?, payload: [u8] }

pub fn Frame.header_size(self) -> Size { header_size(@link.show, @counts is not none) }

// True if this would be a whole CL2 write but for one bad byte, which made it CL1. Its id has then
// been taken for its size, and its size for the start of its payload.
pub fn Frame.may_have_lost_its_id(self) -> Bool {
  @link.show == 0 and @counts is none and @payload.le_i64(0) == @payload.size - 8
}

pub fn encode(link: Link, payload: [u8], counts: Counts?) -> List<u8> {
  claim if not payload.has(start_byte) { spells(result, link, counts, payload) }

  var bytes = List<u8>()
  bytes.reserve_exact(header_size(link.show, counts is not none) + payload.size)
  bytes.extend(magic(link.show, counts is not none))
  bytes.put_le32(0)
  put_stamp(edit bytes, link.stamp)
  put_stamp(edit bytes, link.previous)
  if link.show != 0 { bytes.put_le64(link.show) }
  if counts is some(known) {
    bytes.put_le_i64(known.lines)
    bytes.put_le_i64(known.recovered)
  }

  bytes.put_le_i64(payload.size)
  bytes.extend(payload)
  bytes.store_le32(checksum_at, crc.crc32c(seed(link.show, counts is not none), bytes[stamp_at..]))
  bytes
}

// Returns a disk's whole frames in the order that they landed. Whatever lies between them is taken
// for a torn write. If a record that mattered was there, the merge will miss it and say so.
pub fn scan(disk: [u8]) -> List<Frame> {
  // It invents no frame, and it misses none unless two overlap.
  claim every frame in result {
    any start in 0..disk.size { lies_at(disk, start, frame) }
  }

  claim has_all_before(result, disk, disk.size)

  var frames = List<Frame>(), rest = disk
  while rest.find(start_byte) is some(at) {
    // `rest` is the end of the disk.
    invariant rest.size <= disk.size and rest == disk[disk.size - rest.size..]

    // Each frame that starts before it has been found.
    invariant has_all_before(frames, disk, disk.size - rest.size)
    decreases rest.size

    spec here = disk.size - rest.size + at
    prove rest[at..] == disk[here..]

    if decode(rest[at..]) is some(frame) {
      rest = rest[at + frame.header_size() + frame.payload.size..]
      frames.push(frame)
    } else {
      rest = rest[at + 1..]
    }
  }

  frames
}

// True if a disk's last bytes are a whole frame that passes the test.
pub fn ends_in(disk: [u8], is_wanted: pure fn(Frame) -> Bool) -> Bool {
  claim result == any start in 0..disk.size {
    any last: Frame { lies_last(disk, start, last) and is_wanted(last) }
  }

  for start in reverse 0..disk.size {
    if disk[start] != start_byte { continue }
    last = decode(disk[start..]) else continue
    if start + last.header_size() + last.payload.size == disk.size and is_wanted(last) {
      return true
    }
  }

  false
}

// Returns the frame that these bytes begin with, if it's whole.
fn decode(bytes: [u8]) -> Frame? {
  claim if result is some(frame) { lies_at(bytes, 0, frame) }
  claim every frame: Frame {
    if lies_at(bytes, 0, frame) { result == frame }
  }

  claim if result is some(frame) {
    frame.header_size() + frame.payload.size <= bytes.size and not frame.payload.has(start_byte)
  }

  digit = try bytes.get(3)
  show = if digit is '2' | '4' { try bytes.le64(show_at) } else { 0 }
  has_counts = digit is '3' | '4'
  payload_at = header_size(show, has_counts)
  if bytes.size < payload_at or not bytes.starts_with(magic(show, has_counts)) { return none }
  size = try size_from(bytes, payload_at - 8)
  if size > bytes.size - payload_at { return none }
  payload = bytes[payload_at..payload_at + size]

  // A torn frame's size can reach over many later frames. This test stops at the first of them,
  // where the checksum wouldn't, so it keeps a scan's time linear.
  if payload.has(start_byte) { return none }
  checksum = crc.crc32c(seed(show, has_counts), bytes[stamp_at..payload_at + size])
  if checksum != bytes.load_le32(checksum_at) { return none }

  previous = try stamp_from(bytes[previous_at..])
  link = Link { show, previous, stamp: try stamp_from(bytes[stamp_at..]) }
  counts: Counts? = if has_counts { try counts_from(bytes[payload_at - 24..]) } else { none }
  Frame { link, counts, payload }
}

fn put_stamp(edit bytes: List<u8>, stamp: Stamp) {
  bytes.put_le_i64(stamp.session)
  bytes.put_le_i64(stamp.era)
  bytes.put_le_i64(stamp.end)
}

fn stamp_from(bytes: [u8]) -> Stamp? {
  Stamp {
    session: try size_from(bytes, 0),
    era: try size_from(bytes, 8),
    end: try size_from(bytes, 16),
  }
}

fn counts_from(bytes: [u8]) -> Counts? {
  Counts { lines: try size_from(bytes, 0), recovered: try size_from(bytes, 8) }
}

fn size_from(bytes: [u8], at: Int) -> Size? { Size.of(try bytes.le_i64(at)) }

// True if these bytes are exactly one frame, laid out as at the top of this file.
pub spec fn spells(bytes: [u8], link: Link, counts: Counts?, payload: [u8]) -> Bool {
  opaque

  claim if result {
    bytes.size == header_size(link.show, counts is not none) + payload.size
      and bytes[0] == start_byte
  }

  counts_at = if link.show == 0 { 56 } else { 64 }
  payload_at = counts_at + if counts is none { 8 } else { 24 }
  bytes.size >= payload_at
    and bytes[..3] == [0xff, 'C', 'L']
    and bytes[3] - '0' == 1 + Int(link.show != 0) + 2 * Int(counts is not none)
    and bytes.load_le32(4) == crc.crc32c(if counts is none { 0 } else { u32(bytes[3]) }, bytes[8..])
    and has_stamp_at(bytes, 8, link.stamp)
    and has_stamp_at(bytes, 32, link.previous)
    and (link.show == 0 or bytes.le64(56) == link.show)
    and (counts is none
      or bytes.le_i64(counts_at) == counts?.lines
        and bytes.le_i64(counts_at + 8) == counts?.recovered)
    and bytes.le_i64(payload_at - 8) == payload.size
    and bytes[payload_at..] == payload
    and not payload.has(0xff)
}

spec fn has_stamp_at(bytes: [u8], at: Size, stamp: Stamp) -> Bool {
  bytes.le_i64(at) == stamp.session
    and bytes.le_i64(at + 8) == stamp.era
    and bytes.le_i64(at + 16) == stamp.end
}

pub spec fn lies_at(disk: [u8], start: Int, frame: Frame) -> Bool {
  end = start + frame.header_size() + frame.payload.size
  0 <= start <= end <= disk.size
    and spells(disk[start..end], frame.link, frame.counts, frame.payload)
}

pub spec fn lies_last(disk: [u8], start: Int, frame: Frame) -> Bool {
  lies_at(disk, start, frame) and start + frame.header_size() + frame.payload.size == disk.size
}

// True if this position is inside a frame. Since no write lands over another, a write can only
// start at such a position if torn bytes before it have passed a checksum by chance.
pub spec fn is_inside_a_frame(disk: [u8], at: Int) -> Bool {
  any start in 0..at {
    any frame: Frame {
      at < start + frame.header_size() + frame.payload.size and lies_at(disk, start, frame)
    }
  }
}

spec fn has_all_before(frames: [Frame], disk: [u8], end: Int) -> Bool {
  every start in 0..end {
    every frame: Frame {
      if lies_at(disk, start, frame) { frames.has(frame) or is_inside_a_frame(disk, start) }
    }
  }
}
