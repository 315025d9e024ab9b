// A test that calls this runs with both kinds of header. The last id spells a frame's magic twice.
fn sample_link() -> Link {
  Link {
    show: each(0, 7, 0x314c_43ff_324c_43ff),
    previous: Stamp { session: 1, era: 2, end: 3 },
    stamp: Stamp { session: 4, era: 5, end: 6 },
  }
}

fn payloads(disk: [u8]) -> List<Text> { scan(disk).map(frame => frame.payload.utf8_lossy()) }

test "a session outranks an era, and an era outranks a length" {
  expect Stamp { session: 1, era: 9, end: 9 } < Stamp { session: 2, era: 1, end: 1 }
  expect Stamp { session: 1, era: 1, end: 9 } < Stamp { session: 1, era: 2, end: 1 }
}

test "frames read back as they were written" (writes: List<(Link, Text)>) {
  disk = writes.flat_map(((link, text)) => encode(link, text))
  expect scan(disk).map(frame => (frame.link, frame.payload.utf8_lossy())) == writes
}

test "a frame that's cut short anywhere is skipped, and its neighbors are found" {
  link = sample_link()
  torn = encode(link, "torn")
  kept = torn[..each(0..torn.size)]
  disk = concat([encode(link, "before"), kept, encode(link, "after")])
  expect payloads(disk) == ["before", "after"]
}

test "a frame with any one bit wrong is skipped" {
  link = sample_link()
  var bytes = encode(link, "spoiled")
  at = each(0..bytes.size)
  bytes[at] ^= u8(1 << each(0..8))
  expect payloads(bytes + encode(link, "after")) == ["after"]
}

test "a frame is found among any rubbish" (before: List<u8>, after: List<u8>) {
  link = sample_link()
  expect payloads(before + encode(link, "here") + after) == ["here"]
}

test "a payload with a frame's first byte is refused, even if its checksum is right" {
  link = sample_link()
  expect scan(encode(link, ['a', 0xff, 'b'])).is_empty()
}

// If each header's payload were checksummed, that would come to a terabyte.
test "torn headers that each reach over megabytes are skipped quickly" {
  link = sample_link()
  filler = List.filled(10_000_000, u8('x'))
  headers = encode(link, filler)[..header_size(link.show)].repeat(100_000)
  expect payloads(concat([headers, encode(link, "found"), filler])) == ["found"]
}
