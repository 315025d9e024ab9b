const sample_link = Link {
  previous: Stamp { session: 1, era: 2, end: 3 },
  stamp: Stamp { session: 4, era: 5, end: 6 },
}

fn payloads(disk: [u8]) -> List<Text> { scan(disk).map(frame => frame.payload.utf8_lossy()) }

test "a session outranks an era, and an era outranks a length" {
  expect Stamp { session: 1, era: 9, end: 9 } < Stamp { session: 2, era: 1, end: 1 }
  expect Stamp { session: 1, era: 1, end: 9 } < Stamp { session: 1, era: 2, end: 1 }
}

test "frames read back as they were written" (writes: List<(Link, Text)>) {
  disk = writes.flat_map(((link, text)) => encode(link, text))
  expect scan(disk).map(frame => (frame.link, frame.payload.utf8_lossy())) == writes
}

test "a frame that's cut short anywhere is skipped, and its neighbors are found" {
  torn = encode(sample_link, "torn")
  kept = torn[..each(0..torn.size)]
  disk = concat([encode(sample_link, "before"), kept, encode(sample_link, "after")])
  expect payloads(disk) == ["before", "after"]
}

test "a frame with any one bit wrong is skipped" {
  var bytes = encode(sample_link, "spoiled")
  at = each(0..bytes.size)
  bytes[at] ^= u8(1 << each(0..8))
  expect payloads(bytes + encode(sample_link, "after")) == ["after"]
}

test "a frame is found among any rubbish" (before: List<u8>, after: List<u8>) {
  expect payloads(before + encode(sample_link, "here") + after) == ["here"]
}

test "a payload with a frame's first byte is refused, even if its checksum is right" {
  expect scan(encode(sample_link, ['a', 0xff, 'b'])).is_empty()
}

// If each header's payload were checksummed, that would come to a terabyte.
test "torn headers that each reach over megabytes are skipped quickly" {
  filler = List.filled(10_000_000, u8('x'))
  headers = encode(sample_link, filler)[..header_size].repeat(100_000)
  expect payloads(concat([headers, encode(sample_link, "found"), filler])) == ["found"]
}
