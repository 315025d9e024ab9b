// A test that calls this runs with and without an id. The last id spells a frame's magic twice.
fn sample_link() -> Link {
  Link {
    show: each(0, 7, 0x314c_43ff_324c_43ff),
    previous: Stamp { session: 1, era: 2, end: 3 },
    stamp: Stamp { session: 4, era: 5, end: 6 },
  }
}

fn sample_counts() -> Counts? { each(none, some(Counts { lines: 2, recovered: 1 })) }

fn payloads(disk: [u8]) -> List<Text> { scan(disk).map(frame => frame.payload.utf8_lossy()) }

test "a session outranks an era, and an era outranks a length" {
  expect Stamp { session: 1, era: 9, end: 9 } < Stamp { session: 2, era: 1, end: 1 }
  expect Stamp { session: 1, era: 1, end: 9 } < Stamp { session: 1, era: 2, end: 1 }
}

test "frames read back as they were written" (writes: List<(Link, Counts?, Text)>) {
  disk = writes.flat_map(((link, counts, text)) => encode(link, text, counts))
  expect scan(disk).map(frame => (frame.link, frame.counts, frame.payload.utf8_lossy())) == writes
}

test "a frame that's cut short anywhere is skipped, and its neighbors are found" {
  (link, counts) = (sample_link(), sample_counts())
  torn = encode(link, "torn", counts)
  kept = torn[..each(0..torn.size)]
  disk = concat([encode(link, "before", counts), kept, encode(link, "after", counts)])
  expect payloads(disk) == ["before", "after"]
}

test "a frame with any one bit wrong is skipped" {
  (link, counts) = (sample_link(), sample_counts())
  var bytes = encode(link, "spoiled", counts)
  at = each(0..bytes.size)
  bytes[at] ^= u8(1 << each(0..8))
  expect payloads(bytes + encode(link, "after", counts)) == ["after"]
}

test "a frame is found among any rubbish" (before: List<u8>, after: List<u8>) {
  (link, counts) = (sample_link(), sample_counts())
  expect payloads(before + encode(link, "here", counts) + after) == ["here"]
}

test "a payload with a frame's first byte is refused, even if its checksum is right" {
  (link, counts) = (sample_link(), sample_counts())
  expect scan(encode(link, ['a', 0xff, 'b'], counts)).is_empty()
}

// If each header's payload were checksummed, that would come to a terabyte.
test "torn headers that each reach over megabytes are skipped quickly" {
  (link, counts) = (sample_link(), sample_counts())
  filler = List.filled(10_000_000, u8('x'))
  headers =
    encode(link, filler, counts)[..header_size(link.show, counts is not none)].repeat(100_000)
  expect payloads(concat([headers, encode(link, "found", counts), filler])) == ["found"]
}

// Each of the three numbers can be the size that the write would have in a shorter header.
test "a write whose version is damaged doesn't pass for another version's" {
  link = Link { show: each(0, 8, 16, 24), previous: origin, stamp: origin }
  var bytes = encode(link, [], Counts { lines: each(8, 16), recovered: each(0, 8) })
  bytes[3] ^= u8(each(1..8))
  expect scan(bytes).is_empty()
}
