import ../format/frame { Link }

fn stamp(session: Size, era: Size, end: Size) -> Stamp { Stamp { session, era, end } }

fn write(previous: Stamp, own: Stamp, name: Str) -> Frame {
  Frame { link: Link { show: 0, previous, stamp: own }, counts: none, payload: name.bytes }
}

fn history_of(take frames: List<Frame>) -> List<Frame> { path_to_last(oldest_first(frames)) }

fn stitched(take frames: List<Frame>) -> Text {
  history_of(frames).map(kept => kept.payload.utf8_lossy()).join(" ")
}

expect stitched([]) == ""

test "a stalled write and its reissue count once" {
  first = write(origin, stamp(0, 1, 1), "first")
  stalled = write(stamp(0, 1, 1), stamp(0, 1, 2), "stalled")
  reissued = write(stamp(0, 1, 1), stamp(0, 2, 2), "reissued")
  expect stitched([first, stalled, reissued]) == "first reissued"
}

test "a late write loses to a newer session, even if it has more records and a higher era" {
  first = write(origin, stamp(0, 1, 1), "first")
  newer = write(stamp(0, 1, 1), stamp(70, 2, 2), "newer")
  late = write(stamp(0, 1, 1), stamp(0, 3, 9), "late")
  expect stitched([first, newer, late]) == "first newer"
}

test "a hole is reported" {
  orphan = write(stamp(0, 1, 1), stamp(0, 1, 2), "orphan")
  expect stitched([orphan]) fails Missing { stamp: Stamp { session: 0, era: 1, end: 1 } }
}

test "any tree in any order gives the path to its newest frame" (picks: List<(u8, u8)>) {
  var frames = List<Frame>(), paths: List<List<Stamp>> = [[]]
  for i, (parent, position) in picks {
    path = paths[Int(parent) % paths.size]
    own = stamp(0, i + 1, path.size + 1)
    frames.insert(Int(position) % (frames.size + 1), write(path.last() else origin, own, ""))
    paths.push(path + [own])
  }

  expect history_of(frames).map(kept => kept.link.stamp) == paths[paths.size - 1]
}
