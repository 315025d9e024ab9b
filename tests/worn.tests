// Rule 12, in cases that are worked by hand.
import captionlog { DiskId, Options }
import ../format/frame
import ../simulation { DiskProfile, Simulation }
import ./rig { at }
import ./typist { type_lines }

fn unopened(delay_a: Duration, delay_b: Duration, options: Options = Options {}) -> Simulation {
  a = DiskProfile { delay: delay_a, jitter: 0s }
  b = DiskProfile { delay: delay_b, jitter: 0s }
  Simulation.new(0, a, b, options, show: 7)
}

// Both disks have confirmed the opening.
fn opened(
  delay_a: Duration = 4ms,
  delay_b: Duration = 5ms,
  options: Options = Options {},
) -> Simulation {
  var studio = unopened(delay_a, delay_b, options)
  studio.run_for(1s)
  expect studio.log.active_disk() == :a and studio.log.era() == 1
  studio
}

// Adds a caption, and returns how long it waited.
fn say(edit studio: Simulation, text: Str) -> ignorable Duration {
  studio.log.add(text)
  studio.commit()
}

// The name of a disk for each copy of this text, as in "ab".
fn copies(studio: Simulation, text: Str) -> Text {
  DiskId.all.map(disk => disk.name.repeat(studio.contents(disk).find_all_bytes(text).size)).join("")
}

fn writes_on(studio: Simulation, disk: DiskId) -> Size { frame.scan(studio.contents(disk)).size }

fn recovered(studio: Simulation) -> Text {
  captionlog.recover(studio.contents(:a), studio.contents(:b)).lines().join(" ")
}

// Expects each of the next lines to be acknowledged promptly, and to be on just this disk.
fn expect_lines_on(edit studio: Simulation, count: Size, disk: DiskId) {
  for line in studio.log.line_count..studio.log.line_count + count {
    expect type_lines(edit studio, 1)[0] <= 2s and copies(studio, "line {line}") == disk.name
  }
}

test "the log leaves a worn disk with its next write, and not before" {
  var studio = opened()
  say(edit studio, "One.")
  studio.log.mark_worn(:a)
  studio.run_for(1m)
  expect studio.log.worn_disk() == :a and studio.log.era() == 1 and studio.log.deadline() is none
  expect writes_on(studio, :a) == 2 and writes_on(studio, :b) == 1

  for text in ["Two.", "Three."] {
    expect say(edit studio, text) == 5ms and copies(studio, text) == "b" and studio.log.era() == 2
  }

  expect copies(studio, "One.") == "a" and studio.log.rewritten() == 0
  expect recovered(studio) == "One. Two. Three."
  salvage = captionlog.salvage(none, studio.contents(:b))
  expect salvage.line_count() == 3 and salvage.line(0) == :lost
  expect salvage.line(1) == :sure("Two.") and salvage.line(2) == :sure("Three.")
}

test "a write that's under way on a worn disk is left to finish" {
  var studio = opened()
  studio.log.add("One.")
  studio.run_for(1ms)
  studio.log.mark_worn(:a)
  expect say(edit studio, "Two.") == 3ms + 5ms
  studio.run_for(1m)
  expect copies(studio, "One.") == "a" and copies(studio, "Two.") == "b"
  expect studio.log.acknowledged() == 2 and studio.log.era() == 2
}

test "marking the spare changes nothing, and marking the other disk moves the mark" {
  var studio = opened()
  studio.log.mark_worn(:b)
  studio.log.mark_worn(:b)
  expect_lines_on(edit studio, 100, :a)
  expect studio.log.worn_disk() == :b and studio.log.era() == 1 and writes_on(studio, :b) == 1

  studio.log.mark_worn(:a)
  expect studio.log.worn_disk() == :a
  studio.log.correct(0, "Mended.")
  studio.commit()
  expect copies(studio, "Mended.") == "b" and studio.log.era() == 2
  expect recovered(studio).starts_with("Mended. line 1 ")
}

test "a worn disk gets nothing for being quicker, until its mark is cleared" {
  var studio = opened(4ms, 150ms)
  say(edit studio, "One.")
  studio.log.mark_worn(:a)
  before = copy studio.contents(:a)
  expect_lines_on(edit studio, 300, :b)
  expect studio.log.era() == 2 and studio.contents(:a) == before

  studio.log.clear_worn()
  expect_lines_on(edit studio, 1, :a)
  expect studio.log.era() == 3 and studio.log.rewritten() == 0
}

test "a mark that's cleared at once leaves no trace" {
  var studio = opened()
  say(edit studio, "One.")
  studio.log.mark_worn(:a)
  studio.log.clear_worn()
  expect studio.log.worn_disk() is none
  say(edit studio, "Two.")
  expect copies(studio, "Two.") == "a" and studio.log.era() == 1
}

test "a reopened log has no mark, and its opening goes to a worn disk too" {
  var studio = opened()
  say(edit studio, "One.")
  studio.log.mark_worn(:a)
  _ = studio.crash()
  expect studio.log.worn_disk() is none

  studio.log.mark_worn(:a)
  studio.run_for(5ms)
  expect writes_on(studio, :a) == 3 and writes_on(studio, :b) == 2 and studio.log.era() == 2
  say(edit studio, "Two.")
  expect copies(studio, "Two.") == "b" and recovered(studio) == "One. Two."
  expect studio.log.era() == 3
}

test "the log leaves a worn disk even when it's past its share" {
  var studio = opened(options: Options { rewrite_grace: 0 })
  studio.pause(:a, 1s)
  say(edit studio, "One.")
  studio.run_for(2s)
  expect studio.log.rewritten() == 1 and studio.log.active_disk() == :b

  studio.log.mark_worn(:b)
  expect say(edit studio, "Two.") == 4ms and copies(studio, "Two.") == "a"
  expect studio.log.rewritten() == 1 and studio.log.era() == 3
}

// Neither disk is clearly quicker, and both are slow enough to have the other probed.
test "neither disk is probed while one is marked" {
  var studio = opened(20ms, 25ms)
  studio.run_for(1m)
  studio.log.mark_worn(:b)
  studio.log.add("One.")
  studio.run_for(1ms)
  studio.log.mark_worn(:a)
  studio.commit()
  expect writes_on(studio, :b) == 1
  expect_lines_on(edit studio, 20, :b)
  expect writes_on(studio, :a) == 2

  studio.log.clear_worn()
  expect_lines_on(edit studio, 1, :b)
  expect writes_on(studio, :a) == 3
}

test "clearing the mark releases a probe that's due" {
  var studio = opened(20ms, 25ms)
  studio.log.mark_worn(:b)
  studio.run_for(10s)
  studio.log.add("One.")
  studio.run_for(1ms)
  studio.log.clear_worn()
  studio.run_for(25ms)
  expect writes_on(studio, :b) == 2 and copies(studio, "One.") == "a" and studio.log.era() == 1
}

// After just its opening, a write to b is overdue in 15 ms.
test "a worn disk takes captions while the other is stalled, and is left again after" {
  var studio = opened()
  studio.log.mark_worn(:a)
  studio.pause(:b, 3s)
  expect say(edit studio, "One.") == 15ms + 4ms and say(edit studio, "Two.") == 4ms
  expect studio.log.era() == 3

  studio.run_for(3s)
  expect say(edit studio, "Three.") == 5ms and studio.log.era() == 4
  expect ["One.", "Two.", "Three."].map(text => copies(studio, text)) == ["ab", "a", "b"]
  expect recovered(studio) == "One. Two. Three."
}

test "once the share is used up, a stall is waited out though the worn disk is free" {
  var studio = opened(options: Options { rewrite_grace: 0 })
  studio.log.mark_worn(:a)
  studio.pause(:b, 3s)
  expect say(edit studio, "One.") == 19ms and copies(studio, "One.") == "a"

  studio.run_for(10s - 19ms)
  studio.pause(:b, 3s)
  expect say(edit studio, "Two.") == 3005ms
  studio.run_for(1m)
  expect copies(studio, "Two.") == "b" and studio.log.rewritten() == 1
}

test "a large write gets its extra time before it's reissued on a worn disk" {
  var studio = opened()
  text = "<{"x".repeat(19_998)}>"
  studio.log.mark_worn(:a)
  studio.pause(:b, 3s)
  studio.log.add(text)
  studio.run_for(0s)
  expect studio.log.deadline() == at(studio.elapsed + 35ms)
  expect studio.commit() == 39ms and copies(studio, text) == "a"

  studio.run_for(3s)
  expect copies(studio, text) == "ab" and studio.log.rewritten() == 1
}

test "a write that stalls on a worn disk is reissued as usual" {
  var studio = opened()
  studio.pause(:a, 3s)
  studio.log.add("One.")
  studio.run_for(1ms)
  studio.log.mark_worn(:a)
  expect studio.commit() == 11ms + 5ms and copies(studio, "One.") == "b" and studio.log.era() == 2
}

test "a caption waits for the other disk's opening, though a worn disk answered first" {
  var studio = unopened(4ms, 150ms)
  studio.log.mark_worn(:a)
  expect say(edit studio, "One.") == 150ms + 150ms and copies(studio, "One.") == "b"
  expect studio.log.era() == 2
}

test "a caption waits for a probe that was under way when the active disk was marked" {
  var studio = opened(20ms, 150ms)
  studio.run_for(1m)
  say(edit studio, "One.")
  studio.log.mark_worn(:a)
  expect say(edit studio, "Two.") == 130ms + 150ms and copies(studio, "Two.") == "b"
}

test "a disk that never answers its opening holds captions off a worn one only until it's overdue" {
  var studio = unopened(4ms, 5ms)
  studio.pause(:b, 1h)
  studio.log.mark_worn(:a)
  expect say(edit studio, "One.") == 500ms + 4ms and say(edit studio, "Two.") == 4ms
  expect studio.log.era() == 1 and studio.log.rewritten() == 0
}

test "clearing the mark releases a caption that was waiting for the other disk" {
  var studio = unopened(4ms, 150ms)
  studio.log.mark_worn(:a)
  studio.log.add("One.")
  studio.run_for(10ms)
  studio.log.clear_worn()
  expect studio.commit() == 4ms and copies(studio, "One.") == "a" and studio.log.era() == 1
}
