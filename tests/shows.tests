// Several shows run at once, and their disks and writes get mixed up.
import captionlog { CaptionLog, Damaged, DiskId, Write }
import random
import ./rig { Disks, at }

// Logs eight lines, and switches from disk a to b at the third.
fn eight_lines(show: u64, title: Str) -> Disks {
  var disks = Disks {}, log = disks.open(show: show)
  for line in 0..8 {
    log.add("{title} {line}")
    disks.now = at(line * 1s)
    if line == 2 { _ = disks.stall(edit log) }
    disks.now += 500ms
    disks.save(edit log)
  }

  expect log.acknowledged() == 8 and log.era() == 2
  disks
}

test "one disk from each of two shows is refused" {
  news = eight_lines(7, "news")
  golf = eight_lines(8, "golf")
  expect captionlog.recover(news.a, golf.b) fails :mixed_shows(7, 8)
  expect captionlog.open(news.a, golf.b, show: each(0, 7, 8)) fails :mixed_shows(7, 8)
}

test "a show's disks don't open as another's" {
  news = eight_lines(7, "news")
  expect captionlog.open(news.a, news.b, show: 8) fails :wrong_show(7, 8)
  expect captionlog.open(news.a, news.b) fails :wrong_show(7, 0)
  expect "{Damaged.wrong_show(7, 8)}" == "the disks belong to show 7, and not to show 8"

  transcript = captionlog.recover(news.a, news.b)
  expect transcript.lines().join(",") == List.filled_by(8, line => "news {line}").join(",")
  expect transcript.show == 7 and captionlog.open(news.a, news.b, show: 7).1 == transcript
}

test "empty disks open with any id" (show: u64) {
  expect captionlog.open([], "torn", show: show).1.show == show
  expect captionlog.recover([], "torn").show == 0
}

fn very_first_writes(show: u64) -> List<Write> {
  var log = captionlog.open([], [], show: show).0
  Disks {}.stall_all(edit log)
}

test "a show's very first write can land after another has taken its disks" {
  (older, newer) = each((u64(7), u64(8)), (0, 8), (7, 0))
  var disks = Disks {}, log = captionlog.open([], [], show: newer).0
  receipt = log.add("Good evening.")
  lands_after = each(0, 1, 2)
  for saves in 0..=2 {
    if saves == lands_after {
      for late in very_first_writes(older) { disks.land(late) }
    }

    disks.save_one_round(edit log)
  }

  transcript = captionlog.recover(disks.a, disks.b)
  expect transcript.lines() == ["Good evening."] and transcript.show == newer
  expect disks.open(show: newer).is_acknowledged(receipt)
  expect captionlog.open(disks.a, disks.b, show: older) fails :wrong_show(_, _)
}

test "the newer show reopens even if it had no caption yet" {
  var disks = Disks {}
  for show in each([7, 8], [8, 7]) {
    for write in very_first_writes(u64(show)) { disks.land(write) }
  }

  expect captionlog.open(disks.a, disks.b, show: 9) fails :wrong_show(_, 9)
  _ = disks.open(show: 8)
  expect captionlog.recover(disks.a, disks.b).show == 8
}

// If show 8 could open here, the late caption would leave all of 8's beyond recovery.
test "a show that has only opened still keeps others off its disks" {
  var disks = Disks {}, log = disks.open(show: 7)
  log.add("late")
  late = disks.stall(edit log)
  expect captionlog.open(disks.a, disks.b, show: 8) fails :wrong_show(7, 8)
  disks.land(late)
  expect captionlog.recover(disks.a, disks.b).lines() == ["late"]
}

test "another show's write acknowledges nothing" {
  var english_disks = Disks {}, english = english_disks.open(show: 7)
  var spanish_disks = Disks {}, spanish = spanish_disks.open(show: 8)
  english.add("Good evening.")
  receipt = spanish.add("Buenas noches.")
  foreign = english_disks.stall(edit english)
  own = spanish_disks.stall(edit spanish)

  spanish.confirm(foreign, at(1ms))
  expect spanish.acknowledged() == 0 and spanish.deadline() == at(10ms)
  spanish.confirm(own, at(2ms))
  expect spanish.is_acknowledged(receipt)
}

unique type Show {
  id: u64,
  log: CaptionLog,
  disks: Disks = Disks {},
  issued: List<Write> = [],
  under_way: List<Write> = [],
  // Whether each disk has more than the show's very first write.
  has_later_writes: [Bool; 2] = [false, false],
}

fn Show.new(id: u64) -> Show { Show { id, log: captionlog.open([], [], show: id).0 } }

fn Show.act(edit self, edit rng: random.Rng, elapsed: Duration) {
  @disks.now = at(elapsed)
  match rng.below(10) {
    0 => @log = captionlog.open(@disks.a, @disks.b, show: @id).0
    1..=4 => @log.add("{@id}")
    else => if not @under_way.is_empty() {
      write = @under_way.remove(rng.below(@under_way.size))
      @disks.confirm(edit @log, write)
      if write.bytes != @issued[0].bytes { @has_later_writes[Int(write.disk)] = true }
    }
  }

  writes = @disks.stall_all(edit @log)
  @issued.extend(writes)
  @under_way.extend(writes)
}

fn state_of(log: CaptionLog) -> (Size, MonotonicTime?, DiskId?, Duration?, Duration?) {
  (log.acknowledged(), log.deadline(), log.active_disk(), log.usual_delay(:a), log.usual_delay(:b))
}

// With equal seeds they run in step, and their writes differ in nothing but the show.
fn two_shows(ids: [u64; 2], seeds: [u64; 2], steps: Size) -> [Show; 2] {
  var shows = [Show.new(ids[0]), Show.new(ids[1])]
  for side in 0..2 {
    var rng = random.new(seeds[side])
    for step in 0..steps { shows[side].act(edit rng, step * 300ms) }
  }

  shows
}

data TwoIds { one: u64, other: u64 } where one != other

test "no write of another show changes a log" (ids: TwoIds, seed: u64, steps: u8) {
  var shows = two_shows([ids.one, ids.other], [seed, seed], steps)
  before = state_of(shows[0].log)
  for write in copy shows[1].issued { shows[0].log.confirm(write, at(1h)) }
  expect state_of(shows[0].log) == before
}

test "no pair of disks recovers as two shows" (ids: TwoIds, seed: u64, steps: u8) {
  shows = two_shows([ids.one, ids.other], [seed, seed +% u64(each(0, 1))], steps)
  is_mixed = shows[0].has_later_writes[0] and shows[1].has_later_writes[1]
  transcript = captionlog.recover(shows[0].disks.a, shows[1].disks.b) catch e {
    if is_mixed {
      expect "{e}".contains("{ids.one}") and "{e}".contains("{ids.other}")
    }

    return
  }

  expect not is_mixed and transcript.lines().all(line => line == transcript.lines()[0])
}
