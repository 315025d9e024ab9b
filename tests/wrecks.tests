// Checks rules 10, 11 and 13 against what was really typed. A show runs with many stalls
// and crashes, and its writes land at any time. A second log may be opened by mistake. Then some
// writes are damaged, and a disk may be unreadable.
import captionlog { CaptionLog, DiskId, Gap, Line, Salvage, Write }
import random
import ../format/frame { Counts, Link, Stamp, origin }
import ../format/record
import ./rig { without_counts }

// Each text is unique, so a record that was dropped can't pass for the one that took its number.
data Typed { line: Size, is_caption: Bool, text: Text }

// A write, all the records that its log had at its end, and how many of them it had recovered.
// Older code left the counts out.
data Made { write: Write, link: Link, records: List<Typed>, recovered: Size, is_older: Bool }

fn Made.bytes(self) -> List<u8> {
  if @is_older { without_counts(@write.bytes) } else { @write.bytes }
}

fn Made.session(self) -> Size { @link.stamp.session }

fn Made.has_records(self) -> Bool { @link.previous.end < @link.stamp.end }

// A probe is older than any other write, and has no records.
fn newest(writes: [Made]) -> Made? { writes.max_by(made => made.link.stamp) }

fn furthest(writes: [Made]) -> Made? {
  writes.max_by(made => (made.link.stamp.end, made.link.stamp))
}

// An older write only tells that its log recovered none of its own records.
fn are_split(writes: [Made]) -> Bool {
  writes.any(made => {
    made.has_records() and writes.any(later => {
      recovered = if later.is_older { later.link.previous.end } else { later.recovered }
      later.session() > made.session() and recovered < made.link.previous.end
    })
  })
}

fn contents(writes: [Made], disk: DiskId) -> List<u8> {
  writes.filter(made => made.write.disk == disk).flat_map(made => made.bytes())
}

unique type Show {
  rng: random.Rng,
  id: u64,
  log: CaptionLog,
  // How many more logs will be older code's.
  older_logs: Int,
  now: MonotonicTime = MonotonicTime.distant_past(),
  typed: List<Typed> = [],
  recovered: Size = 0,
  under_way: List<Made> = [],
  landed: List<Made> = [],
}

fn Show.type_record(edit self, text: Str) {
  is_caption = @log.line_count == 0 or @rng.chance(0.6)
  receipt = if is_caption {
    @log.add(text)
  } else {
    @log.correct(@rng.below(@log.line_count), text)
  }

  @typed.push(Typed { line: receipt.line, is_caption, text })
}

// Mostly takes the newest write, so that a few grow very old.
fn Show.land(edit self) {
  count = @under_way.size
  if count == 0 { return }
  made = @under_way.remove(if @rng.chance(0.7) { count - 1 } else { @rng.below(count) })
  if @rng.chance(0.9) { @log.confirm(made.write, @now) }
  @landed.push(made)
}

fn Show.crash(edit self) {
  @log = captionlog.open(contents(@landed, :a), contents(@landed, :b), show: @id).0
  @typed = newest(@landed)?.records else []
  @recovered = @typed.size
  @older_logs -= 1
}

fn Show.act(edit self, step: Int, crash_chance: F64) {
  if @rng.chance(crash_chance) { @crash() }
  match @rng.below(8) {
    0..=2 => @type_record("typed at {step}")
    3..=6 => @land()
    else => @now += [20ms, 1s, 6s][@rng.below(3)]
  }

  while @log.next_write(@now) is some(write) {
    link = frame.scan(write.bytes)[0].link
    @under_way.push(Made {
      write,
      link,
      records: @typed[..link.stamp.end],
      recovered: @recovered,
      is_older: @older_logs > 0,
    })
  }
}

// True if what's left shows that a write's copy of a record is the newest write's too. Either it
// was acknowledged or each later session tells that it recovered it, or it's the newest session's.
// On split disks, being acknowledged shows nothing.
fn is_shown_kept(number: Int, made: Made, left: [Made], last: Made, is_split: Bool) -> Bool {
  is_acknowledged = not is_split and left.any(other => {
    other.session() == made.session() and other.has_records() and number < other.link.previous.end
  })

  is_acknowledged or range_of(made.session() + 1, last.session() + 1).all(session => {
    left.any(other => {
      follows_on = other.link.previous.session < session
      other.session() == session
        and (other.has_records() or other.link == last.link)
        and (follows_on or not other.is_older)
        and other.records.get(number) == made.records[number]
    })
  })
}

fn range_of(start: Int, end: Int) -> List<Int> {
  List.filled_by(max(end - start, 0), n => start + n)
}

fn check_records(salvage: Salvage, left: [Made], truth: [Typed]) {
  expect salvage.record_count() == truth.size and salvage.record(truth.size) is none
  for number, typed in truth {
    if salvage.record(number) is some(given) {
      expect given
        == if typed.is_caption { :caption(typed.text) } else { :correction(typed.line, typed.text) }
    }
  }

  last = newest(left) else return
  is_split = are_split(left)
  for made in left {
    for number in made.link.previous.end..made.link.stamp.end {
      if is_shown_kept(number, made, left, last, is_split) {
        expect salvage.record(number) is not none
      }
    }
  }
}

fn check_gaps(salvage: Salvage, truth: [Typed], has_counts: Bool) {
  var expected = List<Gap>()
  for run in range_of(0, truth.size).chunks_by(number => salvage.record(number) is none) {
    if salvage.record(run[0]) is not none { continue }
    captions = run.count(number => truth[number].is_caption)
    is_told = has_counts or salvage.gaps.get(expected.size)?.captions is not none
    expected.push(Gap {
      first: run[0],
      size: run.size,
      captions: if is_told { captions } else { none },
      corrections: if is_told { run.size - captions } else { none },
    })
  }

  expect salvage.gaps == expected
}

fn check_lines(salvage: Salvage, truth: [Typed]) {
  line_count = truth.count(typed => typed.is_caption)
  if salvage.gaps.all(gap => gap.captions is not none) {
    expect salvage.line_count() == line_count and salvage.unplaced.is_empty()
  }

  expect salvage.line_count() <= line_count
  expect salvage.unplaced.all(number => salvage.record(number) is some(:caption(_)))
  for line in 0..line_count {
    numbers = range_of(0, truth.size).filter(number => truth[number].line == line)
    found = salvage.line(line) else :lost
    last = numbers.last_where(
      n => salvage.record(n) is not none and not salvage.unplaced.has(n)
    ) else {
      expect found == :lost
      continue
    }

    is_doubtful = salvage.gaps.any(gap => gap.first > last and gap.corrections != 0)
    expect found == if is_doubtful { :doubtful(truth[last].text) } else { :sure(truth[last].text) }
    if found is :sure(text) { expect text == truth[numbers[numbers.size - 1]].text }
  }
}

fn check_against_recovery(salvage: Salvage, a: [u8], b: [u8]) {
  transcript = captionlog.recover(a, b) catch _ { return }
  expect salvage.gaps.is_empty() and salvage.show == transcript.show
  expect salvage.record_count() == transcript.record_count()
  expect salvage.line_count() == transcript.line_count()
  for number in 0..transcript.record_count() {
    expect salvage.record(number) == transcript.record(number)
  }

  for line, text in transcript.lines() { expect salvage.line(line) == Line.sure(text) }
}

// A slip is a log that was opened by mistake.
fn Show.wreck(edit self, has_slipped: Bool = false) {
  damage_chance = [0.0, 0.05, 0.3, 0.7][@rng.below(4)]
  unreadable: DiskId? = if @rng.chance(0.3) { DiskId.all[@rng.below(2)] } else { none }
  lost_session = @rng.below(12)

  var disks = [List<u8>(), List<u8>()], left = List<Made>(), is_last_damaged = [false, false]
  for made in @landed {
    if made.write.disk == unreadable { continue }
    var bytes = made.bytes()
    is_damaged = made.session() == lost_session or @rng.chance(damage_chance)
    is_last_damaged[Int(made.write.disk)] = is_damaged
    if is_damaged {
      bytes[@rng.below(bytes.size)] ^= u8(@rng.between(1, 255))
    } else {
      left.push(made)
    }

    disks[Int(made.write.disk)].extend(bytes)
  }

  salvage = captionlog.salvage(
    if unreadable == :a { none } else { disks[0] },
    if unreadable == :b { none } else { disks[1] },
  )

  expect salvage.may_end_early == (unreadable is not none or is_last_damaged.has(true))
  check_against_recovery(salvage, disks[0], disks[1])

  is_split = are_split(left)
  expect salvage.is_split == is_split and (has_slipped or not is_split)
  expect (captionlog.recover(disks[0], disks[1]) fails :split) == is_split
  if is_split {
    end = furthest(left) else panic("split disks have writes")
    left.retain(made => made.link.stamp <= end.link.stamp)
  } else if are_split(@landed) {
    // The damage has hidden the slip, so the salvage can take one log's records for the other's.
    return
  }

  truth = newest(left)?.records else []
  check_records(salvage, left, truth)
  check_gaps(salvage, truth, not left.any(made => made.is_older))
  check_lines(salvage, truth)
}

fn Show.new(seed: u64) -> Show {
  var rng = random.new(seed)
  id = u64([0, 7][rng.below(2)])
  older_logs = [0, 0, 2, 1000][rng.below(4)]
  Show { rng, id, log: captionlog.open([], [], show: id).0, older_logs }
}

test "a salvage gives all that can be trusted and nothing else, whatever is damaged" (seed: u64) {
  var show = Show.new(seed)
  crash_chance = [0.02, 0.1, 0.3][show.rng.below(3)]
  for step in 0..150 {
    show.act(step, crash_chance)
    if step % 5 == 4 { show.wreck() }
  }
}

// Opens a second log, which sees none of the first's later writes. It may find a disk blank.
fn Show.slip(edit self) -> Show {
  // Both disks get the first's opening, so that the two logs' sessions have different numbers.
  while not @under_way.is_empty() { @land() }

  var second = Show.new(u64(@rng.below(1000)))
  second.id = @id
  second.older_logs = @older_logs
  blank = DiskId.all.get(@rng.below(3))
  second.landed = @landed.filter(made => made.write.disk != blank)
  second.crash() catch _ {
    second.landed = @landed
    second.crash()
  }

  second
}

test "a mistaken opening hides no record that a write shows was acknowledged" (seed: u64) {
  var first = Show.new(seed)
  crash_chance = [0.0, 0.02, 0.1][first.rng.below(3)]
  for step in 0..first.rng.between(1, 60) { first.act(step, crash_chance) }

  var second = first.slip()
  shared = second.landed.size
  for step in 100..first.rng.between(100, 160) { first.act(step, 0.0) }
  for step in 200..first.rng.between(200, 300) { second.act(step, crash_chance) }
  first.landed.extend(second.landed[shared..])
  for _ in 0..10 { first.wreck(has_slipped: true) }
}

// Mostly small, so that writes meet, and sometimes as large as a header allows.
fn any_size(edit rng: random.Rng, below: Int) -> Size {
  if rng.chance(0.05) { (1 << 56) - rng.below(3) } else { rng.below(below) }
}

// It has a good checksum, but nothing else about it need be right.
fn forged(earlier: [Stamp], edit rng: random.Rng) -> (Stamp, List<u8>) {
  var previous = earlier[rng.below(earlier.size)], payload = List<u8>()
  if rng.chance(0.2) { previous.end = any_size(edit rng, 9) }
  size = rng.below(3)
  for _ in 0..size {
    text = "{rng.below(1000)}"
    record.put(
      edit payload,
      if rng.chance(0.7) { :caption(text) } else { :correction(any_size(edit rng, 3), text) },
    )
  }

  end = if rng.chance(0.9) { min(previous.end + size, 1 << 56) } else { any_size(edit rng, 9) }
  stamp = Stamp { session: rng.below(4), era: earlier.size, end }
  counts = Counts { lines: any_size(edit rng, 6), recovered: any_size(edit rng, 6) }
  link = Link { show: 7, previous, stamp }
  (stamp, frame.encode(link, payload, if rng.chance(0.5) { counts } else { none }))
}

test "writes that no log made can't make a salvage fail, or differ from recovery" (seed: u64) {
  var rng = random.new(seed), stamps: List<Stamp> = [origin], disk = List<u8>()
  for _ in 0..12 {
    (stamp, bytes) = forged(stamps, edit rng)
    stamps.push(stamp)
    disk.extend(bytes)
    check_against_recovery(captionlog.salvage(disk, []), disk, [])
  }
}
