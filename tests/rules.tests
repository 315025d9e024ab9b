// Checks the rules in NOTES.md against a plain list of what was typed, while an adversary lands,
// tears and confirms writes in any order, and holds them back across any number of crashes. In half
// the games, it also has the very first writes of an older show.
import captionlog { CaptionLog, DiskId, Options, Receipt, Transcript, Write }
import random
import ./referee { Referee }

// Each text is unique, so it can be looked for on a disk without knowing the format.
data Typed { corrects: Size?, text: Text }

unique type World {
  rng: random.Rng,
  options: Options,
  show: u64,
  log: CaptionLog,
  referee: Referee,
  now: MonotonicTime = MonotonicTime.distant_past(),
  disks: [List<u8>; 2] = [[], []],
  // If set, each step takes time, and most of this disk's writes take one step, so that it's
  // quicker.
  quick_disk: DiskId?,
  // If set, disks are marked as worn, and marks are cleared, at any step.
  has_marks: Bool,
  // How often a write lands and is confirmed before the next is asked for.
  haste: F64,
  // Every write that this show asked for, those that have yet to land, and those that have landed.
  issued: List<Write> = [],
  under_way: List<Write> = [],
  unconfirmed: List<Write> = [],
  // The history as this session knows it, as each crashed one did, and all that was acknowledged.
  typed: List<Typed> = [],
  past: List<List<Typed>> = [],
  promised: List<Typed> = [],
  // Every session's receipts, and the texts that they were given for.
  receipts: List<(Receipt, Text)> = [],
}

fn records_of(transcript: Transcript) -> List<Typed> {
  List.filled_by(transcript.record_count(), number => {
    match transcript.record(number) else panic("no record {number}") {
      :caption(text) => Typed { corrects: none, text }
      :correction(line, text) => Typed { corrects: line, text }
    }
  })
}

fn plain_lines(records: [Typed]) -> List<Text> {
  var lines = List<Text>()
  for typed in records {
    if typed.corrects is some(line) { lines[line] = typed.text } else { lines.push(typed.text) }
  }

  lines
}

fn is_prefix(part: [Typed], all: [Typed]) -> Bool { all.first_items(part.size) == part }

// Mostly takes the newest write, so that the log gets on while a few writes grow very old.
fn pick(edit writes: List<Write>, edit rng: random.Rng) -> Write? {
  if writes.is_empty() { return none }
  writes.remove(if rng.chance(0.7) { writes.size - 1 } else { rng.below(writes.size) })
}

fn World.type_record(edit self, text: Str) {
  lines = plain_lines(@typed).size
  corrects: Size? = if lines > 0 and @rng.chance(0.4) { @rng.below(lines) } else { none }
  receipt = if corrects is some(line) { @log.correct(line, text) } else { @log.add(text) }
  expect receipt.record == @typed.size and receipt.line == (corrects else lines)
  @typed.push(Typed { corrects, text })
  @receipts.push((receipt, text))
  @referee.see_record(text)
}

fn World.land(edit self) {
  write = pick(edit @under_way, edit @rng) else return
  @disks[Int(write.disk)].extend(write.bytes)
  @unconfirmed.push(write)
}

// The write stays under way, as it would if its caller tried it again.
fn World.tear(edit self) {
  write = @rng.choice(@under_way) else return
  @disks[Int(write.disk)].extend(torn(write.bytes, edit @rng))
}

// A disk can save a write's sectors in any order. Those that it missed hold what they did before.
type Tear = cut_short | headless | zeroed | erased | garbled

fn torn(bytes: [u8], edit rng: random.Rng) -> List<u8> {
  start = rng.below(bytes.size)
  end = rng.between(start + 1, bytes.size)
  hole: List<u8> = match Tear.all[rng.below(Tear.all.size)] {
    :cut_short => return bytes[..start]
    :headless => return bytes[start + 1..]
    :zeroed => List.filled(end - start, u8(0))
    :erased => List.filled(end - start, u8(0xff))
    :garbled => List.filled_by(end - start, _ => u8(rng.below(256)))
  }

  concat([bytes[..start], hole, bytes[end..]])
}

fn World.confirm(edit self) {
  write = pick(edit @unconfirmed, edit @rng) else return
  @log.confirm(write, @now)
  @referee.see_confirmation(write)
  if @rng.chance(0.1) { @unconfirmed.insert(0, write) }
}

fn World.hurry(edit self) {
  disk = @quick_disk else return
  @now += 5ms
  if @rng.chance(0.01) { @quick_disk = disk.other() }
  if @rng.chance(0.2) { return }
  @finish(@under_way.remove(@under_way.find_last_where(write => write.disk == disk) else return))
}

fn World.finish(edit self, write: Write) {
  @disks[Int(write.disk)].extend(write.bytes)
  @log.confirm(write, @now)
  @referee.see_confirmation(write)
}

// Mostly waits for the deadline. But time also passes without the log's say, in case that's wrong.
fn World.wait(edit self) {
  @now = match @rng.below(4) {
    0 => @now + [1ms, 100ms, 1s][@rng.below(3)]
    else => max(@now, @log.deadline() else @now)
  }
}

fn World.mark(edit self) {
  worn = DiskId.all.get(@rng.below(3))
  if worn is some(disk) { @log.mark_worn(disk) } else { @log.clear_worn() }
  @referee.see_mark(worn)
}

fn World.crash(edit self) {
  (log, transcript) = captionlog.open(@disks[0], @disks[1], @options, @show) catch e {
    // An older show's very first write is on the disks, and nothing of this one's.
    expect e == :wrong_show(@show ^ 1, @show)
    expect not @issued.any(write => @disks[Int(write.disk)].contains(write.bytes))
    return
  }

  expect transcript.show == @show
  @referee = Referee.new(@options, log)
  @log = log
  @past.push(replace(edit @typed, records_of(transcript)))
}

fn World.act(edit self, step: Int, crash_chance: F64) {
  if @rng.chance(crash_chance) { @crash() }
  if @has_marks and @rng.chance(0.1) { @mark() }
  @hurry()
  match @rng.below(12) {
    0..=2 => @type_record("<typed at {step}>")
    3..=5 => @land()
    6..=8 => @confirm()
    9 => @tear()
    else => @wait()
  }

  while @log.next_write(@now) is some(write) {
    @referee.see_write(write, @log, @now)
    @issued.push(write)
    if @haste > 0.0 and @rng.chance(@haste) {
      @now += [1ms, 30ms, 1s][@rng.below(3)]
      @finish(write)
    } else {
      @under_way.push(write)
    }
  }
}

// This looks at the disks, since a tear can leave a write whole, as when it zeroes some zeros.
fn World.is_durable(self, typed: Typed) -> Bool {
  @issued.any(write => {
    write.bytes.contains(typed.text) and @disks[Int(write.disk)].contains(write.bytes)
  })
}

fn World.times_written(self, typed: Typed) -> Int {
  @issued.sum(write => write.bytes.find_all_bytes(typed.text).size)
}

fn World.check(edit self) {
  // Rule 3.
  for number in @promised.size..@log.acknowledged() {
    expect @is_durable(@typed[number])
    @promised.push(@typed[number])
  }

  for (receipt, text) in @receipts {
    is_saved = receipt.record < @log.acknowledged() and @promised[receipt.record].text == text
    expect @log.is_acknowledged(receipt) == is_saved
  }

  // Rules 1 and 6, for a crash at this moment.
  transcript = captionlog.recover(@disks[0], @disks[1])
  found = records_of(transcript)
  expect is_prefix(@promised, found)
  expect is_prefix(found, @typed) or @past.any(history => is_prefix(found, history))
  expect transcript.lines().join("\n") == plain_lines(found).join("\n")

  // Rule 2: once this session is on a disk, no earlier one adds or changes anything.
  if @log.active_disk() is not none { expect is_prefix(found, @typed) }

  // Rule 9.
  if not found.is_empty() { expect transcript.show == @show }

  // Rules 4, 5, 7, 8, 12 and 14.
  @referee.check(@log, @now)
}

fn play(
  seed: u64,
  options: Options,
  crash_chance: F64,
  steps: Size,
  quick_disk: DiskId? = none,
  has_marks: Bool = false,
  haste: F64 = 0.0,
) -> World {
  show = [0, 1, seed][Int(seed % 3)]
  (log, _) = captionlog.open([], [], options, show)
  referee = Referee.new(options, log)
  var world = World {
    rng: random.new(seed),
    options,
    show,
    log,
    referee,
    quick_disk,
    has_marks,
    haste,
  }

  if seed % 2 == 0 {
    var older = captionlog.open([], [], options, show ^ 1).0
    while older.next_write(world.now) is some(write) { world.under_way.push(write) }
  }

  for step in 0..steps {
    world.act(step, crash_chance)
    world.check()
  }

  expect world.typed.all(typed => world.times_written(typed) <= 2)
  world
}

fn play_at_random(seed: u64, has_marks: Bool, haste: F64 = 0.0) {
  var rng = random.new(seed)
  options = Options {
    batch_bytes: [0, 30, 1000][rng.below(3)],
    rewrite_grace: [0, 2, 32][rng.below(3)],
    rewrite_percent: [0, 10, 50, 100][rng.below(4)],
  }

  crash_chance = [0.005, 0.03, 0.2][rng.below(3)]
  for quick_disk in [none, some(DiskId.a)] {
    _ = play(seed +% 1, options, crash_chance, 250, quick_disk, has_marks, haste)
  }
}

test "the rules hold after every step, whatever lands when" (seed: u64) {
  play_at_random(seed, false)
}

test "the rules hold too while marks come and go" (seed: u64) { play_at_random(seed, true) }

test "the rules hold too if writes are confirmed before the next is asked for" (seed: u64) {
  play_at_random(seed, seed % 4 < 2, if seed % 5 == 0 { 1.0 } else { 0.5 })
}

test "the adversary gets a log to reissue, to wait out a stall and to give up on a disk" {
  referee = play(1, Options { rewrite_grace: 2 }, 0.0, 800).referee
  expect referee.reissued_in_share > 0 and referee.held_back > 0 and referee.reissued_past_share > 0
}

test "the adversary gets a log to probe its spare, and to go back to a quicker disk" {
  referee = play(1, Options {}, 0.0, 800, :a).referee
  expect referee.probes > 0 and referee.moves > 0
}

test "the adversary gets a log to leave a worn disk, to wait beside one and to fall back on one" {
  referee = play(1, Options {}, 0.0, 800, :a, has_marks: true).referee
  expect referee.moves_off_worn > 0 and referee.waits_beside_worn > 0 and referee.writes_to_worn > 0
}
