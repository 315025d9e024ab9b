// Judges rules 4, 5, 7, 8, 12 and 14 for one session, from just what its caller sees: the texts
// that were typed, the marks, the bytes that the log asked for, when each write began and was
// confirmed, and the delays that the log reports.
import captionlog { CaptionLog, DiskId, Options, Write }

type Tally { text: Text, writes: Size = 0, is_confirmed: Bool = false }
type Flight { bytes: List<u8>, started: MonotonicTime }

pub type Referee {
  options: Options,
  tallies: List<Tally> = [],
  flights: [Flight?; 2] = [none, none],
  // The first write that each disk was asked for.
  openings: [List<u8>?; 2] = [none, none],
  active: DiskId? = none,
  worn: DiskId? = none,
  switches: Size = 0,
  first_era: Size,
  last_probe: MonotonicTime? = none,
  has_typed_since_probe: Bool = false,
  // True until the log has next said that it has no more writes to start.
  has_just_typed: Bool = false,
  // How often each case of the rules came up.
  pub readonly reissued_in_share: Size = 0,
  pub readonly reissued_past_share: Size = 0,
  pub readonly held_back: Size = 0,
  pub readonly moves: Size = 0,
  pub readonly probes: Size = 0,
  pub readonly moves_off_worn: Size = 0,
  pub readonly writes_to_worn: Size = 0,
  pub readonly waits_beside_worn: Size = 0,
}

pub fn Referee.new(options: Options, log: CaptionLog) -> Referee {
  Referee { options, first_era: log.era() }
}

// No text may be part of another.
pub fn Referee.see_record(edit self, text: Str) {
  @tallies.push(Tally { text })
  @has_typed_since_probe = true
  @has_just_typed = true
}

pub fn Referee.see_mark(edit self, worn: DiskId?) { @worn = worn }

pub fn Referee.see_write(edit self, write: Write, log: CaptionLog, now: MonotonicTime) {
  expect @flights[Int(write.disk)] is none
  if @openings.has(none) {
    @see_opening(write)
  } else {
    active = @active else panic("a write comes before either opening is confirmed")
    expect write.bytes != @openings[0]
    if @tallies.any(tally => write.bytes.contains(tally.text)) {
      @see_choice(write.disk, active, log, now)
    } else {
      @see_probe(write.disk, active, log, now)
    }
  }

  expect log.era() == @first_era + @switches

  // Rule 5: a record goes out again only from a stalled write, and only if the share allows it.
  if @tallies.any(tally => tally.writes > 0 and write.bytes.contains(tally.text)) {
    stalled = @flights[1 - Int(write.disk)] else panic("a reissue with no write under way")
    if @is_within_share() {
      expect now - stalled.started >= @options.min_patience
      @reissued_in_share += 1
    } else {
      expect now - stalled.started >= @options.give_up_after
      @reissued_past_share += 1
    }
  }

  @flights[Int(write.disk)] = Flight { bytes: write.bytes, started: now }
  for edit tally in @tallies {
    if not write.bytes.contains(tally.text) { continue }
    tally.writes += 1
    expect tally.writes <= 2 and not tally.is_confirmed
  }
}

// Rule 14.
fn Referee.see_opening(edit self, write: Write) {
  expect @openings[Int(write.disk)] is none
  expect not @tallies.any(tally => write.bytes.contains(tally.text))
  if @openings[Int(write.disk.other())] is some(first) { expect write.bytes == first }
  @openings[Int(write.disk)] = write.bytes
}

// Rules 7 and 12: records leave a worn disk, or go to a clearly quicker one. Otherwise only a stall
// takes them off this one.
fn Referee.see_choice(
  edit self,
  disk: DiskId,
  active: DiskId,
  log: CaptionLog,
  now: MonotonicTime,
) {
  if @should_move(log) {
    expect disk != active
    if @worn == active { @moves_off_worn += 1 } else { @moves += 1 }
  } else if disk != active {
    stalled = @flights[Int(active)] else panic("a switch for no reason")
    expect now - stalled.started >= @options.min_patience
  }

  // However slow the other disk is, its write has to be much later than usual.
  if disk == @worn {
    stalled = @flights[Int(disk.other())] else panic("a worn disk is chosen over a free one")
    usual = log.usual_delay(disk.other()) else @options.max_patience
    expect now - stalled.started >= (usual * 2).clamp(@options.min_patience, @options.max_patience)
    @writes_to_worn += 1
  }

  @switches += Int(disk != active)
  @active = disk
}

// Rule 8.
fn Referee.see_probe(edit self, disk: DiskId, active: DiskId, log: CaptionLog, now: MonotonicTime) {
  expect disk != active and log.usual_delay(active) is some(usual) and usual > @options.min_patience
  expect @worn is none
  expect @has_typed_since_probe
    and (@has_just_typed or @tallies.any(tally => not tally.is_confirmed))
  if @last_probe is some(last) { expect now - last >= 5s }
  @last_probe = now
  @has_typed_since_probe = false
  @probes += 1
}

// The write may be an earlier session's, or be confirmed already.
pub fn Referee.see_confirmation(edit self, write: Write) {
  flight = @flights[Int(write.disk)] else return
  if flight.bytes != write.bytes { return }
  @flights[Int(write.disk)] = none
  if @active is none { @active = write.disk }
  for edit tally in @tallies {
    if write.bytes.contains(tally.text) { tally.is_confirmed = true }
  }
}

// Call this once the log has no more writes to start.
pub fn Referee.check(edit self, log: CaptionLog, now: MonotonicTime) {
  waiting = @tallies.filter(tally => not tally.is_confirmed)
  @has_just_typed = false
  expect not @openings.has(none)
  expect log.rewritten() == @written_twice() and log.worn_disk() == @worn
  if log.active_disk() is not none {
    expect log.record_count() - log.acknowledged() == waiting.size
  }

  busy = @flights.filter_map(flight => flight?.started)
  if waiting.is_empty() or busy.size == 2 {
    expect log.deadline() is none
    return
  }

  expect not @should_move(log)
  if @active is some(active) and @flights[Int(active)] is none {
    expect @worn == active
    @waits_beside_worn += 1
  }

  // Rule 4: a record waits, and a disk is free. So the log has to ask to be woken in time.
  [started] = busy else panic("a record waits while both disks are free")
  due = log.deadline() else panic("a record waits on one disk, with no deadline")
  may_switch = @is_within_share() or waiting.all(tally => tally.writes == 0)
  expect now < due
  expect due - started <= if may_switch { @options.max_patience } else { @options.give_up_after }
  if now - started >= @options.max_patience { @held_back += 1 }
}

fn Referee.written_twice(self) -> Size { @tallies.count(tally => tally.writes == 2) }

fn Referee.is_within_share(self) -> Bool {
  (@written_twice() - @options.rewrite_grace) * 100 <= @options.rewrite_percent * @tallies.size
}

fn Referee.should_move(self, log: CaptionLog) -> Bool {
  active = @active else return false
  can_move = @flights[Int(active.other())] is none
    and @tallies.all(tally => tally.is_confirmed or tally.writes == 0)
  if not can_move or @worn == active.other() { return false }
  if @worn == active { return true }

  here = log.usual_delay(active) else return false
  there = log.usual_delay(active.other()) else return false
  hundredths_of_share = @options.rewrite_grace * 100 + @options.rewrite_percent * @tallies.size
  there + there < here
    and there + @options.min_patience < here
    and @written_twice() * 100 <= hundredths_of_share / 2
}
