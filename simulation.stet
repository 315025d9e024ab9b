// A caption log on two simulated disks, which pause, tear writes and land them late. Time is
// simulated too, so an hour passes at once, and a seed repeats a run exactly.

pub module

import random
import ./captionlog { CaptionLog, Damaged, DiskId, Options, Transcript, Write }

// A write takes `delay`, and up to `jitter` more. With `stall_chance`, it takes `stall` more still.
pub data DiskProfile {
  delay: Duration = 4ms,
  jitter: Duration = 2ms,
  stall_chance: F64 = 0.0,
  stall: Duration = 3s,
} where delay >= 0s and jitter >= 0s and 0.0 <= stall_chance <= 1.0 and stall >= 0s

// An orphan's log has crashed, so there's nobody to confirm it to.
type Pending { write: Write, due: Duration, is_orphan: Bool }
type Drive { profile: DiskProfile, bytes: List<u8> = [], paused_until: Duration = 0s }

// What a crash does to a write that's under way.
type Fate = lost | landed | cut_short | holed | still_coming

pub unique type Simulation {
  pub log: CaptionLog,
  pub readonly elapsed: Duration,
  options: Options,
  show: u64,
  drives: [Drive; 2],
  pending: List<Pending>,
  rng: random.Rng,
}

// Opens a new log on empty disks.
pub fn Simulation.new(
  seed: u64 = 0,
  a: DiskProfile = DiskProfile {},
  b: DiskProfile = DiskProfile {},
  options: Options = Options {},
  show: u64 = 0,
) -> Simulation {
  (log, _) = captionlog.open([], [], options, show) catch _ {
    panic("empty disks can't be damaged")
  }

  Simulation {
    log,
    elapsed: 0s,
    options,
    show,
    drives: [Drive { profile: a }, Drive { profile: b }],
    pending: [],
    rng: random.new(seed),
  }
}

// What's durable on a disk.
pub fn Simulation.contents(self, disk: DiskId) -> [u8] { @drives[Int(disk)].bytes }

// From now, no write finishes on a disk for a while. A crash may still land or tear one.
pub fn Simulation.pause(edit self, disk: DiskId, length: Duration) {
  until = max(@drives[Int(disk)].paused_until, @elapsed + length)
  @drives[Int(disk)].paused_until = until
  for edit waiting in @pending {
    if waiting.write.disk == disk { waiting.due = max(waiting.due, until) }
  }
}

pub fn Simulation.run_for(edit self, length: Duration) {
  require length >= 0s

  until = @elapsed + length
  while @step(until) {}
  @elapsed = until
}

// Runs until every record is acknowledged, and returns how long that took.
pub fn Simulation.commit(edit self) -> ignorable Duration {
  start = @elapsed
  while @log.acknowledged() < @log.record_count() {
    if not @step(none) { panic("a record is waiting, but no write is under way") }
  }

  @elapsed - start
}

// Kills the log, opens a new one, and returns what that recovered. Each write that was under way is
// lost, torn, landed, or left to land when it would have.
pub fn Simulation.crash(edit self) -> Transcript fails Damaged {
  for waiting in @pending.take() { @interrupt(waiting) }
  (log, transcript) = captionlog.open(@contents(:a), @contents(:b), @options, @show)
  @log = log
  transcript
}

fn Simulation.interrupt(edit self, take waiting: Pending) {
  bytes = waiting.write.bytes
  edit stored = @drives[Int(waiting.write.disk)].bytes
  cut = @rng.between(0, bytes.size)
  match Fate.all[@rng.below(Fate.all.size)] {
    :lost => {}
    :landed => stored.extend(bytes)
    :cut_short => stored.extend(bytes[..cut])
    :holed => {
      resume = @rng.between(cut, bytes.size)
      stored.extend(bytes[..cut])
      stored.grow_by(resume - cut, 0)
      stored.extend(bytes[resume..])
    }
    :still_coming => @pending.push(Pending { ..waiting, is_orphan: true })
  }
}

// Starts the writes that the log wants, and moves on to the next landing or deadline. Returns false
// if there's none by `until`.
fn Simulation.step(edit self, until: Duration?) -> Bool {
  while @log.next_write(@now()) is some(write) { @submit(write) }

  deadline = @log.deadline().map(due => due - MonotonicTime.distant_past())
  if @pending.find_min_by(waiting => waiting.due) is some(first)
      and is_by(@pending[first].due, deadline) {
    if not is_by(@pending[first].due, until) { return false }
    @land(@pending.remove(first))
    return true
  }

  due = deadline else return false
  if not is_by(due, until) { return false }
  @elapsed = due
  true
}

fn is_by(time: Duration, limit: Duration?) -> Bool { time <= (limit else time) }

fn Simulation.submit(edit self, take write: Write) {
  profile = @drives[Int(write.disk)].profile
  var delay = profile.delay + @rng.between(0, profile.jitter.micros()) * 1us
  if @rng.chance(profile.stall_chance) { delay += profile.stall }
  start = max(@elapsed, @drives[Int(write.disk)].paused_until)
  @pending.push(Pending { write, due: start + delay, is_orphan: false })
}

fn Simulation.land(edit self, arrived: Pending) {
  @elapsed = arrived.due
  @drives[Int(arrived.write.disk)].bytes.extend(arrived.write.bytes)
  if not arrived.is_orphan { @log.confirm(arrived.write, @now()) }
}

fn Simulation.now(self) -> MonotonicTime { MonotonicTime.distant_past() + @elapsed }
