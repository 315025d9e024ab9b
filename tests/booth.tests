// A captioner's booth, in which each write takes an exact time. More than one log can use its
// disks.
import captionlog { CaptionLog, Salvage, Transcript, Write }
import ./rig { at }

pub data Pending { write: Write, due: MonotonicTime }

pub data Booth {
  a: List<u8> = [],
  b: List<u8> = [],
  delays: [Duration; 2] = [4ms, 5ms],
  // A write takes this much longer for every 2,000 bytes, and the next one stalls for this long.
  per_2000_bytes: Duration = 0s,
  next_stall: Duration = 0s,
  // If set, the caller confirms each write before it asks for the next.
  is_one_at_a_time: Bool = false,
  // If set, the next caption is typed on time even if the last isn't acknowledged yet.
  types_ahead: Bool = false,
  now: MonotonicTime = at(0s),
  pending: List<Pending> = [],
}

// It has 43 bytes.
pub fn caption(speaker: Str, line: Int) -> Text { "<{speaker} {line}>".pad_end(43, '.') }

pub fn captions(speaker: Str, start: Int, end: Int) -> List<Text> {
  List.filled_by(end - start, index => caption(speaker, start + index))
}

// Opens a log, and runs for four seconds, in which it makes the opening's writes.
pub fn Booth.open(edit self, show: u64 = 7) -> CaptionLog {
  var log = captionlog.open(@a, @b, show: show).0
  @run_for(edit log, 4s)
  log
}

// Adds a caption every two seconds, and returns how long each one waited. A typist who types ahead
// stops counting when the next is due.
pub fn Booth.type_lines(
  edit self,
  edit log: CaptionLog,
  count: Size,
  speaker: Str = "Ann",
) -> ignorable List<Duration> {
  List.filled_by(count, _ => {
    log.add(caption(speaker, log.line_count))
    wait = if @types_ahead { @wait_up_to(edit log, 2s) } else { @commit(edit log) }
    @run_for(edit log, max(2s - wait, 0s))
    wait
  })
}

// Adds a caption, and returns how long it waited.
pub fn Booth.say(edit self, edit log: CaptionLog, text: Str) -> ignorable Duration {
  log.add(text)
  @commit(edit log)
}

// Runs until every record is acknowledged, and returns how long that took.
pub fn Booth.commit(edit self, edit log: CaptionLog) -> ignorable Duration {
  wait = @wait_up_to(edit log, 1h)
  if log.acknowledged() < log.record_count() { panic("a record has waited for an hour") }
  wait
}

fn Booth.wait_up_to(edit self, edit log: CaptionLog, limit: Duration) -> Duration {
  start = @now
  while log.acknowledged() < log.record_count() and @now < start + limit {
    if not @step(edit log, start + limit) { @now = start + limit }
  }

  @now - start
}

pub fn Booth.run_for(edit self, edit log: CaptionLog, length: Duration) {
  until = @now + length
  while @step(edit log, until) {}
  @now = until
}

// Takes the log's writes, and moves on to the next landing or deadline, if there's one by `until`.
fn Booth.step(edit self, edit log: CaptionLog, until: MonotonicTime) -> Bool {
  while (@pending.is_empty() or not @is_one_at_a_time) and log.next_write(@now) is some(write) {
    delay = @delays[Int(write.disk)] + @per_2000_bytes * write.bytes.size / 2000
    @pending.push(Pending { write, due: @now + delay + replace(edit @next_stall, 0s) })
  }

  deadline = if @is_one_at_a_time { none } else { log.deadline() }
  if @pending.find_min_by(waiting => waiting.due) is some(first)
      and @pending[first].due <= min(deadline else until, until) {
    Pending { write, due } = @pending.remove(first)
    @now = due
    if write.disk == :a { @a.extend(write.bytes) } else { @b.extend(write.bytes) }
    log.confirm(write, due)
    return true
  }

  due = deadline else return false
  if due > until { return false }
  @now = due
  true
}

pub fn Booth.recover(self) -> Transcript { captionlog.recover(@a, @b) }

pub fn Booth.salvage(self) -> Salvage { captionlog.salvage(@a, @b) }

pub fn Booth.recovered_lines(self) -> List<Text> { @recover().lines().map(line => Text(line)) }

// True if a salvage has just these lines, all sure, and no gap.
pub fn is_sure_of(salvage: Salvage, lines: [Text]) -> Bool {
  salvage.gaps.is_empty()
    and salvage.line_count() == lines.size
    and List.filled_by(lines.size, line => salvage.line(line) == :sure(lines[line])).all(it => it)
}

test "a calm show goes to disk a" {
  var booth = Booth {}, log = booth.open()
  opening = copy booth.b
  expect booth.type_lines(edit log, 3600).all(wait => wait == 4ms) and booth.b == opening
  expect booth.recovered_lines() == captions("Ann", 0, 3600)
}
