// Times the log itself, and measures what switching gains on simulated disks.
import captionlog { Options }
import ../simulation { DiskProfile, Simulation }

const sample = "and the rain should clear by about midnight"
const timed_records = 5_000_000

fn each_record(start: MonotonicTime) -> Text {
  "{(Clock.monotonic() - start).micros() * 1000 / timed_records} ns"
}

// The disks are lists that answer at once. One record in ten is a correction.
fn time_log(burst: Size) {
  var log = captionlog.open([], []).0, disks = [List<u8>(), List<u8>()]
  start = Clock.monotonic()
  for number in 1..=timed_records {
    if number % 10 == 0 { log.correct(log.line_count - 1, sample) } else { log.add(sample) }
    if number % burst != 0 { continue }
    while log.next_write(start) is some(write) {
      disks[Int(write.disk)].extend(write.bytes)
      log.confirm(write, start)
    }
  }

  writing = each_record(start)
  restart = Clock.monotonic()
  count = captionlog.recover(disks[0], disks[1]).record_count().with_commas()
  Console.print(
    "{count} records, {burst} a write: {writing} to log, {each_record(restart)} to recover"
  )
}

// A day of a caption every two seconds, on disks where one write in 200 stalls for three seconds.
fn simulate_day(name: Str, options: Options) {
  profile = DiskProfile { stall_chance: 0.005 }
  var studio = Simulation.new(1, profile, profile, options), waits = List<Duration>()
  for _ in 0..24h / 2s {
    studio.log.add(sample)
    waits.push(studio.commit())
    studio.run_for(2s)
  }

  waits.sort()
  Console.print(
    "{name}: median {waits[waits.size / 2]}, 99.9% within {waits[waits.size * 999 / 1000]}"
  )
  slow = waits.count(wait => wait > 100ms)
  Console.print(
    "  of {waits.size}, {slow} took over 100ms and {studio.log.rewritten()} were written twice"
  )
}

fn main() {
  time_log(1)
  time_log(1000)
  simulate_day("Switching", Options {})
  simulate_day("Never switching", Options { min_patience: 1h, max_patience: 1h, give_up_after: 1h })
}
