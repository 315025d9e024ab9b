// One disk as the dispatcher sees it: the write that it has under way, and how quick it has been.

must only panic explicitly

import ../format/frame { Link }
import ./options { Options }
import ./pace { Pace }
import ./prober { is_probe }

// A large write gets more time, as if a disk wrote only 1 MB/s.
const step_bytes = 2000
const step_time = 2ms

// A write that has been asked for, and not yet confirmed. It gets `extra` time for its size.
pub data Flight { link: Link, started: MonotonicTime, extra: Duration = 0s } where extra >= 0s

pub data Lane { flight: Flight? = none, pace: Pace = Pace.new() }

pub fn Lane.start(edit self, link: Link, now: MonotonicTime, payload_bytes: Size = 0) {
  bytes = frame.header_size(link.show) + payload_bytes
  @flight = Flight { link, started: now, extra: step_time * (bytes / step_bytes) }
}

// Frees the disk and learns from its delay. Returns false if this isn't the write under way.
pub fn Lane.finish(edit self, link: Link, now: MonotonicTime, limits: Options) -> Bool {
  flight = @flight else return false
  if flight.link != link { return false }
  if is_probe(link) {
    @pace.learn_from_probe(now - flight.started, limits)
  } else {
    @pace.learn(now - flight.started, limits)
  }

  @flight = none
  true
}

pub spec fn Lane.copies_of(self, number: Int) -> Int {
  if @flight is some(flight) and number < flight.link.stamp.end { 1 } else { 0 }
}
