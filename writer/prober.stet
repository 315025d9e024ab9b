// Keeps the schedule of probes, the empty writes that find out how quick the spare disk is.
//
// Each record is a reason for one probe, so an idle log asks for none. The log considers a probe
// whenever it has no other write to start, and that reason lapses once the record is acknowledged.

must only panic explicitly

import ../format/frame { Link, Stamp, origin }

const probe_interval = 5s

pub type Prober {
  // When the last probe or opening began.
  last_empty_write: MonotonicTime? = none,
  // How many records there were when a probe was last made, and when one was last considered.
  probed: Size = 0,
  pub readonly considered: Size,
}

// Recovered records are no reason for a probe.
pub fn Prober.new(recovered: Size) -> Prober { Prober { considered: recovered } }

// An opening times both disks, just as a probe would.
pub fn Prober.note_opening(edit self, now: MonotonicTime) { @last_empty_write = now }

pub fn Prober.is_too_soon(self, now: MonotonicTime) -> Bool {
  @last_empty_write is some(last) and now < last + probe_interval
}

// True if a record was acknowledged before a probe could be considered for it. That happens when
// the caller confirms each write before it asks for the next.
pub fn Prober.is_behind(self, acknowledged: Size) -> Bool { acknowledged > @considered }

// Considers the records so far, and returns true if they give a reason for a probe.
pub fn Prober.consider(edit self, acknowledged: Size, record_count: Size) -> Bool {
  has_reason = @is_behind(acknowledged) or record_count > max(acknowledged, @probed)
  @considered = record_count
  has_reason
}

// Returns the link of a probe that begins now.
pub fn Prober.start(edit self, show: u64, now: MonotonicTime) -> Link {
  @last_empty_write = now
  @probed = @considered
  probe_link(show, @probed)
}

// True if nothing has changed, except that a probe was considered.
pub spec fn Prober.is_as_before(self, before: Prober) -> Bool {
  identical(self, Prober { ..before, considered: @considered })
}

// No log has session 0, so a probe is older than any other write, and recovery passes it by. Its
// number keeps a second confirmation of one probe from being taken for the next one's.
fn probe_link(show: u64, number: Size) -> Link {
  Link { show, previous: origin, stamp: Stamp { session: 0, era: number, end: 0 } }
}

pub fn is_probe(link: Link) -> Bool {
  link.stamp.era > 0 and link == probe_link(link.show, link.stamp.era)
}
