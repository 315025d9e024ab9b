// Decides which records go to which disk and when, and which are acknowledged. It sees only their
// numbers.
//
// A disk has at most one write under way, and records that arrive meanwhile share the next one.
// Every write starts at the first record that isn't acknowledged. So whichever write finishes, even
// a stalled one from an earlier era, it leaves no gap.

must only panic explicitly

import ../format/frame { Link, Stamp }
import ./options { Options }
import ./pace { Pace }

pub type DiskId = a | b

// A write that the caller has to make.
pub data Order { disk: DiskId, link: Link }

type Flight { link: Link, started: MonotonicTime }
type Lane { flight: Flight? = none, pace: Pace = Pace.new() }

pub type Dispatcher {
  limits: Options,
  lanes: [Lane; 2],
  // This is none until the session's opening write is durable.
  pub readonly active: DiskId?,
  // How many records were recovered, and how many there are now.
  recovered: Size,
  pub readonly record_count: Size,
  // The finished write that reaches furthest, and the write that was started last.
  pub readonly durable: Stamp,
  pub readonly newest: Stamp,
  finished: ProofOnly<List<Link>>,
}
  claim @recovered <= @durable.end <= @newest.end <= @record_count
  claim every lane in @lanes {
    if lane.flight is some(flight) {
      flight.link.previous.end <= @durable.end and flight.link.stamp.end <= @newest.end
    }
  }

  // Every acknowledged record was recovered, or is in a write that a disk has finished.
  claim every number in @recovered..@durable.end { is_held(number, @finished) }

spec fn is_held(number: Int, writes: [Link]) -> Bool {
  any write in writes { write.previous.end <= number < write.stamp.end }
}

pub fn DiskId.other(self) -> DiskId {
  if self == :a { :b } else { :a }
}

// Starts a session, and a new era, after the recovered history's last write.
pub fn Dispatcher.new(tip: Stamp, session: Size, limits: Options) -> Dispatcher {
  Dispatcher {
    limits,
    lanes: [Lane {}, Lane {}],
    active: none,
    recovered: tip.end,
    record_count: tip.end,
    durable: tip,
    newest: Stamp { session, era: next_era(tip), end: tip.end },
    finished: proof_only([]),
  }
}

pub fn Dispatcher.add_record(edit self) { @record_count += 1 }

pub fn Dispatcher.usual_delay(self, disk: DiskId) -> Duration? { @lanes[Int(disk)].pace.usual }

// Returns the write to start now, if there is one. It ends after `reach` records.
pub fn Dispatcher.next_order(edit self, now: MonotonicTime, reach: Size) -> Order? {
  require @newest.end <= reach <= @record_count

  claim @durable == old @durable
  claim if result is some(order) {
    order.link.previous == @durable and (old self).is_idle(order.disk)
  }

  // Each switch starts an era, and happens exactly when the deadline has passed.
  claim (@active != old @active) == ((old self).deadline() is some(due) and now >= due)
  claim @newest.era == old @newest.era + Int(@active != old @active)
  claim if @active != old @active {
    result is some(order) and order.disk == @active and order.link.stamp.end == reach
  }

  active = @active else return @next_opening(now)
  if @deadline() is some(due) and now >= due {
    @active = active.other()
    @newest = Stamp { ..@newest, era: next_era(@newest), end: reach }
    return @start(active.other(), now)
  }

  if @durable.end == @record_count or not @is_idle(active) { return none }
  @newest.end = reach
  @start(active, now)
}

// When to switch disks, unless a write finishes first. It's none if a switch wouldn't help.
pub fn Dispatcher.deadline(self) -> MonotonicTime? {
  active = try @active
  lane = @lanes[Int(active)]
  flight = try lane.flight
  if @durable.end == @record_count or not @is_idle(active.other()) { return none }
  flight.started + lane.pace.patience(@limits)
}

// Notes that a write is durable. An order that isn't under way is ignored.
pub fn Dispatcher.finish(edit self, order: Order, now: MonotonicTime) {
  claim if (old self).is_under_way(order) {
    @durable.end == max(old @durable.end, order.link.stamp.end)
      and @finished == old @finished + [order.link]
  } else {
    identical(self, old self)
  }

  edit lane = @lanes[Int(order.disk)]
  flight = lane.flight else return
  if flight.link != order.link { return }
  lane.pace.learn(now - flight.started, @limits)
  lane.flight = none
  if @active is none { @active = order.disk }
  if order.link.stamp.end > @durable.end { @durable = order.link.stamp }
  @finished = proof_only(@finished + [order.link])
}

// A session opens with one empty write, which goes to both disks, and the first to finish it
// becomes the active disk. No record may go out before then: only a durable write makes sure that
// no later session will get the same number.
fn Dispatcher.next_opening(edit self, now: MonotonicTime) -> Order? {
  disk: DiskId = if @is_idle(:a) { :a } else { :b }
  if @is_idle(disk) { @start(disk, now) } else { none }
}

fn Dispatcher.start(edit self, disk: DiskId, now: MonotonicTime) -> Order {
  link = Link { previous: @durable, stamp: @newest }
  @lanes[Int(disk)].flight = Flight { link, started: now }
  Order { disk, link }
}

fn Dispatcher.is_idle(self, disk: DiskId) -> Bool { @lanes[Int(disk)].flight is none }

spec fn Dispatcher.is_under_way(self, order: Order) -> Bool {
  @lanes[Int(order.disk)].flight is some(flight) and flight.link == order.link
}

fn next_era(stamp: Stamp) -> Size { Size.of(stamp.era + 1) else panic("no log has 2^56 eras") }
