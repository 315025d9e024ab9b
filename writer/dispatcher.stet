// Decides which records go to which disk and when, and which are acknowledged. It sees only their
// numbers and sizes.
//
// A disk has at most one write under way, and records that arrive meanwhile share the next one.
// Every write starts at the first record that isn't acknowledged. So whichever write finishes, even
// a stalled one from an earlier era, it leaves no gap. The exception is a probe, an empty write
// that only finds out how quick the spare disk is.
//
// This file has the state and what's always true of it. choices.stet decides from that state, and
// orders.stet acts on those decisions.

part choices, orders

must only panic explicitly

import ../format/frame { Link, Stamp }
import ./backlog { Reach }
import ./copies { copies_of }
import ./lane { Flight, Lane }
import ./options { Options }
import ./prober { Prober, is_probe }

pub type DiskId = a | b

// A write that the caller has to make.
pub data Order { disk: DiskId, link: Link }

pub type Dispatcher {
  pub readonly show: u64,
  limits: Options,
  lanes: [Lane; 2],
  // The next disk to ask for the opening. It's none once both have been asked.
  pub readonly next_to_ask: DiskId?,
  // This is none until the session's opening write is durable.
  pub readonly active: DiskId?,
  // The disk that the caller wants new records kept off.
  pub readonly worn: DiskId?,
  // How many records were recovered, and how many there are now.
  pub readonly recovered: Size,
  pub readonly record_count: Size,
  // The finished write that reaches furthest, and the write that was started last.
  pub readonly durable: Stamp,
  pub readonly newest: Stamp,
  // How many records this session has sent to both disks.
  pub readonly rewritten: Size,
  prober: Prober,
  // The stamp of this session's first write, all that it has started, and those that have finished.
  pub readonly opening: ProofOnly<Stamp>,
  pub readonly ordered: ProofOnly<List<Link>>,
  finished: ProofOnly<List<Link>>,
}
  claim @recovered <= @durable.end <= @newest.end <= @record_count
  claim @recovered <= @prober.considered <= @record_count
  claim every lane in @lanes {
    if lane.flight is some(flight) {
      flight.link.show == @show
        and flight.link.previous.end <= @durable.end
        and flight.link.stamp.end <= @newest.end
        and (@opening <= flight.link.stamp <= @newest or is_probe(flight.link))
    }
  }

  claim @durable <= @newest and @opening <= @newest and 0 < @opening.session == @newest.session
  claim @opening.end == @recovered and (@durable >= @opening or @durable.end == @recovered)

  // The first two writes are the opening, for disk a and then for disk b.
  claim @next_to_ask == DiskId.all.get(@ordered.size)
  claim every disk: DiskId {
    if Int(disk) >= @ordered.size { @lanes[Int(disk)].flight is none and @active != disk }
  }

  // Nothing else is written until both have been asked for it, and one has finished it.
  claim if @active is none and @next_to_ask != :a { @lanes[0].flight is not none }
  claim if @active is none and not @is_asking_for_opening() { @lanes[1].flight is not none }
  claim if @active is none or @is_asking_for_opening() {
    opening = Link { show: @show, previous: @durable, stamp: @opening }
    is_opening(opening)
      and @newest == @opening
      and every lane in @lanes { (lane.flight?.link else opening) == opening }
  }

  // Records that were sent and aren't acknowledged are under way on the active disk.
  claim if @durable.end < @newest.end {
    @active is some(disk)
      and @lanes[Int(disk)].flight is some(flight)
      and flight.link.stamp == @newest
  }

  // Every acknowledged record was recovered, or is in a write that a disk has finished.
  claim every number in @recovered..@durable.end { is_held(number, @finished) }

  // Rule 5: no record is written three times, none that was recovered is written again, and
  // `rewritten` is how many were written twice.
  claim every number: Size {
    copies_of(number, @ordered) <= if number < @recovered { 0 } else { 2 }
  }
  claim @rewritten == copies.written_twice(@ordered, @newest.end)

  // Until a record is acknowledged, its only copies are those under way.
  claim every number: Size {
    if number >= @durable.end {
      copies_of(number, @ordered) == @lanes[0].copies_of(number) + @lanes[1].copies_of(number)
    }
  }

  // The records that only the active disk has under way are one batch.
  claim if @active is some(disk) {
    elsewhere = max(@durable.end, @link_on(disk.other())?.stamp.end else 0)
    @newest.end - elsewhere <= @batch_records()
  }

  claim every method {
    @show == old @show and @limits == old @limits and @recovered == old @recovered
  }

  claim every method except [set_worn] { @worn == old @worn }
  claim every method except [next_order, order_probe] {
    @prober.considered == old @prober.considered
  }

spec fn is_held(number: Int, writes: [Link]) -> Bool {
  any write in writes { write.previous.end <= number < write.stamp.end }
}

pub fn DiskId.other(self) -> DiskId {
  if self == :a { :b } else { :a }
}

// Starts a session, and a new era, after the recovered history's last write.
pub fn Dispatcher.new(show: u64, tip: Stamp, limits: Options) -> Dispatcher {
  claim result.newest == opening_after(tip) and result.durable == tip and result.active is none
  claim result.show == show and result.limits == limits and result.ordered.is_empty()
  claim result.worn is none

  opening = opening_after(tip)
  Dispatcher {
    show,
    limits,
    lanes: [Lane {}, Lane {}],
    next_to_ask: :a,
    active: none,
    worn: none,
    recovered: tip.end,
    record_count: tip.end,
    durable: tip,
    newest: opening,
    rewritten: 0,
    prober: Prober.new(tip.end),
    opening: proof_only(opening),
    ordered: proof_only([]),
    finished: proof_only([]),
  }
}

// A session whose opening was durable is seen by every later one, which takes a higher number. One
// that died sooner may share its number with the next, but it made only its opening.
fn opening_after(tip: Stamp) -> Stamp {
  Stamp { session: successor(tip.session), era: successor(tip.era), end: tip.end }
}

pub spec fn is_opening(link: Link) -> Bool {
  link.stamp.session == link.previous.session + 1
    and link.stamp.era == link.previous.era + 1
    and link.stamp.end == link.previous.end
}

pub fn Dispatcher.add_record(edit self) { @record_count += 1 }

pub fn Dispatcher.set_worn(edit self, disk: DiskId?) {
  claim identical(self, Dispatcher { ..old self, worn: disk })

  @worn = disk
}

pub fn Dispatcher.usual_delay(self, disk: DiskId) -> Duration? { @lanes[Int(disk)].pace.usual }

// Notes that a write is durable. An order that isn't under way is ignored.
pub fn Dispatcher.finish(edit self, order: Order, now: MonotonicTime) {
  claim if (old self).is_under_way(order) {
    @durable.end == max(old @durable.end, order.link.stamp.end)
      and @finished == old @finished + [order.link]
  } else {
    identical(self, old self)
  }

  if not @lanes[Int(order.disk)].finish(order.link, now, @limits) { return }
  if @active is none { @active = order.disk }
  if order.link.stamp.end > @durable.end { @durable = order.link.stamp }
  @finished = proof_only(@finished + [order.link])
}

fn Dispatcher.is_idle(self, disk: DiskId) -> Bool { @lanes[Int(disk)].flight is none }

// True until each disk has been asked for the opening, even if one has already confirmed it.
pub spec fn Dispatcher.is_asking_for_opening(self) -> Bool { @next_to_ask is not none }

// True if the log has considered a probe since the last record was added.
pub spec fn Dispatcher.has_considered_probe(self) -> Bool { @prober.considered == @record_count }

// True if nothing has changed, except that a probe was considered.
pub spec fn Dispatcher.is_as_before(self, before: Dispatcher) -> Bool {
  identical(self, Dispatcher { ..before, prober: @prober }) and @prober.is_as_before(before.prober)
}

// The write that a disk has under way.
pub spec fn Dispatcher.flight_on(self, disk: DiskId) -> Flight? { @lanes[Int(disk)].flight }

pub spec fn Dispatcher.link_on(self, disk: DiskId) -> Link? { @flight_on(disk)?.link }

spec fn Dispatcher.is_under_way(self, order: Order) -> Bool {
  @lanes[Int(order.disk)].flight is some(flight) and flight.link == order.link
}

// True if a disk's write has taken longer than the log has learned to wait for one of its size.
pub spec fn Dispatcher.is_stalled_at(self, disk: DiskId, now: MonotonicTime) -> Bool {
  flight = @flight_on(disk) else return false
  allowed = @lanes[Int(disk)].pace.patience(@limits) + flight.extra
  now >= flight.started + min(allowed, @limits.max_patience)
}

// True if a worn disk is active, only new records are waiting, and the other disk is free. It isn't
// while it has yet to be asked for the opening.
pub spec fn Dispatcher.can_leave_worn(self) -> Bool {
  @worn is some(worn)
    and @active == worn
    and not @is_asking_for_opening()
    and @durable.end == @newest.end < @record_count
    and @flight_on(worn.other()) is none
}

// If records are waiting, when the write in their way began. That's the active disk's, or the
// other's if the active one is worn and free.
spec fn Dispatcher.blocked_since(self) -> MonotonicTime? {
  if @durable.end == @record_count { return none }
  active = try @active
  if @flight_on(active) is some(flight) { return flight.started }
  if @worn == active { @flight_on(active.other())?.started } else { none }
}

// How long a write may hold up records while the other disk is free.
spec fn Dispatcher.longest_wait(self) -> Duration {
  may_switch = @is_within_share() or @durable.end == @newest.end
  if may_switch { @limits.max_patience } else { @limits.give_up_after }
}

// Rule 4: if a record waits, either both disks are busy or the wait hasn't yet been long.
pub spec fn Dispatcher.is_prompt_at(self, now: MonotonicTime) -> Bool {
  @durable.end == @record_count
    or not (@is_idle(:a) or @is_idle(:b))
    or @blocked_since() is some(since) and now < since + @longest_wait()
}

fn successor(number: Size) -> Size { Size.of(number + 1) else panic("no log has 2^56 eras") }
