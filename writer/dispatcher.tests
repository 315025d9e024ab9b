import ../format/frame { origin }
import ../tests/rig { at }

fn Dispatcher.poll(edit self, elapsed: Duration) -> Order? {
  @next_order(at(elapsed), Reach { end: @record_count, bytes: 0 })
}

fn Dispatcher.order(edit self, elapsed: Duration) -> Order { @poll(elapsed) else panic("no order") }

fn summary(order: Order) -> Text {
  "{order.link.previous.end}..{order.link.stamp.end} to {order.disk.name} in era {order.link.stamp.era}"
}

// Both disks answer at once, so a write is overdue after the least patience, which is 10 ms.
fn opened(limits: Options = Options {}) -> Dispatcher {
  var dispatcher = Dispatcher.new(0, origin, limits)
  openings = [dispatcher.order(0s), dispatcher.order(0s)]
  for opening in openings { dispatcher.finish(opening, at(0s)) }
  dispatcher
}

test "records wait for the opening, and go to the disk that finished it first" {
  var dispatcher = Dispatcher.new(0, Stamp { session: 0, era: 4, end: 7 }, Options {})
  dispatcher.add_record()
  expect summary(dispatcher.order(0s)) == "7..7 to a in era 5"
  opening = dispatcher.order(0s)
  expect dispatcher.poll(1h) is none
  dispatcher.finish(opening, at(1h))
  expect summary(dispatcher.order(1h)) == "7..8 to b in era 5"
}

test "an overdue write is reissued in a new era, with what came since" {
  var dispatcher = opened()
  dispatcher.add_record()
  stalled = dispatcher.order(0s)
  dispatcher.add_record()
  expect dispatcher.deadline() == at(10ms) and dispatcher.poll(9999us) is none

  reissued = dispatcher.order(10ms)
  expect summary(reissued) == "0..2 to b in era 2" and dispatcher.durable.end == 0
  dispatcher.finish(reissued, at(11ms))
  dispatcher.finish(stalled, at(5s))
  expect dispatcher.durable == reissued.link.stamp and dispatcher.active == :b
}

test "with both disks stalled, the first to wake takes over" {
  var dispatcher = opened()
  dispatcher.add_record()
  stalled = dispatcher.order(0s)
  dispatcher.add_record()
  _ = dispatcher.order(10ms)
  expect dispatcher.deadline() is none and dispatcher.poll(1s) is none

  dispatcher.finish(stalled, at(2s))
  expect dispatcher.durable.end == 1
  expect summary(dispatcher.order(2s)) == "1..2 to a in era 3"
}

test "a write that's reported twice doesn't acknowledge the next one" {
  var dispatcher = opened()
  dispatcher.add_record()
  first = dispatcher.order(0s)
  dispatcher.finish(first, at(1ms))
  dispatcher.add_record()
  _ = dispatcher.order(1ms)
  dispatcher.finish(first, at(2ms))
  expect dispatcher.durable.end == 1 and not dispatcher.is_idle(:a)
}

// Returns a dispatcher that has reissued its only record, and now has a second one stalled.
fn over_its_share() -> Dispatcher {
  var dispatcher = opened(Options { rewrite_grace: 0 })
  dispatcher.add_record()
  orders = [dispatcher.order(0s), dispatcher.order(10ms)]
  for order in orders { dispatcher.finish(order, at(10ms)) }
  dispatcher.add_record()
  _ = dispatcher.order(1s)
  dispatcher
}

test "past its share, a log waits until new records have made room" {
  var dispatcher = over_its_share()
  for _ in 2..10 {
    expect dispatcher.poll(2s) is none
    dispatcher.add_record()
  }

  expect summary(dispatcher.order(2s)) == "1..10 to a in era 3" and dispatcher.rewritten == 2
}

test "past its share, a log still leaves a dead disk" {
  var dispatcher = over_its_share()
  expect dispatcher.deadline() == at(31s)
  expect summary(dispatcher.order(31s)) == "1..2 to a in era 3"
}

test "a switch that rewrites nothing needs no room in the share" {
  var dispatcher = opened(Options { rewrite_grace: 0 })
  dispatcher.add_record()
  slow = dispatcher.order(0s)
  _ = dispatcher.order(10ms)
  dispatcher.finish(slow, at(11ms))
  expect dispatcher.deadline() is none

  dispatcher.add_record()
  expect summary(dispatcher.order(20ms)) == "1..2 to a in era 3" and dispatcher.rewritten == 1
}

// Disk b is active, since a's opening began later.
fn opened_on_b(delay_a: Duration, delay_b: Duration, limits: Options = Options {}) -> Dispatcher {
  var dispatcher = Dispatcher.new(0, origin, limits)
  (on_a, on_b) = (dispatcher.order(0s), dispatcher.order(0s))
  dispatcher.lanes[0].flight = Flight { link: on_a.link, started: at(delay_b) }
  dispatcher.finish(on_b, at(delay_b))
  dispatcher.finish(on_a, at(delay_b + delay_a))
  dispatcher
}

fn first_disk(delay_a: Duration, delay_b: Duration) -> DiskId {
  var dispatcher = opened_on_b(delay_a, delay_b)
  dispatcher.add_record()
  dispatcher.order(1s).disk
}

// A disk is clearly quicker if it takes under half as long, and saves more than 10 ms.
test first_disk {
  50ms, 100ms       => :b
  50ms, 100ms + 1us => :a
  2ms, 12ms         => :b
  2ms, 12ms + 1us   => :a
}

test "a log moves while half its share is used, but not past that" {
  grace = each(1, 2)
  var dispatcher = opened_on_b(5ms, 170ms, Options { rewrite_grace: grace })
  dispatcher.add_record()
  stalled = dispatcher.order(1s)
  expect summary(stalled) == "0..1 to a in era 2" and dispatcher.rewritten == 0
  for order in [dispatcher.order(1020ms), stalled] { dispatcher.finish(order, at(1190ms)) }

  dispatcher.add_record()
  expected = if grace == 2 { "1..2 to a in era 4" } else { "1..2 to b in era 3" }
  expect summary(dispatcher.order(2s)) == expected and dispatcher.rewritten == 1
}

fn Dispatcher.probe(edit self, elapsed: Duration) -> Order? { @order_probe(at(elapsed)) }

test "the spare is probed only if the active disk takes over 10 ms, and it isn't known to be quicker" {
  (delay_a, delay_b, is_probed) = each((1s, 10ms, false), (1s, 10ms + 1us, true), (5ms, 1s, false))
  var dispatcher = opened_on_b(delay_a, delay_b)
  dispatcher.add_record()
  expect (dispatcher.probe(1m) is not none) == is_probed
}

test "a probe needs five seconds, and a new record that's waiting" {
  var dispatcher = opened_on_b(1s, 170ms)
  dispatcher.add_record()
  write = dispatcher.order(5s - 1us)
  expect dispatcher.probe(5s - 1us) is none
  first = dispatcher.probe(5s) else panic("no probe")
  dispatcher.finish(first, at(6s))
  expect first.disk == :a and dispatcher.durable.end == 0 and dispatcher.probe(1m) is none

  dispatcher.add_record()
  expect dispatcher.probe(10s - 1us) is none
  dispatcher.finish(write, at(10s))
  dispatcher.finish(dispatcher.order(10s), at(10s))
  expect dispatcher.probe(10s) is none
}

test "a probe that's reported twice doesn't finish the next one" {
  var dispatcher = opened_on_b(1s, 170ms)
  dispatcher.add_record()
  first = dispatcher.probe(5s) else panic("no probe")
  dispatcher.finish(first, at(6s))
  dispatcher.add_record()
  expect dispatcher.probe(10s) is not none
  dispatcher.finish(first, at(10s))
  expect not dispatcher.is_idle(:a) and dispatcher.usual_delay(:a) == 1s
}
