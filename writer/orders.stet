// Starts each kind of write: the opening, a write of records and a probe.

part of dispatcher

// Returns the write to start now, if there is one. The opening comes first, then records, and then
// a probe. A write of records ends at `reach`.
pub fn Dispatcher.next_order(edit self, now: MonotonicTime, reach: Reach) -> Order? {
  proved require @can_reach(reach.end)

  // A write takes a disk that's free, and any but a probe is the newest.
  claim @durable == old @durable
  claim if result is some(order) { (old self).is_idle(order.disk) }
  claim if result is some(order) and not is_probe(order.link) {
    order.link == Link { show: @show, previous: @durable, stamp: @newest }
  } else {
    @newest == old @newest
  }

  if @next_to_ask is some(disk) { return @order_opening(disk, now) }
  if not @should_probe_first(now) and @order_records(now, reach) is some(order) { return order }
  @order_probe(now)
}

// True if a write that ends here brings one batch of new records, or none because there are none.
pub spec fn Dispatcher.can_reach(self, end: Size) -> Bool {
  (@newest.end < end <= @record_count or end == @record_count)
    and end - @newest.end <= @batch_records()
}

// A session opens with one empty write, which goes to both disks, and the first to finish it
// becomes the active disk. No record may go out before then: only a durable write makes sure that
// no later session will get the same number.
fn Dispatcher.order_opening(edit self, disk: DiskId, now: MonotonicTime) -> Order {
  proved require @next_to_ask == disk

  claim @durable == old @durable and @newest == old @newest and @active == old @active
  claim @rewritten == old @rewritten and @ordered == old @ordered + [result.link]
  claim result == Order { disk, link: Link { show: @show, previous: @durable, stamp: @opening } }

  link = Link { show: @show, previous: @durable, stamp: @newest }
  @next_to_ask = if disk == :a { :b } else { none }
  @prober.note_opening(now)
  @lanes[Int(disk)].start(link, now)
  proof copies.one_more_write(@ordered, link, @newest.end, @newest.end)
  @ordered = proof_only(@ordered + [link])
  Order { disk, link }
}

// Returns a write of records to start now, if one is due.
fn Dispatcher.order_records(edit self, now: MonotonicTime, reach: Reach) -> Order? {
  proved require not @is_asking_for_opening() and @can_reach(reach.end)

  claim @durable == old @durable
  claim @newest >= old @newest and @newest.session == old @newest.session
  claim if result is some(order) {
    order.link == Link { show: @show, previous: @durable, stamp: @newest }
      and (old self).is_idle(order.disk)
  }

  claim @ordered == old @ordered + if result is some(order) { [order.link] } else { [] }

  // Each has a stamp of its own.
  claim (@newest > old @newest) == (result is not none)

  // No record waits while the active disk is free, unless that's worn and the other is busy.
  claim if @durable.end < @record_count and @active is some(active) and @is_idle(active) {
    @worn == active and not @is_idle(active.other())
  }

  // Each switch starts an era, and happens exactly when a write is overdue or a move is called for.
  // But if a worn disk is active and free, the overdue write is the other's, and the log stays.
  spec is_free_and_worn =
    old @worn is some(worn) and old @active == worn and (old self).is_idle(worn)
  claim (@active != old @active)
    == ((old self).is_overdue(now) and not is_free_and_worn or (old self).should_move())
  claim @newest.era == old @newest.era + Int(@active != old @active)
  claim if @active != old @active {
    result is some(order) and order.disk == @active and order.link.stamp.end == reach.end
  }

  // Each record that's sent again is counted, and that needs room in the share, or a dead disk.
  spec outstanding = old @newest.end - old @durable.end
  claim @rewritten == old @rewritten + if result is none { 0 } else { outstanding }
  claim if @rewritten > old @rewritten and not (old self).is_within_share() {
    (old self).blocked_since() is some(since) and now >= since + @limits.give_up_after
  }

  // Going back to a quicker disk writes nothing twice, and nor does leaving a worn one. Only a
  // stall does.
  claim if @rewritten > old @rewritten {
    not (old self).should_move()
      and old @active is some(left)
      and (old self).is_stalled_at(left, now)
      and (old self).blocked_since() is some(since)
      and now >= since + @limits.min_patience
  }

  // Rule 12.
  claim if result is some(order) and order.disk == @worn {
    (old self).is_stalled_at(order.disk.other(), now)
  }

  claim if (old self).can_leave_worn() { result is some(order) and order.disk != @worn }

  // No one stall rewrites a large part of the log.
  claim @rewritten - old @rewritten <= max(@share(), 32)

  disk = try @disk_for_records(now)
  if disk != @active {
    @active = disk
    @newest.era = successor(@newest.era)
    reissued = @newest.end - @durable.end
    @rewritten = Size.of(@rewritten + reissued) else panic("no record is reissued twice")
  }

  @newest.end = reach.end
  link = Link { show: @show, previous: @durable, stamp: @newest }
  @lanes[Int(disk)].start(link, now, reach.bytes)
  proof copies.one_more_write(@ordered, link, old @newest.end, @newest.end)
  @ordered = proof_only(@ordered + [link])
  Order { disk, link }
}

// Returns a probe to start now, if one is due.
fn Dispatcher.order_probe(edit self, now: MonotonicTime) -> Order? {
  proved require not @is_asking_for_opening()

  claim @durable == old @durable and @newest == old @newest and @active == old @active
  claim @rewritten == old @rewritten
  claim if result is some(order) {
    is_probe(order.link)
      and order.link.show == @show
      and (old self).is_idle(order.disk)
      and @active == order.disk.other()
      and @worn is none
      and @ordered == old @ordered + [order.link]
  } else {
    @is_as_before(old self)
  }

  claim if (old self).should_probe_first(now) { result is not none }

  // An idle log probes once more at most.
  claim @has_considered_probe()
  claim if (old self).has_considered_probe() and @durable.end == @record_count { result is none }

  if not @prober.consider(@durable.end, @record_count) { return none }
  spare = try @disk_to_probe(now)

  link = @prober.start(@show, now)
  @lanes[Int(spare)].start(link, now)
  @ordered = proof_only(@ordered + [link])
  Order { disk: spare, link }
}
