// Chooses a disk for records or for a probe, and says when a write is overdue. Nothing here changes
// the dispatcher.

part of dispatcher

// However small the share, this many records can go in one write, so that a backlog still drains.
const min_batch_records = 32

// The disk to write the waiting records to now, if there is one.
fn Dispatcher.disk_for_records(self, now: MonotonicTime) -> DiskId? {
  if @durable.end == @record_count { return none }
  active = try @active
  if @should_move() { return active.other() }
  awaited = @awaited_disk(active)
  if @is_overdue(now) { return awaited.other() }
  if @is_idle(awaited) { awaited } else { none }
}

// The disk that records wait for until its write is overdue. A worn disk doesn't get them just for
// being free first (rule 12).
fn Dispatcher.awaited_disk(self, active: DiskId) -> DiskId {
  if @worn == active and @is_idle(active) { active.other() } else { active }
}

fn Dispatcher.is_overdue(self, now: MonotonicTime) -> Bool {
  @deadline() is some(due) and now >= due
}

// A move waits until all that was sent is acknowledged, so that it writes nothing twice.
fn Dispatcher.should_move(self) -> Bool {
  active = @active else return false
  @durable.end == @newest.end < @record_count
    and @is_preferred(active.other())
    and @is_idle(active.other())
}

// Rules 7 and 12. A disk that's quick may also stall often, so half the share is kept for real
// stalls.
fn Dispatcher.is_preferred(self, spare: DiskId) -> Bool {
  if @worn is some(worn) { return spare != worn }
  @is_clearly_quicker(spare) and @rewritten <= @share() / 2
}

fn Dispatcher.is_clearly_quicker(self, disk: DiskId) -> Bool {
  usual = @usual_delay(disk) else return false
  rival = @usual_delay(disk.other()) else return false
  usual * 2 < rival and rival - usual > @limits.min_patience
}

// A caller that confirms each write before it asks for the next may always have more records
// waiting, so the probe goes before them. But not if they might need the spare.
fn Dispatcher.should_probe_first(self, now: MonotonicTime) -> Bool {
  @prober.is_behind(@durable.end) and @disk_to_probe(now) is some(spare) and @is_idle(spare.other())
}

fn Dispatcher.disk_to_probe(self, now: MonotonicTime) -> DiskId? {
  // A worn spare isn't worth timing, and a worn disk's spare is kept free for records.
  if @worn is not none { return none }

  active = try @active
  spare = active.other()
  if @usual_delay(active) is some(usual) and usual <= @limits.min_patience { return none }
  if @prober.is_too_soon(now) { return none }

  // A spare that's known to be quicker is kept free for records.
  if @is_idle(spare) and not @is_clearly_quicker(spare) { spare } else { none }
}

// When to bypass a stalled disk, unless a write finishes first. It's none if that wouldn't help.
pub fn Dispatcher.deadline(self) -> MonotonicTime? {
  // While the other disk is free, no record waits on a stalled one for long.
  claim if @blocked_since() is some(since) and (@is_idle(:a) or @is_idle(:b)) {
    result is some(due) and since + @limits.min_patience <= due <= since + @longest_wait()
  }

  awaited = @awaited_disk(try @active)
  lane = @lanes[Int(awaited)]
  flight = try lane.flight
  if @durable.end == @record_count or not @is_idle(awaited.other()) { return none }
  is_affordable = @durable.end == @newest.end or @is_within_share()
  patience = min(lane.pace.patience(@limits) + flight.extra, @limits.max_patience)
  flight.started + if is_affordable { patience } else { @limits.give_up_after }
}

// This looks only at past reissues, so that a stall in a first burst is bypassed like any other.
// The share can therefore be exceeded by one batch.
fn Dispatcher.is_within_share(self) -> Bool {
  spec added = @record_count - @recovered
  claim result == ((@rewritten - @limits.rewrite_grace) * 100 <= @limits.rewrite_percent * added)

  @rewritten <= @share()
}

// How many records may have been written twice by now.
fn Dispatcher.share(self) -> Int {
  @limits.rewrite_grace + (@record_count - @recovered) * @limits.rewrite_percent / 100
}

// The most new records that one write may bring, since a stall would have them all written twice.
pub fn Dispatcher.batch_records(self) -> Int { max(@share(), min_batch_records) }
