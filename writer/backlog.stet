// The records that aren't acknowledged yet, already encoded, in one buffer that's reused.
//
// They're grouped in batches. A write brings at most one new batch, and ends where a batch does, so
// nothing has to be kept for each record.

must only panic explicitly

import ../format/record { Record }

// Where a batch ends: in records since the log began, and as a position in `Backlog.bytes`.
type Batch { end: Size, stop: Size }

pub type Backlog {
  bytes: List<u8>,
  batches: List<Batch>,
  // How many of the batches are acknowledged, and are waiting to be dropped.
  spent: Size,
  // The number of the first record that no write has taken.
  sent: Size,
}
  claim @spent <= @batches.size
  claim every batch in @batches { batch.stop <= @bytes.size }
  claim every i in 0..@batches.size {
    every j in 0..i { @batches[j].stop <= @batches[i].stop }
  }

pub fn Backlog.new(record_count: Size) -> Backlog {
  Backlog { bytes: [], batches: [], spent: 0, sent: record_count }
}

// Adds a record, which brings the log's count of them to `end`.
pub fn Backlog.push(edit self, next: Record, end: Size, batch_bytes: Size) {
  if @last_batch_has_room(batch_bytes) { @batches.pop() }
  record.put(edit @bytes, next)
  @batches.push(Batch { end, stop: @bytes.size })
}

// Where the next write should end.
pub fn Backlog.reach(self) -> Size { @batches.get(@first_unsent())?.end else @sent }

// Notes that a write ends after `end` records. Its last batch takes no more records.
pub fn Backlog.mark_sent(edit self, end: Size) { @sent = end }

// The records that have been sent, and aren't acknowledged.
pub fn Backlog.outstanding(self) -> [u8] { @bytes[@start_of(@spent)..@start_of(@first_unsent())] }

// Forgets the records before `end`.
pub fn Backlog.release(edit self, end: Size) {
  @spent = @first_past(end)

  // Waiting until half the buffer is spent keeps the copying to a constant for each byte.
  dropped = @start_of(@spent)
  if dropped * 2 < @bytes.size { return }
  @bytes.remove_range(0, dropped)
  @batches.remove_range(0, @spent)
  for edit batch in @batches { batch.stop -= dropped }
  @spent = 0
}

fn Backlog.last_batch_has_room(self, batch_bytes: Size) -> Bool {
  last = @batches.size - 1
  last >= @spent and @batches[last].end > @sent and @bytes.size - @start_of(last) < batch_bytes
}

fn Backlog.first_unsent(self) -> Size { @first_past(@sent) }

// The index of the first batch that has records from `end` on.
fn Backlog.first_past(self, end: Size) -> Size {
  claim @spent <= result <= @batches.size

  var index = @spent
  while index < @batches.size and @batches[index].end <= end { index += 1 }
  index
}

fn Backlog.start_of(self, index: Size) -> Size {
  require index <= @batches.size

  if index == 0 { 0 } else { @batches[index - 1].stop }
}
