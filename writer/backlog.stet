// The records that aren't acknowledged yet, already encoded, in one buffer that's reused.
//
// They're grouped in batches. A write brings at most one new batch, and ends where a batch does, so
// nothing has to be kept for each record.

must only panic explicitly

import ../format/record { Record }

// Where a batch ends: in records since the log began, and as a position in `Backlog.bytes`. And how
// many lines came before it.
type Batch { end: Size, stop: Size, lines_before: Size }

pub type Backlog {
  bytes: List<u8>,
  batches: List<Batch>,
  // How many of the batches are acknowledged, and are waiting to be dropped.
  spent: Size,
  // The number of the first record that no write has taken.
  pub readonly sent: Size,
  // Every record since the log began, and the number of the first one that's still in `bytes`.
  pub readonly records: ProofOnly<List<Record>>,
  first_kept: Size,
  // No batch has more records than this.
  pub readonly widest: ProofOnly<Int>,
}
  claim @spent <= @batches.size
  claim every batch in @batches { batch.stop <= @bytes.size }
  claim every i in 0..@batches.size {
    every j in 0..i {
      @batches[j].stop <= @batches[i].stop and @batches[j].end < @batches[i].end
    }
  }

  // The buffer holds the newest records, and the batches divide all of it between records.
  claim @first_kept <= @sent <= @records.size
  claim @bytes == record.payload_of(@records[@first_kept..@records.size])
  claim (@batches.last()?.end else @first_kept) == @records.size
  claim every batch in @batches {
    @first_kept < batch.end <= @records.size
      and batch.stop == record.payload_of(@records[@first_kept..batch.end]).size
  }

  claim @is_boundary(@sent)
  claim every index, batch in @batches { batch.end - @first_in(index) <= @widest }
  claim every index, batch in @batches {
    batch.lines_before == record.captions_in(@records[..@first_in(index)])
  }

// The number of a batch's first record.
fn Backlog.first_in(self, index: Size) -> Size { @batches.get(index - 1)?.end else @first_kept }

// How many records are acknowledged.
pub spec fn Backlog.released(self) -> Size { @first_in(@spent) }

// True if a write could start or end after this many records.
pub spec fn Backlog.is_boundary(self, count: Int) -> Bool {
  count == @released() or any index in @spent..@batches.size { @batches[index].end == count }
}

pub fn Backlog.new(record_count: Size, recovered: ProofOnly<List<Record>>) -> Backlog {
  proved require recovered.size == record_count

  claim result.records == recovered
    and result.released() == record_count
    and result.sent == record_count
    and result.widest == 0

  Backlog {
    bytes: [],
    batches: [],
    spent: 0,
    sent: record_count,
    records: recovered,
    first_kept: record_count,
    widest: proof_only(0),
  }
}

// Adds a record, which brings the log's count of them to `end`. The log had `lines` before it.
pub fn Backlog.push(
  edit self,
  next: Record,
  end: Size,
  lines: Size,
  batch_bytes: Size,
  batch_records: Int,
) {
  proved require end == @records.size + 1 and batch_records >= max(@widest, 1)
  proved require lines == record.captions_in(@records)

  claim @records == old @records + [next] and @widest == batch_records
  claim @sent == old @sent and @released() == (old self).released()
  claim every count in 0..=@sent {
    if (old self).is_boundary(count) { @is_boundary(count) }
  }

  var lines_before = lines
  if @last_batch_has_room(batch_bytes, batch_records) and @batches.pop() is some(last) {
    lines_before = last.lines_before
  }

  @widest = proof_only(batch_records)
  @records = proof_only(@records + [next])
  proof record.payload_splits(@records, @first_kept, end - 1, end)

  record.put(edit @bytes, next)
  @batches.push(Batch { end, stop: @bytes.size, lines_before })
}

// Where a write would end, in records since the log began, and how many bytes of them it would
// hold.
pub data Reach { end: Size, bytes: Size }

// The next write holds all the records that are outstanding, and one more batch if there is one.
pub fn Backlog.reach(self) -> Reach {
  claim @is_boundary(result.end) and @sent <= result.end <= @records.size
  claim if @sent < @records.size { @sent < result.end <= @sent + @widest }
  claim result.bytes == record.payload_of(@records[@released()..result.end]).size

  start = @start_of(@spent)
  next = @batches.get(@first_unsent()) else return Reach { end: @sent, bytes: @bytes.size - start }
  Reach { end: next.end, bytes: next.stop - start }
}

// Notes that a write ends after `end` records. Its last batch takes no more records.
pub fn Backlog.note_sent(edit self, end: Size) {
  proved require @is_boundary(end)

  @sent = end
}

// The records that have been sent, and aren't acknowledged.
pub fn Backlog.outstanding(self) -> [u8] {
  claim result == record.payload_of(@records[@released()..@sent])

  proof record.payload_splits(@records, @first_kept, @sent, @records.size)
  @bytes[@start_of(@spent)..@start_of(@first_unsent())]
}

// How many lines came before the first record that isn't acknowledged, if there is one.
pub fn Backlog.lines_released(self) -> Size? {
  claim (result else record.captions_in(@records)) == record.captions_in(@records[..@released()])

  @batches.get(@spent)?.lines_before
}

// Forgets the records before `end`.
pub fn Backlog.release(edit self, end: Size) {
  proved require @is_boundary(end) and end <= @sent

  claim @released() == end and @records == old @records and @sent == old @sent
  claim every count in end..=@sent {
    if (old self).is_boundary(count) { @is_boundary(count) }
  }

  @spent = @first_past(end)

  // Waiting until half the buffer is spent keeps the copying to a constant for each byte.
  dropped = @start_of(@spent)
  if dropped * 2 < @bytes.size { return }
  prove every index in @spent..@batches.size {
    @batches[index].stop - dropped == record.payload_of(@records[end..@batches[index].end]).size
  }

  @bytes.remove_range(0, dropped)
  @batches.remove_range(0, @spent)
  for edit batch in @batches { batch.stop -= dropped }
  @spent = 0
  @first_kept = end
}

fn Backlog.last_batch_has_room(self, batch_bytes: Size, batch_records: Int) -> Bool {
  last = @batches.size - 1
  last >= @spent
    and @batches[last].end > @sent
    and @bytes.size - @start_of(last) < batch_bytes
    and @batches[last].end - @first_in(last) < batch_records
}

fn Backlog.first_unsent(self) -> Size { @first_past(@sent) }

// The index of the first batch that has records from `end` on.
fn Backlog.first_past(self, end: Size) -> Size {
  claim @spent <= result <= @batches.size
  claim if @is_boundary(end) { @first_in(result) == end }

  var index = @spent
  while index < @batches.size and @batches[index].end <= end { index += 1 }
  index
}

fn Backlog.start_of(self, index: Size) -> Size {
  require index <= @batches.size

  if index == 0 { 0 } else { @batches[index - 1].stop }
}
