// A recovered transcript: each line as it now reads, and the records that made it so.

must only panic explicitly

import ../format/record { Record }

// Where a record's text lies in `Transcript.texts`, and the line that it corrects, if any.
type Entry { start: Size, end: Size, corrects: Size? }

// All the texts share one buffer, so that recovery doesn't allocate for each caption. `latest` has
// the number of each line's newest record.
pub type Transcript {
  pub readonly show: u64,
  texts: Text = "",
  entries: List<Entry> = [],
  latest: List<Size> = [],
}
  claim every number in @latest { number < @entries.size }
  claim every entry in @entries { entry.start <= entry.end <= @texts.size }
  claim @latest.size == lines_after(records_in(@entries, @texts)).size
  claim every line, number in @latest {
    records = records_in(@entries, @texts)
    record.text_of(records[number]) == lines_after(records)[line]
  }

// The lines that some records leave: a caption adds one, and a correction replaces one.
pub spec fn lines_after(records: [Record]) -> List<Str> {
  claim result.size == records.count(next => next is :caption(_))

  last = records.last() else return []
  earlier = lines_after(records[..records.size - 1])
  match last {
    :caption(text) => earlier + [text]
    :correction(line, text) if line < earlier.size => earlier.with_item_at(line, text)
    :correction(_, _) => earlier
  }
}

// True if each correction is for a line that came before it.
pub spec fn is_coherent(records: [Record]) -> Bool {
  every number, next in records {
    if next is :correction(line, _) { line < lines_after(records[..number]).size }
  }
}

// The records that a transcript was made from, in order.
pub spec fn Transcript.records(self) -> List<Record> { records_in(@entries, @texts) }

spec fn records_in(entries: [Entry], texts: [u8]) -> List<Record> {
  entries.map(entry => record_in(entry, texts))
}

spec fn record_in(entry: Entry, texts: [u8]) -> Record {
  end = min(entry.end, texts.size)
  text = texts[min(entry.start, end)..end].utf8() else ""
  if entry.corrects is some(line) { :correction(line, text) } else { :caption(text) }
}

pub fn empty(show: u64) -> Transcript {
  claim result.records().is_empty() and result.show == show

  Transcript { show }
}

// Returns false for a correction to a line that isn't there. This isn't a method, so that the
// package's users can't call it.
pub fn apply(edit transcript: Transcript, next: Record) -> Bool {
  claim result == not (next is :correction(line, _) and line >= (old transcript).line_count())
  claim transcript.records() == (old transcript).records() + if result { [next] } else { [] }

  number = transcript.entries.size
  start = transcript.texts.size
  match next {
    :caption(text) => {
      transcript.texts.add(text)
      transcript.entries.push(Entry { start, end: transcript.texts.size, corrects: none })
      transcript.latest.push(number)
    }
    :correction(line, text) => {
      if line >= transcript.latest.size { return false }
      transcript.texts.add(text)
      transcript.entries.push(Entry { start, end: transcript.texts.size, corrects: line })
      transcript.latest[line] = number
    }
  }

  prove every entry in old transcript.entries {
    record_in(entry, transcript.texts) == record_in(entry, old transcript.texts)
  }

  prove record_in(transcript.entries[number], transcript.texts) == next
  prove records_in(transcript.entries, transcript.texts) == (old transcript).records() + [next]
  true
}

pub fn Transcript.line_count(self) -> Size {
  claim result == lines_after(@records()).size

  @latest.size
}

// Captions and corrections each count as a record.
pub fn Transcript.record_count(self) -> Size {
  claim result == @records().size

  @entries.size
}

// A line's text after its last correction. Lines are counted from 0.
pub fn Transcript.line(self, line: Int) -> Str? {
  claim result == lines_after(@records()).get(line)

  @text_of(@entries[try @latest.get(line)])
}

pub fn Transcript.lines(self) -> List<Str> {
  claim result == lines_after(@records())

  @latest.map(number => @text_of(@entries[number]))
}

// A caption or a correction as it was typed. Records are counted from 0.
pub fn Transcript.record(self, number: Int) -> Record? {
  claim result == @records().get(number)

  entry = try @entries.get(number)
  text = @text_of(entry)
  if entry.corrects is some(line) { :correction(line, text) } else { :caption(text) }
}

fn Transcript.text_of(self, entry: Entry) -> Str {
  @texts.slice(entry.start, entry.end) else panic("an entry spans a text that was added whole")
}

// A line reads as its last correction does, whatever comes before it or is done to other lines.
pub proof fn last_correction_wins(records: [Record], number: Size, line: Size, text: Str) {
  require is_coherent(records), records.get(number) == Record.correction(line, text)
  require every later in number + 1..records.size {
    not (records[later] is :correction(other, _) and other == line)
  }

  claim lines_after(records).get(line) == text

  if number < records.size - 1 {
    last_correction_wins(records[..records.size - 1], number, line, text)
  }
}
