// A recovered transcript: each line as it now reads, and the records that made it so.

must only panic explicitly

import ../format/record { Record }

// Where a record's text lies in `Transcript.texts`, and the line that it corrects, if any.
type Entry { start: Size, end: Size, corrects: Size? }

// All the texts share one buffer, so that recovery doesn't allocate for each caption. `latest` has
// the number of each line's newest record.
pub type Transcript { texts: Text = "", entries: List<Entry> = [], latest: List<Size> = [] }
  claim every number in @latest { number < @entries.size }

pub fn empty() -> Transcript { Transcript {} }

// Returns false for a correction to a line that isn't there. This isn't a method, so that the
// package's users can't call it.
pub fn apply(edit transcript: Transcript, next: Record) -> Bool {
  number = transcript.entries.size
  start = transcript.texts.size
  match next {
    :caption(text) => {
      transcript.texts.add(text)
      transcript.entries.push(Entry { start, end: transcript.texts.size, corrects: none })
      transcript.latest.push(number)
    }
    :correction(line, text) => {
      if line >= transcript.latest.size { return false }
      transcript.texts.add(text)
      transcript.entries.push(Entry { start, end: transcript.texts.size, corrects: line })
      transcript.latest[line] = number
    }
  }

  true
}

pub fn Transcript.line_count(self) -> Size { @latest.size }

// Captions and corrections each count as a record.
pub fn Transcript.record_count(self) -> Size { @entries.size }

// A line's text after its last correction. Lines are counted from 0.
pub fn Transcript.line(self, line: Int) -> Str? { @text_of(@entries[try @latest.get(line)]) }

pub fn Transcript.lines(self) -> List<Str> { @latest.map(number => @text_of(@entries[number])) }

// A caption or a correction as it was typed. Records are counted from 0.
pub fn Transcript.record(self, number: Int) -> Record? {
  entry = try @entries.get(number)
  text = @text_of(entry)
  if entry.corrects is some(line) { :correction(line, text) } else { :caption(text) }
}

fn Transcript.text_of(self, entry: Entry) -> Str {
  @texts.slice(entry.start, entry.end) else panic("an entry spans a text that was added whole")
}
