// The records in a frame's payload.
//
//   a caption      TEXT 0xfe
//   a correction   0xfd LINE ' ' TEXT 0xfe, with LINE in decimal
//
// UTF-8 never uses the bytes 0xfd to 0xff. So a text needs no length, and can't pass for the end of
// a record or the start of a frame. zeros.stet keeps it from passing for the rest of a header.

must only panic explicitly

const correction_byte: u8 = 0xfd
const end_byte: u8 = 0xfe

// A caption adds a line. A correction gives new text to a line, counted from 0.
pub type Record = caption(Str) | correction(Size, Str)

pub spec fn text_of(record: Record) -> Str {
  match record {
    :caption(text) | :correction(_, text) => text
  }
}

// How many lines these records make.
pub spec fn captions_in(records: [Record]) -> Int { records.count(next => next is :caption(_)) }

pub spec fn bytes_of(record: Record) -> List<u8> {
  match record {
    :caption(text) => text.bytes + [0xfe]
    :correction(line, text) => [0xfd] + decimal(line) + [' '] + text.bytes + [0xfe]
  }
}

// The payload that holds exactly these records.
pub spec fn payload_of(records: [Record]) -> List<u8> { records.flat_map(bytes_of) }

pub fn put(edit payload: List<u8>, record: Record) {
  claim payload.size > old payload.size
  claim payload == old payload + bytes_of(record)

  match record {
    :caption(text) => payload.extend(text)
    :correction(line, text) => {
      payload.push(correction_byte)
      payload.extend_number(line, 10)
      payload.push(' ')
      payload.extend(text)
    }
  }

  payload.push(end_byte)
}

// Returns the first record and the bytes after it, or none if the bytes don't begin with one.
pub fn split_first(payload: [u8]) -> (Record, [u8])? {
  claim if result is some((_, rest)) { rest.size < payload.size }
  claim every record: Record {
    if payload.starts_with(bytes_of(record)) {
      result is some((found, rest)) and found == record and payload == bytes_of(record) + rest
    }
  } by {
    ends_at_its_end_byte(record)
  }

  end = try payload.find(end_byte)
  (try decode(payload[..end]), payload[end + 1..])
}

fn decode(bytes: [u8]) -> Record? {
  claim every record: Record {
    if bytes + [end_byte] == bytes_of(record) { result == record }
  } by {
    if record is :caption(typed) { text_has_no_reserved_bytes(typed) }
    if record is :correction(number, _) { number_reads_back(number, 0) }
  }

  if bytes.first() != correction_byte { return :caption(try bytes.utf8()) }
  (digits, text) = bytes[1..].cut(' ')
  line = try Size.of(try digits.parse_digits(10))
  :correction(line, try (try text).utf8())
}

pub proof fn payload_splits(records: [Record], start: Int, middle: Int, end: Int) {
  require 0 <= start <= middle <= end <= records.size

  claim payload_of(records[start..end])
    == payload_of(records[start..middle]) + payload_of(records[middle..end])
  claim if middle == start + 1 {
    payload_of(records[start..middle]) == bytes_of(records[start])
  }
}

// No text can pass for the start of a frame, or for a hidden zero.
pub proof fn payload_has_no_reserved_bytes(records: [Record]) {
  claim not payload_of(records).has(0xff) and not payload_of(records).has(0xfc)

  if records.last() is some(last) {
    payload_has_no_reserved_bytes(records[..records.size - 1])
    text_has_no_reserved_bytes(text_of(last))
  }
}

proof fn text_has_no_reserved_bytes(text: [u8]) {
  require is_utf8(text)

  claim every byte in text { byte < 0xfc }
  decreases text.size

  if text.size > 0 { text_has_no_reserved_bytes(text[utf8_width(text[0])..]) }
}

proof fn ends_at_its_end_byte(record: Record) {
  claim bytes_of(record).find(end_byte) == bytes_of(record).size - 1

  text_has_no_reserved_bytes(text_of(record))
}

pub proof fn captions_between(records: [Record], start: Int, end: Int) {
  require 0 <= start <= end <= records.size

  claim captions_in(records[..end])
    == captions_in(records[..start]) + captions_in(records[start..end])
  claim 0 <= captions_in(records[start..end]) <= end - start
}
