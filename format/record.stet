// The records in a frame's payload.
//
//   a caption      TEXT 0xfe
//   a correction   0xfd LINE ' ' TEXT 0xfe, with LINE in decimal
//
// UTF-8 never uses the bytes 0xfd to 0xff. So any text is stored as it is, with no length and no
// escapes, and can't pass for a record or a frame even when the write around it is torn.

must only panic explicitly

const correction_byte: u8 = 0xfd
const end_byte: u8 = 0xfe

// A caption adds a line. A correction gives new text to a line, counted from 0.
pub type Record = caption(Str) | correction(Size, Str)

pub fn put(edit payload: List<u8>, record: Record) {
  claim payload.size > old payload.size

  match record {
    :caption(text) => payload.extend(text)
    :correction(line, text) => {
      payload.push(correction_byte)
      payload.extend_number(line, 10)
      payload.push(' ')
      payload.extend(text)
    }
  }

  payload.push(end_byte)
}

// Returns the first record and the bytes after it, or none if the bytes don't begin with one.
pub fn split_first(payload: [u8]) -> (Record, [u8])? {
  claim if result is some((_, rest)) { rest.size < payload.size }

  end = try payload.find(end_byte)
  (try decode(payload[..end]), payload[end + 1..])
}

fn decode(bytes: [u8]) -> Record? {
  if bytes.first() != correction_byte { return :caption(try bytes.utf8()) }
  (digits, text) = bytes[1..].cut(' ')
  line = try Size.of(try digits.parse_digits(10))
  :correction(line, try (try text).utf8())
}
