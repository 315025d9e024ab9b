test "a record reads back, and can't start a frame" (line: Size?, text: Text, after: List<u8>) {
  record: Record = if line is some(number) { :correction(number, text) } else { :caption(text) }
  var payload = List<u8>()
  put(edit payload, record)
  expect not payload.has(0xff)

  payload.extend(after)
  (found, rest) = split_first(payload) else panic("no record")
  expect found == record and rest == after
}

test "bytes that no writer makes aren't a record" {
  expect split_first("no end") is none
  expect split_first([0xc3, end_byte]) is none
  expect split_first([correction_byte, '1', end_byte]) is none
  expect split_first([correction_byte, '-', '1', ' ', end_byte]) is none
  expect split_first(concat([[correction_byte], "9".repeat(18), " ", [end_byte]])) is none
}
