test "a backlog that never empties still gives its memory back" {
  var backlog = Backlog.new(0, proof_only([]))
  backlog.push(:caption("0"), 1, 0, 0, 1)
  for number in 1..1000 {
    backlog.push(:caption("{number}"), number + 1, number, 0, 1)
    backlog.note_sent(backlog.reach().end)
    expect backlog.outstanding() == concat(["{number - 1}", [0xfe]])
    backlog.release(number)
    expect backlog.bytes.size <= 8 and backlog.batches.size <= 2
    expect backlog.batches.size - backlog.spent == 1
  }
}

test "draining a long backlog moves no more bytes than it held" {
  var backlog = Backlog.new(0, proof_only([])), moved = 0
  for end in 1..=1000 { backlog.push(:caption("123456789"), end, end - 1, 0, 1) }
  for end in 1..=1000 {
    size = backlog.bytes.size
    backlog.note_sent(end)
    backlog.release(end)
    if backlog.bytes.size < size { moved += backlog.bytes.size }
  }

  expect moved <= 10_000 and backlog.bytes.is_empty()
}
