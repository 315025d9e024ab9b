test "a backlog that never empties still gives its memory back" {
  var backlog = Backlog.new(0, proof_only([]))
  backlog.push(:caption("0"), 1, 0)
  for number in 1..1000 {
    backlog.push(:caption("{number}"), number + 1, 0)
    backlog.mark_sent(backlog.reach())
    expect backlog.outstanding() == concat(["{number - 1}", [0xfe]])
    backlog.release(number)
    expect backlog.bytes.size <= 8 and backlog.batches.size <= 2
    expect backlog.batches.size - backlog.spent == 1
  }
}
