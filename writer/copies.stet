// For proofs only: how often some writes hold each record.

import ../format/frame { Link }

pub spec fn copies_of(number: Int, writes: [Link]) -> Int {
  writes.count(write => write.previous.end <= number < write.stamp.end)
}

// How many of the first `count` records are in exactly two writes.
pub spec fn written_twice(writes: [Link], count: Int) -> Int {
  range_list(0, count).count(number => copies_of(number, writes) == 2)
}

// A write gives a second copy to those of its records that were already sent, and to no others.
pub proof fn one_more_write(writes: [Link], next: Link, sent: Size, count: Size) {
  require next.previous.end <= sent <= next.stamp.end
  require every number in next.previous.end..count {
    copies_of(number, writes) == Int(number < sent)
  }

  spec reissued = max(min(count, sent) - next.previous.end, 0)
  claim written_twice(writes + [next], count) == written_twice(writes, min(count, sent)) + reissued

  if count > 0 { one_more_write(writes, next, sent, count - 1) }
}
