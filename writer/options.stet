// What a caller can tune.

type Percent = Int where 0 <= it <= 100

pub data Options {
  // A write is never overdue before `min_patience`, and always is after `max_patience`. In between,
  // that depends on its size, and on what the log has learned about the disk. A disk that saves no
  // more than `min_patience` isn't worth moving to.
  min_patience: Duration = 10ms,
  max_patience: Duration = 500ms,

  // A write takes no more new records once it has this many bytes of them. Without a limit, a burst
  // would make one huge write, which would look like a stall.
  batch_bytes: Size = 64 * 1024,

  // The log stops reissuing while it has written more records twice than `rewrite_grace`, plus
  // `rewrite_percent` of those added since it was opened. At 100, it never stops. A write takes no
  // more new records than that share either, though it can always take 32.
  rewrite_percent: Percent = 10,
  rewrite_grace: Size = 32,

  // A write this old is reissued even then, so that a dead disk can't hold a caption forever.
  give_up_after: Duration = 30s,
} where 0s < min_patience <= max_patience <= give_up_after
