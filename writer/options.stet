// What a caller can tune.

pub data Options {
  // A write is never overdue before `min_patience`, and always is after `max_patience`. In between,
  // that depends on what the log has learned about the disk.
  min_patience: Duration = 10ms,
  max_patience: Duration = 500ms,

  // A write takes no more new records once it has this many bytes of them. Without a limit, a burst
  // would make one huge write, which would look like a stall.
  batch_bytes: Size = 64 * 1024,
} where 0s < min_patience <= max_patience
