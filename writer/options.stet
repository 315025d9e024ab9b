// What a caller can tune.

pub data Options {
  // A write is never overdue before `min_patience`, and always is after `max_patience`. In between,
  // that depends on what the log has learned about the disk.
  min_patience: Duration = 10ms,
  max_patience: Duration = 500ms,
} where 0s < min_patience <= max_patience
