// Learns a disk's usual delay, much as TCP learns a round trip (RFC 6298).

must only panic explicitly

import ./options { Options }

// Moving averages of the delay, and of how far a delay strays from it.
pub type Pace { pub readonly usual: Duration? = none, spread: Duration = 0s }

pub fn Pace.new() -> Pace { Pace {} }

// How long a write may take before it's overdue.
pub fn Pace.patience(self, limits: Options) -> Duration {
  claim limits.min_patience <= result <= limits.max_patience

  usual = @usual else return limits.max_patience

  // A very steady disk still gets twice its usual delay, or its first wobble would cause a switch.
  (usual + max(usual, @spread * 4)).clamp(limits.min_patience, limits.max_patience)
}

pub fn Pace.learn(edit self, delay: Duration, limits: Options) {
  // A stall counts only as a slow write, or it would teach the log to sit through the next one. A
  // disk that has slowed down for good still raises its patience with each write.
  sample = min(delay, @patience(limits) * 2)
  if @usual is some(usual) {
    @spread += ((sample - usual).abs() - @spread) / 4
    @usual = usual + (sample - usual) / 8
  } else {
    @spread = sample / 2
    @usual = sample
  }
}
