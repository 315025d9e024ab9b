// Learns a disk's usual delay, much as TCP learns a round trip (RFC 6298).

must only panic explicitly

import ./options { Options }

const probes_per_round = 8

type Probes = Int where 0 <= it < probes_per_round

// The latest probes, with no other write between them.
type Round { probes: Probes = 0, slowest: Duration = 0s }

// Moving averages of the delay, and of how far a delay strays from it.
pub type Pace {
  pub readonly usual: Duration? = none,
  spread: Duration = 0s,
  // True once they rest on more than one write.
  is_settled: Bool = false,
  round: Round = Round {},
}

pub fn Pace.new() -> Pace { Pace {} }

// How long a write may take before it's overdue.
pub fn Pace.patience(self, limits: Options) -> Duration {
  claim limits.min_patience <= result <= limits.max_patience

  usual = @usual else return limits.max_patience

  // A very steady disk still gets twice its usual delay, or its first wobble would cause a switch.
  (usual + max(usual, @spread * 4)).clamp(limits.min_patience, limits.max_patience)
}

pub fn Pace.learn(edit self, delay: Duration, limits: Options) {
  // A stall counts only as a slow write, or it would teach the log to sit through the next one. A
  // disk that has slowed down for good still raises its usual delay with each write.
  sample = min(delay, max(@patience(limits), @usual else 0s) * 2)

  // A first write can't be known for a stall until the next is much quicker. Then it's forgotten.
  if @usual is some(usual) and (@is_settled or usual <= sample * 2) {
    @is_settled = true
    @spread += ((sample - usual).abs() - @spread) / 4
    @usual = usual + (sample - usual) / 8
  } else {
    @spread = sample / 2
    @usual = sample
  }

  @round = Round {}
}

// Probes are too rare for an average to forget a slow spell in time. So after each round of them,
// the usual delay is no more than the slowest that they saw.
pub fn Pace.learn_from_probe(edit self, delay: Duration, limits: Options) {
  probes = @round.probes + 1
  slowest = max(@round.slowest, delay)
  @learn(delay, limits)
  if probes < probes_per_round {
    @round = Round { probes, slowest }
  } else {
    @usual = @usual.map(usual => min(usual, slowest))
  }
}
