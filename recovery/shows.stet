// Tells which show some disks belong to.
//
// A show's very first write can land after its disks, which still looked empty, were opened by
// another. So it only counts if the disks hold nothing else. Every other write is made after one of
// its own show's was durable, and that keeps other shows off the disks.

must only panic explicitly

import ../format/frame { Frame }
import ./recovery { Damaged }

// Empty disks belong to any show. Disks with only the very first writes of several belong to each,
// since nothing tells which is the newest.
pub spec fn belong_to(frames: [Frame], show: u64) -> Bool {
  (frames.is_empty() or any found in frames { found.link.show == show })
    and every found in frames { found.link.show == show or found.link.is_very_first() }
}

// True if the frames belong to the show that's given, or to some show if none is.
pub spec fn admit(frames: [Frame], given: u64?) -> Bool {
  if given is some(show) {
    belong_to(frames, show)
  } else {
    any show: u64 { belong_to(frames, show) }
  }
}

pub fn identify(frames: [Frame], given: u64?) -> u64 fails Damaged {
  claim succeeds == admit(frames, given)
  claim if succeeds {
    belong_to(frames, result) and (given is none or given == result)
  }

  telling = frames.first_where(found => not found.link.is_very_first())
    else frames.first_where(found => given == found.link.show)
    else frames.first()
  show = telling?.link.show else return given else 0

  for found in frames {
    if found.link.show != show and not found.link.is_very_first() {
      fail Damaged.mixed_shows(show, found.link.show)
    }
  }

  if given is some(other) and other != show { fail Damaged.wrong_show(show, other) }
  show
}
