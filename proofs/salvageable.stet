// Why each step in protocol.stet also keeps true what a salvage relies on (salvage/lineage.stet).
// A confirmation needs no lemma.

import ../format/frame { Frame, Link, origin }
import ../format/record { Record }
import ../recovery/ledger { Issued, Ledger }
import ../recovery/shows
import ../recovery/splits
import ../salvage/lineage { acknowledged_by, agree }
import ../writer/prober { is_probe }
import ./protocol { Session }

// True if whatever a session writes next will fit the lineage. `safe` is all that was acknowledged.
pub spec fn carries_on(session: Session, issued: Ledger, safe: [Record]) -> Bool {
  opaque

  lineage.holds(issued) and every write in issued.writes {
    stamp = write.link.stamp
    (stamp.session != session.opening.session
        or stamp.end <= session.newest.end and write.records.is_prefix_of(session.records))
      and (stamp.session + 1 != session.opening.session
        or agree(session.records, write.records, session.opening.end))
      and (stamp.session >= session.opening.session
        or acknowledged_by(write) <= session.opening.end)
      and acknowledged_by(write) <= safe.size
      and agree(write.records, safe, acknowledged_by(write))
      and (stamp.session > 0 or stamp.end == 0)
      and (write.link.previous == origin or issued.has(write.link.previous))
      and every other in issued.writes {
        not (stamp.session == other.link.stamp.session and stamp <= other.link.stamp)
          or stamp.end <= other.link.stamp.end
      }
  }
}

pub proof fn adding(before: Session, after: Session, next: Record, issued: Ledger, safe: [Record]) {
  require carries_on(before, issued, safe), before.is_well_formed()
  require after == Session { ..before, records: before.records + [next] }

  claim carries_on(after, issued, safe)
}

pub proof fn writing(before: Session, after: Session, issued: Ledger, safe: [Record]) {
  require carries_on(before, issued, safe),
    before.leads(issued),
    before.secures(issued, safe),
    after.is_well_formed()
  require after == Session { ..before, newest: after.newest }, after.newest.end >= before.newest.end
  require after.newest > before.newest or before.has_only_opened()
  require safe.size >= before.durable.end or not before.is_open

  claim carries_on(after, issued.with_write(after.newest_write()), safe)
}

pub proof fn probing(session: Session, link: Link, issued: Ledger, safe: [Record]) {
  require carries_on(session, issued, safe), session.leads(issued), is_probe(link)

  claim carries_on(session, issued.with_write(Issued { link, records: [], recovered: 0 }), safe)
}

pub proof fn reopening(before: Session, after: Session, issued: Ledger, safe: [Record]) {
  require carries_on(before, issued, safe), before.leads(issued), after.leads(issued)
  require after.durable >= before.anchor(), not after.is_open, after.secures(issued, safe)
  require after.records == issued.records_at(after.durable)

  claim carries_on(after, issued, safe)
}

// Whichever of the writes are left, they're one show's and aren't split, and a salvage can rely on
// them.
pub proof fn one_show(session: Session, issued: Ledger, safe: [Record], frames: [Frame]) {
  require carries_on(session, issued, safe), session.leads(issued)
  require every found in frames {
    found.link.stamp.is_plausible()
      and any write in issued.writes { lineage.is_copy_of(found, write) }
  }

  claim lineage.vouches_for(issued, frames), shows.admit(frames, none), not splits.has_split(frames)

  prove shows.belong_to(frames, session.show)
    or shows.belong_to(frames, frames.first()?.link.show else 0)
}
