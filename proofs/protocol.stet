// Why the rules hold across sessions, in terms of stamps and records alone. proved.stet shows that
// each real call takes one of the steps below.

import ../format/frame { Link, Stamp, origin }
import ../format/record { Record }
import ../recovery/ledger { Issued, Ledger }
import ../recovery/transcript
import ../writer/dispatcher { is_opening }
import ../writer/prober { is_probe }

// All that matters here of the log that's running. It's open once either disk has confirmed its
// opening, which can be before the other has been asked.
pub spec data Session {
  show: u64,
  records: List<Record>,
  is_open: Bool,
  opening: Stamp,
  durable: Stamp,
  newest: Stamp,
}

// The newest write that a session knows to be durable. Recovery's tip can be no older.
pub spec fn Session.anchor(self) -> Stamp {
  if @is_open and @durable < @opening { @opening } else { @durable }
}

pub spec fn Session.is_well_formed(self) -> Bool {
  transcript.is_coherent(@records)
    and @opening.end <= @durable.end <= @newest.end <= @records.size
    and (@durable >= @opening or @durable.end == @opening.end)
    and @durable <= @newest
    and @opening <= @newest
    and 0 < @opening.session == @newest.session
    and (@is_open or @has_only_opened())
}

// True if it has written no records yet, so that a write of its newest stamp is its opening.
pub spec fn Session.has_only_opened(self) -> Bool {
  @newest == @opening and is_opening(Link { show: @show, previous: @durable, stamp: @opening })
}

// True if a session has the last word over every write that was ever made, landed or not.
pub spec fn Session.leads(self, issued: Ledger) -> Bool {
  opaque

  issued.is_sound()
    and @is_well_formed()
    and (@durable == origin or issued.has(@durable))
    and every write in issued.writes {
      stamp = write.link.stamp
      stamp <= @newest
        // From its opening on, every write is its own, and reaches as far as those before it.
        and (stamp < @opening or @opening.end <= stamp.end <= @newest.end)
        and (stamp < @opening and stamp != @durable or write.records.is_prefix_of(@records))
        and (every other in issued.writes {
          not (@opening <= stamp <= other.link.stamp) or stamp.end <= other.link.stamp.end
        })
        // A session that left no trace made only its opening.
        and (@anchor() != origin and stamp.session <= @anchor().session or is_opening(write.link))
        // An older show made only its very first write.
        and (write.link.show == @show or write.link.is_very_first())
    }
}

// True if these records begin the session's, and those of each write that could be recovery's tip.
pub spec fn Session.secures(self, issued: Ledger, records: [Record]) -> Bool {
  opaque

  records.size <= @durable.end and records.is_prefix_of(@records) and every write in issued.writes {
    write.link.stamp < @anchor() or records.is_prefix_of(write.records)
  }
}

// Each step keeps `leads` and `secures` true. `safe` is all that has been acknowledged.
pub proof fn adding(before: Session, after: Session, next: Record, issued: Ledger, safe: [Record]) {
  require before.leads(issued), before.secures(issued, safe), after.is_well_formed()
  require after == Session { ..before, records: before.records + [next] }

  claim after.leads(issued), after.secures(issued, safe)
}

pub spec fn Session.newest_write(self) -> Issued {
  Issued {
    link: Link { show: @show, previous: @durable, stamp: @newest },
    records: @records[..min(@newest.end, @records.size)],
    recovered: @opening.end,
  }
}

pub proof fn writing(before: Session, after: Session, issued: Ledger, safe: [Record]) {
  require before.leads(issued), before.secures(issued, safe), after.is_well_formed()
  require after == Session { ..before, newest: after.newest }, after.newest.end >= before.newest.end
  require after.newest > before.newest or before.has_only_opened()

  spec longer = issued.with_write(after.newest_write())
  claim after.leads(longer), after.secures(longer, safe)
}

pub proof fn probing(session: Session, link: Link, issued: Ledger, safe: [Record]) {
  require session.leads(issued), session.secures(issued, safe)
  require session.is_open, is_probe(link), link.show == session.show

  spec longer = issued.with_write(Issued { link, records: [], recovered: 0 })
  claim session.leads(longer), session.secures(longer, safe)
}

pub proof fn confirming(before: Session, after: Session, issued: Ledger, safe: [Record]) {
  require before.leads(issued), before.secures(issued, safe), after.is_well_formed()
  require after == Session { ..before, is_open: true, durable: after.durable }
  require after.durable == before.durable
    or after.durable.end > before.durable.end
      and after.durable >= after.opening
      and issued.has(after.durable)

  spec acknowledged = after.records[..after.durable.end]
  claim after.leads(issued), after.secures(issued, acknowledged), safe.is_prefix_of(acknowledged)
}

// The new session's `durable` is recovery's tip. It leads, so its opening outranks both kinds of
// late write: any from a session that it has seen, and the opening of one that it hasn't.
pub proof fn reopening(before: Session, after: Session, issued: Ledger, safe: [Record]) {
  require before.leads(issued), before.secures(issued, safe)
  require after.durable >= before.anchor(), after.durable == origin or issued.has(after.durable)
  require not after.is_open,
    after.newest == after.opening,
    is_opening(Link { show: after.show, previous: after.durable, stamp: after.opening })
  require after.records == issued.records_at(after.durable)
  require after.show == before.show
    or before.anchor() == origin and every write in issued.writes { write.link.previous == origin }

  claim after.leads(issued), after.secures(issued, safe), safe.is_prefix_of(after.records)
  claim if before.is_open { after.records.is_prefix_of(before.records) }
}
