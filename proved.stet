// The claims of the writer, recovery and the salvage meet here, in a proof of rules 1, 2, 3, 6, 10
// and 13 of NOTES.md.
//
// A Studio is a real CaptionLog and two disks. Its methods are all that can happen to them, and the
// proof covers any number of those, in any order. Nothing runs it. What it assumes is in the
// `proved require` lines, and what it shows is in the claims of `crash` and `salvage`.

import ./captionlog {
  CaptionLog, Damaged, DiskId, NoSuchLine, Options, Receipt, Salvage, Transcript, Write,
}
import ./format/frame { Frame, Stamp }
import ./format/record { Record }
import ./proofs/disks { Disks }
import ./proofs/protocol { Session }
import ./proofs/salvageable
import ./recovery/ledger { Issued, Ledger }
import ./recovery/merge
import ./recovery/splits
import ./salvage/lineage
import ./writer/prober { is_probe }

pub unique type Studio {
  log: CaptionLog,
  disks: Disks,
  // Across all sessions: what was typed, what was acknowledged, and the writes that were asked for.
  typed: ProofOnly<List<Record>>,
  acknowledged: ProofOnly<List<Record>>,
  writes: ProofOnly<List<Write>>,
  issued: ProofOnly<Ledger>,
}
  // Whatever the log calls acknowledged is on that list, and stays there.
  claim @log.records()[..@log.acknowledged()].is_prefix_of(@acknowledged)
  claim every receipt: Receipt {
    if @log.is_acknowledged(receipt) { receipt.is_for(@acknowledged) }
  }

  claim every method { (old @acknowledged).is_prefix_of(@acknowledged) }

  // The rest are what the proof carries from one step to the next.
  claim session_of(@log).leads(@issued) and session_of(@log).secures(@issued, @acknowledged)
  claim @disks.hold(session_of(@log).anchor()) and @disks.hold(@log.dispatcher.durable)
  claim if @log.active_disk() is not none or not @acknowledged.is_empty() {
    @disks.name(@log.dispatcher.show)
  }

  claim every write in @issued.writes { @disks.hold(write.link.previous) }
  claim every disk: DiskId {
    if @log.dispatcher.link_on(disk) is some(link) { @issued.has(link.stamp) }
  }

  claim every write in @writes { @issued.lists(disks.frame_of(write)) }
  claim salvageable.carries_on(session_of(@log), @issued, @acknowledged)
  claim every write in @writes {
    any issued in @issued.writes { lineage.is_copy_of(disks.frame_of(write), issued) }
  }

  claim all_in(@log.records(), @typed)
    and every write in @issued.writes { all_in(write.records, @typed) }

// Kills the log, and opens a new one. Any write that was asked for may still land afterward.
pub fn Studio.crash(edit self, options: Options, show: u64) -> Transcript fails Damaged {
  proved require @disks.have_only(@writes)

  // Another show can take over while the disks look empty.
  spec frames = frame.scan((old @disks).a) + frame.scan((old @disks).b)
  proved require show == @log.dispatcher.show
    or frame.scan(@disks.a).is_empty() and frame.scan(@disks.b).is_empty()

  // It opens unless the disks hold an older show's very first write, and nothing else.
  claim if fails {
    (old @acknowledged).is_empty()
      and (old @log).active_disk() is none
      and not frames.is_empty()
      and every found in frames { found.link.show != show and found.link.is_very_first() }
  }

  // Rules 1 and 3: all that was ever acknowledged is recovered, in its place.
  claim if succeeds { (old @acknowledged).is_prefix_of(result.records()) }

  // Rule 2: once a log is open, no earlier write adds a record to its own or changes one.
  claim if (old @log).active_disk() is not none {
    succeeds and result.records().is_prefix_of((old @log).records())
  }

  // Rule 6, and rule 1's "exactly once": nothing is invented or repeated.
  claim if succeeds { all_in(result.records(), old @typed) }

  // Reading the disks without opening a log gives the same records, and names their show.
  claim if succeeds {
    (captionlog.recover(@disks.a, @disks.b) succeeds)
      and captionlog.recover(@disks.a, @disks.b).records() == result.records()
      and (result.records().is_empty() or captionlog.recover(@disks.a, @disks.b).show == show)
  }

  spec before = session_of(@log)
  proof disks.scan_is_intact(@disks, @writes, @issued)
  proof salvageable.one_show(before, @issued, @acknowledged, frames)
  (log, recovered) = captionlog.open(@disks.a, @disks.b, options, show)
  proof protocol.reopening(before, session_of(log), @issued, @acknowledged)
  proof salvageable.reopening(before, session_of(log), @issued, @acknowledged)
  @log = log
  recovered
}

// Salvages what's left of the disks. That can be any of the writes, in any order and with anything
// between them, as today's code or older code made them.
pub fn Studio.salvage(self, disk_a: [u8]?, disk_b: [u8]?) -> Salvage fails Damaged {
  spec frames = frame.scan(disk_a else []) + frame.scan(disk_b else [])
  proved require every found in frame.scan(disk_a else []) + frame.scan(disk_b else []) {
    found.link.stamp.is_plausible() and any write in @writes { is_form_of(found, write) }
  }

  claim succeeds

  // Rule 13. Recovery fails as split only on frames that have a split.
  claim not splits.has_split(frames) and if succeeds { not result.is_split }

  claim every newest: Stamp {
    if succeeds and merge.is_newest(newest, frames) {
      records = @issued.records_at(newest)

      // Rule 10: each record is right or is in a gap, and each line reads truly.
      result.record_count() == records.size
        and (every number in 0..records.size {
          if result.record(number) is some(given) {
            given == records[number]
          } else {
            any gap in result.gaps { gap.has(number) }
          }
        })
        and (every gap in result.gaps { gap.is_true_to(records) })
        and every line in 0..result.line_count() {
          result.line(line) is some(found) and result.reads_truly(line, found, records)
        }
    }
  }

  proof salvageable.one_show(session_of(@log), @issued, @acknowledged, frames)
  captionlog.salvage(disk_a, disk_b)
}

spec fn is_form_of(found: Frame, write: Write) -> Bool {
  made = disks.frame_of(write)
  found == made or found == Frame { ..made, counts: none }
}

pub fn Studio.new(options: Options, show: u64) -> Studio fails Damaged {
  claim succeeds

  empty = Disks { a: [], b: [] }
  proof disks.scan_is_intact(empty, [], Ledger { writes: [] })
  (log, _) = captionlog.open(empty.a, empty.b, options, show)
  Studio {
    log,
    disks: empty,
    typed: proof_only([]),
    acknowledged: proof_only([]),
    writes: proof_only([]),
    issued: proof_only(Ledger { writes: [] }),
  }
}

// Any bytes at all reach a disk: a write from any session, a piece of one, or noise.
pub fn Studio.land(edit self, disk: DiskId, bytes: [u8]) {
  // A write that has landed can be confirmed.
  claim every write: Write {
    if write.disk == disk and write.bytes == bytes { @disks.have_whole(write) }
  }

  @disks.append(disk, bytes)
}

pub fn Studio.add(edit self, text: Str) {
  spec before = session_of(@log)
  @log.add(text)
  @typed = proof_only(@typed + [:caption(text)])
  proof protocol.adding(before, session_of(@log), :caption(text), @issued, @acknowledged)
  proof salvageable.adding(before, session_of(@log), :caption(text), @issued, @acknowledged)
}

pub fn Studio.correct(edit self, line: Int, text: Str) fails NoSuchLine {
  spec before = session_of(@log)
  _receipt = @log.correct(line, text)
  spec next = Record.correction(_receipt.line, text)
  @typed = proof_only(@typed + [next])
  proof protocol.adding(before, session_of(@log), next, @issued, @acknowledged)
  proof salvageable.adding(before, session_of(@log), next, @issued, @acknowledged)
}

pub fn Studio.mark_worn(edit self, disk: DiskId) { @log.mark_worn(disk) }

pub fn Studio.clear_worn(edit self) { @log.clear_worn() }

pub fn Studio.next_write(edit self, now: MonotonicTime) -> Write? {
  claim @writes == old @writes + if result is some(write) { [write] } else { [] }

  // The ledger has the records that the log really had.
  claim if result is some(write) {
    @issued.records_at(write.link.stamp) == @log.records()[..write.link.stamp.end]
  }

  spec before = session_of(@log)
  write = try @log.next_write(now)
  @writes = proof_only(@writes + [write])
  if is_probe(write.link) {
    proof protocol.probing(before, write.link, @issued, @acknowledged)
    proof salvageable.probing(before, write.link, @issued, @acknowledged)
    @issued = proof_only(@issued.with_write(Issued { link: write.link, records: [], recovered: 0 }))
    return write
  }

  prove write.link == session_of(@log).newest_write().link
  proof protocol.writing(before, session_of(@log), @issued, @acknowledged)
  proof salvageable.writing(before, session_of(@log), @issued, @acknowledged)
  prove ledger.carries(disks.frame_of(write), session_of(@log).newest_write().records)
  @issued = proof_only(@issued.with_write(session_of(@log).newest_write()))
  write
}

// The write may be from any session or show, and may have been confirmed before.
pub fn Studio.confirm(edit self, write: Write, now: MonotonicTime) {
  proved require @disks.have_whole(write)

  spec before = session_of(@log)
  proof disks.whole_write_is_held(@disks, write)
  @log.confirm(write, now)
  if @log.active_disk() is none { return }
  proof protocol.confirming(before, session_of(@log), @issued, @acknowledged)
  @acknowledged = proof_only(@log.records()[..@log.acknowledged()])
}

spec fn session_of(log: CaptionLog) -> Session {
  Session {
    show: log.dispatcher.show,
    records: log.records(),
    is_open: log.dispatcher.active is not none,
    opening: log.dispatcher.opening,
    durable: log.dispatcher.durable,
    newest: log.dispatcher.newest,
  }
}

// True if each record was typed at least as often as it appears.
spec fn all_in(records: [Record], typed: [Record]) -> Bool {
  every next: Record {
    records.count(other => other == next) <= typed.count(other => other == next)
  }
}
