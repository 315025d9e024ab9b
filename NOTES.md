# Notes

## Open questions
None.

## Rules that must always hold
1. However often the log changes disks, every acknowledged caption is recovered exactly once and in
   order.
2. A late write from an earlier era never overrides a newer record.
3. A caption is acknowledged only when it and all earlier ones are durable on at least one disk.
4. One stalled disk doesn't hold up my captions, unless rule 5 forbids the switch.
5. Only a small share of records is ever written twice, and none is written three times.
6. Recovery never shows words that nobody typed.
7. The next write of new records goes to the other disk if that's free and clearly quicker, unless
   more than half the share is used. That move starts an era, and never itself writes a record twice.
   Clearly quicker is a usual delay under half the active disk's, and lower by over `min_patience`.
8. A disk that was slow isn't written off. With a caption every 2 s and room in the share, the log is
   back within five minutes of its being quick again, whenever I confirm its writes. To find that out
   it probes the spare: at most once in five seconds, only while records are being added, and never
   while the active disk's usual delay is within `min_patience`. A log that has gone idle asks for one
   more probe at most.
9. A transcript never mixes records of two show ids, and a write of another id never acknowledges my
   caption.
10. A salvage ends at the newest surviving write. If the disks are split, it says so, and ends at the
    write that reaches the most records, the newest on a tie. Each record up to that end is in a gap,
    or is given under its own number, as that write's log had it. A sure line reads exactly as it did
    at that end.
11. On disks that recover, a salvage gives the same records and lines, with no gap and no doubt.
12. A worn disk's mark overrides rules 7 and 8: the disk is never probed, or chosen for its speed. The
    log leaves it with its next write of new records, however much of the share is used, and that
    starts an era. It gets records only while the other disk's write is overdue (rule 4), and those may
    then be on it alone. Marking or clearing never itself loses a record, writes one twice, starts an
    era or asks for a write, except that clearing can release a probe that's due. A write that's under
    way finishes, or is reissued, as usual.
13. Recovery never succeeds with fewer records than a whole write on those disks shows were acknowledged.
    A write of records shows that all before its first were. If that's more than a later opening
    recovered, the disks are *split*, and recovery and opening refuse them. With one log at a time, each
    opened on both undamaged disks, no stall, crash or later damage makes them count as split.
14. Each disk is asked for every opening once, before any other write from that log, whenever I confirm
    its writes.
15. With the default options and a healthy disk that writes at least 1 MB/s, a write's size alone doesn't
    pass for a stall, unless it takes `max_patience`. Every write is overdue after that.

## Other rules

### Records and receipts
- A caption is any text, even an empty one or one with line breaks. The log limits neither its size
  nor how many records wait while both disks are stalled.
- A correction of a line that doesn't exist is refused.
- A lost record's receipt is good again if that record, and all the lost ones before it, are typed again
  just as they were. For this a log keeps 8 bytes of memory for each record. A receipt is the same
  whatever the show's id.

### Opening
- Until a disk confirms the opening, no caption is written and `acknowledged()` is 0. From then on, all
  that was recovered is there to stay.
- Opening starts the era after the last one on the disks. If a crash lost some switches' writes, `era()`
  repeats or goes back. Those writes still lose to the new log's, if they land.
- `recover` tells id 0 for empty disks, and `open` tells the id that it was given.
- Disks that hold nothing but one show's very first write are that show's, and another id is refused.
  That includes a newer show that opened them while they looked empty, and crashed before any write of
  its own landed. It has lost nothing, but needs empty disks.
- Disks that hold nothing but the very first writes of two shows open with either id, and `recover`
  tells the first that it finds. Opening the older id is the caller's mistake: if a write of the newer
  show then lands, the disks hold two shows, and are refused.
- Any write of a later log can show a split, even if its opening is lost. Two logs that took the same
  session number are split if a newer write ends before what an older one shows was acknowledged.
- Disks that are both split and damaged are refused as split. Two shows, or the wrong one, come first.

### Choosing a disk
- Every record can be written twice if each meets a stall of 30 seconds, or if each stalls and the log
  is reopened every 32 records, since that renews the share.
- Disks that always take longer than `max_patience` are always overdue, so they use up the share.
- A disk's usual delay is learned from all its writes, large ones too, so a paste raises it for a while.
- A probe needs a record that was added since the last probe. That has to be still waiting, or have been
  acknowledged before `next_write` next returned none. In that case the probe goes before any new
  records, if the active disk is free. None comes within five seconds of an opening, or while the spare
  is already known to be clearly quicker.
- A probe keeps the spare busy like any write, so a stall that meets one is reissued when it ends.
- A disk that hasn't yet answered the opening is only overdue after `max_patience`, so records can wait
  that long for it while a worn disk is free.
- A worn disk that answers an opening first is the active disk until the first write of records, which
  leaves it and starts another era.
- Once a mark is cleared, the log goes by the delays that it last learned, however old they are.

### Salvaging
- A reopening's empty write can be a salvage's end, but a probe can't.
- Any whole copy of a record will do. But one from before a reopening is in a gap unless what's left
  shows that it was kept. If the writes up to the salvage's end are split, having been acknowledged
  doesn't show that.
- If older disks can't tell how many lines there were, a salvage counts the fewest there can have been.
- A write that contradicts itself but has a good checksum is lost, and yet whole. So it brings no warning
  at a disk's end, and it still names its show, which can make a salvage refuse two shows.
