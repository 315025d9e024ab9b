# Notes

## Open questions
- **Can a caption come from an attacker?** Someone who knows a write's stamps can choose its text so
  that one particular tear passes the CRC. If a crash then tears it just so, recovery fails or shows
  wrong words. For now we assume not. A 128-bit cryptographic hash would stop it, in a new disk format.
- **Should a log notice another log's disks or writes?** For now it doesn't. One disk from each of two
  shows can recover as a mix of both, and confirming another log's write can acknowledge a caption
  that's on no disk. A mend needs an id from the caller in each write, and so a new disk format.
- **How small is "a small share", and does it outrank promptness?** The two conflict when stalls are
  frequent. For now the share is 10%, with 32 records of grace, and a log that has passed it waits a
  stall out. After 30 seconds it takes the disk for dead and switches anyway. All three are options.
  So every record can still be written twice, if each meets a stall of over 30 seconds, or if each
  meets a stall and the log is reopened every 32 records, which renews the grace. A strict limit would
  let a dead disk hold a caption forever.
- **Should the log go back to a disk that's usually faster?** For now it stays on a disk until a write
  there is overdue. So one stall of a 5 ms disk can leave it on a 400 ms one for good. Going back would
  rewrite nothing, but would start eras that no overdue write called for.
- **Can a stalled write land even after a crash and a restart?** We assume so. That is why a disk
  only appends: a late write to a fixed position could destroy newer bytes.
- **Should recovery go on past bytes that were durable and later went bad?** The spec has only stalls
  and crashes. For now it fails, so that a transcript never has a silent hole. But if it's the newest
  write that went bad, that looks like a tear, and the transcript silently ends before it.

## Rules that must always hold
1. Every acknowledged caption is recovered exactly once and in order.
2. A late write from an earlier era never overrides a newer record.
3. A caption is acknowledged only when it and all earlier ones are durable on at least one disk.
4. One stalled disk doesn't hold up my captions, unless rule 5 forbids the switch.
5. Only a small share of records is ever written twice, and none is written three times.
6. Recovery never shows words that nobody typed.

## Other rules
- A correction replaces a whole line, and the last one wins. One for a line that doesn't exist is refused.
- A caption is any text, even an empty one or one with line breaks. The log limits neither its size
  nor how many records wait while both disks are stalled.
- A caption that wasn't acknowledged may or may not be recovered, but never without those before it.
- A receipt still works after a reopening. A lost record's is never acknowledged, unless that record
  and all the lost ones before it are typed again just as they were. For this a log keeps 8 bytes of
  memory for each record.
- Opening a log starts a new era, and appends an empty write to both disks. Until one is confirmed,
  no caption is written and `acknowledged()` is 0. From then on, all that was recovered is there to stay.
- That era follows the last one on the disks. If a crash lost some switches' writes, `era()` repeats or
  goes back. Those writes still lose to the new log's, if they land.
- Disks that always take longer than `max_patience` are always overdue, so they use up the share.
