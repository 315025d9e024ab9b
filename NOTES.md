# Notes

## Open questions
- **How small is "a small share", and does it outrank promptness?** The two conflict when stalls are
  frequent. For now the share is 10%, with 32 records of grace, and a log that has passed it waits a
  stall out. After 30 seconds it takes the disk for dead and switches anyway. All three are options.
- **Can a stalled write land even after a crash and a restart?** We assume so. That is why a disk
  only appends: a late write to a fixed position could destroy newer bytes.
- **Should recovery go on past bytes that were durable and later went bad?** The spec has only stalls
  and crashes. For now it fails, so that a transcript never has a silent hole.

## Rules that must always hold
1. Every acknowledged caption is recovered exactly once and in order.
2. A late write from an earlier era never overrides a newer record.
3. A caption is acknowledged only when it and all earlier ones are durable on at least one disk.
4. One stalled disk doesn't hold up my captions, unless rule 5 forbids the switch.
5. Only a small share of records is ever written twice, and none is written three times.
6. Recovery never shows words that nobody typed.

## Other rules
- A correction replaces a whole line, and the last one wins. One for a line that doesn't exist is refused.
- A caption is any text, even an empty one or one with line breaks. The log limits neither its size
  nor how many records wait while both disks are stalled.
- A caption that wasn't acknowledged may or may not be recovered, but never without those before it.
- A receipt still works after a reopening. A lost record's is never acknowledged, unless that record
  and all the lost ones before it are typed again just as they were. For this a log keeps 8 bytes of
  memory for each record.
- Opening a log starts a new era, and appends an empty write to both disks. Until one is confirmed,
  no caption is written and `acknowledged()` is 0. From then on, all that was recovered is there to stay.
- The log stays on a disk until a write there is overdue, even if the other disk is usually faster.
