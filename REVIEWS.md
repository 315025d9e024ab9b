# Reviews

## 2027-01-08, of 9216c67

One bug. No acknowledged caption was lost, repeated or out of order on undamaged disks.

Tried, from a separate program:
- README.md's four examples, and long shows on slow and stalling disks, with and without a mark.
- 20,000 random shows with marks, stalls, crashes, corrections, odd text, extreme options and ids.
  Their receipts, recoveries and salvages were checked against what was typed, also with the disks
  swapped, doubled and damaged.
- Disks that two earlier versions wrote, reopened by today's code.
- A 100 MB caption with three million more records, a backlog of a million writes, 100 MB of 0xff, and
  a disk that never wakes. None took more than about two seconds.

### Bug: an opening can reach only one disk, and a salvage then loses a caption that's whole

**Input.** Use the loop in README.md's "On disks of your own", which confirms each write before it asks
for the next. Starting with empty disks, open show 7 three times, and mark a as worn after each `open`.

1. Add "One.", and run the loop. It's acknowledged, on b.
2. Reopen, add nothing, and run the loop.
3. Reopen, add "Two.", and run the loop. It's acknowledged, on b.

Then the worn disk dies, so call `salvage(none, b)`.

**Right answer.** Disk b holds all three openings, and "One." and "Two." are sure. NOTES.md says that
opening a log "appends an empty write to both disks", and README.md and the ticket say that it still
does with a mark. A caller that takes both writes before confirming either gets just that answer, and
`recover([], b)` gives it both lines too.

**What it did.** All three openings went to the worn disk alone. The salvage says that line 0 is lost,
though b is undamaged and has every caption. `recover([], b)` fails with `:missing_write(1)`. It needs
no mark: README.md's example, as it stands, leaves b with 0 bytes, and a salvage of b tells id 0, not 7.

### For the owner to decide

These were all seen, and most follow from README.md or NOTES.md. Options are the defaults, and a disk
takes 4 to 6 ms unless it says otherwise. The counts in 1 and 2 are for 3,600 captions and seed 1.

1. **A worn disk can get nearly every caption** (NOTES.md's open question). Disk a is marked, every write
   to b takes 3 s, and a caption comes every 200 ms. All 3,600 go to a, and 3,360 are on a alone. If b
   takes a steady 600 ms, 442 are on a alone. If b is quick but pauses for a minute, with a caption every
   2 s, 29 of those 30 are on a alone, and aren't copied when b wakes.
2. **A mark can make captions wait for seconds.** One write in five to b stalls for 3 s, and a caption
   comes every 2 s. With no mark, none waits over 20 ms. With a marked, the log keeps returning to b and
   uses up its share, so 235 wait 3 s while a is free. README.md's "as it would be with no mark" is true
   of one stall, but not of the show.
3. **Replacing a dead disk with a blank one can silently empty the transcript.** After a calm show of
   3,600 captions on a, `open([], b, show: 7)` succeeds with no lines. Passing the same disk twice, or
   another show's unused spare, also drops captions with no failure: after 3,600 on a and 100 on b,
   show 8's spare in place of b opens with 3,600.
4. **One bad sector at a disk's end drops more than the newest write.** With the last 4,096 bytes of a
   zeroed, 41 of 3,600 acknowledged captions are gone. `open` succeeds, and a salvage has no gap and no
   warning. The limit that the owner accepted speaks of one write.
5. **Opening with older code once loses captions for good.** Today's code had three records
   acknowledged, and the code from before the salvage then reopened the disks and added its own. Today's
   code now recovers them without those three, and doesn't fail. README.md warns of it.
6. **Two shows that keep the default id mix.** One's a with the other's b recovers as "news 0", "news 1",
   "golf 2", "golf 3". The owner has accepted this.
7. **Clearing the mark can ask for a write,** though rule 14 says that alone it doesn't. Disk a takes 20 ms,
   and b takes 25 ms and is marked. Ten seconds in, a caption is under way on a, and `next_write` returns
   none. After `clear_worn`, at the same instant, it returns a probe of b. That looks harmless, so the
   rule may only need rewording.

## 2027-01-08, a second review, of 5313dde

No new bug. The code hasn't changed since the review above, so its bug is still open.

Tried, from a separate program:
- 50,000 random shows with a sloppy caller. It retries torn writes, lands one twice, repeats
  confirmations, hands a crashed log's to the next, stops calling `next_write` early, and has a clock that
  goes back. Every acknowledged caption was recovered and salvaged, and no receipt was judged wrongly.
- Damage at every byte of a show of 60 records and three reopenings: each bit flipped, the byte dropped,
  all before or after it cut off, and 512 bytes erased. None of the 94,872 gave a wrong sure line, line
  count or transcript, as far as it went.
- Up to 3,000 random slow spells. With room in the share, the log was always back within 110 s.
- Pasted scripts, disks whose delay grows with a write's size, frequent short hiccups, both disks pausing
  together, endless pauses, the demo and the benchmark.
- 20,000 salvages of one disk from each of two shows that share an id. None panicked. Such a pair with a
  million records each took 14 s.

### For the owner to decide

These were all seen, and README.md or NOTES.md allows each. Options are the defaults, a disk takes 4 to
6 ms unless it says otherwise, and a caption comes about every 2 s. The counts in 1 and 2 are for seed 1.

1. **One paste on healthy disks can turn switching off for hours.** Each disk also takes 1 ms for every
   2,000 bytes. After 3,600 captions, paste 1,000 lines of 43 bytes. No disk stalls, but the larger writes
   are overdue, and 918 of those lines are written twice. In the next two hours, all 36 stalls of 3 s are
   waited out, and with no paste none is. A disk that dies an hour after the paste holds a caption for
   30 s. At 1 ms for every 5,000 bytes, nothing is written twice.
2. **One hiccup can still slow the rest of the show** (rule 7's half share). Disk b takes 150 to 190 ms.
   After 3,600 captions, a pauses for 50 ms just as 400 lines are pasted. Then 3,679 captions wait over
   100 ms, though a is quick again. With a paste of 200 lines, none does.
3. **A second `open` silently drops all that the running log saves afterward.** README.md says to use one
   log at a time, but nothing tells of a slip. After 10 captions, a second log opens the same disks, makes
   its opening's writes and adds nothing. The first goes on, and has all 3,600 acknowledged. Recovery and
   a salvage both give 10 lines, with no failure, gap or warning, though every write is whole.
4. **Opening once without a disk hides its captions even when it's back.** This follows on from 3 in the
   review above. With 3,600 captions on a, call `open([], b, show: 7)`, as if a weren't mounted, and make
   the opening's writes. With the real a back, recovery and a salvage give no lines and no gap.
   `recover(a, [])` still gives all 3,600, but after one more opening of the pair, a salvage of a gives none.
5. **A lost caption's receipt can correct another caption.** "Wrong." is lost in a crash, and "Two." takes
   its line and is acknowledged. `correct(receipt.line, …)` with the old receipt then replaces "Two.".
   README.md corrects by `receipt.line`, and doesn't say to ask `is_acknowledged` first after a reopening.
6. **README.md's own loop never probes,** so rule 8 doesn't help a caller that confirms each write before
   it asks for the next. Disk a takes 170 ms, and b takes 3 s for the opening and 5 ms from then on. Though
   both confirmed the opening, all 3,600 captions go to a, and b gets no probe.
7. **Healthy disks that are read on air can look damaged.** Read the active disk, let one caption land on
   it and the next switch to the other, and then read that. `recover` fails with `:missing_write`, and a
   salvage has a gap. README.md asks for all that's durable, but doesn't say that the log has to stop first.
