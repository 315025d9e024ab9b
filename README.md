# captionlog

A log for live captions that switches between two disks when one hesitates. It learns each disk's
usual delay, reissues an overdue write on the other disk, goes back to a disk that's clearly quicker,
and stitches one transcript together after a crash. On the simulated disks, a stall of three seconds
delays a caption by about 10 ms. If a disk fails, a salvage gives all that can still be trusted.

Add it to a Stet program with `stet add PATH/TO/THIS/FOLDER local/captionlog`. To see it at work,
run `stet build demo/main.stet -o tmp/demo && tmp/demo`.

## On simulated disks

```stet
import local/captionlog/simulation { Simulation }

fn main() {
  var studio = Simulation.new(show: 7)
  greeting = studio.log.add("Here is the whether.")
  studio.commit()  // Simulated time runs until every record is acknowledged.

  if studio.log.active_disk() is some(disk) { studio.pause(disk, 5s) }
  studio.log.correct(greeting.line, "Here is the weather.")
  Console.print("Saved in {studio.commit()}, in era {studio.log.era()}")

  transcript = studio.crash()
  for line in transcript.lines() { Console.print(line) }
}
```

## On disks of your own

The log does no input or output, and never waits. It asks for writes, and you say when they're done.

```stet
import local/captionlog

fn main() {
  var disks = [List<u8>(), List<u8>()]
  var log = captionlog.open(disks[0], disks[1], show: 7).0  // The transcript so far is in .1.
  receipt = log.add("Good evening.")

  while log.next_write(Clock.monotonic()) is some(write) {
    // A real disk has to append and sync in the background, or its stall would stop this loop too.
    disks[Int(write.disk)].extend(write.bytes)
    log.confirm(write, Clock.monotonic())
  }

  Console.print("Acknowledged: {log.is_acknowledged(receipt)}")
  Console.print(captionlog.recover(disks[0], disks[1]).lines().join("\n"))
}
```

- Call `next_write` until it returns none: after `open`, `add`, `correct`, `confirm`, `mark_worn` and
  `clear_worn`, and when `log.deadline()` comes.
- A write may be torn, or land late, even after a restart. But it must be appended in one run of
  bytes, and never over others. If it fails, append all of it again, and confirm it once that works.
- Give `open` and `recover` all that's durable on both disks, and nothing that isn't, so sync a file
  before you read it. A disk that has lost its newest writes looks just like one that never got them.
- Use one log at a time on a pair of disks, and give each show an id of its own, which can be any u64.
  Disks of two shows fail with `:mixed_shows`, another show's fail with `:wrong_show`, and `confirm`
  ignores another show's write. The default is 0, which is also the id of disks from before ids.
- A log that's opened beside a running one, or with a disk missing, can lack records that were
  acknowledged. Once a write shows that, the disks are *split*: `recover` and `open` fail with `:split`,
  and you have to salvage them.
- Some writes hold no records, and only time the spare disk. Make and confirm them like any other.
  You can confirm each write before you ask for the next, or take them all first. But if you wait for
  each one, your captions also wait for these, and for any stall.
- A transcript has its show's id (`show`), each line as corrected (`line`, `lines`), and each caption
  and correction as it was typed (`record`).
- `open` takes `Options`, which [writer/options.stet](writer/options.stet) describes.

## Steering away from a worn disk

If a disk's health report turns bad, mark it as worn, and new captions and corrections go to the other.
**This doesn't copy the captions that are already on it.** If it dies, those that only it held are lost,
and a salvage gives the rest.

```stet
import local/captionlog/simulation { Simulation }

fn main() {
  var studio = Simulation.new(show: 7)
  studio.log.add("Good evening.")
  studio.commit()

  studio.log.mark_worn(studio.log.active_disk() else panic("it's open"))
  studio.log.add("Here is the news.")  // This goes to the other disk, in era 2.
  studio.commit()
  if studio.log.worn_disk() is some(disk) { Console.print("Disk {disk.name} is worn.") }

  studio.log.clear_worn()  // The log chooses by speed again.
}
```

- One disk at most is marked, so marking the other moves the mark. The mark isn't saved, so mark the
  disk again after `open`. An opening's empty write still goes to both disks.
- A write that's under way finishes as usual. The log leaves with its next write of new records, and
  doesn't probe the worn disk or go back to it for being quicker. Clearing the mark can release a probe
  that's due.
- While the other disk's write is overdue, records do go to the worn disk, so that a stall doesn't hold
  them up. Some may then be on it alone. The log leaves again once the other disk is free.
- It leaves a worn disk even if the share of rewrites is used up. A stall of the other disk is then
  waited out, for up to 30 seconds, as it would be with no mark.

## Salvaging damaged disks

`recover` and `open` refuse damaged or split disks. `salvage` gives all that can be trusted, and says
what to retype or check against the recording. Pass `none` for a disk that can't be read.

```stet
import local/captionlog { Salvage }
import local/captionlog/simulation { Simulation }

fn print_transcript(salvage: Salvage) {
  for line in 0..salvage.line_count() {
    match salvage.line(line) else panic("it's below the line count") {
      :sure(text) => Console.print("{line}          {text}")
      :doubtful(text) => Console.print("{line} [check]  {text}")
      :lost => Console.print("{line} [retype]")
    }
  }

  for number in salvage.unplaced {
    if salvage.record(number) is some(:caption(text)) { Console.print("? [place]  {text}") }
  }

  if salvage.may_end_early { Console.print("Later captions and corrections may be missing.") }
  if salvage.is_split { Console.print("Another log's captions may be left out.") }
}

fn main() {
  var studio = Simulation.new(show: 7)
  studio.log.add("Here is the whether.")
  studio.commit()
  studio.log.correct(0, "Here is the weather.")
  studio.log.add("Rain by nine.")
  studio.commit()
  studio.log.add("Good night.")
  studio.commit()

  // One byte of the second write goes bad, and the spare disk can't be read.
  disk = studio.contents(studio.log.active_disk() else panic("it's open"))
  print_transcript(captionlog.salvage(disk.replace("Rain", "Ruin"), none))
}
```

```
0 [check]  Here is the whether.
1 [retype]
2          Good night.
Later captions and corrections may be missing.
```

- Every line keeps the number that it had on air. It's lost if neither its caption nor a correction of
  it is given, and doubtful if a correction was lost after its last given record.
- Each record below `record_count()` is either given by `record`, or is in one of the `gaps`. A gap has
  its `first` record, its `size`, and how many `captions` and `corrections` it lost.
- Disks from before there was a salvage can't always tell what a gap held. Its two counts are then
  none, and it's taken to have lost a correction. Captions whose line can't be told are listed in
  `unplaced`, and their lines have no text unless they were corrected.
- `may_end_early` warns that a disk is unreadable, or ends in bytes that aren't a whole write. That may
  be an ordinary tear, but a bad last sector looks the same, so check the end against the recording.
- `is_split` tells that the disks are split. The salvage then ends at the write that reaches the most
  records, the newest on a tie, and overlooks newer writes. What only the other log had is left out.
- It tells the show's id (`show`), and fails only with `:mixed_shows`.

**To carry on,** stop the old log, and keep its disks as they are. Open a log on two fresh, empty disks,
with a new show id, so that an old disk that gets mixed in is refused. Then `add` every salvaged line in
order, with a stand-in such as "[lost]" for each lost one, so that the lines keep their numbers. Retype
those, and mend the doubtful ones, with `correct`. Old receipts don't carry over.

## Limits

- A slip that no write shows goes unnoticed. A write of records only shows that those before it were
  acknowledged, so if a running log makes just one more after a second has opened, its records are
  silently dropped. Damage can hide a slip too, and a salvage may then mix the two logs' records.
- Opening with a blank disk in place of the active one goes unnoticed as well, and gives a transcript
  without its newest records. The split only shows once the real disk is back.
- A salvage knows nothing past the newest surviving write, not even a reopening that left no trace. So
  it can end early with no warning if each disk is empty or ends in a whole write, and can end with
  records that such a reopening dropped.
- A large write's extra time allows for disks that write at least 1 MB/s. On slower ones a paste can
  still pass for a stall and use up the share, so lower `batch_bytes` or raise `min_patience`. On any
  disk, a write that takes 500 ms (`max_patience`) is overdue, however large it is.
- Older code can't read the disks that this version writes. It takes their writes for torn ones, so
  never open them with it. Older disks still recover, open and salvage, also once new writes follow.
- On older disks the checksum leaves out a write's version. If that one byte goes bad, and the show's
  id is the size of the write's records plus 8, the write passes for show 0's. Recovery then sees two
  shows, and a salvage counts the write as lost, so long as any but the show's very first write is left.
- Logs that share an id can't be told apart. Their disks can recover as a mix, and confirming one's
  write to the other can acknowledge a caption that's on no disk. Two logs on one pair of disks can
  also recover or salvage as a mix, if the second was opened without seeing the first's opening.
- A show's very first write may land late, on disks that another has taken, so it's overlooked beside
  another show's writes. A spare that has had nothing else can therefore pass for any show's spare.
  [NOTES.md](NOTES.md) says what happens if both disks hold only such writes.
- Recovery fails if a write that a later one follows has gone bad. But damage at a disk's end looks
  like a tear, and the transcript silently ends before it. That can cost many writes: one bad sector of
  4,096 bytes takes 32 captions of 43 bytes. Only a salvage warns of it.

## How it works

Each disk has at most one write under way, and every write of records starts at the first that isn't
acknowledged. A write carries a checksum, its show's id, its own stamp (session, era and record count)
and the stamp of the durable write that it follows. Recovery takes the newest stamp on either disk and
follows those links back. A stalled write that was replaced is off that path, however late it lands.

A write also carries the number of lines before it, and the number of records that its log recovered.
A salvage numbers the lines after a gap by the first. By the second, and by what later writes show to
have been acknowledged, it tells which records a reopening kept.

A write is overdue once it has taken much longer than is usual for its disk, plus 2 ms for every full
2,000 bytes in it. That's never before 10 ms, and always by 500 ms.

While the active disk usually takes over 10 ms, the log times the other with an empty write, a probe,
at most every five seconds. If that disk takes under half as long and saves over 10 ms, new records go
there, unless more than half the share of rewrites is used. While a disk is marked as worn, there are
no probes, and the mark decides in place of speed.

## What's proved

The rules' numbers are those in [NOTES.md](NOTES.md).

**After a crash.** [proved.stet](proved.stet) puts the real log on two disks of bytes. Captions,
corrections, marks, confirmations and crashes come in any order, and any write may be torn or land late.
While the disks look empty, another show may take them over. At each crash:

- The show reopens, unless the disks hold only an older show's very first write, in which case
  nothing was ever acknowledged.
- Its transcript begins with every record that was ever acknowledged, once each, in order, and with
  the text that was typed, however often the log changed disks (rules 1 and 3).
- Once a disk has confirmed a log's opening, no late write changes one of its records or adds one. The
  transcript is that log's records, less any unacknowledged ones lost from the end (rule 2).
- No record is in the transcript more often than it was typed (rules 1 and 6).

That proof assumes that the disks only append and lose nothing, that a write is confirmed only when
it's whole on its disk, and that no log reaches 2^55 eras. It also assumes that torn or stray bytes
never pass for a write. That rests on a 32-bit checksum, which stops accidents, but not text that was
chosen to defeat it.

**In a salvage.** Say that a log ran under those assumptions, and any of its writes were lost afterward.
Those that are left may be in today's format or the older one.

- The disks don't count as split, for recovery or for a salvage (rule 13).
- The salvage doesn't fail, and ends where the newest surviving write does. Each record up to there is
  either in a gap, or is given under its own number, as it stood when that write was made (rule 10).
- A gap's counts, if it tells them, are right.
- A sure line reads exactly as it did at that end (rule 10). A doubtful line has a text that the line
  of that number once had.

So the records and texts that a salvage gives are right. That it gives all it could, and that
`line_count()` leaves no line out, is only tested.

**Without those assumptions:**

- On any disks, recovery never succeeds with fewer records than a whole write shows were acknowledged.
  It fails with `:split` exactly when the right show's disks are split (rule 13). A salvage only
  calls disks split if they are.
- On any disks, no salvaged record is both given and in a gap, and gaps are in order and never touch.
  A salvage doesn't fail on one show's disks, and warns exactly when a disk is passed as `none`, or
  ends in bytes that aren't a whole write.
- A write's bytes hold exactly the records that its header names, and they read back the same.
- However a write is torn, typed text can't pass for the start or the end of a write's header.
- A transcript has a line for each caption, in order, and a line's last correction wins.
- A write's records are acknowledged as soon as it's confirmed to the log that made it.
- Confirming a write to a log with another show id changes nothing. Disks recover only if all their
  records have the id that the transcript tells, and open only if that's the id you gave (rule 9).
- A receipt from any opening of the log is acknowledged exactly when its record and all before it
  are among the acknowledged ones, as far as a 64-bit hash of them can tell.
- When `next_write` returns none and a record is waiting, either both disks have an unconfirmed write,
  or the write in its way is under 500 ms old. That becomes 30 s if a switch would rewrite records and
  the log is over its share (rule 4). Calling `next_write` at the deadline is up to you.
- A log writes no record three times, and never rewrites one that it recovered. Its share is 32 records
  plus 10% of those added since it was opened. It reissues records only while those written twice are
  within the share, or after that 30 s (rule 5). One reissue rewrites no more than the share. So the
  total stays within twice the share, and each stall of 30 s can add one share more.
- Going back to a quicker disk rewrites nothing, and nor does leaving a worn one. A record is only
  reissued from a write that's overdue (rules 7 and 12).
- Apart from the empty opening, a worn disk gets only writes of records, and only while the other disk's
  write is overdue. If a worn disk is active, new records go to the other as soon as that has been asked
  for the opening and is free, and all earlier writes' records are acknowledged. That's whatever the
  share, and it starts an era (rule 12).
- Marking or clearing sets the mark, and leaves the records, what's acknowledged and the era as they
  were (rule 12). A log opens with no mark. That a mark stays until you change it is only tested.
- A log's first two writes are its opening, one for each disk, whenever you confirm the first. It never
  asks for the opening again (rule 14).
- After those, a log whose records are all acknowledged asks for one probe at most, and then for nothing
  until a record is added.
- While a log runs, its era never goes back, and each switch starts the next.

The proofs only say that a write is overdue by 500 ms, and that until then it isn't reissued within
10 ms plus the extra time for its size. That this follows the disk's usual delay is only tested. Nor do
they limit how many records a worn disk gets: beside a disk that's always overdue, that can be all of
them.

The figures are the default options, and the proofs cover any others too, except that one reissue can
rewrite 32 records even if the share is less. The proofs are about calls that return, and not about how
long they take or how much memory they use.

## What's only tested

- That the checksum spots torn writes. tests/rules.tests checks the rules after each step, as
  writes land, outlive crashes, lose their start or their end, and get holes of zeros, ones or noise.
- That different records get different hashes in their receipts, and that receipts and disks that an
  earlier version saved still work.
- Which disk counts as clearly quicker, that moves keep to half the share, how often probes go out,
  and that the log is back on a disk within five minutes, whenever you confirm its writes (rules 7
  and 8).
- That a log with no mark makes the same writes at the same times as before there were marks, if you
  take them all before you confirm any and each is under 2,000 bytes. tests/digests.tests
  compares three long random shows with what the older code did.
- That records wait for a busy disk no longer than it takes to be overdue, while a worn one is free.
  The proof allows them 500 ms.
- The values of the default options, that writes keep to `batch_bytes`, and that `deadline()`,
  `rewritten()` and `era()` report the numbers that the proofs are about.
- That a scan of many torn writes stays quick, and that the log reuses its buffer without much copying.
- That recovery refuses a damaged disk with the right failure, and that a failure names both shows.
- That a salvage gives every record that's shown to have been kept, tells a gap's counts where it can,
  calls no more lines lost or doubtful than it must, and refuses two shows. tests/wrecks.tests checks
  all but the last against what was typed, in random shows with random damage.
- That a salvage tells of a split, and all that it gives of split disks (rule 10). tests/wrecks.tests
  checks those too, in random shows with one mistaken opening.
- That a salvage of disks that recover gives the same records and lines (rule 11), that an invalid
  write counts as lost, and that a million captions take under ten seconds.
- That disks in the older formats recover and open.
- How well a disk's delay is learned, and that a paste on healthy disks writes nothing twice (rule 15).
- The simulation, including that its crashes lose, land, cut, hole and delay writes.

Checked at run time, with a panic: that options and disk profiles are in range, that no count
overflows, that a salvage's line counts fit its gaps, and that a transcript's texts start and end
between characters.

## Speed

From bench/main.stet, with five million records and disks that answer at once:

| Records in a write | To log each | To recover each |
|-|-|-|
| 1 | 90 to 170 ns | 130 to 230 ns |
| 1,000 | 30 to 60 ns | 25 to 40 ns |

It also simulates a day of 43,200 captions, in which one write in 200 stalls for three seconds.
Without switching, 242 captions wait over 100 ms. With it none does, and 0.6% are written twice.

test/million.stet salvages a million captions, with every other write damaged, in about half a second.
