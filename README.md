# captionlog

A live captioner needs each line saved promptly, but any disk sometimes pauses for seconds. This Stet
package keeps a show's captions on two disks. It writes to one, switches to the other when a write
stalls, and merges both into one transcript after a crash. It isn't a mirror, since most captions are on
just one disk. If a disk dies, you can salvage the rest.

To use it in a Stet program, run `stet add PATH/TO/THIS/FOLDER local/captionlog`.

## Saving captions past a stall

The log stores *records*. A record is either a caption, which adds a line, or a correction, which
replaces a line's text. You get a receipt for each, and the log *acknowledges* it once that record and
all earlier ones are durable on at least one disk.

The log does no input or output, and never waits. It asks you for writes, you start them in the
background, and you confirm each when it's durable. Its `deadline()` tells you when to stop waiting and
ask again, and that's how it gets past a stall. Each switch of disks starts a new numbered *era*, so
that the stalled write can't override newer ones when it finally lands.

In this program, disk a stalls for three seconds on the second caption. Replace `Disks` with your own.

```stet
import local/captionlog { CaptionLog, Receipt, Write }
import tasks

// Runs the log until a record is acknowledged.
fn save(edit log: CaptionLog, edit disks: Disks, receipt: Receipt) {
  start = Clock.monotonic()
  while not log.is_acknowledged(receipt) {
    while log.next_write(Clock.monotonic()) is some(write) { disks.start(write) }
    for write in disks.wait(log.deadline()) { log.confirm(write, Clock.monotonic()) }
  }

  speed = if Clock.monotonic() - start < 1s { "promptly" } else { "late" }
  disk = log.active_disk() else panic("a disk has answered")
  Console.print("Record {receipt.record} was saved {speed} on disk {disk.name}, in era {log.era()}.")
}

fn main() {
  var disks = Disks {}
  var log = captionlog.open(disks.bytes[0], disks.bytes[1], show: 7).0  // .1 is the transcript so far.
  for text in ["Good evening.", "Here is the whether."] {
    receipt = log.add(text)
    save(edit log, edit disks, receipt)
  }

  correction = log.correct(1, "Here is the weather.")
  save(edit log, edit disks, correction)

  // The program crashes here, with the stalled write still under way.
  for line in captionlog.recover(disks.bytes[0], disks.bytes[1]).lines() { Console.print(line) }
}

// These stand in for two real disks, which would append and sync in the background.
type Disks { bytes: [List<u8>; 2] = [[], []], pending: List<Pending> = [] }
type Pending { write: Write, due: MonotonicTime }

fn Disks.start(edit self, take write: Write) {
  stalls = write.disk == :a and write.bytes.contains("whether")
  if stalls { Console.print("Disk a stalls.") }
  @pending.push(Pending { write, due: Clock.monotonic() + if stalls { 3s } else { 4ms } })
}

// Waits until a write is durable or the deadline comes, and returns the writes that are durable.
fn Disks.wait(edit self, deadline: MonotonicTime?) -> List<Write> {
  first = @pending.map(next => next.due).min() else panic("a write is under way")
  _ = tasks.sleep(min(first, deadline else first) - Clock.monotonic())

  var durable = List<Write>()
  while @pending.find_where(next => next.due <= Clock.monotonic()) is some(index) {
    write = @pending.remove(index).write
    @bytes[Int(write.disk)].extend(write.bytes)
    durable.push(write)
  }

  durable
}
```

It prints:

```
Record 0 was saved promptly on disk a, in era 1.
Disk a stalls.
Record 1 was saved promptly on disk b, in era 2.
Record 2 was saved promptly on disk b, in era 2.
Good evening.
Here is the weather.
```

The stalled caption waits under 20 ms. The transcript that `recover` returns has the show's id
(`show`), each line as corrected (`line`, `lines`), and each record as it was typed (`record`).

### What your program has to do

- **Keep asking for writes.** Call `next_write` until it returns none: after `open`, `add`, `correct`,
  `confirm`, `mark_worn` and `clear_worn`, and when the deadline comes. You may instead finish each write
  before you ask for the next, but then your captions wait out every stall, and every empty write.
- **Make the empty writes too.** A log's first two writes are its *opening*, which tells each disk that a
  new log has taken over. A later one may be a *probe*, which only times the disk that isn't in use.
- **Only append.** A write may be torn, or land late, even after a restart. But it must land in one run
  of bytes, and never over others. If it fails, append all of it again, and confirm it once that works.
- **Read all that's durable, and nothing else.** Sync each file before you read it for `open` or
  `recover`. A disk that has lost its newest writes looks just like one that never got them.
- **Stop the log before you read its disks.** Otherwise you can miss a write on one disk and see a later
  one on the other, and healthy disks then look damaged.
- **After a reopening, ask `is_acknowledged` before you correct by an old receipt's line.** If the crash
  lost that caption, another may have taken its line, and you would replace that one.
- **Give each show its own id,** which can be any u64. Disks of two shows fail with `:mixed_shows`,
  another show's disks fail with `:wrong_show`, and `confirm` ignores another show's write. The default
  id is 0, which is also the id of disks that were written before there were ids.
- **Use one log at a time on a pair of disks.** A log that's opened beside a running one, or with a disk
  missing, can lack records that were acknowledged. Once a write shows that, the disks are *split*.
  Then `recover` and `open` fail with `:split`, and you have to salvage them.

### When the log switches

The log learns each disk's usual delay. A write is *overdue* once it has taken much longer than that,
plus 2 ms for every full 2,000 bytes in it. That's never before 10 ms, and always by 500 ms. The log
then reissues its records on the other disk, so they're written twice.

The *share* limits how many records that happens to. It's 32 records, plus 10% of those added since the
log was opened. A log that's past its share waits a stall out, but after 30 seconds it takes the disk
for dead and switches anyway.

While the disk in use usually takes over 10 ms, the log probes the other, at most every five seconds.
If that one takes under half as long and saves over 10 ms, new records go there, unless more than half
the share is used.

These figures are the defaults. To change them, pass `open` some [`Options`](writer/options.stet).

## Trying it on simulated disks

A `Simulation` runs a log on disks that pause and tear writes, in simulated time. For a longer show than
this one, run `stet build demo/main.stet -o tmp/demo && tmp/demo` in the package's folder.

```stet
import local/captionlog/simulation { Simulation }

fn main() {
  var studio = Simulation.new(show: 7)
  greeting = studio.log.add("Here is the whether.")
  studio.commit()  // Simulated time runs until every record is acknowledged.

  if studio.log.active_disk() is some(disk) { studio.pause(disk, 5s) }
  studio.log.correct(greeting.line, "Here is the weather.")
  Console.print("Saved in {studio.commit()}, in era {studio.log.era()}")

  for line in studio.crash().lines() { Console.print(line) }
}
```

```
Saved in 17.646ms, in era 2
Here is the weather.
```

## Steering away from a worn disk

If a disk's health report turns bad, call `log.mark_worn(disk)`, and new records go to the other disk.
**This doesn't copy the records that are already on it,** so if it dies, those that only it held are
lost. `log.worn_disk()` tells which disk is marked, and `log.clear_worn()` lets the log choose by speed
again.

- One disk at most is marked, so marking the other moves the mark. The mark isn't saved, so mark the
  disk again after `open`. The opening still goes to both disks.
- A write that's under way finishes as usual. The log leaves the worn disk with its next write of new
  records, even if the share is used up. It probes neither disk until the mark is cleared.
- While the other disk's write is overdue, records do go to the worn disk, so that a stall doesn't hold
  them up. Some may then be on it alone. The log leaves it again once the other disk is free.
- **If the other disk stalls often, captions can wait for seconds.** The log keeps returning to it, so
  its stalls use up the share. After that each stall is waited out, for up to 30 seconds, though the worn
  disk is free. With no mark, the log would have stayed on the disk that doesn't stall.

## Salvaging damaged disks

`recover` and `open` refuse damaged or split disks. `salvage` gives all that can still be trusted, and
says what to retype or check against the recording. Pass `none` for a disk that can't be read.

```stet
import local/captionlog { Salvage }
import local/captionlog/simulation { Simulation }

fn print_transcript(salvage: Salvage) {
  for line in 0..salvage.line_count() {
    match salvage.line(line) else panic("it's below the line count") {
      :sure(text) => Console.print("{line}          {text}")
      :doubtful(text) => Console.print("{line} [check]  {text}")
      :lost => Console.print("{line} [retype]")
    }
  }

  for number in salvage.unplaced {
    if salvage.record(number) is some(:caption(text)) { Console.print("? [place]  {text}") }
  }

  if salvage.may_end_early { Console.print("Later captions and corrections may be missing.") }
  if salvage.is_split { Console.print("Another log's captions may be left out.") }
}

fn main() {
  var studio = Simulation.new(show: 7)
  studio.log.add("Here is the whether.")
  studio.commit()
  studio.log.correct(0, "Here is the weather.")
  studio.log.add("Rain by nine.")
  studio.commit()
  studio.log.add("Good night.")
  studio.commit()

  // One byte of the second write goes bad, and the spare disk can't be read.
  disk = studio.contents(studio.log.active_disk() else panic("it's open"))
  print_transcript(captionlog.salvage(disk.replace("Rain", "Ruin"), none))
}
```

```
0 [check]  Here is the whether.
1 [retype]
2          Good night.
Later captions and corrections may be missing.
```

- Every line keeps the number that it had on air. A line is lost if neither its caption nor a correction
  of it survives. It's doubtful if any correction was lost after the line's last surviving record.
- Each record below `record_count()` is either given by `record`, or is in one of the `gaps`. A gap has
  its `first` record, its `size`, and how many `captions` and `corrections` it lost.
- Disks that were written before this package could salvage can't always tell what a gap held. Its two
  counts are then none, and it's taken to have lost a correction. Captions whose line can't be told are
  listed in `unplaced`, and their lines count as lost unless they were corrected.
- `may_end_early` warns that a disk is unreadable, or ends in bytes that aren't a whole write. That may
  be an ordinary tear, but a bad last sector looks the same, so check the end against the recording.
- `is_split` tells you that the disks are split. The salvage then ends at the write that reaches the most
  records, the newest on a tie, and leaves out what only the other log had.
- A salvage tells the show's id (`show`), and fails only with `:mixed_shows`.

**To carry on,** stop the old log, and keep its disks as they are. Open a log on two fresh, empty disks,
with a new show id, so that an old disk that gets mixed in is refused. Then `add` every salvaged line in
order, with a stand-in such as "[lost]" for each lost one, so that the lines keep their numbers. Retype
those, and mend the doubtful ones, with `correct`. Old receipts don't carry over.

## Limits

- A second log goes unnoticed unless a write shows the split. A write only shows that the records before
  its own were acknowledged. So if the first log makes just one more write after the second has opened,
  that write's records are silently dropped. Damage can hide a split too, and a salvage may then mix the
  two logs' records.
- Opening with a blank disk in place of the one in use also goes unnoticed, and gives a transcript
  without its newest records. The split only shows once the real disk is back.
- Recovery fails if a write has gone bad and a later one follows it. But damage at a disk's end looks
  like a tear, and the transcript silently ends before it. That can cost many writes: one bad sector of
  4,096 bytes takes 32 captions of 43 bytes. Only a salvage warns of it.
- A salvage knows nothing past the newest surviving write, not even a reopening that left no trace. So
  it can end early with no warning if each disk is empty or ends in a whole write, and it can end with
  records that such a reopening dropped.
- A large write's extra time allows for disks that write at least 1 MB/s. On slower ones, a paste of many
  lines can pass for a stall and use up the share, so lower `batch_bytes` or raise `min_patience`. On
  any disk, a write that takes 500 ms (`max_patience`) is overdue, however large it is.
- Logs that share an id can't be told apart. Their disks can recover as a mix, and confirming one's
  write to the other can acknowledge a caption that's on no disk. Two logs on one pair of disks can
  also recover or salvage as a mix, if the second was opened without seeing the first's opening.
- A show's very first opening may land late, on disks that another show has taken, so it's overlooked
  beside that show's writes. A disk that has had nothing else can therefore pass for any show's.
  [NOTES.md](NOTES.md) says what happens if both disks hold only such writes.
- Earlier versions of this package take today's writes for torn ones, so never open today's disks with
  one. The disks that they wrote still recover, open and salvage, even once new writes follow theirs.
- On those older disks, the checksum leaves out the byte that gives a write's format. If that byte goes
  bad, and the show's id is the size of the write's records plus 8, the write passes for show 0's.
  Recovery then sees two shows. A salvage counts the write as lost, so long as any other write but the
  show's very first is left.

## What's proved, and what's only tested

Stet's prover shows that after any stalls and crashes, every acknowledged caption is recovered exactly
once and in order, and that no late write overrides a newer record. It also shows that if writes are
later lost, each record and each sure line in a salvage is right.

Those proofs assume that you use one log at a time, and confirm a write only when it's whole on its disk.
They assume that the disks only append, that they lose nothing while the show runs, and that no log
reaches 2^55 eras. They also assume that torn or stray bytes never pass for a write. That rests on a
32-bit checksum, which stops accidents, but not text that was chosen to defeat it.

How well the log learns a disk's speed, and whether a salvage gives all that it could, are only tested.
The lists below have the details, with the numbers of the rules in [NOTES.md](NOTES.md).

### Proved on those assumptions

[proved.stet](proved.stet) puts the real log on two disks of bytes. Records, marks, confirmations and
crashes come in any order, and any write may be torn or land late. While the disks look empty, another
show may take them over. After each crash:

- The show reopens, unless the disks hold only an older show's very first write, in which case nothing
  was ever acknowledged.
- Its transcript begins with every record that was ever acknowledged, in order and as it was typed. No
  record is in it more often than it was typed (rules 1, 3 and 6).
- Once a disk has confirmed a log's opening, no late write changes one of its records or adds one. The
  transcript is that log's records, less any unacknowledged ones lost from the end (rule 2).

If any of the writes are then lost, and the rest are in today's format or the older one:

- The disks don't count as split, for recovery or for a salvage (rule 13).
- A salvage doesn't fail, and ends where the newest surviving write does. Each record up to there is
  either in a gap, or is given under its own number, as it stood when that write was made (rule 10).
- A sure line reads exactly as it did at that end, and a doubtful one has a text that the line once had.
  If a gap tells its counts, they're right.

### Proved without them

Of reading any disks:

- Recovery never succeeds with fewer records than a whole write shows were acknowledged. It fails with
  `:split` exactly when the right show's disks are split, and a salvage only calls disks split if they
  are (rule 13).
- Disks recover only if all their records have the id that the transcript tells, and open only if that's
  the id you gave (rule 9).
- A transcript has a line for each caption, in order, and a line's last correction wins.
- No salvaged record is both given and in a gap, and gaps are in order and never touch. A salvage doesn't
  fail on one show's disks. It warns exactly when a disk is passed as `none`, or ends in bytes that
  aren't a whole write.

Of a running log:

- A write's bytes hold exactly the records that its header names, and they read back the same. However
  it's torn, typed text can't pass for the start or the end of a header.
- A write's records are acknowledged as soon as it's confirmed to the log that made it. Confirming it to
  a log with another show id changes nothing.
- A receipt, even from before a reopening, is acknowledged exactly when its record and all before it are
  among the acknowledged ones, as far as a 64-bit hash of them can tell.
- When `next_write` returns none and a record is waiting, either both disks have an unconfirmed write,
  or the write in its way is under 500 ms old. That becomes 30 s if a switch would rewrite records and
  the log is past its share (rule 4). Calling `next_write` at the deadline is up to you.
- A record is only reissued from an overdue write, so going back to a quicker disk or leaving a worn one
  rewrites nothing (rules 7 and 12). Before 500 ms, a write is never overdue within 10 ms plus the extra
  time for its size.
- A log writes no record three times, and never rewrites one that it recovered. It reissues records only
  while it's within its share, or after that 30 s (rule 5). One reissue rewrites no more than the share.
  So the total stays within twice the share, and each stall of 30 s can add one share more.
- Apart from the opening, a worn disk gets only writes of records, and only while the other disk's write
  is overdue. If the worn disk is in use, new records go to the other as soon as that has been asked for
  the opening and is free, and all earlier writes' records are acknowledged. That starts an era, however
  much of the share is used (rule 12). Nothing limits how many records a worn disk gets, and beside a
  disk that's always overdue, it can be all of them.
- A log opens with no mark. Marking or clearing changes neither the records, nor what's acknowledged,
  nor the era.
- A log's first two writes are its opening, one for each disk, and it never asks for that again
  (rule 14). After those, a log whose records are all acknowledged asks for one probe at most, and then
  for nothing until a record is added.
- While a log runs, its era never goes back, and each switch starts the next.

The proofs cover any other options too, except that one reissue can rewrite 32 records even if the share
is less. They're about calls that return, and not about how long those take or how much memory they use.

### Only tested

- The checksum spots torn writes. tests/rules.tests checks the rules after each step, while writes land,
  outlive crashes, lose their start or their end, and get holes of zeros, ones or noise.
- The log learns a disk's usual delay, and judges what's overdue by it. A paste on healthy disks writes
  nothing twice (rule 15).
- The log moves only to a clearly quicker disk, keeps those moves to half the share, and spaces out its
  probes. It's back on a disk that was slow within five minutes (rules 7 and 8).
- A mark stays until you change it. While a worn disk is free, records wait for the other only until
  it's overdue, where the proof allows them 500 ms.
- Recovery refuses a damaged disk with the right failure, and a failure for two shows names both.
- A salvage gives every record that's shown to have been kept, and leaves no line out of `line_count()`.
  It tells a gap's counts where it can, and calls no more lines lost or doubtful than it must. It tells
  of a split, and what it gives of split disks is right (rule 10). tests/wrecks.tests checks these against
  what was typed, in random shows with random damage.
- A salvage of disks that recover gives the same records and lines (rule 11). It refuses two shows, and
  counts a write that contradicts itself as lost.
- Different records get different hashes in their receipts. Receipts and disks that earlier versions
  saved still work, and three long shows make exactly the writes that tests/digests.tests pins.
- The default options have the values above, writes keep to `batch_bytes`, and `deadline()`,
  `rewritten()` and `era()` report the numbers that the proofs are about.
- A scan of many torn writes stays quick, the log reuses its buffer without much copying, and a salvage
  of a million captions takes under ten seconds.
- The simulation's crashes lose, land, cut, hole and delay writes, and its disks keep to their profiles.

A few things are checked as the program runs, and panic if they're false: options and disk profiles are
in range, no count overflows, a salvage's line counts fit its gaps, and a transcript's texts start and
end between characters.

## How it works

Each disk has at most one write under way, and every write of records starts at the first that isn't
acknowledged. A write carries a checksum, its show's id and a stamp, which says which opening and era it
belongs to and how many records it reaches. It also names the stamp of the durable write that it follows.
Recovery takes the newest stamp on either disk and follows those links back. A stalled write that was
replaced is off that path, however late it lands.

A write also carries the number of lines before it, by which a salvage numbers the lines after a gap,
and the number of records that its log recovered, by which a salvage tells what a reopening kept.
[AGENTS.md](AGENTS.md) says where to find all this in the code.

## Speed

bench/main.stet logs five million records to disks that answer at once:

| Records in a write | To log each | To recover each |
|-|-|-|
| 1 | 90 to 170 ns | 130 to 230 ns |
| 1,000 | 30 to 60 ns | 25 to 40 ns |

It also simulates a day of 43,200 captions, in which one write in 200 stalls for three seconds. Without
switching, 242 captions wait over 100 ms. With it none does, and 0.6% are written twice.

test/million.stet salvages a million captions, with every other write damaged, in about half a second.
