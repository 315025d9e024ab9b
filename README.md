# captionlog

A log for live captions that switches between two disks when one hesitates. It learns each disk's
usual delay, reissues an overdue write on the other disk, goes back to a disk that's clearly quicker,
and stitches one transcript together after a crash. On the simulated disks, a stall of three seconds
delays a caption by about 10 ms.

Add it to a Stet program with `stet add PATH/TO/THIS/FOLDER local/captionlog`. To see it at work,
run `stet build demo/main.stet -o tmp/demo && tmp/demo`.

## On simulated disks

```stet
import local/captionlog/simulation { Simulation }

fn main() {
  var studio = Simulation.new(show: 7)
  greeting = studio.log.add("Here is the whether.")
  studio.commit()  // Simulated time runs until every record is acknowledged.

  if studio.log.active_disk() is some(disk) { studio.pause(disk, 5s) }
  studio.log.correct(greeting.line, "Here is the weather.")
  Console.print("Saved in {studio.commit()}, in era {studio.log.era()}")

  transcript = studio.crash()
  for line in transcript.lines() { Console.print(line) }
}
```

## On disks of your own

The log does no input or output, and never waits. It asks for writes, and you say when they're done.

```stet
import local/captionlog

fn main() {
  var disks = [List<u8>(), List<u8>()]
  var log = captionlog.open(disks[0], disks[1], show: 7).0  // The transcript so far is in .1.
  receipt = log.add("Good evening.")

  while log.next_write(Clock.monotonic()) is some(write) {
    // A real disk has to append and sync in the background, or its stall would stop this loop too.
    disks[Int(write.disk)].extend(write.bytes)
    log.confirm(write, Clock.monotonic())
  }

  Console.print("Acknowledged: {log.is_acknowledged(receipt)}")
  Console.print(captionlog.recover(disks[0], disks[1]).lines().join("\n"))
}
```

- Call `next_write` until it returns none: after `open`, `add`, `correct` and `confirm`, and when
  `log.deadline()` comes.
- A write may be torn, or land late, even after a restart. But it must be appended in one run of
  bytes, and never over others. If it fails, append all of it again, and confirm it once that works.
- Give `open` and `recover` all that's durable on both disks, and nothing that isn't, so sync a file
  before you read it. A disk that has lost its newest writes looks just like one that never got them.
- Use one log at a time on a pair of disks, and give each show an id of its own, which can be any u64.
  Disks of two shows fail with `:mixed_shows`, another show's fail with `:wrong_show`, and `confirm`
  ignores another show's write. The default is 0, which is also the id of disks from before ids.
- Some writes hold no records, and only time the spare disk. Make and confirm them like any other.
- A transcript has its show's id (`show`), each line as corrected (`line`, `lines`), and each caption
  and correction as it was typed (`record`).
- `open` takes `Options`, which [writer/options.stet](writer/options.stet) describes.

## Limits

- Logs that share an id can't be told apart. Their disks can recover as a mix, and confirming one's
  write to the other can acknowledge a caption that's on no disk.
- A show's very first write may land late, on disks that another has taken, so it's overlooked beside
  another show's writes. A spare that has had nothing else can therefore pass for any show's spare.
  [NOTES.md](NOTES.md) says what happens if both disks hold only such writes.
- Recovery fails if a write that a later one follows has gone bad. But if the newest write rots, that
  looks like a tear, and the transcript silently ends before it.

## How it works

Each disk has at most one write under way, and every write of records starts at the first that isn't
acknowledged. A write carries a checksum, its show's id, its own stamp (session, era and record count)
and the stamp of the durable write that it follows. Recovery takes the newest stamp on either disk and
follows those links back. A stalled write that was replaced is off that path, however late it lands.

While the active disk usually takes over 10 ms, the log times the other with an empty write, a probe,
at most every five seconds. If that disk takes under half as long and saves over 10 ms, new records go
there, unless more than half the share of rewrites is used.

## What's proved

[proved.stet](proved.stet) puts the real log on two disks of bytes. Captions, corrections, writes,
probes, confirmations and crashes come in any order, and any bytes may be appended at any time. While
the disks look empty, another show may take them over. At each crash:

- The show reopens, unless the disks hold only an older show's very first write, in which case
  nothing was ever acknowledged.
- Its transcript begins with every record that was ever acknowledged, once each, in order, and with
  the text that was typed, however often the log changed disks ([rules](NOTES.md) 1 and 3).
- If the crashed log had had a write confirmed, the transcript is the first so many of that log's
  records. No late write changes one or adds one (rule 2).
- No record is in the transcript more often than it was typed (rules 1 and 6).

That proof assumes that the disks only append and lose nothing, that a write is confirmed only when
it's whole on its disk, and that no log reaches 2^55 eras. It also assumes that whatever passes for a
write on a disk is one that a log on them asked for, and overlaps no other. That rests on a 32-bit
checksum, which stops accidents, but not text that was chosen to defeat it.

These are proved of the parts, without those assumptions:

- A write's bytes hold exactly the records that its stamps name, and they read back the same.
- Typed text can be neither the first nor the last byte of a header, however its write is torn.
- A transcript has a line for each caption, in order, and a line's last correction wins.
- A write's records are acknowledged as soon as it's confirmed to the log that made it.
- Each write carries its log's id, and confirming it to a log of another id acknowledges nothing and
  frees no disk. Disks recover only if all their records are of the id that the transcript tells, and
  open only if that's the id that was given (rule 9).
- A receipt from any opening of the log is acknowledged exactly when its record and all before it
  are among the acknowledged ones, as far as a 64-bit hash of them can tell.
- When `next_write` returns none and a record is waiting, either both disks are busy, or the write in
  its way is under 500 ms old. That becomes 30 s if a switch would rewrite records and the log is over
  its share (rule 4). A disk is busy from the call that returns its write to the one that confirms
  it. Calling `next_write` at the deadline is up to you.
- A log writes no record three times, and never rewrites one that it recovered. It reissues records
  only while those written twice number at most 32 plus 10% of those added since it was opened, or
  after that 30 s (rule 5). One reissue rewrites no more records than that share. So the total
  stays within twice the share, except that each stall of 30 s can add as much again.
- Going back to a quicker disk rewrites nothing. A record is only reissued from a write that has been
  under way for at least 10 ms (rule 7).
- An open log whose records are all acknowledged asks for no write.
- Probes apart, stamps never go back within a session. Each switch starts the next era.

The figures are the default options, and the proofs cover any others too, except that one reissue can
rewrite 32 records even if the share is less. They're about calls that return, and not about time or
memory.

## What's only tested

- That the checksum spots torn writes. tests/rules.tests checks the rules after each step, as
  writes land, outlive crashes, lose their start or their end, and get holes of zeros, ones or noise.
- That different records get different hashes in their receipts, and that receipts and disks that an
  earlier version saved still work.
- Which disk counts as clearly quicker, that moves keep to half the share, how often probes go out,
  and that the log is back on a disk within five minutes (rules 7 and 8).
- The values of the default options, that writes keep to `batch_bytes`, and that `deadline()`,
  `rewritten()` and `era()` report the numbers that the proofs are about.
- That a scan of many torn writes stays quick, and that the log reuses its buffer without much copying.
- That recovery refuses a damaged disk with the right failure, and that a failure names both shows.
- How well a disk's delay is learned.
- The simulation, including that its crashes lose, land, cut, hole and delay writes.

Checked at run time, with a panic: that options and disk profiles are in range, that no count
overflows, and that a transcript's texts start and end between characters.

## Speed

From bench/main.stet, with five million records and disks that answer at once:

| Records in a write | To log each | To recover each |
|-|-|-|
| 1 | 120 to 170 ns | 100 to 140 ns |
| 1,000 | 40 to 60 ns | 30 to 40 ns |

It also simulates a day of 43,200 captions, in which one write in 200 stalls for three seconds.
Without switching, 242 captions wait over 100 ms. With it none does, and 0.6% are written twice.
