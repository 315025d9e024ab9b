# captionlog

A log for live captions that switches between two disks when one hesitates. It learns each disk's
usual delay, reissues an overdue write on the other disk, and stitches one transcript together after
a crash. On the simulated disks, a stall of three seconds delays a caption by about 10 ms.

Add it to a Stet program with `stet add PATH/TO/THIS/FOLDER local/captionlog`. To see it at work,
run `stet build demo/main.stet -o tmp/demo && tmp/demo`.

## On simulated disks

```stet
import local/captionlog/simulation { Simulation }

fn main() {
  var studio = Simulation.new()
  greeting = studio.log.add("Here is the whether.")
  studio.commit()  // Simulated time runs until every record is acknowledged.

  if studio.log.active_disk() is some(disk) { studio.pause(disk, 5s) }
  studio.log.correct(greeting.line, "Here is the weather.")
  Console.print("Saved in {studio.commit()}, in era {studio.log.era()}")

  transcript = studio.crash()
  for line in transcript.lines() { Console.print(line) }
}
```

## On disks of your own

The log does no input or output, and never waits. It asks for writes, and you say when they're done.

```stet
import local/captionlog

fn main() {
  var disks = [List<u8>(), List<u8>()]
  var log = captionlog.open(disks[0], disks[1]).0  // The transcript so far is in .1.
  receipt = log.add("Good evening.")

  while log.next_write(Clock.monotonic()) is some(write) {
    // A real disk has to append and sync in the background, or its stall would stop this loop too.
    disks[Int(write.disk)].extend(write.bytes)
    log.confirm(write, Clock.monotonic())
  }

  Console.print("Acknowledged: {log.is_acknowledged(receipt)}")
  Console.print(captionlog.recover(disks[0], disks[1]).lines().join("\n"))
}
```

- Call `next_write` until it returns none: after `open`, `add`, `correct` and `confirm`, and when
  `log.deadline()` comes.
- A write may be torn, or land late, even after a restart. But it must be appended in one run of
  bytes, and never over others. If it fails, append all of it again, and confirm it once that works.
- Give `open` and `recover` all that's durable on both disks, and use one log at a time. A disk that
  has lost its newest writes looks just like one that never got them.
- A transcript has each line as corrected (`line`, `lines`), and each caption and correction as it was
  typed (`record`).
- `open` takes `Options`, which [writer/options.stet](writer/options.stet) describes.

## How it works

Each disk has at most one write under way, and every write starts at the first record that isn't
acknowledged. A write carries a checksum, its own stamp (session, era and record count) and the stamp
of the durable write that it follows. Recovery takes the newest stamp on either disk and follows those
links back. A stalled write that was replaced is off that path, however late it lands.

## What's proved

These are about the numbers of records and the stamps of writes.

- A record is acknowledged only if it and every earlier one was recovered, or is in a confirmed write.
- Of the whole writes that were found, recovery picks an unbroken line from the start to the newest.
  It always finds one, unless a write that another follows is missing.
- Stamps never go back within a session, and each switch starts the next era. A new session's stamp is
  above those of the sessions that it recovered, and above the opening of any that recovered less.
- Once the log is open and `next_write` has been called, no record waits while the active disk is
  free. If only the other disk is free, the log switches at most 500 ms into the stalled write, or
  30 s if it's over its share.
- The log reissues records only while those written twice number at most 32 plus 10% of those added
  since it was opened, or after that 30 s. The last reissue can take it past the share by one write.

The figures are the default options, and the proofs cover any others too.

## What's only tested

- That the right text gets into each write and comes back from its bytes, that torn writes are
  skipped, and that corrections apply in order. Spotting a torn write rests on a 32-bit checksum.
- That the parts together keep the [rules](NOTES.md): every acknowledged caption is recovered once and
  in order, no late write overrides a newer record, and no record is written three times.
  tests/rules.tests checks them after each step, as writes land, tear and outlive crashes in any order.
- How well a disk's delay is learned, and the simulation itself.

That the waiting records and their count agree is checked on every call of `next_write`.

## Speed

From bench/main.stet, with five million records and disks that answer at once:

| Records in a write | To log each | To recover each |
|-|-|-|
| 1 | 70 to 150 ns | 45 to 150 ns |
| 1,000 | 11 ns | 16 ns |

It also simulates a day of 43,200 captions, in which one write in 200 stalls for three seconds.
Without switching, 242 captions wait over 100 ms. With it none does, and 0.6% are written twice.
