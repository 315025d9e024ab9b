// Captions a short forecast while one disk stalls, then the other, and then the power fails.
import captionlog { DiskId, Transcript }
import ../simulation { Simulation }

fn report(studio: Simulation, event: Str) {
  Console.print("{studio.elapsed.float_seconds().to_fixed(1).pad_start(5)}s  {event}")
}

// Waits for the acknowledgment, and then for the speaker's next line.
fn save(edit studio: Simulation, shown: Str) {
  wait = (studio.commit().float_seconds() * 1000.0).to_fixed(1).pad_start(4)
  disk = active_disk(studio).name
  report(studio, "{shown.pad_end(42)} saved in {wait} ms, disk {disk}, era {studio.log.era()}")
  studio.run_for(2s)
}

fn caption(edit studio: Simulation, text: Str) {
  receipt = studio.log.add(text)
  save(edit studio, "{receipt.line}: {text}")
}

fn correct(edit studio: Simulation, line: Int, text: Str) {
  studio.log.correct(line, text)
  save(edit studio, "{line} is now: {text}")
}

fn stall(edit studio: Simulation, length: Duration) {
  disk = active_disk(studio)
  studio.pause(disk, length)
  report(studio, "-- disk {disk.name} stalls for {length}")
}

fn active_disk(studio: Simulation) -> DiskId {
  studio.log.active_disk() else panic("a caption has been saved")
}

fn print_transcript(transcript: Transcript) {
  corrections = transcript.record_count() - transcript.line_count()
  Console.print("\nRecovered {transcript.line_count()} lines, with {corrections} corrections:")
  for line in transcript.lines() { Console.print("  {line}") }
}

fn main() {
  var studio = Simulation.new()
  caption(edit studio, "Good evening.")
  caption(edit studio, "Here is the whether.")

  // The first correction is stuck on its disk until after the second has been saved.
  stall(edit studio, 5s)
  correct(edit studio, 1, "Here is the wether.")
  correct(edit studio, 1, "Here is the weather.")
  caption(edit studio, "Rain will clear by midnight.")

  stall(edit studio, 8s)
  caption(edit studio, "Tomorrow starts cold,")
  caption(edit studio, "with sunshine by noon.")

  written_twice = "{studio.log.rewritten()} of {studio.log.record_count()} records"
  report(studio, "-- the power fails, after {written_twice} went to both disks")
  print_transcript(studio.crash())
}
