// Types at a steady pace into a Simulation, for the tests that use one.
import ../simulation { Simulation }

// Adds "line 0", "line 1" and so on, and returns how long each one waited to be acknowledged. Each
// comes `pace` after the last, or as soon as that one is acknowledged if it's later.
pub fn type_lines(
  edit studio: Simulation,
  count: Size,
  pace: Duration = 2s,
) -> ignorable List<Duration> {
  List.filled_by(count, _ => {
    studio.log.add("line {studio.log.line_count}")
    wait = studio.commit()
    studio.run_for(max(pace - wait, 0s))
    wait
  })
}
