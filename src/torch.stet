// The simulated torch. It cuts the segment at the front of the buffer, and prints each one that it
// finishes, so the table's output is the record of what's in the metal.
import tasks
import /share/geometry { Segment }
import /share/protocol { Delivery }
import ./state { changed }

// In millimeters a second.
pub type Speed = Int where it >= 1

// Runs until it's canceled.
pub fn run(speed: Speed) {
  while changed.wait_for_item(() => state.read(now => now.machine.under_torch())) is :ok(cut) {
    if not travel(cut, time_to_cut(cut.segment, speed)) { continue }
    if state.change(now => now.finish_cut(cut)) {
      Console.print("cut {cut.number}: {cut.segment.describe()}")
    }
  }
}

// Moves along the segment for that long. Returns false if the torch was stopped first.
fn travel(cut: Delivery, time: Duration) -> Bool {
  was_stopped = changed.wait_until(time, () => state.read(now => now.machine.epoch != cut.epoch))
  not was_stopped and not tasks.is_canceled()
}

fn time_to_cut(segment: Segment, speed: Speed) -> Duration {
  1us * (segment.microns() * 1000 / speed)
}
