// The simulated torch. It cuts the segment at the front of the buffer, and prints each one that it
// finishes, so the table's output is the record of what's in the metal.
import tasks
import /share/geometry { Segment }
import /share/protocol { Count, Delivery }
import ./state { State }
import ./store { changed }

// In millimeters a second.
pub type Speed = Int where it >= 1

pub type SegmentNumber = Int where 1 <= it <= protocol.max_number

// The faults that are still to come. Each names a segment, and happens once.
pub data Faults { flameouts: List<SegmentNumber>, drops: List<SegmentNumber> }

// Runs until it's canceled.
pub fn run(speed: Speed, take faults: Faults) {
  // A segment only counts as cut once the torch has had the time to get to its end.
  claim before State.finish_cut(_, cut) {
    last travel(moved, time) returned true
      and moved == cut
      and time == time_to_cut(cut.segment, speed)
  }

  // Only a cut that has just counted goes on the record.
  claim before print_cut(cut) {
    last State.finish_cut(_, counted) returned true and counted == cut
  }

  claim never uses State.new  // A fresh state would forget the cuts, and end a flameout.

  while changed.wait_for_item(() => store.read(now => now.machine.under_torch())) is :ok(cut) {
    time = time_to_cut(cut.segment, speed)
    if faults.flameouts.any(at => at == cut.number) {
      if not travel(cut, time / 2) { continue }
      _ = use_up(edit faults.flameouts, cut.number)
      store.change(now => now.flame_out())
      Console.print("flameout during {cut.number}")
    } else if travel(cut, time) and finish(cut, faults.drops.any(at => at == cut.number)) {
      print_cut(cut)
      if use_up(edit faults.drops, cut.number) {
        Console.print("connection dropped after {cut.number}")
      }
    }
  }
}

// Returns false if the cut was interrupted. A drop is part of the same change, so that the sender
// can't hear of the cut first.
fn finish(cut: Delivery, drops_sender: Bool) -> Bool {
  store.change(now => {
    if not now.finish_cut(cut) { return false }
    if drops_sender { now.drop_sender() }
    true
  })
}

fn print_cut(cut: Delivery) { Console.print("cut {cut.number}: {cut.segment.describe()}") }

// Returns false if no such fault was planned for that segment.
fn use_up(edit planned: List<SegmentNumber>, number: Count) -> Bool {
  _ = planned.remove(planned.find_where(at => at == number) else return false)
  true
}

// Moves along the segment for that long. Returns false if the torch was stopped first.
fn travel(cut: Delivery, time: Duration) -> Bool {
  was_stopped = changed.wait_until(time, () => store.read(now => now.machine.epoch != cut.epoch))
  not was_stopped and not tasks.is_canceled()
}

fn time_to_cut(segment: Segment, speed: Speed) -> Duration {
  1us * (segment.microns() * 1000 / speed)
}
