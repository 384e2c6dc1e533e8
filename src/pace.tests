// These tests run the real sender and the real table over a slow link, or on a slow disk.
import server/scenarios { HostProcess, becomes_true, checkpoint, host, set_disk_fault, wait }
import ./relay { Quality, with_relay }
import ./scene { from_to, numbers_cut, printed, run, saving, start_sender, with_new_shop }

with scenarios

// Starts a job that goes back and forth, with a cut of each of those lengths in millimeters.
fn send_cuts(lengths: [Int]) -> HostProcess {
  var text = "move 0 0\n", x = 0
  for length in lengths {
    x += if x > 0 { -length } else { length }
    text.add("cut {x} 0\n")
  }

  host("desk").write_file("job.cut", text)
  start_sender("send job.cut --new-sheet --retry-for 1s", via: relay.address)
}

// What a sender prints on one connection, up to that cut.
fn output_until(last_cut: Int, total: Int) -> Text {
  cuts = from_to(1, last_cut).map(number => "cut {number} of {total}\n").join("")
  "idle; blank sheet\nstarting at segment 1 of {total}\n{cuts}"
}

fn expect_one_connection(job: HostProcess, total: Int) {
  exit_code = job.wait_for_exit(10m)
  expect job.stderr() == "" and exit_code == 0
  expect job.stdout() == "{output_until(total, total)}done: {total} of {total} cut\n"
}

fn with_slow_link(scene: fn()) {
  with_new_shop(["--buffer", "256"], () => with_relay(Quality { rate: 960 }, scene))
}

test "long cuts get finished, though a full buffer's acknowledgments take seven seconds to arrive" {
  with_slow_link(() => {
    since = checkpoint()
    job = send_cuts(List.filled(300, 500))
    wait(35s)
    expect numbers_cut(since) == [1, 2, 3]
    expect job.stderr() == "" and job.stdout() == output_until(3, 300)
  })
}

test "every cut is printed, though the reports fall far behind the torch" {
  with_slow_link(() => expect_one_connection(send_cuts(List.filled(1000, 1)), 1000))
}

test "a sender that's behind with the reports, and then silent for five seconds, stops the torch" {
  with_slow_link(() => {
    _ = send_cuts(List.filled(300, 500))
    wait(6s)
    host("desk").pause(1m)
    wait(3.5s)
    expect run("status", on: "bench") == printed("cutting; 0 of 300 cut, 256 in the buffer")
    wait(1.6s)
    expect run("status", on: "bench").stdout.starts_with("idle; ")
  })
}

type Shortfall = Int where 0 <= it <= 255  // It's drawn small, so buffers tend to be large.
type Length = Int where 0 <= it <= 60
type Lengths = List<Length> where 1 <= it.size <= 3

// The job repeats those lengths, and is longer than any buffer.
fn repeated(lengths: Lengths) -> List<Int> { List.filled_by(270, i => lengths[i % lengths.size]) }

type Rate = Int where 240 <= it <= 2000

test "at any buffer and any pace of link or torch, a job keeps its one connection" (
  shortfall: Shortfall,
  rate: Rate,
  lengths: Lengths,
) {
  with_new_shop(["--buffer", "{256 - shortfall}", "--speed", "200"], () => {
    with_relay(Quality { rate }, () => expect_one_connection(send_cuts(repeated(lengths)), 270))
  })
}

// ## A slow disk

fn with_slow_disk(save_time: Duration, scene: fn()) {
  with_new_shop(saving + ["--buffer", "256"], () => {
    set_disk_fault(:slow(save_time / 2))  // A save takes two syncs.
    with_relay(Quality {}, scene)
  })
}

test "every cut is printed, though a full buffer's saves take seven seconds" {
  with_slow_disk(30ms, () => expect_one_connection(send_cuts(List.filled(1000, 0)), 1000))
}

test "segments that a sender sent before it went silent don't keep the torch going" {
  with_slow_disk(30ms, () => {
    _ = send_cuts(List.filled(1000, 0))
    wait(1s)
    host("desk").pause(1m)
    wait(5.2s)
    expect run("status", on: "bench").stdout.starts_with("idle; ")
  })
}

type SaveTime = Int where 30 <= it <= 500  // In milliseconds.

// Most of the cuts have no length, so the torch is nearly always waiting for the disk.
test "at any buffer and any pace of disk or link, a job keeps its one connection" (
  save_time: SaveTime,
  shortfall: Shortfall,
  rate: Rate?,
  lengths: Lengths,
) {
  with_new_shop(saving + ["--buffer", "{256 - shortfall}"], () => {
    set_disk_fault(:slow(500us * save_time))
    job = lengths + List.filled(270, 0) + lengths
    with_relay(Quality { rate }, () => expect_one_connection(send_cuts(job), job.size))
  })
}

type Tenths = Int where 0 <= it <= 80

// What's already on its way may take a few turns to be read, and so may the hang-up.
test "whenever a sender goes silent, the torch stops within five seconds and a few saves" (
  save_time: SaveTime,
  tenths: Tenths,
  lengths: Lengths,
) {
  with_slow_disk(1ms * save_time, () => {
    job = send_cuts(lengths + List.filled(500, 0) + [5000])
    expect becomes_true(5s, () => job.stdout().contains("starting"))
    wait(100ms * tenths)
    host("desk").pause(1m)
    wait(5s + 10ms * save_time)
    expect run("status", on: "bench").stdout.starts_with("idle; ")
  })
}
