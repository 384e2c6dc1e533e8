// These tests run the real table and the real sender together, on simulated machines.
import tasks
import server/scenarios { Checkpoint, CommandResult, HostProcess, checkpoint, heal_network, host }
import server/scenarios { kill, main_host, partition, wait }
import ./scene { cuts_since, each_cut_once, expect_unknown_sheet, failed, fast, printed, restart }
import ./scene { run, start_sender, start_table, steps, unknown_sheet, with_new_shop, with_shop }
import ./tunnel { start_stalled }

with scenarios

test "each of the operator's commands shows how the table stands" {
  with_shop(() => {
    expect run("status") == printed("idle; blank sheet")
    expect run("resume") == failed("there's no flameout to resume from")
    expect run("flameout") == printed("flamed out; blank sheet")
    expect run("new-sheet") == printed("flamed out; blank sheet")
    expect run("resume") == printed("idle; blank sheet")

    kill()
    expect run("status") == failed("can't reach the table")
  })
}

test "a job is cut once, and again only on a new sheet" {
  with_shop(() => {
    since = checkpoint()
    expect run("send steps.cut").stdout.ends_with("cut 5 of 5\ndone: 5 of 5 cut\n")
    expect run("send steps.cut")
      == printed("this sheet has no segments left to cut\ndone: 5 of 5 cut")
    expect cuts_since(since) == each_cut_once

    expect run("new-sheet") == printed("idle; blank sheet")
    expect run("send steps.cut").exit_code == 0
    expect cuts_since(since) == each_cut_once + each_cut_once
  })
}

test "after a flameout, the sender waits for the operator and picks up after the last cut" {
  with_shop(["--flameout-at", "3"], () => {
    since = checkpoint()
    job = start_sender("send steps.cut")
    wait(1m)
    expect run("status") == printed("flamed out; 2 of 5 cut, 0 in the buffer")
    expect run("resume").exit_code == 0
    expect job.wait_for_exit(10s) == 0
    expect cuts_since(since) == each_cut_once
    expect job.stdout().lines() == [
      "starting at segment 1 of 5",
      "cut 1 of 5",
      "cut 2 of 5",
      "flameout with 2 of 5 cut; waiting for `resume`",
      "starting at segment 3 of 5",
      "cut 3 of 5",
      "cut 4 of 5",
      "cut 5 of 5",
      "done: 5 of 5 cut",
    ]
  })
}

test "a sender that's started again picks up its own job, but not an edited one" {
  with_shop(() => {
    since = checkpoint()
    job = start_sender("send steps.cut")
    wait(2.5s)
    job.signal(:kill)

    host("desk").write_file("edited.cut", steps.replace("190", "191"))
    expect run("send edited.cut") == failed("the sheet on the table belongs to another job")
    expect run("send steps.cut").stdout.starts_with("starting at segment 3 of 5\n")
    expect cuts_since(since) == each_cut_once
  })
}

test "nothing is cut from a file with a mistake in it" {
  with_shop(() => {
    host("desk").write_file("bad.cut", "{steps}cut 5\n")
    expect run("send bad.cut") == CommandResult {
      exit_code: 2,
      stderr: "sender: bad.cut: line 8: expected `move X Y` or `cut X Y`\n",
    }

    expect run("send missing.cut").exit_code == 2
    expect run("status") == printed("idle; blank sheet")
  })
}

test "a job file that's cut short in its last line is taken for a whole one, and another job" {
  with_new_shop(fast, () => {
    since = checkpoint()
    host("desk").write_file("short.cut", "move 0 0\ncut 30 4")
    expect run("send short.cut --new-sheet").exit_code == 0
    expect run("send line.cut") == failed("the sheet on the table belongs to another job")
    expect cuts_since(since) == ["cut 1: 0,0 -> 30,4"]
  })
}

test "a table doesn't start with a bad option, or on a port that's in use" {
  with_new_shop(() => {
    for size in [0, 257] {
      result = main_host().run_command("--listen 0.0.0.0:8091 --buffer {size}")
      expect result.exit_code == 2 and result.stdout == ""
      expect result.stderr.lines().first() == "error: --buffer must be 1 to 256"
    }

    for option in ["--speed", "--flameout-at", "--drop-at"] {
      result = main_host().run_command("--listen 0.0.0.0:8091 {option} 0")
      expect result.exit_code == 2 and result.stdout == ""
      expect result.stderr.starts_with("error: {option} ")
    }

    second = main_host().run_command("--listen 0.0.0.0:8090")
    expect second.exit_code == 1 and second.stdout == ""
    expect run("status") == printed("idle; sheet unknown")
  })
}

test "a flameout and a drop in a job's only segment each happen once, and one `resume` is enough" {
  with_new_shop(fast + ["--flameout-at", "1", "--drop-at", "1"], () => {
    since = checkpoint()
    job = start_sender("send line.cut --new-sheet")
    wait(1s)
    expect run("flameout") == printed("flamed out; 0 of 1 cut, 0 in the buffer")
    expect since.output(on: main_host()) == "flameout during 1\n"
    expect run("resume").exit_code == 0
    expect job.wait_for_exit(10s) == 0
    expect since.output(on: main_host()).lines()
      == ["flameout during 1", "cut 1: 0,0 -> 30,40", "connection dropped after 1"]
    expect job.stderr() == "lost the connection to the table; trying again\n"
    expect job.stdout().lines() == [
      "idle; blank sheet",
      "starting at segment 1 of 1",
      "flameout with 0 of 1 cut; waiting for `resume`",
      "starting at segment 1 of 1",
      "this sheet has no segments left to cut",
      "done: 1 of 1 cut",
    ]
  })
}

test "a cut whose report is lost with the connection isn't repeated, even the last" {
  with_shop(["--drop-at", "{each(1..=5)}"], () => {
    since = checkpoint()
    result = run("send steps.cut")
    expect result.exit_code == 0
    expect result.stderr == "lost the connection to the table; trying again\n"
    expect cuts_since(since) == each_cut_once
  })
}

test "a flameout during a network outage still waits for the operator" {
  with_shop(["--flameout-at", "2"], () => {
    since = checkpoint()
    job = start_sender("send steps.cut")
    wait(500ms)
    partition([host("desk")])
    wait(20s)
    heal_network()
    wait(20s)
    expect job.stdout().ends_with("flameout with 1 of 5 cut; waiting for `resume`\n")
    expect cuts_since(since) == each_cut_once[..1]

    expect run("resume").exit_code == 0
    expect job.wait_for_exit(10s) == 0
    expect cuts_since(since) == each_cut_once
  })
}

test "a `resume` that was lost can't turn up later and end another flameout" {
  with_shop(["--flameout-at", "1", "--flameout-at", "3"], () => {
    _ = start_sender("send steps.cut")
    wait(1s)

    stalled = start_stalled("resume", limit: 0)
    expect stalled.sender.wait_for_exit(10s) == 1
    expect run("status") == printed("flamed out; 0 of 5 cut, 0 in the buffer")
    expect run("resume").exit_code == 0
    wait(10s)

    _ = stalled.deliver()
    expect run("status") == printed("flamed out; 2 of 5 cut, 0 in the buffer")
  })
}

type StallPoint = Int where 0 <= it <= 90

test "wherever a command is held up, `status` soon has the last word on it" (limit: StallPoint) {
  command = each("flameout", "resume", "new-sheet", "scrap")
  with_shop(() => {
    _ = run("send steps.cut")
    wait(1s)  // The table sees that connection close a moment after the sender exits.
    if command == "resume" { _ = run("flameout") }
    before = run("status")

    stalled = start_stalled(command, limit)
    expect stalled.sender.wait_for_exit(10s) == if stalled.held.is_empty() { 0 } else { 1 }
    wait(10s)
    settled = run("status")
    expect (settled != before) == stalled.held.is_empty()

    _ = stalled.deliver()
    expect run("status") == settled
  })
}

test "a sender stops if the table comes back with another sheet" {
  with_shop(() => {
    job = start_sender("send steps.cut")
    wait(2.5s)
    restart(:killed)
    expect job.wait_for_exit(10s) == 1
    expect job.stderr()
      .ends_with("sender: the sheet has been changed, or the table has restarted\n")
    expect run("status") == printed("idle; sheet unknown")
  })
}

test "a job that's sent again after a restart doesn't cut the same metal again" {
  with_shop(() => {
    _ = start_sender("send steps.cut")
    wait(2.5s)
    since = checkpoint()
    restart(:killed)

    again = run("send steps.cut")
    expect cuts_since(since) == []
    expect again == failed(unknown_sheet)
  })
}

test "a sender stops if its sheet was scrapped while it was cut off" {
  with_shop(() => {
    job = start_sender("send steps.cut")
    wait(1.5s)
    partition([host("desk")])
    wait(10s)
    expect run("new-sheet", on: "bench") == failed("the job on this sheet isn't finished")
    expect run("scrap", on: "bench") == printed("idle; blank sheet")

    since = checkpoint()
    heal_network()
    expect job.wait_for_exit(20s) == 1
    expect job.stderr()
      .ends_with("sender: the sheet has been changed, or the table has restarted\n")
    expect cuts_since(since).is_empty()
  })
}

test "a sender that's waiting its turn doesn't start the job again when the sheet goes" {
  with_shop(["--flameout-at", "3"], () => {
    first = start_sender("send steps.cut")
    wait(500ms)
    second = start_sender("send steps.cut")
    wait(3s)
    expect second.stderr() == "a sender is using the table; trying again\n"

    since = checkpoint()
    first.signal(:kill)
    match each("restart", "scrap") {
      "restart" => restart(:killed)
      command => expect run(command) == printed("flamed out; blank sheet")
    }

    _ = run("resume")
    wait(10s)
    expect cuts_since(since).is_empty()
    expect second.exit_code() == 1
    expect second.stderr()
      .ends_with("sender: the sheet has been changed, or the table has restarted\n")
  })
}

test "another job is refused at once, and doesn't disturb the one that's being cut" {
  with_shop(() => {
    since = checkpoint()
    job = start_sender("send steps.cut")
    wait(1.5s)
    host("desk").write_file("other.cut", "move 0 0\ncut 1 1\n")
    expect run("send other.cut") == failed("the sheet on the table belongs to another job")
    expect run("status") == printed("cutting; 1 of 5 cut, 3 in the buffer")
    expect job.wait_for_exit(10s) == 0 and job.stderr() == ""
    expect cuts_since(since) == each_cut_once
  })
}

test "a planned fault happens once in a run of the table, and not on each sheet" {
  with_shop(["--flameout-at", "2", "--drop-at", "4"], () => {
    job = start_sender("send steps.cut")
    wait(3s)
    _ = run("resume")
    expect job.wait_for_exit(10s) == 0
    _ = run("new-sheet")

    since = checkpoint()
    again = run("send steps.cut")
    expect again.exit_code == 0 and again.stderr == ""
    expect cuts_since(since) == each_cut_once and not since.output().contains("flameout")
  })
}

test "a sender gives up on a table that stays away" {
  with_shop(() => {
    kill()
    since = checkpoint()
    expect run("send steps.cut --retry-for 10s") == CommandResult {
      exit_code: 1,
      stderr: "can't reach the table; trying again\nsender: can't reach the table\n",
    }

    expect 10_000 <= checkpoint().at - since.at <= 12_000
  })
}

test "two senders of one job at once cut it once between them" {
  with_shop(["--drop-at", "2"], () => {
    since = checkpoint()
    results = simulate(only: [], () => tasks.map_index(2, _ => run("send steps.cut")))
    expect results.all(result => result.exit_code == 0)
    expect cuts_since(since) == each_cut_once
  })
}

test "whatever fails, no segment is skipped or cut twice in one sheet" {
  with_shop(["--drop-at", "1"], () => {
    since = checkpoint()
    simulate(() => {
      _ = start_sender("send steps.cut")
      wait(2.5s)
      _ = run("flameout")
      _ = run("resume")
      wait(4s)
    })

    _ = run("resume")  // The first one may have been lost.
    var this_metal = since
    if since.output().contains("listening on") {
      // The table was killed, so the job needs a new sheet.
      expect run("send steps.cut") == failed(unknown_sheet)
      cuts = cuts_since(since)
      expect cuts == each_cut_once.first_items(cuts.size)
      this_metal = checkpoint()
      expect run("new-sheet") == printed("idle; blank sheet")
    }

    expect run("send steps.cut").exit_code == 0
    expect cuts_since(this_metal) == each_cut_once
  })
}

type Mishap = flameout | resume | outage | kill_sender | second_sender
type Tenths = Int where 0 <= it <= 15
type Mishaps = List<(Tenths, Mishap)> where it.size <= 6

test "whatever the order of mishaps, a flameout holds and a finished job has all of its cuts" (
  mishaps: Mishaps,
) {
  with_shop(["--drop-at", "3"], () => {
    since = checkpoint()
    var jobs: List<HostProcess> = [start_sender("send steps.cut")], cuts_at_flameout: Int? = none
    for (tenths, mishap) in mishaps {
      wait(100ms * tenths)
      if cuts_at_flameout is some(count) { expect cuts_since(since).size == count }
      if jobs.any(job => job.stdout().contains("done")) {
        expect cuts_since(since) == each_cut_once
      }

      match mishap {
        :flameout => {
          expect run("flameout").exit_code == 0
          cuts_at_flameout = cuts_since(since).size
        }
        :resume => expect run("resume").exit_code
          == if cuts_at_flameout.take() is none { 1 } else { 0 }
        :outage => {
          partition([host("desk")])
          wait(500ms * tenths)
          heal_network()
        }
        :kill_sender => {
          for job in jobs { job.signal(:kill) }
          jobs = [start_sender("send steps.cut")]
        }
        :second_sender => jobs.push(start_sender("send steps.cut"))
      }
    }

    wait(2s)
    if cuts_at_flameout is some(count) {
      expect cuts_since(since).size == count
      expect run("resume").exit_code == 0
    }

    for job in jobs { expect job.wait_for_exit(30s) == 0 }
    expect cuts_since(since) == each_cut_once
  })
}

// ## A table that has just started

test "a table that has just started takes no job" {
  with_new_shop(fast, () => {
    expect run("status") == printed("idle; sheet unknown")
    expect_unknown_sheet()
    expect run("status") == printed("idle; sheet unknown")
  })
}

test "without `--state`, there's no sheet to confirm after a restart" {
  with_new_shop(fast, () => {
    _ = run("new-sheet")
    restart(:killed)
    expect run("same-sheet") == failed("there's no saved sheet to confirm")
    expect_unknown_sheet()
  })
}

test "either command for a blank sheet lets the job be cut" {
  with_new_shop(fast, () => {
    since = checkpoint()
    expect run(each("new-sheet", "scrap")) == printed("idle; blank sheet")
    result = run("send bracket.cut")
    expect result.exit_code == 0 and result.stdout.ends_with("\ndone: 15 of 15 cut\n")
    expect cuts_since(since).map(line => Text(line.cut(':').0))
      == List.filled_by(15, i => "cut {i + 1}")
  })
}

test "a sender that was waiting for the table to start doesn't wait for a blank sheet" {
  with_new_shop(fast, () => {
    kill()
    since = checkpoint()
    job = start_sender("send bracket.cut")
    wait(1s)
    start_table()
    expect job.wait_for_exit(2s) == 1
    expect job.stderr() == "can't reach the table; trying again\nsender: {unknown_sheet}\n"

    expect run("new-sheet") == printed("idle; blank sheet")
    wait(3s)
    expect run("status") == printed("idle; blank sheet")
    expect cuts_since(since) == []
  })
}

test "`flameout` and `resume` leave the sheet unknown" {
  with_new_shop(fast, () => {
    expect run("flameout") == printed("flamed out; sheet unknown")
    expect_unknown_sheet()
    expect run("resume") == printed("idle; sheet unknown")
    expect_unknown_sheet()
    expect run("flameout") == printed("flamed out; sheet unknown")
    expect run("new-sheet") == printed("flamed out; blank sheet")
  })
}

type Step = send | kill_senders | restart | send_while_down | flameout | resume | new_sheet | scrap
type Steps = List<(Tenths, Step)> where it.size <= 8

// The metal changes only when the operator says so, and not when the table starts.
test "however often the table starts, it cuts only metal that was called blank, and only once" (
  steps_taken: Steps,
) {
  with_new_shop(() => {
    var jobs = List<HostProcess>(), this_metal = checkpoint()
    var unknown_since: Checkpoint? = checkpoint()
    for (tenths, step) in steps_taken {
      match step {
        :send => jobs.push(start_sender("send steps.cut"))
        :kill_senders => for job in jobs { job.signal(:kill) }
        :restart | :send_while_down => {
          kill()
          unknown_since = checkpoint()
          if step is :send_while_down { jobs.push(start_sender("send steps.cut")) }
          wait(100ms * tenths)
          start_table()
        }
        :flameout | :resume => _ = run(step.name)
        :new_sheet | :scrap => if run(step.name.replace("_", "-")).exit_code == 0 {
          (this_metal, unknown_since) = (checkpoint(), none)
        }
      }

      wait(1s + 200ms * tenths)
      cuts = cuts_since(this_metal)
      expect cuts == each_cut_once.first_items(cuts.size)
      if unknown_since is some(since) { expect cuts_since(since) == [] }
    }

    // None of that stops the next sheet from being cut.
    for job in jobs { job.signal(:kill) }
    wait(1s)
    _ = run("resume")
    expect run("scrap") == printed("idle; blank sheet")
    since = checkpoint()
    expect run("send steps.cut").exit_code == 0
    expect cuts_since(since) == each_cut_once
  })
}
