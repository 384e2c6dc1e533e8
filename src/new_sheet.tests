// These tests run `send --new-sheet` with the real table.
import tasks
import server/scenarios { checkpoint, heal_network, host, kill, main_host, partition, wait }
import server/scenarios { write_bytes }
import /share/protocol { Open, Operate, Request }
import ./scene { cuts_since, each_cut_once, failed, fast, from_to, line_job, numbers_cut, printed }
import ./scene {
  restart, run, saving, start_sender, start_table, status_on_the_wire, with_new_shop, with_shop,
}
import ./tunnel { Stalled, carry_next_connection, hang_up_on_sender, sender_comes_back }
import ./tunnel { start_stalled }

with scenarios

const unfinished = "the job on this sheet isn't finished"

const line_job_output =
  "idle; blank sheet\nstarting at segment 1 of 1\ncut 1 of 1\ndone: 1 of 1 cut"

fn cut_bracket() {
  cuts = from_to(1, 15).map(number => "cut {number} of 15\n").join("")
  expect run("send bracket.cut --new-sheet")
    == printed("idle; blank sheet\nstarting at segment 1 of 15\n{cuts}done: 15 of 15 cut")
  wait(1s)  // The table sees that connection close a moment after the sender exits.
}

test "`send --new-sheet` cuts a job on a sheet that's unknown or already blank" {
  with_new_shop(fast, () => {
    if each(false, true) { _ = run("new-sheet") }
    since = checkpoint()
    cut_bracket()
    expect run("send bracket.cut")
      == printed("this sheet has no segments left to cut\ndone: 15 of 15 cut")
    expect numbers_cut(since) == from_to(1, 15)
  })
}

test "only `send` takes `--new-sheet`, and the help shows it" {
  with_new_shop(fast, () => {
    for command in protocol.Command.all {
      expect run("{command.name.replace("_", "-")} --new-sheet").exit_code == 2
    }

    expect run("status") == printed("idle; sheet unknown")
    expect run("--help").stdout.contains("--new-sheet")
    expect run("send --help").stdout.contains("\n  --new-sheet ")
  })
}

test "a finished sheet is changed with `--new-sheet`, and not without it" {
  with_new_shop(fast, () => {
    cut_bracket()
    sheet = status_on_the_wire().sheet
    since = checkpoint()
    expect run("send line.cut") == failed("the sheet on the table belongs to another job")
    expect run("send line.cut --new-sheet --retry-for 5s") == printed(line_job_output)
    expect cuts_since(since) == ["cut 1: 0,0 -> 30,40"]
    expect status_on_the_wire().sheet == sheet + 1
  })
}

test "a job file that's missing or has a mistake leaves the sheet on the table" {
  with_new_shop(fast, () => {
    cut_bracket()
    host("desk").write_file("bad.cut", "cut 1 1\n")
    expect run("send {each("bad.cut", "missing.cut")} --new-sheet").exit_code == 2
    expect run("status") == printed("idle; 15 of 15 cut, 0 in the buffer")
  })
}

fn expect_unfinished_at_once() {
  for file in ["bracket.cut", "line.cut"] {
    since = checkpoint()
    expect run("send {file} --new-sheet") == failed(unfinished)
    expect checkpoint().at - since.at < 1000
  }
}

test "`--new-sheet` doesn't give up an unfinished job, even its own" {
  with_new_shop(fast + ["--flameout-at", "6"], () => {
    job = start_sender("send bracket.cut --new-sheet")
    wait(1s)
    job.signal(:kill)
    wait(1s)
    expect run("resume") == printed("idle; 5 of 15 cut, 0 in the buffer")

    since = checkpoint()
    expect_unfinished_at_once()
    expect run("send bracket.cut").exit_code == 0
    expect numbers_cut(since) == from_to(6, 15)
  })
}

test "the sheet is changed once, and not again after a flameout or a dropped connection" {
  with_new_shop(fast + ["--flameout-at", "6", "--drop-at", each("11", "15")], () => {
    since = checkpoint()
    job = start_sender("send bracket.cut --new-sheet")
    wait(1s)
    _ = run("resume")
    expect job.wait_for_exit(10s) == 0 and job.stdout().ends_with("\ndone: 15 of 15 cut\n")
    expect job.stdout().count("idle; blank sheet") == 1
    expect numbers_cut(since) == from_to(1, 15)
  })
}

test "`--new-sheet` doesn't end a flameout" {
  with_new_shop(fast, () => {
    _ = run("flameout")
    since = checkpoint()
    job = start_sender("send line.cut --new-sheet")
    wait(3s)
    expect job.stdout().lines()
      == ["flamed out; blank sheet", "flameout with 0 of 1 cut; waiting for `resume`"]
    expect cuts_since(since) == []
    _ = run("resume")
    expect job.wait_for_exit(10s) == 0 and numbers_cut(since) == [1]
  })
}

test "`--new-sheet` changes a saved sheet that's finished, with no `same-sheet`" {
  with_new_shop(fast + saving, () => {
    cut_bracket()
    restart(:power_cut)
    expect run("status") == printed("idle; sheet unknown; saved: 15 of 15 cut")
    expect run("send line.cut --new-sheet") == printed(line_job_output)
    restart(:power_cut)
    expect run("status") == printed("idle; sheet unknown; saved: 1 of 1 cut")
  })
}

test "after a restart in mid-job, `--new-sheet` keeps the saved sheet and waits for `same-sheet`" {
  with_new_shop(fast + saving, () => {
    _ = run("flameout")
    since = checkpoint()
    job = start_sender("send bracket.cut --new-sheet")
    wait(1s)
    restart(:power_cut)
    expect_unfinished_at_once()
    expect run("resume") == printed("idle; sheet unknown; saved: 0 of 15 cut")
    wait(3s)
    expect cuts_since(since) == []

    _ = run("same-sheet")
    expect job.wait_for_exit(10s) == 0 and numbers_cut(since) == from_to(1, 15)
  })
}

test "after a restart in mid-job with nothing saved, `--new-sheet` doesn't begin again" {
  with_new_shop(fast + ["--flameout-at", "6"], () => {
    job = start_sender("send bracket.cut --new-sheet")
    wait(1s)
    restart(:power_cut)
    expect job.wait_for_exit(10s) == 1
    expect run("status") == printed("idle; sheet unknown")
  })
}

// ## A table that's away or busy

const other_sheet = "the sheet has been changed, or the table has restarted"
const used = "the table has been used since the command was given"
const busy = "a sender is using the table"
const lost = "lost the connection to the table"

test "`send --new-sheet` doesn't wait for a table that's off or frozen" {
  with_new_shop(fast, () => {
    kill()
    off = checkpoint()
    expect run("send line.cut --new-sheet --retry-for 1m") == failed("can't reach the table")
    expect checkpoint().at - off.at < 1000

    start_table()
    frozen = checkpoint()
    main_host().pause(10s)
    expect run("send line.cut --new-sheet --retry-for 1m") == failed(lost)
    expect checkpoint().at - frozen.at < 10_000
    wait(13s)
    expect run("status") == printed("idle; sheet unknown")
  })
}

test "a `send --new-sheet` whose link was down doesn't cut in the next job's metal" {
  with_new_shop(fast, () => {
    since = checkpoint()
    host("bench").write_file("line.cut", line_job)
    partition([host("bench")])
    job = start_sender("send line.cut --new-sheet", on: "bench")
    wait(15s)
    cut_bracket()
    heal_network()
    wait(1m)
    expect numbers_cut(since) == from_to(1, 15) and job.exit_code() == 1
  })
}

test "once the sheet has been changed, the sender waits for the table, for `--retry-for`" {
  with_new_shop(fast + ["--flameout-at", "6"], () => {
    job = start_sender("send bracket.cut --new-sheet --retry-for 10s")
    wait(1s)
    kill()
    since = checkpoint()
    expect job.wait_for_exit(1m) == 1 and job.stderr().ends_with("sender: can't reach the table\n")
    expect 10_000 <= checkpoint().at - since.at <= 12_000
  })
}

test "once the sheet has been changed, the same sender carries on after a restart" {
  with_new_shop(fast + saving + ["--flameout-at", "6"], () => {
    since = checkpoint()
    job = start_sender("send bracket.cut --new-sheet")
    wait(1s)
    kill()
    wait(2s)
    start_table(fast + saving)
    expect run("same-sheet").exit_code == 0 and run("resume").exit_code == 0
    expect job.wait_for_exit(10s) == 0 and job.stdout().ends_with("\ndone: 15 of 15 cut\n")
    expect numbers_cut(since) == from_to(1, 15)
  })
}

test "`send --new-sheet` doesn't wait for a job that's being cut, or disturb it" {
  with_new_shop(fast + ["--flameout-at", "6"], () => {
    since = checkpoint()
    job = start_sender("send bracket.cut --new-sheet")
    wait(1s)
    expect_unfinished_at_once()
    _ = run("resume")
    expect job.wait_for_exit(10s) == 0 and job.stderr() == ""
    expect numbers_cut(since) == from_to(1, 15)
  })
}

test "`send --new-sheet` doesn't wait for the sender of a finished job to let go" {
  with_new_shop(fast, () => {
    cut_bracket()
    open = Request.open(Open { job: status_on_the_wire().job else panic("no job") })
    _ = write_bytes("silent sender", open.frame(), 200ms)
    expect run("send line.cut --new-sheet") == failed(busy)
    expect run("status") == printed("waiting for segments; 15 of 15 cut, 0 in the buffer")
  })
}

// ## A change of sheet that's held up

fn start_stalled_send(arguments: Str) -> Stalled {
  stalled = start_stalled("send {arguments}")
  expect stalled.held == Request.command(Operate { command: :new_sheet }).frame()
  stalled
}

fn expect_to_have_failed(stalled: Stalled, message: Str) {
  sender = stalled.sender
  expect sender.exit_code() == 1
  expect sender.stdout() == "" and sender.stderr() == "sender: {message}\n"
}

test "a job isn't cut if another has had a new sheet while its command was on the way" {
  with_new_shop(fast, () => {
    since = checkpoint()
    stalled = start_stalled_send("line.cut --new-sheet")
    cut_bracket()
    expect stalled.release().is_closed()
    wait(1s)
    expect_to_have_failed(stalled, used)
    expect numbers_cut(since) == from_to(1, 15)
  })
}

fn each_change_of_sheet() -> Str { each("send line.cut --new-sheet", "new-sheet", "scrap") }

test "a change of sheet that's held up while a job is cut leaves that job finished" {
  with_shop(fast, () => {
    since = checkpoint()
    stalled = start_stalled(each_change_of_sheet())
    expect run(each("send bracket.cut", "send bracket.cut --new-sheet")).exit_code == 0
    wait(1s)
    _ = stalled.release()
    wait(1s)
    expect run("status") == printed("idle; 15 of 15 cut, 0 in the buffer")
    expect_to_have_failed(stalled, used)
    expect run("send bracket.cut").exit_code == 0 and numbers_cut(since) == from_to(1, 15)
  })
}

test "a change of sheet that's held up works if nothing is done meanwhile" {
  with_shop(fast, () => {
    command = each_change_of_sheet()
    stalled = start_stalled(command)
    expect stalled.sender.wait_for_exit(2s) is none
    _ = stalled.release()
    if command.starts_with("send") { carry_next_connection() }
    expect stalled.sender.wait_for_exit(1s) == 0
    expect stalled.sender.stdout().starts_with("idle; blank sheet\n")
  })
}

fn cut_part_of_a_segment() {
  job = start_sender("send long.cut")
  wait(500ms)
  expect run("status") == printed("cutting; 0 of 1 cut, 1 in the buffer")
  job.signal(:kill)
  wait(1s)
}

test "a partly cut segment doesn't stop a `scrap` that's on its way" {
  with_shop(() => {
    cut_part_of_a_segment()
    stalled = start_stalled("scrap")
    cut_part_of_a_segment()
    _ = stalled.release()
    expect stalled.sender.wait_for_exit(1s) == 0
    expect stalled.sender.stdout() == "idle; blank sheet\n"
  })
}

// ## A command that gets no answer

test "a sender whose change of sheet gets no answer cuts nothing, and doesn't come back" {
  with_new_shop(fast, () => {
    sheet = status_on_the_wire().sheet
    since = checkpoint()
    stalled = start_stalled_send("bracket.cut --new-sheet --retry-for 1m")
    _ = stalled.deliver()
    hang_up_on_sender()
    expect not sender_comes_back()
    expect_to_have_failed(stalled, lost)
    expect cuts_since(since) == [] and run("status") == printed("idle; blank sheet")
    expect status_on_the_wire().sheet == sheet + 1

    expect run("send bracket.cut").exit_code == 0 and numbers_cut(since) == from_to(1, 15)
  })
}

test "a sender whose change of sheet is lost or late doesn't give it again" {
  with_new_shop(fast, () => {
    cut_bracket()
    before = status_on_the_wire()
    since = checkpoint()
    stalled = start_stalled_send("line.cut --new-sheet")
    hang_up_on_sender()
    is_late = each(false, true)
    if is_late {
      wait(4s)
      expect not stalled.deliver().is_empty()
    }

    expect not sender_comes_back()
    expect_to_have_failed(stalled, lost)
    expect cuts_since(since) == []
    expect status_on_the_wire().sheet == before.sheet + if is_late { 1 } else { 0 }
  })
}

test "a change of sheet that was saved just before a power cut still needs `same-sheet`" {
  with_new_shop(fast + saving, () => {
    since = checkpoint()
    stalled = start_stalled_send("line.cut --new-sheet")
    _ = stalled.deliver()
    restart(:power_cut)
    expect stalled.sender.wait_for_exit(10s) == 1 and cuts_since(since) == []
    expect run("status") == printed("idle; sheet unknown; saved: blank sheet")
    expect run("same-sheet") == printed("idle; blank sheet")
    expect run("send line.cut").exit_code == 0 and numbers_cut(since) == [1]
  })
}

// ## Races and faults

test "of several senders that start at once with `--new-sheet`, just one cuts" {
  with_new_shop(() => {
    since = checkpoint()
    results = simulate(only: [], () => tasks.map_index(3, _ => run("send steps.cut --new-sheet")))
    done = results.count(result => result.exit_code == 0)
    expect done == 1 and cuts_since(since) == each_cut_once
    for result in results.filter(result => result.exit_code != 0) {
      expect result.exit_code == 1
      expect [unfinished, busy, used, other_sheet].any(why => result.stderr == "sender: {why}\n")
    }
  })
}

test "whatever fails, `--new-sheet` changes the sheet once and the job is cut once" {
  with_new_shop(fast + saving, () => {
    cut_bracket()
    before = status_on_the_wire()
    since = checkpoint()
    job = simulate(() => {
      sending = start_sender("send line.cut --new-sheet --retry-for 1h")
      wait(1s)
      sending
    })

    wait(20s)
    _ = run("same-sheet")
    if job.stderr().starts_with("sender: \"line.cut\": ") {
      // The fault was in reading the job file.
      expect job.exit_code() == 2 and status_on_the_wire() == before
      return
    }

    got_no_answer = job.exit_code() == 1 and job.stdout() == ""
    if got_no_answer {
      expect [lost, "can't reach the table"].any(why => job.stderr() == "sender: {why}\n")
      expect cuts_since(since) == []
    }

    is_stuck = job.stderr().ends_with("was started 3 times and never finished; check the link\n")
    if is_stuck {
      expect job.exit_code() == 1 and cuts_since(since) == []
      expect job.stdout() == "idle; blank sheet\n" + "starting at segment 1 of 1\n".repeat(3)
    }

    if got_no_answer or is_stuck or job.exit_code() is some(137 | 143) {
      // After those, or a SIGKILL or SIGTERM of the sender, the operator gives what's left to do.
      option = if status_on_the_wire() == before { " --new-sheet" } else { "" }
      expect run("send line.cut{option}").exit_code == 0
    } else {
      expect job.wait_for_exit(10s) == 0 and job.stdout().count("blank sheet") == 1
    }

    status = status_on_the_wire()
    expect status.sheet == before.sheet + 1 and status.last_cut == 1

    // A power cut may cost the table a printed line.
    expect numbers_cut(since) == [1]
      or (numbers_cut(since) == [] and since.output().contains("listening on"))
  })
}
