// These tests run the real sender with a real table that has `--state`, and cut the table's power.
import io
import tasks
import server/scenarios { Checkpoint, HostProcess, checkpoint, kill, main_host, read_file_bytes }
import server/scenarios { remove_file, send_sigterm, set_disk_fault, wait, write_file }
import ./scene { Stop, cuts_since, each_cut_once, expect_unknown_sheet, failed, fast, from_to }
import ./scene { numbers_cut, printed, restart, run, saving, start_sender, start_table }
import ./scene { with_new_shop }

with scenarios

// A table that restarts with just these has no planned fault, and the usual buffer.
const options: List<Text> = fast + saving

const unconfirmed = "the table has restarted; check the sheet and give `same-sheet`"

fn expect_no_cut() {
  since = checkpoint()
  wait(3s)
  expect cuts_since(since) == []
}

test "a new folder has no sheet to confirm, and then saves a blank one" {
  with_new_shop(options, () => {
    expect run("status") == printed("idle; sheet unknown")
    expect run("same-sheet") == failed("there's no saved sheet to confirm")
    expect_unknown_sheet()

    _ = run("new-sheet")
    restart(each(Stop.all), options)
    expect run("status") == printed("idle; sheet unknown; saved: blank sheet")
    expect run("same-sheet") == printed("idle; blank sheet")
    expect run("same-sheet") == failed("there's no saved sheet to confirm")
  })
}

// Restarts the table at a flameout in segment 6, and passes the scene the sender that's waiting.
fn with_restart_at_flameout(scene: fn(HostProcess)) {
  with_new_shop(options + ["--flameout-at", "6"], () => {
    _ = run("new-sheet")
    job = start_sender("send bracket.cut")
    wait(1s)
    restart(each(Stop.all), options)
    wait(2s)
    expect run("status") == printed("flamed out; sheet unknown; saved: 5 of 15 cut")
    expect job.exit_code() is none
    scene(job)
  })
}

test "a sender that's left running carries on after `same-sheet` and `resume`, in either order" {
  with_restart_at_flameout(job => {
    since = checkpoint()
    if each("same-sheet", "resume") == "same-sheet" {
      expect run("same-sheet") == printed("flamed out; 5 of 15 cut, 0 in the buffer")
      expect_no_cut()
      expect run("resume").exit_code == 0
    } else {
      expect run("resume") == printed("idle; sheet unknown; saved: 5 of 15 cut")
      expect_no_cut()
      expect run("same-sheet") == printed("idle; 5 of 15 cut, 0 in the buffer")
    }

    expect job.wait_for_exit(10s) == 0 and job.stdout().ends_with("\ndone: 15 of 15 cut\n")
    expect cuts_since(since)[0] == "cut 6: 80,10 -> 80,20" and numbers_cut(since) == from_to(6, 15)
  })
}

test "`scrap` gives up a saved sheet for good, and stops its sender" {
  with_restart_at_flameout(job => {
    since = checkpoint()
    expect run("resume") == printed("idle; sheet unknown; saved: 5 of 15 cut")
    expect_no_cut()
    expect run("new-sheet") == failed("the job on this sheet isn't finished")
    expect run("scrap") == printed("idle; blank sheet")
    expect job.wait_for_exit(10s) == 1 and cuts_since(since) == []

    restart(:power_cut, options)
    expect run("status") == printed("idle; sheet unknown; saved: blank sheet")
  })
}

test "a finished job stays finished through any number of restarts" {
  stop = each(Stop.all)
  with_new_shop(options, () => {
    _ = run("new-sheet")
    expect run("send bracket.cut").exit_code == 0
    since = checkpoint()
    restart(stop, options)
    restart(stop, options)
    expect run("status") == printed("idle; sheet unknown; saved: 15 of 15 cut")

    waiting = checkpoint()
    result = run("send bracket.cut --retry-for 1s")
    expect result.exit_code == 1
    expect result.stderr == "{unconfirmed}; trying again\nsender: {unconfirmed}\n"
    refused = checkpoint()
    expect 1000 <= refused.at - waiting.at <= 2100
    expect run("send steps.cut") == failed("the sheet on the table belongs to another job")
    expect checkpoint().at - refused.at < 1000

    _ = run("same-sheet")
    expect run("send bracket.cut")
      == printed("this sheet has no segments left to cut\ndone: 15 of 15 cut")
    expect cuts_since(since) == []

    restart(stop, options)
    expect run("new-sheet") == printed("idle; blank sheet")
  })
}

test "a flameout is saved even before there's a sheet, and so is its end" {
  with_new_shop(options, () => {
    _ = run("flameout")
    restart(:power_cut, options)
    expect run("status") == printed("flamed out; sheet unknown")
    expect run("same-sheet") == failed("there's no saved sheet to confirm")
    _ = run("resume")
    restart(:power_cut, options)
    expect run("status") == printed("idle; sheet unknown")
  })
}

test "a planned drop still loses the report of a cut, which has been saved" {
  with_new_shop(options + ["--drop-at", "5"], () => {
    _ = run("new-sheet")
    result = run("send bracket.cut --retry-for 0s")
    expect result.exit_code == 1 and result.stdout.ends_with("\ncut 4 of 15\n")
    restart(:power_cut, options)
    expect run("status") == printed("idle; sheet unknown; saved: 5 of 15 cut")
  })
}

// ## A bad folder, and a bad disk

// Starts another table, and returns what it says as it gives up.
fn refusal_of(folder: Str) -> Text {
  result = main_host().run_command("--listen 0.0.0.0:8091 --state {folder}")
  expect result.exit_code == 1 and result.stdout == ""
  result.stderr
}

test "a table doesn't start on a folder that's in use, damaged or a plain file" {
  with_new_shop(options, () => {
    expect refusal_of("state") == "table: another table is using the state folder\n"
    _ = run("new-sheet")
    expect run("send bracket.cut").exit_code == 0

    send_sigterm()
    write_file("state/table.state", "junk")
    expect refusal_of("state") == "table: what's saved in the state folder is damaged\n"
    expect read_file_bytes("state/table.state") == "junk"

    write_file("plain", "text")
    expect refusal_of("plain").starts_with("table: can't use the state folder: ")
    expect read_file_bytes("plain") == "text"
  })
}

test "a folder that has lost its file counts as a new one, and its other files are left alone" {
  with_new_shop(options + ["--flameout-at", "6"], () => {
    job = start_sender("send bracket.cut --new-sheet")
    wait(1s)
    job.signal(:kill)
    expect run("status") == printed("flamed out; 5 of 15 cut, 0 in the buffer")
    send_sigterm()
    remove_file("state/table.state")
    write_file("state/note.txt", "a note")

    start_table()
    expect run("status") == printed("idle; sheet unknown")
    expect run("same-sheet") == failed("there's no saved sheet to confirm")
    expect main_host().run_function(() => io.list_names("state")) == ["note.txt", "table.state"]
    expect read_file_bytes("state/note.txt") == "a note"
  })
}

test "a table doesn't start if it can't save, and leaves what's saved" {
  with_new_shop(options, () => {
    _ = run("new-sheet")
    kill()
    saved = read_file_bytes("state/table.state")
    set_disk_fault(each(:full, :error, :error_after(1), :error_after(2)))
    expect refusal_of("state").starts_with("table: can't use the state folder: ")
    expect saved is not none and read_file_bytes("state/table.state") == saved
  })
}

test "when a save fails, the table stops without a word of that cut, and picks up once it's mended" {
  with_new_shop(options, () => {
    _ = run("new-sheet")
    since = checkpoint()
    job = start_sender("send bracket.cut")
    while numbers_cut(since).size < 5 { wait(1ms) }
    set_disk_fault(each(:full, :error))
    wait(3s)
    expect numbers_cut(since) == from_to(1, 5) and since.exit_codes(on: main_host()) == [1]
    expect since.was_logged("table: can't save: ")
    expect not job.stdout().contains("cut 6 of 15")

    set_disk_fault(:ok)
    start_table()
    expect run("status") == printed("idle; sheet unknown; saved: 5 of 15 cut")
    _ = run("same-sheet")
    expect job.wait_for_exit(10s) == 0 and numbers_cut(since) == from_to(1, 15)
  })
}

test "a command that can't be saved isn't answered" {
  with_new_shop(options, () => {
    _ = run("flameout")
    since = checkpoint()
    set_disk_fault(:full)
    expect run(each("resume", "new-sheet", "scrap")) == failed("lost the connection to the table")
    wait(1s)  // The sender can exit before the scene has seen the table's exit.
    expect since.exit_codes(on: main_host()) == [1]

    set_disk_fault(:ok)
    start_table()
    expect run("status") == printed("flamed out; sheet unknown")
  })
}

test "on a slow disk, commands get their turns among the cuts, and the sender stays connected" {
  with_new_shop(options, () => {
    _ = run("new-sheet")
    since = checkpoint()
    set_disk_fault(:slow(300ms))
    job = start_sender("send bracket.cut")
    wait(3s)
    results =
      simulate(only: [], () => tasks.map(["flameout", "status", "scrap"], word => run(word)))
    expect results.map(result => result.exit_code) == [0, 0, 1]
    count = numbers_cut(since).size
    expect results[0] == printed("flamed out; {count} of 15 cut, 0 in the buffer")
    expect_no_cut()

    _ = run("resume")
    expect job.wait_for_exit(30s) == 0 and job.stderr() == ""
    expect numbers_cut(since) == from_to(1, 15)
  })
}

test "a shutdown during a save finishes it, and prints that cut" {
  with_new_shop(options, () => {
    _ = run("new-sheet")
    since = checkpoint()
    set_disk_fault(:slow(300ms))
    _ = start_sender("send bracket.cut")
    wait(2s + 100ms * each(0..6))
    send_sigterm()
    expect since.exit_codes(on: main_host()) == [0]
    set_disk_fault(:ok)
    restart(:power_cut, options)
    expect run("status")
      == printed("idle; sheet unknown; saved: {numbers_cut(since).size} of 15 cut")
  })
}

// ## Power cuts at any moment

fn printed_status() -> Text {
  result = run("status")
  expect result.exit_code == 0
  result.stdout
}

// How many cuts a table that has just started has saved.
fn saved_count() -> Int {
  saved = printed_status().cut_text("sheet unknown; saved: ").1 else panic("no sheet was saved")
  if saved == "blank sheet\n" { return 0 }
  saved.cut(' ').0.to_int() else panic("the status has no count")
}

// Checks a run that began with `count` cuts and has just been stopped, and returns the next one's.
fn count_after(this_run: Checkpoint, count: Int) -> Int {
  numbers = numbers_cut(this_run)
  last_printed = count + numbers.size
  expect numbers == from_to(count + 1, last_printed)
  saved = saved_count()
  expect last_printed <= saved <= last_printed + 1
  saved
}

test "whatever fails during a save, the job picks up right after the last finished segment" {
  with_new_shop(options, () => {
    _ = run("new-sheet")
    first_run = checkpoint()
    job = simulate(() => {
      sending = start_sender("send steps.cut")
      wait(1s)
      sending
    })

    restart(:power_cut, options)
    count = count_after(first_run, 0)
    second_run = checkpoint()
    expect_no_cut()
    _ = run("same-sheet")
    _ = job.wait_for_exit(10s)
    expect run("send steps.cut").exit_code == 0
    expect cuts_since(second_run) == each_cut_once[count..]
  })
}

test "whatever fails, a flameout that was answered lasts, and so does a `scrap`" {
  with_new_shop(options, () => {
    _ = run("new-sheet")
    _ = run("send steps.cut")
    wait(1s)
    (flameout, scrap) = simulate(() => tasks.all(() => run("flameout"), () => run("scrap")))

    wait(10s)
    settled = printed_status()
    restart(:power_cut, options)
    after = printed_status()
    for (result, words) in [(flameout, "flamed out"), (scrap, "blank sheet")] {
      expect after.contains(words) == settled.contains(words)
      if result.exit_code == 0 { expect after.contains(words) }
    }
  })
}

type Step = restart(Stop) | same_sheet | flameout | resume | restart_sender
type Pause = Int where 0 <= it <= 30  // Squared, it's in milliseconds.
type Steps = List<(Pause, Step)> where it.size <= 10

test "in any order of restarts and commands, the table cuts only when told to, and each segment once" (
  steps: Steps,
) {
  with_new_shop(options, () => {
    _ = run("new-sheet")
    set_disk_fault(:slow(10ms))  // So that a restart can come in the middle of a save.
    var job = start_sender("send bracket.cut --retry-for 1h")
    var this_run = checkpoint(), count = 0, is_confirmed = true, is_flamed_out = false
    for (pause, step) in steps {
      since = checkpoint()
      wait(1ms * pause * pause)
      if is_flamed_out or not is_confirmed { expect cuts_since(since) == [] }

      match step {
        :restart(stop) => {
          restart(stop, options)
          count = count_after(this_run, count)
          (this_run, is_confirmed) = (checkpoint(), false)
        }
        :same_sheet => {
          expect (run("same-sheet").exit_code == 0) == not is_confirmed
          is_confirmed = true
        }
        :flameout | :resume => {
          is_resume = step is :resume
          result = run(if is_resume { "resume" } else { "flameout" })
          expect (result.exit_code == 0) == (is_flamed_out or not is_resume)
          is_flamed_out = not is_resume
        }
        :restart_sender => {
          job.signal(:kill)
          job = start_sender("send bracket.cut --retry-for 1h")
        }
      }

      expect printed_status().starts_with("flamed out") == is_flamed_out
    }

    _ = run("same-sheet")
    _ = run("resume")
    expect job.wait_for_exit(30s) == 0 and numbers_cut(this_run) == from_to(count + 1, 15)
  })
}
