import /share/samples { ack, credit, cut, delivery, flameout, job_of, started }

const opened: Report = :opened(Opened { sheet: 7 })

// A table with room for two segments, on which the operator has put sheet 7.
fn with_blank_sheet() -> Machine {
  var machine = Machine(2, 6)
  machine.change_sheet(may_scrap: false)
  machine
}

// The same, once it has been sent the first `sent` of a job.
fn cutting(segments: Count, sent: Count) -> Machine {
  var machine = with_blank_sheet()
  _ = machine.open(Open { job: job_of(segments) })
  for number in 1..=sent { _ = machine.receive(delivery(0, number)) }
  machine
}

test "each cut earns a credit, until the job needs no more" {
  var machine = with_blank_sheet()
  expect machine.open(Open { job: job_of(3) }) == [opened, started(0, 0), credit(0, 2)]
  expect machine.receive(delivery(0, 1)) == [ack(1)]
  expect machine.receive(delivery(0, 2)) == [ack(2)]
  expect machine.finish_cut() == [cut(1), credit(0, 1)]
  expect machine.finish_cut() == [cut(2)]
  expect machine.receive(delivery(0, 3)) == [ack(3)]
  expect machine.finish_cut() == [cut(3)]
  expect machine.receive(delivery(0, 4)) fails :no_credit
}

test "a segment needs a credit, and has to be the next one" {
  var full = cutting(5, sent: 2), half_full = cutting(5, sent: 1)
  expect full.receive(delivery(0, 3)) fails :no_credit
  expect half_full.receive(delivery(1, 2)) fails :no_credit
  expect half_full.receive(delivery(0, each(0, 1, 3))) fails :out_of_order
}

test "a sender that comes back picks up after the last cut, and its old credits are void" {
  var machine = cutting(5, sent: 2)
  _ = machine.finish_cut()
  machine.lose_sender()
  expect machine.under_torch() is none
  expect machine.open(Open { job: job_of(5), sheet: 7 }) == [opened, started(1, 1), credit(1, 2)]
  expect machine.receive(delivery(0, 2)).is_empty()
  expect machine.receive(delivery(1, 2)) == [ack(2)]
}

test "the table takes one sender, and only for the sheet's own job" {
  var machine = cutting(5, sent: 0)
  expect machine.open(Open { job: job_of(5) }) fails :busy
  expect machine.open(Open { job: job_of(6) }) fails :other_job
  machine.lose_sender()
  expect machine.open(Open { job: job_of(6) }) fails :other_job
  expect machine.open(Open { job: Job { id: "flange", segments: 5 } }) fails :other_job
  expect machine.open(Open { job: job_of(5), sheet: 8 }) fails :other_sheet
}

test "a flameout discards the buffer, and nothing is taken until the operator resumes" {
  var machine = cutting(5, sent: 2)
  _ = machine.finish_cut()
  expect machine.flame_out() == [flameout(1)]
  expect machine.under_torch() is none
  expect machine.receive(delivery(0, 3)).is_empty()
  expect machine.receive(delivery(1, 2)) fails :no_credit

  expect machine.resume() == [started(1, 1), credit(1, 2)]
  expect machine.receive(delivery(0, 3)).is_empty()
  expect machine.receive(delivery(1, 2)) == [ack(2)]
  expect machine.resume() fails :not_flamed_out
}

test "reconnecting doesn't end a flameout" {
  var machine = cutting(5, sent: 2)
  _ = machine.flame_out()
  machine.lose_sender()
  expect machine.open(Open { job: job_of(5) }) == [opened, flameout(0)]
}

test "the operator can resume while the sender is away" {
  var machine = cutting(5, sent: 2)
  _ = machine.flame_out()
  machine.lose_sender()
  expect machine.resume().is_empty()
  expect machine.open(Open { job: job_of(5) }) == [opened, started(2, 0), credit(2, 2)]
}

test "a finished job stays finished until the sheet is changed" {
  var machine = cutting(1, sent: 1)
  _ = machine.finish_cut()
  machine.lose_sender()
  expect machine.open(Open { job: job_of(1) }) == [opened, started(1, 1)]
  machine.lose_sender()

  machine.change_sheet(may_scrap: false)
  expect machine.open(Open { job: job_of(1), sheet: 7 }) fails :other_sheet
  expect machine.open(Open { job: job_of(1) })[1..] == [started(2, 0), credit(2, 1)]
}

// ## After a restart

// Sheet 99 is the one that it would have if none was saved.
fn restarted(machine: Machine) -> Machine { Machine(2, 99, machine.record()) }

test "a saved sheet waits for the operator, and then picks up after the last cut in a new epoch" {
  var before = cutting(5, sent: 2)
  _ = before.finish_cut()
  var machine = restarted(before)
  for _ in 0..each(0, 2) { machine = restarted(machine) }

  expect machine.open(Open { job: job_of(6), sheet: 8 }) fails :other_sheet
  expect machine.open(Open { job: job_of(6), sheet: 7 }) fails :other_job
  expect machine.open(Open { job: job_of(5), sheet: 7 }) fails :unconfirmed_sheet
  expect machine.open(Open { job: job_of(5) }) fails :unconfirmed_sheet
  expect machine.receive(delivery(1, 2)) fails :no_credit

  machine.confirm_sheet()
  expect machine.confirm_sheet() fails :nothing_saved
  expect machine.open(Open { job: job_of(5), sheet: 7 }) == [opened, started(1, 1), credit(1, 2)]
  expect machine.receive(delivery(0, 2)).is_empty()
  expect machine.receive(delivery(1, 2)) == [ack(2)]
}

test "a saved sheet with an unfinished job has to be scrapped, and is then gone for good" {
  var machine = restarted(cutting(5, sent: 1))
  expect machine.change_sheet(may_scrap: false) fails :unfinished
  machine.change_sheet(may_scrap: true)
  expect machine.confirm_sheet() fails :nothing_saved
  expect restarted(machine).record().sheet == Sheet { id: 8, job: none, last_cut: 0 }
}

test "a flameout outlasts a restart, even if there's no sheet to save" {
  var before = Machine(2, 7)
  _ = before.flame_out()
  var machine = restarted(before)
  expect machine.is_flamed_out and machine.sheet == 99
  expect machine.confirm_sheet() fails :nothing_saved
  expect machine.open(Open { job: job_of(5) }) fails :unknown_sheet
}
