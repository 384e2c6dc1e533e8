import /share/samples { ack, credit, delivery, job_of, started }

test "a connection that has been let go can't touch the next sender's job" {
  var state = State(2, 7)
  _ = state.run(:new_sheet)
  first = state.open(Open { job: job_of(5) })
  state.receive(first, delivery(0, 1))
  state.drop_sender()
  second = state.open(Open { job: job_of(5) })

  expect state.has_news_for(first)
  expect state.receive(first, delivery(1, 1)) fails Dropped {}
  expect state.take_outbox(first) fails Dropped {}
  state.close(first)

  state.receive(second, delivery(1, 1))
  expect state.take_outbox(second)[1..] == [started(1, 0), credit(1, 2), ack(1)]
}

test "a cut that was interrupted doesn't count, even once its segment has been sent again" {
  var state = State(2, 7)
  _ = state.run(:new_sheet)
  link = state.open(Open { job: job_of(5) })
  state.receive(link, delivery(0, 1))
  _ = state.run(:flameout)
  _ = state.run(:resume)
  state.receive(link, delivery(1, 1))

  expect not state.finish_cut(delivery(0, 1))
  expect state.finish_cut(delivery(1, 1))
}

test "`status` gives a saved sheet, which `same_sheet` makes known and leaves as it was" {
  var before = State(2, 7)
  _ = before.run(:new_sheet)
  before.receive(before.open(Open { job: job_of(5) }), delivery(0, 1))
  expect before.finish_cut(delivery(0, 1))

  var state = State(2, 99, before.machine.record())
  waiting = state.run(:status)
  expect waiting.has_saved_sheet and not waiting.is_sheet_known
  expect (waiting.sheet, waiting.job, waiting.last_cut) == (8, job_of(5), 1)
  expect state.run(:same_sheet)
    == Status { ..waiting, is_sheet_known: true, has_saved_sheet: false }
  expect state.run(:same_sheet) fails :nothing_saved
}
