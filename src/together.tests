import /share/samples { job_of, segment }

// A model that could never get anywhere would keep its claims too.
test "the model finishes a job, through a flameout and every kind of reconnection" {
  var shop = Shop(job_of(9), 2, 7)
  for round in 0..60 {
    shop.ask_status()
    shop.confirm_sheet()
    shop.connect()
    shop.send_reports()
    shop.hear()
    shop.send(segment(1))
    shop.arrive()
    if round % 2 == 0 { shop.cut() }
    match round {
      5 => shop.flame_out()
      8 => shop.resume()
      15 => shop.disconnect()
      20 => shop.restart_sender()
      21 => shop.restart_table(3, 99)
      else => {}
    }

    if round == 20 { expect 0 < shop.state.machine.last_cut < 9 }
  }

  expect shop.stream.is_done()
}
