// Handles one connection. It may carry an operator's commands, and becomes a sender's once it opens
// a job.
import tasks
import server/listener
import /share/frames
import /share/protocol { Open, Refusal, Refused, Report, Request, silence_limit }
import ./client { Client }
import ./heartbeat { Heartbeat }
import ./state { Dropped, LinkId, State }
import ./store

pub const options: listener.Options = listener.Options {
  idle_timeout: silence_limit,
  request_read_timeout: silence_limit,
  write_timeout: silence_limit,
  shutdown_timeout: 4s,
  files_per_connection: 0,
  limits: tasks.Limits { cpu: :per_slice(10s), memory: 4 << 20 },
}

// A sender's use of the table. However its connection ends, even in a panic, this is dropped and
// the torch stops.
unique type Lease { link: LinkId } cleanup close(link)

fn close(link: LinkId) {
  claim before State.close(_, closed) { closed == link }
  claim State.close called

  store.change(now => now.close(link))
}

pub fn handle_connection(edit connection: listener.Connection) {
  claim never uses State.new  // A fresh state would forget the cuts, and end a flameout.

  serve_client(edit connection) catch e {
    match e {
      Refusal(reason) => connection.send(Report.refused(Refused { reason }).frame())
      Dropped(_) => fail listener.EndReason.aborted
      listener.EndReason(reason) => fail reason
    }
  }
}

fn serve_client(edit connection: listener.Connection) {
  // The table does only what it has just been asked to, so it never resumes by itself.
  claim before State.run(_, command) {
    last read_request returned :command(operate) and operate.command == command
  }

  claim before State.open(_, request) {
    last read_request returned :open(asked) and asked == request
  }

  // A change of sheet is judged by the first answer that its client got.
  claim before Client.run(now, _) { has_changed_sheet() or has_first_answer(now) }
  claim never uses State.run except [Client.run]

  var client = Client()
  loop {
    connection.mark_idle()  // A shutdown doesn't wait for a connection that is between requests.
    match read_request(edit connection) {
      :command(operate) => connection.send(Report.status(client.run(operate.command)).frame())
      :open(request) => return serve_sender(edit connection, request)
      :segment(_) | :pong => fail Refusal.unexpected
    }
  }
}

// A client's own change of sheet doesn't count against its next one.
spec fn has_changed_sheet() -> Bool {
  any Client.run(_, command) returned _ { command is :new_sheet | :scrap }
}

// Only the first command is run with nothing seen, and all the others with what it left.
spec fn has_first_answer(client: Client) -> Bool {
  (client.seen is none) == (Client.run never returned _)
    and every Client.run(earlier, _) returned _ { earlier.seen == client.seen }
}

fn serve_sender(edit connection: listener.Connection, request: Open) {
  // A connection acts only under its own link, and only on the requests that it has just read.
  claim before handle_sender_requests(link, requests) {
    last State.open returned own
      and own == link
      and last take_requests returned taken
      and taken == requests
  }

  claim never uses State.receive except [handle_sender_requests]
  claim before State.take_outbox(_, link) { last State.open returned own and own == link }

  // When the connection ends, its link is closed, which stops the torch.
  claim if fails {
    store.change never returned _ or (last State.open returned own and close(own) called)
  }

  claim never uses listener.Connection.send except [send_reports]
  claim never uses State.take_outbox except [send_reports]

  lease = Lease { link: store.change(now => now.open(request)) }
  var heartbeat = Heartbeat(Clock.monotonic())
  loop {
    send_reports(edit connection, lease.link, heartbeat.take_ping(Clock.monotonic()))
    end_if_shutting_down(edit connection)
    requests = take_requests(edit connection)
    if requests.is_empty() {
      wait_for_news(edit connection, lease.link, heartbeat)
      continue
    }

    heartbeat.hear(Clock.monotonic())
    handle_sender_requests(lease.link, requests) catch Refusal(reason) {
      // The segments before the refused request were taken, so their acknowledgments go first.
      send_reports(edit connection, lease.link, heartbeat.take_ping(Clock.monotonic()))
      fail reason
    }
  }
}

// A shutdown doesn't wait for the end of a job.
fn end_if_shutting_down(edit connection: listener.Connection) {
  connection.mark_idle()
  if listener.is_draining() { fail listener.EndReason.draining }
}

// Waits for input, a report or the next ping. Fails if the sender has been silent for too long.
fn wait_for_news(edit connection: listener.Connection, link: LinkId, heartbeat: Heartbeat) {
  time = heartbeat.time_to_wait(Clock.monotonic()) else fail listener.EndReason.idle
  _ = connection.wait_for_more_input_or(
    store.changed,
    time,
    () => store.read(now => now.has_news_for(link)),
  )
}

fn send_reports(edit connection: listener.Connection, link: LinkId, is_ping_due: Bool) {
  // All that's taken from the outbox is sent, once and in order, or else the connection ends.
  claim before listener.Connection.send(_, bytes) {
    last State.take_outbox returned taken
      and bytes
        == (taken + if is_ping_due { [Report.ping] } else { [] }).flat_map(report => report.frame())
  }

  claim store.change.calls.size == 1 and listener.Connection.send.calls.size <= 1
  claim if succeeds { listener.Connection.send returned _ }
  claim if succeeds {
    after listener.Connection.send returned _ { listener.Connection.flush returned _ }
  }

  var reports = store.change(now => now.take_outbox(link))
  if is_ping_due { reports.push(:ping) }
  connection.send(reports.flat_map(report => report.frame()))
  connection.flush()  // Or they'd be held until there's no more input, through any number of saves.
}

// Fails at a request that's refused, and keeps those before it. They share one change, because each
// change may wait for a save. One at a time, they'd fall far behind, and hide a sender's silence.
fn handle_sender_requests(link: LinkId, requests: [Request]) {
  claim before State.receive(_, own, delivery) { own == link and requests.has(:segment(delivery)) }
  claim if succeeds {
    every request in requests {
      if request is :segment(delivery) { State.receive(delivery: delivery) returned _ }
    }
  }

  // A change that failed would be undone, so it returns the refusal.
  refusal = store.change(now => {
    for request in requests {
      match request {
        :segment(delivery) => now.receive(link, delivery) catch Refusal(why) { return some(why) }
        :pong => {}
        :open(_) | :command(_) => return some(Refusal.unexpected)
      }
    }

    none
  })

  if refusal is some(reason) { fail reason }
}

fn read_request(edit connection: listener.Connection) -> Request {
  // It's the first request that was taken, so none is made up or passed over.
  claim if succeeds { last take_request returned some(taken) and taken == result }
  claim before take_request { take_request never returned some(_) }

  loop {
    if take_request(edit connection) is some(request) { return request }
    connection.fill_buffer()
  }
}

// Consumes all the requests that have arrived. A malformed one is left until it's the first.
fn take_requests(edit connection: listener.Connection) -> List<Request> {
  // None is made up or passed over.
  claim if succeeds {
    every request in result { take_request returned some(request) }
  }

  claim if succeeds {
    every take_request returned taken { taken is not some(one) or result.has(one) }
  }

  var requests = List<Request>()
  loop {
    next = take_request(edit connection) catch e {
      if requests.is_empty() { fail e }
      none
    }

    requests.push(next else return requests)
  }
}

// Consumes the next request, if all of it has arrived.
fn take_request(edit connection: listener.Connection) -> Request? {
  // A request is the next frame, so none is skipped or read twice.
  spec start = old connection.consumed.size
  claim if succeeds and result is some(request) {
    (old connection.consumed).is_prefix_of(connection.consumed)
      and protocol.carries(connection.consumed[start..], request)
  } else {
    connection.consumed == old connection.consumed
  }

  body = try (frames.first_body(connection.buffered()) catch _ { fail Refusal.malformed })
  request = Request.parse(body) else fail Refusal.malformed
  connection.skip(frames.header_size + body.size)
  request
}
