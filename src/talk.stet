// Handles one connection. It may carry an operator's commands, and becomes a sender's once it opens
// a job.
import tasks
import server/listener
import /share/frames
import /share/protocol { Open, Refusal, Refused, Report, Request }
import ./state { LinkId }

pub const options: listener.Options = listener.Options {
  idle_timeout: 5s,
  request_read_timeout: 5s,
  shutdown_timeout: 4s,
  files_per_connection: 0,
  limits: tasks.Limits { cpu: :per_slice(10s), memory: 4 << 20 },
}

// However a sender's connection ends, even in a panic, its Link is dropped and the torch stops.
unique type Link { id: LinkId } cleanup close(id)

fn close(id: LinkId) { state.change(now => now.close(id)) }

pub fn handle_connection(edit connection: listener.Connection) {
  serve_client(edit connection) catch Refusal(reason) {
    connection.send(Report.refused(Refused { reason }).frame())
  }
}

fn serve_client(edit connection: listener.Connection) {
  loop {
    connection.mark_idle()  // A shutdown doesn't wait for a connection that is between requests.
    match read_request(edit connection) {
      :command(operate) => {
        status = state.change(now => now.run(operate.command))
        connection.send(Report.status(status).frame())
      }
      :open(request) => return serve_sender(edit connection, request)
      :segment(_) => fail Refusal.unexpected
    }
  }
}

fn serve_sender(edit connection: listener.Connection, request: Open) {
  link = Link { id: state.change(now => now.open(request)) }
  loop {
    reports = state.change(now => now.take_outbox())
    connection.send(reports.flat_map(report => report.frame()))
    connection.mark_idle()
    if listener.is_draining() { fail listener.EndReason.draining }

    match take_request(edit connection) {
      some(:segment(delivery)) => state.change(now => now.receive(delivery))
      some(:open(_) | :command(_)) => fail Refusal.unexpected
      none => _ = connection.wait_for_more_input_or(
        state.changed,
        forever,
        () => state.read(now => not now.outbox.is_empty() or not now.is_linked(link.id)),
      )
    }
  }
}

fn read_request(edit connection: listener.Connection) -> Request {
  loop {
    if take_request(edit connection) is some(request) { return request }
    connection.fill_buffer()
  }
}

// Consumes the next request, if all of it has arrived.
fn take_request(edit connection: listener.Connection) -> Request? {
  body = try (frames.first_body(connection.buffered()) catch _ { fail Refusal.malformed })
  request = Request.parse(body) else fail Refusal.malformed
  connection.skip(frames.header_size + body.size)
  request
}
