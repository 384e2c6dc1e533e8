// Handles one connection.
import tasks
import server/listener
import /share/frames
import /share/protocol { Refusal, Refused, Report, Request, SheetId, Status }

pub const options: listener.Options = listener.Options {
  idle_timeout: 5s,
  request_read_timeout: 5s,
  shutdown_timeout: 4s,
  files_per_connection: 0,
  limits: tasks.Limits { cpu: :per_slice(10s), memory: 4 << 20 },
}

pub fn handle_connection(edit connection: listener.Connection, sheet: SheetId) {
  serve_client(edit connection, sheet) catch Refusal(reason) {
    connection.send(Report.refused(Refused { reason }).frame())
  }
}

fn serve_client(edit connection: listener.Connection, sheet: SheetId) {
  loop {
    connection.mark_idle()  // A shutdown doesn't wait for a connection that is between requests.
    match read_request(edit connection) {
      :command(_) => connection.send(Report.status(Status { sheet }).frame())
    }
  }
}

fn read_request(edit connection: listener.Connection) -> Request {
  loop {
    if take_request(edit connection) is some(request) { return request }
    connection.fill_buffer()
  }
}

// Consumes the next request, if all of it has arrived.
fn take_request(edit connection: listener.Connection) -> Request? {
  body = try (frames.first_body(connection.buffered()) catch _ { fail Refusal.malformed })
  request = Request.parse(body) else fail Refusal.malformed
  connection.skip(frames.header_size + body.size)
  request
}
