// These tests run the real table on a simulated network and clock, and play its clients.
import server/scenarios { checkpoint, send_sigterm, write_bytes }
import /share/frames
import /share/protocol { Command, Operate, Refusal, Refused, Report, Request }

with scenarios

fn with_table(scene: fn()) {
  scenarios.run(main, settings: ["--listen", "127.0.0.1:8090"], scene)
}

fn reports_in(bytes: [u8]) -> List<Report> {
  var reports = List<Report>(), rest = bytes
  while not rest.is_empty() {
    body = frames.first_body(rest) else panic("the table sent part of a frame")
    reports.push(Report.parse(body) else panic("the table sent a malformed report"))
    rest = rest[frames.header_size + body.size..]
  }

  reports
}

// Sends bytes on the named connection, which stays open, and returns the reports that answer them.
fn send_bytes(connection: Str, bytes: [u8]) -> List<Report> {
  reports_in(write_bytes(connection, bytes, 100ms).bytes())
}

fn command(command: Command) -> Request { :command(Operate { command }) }

fn refused(reason: Refusal) -> Report { :refused(Refused { reason }) }

test "a request that arrives in pieces is answered once it's whole" {
  with_table(() => {
    frame = frames.wrap(`{"type":"command","command":"status"}`)
    expect send_bytes("client", frame[..1]).is_empty()
    expect send_bytes("client", frame[1..9]).is_empty()
    expect send_bytes("client", frame[9..]) is [:status(_)]
  })
}

test "a frame that isn't a request is refused, and nothing after it is run" {
  with_table(() => {
    bad = each(frames.wrap(""), frames.wrap(`{"type":"dance"}`), frames.wrap([255]), [9, 9])
    reply = write_bytes("client", bad + command(:status).frame(), 1s)
    expect reports_in(reply.bytes()) == [refused(:malformed)]
    expect reply.is_closed()
  })
}

test "a shutdown doesn't wait for an idle client" {
  with_table(() => {
    expect send_bytes("client", command(:status).frame()) is [:status(_)]
    since = checkpoint()
    send_sigterm()
    expect since.exit_codes() == [0]
    expect checkpoint().at - since.at < 1000
  })
}
