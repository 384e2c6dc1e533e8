// A client's connection to the table.
import net
import settings
import tasks
import server/listener
import /share/frames
import /share/protocol { Command, Operate, Refusal, Report, Request, Status, silence_limit }

pub type Error = unreachable | lost | refused(Refusal) | nonsense

pub Error is Shown {
  fn text(self) -> LogLine {
    match self {
      :unreachable => "can't reach the table"
      :lost => "lost the connection to the table"
      :refused(reason) => reason.message
      :nonsense => "the table sent a report that makes no sense"
    }
  }
}

// Whether trying again could help. The table is busy until it notices that a connection is dead,
// and that one may be this sender's own. A saved sheet is unconfirmed until the operator has
// looked.
pub fn Error.may_pass(self) -> Bool {
  self is :unreachable | :lost | :refused(:busy | :unconfirmed_sheet)
}

// Dropping it closes the connection.
pub unique type Link { socket: net.Conn, connection: listener.Connection, last_sent: MonotonicTime }

pub fn connect(address: settings.Peer) -> Link fails Error {
  socket = tasks.limit_waits(silence_limit, () => net.connect(address.host, address.port)) catch _ {
    fail :unreachable
  }

  connection = listener.wrap_outgoing(socket.id(), silence_limit)
  Link { socket, connection, last_sent: Clock.monotonic() }
}

pub fn Link.send(edit self, request: Request) fails Error {
  claim before listener.Connection.send(_, bytes) { protocol.carries(bytes, request) }
  claim listener.Connection.send.calls.size == 1
  claim if succeeds { listener.Connection.send returned _ }

  @connection.send(request.frame()) catch _ { fail :lost }
  @last_sent = Clock.monotonic()
}

pub fn Link.time_since_sent(self) -> Duration { Clock.monotonic() - @last_sent }

// Waits for the next report. A refusal is a failure.
pub fn Link.receive(edit self) -> Report fails Error {
  // A report is the next frame, so none is skipped or read twice.
  spec start = old @connection.consumed.size
  claim if succeeds {
    (old @connection.consumed).is_prefix_of(@connection.consumed)
      and protocol.carries(@connection.consumed[start..], result)
  }

  loop {
    if (frames.first_body(@connection.buffered()) catch _ { fail :nonsense }) is some(body) {
      report = Report.parse(body) else fail :nonsense
      @connection.skip(frames.header_size + body.size)
      if report is :refused(refused) { fail :refused(refused.reason) }
      return report
    }

    @connection.fill_buffer() catch _ { fail :lost }
  }
}

// Gives a command, and returns how the table stands afterward.
pub fn Link.ask(edit self, command: Command) -> Status fails Error {
  claim before Link.send(_, request) { request == :command(Operate { command }) }
  claim Link.send.calls.size == 1
  claim if succeeds {
    Link.send(request: :command(Operate { command })) returned _
      and last Link.receive returned :status(answer)
      and answer == result
  }

  @send(:command(Operate { command }))
  :status(status) = @receive() else fail :nonsense
  status
}
