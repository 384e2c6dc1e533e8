// The operator's commands.
import settings
import /share/protocol { Command, Operate, Status }
import ./link

// Sends the command once, and prints how the table stands afterward. It's never retried, since a
// second `resume` could end a flameout that the operator hasn't seen.
pub fn run(address: settings.Peer, command: Command) fails link.Error {
  claim before link.Link.send(_, request) {
    request is :command(operate) and operate.command == command
  }

  // The table hangs up on a client that goes silent. So once it has answered, a command either
  // arrives promptly or never does. Before that, one could be held up for any length of time.
  claim before link.Link.send(_, request) {
    request == :command(Operate { command: :status }) or link.Link.receive returned :status(_)
  }

  claim link.Link.send.calls.size <= 1
  claim if succeeds {
    link.Link.send returned _ and link.Link.receive returned :status(_)
  }

  var to_table = link.connect(address)
  to_table.send(:command(Operate { command }))
  :status(status) = to_table.receive() else fail :nonsense
  Console.print("{torch_state(status)}; {progress(status)}")
}

fn torch_state(status: Status) -> Str {
  if status.is_flamed_out { return "flamed out" }
  if status.buffered > 0 { return "cutting" }
  if status.has_sender { "waiting for segments" } else { "idle" }
}

fn progress(status: Status) -> Text {
  job = status.job else return "blank sheet"
  "{status.last_cut} of {job.segments} cut, {status.buffered} in the buffer"
}
