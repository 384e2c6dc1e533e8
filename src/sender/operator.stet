// The operator's commands.
import settings
import /share/protocol { Command, Operate, Status }
import ./link

// Sends the command once, and prints how the table stands afterward. It's never retried, since a
// second `resume` could end a flameout that the operator hasn't seen.
pub fn run(address: settings.Peer, command: Command) fails link.Error {
  // Apart from asking for the status, which changes nothing, it sends just this command, once.
  claim before link.Link.send(_, request) {
    request == :command(Operate { command: :status })
      or (request == :command(Operate { command })
        and link.Link.send(request: request) never called)
  }

  // The table runs a command only within ten seconds of its last answer. Without that answer, one
  // could be held up for any length of time.
  claim before link.Link.send(_, request) {
    request == :command(Operate { command: :status }) or link.Link.receive returned :status(_)
  }

  claim link.connect.calls.size <= 1
  claim if succeeds { link.Link.ask(command: command) returned _ }

  var to_table = link.connect(address)
  _ = to_table.ask(:status)
  print_status(to_table.ask(command))
}

pub fn print_status(status: Status) { Console.print("{torch_state(status)}; {progress(status)}") }

fn torch_state(status: Status) -> Str {
  if status.is_flamed_out { return "flamed out" }
  if status.buffered > 0 { return "cutting" }
  if status.has_sender { "waiting for segments" } else { "idle" }
}

fn progress(status: Status) -> Text {
  if status.has_saved_sheet { return "sheet unknown; saved: {cuts_in_sheet(status)}" }
  if not status.is_sheet_known { return "sheet unknown" }
  if status.job is none { return cuts_in_sheet(status) }
  "{cuts_in_sheet(status)}, {status.buffered} in the buffer"
}

fn cuts_in_sheet(status: Status) -> Text {
  job = status.job else return "blank sheet"
  "{status.last_cut} of {job.segments} cut"
}
