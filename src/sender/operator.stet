// The operator's commands.
import settings
import /share/protocol { Command, Status }
import ./link

pub fn run(address: settings.Peer, command: Command) fails link.Error {
  // Apart from asking for the status, which changes nothing, it sends just this command. The claim
  // at the top of main.stet says when.
  claim before link.Link.send(_, request) {
    request is :command(given) and (given.command is :status or given.command == command)
  }

  claim link.connect.calls.size <= 1
  claim if succeeds { link.Link.ask(command: command) returned _ }

  _ = give(address, command, _ => {}, (_, _) => {})
}

// Sends the command once, and prints and returns how the table stands afterward. It's never
// retried, since a second `resume` could end a flameout that the operator hasn't seen.
//
// The command isn't sent if `check_before` fails on how the table stands, and nothing is printed if
// `check_after` fails on that and the answer.
pub fn give(
  address: settings.Peer,
  command: Command,
  check_before: fn(Status) fails link.Error,
  check_after: fn(Status, Status) fails link.Error,
) -> Status fails link.Error {
  var to_table = link.connect(address)

  // The table runs a command only within ten seconds of its last answer. Without that answer, one
  // could be held up for any length of time.
  found = to_table.ask(:status)
  check_before(found)
  answer = to_table.ask(command)
  check_after(found, answer)
  Console.print("{torch_state(answer)}; {progress(answer)}")
  answer
}

fn torch_state(status: Status) -> Str {
  if status.is_flamed_out { return "flamed out" }
  if status.buffered > 0 { return "cutting" }
  if status.has_sender { "waiting for segments" } else { "idle" }
}

fn progress(status: Status) -> Text {
  match status.sheet_state() {
    :unknown => "sheet unknown"
    :unconfirmed => "sheet unknown; saved: {cuts_in_sheet(status)}"
    :known if status.job is none => cuts_in_sheet(status)
    :known => "{cuts_in_sheet(status)}, {status.buffered} in the buffer"
  }
}

fn cuts_in_sheet(status: Status) -> Text {
  job = status.job else return "blank sheet"
  "{status.last_cut} of {job.segments} cut"
}
