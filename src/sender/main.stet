// The operator's side of the plasma table.
import cli
import io
import settings
import /share/protocol
import ./blank
import ./link
import ./operator
import ./path
import ./sending

// Sends jobs and commands to a plasma table.
data Options {
  address: settings.Peer,  // where the table listens
  command: Command,
}

type Command =
  // cut a job, or what is left of it (in a blank sheet with --new-sheet)
  | send(file: cli.File, Send)
  | status      // show what the table is doing
  | resume      // carry on after a flameout
  | flameout    // put the arc out, as a drill
  | new_sheet   // put a blank sheet on the table, once its job is finished
  | scrap       // put a blank sheet on the table, giving up an unfinished job
  | same_sheet  // after a restart, say that the saved sheet lies just as it did

data Send {
  new_sheet: Bool,           // first put a blank sheet on the table, as new-sheet does
  retry_for: Duration = 1m,  // how long to keep trying the job when the table is away or busy
}

Send is cli.Cli
Options is cli.Cli { address as "--table HOST:PORT", command as "COMMAND" }

claim never uses link.Link.send except [sending.send_job, blank.change_sheet, operator.run]

// A command is the operator's word about the table as it is now. So whichever way it's given, it's
// sent once, on the first try, and after the answer that starts the table's ten seconds.
claim before link.Link.send(_, request) {
  if request is :command(given) and given.command is not :status {
    link.connect.calls.size <= 1
      and link.Link.send.calls.size <= 1
      and link.Link.send(request: request) never called
      and link.Link.receive returned :status(_)
  }
}

// The exit code is 2 for a bad option or job file, and 1 for any other failure.
fn main() -> u8 {
  claim operator.run.calls.size + sending.send_job.calls.size <= 1
  claim every send returned code { result == code }

  Options { address, command } = cli.read<Options>("sender") catch e { return cli.report(e) }
  match command {
    :send(file, options) => send(address, file, options)
    :status => operate(address, :status)
    :resume => operate(address, :resume)
    :flameout => operate(address, :flameout)
    :new_sheet => operate(address, :new_sheet)
    :scrap => operate(address, :scrap)
    :same_sheet => operate(address, :same_sheet)
  }
}

fn send(address: settings.Peer, file: cli.File, options: Send) -> u8 {
  // What's sent is what was parsed, so nothing is sent from a file with a mistake.
  claim before sending.send_job(_, segments, _, _) {
    last path.parse returned parsed and parsed == segments
  }

  claim before link.connect { path.parse returned _ }

  // The sheet is changed only with `--new-sheet`, and the job then goes to the sheet that it made.
  claim before link.Link.send(_, request) {
    if request is :command(given) {
      given.command is :status or (options.new_sheet and given.command is :new_sheet)
    }
  }

  claim blank.change_sheet.calls.size <= 1
  claim before sending.send_job(_, _, sheet, _) {
    if options.new_sheet { last blank.change_sheet returned made and sheet == made }
  }

  claim if result == 0 { sending.send_job returned _ }

  text = io.read_text(file.path()) catch e { return io.report(2, "sender: {e}") }
  segments = path.parse(text) catch e { return io.report(2, "sender: {file}: {e}") }
  {
    sheet = if options.new_sheet { blank.change_sheet(address) } else { none }
    sending.send_job(address, segments, sheet, options.retry_for)
  } catch e {
    return io.report(1, "sender: {e}")
  }

  0
}

fn operate(address: settings.Peer, command: protocol.Command) -> u8 {
  operator.run(address, command) catch e { return io.report(1, "sender: {e}") }
  0
}
