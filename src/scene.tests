// Helpers for scenes that run the real table and the real sender together, on simulated machines.
// The table is on "server", and the operator is at "desk".
import server/scenarios { Checkpoint, CommandResult, HostProcess, checkpoint, close, host, kill }
import server/scenarios { power_loss, start, wait, write_bytes }
import /share/frames
import /share/protocol { Operate, Report, Request, Status }
import ./main as simulator
import ./sender/main as sender

// ## The job files

// Five segments, each of which takes a second at the usual speed.
pub const steps = "move 0 0\ncut 50 0\ncut 50 50\ncut 100 50\nmove 0 100\ncut 30 140\ncut 30 190\n"

// What the table prints for those.
pub const each_cut_once: List<Text> = [
  "cut 1: 0,0 -> 50,0",
  "cut 2: 50,0 -> 50,50",
  "cut 3: 50,50 -> 100,50",
  "cut 4: 0,100 -> 30,140",
  "cut 5: 30,140 -> 30,190",
]

pub const line_job = "move 0 0\ncut 30 40\n"
const long_job = "move 0 0\ncut 500 0\n"  // It takes ten seconds at the usual speed.
const bracket: [u8] = embed "../jobs/bracket.cut"

// ## The table

pub const fast: List<Text> = ["--speed", "2000"]
pub const saving: List<Text> = ["--state", "state"]  // The folder doesn't exist at first.

const listening: List<Text> = ["--listen", "0.0.0.0:8090"]

// The table has just started, and has room for three segments unless the options say otherwise.
pub fn with_new_shop(options: [Text] = [], scene: fn()) {
  settings = listening + ["--buffer", "3"] + options
  scenarios.run(
    simulator.main,
    settings: settings.map(word => word[..]),
    other_programs: _ => sender.main(),
    () => {
      desk = host("desk")
      desk.write_file("steps.cut", steps)
      desk.write_file("line.cut", line_job)
      desk.write_file("long.cut", long_job)
      desk.write_file("bracket.cut", bracket)
      scene()
    },
  )
}

// The same, once the operator has put on a blank sheet.
pub fn with_shop(options: [Text] = [], scene: fn()) {
  with_new_shop(options, () => {
    expect run("new-sheet") == printed("idle; blank sheet")
    scene()
  })
}

pub type Stop = killed | power_cut

// The table comes back with those options, or if there are none, with the ones that it had.
pub fn restart(stop: Stop, options: [Text] = []) {
  match stop {
    :killed => kill()
    :power_cut => power_loss()
  }

  start_table(options)
}

pub fn start_table(options: [Text] = []) {
  start(if options.is_empty() { [] } else { listening + options })
}

pub const ask_status: Request = :command(Operate { command: :status })

// Asks on a connection of its own, with no sender.
pub fn status_on_the_wire() -> Status {
  answer = write_bytes("probe", ask_status.frame(), 100ms).bytes()
  close("probe")
  some(:status(status)) = Report.parse(answer[frames.header_size..]) else panic("no status")
  expect frames.first_body(answer) == answer[frames.header_size..]
  status
}

// ## The sender

pub fn run(command: Str, on: Str = "desk") -> CommandResult {
  host(on).run_command(command_line(table_address, command), program: "sender")
}

pub fn start_sender(command: Str, on: Str = "desk", via: Str = table_address) -> HostProcess {
  host(on).start_command(command_line(via, command), program: "sender")
}

const table_address = "server:8090"

fn command_line(address: Str, command: Str) -> Text { "--table {address} {command}" }

pub fn printed(line: Str) -> CommandResult { CommandResult { exit_code: 0, stdout: "{line}\n" } }

pub fn failed(message: Str) -> CommandResult {
  CommandResult { exit_code: 1, stderr: "sender: {message}\n" }
}

pub const unknown_sheet =
  "the table doesn't know what has been cut; put on a blank sheet and give `new-sheet`"

// A job is refused at once, and nothing is cut.
pub fn expect_unknown_sheet() {
  since = checkpoint()
  expect run("send bracket.cut --retry-for 1m") == failed(unknown_sheet)
  expect checkpoint().at - since.at < 1000
  wait(3s)
  expect cuts_since(since) == []
}

// ## The metal

// What the torch has cut, by the table's own record.
pub fn cuts_since(since: Checkpoint) -> List<Text> {
  since.output().lines().filter(line => line.contains(" -> ")).map(line => Text(line))
}

pub fn numbers_cut(since: Checkpoint) -> List<Int> {
  cuts_since(since)
    .map(line => line.cut(':').0.trim_prefix("cut ").to_int() else panic("no number"))
}

pub fn from_to(first: Int, last: Int) -> List<Int> {
  List.filled_by(last + 1 - first, i => first + i)
}
