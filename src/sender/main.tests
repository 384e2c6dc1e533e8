// These tests run the real sender, and play a table that may be slow, silent or wrong.
import server/scenarios { HostProcess, close, listen_at, main_host, wait, write_bytes }
import /share/frames
import /share/protocol { Open, Opened, Operate, Refused, Report, Request, SheetId, Status }
import /share/samples { ack, credit, cut, delivery, flameout, started }

with scenarios

// The same as the first three of `samples.segment`.
const steps = "move 0 1\ncut 50 1\nmove 0 2\ncut 50 2\nmove 0 3\ncut 50 3\n"

const opened: Report = :opened(Opened { sheet: 7 })

const ask_status: Request = :command(Operate { command: :status })

fn status_of(sheet: SheetId) -> Report {
  :status(Status {
    sheet,
    is_sheet_known: true,
    job: none,
    last_cut: 0,
    buffered: 0,
    has_sender: false,
    is_flamed_out: false,
  })
}

fn with_sender(command: Str, scene: fn(HostProcess)) {
  scenarios.run(main, autostart: false, files: [("steps.cut", steps.bytes)], () => {
    listen_at("table", 7000)
    scene(main_host().start_command("--table 127.0.0.1:7000 {command}"))
  })
}

fn requests_in(bytes: [u8]) -> List<Request> {
  var requests = List<Request>(), rest = bytes
  while not rest.is_empty() {
    body = frames.first_body(rest) else panic("the sender sent part of a frame")
    requests.push(Request.parse(body) else panic("the sender sent a malformed request"))
    rest = rest[frames.header_size + body.size..]
  }

  requests
}

fn answer_to(bytes: [u8]) -> List<Request> {
  requests_in(write_bytes("table", bytes, 200ms).bytes())
}

// Sends the reports, and returns the requests that follow.
fn tell(reports: [Report]) -> List<Request> {
  answer_to(reports.flat_map(report => report.frame()))
}

// Hangs up, and returns what the sender says on its next connection.
fn hang_up() -> List<Request> {
  listen_at("table", 7000)
  requests_in(write_bytes("table", [], 2s).bytes())
}

fn open(sheet: SheetId) -> Request { :open(Open { job: path.identify(path.parse(steps)), sheet }) }

fn sent(epoch: Int, number: Int) -> Request { :segment(delivery(epoch, number)) }

// Lets the sender send two segments, and acknowledges both.
fn get_under_way() {
  expect tell([]) == [ask_status]
  expect tell([status_of(7)]) == [open(7)]
  expect tell([opened, started(0, 0), credit(0, 2)]) == [sent(0, 1), sent(0, 2)]
  expect tell([ack(1), ack(2)]).is_empty()
}

test "the sender sends only what it has credits for, and isn't done until the last cut" {
  with_sender("send steps.cut", job => {
    get_under_way()
    expect tell([cut(1), :ping]) == [:pong]
    expect tell([credit(0, 5)]) == [sent(0, 3)]
    expect tell([ack(3), cut(2), flameout(2), credit(0, 1)]).is_empty()
    expect tell([started(1, 2), credit(0, 1)]).is_empty()
    expect tell([credit(1, 1)]) == [sent(1, 3)]
    expect tell([ack(3)]).is_empty()
    expect not job.stdout().contains("done") and not job.stdout().contains("no segments left")

    _ = tell([cut(3)])
    expect job.wait_for_exit(1s) == 0
  })
}

test "a sender that comes back names its sheet, and sends nothing on its old credits" {
  with_sender("send steps.cut", _ => {
    get_under_way()
    expect tell([credit(0, 5)]) == [sent(0, 3)]
    expect hang_up() == [open(7)]
    expect hang_up() == [open(7)]
    expect tell([opened, started(1, 1)]).is_empty()
    expect tell([credit(1, 1)]) == [sent(1, 2)]
  })
}

test "a sender keeps to its sheet even if it has never had the table" {
  with_sender("send steps.cut", _ => {
    expect tell([]) == [ask_status]
    expect hang_up() == [ask_status]
    expect tell([status_of(7)]) == [open(7)]
    expect hang_up() == [open(7)]
  })
}

test "a report that's cut short by a dropped connection counts for nothing" {
  with_sender("send steps.cut", _ => {
    get_under_way()
    frame = cut(1).frame()
    expect answer_to(frame[..each(1, 2, frame.size - 1)]).is_empty()
    expect hang_up() == [open(7)]
    expect tell([opened, started(1, 0), credit(1, 1)]) == [sent(1, 1)]
  })
}

test "the sender stops for good at a report that can't be true, or can't be read" {
  with_sender("send steps.cut", job => {
    get_under_way()
    bad = each(cut(2).frame(), ack(3).frame(), started(1, 3).frame(), frames.wrap("cut"), [9, 9])
    expect answer_to(bad + credit(0, 1).frame()).is_empty()
    expect job.wait_for_exit(1s) == 1
    expect job.stdout() == "starting at segment 1 of 3\n"
    expect job.stderr() == "sender: the table sent a report that makes no sense\n"
  })
}

test "the sender stops if the table comes back with another sheet, or with fewer cuts" {
  with_sender("send steps.cut", job => {
    get_under_way()
    _ = tell([cut(1)])
    _ = hang_up()
    (sheet, last_cut) = each((8, 1), (8, 3), (7, 0))
    expect tell([:opened(Opened { sheet }), started(1, last_cut), credit(1, 1)]).is_empty()
    expect job.wait_for_exit(1s) == 1
  })
}

test "the sender hangs up after five seconds of silence" {
  with_sender("send steps.cut", job => {
    get_under_way()
    wait(4.5s)
    expect job.stderr() == ""
    wait(500ms)
    expect job.stderr() == "lost the connection to the table; trying again\n"
  })
}

test "the sender's patience starts again when it gets the table back, and not when it's busy" {
  with_sender("send steps.cut --retry-for 2s", job => {
    get_under_way()
    for epoch in 1..=3 {
      expect hang_up() == [open(7)]
      _ = tell([opened, started(epoch, epoch - 1)])
      wait(3s)
    }

    for _ in 0..2 {
      expect hang_up() == [open(7)]
      wait(1.5s)
      _ = tell([:refused(Refused { reason: :busy })])
    }

    expect job.wait_for_exit(1s) == 1
    expect job.stderr().ends_with("sender: a sender is using the table\n")
  })
}

test "each command is sent as it was given, and isn't tried again if its answer is lost" {
  command = each(protocol.Command.all)
  with_sender(command.name.replace("_", "-"), operator => {
    expect tell([]) == [ask_status]
    expect tell([status_of(7)]) == [:command(Operate { command })]
    expect hang_up().is_empty()
    expect operator.wait_for_exit(1s) == 1
    expect operator.stderr() == "sender: lost the connection to the table\n"
  })
}

test "a sender keeps asking for its sheet while the table waits for `same-sheet`" {
  with_sender("send steps.cut", job => {
    get_under_way()
    for _ in 0..3 {
      expect hang_up() == [open(7)]
      expect tell([:refused(Refused { reason: :unconfirmed_sheet })]).is_empty()
    }

    expect hang_up() == [open(7)]
    expect tell([opened, started(1, 1), credit(1, 1)]) == [sent(1, 2)]
    expect job.stdout() == "starting at segment 1 of 3\nstarting at segment 2 of 3\n"
    expect job.stderr().lines() == [
      "lost the connection to the table; trying again",
      "the table has restarted; check the sheet and give `same-sheet`; trying again",
    ]
  })
}

type Setback =
  | drop
  | drop_before_start
  | busy
  | flameout
  | flameout_while_away
  | cut
  | unreported_cut

type Setbacks = List<Setback> where it.size <= 12

// Interrupts a run that has sent the segment after `last_cut`. Returns the cuts that there are now.
fn interrupt(setback: Setback, last_cut: Int) -> Int {
  cuts = if setback is :cut | :unreported_cut and last_cut < 2 { last_cut + 1 } else { last_cut }
  if setback is :flameout {
    _ = tell([flameout(cuts)])
    return cuts
  }

  if setback is :cut and cuts > last_cut { _ = tell([ack(cuts), cut(cuts)]) }
  if setback is :drop_before_start | :busy {
    expect hang_up() == [open(7)]
    _ = tell([if setback is :busy { :refused(Refused { reason: :busy }) } else { opened }])
  }

  expect hang_up() == [open(7)]
  _ = tell(if setback is :flameout_while_away { [opened, flameout(cuts)] } else { [opened] })
  cuts
}

test "whatever interrupts it, a sender starts at one segment three times between flameouts" (
  setbacks: Setbacks,
) {
  with_sender("send steps.cut", job => {
    _ = tell([])
    _ = tell([status_of(7)])
    expect tell([opened, started(0, 0), credit(0, 1)]) == [sent(0, 1)]
    var last_cut = 0, started_at: List<Int> = [1]
    for i, setback in setbacks + [Setback.drop, :drop, :drop] {
      last_cut = interrupt(setback, last_cut)
      if setback is :flameout | :flameout_while_away { started_at.clear() }
      (epoch, number, printed) = (i + 1, last_cut + 1, job.stdout())
      requests =
        tell([started(epoch, last_cut), credit(epoch, 1)]).filter(request => request is not :pong)
      if started_at.count(earlier => earlier == number) == 3 {
        expect requests == [] and job.stdout() == printed and job.wait_for_exit(1s) == 1
        expect job.stderr().lines().last()
          == "sender: segment {number} was started 3 times and never finished; check the link"
        return
      }

      expect requests == [sent(epoch, number)]
      expect job.stdout() == "{printed}starting at segment {number} of 3\n"
      started_at.push(number)
    }
  })
}

// ## With `--new-sheet`

const ask_new_sheet: Request = :command(Operate { command: :new_sheet })

// A sheet that has that many cuts of another job's two.
fn used(sheet: SheetId, last_cut: Int) -> Report {
  :status(blank) = status_of(sheet) else panic("not a status")
  :status(Status { ..blank, job: samples.job_of(2), last_cut })
}

test "the job is opened on the new sheet by name, and the command isn't given again" {
  with_sender("send steps.cut --new-sheet", _ => {
    expect tell([]) == [ask_status]
    expect tell([used(7, 2)]) == [ask_new_sheet]
    _ = tell([status_of(8)])
    expect hang_up() == [open(8)]
    expect hang_up() == [open(8)]
  })
}

test "a change of sheet that's refused, unanswered or not the next blank one isn't tried again" {
  (answer, message): (List<Report>, Str) = each(
    ([], "lost the connection to the table"),
    ([:refused(Refused { reason: :busy })], "a sender is using the table"),
    ([status_of(9)], "the sheet has been changed, or the table has restarted"),
    ([used(8, 2)], "the sheet has been changed, or the table has restarted"),
  )
  with_sender("send steps.cut --new-sheet", job => {
    expect tell([]) == [ask_status]
    expect tell([status_of(7)]) == [ask_new_sheet]
    expect tell(answer).is_empty()
    expect hang_up().is_empty()
    expect job.exit_code() == 1 and job.stdout() == "" and job.stderr() == "sender: {message}\n"
  })
}
