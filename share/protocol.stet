// The messages that the table and its clients exchange. Each is one JSON object in one frame.
import json { Json }
import ./frames
import ./geometry { Segment }

// Numbers stay below 2^53, so that any JSON reader gets them exactly.
pub const max_number = (1 << 53) - 1

// Names the sheet of metal on the table. A table that restarts has a different one, unless it has
// saved its sheet. Each change of sheet adds one.
pub type SheetId = Int where 0 <= it <= max_number

// A job's segments are numbered from 1, so the number of the last one that was cut is also how many
// have been cut.
pub type Count = Int where 0 <= it <= max_number

// Credits belong to an epoch, and each interruption ends one.
pub type Epoch = Int where 0 <= it <= max_number

pub const max_buffer_size = 256

// The table pings a sender this often, and the sender answers each with a pong. It also sends one
// after any other report, if it has been silent for that long. Either takes the connection for dead
// once the other has been silent for `silence_limit`.
pub const ping_interval = 1s
pub const silence_limit = 5s

// A command that's held up for longer than this is never run.
pub const command_time_limit = 10s

pub type JobId = Text where 1 <= it.size <= 64 and it.bytes.all(c => c is '0'..='9' | 'a'..='z')

pub data Job { id: JobId, segments: Count }

// From a client to the table.
pub type Request = open(Open) | segment(Delivery) | pong | command(Operate)

pub Request is Json { tag = :member("type") }

// Asks to cut a job. It's refused if it names a sheet that's no longer on the table, or else if the
// sheet has another job, or else if the sheet is unknown.
pub data Open { job: Job, sheet: SheetId? = none }

// One segment, which spends one credit of that epoch.
pub data Delivery { epoch: Epoch, number: Count, segment: Segment }

pub data Operate { command: Command }

// `new_sheet` refuses to take off a sheet whose job is unfinished, and `scrap` doesn't. Both
// are refused if the sheet, its job or its last cut has changed since the client's first answer.
// `same_sheet` says that the metal lies just as it did when the sheet was saved.
pub type Command = status | flameout | resume | new_sheet | scrap | same_sheet

// From the table to a client.
pub type Report =
  | opened(Opened)
  | start(Start)
  | credit(Credit)
  | ack(Numbered)  // The segment has arrived. It may never reach the torch.
  | cut(Numbered)  // The segment has been fully cut.
  | flameout(Flameout)
  | ping
  | status(Status)
  | refused(Refused)

pub Report is Json { tag = :member("type") }

pub data Opened { sheet: SheetId }

// Begins an epoch, with no credits. The next segment to send is the one after `last_cut`.
pub data Start { epoch: Epoch, last_cut: Count }

pub data Credit { epoch: Epoch, count: CreditCount }
pub type CreditCount = Int where 1 <= it <= max_buffer_size

pub data Numbered { number: Count }

// The arc is out, the buffer is gone and all credits are void. A `start` follows when the operator
// resumes.
pub data Flameout { last_cut: Count }

// The table starts with a sheet that's unknown, or unconfirmed if one was saved. It's known once
// the operator has given `new_sheet`, `scrap` or `same_sheet`.
pub type SheetState = unknown | unconfirmed | known

pub data Status {
  sheet: SheetId,
  is_sheet_known: Bool,           // These two flags are how a SheetState is written on the wire.
  has_saved_sheet: Bool = false,  // True just while the sheet is unconfirmed.
  job: Job?,
  last_cut: Count,
  buffered: Count,
  has_sender: Bool,
  is_flamed_out: Bool,
}

pub fn Status.sheet_state(self) -> SheetState {
  if @has_saved_sheet { :unconfirmed } else if @is_sheet_known { :known } else { :unknown }
}

// The table closes the connection after this.
pub data Refused { reason: Refusal }

pub table Refusal   | message: LogLine {
  malformed         | "the table didn't understand the message"
  unexpected        | "the table didn't expect that message"
  no_credit         | "a segment was sent without a credit"
  out_of_order      | "a segment was sent out of order"
  busy              | "a sender is using the table"
  other_job         | "the sheet on the table belongs to another job"
  other_sheet       | "the sheet has been changed, or the table has restarted"
  unknown_sheet     | "the table doesn't know what has been cut; put on a blank sheet and give `new-sheet`"
  unconfirmed_sheet | "the table has restarted; check the sheet and give `same-sheet`"
  nothing_saved     | "there's no saved sheet to confirm"
  not_flamed_out    | "there's no flameout to resume from"
  unfinished        | "the job on this sheet isn't finished"
  used              | "the table has been used since the command was given"
}

// Whether the bytes are exactly one frame, which holds this message.
pub spec fn carries<T: Json>(frame: [u8], message: T) -> Bool {
  frames.is_frame(frame) and json.means(frame[2..], message)
}

pub fn Request.frame(self) -> List<u8> {
  claim carries(result, self)

  frames.wrap(json.encode(self))
}

pub fn Report.frame(self) -> List<u8> {
  claim carries(result, self)

  frames.wrap(json.encode(self))
}

pub fn Request.parse(body: [u8]) -> Request? {
  claim every request: Request {
    (result == request) == (is_utf8(body) and json.means(body, request))
  }

  json.try_decode<Request>(try body.utf8())
}

pub fn Report.parse(body: [u8]) -> Report? {
  claim every report: Report {
    (result == report) == (is_utf8(body) and json.means(body, report))
  }

  json.try_decode<Report>(try body.utf8())
}

// A message reads back as it was written, whatever follows it.
pub fn request_reads_back(request: Request, following: [u8]) -> Bool {
  claim succeeds and result

  input = request.frame() + following
  frames.first_body(input) is some(body) and Request.parse(body) == request
}

pub fn report_reads_back(report: Report, following: [u8]) -> Bool {
  claim succeeds and result

  input = report.frame() + following
  frames.first_body(input) is some(body) and Report.parse(body) == report
}

test "every request fits in a frame and reads back" (request: Request) {
  frame = request.frame()
  expect frames.first_body(frame) is some(body) and Request.parse(body) == request
}

test "every report fits in a frame and reads back" (report: Report) {
  frame = report.frame()
  expect frames.first_body(frame) is some(body) and Report.parse(body) == report
}
