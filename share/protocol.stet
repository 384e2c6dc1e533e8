// The messages that the table and its clients exchange. Each is one JSON object in one frame.
import json { Json }
import ./frames

// Numbers stay below 2^53, so that any JSON reader gets them exactly.
pub const max_number = (1 << 53) - 1

// Names the sheet of metal on the table. A table that restarts has a different one.
pub type SheetId = Int where 0 <= it <= max_number

// From a client to the table.
pub type Request = command(Operate)

pub Request is Json { tag = :member("type") }

pub data Operate { command: Command }
pub type Command = status

// From the table to a client.
pub type Report = status(Status) | refused(Refused)

pub Report is Json { tag = :member("type") }

pub data Status { sheet: SheetId }

// The table closes the connection after this.
pub data Refused { reason: Refusal }

pub table Refusal | message: Str {
  malformed       | "the table didn't understand the message"
}

pub fn Request.frame(self) -> List<u8> { frames.wrap(json.encode(self)) }

pub fn Report.frame(self) -> List<u8> { frames.wrap(json.encode(self)) }

pub fn Request.parse(body: [u8]) -> Request? { json.try_decode<Request>(try body.utf8()) }

pub fn Report.parse(body: [u8]) -> Report? { json.try_decode<Report>(try body.utf8()) }

test "every request fits in a frame and reads back" (request: Request) {
  frame = request.frame()
  expect frames.first_body(frame) is some(body) and Request.parse(body) == request
}

test "every report fits in a frame and reads back" (report: Report) {
  frame = report.frame()
  expect frames.first_body(frame) is some(body) and Report.parse(body) == report
}
