// Reads a job file. Each line is `move X Y`, which positions the torch, or `cut X Y`, which is one
// segment from wherever the torch is. A `#` begins a comment.
import codec
import sha256
import /share/geometry { Coordinate, Millimeters, Point, Segment }
import /share/protocol { Job }

pub table Problem | message: LogLine {
  not_a_step      | "expected `move X Y` or `cut X Y`"
  bad_number      | "expected millimeters from -100000 to 100000, with at most three decimal places"
  odd_line_break  | "expected each line to end with LF or CR LF"
  no_start        | "a cut needs a move before it, to say where it starts"
}

pub type Error = bad_line(line_number: Int, problem: Problem) | no_cuts

pub Error is Shown {
  fn text(self) -> LogLine {
    match self {
      :bad_line(line_number, problem) => "line {line_number}: {problem.message}"
      :no_cuts => "the job has no cuts"
    }
  }
}

pub fn parse(text: Str) -> List<Segment> fails Error {
  var segments = List<Segment>(), torch: Point? = none, line_number = 0
  for line in text.trim_prefix("\u{feff}").split('\n') {
    line_number += 1
    add_step(edit segments, edit torch, line) catch problem { fail :bad_line(line_number, problem) }
  }

  if segments.is_empty() { fail :no_cuts }
  segments
}

fn add_step(edit segments: List<Segment>, edit torch: Point?, line: Str) fails Problem {
  // Editors disagree on whether such a break ends the line, and so on where a comment ends.
  if line.trim().chars.any(c => is_line_break(c)) { fail :odd_line_break }

  (step, _) = line.cut('#')
  match step.words().list() {
    [] => {}
    ["move", x, y] => torch = parse_point(x, y)
    ["cut", x, y] => {
      to = parse_point(x, y)
      segments.push(Segment { from: torch else fail :no_start, to })
      torch = to
    }
    else => fail :not_a_step
  }
}

fn is_line_break(c: Char) -> Bool {
  c is '\r' | '\u{b}' | '\u{c}' | '\u{85}' | '\u{2028}' | '\u{2029}'
}

fn parse_point(x: Str, y: Str) -> Point fails Problem {
  Point {
    x: parse_coordinate(x) else fail :bad_number,
    y: parse_coordinate(y) else fail :bad_number,
  }
}

fn parse_coordinate(word: Str) -> Coordinate? { Coordinate.of(try Millimeters.read(word)) }

// A job is known by a hash of its segments. So a sender that's started again finds its progress,
// whatever the file is called by then, and a path that has been edited doesn't.
pub fn identify(segments: [Segment]) -> Job {
  var hash = sha256.Sha256.new()
  for segment in segments {
    for coordinate in [segment.from.x, segment.from.y, segment.to.x, segment.to.y] {
      hash.add(u64.wrap(coordinate.units).be_bytes())
    }
  }

  Job { id: codec.hex(hash.digest()), segments: segments.size }
}
