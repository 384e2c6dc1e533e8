fn described(text: Str) -> List<Text> { parse(text).map(segment => segment.describe()) }

fn job_in(text: Str) -> Job { identify(parse(text)) }

test "each cut starts where the last step ended" {
  expect described("# A plate\nmove 0 0\ncut 10 0\n\n  cut\t10 -2.5 # down\nmove 5 5\ncut 6 5.001")
    == ["0,0 -> 10,0", "10,0 -> 10,-2.5", "5,5 -> 6,5.001"]
}

test "a file from Windows reads the same" {
  expect described("\u{feff}move 0 0\r\ncut 1 2\r\n") == ["0,0 -> 1,2"]
}

test "steps aren't lost in a comment that ends with a bare carriage return" {
  rest = each("# The hole\rmove 9 9\ncut 9 8\n", "# The outline\rcut 2 2\rcut 3 3\r")
  expect parse("move 0 0\ncut 1 1\n{rest}") fails :bad_line(3, :odd_line_break)
}

test "a mistake is reported with its line" {
  expect parse("cut 1 1") fails :bad_line(1, :no_start)
  expect parse("move 0 0\n\n{each("cut 1", "cut 1 2 3", "arc 1 2")}") fails :bad_line(
    3,
    :not_a_step,
  )
  expect parse(
    "move 0 0\ncut 1 {each("x", "1,5", "0.0001", "100000.001", "-100001")}"
  ) fails :bad_line(2, :bad_number)
  expect parse(each("", "# nothing\n", "move 1 1")) fails :no_cuts
}

test "any segments can be written to a file and read back" (first: Segment, rest: List<Segment>) {
  segments: List<Segment> = [first] + rest
  lines = segments.map(it => "move {it.from.x} {it.from.y}\ncut {it.to.x} {it.to.y}\n")
  expect parse(lines.join("")) == segments
}

// All that Unicode counts as the end of a line.
table Ending      | characters: Str {
  line_feed       | "\n"
  windows         | "\r\n"
  carriage_return | "\r"
  vertical_tab    | "\u{b}"
  form_feed       | "\u{c}"
  next_line       | "\u{85}"
  line_separator  | "\u{2028}"
  paragraph       | "\u{2029}"
}

test "however its lines end, a file is read in full or refused" (
  cuts: List<(Point, Bool)>,
  odd_line: u8,
) {
  ending = each(Ending.all)
  var text = "move 0 0\ncut 1 1\n", points: List<Point> = [Point { x: 1, y: 1 }]
  for i, (to, has_comment) in cuts {
    text.add("cut {to.x} {to.y}{if has_comment { " # Ø 10" } else { "" }}")
    text.add(if i == Int(odd_line) % cuts.size { ending.characters } else { "\n" })
    points.push(to)
  }

  segments = parse(text) catch _ {
    expect ending is not :line_feed | :windows
    return
  }

  expect segments.map(segment => segment.to) == points
}

test "a job's identity follows its segments, and not how they're written" {
  job = job_in("move 0 0\ncut 1 2")
  expect job == job_in("# v2\nmove 9 9\nmove 0 0\ncut 1.0 2.000\n")
  expect job != job_in(each("move 0 0\ncut 2 1", "move 1 2\ncut 0 0", "move 0 0.001\ncut 1 2"))
}

test "changing any one coordinate, or the order of the cuts, makes another job" (
  earlier: List<Segment>,
  segment: Segment,
  later: List<Segment>,
  value: Coordinate,
) {
  (from, to) = (segment.from, segment.to)
  edited = each(
    Segment { from: Point { ..from, x: value }, to },
    Segment { from: Point { ..from, y: value }, to },
    Segment { from, to: Point { ..to, x: value } },
    Segment { from, to: Point { ..to, y: value } },
  )
  is_same = edited == segment
  expect (identify(earlier + [edited] + later).id == identify(earlier + [segment] + later).id)
    == is_same
  expect (identify([segment, edited]).id == identify([edited, segment]).id) == is_same
}
