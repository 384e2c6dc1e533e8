// Limits how often a `send` starts at one segment, since each start burns the same place again.
import /share/protocol { Report }

// How often one `send` may start at the same segment, without a flameout.
const max_starts = 3

pub data Stuck { segment: Int }

pub Stuck is Shown {
  fn text(self) -> LogLine {
    "segment {@segment} was started {max_starts} times and never finished; check the link"
  }
}

// A job never goes back to an earlier segment, so only the latest one's starts are counted.
pub type Starts {
  pub readonly segment: Int = 1,
  count: Int = 0,
  numbers: ProofOnly<List<Int>> = proof_only([]),  // The segment of each since the last flameout.
}
  claim every number in @numbers { @numbers.count(other => other == number) <= 3 }

  // The count is all that the limit needs of that history.
  claim @count == @numbers.count(number => number == @segment)
  claim every number in @numbers { number <= @segment }

pub fn Starts.new() -> Starts {
  claim result.numbers.is_empty() and result.segment == 1

  Starts {}
}

// Fails at a `start` that would be one too many.
pub fn Starts.hear(edit self, report: Report) fails Stuck {
  proved require if report is :start(start) { start.last_cut + 1 >= @segment }
  claim @segment == if report is :start(start) { start.last_cut + 1 } else { old @segment }
  claim match report {
    :start(start) => if (old @numbers).count(other => other == start.last_cut + 1) < 3 {
      succeeds and @numbers == old @numbers + [start.last_cut + 1]
    } else {
      fails Stuck { segment } and segment == start.last_cut + 1
    }
    :flameout(_) => succeeds and @numbers.is_empty()
    else => succeeds and @numbers == old @numbers
  }

  if report is :flameout(_) { self = Starts { segment: @segment } }
  :start(start) = report else return
  segment = start.last_cut + 1
  earlier = if segment == @segment { @count } else { 0 }
  if earlier >= max_starts { fail Stuck { segment } }
  self = Starts { segment, count: earlier + 1, numbers: proof_only(@numbers + [segment]) }
}
