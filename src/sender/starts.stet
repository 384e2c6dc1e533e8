// Limits how often a `send` starts at one segment, since each start burns the same place again.
import /share/protocol { Report }
import ./link

pub type Starts {
  numbers: List<Int> = [],  // The segment of each start since the last flameout.
}
  claim every number in @numbers { @numbers.count(other => other == number) <= 3 }

pub fn Starts.new() -> Starts {
  claim result.numbers.is_empty()

  Starts {}
}

// Fails at a `start` that would be one too many.
pub fn Starts.hear(edit self, report: Report) fails link.Error {
  claim match report {
    :start(start) => if (old @numbers).count(other => other == start.last_cut + 1) < 3 {
      succeeds and @numbers == old @numbers + [start.last_cut + 1]
    } else {
      fails :stuck(number) and number == start.last_cut + 1
    }
    :flameout(_) => succeeds and @numbers.is_empty()
    else => succeeds and @numbers == old @numbers
  }

  if report is :flameout(_) { @numbers.clear() }
  :start(start) = report else return
  number = start.last_cut + 1
  if @numbers.count(other => other == number) >= link.max_starts { fail :stuck(number) }
  @numbers.push(number)
}
