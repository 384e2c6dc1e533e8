// Changes the sheet for `send --new-sheet`. The operator has vouched for the metal that's on the
// table now, so there's one try. By a later one, that metal could have another job's cuts in it.
import settings
import /share/protocol { SheetId, Status }
import ./link { Link }
import ./operator

// Prints the line that `new-sheet` does, and returns the blank sheet.
pub fn change_sheet(address: settings.Peer) -> SheetId fails link.Error {
  // It never gives `scrap`, and the table refuses `new_sheet` for an unfinished job.
  claim before Link.ask(_, command) { command is :status | :new_sheet }
  claim never uses Link.send except [Link.ask]

  // It asks for a change only when the table has just shown nothing left to cut.
  claim before Link.ask(_, command) {
    if command is :new_sheet {
      last Link.ask returned now and (now.job is none or now.last_cut >= (now.job?.segments else 0))
    }
  }

  // What it returns is the blank sheet that its own command made, the next after the one it found.
  claim if succeeds {
    last Link.ask returned now
      and Link.ask(command: :new_sheet) returned now
      and now.sheet == result
      and now.job is none
      and every Link.ask returned seen { seen == now or seen.sheet + 1 == result }
  }

  operator.give(address, :new_sheet, check_finished, check_next_blank).sheet
}

// While another sender was cutting, the table would only call itself busy.
fn check_finished(found: Status) fails link.Error {
  if found.job is some(job) and found.last_cut < job.segments { fail :refused(:unfinished) }
}

// Today's table refuses with `used` if another change of sheet came first, so it always passes
// this. But an older table doesn't, and the protocol has no version to tell them apart. On one of
// those, a skipped number means that the metal may have another job's cuts in it. This check is
// also what proves the last claim above, whatever the table does.
fn check_next_blank(found: Status, answer: Status) fails link.Error {
  if answer.sheet != found.sheet + 1 or answer.job is not none { fail :refused(:other_sheet) }
}
