// Changes the sheet for `send --new-sheet`. The operator has vouched for one piece of metal, so a
// sender that has had to wait must not take another job's sheet for that one.
import settings
import /share/protocol { SheetId, Status }
import ./link
import ./operator
import ./retry { Outage, wait_to_retry }

// Prints the line that `new-sheet` does, and returns the blank sheet. It gives up when it has gone
// for `patience` without changing the sheet.
pub fn change_sheet(address: settings.Peer, patience: Duration) -> SheetId fails link.Error {
  var first: Status? = none, outage: Outage? = none
  loop {
    status = change_on_one_connection(address, edit first) catch e {
      if not e.may_pass() { fail e }
      wait_to_retry(edit outage, e, patience)
      continue
    }

    operator.print_status(status)
    return status.sheet
  }
}

// `first` is how the table stood when the sender first got through.
fn change_on_one_connection(address: settings.Peer, edit first: Status?) -> Status
    fails link.Error {
  var to_table = link.connect(address)
  now = to_table.ask(:status)
  was = first else now
  first = copy was
  check_may_replace(was, now)

  // The command names no sheet, so only its answer shows that nobody else's came just before it.
  changed = to_table.ask(:new_sheet)
  if not is_next_blank(was, changed) { fail :refused(:other_sheet) }
  changed
}

// The table would call itself busy while another sender was cutting, and then change the sheet that
// had just been cut. So an unfinished job is refused here.
fn check_may_replace(first: Status, now: Status) fails link.Error {
  if now.job is some(job) and now.last_cut < job.segments { fail :refused(:unfinished) }
  if now.sheet != first.sheet { fail :refused(:other_sheet) }
  if now.job != first.job { fail :refused(:other_job) }
}

fn is_next_blank(first: Status, now: Status) -> Bool {
  now.sheet == first.sheet + 1 and now.job is none
}
