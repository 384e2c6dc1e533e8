// Changes the sheet for `send --new-sheet`. The operator has vouched for one piece of metal, so a
// sender that has had to wait must not take another job's sheet for that one.
import settings
import tasks
import /share/protocol { SheetId, Status, command_time_limit }
import ./link { Link }
import ./operator
import ./retry { Outage, wait_to_retry }

// What one connection leaves for the next.
type Attempts {
  first: Status? = none,  // How the table stood when the sender first got through.
  // When a command was sent that may have been run, or yet be.
  unanswered_at: MonotonicTime? = none,
}

// Prints the line that `new-sheet` does, and returns the blank sheet. It gives up when it has gone
// for `patience` without changing the sheet.
pub fn change_sheet(address: settings.Peer, patience: Duration) -> SheetId fails link.Error {
  // It never gives `scrap`, and the table refuses `new_sheet` for an unfinished job.
  claim before Link.ask(_, command) { command is :status | :new_sheet }
  claim never uses Link.send except [Link.ask]

  // It asks for a change only while every status so far has shown one sheet, with nothing left to
  // cut and no new job. So it never knowingly changes the sheet twice, or after another's work.
  claim before Link.ask(_, command) {
    if command is :new_sheet {
      last Link.ask returned now
        and (now.job is none or now.last_cut >= (now.job?.segments else 0))
        and has_only_seen(now)
    }
  }

  // What it returns is a blank sheet, and the next after any other that it has seen.
  claim if succeeds {
    last Link.ask returned now
      and now.sheet == result
      and now.job is none
      and every Link.ask returned seen { seen == now or seen.sheet + 1 == result }
  }

  var attempts = Attempts {}, outage: Outage? = none
  loop {
    invariant has_only_seen(attempts.first)

    outcome = change_on_one_connection(address, edit attempts) catch e {
      if not e.may_pass() { fail e }
      wait_to_retry(edit outage, e, patience)
      continue
    }

    match outcome {
      :changed(status) => {
        operator.print_status(status)
        return status.sheet
      }
      :in_doubt(time_left) => if tasks.sleep(time_left) is not :woke { fail :lost }
    }
  }
}

// Whether each answer so far has shown this sheet, with this job.
spec fn has_only_seen(status: Status?) -> Bool {
  every Link.ask returned seen {
    status is some(one) and seen.sheet == one.sheet and seen.job == one.job
  }
}

// While it's in doubt, an earlier command may still be on its way. If the sender gave another, that
// one could arrive after a short job, and have the table take the cut metal for blank.
type Outcome = changed(Status) | in_doubt(Duration)

fn change_on_one_connection(address: settings.Peer, edit attempts: Attempts) -> Outcome
    fails link.Error {
  // A command that had run out by now shows in the status, or never will.
  began = Clock.monotonic()
  var to_table = link.connect(address)
  now = to_table.ask(:status)
  first = copy (attempts.first else now)
  attempts.first = first

  if attempts.unanswered_at is not none and is_next_blank(first, now) { return :changed(now) }
  check_may_replace(first, now)
  if attempts.unanswered_at is some(sent) and began - sent < command_time_limit {
    return :in_doubt(command_time_limit - (began - sent))
  }

  attempts.unanswered_at = Clock.monotonic()
  changed = to_table.ask(:new_sheet) catch e {
    if e is :refused(_) { attempts.unanswered_at = none }
    fail e
  }

  // The command names no sheet, so only its answer shows that nobody else's came just before it.
  if not is_next_blank(first, changed) { fail :refused(:other_sheet) }
  :changed(changed)
}

// The table would call itself busy while another sender was cutting, and then change the sheet that
// had just been cut. So an unfinished job is refused here.
fn check_may_replace(first: Status, now: Status) fails link.Error {
  if now.job is some(job) and now.last_cut < job.segments { fail :refused(:unfinished) }
  if now.sheet != first.sheet { fail :refused(:other_sheet) }
  if now.job != first.job { fail :refused(:other_job) }
}

fn is_next_blank(first: Status, now: Status) -> Bool {
  now.sheet == first.sheet + 1 and now.job is none
}
