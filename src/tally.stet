// What the reports on one connection add up to. This is only for claims: it says in which order
// reports may come, and what a sender that has heard them knows.
import /share/protocol { Report }

pub type Phase = unopened | opened | running | flamed_out

pub spec data Tally {
  phase: Phase = :unopened,
  sheet: Int = 0,
  epoch: Int = -1,  // Of the latest `start`.
  last_cut: Int = 0,
  last_acked: Int = 0,
  last_credited: Int = 0,  // The epoch's credits reach as far as this segment.
}

// Returns none if a report is repeated or out of order, or shows that an earlier one is missing.
pub spec fn of(reports: [Report]) -> Tally? {
  claim if result is some(tally) { (tally.phase is :running | :flamed_out or tally.epoch == -1) }

  latest = reports.last() else return Tally {}
  before = of(reports[..reports.size - 1]) else return none
  if may_follow(before, latest) { add(before, latest) } else { none }
}

pub spec fn may_follow(tally: Tally, report: Report) -> Bool {
  match (tally.phase, report) {
    (:unopened, :opened(_)) | (:opened, :start(_) | :flameout(_)) => true
    (:flamed_out, :start(start)) => start.last_cut == tally.last_cut and start.epoch > tally.epoch
    (:running | :flamed_out, :flameout(flameout)) => flameout.last_cut == tally.last_cut
    (:running, :credit(credit)) => credit.epoch == tally.epoch
    (:running, :ack(ack)) => ack.number == tally.last_acked + 1 <= tally.last_credited
    (:running, :cut(cut)) => cut.number == tally.last_cut + 1 <= tally.last_acked
    else => false
  }
}

pub spec fn add(tally: Tally, report: Report) -> Tally {
  match report {
    :opened(opened) => Tally { ..tally, phase: :opened, sheet: opened.sheet }
    :start(start) => Tally {
      phase: :running,
      sheet: tally.sheet,
      epoch: start.epoch,
      last_cut: start.last_cut,
      last_acked: start.last_cut,
      last_credited: start.last_cut,
    }
    :flameout(flameout) => Tally { ..tally, phase: :flamed_out, last_cut: flameout.last_cut }
    :credit(credit) => Tally { ..tally, last_credited: tally.last_credited + credit.count }
    :ack(ack) => Tally { ..tally, last_acked: ack.number }
    :cut(cut) => Tally { ..tally, last_cut: cut.number }
    :ping | :status(_) | :refused(_) => tally
  }
}

// ## A lemma, for src/together.stet

// Later reports keep the sheet, and take back no cut and no epoch. Within an epoch, they take back
// no credit.
pub proof fn carries_on(earlier: [Report], later: [Report]) {
  require of(earlier + later) is not none

  spec was = of(earlier) else Tally {}
  spec now = of(earlier + later) else Tally {}
  claim of(earlier) is not none and now.epoch >= was.epoch
  claim if was.phase is not :unopened { now.phase is not :unopened and now.sheet == was.sheet }
  claim if was.phase is :running | :flamed_out {
    now.phase is :running | :flamed_out and now.last_cut >= was.last_cut
  }

  claim if now.phase is :running and now.epoch == was.epoch {
    was.phase is :running
      and now.last_credited >= was.last_credited
      and every report in later { report is not :start(_) | :flameout(_) }
  }

  // With nothing in the buffer, nothing is cut until a segment arrives.
  claim if has_empty_buffer(was) and every report in later { report is not :ack(_) } {
    has_empty_buffer(now) and now.last_cut == was.last_cut
  }

  if later.size > 0 { carries_on(earlier, later[..later.size - 1]) }
}

pub spec fn has_empty_buffer(tally: Tally) -> Bool {
  tally.phase is :flamed_out or (tally.phase is :running and tally.last_acked == tally.last_cut)
}
