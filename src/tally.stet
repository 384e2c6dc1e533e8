// What the reports on one connection add up to. This is only for claims: it says in which order
// reports may come, and what a sender that has heard them knows.
import /share/protocol { Report }

pub type Phase = unopened | opened | running | flamed_out

pub spec data Tally {
  phase: Phase = :unopened,
  sheet: Int = 0,
  epoch: Int = -1,  // Of the latest `start`.
  last_cut: Int = 0,
  last_acked: Int = 0,
  last_credited: Int = 0,  // The epoch's credits reach as far as this segment.
}

// Returns none if a report is repeated or out of order, or shows that an earlier one is missing.
pub spec fn of(reports: [Report]) -> Tally? {
  latest = reports.last() else return Tally {}
  before = of(reports[..reports.size - 1]) else return none
  if may_follow(before, latest) { add(before, latest) } else { none }
}

pub spec fn may_follow(tally: Tally, report: Report) -> Bool {
  match (tally.phase, report) {
    (:unopened, :opened(_)) | (:opened, :start(_) | :flameout(_)) => true
    (:flamed_out, :start(start)) => start.last_cut == tally.last_cut and start.epoch > tally.epoch
    (:running | :flamed_out, :flameout(flameout)) => flameout.last_cut == tally.last_cut
    (:running, :credit(credit)) => credit.epoch == tally.epoch
    (:running, :ack(ack)) => ack.number == tally.last_acked + 1 <= tally.last_credited
    (:running, :cut(cut)) => cut.number == tally.last_cut + 1 <= tally.last_acked
    else => false
  }
}

pub spec fn add(tally: Tally, report: Report) -> Tally {
  match report {
    :opened(opened) => Tally { ..tally, phase: :opened, sheet: opened.sheet }
    :start(start) => Tally {
      phase: :running,
      sheet: tally.sheet,
      epoch: start.epoch,
      last_cut: start.last_cut,
      last_acked: start.last_cut,
      last_credited: start.last_cut,
    }
    :flameout(flameout) => Tally { ..tally, phase: :flamed_out, last_cut: flameout.last_cut }
    :credit(credit) => Tally { ..tally, last_credited: tally.last_credited + credit.count }
    :ack(ack) => Tally { ..tally, last_acked: ack.number }
    :cut(cut) => Tally { ..tally, last_cut: cut.number }
    :ping | :status(_) | :refused(_) => tally
  }
}
