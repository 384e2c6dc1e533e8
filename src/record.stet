// What the table remembers across a restart.
import /share/protocol { Count, Epoch, Job, SheetId }

pub data Record {
  sheet: Sheet?,  // None until the operator has put one on.
  is_flamed_out: Bool,
  next_epoch: Epoch,  // No sender has been given this epoch, or a later one.
}

pub data Sheet { id: SheetId, job: Job?, last_cut: Count } where last_cut <= (job?.segments else 0)

// That of a table which has never run.
pub const empty = Record { sheet: none, is_flamed_out: false, next_epoch: 0 }
