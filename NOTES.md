# Notes

## Open questions about the spec
- **What does the table do with its buffer when the connection drops?** The spec says so only for a
  flameout. Here it does the same: the torch stops and the buffer is discarded, so what the sender
  learns on its return can't go out of date. It doesn't wait for the operator, though.
- **What becomes of the segment that the torch was partway through?** It isn't finished, so it's cut
  again from its start.
- **Does progress have to outlast the table's own process?** The spec doesn't ask for it, so a table
  that restarts has a blank sheet. A sender that was cutting notices, and stops.

## Rules that must always hold
1. No segment of my job is skipped, even one that was acknowledged and never reached the torch.
2. A finished segment is never cut again.
3. The sender never sends more segments than it has credits for, and the buffer never overflows.
4. Credits from before a flameout or a dropped connection buy nothing.
5. After a flameout, nothing is cut until I resume.
6. My job never picks up from the progress of another job, or of another sheet.
7. The sender says that my job is done only when all of it has been cut.

## Other rules
- The table serves one sender at a time. A second sender of the same job waits its turn, and one with
  another job is refused at once.
- A sender keeps to the sheet that was on the table when it first got through. If that sheet goes,
  even while it's waiting its turn, it stops with 1.
- Sending a job that the sheet already has in full cuts nothing, says so, and exits with 0.
- The sheet can't be changed while a sender is connected, even during a flameout. Stop the sender first.
- A flameout outlasts a reconnection and a change of sheet. `resume` works with no sender connected,
  and is refused if there's no flameout.
- An operator's command is sent once and never retried. If its connection is lost, it can still
  arrive for up to ten seconds. After that, `status` shows whether it took effect.
- Each `--flameout-at` and `--drop-at` happens once in a run of the table, and not once for each sheet.
- A job file with a mistake, or with no cuts, is refused before anything is sent.
- Moves take no time, and a cut of no length is allowed.
