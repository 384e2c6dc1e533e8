# Notes

## Open questions about the spec
- **What does the table do with its buffer when the connection drops?** The spec says so only for a
  flameout. Here it does the same: the torch stops and the buffer is discarded, so what the sender
  learns on its return can't go out of date. It doesn't wait for the operator, though.
- **What becomes of the segment that the torch was partway through?** It isn't finished, so it's cut
  again from its start.
- **Does progress have to outlast the table's own process?** The spec doesn't ask for it, so a table
  that restarts has a blank sheet and no flameout. A sender that was running notices, and stops. But
  a new `send` begins at segment 1, and cuts the old metal again if it's still there. The table could
  save its progress, or take no job after it starts until the operator gives `new-sheet`.
- **Should `resume` name the flameout that it's for?** It ends whichever one it finds. So if two
  operators answer one flameout, and the arc goes out again between them, the second ends one that
  nobody has seen.
- **Should a job go on while the sender can't print?** If its output is held up, as by a pager, it
  stops answering pings, and the torch stops until it can print again. It could drop lines instead.

## Rules that must always hold
1. No segment of my job is skipped, even one that was acknowledged and never reached the torch.
2. A finished segment is never cut again.
3. The sender never sends more segments than it has credits for, and the buffer never overflows.
4. Credits from before a flameout or a dropped connection buy nothing.
5. After a flameout, nothing is cut until I resume.
6. My job never picks up from the progress of another job, or of another sheet.
7. The sender says that my job is done only when all of it has been cut.

## Other rules
- The table serves one sender at a time. A second sender of the same job waits its turn, and one with
  another job is refused at once.
- A sender keeps to the sheet that was on the table when it first got through. If that sheet goes,
  even while it's waiting its turn, it stops with 1.
- Sending a job that the sheet already has in full cuts nothing, says so, and exits with 0.
- The sheet can't be changed while a sender is connected, even during a flameout. Stop the sender first.
- A flameout outlasts a reconnection and a change of sheet. `resume` works with no sender connected,
  and is refused if there's no flameout.
- An operator's command is sent once and never retried. If its connection is lost, it can still
  arrive for up to ten seconds. After that, `status` shows whether it took effect.
- Each `--flameout-at` and `--drop-at` happens once in a run of the table, and not once for each sheet.
- A job file with a mistake, or with no cuts, is refused before anything is sent.
- A sheet belongs to the first job that's opened on it, so it takes `scrap` to change the job, even
  if nothing has been finished.
- Moves take no time, and a cut of no length is allowed. Any other cut can take up to a millisecond
  longer than `--speed` says, which shows in a job of very short ones.
