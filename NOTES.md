# Notes

## Open questions about the spec
- **Should the sender print a `cut` line for a cut that it only learns of on its return?** It doesn't.
  Output that's held up for five seconds costs it its connection, and the reports that it hadn't yet
  read. So up to a buffer's worth of `cut` lines can be missing just before `starting at segment`,
  as after any dropped connection. Printing them would change the output after every drop.

## Rules that must always hold
1. No segment of my job is skipped, even one that was acknowledged and never reached the torch.
2. A finished segment is never cut again.
3. The sender never sends more segments than it has credits for, and the buffer never overflows.
4. Credits from before a flameout or a dropped connection buy nothing.
5. After a flameout, nothing is cut until I resume.
6. My job never picks up from the progress of another job, or of another sheet.
7. The sender says that my job is done only when all of it has been cut.
8. After the table starts, nothing is cut until I've said that the sheet is blank, so a restart never
   gets a finished segment cut again.
9. A command that's held up on its way, however it's held up, takes effect within ten seconds or
   never.

## Other rules
- A dropped connection stops the torch and discards the buffer, and needs no `resume`.
- A partly cut segment is cut again from its start.
- `resume` ends whichever flameout it finds.
- While the sender can't print, the torch stops, and the job goes on once it can. No line is dropped
  for that.
- An `open` on an unknown sheet changes nothing. One that names another sheet is refused for that
  first, so a sender that was running at a restart says that the sheet has been changed.
- `flameout` and `resume` work on an unknown sheet, and leave it unknown. A flameout from before a
  restart needs no `resume`.
- The table serves one sender at a time. A second sender of the same job waits its turn, and one with
  another job is refused at once.
- A sender keeps to the sheet that was on the table when it first got through. If that sheet goes,
  even while it's waiting its turn, it stops with 1.
- Sending a job that the sheet already has in full cuts nothing, says so, and exits with 0.
- The sheet can't be changed while a sender is connected, even during a flameout. Stop the sender first.
- A flameout outlasts a reconnection and a change of sheet. `resume` works with no sender connected,
  and is refused if there's no flameout.
- An operator's command is sent once and never retried. Its ten seconds count from when it's sent,
  which is once the table has answered. After that, `status` shows whether it took effect.
- Each `--flameout-at` and `--drop-at` happens once in a run of the table, and not once for each sheet.
- A job file with a mistake, or with no cuts, is refused before anything is sent.
- A sheet belongs to the first job that's opened on it, so it takes `scrap` to change the job, even
  if nothing has been finished.
- Moves take no time, and a cut of no length is allowed. Any other cut can take up to a millisecond
  longer than `--speed` says, which shows in a job of very short ones.
