# Notes

## Rules that must always hold
1. No segment of my job is skipped, even one that was acknowledged and never reached the torch, and no
   finished one is cut again. With `--state`, that holds whenever the power fails, and a segment is
   finished once it's saved.
2. The sender never sends more segments than it has credits for, and the buffer never overflows.
   Credits from before a flameout or a dropped connection buy nothing.
3. After a flameout, nothing is cut until I resume. With `--state`, that holds across a restart.
4. My job never picks up from the progress of another job, or of another sheet.
5. The sender says that my job is done only when all of it has been cut.
6. After the table starts, nothing is cut until I've said that the sheet is blank, or the same one.
7. A command that's held up on its way, however it's held up, takes effect within ten seconds or
   never. There's one exception: a command that's saved too late shows after a power cut that comes
   before it's taken back.
8. `send` changes the sheet only with `--new-sheet`, and never gives up an unfinished job.
9. A change of sheet is tried once, even by `send --new-sheet`. It never takes metal for blank if a
   segment was finished in it while the command was on its way.
10. A job file with a mistake, or with no cuts, is refused before anything is sent to the table.
11. A link that carries 960 bytes a second from the table, or a disk that takes 30 ms over each
    save, never costs my job its connection.
12. One `send` never starts at the same segment more than three times, unless it hears of a flameout
    in between.

## Other rules

### Cutting
- A dropped connection stops the torch and discards the buffer, and needs no `resume`.
- A partly cut segment is cut again from its start.
- A start is a `starting` line. It counts even if no segment got through, or the table's restart ended
  it. Reaching a segment by finishing the one before isn't a start.
- A flameout that comes and is resumed while the link is down doesn't begin the count of starts afresh,
  since the sender never hears of it.
- While the sender can't print, the torch stops, and the job goes on once it can.
- The sender prints no `cut` line for a cut that it only learns of on its return, whether it lost the
  connection or its output was blocked.
- A second sender of the same job waits its turn, and one with another job is refused at once.
- Sending a job that the sheet already has in full cuts nothing, says so, and exits with 0.
- Each `--flameout-at` and `--drop-at` happens once in a run of the table, and not once for each sheet.
- Moves take no time, and a cut of no length is allowed. Any other cut can take up to a millisecond
  longer than `--speed` says, which shows in a job of very short ones.

### Sheets
- A sheet belongs to the first job that's opened on it, so it takes `scrap` to change the job, even
  if nothing has been finished.
- A sender keeps to the sheet that was on the table when it first got through, or to the one that its
  `--new-sheet` made. If that sheet goes, even while the sender is waiting its turn, it stops with 1.
- The sheet can't be changed while a sender is connected, even during a flameout. Stop the sender first.
- A partly cut segment doesn't stop a `scrap` that's on its way.
- A client that changes the sheet twice on one connection has its second command judged by the answer
  to its first.
- An `open` on an unknown sheet changes nothing. One that names another sheet is refused for that
  first, so if no sheet was saved, a sender that was running at a restart says that the sheet has
  been changed.

### Commands
- A command's ten seconds count from when it's sent, which is once the table has answered. After that,
  `status` shows whether it took effect.
- Those ten seconds include the command's save. One that's saved too late is taken back and gets no
  answer, even a `flameout`.
- A flameout outlasts a reconnection and a change of sheet. `resume` works with no sender connected,
  and is refused if there's no flameout.
- `flameout` and `resume` work on an unknown sheet, and leave it unknown. With `--state` they're
  saved even if no sheet is. Without it, a flameout from before a restart needs no `resume`.

### Saving
- `same-sheet` holds for one run of the table, so each restart needs it again.
- `--retry-for` covers the whole of an outage, so the time that the table was off and the wait for
  `same-sheet` count together.
- A flameout whose save failed or was interrupted is never printed or reported, but may still need
  `resume` after the restart.
- A segment whose end comes while a flameout is being saved is treated as partly cut.
- A disk that takes seconds over each save can cost the sender its connection.
- A state folder that has lost its file counts as a new one. Other files in it are left alone.
