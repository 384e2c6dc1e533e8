# Notes

## Open questions about the spec
- Should a partly cut segment also stop a `scrap` that was on its way? The ticket lists a changed
  sheet, a job's first opening and a finished segment, so only those do. A `scrap` still works if a
  sender came back to the old job meanwhile, and left again before it finished a segment.
- Should a flameout that the sender never hears of begin its count of starts afresh? One that comes
  and is resumed while the link is down doesn't, because the protocol doesn't tell the sender of it.
  So the sender may give up early, and a new `send` carries on.

## Rules that must always hold
1. No segment of my job is skipped, even one that was acknowledged and never reached the torch.
2. A finished segment is never cut again.
3. The sender never sends more segments than it has credits for, and the buffer never overflows.
4. Credits from before a flameout or a dropped connection buy nothing.
5. After a flameout, nothing is cut until I resume.
6. My job never picks up from the progress of another job, or of another sheet.
7. The sender says that my job is done only when all of it has been cut.
8. After the table starts, nothing is cut until I've said that the sheet is blank, or the same one.
9. A command that's held up on its way, however it's held up, takes effect within ten seconds or
   never.
10. With `--state`, whenever the power fails, my job picks up right after the last finished segment.
    None is skipped, and no finished one is cut again. A segment is finished once it's saved.
11. With `--state`, a flameout ends only when I resume, even across a restart.
12. `send --new-sheet` never gives up an unfinished job.
13. A job file with a mistake leaves the table as it was.
14. Without `--new-sheet`, `send` never changes the sheet.
15. A change of sheet is tried once, even by `send --new-sheet`. It never takes metal for blank if a
    segment was finished in it while the command was on its way.
16. A link that carries 960 bytes a second from the table, or a disk that takes 30 ms over each
    save, never costs my job its connection.
17. Without a flameout, one `send` never starts at the same segment more than three times.

## Other rules
- A dropped connection stops the torch and discards the buffer, and needs no `resume`.
- A partly cut segment is cut again from its start.
- A start is a `starting` line. It counts even if no segment got through, or the table's restart ended
  it. Reaching a segment by finishing the one before isn't a start.
- `resume` ends whichever flameout it finds.
- While the sender can't print, the torch stops, and the job goes on once it can. No line is dropped
  for that.
- The sender prints no `cut` line for a cut that it only learns of on its return.
- An `open` on an unknown sheet changes nothing. One that names another sheet is refused for that
  first, so if no sheet was saved, a sender that was running at a restart says that the sheet has
  been changed.
- `flameout` and `resume` work on an unknown sheet, and leave it unknown. With `--state` they're
  saved even if no sheet is. Without it, a flameout from before a restart needs no `resume`.
- `same-sheet` holds for one run of the table, so each restart needs it again.
- `--retry-for` covers the whole of an outage, so the time that the table was off and the wait for
  `same-sheet` count together.
- A command's ten seconds include its save. One that's saved too late is taken back and gets no
  answer, even a `flameout`.
- A flameout counts once it's saved, so one that a power cut or a failed save overtakes is never
  printed or reported, and needs no `resume`. A segment whose end comes while a flameout is being
  saved is treated as partly cut.
- A disk that takes seconds over each save can cost the sender its connection, like any other stall.
- A state folder that has lost its file counts as a new one. Other files in it are left alone.
- The table serves one sender at a time. A second sender of the same job waits its turn, and one with
  another job is refused at once.
- A sender keeps to the sheet that was on the table when it first got through. If that sheet goes,
  even while it's waiting its turn, it stops with 1. With `--new-sheet`, it keeps to the sheet that it
  made, and from then on a restart is the same as for a plain `send`.
- Sending a job that the sheet already has in full cuts nothing, says so, and exits with 0.
- The sheet can't be changed while a sender is connected, even during a flameout. Stop the sender first.
- A client that changes the sheet twice on one connection has its second command judged by the answer
  to its first.
- A flameout outlasts a reconnection and a change of sheet. `resume` works with no sender connected,
  and is refused if there's no flameout.
- An operator's command is sent once and never retried. Its ten seconds count from when it's sent,
  which is once the table has answered. After that, `status` shows whether it took effect.
- Each `--flameout-at` and `--drop-at` happens once in a run of the table, and not once for each sheet.
- A job file with a mistake, or with no cuts, is refused before anything is sent.
- A sheet belongs to the first job that's opened on it, so it takes `scrap` to change the job, even
  if nothing has been finished.
- Moves take no time, and a cut of no length is allowed. Any other cut can take up to a millisecond
  longer than `--speed` says, which shows in a job of very short ones.
