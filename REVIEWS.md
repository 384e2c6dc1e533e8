# Reviews

## 2027-01-06, at fad3280
I found two bugs. Both need `--state` and a slow disk, and neither skips or repeats a segment.

To slow the disk, I started the built table under this, which adds N microseconds to each sync. A save
has two.

    strace -D -f -o /dev/null -e inject=fsync,fdatasync:delay_exit=N tmp/table ...

### Bug 1: the sender loses its connection to a healthy table
- **Input.** A table with `--state FOLDER --buffer 256 --speed 1000000`, and N = 15000, so a save takes
  about 30 ms, as on a hard disk. The job is `move 0 0`, and then `cut 0.5 0` and `cut 0 0` in turn, for
  1,000 cuts. Give `send FILE --new-sheet`. At an ordinary speed, 1,000 lines of `cut 0 0` do the same.
- **Right answer.** One connection, and `cut 1 of 1000` to `cut 1000 of 1000`. Nothing has failed.
  README.md says that a ping is sent each second and each report goes out promptly. NOTES.md allows cuts
  of no length, and excuses only a disk that takes seconds over each save.
- **What it did.** The sender said `lost the connection to the table` 4 times in 35 s while the torch
  was cutting, and printed 182 of its 1,000 `cut` lines (119 with cuts of no length). The job did finish.
  With cuts of no length and `--retry-for 1s`, it exited with 1 and `a sender is using the table`, though
  there was no other sender, and the job stopped at 835 of 1,000.
- It didn't happen with `--buffer 8`, on a fast disk, or with cuts that take 5 microseconds or more.

### Bug 2: a command that's saved too late can still take effect, after a power cut
- **Input.** Save a sheet with 5 of the bracket's 15 segments cut (`--flameout-at 6`). Start the table on
  that folder with N = 11000000, which is a disk that has all but stopped. Give `scrap`, which exits with
  1 and `lost the connection to the table`. 15 s after giving it, `kill -9` the table, start it again,
  and give `status`.
- **Right answer.** `flamed out; sheet unknown; saved: 5 of 15 cut`. By rule 9 of NOTES.md, a command takes
  effect within ten seconds or never, however it's held up. This one hadn't by then: a kill at 10.5 s
  gives the right answer, and so does one at 50 s.
- **What it did.** `flamed out; sheet unknown; saved: blank sheet`, with a kill at 15 s or 25 s. The job's
  progress is gone.

### For the owner to decide
I saw each of these happen. README.md or NOTES.md already names all but the last.
1. **Two waiting `send --new-sheet` cut the same metal twice.** Start two of a short job, half a second
   apart, while the table is off, and then start the table. It cut the job twice, with no time to change
   the metal, and both exited with 0, in 5 runs of 5. Started at the same instant, one cut or neither did.
2. **A delayed `--new-sheet` marks cut metal as blank.** A relay held its command while another job was cut.
   The sender exited with 1, but `status` said `idle; blank sheet`, and a plain `send` cut that metal again.
3. **A late `resume` ends a flameout that nobody has seen.** With flameouts at 6 and 7, two operators answered
   the first. One's command arrived 2 s later, and ended the second.
4. **Anyone who can reach the table can cut in my job.** While my sender was stopped, a stranger gave
   `resume`, took the job's id from `status`, and cut `1,1 -> 9,9` as segment 6. My `send` went on from 7,
   and said `done: 15 of 15 cut`.
5. **An old copy of the state folder is believed.** After `same-sheet`, segments 6 to 15 were cut again. Nor
   is a folder noticed that's replaced by a copy while in use. A second table then starts on it, and each
   overwrites the other's record.
6. **The table drops its `cut` lines if nobody reads them.** With its output in a pipe that wasn't read for
   25 s, it cut 6,000 segments and printed 3,558. That's the server library's way: it warns on standard
   error, and exits with 101 when it's stopped. The sender, by contrast, stops the torch and drops nothing.

### What else I tried, and found right
All of it was on the built programs.
- Job files with odd numbers, line ends, encodings and names, at the coordinates' limits, joined to
  themselves, and through a link or a pipe. Options at their limits. 2,000,000 segments took 22 s.
- Random flameouts, drops, killed senders and clean restarts in a job of 2,000 segments, with buffers of 1,
  8 and 256. Each segment was cut once. So were those of a job with 31 `kill -9`s, as far as the output
  shows: 7 of its 1,500 lines were lost, as README.md allows.
- A flameout and a drop on the last segment, a flameout of two minutes, and a cut of two minutes.
- `--new-sheet` with its command lost or late, or its answer lost, and three senders at once, 40 times.
- Bad frames, HTTP and 500 idle connections during a job.
- A state file cut short at every length, or removed, and a second table on a link to the same folder.

## 2027-01-06, second review, at 4df45cf
I looked where the review above didn't: slow links, failed saves, signals, floods and the wire. I found
two more bugs. Both need unusual conditions, and neither skips a segment or repeats a finished one. The
code hasn't changed, so bugs 1 and 2 are still open.

### Bug 3: on a link that's slow toward the sender, a job never gets past segment 1
- **Input.** A table with `--buffer 256`, at the default speed. A relay passes the table's bytes on at 960
  a second, as a 9600 baud line would, and the sender's at once. It loses nothing. The job is `move 0 0`,
  and then `cut 500 0` and `cut 0 0` in turn, for 300 cuts of 10 s each. Give
  `send FILE --new-sheet --retry-for 5s`.
- **Right answer.** One connection, and 11 segments cut after two minutes. The link is up, both programs
  are running, and the job's reports need only a small part of the link on average.
- **What it did.** After two minutes, no segment was finished. The sender had said `lost the connection to
  the table` 15 times and `starting at segment 1 of 300` 16 times, and was still trying. Each time, the
  torch went over the first part of segment 1 again.
- With 1,000 cuts of 1 mm, the job finished, but with 4 lost connections and only 28 of its `cut` lines.
- It didn't happen with `--buffer` 8 or 128, at 1,920 bytes a second, or with both ways at 960.

### Bug 4: a flameout whose save failed can still need `resume`
This one is small, and errs on the safe side. The mistake may be in NOTES.md.
- **Input.** Start a table on a folder with 5 of the bracket's 15 segments saved, and no flameout. Make the
  folder's sync fail, as below, and give `flameout`. That gets no answer, and the table exits with 1 and
  `can't save`. Start it again, and give `status`.

      strace -f -o /dev/null -p TABLE_PID -P FOLDER -e trace=fsync -e inject=fsync:error=EIO

- **Right answer.** `idle; sheet unknown; saved: 5 of 15 cut`. NOTES.md says that a flameout that a failed
  save overtakes "needs no `resume`".
- **What it did.** `flamed out; sheet unknown; saved: 5 of 15 cut`. A `resume` and a `scrap` whose saves
  failed in this way also showed after the restart. NOTES.md allows for that in an unanswered command.

### For the owner to decide
I saw each of these happen. They carry on from the six above.

7. **A link that keeps dropping has one segment started over and over.** With a drop every 4 s and a cut of
   10 s, the torch began that cut 23 times in 90 s. `--retry-for 5s` didn't end it, since each reconnection
   starts that time afresh. Should the sender give up when it makes no progress?
8. **A `send --new-sheet` that failed may have cut the whole job.** With `--drop-at 15` and `--retry-for 0s`,
   the bracket's sender exited with 1 and `lost the connection to the table`. The same command again cut
   all 15 segments a second time. README.md says to leave the option out, but the message doesn't.
9. **A state folder that has lost its file protects nothing.** With 5 of 15 cut, I removed the file. The
   table started with no warning, and `send --new-sheet`, which it would have refused, cut 1 to 15.
10. **A job file that's cut short is taken for a whole one.** The bracket, ending in the middle of
    `cut 90 30`, cut `90,0 -> 90,3` and exited with 0. The whole file was then refused as another job. The
    format has no end mark, and doesn't need a last line break.
11. **The sender does lose `cut` lines after it couldn't print,** despite what gap 6 says. With its pipe
    unread for 12 s, 254 were missing at `--buffer 256`, and 6 at 8. test/run.py expects this, and NOTES.md
    excuses cuts that the sender learns of on its return. But NOTES.md also says "No line is dropped for that".
12. **Other people's connections can shut out the operator.** Under `ulimit -n 1024`, with 1,200 clients
    connecting, `status` failed while the torch went on cutting. That's the server library's way. Under
    `ulimit -n 128`, about 200 connections made a save fail, and the table exited in mid-job, in 5 runs of 5.
    That didn't happen at 256 or 1024.

### What else I tried, and found right
All of it was on the built programs.
- Three senders of one job of 4,000 segments, and three operators giving random commands, with `--state`.
  Meanwhile I froze the table or a sender for up to 6 s, or restarted the table. In six runs, each segment
  was cut once, in order, with the right coordinates.
- SIGINT, SIGTERM and SIGHUP to each program in mid-cut. SIGTERM during a `scrap` that was being saved too
  late, which was taken back before the table exited.
- Closed and full outputs, floods of commands and pongs, and links that are slow both ways or pass single bytes.
- A client of my own, with odd numbers, repeated JSON names, an empty frame, and jobs of 0 and 2^53 - 1 segments.
- State folders named through `..` and links, a folder removed in mid-job, a port in use, and IPv6.
- 300,000 segments with `--state` in a memory file system took 38 s, and the table stayed under 5 MB.
