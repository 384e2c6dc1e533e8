# Plasma cut job streamer

A plasma table cuts sheet metal by moving a torch along a path of short, straight segments. This
project has two programs. The *table* simulates such a machine, as a TCP server. The *sender* is what
an operator uses to stream a job to it.

The table has a small buffer, and grants the sender a *credit* for each segment that it has room for.
Sometimes the arc goes out, which is called a *flameout*, and sometimes the connection drops. The sender
then picks up right after the last segment that was fully cut, so that none is skipped and no finished
one is cut again.

## Cutting a job
A job is a text file, such as this one, which is jobs/triangle.cut.

    # A right triangle, in millimeters.
    move 0 0
    cut 40 0
    cut 40 30
    cut 0 0

`move X Y` positions the torch, and `cut X Y` cuts one segment from where the torch is. Positions are
millimeters from -100000 to 100000, with up to three decimal places, and `#` begins a comment. The file
has to be UTF-8, with lines that end in LF or CR LF and have no other line break in them.

Build both programs, and start a table. This one is told to lose its arc in segment 2.

    stet build -o tmp/table
    stet build src/sender/main.stet -o tmp/sender
    tmp/table --listen 127.0.0.1:7000 --flameout-at 2

Send the job from a second terminal. `--new-sheet` is your word that the metal on the table is blank.

    $ tmp/sender --table 127.0.0.1:7000 send jobs/triangle.cut --new-sheet
    idle; blank sheet
    starting at segment 1 of 3
    cut 1 of 3
    flameout with 1 of 3 cut; waiting for `resume`

Resume from a third terminal.

    $ tmp/sender --table 127.0.0.1:7000 resume
    waiting for segments; 1 of 3 cut, 0 in the buffer

The sender then finishes the job.

    starting at segment 2 of 3
    cut 2 of 3
    cut 3 of 3
    done: 3 of 3 cut

Meanwhile, the table has printed what the torch did. You can stop it with Ctrl-C.

    listening on 127.0.0.1:7000
    cut 1: 0,0 -> 40,0
    flameout during 2
    cut 2: 40,0 -> 40,30
    cut 3: 40,30 -> 0,0

There's a larger job to try in jobs/bracket.cut.

## Commands and options
| Sender command | What it does |
|-|-|
| `send FILE` | Cuts the job, or what's left of it, so it's safe to run again. If the table is away, busy or waiting for `same-sheet`, it keeps trying for `--retry-for`, which is a minute by default. |
| `send FILE --new-sheet` | Reads the job, does what `new-sheet` does, and cuts the job from segment 1. Leave the option out when you send again on the same metal, even after a `send` that failed. |
| `status` | Shows what the table is doing. |
| `resume` | Carries on after a flameout. |
| `flameout` | Puts the arc out now. |
| `new-sheet` | Says that a blank sheet is on the table. It's refused while the last job is unfinished. |
| `scrap` | Does the same, but gives up an unfinished job. |
| `same-sheet` | Says, after a restart with `--state`, that the metal lies just as it did. |

The sender exits with 2 for a bad option or job file, 101 if it did its work but couldn't write its
output, and 1 for any other failure.

| Table option | What it does |
|-|-|
| `--buffer N` | Sets how many segments the table holds, from 1 to 256. The default is 8. |
| `--speed N` | Sets how fast it cuts, in millimeters a second. The default is 50. |
| `--state FOLDER` | Saves its progress there, and creates the folder if need be. |
| `--flameout-at N` | Loses the arc halfway through segment N. It can be repeated. |
| `--drop-at N` | Cuts segment N, and hangs up without reporting it. It can be repeated. |

Each job needs a blank sheet, including the first. A job is known by a hash of its segments, so you can
rename its file, but an edited path is another job.

A change of sheet is tried only once, whatever `--retry-for` is. It's refused if, since the table first
answered that sender, the sheet was changed, a job was first opened on it or a segment was finished.
If the change fails or gets no answer, `send --new-sheet` cuts nothing and exits with 1.

One `send` starts at the same segment three times at most, so that a bad link doesn't burn one place
without end. It exits with 1 in place of a fourth start. A flameout that it hears of begins the count
afresh, and so does a new `send`.

PROTOCOL.md describes the messages between the two programs, and NOTES.md has the finer rules.

## After a restart
Whenever the table starts, its sheet is unknown, since someone may have swapped the metal. Without
`--state` it has saved nothing, so an interrupted job can't be picked up. A plain `send` then exits with
1 at once, until you put on a blank sheet and say so.

With `--state`, the table saves the sheet's job, its last cut and any flameout. Each change is on the
disk before it's printed or reported, so the torch waits for the disk after each segment.

To try that, run the example above with `--state tmp/state` on the table. At the flameout, kill the
table with `kill -9`, and start it again.

    tmp/table --listen 127.0.0.1:7000 --state tmp/state

Check that the metal hasn't moved, and say so. A saved flameout still needs `resume`, before or after
`same-sheet`.

    $ tmp/sender --table 127.0.0.1:7000 status
    flamed out; sheet unknown; saved: 1 of 3 cut
    $ tmp/sender --table 127.0.0.1:7000 resume
    idle; sheet unknown; saved: 1 of 3 cut
    $ tmp/sender --table 127.0.0.1:7000 same-sheet
    idle; 1 of 3 cut, 0 in the buffer

The sender carries on from segment 2. If it has given up by then, send the job again without
`--new-sheet`. If the metal has moved, put on a blank sheet and give `scrap` in place of `same-sheet`,
which gives up the saved sheet for good.

The table exits with 1 if a save fails. It also does so before it listens, if it can't write to the
folder, another table is using it, or what's saved is damaged. After damage, nobody knows what has been
cut, so remove the folder while no table is using it, and begin again on a blank sheet.

## Limits
- The table can't see the metal. If you tell it that cut metal is blank, it cuts the same place again.
- There's no sign-in, so anyone who can reach the table can operate it. It also takes a sender's word
  for which job its segments belong to.
- A job file that's cut short can be taken for a whole one, since it has no end mark.
- A job file is read whole into memory, however large it is.
- A `resume` that was delayed ends whichever flameout it finds.
- A segment counts as finished once it's saved. One that ended just before a power cut may be cut again
  from its start, or may be saved and never printed.
- A command that's saved too late is taken back, but a power cut before then leaves it in effect.
- The table can't tell that a state folder is out of date, as after a restored backup or a run without
  `--state`. Don't give `same-sheet` then, or finished segments may be cut again.
- The table drops its `cut` lines if nobody reads its output.
- Under a low limit on open files, a flood of connections can shut out the operator or fail a save.

## What's proved
`stet prove` proves the following for every input. The proofs are about what the table has on record.
They take Stet's libraries as given, and don't say that nothing panics or that a job ever finishes.

These hold for the table:
- A sheet's cuts are segments 1, 2, 3 and so on, with none skipped and none repeated. Only the torch
  counts a cut, once its wait for that segment has ended.
- It takes a segment exactly when that's the next one and has a valid credit, and the buffer never
  overflows. A flameout or a lost sender empties the buffer and voids the credits.
- After a flameout, nothing is cut until `resume`. After a start, nothing is cut until `new-sheet`,
  `scrap` or `same-sheet`. It runs no command that a client hasn't just given.
- It serves one sender at a time, and only for the sheet's own job. Its reports to that sender are in
  order, with none missing, and add up to its real cuts, buffer and credits.
- The sheet never changes under a sender, and `new-sheet` never gives up an unfinished job. A
  connection's first change of sheet works only while the sheet, its job and its last cut are as any
  first answer on that connection showed them.
- With `--state`, a change to what's saved takes effect only once it's on the disk. A restart finds the
  same sheet, job, last cut and flameout, and credits from before it buy nothing.
- What's saved reads back as it was written, and a file with any one byte changed is never read.

These hold for the sender:
- It sends no more segments than it has credits for, and keeps no credit through an interruption.
- It sends the job's segments in order, from right after the table's last cut, and keeps to one sheet.
- It says `done` only when the table has reported the last segment cut. An acknowledgment never counts
  as progress, and it believes no report that disagrees with what it knows.
- Its count of starts allows three at one segment between flameouts, and it sends nothing once that
  count has run out.
- It doesn't connect until it has read the job file and found no mistake.
- It gives a command other than `status` at most once, and only after the table has answered. A plain
  `send` never changes the sheet. `send --new-sheet` never gives `scrap`, and cuts only in the sheet that
  came next after the one that it found.

A message also reads back as it was written, and each one that's read is the next frame.

src/together.stet runs the real rules of both programs as a model, with a queue each way in place of
TCP. In any order of flameouts, drops and restarts, no segment is skipped and no finished one is cut
again. The two never both wait for the other, unless there's a flameout or the job is done. The model has
one sender and one sheet, saves each change at once, and tells both ends of a drop at the same time.

## What's only tested
`stet test --scripts` runs both programs on a simulated network and disk, with kills, outages, races and
power cuts, and then runs the real builds through test/run.py. No test cuts a real disk's power. Only
tests show the following:
- The two programs finish a job together, including with a second sender, a changed sheet, a restart,
  or a drop that only one end has noticed.
- The table locks, reads and saves in the folder that `--state` names. It keeps each change, changes take
  turns during a save, and a failed save stops it. It refuses a file that was cut short, added to or
  overwritten, which rests on a CRC-32.
- A command takes effect within ten seconds or never, apart from the limit above.
- A job keeps its one connection on a link of 240 bytes a second, or with half a second for each save.
  slow/pace.py, which you run by hand, tries the real builds at 960 bytes a second and 30 ms a save.
- The torch takes the right time, and stops at an interruption, after five seconds of a sender's silence,
  or while the sender can't print. With `--state`, silence can take a few saves longer to stop it.
- One count of starts lasts through all of a `send`'s connections.
- Job files are read correctly, every mistake in one is found, and an edited path is another job.
- A table that restarts with no sheet saved has another sheet, which rests on a random number.
- Requests and reports are handled promptly. The command line, the printed text, the names in the JSON,
  the planned faults, the timeouts and the retries are as described.

Three things are checked on every call as the programs run: a command's ten seconds, each report against
what the sender already knows, and each message's size and ranges.
