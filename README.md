# Plasma cut job streamer

A simulated plasma table, which is a TCP server, and a sender that streams a cut path to it under
buffer credits. After a flameout or a dropped connection, the sender picks up right after the last
segment that was fully cut.

## Running it
    stet build -o tmp/table
    stet build src/sender/main.stet -o tmp/sender

Start a table that loses its arc in segment 6 and hangs up after segment 11. It prints each segment
that it finishes.

    tmp/table --listen 127.0.0.1:7000 --speed 200 --flameout-at 6 --drop-at 11

From a second terminal, send a job, and say that the sheet is blank. When it reports the flameout,
resume from a third.

    tmp/sender --table 127.0.0.1:7000 send jobs/bracket.cut --new-sheet
    tmp/sender --table 127.0.0.1:7000 resume

| Sender command | What it does |
|-|-|
| `send FILE` | Cuts the job, or what's left of it, so it's safe to run again. If the table is away, busy or waiting for `same-sheet`, it keeps trying for `--retry-for` (a minute) |
| `send FILE --new-sheet` | Reads the job, does what `new-sheet` does, and cuts the job from segment 1. The change of sheet is tried once. If it fails or gets no answer, or the sheet has an unfinished job, even this one or one that's being cut, the sender cuts nothing and exits with 1. `--retry-for` applies only after the change |
| `status` | Shows what the table is doing |
| `resume` | Carries on after a flameout |
| `flameout` | Puts the arc out now |
| `new-sheet` | Puts on a blank sheet once the job is finished. Each job needs this or `--new-sheet`, including the first |
| `scrap` | The same, but gives up an unfinished job |
| `same-sheet` | After a restart with `--state`, says that the metal lies just as it did |

It exits with 2 for a bad option or job file, 101 if it did its work but couldn't write its output,
and 1 for any other failure. The table's `--buffer` is 8 segments by default and at most 256, and
its `--speed` is 50 mm/s. `--flameout-at` and `--drop-at` can be repeated.

One `send` starts at the same segment three times at most, so that a link which keeps dropping doesn't
burn one place without end. In place of a fourth start it exits with 1, whatever `--retry-for` is:

    sender: segment 1 was started 3 times and never finished; check the link

A flameout that the sender hears of begins the count afresh, and so does a new `send`.

Whenever the table starts, its sheet is unknown, since someone may have swapped the metal. No option
of the table's skips this. If no sheet was saved, the commands print `sheet unknown`, and a plain `send`
exits with 1 at once, until you put on a blank sheet and give `new-sheet`, `scrap` or
`send --new-sheet`. Without `--state` the table saves nothing, so a job that a restart interrupted
can't be picked up.

`--new-sheet` is your word that the metal is blank, so leave it out when you give a `send` again on
the same metal.

`new-sheet`, `scrap` and `--new-sheet` change nothing if the sheet was changed, a job was first opened
on it or a segment was finished while the command was on its way. That counts from the table's first
answer to that sender, which then exits with 1 and `the table has been used since the command was given`.

There's no sign-in, so anyone who can reach the table can operate it.

## After a power cut
With `--state FOLDER`, the table saves the sheet's number, its job, the last cut and any flameout, in
one small file. It creates the folder if need be. Each change is on the disk before it's printed,
reported or answered, so the torch waits for the disk after each segment. A segment counts as finished
once it's saved, so a power cut may cost one printed line. If a save fails, the table says why and
exits with 1.

To try it, start a table, and send a job from a second terminal.

    tmp/table --listen 127.0.0.1:7000 --speed 200 --state tmp/state --flameout-at 6

    tmp/sender --table 127.0.0.1:7000 new-sheet
    tmp/sender --table 127.0.0.1:7000 send jobs/bracket.cut

At the flameout, kill the table with `kill -9`, and start it again on the same folder.

    tmp/table --listen 127.0.0.1:7000 --speed 200 --state tmp/state

Check that the metal hasn't moved, and say so from a third terminal. A saved flameout still needs
`resume`, before or after `same-sheet`.

    $ tmp/sender --table 127.0.0.1:7000 status
    flamed out; sheet unknown; saved: 5 of 15 cut
    $ tmp/sender --table 127.0.0.1:7000 same-sheet
    flamed out; 5 of 15 cut, 0 in the buffer
    $ tmp/sender --table 127.0.0.1:7000 resume

The table cuts segments 6 to 15, and the sender ends with `done: 15 of 15 cut`. If it has given up by
then, after its `--retry-for`, give the same `send` again. If the metal has moved, put on a blank sheet
and give `scrap` in place of `same-sheet`. That gives up the saved sheet for good, as `new-sheet` does
if its job is finished.

The table exits with 1 before it listens if it can't write to the folder, another table is using it,
or what's saved is damaged. After damage, nobody knows what has been cut. To begin afresh, remove the
folder while no table is using it, start the table, put on a blank sheet and give `new-sheet`.

There are two limits:
- A segment whose end came just before the power cut, and wasn't saved, is treated as partly cut. So
  it's cut again from its start.
- The table can't tell that a folder is out of date, as after a restored backup or a run without
  `--state`. Don't give `same-sheet` then, or finished segments may be cut again.

## Job files
Each line is `move X Y`, which positions the torch, or `cut X Y`, which is one straight segment from
where the torch is. Positions are millimeters from -100000 to 100000, with up to three decimal
places. `#` begins a comment. A file has to be UTF-8, and its lines end with LF or CR LF. One with
another kind of line break inside a line is refused. A job file is read whole into memory, with no
limit on its size.

A job is known by a hash of its segments, and not by its file's name. The table takes the sender's
word for that id, and doesn't check the segments against it.

## The protocol
PROTOCOL.md describes the frames and the messages.

## What's proved
The proofs are about what the table has on record, since it can't see the metal. If it's told that cut
metal is blank, or starts from an old record, it can cut the same place twice.

Below, the *record* is what `--state` saves. An *epoch* is a stretch of cutting between two
interruptions, and a credit is good only in its own.

Of the table's rules, in src/machine.stet and src/state.stet:
- A sheet's cuts are segments 1, 2, 3 and so on, with none skipped and none repeated.
- A segment is taken exactly when it's the next one and has a credit from the current epoch. The
  buffer never overflows.
- A flameout or a lost sender empties the buffer and ends the epoch for good. After a flameout the
  buffer stays empty until `resume`, which is the only command that ends one.
- The table first tells a sender which sheet it's on. Its reports come in order, with none missing,
  and add up to its real cuts, buffer and credits. src/tally.stet says what that means.
- A new table's sheet is unknown, and an unknown sheet gets no sender and no cut. Only `new-sheet`,
  `scrap` and `same-sheet` make it known, and then it stays known. `same-sheet` works exactly when a
  saved sheet is waiting, and keeps its number, job and cuts.
- A table that restarts from its record has the same sheet, job, last cut and flameout. Credits from
  before the restart buy nothing.
- A free table with a known sheet accepts a sender unless its job has another id or length than the
  sheet's, or it names another sheet. Only `new-sheet` and `scrap` change the sheet, and never while
  a sender has the table.
- A connection that the table has let go can't deliver a segment, take reports or stop the next
  sender.

Of its connections and its torch, in src/talk.stet, src/torch.stet and src/main.stet:
- The table runs only the command that it has just read from a client, so it never resumes or calls a
  sheet blank unasked. But a `resume` that was delayed ends whichever flameout it finds.
- If the table has answered on a connection, that connection's first change of sheet works only while
  the sheet, its job and its last cut are as that first answer showed. The other refusals come first.
- A sender's connection acts only for itself, and delivers only segments that it has just read.
  It writes out all the reports that it takes, or else it ends. Ending lets go of the table.
- Only the torch counts a cut, and only after its wait for that segment has come to its end. The
  wait itself, and how long it is, are only tested.

Of saving, in src/record.stet, src/folder.stet, src/state.stet and src/main.stet:
- A record reads back as it was written, and a file with any one byte changed is never read.
- A change to the record takes effect only once it's safely on the disk.
- A change that's refused, or taken back for being late, ends with the old record on the disk. That
  isn't so if the power fails before it has been taken back: the restart then finds the late change.
- With `--state`, the table serves only after it has taken a lock, and starts from the record that it
  read. Only a missing file counts as nothing saved. Starting writes only that record again, and no
  record if the file is damaged or can't be read.

That the table locks, reads and saves in the folder that `--state` names is only tested.

Of the sender, in src/sender:
- It sends one segment for each credit that it spends, and no more than were granted for the
  current epoch. A flameout voids the rest, and no credit is carried over to another connection.
- It sends segments in order, from right after the table's last cut, and never one that's known to
  be finished. What goes under a number is that segment of the job, as the file was parsed.
- It believes a report exactly when that agrees with what it knows, so never a `cut` that jumps a
  number. It keeps the first sheet that it was told, or the one that `--new-sheet` made, and names it
  whenever it asks for the table.
- It counts every `start` that it hears, and accepts three at one segment between flameouts. After a
  fourth it sends nothing. That one count lasts through all its connections is only tested.
- An acknowledgment never counts as progress. `send` prints `done`, or exits with 0 after reading a
  job, only when the table has said that its last segment was cut.
- It sends an operator's command, or the change of sheet of `--new-sheet`, at most once, on its first
  connection, and only after the table has answered. A plain `send` gives no command but `status`.
- `send` doesn't connect until it has read the job file and found no mistake. That it finds every
  mistake is only tested.
- `send --new-sheet` gives no command but `status` and `new-sheet`, which the table refuses for an
  unfinished job.
- It gives `new-sheet` only when the table has just shown nothing left to cut. It goes on only if the
  answer shows the very next sheet, with no job.

Of the two sets of rules together, in src/together.stet, for any order of events and any delays:
- However often the table restarts from its record, no segment is skipped, no finished one is cut
  again, and a flameout stays.
- The table refuses the sender only while a saved sheet is waiting, and the sender believes every
  report.
- The sender never takes a segment for cut unless it has been.
- They never both wait for the other, unless there's a flameout or the job is done.

That last proof is of a model, which runs the real rules with a queue each way in place of TCP. It
has one sender and one sheet, which starts out blank. Each change is saved in the same step that makes
it, and both ends learn of a dropped connection or a restart at the same time. It doesn't say that a
job ever finishes.

A message also reads back as it was written, and each one that's read is the next frame.

These proofs take Stet's libraries as given, including its sockets, its shared state and its saves.
They don't say that nothing panics.

## What's only tested
- That the two real programs finish a job together, including with a second sender, a changed
  sheet, a restart, or a drop that only one end has noticed. Tests run both on a simulated network
  with kills, outages and races, and each alone against a peer that misbehaves. test/run.py runs the
  real builds through a relay that counts credits for itself and drops connections in mid-frame.
- That `--state` brings a job through a real restart. Tests kill the table, cut its power and fail its
  disk in the middle of saves, on a simulated disk. test/run.py kills the real build twenty times in
  one job. No test cuts a real disk's power.
- That changes take turns during a save, that the lock keeps a second table out, and that a failed
  save ends the table with 1.
- That a file which is cut short, added to or overwritten is refused. That rests on a CRC-32.
- That `send --new-sheet` gets its job cut when its change of sheet is answered, and how soon it
  gives up when it isn't.
- That each request is acted on and each report goes out promptly.
- That `state.change`, the few lines between the callers and the table's rules, keeps each change.
- That a command takes effect within ten seconds or never, whether it stalls, trickles in, or waits
  for a frozen table or a slow disk. Bug 2 in REVIEWS.md is an exception.
- That a job keeps its one connection and prints every `cut` line on a slow link or a slow disk, at
  any `--buffer`. The tests go down to 240 bytes a second from the table, and half a second a save.
  slow/pace.py runs the real builds at 960 bytes a second, and at 30 ms a save.
- That five seconds of a sender's silence stop the torch. With `--state`, it can take a few saves more.
- That the torch stops while the sender can't print, and the job goes on once it can.
- The torch's timing, that it stops at an interruption, and the planned faults.
- Reading job files, that an edited path gets another id, and that a table which restarts with no
  sheet saved has another sheet. Those last two rest on a hash and on a random number.
- Which command each word on the command line stands for, the rest of what's printed, the names in
  the JSON, and the timeouts and retries.

## What's checked at run time
- The sender checks the table's reports against what it already knows, and stops if they disagree.
- The table checks each command's ten seconds by its own clock, just before it runs it, and again
  after saving it.
- Each message that's read is checked for its size and its ranges. That one which is written fits in
  a frame is checked on every call, and tested.
