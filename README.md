# Plasma cut job streamer

A simulated plasma table, which is a TCP server, and a sender that streams a cut path to it under
buffer credits. After a flameout or a dropped connection, the sender picks up right after the last
segment that was fully cut.

## Running it
    stet build -o tmp/table
    stet build src/sender/main.stet -o tmp/sender

Start a table that loses its arc in segment 6 and hangs up after segment 11. It prints each segment
that it finishes.

    tmp/table --listen 127.0.0.1:7000 --speed 200 --flameout-at 6 --drop-at 11

Send a job from a second terminal, and when it reports the flameout, resume from a third.

    tmp/sender --table 127.0.0.1:7000 send jobs/bracket.cut
    tmp/sender --table 127.0.0.1:7000 resume

| Sender command | What it does |
|-|-|
| `send FILE` | Cuts the job, or what's left of it, so it's safe to run again. If the table is away or busy, it keeps trying for `--retry-for` (a minute) |
| `status` | Shows what the table is doing |
| `resume` | Carries on after a flameout |
| `flameout` | Puts the arc out now |
| `new-sheet` | Puts on a blank sheet once the job is finished. Each job needs one |
| `scrap` | The same, but gives up an unfinished job |

It exits with 2 for a bad option or job file, and 1 for any other failure. The table's `--buffer` is
8 segments by default and at most 256, and its `--speed` is 50 mm/s. `--flameout-at` and `--drop-at`
can be repeated.

There's no sign-in, so anyone who can reach the table can operate it. It saves nothing: a restarted
table has a blank sheet.

## Job files
Each line is `move X Y`, which positions the torch, or `cut X Y`, which is one straight segment from
where the torch is. Positions are millimeters from -100000 to 100000, with up to three decimal
places. `#` begins a comment. A job is known by a hash of its segments, and not by its file's name.

## The protocol
A frame is a two-byte big-endian size, at most 512, and then a JSON object whose `type` names the
message, as in `{"type":"ack","number":3}`. Segments are numbered from 1. share/protocol.stet has
the details.

| To the table | Fields | Meaning |
|-|-|-|
| `open` | `job` (`id`, `segments`), `sheet` if coming back | Asks for the table. It answers `opened`, and then `start` or `flameout` |
| `segment` | `epoch`, `number`, `segment` (`from` and `to`, each with `x` and `y`) | Spends one credit. One from an earlier epoch is ignored |
| `pong` | | Answers a `ping` |
| `command` | `command` | An operator's, on a connection with no open job. It's answered by `status` |

| From the table | Fields | Meaning |
|-|-|-|
| `opened` | `sheet` | Names the sheet that the job is on |
| `start` | `epoch`, `last_cut` | Go on from `last_cut` + 1, with no credits yet. Each interruption ends an epoch |
| `credit` | `epoch`, `count` | That many more segments may be sent in this epoch |
| `ack` | `number` | The segment has arrived |
| `cut` | `number` | The segment has been fully cut |
| `flameout` | `last_cut` | The buffer and all credits are gone. `start` follows when the operator resumes |
| `ping` | | Sent each second. Either side hangs up after five seconds of silence |
| `status` | `sheet`, `job`, `last_cut`, `buffered`, `has_sender`, `is_flamed_out` | How the table stands |
| `refused` | `reason` | The table then hangs up |

## What's proved
Of the table's rules, in src/machine.stet:
- A sheet's cuts are segments 1, 2, 3 and so on, with none skipped and none repeated.
- A segment is taken exactly when it's the next one and has a credit from the current epoch. The
  buffer never overflows.
- A flameout or a lost sender empties the buffer and ends the epoch for good. After a flameout the
  buffer stays empty until the operator resumes.
- `start` and `flameout` give the last segment that was really cut.
- A sheet refuses a job with another id or length, and a sender that names another sheet.

Of the sender's rules, in src/sender/stream.stet:
- They allow no more segments than the credits granted for the current epoch. A flameout or a lost
  connection voids the rest.
- They allow segments in order, from right after the table's last cut, and never one that's known
  to be finished.
- An acknowledgment never counts as progress, and a job is done only when the table has said that
  its last segment was cut.

A frame also reads back as it was written.

## What's only tested
- That the connections and the torch follow those rules, that each number goes with the right piece
  of the path, and that the two programs together finish a job. Tests run both on a simulated
  network with kills, outages and races. test/run.py runs the real builds through a relay that
  counts credits for itself and drops connections in mid-frame.
- Reading job files, that an edited path gets another id, the JSON messages, and the timeouts.

At run time, the sender checks the table's reports against what it already knows, and stops if they
disagree.
