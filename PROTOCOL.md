# The protocol

This page is for someone who is writing a client of the table. README.md says how to use the programs.

A frame is a two-byte big-endian size, at most 512, and then a JSON object whose `type` names the
message, as in `{"type":"ack","number":3}`. Segments are numbered from 1. share/protocol.stet has
the details.

| To the table | Fields | Meaning |
|-|-|-|
| `open` | `job` (`id`, `segments`), `sheet` if known | Asks for the table. It answers `opened`, and then `start` or `flameout` |
| `segment` | `epoch`, `number`, `segment` (`from` and `to`, each with `x` and `y`) | Spends one credit. One from an earlier epoch is ignored |
| `pong` | | Answers a `ping`. The sender also sends one after any other report, if it has said nothing for a second, since a slow link can leave the pings far behind |
| `command` | `command` | An operator's, on a connection with no open job. It's answered by `status` |

| From the table | Fields | Meaning |
|-|-|-|
| `opened` | `sheet` | Names the sheet that the job is on |
| `start` | `epoch`, `last_cut` | Go on from `last_cut` + 1, with no credits yet. Each interruption ends an epoch, and so does a restart with `--state` |
| `credit` | `epoch`, `count` | That many more segments may be sent in this epoch |
| `ack` | `number` | The segment has arrived |
| `cut` | `number` | The segment has been fully cut |
| `flameout` | `last_cut` | The buffer and all credits are gone. `start` follows when the operator resumes |
| `ping` | | Sent each second. Either side hangs up after five seconds of silence |
| `status` | `sheet`, `is_sheet_known`, `has_saved_sheet`, `job`, `last_cut`, `buffered`, `has_sender`, `is_flamed_out` | How the table stands. While `has_saved_sheet` is true, `sheet`, `job` and `last_cut` are the saved ones |
| `refused` | `reason` | The table then hangs up. An `open` gets `other_sheet` if it names another sheet, or else `other_job` if the sheet has another job, or else `unconfirmed_sheet` if a saved sheet is waiting, or else `unknown_sheet` if the sheet is unknown. `same_sheet` gets `nothing_saved` unless a saved sheet is waiting. A change of sheet gets `busy` if there's a sender, or else `unfinished` (not for `scrap`), or else `used` if `sheet`, `job` or `last_cut` differs from the connection's first `status`. One that's the connection's first message never gets `used` |

## The order of messages
An *epoch* is a stretch of cutting between two interruptions, and a credit is good only in its own.

A job begins with `status`, which tells the sender the sheet to name in every `open`. With
`--new-sheet`, the sender gives `new_sheet` first, on a connection of its own, and names the sheet that
this made, whose number is one more.

The sender also asks for `status`, and waits for the answer, before it gives a command. The table hangs
up on a client that's silent for five seconds, or takes five over one frame. It also hangs up on a
command that it reads more than ten seconds after the connection's last one, even if it was the table
that was held up. With `--state`, the command has to be saved in that time too. So a command takes
effect within ten seconds of being sent, or never, with the one exception in README.md's limits.
