// These tests run the real table on a simulated network and clock, and play its clients.
import tasks
import server/scenarios { checkpoint, close, main_host, send_sigterm, set_disk_fault, wait }
import server/scenarios { write_bytes, write_bytes_until }
import /share/frames
import /share/geometry { Point, Segment }
import /share/protocol { Command, Count, Delivery, Epoch, Open, Operate, Refusal, Refused }
import /share/protocol { Report, Request }
import /share/samples { ack, credit, cut, delivery, flameout, job_of, started }
import ./scene { restart, status_on_the_wire }

with scenarios

// The table has room for two segments, and takes a second to cut each.
fn with_new_table(faults: [Str] = [], scene: fn()) {
  settings: List<Str> = ["--listen", "127.0.0.1:8090", "--buffer", "2"]
  scenarios.run(main, settings: settings + faults, scene)
}

// The same, once the operator has put on a blank sheet.
fn with_table(faults: [Str] = [], scene: fn()) {
  with_new_table(faults, () => {
    expect operate(:new_sheet) is [:status(_)]
    close("operator")
    scene()
  })
}

fn reports_in(bytes: [u8]) -> List<Report> {
  var reports = List<Report>(), rest = bytes
  while not rest.is_empty() {
    body = frames.first_body(rest) else panic("the table sent part of a frame")
    reports.push(Report.parse(body) else panic("the table sent a malformed report"))
    rest = rest[frames.header_size + body.size..]
  }

  reports
}

// Sends bytes on the named connection, which stays open, and returns the reports that answer them,
// apart from pings.
fn send_bytes(connection: Str, bytes: [u8]) -> List<Report> {
  reports_in(write_bytes(connection, bytes, 100ms).bytes()).filter(report => report is not :ping)
}

// Returns what has arrived after that much longer.
fn reports_after(connection: Str, time: Duration) -> List<Report> {
  wait(time)
  send_bytes(connection, [])
}

fn open_frame(segments: Count) -> List<u8> { Request.open(Open { job: job_of(segments) }).frame() }

// Opens a job of five segments, and returns the reports that follow `opened`.
fn open(connection: Str) -> List<Report> {
  reports = send_bytes(connection, open_frame(5))
  expect reports.first() is some(:opened(_))
  copy reports[1..]
}

fn deliver(connection: Str, epoch: Epoch, numbers: [Count]) -> List<Report> {
  send_bytes(
    connection,
    numbers.flat_map(number => Request.segment(delivery(epoch, number)).frame()),
  )
}

fn command(command: Command) -> Request { :command(Operate { command }) }

fn operate(order: Command) -> List<Report> { send_bytes("operator", command(order).frame()) }

fn refused(reason: Refusal) -> Report { :refused(Refused { reason }) }

test "a request that arrives in pieces is answered once it's whole" {
  with_table(() => {
    frame = frames.wrap(`{"type":"command","command":"status"}`)
    expect send_bytes("client", frame[..1]).is_empty()
    expect send_bytes("client", frame[1..9]).is_empty()
    expect send_bytes("client", frame[9..]) is [:status(_)]
  })
}

test "a frame that isn't a request is refused, and nothing after it is run" {
  with_table(() => {
    bad = each(frames.wrap(""), frames.wrap(`{"type":"dance"}`), frames.wrap([255]), [9, 9])
    reply = write_bytes("client", bad + command(:status).frame(), 1s)
    expect reports_in(reply.bytes()) == [refused(:malformed)]
    expect reply.is_closed()
  })
}

test "an unknown sheet refuses a job, unless the job is for another sheet" {
  with_new_table(() => {
    reply = write_bytes("operator", command(:status).frame(), 100ms).bytes()
    expect reply.contains(`"is_sheet_known":false`)
    [:status(before)] = reports_in(reply) else panic("the table sent no status")

    request = Open { job: job_of(5), sheet: before.sheet }
    refusal = write_bytes("same", Request.open(request).frame(), 100ms).bytes()
    expect refusal == frames.wrap(`{"type":"refused","reason":"unknown_sheet"}`)
    expect send_bytes("any", open_frame(5)) == [refused(:unknown_sheet)]
    expect send_bytes("next", Request.open(Open { ..request, sheet: before.sheet + 1 }).frame())
      == [refused(:other_sheet)]
    expect operate(:status) == [:status(before)]

    _ = operate(:new_sheet)
    expect write_bytes("operator", command(:status).frame(), 100ms)
      .bytes()
      .contains(`"is_sheet_known":true`)
    expect send_bytes("late", Request.open(request).frame()) == [refused(:other_sheet)]
  })
}

test "a segment is acknowledged when it arrives, and reported again when it has been cut" {
  with_table(() => {
    since = checkpoint()
    expect open("sender") == [started(0, 0), credit(0, 2)]
    expect deliver("sender", 0, [1, 2]) == [ack(1), ack(2)]
    expect reports_after("sender", 500ms).is_empty()
    expect reports_after("sender", 400ms) == [cut(1), credit(0, 1)]
    expect reports_after("sender", 1s) == [cut(2), credit(0, 1)]
    expect since.output() == "cut 1: 0,1 -> 50,1\ncut 2: 0,2 -> 50,2\n"
  })
}

test "a sender that exceeds its credits is refused, and the torch stops" {
  with_table(() => {
    since = checkpoint()
    _ = open("sender")
    expect deliver("sender", 0, [1, 2, 3]) == [ack(1), ack(2), refused(:no_credit)]
    wait(3s)
    expect since.output() == ""
  })
}

test "a bad request is refused after the segments that came with it, and before any that follow" {
  (bad, reason): (List<u8>, Refusal) =
    each((frames.wrap("junk"), :malformed), (command(:status).frame(), :unexpected))
  with_table(() => {
    _ = open("sender")
    (first, second) = (Request.segment(delivery(0, 1)), Request.segment(delivery(0, 2)))
    expect send_bytes("sender", first.frame() + bad + second.frame()) == [ack(1), refused(reason)]
  })
}

test "a segment needs an open job, and a connection opens only one" {
  with_table(() => {
    expect deliver("stranger", 0, [1]) == [refused(:unexpected)]
    _ = open("sender")
    expect send_bytes("sender", open_frame(5)) == [refused(:unexpected)]
  })
}

test "after a dropped connection, a segment that was only acknowledged is asked for again" {
  with_table(() => {
    _ = open("first")
    expect deliver("first", 0, [1, 2]) == [ack(1), ack(2)]
    wait(1.5s)
    close("first")
    wait(3s)
    expect open("second") == [started(1, 1), credit(1, 2)]
    expect deliver("second", 0, [2]).is_empty()
    expect deliver("second", 1, [2]) == [ack(2)]
  })
}

test "a planned flameout happens once, and the table waits for the operator" {
  with_table(["--flameout-at", "2"], () => {
    since = checkpoint()
    _ = open("sender")
    expect deliver("sender", 0, [1, 2]) == [ack(1), ack(2)]
    expect reports_after("sender", 2s) == [cut(1), credit(0, 1), flameout(1)]
    expect deliver("sender", 0, [3]).is_empty()

    expect operate(:resume) is [:status(status)] and not status.is_flamed_out
    expect deliver("sender", 1, [2]) == [started(1, 1), credit(1, 2), ack(2)]
    expect reports_after("sender", 1s) == [cut(2), credit(1, 1)]
    expect since.output() == "cut 1: 0,1 -> 50,1\nflameout during 2\ncut 2: 0,2 -> 50,2\n"
  })
}

test "the operator can put the arc out, and the interrupted cut takes its full time again" {
  with_table(() => {
    _ = open("sender")
    _ = deliver("sender", 0, [1, 2])
    expect operate(:flameout) is [:status(status)] and status.buffered == 0
    _ = operate(:resume)
    expect deliver("sender", 1, [1]) == [flameout(0), started(1, 0), credit(1, 2), ack(1)]
    expect reports_after("sender", 700ms).is_empty()
    expect reports_after("sender", 200ms) == [cut(1), credit(1, 1)]
  })
}

test "a planned flameout isn't used up by a cut that's stopped before halfway" {
  with_table(["--flameout-at", "1"], () => {
    since = checkpoint()
    _ = open("first")
    _ = deliver("first", 0, [1])
    close("first")
    wait(2s)
    expect open("second") == [started(1, 0), credit(1, 2)]
    expect deliver("second", 1, [1]) == [ack(1)]
    expect reports_after("second", 1s) == [flameout(0)]
    expect since.output() == "flameout during 1\n"
  })
}

test "a cut takes as long as its length needs, and one of no length still counts" {
  with_table(["--speed", "10"], () => {
    _ = open("sender")
    (origin, far) = (Point { x: 0, y: 0 }, Point { x: -18, y: 24 })
    first = Delivery { epoch: 0, number: 1, segment: Segment { from: origin, to: origin } }
    expect send_bytes("sender", Request.segment(first).frame()) == [ack(1), cut(1), credit(0, 1)]

    // The move to its start is as long as the cut, and takes no time.
    second = Delivery { epoch: 0, number: 2, segment: Segment { from: far, to: origin } }
    expect send_bytes("sender", Request.segment(second).frame()) == [ack(2)]
    expect reports_after("sender", 2.6s).is_empty()
    expect reports_after("sender", 200ms) == [cut(2), credit(0, 1)]
  })
}

test "a sender can't end a flameout, by a command or by coming back" {
  with_table(() => {
    _ = open("first")
    _ = operate(:flameout)
    expect send_bytes("first", command(:resume).frame()) == [flameout(0), refused(:unexpected)]
    expect open("second") == [flameout(0)]
    expect deliver("second", 2, [1]) == [refused(:no_credit)]
    expect operate(:status) is [:status(status)] and status.is_flamed_out and status.last_cut == 0
  })
}

test "reports aren't held up by a frame that has only partly arrived" {
  with_table(() => {
    _ = open("sender")
    second = Request.segment(delivery(0, 2)).frame()
    expect send_bytes("sender", Request.segment(delivery(0, 1)).frame() + second[..9]) == [ack(1)]
    expect reports_after("sender", 900ms) == [cut(1), credit(0, 1)]
    expect send_bytes("sender", second[9..]) == [ack(2)]
  })
}

test "when two operators resume at once, the credits are granted once" {
  with_table(() => {
    _ = open("sender")
    _ = operate(:flameout)
    replies = simulate(
      only: [],
      () => tasks.map(["ann", "bo"], name => send_bytes(name, command(:resume).frame())),
    )
    expect replies.count(reports => reports == [refused(:not_flamed_out)]) == 1
    expect send_bytes("sender", []) == [flameout(0), started(1, 0), credit(1, 2)]
  })
}

// Puts the arc out, and has "client" ask for the status, as the sender does before a command.
fn prepare_to_resume() {
  _ = operate(:flameout)
  expect send_bytes("client", command(:status).frame()) is [:status(_)]
}

// Sends bytes as "client", and listens for that long. Returns false if the table has hung up.
fn stays_connected(bytes: [u8], time: Duration) -> Bool {
  not write_bytes_until("client", bytes, time, _ => false).is_closed()
}

test "the table hangs up on a `resume` that trickles in" {
  with_table(() => {
    prepare_to_resume()
    since = checkpoint()
    frame = command(:resume).frame()
    var sent = 0
    while stays_connected(frame[sent..sent + 4], 2s) {
      sent += 4
      expect sent + 4 < frame.size
    }

    wait(30s - 1ms * (checkpoint().at - since.at))
    expect status_on_the_wire().is_flamed_out
  })
}

type Pause = Int where 1 <= it <= 70
type Pauses = List<Pause> where it.size <= 8

// Sends `resume` after those pauses, in tenths of a second, with one byte between each two.
fn check_resume_after(pauses: Pauses) {
  with_table(() => {
    prepare_to_resume()
    since = checkpoint()
    frame = command(:resume).frame()
    var sent = 0, is_connected = true
    for i, tenths in pauses {
      is_connected = is_connected and stays_connected(frame[sent..i], 100ms * tenths)
      sent = i
    }

    elapsed_ms = checkpoint().at - since.at
    if is_connected { expect elapsed_ms <= 10_000 }
    was_answered = is_connected and send_bytes("client", frame[sent..]) is [:status(_)]
    if elapsed_ms < 4800 { expect was_answered }

    wait(30s)
    expect status_on_the_wire().is_flamed_out == not was_answered
  })
}

test "at any pace, a command arrives within ten seconds or the table hangs up" (pauses: Pauses) {
  check_resume_after(pauses)
}

test "a command whose end crosses the table's hang-up is run only if it's answered" {
  check_resume_after([1, 50])
}

test "however late a command begins, the table doesn't wait 10.2 seconds for its end" {
  silence = each(40..=70)
  rest = 102 - silence
  check_resume_after([silence, rest / 2, rest - rest / 2])
}

type Seconds = Int where 0 <= it <= 40
type SplitPoint = Int where 0 <= it <= 30

// The listener's time limits leave out some time, such as while the table is frozen or its answer
// is unacknowledged. Here the table's clock runs fast, so they leave out nine tenths of it.
test "whatever time the listener doesn't count, a command has ten seconds" (
  delay: Seconds,
  split: SplitPoint,
) {
  order = each(Command.flameout, :resume, :new_sheet, :scrap)
  with_table(() => {
    if order is :resume { _ = operate(:flameout) }
    before = status_on_the_wire()
    main_host().set_clock_speed(1000)

    // A connection's age doesn't count against it.
    for _ in 0..12 {
      expect send_bytes("client", command(:status).frame()) == [:status(before)]
    }

    // On that clock, the last write and the next each take a second, and the network a little more.
    frame = command(order).frame()
    _ = send_bytes("client", frame[..split])
    wait(100ms * delay)
    _ = send_bytes("client", frame[split..])
    was_run = status_on_the_wire() != before
    expect was_run == (delay < 8)
  })
}

test "a sheet can't be changed under a sender, and an unfinished one has to be scrapped" {
  with_table(() => {
    _ = open("sender")
    expect send_bytes("ann", command(:scrap).frame()) == [refused(:busy)]
    close("sender")
    expect send_bytes("bo", command(:new_sheet).frame()) == [refused(:unfinished)]
    expect operate(:scrap) is [:status(status)] and status.job is none
    expect send_bytes("other", open_frame(3)) is [:opened(_), :start(_), :credit(_)]
  })
}

type Use = open_job | cut | leave | change_sheet | drill
type Uses = List<Use> where it.size <= 5

// What others have done with the table, which has a job of two segments.
type Others { has_sender: Bool = false, has_job: Bool = false, cuts: Count = 0, epoch: Epoch = 0 }

// Does that if it can be done. Returns whether it has changed what's on the table.
fn Others.act(edit self, use: Use) -> Bool {
  match use {
    :open_job if not @has_sender => {
      expect send_bytes("sender", open_frame(2)).first() is some(:opened(_))
      @has_sender = true
      return not replace(edit @has_job, true)
    }
    :cut if @has_sender and @cuts < 2 => {
      @cuts += 1
      expect deliver("sender", @epoch, [@cuts]).has(cut(@cuts))
      return true
    }
    :leave if @has_sender => {
      close("sender")
      wait(10ms)
      (@has_sender, @epoch) = (false, @epoch + 1)
    }
    :change_sheet if not @has_sender => {
      expect operate(:scrap) is [:status(_)]
      close("operator")
      (@has_job, @cuts) = (false, 0)
      return true
    }
    :drill => {
      expect operate(:flameout) + operate(:resume) is [:status(_), :status(_)]
      close("operator")
      @epoch += 1
    }
    else => {}
  }

  false
}

// With `asks` of 0, the command is the client's first message.
type Asks = Int where 0 <= it <= 2

test "a change of sheet works only if nobody has used the table since its client's first answer" (
  earlier: Uses,
  meanwhile: Uses,
  asks: Asks,
) {
  order = each(Command.new_sheet, :scrap)
  with_table(["--speed", "1000000"], () => {
    var others = Others {}, was_used = false
    for use in earlier { _ = others.act(use) }
    if asks > 0 { _ = send_bytes("client", command(:status).frame()) }
    for use in meanwhile {
      if others.act(use) and asks > 0 { was_used = true }
    }

    if asks > 1 { _ = send_bytes("client", command(:status).frame()) }
    before = status_on_the_wire()
    answer = send_bytes("client", command(order).frame())
    after = status_on_the_wire()
    is_unfinished = order is :new_sheet and others.has_job and others.cuts < 2
    if others.has_sender or is_unfinished or was_used {
      why: Refusal = if others.has_sender {
        :busy
      } else if is_unfinished {
        :unfinished
      } else {
        :used
      }

      expect after == before and answer == [refused(why)]
    } else {
      expect answer == [:status(after)] and after.sheet == before.sheet + 1 and after.job is none
    }
  })
}

test "a client's own change of sheet doesn't count against its next, but another's does" {
  with_table(() => {
    for order in [Command.status, :new_sheet, :scrap, :new_sheet] {
      expect operate(order) is [:status(_)]
    }

    expect send_bytes("other", command(:scrap).frame()) is [:status(_)]
    expect operate(:scrap) == [refused(:used)]
  })
}

test "a planned drop loses the report of a cut, which the sender learns of on its return" {
  with_table(["--drop-at", "1"], () => {
    _ = open("first")
    expect deliver("first", 0, [1, 2]) == [ack(1), ack(2)]
    reply = write_bytes_until("first", [], 3s, _ => false)
    expect reply.is_closed() and not reports_in(reply.bytes()).has(cut(1))
    expect open("second") == [started(1, 1), credit(1, 2)]
  })
}

test "a sender keeps the table while it answers pings, and loses it after five silent seconds" {
  with_table(() => {
    _ = open("sender")
    for _ in 0..8 {
      expect reports_in(write_bytes("sender", [], 1s).bytes()) == [:ping]
      expect send_bytes("sender", Request.pong.frame()).is_empty()
    }

    // Part of a frame doesn't count as an answer.
    _ = send_bytes("sender", Request.pong.frame()[..each(0, 3)])
    wait(4s)
    expect send_bytes("early", open_frame(5)) == [refused(:busy)]
    wait(1s)
    expect open("late") == [started(1, 0), credit(1, 2)]
  })
}

test "when several senders open at once, just one gets the table" {
  with_table(() => {
    replies =
      simulate(only: [], () => tasks.map_index(3, i => send_bytes("sender-{i}", open_frame(5))))
    expect replies.count(reports => reports is [:opened(_), :start(_), :credit(_)]) == 1
    expect replies.count(reports => reports == [refused(:busy)]) == 2
  })
}

test "a shutdown doesn't wait for an idle client, and doesn't count a cut that it interrupts" {
  with_table(() => {
    expect send_bytes("client", command(:status).frame()) is [:status(_)]
    _ = open("sender")
    _ = deliver("sender", 0, [1, 2])
    since = checkpoint()
    send_sigterm()
    expect since.output() == ""
    expect since.exit_codes() == [0]
    expect checkpoint().at - since.at < 1000
  })
}

test "a restart ends the epoch, and the saved sheet takes no job until it's confirmed" {
  with_table(["--state", "state"], () => {
    [:opened(opened), :start(first), _] =
      send_bytes("first", open_frame(3)) else panic("the job wasn't opened")
    restart(:killed)
    since = checkpoint()

    reply = write_bytes("observer", command(:status).frame(), 100ms).bytes()
    expect reply.contains(`"is_sheet_known":false`) and reply.contains(`"has_saved_sheet":true`)
    expect reports_in(reply) is [:status(saved)]
      and (saved.sheet, saved.job, saved.last_cut) == (opened.sheet, job_of(3), 0)

    request = Open { job: job_of(3), sheet: opened.sheet }
    expect write_bytes("same", Request.open(request).frame(), 100ms).bytes()
      == frames.wrap(`{"type":"refused","reason":"unconfirmed_sheet"}`)
    expect send_bytes("any", open_frame(3)) == [refused(:unconfirmed_sheet)]
    expect send_bytes("next", Request.open(Open { ..request, sheet: opened.sheet + 1 }).frame())
      == [refused(:other_sheet)]

    same_sheet = frames.wrap(`{"type":"command","command":"same_sheet"}`)
    expect write_bytes("ann", same_sheet, 100ms).bytes().contains(`"has_saved_sheet":false`)
    expect write_bytes("ann", same_sheet, 100ms).bytes()
      == frames.wrap(`{"type":"refused","reason":"nothing_saved"}`)
    expect send_bytes("second", Request.open(request).frame()) is [_, :start(second), _]
      and second.epoch > first.epoch
    expect deliver("second", first.epoch, [1]).is_empty()
    expect reports_after("second", 3s).is_empty() and since.output() == ""
  })
}

type SyncTime = Int where 1 <= it <= 12

// A save takes two syncs. The command may have to wait for another's save, and then for its own.
test "however slow the disk, a command takes effect within ten seconds or never" (
  seconds: SyncTime,
  is_second_in_line: Bool,
) {
  with_table(["--state", "state"], () => {
    prepare_to_resume()
    set_disk_fault(:slow(1s * seconds))
    if is_second_in_line { _ = send_bytes("other", command(:scrap).frame()) }
    _ = send_bytes("client", command(:resume).frame())
    wait(2m)
    set_disk_fault(:ok)

    is_in_time = 2 * seconds * (if is_second_in_line { 2 } else { 1 }) < 10
    expect status_on_the_wire().is_flamed_out == not is_in_time
    restart(:power_cut)
    expect status_on_the_wire().is_flamed_out == not is_in_time
  })
}

test "a `same_sheet` that waits too long for its turn is never run" {
  with_table(["--state", "state"], () => {
    restart(:killed)
    expect send_bytes("client", command(:status).frame()) is [:status(_)]
    set_disk_fault(:slow(6s))
    _ = send_bytes("other", command(:flameout).frame())
    _ = send_bytes("client", command(:same_sheet).frame())
    wait(2m)
    expect status_on_the_wire().has_saved_sheet
  })
}
