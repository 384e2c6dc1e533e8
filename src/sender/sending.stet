// Streams a job to the table, and tells the operator how it's going.
import settings
import /share/geometry { Segment }
import /share/protocol { Delivery, Job, Open, Report, SheetId, ping_interval }
import ./link { Link }
import ./path
import ./retry { Outage, wait_to_retry }
import ./starts { Starts, Stuck }
import ./stream { Stream }

// What one `send` remembers, from each connection to the next.
type Session {
  address: settings.Peer,
  job: Job,
  segments: [Segment],
  stream: Stream,
  starts: Starts,
  outage: Outage? = none,  // Since it last had the table.
}
  claim @stream.total == @segments.size and @starts.segment <= @stream.last_cut + 1
  claim every method { @job == old @job and @segments == old @segments }

// Returns once the table has reported all of the job cut. It gives up when it has gone for
// `patience` without getting the table back, or has started at one segment too often. If `sheet` is
// none, it takes the one that it finds on the table.
pub fn send_job(address: settings.Peer, segments: [Segment], sheet: SheetId?, patience: Duration)
    fails link.Error | Stuck {
  // What's sent under a number is that segment of the job, and a job gives no command but `status`.
  claim before Link.send(_, request) {
    match request {
      :open(open) => open.job == path.identify(segments)
      :segment(delivery) => segments.get(delivery.number - 1) == delivery.segment
      :pong => true
      :command(operate) => operate.command is :status
    }
  }

  // However often it asks for the table, it asks for one sheet, by name. So it can't cut another.
  claim before Link.send(_, request) {
    if request is :open(open) {
      open.sheet is not none
        and every Link.send(_, earlier) returned _ { earlier is not :open(_) or earlier == request }
    }
  }

  claim before Link.send(_, request) {
    if request is :open(open) and sheet is not none { open.sheet == sheet }
  }

  // Each connection carries on from what the earlier ones learned.
  claim before Session.send_on_one_connection(now) {
    every Session.send_on_one_connection(earlier) failed _ {
      now.stream.last_cut >= earlier.stream.last_cut
        and (earlier.stream.sheet is none or now.stream.sheet == earlier.stream.sheet)
    }
  }

  // All the connections share one count of starts, and nothing is sent once that has run out.
  claim Starts.new.calls.size == 1
  claim before Link.send { Starts.hear never failed _ }

  // The link and the stream are used only by the functions below, which keep them in step.
  claim never uses Link.send except [Session.open_job, Session.send_next, keep_alive]
  claim never uses Stream.next_to_send except [Session.send_next]
  claim never uses Stream.hear except [Session.hear_next]
  claim never uses Starts.hear except [Session.hear_next]
  claim never uses Link.receive except [Session.open_job, Session.hear_next]

  // The job is only called done when the table has reported its last segment cut.
  claim before print_done(stream) { stream.last_cut == segments.size }
  claim if succeeds { print_done called }

  job = path.identify(segments)
  var session = Session { address, job, segments, stream: Stream(job.segments), starts: Starts() }
  if sheet is some(named) { session.stream.settle_on(named) }
  loop {
    invariant session.job == path.identify(segments) and session.segments == segments
    invariant has_only_asked_for(session.job, session.stream.sheet)
    invariant sheet is none or session.stream.sheet == sheet
    invariant Starts.hear never failed _

    session.send_on_one_connection() catch link.Error(e) {
      session.stream.lose_connection()
      if not e.may_pass() { fail e }
      wait_to_retry(edit session.outage, e, patience)
      continue
    }

    return print_done(session.stream)
  }
}

// Whether each `open` so far was for this job, and named this sheet.
spec fn has_only_asked_for(job: Job, sheet: SheetId?) -> Bool {
  every Link.send(_, sent) returned _ {
    if sent is :open(open) { sheet is not none and open == Open { job, sheet } }
  }
}

fn print_done(stream: Stream) {
  Console.print("done: {stream.last_cut} of {stream.total} cut")
}

fn Session.send_on_one_connection(edit self) fails link.Error | Stuck {
  // No credit is carried over from the last connection.
  proved require @stream.run is none

  // The sender comes back only for the sheet that it was cutting.
  claim has_only_asked_for(@job, @stream.sheet)
  claim if old @stream.sheet is some(sheet) { @stream.sheet == sheet }
  claim @stream.last_cut >= old @stream.last_cut
  claim if succeeds { @stream.last_cut == @stream.total }
  claim Starts.hear never failed _ or fails Stuck { .. }

  var to_table = @open_job()
  loop {
    invariant has_only_asked_for(@job, @stream.sheet)

    report = @hear_next(edit to_table)
    if report is :opened(_) { @outage = none }
    if news(report, @stream) is some(line) { Console.print(line) }
    if @stream.is_done() { return }

    while @send_next(edit to_table) {
      invariant has_only_asked_for(@job, @stream.sheet)
    }

    keep_alive(edit to_table, report)
  }
}

// A busy table doesn't name its sheet, so the sender finds that out first. Otherwise one that was
// waiting its turn would take whichever sheet came next.
fn Session.open_job(edit self) -> Link fails link.Error {
  claim before Stream.settle_on(_, sheet) {
    last Link.ask returned status and status.sheet == sheet
  }

  claim if succeeds {
    Link.send(request: :open(Open { job: @job, sheet: @stream.sheet })) returned _
  }

  var to_table = link.connect(@address)
  if @stream.sheet is none { @stream.settle_on(to_table.ask(:status).sheet) }
  to_table.send(:open(Open { job: @job, sheet: @stream.sheet }))
  to_table
}

// Sends the next segment. Returns false if there's none, or no credit for it.
fn Session.send_next(edit self, edit to_table: Link) -> Bool fails link.Error {
  // Each credit that's spent sends one segment, and no segment is sent without one.
  claim Stream.next_to_send.calls.size == 1 and Link.send.calls.size <= 1
  claim if succeeds { Stream.next_to_send returned none or Link.send returned _ }
  claim before Link.send(_, request) {
    request is :segment(delivery)
      and last Stream.next_to_send returned some(permit)
      and delivery.epoch == permit.epoch
      and delivery.number == permit.number
  }

  permit = @stream.next_to_send() else return false
  segment = @segments[permit.number - 1]
  to_table.send(:segment(Delivery { epoch: permit.epoch, number: permit.number, segment }))
  true
}

// Answers a ping. On a slow link, those can be many seconds behind the table's other reports, so it
// also answers any report once the sender has been silent for as long as there is between pings.
fn keep_alive(edit to_table: Link, heard: Report) fails link.Error {
  claim before Link.send(_, request) { request is :pong }

  if heard is :ping or to_table.time_since_sent() >= ping_interval { to_table.send(:pong) }
}

// Waits for a report.
fn Session.hear_next(edit self, edit to_table: Link) -> Report fails link.Error | Stuck {
  // The stream hears each report once, and nothing else. One that it doesn't believe is a failure.
  claim Link.receive.calls.size == 1 and Stream.hear.calls.size <= 1
  claim before Stream.hear(_, heard) { last Link.receive returned report and report == heard }
  claim if succeeds { Stream.hear(report: result) returned _ }

  // So does the count of starts.
  claim Starts.hear.calls.size <= 1
  claim if succeeds { Starts.hear(report: result) returned _ }

  report = to_table.receive()
  @stream.hear(report) catch _ { fail :nonsense }
  @starts.hear(report)
  report
}

// What to tell the operator about a report that the stream has just heard.
fn news(report: Report, stream: Stream) -> Text? {
  match report {
    :start(_) | :flameout(_) if stream.is_done() => "this sheet has no segments left to cut"
    :start(_) => "starting at segment {stream.last_cut + 1} of {stream.total}"
    :flameout(_) => "flameout with {stream.last_cut} of {stream.total} cut; waiting for `resume`"
    :cut(_) => "cut {stream.last_cut} of {stream.total}"
    :opened(_) | :credit(_) | :ack(_) | :ping | :status(_) | :refused(_) => none
  }
}
