// Streams a job to the table, and tells the operator how it's going.
import backoff
import settings
import tasks
import /share/geometry { Segment }
import /share/protocol { Delivery, Job, Open, Report }
import ./link
import ./path
import ./stream { Stream }

// Returns once the table has reported all of the job cut. It reconnects as often as it has to, and
// gives up when it has gone for `patience` without getting the table back.
pub fn send_job(address: settings.Peer, segments: [Segment], patience: Duration) fails link.Error {
  job = path.identify(segments)
  var stream = Stream(job.segments), outage: Outage? = none
  loop {
    var was_opened = false
    send_on_one_connection(address, job, segments, edit stream, edit was_opened) catch e {
      stream.lose_connection()
      if not e.may_pass() { fail e }
      if was_opened { outage = none }
      wait_to_retry(edit outage, e, patience)
      continue
    }

    return Console.print("done: {stream.last_cut} of {stream.total} cut")
  }
}

// A run of failed attempts.
type Outage { began: MonotonicTime, attempts: Int, last_error: link.Error }

// Passes the error on if it's time to give up.
fn wait_to_retry(edit outage: Outage?, error: link.Error, patience: Duration) fails link.Error {
  began = outage?.began else Clock.monotonic()
  if Clock.monotonic() - began >= patience { fail error }
  if outage?.last_error != error { Log.line("{error}; trying again") }

  attempts = (outage?.attempts else 0) + 1
  outage = Outage { began, attempts, last_error: error }
  if tasks.sleep(backoff.delay_after(attempts, 50ms, 1s)) is not :woke { fail error }
}

fn send_on_one_connection(
  address: settings.Peer,
  job: Job,
  segments: [Segment],
  edit stream: Stream,
  edit was_opened: Bool,
) fails link.Error {
  claim if succeeds { stream.last_cut == stream.total }

  var to_table = link.connect(address)
  to_table.send(:open(Open { job, sheet: stream.sheet }))
  while not stream.is_done() {
    while stream.next_to_send() is some(permit) {
      segment = segments[permit.number - 1]
      to_table.send(:segment(Delivery { epoch: permit.epoch, number: permit.number, segment }))
    }

    report = to_table.receive()
    stream.hear(report) catch _ { fail :nonsense }
    if report is :opened(_) { was_opened = true }
    if report is :ping { to_table.send(:pong) }
    if news(report, stream) is some(line) { Console.print(line) }
  }
}

// What to tell the operator about a report that the stream has just heard.
fn news(report: Report, stream: Stream) -> Text? {
  match report {
    :start(_) | :flameout(_) if stream.is_done() => "this sheet has no segments left to cut"
    :start(_) => "starting at segment {stream.last_cut + 1} of {stream.total}"
    :flameout(_) => "flameout with {stream.last_cut} of {stream.total} cut; waiting for `resume`"
    :cut(_) => "cut {stream.last_cut} of {stream.total}"
    :opened(_) | :credit(_) | :ack(_) | :ping | :status(_) | :refused(_) => none
  }
}
