// Streams a job to the table, and tells the operator how it's going.
import settings
import /share/geometry { Segment }
import /share/protocol { Delivery, Job, Open, Report }
import ./link
import ./path
import ./stream { Stream }

// Returns once the table has reported all of the job cut.
pub fn send_job(address: settings.Peer, segments: [Segment]) fails link.Error {
  job = path.identify(segments)
  var stream = Stream(job.segments)
  send_on_one_connection(address, job, segments, edit stream)
  Console.print("done: {stream.last_cut} of {stream.total} cut")
}

fn send_on_one_connection(
  address: settings.Peer,
  job: Job,
  segments: [Segment],
  edit stream: Stream,
) fails link.Error {
  claim if succeeds { stream.last_cut == stream.total }

  var to_table = link.connect(address)
  to_table.send(:open(Open { job, sheet: stream.sheet }))
  while not stream.is_done() {
    while stream.next_to_send() is some(permit) {
      segment = segments[permit.number - 1]
      to_table.send(:segment(Delivery { epoch: permit.epoch, number: permit.number, segment }))
    }

    report = to_table.receive()
    stream.hear(report) catch _ { fail :nonsense }
    if report is :ping { to_table.send(:pong) }
    if news(report, stream) is some(line) { Console.print(line) }
  }
}

// What to tell the operator about a report that the stream has just heard.
fn news(report: Report, stream: Stream) -> Text? {
  match report {
    :start(_) | :flameout(_) if stream.is_done() => "this sheet has no segments left to cut"
    :start(_) => "starting at segment {stream.last_cut + 1} of {stream.total}"
    :flameout(_) => "flameout with {stream.last_cut} of {stream.total} cut; waiting for `resume`"
    :cut(_) => "cut {stream.last_cut} of {stream.total}"
    :opened(_) | :credit(_) | :ack(_) | :ping | :status(_) | :refused(_) => none
  }
}
