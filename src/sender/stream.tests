import /share/protocol { Open, Opened }
import /share/samples { ack, credit, cut, delivery, flameout, job_of, started }
import /src/machine { Machine }

fn opened(sheet: SheetId) -> Report { :opened(Opened { sheet }) }

// Hears the reports, and returns the numbers of all the segments that may then be sent.
fn Stream.sends_after(edit self, reports: [Report]) -> List<Count> {
  for report in reports { @hear(report) }

  var numbers = List<Count>()
  while @next_to_send() is some(permit) { numbers.push(permit.number) }
  numbers
}

// A job of nine segments, of which three have arrived and one has been cut. One credit is unspent.
fn under_way() -> Stream {
  var stream = Stream(9)
  expect stream.sends_after([opened(7), started(0, 0), credit(0, 3)]) == [1, 2, 3]
  for report in [ack(1), ack(2), ack(3), cut(1), credit(0, 1)] { stream.hear(report) }
  stream
}

test "a flameout voids the credits, and the acknowledged segments are sent again" {
  var stream = under_way()
  expect stream.sends_after([flameout(1)]).is_empty()
  expect stream.sends_after([started(1, 1), credit(0, 5)]).is_empty()
  expect stream.sends_after([credit(1, 2)]) == [2, 3]
}

test "a cut whose report was lost with the connection isn't sent again" {
  var stream = under_way()
  stream.lose_connection()
  expect stream.sends_after([opened(7), started(1, 2)]).is_empty()
  expect stream.sends_after([credit(1, 3)]) == [3, 4, 5]
}

test "spare credits send nothing past the end, and only the last cut finishes the job" {
  var stream = Stream(1)
  expect stream.sends_after([opened(7), started(0, 0), credit(0, 9)]) == [1]
  stream.hear(ack(1))
  expect not stream.is_done()
  stream.hear(cut(1))
  expect stream.is_done()
}

test "a table that contradicts itself isn't believed" {
  var stream = under_way()
  report = each(cut(1), cut(3), ack(3), ack(4), flameout(0), flameout(10), started(1, 1), opened(8))
  expect stream.hear(report) fails Inconsistent {}
}

// ## The sender and the table together, with messages delayed for any length of time

type Event = send | arrive | hear | cut | flame_out | resume | reconnect | restart_sender

const job_size = 6

type Shop {
  machine: Machine = Machine(3, 7),
  stream: Stream = Stream(job_size),
  to_table: Deque<Permit> = Deque(),
  to_sender: Deque<Report> = Deque(),
  metal: List<Count> = [],  // What the torch really cut.
}

fn Shop.post(edit self, reports: [Report]) {
  for report in reports { @to_sender.push_back(report) }
}

// Any refusal by the table, or disbelief by the sender, fails the test.
fn Shop.play(edit self, event: Event) {
  match event {
    :send => if @stream.next_to_send() is some(permit) { @to_table.push_back(permit) }
    :arrive => if @to_table.pop_front() is some(permit) {
      @post(@machine.receive(delivery(permit.epoch, permit.number)))
    }
    :hear => if @to_sender.pop_front() is some(report) { @stream.hear(report) }
    :cut => if @machine.under_torch() is some(current) {
      @metal.push(current.number)
      @post(@machine.finish_cut())
    }
    :flame_out => @post(@machine.flame_out())
    :resume => if @machine.is_flamed_out { @post(@machine.resume()) }
    :reconnect => {
      // Segments on their way are left there, which is worse than TCP allows.
      @machine.lose_sender()
      @stream.lose_connection()
      @to_sender = Deque()
      @post(@machine.open(Open { job: job_of(job_size), sheet: @stream.sheet }))
    }
    :restart_sender => {
      @stream = Stream(job_size)
      @play(:reconnect)
    }
  }

  expect @stream.last_cut <= @metal.size
}

fn Shop.work(edit self, rounds: Int) {
  for _ in 0..rounds {
    for event in [Event.hear, :send, :arrive, :cut] { @play(event) }
  }
}

type Rounds = Int where 0 <= it <= 4

test "whatever interrupts a job, each segment is cut once and in order" (
  steps: List<(Event, Rounds)>,
) {
  var shop = Shop {}
  shop.machine.change_sheet(may_scrap: false)
  shop.play(:reconnect)
  for (event, rounds) in steps {
    shop.play(event)
    shop.work(rounds)
  }

  shop.play(:resume)
  shop.work(shop.to_sender.size + shop.to_table.size + 4 * job_size)
  expect shop.stream.is_done()
  expect shop.metal == [1, 2, 3, 4, 5, 6]
}
