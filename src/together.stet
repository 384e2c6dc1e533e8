// A model of the table and one sender together, for a proof that their rules agree. Neither program
// uses it. It runs their real `State` and `Stream`, with a queue each way for the connection. Each
// method is one thing that can happen, so the claims hold in any order and after any delay. Those
// that claim to succeed say that the table never refuses the sender, and is always believed.
import /share/geometry { Segment }
import /share/protocol { Delivery, Job, Open, Report, SheetId }
import ./machine { Capacity, Machine }
import ./sender/stream { Stream }
import ./state { LinkId, State }
import ./tally { Tally }

pub type Shop {
  job: Job,
  state: State,
  stream: Stream,
  link: LinkId? = none,
  to_table: List<Delivery> = [],
  to_sender: List<Report> = [],
  heard: ProofOnly<List<Report>> = proof_only([]),
  metal: ProofOnly<List<Int>> = proof_only([]),  // Each finished segment, in any run of the table.
}
  // However often the table restarts, no segment is skipped and no finished one is cut again.
  claim @metal.size == @state.machine.last_cut and every i in 0..@metal.size { @metal[i] == i + 1 }

  // The sender never takes a segment for cut unless it has been.
  claim @stream.last_cut <= @state.machine.last_cut and @stream.total == @job.segments

  // They never both wait for the other: with nothing on its way, the sender can send, or is done.
  claim if @link is not none
      and not @state.machine.is_flamed_out
      and @state.machine.buffer.is_empty()
      and @to_table.is_empty()
      and @to_sender.is_empty()
      and @state.outbox.is_empty() {
        @stream.last_cut == @stream.total
          or (@stream.run is some(run)
            and run.last_sent < min(@stream.total, run.started_after + run.granted))
      }

  // The rest say why.
  claim @state.machine.sheet_state is not :unknown
  claim @state.machine.job == @job or (@state.machine.job is none and @link is none)
  claim @stream.sheet is none or @stream.sheet == @state.machine.sheet

  claim if @link is some(link) {
    @state.serves(link)
      and @heard + @to_sender == @state.taken
      and tally.of(@heard) is some(known)
      and knows(@stream, known)
  } else {
    not @state.machine.has_sender
      and @stream.run is none
      and @to_table.is_empty()
      and @to_sender.is_empty()
  }

  claim are_paid_for(@to_table, @stream, @state.machine)
  claim acks_are_due(@to_sender + @state.outbox, @stream)

// The stream holds just what the reports that it has heard add up to.
spec fn knows(stream: Stream, known: Tally) -> Bool {
  (known.phase is :unopened or stream.sheet == known.sheet)
    and (known.phase is :unopened | :opened or stream.last_cut == known.last_cut)
    and if stream.run is some(run) {
      known.phase is :running
        and run.epoch == known.epoch
        and run.last_acked == known.last_acked
        and run.started_after + run.granted == known.last_credited
    } else {
      known.phase is not :running
    }
}

// The segments on their way are some from earlier epochs, and then just those that the table lacks.
spec fn are_paid_for(deliveries: [Delivery], stream: Stream, machine: Machine) -> Bool {
  received = machine.last_cut + machine.buffer.size
  current = if stream.run is some(run) and run.epoch == machine.epoch {
    run.last_sent - received
  } else {
    0
  }

  stale = deliveries.size - current
  0 <= current <= deliveries.size and every i, delivery in deliveries {
    if i < stale {
      delivery.epoch < machine.epoch
    } else {
      delivery.epoch == machine.epoch and delivery.number == received + 1 + i - stale
    }
  }
}

// Each acknowledgment on its way is for a segment that was sent in the sender's present run.
spec fn acks_are_due(reports: [Report], stream: Stream) -> Bool {
  every j, report in reports {
    if report is :ack(ack) {
      stream.run is some(run)
        and ack.number <= run.last_sent
        and every i in 0..j { reports[i] is not :start(_) | :flameout(_) }
    }
  }
}

// It begins once the operator has put on a blank sheet.
pub fn Shop.new(job: Job, capacity: Capacity, sheet: SheetId) -> Shop {
  claim succeeds

  var state = State(capacity, sheet)
  _ = state.run(:new_sheet)
  Shop { job, state, stream: Stream(job.segments) }
}

pub fn Shop.ask_status(edit self) {
  claim succeeds

  if @link is none and @stream.sheet is none { @stream.settle_on(@state.run(:status).sheet) }
}

pub fn Shop.connect(edit self) {
  claim if old @state.machine.sheet_state is :unconfirmed {
    fails :unconfirmed_sheet
  } else {
    succeeds
  }

  if @link is not none { return }
  @link = @state.open(Open { job: @job, sheet: @stream.sheet })
  @heard = proof_only([])
}

pub fn Shop.disconnect(edit self) {
  @state.close(@link else return)
  @stream.lose_connection()
  (@link, @to_table, @to_sender) = (none, [], [])
}

pub fn Shop.restart_sender(edit self) {
  @disconnect()
  @stream = Stream(@job.segments)
}

// A table with `--state` loses all but its record. A change that wasn't saved never happened.
pub fn Shop.restart_table(edit self, capacity: Capacity, spare_sheet: SheetId) {
  claim @state.machine.sheet_state is not :known
  claim @state.machine.is_flamed_out == old @state.machine.is_flamed_out
  claim @state.machine.epoch >= old @state.machine.epoch + if old @link is none { 0 } else { 1 }

  @state = State(capacity, spare_sheet, @state.machine.record())
  @stream.lose_connection()
  (@link, @to_table, @to_sender) = (none, [], [])
}

pub fn Shop.confirm_sheet(edit self) {
  claim succeeds and @state.machine.sheet_state is :known

  if @state.machine.sheet_state is not :known { _ = @state.run(:same_sheet) }
}

pub fn Shop.send(edit self, segment: Segment) {
  permit = @stream.next_to_send() else return
  proof {
    if @link is not none { tally.carries_on(@heard, @to_sender + @state.outbox) }
  }

  @to_table.push(Delivery { epoch: permit.epoch, number: permit.number, segment })
}

pub fn Shop.arrive(edit self) {
  claim succeeds

  link = @link else return
  if @to_table.is_empty() { return }
  proof tally.carries_on(@heard, @to_sender + @state.outbox)
  @state.receive(link, @to_table.remove(0))
}

pub fn Shop.send_reports(edit self) {
  claim succeeds

  @to_sender.append(@state.take_outbox(@link else return))
}

pub fn Shop.hear(edit self) {
  claim succeeds

  if @to_sender.is_empty() { return }
  report = @to_sender.remove(0)
  proof tally.carries_on(@heard + [report], @to_sender + @state.outbox)
  prove tally.of(@heard) is some(known)
    and tally.may_follow(known, report)
    and tally.of(@heard + [report]) == tally.add(known, report)
  @stream.hear(report)
  @heard = proof_only(@heard + [report])
}

pub fn Shop.cut(edit self) {
  cut = @state.machine.under_torch() else return
  _ = @state.finish_cut(cut)
  @metal = proof_only(@metal + [cut.number])
}

pub fn Shop.flame_out(edit self) {
  proof {
    if @link is not none { tally.carries_on(@heard, @to_sender + @state.outbox) }
  }

  @state.flame_out()
}

pub fn Shop.resume(edit self) {
  claim succeeds

  if @state.machine.is_flamed_out { _ = @state.run(:resume) }
}
