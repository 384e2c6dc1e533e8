// The sender's rules: what it knows has been cut, and which segment it may send. Nothing here
// waits.
import /share/protocol { Count, Epoch, Report, SheetId }

// A stretch of sending, from a `start` to the next interruption. Its credits end with it.
pub data Run {
  epoch: Epoch,
  started_after: Count,
  granted: Int = 0,  // All the credits that it has been given, spent or not.
  last_sent: Count,
  last_acked: Count,
}

pub type Stream {
  pub readonly total: Count,
  pub readonly sheet: SheetId? = none,
  pub readonly last_cut: Count = 0,
  pub readonly run: Run? = none,
}
  claim @last_cut <= @total
  claim if @run is some(run) {
    run.started_after <= @last_cut <= run.last_acked <= run.last_sent <= @total
  }

  // No more segments have been sent in this run than it was given credits.
  claim if @run is some(run) { run.last_sent - run.started_after <= run.granted }

  // A cut is never forgotten, and all of them are in one sheet.
  claim every method {
    @last_cut >= old @last_cut and (old @sheet is none or @sheet == old @sheet)
  }

  // Only the table's reports say which sheet this is, or what has been cut.
  claim every method { @total == old @total }
  claim every method except [hear, settle_on] { @sheet == old @sheet }
  claim every method except [hear, catch_up] { @last_cut == old @last_cut }

  // Nothing is sent, or counted as cut, until the table has named its sheet.
  claim if @sheet is none { @run is none and @last_cut == 0 }

// The table sent a report that can't be true, so it isn't safe to go on.
pub data Inconsistent {}

pub fn Stream.new(total: Count) -> Stream {
  claim result.total == total and result.sheet is none

  Stream { total }
}

// Ties the job to the sheet that's on the table, before asking to cut it.
pub fn Stream.settle_on(edit self, sheet: SheetId) {
  proved require @sheet is none
  claim @sheet == sheet and @run is none

  @sheet = sheet
}

pub fn Stream.is_done(self) -> Bool {
  claim result == (@last_cut >= @total)

  @last_cut == @total
}

pub data Permit { epoch: Epoch, number: Count }

// Spends a credit on the next segment, if there's one of each.
pub fn Stream.next_to_send(edit self) -> Permit? {
  claim @last_cut == old @last_cut
  claim if old @run is some(was)
      and was.last_sent - was.started_after < was.granted
      and was.last_sent < @total {
    result is some(permit)
      and permit.epoch == was.epoch
      and permit.number == was.last_sent + 1
      and @run == Run { ..was, last_sent: permit.number }
  } else {
    result is none and @run == old @run
  }

  // A segment that's known to be finished is never sent.
  claim if result is some(permit) { @last_cut < permit.number <= @total }

  run = try @run
  if run.last_sent - run.started_after >= run.granted or run.last_sent == @total { return none }
  number = run.last_sent + 1
  @run = Run { ..run, last_sent: number }
  Permit { epoch: run.epoch, number }
}

pub fn Stream.lose_connection(edit self) {
  claim @run is none and @last_cut == old @last_cut

  @run = none
}

// Whether the report agrees with all that the sender knows.
pub spec fn Stream.could_be_true(self, report: Report) -> Bool {
  match report {
    :opened(opened) => @sheet is none or @sheet == opened.sheet
    :start(start) => @sheet is not none and @run is none and @last_cut <= start.last_cut <= @total
    :flameout(flameout) => @sheet is not none and @last_cut <= flameout.last_cut <= @total
    :ack(ack) => @run is some(run) and ack.number == run.last_acked + 1 <= run.last_sent
    :cut(cut) => @run is some(run) and cut.number == @last_cut + 1 <= run.last_acked
    :credit(_) | :ping => true
    :status(_) | :refused(_) => false
  }
}

pub fn Stream.hear(edit self, report: Report) fails Inconsistent {
  claim succeeds == (old self).could_be_true(report)
  claim if fails { identical(self, old self) }

  // The sender keeps the sheet that it was told.
  claim if succeeds and report is :opened(opened) {
    @sheet == opened.sheet
  } else {
    @sheet == old @sheet
  }

  // Only the table's word that a segment was cut counts as progress. An acknowledgment doesn't.
  claim if succeeds {
    @last_cut == match report {
      :start(start) => start.last_cut
      :flameout(flameout) => flameout.last_cut
      :cut(cut) => cut.number
      else => old @last_cut
    }
  }

  // A flameout ends the run. The next begins right after the last cut, and with no credits.
  claim if succeeds and report is :flameout(_) { @run is none }
  claim if succeeds and report is :start(start) {
    @run is some(run)
      and run.epoch == start.epoch
      and run.started_after == start.last_cut
      and run.last_sent == start.last_cut
      and run.last_acked == start.last_cut
      and run.granted == 0
  }

  // Nothing else ends a run, and each acknowledgment is counted.
  claim if succeeds and report is not :flameout(_) and old @run is some(was) {
    @run is some(run)
      and run.last_acked == if report is :ack(ack) { ack.number } else { was.last_acked }
  }

  // Within a run, credits come only from a grant for its own epoch, and spent ones stay spent.
  claim if report is not :start(_) and @run is some(run) {
    old @run is some(was)
      and run.epoch == was.epoch
      and run.started_after == was.started_after
      and run.last_sent == was.last_sent
      and run.granted - was.granted
        == if report is :credit(credit) and credit.epoch == was.epoch { credit.count } else { 0 }
  }

  match report {
    :opened(opened) => {
      if @sheet is some(sheet) and sheet != opened.sheet { fail Inconsistent {} }
      @sheet = opened.sheet
    }
    :start(start) => {
      if @run is not none { fail Inconsistent {} }
      @catch_up(start.last_cut)
      after = start.last_cut
      @run = Run { epoch: start.epoch, started_after: after, last_sent: after, last_acked: after }
    }
    :flameout(flameout) => @catch_up(flameout.last_cut)
    :credit(credit) => if @run is some(run) and run.epoch == credit.epoch {
      @run = Run { ..run, granted: run.granted + credit.count }
    }
    :ack(ack) => {
      run = @run else fail Inconsistent {}
      if ack.number != run.last_acked + 1 or ack.number > run.last_sent { fail Inconsistent {} }
      @run = Run { ..run, last_acked: ack.number }
    }
    :cut(cut) => {
      run = @run else fail Inconsistent {}
      if cut.number != @last_cut + 1 or cut.number > run.last_acked { fail Inconsistent {} }
      @last_cut = cut.number
    }
    :ping => {}
    :status(_) | :refused(_) => fail Inconsistent {}
  }
}

// Ends any run, and takes the table's word for what was cut. That may be more than was reported,
// since reports are lost with a connection, but never less.
fn Stream.catch_up(edit self, last_cut: Count) fails Inconsistent {
  if @sheet is none or not (@last_cut <= last_cut <= @total) { fail Inconsistent {} }
  self = Stream { ..self, run: none, last_cut }
}
