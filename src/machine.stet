// The table's rules: its buffer, its credits and its progress through a job. Nothing here waits.
// A method that has something to tell the sender returns the reports, in order.
import /share/protocol { Count, Credit, Delivery, Epoch, Flameout, Job, Numbered, Open }
import /share/protocol { Opened, Refusal, Report, SheetId, SheetState, Start }
import ./record { Record, Sheet }

pub type Capacity = Int where 1 <= it <= protocol.max_buffer_size

pub type Machine {
  pub readonly capacity: Capacity,
  pub readonly sheet: SheetId,
  pub readonly sheet_state: SheetState = :unknown,  // At a start, it may already have cuts in it.
  pub readonly job: Job? = none,
  pub readonly last_cut: Count = 0,
  pub readonly has_sender: Bool = false,
  pub readonly is_flamed_out: Bool = false,
  pub readonly epoch: Epoch = 0,
  pub readonly credits: Size = 0,                   // Granted in this epoch, and not yet spent.
  pub readonly buffer: List<Delivery> = [],         // The first one is under the torch.
  finished: ProofOnly<List<Int>> = proof_only([]),  // The number of each cut made in this sheet.
}
  // The sheet's cuts are segments 1, 2, 3 and so on, with none skipped and none repeated.
  claim @finished.size == @last_cut and every i in 0..@finished.size { @finished[i] == i + 1 }

  // The buffer carries on from there, and holds nothing from before an interruption.
  claim every i in 0..@buffer.size {
    @buffer[i].number == @last_cut + i + 1 and @buffer[i].epoch == @epoch
  }

  // Each credit has room in the buffer, and a segment of the job left to spend it on.
  claim @buffer.size + @credits <= @capacity
  claim @last_cut + @buffer.size + @credits <= segments_in(@job)

  // A table that has stopped holds nothing, and one that's running is never short of credits.
  claim @buffer.size + @credits
    == if @has_sender and not @is_flamed_out {
      min(@capacity, segments_in(@job) - @last_cut)
    } else {
      0
    }

  // An unknown sheet has no job and no cuts, and only a known one has anything waiting to be cut.
  claim if @sheet_state is :unknown { @job is none and @finished.is_empty() }
  claim @sheet_state is :known or (not @has_sender and @buffer.is_empty())

  // Only the operator makes the sheet known, and then it stays known.
  claim every method except [change_sheet, confirm_sheet] { @sheet_state == old @sheet_state }

  // Only the operator ends a flameout.
  claim every method except [resume] {
    if old @is_flamed_out { @is_flamed_out }
  }

  // A sheet keeps its job and its cuts, and one that has been taken off never comes back.
  claim every method {
    @sheet > old @sheet
      or (@sheet == old @sheet
        and @last_cut >= old @last_cut
        and (old @job is none or @job == old @job))
  }

  // Only the operator changes the sheet, and only the torch adds to its cuts.
  claim every method except [change_sheet] { @sheet == old @sheet }
  claim every method except [change_sheet, finish_cut] { @last_cut == old @last_cut }

  // Nothing else gives the table to a sender, or takes it away.
  claim every method except [open, lose_sender] { @has_sender == old @has_sender }

  // An epoch that has ended never comes back.
  claim every method { @epoch >= old @epoch }

fn segments_in(job: Job?) -> Count {
  claim result == if job is some(known) { known.segments } else { 0 }

  job?.segments else 0
}

// A table that has just started. `sheet` names its metal unless a sheet was saved.
pub fn Machine.new(capacity: Capacity, sheet: SheetId, saved: Record = record.empty) -> Machine {
  claim result.capacity == capacity and not result.has_sender
  claim result.is_flamed_out == saved.is_flamed_out and result.epoch == saved.next_epoch
  claim result.sheet_state == if saved.sheet is none { :unknown } else { :unconfirmed }
  claim if saved.sheet is some(kept) {
    result.sheet == kept.id and result.job == kept.job and result.last_cut == kept.last_cut
  } else {
    result.sheet == sheet and result.job is none
  }

  // So a saved sheet waits through any number of restarts.
  claim result.record() == saved

  machine = Machine { capacity, sheet, is_flamed_out: saved.is_flamed_out, epoch: saved.next_epoch }
  kept = saved.sheet else return machine
  Machine {
    ..machine,
    sheet: kept.id,
    sheet_state: :unconfirmed,
    job: kept.job,
    last_cut: kept.last_cut,
    finished: proof_only(range_list(1, kept.last_cut + 1)),
  }
}

// What a restart has to find. It ends a sender's epoch just as `lose_sender` does, so losing a
// sender leaves nothing to save.
pub fn Machine.record(self) -> Record {
  claim result.is_flamed_out == @is_flamed_out
  claim result.next_epoch >= @epoch and (result.next_epoch > @epoch or not @has_sender)
  claim if result.sheet is some(kept) {
    kept.id == @sheet and kept.job == @job and kept.last_cut == @last_cut
  } else {
    @sheet_state is :unknown
  }

  Record {
    sheet: if @sheet_state is :unknown { none } else { @current_sheet() },
    is_flamed_out: @is_flamed_out,
    next_epoch: if @has_sender { @epoch + 1 } else { @epoch },
  }
}

fn Machine.current_sheet(self) -> Sheet { Sheet { id: @sheet, job: @job, last_cut: @last_cut } }

// Gives the table to a sender, and tells it where to pick up.
pub fn Machine.open(edit self, request: Open) -> List<Report> fails Refusal {
  spec names_no_other_sheet = request.sheet is none or request.sheet == old @sheet
  spec is_no_other_job = old @job is none or old @job == request.job
  spec is_for_this_sheet = old @sheet_state is :known and names_no_other_sheet and is_no_other_job
  claim succeeds == (not old @has_sender and is_for_this_sheet)
  claim if succeeds {
    @has_sender and @job == request.job and @last_cut == old @last_cut
  }

  // The sender is told first which sheet this is, so that it can name it when it comes back.
  claim if succeeds {
    result.first() is some(:opened(opened)) and opened.sheet == @sheet
  }

  claim if succeeds { is_announced(self, result[1..]) }
  claim if fails { identical(self, old self) }

  // A sender waits for a busy table, so that's only said to one that could have it afterward.
  claim (fails :busy) == (old @has_sender and is_for_this_sheet)
  claim (fails :other_sheet) == not names_no_other_sheet
  claim (fails :other_job) == (names_no_other_sheet and not is_no_other_job)
  claim (fails :unknown_sheet) == (names_no_other_sheet and old @sheet_state is :unknown)

  // It waits for `same_sheet` too, so the same goes for that.
  claim (fails :unconfirmed_sheet)
    == (names_no_other_sheet and is_no_other_job and old @sheet_state is :unconfirmed)

  if request.sheet is some(sheet) and sheet != @sheet { fail :other_sheet }
  if @job is some(job) and job != request.job { fail :other_job }
  match @sheet_state {
    :unknown => fail :unknown_sheet
    :unconfirmed => fail :unconfirmed_sheet
    :known => if @has_sender { fail :busy }
  }

  @job = request.job
  @has_sender = true
  if not @is_flamed_out { @credits = min(@capacity, request.job.segments - @last_cut) }
  [Report.opened(Opened { sheet: @sheet })] + @announcement()
}

// Tells the sender, if there is one, where things stand at the beginning of an epoch.
fn Machine.announcement(self) -> List<Report> {
  if not @has_sender { return [] }
  if @is_flamed_out { return [:flameout(Flameout { last_cut: @last_cut })] }

  var reports: List<Report> = [:start(Start { epoch: @epoch, last_cut: @last_cut })]
  if @credits > 0 {
    reports.push(:credit(Credit { epoch: @epoch, count: @credits }))
  }

  reports
}

// The reports give the last segment that was really cut, and exactly the credits that will be
// honored.
spec fn is_announced(machine: Machine, reports: [Report]) -> Bool {
  if machine.is_flamed_out {
    return reports is [:flameout(flameout)] and flameout.last_cut == machine.last_cut
  }

  reports.first() is some(:start(start))
    and start.last_cut == machine.last_cut
    and start.epoch == machine.epoch
    and grants(reports[1..], machine.epoch, machine.credits)
}

spec fn grants(reports: [Report], epoch: Int, count: Int) -> Bool {
  match reports {
    [] => count == 0
    [:credit(credit)] => credit.epoch == epoch and credit.count == count
    else => false
  }
}

// Takes a segment into the buffer. One from an earlier epoch was on its way when the interruption
// came, through no fault of the sender's, so it's dropped without a word.
pub fn Machine.receive(edit self, delivery: Delivery) -> List<Report> fails Refusal {
  spec is_paid_for = delivery.epoch == old @epoch and old @credits > 0
  spec is_next = delivery.number == old @last_cut + old @buffer.size + 1
  claim if is_paid_for and is_next {
    succeeds
      and @buffer == old @buffer + [delivery]
      and @credits == old @credits - 1
      and @last_cut == old @last_cut
      and result is [:ack(ack)]
      and ack.number == delivery.number
  } else {
    identical(self, old self)
      and if delivery.epoch < old @epoch { succeeds and result.is_empty() } else { fails }
  }

  if delivery.epoch < @epoch { return [] }
  if delivery.epoch > @epoch or @credits == 0 { fail :no_credit }
  if delivery.number != @last_cut + @buffer.size + 1 { fail :out_of_order }

  @credits -= 1
  @buffer.push(delivery)
  [:ack(Numbered { number: delivery.number })]
}

pub fn Machine.under_torch(self) -> Delivery? {
  claim if result is some(cut) {
    cut == @buffer[0] and cut.number == @last_cut + 1 and @has_sender and not @is_flamed_out
  } else {
    @buffer.is_empty()
  }

  @buffer.first()
}

// Records that the torch has reached the end of its segment, which makes room for another.
pub fn Machine.finish_cut(edit self) -> List<Report> {
  require not @buffer.is_empty()
  claim @last_cut == old @last_cut + 1 and @buffer == (old @buffer)[1..]
  claim result.first() is some(:cut(cut)) and cut.number == (old @buffer)[0].number
  claim @epoch == old @epoch and grants(result[1..], @epoch, @credits - old @credits)

  number = @buffer.remove(0).number
  @last_cut = number
  @finished = proof_only(@finished + [number])

  var reports: List<Report> = [:cut(Numbered { number })]
  if @last_cut + @buffer.size + @credits < segments_in(@job) {
    @credits += 1
    reports.push(:credit(Credit { epoch: @epoch, count: 1 }))
  }

  reports
}

// Stops the torch, because the sender has gone. If it went on through the buffer, what the sender
// is told on its return could be out of date.
pub fn Machine.lose_sender(edit self) {
  claim not @has_sender and @epoch > old @epoch and @last_cut == old @last_cut

  self = Machine { ..self, has_sender: false, epoch: @epoch + 1, credits: 0, buffer: [] }
}

// The arc goes out, so the segment under the torch is left unfinished.
pub fn Machine.flame_out(edit self) -> List<Report> {
  claim @is_flamed_out and @epoch > old @epoch and @last_cut == old @last_cut
  claim if @has_sender { is_announced(self, result) } else { result.is_empty() }

  self = Machine { ..self, is_flamed_out: true, epoch: @epoch + 1, credits: 0, buffer: [] }
  @announcement()
}

pub fn Machine.resume(edit self) -> List<Report> fails Refusal {
  claim succeeds == old @is_flamed_out
  claim not @is_flamed_out and @last_cut == old @last_cut
  claim if succeeds {
    if @has_sender { is_announced(self, result) } else { result.is_empty() }
  }

  claim if fails { identical(self, old self) }

  if not @is_flamed_out { fail :not_flamed_out }
  @is_flamed_out = false
  if @has_sender { @credits = min(@capacity, segments_in(@job) - @last_cut) }
  @announcement()
}

// The operator has checked that the metal lies just as it did when it was saved.
pub fn Machine.confirm_sheet(edit self) fails Refusal {
  claim if old @sheet_state is :unconfirmed {
    succeeds and identical(self, Machine { ..old self, sheet_state: :known })
  } else {
    fails :nothing_saved and identical(self, old self)
  }

  if @sheet_state is not :unconfirmed { fail :nothing_saved }
  @sheet_state = :known
}

// Puts a blank sheet on the table. Nothing else forgets a job, so sending a finished one again
// can't cut the same metal twice. `seen` is how the sheet stood when the command was given, if
// that's known.
pub fn Machine.change_sheet(edit self, may_scrap: Bool, seen: Sheet? = none) fails Refusal {
  spec is_free = not old @has_sender and (may_scrap or old @last_cut == segments_in(old @job))
  claim succeeds == (is_free and is_unused_since(old self, seen))
  claim (fails :used) == (is_free and not is_unused_since(old self, seen))
  claim if succeeds {
    @sheet != old @sheet and @sheet_state is :known and @job is none
  } else {
    identical(self, old self)
  }

  if @has_sender { fail :busy }
  if @last_cut < segments_in(@job) and not may_scrap { fail :unfinished }
  if seen is some(was) and was != @current_sheet() { fail :used }

  self = Machine {
    ..self,
    sheet: @sheet + 1,
    sheet_state: :known,
    job: none,
    last_cut: 0,
    finished: proof_only([]),
  }
}

// A sheet never comes back, and never loses its job or a cut. So if these are as they were, the
// sheet hasn't been changed, no job has been first opened on it, and no segment has been finished.
pub spec fn is_unused_since(machine: Machine, seen: Sheet?) -> Bool {
  if seen is some(was) {
    machine.sheet == was.id and machine.job == was.job and machine.last_cut == was.last_cut
  }
}
