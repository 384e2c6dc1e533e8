// The table's whole state: the machine, and the reports that it has yet to send. Nothing here
// waits. src/store.stet shares it and saves it.
import /share/protocol { Command, Delivery, Open, Report, SheetId, Status }
import ./machine { Capacity, Machine }
import ./record { Record, Sheet }
import ./tally { Tally }

// Tells one sender's connection from the next.
pub type LinkId = Int

// The table has let go of this connection, and may have another sender by now.
pub data Dropped {}

pub type State {
  pub readonly machine: Machine,
  latest_link: LinkId = 0,
  pub readonly outbox: List<Report> = [],
  pub readonly taken: ProofOnly<List<Report>> = proof_only([]),  // By the latest connection.
}
  // The sender's reports are whole and in order: those that its connection has taken, and then
  // those that are waiting, add up to just how the table stands.
  claim if @machine.has_sender {
    tally.of(@taken + @outbox) is some(told) and is_true_of(told, @machine)
  } else {
    @outbox.is_empty()
  }

  // A connection that has been let go never gets the table back.
  claim every method {
    @latest_link >= old @latest_link
      and (old @machine.has_sender or not @machine.has_sender or @latest_link > old @latest_link)
  }

  // A sender keeps the table until its connection is closed or dropped.
  claim every method except [close, drop_sender] {
    if old @machine.has_sender { @machine.has_sender and @latest_link == old @latest_link }
  }

  // A report only counts as taken once it has been handed to the connection.
  claim every method except [open, take_outbox] { @taken == old @taken }

  // No connection and no torch ends a flameout or changes the sheet, and only the torch cuts.
  claim every method except [run] {
    @machine.sheet == old @machine.sheet
      and @machine.sheet_state == old @machine.sheet_state
      and (@machine.is_flamed_out or not old @machine.is_flamed_out)
  }

  claim every method except [run, finish_cut] { @machine.last_cut == old @machine.last_cut }

pub spec fn is_true_of(told: Tally, machine: Machine) -> Bool {
  told.sheet == machine.sheet
    and told.last_cut == machine.last_cut
    and if machine.is_flamed_out {
      told.phase is :flamed_out and told.epoch < machine.epoch
    } else {
      told.phase is :running
        and told.epoch == machine.epoch
        and told.last_acked == machine.last_cut + machine.buffer.size
        and told.last_credited == told.last_acked + machine.credits
    }
}

// Whether the table is serving this connection.
pub spec fn State.serves(self, link: LinkId) -> Bool {
  @machine.has_sender and link == @latest_link
}

pub fn State.new(capacity: Capacity, sheet: SheetId, saved: Record = record.empty) -> State {
  claim result.machine.sheet_state is not :known and result.machine.record() == saved

  State { machine: Machine(capacity, sheet, saved) }
}

// ## For the sender's connection

pub fn State.open(edit self, request: Open) -> LinkId {
  spec may_open = old @machine.sheet_state is :known
    and not old @machine.has_sender
    and (old @machine.job is none or old @machine.job == request.job)
    and (request.sheet is none or request.sheet == old @machine.sheet)
  claim if may_open {
    succeeds
      and @serves(result)
      and result > old @latest_link
      and @machine.job == request.job
      and @taken.is_empty()
  } else {
    fails and identical(self, old self)
  }

  @outbox = @machine.open(request)
  @taken = proof_only([])
  @latest_link += 1
  @latest_link
}

pub fn State.receive(edit self, link: LinkId, delivery: Delivery) {
  spec was = old @machine
  spec is_due = delivery.epoch == was.epoch
    and was.credits > 0
    and delivery.number == was.last_cut + was.buffer.size + 1
  claim (fails Dropped) == not (old self).serves(link)
  claim if (old self).serves(link) and is_due {
    succeeds and @machine.buffer == was.buffer + [delivery]
  } else {
    identical(self, old self)
  }

  // A segment that was on its way at an interruption doesn't cost the sender its connection.
  claim if (old self).serves(link) and not is_due { succeeds == (delivery.epoch < was.epoch) }

  if not @is_linked(link) { fail Dropped {} }
  @outbox.append(@machine.receive(delivery))
}

pub fn State.take_outbox(edit self, link: LinkId) -> List<Report> {
  claim if (old self).serves(link) {
    succeeds
      and result == old @outbox
      and @outbox.is_empty()
      and @taken == old @taken + result
      and identical(@machine, old @machine)
  } else {
    fails and identical(self, old self)
  }

  if not @is_linked(link) { fail Dropped {} }
  @taken = proof_only(@taken + @outbox)
  replace(edit @outbox, [])
}

pub fn State.has_news_for(self, link: LinkId) -> Bool {
  claim result == (@outbox.size > 0 or not @serves(link))

  not @outbox.is_empty() or not @is_linked(link)
}

pub fn State.close(edit self, link: LinkId) {
  // A connection that ends late doesn't stop the sender that came after it.
  claim if (old self).serves(link) {
    not @machine.has_sender and @machine.epoch > old @machine.epoch
  } else {
    identical(self, old self)
  }

  if @is_linked(link) { @drop_sender() }
}

fn State.is_linked(self, link: LinkId) -> Bool { @machine.has_sender and link == @latest_link }

// ## For the torch

// Returns false if the cut was interrupted before it got this far.
pub fn State.finish_cut(edit self, cut: Delivery) -> Bool {
  claim result == (old @machine.under_torch() == cut)
  claim @machine.last_cut == if result { cut.number } else { old @machine.last_cut }
  claim if result {
    @machine.buffer == (old @machine.buffer)[1..]
  } else {
    identical(self, old self)
  }

  if @machine.under_torch() != cut { return false }
  @outbox.append(@machine.finish_cut())
  true
}

pub fn State.flame_out(edit self) {
  claim @machine.is_flamed_out and @machine.epoch > old @machine.epoch

  @outbox.append(@machine.flame_out())
}

// Whatever the sender had yet to be told is lost.
pub fn State.drop_sender(edit self) {
  claim not @machine.has_sender and @machine.epoch > old @machine.epoch

  @machine.lose_sender()
  @outbox.clear()
}

// ## For the operator

// `seen` is how the sheet stood when the command was given, if that's known.
pub fn State.run(edit self, command: Command, seen: Sheet? = none) -> Status {
  spec was = old @machine
  spec may_change = not was.has_sender and machine.is_unused_since(was, seen)
  claim succeeds == match command {
    :status | :flameout => true
    :resume => was.is_flamed_out
    :new_sheet => may_change and (was.job is none or was.last_cut == was.job?.segments)
    :scrap => may_change
    :same_sheet => was.sheet_state is :unconfirmed
  }

  claim if fails or command is :status { identical(self, old self) }

  // `resume` is the only command that ends a flameout.
  claim @machine.is_flamed_out == match command {
    :flameout => true
    :resume => false
    :status | :new_sheet | :scrap | :same_sheet => was.is_flamed_out
  }

  claim if command is :flameout and not was.is_flamed_out { @machine.epoch > was.epoch }

  // Only the operator's word that it's blank, or the same one, makes the sheet known.
  spec names_sheet = command is :new_sheet | :scrap | :same_sheet
  claim @machine.sheet_state == if succeeds and names_sheet { :known } else { was.sheet_state }

  // No command loses a cut, unless it takes the sheet off for good.
  claim if succeeds and command is :new_sheet | :scrap {
    @machine.sheet > was.sheet and @machine.job is none
  } else {
    @machine.sheet == was.sheet and @machine.job == was.job and @machine.last_cut == was.last_cut
  }

  claim if succeeds {
    result.sheet == @machine.sheet
      and result.is_sheet_known == (@machine.sheet_state is :known)
      and result.has_saved_sheet == (@machine.sheet_state is :unconfirmed)
      and result.job == @machine.job
      and result.last_cut == @machine.last_cut
      and result.buffered == @machine.buffer.size
      and result.has_sender == @machine.has_sender
      and result.is_flamed_out == @machine.is_flamed_out
  }

  match command {
    :status => {}
    :flameout => if not @machine.is_flamed_out { @flame_out() }
    :resume => @outbox.append(@machine.resume())
    :new_sheet => @machine.change_sheet(may_scrap: false, seen)
    :scrap => @machine.change_sheet(may_scrap: true, seen)
    :same_sheet => @machine.confirm_sheet()
  }

  @status()
}

fn State.status(self) -> Status {
  Status {
    sheet: @machine.sheet,
    is_sheet_known: @machine.sheet_state is :known,
    has_saved_sheet: @machine.sheet_state is :unconfirmed,
    job: @machine.job,
    last_cut: @machine.last_cut,
    buffered: @machine.buffer.size,
    has_sender: @machine.has_sender,
    is_flamed_out: @machine.is_flamed_out,
  }
}
