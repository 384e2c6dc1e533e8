// The state that the connections and the torch share: the machine, and the reports that it has yet
// to send. A change runs on a draft, so one that fails or panics leaves it as it was.
import shared_state { SharedState }
import tasks
import /share/protocol { Command, Delivery, Open, Report, Status }
import ./machine { Machine }

pub shared port Shared = SharedState<State>

// Woken after every change.
pub const changed = tasks.Notify.new()

// Tells one sender's connection from the next.
pub type LinkId = Int

// The table has let go of this connection, and may have another sender by now.
pub data Dropped {}

pub type State {
  pub readonly machine: Machine,
  latest_link: LinkId = 0,
  pub readonly outbox: List<Report> = [],
}

pub fn new(take machine: Machine) -> SharedState<State> { shared_state.new(State { machine }) }

pub fn change<R: Owned, E>(apply: pure fn(edit State) -> R fails E uses nothing) -> R {
  shared_state.change(Shared, (state, tx) => {
    tx.wake_all(changed)
    apply(edit state)
  })
}

pub fn read<R: Owned>(look: pure fn(State) -> R uses nothing) -> R {
  shared_state.read(Shared, state => look(state))
}

// ## For the sender's connection

pub fn State.open(edit self, request: Open) -> LinkId {
  @outbox = @machine.open(request)
  @latest_link += 1
  @latest_link
}

pub fn State.receive(edit self, link: LinkId, delivery: Delivery) {
  if not @is_linked(link) { fail Dropped {} }
  @outbox.append(@machine.receive(delivery))
}

pub fn State.take_outbox(edit self, link: LinkId) -> List<Report> {
  if not @is_linked(link) { fail Dropped {} }
  replace(edit @outbox, [])
}

pub fn State.has_news_for(self, link: LinkId) -> Bool {
  not @outbox.is_empty() or not @is_linked(link)
}

pub fn State.close(edit self, link: LinkId) {
  if @is_linked(link) { @drop_sender() }
}

fn State.is_linked(self, link: LinkId) -> Bool { @machine.has_sender and link == @latest_link }

// ## For the torch

// Returns false if the cut was interrupted before it got this far.
pub fn State.finish_cut(edit self, cut: Delivery) -> Bool {
  claim result == (old @machine.under_torch() == cut)
  claim @machine.last_cut == if result { cut.number } else { old @machine.last_cut }

  if @machine.under_torch() != cut { return false }
  @outbox.append(@machine.finish_cut())
  true
}

pub fn State.flame_out(edit self) { @outbox.append(@machine.flame_out()) }

// Whatever the sender had yet to be told is lost.
pub fn State.drop_sender(edit self) {
  @machine.lose_sender()
  @outbox.clear()
}

// ## For the operator

pub fn State.run(edit self, command: Command) -> Status {
  match command {
    :status => {}
    :flameout => if not @machine.is_flamed_out { @flame_out() }
    :resume => @outbox.append(@machine.resume())
    :new_sheet => @machine.change_sheet(may_scrap: false)
    :scrap => @machine.change_sheet(may_scrap: true)
  }

  @status()
}

fn State.status(self) -> Status {
  Status {
    sheet: @machine.sheet,
    job: @machine.job,
    last_cut: @machine.last_cut,
    buffered: @machine.buffer.size,
    has_sender: @machine.has_sender,
    is_flamed_out: @machine.is_flamed_out,
  }
}
