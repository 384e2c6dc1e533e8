// Holds the state that the connections and the torch share, and makes each change to it. A change
// runs on a draft, so one that fails or panics leaves the state as it was. With `--state`, the
// draft is saved first, so nobody can see a change that a power cut could undo.
import io
import semaphore { Semaphore }
import shared_state { SharedState }
import tasks
import /share/protocol { SheetId }
import ./folder
import ./machine { Capacity }
import ./record { Record }
import ./state { State }

pub shared port Shared = SharedState<State>

// Where the table saves, if it does.
pub port Storage {
  folder() -> Path?
}

// The folder that `--state` names.
pub data StateFolder { path: Path? }

pub StateFolder is Storage {
  fn folder(self) -> Path? { @path }
}

// Other tasks run during a save, so changes take turns, in the order that they came.
pub shared port Turns = Semaphore

// Woken after every change.
pub const changed = tasks.Notify.new()

pub fn new(capacity: Capacity, sheet: SheetId, saved: Record) -> SharedState<State> {
  shared_state.new(State(capacity, sheet, saved))
}

// With `--state` this waits, so the state may not be as the caller last read it.
pub fn change<R: Owned, E>(apply: pure fn(edit State) -> R fails E uses nothing) -> R {
  change_in_time(() => {}, apply)
}

// The same, but nothing changes if `check_time` fails. That's called after the last wait.
pub fn change_in_time<R: Owned, E>(
  check_time: nonblocking fn() fails E,
  apply: pure fn(edit State) -> R fails E uses nothing,
) -> R {
  // With `--state`, a draft takes the state's place only if the disk already has its record.
  claim before adopt(draft) {
    last snapshot returned was
      and (draft.machine.record() == was.machine.record()
        or (last folder.save(_, saved) returned _ and saved == draft.machine.record()))
  }

  claim before change_unsaved { Storage.folder returned none }
  claim never uses shared_state.change except [adopt, change_unsaved]
  claim never uses files except [folder.save]

  // A change that fails leaves the disk with the record that it had.
  claim if fails {
    folder.save never called
      or (last snapshot returned was
        and last folder.save(_, saved) returned _
        and saved == was.machine.record())
  }

  path = Storage.folder() else {
    check_time()
    return change_unsaved(apply)
  }

  in_turn(() => {
    check_time()
    var draft = snapshot()
    was = draft.machine.record()
    result = apply(edit draft)
    if draft.machine.record() != was {
      save(path, draft.machine.record())
      check_time() catch e {
        save(path, was)
        fail e
      }
    }

    adopt(draft)
    result
  })
}

fn snapshot() -> State { read(now => now) }

fn adopt(draft: State) {
  shared_state.change(Shared, (state, tx) => {
    tx.wake_all(changed)
    state = copy draft
  })
}

// Not even a shutdown interrupts the work, which could leave the disk ahead of the table.
fn in_turn<R: Owned, E>(work: fn() -> R fails E) -> R {
  tasks.uncanceled(forever, () => semaphore.with_permit(Turns, work)) catch tasks.CancelReason(_) {
    panic("a wait that can't be canceled was canceled")
  }
}

// After a failed save, the table can't know what a restart would find, so it stops at once.
fn save(path: Path, record: Record) {
  folder.save(path, record) catch e { tasks.quit(io.report(1, "table: can't save: {e}")) }
}

fn change_unsaved<R: Owned, E>(apply: pure fn(edit State) -> R fails E uses nothing) -> R {
  shared_state.change(Shared, (state, tx) => {
    tx.wake_all(changed)
    apply(edit state)
  })
}

pub fn read<R: Owned>(look: pure fn(State) -> R uses nothing) -> R {
  shared_state.read(Shared, state => look(state))
}
