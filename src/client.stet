// Runs the commands that come on one connection. A command can be held up on its way, so each is
// judged by how old it may be, and by what its client had seen of the sheet.
import server/listener
import /share/protocol { Command, Status, command_time_limit }
import ./record { Sheet }
import ./state { State }
import ./store

pub type Client {
  deadline: MonotonicTime,           // For its next command.
  pub readonly seen: Sheet? = none,  // It can change the sheet only while that's still like this.
}

pub fn Client.new() -> Client {
  claim result.seen is none

  Client { deadline: Clock.monotonic() + command_time_limit }
}

pub fn Client.run(edit self, command: Command) -> Status {
  claim before State.run(_, given, since) { given == command and since == old @seen }
  claim if succeeds { State.run returned result }
  claim if succeeds and (old @seen is none or command is :new_sheet | :scrap) {
    @seen is some(sheet)
      and (sheet.id, sheet.job, sheet.last_cut) == (result.sheet, result.job, result.last_cut)
  } else {
    @seen == old @seen
  }

  read_at = Clock.monotonic()
  answer = store.change_in_time(
    () => if Clock.monotonic() > @deadline { fail listener.EndReason.idle },
    now => now.run(command, @seen),
  )

  // A client sends a command only once its last one has been answered, so this bounds its age. The
  // listener's time limits don't, since they leave out time that the table has lost.
  @deadline = read_at + command_time_limit
  @note_answer(command, answer)
  answer
}

// The first answer is the one that counts, so asking again can't hide what others did meanwhile.
// But a client's own change of sheet mustn't count against its next, so that answer replaces it.
fn Client.note_answer(edit self, command: Command, answer: Status) {
  is_first_answer = @seen is none
  is_own_change = command is :new_sheet | :scrap
  if is_first_answer or is_own_change {
    @seen = Sheet { id: answer.sheet, job: answer.job, last_cut: answer.last_cut }
  }
}
