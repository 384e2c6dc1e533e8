// Holds up a command on its way to the table, as a tunnel such as ssh's does when its own link
// stalls. The scene plays the tunnel, so it decides when the rest arrives, if ever.
import server/scenarios { HostProcess, Reply, close, listen_at, write_bytes }
import ./scene { ask_status, start_sender }

const port = 7001
const patience = 200ms  // How long each end has to say something.

pub data Stalled { sender: HostProcess, held: List<u8> }

// Starts a sender, and stalls after `limit` bytes of its requests. By default that's just its first
// `status`, so it has had the table's first answer, and what's held is the command.
pub fn start_stalled(command: Str, limit: Int = ask_status.frame().size) -> Stalled {
  listen_at("near end", port)
  sender = start_sender(command, via: "server:{port}")
  Stalled { sender, held: carry(limit) }
}

// Passes what's held on to the table, and returns its answer, which the sender doesn't get.
pub fn Stalled.deliver(self) -> List<u8> { write_bytes("far end", @held, patience).bytes() }

// The same, but the sender gets the answer. Returns what it does next on that connection.
pub fn Stalled.release(self) -> Reply { write_bytes("near end", @deliver(), patience) }

pub fn hang_up_on_sender() { listen_at("near end", port) }

// Whether a sender that has lost its connection makes another within a minute.
pub fn sender_comes_back() -> Bool { write_bytes("near end", [], 1m).end is not :refused }

// Carries all of the sender's next connection, which mustn't pause.
pub fn carry_next_connection() {
  close("far end")
  _ = carry(Int.max_value())
}

// Passes requests on and answers back, until the sender falls silent or `limit` bytes of requests
// have gone through. Returns those that are left.
fn carry(limit: Int) -> List<u8> {
  var room = limit, answer = List<u8>()
  loop {
    request = write_bytes("near end", answer, patience).bytes()
    passed = request.first_items(room)
    if not passed.is_empty() { answer = write_bytes("far end", passed, patience).bytes() }
    if request.is_empty() or passed.size < request.size { return copy request[passed.size..] }
    room -= passed.size
  }
}
