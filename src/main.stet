// A simulated plasma table, which serves senders and operators over TCP.
import cli
import io
import net
import semaphore { Semaphore }
import shared_state
import server/listener
import /share/protocol { SheetId }
import ./folder
import ./machine { Capacity }
import ./record { Record }
import ./state { State }
import ./talk
import ./torch
import ./store { Shared, StateFolder, Storage, Turns }

// Simulates a plasma cutting table.
data Options {
  listen: net.Address,                     // where senders connect
  state: cli.File?,                        // a folder in which to save the sheet and its progress
  buffer: Capacity = 8,                    // how many segments the table can hold
  speed: torch.Speed = 50,                 // how fast it cuts, in millimeters a second
  flameout_at: List<torch.SegmentNumber>,  // lose the arc halfway through this segment, once
  drop_at: List<torch.SegmentNumber>,      // cut this segment, then hang up unreported, once
}

Options is cli.Cli { state as "--state FOLDER" }

// Only an operator's connection gives commands, only a sender's opens a job or delivers a segment,
// and only the torch cuts.
claim never uses State.run except [talk.serve_client]
claim never uses State.open except [talk.serve_sender]
claim never uses State.receive except [talk.serve_sender]
claim never uses State.take_outbox except [talk.serve_sender]
claim never uses State.finish_cut except [torch.run]

// Only a client's command makes the sheet known, so no option and no code at the start can.
claim never uses machine.Machine.change_sheet except [talk.serve_client]
claim never uses machine.Machine.confirm_sheet except [talk.serve_client]

// A connection can let go of the table only by closing its own link.
claim never uses State.drop_sender except [State.close, torch.run]

// Every change goes through the function that saves it, and nothing else writes to the folder.
claim never uses shared_state.change except [store.change_in_time]
claim never uses files except [folder.lock, folder.recover, store.change_in_time]

// The exit code is 2 for a bad option, and 1 for any other failure.
fn main() -> u8 {
  // With `--state`, the table starts from what it found in that folder, which it has locked.
  claim before serve(options, path, saved) {
    if options.state is some(named) {
      path == named.path()
        and folder.lock(named.path()) returned _
        and folder.recover(named.path()) returned saved
    }
  }

  options = cli.read<Options>("table")
  path = options.state?.path() else return serve(options, none, record.empty)
  _lock = folder.lock(path) catch e { return io.report(1, "table: {e}") }
  saved = folder.recover(path) catch e { return io.report(1, "table: {e}") }
  serve(options, path, saved)
}

fn serve(options: Options, path: Path?, saved: Record) -> u8 {
  claim before State.new(_, _, first) { first == saved }

  // Sheets count up from a random number, so that a sender can tell when the table has restarted
  // with no sheet saved.
  sheet: SheetId = Random.below(protocol.max_number / 2)
  faults = torch.Faults { flameouts: options.flameout_at, drops: options.drop_at }
  with Shared = store.new(options.buffer, sheet, saved),
      Storage = StateFolder { path },
      Turns = Semaphore.new(1) {
    has_listened = listener.serve(
      options.listen.host,
      options.listen.port,
      talk.options,
      port => Console.line("listening on {options.listen.line_with_port(port)}"),
      connection => talk.handle_connection(edit connection),
      (_, _) => {},  // The protocol has no message for the end of a connection.
      background: () => torch.run(options.speed, faults),
    )
    if has_listened { 0 } else { 1 }
  }
}
