// A simulated plasma table, which serves senders and operators over TCP.
import cli
import net
import tasks
import server/listener
import /share/protocol { SheetId }
import ./talk

// Simulates a plasma cutting table.
data Options is cli.Cli {
  listen: net.Address,  // where senders connect
}

// The exit code is 2 for a bad option, and 1 for any other failure.
fn main() {
  options = cli.read<Options>("table")
  sheet: SheetId = Random.below(protocol.max_number / 2)
  has_listened = listener.serve(
    options.listen.host,
    options.listen.port,
    talk.options,
    port => Console.line("listening on {options.listen.line_with_port(port)}"),
    connection => talk.handle_connection(edit connection, sheet),
    (_, _) => {},  // The protocol has no message for the end of a connection.
  )
  if not has_listened { tasks.quit(1) }
}
