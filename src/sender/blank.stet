// Changes the sheet for `send --new-sheet`.
import settings
import /share/protocol { SheetId }
import ./link
import ./operator

// Prints the line that `new-sheet` does, and returns the blank sheet.
pub fn change_sheet(address: settings.Peer) -> SheetId fails link.Error {
  var to_table = link.connect(address)
  _ = to_table.ask(:status)
  status = to_table.ask(:new_sheet)
  operator.print_status(status)
  status.sheet
}
