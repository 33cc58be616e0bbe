// A Modbus TCP server for a flour mill's tempering line. README.md has the register map.

import cli
import net
import tasks
import server/listener
import ./talk

// Serves a flour mill's wheat moisture and tempering setpoints over Modbus TCP.
data Options is cli.Cli {
  listen: net.Address,  // where control panels connect
}

// The exit code is 2 for a bad option, and 1 for any other failure.
fn main() {
  options = cli.read<Options>("tempering")
  address = options.listen
  has_listened = listener.serve(
    address.host,
    address.port,
    talk.options,
    port => Console.line("listening on {address.line_with_port(port)}"),
    connection => talk.handle_connection(edit connection),
    talk.send_goodbye,
  )
  if not has_listened { tasks.quit(1) }
}
