// register --listen HOST:PORT [--temple DIR] [--data DIR]
//
// A temple's blessing register, which volunteers talk to over TCP. README.md describes the
// dialogue.

import cli
import net
import system
import tasks
import server/listener
import server/saved_state
import ./dialogue
import ./register { database }
import ./screen
import ./slips
import ./talk
import ./temple { Temple }

// The claims on these functions cover every save, every slip and every household that's opened,
// since there's no other way to them.
claim never uses saved_state.Database.change except [talk.save]
claim never uses saved_state.Database.write
claim never uses talk.save except [talk.confirm]
claim never uses slips.print except [talk.confirm]
claim never uses talk.confirm except [talk.respond]
claim never uses dialogue.reopen except [talk.open_household]
claim never uses screen.years_on_record except [talk.open_household]
claim never uses talk.open_household except [talk.respond]

data Options is cli.Cli {
  listen: net.Address,  // where the counters connect
  temple: cli.File?,    // the folder with months.txt and customs.json (temple by default)
  data: cli.File?,      // the folder that holds the register (data by default)
}

fn serve(address: net.Address, site: Temple) {
  has_listened = listener.serve(
    address.host,
    address.port,
    talk.options,
    port => Console.line("listening on {address.line_with_port(port)}"),
    connection => talk.handle_connection(edit connection, site),
    talk.send_goodbye,
  )
  if not has_listened { tasks.quit(1) }
}

// The exit code is 2 for a bad setting, 3 if the data is in use, 4 if it's damaged, and 1 for any
// other failure.
fn main() {
  system.private_file_modes()  // so that this machine's other users can't read the register
  options = cli.read<Options>("register")
  site = temple.load(options.temple?.path() else "temple")
  data: Path = options.data?.path() else "data"
  with saved_state.Store = database.open_in(data) {
    database.upkeep().run(() => serve(options.listen, site))
  }
}
