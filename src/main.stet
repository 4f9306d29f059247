// The mailbox's server. README.md says how to run it, and PROTOCOL.md what it speaks.
import cli
import error
import net
import serving
import system
import tasks
import server/saved_state
import ./keyring { Keyring }
import ./state { State, database }
import ./talk

// The rules on keys are claimed of `talk.handle`, and there's no way around it.
claim never uses Udp except [net.listen_udp, Udp.receive, Udp.reply]
claim never uses Udp.reply except [talk.handle]
claim never uses saved_state.Database.change except [talk.handle]
claim never uses State.receive_poll except [talk.handle]
claim never uses State.receive_post except [talk.handle]

// Nor is a post stored without a look at the refusals.
claim never uses State.store_post except [State.receive_post]

// Keeps messages for a cabin. The keys are read from CABIN_KEY and SENDER_KEYS.
data Options is cli.Cli {
  listen: net.Address,  // where to listen for datagrams
  data: cli.File,       // the folder that holds the mailbox
}

fn serve_until_stopped(address: net.Address, keys: Keyring) {
  _serving = serving.begin()
  socket = net.listen_udp(address.host, address.port)
  Console.line("last session {database.state().session.number}")
  Console.line("listening on {address}")
  tasks.cancel_when(
    () => {
      talk.serve(socket, keys)
      if not tasks.is_canceled() { fail error.other("the socket failed") }
    },
    () => { _ = Signal.wait_for_term() },
  )
}

// The exit code is 2 for a bad setting, 3 if the data is in use, 4 if it's damaged, and 1 for any
// other failure.
fn main() {
  system.private_file_modes()  // so that this machine's other users can't read the mail
  options = cli.read<Options>("mailbox")
  keys = keyring.from_environment()
  with saved_state.Store = database.open_in(options.data.path()) {
    database.upkeep().run(() => serve_until_stopped(options.listen, keys))
  }
}
