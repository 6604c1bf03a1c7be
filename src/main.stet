// irrigation --park FILE --listen HOST:PORT --data FOLDER
//
// A UDP server that decides which of a park's valves may run. README.md describes its protocol.
must only panic explicitly

import cli
import net
import serving
import system
import tasks
import server/saved_state
import ./layout { Layout }
import ./park { Park }
import ./saved { database }
import ./saver { Saver }
import ./serve
import ./status

// The server starts from what's in the store, and never starts afresh while it runs.
claim before serve.run(_, park, _) {
  last saved.load_senders returned loaded and park.starts_from(loaded)
}

claim before Park.new(_, _, _) { not Park.new called }

// There's one way to reply, one to change the store, and one for the park to count as saved.
claim never uses Udp.reply except [serve.run]
claim never uses Udp.send
claim never uses saved_state.Database.change except [saved.save_senders]
claim never uses Park.mark_saved except [saver.save_all]

// No heartbeat gets past the saver, which has to log its vetoes if they can't be saved.
claim never uses Park.hear except [Saver.hear]

// The only way to hurry a zone is the one that checks who is asking.
claim never uses Park.hurry except [status.hurry]
claim never uses status.hurry except [serve.reply_to]

data Options is cli.Cli {
  park: cli.File,       // the JSON file that lists the zones, the senders and the mains
  listen: net.Address,  // where heartbeats arrive
  data: cli.File,       // the folder that keeps epochs and vetoes
}

fn serve_until_stopped(address: net.Address, park_layout: Layout) {
  // The mains' wait begins once the store is open, since no earlier server can be answering then.
  var park = Park(park_layout, saved.load_senders(), Clock.monotonic())
  park_saver = Saver.start(edit park)
  _serving = serving.begin()
  socket = net.listen_udp(address.host, address.port)
  Console.line("ready")
  tasks.cancel_when(
    () => serve.run(socket, edit park, park_saver),
    () => { _ = Signal.wait_for_term() },
  )
}

// The exit code is 2 for a bad setting, 3 if the data is in use, 4 if it's damaged, and 1 for any
// other failure.
fn main() {
  system.private_file_modes()
  options = cli.read<Options>("irrigation")
  park_layout = layout.read(options.park.path())
  with saved_state.Store = database.open_in(options.data.path()) {
    database.upkeep().run(() => serve_until_stopped(options.listen, park_layout))
  }
}
