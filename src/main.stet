// SITE_KEY=… crew-rest --listen HOST:PORT --site FILE --data FOLDER
//
// A UDP server that tells building crews when they must rest from the heat.
import cli
import net
import serving
import settings
import system
import tasks
import server/saved_state
import ./saving { Failures, Saves }
import ./sending
import ./signing { Keyring }
import ./site { Site }
import ./state { database }
import ./talk
import ./watching

const max_datagram_size = 65_535

// While this many datagrams are being answered, others wait in the socket's buffer or are lost.
const max_datagrams_at_once = 256

data Options is cli.Cli {
  listen: net.Address,  // where sensors and handhelds send their datagrams
  site: cli.File,       // the safety officer's site file
  data: cli.File,       // the folder for readings, exposure and shelter bookings
}

data Datagram { sender: net.Peer, bytes: List<u8> }

fn next_datagram(socket: net.Socket) -> tasks.Next<Datagram> {
  var bytes = List<u8>()
  match Udp.receive(socket, edit bytes, max_datagram_size) {
    :ok(_, sender) => :ok(Datagram { sender, bytes })
    :refused | :timed_out => :not_yet
    :closed | :canceled | :malformed => :done
  }
}

// Returns true if it was told to stop, and false if the socket failed.
fn serve(socket: net.Socket, site: Site, keyring: Keyring) -> Bool {
  tasks.workers<Datagram>(
    max_tasks: max_datagrams_at_once,
    limits: tasks.request_limits,
    () => next_datagram(socket),
    datagram => {
      reply = talk.answer(site, keyring, datagram.bytes, datagram.sender) else return
      _ = Udp.reply(socket, datagram.sender, reply)  // If it's lost, the device asks again.
      sending.has_news.wake_all()
    },
  )
  tasks.is_canceled()
}

fn call_crews_back(socket: net.Socket, site: Site, keyring: Keyring) {
  _ = tasks.all(() => watching.watch_periods(site), () => sending.send_recalls(socket, keyring))
}

fn listen(address: net.Address, site: Site, keyring: Keyring) {
  _serving = serving.begin()
  socket = net.listen_udp(address.host, address.port)
  Console.line("ready")
  was_told_to_stop = tasks.cancel_when(
    () => tasks.cancel_when(
      () => serve(socket, site, keyring),
      () => call_crews_back(socket, site, keyring),
    ),
    () => { _ = Signal.wait_for_term() },
  )
  if not was_told_to_stop {
    Log.line("the socket failed")
    tasks.quit(1)
  }
}

// The exit code is 2 for a bad setting, 3 if the data is in use, 4 if it's damaged, and 1 for any
// other failure.
fn main() {
  system.private_file_modes()
  options = cli.read<Options>("crew-rest")
  site = settings.json_file<Site>(options.site.path())
  keyring = Keyring.load(site)
  with saved_state.Store = database.open_in(options.data.path()), Saves = Failures() {
    database.upkeep().run(() => listen(options.listen, site, keyring))
  }
}
