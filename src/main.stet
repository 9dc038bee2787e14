// settings --listen HOST:PORT --constraints FILE [--data DIR]
//
// A CoAP server that changes a controller's interdependent settings together.
import cli
import error
import io
import json
import net
import runtime
import serving
import settings
import system
import tasks
import server/config
import server/rules
import server/saved_state
import ./coap
import ./declaration { Declaration }
import ./doubts { Doubts, Unsettled }
import ./exchanges { Sender }
import ./memory { Memory, Recent }
import ./state { database, Misfit, trimmed }
import ./turns { Room, Turn }

// No message that the server writes permits a cache to reuse it.
claim before coap.encode(message) { coap.is_empty_reset(message) or coap.forbids_reuse(message) }

const max_datagram_size = 65_535

// Further datagrams wait in the socket's buffer, and are dropped once that's full.
const max_requests_at_once = 256

// A request that has begun gets this long, even during a shutdown. The store may wait longer for a
// slow sync, so the reply has a time limit of its own.
const request_timeout = 10s
const reply_timeout = 1s

data Options is cli.Cli {
  listen: net.Address,    // where to receive requests, such as 127.0.0.1:5683
  constraints: cli.File,  // the JSON file that declares the settings and their constraints
  data: cli.File?,        // the folder that holds the settings (data by default)
}

data Datagram { sender: net.Peer, bytes: List<u8> }

fn next_datagram(socket: net.Socket) -> tasks.Next<Datagram> {
  var bytes = List<u8>()
  match Udp.receive(socket, edit bytes, max_datagram_size) {
    :ok(_, sender) => :ok(Datagram { sender, bytes })
    :refused | :timed_out => :not_yet
    :closed | :canceled | :malformed => :done
  }
}

fn handle_datagram(socket: net.Socket, datagram: Datagram) {
  endpoint = datagram.sender.endpoint() else panic("only a Unix socket's peer has no address")
  sender = Sender { address: endpoint.address, port: endpoint.port, zone: datagram.sender.zone }
  reply = exchanges.reply_to(sender, datagram.bytes) else return

  // If it's lost, the client asks again.
  _ = tasks.uncanceled(reply_timeout, () => Udp.reply(socket, datagram.sender, reply))
}

// Returns true if it was canceled, and false if the socket failed.
fn handle_datagrams(socket: net.Socket) -> Bool {
  memory = Memory.new(runtime.read(:memory_limit))
  with Recent = take memory, Room = turns.new_room(), Turn = turns.new_turn() {
    tasks.workers<Datagram>(
      max_tasks: max_requests_at_once,
      limits: tasks.request_limits,
      () => next_datagram(socket),
      datagram => tasks.uncanceled(request_timeout, () => handle_datagram(socket, datagram)),
    )
  }

  tasks.is_canceled()
}

fn serve(address: net.Address, socket: net.Socket) {
  _serving = serving.begin()
  port = LocalPort.of_socket(socket) else panic("an open UDP socket has a port")
  Console.line("listening on {address.line_with_port(port)}")

  with Doubts = Unsettled.new() {
    was_told_to_stop = tasks.cancel_when(
      () => tasks.cancel_when(() => handle_datagrams(socket), doubts.keep_settling),
      () => { _ = Signal.wait_for_term() },
    )
    if not was_told_to_stop { fail error.other("the socket failed") }
  }
}

fn read_declaration(file: Path) -> Declaration {
  text = io.read(file) catch e { fail config.exit_error(2, "{e}") }

  // allow(mass-assignment): The file is the operator's, and is meant to set every field.
  declaration = json.decode_strict<Declaration>(text) catch e {
    fail config.exit_error(2, "{file.display()}: {e}")
  }

  declaration.validate() catch mistake {
    fail config.exit_error(2, "{file.display()}: {mistake.name} {mistake.reason}")
  }

  declaration
}

// The store is made before the first declaration is saved, so a refused start can leave it empty.
fn check_data_is_there() {
  if database.state().revision == 0 and settings.bool("DATA_THERE") == true {
    fail config.exit_error(2, "DATA_THERE: it's set, but no settings have been stored")
  }
}

// Tries the declaration on a copy, so that it's refused ahead of a port that's taken.
fn check_fit(declaration: Declaration) {
  var trial = copy database.state().value

  // allow(lost-edit): Nothing may be saved yet.
  trial.declare(declaration) catch misfit { fail config.exit_error(2, explain(misfit)) }
}

fn declare(declaration: Declaration) {
  // This is logged first, so that no crash can drop a value without a trace.
  before = database.state()
  for name in before.dropped_by(declaration) {
    Log.line("dropping {name}, whose last value is {before.setup.values[name]}")
  }

  database.change(
    rules.no_caller(),
    (state, _) => state.declare(declaration),
  ) catch Misfit(misfit) {
    fail config.exit_error(2, explain(misfit))
  }
}

// The log cuts an interpolated text at 1,000 bytes, so a list is added an item at a time.
fn explain(misfit: Misfit) -> LogLine {
  match misfit {
    :swaps_units(swaps) => {
      var line: LogLine = "these settings' units can't be swapped:"
      for at, swap in swaps {
        if at > 0 { line.add(",") }
        line.add(" {swap.setting} from {swap.was} to {swap.now}")
      }

      line
    }
    :drops_while_running(names) => {
      with_names("these settings can't be dropped while the conveyor is running:", names)
    }
    :breaks(names) => with_names("the stored or initial values break these constraints:", names)
  }
}

fn with_names(take line: LogLine, names: [Text]) -> LogLine {
  for at, name in names {
    if at > 0 { line.add(",") }
    line.add(" {name}")
  }

  line
}

// The exit code is 2 for a bad option or declaration, 3 if the data is in use, 4 if it's damaged,
// and 1 for any other failure.
fn main() {
  // A start that can't have its port has saved nothing.
  claim before saved_state.Database.change(_, _, _) { net.listen_udp returned _ }

  system.private_file_modes()
  options = cli.read<Options>("settings")
  declaration = read_declaration(options.constraints.path())
  data: Path = options.data?.path() else "data"
  var opened = database.open_in(data)
  with saved_state.Store = edit opened {
    check_data_is_there()
    check_fit(declaration)
  }

  socket = net.listen_udp(options.listen.host, options.listen.port)
  with saved_state.Store = trimmed(opened, data) {
    declare(declaration)
    database.upkeep().run(() => serve(options.listen, socket))
  }
}
