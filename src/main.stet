// settings --listen HOST:PORT --constraints FILE [--data DIR]
//
// A CoAP server that changes a controller's interdependent settings together.
import cli
import error
import net
import runtime
import serving
import system
import tasks
import server/saved_state
import ./coap
import ./doubts { Doubts, Unsettled }
import ./exchanges { Sender }
import ./memory { Memory, Recent }
import ./startup { Options, Ready }
import ./state { database }
import ./turns { Room, Turn }

// No message that the server writes permits a cache to reuse it.
claim before coap.encode(message) { coap.is_empty_reset(message) or coap.forbids_reuse(message) }

const max_datagram_size = 65_535

// Further datagrams wait in the socket's buffer, and are dropped once that's full.
const max_requests_at_once = 256

// A request that has begun gets this long, even during a shutdown. The store may wait longer for a
// slow sync, so the reply has a time limit of its own.
const request_timeout = 10s
const reply_timeout = 1s

data Datagram { sender: net.Peer, bytes: List<u8> }

fn next_datagram(socket: net.Socket) -> tasks.Next<Datagram> {
  var bytes = List<u8>()
  match Udp.receive(socket, edit bytes, max_datagram_size) {
    :ok(_, sender) => :ok(Datagram { sender, bytes })
    :refused | :timed_out => :not_yet
    :closed | :canceled | :malformed => :done
  }
}

fn handle_datagram(socket: net.Socket, datagram: Datagram) {
  endpoint = datagram.sender.endpoint() else panic("only a Unix socket's peer has no address")
  sender = Sender { address: endpoint.address, port: endpoint.port, zone: datagram.sender.zone }
  reply = exchanges.reply_to(sender, datagram.bytes) else return

  // If it's lost, the client asks again.
  _ = tasks.uncanceled(reply_timeout, () => Udp.reply(socket, datagram.sender, reply))
}

// Returns true if it was canceled, and false if the socket failed.
fn handle_datagrams(socket: net.Socket) -> Bool {
  memory = Memory.new(runtime.read(:memory_limit))
  with Recent = take memory, Room = turns.new_room(), Turn = turns.new_turn() {
    tasks.workers<Datagram>(
      max_tasks: max_requests_at_once,
      limits: tasks.request_limits,
      () => next_datagram(socket),
      datagram => tasks.uncanceled(request_timeout, () => handle_datagram(socket, datagram)),
    )
  }

  tasks.is_canceled()
}

fn serve(address: net.Address, socket: net.Socket) {
  _serving = serving.begin()
  port = LocalPort.of_socket(socket) else panic("an open UDP socket has a port")
  Console.line("listening on {address.line_with_port(port)}")

  with Doubts = Unsettled.new() {
    was_told_to_stop = tasks.cancel_when(
      () => tasks.cancel_when(() => handle_datagrams(socket), doubts.keep_settling),
      () => { _ = Signal.wait_for_term() },
    )
    if not was_told_to_stop { fail error.other("the socket failed") }
  }
}

// See startup.stet for the exit codes.
fn main() {
  // A server that can't have its port has saved nothing.
  claim before saved_state.Database.change(_, _, _) { net.listen_udp returned _ }

  system.private_file_modes()
  options = cli.read<Options>("settings")
  Ready { store, socket } = startup.prepare(options)
  with saved_state.Store = take store { database.upkeep().run(() => serve(options.listen, socket)) }
}
