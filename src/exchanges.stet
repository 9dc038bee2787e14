// Decides what to send back for a datagram (RFC 7252, section 4).
import ./coap { Message }
import ./requests
import ./resources

pub shared port Exchanges = Memory { next_id }

// What the server remembers between datagrams. None of it is saved.
pub type Memory { last_id: u16 }

pub fn Memory.new() -> Memory { Memory { last_id: u16(Random.below(1 << 16)) } }

pub fn Memory.next_id(edit self) -> u16 {
  @last_id +%= 1
  @last_id
}

// Returns none if nothing should be sent.
pub fn reply_to(datagram: [u8]) -> List<u8>? {
  (kind, id) = try coap.peek(datagram)

  // This server sends nothing that needs confirming, so it has no use for these.
  if kind is :acknowledgment | :reset { return none }

  message = coap.decode(datagram) catch _ { return rejection(kind, id) }
  if not requests.is_request(message) { return rejection(kind, id) }
  answer(message)
}

// This is also the answer to a ping.
fn rejection(kind: coap.Kind, id: u16) -> List<u8>? {
  if kind is :confirmable { coap.encode(Message { kind: :reset, code: 0, id }) } else { none }
}

fn answer(message: Message) -> List<u8>? {
  response = resources.respond(requests.parse(message)) catch problem { problem.response() }
  if message.kind is :confirmable {
    return coap.encode(response.to_message(:acknowledgment, message.id, message.token))
  }

  if response.status is :bad_option { return none }  // Section 5.4.1 gives it no response.
  coap.encode(response.to_message(:non_confirmable, Exchanges.next_id(), message.token))
}
