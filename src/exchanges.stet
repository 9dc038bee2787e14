// Decides what to send back for a datagram (RFC 7252, section 4).
import addr { Addr, Endpoint }
import json
import sha256
import server/saved_state
import ./blocks
import ./coap { Message }
import ./memory { Recent }
import ./requests { Problem, Request, Response }
import ./resources
import ./state { Fingerprint }

// A link-local address is unique only on its link, and `zone` is the number of that link's network
// interface. It's 0 for any other address.
pub data Sender { address: Addr, port: u16, zone: u32 = 0 }

// Stored receipts are hashes of this text, so it has to stay as it is.
Sender is Shown {
  fn text(self) -> Text {
    endpoint = Endpoint { address: @address, port: @port }
    if @zone == 0 { "{endpoint}" } else { "{endpoint}%{@zone}" }
  }
}

// Returns none if nothing should be sent.
pub fn reply_to(sender: Sender, datagram: [u8]) -> List<u8>? {
  (kind, id) = try coap.peek(datagram)

  // This server sends nothing that needs confirming, so it has no use for these.
  if kind is :acknowledgment | :reset { return none }

  message = coap.decode(datagram) catch _ { return rejection(kind, id) }
  if not requests.is_request(message) { return rejection(kind, id) }

  // This covers more than the message's id, since a tool that restarts may use an id again too
  // soon, and its new change mustn't be confirmed with the reply to an old one.
  fingerprint = fingerprint_of(sender, datagram)
  if resources.method_of(message) is none | some(:get) {
    return answer(sender, message, fingerprint)
  }

  // A copy of a POST isn't judged again, so a change that its sender saw fail can't succeed later.
  // A copy of a FETCH starts no second search, and can't replace the plan that's being read.
  match Recent.begin(fingerprint, Clock.monotonic()) {
    :first(_handling) => {
      reply = try answer(sender, message, fingerprint)
      Recent.finish(fingerprint, reply, Clock.monotonic())
      reply
    }
    :answered(reply) if kind is :confirmable => reply
    :answered(_) | :in_progress => none
  }
}

fn fingerprint_of(sender: Sender, bytes: [u8]) -> Fingerprint {
  sha256.sha256(concat(["{sender} ", bytes]))
}

// This is also the answer to a ping.
fn rejection(kind: coap.Kind, id: u16) -> List<u8>? {
  if kind is :confirmable { coap.encode(Message { kind: :reset, code: 0, id }) } else { none }
}

fn answer(sender: Sender, message: Message, fingerprint: Fingerprint) -> List<u8>? {
  response = respond(sender, resources.parse(message), fingerprint) catch problem {
    problem.response()
  }

  if message.kind is :confirmable {
    return coap.encode(response.to_message(:acknowledgment, message.id, message.token))
  }

  if response.status is :bad_option { return none }  // Section 5.4.1 gives it no response.
  coap.encode(response.to_message(:non_confirmable, Recent.next_id(), message.token))
}

// Returns the whole response if it's short, and otherwise the block that was asked for.
fn respond(sender: Sender, request: Request, fingerprint: Fingerprint) -> Response fails Problem {
  spec is_later_block = request.block is some(wanted) and wanted.number > 0
  spec block_size = if request.block is some(wanted) { 16 << wanted.size_exponent } else { 1024 }
  claim if is_later_block and request.method is not :get { resources.respond never called }
  claim if is_later_block { saved_state.Database.change never called }
  claim if not is_later_block {
    succeeds and every resources.respond(asked, receipt) returned response {
      asked == request
        and receipt == fingerprint
        and result.status == response.status
        and result.format == response.format
        and result.body == response.body[..min(block_size, response.body.size)]
    }
  }

  claim is_later_block or resources.respond called
  claim if not is_later_block and succeeds and result.status is :changed {
    resources.respond returned _
  }

  block = request.block else blocks.first_block
  transfer = transfer_of(sender, request)
  if block.number > 0 {
    if Recent.held(transfer, Clock.monotonic()) is some(whole) { return whole.cut(block) }

    // Such a request may repeat the body, and mustn't be taken for a change, or for another plan.
    if request.method is not :get {
      fail Problem { status: :incomplete, reason: "that response is no longer held" }
    }
  }

  response = resources.respond(request, fingerprint) catch problem { problem.response() }
  is_long = response.body.size > block.size()
  if not is_long and request.block is none { return response }

  whole = Frozen.of(blocks.Whole(response))
  if is_long {
    // A request for a later block may repeat the body, or leave it out.
    for key in [transfer, transfer_of(sender, Request { ..request, payload: [] })] {
      Recent.hold(key, whole, Clock.monotonic())
    }
  }

  whole.cut(block)
}

// What the requests for the blocks of one response have in common.
fn transfer_of(sender: Sender, request: Request) -> Fingerprint {
  fingerprint_of(sender, concat([request.method.name, json.encode(request.path), request.payload]))
}
