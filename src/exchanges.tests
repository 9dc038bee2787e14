// A scene's clients are all at one address, so these tests give `reply_to` the senders themselves.
import system { FakeDisk, FakeEnv }
import tasks
import server/rules
import ./coap { Option }
import ./doubts { Doubts, Unsettled }
import ./memory { Memory }
import ./requests { number_option }
import ./samples { conveyor }
import ./state { database }
import ./turns { Room, Turn }

with Fs, Disk, FileInfo, FileControl = FakeDisk.new(), Env = FakeEnv.new()
with saved_state.Store = database.open_in("data"), Recent = Memory.new()
with Room = turns.new_room(), Turn = turns.new_turn(), Doubts = Unsettled.new()

const changed = 0x44
const conflict = 0x89

fn declare_conveyor() {
  database.change(rules.no_caller(), (state, _) => state.declare(conveyor()))
}

// Posts to /settings, and asks for a block of 16 bytes. Every sender uses the same message id.
fn post(sender: Sender, body: Str, block: Int = 0) -> Message {
  path = Option { number: 11, value: copy "settings".bytes }
  options: List<Option> = [path, number_option(:block2, block << 4)]
  request = Message { kind: :confirmable, code: 2, id: 1, options, payload: body.bytes }
  coap.decode(reply_to(sender, coap.encode(request)) else panic("no reply"))
}

// Returns a sender that's like this one, apart from one part that it takes from the other.
fn neighbor_of(sender: Sender, other: Sender) -> Sender {
  each(
    Sender { ..sender, address: other.address },
    Sender { ..sender, port: other.port },
    Sender { ..sender, zone: other.zone },
  )
}

test "the same datagram is a duplicate just when it has the same sender" (
  first: Sender,
  other: Sender,
) {
  declare_conveyor()
  second = neighbor_of(first, other)
  change = `{"revision":1,"values":{"clearance":300}}`
  expect post(first, change).code == changed

  if each(false, true) { _ = tasks.sleep(5m) }  // Then only the receipt is left to go by.
  expect post(second, change).code == if second == first { changed } else { conflict }
  expect post(first, change).code == changed
  expect database.state().revision == 2
}

test "a held response goes only to its own sender" (first: Sender, other: Sender) {
  declare_conveyor()
  second = neighbor_of(first, other)
  var refusal = post(first, `{"revision":1,"values":{"belt_speed":600}}`).payload
  _ = post(second, `{"revision":1,"values":{"clearance":203}}`)
  for block in 1..3 { refusal.extend(post(first, "", block).payload) }

  latest = if second == first { "clearance.step" } else { "infeed_keeps_pace" }
  expect refusal.starts_with(`{"revision":1,"broken":["NAME"]`.replace("NAME", latest))
}

test "every bit of an address counts" {
  var addresses: List<Addr> = [:v4(0), :v6(0, 0)]
  for bit in 0..32 { addresses.push(:v4(u32(1) << bit)) }
  for bit in 0..64 {
    addresses.extend([:v6(u64(1) << bit, 0), :v6(0, u64(1) << bit)])
  }

  fingerprints = addresses.map(address => fingerprint_of(Sender { address, port: 5683 }, []))
  expect Set.of(fingerprints).size == addresses.size
}

test "two machines with one link-local address, on different links, are told apart" {
  declare_conveyor()
  first = Sender { address: :v6(0xfe80 << 48, 1), port: 5683, zone: 2 }
  expect post(first, `{"revision":1}`).code == changed
  expect post(Sender { ..first, zone: 3 }, `{"revision":1}`).code == conflict
}

test "a fingerprint is what every layout has in its receipts" {
  expect fingerprint_of(Sender { address: :v4(0x0a00_0001), port: 5683 }, "x")
    == sha256.sha256("10.0.0.1:5683 x")
  expect fingerprint_of(Sender { address: :v6(0, 1), port: 5683 }, "x")
    == sha256.sha256("[::1]:5683 x")
}
