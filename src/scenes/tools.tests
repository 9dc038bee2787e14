// What the scenes share: the requests that their tools send, and the replies that they expect.
import json
import server/scenarios { start, udp_connect_to, write_bytes, write_file }
import ../coap { Message, Option }
import ../declaration { Declaration }
import ../requests { number_option }

// ## Requests

pub fn get(path: Str) -> Message {
  options = path.split('/').map(part => Option { number: 11, value: copy part.bytes })
  Message { kind: :confirmable, code: 1, id: 1, token: [7], options }
}

pub fn post(body: Str, id: u16 = 1) -> Message {
  Message { ..get("settings"), code: 2, id, payload: copy body.bytes }
}

pub fn plan_request(body: Str) -> Message {
  Message { ..get("plan"), code: 5, payload: copy body.bytes }
}

// How every body with a revision begins. The other fields and the closing brace are left to add.
pub fn opening(revision: Int) -> Text { `{"revision":` + "{revision}" }

fn set_values(revision: Int, values: Str) -> Message {
  post(opening(revision) + `,"values":` + values + "}")
}

pub fn set_clearance(revision: Int, clearance: Int) -> Message {
  set_values(revision, `{"clearance":` + "{clearance}}")
}

pub fn set_running(revision: Int, running: Bool) -> Message {
  post(opening(revision) + `,"running":` + "{running}}")
}

pub fn stop(revision: Int) -> Message { set_running(revision, false) }

pub fn wish(revision: Int, values: Str, adjust: Str = "[]") -> Message {
  plan_request(opening(revision) + `,"values":` + values + `,"adjust":` + adjust + "}")
}

pub fn with_option(take request: Message, take option: Option) -> Message {
  Message { ..request, options: request.options + [option] }
}

// Each block is asked for under an id of its own.
pub fn for_block(take request: Message, number: Int, size_exponent: Int) -> Message {
  block2 = number_option(:block2, number * 16 + size_exponent)
  with_option(Message { ..request, id: u16(100 + number) }, block2)
}

// ## Replies

pub fn confirmed(revision: Int) -> Text { "2.04 {opening(revision)}}" }

pub fn option_of(reply: Message, number: u16) -> List<u8>? {
  reply.options.first_where(option => option.number == number)?.value
}

// The value of each Max-Age option. A number that's 0 has no bytes.
pub fn max_ages(reply: Message) -> List<List<u8>> {
  reply.options.filter(option => option.number == 14).map(option => option.value)
}

// ## Sending

// The clients of a generated test.
pub type Tool = first | second

// Sends a datagram from the named client, and returns the reply, which is empty if none came.
pub fn send_bytes(client: Str, datagram: [u8]) -> List<u8> {
  udp_connect_to(client, 8090)
  write_bytes(client, datagram, 5s).bytes()
}

// Whatever a test is about, no response in it may permit a cache to reuse it.
pub fn send(client: Str, message: Message) -> Message? {
  datagram = send_bytes(client, coap.encode(message))
  if datagram.is_empty() { return none }

  reply = coap.decode(datagram) catch _ { panic("the server sent a malformed message") }
  expect max_ages(reply) == [[]]
  reply
}

// The same, for a request that has to be answered.
pub fn exchange(client: Str, message: Message) -> Message {
  send(client, message) else panic("no reply")
}

// Returns the reply's code and payload, as in "4.04 there's no such resource".
pub fn ask(client: Str, message: Message) -> Text {
  reply = send(client, message) else return "no reply"
  "{reply.code >> 5}.{(reply.code & 31).zero_pad(2)} {reply.payload.utf8_lossy()}"
}

// Returns a response's whole body, which it asks for in blocks.
pub fn fetch(client: Str, request: Message, size_exponent: Int) -> List<u8> {
  var body = List<u8>(), number = 0
  loop {
    reply = exchange(client, for_block(request, number, size_exponent))
    body.extend(reply.payload)
    block = option_of(reply, 23) else panic("a block has a Block2 option")
    if ((block.last() else 0) & 8) == 0 { return body }
    expect reply.payload.size == 16 << size_exponent
    number += 1
  }
}

// ## Steps that many scenes take

pub data Stored is json.Json { revision: Int, running: Bool, values: Map<Text, Int> }

pub fn stored() -> Stored {
  reply = exchange("reader", get("settings"))
  json.decode<Stored>(reply.payload) catch _ { panic("those aren't the settings") }
}

pub fn start_conveyor() { expect ask("tool", set_running(1, true)) == confirmed(2) }

data Planned is json.Json { revision: Int, changes: List<json.RawJson> }

// Posts a plan's changes in turn, each of which has to be accepted.
pub fn follow(reply: Str) {
  plan = json.decode<Planned>(reply.trim_prefix("2.05 ")) catch _ { panic("that isn't a plan") }
  for at, values in plan.changes {
    revision = plan.revision + at
    expect ask("tool", set_values(revision, json.encode(values))) == confirmed(revision + 1)
  }
}

pub fn restart_with_json(declaration: [u8]) {
  write_file("declared.json", declaration)
  start([])
}

pub fn restart_with(declaration: Declaration) { restart_with_json(json.encode(declaration)) }

// ## The sample conveyor

pub const initial_settings = `2.05 {"revision":1,"running":false,"values":{"belt_speed":500,`
  + `"infeed_speed":450,"ramp_up":1000,"ramp_down":1000,"stop_distance":400,"clearance":200}}`

// A change whose values are accepted only together.
pub const speed_up =
  `{"revision":1,"values":{"belt_speed":700,"infeed_speed":650,"stop_distance":450}}`

// The settings that a constraint ties to the belt's speed.
pub const four = `["infeed_speed","ramp_up","ramp_down","stop_distance"]`

// The plan for a belt speed of 750 that adjusts those, just after `start_conveyor`.
pub const plan_for_750 = `2.05 {"revision":2,"changes":[`
  + `{"belt_speed":600,"infeed_speed":600,"stop_distance":450},`
  + `{"belt_speed":700},{"belt_speed":750}]}`
