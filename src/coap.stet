// CoAP's messages, and how they're written in a datagram (RFC 7252, section 3).
import cursor { Cursor }

const version = 1
const max_token_size = 8
const payload_marker: u8 = 0xff

// An option's delta and its length each begin in four bits. From these values on, they take one
// more byte, or two.
const one_byte_base = 13
const two_byte_base = 269

// In the order of their numbers.
pub type Kind = confirmable | non_confirmable | acknowledgment | reset

pub data Option { number: u16, value: List<u8> }

pub data Message {
  kind: Kind,
  code: u8,
  id: u16,
  token: List<u8> = [],
  options: List<Option> = [],
  payload: List<u8> = [],
}

pub spec fn is_empty_reset(message: Message) -> Bool {
  message.kind is :reset
    and message.code == 0
    and message.token.is_empty()
    and message.options.is_empty()
    and message.payload.is_empty()
}

// Whether it has one Max-Age, of 0, which takes no bytes. With none, a cache may reuse a response
// for 60 seconds (section 5.10.5).
pub spec fn forbids_reuse(message: Message) -> Bool {
  message.options.count(option => option.number == 14) == 1
    and every option in message.options { option.number != 14 or option.value.is_empty() }
}

pub data Malformed {}

// Returns a message's kind and id, even if the rest of it is malformed.
pub fn peek(datagram: [u8]) -> (Kind, u16)? {
  claim never panics

  id = try datagram.be16(2)
  if datagram[0] >> 6 != version { return none }
  (Kind.all[(datagram[0] >> 4) & 3], id)
}

pub fn decode(datagram: [u8]) -> Message fails Malformed {
  claim never panics

  (kind, id) = peek(datagram) else fail Malformed {}
  token_size = datagram[0] & 15
  code = datagram[1]
  if token_size > max_token_size or (code == 0 and datagram.size > 4) { fail Malformed {} }

  var reader = cursor.new(datagram[4..])
  {
    token = copy reader.bytes(token_size)
    options = read_options(edit reader)
    Message { kind, code, id, token, options, payload: copy reader.rest }
  } catch _ {
    fail Malformed {}
  }
}

// Leaves the reader at the payload.
fn read_options(edit reader: Cursor) -> List<Option> {
  var options = List<Option>(), number = u16(0)
  while not reader.is_at_end() {
    first = reader.u8()
    if first == payload_marker {
      if reader.is_at_end() { fail Malformed {} }
      break
    }

    delta = read_extended(edit reader, first >> 4)
    size = read_extended(edit reader, first & 15)
    number = u16.of(Int(number) + delta) else fail Malformed {}
    options.push(Option { number, value: copy reader.bytes(size) })
  }

  options
}

fn read_extended(edit reader: Cursor, nibble: u8) -> Int {
  match nibble {
    0..=12 => Int(nibble)
    13 => one_byte_base + Int(reader.u8())
    14 => two_byte_base + Int(reader.be16())
    else => fail Malformed {}
  }
}

pub fn encode(message: Message) -> List<u8> {
  require message.token.size <= max_token_size

  var out: List<u8> = [u8((version << 6) | (Int(message.kind) << 4) | message.token.size)]
  out.push(message.code)
  out.put_be16(message.id)
  out.extend(message.token)

  var previous = u16(0)
  for option in message.options.sorted_by(option => option.number) {
    (delta, more_delta) = split_extended(option.number - previous)
    (size, more_size) = split_extended(option.value.size)
    out.extend(concat([[(delta << 4) | size], more_delta, more_size, option.value]))
    previous = option.number
  }

  if not message.payload.is_empty() {
    out.push(payload_marker)
    out.extend(message.payload)
  }

  out
}

// Returns the four bits, and the bytes that follow them.
fn split_extended(number: Size) -> (u8, List<u8>) {
  if number < one_byte_base { return (u8(number), []) }
  if number < two_byte_base { return (13, [u8(number - one_byte_base)]) }
  (14, copy u16(number - two_byte_base).be_bytes()[..])
}
