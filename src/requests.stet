// What a CoAP message asks for, and what's sent back (RFC 7252, section 5).
import ./coap { Message, Option }

pub table Method | code: u8 {
  get            | 1
  post           | 2
  fetch          | 5
}

pub table Status         | class: u8 | detail: u8 {
  changed                | 2         | 4
  content                | 2         | 5
  bad_request            | 4         | 0
  bad_option             | 4         | 2
  not_found              | 4         | 4
  method_not_allowed     | 4         | 5
  not_acceptable         | 4         | 6
  incomplete             | 4         | 8
  conflict               | 4         | 9
  unsupported_format     | 4         | 15
  unprocessable          | 4         | 22
  internal_error         | 5         | 0
  unavailable            | 5         | 3
  proxying_not_supported | 5         | 5
}

pub table Format | number: Int {
  link_format    | 40
  json           | 50
}

// The options that this server knows, with the sizes that their values may have.
pub table OptionName | number: u16 | min_size: Int | max_size: Int | may_repeat: Bool {
  uri_host           | 3           | 1             | 255           | false
  etag               | 4           | 1             | 8             | true
  uri_port           | 7           | 0             | 2             | false
  uri_path           | 11          | 0             | 255           | true
  content_format     | 12          | 0             | 2             | false
  max_age            | 14          | 0             | 4             | false
  accept             | 17          | 0             | 2             | false
  block2             | 23          | 0             | 3             | false
  size2              | 28          | 0             | 4             | false
  proxy_uri          | 35          | 1             | 1034          | false
  proxy_scheme       | 39          | 1             | 255           | false
}

pub type BlockNumber = Int where 0 <= it < 1 << 20
pub type SizeExponent = Int where 0 <= it <= 6
pub data Block { number: BlockNumber, size_exponent: SizeExponent }

pub fn Block.size(self) -> Int { 16 << @size_exponent }

pub fn Block.option_value(self, has_more: Bool) -> Int {
  (@number << 4) | (if has_more { 8 } else { 0 }) | @size_exponent
}

fn read_block(value: Int) -> Block fails Problem {
  proved require 0 <= value < 1 << 24

  size_exponent = SizeExponent.of(value & 7)
    else fail Problem { status: :bad_request, reason: "that block size is reserved" }
  Block { number: value >> 4, size_exponent }
}

pub data Request {
  method: Method,
  path: List<Text> = [],
  content_format: Int? = none,
  accept: Int? = none,
  block: Block? = none,  // which block of the response is wanted
  payload: List<u8> = [],
}

// With no format, the body is a message for a person.
pub data Response {
  status: Status,
  format: Format? = none,
  options: List<Option> = [],
  body: List<u8>,
} where options.all(option => option.number != OptionName.max_age.number)  // `to_message` adds it.

// A request that can't be served. The reason is sent as a diagnostic payload.
pub data Problem { status: Status, reason: Text } where status.class >= 4

pub fn Problem.response(self) -> Response { Response { status: @status, body: @reason.bytes } }

pub fn is_request(message: Message) -> Bool { 1 <= message.code <= 31 }

pub fn method_of(message: Message) -> Method? {
  Method.all.first_where(method => method.code == message.code)
}

// It can be read even if `parse` would refuse the message.
pub fn path_of(message: Message) -> List<Text> {
  message.options.filter_map(option => {
    if option.number == OptionName.uri_path.number { option.value.utf8_lossy() } else { none }
  })
}

pub fn parse(message: Message, method: Method) -> Request fails Problem {
  claim never panics

  var request = Request { method, payload: message.payload }
  for at, option in message.options {
    is_repeat = at > 0 and message.options[at - 1].number == option.number
    if recognize(option, is_repeat) is some(name) {
      request.set_option(name, option.value)
    } else if is_critical(option) {
      fail Problem { status: :bad_option, reason: "option {option.number} isn't supported" }
    }
  }

  request
}

// An option of the wrong size, or one too many, counts as unknown (sections 5.4.3 and 5.4.5).
fn recognize(option: Option, is_repeat: Bool) -> OptionName? {
  name = try OptionName.all.first_where(name => name.number == option.number)
  fits = name.min_size <= option.value.size <= name.max_size
  if fits and (name.may_repeat or not is_repeat) { name } else { none }
}

fn is_critical(option: Option) -> Bool { option.number % 2 == 1 }

fn Request.set_option(edit self, name: OptionName, value: [u8]) fails Problem {
  proved require value.size <= name.max_size

  match name {
    :uri_host | :uri_port => {}  // There's one controller, by whatever name it's reached.
    :uri_path => @path.push(value.utf8_lossy())
    :content_format => @content_format = read_number(value)
    :accept => @accept = read_number(value)
    :block2 => @block = read_block(read_number(value))
    :etag | :max_age | :size2 => {}  // A server is free to ignore these in a request.
    :proxy_uri | :proxy_scheme => {
      fail Problem { status: :proxying_not_supported, reason: "this isn't a proxy" }
    }
  }
}

fn read_number(value: [u8]) -> Int {
  proved require value.size <= 3
  claim 0 <= result < 1 << 24

  var number = 0
  for byte in value { number = number * 256 + byte }

  number
}

// A number is written in as few bytes as it takes, so 0 takes none.
pub fn number_option(name: OptionName, number: Int) -> Option {
  bytes = u32(number).be_bytes()
  first = bytes.find_where(byte => byte != 0) else bytes.size
  Option { number: name.number, value: copy bytes[first..] }
}

pub fn Response.to_message(self, kind: coap.Kind, id: u16, token: [u8]) -> Message {
  claim (result.code == 0x44) == (@status is :changed)
  claim result.kind == kind
    and result.id == id
    and result.token == token
    and result.payload == @body

  // The settings may change at any moment, so no cache may reuse a response, even a refusal.
  var options = @options + [number_option(:max_age, 0)]
  if @format is some(format) { options.push(number_option(:content_format, format.number)) }

  code = (@status.class << 5) | @status.detail
  Message { kind, code, id, token, options, payload: @body }
}
