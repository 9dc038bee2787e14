// From RFC 7252, appendix A.
test "the RFC's request and response are read and written byte for byte" {
  request = concat([[0x41, 0x01, 0x7d, 0x35, 0x20, 0xbb], "temperature"])
  path = Option { number: 11, value: copy "temperature".bytes }
  get = Message { kind: :confirmable, code: 1, id: 0x7d35, token: [0x20], options: [path] }
  expect decode(request) == get and encode(get) == request

  response = concat([[0x61, 0x45, 0x7d, 0x35, 0x20, 0xff], "22.3 C"])
  payload = copy "22.3 C".bytes
  content = Message { kind: :acknowledgment, code: 0x45, id: 0x7d35, token: [0x20], payload }
  expect decode(response) == content and encode(content) == response
}

test "an option's number and size read back on both sides of each change of form" {
  number = each(0, 12, 13, 268, 269, 65_535)
  size = each(0, 12, 13, 268, 269, 2000)
  option = Option { number: u16(number), value: List.filled(size, payload_marker) }
  message = Message { kind: :confirmable, code: 1, id: 1, options: [option] }
  expect decode(encode(message)) == message
}

test "whatever can be read is written back as it came" (token_size: u8, rest: List<u8>) {
  datagram = concat([[0x40 | (token_size & 3), 1, 0, 7], rest])
  message = decode(datagram) catch _ { return }
  expect encode(message) == datagram
}

expect decode([0x40, 1, 0]) fails Malformed {}  // The header is cut short.
expect decode([0x80, 1, 0, 1]) fails Malformed {}  // Another version.
expect decode([0x49, 1, 0, 1, 1, 2, 3, 4, 5, 6, 7, 8, 9]) fails Malformed {}  // A long token.
expect decode([0x41, 0, 0, 1, 9]) fails Malformed {}  // An empty message that isn't empty.
expect decode([0x40, 1, 0, 1, 0xff]) fails Malformed {}  // A marker with no payload.
expect decode([0x40, 1, 0, 1, 0xf0]) fails Malformed {}  // A reserved delta.
expect decode([0x40, 1, 0, 1, 0xb2, 'a']) fails Malformed {}  // An option is cut short.
expect decode([0x40, 1, 0, 1, 0xe0, 0xff, 0xff]) fails Malformed {}  // Its number is too large.
