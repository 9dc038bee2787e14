// Sends a long response in blocks, which the client asks for one at a time (RFC 7959's Block2).
import sha256
import ./coap { Option }
import ./requests { Block, number_option, OptionName, Problem, Response }

// With blocks of 1,024 bytes, a datagram fits any IPv6 path.
const first_block = Block { number: 0, size_exponent: 6 }

// Returns the block that was asked for, or else the first. A short response stays whole.
pub fn cut(take response: Response, wanted: Block?) -> Response fails Problem {
  block = wanted else first_block
  total = response.body.size
  if wanted is none and total <= block.size() { return response }

  start = block.number * block.size()
  if start > 0 and start >= total {
    fail Problem { status: :bad_request, reason: "there's no such block" }
  }

  end = min(start + block.size(), total)

  // The ETag lets a client see that two blocks aren't of the same body.
  options: List<Option> = [
    Option { number: OptionName.etag.number, value: copy sha256.sha256(response.body)[..8] },
    number_option(:block2, block.option_value(has_more: end < total)),
    number_option(:size2, total),
  ]
  Response { ..response, options, body: copy response.body[start..end] }
}
