// Sends a long response in blocks, which the client asks for one at a time (RFC 7959's Block2).
import sha256
import ./coap { Option }
import ./requests { Block, number_option, OptionName, Problem, Response }

// With blocks of 1,024 bytes, a datagram fits any IPv6 path.
pub const first_block = Block { number: 0, size_exponent: 6 }

// A response before it's cut up. The ETag lets a client see that two blocks aren't of one body.
pub type Whole { response: Response, etag: List<u8> }

pub fn Whole.new(take response: Response) -> Whole {
  etag = copy sha256.sha256(response.body)[..8]
  Whole { response, etag }
}

pub fn Whole.size(self) -> Size { @response.body.size }

pub fn Whole.cut(self, block: Block) -> Response fails Problem {
  spec offset = block.number * (16 << block.size_exponent)
  spec body = @response.body
  claim succeeds == (block.number == 0 or offset < body.size)
  claim if succeeds {
    result.status == @response.status
      and result.format == @response.format
      and result.body == body[offset..min(offset + (16 << block.size_exponent), body.size)]
  }

  start = block.number * block.size()
  if start > 0 and start >= @size() {
    fail Problem { status: :bad_request, reason: "there's no such block" }
  }

  end = min(start + block.size(), @size())
  options: List<Option> = [
    Option { number: OptionName.etag.number, value: @etag },
    number_option(:block2, block.option_value(has_more: end < @size())),
    number_option(:size2, @size()),
  ]
  Response {
    status: @response.status,
    format: @response.format,
    options,
    body: copy @response.body[start..end],
  }
}
