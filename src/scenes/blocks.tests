// Long responses, which come in blocks.
import json
import server/scenarios { wait }
import ../coap { Message, Option }
import ../main { with_server }
import ../samples { conveyor }
import ./tools {
  ask, exchange, fetch, for_block, get, initial_settings, option_of, post, send, set_clearance,
  speed_up, Tool,
}

with scenarios

test "a response of over 1,024 bytes comes in blocks, and a shorter one whole" {
  with_server(() => {
    long = exchange("tool", get("constraints"))
    expect long.payload.size == 1024 and option_of(long, 23) == [0x0e]
    expect option_of(long, 28)?.be16(0) == u16(json.encode(conveyor()).size)
    short = exchange("tool", get("settings"))
    expect short.options.map(option => option.number) == [12, 14]
  })
}

test "a body that ends at a block's edge, or a byte from it, comes whole" {
  size = each(1023, 1024, 1025, 2048, 2049)
  name = "x".repeat(size - `there's no setting named ""`.size)
  change = post(`{"revision":1,"values":{"NAME":1}}`.replace("NAME", name))
  with_server(() => {
    first = exchange("tool", change)
    expect (option_of(first, 23) is not none) == (size > 1024)
    expect first.payload.size == min(size, 1024)
    expect fetch("tool", change, 6).utf8_lossy() == "there's no setting named \"{name}\""
  })
}

test "blocks of any size add up to the whole body" {
  with_server(() => {
    expect "2.05 {fetch("tool", get("settings"), each(0..=6)).utf8_lossy()}" == initial_settings
    expect ask("tool", for_block(get("settings"), 1, 6)) == "4.00 there's no such block"
    expect ask("tool", for_block(get("settings"), 0, 7)) == "4.00 that block size is reserved"
  })
}

test "a read in blocks shows one revision, or else its ETag changes" {
  with_server(() => {
    first = option_of(exchange("reader", for_block(get("settings"), 0, 0)), 4)
    expect first is not none
      and option_of(exchange("reader", for_block(get("settings"), 1, 0)), 4) == first
    expect ask("tool", post(speed_up)) == `2.04 {"revision":2}`
    expect option_of(exchange("reader", for_block(get("settings"), 2, 0)), 4) == first

    wait(5m)
    later = option_of(exchange("reader", for_block(get("settings"), 3, 0)), 4)
    expect later is not none and later != first
  })
}

test "a refusal comes in blocks, which other tools' changes don't disturb" {
  with_server(() => {
    too_fast = post(`{"revision":1,"values":{"belt_speed":700}}`)
    whole = exchange("tool", too_fast).payload
    expect fetch("tool", too_fast, 1) == whole

    expect ask("other", post(speed_up)) == `2.04 {"revision":2}`
    expect send("tool", for_block(post(""), 1, 1))?.payload == copy whole[32..64]
  })
}

test "each long response is held apart from other tools', and from the same tool's others" {
  with_server(() => {
    transfers = [
      ("first", post(`{"revision":1,"values":{"belt_speed":700}}`)),
      ("second", post(`{"revision":1,"values":{"clearance":5}}`)),
      ("first", get("settings")),
      ("first", get("constraints")),
    ]
    wholes = transfers.map(((tool, request)) => fetch("{tool}-alone", request, 6))
    for block in 0..3 {
      for at, (tool, request) in transfers {
        expect send(tool, for_block(request, block, 1))?.payload
          == copy wholes[at][32 * block..32 * (block + 1)]
      }
    }
  })
}

test "a later block of one change's refusal isn't cut from another's" {
  with_server(() => {
    too_fast = post(`{"revision":1,"values":{"belt_speed":700}}`)
    whole = fetch("tool", too_fast, 1)
    expect ask("tool", for_block(set_clearance(1, 5), 0, 1)).starts_with("4.22")
    expect ask("tool", Message { ..for_block(too_fast, 1, 1), id: 2 })
      == "4.22 {whole[32..64].utf8_lossy()}"
  })
}

test "a stray copy of an earlier change doesn't disturb the refusal that's being read" {
  with_server(() => {
    earlier = for_block(set_clearance(1, 5), 0, 1)
    first = send("tool", earlier)
    whole = fetch("tool", post(`{"revision":1,"values":{"belt_speed":700}}`), 1)
    expect send("tool", earlier) == first
    expect send("tool", for_block(post(""), 1, 1))?.payload == copy whole[32..64]
  })
}

// Each has a response of its own, of over 16 bytes. The last two differ only in how the path is
// cut.
fn long_requests() -> List<Message> {
  [
    post(`{"revision":1,"values":{"belt_speed":700}}`),
    set_clearance(1, 5),
    set_clearance(0, 300),
    get("settings"),
    get("constraints"),
    get(".well-known/core"),
    Message { ..get(""), options: [Option { number: 11, value: copy ".well-known/core".bytes }] },
  ]
}

type LongRequest = Int where 0 <= it <= 6
type Transfers = List<(Tool, LongRequest)> where it.size <= 6

test "in any order, a later block is cut from the response to its own request" (begun: Transfers) {
  with_server(() => {
    for (tool, at) in begun { _ = send(tool.name, for_block(long_requests()[at], 0, 0)) }

    for at, request in long_requests() {
      _ = send("alone", for_block(request, 0, 0))
      own = exchange("alone", for_block(request, 1, 0))
      for tool in Tool.all {
        if request.code == 1 or begun.has((tool, LongRequest(at))) {
          expect send(tool.name, for_block(request, 1, 0)) == own
        } else {
          expect ask(tool.name, for_block(request, 1, 0)).starts_with("4.08")
        }

        // With no body, it's the tool's latest change that's meant, and a duplicate isn't one.
        changes = Set.of(begun)
          .keys()
          .filter(((sender, sent)) => sender == tool and long_requests()[sent].code == 2)
        if changes.last() is some((_, latest)) and latest == at {
          expect send(tool.name, for_block(post(""), 1, 0)) == own
        }
      }
    }
  })
}

test "a request for a later block never makes a change" {
  with_server(() => {
    expect ask("tool", for_block(post(speed_up), 1, 0)) == "4.08 that response is no longer held"
    expect ask("tool", get("settings")) == initial_settings
  })
}
