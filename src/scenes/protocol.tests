// How the server speaks CoAP, whatever the resource.
import server/scenarios
import ../coap { Message, Option }
import ../main { with_server }
import ../requests { number_option }
import ./tools {
  ask, exchange, for_block, get, initial_settings, max_ages, post, send_bytes, speed_up,
  with_option,
}

with scenarios

test "a confirmable request is answered in its acknowledgment" {
  with_server(() => {
    reply = send_bytes("tool", concat([[0x42, 0x01, 0x12, 0x34, 0xaa, 0xbb, 0xb8], "settings"]))
    expect reply.starts_with([0x62, 0x45, 0x12, 0x34, 0xaa, 0xbb, 0xc1, 50, 0x20, 0xff, '{'])
  })
}

test "a non-confirmable request gets a non-confirmable response, with an id of its own" {
  with_server(() => {
    request = Message { ..get("settings"), kind: :non_confirmable }
    first = exchange("tool", request)
    second = exchange("tool", Message { ..request, id: 2 })
    expect first.kind == :non_confirmable and first.code == 0x45 and first.token == [7]
    expect first.id != second.id
    expect ask("tool", with_option(request, Option { number: 1, value: [1] })) == "no reply"
  })
}

test "what isn't a request is reset if it's confirmable, and otherwise ignored" {
  with_server(() => {
    expect send_bytes("tool", [0x40, 0, 0, 9]) == [0x70, 0, 0, 9]  // A ping.
    expect send_bytes("tool", [0x40, 1, 0, 9, 0xff]) == [0x70, 0, 0, 9]
    expect send_bytes("tool", [0x40, 0x45, 0, 9]) == [0x70, 0, 0, 9]
    for first in [0x50, 0x60, 0x70, 0x00] {
      expect send_bytes("tool", [u8(first), 0, 0, 9]).is_empty()
    }

    expect ask("tool", Message { ..get("settings"), kind: :acknowledgment }) == "no reply"
  })
}

test "a request that can't be served gets CoAP's code for the reason" {
  with_server(() => {
    settings = get("settings")
    accept_json = number_option(:accept, 50)
    expect ask("tool", get("settings/speed")) == "4.04 there's no such resource"
    expect ask("tool", Message { ..settings, code: 4 }) == "4.05 use GET or POST"
    expect ask("tool", with_option(settings, number_option(:accept, 60)))
      == "4.06 the content format is 50"
    expect ask("tool", with_option(settings, accept_json)).starts_with("2.05")
    expect ask("tool", with_option(with_option(settings, accept_json), accept_json))
      .starts_with("4.02")
    expect ask("tool", with_option(settings, number_option(:accept, 1 << 16))).starts_with("4.02")
    expect ask("tool", with_option(settings, Option { number: 35, value: ['x'] }))
      .starts_with("5.05")

    // An unknown option is ignored if its number is even, as Observe's is.
    expect ask("tool", with_option(settings, Option { number: 6, value: [] })).starts_with("2.05")
    expect ask("tool", with_option(settings, number_option(:max_age, 60))).starts_with("2.05")
    expect ask("tool", with_option(settings, Option { number: 1, value: [] }))
      == "4.02 option 1 isn't supported"
  })
}

test "each kind of response has one Max-Age, of 0, and a reset stays empty" {
  with_server(() => {
    for (request, code) in [
      (get("settings"), 205),
      (get("constraints"), 205),
      (for_block(get("constraints"), 1, 6), 205),
      (get("nothing"), 404),
      (post(`{"revision":1,"values":{"belt_speed":600}}`), 422),
      (post(`{"revision":9}`), 409),
      (post(`{"revision":1}`), 204),
      (post(`{"revision":1}`), 204),  // A duplicate.
      (Message { ..get("settings"), kind: :non_confirmable }, 205),
    ] {
      reply = exchange("tool", request)
      expect Int(reply.code) == code / 100 * 32 + code % 100
      expect max_ages(reply) == [[]]
    }

    expect send_bytes("tool", [0x40, 0, 0, 9]) == [0x70, 0, 0, 9]
  })
}

test "a change that's sent in blocks gets 4.02, and changes nothing" {
  with_server(() => {
    block1 = Option { number: 27, value: [each(0x06, 0x0e)] }  // The last block, or one of several.
    expect ask("tool", with_option(post(speed_up), block1)) == "4.02 option 27 isn't supported"
    expect ask("tool", get("settings")) == initial_settings
  })
}

test "a change with a query gets 4.02, or no reply if it's non-confirmable, and changes nothing" {
  change = with_option(post(`{"revision":1,"running":true}`), Option {
    number: 15,
    value: copy "x=1".bytes,
  })

  with_server(() => {
    expect ask("tool", change) == "4.02 option 15 isn't supported"
    expect ask("tool", Message { ..change, kind: :non_confirmable }) == "no reply"
    expect ask("tool", get("settings")) == initial_settings
  })
}
