// Requests that arrive more than once.
import server/scenarios { power_loss, set_disk_fault, start, udp_connect_to, wait, write_bytes }
import ../coap { Message }
import ../main { with_server }
import ./tools { ask, exchange, plan_request, post, send_bytes, set_clearance, speed_up, stored }

with scenarios

test "a duplicate is confirmed again and isn't applied again, however late it comes" {
  with_server(() => {
    expect ask("first", set_clearance(1, 300)) == `2.04 {"revision":2}`
    expect ask("second", set_clearance(2, 400)) == `2.04 {"revision":3}`
    match each("at once", "later", "after a power loss") {
      "later" => wait(5m)
      "after a power loss" => {
        power_loss()
        start([])
      }
      else => {}
    }

    expect ask("first", set_clearance(1, 300)) == `2.04 {"revision":2}`
    expect stored().revision == 3 and stored().values["clearance"] == 400
  })
}

test "a duplicate is confirmed again while the disk is failing" {
  with_server(() => {
    expect ask("first", set_clearance(1, 300)) == `2.04 {"revision":2}`
    start([])
    set_disk_fault(:error)
    expect ask("second", set_clearance(2, 400)) == "5.00 the change may have been saved"
    expect ask("first", set_clearance(1, 300)) == `2.04 {"revision":2}`
    expect ask("second", set_clearance(1, 300)) == "5.03 the change wasn't saved"
  })
}

test "another sender, another id or another body isn't a duplicate" {
  with_server(() => {
    expect ask("first", set_clearance(1, 300)) == `2.04 {"revision":2}`
    expect ask("second", set_clearance(1, 300)).starts_with("4.09")
    expect ask("first", Message { ..set_clearance(1, 300), id: 2 }).starts_with("4.09")
    expect ask("first", set_clearance(1, 305)).starts_with("4.09")
  })
}

test "a duplicate of a change that failed fails in the same way" {
  with_server(() => {
    early = ask("first", set_clearance(2, 300))
    expect early.starts_with("4.09")
    expect ask("second", set_clearance(1, 400)) == `2.04 {"revision":2}`
    expect ask("first", set_clearance(2, 300)) == early

    set_disk_fault(:full)
    expect ask("first", set_clearance(2, 500)).starts_with("5.03")
    set_disk_fault(:ok)
    expect ask("first", set_clearance(2, 500)).starts_with("5.03")
    expect stored().revision == 2
  })
}

test "a failure is repeated for 247 seconds, and then its duplicate is judged afresh" {
  with_server(() => {
    early = ask("first", set_clearance(2, 300))
    expect ask("second", set_clearance(1, 400)) == `2.04 {"revision":2}`
    wait(246s)
    expect ask("first", set_clearance(2, 300)) == early
    wait(1s)
    expect ask("first", set_clearance(2, 300)) == `2.04 {"revision":3}`
  })
}

test "a duplicate of a non-confirmable change is ignored" {
  with_server(() => {
    change = Message { ..set_clearance(1, 300), kind: :non_confirmable }
    expect ask("tool", change) == `2.04 {"revision":2}`
    expect ask("tool", change) == "no reply"
    expect stored().revision == 2
  })
}

test "a non-confirmable request for a plan gets a non-confirmable reply, and its duplicate none" {
  request = plan_request(`{"revision":1,"values":{"clearance":300}}`)
  with_server(() => {
    reply = exchange("tool", Message { ..request, kind: :non_confirmable })
    expect reply.kind == :non_confirmable and reply.code == 0x45
    expect reply.payload.utf8_lossy() == `{"revision":1,"changes":[{"clearance":300}]}`
    expect ask("tool", Message { ..request, kind: :non_confirmable }) == "no reply"
  })
}

test "while a change is being saved, its duplicate is dropped and reads go on" {
  with_server(() => {
    set_disk_fault(:slow(2s))
    udp_connect_to("tool", 8090)
    change = coap.encode(set_clearance(1, 300))
    for _ in 0..3 { expect write_bytes("tool", change, 100ms).bytes().is_empty() }
    expect stored().revision == 1

    expect send_bytes("tool", []).ends_with(`{"revision":2}`)
    expect send_bytes("tool", []).is_empty()
    expect stored().revision == 2
  })
}

test "whatever fails, a tool that sends its change again is told the truth" {
  with_server(() => {
    first = simulate(() => ask("tool", post(speed_up)))
    second = ask("tool", post(speed_up))
    revision = stored().revision
    if first.starts_with("2.04") { expect second == first }

    // If the disk failed and that reply was lost, the duplicate gets the same reply.
    match second {
      `2.04 {"revision":2}` => expect revision == 2
      "5.03 the change wasn't saved" => expect revision == 1
      else => expect second == "5.00 the change may have been saved" and revision <= 2
    }
  })
}
