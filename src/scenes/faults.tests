// What a tool is told when the disk fails or is slow, or memory is short.
import runtime
import tasks
import server/scenarios {
  kill, power_loss, send_sigterm, set_disk_fault, start, udp_connect_to, wait, write_bytes,
}
import ../coap { Message }
import ../main { with_server }
import ./tools {
  ask, confirmed, exchange, for_block, get, initial_settings, plan_request, post, send,
  set_clearance, set_running, speed_up, stop, stored, wish,
}

with scenarios

// ## A disk that fails

test "a change that can't be saved is neither confirmed nor shown" {
  with_server(() => {
    set_disk_fault(:full)
    expect ask("tool", post(speed_up)) == "5.03 the change wasn't saved"
    expect ask("tool", get("settings")) == initial_settings

    set_disk_fault(:ok)
    expect ask("tool", post(speed_up, id: 2)) == `2.04 {"revision":2}`
  })
}

test "a change whose sync fails isn't reported as dropped, since it may be on the disk" {
  with_server(() => {
    set_disk_fault(:error)
    expect ask("tool", post(speed_up)) == "5.00 the change may have been saved"
  })
}

const in_doubt = "5.03 a change may have been saved, so ask again later"

test "after a 5.00, the settings and plans get 5.03 until the disk has recovered" {
  with_server(() => {
    expect ask("tool", set_clearance(1, 300)) == `2.04 {"revision":2}`
    set_disk_fault(:error)
    expect ask("tool", post(`{"revision":2,"running":true}`)).starts_with("5.00")
    wait(each(0s, 9m))
    expect ask("tool", get("settings")) == in_doubt
    expect ask("tool", wish(each(2, 3), `{}`)) == in_doubt
    expect ask("tool", get("constraints")).starts_with("2.05")

    set_disk_fault(:ok)
    wait(1s)
    seen = stored()
    expect (seen.revision, seen.running) is (2, false) | (3, true)
    expect ask("other", wish(seen.revision, `{}`)).starts_with("2.05")

    if each(false, true) { kill() } else { power_loss() }
    start([])
    expect stored() == seen
  })
}

test "a plan from before a 5.00 is still repeated, and its later blocks are still served" {
  request = plan_request(`{"revision":1,"values":{"clearance":300}}`)
  with_server(() => {
    first = exchange("tool", for_block(request, 0, 0))
    expect first.code == 0x45 and first.payload.size == 16
    set_disk_fault(:error)
    expect ask("other", post(`{"revision":1,"running":true}`)).starts_with("5.00")

    expect send("tool", for_block(request, 0, 0)) == first
    var whole = first.payload.utf8_lossy()
    for block in 1..=2 {
      whole.add(ask("tool", for_block(request, block, 0)).trim_prefix("2.05 "))
    }

    expect whole == `{"revision":1,"changes":[{"clearance":300}]}`
    expect ask("tool", request) == in_doubt
    expect ask("tool", Message { ..for_block(request, 0, 0), id: 2 }).starts_with("5.03")
  })
}

test "a change that's saved after a 5.00 ends the doubt at once" {
  with_server(() => {
    set_disk_fault(:error)
    expect ask("tool", post(speed_up)).starts_with("5.00")
    set_disk_fault(:ok)
    expect ask("panel", stop(1)) == `2.04 {"revision":2}`
    expect stored().revision == 2
  })
}

test "however late it comes, the duplicate of a change that's in doubt isn't told it wasn't saved" {
  with_server(() => {
    set_disk_fault(:error)
    expect ask("tool", post(speed_up)) == "5.00 the change may have been saved"
    wait(5m)
    expect ask("tool", post(speed_up)) == "5.00 the change may have been saved"
  })
}

test "whatever fails while several tools act, what's read afterward is what a restart finds" {
  with_server(() => {
    _ = simulate(() => tasks.map_index(3, i => {
      ask("tool-{i}", [post(speed_up), stop(1), get("settings")][i])
    }))

    wait(1s)
    seen = stored()
    power_loss()
    start([])
    expect stored() == seen
  })
}

test "whatever fails, a change is stored whole or not at all, and a confirmed one is kept" {
  with_server(() => {
    reply = simulate(() => ask("tool", post(speed_up)))
    power_loss()
    start([])

    now = stored()
    was_saved = now.revision == 2 and now.values.values() == [700, 650, 1000, 1000, 450, 200]
    was_dropped = ask("reader", get("settings")) == initial_settings
    expect was_saved or was_dropped
    if reply.starts_with("2.04") { expect was_saved }
    if reply.starts_with("5.03") { expect was_dropped }
  })
}

// ## A disk that's slow

test "a shutdown answers a change that's being saved" {
  with_server(() => {
    set_disk_fault(:slow(1s))
    (reply, _) = tasks.all(
      () => ask("tool", post(speed_up)),
      () => {
        wait(100ms)
        send_sigterm()
      },
    )
    expect reply == `2.04 {"revision":2}`
  })
}

test "a change that takes 12 seconds to save is still answered" {
  with_server(() => {
    set_disk_fault(:slow(12s))
    udp_connect_to("tool", 8090)
    expect write_bytes("tool", coap.encode(post(speed_up)), 1m).bytes().ends_with(`{"revision":2}`)
  })
}

type SyncSeconds = Int where 1 <= it <= 90  // A CoAP client waits for up to 93.

test "however slow the disk, a change is answered, even in a shutdown" (
  seconds: SyncSeconds,
  is_confirmable: Bool,
  shuts_down: Bool,
) {
  change = Message {
    ..post(speed_up),
    kind: if is_confirmable { :confirmable } else { :non_confirmable },
  }

  with_server(() => {
    set_disk_fault(:slow(1s * seconds))
    udp_connect_to("tool", 8090)
    (reply, _) = tasks.all(
      () => write_bytes("tool", coap.encode(change), 5m).bytes(),
      () => {
        wait(100ms)
        if shuts_down { send_sigterm() }
      },
    )

    // A shutdown doesn't wait for a request that's out of time.
    if shuts_down and seconds >= 10 {
      expect reply.ends_with("the change may have been saved")
    } else {
      expect reply.ends_with(`{"revision":2}`)
    }
  })
}

// ## Memory that's short

type Tries = List<(Bool, Bool)> where it.size <= 6

test "starts and stops are refused only while memory is short" (tries: Tries) {
  with_server(() => {
    for at, (running, is_short) in tries {
      runtime.simulate_memory_shortage(is_short)
      revision = stored().revision
      reply = ask("tool", Message { ..set_running(revision, running), id: u16(at) })
      saved = confirmed(revision + 1)
      expect reply == if is_short { "5.03 the change wasn't saved" } else { saved }
    }
  })
}
