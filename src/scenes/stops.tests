// Stops, which may be based on an earlier revision.
import tasks
import server/scenarios { kill, power_loss, set_disk_fault, start, wait }
import ../coap { Message }
import ../main { with_server }
import ../samples { conveyor_json }
import ./tools {
  ask, confirmed, follow, plan_for_750, post, restart_with_json, set_clearance, set_running,
  start_conveyor, stop, stored, wish,
}

with scenarios

test "a stop is accepted though a value has changed, and leaves it as it is" {
  with_server(() => {
    start_conveyor()
    expect ask("tool", set_clearance(2, 300)) == `2.04 {"revision":3}`
    expect ask("panel", stop(2)) == `2.04 {"revision":4}`
    now = stored()
    expect now.revision == 4 and not now.running
    expect now.values.values() == [500, 450, 1000, 1000, 400, 300]
  })
}

test "a stop gets in partway through a plan, whose next change is then stale" {
  with_server(() => {
    start_conveyor()
    follow(plan_for_750.replace(`,{"belt_speed":750}`, ""))
    expect ask("panel", post(`{"revision":2,"running":false,"values":{}}`)) == `2.04 {"revision":5}`
    expect stored().values["belt_speed"] == 700
    expect ask("tool", post(`{"revision":4,"values":{"belt_speed":750}}`)).starts_with("4.09")
  })
}

test "what isn't a stop still needs the current revision" {
  with_server(() => {
    start_conveyor()
    expect ask("tool", set_clearance(2, 300)) == `2.04 {"revision":3}`
    for request in [
      post(`{"revision":2,"running":false,"values":{"clearance":300}}`),
      post(`{"revision":2,"running":true}`),
      post(`{"revision":2}`),
      wish(2, `{}`),
    ] {
      expect ask("panel", request).starts_with("4.09")
    }

    expect stored().revision == 3 and stored().running
  })
}

test "a change that stops the conveyor keeps to the locks, but not to the limits for running" {
  with_server(() => {
    start_conveyor()
    expect ask("tool", post(`{"revision":2,"running":false,"values":{"ramp_down":900}}`))
      == `4.22 {"revision":2,"broken":["braking_is_locked"],`
        + `"permitted":{"ramp_down":{"min":1000,"max":1000,"step":50}},"partial":{}}`
    expect stored().running
    expect ask("tool", post(`{"revision":2,"running":false,"values":{"clearance":100}}`))
      == `2.04 {"revision":3}`
  })
}

test "a stop needs a revision that there has been" {
  with_server(() => {
    start_conveyor()
    for revision in [Int.min_value(), -1, 0, 3, Int.max_value()] {
      expect ask("panel", stop(revision)).starts_with("4.09")
    }

    expect ask("panel", post(`{"running":false}`)).starts_with("4.00")
    expect stored().revision == 2 and stored().running
  })
}

test "a stop is accepted after another, and makes a revision of its own" {
  with_server(() => {
    start_conveyor()
    expect ask("first", stop(2)) == `2.04 {"revision":3}`
    expect ask("second", stop(2)) == `2.04 {"revision":4}`
    expect ask("first", Message { ..stop(2), id: 2 }) == `2.04 {"revision":5}`
  })
}

test "a stop is accepted after 200 changes" {
  with_server(() => {
    start_conveyor()
    for revision in 2..202 {
      clearance = if revision % 2 == 0 { 300 } else { 200 }
      expect ask("tool", set_clearance(revision, clearance)).starts_with("2.04")
    }

    expect ask("panel", stop(2)) == `2.04 {"revision":203}`
    expect stored().values["clearance"] == 200
  })
}

test "a stop is accepted after a new declaration, and survives a kill" {
  with_server(() => {
    start_conveyor()
    expect ask("tool", set_clearance(2, 300)) == `2.04 {"revision":3}`
    restart_with_json(conveyor_json.replace(`"max": 1500`, `"max": 1400`))
    expect ask("panel", stop(2)) == `2.04 {"revision":5}`

    kill()
    start([])
    now = stored()
    expect now.revision == 5 and not now.running and now.values["clearance"] == 300
  })
}

test "a stop doesn't undo a newer start, but is accepted once there's none to undo" {
  with_server(() => {
    start_conveyor()
    expect ask("panel", stop(1)).starts_with(`4.09 {"revision":2,"running":true`)
    expect ask("tool", stop(2)) == `2.04 {"revision":3}`
    expect ask("tool", post(`{"revision":3,"running":true}`)) == `2.04 {"revision":4}`
    if each(false, true) { start([]) }
    expect ask("panel", stop(each(2, 3))).starts_with(`4.09 {"revision":4,"running":true`)

    expect ask("panel", stop(4)) == `2.04 {"revision":5}`
    expect ask("other", stop(2)) == `2.04 {"revision":6}`
  })
}

test "a tool that repeats `running` along with its values doesn't hold up a stop" {
  with_server(() => {
    start_conveyor()
    expect ask("tool", post(`{"revision":2,"running":true,"values":{"clearance":300}}`))
      == `2.04 {"revision":3}`
    expect ask("panel", stop(2)) == `2.04 {"revision":4}`
  })
}

test "a late stop's duplicate gets the revision that it made, and isn't applied again" {
  running = each(false, true)
  with_server(() => {
    start_conveyor()
    expect ask("tool", set_clearance(2, 300)) == `2.04 {"revision":3}`
    expect ask("panel", stop(2)) == `2.04 {"revision":4}`
    expect ask("tool", set_running(4, running)) == `2.04 {"revision":5}`

    power_loss()
    start([])
    if each(false, true) {
      set_disk_fault(:error)
      expect ask("other", stop(5)) == "5.00 the change may have been saved"
    }

    expect ask("panel", stop(2)) == `2.04 {"revision":4}`
    expect ask("tool", set_clearance(2, 300)) == `2.04 {"revision":3}`

    set_disk_fault(:ok)
    wait(1s)
    expect stored().revision == 5 and stored().running == running
  })
}

test "stops that race with changes are each accepted once, and undo none of them" {
  with_server(() => {
    start_conveyor()
    replies = simulate(only: [], () => {
      tasks.map_index(3, i => ask("tool-{i}", if i == 0 { set_clearance(2, 300) } else { stop(2) }))
    })

    was_changed = replies[0] == `2.04 {"revision":3}`
    last = if was_changed { 5 } else { 4 }
    expect replies[1..].sorted() == [last - 1, last].map(made => confirmed(made))

    now = stored()
    expect now.revision == last and not now.running
    expect now.values["clearance"] == if was_changed { 300 } else { 200 }
  })
}

test "whatever fails, a late stop that's sent again after a restart makes just one revision" {
  with_server(() => {
    start_conveyor()
    expect ask("tool", set_clearance(2, 300)) == `2.04 {"revision":3}`
    _ = simulate(() => ask("panel", stop(2)))
    power_loss()
    start([])

    expect ask("panel", stop(2)) == `2.04 {"revision":4}`
    now = stored()
    expect now.revision == 4 and not now.running and now.values["clearance"] == 300
  })
}
