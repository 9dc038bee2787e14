// Changes that are accepted, refused or stale.
import tasks
import server/scenarios { start }
import ../main { with_server }
import ../requests { number_option }
import ./tools { ask, get, initial_settings, post, set_clearance, speed_up, stored, with_option }

with scenarios

test "values that can't change one at a time change together" {
  with_server(() => {
    expect ask("tool", post(`{"revision":1,"values":{"belt_speed":700}}`))
      .starts_with(`4.22 {"revision":1,"broken":["infeed_keeps_pace","room_to_stop"]`)
    expect ask("tool", post(`{"revision":1,"values":{"infeed_speed":650}}`)).starts_with("4.22")
    expect ask("tool", get("settings")) == initial_settings

    expect ask("tool", post(speed_up)) == `2.04 {"revision":2}`
    expect stored().values.values() == [700, 650, 1000, 1000, 450, 200]
  })
}

test "a refusal gives the ranges that would have been accepted" {
  with_server(() => {
    expect ask("tool", post(`{"revision":1,"values":{"belt_speed":700}}`))
      == `4.22 {"revision":1,"broken":["infeed_keeps_pace","room_to_stop"],`
        + `"permitted":{"belt_speed":{"min":450,"max":560,"step":10},`
        + `"infeed_speed":null,"stop_distance":null},`
        + `"partial":{"infeed_speed":{"min":560,"max":700,"step":10},`
        + `"stop_distance":{"min":420,"max":1300,"step":5}}}`
    expect ask("tool", post(`{"revision":1,"values":{"belt_speed":570}}`)).starts_with("4.22")
    expect ask("tool", post(`{"revision":1,"values":{"belt_speed":560}}`)) == `2.04 {"revision":2}`
  })
}

test "a change based on any other revision gets the current settings, and changes nothing" {
  with_server(() => {
    expect ask("first", post(speed_up)) == `2.04 {"revision":2}`
    current = ask("second", get("settings"))
    expect ask("second", set_clearance(each(-1, 0, 1, 3, Int.max_value()), 300))
      == current.replace("2.05", "4.09")
    expect ask("second", get("settings")) == current
  })
}

test "a change on another revision gets 4.09, even if it names an unknown setting" {
  with_server(() => {
    expect ask("tool", post(`{"revision":9,"values":{"tilt":1}}`))
      == initial_settings.replace("2.05", "4.09")
  })
}

test "starting is a change, and brings in the restrictions for running" {
  with_server(() => {
    expect ask("tool", set_clearance(1, 100)) == `2.04 {"revision":2}`
    expect ask("tool", post(`{"revision":2,"running":true}`)).contains(`["running_clearance"]`)
    expect ask("tool", post(`{"revision":2,"running":true,"values":{"clearance":150}}`))
      == `2.04 {"revision":3}`
    expect ask("tool", set_clearance(3, 160)) == `2.04 {"revision":4}`

    start([])
    expect stored().running
    expect ask("tool", post(`{"revision":4,"values":{"ramp_down":900}}`))
      .contains(`["braking_is_locked"]`)
    expect ask("tool", post(`{"revision":4,"running":false}`)) == `2.04 {"revision":5}`
    expect ask("tool", post(`{"revision":5,"values":{"ramp_down":900}}`)) == `2.04 {"revision":6}`
  })
}

test "a change that can't be understood changes nothing" {
  with_server(() => {
    for body in [
      "",
      `{"values":{"clearance":300}}`,
      `{"revision":1,"value":{"clearance":300}}`,
      `{"revision":1,"running":null}`,
      `{"revision":1,"values":{"clearance":300.5}}`,
      `{"revision":1,"values":{"clearance":"300"}}`,
      `{"revision":1,"values":{"clearance":4294967596}}`,
      `{"revision":1,"values":{"clearance":300,"clearance":305}}`,
    ] {
      expect ask("tool", post(body)).starts_with("4.00 ")
    }

    expect ask("tool", post(`{"revision":1,"values":{"clearance":300,"tilt":1}}`))
      == `4.00 there's no setting named "tilt"`
    expect ask("tool", with_option(post(speed_up), number_option(:content_format, 60)))
      == "4.15 send JSON"
    expect ask("tool", with_option(post(speed_up), number_option(:accept, 60))).starts_with("4.06")
    expect ask("tool", get("settings")) == initial_settings
  })
}

test "when several tools change the same revision at once, just one succeeds" {
  with_server(() => {
    replies = simulate(only: [], () => {
      tasks.map_index(3, i => ask("tool-{i}", set_clearance(1, 300 + 5 * i)))
    })

    winner = replies.find(`2.04 {"revision":2}`) else panic("nobody succeeded")
    expect replies.count(reply => reply.starts_with(`4.09 {"revision":2,`)) == 2
    expect stored().revision == 2 and stored().values["clearance"] == 300 + 5 * winner
  })
}
