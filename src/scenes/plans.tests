// Plans, and the reasons that there may be none.
import json
import tasks
import server/scenarios { wait }
import ../coap { Message }
import ../declaration { Declaration, Setting }
import ../main { with_declaration, with_server }
import ../requests { number_option }
import ./tools {
  ask, exchange, fetch, follow, for_block, four, get, initial_settings, plan_for_750, plan_request,
  post, send, set_clearance, start_conveyor, stored, wish, with_option,
}

with scenarios

// Asks for a plan on the current revision.
fn plan_for(values: Str, adjust: Str = "[]") -> Text {
  ask("tool", wish(stored().revision, values, adjust))
}

test "a plan works out the other settings, and stores nothing" {
  with_server(() => {
    plan = plan_for(`{"belt_speed":1200}`, four)
    expect plan
      == `2.05 {"revision":1,"changes":[{"belt_speed":1200,"infeed_speed":960,`
        + `"ramp_up":1600,"ramp_down":1200,"stop_distance":720}]}`
    expect ask("tool", get("settings")) == initial_settings

    follow(plan)
    expect plan_for(`{"belt_speed":1200}`, four) == `2.05 {"revision":2,"changes":[]}`
  })
}

test "values that are impossible are answered with the nearest that aren't" {
  with_server(() => {
    expect ask("tool", set_clearance(1, 600)) == `2.04 {"revision":2}`
    expect plan_for(`{"belt_speed":2000}`, four)
      == `4.22 {"revision":2,"reason":"impossible","nearest":{"belt_speed":1500}}`
    expect plan_for(`{"belt_speed":2000}`, four.replace("]", `,"clearance"]`))
      == `2.05 {"revision":2,"changes":[{"belt_speed":2000,"infeed_speed":1600,`
        + `"ramp_up":2700,"ramp_down":2000,"stop_distance":1200,"clearance":300}]}`
    expect plan_for(`{"belt_speed":605}`, `["infeed_speed"]`)
      == `4.22 {"revision":2,"reason":"impossible","nearest":{"belt_speed":600}}`
  })
}

test "while it's running, a large move is split up" {
  with_server(() => {
    start_conveyor()
    expect plan_for(`{"belt_speed":750}`, four) == plan_for_750
    follow(plan_for_750)
    now = stored()
    expect now.revision == 5 and now.running
    expect now.values.values() == [750, 600, 1000, 1000, 450, 200]
  })
}

test "a locked setting can call for a stop, and an adjusted one can set the pace" {
  with_server(() => {
    start_conveyor()
    expect plan_for(`{"belt_speed":1200}`, four)
      == `4.22 {"revision":2,"reason":"stop_first","nearest":{"belt_speed":1000}}`
    expect plan_for(`{"infeed_speed":300}`, `["belt_speed"]`)
      == `2.05 {"revision":2,"changes":[{"belt_speed":400,"infeed_speed":320},`
        + `{"belt_speed":370,"infeed_speed":300}]}`
  })
}

// MORE stands for any further constraints.
const shares = `{"settings":{"a":{"min":0,"max":100,"initial":50},`
  + `"b":{"min":0,"max":100,"initial":30},"c":{"min":0,"max":100,"step":2,"initial":20}},`
  + `"constraints":[{"name":"whole","rule":{"sum":{"terms":[{"of":"a"},{"of":"b"},{"of":"c"}],`
  + `"min":100,"max":100}}}MORE]}`

const one_at_a_time = `{"name":"slowly","rule":{"change":{"of":"a","max":1}}}`

test "the setting that's first in adjust moves least" {
  with_declaration(shares.replace("MORE", ""), () => {
    expect plan_for(`{"a":90}`, `["b","c"]`)
      == `2.05 {"revision":1,"changes":[{"a":90,"b":10,"c":0}]}`
    expect plan_for(`{"a":90}`, `["c","b"]`)
      == `2.05 {"revision":1,"changes":[{"a":90,"b":0,"c":10}]}`
    expect plan_for(`{"a":51}`, `["b","c"]`) == `2.05 {"revision":1,"changes":[{"a":51,"b":29}]}`
  })
}

test "a route can get stuck short of its end" {
  with_declaration(shares.replace("MORE", ",{one_at_a_time}"), () => {
    expect plan_for(`{"a":52}`, `["b"]`)
      == `2.05 {"revision":1,"changes":[{"a":51,"b":29},{"a":52,"b":28}]}`
    expect plan_for(`{"a":52}`, `["c"]`) == `4.22 {"revision":1,"reason":"no_route"}`
  })
}

test "a route may take 100 changes, and no more" {
  declaration = `{"settings":{"a":{"min":0,"max":200,"initial":0}},"constraints":[RULE]}`
  with_declaration(declaration.replace("RULE", one_at_a_time), () => {
    changes = List.filled_by(100, at => `{"a":` + "{at + 1}}").join(",")
    expect fetch("tool", wish(1, `{"a":100}`), 6).utf8_lossy()
      == `{"revision":1,"changes":[` + changes + "]}"
    expect plan_for(`{"a":101}`) == `4.22 {"revision":1,"reason":"no_route"}`
  })
}

test "a plan on any other revision gets the current settings" {
  with_server(() => {
    expect ask("tool", wish(each(0, 2, 9), each(`{"belt_speed":600}`, `{"nope":1}`), four))
      == initial_settings.replace("2.05", "4.09")
  })
}

test "a request for a plan that can't be understood gets 4.00" {
  with_server(() => {
    for body in [
      "",
      `{"revision":1}`,
      `{"values":{}}`,
      `{"revision":1,"values":{},"running":true}`,
      `{"revision":1,"values":{},"running":null}`,
      `{"revision":1,"values":{},"adjust":null}`,
      `{"revision":1,"values":{"clearance":4294967596}}`,
      `{"revision":1,"values":{"clearance":300,"clearance":300}}`,
    ] {
      expect ask("tool", plan_request(body)).starts_with("4.00 ")
    }

    faster = `{"belt_speed":600}`
    expect plan_for(`{"nope":1}`) == `4.00 there's no setting named "nope"`
    expect plan_for(faster, `["nope"]`) == `4.00 there's no setting named "nope"`
    expect plan_for(faster, `["ramp_up","ramp_up"]`) == `4.00 "ramp_up" is adjusted twice`
    expect plan_for(faster, `["belt_speed"]`) == `4.00 "belt_speed" is both wanted and adjusted`
    expect ask("tool", with_option(wish(1, faster), number_option(:content_format, 60)))
      == "4.15 send JSON"
    expect ask("tool", with_option(wish(1, faster), number_option(:accept, 60))).starts_with("4.06")
    expect ask("tool", get("settings")) == initial_settings
  })
}

test "a name that's repeated, or both wanted and adjusted, gets 4.00 on any revision" {
  with_server(() => {
    expect ask("tool", wish(9, `{}`, `["ramp_up","ramp_up"]`)) == `4.00 "ramp_up" is adjusted twice`
    expect ask("tool", wish(9, `{"ramp_up":1000}`, `["ramp_up"]`))
      == `4.00 "ramp_up" is both wanted and adjusted`
  })
}

test "adjust may be left out, or have up to 8 names" {
  names = List.filled_by(9, at => "s{at}")
  settings = Map.of(names, name => (name, Setting { min: 0, max: 1, initial: 0 }))
  with_declaration(json.encode(Declaration { settings }), () => {
    planned = `2.05 {"revision":1,"changes":[{"s8":1}]}`
    expect ask("tool", plan_request(`{"revision":1,"values":{"s8":1}}`)) == planned
    expect plan_for(`{"s8":1}`, json.encode(names[..8])) == planned
    expect plan_for("\{}", json.encode(names)) == "4.00 adjust may name at most 8 settings"
  })
}

test "only /plan takes FETCH, and it takes nothing else" {
  with_server(() => {
    request = wish(1, `{"clearance":300}`)
    for code in [1, 2, 3, 4, 6, 7] {
      expect ask("tool", Message { ..request, code: u8(code) }) == "4.05 use FETCH"
    }

    for path in ["settings", "constraints", ".well-known/core", "nothing", "plan/more"] {
      elsewhere = Message { ..request, options: get(path).options }
      expect ask("tool", elsewhere) == "4.05 use GET or POST"
      expect ask("tool", for_block(elsewhere, 1, 0)) == "4.05 use GET or POST"
    }

    expect ask("tool", get("settings")) == initial_settings
  })
}

test "a plan's blocks add up to one plan, even if the settings change meanwhile" {
  request = wish(2, `{"belt_speed":750}`, four)
  later = each(request, plan_request(""))
  with_server(() => {
    start_conveyor()
    first = ask("tool", for_block(request, 0, 0))
    expect ask("other", set_clearance(2, 300)) == `2.04 {"revision":3}`

    var whole = copy first
    for block in 1..(plan_for_750.size - "2.05 ".size).ceil_div(16) {
      expect ask("tool", for_block(request, 0, 0)) == first  // A stray copy does no harm.
      whole.add(ask("tool", for_block(later, block, 0)).trim_prefix("2.05 "))
    }

    expect whole == plan_for_750
    change = `{"revision":2,"values":{"belt_speed":600,"infeed_speed":600,"stop_distance":450}}`
    expect ask("tool", post(change)).starts_with("4.09")
  })
}

test "a plan is held for its own tool and request, and for 247 seconds" {
  request = wish(1, `{"belt_speed":1200}`, four)
  with_server(() => {
    whole = exchange("tool", request).payload
    _ = send("tool", for_block(request, 0, 0))
    _ = send("tool", for_block(set_clearance(1, 5), 0, 0))
    expect send("tool", for_block(plan_request(""), 1, 0))?.payload == copy whole[16..32]

    _ = send("tool", for_block(wish(1, `{"clearance":300}`), 0, 0))
    wait(246s)
    expect send("tool", for_block(request, 2, 0))?.payload == copy whole[32..48]
    expect ask("other", for_block(request, 2, 0)) == "4.08 that response is no longer held"
    wait(1s)
    expect ask("tool", for_block(request, 3, 0)) == "4.08 that response is no longer held"
  })
}

test "plans that are asked for along with a stop are each for one revision, or get 4.09" {
  with_server(() => {
    start_conveyor()
    replies = simulate(only: [], () => {
      tasks.map_index(4, i => {
        request = if i == 1 {
          post(`{"revision":2,"running":false}`)
        } else {
          wish(2, `{"belt_speed":750}`, four)
        }

        ask("tool-{i}", request)
      })
    })

    stale = ask("reader", get("settings")).replace("2.05", "4.09")
    expect replies[1] == `2.04 {"revision":3}` and stored().revision == 3
    expect replies.count(reply => reply == plan_for_750 or reply == stale) == 3
  })
}
