// Reading the declaration, and taking up a new one.
import json
import server/scenarios { start }
import ../coap { Message }
import ../declaration { Declaration }
import ../main { with_server }
import ../samples { conveyor, conveyor_json }
import ./tools {
  ask, fetch, get, initial_settings, post, restart_with, restart_with_json, set_clearance, Stored,
  stored,
}

with scenarios

test "a tool can find the resources, and read the declaration" {
  with_server(() => {
    expect ask("tool", get(".well-known/core"))
      == "2.05 </settings>;ct=50,</constraints>;ct=50,</plan>;ct=50"
    expect json.decode<Declaration>(fetch("tool", get("constraints"), 6)) == conveyor()
    expect ask("tool", Message { ..get("constraints"), code: 2 }) == "4.05 use GET"
  })
}

test "the settings begin at their initial values, and a restart leaves the revision alone" {
  with_server(() => {
    expect ask("tool", get("settings")) == initial_settings
    start([])
    expect ask("tool", get("settings")) == initial_settings
  })
}

test "reordering the settings makes no new declaration, but reordering the constraints does" {
  sample = conveyor()
  names = sample.settings.keys().reversed()
  with_server(() => {
    settings = Map.of(names, name => (name, sample.settings[name]))
    restart_with(Declaration { ..sample, settings })
    expect ask("tool", get("settings")) == initial_settings

    restart_with(Declaration { ..sample, constraints: sample.constraints.reversed() })
    expect ask("tool", get("settings")) == initial_settings.replace(`:1,`, `:2,`)
  })
}

test "a new declaration keeps the stored values, and adds and drops settings" {
  with_server(() => {
    restart_with_json(concat([
      `{"settings":{"belt_speed":{"min":0,"max":900,"initial":0},`,
      `"tilt":{"min":-9,"max":9,"initial":-1}}}`,
    ]))
    expect ask("tool", get("settings"))
      == `2.05 {"revision":2,"running":false,"values":{"belt_speed":500,"tilt":-1}}`
  })
}

test "a new declaration keeps what was changed, makes older changes stale, and is enforced" {
  with_server(() => {
    start_up = post(`{"revision":1,"running":true,"values":{"clearance":300}}`)
    expect ask("tool", start_up) == `2.04 {"revision":2}`
    before = stored()

    restart_with_json(conveyor_json.replace(`"max": 1500`, `"max": 700`))
    expect stored() == Stored { ..before, revision: 3 }
    expect ask("tool", start_up) == `2.04 {"revision":2}`
    expect ask("tool", set_clearance(2, 250)).starts_with("4.09")
    expect ask("tool", set_clearance(3, 305)).contains(`"broken":["zone_length"]`)
  })
}
