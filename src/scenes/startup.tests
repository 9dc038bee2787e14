// Which starts of the server are refused, and what they leave behind.
import json
import server/scenarios {
  checkpoint, run_command, send_sigterm, start, start_command, udp_listen_at, write_file,
}
import ../declaration { Declaration, Setting, Value }
import ../main { with_no_server, with_server }
import ../samples { conveyor, conveyor_in, conveyor_json }
import ./tools {
  ask, fetch, get, initial_settings, post, restart_with, set_clearance, stop, Stored, stored,
}

with scenarios

// Stops the server, and returns why it won't start with this declaration.
fn refusal_of(declaration: Declaration) -> Text {
  send_sigterm()
  write_file("edited.json", json.encode(declaration))
  process = start_command("--listen 127.0.0.1:8090 --constraints edited.json")
  expect process.wait_for_exit(5s) == 2
  process.stderr()
}

// ## Declarations that are wrong

test "the server won't start on a declaration that's wrong, or that the stored values break" {
  (from, to, message) = each(
    ("0.75", "0.25", "break these constraints: acceleration"),
    ("cycle_time", "clearance", "clearance is declared twice"),
    ("while_running", "when_running", "line 37: the name at column 7 isn't allowed"),
  )
  with_server(() => {
    send_sigterm()
    write_file("edited.json", conveyor_json.replace(from, to))
    result = run_command("--listen 127.0.0.1:8090 --constraints edited.json")
    expect result.exit_code == 2 and result.stderr.contains(message)

    start([])
    expect ask("tool", get("settings")) == initial_settings
  })
}

test "the server won't start without its declaration" {
  with_server(() => {
    send_sigterm()
    expect run_command("--listen 127.0.0.1:8090 --constraints missing.json").exit_code == 2
  })
}

// ## Units

test "a running belt's speed can't be given another unit, and the old file still starts" {
  with_server(() => {
    expect ask("tool", post(`{"revision":1,"running":true}`)) == `2.04 {"revision":2}`
    expect refusal_of(conveyor_in([("belt_speed", "cm/s")]))
      .contains("belt_speed from mm/s to cm/s")

    start([])
    now = stored()
    expect now.revision == 2 and now.running and now.values["belt_speed"] == 500
  })
}

test "each unit that differs at all is named, even if a constraint is broken too" {
  var declaration = conveyor_in([("ramp_up", "s"), ("clearance", "MM")])
  declaration.settings["belt_speed"].max = Value(each(2000, 400))
  with_server(() => {
    expect refusal_of(declaration).contains(": ramp_up from ms to s, clearance from mm to MM\n")
    start([])
    expect ask("tool", get("settings")) == initial_settings
  })
}

test "a unit is mended by removing it, and then giving the right one" {
  with_server(() => {
    restart_with(conveyor_in([("clearance", none)]))
    expect stored().revision == 2

    mended = conveyor_in([("clearance", "millimetres")])
    restart_with(mended)
    expect stored().revision == 3 and stored().values["clearance"] == 200
    expect json.decode<Declaration>(fetch("tool", get("constraints"), 6)) == mended
    expect refusal_of(conveyor()).contains("clearance from millimetres to mm")
  })
}

test "a setting that takes another's place may have any unit" {
  var declaration = conveyor()
  declaration.settings.retain((name, _) => name != "clearance")
  declaration.constraints.retain(each => not each.rule.involves("clearance"))
  declaration.settings["gap"] = Setting { unit: "cm", min: 10, max: 100, initial: 20 }
  with_server(() => {
    restart_with(declaration)
    now = stored()
    expect now.revision == 2 and now.values["gap"] == 20 and not now.values.has("clearance")
  })
}

// ## Dropped settings, a port that's taken and missing data

fn misspelled() -> Declaration {
  json.decode<Declaration>(conveyor_json.replace("ramp_down", "rampdown"))
}

test "a setting is dropped only while the conveyor is stopped, and its last value is logged" {
  with_server(() => {
    expect ask("tool", post(`{"revision":1,"running":true,"values":{"ramp_down":2000}}`))
      == `2.04 {"revision":2}`
    before = stored()
    expect refusal_of(misspelled()).contains("while the conveyor is running: ramp_down\n")
    start([])
    expect stored() == before and before.running and before.values["ramp_down"] == 2000

    expect ask("tool", stop(2)) == `2.04 {"revision":3}`
    since = checkpoint()
    restart_with(misspelled())
    now = stored()
    expect now.revision == 4 and not now.running and now.values["rampdown"] == 1000
    expect since.was_logged("dropping ramp_down, whose last value is 2000")
  })
}

test "a start whose port is taken leaves the settings as they were" {
  with_server(() => {
    expect ask("tool", set_clearance(1, 300)) == `2.04 {"revision":2}`
    before = stored()
    send_sigterm()
    udp_listen_at("squatter", 8091)
    write_file("oven.json", `{"settings":{"heat":{"min":0,"max":9,"initial":0}}}`)
    expect run_command("--listen 127.0.0.1:8091 --constraints oven.json").exit_code == 1

    start([])
    expect stored() == before
  })
}

test "a first start that's refused leaves no data for DATA_THERE to find" {
  with_no_server(() => {
    write_file("edited.json", conveyor_json.replace(`"initial": 450`, `"initial": 100`))
    expect run_command("--listen 127.0.0.1:8090 --constraints edited.json").exit_code == 2

    expecting = start_command("DATA_THERE=1 --listen 127.0.0.1:8090 --constraints conveyor.json")
    expect expecting.wait_for_exit(5s) == 2 and expecting.stderr().contains("DATA_THERE")

    start(["--listen", "127.0.0.1:8090", "--constraints", "conveyor.json"])
    expect ask("tool", get("settings")) == initial_settings
  })
}

// ## Any series of starts

// One try at starting the server. Its declaration has `base`, and may have `a` and `b`. If it
// starts, `running` is then set.
data Launch {
  has_a: Bool,
  has_b: Bool,
  flaw: Flaw?,
  is_port_taken: Bool,
  expects_data: Bool,
  running: Bool,
}

type Flaw = other_unit | broken | other_unit_and_broken
type Launches = List<Launch> where it.size <= 6

fn Launch.declaration(self) -> Declaration {
  unit = if @flaw is some(:other_unit | :other_unit_and_broken) { "cm" } else { "mm" }
  max = if @flaw is some(:broken | :other_unit_and_broken) { 0 } else { 99 }
  var declaration = Declaration {}
  declaration.settings["base"] = Setting { unit, min: 0, max: Value(max), initial: 1 }
  if @has_a {
    declaration.settings["a"] = Setting { min: 0, max: 99, initial: 1 }
  }

  if @has_b {
    declaration.settings["b"] = Setting { min: 0, max: 99, initial: 1 }
  }

  declaration
}

data Kept { declaration: Declaration = Declaration {}, settings: Stored? = none }

fn Kept.dropped_by(self, declaration: Declaration) -> List<Text> {
  @declaration.settings.keys().filter(name => not declaration.settings.has(name))
}

// Returns the exit code and a part of the message, or none if it starts.
fn Kept.refusal_of(self, launch: Launch) -> (Int, Text)? {
  declaration = launch.declaration()
  base = declaration.settings["base"]
  dropped = @dropped_by(declaration)
  if @settings is none and launch.expects_data { return (2, "DATA_THERE") }
  if @declaration.settings.get("base") is some(was) and was.unit != base.unit {
    return (2, "can't be swapped: base")
  }

  if @settings?.running == true and not dropped.is_empty() {
    return (2, "is running: {dropped.join(", ")}\n")
  }

  if base.max == 0 { return (2, "constraints: base.range") }
  if launch.is_port_taken { (1, "8091") } else { none }
}

test "in any series of starts, only one that succeeds alters anything, and it tells what's lost" (
  launches: Launches,
) {
  with_no_server(() => {
    udp_listen_at("squatter", 8091)
    var kept = Kept {}
    for launch in launches {
      declaration = launch.declaration()
      write_file("next.json", json.encode(declaration))
      process = start_command(
        "DATA_THERE={if launch.expects_data { 1 } else { 0 }} --constraints next.json"
          + " --listen 127.0.0.1:{if launch.is_port_taken { 8091 } else { 8090 }}"
      )
      exit_code = process.wait_for_exit(1s)
      if kept.refusal_of(launch) is some((code, message)) {
        expect exit_code == code and process.stderr().contains(message)
        expect not process.stderr().contains("dropping")
        continue
      }

      was = copy kept.settings else Stored { revision: 0, running: false, values: Map() }
      revision = was.revision + if declaration == kept.declaration { 0 } else { 1 }
      names = declaration.settings.keys()
      values = Map.of(names, name => (name, was.values.get(name) else 1))
      expect stored() == Stored { revision, running: was.running, values }
      for name in kept.dropped_by(declaration) {
        expect process.stderr()
          .contains("dropping {name}, whose last value is {was.values[name]}\n")
      }

      change = Stored {
        revision,
        running: launch.running,
        values: Map.of(names, name => (name, revision + 1)),
      }

      expect ask("tool", post(json.encode(change))).starts_with("2.04")
      kept = Kept { declaration, settings: stored() }
      process.signal(:kill)
      _ = process.wait_for_exit(1s)
    }
  })
}
