// These tests run the real main on a simulated network, disk and clock.
import json
import runtime
import tasks
import server/scenarios {
  checkpoint, kill, start_command, udp_listen_at, wait, power_loss, set_disk_fault, run_command,
  send_sigterm, start, udp_connect_to, write_bytes, write_file,
}
import ./coap { Message, Option }
import ./declaration { Declaration, Setting, Value }
import ./requests { number_option }
import ./samples { conveyor, conveyor_in, conveyor_json }
import ./scenes/tools {
  ask, confirmed, exchange, fetch, follow, for_block, four, get, initial_settings, max_ages,
  opening, option_of, plan_for_750, plan_request, post, restart_with, restart_with_json, send,
  send_bytes, set_clearance, set_running, speed_up, start_conveyor, stop, stored, Stored, wish,
  with_option,
}

with scenarios

// Starts the server on a simulated network, disk and clock, and runs a scene against it.
pub fn with_declaration(declaration: [u8], scene: fn()) {
  scenarios.run(
    main,
    settings: ["--listen", "127.0.0.1:8090", "--constraints", "declared.json"],
    files: [("declared.json", declaration)],
    scene,
  )
}

pub fn with_server(scene: fn()) { with_declaration(conveyor_json, scene) }

// The scene starts the server itself.
pub fn with_no_server(scene: fn()) {
  scenarios.run(main, autostart: false, files: [("conveyor.json", conveyor_json)], scene)
}

// ## CoAP

test "a confirmable request is answered in its acknowledgment" {
  with_server(() => {
    reply = send_bytes("tool", concat([[0x42, 0x01, 0x12, 0x34, 0xaa, 0xbb, 0xb8], "settings"]))
    expect reply.starts_with([0x62, 0x45, 0x12, 0x34, 0xaa, 0xbb, 0xc1, 50, 0x20, 0xff, '{'])
  })
}

test "a non-confirmable request gets a non-confirmable response, with an id of its own" {
  with_server(() => {
    request = Message { ..get("settings"), kind: :non_confirmable }
    first = exchange("tool", request)
    second = exchange("tool", Message { ..request, id: 2 })
    expect first.kind == :non_confirmable and first.code == 0x45 and first.token == [7]
    expect first.id != second.id
    expect ask("tool", with_option(request, Option { number: 1, value: [1] })) == "no reply"
  })
}

test "what isn't a request is reset if it's confirmable, and otherwise ignored" {
  with_server(() => {
    expect send_bytes("tool", [0x40, 0, 0, 9]) == [0x70, 0, 0, 9]  // A ping.
    expect send_bytes("tool", [0x40, 1, 0, 9, 0xff]) == [0x70, 0, 0, 9]
    expect send_bytes("tool", [0x40, 0x45, 0, 9]) == [0x70, 0, 0, 9]
    for first in [0x50, 0x60, 0x70, 0x00] {
      expect send_bytes("tool", [u8(first), 0, 0, 9]).is_empty()
    }

    expect ask("tool", Message { ..get("settings"), kind: :acknowledgment }) == "no reply"
  })
}

test "a request that can't be served gets CoAP's code for the reason" {
  with_server(() => {
    settings = get("settings")
    accept_json = number_option(:accept, 50)
    expect ask("tool", get("settings/speed")) == "4.04 there's no such resource"
    expect ask("tool", Message { ..settings, code: 4 }) == "4.05 use GET or POST"
    expect ask("tool", with_option(settings, number_option(:accept, 60)))
      == "4.06 the content format is 50"
    expect ask("tool", with_option(settings, accept_json)).starts_with("2.05")
    expect ask("tool", with_option(with_option(settings, accept_json), accept_json))
      .starts_with("4.02")
    expect ask("tool", with_option(settings, number_option(:accept, 1 << 16))).starts_with("4.02")
    expect ask("tool", with_option(settings, Option { number: 35, value: ['x'] }))
      .starts_with("5.05")

    // An unknown option is ignored if its number is even, as Observe's is.
    expect ask("tool", with_option(settings, Option { number: 6, value: [] })).starts_with("2.05")
    expect ask("tool", with_option(settings, number_option(:max_age, 60))).starts_with("2.05")
    expect ask("tool", with_option(settings, Option { number: 1, value: [] }))
      == "4.02 option 1 isn't supported"
  })
}

test "each kind of response has one Max-Age, of 0, and a reset stays empty" {
  with_server(() => {
    for (request, code) in [
      (get("settings"), 205),
      (get("constraints"), 205),
      (for_block(get("constraints"), 1, 6), 205),
      (get("nothing"), 404),
      (post(`{"revision":1,"values":{"belt_speed":600}}`), 422),
      (post(`{"revision":9}`), 409),
      (post(`{"revision":1}`), 204),
      (post(`{"revision":1}`), 204),  // A duplicate.
      (Message { ..get("settings"), kind: :non_confirmable }, 205),
    ] {
      reply = exchange("tool", request)
      expect Int(reply.code) == code / 100 * 32 + code % 100
      expect max_ages(reply) == [[]]
    }

    expect send_bytes("tool", [0x40, 0, 0, 9]) == [0x70, 0, 0, 9]
  })
}

test "a change that's sent in blocks gets 4.02, and changes nothing" {
  with_server(() => {
    block1 = Option { number: 27, value: [each(0x06, 0x0e)] }  // The last block, or one of several.
    expect ask("tool", with_option(post(speed_up), block1)) == "4.02 option 27 isn't supported"
    expect ask("tool", get("settings")) == initial_settings
  })
}

test "a change with a query gets 4.02, or no reply if it's non-confirmable, and changes nothing" {
  change = with_option(post(`{"revision":1,"running":true}`), Option {
    number: 15,
    value: copy "x=1".bytes,
  })

  with_server(() => {
    expect ask("tool", change) == "4.02 option 15 isn't supported"
    expect ask("tool", Message { ..change, kind: :non_confirmable }) == "no reply"
    expect ask("tool", get("settings")) == initial_settings
  })
}

test "a shutdown is prompt" {
  with_server(() => {
    since = checkpoint()
    send_sigterm()
    expect since.exit_codes() == [0] and checkpoint().at - since.at < 1000
  })
}

// ## The declaration

test "a tool can find the resources, and read the declaration" {
  with_server(() => {
    expect ask("tool", get(".well-known/core"))
      == "2.05 </settings>;ct=50,</constraints>;ct=50,</plan>;ct=50"
    expect json.decode<Declaration>(fetch("tool", get("constraints"), 6)) == conveyor()
    expect ask("tool", Message { ..get("constraints"), code: 2 }) == "4.05 use GET"
  })
}

test "the settings begin at their initial values, and a restart leaves the revision alone" {
  with_server(() => {
    expect ask("tool", get("settings")) == initial_settings
    start([])
    expect ask("tool", get("settings")) == initial_settings
  })
}

test "reordering the settings makes no new declaration, but reordering the constraints does" {
  sample = conveyor()
  names = sample.settings.keys().reversed()
  with_server(() => {
    settings = Map.of(names, name => (name, sample.settings[name]))
    restart_with(Declaration { ..sample, settings })
    expect ask("tool", get("settings")) == initial_settings

    restart_with(Declaration { ..sample, constraints: sample.constraints.reversed() })
    expect ask("tool", get("settings")) == initial_settings.replace(`:1,`, `:2,`)
  })
}

test "a new declaration keeps the stored values, and adds and drops settings" {
  with_server(() => {
    restart_with_json(concat([
      `{"settings":{"belt_speed":{"min":0,"max":900,"initial":0},`,
      `"tilt":{"min":-9,"max":9,"initial":-1}}}`,
    ]))
    expect ask("tool", get("settings"))
      == `2.05 {"revision":2,"running":false,"values":{"belt_speed":500,"tilt":-1}}`
  })
}

test "a new declaration keeps what was changed, makes older changes stale, and is enforced" {
  with_server(() => {
    start_up = post(`{"revision":1,"running":true,"values":{"clearance":300}}`)
    expect ask("tool", start_up) == `2.04 {"revision":2}`
    before = stored()

    restart_with_json(conveyor_json.replace(`"max": 1500`, `"max": 700`))
    expect stored() == Stored { ..before, revision: 3 }
    expect ask("tool", start_up) == `2.04 {"revision":2}`
    expect ask("tool", set_clearance(2, 250)).starts_with("4.09")
    expect ask("tool", set_clearance(3, 305)).contains(`"broken":["zone_length"]`)
  })
}

test "the server won't start on a declaration that's wrong, or that the stored values break" {
  (from, to, message) = each(
    ("0.75", "0.25", "break these constraints: acceleration"),
    ("cycle_time", "clearance", "clearance is declared twice"),
    ("while_running", "when_running", "line 37: the name at column 7 isn't allowed"),
  )
  with_server(() => {
    send_sigterm()
    write_file("edited.json", conveyor_json.replace(from, to))
    result = run_command("--listen 127.0.0.1:8090 --constraints edited.json")
    expect result.exit_code == 2 and result.stderr.contains(message)

    start([])
    expect ask("tool", get("settings")) == initial_settings
  })
}

test "the server won't start without its declaration" {
  with_server(() => {
    send_sigterm()
    expect run_command("--listen 127.0.0.1:8090 --constraints missing.json").exit_code == 2
  })
}

// ## Units

// Stops the server, and returns why it won't start with this declaration.
fn refusal_of(declaration: Declaration) -> Text {
  send_sigterm()
  write_file("edited.json", json.encode(declaration))
  process = start_command("--listen 127.0.0.1:8090 --constraints edited.json")
  expect process.wait_for_exit(5s) == 2
  process.stderr()
}

test "a running belt's speed can't be given another unit, and the old file still starts" {
  with_server(() => {
    expect ask("tool", post(`{"revision":1,"running":true}`)) == `2.04 {"revision":2}`
    expect refusal_of(conveyor_in([("belt_speed", "cm/s")]))
      .contains("belt_speed from mm/s to cm/s")

    start([])
    now = stored()
    expect now.revision == 2 and now.running and now.values["belt_speed"] == 500
  })
}

test "each unit that differs at all is named, even if a constraint is broken too" {
  var declaration = conveyor_in([("ramp_up", "s"), ("clearance", "MM")])
  declaration.settings["belt_speed"].max = Value(each(2000, 400))
  with_server(() => {
    expect refusal_of(declaration).contains(": ramp_up from ms to s, clearance from mm to MM\n")
    start([])
    expect ask("tool", get("settings")) == initial_settings
  })
}

test "a unit is mended by removing it, and then giving the right one" {
  with_server(() => {
    restart_with(conveyor_in([("clearance", none)]))
    expect stored().revision == 2

    mended = conveyor_in([("clearance", "millimetres")])
    restart_with(mended)
    expect stored().revision == 3 and stored().values["clearance"] == 200
    expect json.decode<Declaration>(fetch("tool", get("constraints"), 6)) == mended
    expect refusal_of(conveyor()).contains("clearance from millimetres to mm")
  })
}

test "a setting that takes another's place may have any unit" {
  var declaration = conveyor()
  declaration.settings.retain((name, _) => name != "clearance")
  declaration.constraints.retain(each => not each.rule.involves("clearance"))
  declaration.settings["gap"] = Setting { unit: "cm", min: 10, max: 100, initial: 20 }
  with_server(() => {
    restart_with(declaration)
    now = stored()
    expect now.revision == 2 and now.values["gap"] == 20 and not now.values.has("clearance")
  })
}

// ## Starts that are refused

fn misspelled() -> Declaration {
  json.decode<Declaration>(conveyor_json.replace("ramp_down", "rampdown"))
}

test "a setting is dropped only while the conveyor is stopped, and its last value is logged" {
  with_server(() => {
    expect ask("tool", post(`{"revision":1,"running":true,"values":{"ramp_down":2000}}`))
      == `2.04 {"revision":2}`
    before = stored()
    expect refusal_of(misspelled()).contains("while the conveyor is running: ramp_down\n")
    start([])
    expect stored() == before and before.running and before.values["ramp_down"] == 2000

    expect ask("tool", stop(2)) == `2.04 {"revision":3}`
    since = checkpoint()
    restart_with(misspelled())
    now = stored()
    expect now.revision == 4 and not now.running and now.values["rampdown"] == 1000
    expect since.was_logged("dropping ramp_down, whose last value is 2000")
  })
}

test "a start whose port is taken leaves the settings as they were" {
  with_server(() => {
    expect ask("tool", set_clearance(1, 300)) == `2.04 {"revision":2}`
    before = stored()
    send_sigterm()
    udp_listen_at("squatter", 8091)
    write_file("oven.json", `{"settings":{"heat":{"min":0,"max":9,"initial":0}}}`)
    expect run_command("--listen 127.0.0.1:8091 --constraints oven.json").exit_code == 1

    start([])
    expect stored() == before
  })
}

test "a first start that's refused leaves no data for DATA_THERE to find" {
  with_no_server(() => {
    write_file("edited.json", conveyor_json.replace(`"initial": 450`, `"initial": 100`))
    expect run_command("--listen 127.0.0.1:8090 --constraints edited.json").exit_code == 2

    expecting = start_command("DATA_THERE=1 --listen 127.0.0.1:8090 --constraints conveyor.json")
    expect expecting.wait_for_exit(5s) == 2 and expecting.stderr().contains("DATA_THERE")

    start(["--listen", "127.0.0.1:8090", "--constraints", "conveyor.json"])
    expect ask("tool", get("settings")) == initial_settings
  })
}

// One try at starting the server. Its declaration has `base`, and may have `a` and `b`. If it
// starts, `running` is then set.
data Launch {
  has_a: Bool,
  has_b: Bool,
  flaw: Flaw?,
  is_port_taken: Bool,
  expects_data: Bool,
  running: Bool,
}

type Flaw = other_unit | broken | other_unit_and_broken
type Launches = List<Launch> where it.size <= 6

fn Launch.declaration(self) -> Declaration {
  unit = if @flaw is some(:other_unit | :other_unit_and_broken) { "cm" } else { "mm" }
  max = if @flaw is some(:broken | :other_unit_and_broken) { 0 } else { 99 }
  var declaration = Declaration {}
  declaration.settings["base"] = Setting { unit, min: 0, max: Value(max), initial: 1 }
  if @has_a {
    declaration.settings["a"] = Setting { min: 0, max: 99, initial: 1 }
  }

  if @has_b {
    declaration.settings["b"] = Setting { min: 0, max: 99, initial: 1 }
  }

  declaration
}

data Kept { declaration: Declaration = Declaration {}, settings: Stored? = none }

fn Kept.dropped_by(self, declaration: Declaration) -> List<Text> {
  @declaration.settings.keys().filter(name => not declaration.settings.has(name))
}

// Returns the exit code and a part of the message, or none if it starts.
fn Kept.refusal_of(self, launch: Launch) -> (Int, Text)? {
  declaration = launch.declaration()
  base = declaration.settings["base"]
  dropped = @dropped_by(declaration)
  if @settings is none and launch.expects_data { return (2, "DATA_THERE") }
  if @declaration.settings.get("base") is some(was) and was.unit != base.unit {
    return (2, "can't be swapped: base")
  }

  if @settings?.running == true and not dropped.is_empty() {
    return (2, "is running: {dropped.join(", ")}\n")
  }

  if base.max == 0 { return (2, "constraints: base.range") }
  if launch.is_port_taken { (1, "8091") } else { none }
}

test "in any series of starts, only one that succeeds alters anything, and it tells what's lost" (
  launches: Launches,
) {
  with_no_server(() => {
    udp_listen_at("squatter", 8091)
    var kept = Kept {}
    for launch in launches {
      declaration = launch.declaration()
      write_file("next.json", json.encode(declaration))
      process = start_command(
        "DATA_THERE={if launch.expects_data { 1 } else { 0 }} --constraints next.json"
          + " --listen 127.0.0.1:{if launch.is_port_taken { 8091 } else { 8090 }}"
      )
      exit_code = process.wait_for_exit(1s)
      if kept.refusal_of(launch) is some((code, message)) {
        expect exit_code == code and process.stderr().contains(message)
        expect not process.stderr().contains("dropping")
        continue
      }

      was = copy kept.settings else Stored { revision: 0, running: false, values: Map() }
      revision = was.revision + if declaration == kept.declaration { 0 } else { 1 }
      names = declaration.settings.keys()
      values = Map.of(names, name => (name, was.values.get(name) else 1))
      expect stored() == Stored { revision, running: was.running, values }
      for name in kept.dropped_by(declaration) {
        expect process.stderr()
          .contains("dropping {name}, whose last value is {was.values[name]}\n")
      }

      change = Stored {
        revision,
        running: launch.running,
        values: Map.of(names, name => (name, revision + 1)),
      }

      expect ask("tool", post(json.encode(change))).starts_with("2.04")
      kept = Kept { declaration, settings: stored() }
      process.signal(:kill)
      _ = process.wait_for_exit(1s)
    }
  })
}

// ## Changes

test "values that can't change one at a time change together" {
  with_server(() => {
    expect ask("tool", post(`{"revision":1,"values":{"belt_speed":700}}`))
      .starts_with(`4.22 {"revision":1,"broken":["infeed_keeps_pace","room_to_stop"]`)
    expect ask("tool", post(`{"revision":1,"values":{"infeed_speed":650}}`)).starts_with("4.22")
    expect ask("tool", get("settings")) == initial_settings

    expect ask("tool", post(speed_up)) == `2.04 {"revision":2}`
    expect stored().values.values() == [700, 650, 1000, 1000, 450, 200]
  })
}

test "a refusal gives the ranges that would have been accepted" {
  with_server(() => {
    expect ask("tool", post(`{"revision":1,"values":{"belt_speed":700}}`))
      == `4.22 {"revision":1,"broken":["infeed_keeps_pace","room_to_stop"],`
        + `"permitted":{"belt_speed":{"min":450,"max":560,"step":10},`
        + `"infeed_speed":null,"stop_distance":null},`
        + `"partial":{"infeed_speed":{"min":560,"max":700,"step":10},`
        + `"stop_distance":{"min":420,"max":1300,"step":5}}}`
    expect ask("tool", post(`{"revision":1,"values":{"belt_speed":570}}`)).starts_with("4.22")
    expect ask("tool", post(`{"revision":1,"values":{"belt_speed":560}}`)) == `2.04 {"revision":2}`
  })
}

test "a change based on any other revision gets the current settings, and changes nothing" {
  with_server(() => {
    expect ask("first", post(speed_up)) == `2.04 {"revision":2}`
    current = ask("second", get("settings"))
    expect ask("second", set_clearance(each(-1, 0, 1, 3, Int.max_value()), 300))
      == current.replace("2.05", "4.09")
    expect ask("second", get("settings")) == current
  })
}

test "a change on another revision gets 4.09, even if it names an unknown setting" {
  with_server(() => {
    expect ask("tool", post(`{"revision":9,"values":{"tilt":1}}`))
      == initial_settings.replace("2.05", "4.09")
  })
}

test "starting is a change, and brings in the restrictions for running" {
  with_server(() => {
    expect ask("tool", set_clearance(1, 100)) == `2.04 {"revision":2}`
    expect ask("tool", post(`{"revision":2,"running":true}`)).contains(`["running_clearance"]`)
    expect ask("tool", post(`{"revision":2,"running":true,"values":{"clearance":150}}`))
      == `2.04 {"revision":3}`
    expect ask("tool", set_clearance(3, 160)) == `2.04 {"revision":4}`

    start([])
    expect stored().running
    expect ask("tool", post(`{"revision":4,"values":{"ramp_down":900}}`))
      .contains(`["braking_is_locked"]`)
    expect ask("tool", post(`{"revision":4,"running":false}`)) == `2.04 {"revision":5}`
    expect ask("tool", post(`{"revision":5,"values":{"ramp_down":900}}`)) == `2.04 {"revision":6}`
  })
}

test "a change that can't be understood changes nothing" {
  with_server(() => {
    for body in [
      "",
      `{"values":{"clearance":300}}`,
      `{"revision":1,"value":{"clearance":300}}`,
      `{"revision":1,"running":null}`,
      `{"revision":1,"values":{"clearance":300.5}}`,
      `{"revision":1,"values":{"clearance":"300"}}`,
      `{"revision":1,"values":{"clearance":4294967596}}`,
      `{"revision":1,"values":{"clearance":300,"clearance":305}}`,
    ] {
      expect ask("tool", post(body)).starts_with("4.00 ")
    }

    expect ask("tool", post(`{"revision":1,"values":{"clearance":300,"tilt":1}}`))
      == `4.00 there's no setting named "tilt"`
    expect ask("tool", with_option(post(speed_up), number_option(:content_format, 60)))
      == "4.15 send JSON"
    expect ask("tool", with_option(post(speed_up), number_option(:accept, 60))).starts_with("4.06")
    expect ask("tool", get("settings")) == initial_settings
  })
}

test "when several tools change the same revision at once, just one succeeds" {
  with_server(() => {
    replies = simulate(only: [], () => {
      tasks.map_index(3, i => ask("tool-{i}", set_clearance(1, 300 + 5 * i)))
    })

    winner = replies.find(`2.04 {"revision":2}`) else panic("nobody succeeded")
    expect replies.count(reply => reply.starts_with(`4.09 {"revision":2,`)) == 2
    expect stored().revision == 2 and stored().values["clearance"] == 300 + 5 * winner
  })
}

test "a change that can't be saved is neither confirmed nor shown" {
  with_server(() => {
    set_disk_fault(:full)
    expect ask("tool", post(speed_up)) == "5.03 the change wasn't saved"
    expect ask("tool", get("settings")) == initial_settings

    set_disk_fault(:ok)
    expect ask("tool", post(speed_up, id: 2)) == `2.04 {"revision":2}`
  })
}

test "a change whose sync fails isn't reported as dropped, since it may be on the disk" {
  with_server(() => {
    set_disk_fault(:error)
    expect ask("tool", post(speed_up)) == "5.00 the change may have been saved"
  })
}

const in_doubt = "5.03 a change may have been saved, so ask again later"

test "after a 5.00, the settings and plans get 5.03 until the disk has recovered" {
  with_server(() => {
    expect ask("tool", set_clearance(1, 300)) == `2.04 {"revision":2}`
    set_disk_fault(:error)
    expect ask("tool", post(`{"revision":2,"running":true}`)).starts_with("5.00")
    wait(each(0s, 9m))
    expect ask("tool", get("settings")) == in_doubt
    expect ask("tool", wish(each(2, 3), `{}`)) == in_doubt
    expect ask("tool", get("constraints")).starts_with("2.05")

    set_disk_fault(:ok)
    wait(1s)
    seen = stored()
    expect (seen.revision, seen.running) is (2, false) | (3, true)
    expect ask("other", wish(seen.revision, `{}`)).starts_with("2.05")

    if each(false, true) { kill() } else { power_loss() }
    start([])
    expect stored() == seen
  })
}

test "a plan from before a 5.00 is still repeated, and its later blocks are still served" {
  request = plan_request(`{"revision":1,"values":{"clearance":300}}`)
  with_server(() => {
    first = exchange("tool", for_block(request, 0, 0))
    expect first.code == 0x45 and first.payload.size == 16
    set_disk_fault(:error)
    expect ask("other", post(`{"revision":1,"running":true}`)).starts_with("5.00")

    expect send("tool", for_block(request, 0, 0)) == first
    var whole = first.payload.utf8_lossy()
    for block in 1..=2 {
      whole.add(ask("tool", for_block(request, block, 0)).trim_prefix("2.05 "))
    }

    expect whole == `{"revision":1,"changes":[{"clearance":300}]}`
    expect ask("tool", request) == in_doubt
    expect ask("tool", Message { ..for_block(request, 0, 0), id: 2 }).starts_with("5.03")
  })
}

test "a change that's saved after a 5.00 ends the doubt at once" {
  with_server(() => {
    set_disk_fault(:error)
    expect ask("tool", post(speed_up)).starts_with("5.00")
    set_disk_fault(:ok)
    expect ask("panel", stop(1)) == `2.04 {"revision":2}`
    expect stored().revision == 2
  })
}

test "however late it comes, the duplicate of a change that's in doubt isn't told it wasn't saved" {
  with_server(() => {
    set_disk_fault(:error)
    expect ask("tool", post(speed_up)) == "5.00 the change may have been saved"
    wait(5m)
    expect ask("tool", post(speed_up)) == "5.00 the change may have been saved"
  })
}

test "whatever fails while several tools act, what's read afterward is what a restart finds" {
  with_server(() => {
    _ = simulate(() => tasks.map_index(3, i => {
      ask("tool-{i}", [post(speed_up), stop(1), get("settings")][i])
    }))

    wait(1s)
    seen = stored()
    power_loss()
    start([])
    expect stored() == seen
  })
}

test "whatever fails, a change is stored whole or not at all, and a confirmed one is kept" {
  with_server(() => {
    reply = simulate(() => ask("tool", post(speed_up)))
    power_loss()
    start([])

    now = stored()
    was_saved = now.revision == 2 and now.values.values() == [700, 650, 1000, 1000, 450, 200]
    was_dropped = ask("reader", get("settings")) == initial_settings
    expect was_saved or was_dropped
    if reply.starts_with("2.04") { expect was_saved }
    if reply.starts_with("5.03") { expect was_dropped }
  })
}

test "a shutdown answers a change that's being saved" {
  with_server(() => {
    set_disk_fault(:slow(1s))
    (reply, _) = tasks.all(
      () => ask("tool", post(speed_up)),
      () => {
        wait(100ms)
        send_sigterm()
      },
    )
    expect reply == `2.04 {"revision":2}`
  })
}

test "a change that takes 12 seconds to save is still answered" {
  with_server(() => {
    set_disk_fault(:slow(12s))
    udp_connect_to("tool", 8090)
    expect write_bytes("tool", coap.encode(post(speed_up)), 1m).bytes().ends_with(`{"revision":2}`)
  })
}

type SyncSeconds = Int where 1 <= it <= 90  // A CoAP client waits for up to 93.

test "however slow the disk, a change is answered, even in a shutdown" (
  seconds: SyncSeconds,
  is_confirmable: Bool,
  shuts_down: Bool,
) {
  change = Message {
    ..post(speed_up),
    kind: if is_confirmable { :confirmable } else { :non_confirmable },
  }

  with_server(() => {
    set_disk_fault(:slow(1s * seconds))
    udp_connect_to("tool", 8090)
    (reply, _) = tasks.all(
      () => write_bytes("tool", coap.encode(change), 5m).bytes(),
      () => {
        wait(100ms)
        if shuts_down { send_sigterm() }
      },
    )

    // A shutdown doesn't wait for a request that's out of time.
    if shuts_down and seconds >= 10 {
      expect reply.ends_with("the change may have been saved")
    } else {
      expect reply.ends_with(`{"revision":2}`)
    }
  })
}

// ## Duplicates

test "a duplicate is confirmed again and isn't applied again, however late it comes" {
  with_server(() => {
    expect ask("first", set_clearance(1, 300)) == `2.04 {"revision":2}`
    expect ask("second", set_clearance(2, 400)) == `2.04 {"revision":3}`
    match each("at once", "later", "after a power loss") {
      "later" => wait(5m)
      "after a power loss" => {
        power_loss()
        start([])
      }
      else => {}
    }

    expect ask("first", set_clearance(1, 300)) == `2.04 {"revision":2}`
    expect stored().revision == 3 and stored().values["clearance"] == 400
  })
}

test "a duplicate is confirmed again while the disk is failing" {
  with_server(() => {
    expect ask("first", set_clearance(1, 300)) == `2.04 {"revision":2}`
    start([])
    set_disk_fault(:error)
    expect ask("second", set_clearance(2, 400)) == "5.00 the change may have been saved"
    expect ask("first", set_clearance(1, 300)) == `2.04 {"revision":2}`
    expect ask("second", set_clearance(1, 300)) == "5.03 the change wasn't saved"
  })
}

test "another sender, another id or another body isn't a duplicate" {
  with_server(() => {
    expect ask("first", set_clearance(1, 300)) == `2.04 {"revision":2}`
    expect ask("second", set_clearance(1, 300)).starts_with("4.09")
    expect ask("first", Message { ..set_clearance(1, 300), id: 2 }).starts_with("4.09")
    expect ask("first", set_clearance(1, 305)).starts_with("4.09")
  })
}

test "a duplicate of a change that failed fails in the same way" {
  with_server(() => {
    early = ask("first", set_clearance(2, 300))
    expect early.starts_with("4.09")
    expect ask("second", set_clearance(1, 400)) == `2.04 {"revision":2}`
    expect ask("first", set_clearance(2, 300)) == early

    set_disk_fault(:full)
    expect ask("first", set_clearance(2, 500)).starts_with("5.03")
    set_disk_fault(:ok)
    expect ask("first", set_clearance(2, 500)).starts_with("5.03")
    expect stored().revision == 2
  })
}

test "a failure is repeated for 247 seconds, and then its duplicate is judged afresh" {
  with_server(() => {
    early = ask("first", set_clearance(2, 300))
    expect ask("second", set_clearance(1, 400)) == `2.04 {"revision":2}`
    wait(246s)
    expect ask("first", set_clearance(2, 300)) == early
    wait(1s)
    expect ask("first", set_clearance(2, 300)) == `2.04 {"revision":3}`
  })
}

test "a duplicate of a non-confirmable change is ignored" {
  with_server(() => {
    change = Message { ..set_clearance(1, 300), kind: :non_confirmable }
    expect ask("tool", change) == `2.04 {"revision":2}`
    expect ask("tool", change) == "no reply"
    expect stored().revision == 2
  })
}

test "a non-confirmable request for a plan gets a non-confirmable reply, and its duplicate none" {
  request = plan_request(`{"revision":1,"values":{"clearance":300}}`)
  with_server(() => {
    reply = exchange("tool", Message { ..request, kind: :non_confirmable })
    expect reply.kind == :non_confirmable and reply.code == 0x45
    expect reply.payload.utf8_lossy() == `{"revision":1,"changes":[{"clearance":300}]}`
    expect ask("tool", Message { ..request, kind: :non_confirmable }) == "no reply"
  })
}

test "while a change is being saved, its duplicate is dropped and reads go on" {
  with_server(() => {
    set_disk_fault(:slow(2s))
    udp_connect_to("tool", 8090)
    change = coap.encode(set_clearance(1, 300))
    for _ in 0..3 { expect write_bytes("tool", change, 100ms).bytes().is_empty() }
    expect stored().revision == 1

    expect send_bytes("tool", []).ends_with(`{"revision":2}`)
    expect send_bytes("tool", []).is_empty()
    expect stored().revision == 2
  })
}

test "whatever fails, a tool that sends its change again is told the truth" {
  with_server(() => {
    first = simulate(() => ask("tool", post(speed_up)))
    second = ask("tool", post(speed_up))
    revision = stored().revision
    if first.starts_with("2.04") { expect second == first }

    // If the disk failed and that reply was lost, the duplicate gets the same reply.
    match second {
      `2.04 {"revision":2}` => expect revision == 2
      "5.03 the change wasn't saved" => expect revision == 1
      else => expect second == "5.00 the change may have been saved" and revision <= 2
    }
  })
}

// ## Blocks

test "a response of over 1,024 bytes comes in blocks, and a shorter one whole" {
  with_server(() => {
    long = exchange("tool", get("constraints"))
    expect long.payload.size == 1024 and option_of(long, 23) == [0x0e]
    expect option_of(long, 28)?.be16(0) == u16(json.encode(conveyor()).size)
    short = exchange("tool", get("settings"))
    expect short.options.map(option => option.number) == [12, 14]
  })
}

test "a body that ends at a block's edge, or a byte from it, comes whole" {
  size = each(1023, 1024, 1025, 2048, 2049)
  name = "x".repeat(size - `there's no setting named ""`.size)
  change = post(`{"revision":1,"values":{"NAME":1}}`.replace("NAME", name))
  with_server(() => {
    first = exchange("tool", change)
    expect (option_of(first, 23) is not none) == (size > 1024)
    expect first.payload.size == min(size, 1024)
    expect fetch("tool", change, 6).utf8_lossy() == "there's no setting named \"{name}\""
  })
}

test "blocks of any size add up to the whole body" {
  with_server(() => {
    expect "2.05 {fetch("tool", get("settings"), each(0..=6)).utf8_lossy()}" == initial_settings
    expect ask("tool", for_block(get("settings"), 1, 6)) == "4.00 there's no such block"
    expect ask("tool", for_block(get("settings"), 0, 7)) == "4.00 that block size is reserved"
  })
}

test "a read in blocks shows one revision, or else its ETag changes" {
  with_server(() => {
    first = option_of(exchange("reader", for_block(get("settings"), 0, 0)), 4)
    expect first is not none
      and option_of(exchange("reader", for_block(get("settings"), 1, 0)), 4) == first
    expect ask("tool", post(speed_up)) == `2.04 {"revision":2}`
    expect option_of(exchange("reader", for_block(get("settings"), 2, 0)), 4) == first

    wait(5m)
    later = option_of(exchange("reader", for_block(get("settings"), 3, 0)), 4)
    expect later is not none and later != first
  })
}

test "a refusal comes in blocks, which other tools' changes don't disturb" {
  with_server(() => {
    too_fast = post(`{"revision":1,"values":{"belt_speed":700}}`)
    whole = exchange("tool", too_fast).payload
    expect fetch("tool", too_fast, 1) == whole

    expect ask("other", post(speed_up)) == `2.04 {"revision":2}`
    expect send("tool", for_block(post(""), 1, 1))?.payload == copy whole[32..64]
  })
}

test "each long response is held apart from other tools', and from the same tool's others" {
  with_server(() => {
    transfers = [
      ("first", post(`{"revision":1,"values":{"belt_speed":700}}`)),
      ("second", post(`{"revision":1,"values":{"clearance":5}}`)),
      ("first", get("settings")),
      ("first", get("constraints")),
    ]
    wholes = transfers.map(((tool, request)) => fetch("{tool}-alone", request, 6))
    for block in 0..3 {
      for at, (tool, request) in transfers {
        expect send(tool, for_block(request, block, 1))?.payload
          == copy wholes[at][32 * block..32 * (block + 1)]
      }
    }
  })
}

test "a later block of one change's refusal isn't cut from another's" {
  with_server(() => {
    too_fast = post(`{"revision":1,"values":{"belt_speed":700}}`)
    whole = fetch("tool", too_fast, 1)
    expect ask("tool", for_block(set_clearance(1, 5), 0, 1)).starts_with("4.22")
    expect ask("tool", Message { ..for_block(too_fast, 1, 1), id: 2 })
      == "4.22 {whole[32..64].utf8_lossy()}"
  })
}

test "a stray copy of an earlier change doesn't disturb the refusal that's being read" {
  with_server(() => {
    earlier = for_block(set_clearance(1, 5), 0, 1)
    first = send("tool", earlier)
    whole = fetch("tool", post(`{"revision":1,"values":{"belt_speed":700}}`), 1)
    expect send("tool", earlier) == first
    expect send("tool", for_block(post(""), 1, 1))?.payload == copy whole[32..64]
  })
}

// Each has a response of its own, of over 16 bytes. The last two differ only in how the path is
// cut.
fn long_requests() -> List<Message> {
  [
    post(`{"revision":1,"values":{"belt_speed":700}}`),
    set_clearance(1, 5),
    set_clearance(0, 300),
    get("settings"),
    get("constraints"),
    get(".well-known/core"),
    Message { ..get(""), options: [Option { number: 11, value: copy ".well-known/core".bytes }] },
  ]
}

type LongRequest = Int where 0 <= it <= 6
type Transfers = List<(Tool, LongRequest)> where it.size <= 6

test "in any order, a later block is cut from the response to its own request" (begun: Transfers) {
  with_server(() => {
    for (tool, at) in begun { _ = send(tool.name, for_block(long_requests()[at], 0, 0)) }

    for at, request in long_requests() {
      _ = send("alone", for_block(request, 0, 0))
      own = exchange("alone", for_block(request, 1, 0))
      for tool in Tool.all {
        if request.code == 1 or begun.has((tool, LongRequest(at))) {
          expect send(tool.name, for_block(request, 1, 0)) == own
        } else {
          expect ask(tool.name, for_block(request, 1, 0)).starts_with("4.08")
        }

        // With no body, it's the tool's latest change that's meant, and a duplicate isn't one.
        changes = Set.of(begun)
          .keys()
          .filter(((sender, sent)) => sender == tool and long_requests()[sent].code == 2)
        if changes.last() is some((_, latest)) and latest == at {
          expect send(tool.name, for_block(post(""), 1, 0)) == own
        }
      }
    }
  })
}

test "a request for a later block never makes a change" {
  with_server(() => {
    expect ask("tool", for_block(post(speed_up), 1, 0)) == "4.08 that response is no longer held"
    expect ask("tool", get("settings")) == initial_settings
  })
}

// ## Plans

// Asks for a plan on the current revision.
fn plan_for(values: Str, adjust: Str = "[]") -> Text {
  ask("tool", wish(stored().revision, values, adjust))
}

test "a plan works out the other settings, and stores nothing" {
  with_server(() => {
    plan = plan_for(`{"belt_speed":1200}`, four)
    expect plan
      == `2.05 {"revision":1,"changes":[{"belt_speed":1200,"infeed_speed":960,`
        + `"ramp_up":1600,"ramp_down":1200,"stop_distance":720}]}`
    expect ask("tool", get("settings")) == initial_settings

    follow(plan)
    expect plan_for(`{"belt_speed":1200}`, four) == `2.05 {"revision":2,"changes":[]}`
  })
}

test "values that are impossible are answered with the nearest that aren't" {
  with_server(() => {
    expect ask("tool", set_clearance(1, 600)) == `2.04 {"revision":2}`
    expect plan_for(`{"belt_speed":2000}`, four)
      == `4.22 {"revision":2,"reason":"impossible","nearest":{"belt_speed":1500}}`
    expect plan_for(`{"belt_speed":2000}`, four.replace("]", `,"clearance"]`))
      == `2.05 {"revision":2,"changes":[{"belt_speed":2000,"infeed_speed":1600,`
        + `"ramp_up":2700,"ramp_down":2000,"stop_distance":1200,"clearance":300}]}`
    expect plan_for(`{"belt_speed":605}`, `["infeed_speed"]`)
      == `4.22 {"revision":2,"reason":"impossible","nearest":{"belt_speed":600}}`
  })
}

test "while it's running, a large move is split up" {
  with_server(() => {
    start_conveyor()
    expect plan_for(`{"belt_speed":750}`, four) == plan_for_750
    follow(plan_for_750)
    now = stored()
    expect now.revision == 5 and now.running
    expect now.values.values() == [750, 600, 1000, 1000, 450, 200]
  })
}

test "a locked setting can call for a stop, and an adjusted one can set the pace" {
  with_server(() => {
    start_conveyor()
    expect plan_for(`{"belt_speed":1200}`, four)
      == `4.22 {"revision":2,"reason":"stop_first","nearest":{"belt_speed":1000}}`
    expect plan_for(`{"infeed_speed":300}`, `["belt_speed"]`)
      == `2.05 {"revision":2,"changes":[{"belt_speed":400,"infeed_speed":320},`
        + `{"belt_speed":370,"infeed_speed":300}]}`
  })
}

// MORE stands for any further constraints.
const shares = `{"settings":{"a":{"min":0,"max":100,"initial":50},`
  + `"b":{"min":0,"max":100,"initial":30},"c":{"min":0,"max":100,"step":2,"initial":20}},`
  + `"constraints":[{"name":"whole","rule":{"sum":{"terms":[{"of":"a"},{"of":"b"},{"of":"c"}],`
  + `"min":100,"max":100}}}MORE]}`

const one_at_a_time = `{"name":"slowly","rule":{"change":{"of":"a","max":1}}}`

test "the setting that's first in adjust moves least" {
  with_declaration(shares.replace("MORE", ""), () => {
    expect plan_for(`{"a":90}`, `["b","c"]`)
      == `2.05 {"revision":1,"changes":[{"a":90,"b":10,"c":0}]}`
    expect plan_for(`{"a":90}`, `["c","b"]`)
      == `2.05 {"revision":1,"changes":[{"a":90,"b":0,"c":10}]}`
    expect plan_for(`{"a":51}`, `["b","c"]`) == `2.05 {"revision":1,"changes":[{"a":51,"b":29}]}`
  })
}

test "a route can get stuck short of its end" {
  with_declaration(shares.replace("MORE", ",{one_at_a_time}"), () => {
    expect plan_for(`{"a":52}`, `["b"]`)
      == `2.05 {"revision":1,"changes":[{"a":51,"b":29},{"a":52,"b":28}]}`
    expect plan_for(`{"a":52}`, `["c"]`) == `4.22 {"revision":1,"reason":"no_route"}`
  })
}

test "a route may take 100 changes, and no more" {
  declaration = `{"settings":{"a":{"min":0,"max":200,"initial":0}},"constraints":[RULE]}`
  with_declaration(declaration.replace("RULE", one_at_a_time), () => {
    changes = List.filled_by(100, at => `{"a":` + "{at + 1}}").join(",")
    expect fetch("tool", wish(1, `{"a":100}`), 6).utf8_lossy()
      == `{"revision":1,"changes":[` + changes + "]}"
    expect plan_for(`{"a":101}`) == `4.22 {"revision":1,"reason":"no_route"}`
  })
}

test "a plan on any other revision gets the current settings" {
  with_server(() => {
    expect ask("tool", wish(each(0, 2, 9), each(`{"belt_speed":600}`, `{"nope":1}`), four))
      == initial_settings.replace("2.05", "4.09")
  })
}

test "a request for a plan that can't be understood gets 4.00" {
  with_server(() => {
    for body in [
      "",
      `{"revision":1}`,
      `{"values":{}}`,
      `{"revision":1,"values":{},"running":true}`,
      `{"revision":1,"values":{},"running":null}`,
      `{"revision":1,"values":{},"adjust":null}`,
      `{"revision":1,"values":{"clearance":4294967596}}`,
      `{"revision":1,"values":{"clearance":300,"clearance":300}}`,
    ] {
      expect ask("tool", plan_request(body)).starts_with("4.00 ")
    }

    faster = `{"belt_speed":600}`
    expect plan_for(`{"nope":1}`) == `4.00 there's no setting named "nope"`
    expect plan_for(faster, `["nope"]`) == `4.00 there's no setting named "nope"`
    expect plan_for(faster, `["ramp_up","ramp_up"]`) == `4.00 "ramp_up" is adjusted twice`
    expect plan_for(faster, `["belt_speed"]`) == `4.00 "belt_speed" is both wanted and adjusted`
    expect ask("tool", with_option(wish(1, faster), number_option(:content_format, 60)))
      == "4.15 send JSON"
    expect ask("tool", with_option(wish(1, faster), number_option(:accept, 60))).starts_with("4.06")
    expect ask("tool", get("settings")) == initial_settings
  })
}

test "a name that's repeated, or both wanted and adjusted, gets 4.00 on any revision" {
  with_server(() => {
    expect ask("tool", wish(9, `{}`, `["ramp_up","ramp_up"]`)) == `4.00 "ramp_up" is adjusted twice`
    expect ask("tool", wish(9, `{"ramp_up":1000}`, `["ramp_up"]`))
      == `4.00 "ramp_up" is both wanted and adjusted`
  })
}

test "adjust may be left out, or have up to 8 names" {
  names = List.filled_by(9, at => "s{at}")
  settings = Map.of(names, name => (name, Setting { min: 0, max: 1, initial: 0 }))
  with_declaration(json.encode(Declaration { settings }), () => {
    planned = `2.05 {"revision":1,"changes":[{"s8":1}]}`
    expect ask("tool", plan_request(`{"revision":1,"values":{"s8":1}}`)) == planned
    expect plan_for(`{"s8":1}`, json.encode(names[..8])) == planned
    expect plan_for("\{}", json.encode(names)) == "4.00 adjust may name at most 8 settings"
  })
}

test "only /plan takes FETCH, and it takes nothing else" {
  with_server(() => {
    request = wish(1, `{"clearance":300}`)
    for code in [1, 2, 3, 4, 6, 7] {
      expect ask("tool", Message { ..request, code: u8(code) }) == "4.05 use FETCH"
    }

    for path in ["settings", "constraints", ".well-known/core", "nothing", "plan/more"] {
      elsewhere = Message { ..request, options: get(path).options }
      expect ask("tool", elsewhere) == "4.05 use GET or POST"
      expect ask("tool", for_block(elsewhere, 1, 0)) == "4.05 use GET or POST"
    }

    expect ask("tool", get("settings")) == initial_settings
  })
}

test "a plan's blocks add up to one plan, even if the settings change meanwhile" {
  request = wish(2, `{"belt_speed":750}`, four)
  later = each(request, plan_request(""))
  with_server(() => {
    start_conveyor()
    first = ask("tool", for_block(request, 0, 0))
    expect ask("other", set_clearance(2, 300)) == `2.04 {"revision":3}`

    var whole = copy first
    for block in 1..(plan_for_750.size - "2.05 ".size).ceil_div(16) {
      expect ask("tool", for_block(request, 0, 0)) == first  // A stray copy does no harm.
      whole.add(ask("tool", for_block(later, block, 0)).trim_prefix("2.05 "))
    }

    expect whole == plan_for_750
    change = `{"revision":2,"values":{"belt_speed":600,"infeed_speed":600,"stop_distance":450}}`
    expect ask("tool", post(change)).starts_with("4.09")
  })
}

test "a plan is held for its own tool and request, and for 247 seconds" {
  request = wish(1, `{"belt_speed":1200}`, four)
  with_server(() => {
    whole = exchange("tool", request).payload
    _ = send("tool", for_block(request, 0, 0))
    _ = send("tool", for_block(set_clearance(1, 5), 0, 0))
    expect send("tool", for_block(plan_request(""), 1, 0))?.payload == copy whole[16..32]

    _ = send("tool", for_block(wish(1, `{"clearance":300}`), 0, 0))
    wait(246s)
    expect send("tool", for_block(request, 2, 0))?.payload == copy whole[32..48]
    expect ask("other", for_block(request, 2, 0)) == "4.08 that response is no longer held"
    wait(1s)
    expect ask("tool", for_block(request, 3, 0)) == "4.08 that response is no longer held"
  })
}

test "plans that are asked for along with a stop are each for one revision, or get 4.09" {
  with_server(() => {
    start_conveyor()
    replies = simulate(only: [], () => {
      tasks.map_index(4, i => {
        request = if i == 1 {
          post(`{"revision":2,"running":false}`)
        } else {
          wish(2, `{"belt_speed":750}`, four)
        }

        ask("tool-{i}", request)
      })
    })

    stale = ask("reader", get("settings")).replace("2.05", "4.09")
    expect replies[1] == `2.04 {"revision":3}` and stored().revision == 3
    expect replies.count(reply => reply == plan_for_750 or reply == stale) == 3
  })
}

// ## Stops

test "a stop is accepted though a value has changed, and leaves it as it is" {
  with_server(() => {
    start_conveyor()
    expect ask("tool", set_clearance(2, 300)) == `2.04 {"revision":3}`
    expect ask("panel", stop(2)) == `2.04 {"revision":4}`
    now = stored()
    expect now.revision == 4 and not now.running
    expect now.values.values() == [500, 450, 1000, 1000, 400, 300]
  })
}

test "a stop gets in partway through a plan, whose next change is then stale" {
  with_server(() => {
    start_conveyor()
    follow(plan_for_750.replace(`,{"belt_speed":750}`, ""))
    expect ask("panel", post(`{"revision":2,"running":false,"values":{}}`)) == `2.04 {"revision":5}`
    expect stored().values["belt_speed"] == 700
    expect ask("tool", post(`{"revision":4,"values":{"belt_speed":750}}`)).starts_with("4.09")
  })
}

test "what isn't a stop still needs the current revision" {
  with_server(() => {
    start_conveyor()
    expect ask("tool", set_clearance(2, 300)) == `2.04 {"revision":3}`
    for request in [
      post(`{"revision":2,"running":false,"values":{"clearance":300}}`),
      post(`{"revision":2,"running":true}`),
      post(`{"revision":2}`),
      wish(2, `{}`),
    ] {
      expect ask("panel", request).starts_with("4.09")
    }

    expect stored().revision == 3 and stored().running
  })
}

test "a change that stops the conveyor keeps to the locks, but not to the limits for running" {
  with_server(() => {
    start_conveyor()
    expect ask("tool", post(`{"revision":2,"running":false,"values":{"ramp_down":900}}`))
      == `4.22 {"revision":2,"broken":["braking_is_locked"],`
        + `"permitted":{"ramp_down":{"min":1000,"max":1000,"step":50}},"partial":{}}`
    expect stored().running
    expect ask("tool", post(`{"revision":2,"running":false,"values":{"clearance":100}}`))
      == `2.04 {"revision":3}`
  })
}

test "a stop needs a revision that there has been" {
  with_server(() => {
    start_conveyor()
    for revision in [Int.min_value(), -1, 0, 3, Int.max_value()] {
      expect ask("panel", stop(revision)).starts_with("4.09")
    }

    expect ask("panel", post(`{"running":false}`)).starts_with("4.00")
    expect stored().revision == 2 and stored().running
  })
}

test "a stop is accepted after another, and makes a revision of its own" {
  with_server(() => {
    start_conveyor()
    expect ask("first", stop(2)) == `2.04 {"revision":3}`
    expect ask("second", stop(2)) == `2.04 {"revision":4}`
    expect ask("first", Message { ..stop(2), id: 2 }) == `2.04 {"revision":5}`
  })
}

test "a stop is accepted after 200 changes" {
  with_server(() => {
    start_conveyor()
    for revision in 2..202 {
      clearance = if revision % 2 == 0 { 300 } else { 200 }
      expect ask("tool", set_clearance(revision, clearance)).starts_with("2.04")
    }

    expect ask("panel", stop(2)) == `2.04 {"revision":203}`
    expect stored().values["clearance"] == 200
  })
}

test "a stop is accepted after a new declaration, and survives a kill" {
  with_server(() => {
    start_conveyor()
    expect ask("tool", set_clearance(2, 300)) == `2.04 {"revision":3}`
    restart_with_json(conveyor_json.replace(`"max": 1500`, `"max": 1400`))
    expect ask("panel", stop(2)) == `2.04 {"revision":5}`

    kill()
    start([])
    now = stored()
    expect now.revision == 5 and not now.running and now.values["clearance"] == 300
  })
}

test "a stop doesn't undo a newer start, but is accepted once there's none to undo" {
  with_server(() => {
    start_conveyor()
    expect ask("panel", stop(1)).starts_with(`4.09 {"revision":2,"running":true`)
    expect ask("tool", stop(2)) == `2.04 {"revision":3}`
    expect ask("tool", post(`{"revision":3,"running":true}`)) == `2.04 {"revision":4}`
    if each(false, true) { start([]) }
    expect ask("panel", stop(each(2, 3))).starts_with(`4.09 {"revision":4,"running":true`)

    expect ask("panel", stop(4)) == `2.04 {"revision":5}`
    expect ask("other", stop(2)) == `2.04 {"revision":6}`
  })
}

test "a tool that repeats `running` along with its values doesn't hold up a stop" {
  with_server(() => {
    start_conveyor()
    expect ask("tool", post(`{"revision":2,"running":true,"values":{"clearance":300}}`))
      == `2.04 {"revision":3}`
    expect ask("panel", stop(2)) == `2.04 {"revision":4}`
  })
}

test "a late stop's duplicate gets the revision that it made, and isn't applied again" {
  running = each(false, true)
  with_server(() => {
    start_conveyor()
    expect ask("tool", set_clearance(2, 300)) == `2.04 {"revision":3}`
    expect ask("panel", stop(2)) == `2.04 {"revision":4}`
    expect ask("tool", set_running(4, running)) == `2.04 {"revision":5}`

    power_loss()
    start([])
    if each(false, true) {
      set_disk_fault(:error)
      expect ask("other", stop(5)) == "5.00 the change may have been saved"
    }

    expect ask("panel", stop(2)) == `2.04 {"revision":4}`
    expect ask("tool", set_clearance(2, 300)) == `2.04 {"revision":3}`

    set_disk_fault(:ok)
    wait(1s)
    expect stored().revision == 5 and stored().running == running
  })
}

test "stops that race with changes are each accepted once, and undo none of them" {
  with_server(() => {
    start_conveyor()
    replies = simulate(only: [], () => {
      tasks.map_index(3, i => ask("tool-{i}", if i == 0 { set_clearance(2, 300) } else { stop(2) }))
    })

    was_changed = replies[0] == `2.04 {"revision":3}`
    last = if was_changed { 5 } else { 4 }
    expect replies[1..].sorted() == [last - 1, last].map(made => confirmed(made))

    now = stored()
    expect now.revision == last and not now.running
    expect now.values["clearance"] == if was_changed { 300 } else { 200 }
  })
}

test "whatever fails, a late stop that's sent again after a restart makes just one revision" {
  with_server(() => {
    start_conveyor()
    expect ask("tool", set_clearance(2, 300)) == `2.04 {"revision":3}`
    _ = simulate(() => ask("panel", stop(2)))
    power_loss()
    start([])

    expect ask("panel", stop(2)) == `2.04 {"revision":4}`
    now = stored()
    expect now.revision == 4 and not now.running and now.values["clearance"] == 300
  })
}

type Tries = List<(Bool, Bool)> where it.size <= 6

test "starts and stops are refused only while memory is short" (tries: Tries) {
  with_server(() => {
    for at, (running, is_short) in tries {
      runtime.simulate_memory_shortage(is_short)
      revision = stored().revision
      reply = ask("tool", Message { ..set_running(revision, running), id: u16(at) })
      saved = confirmed(revision + 1)
      expect reply == if is_short { "5.03 the change wasn't saved" } else { saved }
    }
  })
}

// ## Against a plain model
//
// The proofs leave out what's remembered of recent requests, and what survives a restart.

type Tool = first | second
type Offset = Int where -1 <= it <= 1
type StopOffset = Int where -4 <= it <= 1
type Pick = Int where 0 <= it <= 2

// A change is based on the current revision plus its offset. The last value is off its step.
type Action =
  | change(Tool, Offset, value: Pick)
  | run(Tool)
  | stop(Tool, StopOffset)
  | duplicate(age: Pick)
  | forget
  | crash
  | redeclare

type Actions = List<Action> where it.size <= 12

const clearances = [300, 400, 401]

type Wanted = clearance(Int) | run | stop
data Sent { tool: Tool, revision: Int, wanted: Wanted }

fn Sent.message(self) -> Message {
  match @wanted {
    :clearance(clearance) => set_clearance(@revision, clearance)
    :run => set_running(@revision, true)
    :stop => stop(@revision)
  }
}

data Model {
  revision: Int = 1,
  clearance: Int = 200,
  running: Bool = false,
  starts: List<Int> = [],
  applied: Map<Sent, Int> = Map(),
  remembered: Map<Sent, Text> = Map(),
}

// Returns how the reply begins.
fn Model.answer(edit self, sent: Sent) -> Text {
  if @applied.get(sent) is some(made) { return confirmed(made) }
  if @remembered.get(sent) is some(reply) { return reply }

  undoes_start = @running and @starts.any(made => made > sent.revision)
  is_good_stop = sent.wanted is :stop and 1 <= sent.revision <= @revision and not undoes_start
  if sent.revision != @revision and not is_good_stop {
    @remembered[sent] = "4.09 {opening(@revision)},"
  } else if sent.wanted is :clearance(clearance) and clearance % 5 != 0 {
    @remembered[sent] = "4.22 {opening(@revision)}," + `"broken":["clearance.step"]`
  } else {
    @revision += 1
    @applied[sent] = @revision
    match sent.wanted {
      :clearance(clearance) => @clearance = clearance
      :run => {
        if not @running { @starts.push(@revision) }
        @running = true
      }
      :stop => @running = false
    }
  }

  @answer(sent)
}

test "through duplicates, crashes and new declarations, the server agrees with a plain model" (
  actions: Actions,
) {
  with_server(() => {
    var model = Model {}, history = List<Sent>()
    for action in actions {
      sending: Sent? = match action {
        :change(tool, offset, value) => {
          Sent { tool, revision: model.revision + offset, wanted: :clearance(clearances[value]) }
        }
        :run(tool) => Sent { tool, revision: model.revision, wanted: :run }
        :stop(tool, offset) => Sent { tool, revision: model.revision + offset, wanted: :stop }
        :duplicate(age) => history.get(history.size - 1 - age)
        :forget => {
          wait(5m)
          none
        }
        :crash => {
          power_loss()
          start([])
          none
        }
        :redeclare => {
          restart_with_json(conveyor_json.replace("6000", "{6000 + model.revision}"))
          model.revision += 1
          none
        }
      }

      if action is :forget | :crash | :redeclare { model.remembered.clear() }
      if sending is some(sent) {
        history.push(sent)
        reply = ask(sent.tool.name, sent.message())
        expect reply.starts_with(model.answer(sent))
      }

      now = stored()
      expect now.revision == model.revision and now.values["clearance"] == model.clearance
      expect now.running == model.running
    }
  })
}
