import ./samples { conveyor_json }

// Returns what's wrong with the sample, once one piece of it has been replaced.
fn mistake_after(from: Str, to: Str) -> Text {
  expect conveyor_json.contains(from)
  declaration = json.decode_strict<Declaration>(conveyor_json.replace(from, to)) catch e {
    return "unreadable at {e.path}"
  }

  declaration.validate() catch mistake { return "{mistake.name} {mistake.reason}" }
  "none"
}

expect mistake_after("mm/s", "millimeters a second") == "none"
expect mistake_after(`"cycle_time"`, `"ramp_up"`) == "ramp_up is declared twice"
expect mistake_after("cycle_time", "ramp_up.step").starts_with("ramp_up.step must be 1 to 64")
expect mistake_after(`"min": 50,`, `"min": 3005,`) == "stop_distance has a min that's over its max"
expect mistake_after("0.8", "1.0001") == "infeed_keeps_pace has a min that's over its max"
expect mistake_after(`, "max": 6000`, "") == "cycle_time needs a min or a max"
expect mistake_after(`[{"of": "clearance"}]`, "[]") == "running_clearance must have 1 to 32 terms"

expect mistake_after(`{"of": "ramp_up"}`, `{"of": "ramp_up", "times": 0}`)
  == "cycle_time has a term that's multiplied by 0"

expect mistake_after(`"to": "ramp_up"`, `"to": "belt_speed"`)
  == "acceleration compares a setting with itself"

expect mistake_after(`"min": 200`, `"min": -50`)
  == "acceleration is a ratio to a setting that may be negative"

expect Declaration {}.validate() fails Mistake { name: "settings", .. }

test "every kind of rule has to name declared settings" {
  place =
    each(`{"of": "ramp_up"}`, `"of": "infeed_speed"`, `"to": "ramp_up"`, `"ramp_down", "max": 0`)
  expect mistake_after(place, place.replace("_", "-")).ends_with("isn't declared")
}

// Skipping or rounding any of these would quietly enforce something other than what was written.
expect mistake_after("while_running", "when_running").starts_with("unreadable")
expect mistake_after(`"clearance": {`, `"ramp_up": {`).starts_with("unreadable")
expect mistake_after("0.75", "0.75001").starts_with("unreadable")
expect mistake_after(`"step": 10`, `"step": 0`) == "unreadable at settings.belt_speed.step"

// ## Each limit, at its edge and one past it

// Returns what's wrong with a declaration of this size, whose constraints are all one sum.
fn mistake_at_size(
  settings: Int = 1,
  constraints: Int = 1,
  terms: Int = 1,
  name: Str = "c",
) -> Text {
  var declaration = Declaration {}
  for i in 0..settings {
    declaration.settings["s{i}"] = Setting { min: 0, max: 0, initial: 0 }
  }

  sum = Sum { terms: List.filled(terms, Term { of: "s0" }), min: 0, max: 0 }
  for i in 0..constraints {
    declaration.constraints.push(Constraint { name: "{name}{i}", rule: :sum(sum) })
  }

  declaration.validate() catch mistake { return mistake.reason }
  "none"
}

expect mistake_at_size(settings: 256, constraints: 512, terms: 32) == "none"
expect mistake_at_size(constraints: 0) == "none"
expect mistake_at_size(settings: 257) == "must have 1 to 256 items"
expect mistake_at_size(constraints: 513) == "must have at most 512 items"
expect mistake_at_size(terms: 33) == "must have 1 to 32 terms"

// The constraint's number adds one character.
expect mistake_at_size(name: "x".repeat(63)) == "none"
expect mistake_at_size(name: "x".repeat(64)).starts_with("must be 1 to 64")
expect mistake_after("cycle_time", "").starts_with(" must be 1 to 64")

test "each number can reach its limit, and can't pass it" {
  (from, to, edge, past) = each(
    (`"max": 3000`, `"max": N`, "2147483647", "2147483648"),
    (`"min": 50,`, `"min": N,`, "-2147483648", "-2147483649"),
    (`"step": 10`, `"step": N`, "2147483647", "2147483648"),
    (`{"of": "ramp_up"}`, `{"of": "ramp_up", "times": N}`, "1000000", "1000001"),
    (`{"of": "ramp_up"}`, `{"of": "ramp_up", "times": N}`, "-1000000", "-1000001"),
    (`"max": 6000`, `"max": N`, "1000000000000000000", "1000000000000000001"),
    (`"max": 6000`, `"max": N`, "-1000000000000000000", "-1000000000000000001"),
    ("0.75", "N", "100000", "100000.0001"),
    ("0.75", "N", "-100000", "-100000.0001"),
    (`"max": 100}`, `"max": N}`, "4294967295", "4294967296"),
    (`"max": 100}`, `"max": N}`, "0", "-1"),
  )
  expect mistake_after(from, to.replace("N", edge)) == "none"
  expect mistake_after(from, to.replace("N", past)).starts_with("unreadable")
}
