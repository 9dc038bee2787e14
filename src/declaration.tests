import ./samples { conveyor_json }

// Returns what's wrong with the sample, once one piece of it has been replaced.
fn mistake_after(from: Str, to: Str) -> Text {
  expect conveyor_json.contains(from)
  declaration = json.decode_strict<Declaration>(conveyor_json.replace(from, to)) catch e {
    return "unreadable at {e.path}"
  }

  declaration.validate() catch mistake { return "{mistake.name} {mistake.reason}" }
  "none"
}

expect mistake_after("mm/s", "millimeters a second") == "none"
expect mistake_after(`"cycle_time"`, `"ramp_up"`) == "ramp_up is declared twice"
expect mistake_after("cycle_time", "ramp_up.step").starts_with("ramp_up.step must be 1 to 64")
expect mistake_after(`"min": 50,`, `"min": 3005,`) == "stop_distance has a min that's over its max"
expect mistake_after("0.8", "1.0001") == "infeed_keeps_pace has a min that's over its max"
expect mistake_after(`, "max": 6000`, "") == "cycle_time needs a min or a max"
expect mistake_after(`[{"of": "clearance"}]`, "[]") == "running_clearance must have 1 to 32 terms"

expect mistake_after(`{"of": "ramp_up"}`, `{"of": "ramp_up", "times": 0}`)
  == "cycle_time has a term that's multiplied by 0"

expect mistake_after(`"to": "ramp_up"`, `"to": "belt_speed"`)
  == "acceleration compares a setting with itself"

expect mistake_after(`"min": 200`, `"min": -50`)
  == "acceleration is a ratio to a setting that may be negative"

expect Declaration {}.validate() fails Mistake { name: "settings", .. }

test "every kind of rule has to name declared settings" {
  place =
    each(`{"of": "ramp_up"}`, `"of": "infeed_speed"`, `"to": "ramp_up"`, `"ramp_down", "max": 0`)
  expect mistake_after(place, place.replace("_", "-")).ends_with("isn't declared")
}

// Skipping or rounding any of these would quietly enforce something other than what was written.
expect mistake_after("while_running", "when_running").starts_with("unreadable")
expect mistake_after(`"clearance": {`, `"ramp_up": {`).starts_with("unreadable")
expect mistake_after("0.75", "0.75001").starts_with("unreadable")
expect mistake_after(`"step": 10`, `"step": 0`) == "unreadable at settings.belt_speed.step"
