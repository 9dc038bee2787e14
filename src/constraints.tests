import ./samples { conveyor, conveyor_with }

// Returns what's broken by setting these values on the sample conveyor.
fn breaks(values: [(Str, Int)], was_running: Bool = false, running: Bool = false) -> Text {
  broken(conveyor(), conveyor_with([], was_running), conveyor_with(values, running)).join(" ")
}

expect breaks([]) == ""

test "a setting keeps to its range and its step" {
  expect breaks([("clearance", each(100, 1000))]) == ""
  expect breaks([("clearance", each(95, 1005, -5))]) == "clearance.range"
  expect breaks([("clearance", 101)]) == "clearance.step"
  expect breaks([("clearance", -1)]) == "clearance.range clearance.step"
}

test "a sum or a ratio may reach its bound, and not pass it" {
  expect breaks([("ramp_up", 5000)]) == ""
  expect breaks([("ramp_up", 5000), ("ramp_down", 1050)]) == "cycle_time"
  expect breaks([("infeed_speed", each(400, 500))]) == ""
  expect breaks([("infeed_speed", each(390, 510))]) == "infeed_keeps_pace"
}

test "a restriction on values applies if the change leaves the conveyor running" {
  was_running = each(false, true)
  expect breaks([("clearance", 145)], was_running, running: true) == "running_clearance"
  expect breaks([("clearance", 150)], was_running, running: true) == ""
  expect breaks([("clearance", 145)], was_running, running: false) == ""
}

test "a restriction on changes applies if the conveyor was running" {
  running = each(false, true)
  expect breaks([("ramp_down", each(950, 1050))], true, running) == "braking_is_locked"
  expect breaks([("ramp_down", 1050)], false, running) == ""
  expect breaks([("belt_speed", 600), ("infeed_speed", 500)], true, running) == ""
  expect breaks([("belt_speed", 610), ("infeed_speed", 500)], true, running)
    == "gentle_speed_change"
}

test "everything that's broken is named once, with the settings' own limits first" {
  values: List<(Str, Int)> = [("clearance", 1101), ("ramp_down", 5050), ("belt_speed", 505)]
  expect breaks(values, was_running: true)
    == "belt_speed.step ramp_down.range clearance.range clearance.step "
      + "cycle_time zone_length braking_is_locked"
}

test "a ratio to zero allows only zero" {
  ratio = Ratio { of: "a", to: "b", min: 0.5, max: 2 }
  a = each(-1, 0, 1)
  values = Map<Text, Value>.of_pairs([("a", Value(a)), ("b", 0)])
  expect ratio_holds(ratio, Setup { values }) == (a == 0)
}
