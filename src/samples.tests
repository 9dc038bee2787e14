// The sample conveyor and made-up requests, for the other tests.
import json
import sha256
import ./constraints { Setup }
import ./declaration { Declaration, Value }
import ./state { Fingerprint }

pub const conveyor_json: [u8] = embed "../conveyor.json"

pub fn conveyor() -> Declaration {
  json.decode_strict<Declaration>(conveyor_json) catch _ { panic("the sample can be read") }
}

// Returns the conveyor's declaration, apart from these units.
pub fn conveyor_in(units: [(Text, Text?)]) -> Declaration {
  var declaration = conveyor()
  for (name, unit) in units { declaration.settings[name].unit = unit }
  declaration
}

// Returns the conveyor's initial values, apart from these.
pub fn conveyor_with(values: [(Str, Int)], running: Bool = false) -> Setup {
  var setup = Setup { running }
  for name, setting in conveyor().settings { setup.values[name] = setting.initial }
  for (name, value) in values { setup.values[name] = Value(value) }
  setup
}

// Each number gives another request.
pub fn request_number(number: Int) -> Fingerprint { sha256.sha256("{number}") }
