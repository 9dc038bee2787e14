// The JSON that the resources take and give.
import json { Json }
import ../declaration { Value }
import ../ranges { Range }
import ../requests { Format, Problem, Request, Response, Status }
import ../state { State }

pub data Settings is Json { revision: Int, running: Bool, values: Map<Text, Value> }
pub data Accepted is Json { revision: Int }

// `permitted` has every offending setting, with null if no value of it would be accepted.
pub data Refused is Json {
  revision: Int,
  broken: List<Text>,
  permitted: Map<Text, Range?> = Map(),
  partial: Map<Text, Range> = Map(),
}

pub data Planned is Json { revision: Int, changes: List<Map<Text, Value>> }

pub type Reason = stop_first | impossible | no_route | too_hard
pub data Unplanned is Json { revision: Int, reason: Reason, nearest: Map<Text, Value>? = none }

pub fn check_accept(request: Request, format: Format) fails Problem {
  if request.accept is some(number) and number != format.number {
    fail Problem { status: :not_acceptable, reason: "the content format is {format.number}" }
  }
}

pub fn read_json<T: Json + Owned>(request: Request) -> T fails Problem {
  if request.content_format is some(number) and number != Format.json.number {
    fail Problem { status: :unsupported_format, reason: "send JSON" }
  }

  json.decode_strict<T>(request.payload) catch e {
    fail Problem { status: :bad_request, reason: e.public_message() }
  }
}

pub fn json_response<T: Json>(status: Status, body: T) -> Response {
  claim never panics
  claim result.status == status and result.format == :json
  claim if json.is_lossless<T>() { json.spells(result.body, body) }

  Response { status, format: :json, body: json.encode(body).into_bytes() }
}

pub fn settings_in(state: State) -> Settings {
  Settings { revision: state.revision, running: state.setup.running, values: state.setup.values }
}

pub fn no_such_setting(name: Str) -> Problem {
  Problem { status: :bad_request, reason: "there's no setting named {json.quote(name)}" }
}
