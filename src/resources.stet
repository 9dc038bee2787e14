// The server's resources, and the JSON that they take and give.
import json { Json }
import server/rules
import ./changes { Change, Refusal }
import ./declaration { Value }
import ./ranges { Range }
import ./requests { Format, Problem, Request, Response, Status }
import ./state { database, Fingerprint, State }

data Settings is Json { revision: Int, running: Bool, values: Map<Text, Value> }
data Accepted is Json { revision: Int }

// `permitted` has every offending setting, with null if no value of it would be accepted.
data Refused is Json {
  revision: Int,
  broken: List<Text>,
  permitted: Map<Text, Range?> = Map(),
  partial: Map<Text, Range> = Map(),
}

const links = `</settings>;ct=50,</constraints>;ct=50`

pub fn respond(request: Request, fingerprint: Fingerprint) -> Response fails Problem {
  match request.path {
    ["settings"] if request.method is :post => post_change(request, fingerprint)
    ["settings"] => content(request, :json, json.encode(settings_in(database.state())))
    ["constraints"] => content(request, :json, json.encode(database.state().declaration.value))
    [".well-known", "core"] => content(request, :link_format, links)
    else => fail Problem { status: :not_found, reason: "there's no such resource" }
  }
}

// The response is sent only once the change is on disk.
fn post_change(request: Request, fingerprint: Fingerprint) -> Response fails Problem {
  check_accept(request, :json)
  change = read_change(request)
  database.change(
    rules.no_caller(),
    (state, _) => submit(edit state, change, fingerprint),
  ) catch e {
    Log.line("can't save a change: {e}")
    if e.had_no_effect() {
      fail Problem { status: :unavailable, reason: "the change wasn't saved" }
    }

    fail Problem { status: :internal_error, reason: "the change may have been saved" }
  }
}

fn read_change(request: Request) -> Change fails Problem {
  if request.content_format is some(number) and number != Format.json.number {
    fail Problem { status: :unsupported_format, reason: "send JSON" }
  }

  json.decode_strict<Change>(request.payload) catch e {
    fail Problem { status: :bad_request, reason: e.public_message() }
  }
}

fn submit(edit state: State, change: Change, fingerprint: Fingerprint) -> Response {
  if state.has_applied(change, fingerprint) {
    return json_response(:changed, Accepted { revision: change.revision + 1 })
  }

  match state.submit(change, fingerprint) {
    :accepted(_) => json_response(:changed, Accepted { revision: state.revision })
    :stale => json_response(:conflict, settings_in(state))
    :undeclared(name) => {
      Problem {
        status: :bad_request,
        reason: "there's no setting named {json.quote(name)}",
      }.response()
    }
    :refused(refusal) => json_response(:unprocessable, refused(state.revision, refusal))
  }
}

fn refused(revision: Int, refusal: Refusal) -> Refused {
  var body = Refused { revision, broken: refusal.broken }
  for advice in refusal.advice {
    body.permitted[advice.setting] = if advice.remedy is :permitted(range) { range } else { none }
    if advice.remedy is :partial(range) { body.partial[advice.setting] = range }
  }

  body
}

fn json_response<T: Json>(status: Status, body: T) -> Response {
  Response { status, format: :json, body: json.encode(body).into_bytes() }
}

fn settings_in(state: State) -> Settings {
  Settings { revision: state.revision, running: state.setup.running, values: state.setup.values }
}

fn content(request: Request, format: Format, body: Str) -> Response fails Problem {
  if request.method is not :get {
    fail Problem { status: :method_not_allowed, reason: "use GET" }
  }

  check_accept(request, format)
  Response { status: :content, format, body: body.bytes }
}

fn check_accept(request: Request, format: Format) fails Problem {
  if request.accept is some(number) and number != format.number {
    fail Problem { status: :not_acceptable, reason: "the content format is {format.number}" }
  }
}
