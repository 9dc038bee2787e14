// The server's resources, and the JSON that they take and give.
import json { Json }
import server/rules
import server/saved_state
import ./changes { Change, Refusal, Remedy, Verdict }
import ./constraints { Setup }
import ./declaration { Declaration, Value }
import ./doubts { Attempt, Doubts }
import ./meaning { is_in_time, is_outcome }
import ./plans { Plan, Wish }
import ./ranges { Range }
import ./requests { Format, Problem, Request, Response, Status }
import ./search { TooHard }
import ./state { database, Fingerprint, State }
import ./turns

data Settings is Json { revision: Int, running: Bool, values: Map<Text, Value> }
data Accepted is Json { revision: Int }

// `permitted` has every offending setting, with null if no value of it would be accepted.
data Refused is Json {
  revision: Int,
  broken: List<Text>,
  permitted: Map<Text, Range?> = Map(),
  partial: Map<Text, Range> = Map(),
}

data Planned is Json { revision: Int, changes: List<Map<Text, Value>> }

type Reason = stop_first | impossible | no_route | too_hard
data Unplanned is Json { revision: Int, reason: Reason, nearest: Map<Text, Value>? = none }

const links = `</settings>;ct=50,</constraints>;ct=50,</plan>;ct=50`

pub fn respond(request: Request, fingerprint: Fingerprint) -> Response fails Problem {
  // Only a POST can change anything, and nothing else is answered with 2.04.
  claim if request.method is not :post { saved_state.Database.change never called }
  claim if succeeds and result.status is :changed {
    any post_change(asked, receipt) returned response {
      asked == request and receipt == fingerprint and response == result
    }
  }

  // The settings aren't read or planned for while they're in doubt.
  claim if succeeds and request.method is not :post and request.path is ["settings"] | ["plan"] {
    Doubts.any returned false
  }

  // Every change is passed on, and its response is passed back as it is.
  claim if request.method is :post and request.path is ["settings"] {
    post_change(request, fingerprint) called
  }

  claim every post_change(_, _) returned response { succeeds and result == response }

  // So is every request for a plan.
  claim if request.path is ["plan"] { fetch_plan(request) called }
  claim every fetch_plan(_) returned response { succeeds and result == response }

  match request.path {
    ["settings"] if request.method is :post => post_change(request, fingerprint)
    ["settings"] => content(request, :json, json.encode(settings_in(settled_state())))
    ["constraints"] => content(request, :json, json.encode(database.state().declaration.value))
    ["plan"] => fetch_plan(request)
    [".well-known", "core"] => content(request, :link_format, links)
    else => fail Problem { status: :not_found, reason: "there's no such resource" }
  }
}

// Returns settings that a restart would find too, unless it finds a later change's.
fn settled_state() -> Frozen<State> fails Problem {
  if Doubts.any() {
    fail Problem {
      status: :unavailable,
      reason: "a change may have been saved, so ask again later",
    }
  }

  database.state()
}

// The response is sent only once the change is on disk.
fn post_change(request: Request, fingerprint: Fingerprint) -> Response fails Problem {
  claim if succeeds {
    confirms_saved_receipt(result, request, fingerprint) or any read_change(given) returned asked {
      any submit(_, change, receipt) returned response {
        given == request
          and identical(change, asked)
          and receipt == fingerprint
          and response == result
      }
    }
  }

  claim if succeeds {
    confirms_saved_receipt(result, request, fingerprint)
      or any saved_state.Database<State>.change<Response>(_, _, _) returned saved {
        saved == result
      }
  }

  // Whatever is wrong with the store, a tool isn't told to doubt a change that it holds.
  claim if fails Problem { status, .. } and status.class == 5 {
    any read_change(_) returned asked {
      last saved_state.Database<State>.state returned saved
        and saved.receipt_for(asked, fingerprint) is none
    }
  }

  check_accept(request, :json)
  change = read_change(request)
  attempt = Attempt(fingerprint)
  response = database.change(
    rules.no_caller(),
    (state, _) => submit(edit state, change, fingerprint),
  ) catch e {
    if e.had_no_effect() { attempt.had_no_effect() }

    // A store that has stopped taking changes doesn't run `submit`, even for a duplicate.
    if database.state().revision_made_by(change, fingerprint) is some(made) {
      return confirmation(made)
    }

    Log.line("can't save a change: {e}")

    // An earlier copy of this request may be the change that's in doubt.
    if e.had_no_effect() and not Doubts.has(fingerprint) {
      fail Problem { status: :unavailable, reason: "the change wasn't saved" }
    }

    fail Problem { status: :internal_error, reason: "the change may have been saved" }
  }

  attempt.succeeded()
  response
}

fn read_change(request: Request) -> Change fails Problem {
  claim never panics

  read_json<Change>(request)
}

fn read_json<T: Json + Owned>(request: Request) -> T fails Problem {
  if request.content_format is some(number) and number != Format.json.number {
    fail Problem { status: :unsupported_format, reason: "send JSON" }
  }

  json.decode_strict<T>(request.payload) catch e {
    fail Problem { status: :bad_request, reason: e.public_message() }
  }
}

fn submit(edit state: State, change: Change, fingerprint: Fingerprint) -> Response {
  spec before = old state

  // A tool is told that its change was stored just when it was, now or earlier.
  claim (result.status is :changed) == (state.receipt_for(change, fingerprint) is not none)
  claim if result.status is :changed and before.receipt_for(change, fingerprint) is none {
    is_in_time(change, before.revisions())
      and state.revision == before.revision + 1
      and is_outcome(change, before.setup, state.setup)
  } else {
    identical(state, before)
  }

  claim if before.receipt_for(change, fingerprint) is some(made) {
    confirms(result, made)
  } else {
    tells(
      result,
      changes.judge(before.declaration, before.revisions(), before.setup, change),
      before,
    )
  }

  if state.revision_made_by(change, fingerprint) is some(made) { return confirmation(made) }

  // allow(slow-guard): It goes through the declaration once, as judging the change does anyway.
  match state.submit(change, fingerprint) {
    :accepted(_) => confirmation(state.revision)
    :stale => json_response(:conflict, settings_in(state))
    :undeclared(name) => no_such_setting(name).response()
    :refused(refusal) => json_response(:unprocessable, refused(state.revision, refusal))
  }
}

fn no_such_setting(name: Str) -> Problem {
  Problem { status: :bad_request, reason: "there's no setting named {json.quote(name)}" }
}

fn confirmation(revision: Int) -> Response {
  claim confirms(result, revision)

  json_response(:changed, Accepted { revision })
}

fn refused(revision: Int, refusal: Refusal) -> Refused {
  proved require refusal.advice.all_distinct(advice => advice.setting)
  claim never panics
  claim result.revision == revision and result.reports(refusal)

  var body = Refused { revision, broken: refusal.broken }
  for advice in refusal.advice {
    body.permitted[advice.setting] = if advice.remedy is :permitted(range) { range } else { none }
    if advice.remedy is :partial(range) { body.partial[advice.setting] = range }
  }

  body
}

fn fetch_plan(request: Request) -> Response fails Problem {
  // It's the plan for the settings that are stored, and for no other revision.
  claim if succeeds {
    any read_json<Wish>(given) returned wish {
      given == request and any saved_state.Database<State>.state returned saved {
        if wish.revision == saved.revision {
          result == plan_response(saved.declaration, saved.setup, wish)
        } else {
          result.status is :conflict and shows(result, saved)
        }
      }
    }
  }

  claim if succeeds { result.status is not :changed }

  if request.method is not :fetch {
    fail Problem { status: :method_not_allowed, reason: "use FETCH" }
  }

  check_accept(request, :json)
  wish = read_json<Wish>(request)
  if wish.mistake() is some(reason) { fail Problem { status: :bad_request, reason } }

  state = settled_state()
  if wish.revision != state.revision { return json_response(:conflict, settings_in(state)) }
  if wish.undeclared_name(state.declaration) is some(name) { fail no_such_setting(name) }

  declaration = state.declaration
  present = state.setup
  turns.take_turn(() => plan_response(declaration, present, wish))
    else fail Problem { status: :unavailable, reason: "there's no room for another plan" }
}

fn plan_response(declaration: Declaration, present: Setup, wish: Wish) -> Response {
  claim if plans.plan(declaration, present, wish) returns plan {
    tells_plan(result, plan, wish.revision)
  } else {
    gives_reason(result, :too_hard, none, wish.revision)
  }

  revision = wish.revision
  plan = plans.plan(declaration, present, wish) catch TooHard(_) {
    return json_response(:unprocessable, Unplanned { revision, reason: :too_hard })
  }

  refusal = match plan {
    :route(legs) => {
      return json_response(:content, Planned { revision, changes: legs.map(leg => leg.values) })
    }
    :stop_first(nearest) => Unplanned { revision, reason: :stop_first, nearest }
    :impossible(nearest) => Unplanned { revision, reason: :impossible, nearest }
    :no_route => Unplanned { revision, reason: :no_route }
  }

  json_response(:unprocessable, refusal)
}

fn json_response<T: Json>(status: Status, body: T) -> Response {
  claim never panics
  claim result.status == status and result.format == :json
  claim if json.is_lossless<T>() { json.spells(result.body, body) }

  Response { status, format: :json, body: json.encode(body).into_bytes() }
}

fn settings_in(state: State) -> Settings {
  Settings { revision: state.revision, running: state.setup.running, values: state.setup.values }
}

fn content(request: Request, format: Format, body: Str) -> Response fails Problem {
  if request.method is not :get {
    fail Problem { status: :method_not_allowed, reason: "use GET" }
  }

  check_accept(request, format)
  Response { status: :content, format, body: body.bytes }
}

fn check_accept(request: Request, format: Format) fails Problem {
  if request.accept is some(number) and number != format.number {
    fail Problem { status: :not_acceptable, reason: "the content format is {format.number}" }
  }
}

// ## What a tool reads in a reply

spec fn tells(response: Response, verdict: Verdict, state: State) -> Bool {
  match verdict {
    :accepted(_) => confirms(response, state.revision + 1)
    :stale => response.status is :conflict and shows(response, state)
    :undeclared(_) => response.status is :bad_request
    :refused(refusal) => response.status is :unprocessable and any body: Refused {
      json.spells(response.body, body) and body.revision == state.revision and body.reports(refusal)
    }
  }
}

spec fn tells_plan(response: Response, plan: Plan, revision: Int) -> Bool {
  match plan {
    :route(legs) => response.status is :content and any body: Planned {
      json.spells(response.body, body)
        and body.revision == revision
        and body.changes == legs.map(leg => leg.values)
    }
    :stop_first(nearest) => gives_reason(response, :stop_first, nearest, revision)
    :impossible(nearest) => gives_reason(response, :impossible, nearest, revision)
    :no_route => gives_reason(response, :no_route, none, revision)
  }
}

spec fn gives_reason(
  response: Response,
  reason: Reason,
  nearest: Map<Text, Value>?,
  revision: Int,
) -> Bool {
  response.status is :unprocessable and any body: Unplanned {
    json.spells(response.body, body)
      and body.revision == revision
      and body.reason == reason
      and body.nearest == nearest
  }
}

spec fn confirms(response: Response, revision: Int) -> Bool {
  response.status is :changed and any body: Accepted {
    json.spells(response.body, body) and body.revision == revision
  }
}

spec fn confirms_saved_receipt(response: Response, request: Request, receipt: Fingerprint) -> Bool {
  any read_change(given) returned asked {
    given == request and any saved_state.Database<State>.state returned saved {
      saved.receipt_for(asked, receipt) is some(made) and confirms(response, made)
    }
  }
}

spec fn shows(response: Response, state: State) -> Bool {
  any body: Settings {
    json.spells(response.body, body)
      and body.revision == state.revision
      and body.running == state.setup.running
      and body.values == state.setup.values
  }
}

// Whether it has all of the refusal's names and advice, and nothing more.
spec fn Refused.reports(self, refusal: Refusal) -> Bool {
  @broken == refusal.broken
    and (every advice in refusal.advice { @gives(advice.setting, advice.remedy) })
    and every name: Text {
      if @permitted.has(name) or @partial.has(name) {
        any advice in refusal.advice { advice.setting == name }
      }
    }
}

spec fn Refused.gives(self, name: Text, remedy: Remedy) -> Bool {
  @permitted.get(name) is some(permitted) and match remedy {
    :permitted(range) => permitted == range and not @partial.has(name)
    :partial(range) => permitted is none and @partial.get(name) == range
    :impossible => permitted is none and not @partial.has(name)
  }
}
