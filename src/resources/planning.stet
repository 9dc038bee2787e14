// Answers FETCH /plan, which works out changes and makes none.
import server/saved_state
import ../constraints { Setup }
import ../declaration { Declaration }
import ../doubts { settled_state }
import ../plans { Wish }
import ../requests { Problem, Request, Response }
import ../search { TooHard }
import ../state { State }
import ../turns
import ./bodies {
  check_accept, json_response, no_such_setting, Planned, read_json, settings_in, Unplanned,
}
import ./replies { gives_reason, shows, tells_plan }

pub fn fetch_plan(request: Request) -> Response fails Problem {
  // It's the plan for the settings that are stored, and for no other revision.
  claim if succeeds {
    any read_json<Wish>(given) returned wish {
      given == request and any saved_state.Database<State>.state returned saved {
        if wish.revision == saved.revision {
          result == plan_response(saved.declaration, saved.setup, wish)
        } else {
          result.status is :conflict and shows(result, saved)
        }
      }
    }
  }

  claim if succeeds { result.status is not :changed }

  check_accept(request, :json)
  wish = read_json<Wish>(request)
  if wish.mistake() is some(reason) { fail Problem { status: :bad_request, reason } }

  state = settled_state()
  if wish.revision != state.revision { return json_response(:conflict, settings_in(state)) }
  if wish.undeclared_name(state.declaration) is some(name) { fail no_such_setting(name) }

  declaration = state.declaration
  present = state.setup
  turns.take_turn(() => plan_response(declaration, present, wish))
    else fail Problem { status: :unavailable, reason: "there's no room for another plan" }
}

fn plan_response(declaration: Declaration, present: Setup, wish: Wish) -> Response {
  claim if plans.plan(declaration, present, wish) returns plan {
    tells_plan(result, plan, wish.revision)
  } else {
    gives_reason(result, :too_hard, none, wish.revision)
  }

  revision = wish.revision
  plan = plans.plan(declaration, present, wish) catch TooHard(_) {
    return json_response(:unprocessable, Unplanned { revision, reason: :too_hard })
  }

  refusal = match plan {
    :route(legs) => {
      return json_response(:content, Planned { revision, changes: legs.map(leg => leg.values) })
    }
    :stop_first(nearest) => Unplanned { revision, reason: :stop_first, nearest }
    :impossible(nearest) => Unplanned { revision, reason: :impossible, nearest }
    :no_route => Unplanned { revision, reason: :no_route }
  }

  json_response(:unprocessable, refusal)
}
