// What a tool reads in a reply, for the claims. It calls none of the code that writes one.
import json
import ../changes { Refusal, Remedy, Verdict }
import ../declaration { Value }
import ../plans { Plan }
import ../requests { Response }
import ../state { State }
import ./bodies { Accepted, Planned, Reason, Refused, Settings, Unplanned }

pub spec fn tells(response: Response, verdict: Verdict, state: State) -> Bool {
  match verdict {
    :accepted(_) => confirms(response, state.revision + 1)
    :stale => response.status is :conflict and shows(response, state)
    :undeclared(_) => response.status is :bad_request
    :refused(refusal) => response.status is :unprocessable and any body: Refused {
      json.spells(response.body, body)
        and body.revision == state.revision
        and reports(body, refusal)
    }
  }
}

pub spec fn confirms(response: Response, revision: Int) -> Bool {
  response.status is :changed and any body: Accepted {
    json.spells(response.body, body) and body.revision == revision
  }
}

pub spec fn shows(response: Response, state: State) -> Bool {
  any body: Settings {
    json.spells(response.body, body)
      and body.revision == state.revision
      and body.running == state.setup.running
      and body.values == state.setup.values
  }
}

pub spec fn tells_plan(response: Response, plan: Plan, revision: Int) -> Bool {
  match plan {
    :route(legs) => response.status is :content and any body: Planned {
      json.spells(response.body, body)
        and body.revision == revision
        and body.changes == legs.map(leg => leg.values)
    }
    :stop_first(nearest) => gives_reason(response, :stop_first, nearest, revision)
    :impossible(nearest) => gives_reason(response, :impossible, nearest, revision)
    :no_route => gives_reason(response, :no_route, none, revision)
  }
}

pub spec fn gives_reason(
  response: Response,
  reason: Reason,
  nearest: Map<Text, Value>?,
  revision: Int,
) -> Bool {
  response.status is :unprocessable and any body: Unplanned {
    json.spells(response.body, body)
      and body.revision == revision
      and body.reason == reason
      and body.nearest == nearest
  }
}

// Whether it has all of the refusal's names and advice, and nothing more.
pub spec fn reports(body: Refused, refusal: Refusal) -> Bool {
  body.broken == refusal.broken
    and (every advice in refusal.advice { gives(body, advice.setting, advice.remedy) })
    and every name: Text {
      if body.permitted.has(name) or body.partial.has(name) {
        any advice in refusal.advice { advice.setting == name }
      }
    }
}

spec fn gives(body: Refused, name: Text, remedy: Remedy) -> Bool {
  body.permitted.get(name) is some(permitted) and match remedy {
    :permitted(range) => permitted == range and not body.partial.has(name)
    :partial(range) => permitted is none and body.partial.get(name) == range
    :impossible => permitted is none and not body.partial.has(name)
  }
}
