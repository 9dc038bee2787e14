// Passes each request to the resource that it's for, and answers the reads.
import json
import server/saved_state
import ./doubts { Doubts, settled_state }
import ./requests { Format, Problem, Request, Response }
import ./resources/bodies { check_accept, settings_in }
import ./resources/planning { fetch_plan }
import ./resources/posting { post_change }
import ./state { database, Fingerprint }

const links = `</settings>;ct=50,</constraints>;ct=50,</plan>;ct=50`

pub fn respond(request: Request, fingerprint: Fingerprint) -> Response fails Problem {
  // Only a POST can change anything, and nothing else is answered with 2.04.
  claim if request.method is not :post { saved_state.Database.change never called }
  claim if succeeds and result.status is :changed {
    any post_change(asked, receipt) returned response {
      asked == request and receipt == fingerprint and response == result
    }
  }

  // The settings aren't read or planned for while they're in doubt.
  claim if succeeds and request.method is not :post and request.path is ["settings"] | ["plan"] {
    Doubts.any returned false
  }

  // Every change is passed on, and its response is passed back as it is.
  claim if request.method is :post and request.path is ["settings"] {
    post_change(request, fingerprint) called
  }

  claim every post_change(_, _) returned response { succeeds and result == response }

  // So is every request for a plan.
  claim if request.path is ["plan"] { fetch_plan(request) called }
  claim every fetch_plan(_) returned response { succeeds and result == response }

  match request.path {
    ["settings"] if request.method is :post => post_change(request, fingerprint)
    ["settings"] => content(request, :json, json.encode(settings_in(settled_state())))
    ["constraints"] => content(request, :json, json.encode(database.state().declaration.value))
    ["plan"] => fetch_plan(request)
    [".well-known", "core"] => content(request, :link_format, links)
    else => fail Problem { status: :not_found, reason: "there's no such resource" }
  }
}

fn content(request: Request, format: Format, body: Str) -> Response fails Problem {
  if request.method is not :get {
    fail Problem { status: :method_not_allowed, reason: "use GET" }
  }

  check_accept(request, format)
  Response { status: :content, format, body: body.bytes }
}
