// Passes each request to the resource that it's for, and answers the reads.
import json
import server/saved_state
import ./coap { Message }
import ./doubts { Doubts, settled_state }
import ./requests { Format, Method, Problem, Request, Response }
import ./resources/bodies { check_accept, settings_in }
import ./resources/planning { fetch_plan }
import ./resources/posting { post_change }
import ./state { database, Fingerprint }

const links = `</settings>;ct=50,</constraints>;ct=50,</plan>;ct=50`

// Which methods each resource takes, and how a 4.05 names them.
table Resource | methods: [Method] | method_names: Str {
  settings     | [:get, :post]     | "GET or POST"
  constraints  | [:get]            | "GET"
  plan         | [:fetch]          | "FETCH"
  links        | [:get]            | "GET"
}

fn resource_at(path: [Text]) -> Resource? {
  match path {
    ["settings"] => :settings
    ["constraints"] => :constraints
    ["plan"] => :plan
    [".well-known", "core"] => :links
    else => none
  }
}

// GET and POST are known at any path, but FETCH (RFC 8132) only where it's taken.
pub fn method_of(message: Message) -> Method? {
  method = try requests.method_of(message)
  if method is :fetch and not knows_fetch(message) { none } else { method }
}

fn knows_fetch(message: Message) -> Bool {
  resource_at(requests.path_of(message)) is some(resource) and resource.methods.has(:fetch)
}

// An unknown method is refused here, ahead of any bad option. A known one that its resource doesn't
// take is refused by `respond`.
pub fn parse(message: Message) -> Request fails Problem {
  claim never panics

  method = method_of(message)
    else fail wrong_method(if knows_fetch(message) { "FETCH" } else { "GET or POST" })
  requests.parse(message, method)
}

fn wrong_method(right_ones: Str) -> Problem {
  Problem { status: :method_not_allowed, reason: "use {right_ones}" }
}

pub fn respond(request: Request, fingerprint: Fingerprint) -> Response fails Problem {
  // Only a POST can change anything, and nothing else is answered with 2.04.
  claim if request.method is not :post { saved_state.Database.change never called }
  claim if succeeds and result.status is :changed {
    any post_change(asked, receipt) returned response {
      asked == request and receipt == fingerprint and response == result
    }
  }

  // The settings aren't read or planned for while they're in doubt.
  claim if succeeds and request.method is not :post and request.path is ["settings"] | ["plan"] {
    Doubts.any returned false
  }

  // Every change is passed on, and its response is passed back as it is.
  claim if request.method is :post and request.path is ["settings"] {
    post_change(request, fingerprint) called
  }

  claim every post_change(_, _) returned response { succeeds and result == response }

  // So is every request for a plan.
  claim if request.path is ["plan"] {
    if request.method is :fetch { fetch_plan(request) called } else { fails }
  }

  claim every fetch_plan(_) returned response { succeeds and result == response }

  resource = resource_at(request.path)
    else fail Problem { status: :not_found, reason: "there's no such resource" }
  if not resource.methods.has(request.method) { fail wrong_method(resource.method_names) }

  match resource {
    :settings if request.method is :post => post_change(request, fingerprint)
    :settings => content(request, :json, json.encode(settings_in(settled_state())))
    :constraints => content(request, :json, json.encode(database.state().declaration.value))
    :plan => fetch_plan(request)
    :links => content(request, :link_format, links)
  }
}

fn content(request: Request, format: Format, body: Str) -> Response fails Problem {
  check_accept(request, format)
  Response { status: :content, format, body: body.bytes }
}
