// The server's resources, and the JSON that they take and give.
import json { Json }
import ./declaration { Value }
import ./requests { Format, Problem, Request, Response }
import ./state { database, State }

data Settings is Json { revision: Int, running: Bool, values: Map<Text, Value> }

const links = `</settings>;ct=50,</constraints>;ct=50`

pub fn respond(request: Request) -> Response fails Problem {
  match request.path {
    ["settings"] => content(request, :json, json.encode(settings_in(database.state())))
    ["constraints"] => content(request, :json, json.encode(database.state().declaration.value))
    [".well-known", "core"] => content(request, :link_format, links)
    else => fail Problem { status: :not_found, reason: "there's no such resource" }
  }
}

fn settings_in(state: State) -> Settings {
  Settings { revision: state.revision, running: state.setup.running, values: state.setup.values }
}

fn content(request: Request, format: Format, take body: Text) -> Response fails Problem {
  if request.method is not :get {
    fail Problem { status: :method_not_allowed, reason: "use GET" }
  }

  check_accept(request, format)
  Response { status: :content, format, body }
}

fn check_accept(request: Request, format: Format) fails Problem {
  if request.accept is some(number) and number != format.number {
    fail Problem { status: :not_acceptable, reason: "the content format is {format.number}" }
  }
}
