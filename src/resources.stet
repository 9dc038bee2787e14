// The server's resources, and the JSON that they take and give.
import json { Json }
import ./requests { Format, Problem, Request, Response }
import ./state { database }

data Revision is Json { revision: Int }

pub fn respond(request: Request) -> Response fails Problem {
  match request.path {
    ["settings"] => {
      require_get(request, :json)
      body = json.encode(Revision { revision: database.state().revision })
      Response { status: :content, format: :json, body }
    }
    else => fail Problem { status: :not_found, reason: "there's no such resource" }
  }
}

fn require_get(request: Request, format: Format) fails Problem {
  if request.method is not :get {
    fail Problem { status: :method_not_allowed, reason: "use GET" }
  }

  if request.accept is some(number) and number != format.number {
    fail Problem { status: :not_acceptable, reason: "the content format is {format.number}" }
  }
}
