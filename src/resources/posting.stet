// Answers POST /settings, which makes a change.
import server/saved_state
import ../changes { Change, Refusal }
import ../doubts { Fate }
import ../meaning { is_in_time, is_outcome }
import ../requests { Problem, Request, Response }
import ../state { database, Fingerprint, State }
import ./bodies {
  Accepted, check_accept, json_response, no_such_setting, read_json, Refused, settings_in,
}
import ./replies { confirms, reports, tells }

// The response is sent only once the change is on disk.
pub fn post_change(request: Request, fingerprint: Fingerprint) -> Response fails Problem {
  claim if succeeds {
    confirms_saved_receipt(result, request, fingerprint) or any read_change(given) returned asked {
      any submit(_, change, receipt) returned response {
        given == request
          and identical(change, asked)
          and receipt == fingerprint
          and response == result
      }
    }
  }

  claim if succeeds {
    confirms_saved_receipt(result, request, fingerprint)
      or any saved_state.Database<State>.change<Response>(_, _, _) returned saved {
        saved == result
      }
  }

  // Whatever is wrong with the store, a tool isn't told to doubt a change that it holds.
  claim if fails Problem { status, .. } and status.class == 5 {
    any read_change(_) returned asked {
      last saved_state.Database<State>.state returned saved
        and saved.receipt_for(asked, fingerprint) is none
    }
  }

  check_accept(request, :json)
  change = read_change(request)
  doubts.save(fingerprint, (state, _) => submit(edit state, change, fingerprint)) catch failure {
    // A store that has stopped taking changes doesn't run `submit`, even for a duplicate.
    if database.state().revision_made_by(change, fingerprint) is some(made) {
      return confirmation(made)
    }

    Log.line("can't save a change: {failure.cause}")
    fail problem_for(failure.fate)
  }
}

table problem_for(fate: Fate) -> Problem {
  :not_saved => Problem { status: :unavailable, reason: "the change wasn't saved" }
  :in_doubt  => Problem { status: :internal_error, reason: "the change may have been saved" }
}

spec fn confirms_saved_receipt(response: Response, request: Request, receipt: Fingerprint) -> Bool {
  any read_change(given) returned asked {
    given == request and any saved_state.Database<State>.state returned saved {
      saved.receipt_for(asked, receipt) is some(made) and confirms(response, made)
    }
  }
}

fn read_change(request: Request) -> Change fails Problem {
  claim never panics

  read_json<Change>(request)
}

fn submit(edit state: State, change: Change, fingerprint: Fingerprint) -> Response {
  spec before = old state

  // A tool is told that its change was stored just when it was, now or earlier.
  claim (result.status is :changed) == (state.receipt_for(change, fingerprint) is not none)
  claim if result.status is :changed and before.receipt_for(change, fingerprint) is none {
    is_in_time(change, before.revisions())
      and state.revision == before.revision + 1
      and is_outcome(change, before.setup, state.setup)
  } else {
    identical(state, before)
  }

  claim if before.receipt_for(change, fingerprint) is some(made) {
    confirms(result, made)
  } else {
    tells(
      result,
      changes.judge(before.declaration, before.revisions(), before.setup, change),
      before,
    )
  }

  if state.revision_made_by(change, fingerprint) is some(made) { return confirmation(made) }

  // allow(slow-guard): It goes through the declaration once, as judging the change does anyway.
  match state.submit(change, fingerprint) {
    :accepted(_) => confirmation(state.revision)
    :stale => json_response(:conflict, settings_in(state))
    :undeclared(name) => no_such_setting(name).response()
    :refused(refusal) => json_response(:unprocessable, refused(state.revision, refusal))
  }
}

fn confirmation(revision: Int) -> Response {
  claim confirms(result, revision)

  json_response(:changed, Accepted { revision })
}

fn refused(revision: Int, refusal: Refusal) -> Refused {
  proved require refusal.advice.all_distinct(advice => advice.setting)
  claim never panics
  claim result.revision == revision and reports(result, refusal)

  var body = Refused { revision, broken: refusal.broken }
  for advice in refusal.advice {
    body.permitted[advice.setting] = if advice.remedy is :permitted(range) { range } else { none }
    if advice.remedy is :partial(range) { body.partial[advice.setting] = range }
  }

  body
}
