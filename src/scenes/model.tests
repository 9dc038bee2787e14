// The server against a plain model, since the proofs leave out what's remembered of recent
// requests, and what survives a restart.
import server/scenarios { power_loss, start, wait }
import ../coap { Message }
import ../main { with_server }
import ../samples { conveyor_json }
import ./tools {
  ask, confirmed, opening, restart_with_json, set_clearance, set_running, stop, stored, Tool,
}

with scenarios

type Offset = Int where -1 <= it <= 1
type StopOffset = Int where -4 <= it <= 1
type Pick = Int where 0 <= it <= 2

// A change is based on the current revision plus its offset. The last value is off its step.
type Action =
  | change(Tool, Offset, value: Pick)
  | run(Tool)
  | stop(Tool, StopOffset)
  | duplicate(age: Pick)
  | forget
  | crash
  | redeclare

type Actions = List<Action> where it.size <= 12

const clearances = [300, 400, 401]

type Wanted = clearance(Int) | run | stop
data Sent { tool: Tool, revision: Int, wanted: Wanted }

fn Sent.message(self) -> Message {
  match @wanted {
    :clearance(clearance) => set_clearance(@revision, clearance)
    :run => set_running(@revision, true)
    :stop => stop(@revision)
  }
}

data Model {
  revision: Int = 1,
  clearance: Int = 200,
  running: Bool = false,
  starts: List<Int> = [],
  applied: Map<Sent, Int> = Map(),
  remembered: Map<Sent, Text> = Map(),
}

// Returns how the reply begins.
fn Model.answer(edit self, sent: Sent) -> Text {
  if @applied.get(sent) is some(made) { return confirmed(made) }
  if @remembered.get(sent) is some(reply) { return reply }

  undoes_start = @running and @starts.any(made => made > sent.revision)
  is_good_stop = sent.wanted is :stop and 1 <= sent.revision <= @revision and not undoes_start
  if sent.revision != @revision and not is_good_stop {
    @remembered[sent] = "4.09 {opening(@revision)},"
  } else if sent.wanted is :clearance(clearance) and clearance % 5 != 0 {
    @remembered[sent] = "4.22 {opening(@revision)}," + `"broken":["clearance.step"]`
  } else {
    @revision += 1
    @applied[sent] = @revision
    match sent.wanted {
      :clearance(clearance) => @clearance = clearance
      :run => {
        if not @running { @starts.push(@revision) }
        @running = true
      }
      :stop => @running = false
    }
  }

  @answer(sent)
}

test "through duplicates, crashes and new declarations, the server agrees with a plain model" (
  actions: Actions,
) {
  with_server(() => {
    var model = Model {}, history = List<Sent>()
    for action in actions {
      sending: Sent? = match action {
        :change(tool, offset, value) => {
          Sent { tool, revision: model.revision + offset, wanted: :clearance(clearances[value]) }
        }
        :run(tool) => Sent { tool, revision: model.revision, wanted: :run }
        :stop(tool, offset) => Sent { tool, revision: model.revision + offset, wanted: :stop }
        :duplicate(age) => history.get(history.size - 1 - age)
        :forget => {
          wait(5m)
          none
        }
        :crash => {
          power_loss()
          start([])
          none
        }
        :redeclare => {
          restart_with_json(conveyor_json.replace("6000", "{6000 + model.revision}"))
          model.revision += 1
          none
        }
      }

      if action is :forget | :crash | :redeclare { model.remembered.clear() }
      if sending is some(sent) {
        history.push(sent)
        reply = ask(sent.tool.name, sent.message())
        expect reply.starts_with(model.answer(sent))
      }

      now = stored()
      expect now.revision == model.revision and now.values["clearance"] == model.clearance
      expect now.running == model.running
    }
  })
}
