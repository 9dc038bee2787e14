// Everything that happens before the first request is read.
import cli
import error
import io
import json
import net
import settings
import server/config
import server/rules
import server/saved_state { OpenStore }
import ./declaration { Declaration }
import ./state { database, Misfit, State }

pub data Options is cli.Cli {
  listen: net.Address,    // where to receive requests, such as 127.0.0.1:5683
  constraints: cli.File,  // the JSON file that declares the settings and their constraints
  data: cli.File?,        // the folder that holds the settings (data by default)
}

pub data Ready { store: OpenStore<State>, socket: net.Socket }

// The first step that fails ends the program, so their order decides its exit code. That's 2 for a
// bad option, the number in parentheses for each step's refusal, and 1 for any other failure. Only
// steps 5 and 6 save a change, so a server that's refused leaves the settings as they were.
pub fn prepare(options: Options) -> Ready {
  // 1. Read the declaration (2). A mistake in it is found without touching the data.
  declaration = read_declaration(options.constraints.path())

  // 2. Open the data (3 if it's in use, 4 if it's damaged). If there's none, this makes an empty
  // store, unless DATA_THERE is set (2).
  data: Path = options.data?.path() else "data"
  var store = database.open_in(data)

  // 3. Check that it has settings if it should, and that they fit the declaration (2).
  with saved_state.Store = edit store {
    check_data_is_there()
    check_fit(declaration)
  }

  // 4. Take the port (1). It's the last check, so it's reported only if nothing else is wrong.
  socket = net.listen_udp(options.listen.host, options.listen.port)

  // 5. Trim data in layout 2. Until that's done, there may be no memory for any other change.
  store = state.trimmed(store, data)

  // 6. Put the declaration in force, which makes a revision if it's new.
  with saved_state.Store = edit store { declare(declaration) }

  Ready { store, socket }
}

fn read_declaration(file: Path) -> Declaration {
  text = io.read(file) catch e { fail config.exit_error(2, "{e}") }

  // allow(mass-assignment): The file is the operator's, and is meant to set every field.
  declaration = json.decode_strict<Declaration>(text) catch e {
    fail config.exit_error(2, "{file.display()}: {e}")
  }

  declaration.validate() catch mistake {
    fail config.exit_error(2, "{file.display()}: {mistake.name} {mistake.reason}")
  }

  declaration
}

// The store is made before the first declaration is saved, so a refused start can leave it empty.
fn check_data_is_there() {
  if database.state().revision == 0 and settings.bool("DATA_THERE") == true {
    fail config.exit_error(2, "DATA_THERE: it's set, but no settings have been stored")
  }
}

// Tries the declaration on a copy of the state.
fn check_fit(declaration: Declaration) {
  var trial = copy database.state().value

  // allow(lost-edit): Nothing may be saved yet.
  trial.declare(declaration) catch misfit { fail refusal(misfit) }
}

fn declare(declaration: Declaration) {
  // This is logged first, so that no crash can drop a value without a trace.
  before = database.state()
  for name in before.dropped_by(declaration) {
    Log.line("dropping {name}, whose last value is {before.setup.values[name]}")
  }

  // `check_fit` has passed, so there's a misfit here only if another server changed the settings
  // while trimming had the store closed.
  database.change(
    rules.no_caller(),
    (stored, _) => stored.declare(declaration),
  ) catch Misfit(misfit) {
    fail refusal(misfit)
  }
}

fn refusal(misfit: Misfit) -> error.Error {
  message = match misfit {
    :swaps_units(swaps) => with_list("these settings' units can't be swapped:", swaps, swap => {
      " {swap.setting} from {swap.was} to {swap.now}"
    })
    :drops_while_running(names) => {
      with_names("these settings can't be dropped while the conveyor is running:", names)
    }
    :breaks(names) => with_names("the stored or initial values break these constraints:", names)
  }

  config.exit_error(2, message)
}

fn with_names(take line: LogLine, names: [Text]) -> LogLine {
  with_list(line, names, name => " {name}")
}

// The log cuts an interpolated text at 1,000 bytes, so a list is added an item at a time.
fn with_list<T>(take line: LogLine, items: [T], describe: fn(T) -> LogLine) -> LogLine {
  for at, item in items {
    if at > 0 { line.add(",") }
    line.add(describe(item))
  }

  line
}
