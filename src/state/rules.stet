// The rules that every save has to follow, whichever code makes it.
part of state

pub State is saved_state.Stored {
  // This runs after every change, and nothing is saved if a rule is broken.
  fn rules(before: State, after: State, edit tx: saved_state.Tx) {
    claim never panics except [store.panic_row_holds_nan]

    is_redeclared = after.declaration.value != before.declaration.value
    is_change = not is_redeclared and after.revision != before.revision

    is_numbered = makes_next_revision(before, after, is_redeclared)
    tx.guard_rule("each change makes the next revision", is_numbered)

    agree = satisfies_constraints(before, after, is_redeclared)
    tx.guard_rule("the settings satisfy every constraint", agree)

    // Or else a change could get around a limit by bringing a declaration with it.
    keeps_values = not is_redeclared or alters_no_value(before.setup, after.setup)
    tx.guard_rule("a new declaration alters no value", keeps_values)

    keeps_its_units = not is_redeclared or swaps_no_unit(before.declaration, after.declaration)
    tx.guard_rule("a new declaration swaps no unit", keeps_its_units)

    drops_nothing = not before.setup.running or drops_no_setting(before.setup, after.setup)
    tx.guard_rule("a running conveyor keeps its settings", drops_nothing)

    receipts_are_true = accounts_for_receipts(before, after, is_change)
    tx.guard_rule("a receipt comes with its change, and is kept as it is", receipts_are_true)

    stops_are_true = accounts_for_stops(before, after, is_change)
    tx.guard_rule(
      "a stop's receipt comes with its revision, and is kept until that's too old",
      stops_are_true,
    )

    has_start = records_start(before, after)
    tx.guard_rule("the latest start is recorded", has_start)

    if not tx.skips_proof {
      // No save breaks a rule above.
      proved require is_numbered and keeps_its_units and drops_nothing and has_start
      proved require if before.is_valid() {
        after.is_valid() and agree and keeps_values and receipts_are_true and stops_are_true
      }

      // These call none of the rules' functions, so a slip in one can't make them true.
      proved require after.revision == before.revision + 1
        or (not is_redeclared and after.setup == before.setup and after.revision == before.revision)
      proved require after.latest_stops.size() <= max(before.latest_stops.size(), 10_000)
      proved require keeps_units(before.declaration, after.declaration)
      proved require not before.setup.running or keeps_settings(before.setup, after.setup)
      proved require if is_redeclared {
        is_well_formed(after.declaration)
          and is_carried_over(after.declaration, before.setup, after.setup)
      } else if before.is_valid() {
        may_move(before.declaration, before.setup, after.setup)
      }
    }
  }
}

// A save that only trims receipts, or does nothing, needs no revision.
fn makes_next_revision(before: State, after: State, is_redeclared: Bool) -> Bool {
  is_same = not is_redeclared and after.setup == before.setup and after.revision == before.revision
  is_same or after.revision.checked_sub(1) == before.revision
}

fn satisfies_constraints(before: State, after: State, is_redeclared: Bool) -> Bool {
  // A new declaration may add settings, which have no earlier value to have moved from.
  origin = if is_redeclared { after.setup } else { before.setup }
  constraints.can_compute(after.declaration, after.setup)
    and after.setup.values.all((name, _) => origin.values.has(name))
    and constraints.broken(after.declaration, origin, after.setup).is_empty()
}

fn alters_no_value(before: Setup, after: Setup) -> Bool {
  after.running == before.running
    and after.values.all((name, value) => value == (before.values.get(name) else value))
}

fn swaps_no_unit(before: Declaration, after: Declaration) -> Bool {
  after.unit_swaps(before).is_empty()
}

fn drops_no_setting(before: Setup, after: Setup) -> Bool {
  before.values.all((name, _) => after.values.has(name))
}

fn accounts_for_receipts(before: State, after: State, is_change: Bool) -> Bool {
  after.receipts.all_changes(before.receipts, (revision, was, now) => {
    match (was, now) {
      (none, _) => is_change and revision == before.revision
      (_, none) => i128(before.revision) - revision >= max_receipts
      else => false
    }
  })
}

fn accounts_for_stops(before: State, after: State, is_change: Bool) -> Bool {
  after.forgotten_stop >= before.forgotten_stop
    and after.latest_stops.all_changes(before.latest_stops, (request, _, _) => {
      accounts_for_stop(before, after, request, is_change)
    })
    and after.untrimmed_stops.all_changes(before.untrimmed_stops, (request, _, now) => {
      now is none and accounts_for_stop(before, after, request, is_change)
    })
}

fn accounts_for_stop(before: State, after: State, request: Fingerprint, is_change: Bool) -> Bool {
  match (before.made_by_stop(request), after.made_by_stop(request)) {
    (none, some(made)) => is_change and made == after.revision
    (some(made), none) => made <= after.forgotten_stop
    (was, now) => was == now
  }
}

fn records_start(before: State, after: State) -> Bool {
  is_start = after.setup.running and not before.setup.running
  after.recorded_since() == before.recorded_since()
    and after.started_at == if is_start { after.revision } else { before.started_at }
}
