// Takes up a new declaration, or says why the stored settings don't fit it.
part of state

// If several of these apply, it's the first that's reported.
pub type Misfit =
  | swaps_units(List<UnitSwap>)
  | drops_while_running(settings: List<Text>)
  | breaks(constraints: List<Text>)

// Takes up the operator's declaration at startup. Stored values are kept, and are never adjusted to
// fit. A new setting gets its initial value, and one that's no longer declared is dropped, unless
// the conveyor is running.
pub fn State.declare(edit self, declaration: Declaration) fails Misfit {
  spec is_new = declaration != (old @declaration).value
  claim if succeeds { @declaration.value == declaration }
  claim if succeeds and is_new {
    @revision == old @revision + 1
      and identical(@declaration.value, declaration)
      and is_well_formed(declaration)
      and keeps_units(old @declaration, declaration)
      and not drops_while_running(old @setup, declaration)
      and is_carried_over(declaration, old @setup, @setup)
      and satisfies(@declaration, @setup)
      and identical(@receipts, old @receipts)
      and @started_at == old @started_at
      and @recorded_since() == (old self).recorded_since()
  } else {
    identical(self, old self)
  }

  // It fails only for a reason, which it names.
  claim if fails Misfit.swaps_units(swaps) {
    not keeps_units(old @declaration, declaration)
      and lists_unit_swaps(swaps, old @declaration, declaration)
  }

  claim if fails Misfit.drops_while_running(names) {
    keeps_units(old @declaration, declaration)
      and drops_while_running(old @setup, declaration)
      and lists_dropped(names, old @setup, declaration)
  }

  claim if fails Misfit.breaks(_) { not drops_while_running(old @setup, declaration) }
  claim if fails Misfit.breaks(broken) {
    is_new and keeps_units(old @declaration, declaration) and any kept: Setup {
      is_carried_over(declaration, old @setup, kept)
        and not satisfies(declaration, kept)
        and broken == names_of_broken(declaration, kept, kept)
    }
  }

  if declaration == @declaration.value { return }
  declaration.validate() catch _ { panic("a declaration is validated when it's read") }

  swaps = declaration.unit_swaps(@declaration)
  if not swaps.is_empty() { fail Misfit.swaps_units(swaps) }

  dropped = @dropped_by(declaration)
  if @setup.running and not dropped.is_empty() { fail Misfit.drops_while_running(dropped) }

  var setup = Setup { running: @setup.running }
  for name, setting in declaration.settings {
    setup.values[name] = @setup.values.get(name) else setting.initial
  }

  // It's this setup that a refusal's names are about.
  prove is_carried_over(declaration, @setup, setup)

  broken = constraints.broken_at_rest(declaration, setup)
  if not broken.is_empty() { fail Misfit.breaks(broken) }

  @declaration = Frozen.of(declaration)
  @make_revision(setup)
}

// The settings that have a value now, and that this declaration leaves out.
pub fn State.dropped_by(self, declaration: Declaration) -> List<Text> {
  claim lists_dropped(result, @setup, declaration)

  @setup.values.keys().filter(name => not declaration.settings.has(name))
}
