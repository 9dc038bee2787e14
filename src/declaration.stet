// The operator's file, which declares a controller's settings and the constraints on them.
import json { Json }
import ./meaning

// With these sizes and ranges, no sum or product of a constraint can overflow, and a refusal is
// worked out in a small part of a second.
const max_settings = 256
const max_constraints = 512
pub const max_terms = 32

pub type Value = Int where -2_147_483_648 <= it <= 2_147_483_647
pub type Step = Int where 1 <= it <= 2_147_483_647
pub type Distance = Int where 0 <= it <= 4_294_967_295
pub type Weight = Int where -1_000_000 <= it <= 1_000_000
pub type Total = Int where -1_000_000_000_000_000_000 <= it <= 1_000_000_000_000_000_000
pub type Factor = Decimal(4) where -100_000 <= it <= 100_000

// Its value is a multiple of `step`, from `min` to `max`. Every bound in this file is inclusive.
pub data Setting { unit: Text? = none, min: Value, max: Value, step: Step = 1, initial: Value }

pub data Term { of: Text, times: Weight = 1 }
pub data Sum { terms: List<Term>, min: Total? = none, max: Total? = none }

// `of` is at least `min` times `to`, and at most `max` times `to`.
pub data Ratio { of: Text, to: Text, min: Factor? = none, max: Factor? = none }

// One change moves the setting by at most `max`, so 0 locks it.
pub data ChangeLimit { of: Text, max: Distance }

pub type Rule = sum(Sum) | ratio(Ratio) | change(ChangeLimit)

pub data Constraint { name: Text, while_running: Bool = false, rule: Rule }

pub data Declaration { settings: Map<Text, Setting> = Map(), constraints: List<Constraint> = [] }
pub Declaration is Json

pub fn Rule.involves(self, name: Text) -> Bool {
  claim result == meaning.mentions(self, name)

  match self {
    :sum(sum) => sum.terms.any(term => term.of == name)
    :ratio(ratio) => ratio.of == name or ratio.to == name
    :change(limit) => limit.of == name
  }
}

pub data UnitSwap { setting: Text, was: Text, now: Text }

// Returns the settings that have one unit here, and had another in the earlier declaration.
pub fn Declaration.unit_swaps(self, earlier: Declaration) -> List<UnitSwap> {
  claim never panics
  claim result.is_empty() == meaning.keeps_units(earlier, self)
  claim meaning.lists_unit_swaps(result, earlier, self)

  var swaps = List<UnitSwap>()
  for name, setting in @settings {
    invariant every swap: UnitSwap {
      swaps.has(swap) == (meaning.is_unit_swap(swap, earlier, self) and not _rest.has(swap.setting))
    }

    if earlier.settings.get(name)?.unit is some(was) and setting.unit is some(now) and was != now {
      swaps.push(UnitSwap { setting: name, was, now })
    }
  }

  swaps
}

// ## Mistakes in the file

pub data Mistake { name: Text, reason: Literal }

pub fn Declaration.validate(self) fails Mistake {
  claim never panics
  claim succeeds == meaning.is_well_formed(self)

  if not (1 <= @settings.size <= max_settings) {
    fail Mistake { name: "settings", reason: "must have 1 to 256 items" }
  }

  if @constraints.size > max_constraints {
    fail Mistake { name: "constraints", reason: "must have at most 512 items" }
  }

  var seen = Set<Text>()
  for name in @settings.keys() + @constraints.map(each => each.name) {
    if not is_name(name) {
      fail Mistake { name, reason: "must be 1 to 64 letters, digits, hyphens or underscores" }
    }

    if not seen.add(name) { fail Mistake { name, reason: "is declared twice" } }
  }

  for name, setting in @settings {
    if setting.min > setting.max {
      fail Mistake { name, reason: "has a min that's over its max" }
    }
  }

  for constraint in @constraints {
    if @mistake_in(constraint.rule) is some(reason) {
      fail Mistake { name: constraint.name, reason }
    }
  }
}

// A name has no dot, so it can't be taken for a setting's own "NAME.range" or "NAME.step".
fn is_name(text: Str) -> Bool {
  claim result == meaning.is_good_name(text)

  1 <= text.size <= 64 and text.bytes.all(b => b.is_letter() or b.is_digit() or b is '_' | '-')
}

fn Declaration.mistake_in(self, rule: Rule) -> Literal? {
  claim (result is none) == meaning.is_good_rule(rule, self)

  unknown: Literal = "names a setting that isn't declared"
  match rule {
    :sum(sum) => {
      if not (1 <= sum.terms.size <= max_terms) { return "must have 1 to 32 terms" }
      if sum.terms.any(term => not @settings.has(term.of)) { return unknown }
      if sum.terms.any(term => term.times == 0) { return "has a term that's multiplied by 0" }
      mistake_in_bounds(sum.min, sum.max)
    }
    :ratio(ratio) => {
      if not @settings.has(ratio.of) { return unknown }
      divisor = @settings.get(ratio.to) else return unknown
      if ratio.of == ratio.to { return "compares a setting with itself" }
      if divisor.min < 0 { return "is a ratio to a setting that may be negative" }
      mistake_in_bounds(ratio.min?.units, ratio.max?.units)
    }
    :change(limit) => if not @settings.has(limit.of) { unknown } else { none }
  }
}

fn mistake_in_bounds(min: Int?, max: Int?) -> Literal? {
  match (min, max) {
    (none, none) => "needs a min or a max"
    (some(low), some(high)) if low > high => "has a min that's over its max"
    else => none
  }
}
