// What the reader of a comparison is promised, in terms of what `labels` and `advise` say of each
// version of the kitchen.
part proofs/comparison_promises

import ./comparison {
  Comparison, Difference, Direction, Outcome, Scope, Move, are_entries, are_moves, is_difference,
  is_outcome,
}
import ./menu { Menu }
import ./profile { Profile }
import ./risk { Risk }

pub spec fn outcome_in(found: Comparison, dish: Str) -> Outcome? {
  found.dishes.first_where(entry => entry.dish == dish)?.outcome
}

// The next three correct a printed menu by hand, reading only the comparison. `was` is what that
// menu says of the dish, or none if it isn't on it.
pub spec fn stays_on_menu(found: Comparison, dish: Str, was: Profile?) -> Bool {
  match outcome_in(found, dish) {
    some(:added(_)) => true
    some(:removed) => false
    else => was is not none
  }
}

pub spec fn keeps_label(found: Comparison, dish: Str, was: Profile?, label: Str) -> Bool {
  had = was is some(given) and given.labels.has(label)
  match outcome_in(found, dish) {
    some(:added(given)) => given.labels.has(label)
    some(:changed(difference)) =>
      difference.gained.has(label) or (had and not difference.lost.has(label))
    else => had
  }
}

pub spec fn corrected_risk(found: Comparison, dish: Str, was: Profile?, substance: Str) -> Risk? {
  outcome = outcome_in(found, dish)
  if outcome is some(:added(given)) { return risk_in(given, substance) }
  if outcome is some(:changed(difference)) and difference.risks.get(substance) is some(move) {
    return move.to?.risk
  }

  if found.no_longer_tracked.has(substance) { none } else { risk_in(try was, substance) }
}

pub spec fn risk_in(given: Profile, substance: Str) -> Risk? {
  if given.allergens.get(substance) is some(warning) { return warning.risk }
  given.dietary.get(substance)?.risk
}

pub fn printed(menu: Menu, dish: Str) -> Profile? {
  profile.of(menu, dish) catch _ { none }
}

pub proof fn comparison_corrects_the_old_menu(
  before: Menu,
  after: Menu,
  scope: Scope,
  dish: Text,
  label: Text,
  substance: Text,
) {
  require scope.dishes.is_empty() or scope.dishes.has(dish)
  claim if comparison.of(before, after, scope) returns found
      and printed(before, dish) returns was
      and printed(after, dish) returns now {
    stays_on_menu(found, dish, was) == (now is not none)
      and if now is some(given) {
        keeps_label(found, dish, was, label) == given.labels.has(label)
          and corrected_risk(found, dish, was, substance) == risk_in(given, substance)
      }
  }

  if comparison.of(before, after, scope) returns found {
    outcome_is_right(before, after, scope, found, dish)
    printed_dish_is_profiled(before, dish, substance)
    printed_dish_is_profiled(after, dish, substance)
    match outcome_in(found, dish) {
      some(:changed(difference)) =>
        risk_is_reported(before, after, scope, dish, difference, substance)
      none => if after.kitchen.dishes.has(dish) {
        risk_is_reported(before, after, scope, dish, Difference {}, substance)
      }
      else => {}
    }
  }
}

// Whether the substance is listed just if it's still tracked and its risk moved, and in the right
// direction.
pub spec fn reports_risk(
  before: Menu,
  after: Menu,
  dish: Str,
  difference: Difference,
  substance: Str,
) -> Bool {
  is_tracked = after.kitchen.allergens.has(substance) or after.kitchen.dietary.has(substance)
  if profile.of(before, dish) returns was and profile.of(after, dish) returns now {
    from = risk_in(was, substance)
    to = risk_in(now, substance)
    match difference.risks.get(substance) {
      none => not is_tracked or from == to
      some(move) => is_tracked
        and move.from == from
        and move.to?.risk == to
        and is_direction(from, to, move.direction)
    }
  }
}

pub proof fn lost_information_is_never_better(
  before: Menu,
  after: Menu,
  scope: Scope,
  substance: Text,
) {
  claim if comparison.of(before, after, scope) returns found {
    every entry in found.dishes {
      if entry.outcome is :changed(difference) {
        reports_risk(before, after, entry.dish, difference, substance)
      }
    }
  }

  if comparison.of(before, after, scope) returns found {
    prove every entry in found.dishes {
      if entry.outcome is :changed(difference) {
        reports_risk(before, after, entry.dish, difference, substance)
      }
    } by {
      if entry.outcome is :changed(difference) {
        risk_is_reported(before, after, scope, entry.dish, difference, substance)
      }
    }
  }
}

// No warning at all is the least serious.
pub spec fn seriousness(risk: Risk?) -> Int {
  match risk {
    some(:contains) => 5
    some(:undeclared) => 4
    some(:may_contain) => 3
    some(:contact) => 2
    some(:undeclared_contact) => 1
    none => 0
  }
}

pub spec fn is_direction(from: Risk?, to: Risk?, direction: Direction) -> Bool {
  is_undeclared = to is some(:undeclared | :undeclared_contact)
  match direction {
    :in_doubt => is_undeclared and to != from
    :worse => not is_undeclared and seriousness(to) > seriousness(from)
    :better => not is_undeclared and seriousness(to) < seriousness(from)
  }
}
