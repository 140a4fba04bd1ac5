// What the reader of a comparison is promised, in terms of what `labels` and `advise` say of each
// version of the kitchen.
part of promises

pub spec fn outcome_in(found: Comparison, dish: Str) -> Outcome? {
  found.dishes.first_where(entry => entry.dish == dish)?.outcome
}

// The next three correct a printed menu by hand, reading only the comparison. `was` is what that
// menu says of the dish, or none if it isn't on it.
pub spec fn stays_on_menu(found: Comparison, dish: Str, was: Profile?) -> Bool {
  match outcome_in(found, dish) {
    some(:added(_)) => true
    some(:removed) => false
    else => was is not none
  }
}

pub spec fn keeps_label(found: Comparison, dish: Str, was: Profile?, label: Str) -> Bool {
  had = was is some(given) and given.labels.has(label)
  match outcome_in(found, dish) {
    some(:added(given)) => given.labels.has(label)
    some(:changed(difference)) =>
      difference.gained.has(label) or (had and not difference.lost.has(label))
    else => had
  }
}

pub spec fn corrected_risk(found: Comparison, dish: Str, was: Profile?, substance: Str) -> Risk? {
  outcome = outcome_in(found, dish)
  if outcome is some(:added(given)) { return risk_in(given, substance) }
  if outcome is some(:changed(difference)) and difference.risks.get(substance) is some(move) {
    return move.to?.risk
  }

  if found.no_longer_tracked.has(substance) { none } else { risk_in(try was, substance) }
}

pub spec fn risk_in(given: Profile, substance: Str) -> Risk? {
  if given.allergens.get(substance) is some(warning) { return warning.risk }
  given.dietary.get(substance)?.risk
}

pub fn printed(menu: Menu, dish: Str) -> Profile? {
  profile.of(menu, dish) catch _ { none }
}

pub proof fn comparison_corrects_the_old_menu(
  before: Menu,
  after: Menu,
  scope: Scope,
  dish: Text,
  label: Text,
  substance: Text,
) {
  require scope.dishes.is_empty() or scope.dishes.has(dish)
  claim if comparison.of(before, after, scope) returns found
      and printed(before, dish) returns was
      and printed(after, dish) returns now {
    stays_on_menu(found, dish, was) == (now is not none)
      and if now is some(given) {
        keeps_label(found, dish, was, label) == given.labels.has(label)
          and corrected_risk(found, dish, was, substance) == risk_in(given, substance)
      }
  }

  if comparison.of(before, after, scope) returns found {
    outcome_is_right(before, after, scope, found, dish)
    printed_dish_is_profiled(before, dish, substance)
    printed_dish_is_profiled(after, dish, substance)
    match outcome_in(found, dish) {
      some(:changed(difference)) =>
        risk_is_reported(before, after, scope, dish, difference, substance)
      none => if after.kitchen.dishes.has(dish) {
        risk_is_reported(before, after, scope, dish, Difference {}, substance)
      }
      else => {}
    }
  }
}

// Whether the substance is listed just if it's still tracked and its risk moved, and in the right
// direction.
pub spec fn reports_risk(
  before: Menu,
  after: Menu,
  dish: Str,
  difference: Difference,
  substance: Str,
) -> Bool {
  is_tracked = after.kitchen.allergens.has(substance) or after.kitchen.dietary.has(substance)
  if profile.of(before, dish) returns was and profile.of(after, dish) returns now {
    from = risk_in(was, substance)
    to = risk_in(now, substance)
    match difference.risks.get(substance) {
      none => not is_tracked or from == to
      some(move) => is_tracked
        and move.from == from
        and move.to?.risk == to
        and is_direction(from, to, move.direction)
    }
  }
}

pub proof fn lost_information_is_never_better(
  before: Menu,
  after: Menu,
  scope: Scope,
  substance: Text,
) {
  claim if comparison.of(before, after, scope) returns found {
    every entry in found.dishes {
      if entry.outcome is :changed(difference) {
        reports_risk(before, after, entry.dish, difference, substance)
      }
    }
  }

  if comparison.of(before, after, scope) returns found {
    prove every entry in found.dishes {
      if entry.outcome is :changed(difference) {
        reports_risk(before, after, entry.dish, difference, substance)
      }
    } by {
      if entry.outcome is :changed(difference) {
        risk_is_reported(before, after, scope, entry.dish, difference, substance)
      }
    }
  }
}

// No warning at all is the least serious.
pub spec fn seriousness(risk: Risk?) -> Int {
  match risk {
    some(:contains) => 5
    some(:undeclared) => 4
    some(:may_contain) => 3
    some(:contact) => 2
    some(:undeclared_contact) => 1
    none => 0
  }
}

pub spec fn is_direction(from: Risk?, to: Risk?, direction: Direction) -> Bool {
  is_undeclared = to is some(:undeclared | :undeclared_contact)
  match direction {
    :in_doubt => is_undeclared and to != from
    :worse => not is_undeclared and seriousness(to) > seriousness(from)
    :better => not is_undeclared and seriousness(to) < seriousness(from)
  }
}

pub proof fn nothing_changes_by_itself(menu: Menu, scope: Scope) {
  claim if comparison.of(menu, menu, scope) returns found { found == Comparison {} }

  if comparison.of(menu, menu, scope) returns found and found.dishes.first() is some(entry) {
    outcome_needs_a_change(menu, scope, entry.dish, entry.outcome)
  }
}

// `food` is anything that the new kitchen may serve or put in its equipment, and `filed_for` is the
// declaration that all its labels, warnings and advice go by.
pub proof fn no_former_declaration_returns_unseen(
  before: Menu,
  after: Menu,
  scope: Scope,
  food: Food,
  supplier: Text,
) {
  require after.kitchen.stocks(food), supplier_of(after.kitchen, food) == supplier
  require filed_for(after.kitchen, food) is not none
  claim if comparison.of(before, after, scope) returns found {
    found.back_in_use.has(Product { ingredient: food.name, supplier })
      == (before.kitchen.ingredients.get(food.name) is some(was) and was.former.has(supplier))
  }
}

pub spec fn lists_offer(found: Comparison, dish: Str, need: Need) -> Bool {
  outcome_in(found, dish) is some(:changed(difference))
    and difference.offers.any(offer => offer.need == need)
}

// Returns what a cook in the new kitchen takes for a choice in an old offer. That's the product
// from the supplier that the old offer showed, whether or not it's still the usual one.
pub spec fn as_taken(before: Kitchen, after: Kitchen, choice: Choice) -> Choice {
  :serve(food) = choice else return choice
  supplier = food.alternate else before.ingredients.get(food.name)?.supplier
  is_usual = supplier == after.ingredients.get(food.name)?.supplier
  :serve(Food { name: food.name, alternate: if is_usual { none } else { supplier } })
}

// Whether `taken` is the old offer, line for line, as that cook reads it.
pub spec fn is_read_as(before: Kitchen, after: Kitchen, offer: [Change], taken: [Change]) -> Bool {
  taken.size == offer.size and every i in 0..offer.size {
    taken[i].recipe == offer[i].recipe
      and taken[i].part == offer[i].part
      and taken[i].choices.size == offer[i].choices.size
      and every j in 0..offer[i].choices.size {
        taken[i].choices[j] == as_taken(before, after, offer[i].choices[j])
      }
  }
}

// The same, for any advice that counts as an offer. After cleaning, "suitable as served" does too.
pub spec fn is_offer_read_as(
  before: Kitchen,
  after: Kitchen,
  clean: [Text],
  offer: Verdict,
  taken: Verdict,
) -> Bool {
  match (offer, taken) {
    (:as_served, :as_served) => not clean.is_empty()
    (:with_changes(written), :with_changes(followed)) =>
      is_read_as(before, after, written, followed)
    else => false
  }
}

// Whether following this advice, after that cleaning, never serves the food or its traces to a
// diner who can't have them, and never leaves the plate empty.
pub spec fn does_no_harm(
  kitchen: Kitchen,
  needs: Needs,
  clean: [Text],
  dish: Str,
  verdict: Verdict,
  food: Food,
  equipment: Str,
  substance: Str,
  depth: Int,
) -> Bool {
  is_trace_ruled_out =
    cannot_have_traces(kitchen, needs, substance) and may_have_traces(kitchen, food, substance)
  is_ruled_out = is_trace_ruled_out
    or (cannot_have(kitchen, needs, substance) and may_have(kitchen, food, substance))
  is_touched = (may_touch(kitchen, verdict, dish, equipment, depth) and not clean.has(equipment))
    or was_touched_earlier(kitchen, verdict, dish, equipment, depth)
  has_food = match verdict {
    :as_served => not is_hollow(kitchen, dish, depth)
    :with_changes(changes) => not may_be_empty(kitchen, changes, dish, depth)
    :unsuitable(_) => false
  }

  has_food
    and not (is_ruled_out and may_be_served(kitchen, verdict, dish, food, depth))
    and not (is_trace_ruled_out and is_touched and may_carry(kitchen, equipment, food, depth))
}

pub proof fn unlisted_offer_still_meets_its_need(
  before: Menu,
  after: Menu,
  scope: Scope,
  need: Need,
  dish: Text,
  taken: Verdict,
  food: Food,
  equipment: Text,
  substance: Text,
  depth: Int,
) {
  require before.kitchen.dishes.has(dish), after.kitchen.dishes.has(dish)
  require scope.dishes.is_empty() or scope.dishes.has(dish)
  require is_compared(before.kitchen, after.kitchen, scope.diner, need)
  claim if comparison.of(before, after, scope) returns found
      and not lists_offer(found, dish, need)
      and Adviser.new(before, need.needs(), scope.clean) returns adviser
      and adviser.advise(dish) returns advice
      and is_offer_read_as(before.kitchen, after.kitchen, scope.clean, advice.verdict, taken) {
    does_no_harm(
      after.kitchen,
      need.needs(),
      scope.clean,
      dish,
      taken,
      food,
      equipment,
      substance,
      depth,
    )
  }

  if comparison.of(before, after, scope) returns found
      and not lists_offer(found, dish, need)
      and Adviser.new(before, need.needs(), scope.clean) returns adviser
      and adviser.advise(dish) returns advice
      and is_offer_read_as(before.kitchen, after.kitchen, scope.clean, advice.verdict, taken) {
    outcome_is_right(before, after, scope, found, dish)
    prove is_offer_news(before, after, need, scope.clean, dish, none)
    prove if scope.clean.first() is some(name) { adviser.cleaned.has(name) }
    if Comparer.new(before, after, need, scope.clean) returns comparer
        and comparer.after.advise(dish) returns now {
      spec diets = comparer.after.diets
      spec cleaned = comparer.after.cleaned
      prove is_same_offer(before.kitchen, advice.verdict, after.kitchen, now.verdict)
      if advice.verdict is :with_changes(offer)
          and now.verdict is :with_changes(changes)
          and taken is :with_changes(followed) {
        same_offer_is_sound(before.kitchen, after, diets, cleaned, dish, offer, changes, followed)
      }

      safe_advice_does_no_harm(
        after,
        diets,
        need.needs(),
        cleaned,
        dish,
        taken,
        food,
        equipment,
        substance,
        depth,
      )
    }
  }
}
