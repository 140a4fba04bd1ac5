// Why what holds of a comparison's entries holds of the dish that a reader looks up, and why an
// offer with the same choices as a sound one is sound.
part of promises

proof fn outcome_is_right(before: Menu, after: Menu, scope: Scope, found: Comparison, dish: Text) {
  require are_entries(before, after, scope, found.dishes), scope.includes(dish)
  claim if before.kitchen.dishes.has(dish) or after.kitchen.dishes.has(dish) {
    is_outcome(before, after, scope, dish, outcome_in(found, dish))
  } else {
    outcome_in(found, dish) is none
  }
}

proof fn printed_dish_is_profiled(menu: Menu, dish: Text, substance: Text) {
  claim if printed(menu, dish) returns card {
    match card {
      none => not menu.kitchen.dishes.has(dish)
      some(given) => menu.kitchen.dishes.has(dish)
        and profile.of(menu, dish) returns made
        and identical(given, made)
        and risk_in(given, substance) == given.warning(substance)?.risk
        and (risk_in(given, substance) is none
          or (menu.kitchen.allergens + menu.kitchen.dietary).has(substance))
    }
  }
}

proof fn risk_is_reported(
  before: Menu,
  after: Menu,
  scope: Scope,
  dish: Text,
  difference: Difference,
  substance: Text,
) {
  require is_difference(before, after, scope, dish, difference)
  claim reports_risk(before, after, dish, difference, substance)

  if profile.of(before, dish) returns was and profile.of(after, dish) returns now {
    move_is_right(
      was,
      now,
      after.kitchen.allergens + after.kitchen.dietary,
      difference.risks,
      substance,
    )
  }
}

proof fn move_is_right(
  was: Profile,
  now: Profile,
  substances: [Text],
  moves: Map<Text, Move>,
  substance: Text,
) {
  require are_moves(was, now, substances, moves)

  spec from = risk_in(was, substance)
  spec to = risk_in(now, substance)
  claim match moves.get(substance) {
    none => not substances.has(substance) or from == to
    some(move) => substances.has(substance)
      and move.from == from
      and move.to?.risk == to
      and is_direction(from, to, move.direction)
  }
}

proof fn outcome_needs_a_change(menu: Menu, scope: Scope, dish: Text, outcome: Outcome) {
  claim not is_outcome(menu, menu, scope, dish, outcome)

  if outcome is :changed(difference) and is_difference(menu, menu, scope, dish, difference) {
    if difference.offers.first() is some(offer) { offer_is_no_news(menu, scope.clean, offer, dish) }
    prove difference.offers.is_empty()
    prove difference.lost.first() is none and difference.gained.first() is none
    prove difference.risks.is_empty()
  }
}

proof fn offer_is_no_news(menu: Menu, clean: [Text], offer: ChangedOffer, dish: Text) {
  claim not is_offer_news(menu, menu, offer.need, clean, dish, offer)
}

// Whether the second changes have each choice of the first, for the same part.
spec fn has_choices_of(changes: [Change], others: [Change]) -> Bool {
  every change in changes {
    every choice in change.choices {
      any other in others {
        other.recipe == change.recipe and other.part == change.part and other.choices.has(choice)
      }
    }
  }
}

proof fn same_offer_is_sound(
  before: Kitchen,
  after: Menu,
  diets: [Diet],
  cleaned: List<Text>,
  dish: Text,
  offer: [Change],
  changes: [Change],
  taken: [Change],
) {
  require is_sound(after.kitchen, diets, cleaned, dish, changes),
    is_read_as(before, after.kitchen, offer, taken)
  require is_within(before, offer, after.kitchen, changes),
    is_within(after.kitchen, changes, before, offer)
  require every change in offer { not change.choices.is_empty() }
  claim is_sound(after.kitchen, diets, cleaned, dish, taken)

  prove every change in changes {
    every choice in change.choices {
      every listed: Choice {
        if is_same_choice(before, listed, after.kitchen, choice)
            or is_same_choice(after.kitchen, choice, before, listed) {
          as_taken(before, after.kitchen, listed) == choice
        }
      }
    }
  }

  prove has_choices_of(taken, changes)
  prove has_choices_of(changes, taken)

  same_choices_are_sound(after.kitchen, diets, cleaned, dish, changes, taken)
}

proof fn same_choices_are_sound(
  kitchen: Kitchen,
  diets: [Diet],
  cleaned: List<Text>,
  dish: Text,
  changes: [Change],
  taken: [Change],
) {
  require is_sound(kitchen, diets, cleaned, dish, changes),
    has_choices_of(taken, changes),
    has_choices_of(changes, taken)
  require every change in taken { not change.choices.is_empty() }
  claim is_sound(kitchen, diets, cleaned, dish, taken)

  prove every change in changes {
    any other in taken { other.recipe == change.recipe and other.part == change.part }
  } by {
    prove change.choices.has(change.choices[0])
  }

  prove every change in taken {
    any other in changes { other.recipe == change.recipe and other.part == change.part }
  } by {
    prove change.choices.has(change.choices[0])
  }
}

proof fn safe_advice_does_no_harm(
  menu: Menu,
  diets: [Diet],
  needs: Needs,
  cleaned: List<Text>,
  dish: Text,
  verdict: Verdict,
  food: Food,
  equipment: Text,
  substance: Text,
  depth: Int,
) {
  require is_safe_advice(menu.kitchen, diets, cleaned, verdict, dish), verdict is not :unsuitable(_)
  require covers(menu.kitchen, diets, needs)

  spec kitchen = menu.kitchen
  claim does_no_harm(kitchen, needs, cleaned, dish, verdict, food, equipment, substance, depth)

  nothing_is_hollow(kitchen, dish, depth)
  if verdict is :with_changes(changes) {
    something_is_plated(kitchen, diets, cleaned, changes, dish, dish, depth)
  }

  if may_be_served(kitchen, verdict, dish, food, depth) {
    served_food_is_safe(kitchen, diets, cleaned, verdict, dish, food, depth)
    safe_food_is_allowed(kitchen, diets, cleaned, needs, food, substance)
  }

  if ((may_touch(kitchen, verdict, dish, equipment, depth) and not cleaned.has(equipment))
        or was_touched_earlier(kitchen, verdict, dish, equipment, depth))
      and may_carry(kitchen, equipment, food, depth) {
    touched_equipment_is_safe(kitchen, diets, cleaned, verdict, dish, equipment, depth)
    carried_food_is_reached(kitchen, :equipment(equipment), equipment, food, depth)
    reached_food_is_allowed(
      kitchen,
      diets,
      needs,
      :equipment(equipment),
      :contact(food),
      food,
      substance,
    )
  }
}
