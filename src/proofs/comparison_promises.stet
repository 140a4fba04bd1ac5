// Why what holds of a comparison's entries holds of the dish that a reader looks up.
part of comparison_promises

proof fn outcome_is_right(before: Menu, after: Menu, scope: Scope, found: Comparison, dish: Text) {
  require are_entries(before, after, scope, found.dishes), scope.includes(dish)
  claim if before.kitchen.dishes.has(dish) or after.kitchen.dishes.has(dish) {
    is_outcome(before, after, scope, dish, outcome_in(found, dish))
  } else {
    outcome_in(found, dish) is none
  }
}

proof fn printed_dish_is_profiled(menu: Menu, dish: Text, substance: Text) {
  claim if printed(menu, dish) returns card {
    match card {
      none => not menu.kitchen.dishes.has(dish)
      some(given) => menu.kitchen.dishes.has(dish)
        and profile.of(menu, dish) returns made
        and identical(given, made)
        and risk_in(given, substance) == given.warning(substance)?.risk
        and (risk_in(given, substance) is none
          or (menu.kitchen.allergens + menu.kitchen.dietary).has(substance))
    }
  }
}

proof fn risk_is_reported(
  before: Menu,
  after: Menu,
  scope: Scope,
  dish: Text,
  difference: Difference,
  substance: Text,
) {
  require is_difference(before, after, scope, dish, difference)
  claim reports_risk(before, after, dish, difference, substance)

  if profile.of(before, dish) returns was and profile.of(after, dish) returns now {
    move_is_right(
      was,
      now,
      after.kitchen.allergens + after.kitchen.dietary,
      difference.risks,
      substance,
    )
  }
}

proof fn move_is_right(
  was: Profile,
  now: Profile,
  substances: [Text],
  moves: Map<Text, Move>,
  substance: Text,
) {
  require are_moves(was, now, substances, moves)

  spec from = risk_in(was, substance)
  spec to = risk_in(now, substance)
  claim match moves.get(substance) {
    none => not substances.has(substance) or from == to
    some(move) => substances.has(substance)
      and move.from == from
      and move.to?.risk == to
      and is_direction(from, to, move.direction)
  }

  prove from == was.warning(substance)?.risk and to == now.warning(substance)?.risk
  prove if from != to { is_direction(from, to, comparison.direction(from, to)) }
}
