// Why whatever is nested in a recipe is also at the end of a path.
part of promises

proof fn parts_are_reached(kitchen: Kitchen, dish: Text, inner: Text, depth: Int) {
  require is_made_with(kitchen, dish, inner, depth)
  claim reaches(kitchen, served(dish), served(inner))

  reaches_itself(kitchen, served(dish))
  deeper_parts_are_reached(kitchen, served(dish), dish, inner, depth)
}

proof fn deeper_parts_are_reached(
  kitchen: Kitchen,
  start: Step,
  whole: Text,
  inner: Text,
  depth: Int,
) {
  require reaches(kitchen, start, served(whole)), is_made_with(kitchen, whole, inner, depth)
  claim reaches(kitchen, start, served(inner))
  decreases max(depth, 0)

  if whole != inner and kitchen.recipes.get(whole) is some(recipe) {
    prove every part in recipe.parts {
      if is_made_with(kitchen, part, inner, depth - 1) { reaches(kitchen, start, served(inner)) }
    } by {
      reaches_next(kitchen, start, served(whole), served(part))
      deeper_parts_are_reached(kitchen, start, part, inner, depth - 1)
    }
  }
}

proof fn contacts_are_reached(kitchen: Kitchen, start: Step, whole: Food, inner: Food, depth: Int) {
  require reaches(kitchen, start, :contact(whole)), may_be_made_with(kitchen, whole, inner, depth)
  claim reaches(kitchen, start, :contact(inner))
  decreases max(depth, 0)

  if whole != inner and kitchen.recipes.get(whole.name) is some(recipe) {
    prove every part in recipe.parts {
      every food: Food {
        if kitchen.allows(recipe, part, food)
            and may_be_made_with(kitchen, food, inner, depth - 1) {
          reaches(kitchen, start, :contact(inner))
        }
      }
    } by {
      reaches_next(kitchen, start, :contact(whole), :contact(food))
      contacts_are_reached(kitchen, start, food, inner, depth - 1)
    }
  }
}

proof fn cooked_food_is_reached(
  kitchen: Kitchen,
  start: Step,
  equipment: Text,
  food: Food,
  depth: Int,
) {
  require reaches(kitchen, start, :equipment(equipment))
  require may_be_cooked_in(kitchen, food, equipment, depth)
  claim reaches(kitchen, start, :contact(food))

  prove every theirs: Text {
    if is_cooked_in(kitchen, theirs, equipment)
        and may_be_made_with(kitchen, Food { name: theirs }, food, depth) {
      reaches(kitchen, start, :contact(food))
    }
  } by {
    reaches_next(kitchen, start, :equipment(equipment), :contact(Food { name: theirs }))
    contacts_are_reached(kitchen, start, Food { name: theirs }, food, depth)
  }
}

proof fn carried_food_is_reached(
  kitchen: Kitchen,
  start: Step,
  equipment: Text,
  food: Food,
  depth: Int,
) {
  require reaches(kitchen, start, :equipment(equipment)), may_carry(kitchen, equipment, food, depth)
  claim reaches(kitchen, start, :contact(food))
  decreases max(depth, 0)

  if may_be_cooked_in(kitchen, food, equipment, depth) {
    cooked_food_is_reached(kitchen, start, equipment, food, depth)
  } else {
    prove every carrier: Food {
      every other: Text {
        if may_be_cooked_in(kitchen, carrier, equipment, depth)
            and is_cooked_in(kitchen, carrier.name, other)
            and may_carry(kitchen, other, food, depth - 1) {
          reaches(kitchen, start, :contact(food))
        }
      }
    } by {
      // The carrier is reached, and leads on to the other equipment.
      cooked_food_is_reached(kitchen, start, equipment, carrier, depth)
      reaches_next(kitchen, start, :contact(carrier), :equipment(other))
      carried_food_is_reached(kitchen, start, other, food, depth - 1)
    }
  }
}

proof fn trace_breaks_strict_diets(kitchen: Kitchen, step: Step, food: Food, substance: Text) {
  require step == :part(food) or step == :contact(food), may_have_traces(kitchen, food, substance)
  claim risk_at(kitchen, step, substance) is not none
  claim every diet: Diet {
    if diet.free_from.has(substance) and not diet.allows_traces { breaks(kitchen, step, diet) }
  }
}

proof fn reached_trace_is_owned_up_to(
  menu: Menu,
  dish: Text,
  step: Step,
  food: Food,
  substance: Text,
) {
  require menu.kitchen.dishes.has(dish), reaches(menu.kitchen, served(dish), step)
  require step == :part(food) or step == :contact(food)
  require may_have_traces(menu.kitchen, food, substance)
  claim owns_up_to(menu.kitchen, profile.of(menu, dish), substance)

  trace_breaks_strict_diets(menu.kitchen, step, food, substance)
}

// If the food is in the dish too, the dish contains the substance and no contact is shown.
proof fn reached_source_outranks_doubts(kitchen: Kitchen, dish: Step, food: Food, substance: Text) {
  require reaches(kitchen, dish, :contact(food)), is_declared_to_contain(kitchen, food, substance)
  claim every warning: Warning {
    if misses_nothing(kitchen, dish, substance, warning)
        and is_explained(kitchen, dish, substance, warning) {
      shows_only_sources(kitchen, substance, warning)
    }
  }

  prove risk_at(kitchen, :part(food), substance) == :contains
}

proof fn plated_food_is_safe(
  kitchen: Kitchen,
  diets: [Diet],
  cleaned: List<Text>,
  changes: [Change],
  dish: Text,
  whole: Text,
  food: Food,
  depth: Int,
) {
  require is_sound(kitchen, diets, cleaned, dish, changes),
    whole == dish or is_altered(changes, whole)
  require may_be_plated(kitchen, changes, whole, food, depth)
  claim is_safe_to_order(kitchen, diets, cleaned, :part(food))
  decreases max(depth, 0)

  prove every inner: Text {
    if depth > 0
        and is_chosen(changes, whole, :alter(inner))
        and may_be_plated(kitchen, changes, inner, food, depth - 1) {
      is_safe_to_order(kitchen, diets, cleaned, :part(food))
    }
  } by {
    plated_food_is_safe(kitchen, diets, cleaned, changes, dish, inner, food, depth - 1)
  }
}

// What `Adviser.advise` claims of its verdict.
spec fn is_safe_advice(
  kitchen: Kitchen,
  diets: [Diet],
  cleaned: List<Text>,
  verdict: Verdict,
  dish: Str,
) -> Bool {
  match verdict {
    :as_served => is_safe_to_order(kitchen, diets, cleaned, served(dish))
    :with_changes(changes) => is_sound(kitchen, diets, cleaned, dish, changes)
    :unsuitable(_) => true
  }
}

proof fn reached_step_is_safe(kitchen: Kitchen, diets: [Diet], start: Step, step: Step) {
  require is_safe(kitchen, diets, start), reaches(kitchen, start, step)
  claim is_safe(kitchen, diets, step)

  prove every end: Step {
    if reaches(kitchen, step, end) { reaches(kitchen, start, end) }
  } by {
    reaches_onward(kitchen, start, step, end)
  }
}

proof fn nested_food_is_safe(kitchen: Kitchen, diets: [Diet], food: Food, inner: Food, depth: Int) {
  require is_safe(kitchen, diets, :part(food)), is_in(kitchen, food, inner, depth)
  claim is_safe(kitchen, diets, :part(inner))

  if inner != food {
    parts_are_reached(kitchen, food.name, inner.name, depth)
    reached_step_is_safe(kitchen, diets, :part(food), :part(inner))
  }
}

proof fn safe_without_cleaning(kitchen: Kitchen, diets: [Diet], cleaned: List<Text>, start: Step) {
  require is_safe_to_order(kitchen, diets, cleaned, start)
  require is_past_cleaning(kitchen, OrderStep { step: start, cleaned })
  claim is_safe(kitchen, diets, start)

  prove every end: Step {
    if reaches(kitchen, start, end) {
      every diet in diets { not breaks(kitchen, end, diet) }
    }
  } by {
    order_reaches_as_much(kitchen, OrderStep { step: start, cleaned }, end)
  }
}

proof fn next_step_is_safe_to_order(
  kitchen: Kitchen,
  diets: [Diet],
  cleaned: List<Text>,
  food: Food,
  next: Step,
) {
  require is_safe_to_order(kitchen, diets, cleaned, :part(food))
  require leads_to(kitchen, :part(food), next)
  claim is_safe_to_order(kitchen, diets, cleaned, next)

  spec whole = OrderStep { step: :part(food), cleaned }
  spec inner = OrderStep { step: next, cleaned }
  if is_past_cleaning(kitchen, whole) {
    safe_without_cleaning(kitchen, diets, cleaned, whole.step)
    reaches_itself(kitchen, whole.step)
    reaches_next(kitchen, whole.step, whole.step, next)
    reached_step_is_safe(kitchen, diets, whole.step, next)
    cleaning_does_no_harm(kitchen, diets, cleaned, next)
  } else {
    reaches_itself(kitchen, whole)
    reaches_next(kitchen, whole, whole, inner)
    prove every end: OrderStep {
      if reaches(kitchen, inner, end) { reaches(kitchen, whole, end) }
    } by {
      reaches_onward(kitchen, whole, inner, end)
    }
  }
}

proof fn nested_food_is_safe_to_order(
  kitchen: Kitchen,
  diets: [Diet],
  cleaned: List<Text>,
  food: Food,
  inner: Food,
  depth: Int,
) {
  require is_safe_to_order(kitchen, diets, cleaned, :part(food)), is_in(kitchen, food, inner, depth)
  claim is_safe_to_order(kitchen, diets, cleaned, :part(inner))
  decreases max(depth, 0)

  if inner != food and kitchen.recipes.get(food.name) is some(recipe) {
    prove every part in recipe.parts {
      if is_made_with(kitchen, part, inner.name, depth - 1) {
        is_safe_to_order(kitchen, diets, cleaned, :part(inner))
      }
    } by {
      next_step_is_safe_to_order(kitchen, diets, cleaned, food, served(part))
      nested_food_is_safe_to_order(kitchen, diets, cleaned, Food { name: part }, inner, depth - 1)
    }
  }
}

proof fn served_food_is_safe(
  kitchen: Kitchen,
  diets: [Diet],
  cleaned: List<Text>,
  verdict: Verdict,
  dish: Text,
  inner: Food,
  depth: Int,
) {
  require is_safe_advice(kitchen, diets, cleaned, verdict, dish)
  require may_be_served(kitchen, verdict, dish, inner, depth)
  claim is_safe_to_order(kitchen, diets, cleaned, :part(inner))

  if verdict is :with_changes(changes) {
    prove every food: Food {
      if may_be_plated(kitchen, changes, dish, food, depth) and is_in(kitchen, food, inner, depth) {
        is_safe_to_order(kitchen, diets, cleaned, :part(inner))
      }
    } by {
      plated_food_is_safe(kitchen, diets, cleaned, changes, dish, dish, food, depth)
      nested_food_is_safe_to_order(kitchen, diets, cleaned, food, inner, depth)
    }
  } else {
    // As it's served, the dish itself is the one food on the plate.
    nested_food_is_safe_to_order(kitchen, diets, cleaned, Food { name: dish }, inner, depth)
  }
}

proof fn touched_equipment_is_safe(
  kitchen: Kitchen,
  diets: [Diet],
  cleaned: List<Text>,
  verdict: Verdict,
  dish: Text,
  equipment: Text,
  depth: Int,
) {
  require is_safe_advice(kitchen, diets, cleaned, verdict, dish)
  require (may_touch(kitchen, verdict, dish, equipment, depth) and not cleaned.has(equipment))
    or was_touched_earlier(kitchen, verdict, dish, equipment, depth)
  claim is_safe(kitchen, diets, :equipment(equipment))

  prove every mine: Food {
    if is_cooked_in(kitchen, mine.name, equipment)
        and not cleaned.has(equipment)
        and may_be_served(kitchen, verdict, dish, mine, depth) {
      is_safe(kitchen, diets, :equipment(equipment))
    }
  } by {
    served_food_is_safe(kitchen, diets, cleaned, verdict, dish, mine, depth)
    next_step_is_safe_to_order(kitchen, diets, cleaned, mine, :equipment(equipment))
    safe_without_cleaning(kitchen, diets, cleaned, :equipment(equipment))
  }

  // A batch is safe without any cleaning, and so is everything that it leads to.
  prove every batch: Food {
    every inner: Food {
      if kitchen.recipes.get(batch.name) is some(recipe)
          and recipe.made is :in_batch
          and may_be_served(kitchen, verdict, dish, batch, depth)
          and is_in(kitchen, batch, inner, depth)
          and is_cooked_in(kitchen, inner.name, equipment) {
        is_safe(kitchen, diets, :equipment(equipment))
      }
    }
  } by {
    served_food_is_safe(kitchen, diets, cleaned, verdict, dish, batch, depth)

    // The cleaning takes no path away from a batch.
    safe_without_cleaning(kitchen, diets, cleaned, :part(batch))
    nested_food_is_safe(kitchen, diets, batch, inner, depth)
    reaches_itself(kitchen, Step.part(inner))
    reaches_next(kitchen, Step.part(inner), :part(inner), :equipment(equipment))
    reached_step_is_safe(kitchen, diets, :part(inner), :equipment(equipment))
  }
}

proof fn reached_food_is_allowed(
  kitchen: Kitchen,
  diets: [Diet],
  needs: Needs,
  start: Step,
  step: Step,
  food: Food,
  substance: Text,
) {
  require covers(kitchen, diets, needs),
    is_safe(kitchen, diets, start),
    reaches(kitchen, start, step)
  require step == :part(food) or step == :contact(food)
  claim if cannot_have_traces(kitchen, needs, substance) {
    not may_have_traces(kitchen, food, substance)
  }

  claim if step is :part(_) and cannot_have(kitchen, needs, substance) {
    not may_have(kitchen, food, substance)
  }

  if may_have_traces(kitchen, food, substance) {
    trace_breaks_strict_diets(kitchen, step, food, substance)
  }
}

proof fn safe_food_is_allowed(
  kitchen: Kitchen,
  diets: [Diet],
  cleaned: List<Text>,
  needs: Needs,
  food: Food,
  substance: Text,
) {
  require covers(kitchen, diets, needs), is_safe_to_order(kitchen, diets, cleaned, :part(food))
  claim if cannot_have_traces(kitchen, needs, substance) {
    not may_have_traces(kitchen, food, substance)
  }

  claim if cannot_have(kitchen, needs, substance) { not may_have(kitchen, food, substance) }

  if not kitchen.recipes.has(food.name) {
    safe_without_cleaning(kitchen, diets, cleaned, :part(food))
    reaches_itself(kitchen, Step.part(food))
    reached_food_is_allowed(kitchen, diets, needs, :part(food), :part(food), food, substance)
  }
}

proof fn nothing_is_hollow(kitchen: Kitchen, whole: Text, depth: Int) {
  require has_no_empty_recipe(kitchen)
  claim not is_hollow(kitchen, whole, depth)
  decreases max(depth, 0)

  if depth > 0 and kitchen.recipes.get(whole) is some(recipe) {
    nothing_is_hollow(kitchen, recipe.parts[0], depth - 1)
  }
}

proof fn something_is_plated(
  kitchen: Kitchen,
  diets: [Diet],
  cleaned: List<Text>,
  changes: [Change],
  dish: Text,
  whole: Text,
  depth: Int,
) {
  require is_sound(kitchen, diets, cleaned, dish, changes),
    whole == dish or is_altered(changes, whole)
  require has_no_empty_recipe(kitchen)
  claim not may_be_empty(kitchen, changes, whole, depth)
  decreases max(depth, 0)

  prove every name: Text { not is_hollow(kitchen, name, depth) } by {
    nothing_is_hollow(kitchen, name, depth)
  }

  prove every inner: Text {
    if depth > 0 and is_altered(changes, inner) {
      not may_be_empty(kitchen, changes, inner, depth - 1)
    }
  } by {
    something_is_plated(kitchen, diets, cleaned, changes, dish, inner, depth - 1)
  }
}
