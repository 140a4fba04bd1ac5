// The terms of the adviser's claims. promises.stet says what they come to for a diner.
part of advice

pub spec fn are_equipment(kitchen: Kitchen, names: [Text]) -> Bool {
  names.all(name => kitchen.equipment.has(name))
}

// Whether nothing that can get into `start` breaks any of the diets.
pub spec fn is_safe(kitchen: Kitchen, diets: [Diet], start: Step) -> Bool {
  every diet in diets { meets(kitchen, start, diet) }
}

// The same, for an order that starts on clean equipment.
pub spec fn is_safe_to_order(
  kitchen: Kitchen,
  diets: [Diet],
  cleaned: List<Text>,
  start: Step,
) -> Bool {
  every end: OrderStep {
    if reaches(kitchen, OrderStep { step: start, cleaned }, end) {
      every diet in diets { not breaks(kitchen, end.step, diet) }
    }
  }
}

pub spec fn may_be_altered(
  kitchen: Kitchen,
  diets: [Diet],
  cleaned: List<Text>,
  name: Str,
) -> Bool {
  kitchen.recipes.get(name) is some(recipe)
    and recipe.made is :to_order
    and every each in recipe.equipment {
      cleaned.has(each) or is_safe(kitchen, diets, :equipment(each))
    }
}

// Whether the changes deal with every part of this recipe that isn't safe as it is.
pub spec fn is_dealt_with(
  kitchen: Kitchen,
  diets: [Diet],
  cleaned: List<Text>,
  changes: [Change],
  name: Str,
) -> Bool {
  may_be_altered(kitchen, diets, cleaned, name)
    and kitchen.recipes.get(name) is some(recipe)
    and every part in recipe.parts {
      is_safe_to_order(kitchen, diets, cleaned, served(part))
        or any change in changes { change.recipe == name and change.part == part }
    }
}

// Whether the kitchen allows the choice, and what it serves unaltered is safe.
pub spec fn is_fair(
  kitchen: Kitchen,
  diets: [Diet],
  cleaned: List<Text>,
  recipe: Recipe,
  part: Str,
  choice: Choice,
) -> Bool {
  match choice {
    :serve(food) =>
      kitchen.allows(recipe, part, food) and is_safe_to_order(kitchen, diets, cleaned, :part(food))
    :alter(name) => any food: Food { food.name == name and kitchen.allows(recipe, part, food) }
      and may_be_altered(kitchen, diets, cleaned, name)
    :omit => recipe.optional.has(part)
  }
}

pub spec fn can_be_made(
  kitchen: Kitchen,
  diets: [Diet],
  cleaned: List<Text>,
  change: Change,
) -> Bool {
  kitchen.recipes.get(change.recipe) is some(recipe)
    and recipe.made is :to_order
    and recipe.parts.has(change.part)
    and not change.choices.is_empty()
    and every choice in change.choices {
      is_fair(kitchen, diets, cleaned, recipe, change.part, choice)
    }
}

pub spec fn may_be_left_out(changes: [Change], recipe: Str, part: Str) -> Bool {
  any change in changes {
    change.recipe == recipe and change.part == part and change.choices.has(:omit)
  }
}

pub spec fn keeps_a_part(kitchen: Kitchen, changes: [Change], name: Str) -> Bool {
  kitchen.recipes.get(name) is some(recipe)
    and any part in recipe.parts { not may_be_left_out(changes, name, part) }
}

pub spec fn is_altered(changes: [Change], name: Str) -> Bool {
  any change in changes { change.choices.has(:alter(name)) }
}

// Whether changes can be made as they're written, and leave nothing unsafe on the plate. They only
// reach a recipe by way of others that are made to order, so they never reach into a batch.
pub spec fn is_sound(
  kitchen: Kitchen,
  diets: [Diet],
  cleaned: List<Text>,
  dish: Str,
  changes: [Change],
) -> Bool {
  is_dealt_with(kitchen, diets, cleaned, changes, dish)
    and every change in changes {
      can_be_made(kitchen, diets, cleaned, change)
        and (change.recipe == dish or is_altered(changes, change.recipe))
    }
    and every name: Text {
      if is_altered(changes, name) { is_dealt_with(kitchen, diets, cleaned, changes, name) }
    }
    and every name: Text {
      if name == dish or is_altered(changes, name) { keeps_a_part(kitchen, changes, name) }
    }
}

pub spec fn culprit(reason: Reason, cleaned: List<Text>) -> OrderStep {
  step: Step = match reason {
    :essential(name) | :in_batch(name) | :nothing_left(name) => :part(Food { name })
    :shared_equipment(name) => :equipment(name)
  }

  OrderStep { step, cleaned }
}

pub spec fn is_forbidden(diets: [Diet], substance: Str, risk: Risk) -> Bool {
  any diet in diets {
    diet.free_from.has(substance) and not is_tolerated(risk, diet)
  }
}

// Whether the obstacle's path ends at a risk that the diner can't take, and nothing that can get
// into `start` brings them a more serious one, or is a contact that ranks before it.
pub spec fn has_worst_risk<S: Link>(
  kitchen: Kitchen,
  diets: [Diet],
  start: S,
  obstacle: Obstacle,
) -> Bool {
  obstacle.path.last() is some(end)
    and any reached: S {
      reached.as_step() == end and reaches(kitchen, start, reached)
    }
    and risk_at(kitchen, end, obstacle.substance) == obstacle.risk
    and is_forbidden(diets, obstacle.substance, obstacle.risk)
    and every other: S {
      every substance: Text {
        if reaches(kitchen, start, other)
            and risk_at(kitchen, other.as_step(), substance) is some(risk)
            and is_forbidden(diets, substance, risk) {
          Int(obstacle.risk) <= Int(risk)
            and (not obstacle.risk.is_contact
              or contact_rank(kitchen, end, obstacle.substance)
                <= contact_rank(kitchen, other.as_step(), substance))
        }
      }
    }
}
