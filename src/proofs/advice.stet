// Why a recipe can be judged by its own parts and equipment.
part of advice

proof fn safe_if_next_steps_are(kitchen: Kitchen, diets: [Diet], start: Step) {
  claim if (every diet in diets { not breaks(kitchen, start, diet) }) and every next: Step {
    if leads_to(kitchen, start, next) { is_safe(kitchen, diets, next) }
  } {
    is_safe(kitchen, diets, start)
  }

  prove every end: Step {
    if reaches(kitchen, start, end) and end != start {
      any next: Step {
        leads_to(kitchen, start, next) and reaches(kitchen, next, end)
      }
    }
  } by {
    reaches_through_next(kitchen, start, end)
  }
}

pub proof fn cleaning_does_no_harm(
  kitchen: Kitchen,
  diets: [Diet],
  cleaned: List<Text>,
  start: Step,
) {
  claim if is_safe(kitchen, diets, start) { is_safe_to_order(kitchen, diets, cleaned, start) }

  spec order = OrderStep { step: start, cleaned }
  prove every end: OrderStep {
    if reaches(kitchen, order, end) { reaches(kitchen, start, end.step) }
  } by {
    order_reaches_no_more(kitchen, order, end)
  }
}

proof fn safe_if_parts_are(
  kitchen: Kitchen,
  diets: [Diet],
  cleaned: List<Text>,
  name: Text,
  recipe: Recipe,
) {
  require kitchen.recipes.get(name) is some(listed) and identical(listed, recipe)
  require every each in recipe.equipment { is_safe(kitchen, diets, :equipment(each)) }
  require every part in recipe.parts { is_safe(kitchen, diets, served(part)) }
  claim every food: Food {
    if food.name == name {
      is_safe(kitchen, diets, :part(food))
        and is_safe_to_order(kitchen, diets, cleaned, :part(food))
    }
  } by {
    safe_if_next_steps_are(kitchen, diets, :part(food))
    cleaning_does_no_harm(kitchen, diets, cleaned, :part(food))
  }
}

proof fn safe_to_order_if_parts_are(
  kitchen: Kitchen,
  diets: [Diet],
  cleaned: List<Text>,
  name: Text,
  recipe: Recipe,
) {
  require kitchen.recipes.get(name) is some(listed) and identical(listed, recipe)
  require may_be_altered(kitchen, diets, cleaned, name)
  require every part in recipe.parts { is_safe_to_order(kitchen, diets, cleaned, served(part)) }
  claim every food: Food {
    if food.name == name { is_safe_to_order(kitchen, diets, cleaned, :part(food)) }
  } by {
    food_is_safe_to_order(kitchen, diets, cleaned, food, recipe)
  }
}

proof fn food_is_safe_to_order(
  kitchen: Kitchen,
  diets: [Diet],
  cleaned: List<Text>,
  food: Food,
  recipe: Recipe,
) {
  require kitchen.recipes.get(food.name) is some(listed) and identical(listed, recipe)
  require may_be_altered(kitchen, diets, cleaned, food.name)
  require every part in recipe.parts { is_safe_to_order(kitchen, diets, cleaned, served(part)) }
  claim is_safe_to_order(kitchen, diets, cleaned, :part(food))

  spec order = OrderStep { step: :part(food), cleaned }
  prove every next: OrderStep {
    if order.leads_to(kitchen, next) { is_safe_to_order(kitchen, diets, cleaned, next.step) }
  } by {
    cleaning_does_no_harm(kitchen, diets, cleaned, next.step)

    // Cleaned equipment leads nowhere.
    prove every end: OrderStep {
      if next.step is :equipment(name) and cleaned.has(name) and reaches(kitchen, next, end) {
        end == next
      }
    }
  }

  prove every end: OrderStep {
    if reaches(kitchen, order, end) and end != order {
      any next: OrderStep {
        order.leads_to(kitchen, next) and reaches(kitchen, next, end)
      }
    }
  } by {
    reaches_through_next(kitchen, order, end)
  }
}

proof fn more_changes_keep(
  kitchen: Kitchen,
  diets: [Diet],
  cleaned: List<Text>,
  changes: [Change],
  more: [Change],
) {
  claim every name: Text {
    is_altered(changes + more, name) == (is_altered(changes, name) or is_altered(more, name))
  }

  claim every name: Text {
    if is_dealt_with(kitchen, diets, cleaned, changes, name)
        or is_dealt_with(kitchen, diets, cleaned, more, name) {
      is_dealt_with(kitchen, diets, cleaned, changes + more, name)
    }
  }
}
