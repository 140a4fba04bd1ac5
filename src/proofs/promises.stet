// Why whatever is nested in a recipe is also at the end of a path.
part of promises

proof fn parts_are_reached(kitchen: Kitchen, dish: Text, inner: Text, depth: Int) {
  require is_made_with(kitchen, dish, inner, depth)
  claim reaches(kitchen, served(dish), served(inner))

  reaches_itself(kitchen, served(dish))
  deeper_parts_are_reached(kitchen, served(dish), dish, inner, depth)
}

proof fn deeper_parts_are_reached(
  kitchen: Kitchen,
  start: Step,
  whole: Text,
  inner: Text,
  depth: Int,
) {
  require reaches(kitchen, start, served(whole)), is_made_with(kitchen, whole, inner, depth)
  claim reaches(kitchen, start, served(inner))
  decreases max(depth, 0)

  if whole != inner and kitchen.recipes.get(whole) is some(recipe) {
    prove every part in recipe.parts {
      if is_made_with(kitchen, part, inner, depth - 1) { reaches(kitchen, start, served(inner)) }
    } by {
      reaches_next(kitchen, start, served(whole), served(part))
      deeper_parts_are_reached(kitchen, start, part, inner, depth - 1)
    }
  }
}

proof fn contacts_are_reached(kitchen: Kitchen, start: Step, whole: Food, inner: Food, depth: Int) {
  require reaches(kitchen, start, :contact(whole)), may_be_made_with(kitchen, whole, inner, depth)
  claim reaches(kitchen, start, :contact(inner))
  decreases max(depth, 0)

  if whole != inner and kitchen.recipes.get(whole.name) is some(recipe) {
    prove every part in recipe.parts {
      every food: Food {
        if kitchen.allows(recipe, part, food)
            and may_be_made_with(kitchen, food, inner, depth - 1) {
          reaches(kitchen, start, :contact(inner))
        }
      }
    } by {
      reaches_next(kitchen, start, :contact(whole), :contact(food))
      contacts_are_reached(kitchen, start, food, inner, depth - 1)
    }
  }
}

proof fn plated_food_is_safe(
  kitchen: Kitchen,
  diets: [Diet],
  changes: [Change],
  dish: Text,
  whole: Text,
  food: Food,
  depth: Int,
) {
  require is_sound(kitchen, diets, dish, changes), whole == dish or is_altered(changes, whole)
  require may_be_plated(kitchen, changes, whole, food, depth)
  claim is_safe(kitchen, diets, :part(food))
  decreases max(depth, 0)

  prove every inner: Text {
    if depth > 0
        and is_chosen(changes, whole, :alter(inner))
        and may_be_plated(kitchen, changes, inner, food, depth - 1) {
      is_safe(kitchen, diets, :part(food))
    }
  } by {
    plated_food_is_safe(kitchen, diets, changes, dish, inner, food, depth - 1)
  }
}

proof fn safe_food_is_free(
  kitchen: Kitchen,
  diets: [Diet],
  needs: Needs,
  food: Food,
  ingredient: Text,
  substance: Text,
  depth: Int,
) {
  require is_safe(kitchen, diets, :part(food)),
    covers(kitchen, diets, needs),
    needs.avoid.has(substance)
  claim is_free_from(kitchen, food, ingredient, substance, depth)

  reaches_itself(kitchen, :part(food))
  if food.alternate is none and is_made_with(kitchen, food.name, ingredient, depth) {
    parts_are_reached(kitchen, food.name, ingredient, depth)
  }
}

proof fn nothing_is_hollow(kitchen: Kitchen, whole: Text, depth: Int) {
  require has_no_empty_recipe(kitchen)
  claim not is_hollow(kitchen, whole, depth)
  decreases max(depth, 0)

  if depth > 0 and kitchen.recipes.get(whole) is some(recipe) {
    nothing_is_hollow(kitchen, recipe.parts[0], depth - 1)
  }
}

proof fn something_is_plated(
  kitchen: Kitchen,
  diets: [Diet],
  changes: [Change],
  dish: Text,
  whole: Text,
  depth: Int,
) {
  require is_sound(kitchen, diets, dish, changes), whole == dish or is_altered(changes, whole)
  require has_no_empty_recipe(kitchen)
  claim not may_be_empty(kitchen, changes, whole, depth)
  decreases max(depth, 0)

  prove every name: Text { not is_hollow(kitchen, name, depth) } by {
    nothing_is_hollow(kitchen, name, depth)
  }

  prove every inner: Text {
    if depth > 0 and is_altered(changes, inner) {
      not may_be_empty(kitchen, changes, inner, depth - 1)
    }
  } by {
    something_is_plated(kitchen, diets, changes, dish, inner, depth - 1)
  }
}
