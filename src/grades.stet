// Why cleaning more never makes a verdict worse. A grade says exactly how the adviser judges a
// food, in a form that lets a proof compare two advisers.
part of advice

pub proof fn cleaning_more_is_never_worse(
  menu: Menu,
  needs: Needs,
  less: List<Text>,
  more: List<Text>,
  dish: Text,
) {
  require every name in less { more.has(name) }
  claim if Adviser.new(menu, needs, less) returns first
      and Adviser.new(menu, needs, more) returns second
      and first.advise(dish) returns was
      and second.advise(dish) returns now {
    match was.verdict {
      :as_served => now.verdict is :as_served
      :with_changes(_) => now.verdict is :as_served | :with_changes(_)
      :unsuitable(_) => true
    }
  }

  if Adviser.new(menu, needs, less) returns first
      and Adviser.new(menu, needs, more) returns second {
    grades_rise(
      menu,
      first.diets,
      first.cleaned,
      second.cleaned,
      Food { name: dish },
      menu.recipe_order.size,
    )
  }
}

// The worst comes first.
spec type Grade = unsuitable | alterable | fine_after_cleaning | fine_without_cleaning

spec fn Grade.is_at_least(self, other: Grade) -> Bool { Int(self) >= Int(other) }

spec fn better(a: Grade, b: Grade) -> Grade {
  if a.is_at_least(b) { a } else { b }
}

// Returns what's known of the food once `count` recipes are judged.
spec fn grade(menu: Menu, diets: [Diet], cleaned: List<Text>, food: Food, count: Int) -> Grade {
  decreases max(count, 0)

  kitchen = menu.kitchen
  recipe = kitchen.recipes.get(food.name) else {
    is_fine = every diet in diets { not breaks(kitchen, :part(food), diet) }
    return if is_fine { :fine_without_cleaning } else { :unsuitable }
  }

  if count <= 0 or count > menu.recipe_order.size { return :unsuitable }

  earlier = grade(menu, diets, cleaned, food, count - 1)
  if menu.recipe_order[count - 1] != food.name { return earlier }

  can_skip_cleaning = every each in recipe.equipment { is_safe(kitchen, diets, :equipment(each)) }
    and every part in recipe.parts {
      grade(menu, diets, cleaned, Food { name: part }, count - 1)
        .is_at_least(:fine_without_cleaning)
    }

  if can_skip_cleaning { return :fine_without_cleaning }
  if not may_be_altered(kitchen, diets, cleaned, food.name) { return earlier }

  if every part in recipe.parts {
    grade(menu, diets, cleaned, Food { name: part }, count - 1).is_at_least(:fine_after_cleaning)
  } {
    return better(earlier, :fine_after_cleaning)
  }

  has_no_stuck_part = every part in recipe.parts {
    recipe.optional.has(part) or any each: Food {
      kitchen.allows(recipe, part, each)
        and grade(menu, diets, cleaned, each, count - 1).is_at_least(:alterable)
    }
  }

  has_part_to_keep = any part in recipe.parts {
    any each: Food {
      kitchen.allows(recipe, part, each)
        and grade(menu, diets, cleaned, each, count - 1).is_at_least(:alterable)
    }
  }

  if has_no_stuck_part and has_part_to_keep { better(earlier, :alterable) } else { earlier }
}

spec fn Adviser.agrees_with(self, food: Food, given: Grade) -> Bool {
  kitchen = @menu.kitchen
  is_suitable = is_judged_fine(kitchen, @diets, @fine_after_cleaning, food)
  is_judged_fine(kitchen, @diets, @fine_without_cleaning, food)
      == given.is_at_least(:fine_without_cleaning)
    and is_suitable == given.is_at_least(:fine_after_cleaning)
    and (is_suitable or @alterable.has(food.name)) == given.is_at_least(:alterable)
}

spec fn Adviser.has_judged(self, count: Int) -> Bool {
  every food: Food {
    @agrees_with(food, grade(@menu, @diets, @cleaned, food, count))
  }
}

spec fn Adviser.can_serve(self, recipe: Recipe, part: Str) -> Bool {
  has_serving(@menu.kitchen, @diets, @fine_after_cleaning, @alterable, recipe, part)
}

spec fn Adviser.has_fine_parts(self, recipe: Recipe, fine_recipes: Set<Text>) -> Bool {
  every part in recipe.parts {
    is_judged_fine(@menu.kitchen, @diets, fine_recipes, Food { name: part })
  }
}

// Returns the grade that the recipe would get if it were judged next.
spec fn Adviser.earned(self, recipe: Recipe) -> Grade {
  if recipe.equipment.all(each => not @carried.has(each))
      and @has_fine_parts(recipe, @fine_without_cleaning) {
    return :fine_without_cleaning
  }

  if recipe.made is :in_batch or not recipe.equipment.all(each => @can_use(each)) {
    return :unsuitable
  }

  if @has_fine_parts(recipe, @fine_after_cleaning) { return :fine_after_cleaning }

  is_alterable = every part in recipe.parts {
    recipe.optional.has(part) or @can_serve(recipe, part)
  } and any part in recipe.parts { @can_serve(recipe, part) }

  if is_alterable { :alterable } else { :unsuitable }
}
