// Judges each recipe for one diner: whether it's fine as it is, or changes would make it so.
//
// No change to an order alters what the equipment carries, so a change to one part never makes
// another unsafe. Each part is therefore judged by itself, and no combinations have to be tried.
part of advice

// The recipe's parts and substitutes have to be judged first.
fn Adviser.judge(edit self, position: Size) {
  proved require position < @menu.recipe_order.size and @has_judged(position)
  claim @has_judged(position + 1)
  claim identical(@menu, old @menu) and @diets == old @diets and @cleaned == old @cleaned

  name = @menu.recipe_order[position]
  recipe = @recipe(name)
  proof next_grade(self, position, recipe)
  if not recipe.equipment.all(each => @can_use(each)) { return }

  if @can_make_without_cleaning(recipe) {
    proof safe_if_parts_are(@menu.kitchen, @diets, @cleaned, name, recipe)
    @fine_without_cleaning.add(name)
    @fine_after_cleaning.add(name)
  } else if @can_make_after_cleaning(recipe) {
    proof safe_to_order_if_parts_are(@menu.kitchen, @diets, @cleaned, name, recipe)
    @fine_after_cleaning.add(name)
  } else if @can_make_with_changes(recipe) and @part_to_keep(recipe) is some(part) {
    prove @earned(recipe) == :alterable
    @alterable[name] = part
  }
}

fn Adviser.recipe(self, name: Str) -> read Recipe {
  @menu.kitchen.recipes.get(name) else panic("only a recipe is judged or altered")
}

// Whether a recipe that's made to order can go in this equipment.
fn Adviser.can_use(self, equipment: Str) -> Bool {
  not @carried.has(equipment) or @cleaned.has(equipment)
}

// The next three say how a recipe could be made for the diner, best first, if its equipment can be
// used.
fn Adviser.can_make_without_cleaning(self, recipe: Recipe) -> Bool {
  claim if result {
    every each in recipe.equipment { is_safe(@menu.kitchen, @diets, :equipment(each)) }
      and every part in recipe.parts { is_safe(@menu.kitchen, @diets, served(part)) }
  }

  recipe.equipment.all(each => not @carried.has(each))
    and recipe.parts.all(part => @is_fine_without_cleaning(Food { name: part }))
}

fn Adviser.can_make_after_cleaning(self, recipe: Recipe) -> Bool {
  recipe.made is :to_order
    and recipe.parts.all(part => @is_fine_after_cleaning(Food { name: part }))
}

fn Adviser.can_make_with_changes(self, recipe: Recipe) -> Bool {
  claim result
    == (recipe.made is :to_order
      and every part in recipe.parts { recipe.optional.has(part) or @can_serve(recipe, part) })

  recipe.made is :to_order and not recipe.parts.any(part => @is_stuck(recipe, part))
}

// The next two say whether an ingredient, or a recipe that's already judged, is fine unchanged.
fn Adviser.is_fine_without_cleaning(self, food: Food) -> Bool {
  claim result == is_judged_fine(@menu.kitchen, @diets, @fine_without_cleaning, food)
  claim if result { is_safe(@menu.kitchen, @diets, :part(food)) }

  if @menu.kitchen.recipes.has(food.name) { return @fine_without_cleaning.has(food.name) }
  @is_fine_ingredient(food)
}

fn Adviser.is_fine_after_cleaning(self, food: Food) -> Bool {
  claim result == is_judged_fine(@menu.kitchen, @diets, @fine_after_cleaning, food)
  claim if result {
    is_safe_to_order(@menu.kitchen, @diets, @cleaned, :part(food))
  }

  if @menu.kitchen.recipes.has(food.name) { return @fine_after_cleaning.has(food.name) }
  @is_fine_ingredient(food)
}

// An ingredient goes in no equipment by itself, so cleaning makes no difference to it.
fn Adviser.is_fine_ingredient(self, food: Food) -> Bool {
  claim if result and not @menu.kitchen.recipes.has(food.name) {
    is_safe(@menu.kitchen, @diets, :part(food))
  }

  not @diets.any(diet => breaks(@menu.kitchen, :part(food), diet))
}

fn Adviser.is_stuck(self, recipe: Recipe, part: Str) -> Bool {
  not recipe.optional.has(part) and @servings(recipe, part).is_empty()
}

// An empty plate would meet any need, and a diner chooses for each part separately, so one part has
// to stay. If none would stay anyway, it's the first that can be replaced.
fn Adviser.part_to_keep(self, recipe: Recipe) -> Text? {
  claim if result is none {
    every part in recipe.parts { not @can_serve(recipe, part) }
  }

  claim if result is some(part) {
    recipe.parts.has(part)
      and has_serving(@menu.kitchen, @diets, @fine_after_cleaning, @alterable, recipe, part)
  }

  servable = recipe.parts.filter(part => not @servings(recipe, part).is_empty())
  servable.first_where(
    part => not recipe.optional.has(part) or @is_fine_after_cleaning(Food { name: part })
  ) else servable.first()
}

// Returns each way to put this part on the plate, beginning with the closest to the usual dish.
fn Adviser.servings(self, recipe: Recipe, part: Str) -> List<Choice> {
  claim every choice in result {
    is_fair(@menu.kitchen, @diets, @cleaned, recipe, part, choice)
  }

  claim not result.has(:omit) and every name: Text {
    if result.has(:alter(name)) { @alterable.has(name) }
  }

  claim result.is_empty()
    != has_serving(@menu.kitchen, @diets, @fine_after_cleaning, @alterable, recipe, part)

  var choices = List<Choice>()
  foods = @menu.kitchen.options(recipe, part)
  for done, food in foods {
    invariant choices.is_empty() == every each in foods[..done] {
      not @alterable.has(each.name)
        and not is_judged_fine(@menu.kitchen, @diets, @fine_after_cleaning, each)
    }

    if @is_fine_after_cleaning(food) {
      choices.push(:serve(food))
    } else if @alterable.has(food.name) {
      choices.push(:alter(food.name))
    }
  }

  choices
}

// Whether something that the kitchen allows as this part has been judged fine, or alterable.
spec fn has_serving(
  kitchen: Kitchen,
  diets: [Diet],
  fine_recipes: Set<Text>,
  alterable: Map<Text, Text>,
  recipe: Recipe,
  part: Str,
) -> Bool {
  any food: Food {
    kitchen.allows(recipe, part, food)
      and (alterable.has(food.name) or is_judged_fine(kitchen, diets, fine_recipes, food))
  }
}

spec fn is_judged_fine(
  kitchen: Kitchen,
  diets: [Diet],
  fine_recipes: Set<Text>,
  food: Food,
) -> Bool {
  if kitchen.recipes.has(food.name) { return fine_recipes.has(food.name) }
  every diet in diets { not breaks(kitchen, :part(food), diet) }
}
