// Why the adviser follows the grades, and why they only rise with more cleaning.
part of advice

// Says what the next recipe's grade will be, in terms of what the adviser holds so far.
proof fn next_grade(adviser: Adviser, position: Int, recipe: Recipe) {
  require 0 <= position < adviser.menu.recipe_order.size, adviser.has_judged(position)
  require adviser.menu.kitchen.recipes.get(adviser.menu.recipe_order[position]) is some(listed)
    and identical(listed, recipe)

  spec menu = adviser.menu
  spec diets = adviser.diets
  spec cleaned = adviser.cleaned
  claim every food: Food {
    earlier = grade(menu, diets, cleaned, food, position)
    grade(menu, diets, cleaned, food, position + 1)
      == if food.name == menu.recipe_order[position] {
        better(earlier, adviser.earned(recipe))
      } else {
        earlier
      }
  }

  prove every part in recipe.parts {
    adviser.can_serve(recipe, part) == any each: Food {
      menu.kitchen.allows(recipe, part, each)
        and grade(menu, diets, cleaned, each, position).is_at_least(:alterable)
    }
  }

  prove every part in recipe.parts {
    adviser.agrees_with(
      Food { name: part },
      grade(menu, diets, cleaned, Food { name: part }, position),
    )
  }

  prove every each in recipe.equipment {
    adviser.carried.has(each) != is_safe(menu.kitchen, diets, :equipment(each))
  }
}

proof fn grades_rise(
  menu: Menu,
  diets: [Diet],
  less: List<Text>,
  more: List<Text>,
  food: Food,
  count: Int,
) {
  require every name in less { more.has(name) }
  claim grade(menu, diets, more, food, count).is_at_least(grade(menu, diets, less, food, count))
  decreases max(count, 0)

  if count > 0 {
    prove every each: Food {
      grade(menu, diets, more, each, count - 1)
        .is_at_least(grade(menu, diets, less, each, count - 1))
    } by {
      grades_rise(menu, diets, less, more, each, count - 1)
    }
  }
}
