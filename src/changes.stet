// Lists the changes that would make a dish suitable, once its recipes have been judged.
part of advice

// Returns the changes to the dish, and to each recipe that one of their choices alters.
fn Adviser.all_changes(self, dish: Str) -> List<Change> {
  proved require @alterable.has(dish)
  claim is_sound(@menu.kitchen, @diets, @cleaned, dish, result)

  var recipes = Set<Text>(), changes = List<Change>(), at = 0
  recipes.add(dish)
  while at < recipes.size {
    invariant at <= recipes.size
    invariant every name: Text {
      recipes.has(name) == (name == dish or is_altered(changes, name))
    }

    invariant every name in recipes { @alterable.has(name) }
    invariant every change in changes { @spares_kept_part(change) }
    invariant every i in 0..at {
      is_dealt_with(@menu.kitchen, @diets, @cleaned, changes, recipes.key_at(i))
    }

    invariant every change in changes {
      can_be_made(@menu.kitchen, @diets, @cleaned, change) and recipes.has(change.recipe)
    }

    more = @changes_to(recipes.key_at(at))
    proof more_changes_keep(@menu.kitchen, @diets, @cleaned, changes, more)
    recipes.extend(altered_by(more))
    changes.extend(more)
    at += 1
  }

  prove every name in recipes { keeps_a_part(@menu.kitchen, changes, name) } by {
    prove not may_be_left_out(changes, name, @alterable[name])
  }

  changes
}

spec fn Adviser.spares_kept_part(self, change: Change) -> Bool {
  if change.choices.has(:omit) { @alterable.get(change.recipe) != change.part } else { true }
}

fn Adviser.changes_to(self, name: Str) -> List<Change> {
  proved require @alterable.has(name)
  claim is_dealt_with(@menu.kitchen, @diets, @cleaned, result, name)
  claim every change in result {
    change.recipe == name
      and can_be_made(@menu.kitchen, @diets, @cleaned, change)
      and @spares_kept_part(change)
  }

  claim every inner: Text {
    if is_altered(result, inner) { @alterable.has(inner) }
  }

  recipe = @recipe(name)
  var changes = List<Change>()
  for part in recipe.parts {
    if @is_fine_after_cleaning(Food { name: part }) { continue }

    var choices = @servings(recipe, part)
    if recipe.optional.has(part) and @alterable.get(name) != part { choices.push(:omit) }
    changes.push(Change { recipe: name, part, choices })
  }

  changes
}

fn altered_by(changes: [Change]) -> List<Text> {
  claim every name: Text { result.has(name) == is_altered(changes, name) }

  var names = List<Text>()
  for change in changes {
    for choice in change.choices {
      if choice is :alter(name) { names.push(name) }
    }
  }

  names
}
