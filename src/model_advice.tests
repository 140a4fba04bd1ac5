// Checks advice against the model, on small random kitchens.
import random
import ./advice { Adviser, Change, Obstacle }
import ./kitchen { Declaration, Food, Ingredient, Kitchen, Recipe }
import ./menu { Menu }
import ./model {
  Order, Plate, bare, best_contacts, breaches, by_seriousness, can_meet, combine, cook, diets_of,
  end_of, expected_choices, expected_reasons, is_cleaned_away, meets, risk_of_step, shortest_sizes,
}
import ./model_labels { check_path }
import ./random_kitchens { kitchens_per_seed, random_cleaning, random_order }
import ./trail { Step }

// Returns every plate that a cook could make by following the changes.
pub fn offered_plates(kitchen: Kitchen, name: Text, changes: [Change]) -> List<Plate> {
  recipe = kitchen.recipes.get(name) else panic("only a recipe is altered")
  expect recipe.made == :to_order
  var plates: List<Plate> = [Plate { equipment: Set.of(recipe.equipment) }]
  for part in recipe.parts {
    change = changes.first_where(each => each.recipe == name and each.part == part)
    choices = change?.choices else [:serve(Food { name: part })]
    expect not choices.is_empty()
    plates = combine(plates, choices.flat_map(choice => match choice {
      :serve(food) => [cook(kitchen, food)]
      :alter(inner) => offered_plates(kitchen, inner, changes)
      :omit => [Plate {}]
    }))
  }

  expect plates.all(plate => not plate.products.is_empty())
  plates
}

fn check_changes(kitchen: Kitchen, dish: Text, changes: [Change], order: Order) {
  expect offered_plates(kitchen, dish, changes).all(plate => meets(kitchen, plate, order))
  for change in changes {
    expect not meets(kitchen, cook(kitchen, Food { name: change.part }), order)
    expect change.choices == expected_choices(kitchen, change, order)
    expect changes.count(each => each == change) == 1
    expect change.recipe == dish or changes.any(each => each.choices.has(:alter(change.recipe)))
  }
}

fn check_obstacle(kitchen: Kitchen, dish: Text, obstacle: Obstacle, order: Order) {
  (culprit, plate) = match obstacle.reason {
    :shared_equipment(name) => (Step.equipment(name), bare(name))
    :essential(name) | :in_batch(name) | :nothing_left(name) => {
      expect not can_meet(kitchen, Food { name }, order)
      (Step.part(Food { name }), cook(kitchen, Food { name }))
    }
  }

  check_path(kitchen, dish, obstacle.path)
  expect obstacle.path.has(culprit) and not is_cleaned_away(kitchen, obstacle.path, order.cleaned)
  expect risk_of_step(kitchen, end_of(obstacle.path), obstacle.substance) == obstacle.risk

  found = breaches(kitchen, plate, order)
  expect found.has((obstacle.substance, obstacle.risk))
  expect obstacle.risk == by_seriousness.first_where(risk => found.any(each => each.1 == risk))

  if obstacle.risk is :contact | :undeclared_contact {
    sizes = shortest_sizes(kitchen, culprit, order.cleaned)
    substances = diets_of(kitchen, order)
      .filter(diet => not diet.allows_traces)
      .flat_map(diet => diet.free_from)
    contacts = sizes.keys().flat_map(step => substances.map(substance => (step, substance)))
    expect best_contacts(kitchen, contacts, sizes).has((end_of(obstacle.path), obstacle.substance))
    expect obstacle.path.find(culprit) == obstacle.path.size - sizes[end_of(obstacle.path)]
  }
}

fn check_obstacles(kitchen: Kitchen, dish: Text, obstacles: [Obstacle], order: Order) {
  reasons = obstacles.map(obstacle => obstacle.reason)
  expected = Set.of(expected_reasons(kitchen, dish, order))
  expect Set.of(reasons) == expected and reasons.size == expected.size
  for obstacle in obstacles { check_obstacle(kitchen, dish, obstacle, order) }
}

test "advice matches the model, and misses no plate that would suit" (seed: u64) {
  var rng = random.new(seed)
  is_cleaning = each(false, true)
  for _ in 0..kitchens_per_seed {
    (kitchen, order) = random_order(edit rng, is_cleaning)
    menu = Menu(kitchen)
    adviser = Adviser(menu, order.needs, order.cleaned)
    for dish in kitchen.dishes {
      verdict = adviser.advise(dish).verdict
      expect (verdict is :as_served) == meets(kitchen, cook(kitchen, Food { name: dish }), order)
      expect (verdict is :unsuitable(_)) == not can_meet(kitchen, Food { name: dish }, order)
      match verdict {
        :as_served => {}
        :with_changes(changes) => check_changes(kitchen, dish, changes, order)
        :unsuitable(obstacles) => check_obstacles(kitchen, dish, obstacles, order)
      }
    }
  }
}

test "cleaning more never makes a verdict worse" (seed: u64) {
  var rng = random.new(seed)
  for _ in 0..kitchens_per_seed {
    (kitchen, order) = random_order(edit rng, true)
    menu = Menu(kitchen)
    less = Adviser(menu, order.needs, order.cleaned)
    more = Adviser(menu, order.needs, random_cleaning(edit rng) + order.cleaned)
    for dish in kitchen.dishes {
      match less.advise(dish).verdict {
        :as_served => expect more.advise(dish).verdict is :as_served
        :with_changes(_) => expect more.advise(dish).verdict is not :unsuitable(_)
        :unsuitable(_) => {}
      }
    }
  }
}

fn free_from_everything(kitchen: Kitchen) -> Ingredient {
  declaration = Declaration { contains: [], free_from: kitchen.allergens + kitchen.dietary }
  Ingredient { supplier: "Well", declarations: Map.of_pairs([("Well", declaration)]) }
}

// Does what a kitchen would have to do to get these obstacles out of the way.
fn without_obstacles(take kitchen: Kitchen, obstacles: [Obstacle]) -> Kitchen {
  kitchen.ingredients["water"] = free_from_everything(kitchen)
  for obstacle in obstacles {
    match obstacle.reason {
      :essential(name) => kitchen.ingredients[name] = free_from_everything(kitchen)
      :in_batch(name) => kitchen.recipes[name] = Recipe { made: :in_batch, parts: ["water"] }
      :nothing_left(name) => kitchen.recipes[name].parts.push("water")
      :shared_equipment(name) => for recipe in kitchen.recipes.keys() {
        kitchen.recipes[recipe].equipment.retain(each => each != name)
      }
    }
  }

  kitchen
}

test "a dish can be served once every obstacle that's listed is dealt with" (seed: u64) {
  var rng = random.new(seed)
  is_cleaning = each(false, true)
  for _ in 0..kitchens_per_seed {
    (kitchen, order) = random_order(edit rng, is_cleaning)
    menu = Menu(kitchen)
    adviser = Adviser(menu, order.needs, order.cleaned)
    for dish in kitchen.dishes {
      :unsuitable(obstacles) = adviser.advise(dish).verdict else continue
      expect can_meet(without_obstacles(kitchen, obstacles), Food { name: dish }, order)
    }
  }
}
