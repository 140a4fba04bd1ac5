// The random kitchens have to reach each of these cases, or the checks against the model would say
// nothing about it. Each test crosses off the cases that it comes to, and expects none to be left.
import random
import ./advice { Adviser, Obstacle, Verdict }
import ./comparison { Difference, Outcome }
import ./kitchen { Food, Kitchen }
import ./menu { Menu }
import ./model { swaps }
import ./profile
import ./random_kitchens {
  kitchens_per_seed, random_kitchen, random_needs, random_order, random_versions,
}
import ./trail { Step }

type RareAnswer =
  | contact_with_a_recipe_off_the_menu
  | contact_through_two_pieces_of_equipment
  | contact_with_a_second_alternate
  | offer_of_a_second_alternate
  | offer_of_a_nested_change
  | offer_that_withholds_an_omission
  | nothing_left

fn is_second_alternate(kitchen: Kitchen, food: Food) -> Bool {
  food.alternate is some(supplier) and supplier != kitchen.ingredients[food.name].alternates[0]
}

// Whether no dish on the menu could have this recipe in it, however it's ordered.
fn is_off_the_menu(kitchen: Kitchen, name: Text) -> Bool {
  kitchen.recipes.has(name)
    and not kitchen.dishes.has(name)
    and kitchen.recipes.all((_, recipe) => {
      not recipe.parts.any(part => swaps(kitchen, recipe, part).has(Food { name }))
    })
}

fn RareAnswer.is_in(self, kitchen: Kitchen, paths: [List<Step>], verdict: Verdict) -> Bool {
  contacts = paths.flat_map(path => path).filter_map(step => {
    if step is :contact(food) { food } else { none }
  })

  changes = if verdict is :with_changes(offered) { offered } else { [] }
  choices = changes.flat_map(change => change.choices)
  match self {
    :contact_with_a_recipe_off_the_menu => contacts.any(food => is_off_the_menu(kitchen, food.name))
    :contact_through_two_pieces_of_equipment =>
      paths.any(path => path.count(step => step is :equipment(_)) >= 2)
    :contact_with_a_second_alternate => contacts.any(food => is_second_alternate(kitchen, food))
    :offer_of_a_second_alternate =>
      choices.any(choice => choice is :serve(food) and is_second_alternate(kitchen, food))
    :offer_of_a_nested_change => choices.any(choice => choice is :alter(_))
    :offer_that_withholds_an_omission => changes.any(change => {
      kitchen.recipes[change.recipe].optional.has(change.part) and not change.choices.has(:omit)
    })
    :nothing_left => verdict is :unsuitable(obstacles)
      and obstacles.any(obstacle => obstacle.reason is :nothing_left(_))
  }
}

test "the random kitchens reach each rare warning and offer" {
  var rng = random.new(1), missing = RareAnswer.all.map(rare => rare)
  for _ in 0..20 * kitchens_per_seed {
    kitchen = random_kitchen(edit rng)
    menu = Menu(kitchen)
    adviser = Adviser(menu, random_needs(edit rng, kitchen))
    for dish in kitchen.dishes {
      warnings = profile.of(menu, dish).allergens.values()
      paths = warnings.flat_map(warning => warning.causes).map(cause => cause.path)
      verdict = adviser.advise(dish).verdict
      missing.retain(rare => not rare.is_in(kitchen, paths, verdict))
    }
  }

  expect missing == []
}

// An obstacle that cleaning leaves.
type RareObstacle =
  | batch_from_cleaned_equipment
  | contact_passed_on_from_cleaned_equipment
  | nothing_left_with_another_path

// `earlier` is what was in the way with nothing cleaned.
fn RareObstacle.is_in(self, obstacle: Obstacle, cleaned: [Text], earlier: [Obstacle]) -> Bool {
  is_by_cleaned = cleaned.any(name => obstacle.path.has(:equipment(name)))
  match self {
    :batch_from_cleaned_equipment => obstacle.reason is :in_batch(_) and is_by_cleaned
    :contact_passed_on_from_cleaned_equipment =>
      obstacle.reason is :shared_equipment(_) and is_by_cleaned
    :nothing_left_with_another_path => obstacle.reason is :nothing_left(_)
      and earlier.any(each => each.reason == obstacle.reason and each != obstacle)
  }
}

test "the random orders reach each rare obstacle" {
  var rng = random.new(1), missing = RareObstacle.all.map(rare => rare)
  for _ in 0..50 * kitchens_per_seed {
    (kitchen, order) = random_order(edit rng, true)
    menu = Menu(kitchen)
    usual = Adviser(menu, order.needs)
    adviser = Adviser(menu, order.needs, order.cleaned)
    for dish in kitchen.dishes {
      :unsuitable(obstacles) = adviser.advise(dish).verdict else continue
      :unsuitable(earlier) = usual.advise(dish).verdict else panic("cleaning made it worse")
      for obstacle in obstacles {
        missing.retain(rare => not rare.is_in(obstacle, order.cleaned, earlier))
      }
    }
  }

  expect missing == []
}

type RareChange =
  | dish_changed
  | dish_added
  | dish_removed
  | risk_worse
  | risk_better
  | risk_in_doubt
  | offer_no_longer_needed
  | offer_with_other_changes
  | offer_withdrawn

fn RareChange.is_in(self, outcome: Outcome) -> Bool {
  difference = if outcome is :changed(given) { given } else { Difference {} }
  directions = difference.risks.map((_, move) => move.direction)
  verdicts = difference.offers.map(offer => offer.advice.verdict)
  match self {
    :dish_changed => outcome is :changed(_)
    :dish_added => outcome is :added(_)
    :dish_removed => outcome is :removed
    :risk_worse => directions.has(:worse)
    :risk_better => directions.has(:better)
    :risk_in_doubt => directions.has(:in_doubt)
    :offer_no_longer_needed => verdicts.has(:as_served)
    :offer_with_other_changes => verdicts.any(verdict => verdict is :with_changes(_))
    :offer_withdrawn => verdicts.any(verdict => verdict is :unsuitable(_))
  }
}

test "the random versions reach each kind of change" {
  var rng = random.new(1), missing = RareChange.all.map(rare => rare)
  for _ in 0..20 * kitchens_per_seed {
    (before, after) = random_versions(edit rng)
    for entry in comparison.of(Menu(before), Menu(after)).dishes {
      missing.retain(rare => not rare.is_in(entry.outcome))
    }
  }

  expect missing == []
}
