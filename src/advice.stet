// Finds the omissions and substitutions that would make a dish meet a diner's needs.
//
// This file has the types, and the calls that a caller makes. Each job has a part of its own:
// needs.stet checks what the diner asks, judging.stet judges each recipe, and then either
// changes.stet lists the changes to a dish, or obstacles.stet says why there are none.
part needs, judging, changes, obstacles
part advice_terms, grades, proofs/advice, proofs/grades, proofs/obstacles

import json { Json }
import ./cleaning { OrderStep, OwnStep, is_carried_to, order_reaches_as_much }
import ./cleaning { order_reaches_no_more, own_step_is_reached, step_is_own_or_carried }
import ./findings { Finding, Rank, find_risks, first_to_show, is_found, is_real, rank }
import ./kitchen { Diet, Food, Kitchen, Recipe }
import ./menu { Menu }
import ./risk { Risk, breaks, contact_rank, is_tolerated, meets, risk_at }
import ./trail { Link, Step, Trail, follow, leads_to, reaches, served }
import ./trail { reaches_onward, reaches_through_next }

pub data Needs {
  avoid: List<Text> = [],   // Substances that the diner can't have, even as traces.
  labels: List<Text> = [],  // Labels that the plate has to earn.
}

pub Needs is Json

pub data Advice { dish: Text, verdict: Verdict }

pub Advice is Json

// The dish's own changes come first, and then those of each recipe that a choice alters.
pub type Verdict = as_served | with_changes(List<Change>) | unsuitable(List<Obstacle>)

// This part can't be served as usual. Any one of the choices will do.
pub data Change { recipe: Text, part: Text, choices: List<Choice> }

// `alter` serves a recipe with its own changes, which are in the same verdict.
pub type Choice = serve(Food) | alter(Text) | omit

// Something that no change gets rid of, with the most serious risk that it brings the diner.
pub data Obstacle { substance: Text, risk: Risk, path: List<Step>, reason: Reason }

// Each case names a step on the obstacle's path.
pub type Reason =
  | essential(Text)  // This ingredient isn't optional, and nothing suitable can replace it.
  | in_batch(Text)
  | shared_equipment(Text)
  | nothing_left(Text)  // Every part of this recipe would have to be left out.

// What a kitchen can do for one diner. Make it once, and then ask it about any number of dishes.
pub type Adviser {
  pub readonly menu: read Menu,
  pub readonly diets: List<Diet>,
  pub readonly cleaned: List<Text>,  // What the cook has to clean first, in the kitchen's order.

  // The worst that each piece of equipment carries, if it isn't fine. Equipment leads to much of
  // the kitchen, so it's searched just once, and not for each obstacle.
  carried: Map<Text, Obstacle>,

  // The recipes that are fine as they're usually served, even if nothing is cleaned. Whatever goes
  // into a batch has to be.
  fine_without_cleaning: Set<Text>,

  // Those, and the recipes that are fine as they're usually served once the cleaning is done.
  fine_after_cleaning: Set<Text>,

  // The other recipes that changes would make fine, each with a part that's never left out.
  alterable: Map<Text, Text>,
}
  claim every name in @menu.kitchen.equipment {
    @carried.has(name) != is_safe(@menu.kitchen, @diets, :equipment(name))
  }
  claim every name, obstacle in @carried {
    is_worst(@menu.kitchen, @diets, Step.equipment(name), obstacle)
  }
  claim every food: Food {
    if @fine_without_cleaning.has(food.name) { is_safe(@menu.kitchen, @diets, :part(food)) }
  }
  claim every food: Food {
    if @fine_after_cleaning.has(food.name) {
      is_safe_to_order(@menu.kitchen, @diets, @cleaned, :part(food))
    }
  }
  claim every name, _ in @alterable { may_be_altered(@menu.kitchen, @diets, @cleaned, name) }
  claim every name, kept in @alterable {
    @menu.kitchen.recipes.get(name) is some(recipe)
      and recipe.parts.has(kept)
      and every part in recipe.parts {
        (recipe.optional.has(part) and part != kept)
          or has_serving(@menu.kitchen, @diets, @fine_after_cleaning, @alterable, recipe, part)
      }
  }

// `clean` is the equipment that the cook will clean, or take afresh, when the order comes in. Fails
// if that or the needs name something that the kitchen lacks.
pub fn Adviser.new(menu: Menu, needs: Needs, clean: [Text] = []) -> Adviser {
  from menu

  claim succeeds == (are_known(menu.kitchen, needs) and are_equipment(menu.kitchen, clean))
  claim if succeeds {
    identical(result.menu, menu)
      and covers(menu.kitchen, result.diets, needs)
      and asks_no_more(menu.kitchen, result.diets, needs)
      and every name: Text { result.cleaned.has(name) == clean.has(name) }
      and if clean.is_empty() { result.cleaned.is_empty() }
  }

  claim if succeeds {
    result.diets == diets_for(menu.kitchen, needs) and result.has_judged(menu.recipe_order.size)
  }

  needs.check(menu)
  for name in clean { menu.check_equipment(name) }

  kitchen = menu.kitchen
  diets = diets_for(kitchen, needs)
  var adviser = Adviser {
    menu,
    diets,
    cleaned: kitchen.equipment_among(clean),
    carried: obstacles_by_equipment(kitchen, diets),
    fine_without_cleaning: Set(),
    fine_after_cleaning: Set(),
    alterable: Map(),
  }

  for position in 0..menu.recipe_order.size { adviser.judge(position) }
  adviser
}

pub fn Adviser.advise(self, dish: Str) -> Advice {
  claim succeeds == @menu.kitchen.dishes.has(dish)
  claim if succeeds { result.dish == dish }
  claim if succeeds {
    (result.verdict is :as_served) == @fine_after_cleaning.has(dish)
      and (result.verdict is :unsuitable(_))
        == not (@fine_after_cleaning.has(dish) or @alterable.has(dish))
  }

  claim if succeeds {
    @verdict_if_suitable(dish) returns verdict
      and verdict == if result.verdict is :unsuitable(_) { none } else { result.verdict }
  }

  claim if succeeds and result.verdict is :as_served {
    is_safe_to_order(@menu.kitchen, @diets, @cleaned, served(dish))
  }

  claim if succeeds and result.verdict is :with_changes(changes) {
    is_sound(@menu.kitchen, @diets, @cleaned, dish, changes)
  }

  claim if succeeds and result.verdict is :unsuitable(obstacles) {
    every obstacle in obstacles {
      has_worst_risk(@menu.kitchen, @diets, culprit(obstacle.reason, @cleaned), obstacle)
    }
  }

  Advice { dish, verdict: @verdict_if_suitable(dish) else :unsuitable(@obstacles(dish)) }
}

// Returns the verdict, or none if the dish is unsuitable. That's quicker than `advise`, since it
// doesn't look for the obstacles.
pub fn Adviser.verdict_if_suitable(self, dish: Str) -> Verdict? {
  @menu.check_dish(dish)
  if @fine_after_cleaning.has(dish) { return :as_served }
  if @alterable.has(dish) { :with_changes(@all_changes(dish)) } else { none }
}
