// Finds the omissions and substitutions that would make a dish meet a diner's needs.
//
// No change to an order alters what the equipment carries, so a change to one part never makes
// another unsafe. Each part is therefore judged by itself, and no combinations have to be tried.
part grades, obstacles, proofs/advice, proofs/grades, proofs/obstacles

import json { Json }
import ./cleaning { OrderStep, OwnStep, is_carried_to, order_reaches_as_much }
import ./cleaning { order_reaches_no_more, own_step_is_reached, step_is_own_or_carried }
import ./findings { Finding, Rank, find_risks, first_to_show, is_found, is_real, rank }
import ./kitchen { Diet, Food, Kitchen, Recipe }
import ./menu { Menu, UnknownName }
import ./risk { Risk, breaks, contact_rank, is_tolerated, meets, risk_at }
import ./trail { Link, Step, Trail, follow, leads_to, reaches, served }
import ./trail { reaches_onward, reaches_through_next }

pub data Needs {
  avoid: List<Text> = [],   // Substances that the diner can't have, even as traces.
  labels: List<Text> = [],  // Labels that the plate has to earn.
}

pub Needs is Json

pub data Advice { dish: Text, verdict: Verdict }

pub Advice is Json

// The dish's own changes come first, and then those of each recipe that a choice alters.
pub type Verdict = as_served | with_changes(List<Change>) | unsuitable(List<Obstacle>)

// This part can't be served as usual. Any one of the choices will do.
pub data Change { recipe: Text, part: Text, choices: List<Choice> }

// `alter` serves a recipe with its own changes, which are in the same verdict.
pub type Choice = serve(Food) | alter(Text) | omit

// Something that no change gets rid of, with the most serious risk that it brings the diner.
pub data Obstacle { substance: Text, risk: Risk, path: List<Step>, reason: Reason }

// Each case names a step on the obstacle's path.
pub type Reason =
  | essential(Text)  // This ingredient isn't optional, and nothing suitable can replace it.
  | in_batch(Text)
  | shared_equipment(Text)
  | nothing_left(Text)  // Every part of this recipe would have to be left out.

// What a kitchen can do for one diner. Make it once, and then ask it about any number of dishes.
pub type Adviser {
  pub readonly menu: read Menu,
  pub readonly diets: List<Diet>,
  pub readonly cleaned: List<Text>,  // What the cook has to clean first, in the kitchen's order.

  // The worst that each piece of equipment carries, if it isn't fine. Equipment leads to much of
  // the kitchen, so it's searched just once, and not for each obstacle.
  carried: Map<Text, Obstacle>,

  safe_recipes: Set<Text>,  // Those that are fine even if nothing is cleaned, as a batch has to be.
  suitable: Set<Text>,      // Those that are fine as they're usually served, after the cleaning.

  // The other recipes that changes would make fine, each with a part that's never left out.
  alterable: Map<Text, Text>,
}
  claim every name in @menu.kitchen.equipment {
    @carried.has(name) != is_safe(@menu.kitchen, @diets, :equipment(name))
  }
  claim every name, obstacle in @carried {
    is_worst(@menu.kitchen, @diets, Step.equipment(name), obstacle)
  }
  claim every food: Food {
    if @safe_recipes.has(food.name) { is_safe(@menu.kitchen, @diets, :part(food)) }
  }
  claim every food: Food {
    if @suitable.has(food.name) {
      is_safe_to_order(@menu.kitchen, @diets, @cleaned, :part(food))
    }
  }
  claim every name, _ in @alterable { may_be_altered(@menu.kitchen, @diets, @cleaned, name) }
  claim every name, kept in @alterable {
    @menu.kitchen.recipes.get(name) is some(recipe)
      and recipe.parts.has(kept)
      and every part in recipe.parts {
        (recipe.optional.has(part) and part != kept)
          or has_serving(@menu.kitchen, @diets, @suitable, @alterable, recipe, part)
      }
  }

// Whether something that the kitchen allows as this part has been judged fine, or alterable.
spec fn has_serving(
  kitchen: Kitchen,
  diets: [Diet],
  suitable: Set<Text>,
  alterable: Map<Text, Text>,
  recipe: Recipe,
  part: Str,
) -> Bool {
  any food: Food {
    kitchen.allows(recipe, part, food)
      and (alterable.has(food.name) or is_judged_fine(kitchen, diets, suitable, food))
  }
}

spec fn is_judged_fine(kitchen: Kitchen, diets: [Diet], suitable: Set<Text>, food: Food) -> Bool {
  if kitchen.recipes.has(food.name) { return suitable.has(food.name) }
  every diet in diets { not breaks(kitchen, :part(food), diet) }
}

// Whether nothing that can get into `start` breaks any of the diets.
pub spec fn is_safe(kitchen: Kitchen, diets: [Diet], start: Step) -> Bool {
  every diet in diets { meets(kitchen, start, diet) }
}

// The same, for an order that starts on clean equipment.
pub spec fn is_safe_to_order(
  kitchen: Kitchen,
  diets: [Diet],
  cleaned: List<Text>,
  start: Step,
) -> Bool {
  every end: OrderStep {
    if reaches(kitchen, OrderStep { step: start, cleaned }, end) {
      every diet in diets { not breaks(kitchen, end.step, diet) }
    }
  }
}

pub spec fn may_be_altered(
  kitchen: Kitchen,
  diets: [Diet],
  cleaned: List<Text>,
  name: Str,
) -> Bool {
  kitchen.recipes.get(name) is some(recipe)
    and recipe.made is :to_order
    and every each in recipe.equipment {
      cleaned.has(each) or is_safe(kitchen, diets, :equipment(each))
    }
}

// Whether the changes deal with every part of this recipe that isn't safe as it is.
pub spec fn is_dealt_with(
  kitchen: Kitchen,
  diets: [Diet],
  cleaned: List<Text>,
  changes: [Change],
  name: Str,
) -> Bool {
  may_be_altered(kitchen, diets, cleaned, name)
    and kitchen.recipes.get(name) is some(recipe)
    and every part in recipe.parts {
      is_safe_to_order(kitchen, diets, cleaned, served(part))
        or any change in changes { change.recipe == name and change.part == part }
    }
}

// Whether the kitchen allows the choice, and what it serves unaltered is safe.
pub spec fn is_fair(
  kitchen: Kitchen,
  diets: [Diet],
  cleaned: List<Text>,
  recipe: Recipe,
  part: Str,
  choice: Choice,
) -> Bool {
  match choice {
    :serve(food) =>
      kitchen.allows(recipe, part, food) and is_safe_to_order(kitchen, diets, cleaned, :part(food))
    :alter(name) => any food: Food { food.name == name and kitchen.allows(recipe, part, food) }
      and may_be_altered(kitchen, diets, cleaned, name)
    :omit => recipe.optional.has(part)
  }
}

pub spec fn can_be_made(
  kitchen: Kitchen,
  diets: [Diet],
  cleaned: List<Text>,
  change: Change,
) -> Bool {
  kitchen.recipes.get(change.recipe) is some(recipe)
    and recipe.made is :to_order
    and recipe.parts.has(change.part)
    and not change.choices.is_empty()
    and every choice in change.choices {
      is_fair(kitchen, diets, cleaned, recipe, change.part, choice)
    }
}

pub spec fn may_be_left_out(changes: [Change], recipe: Str, part: Str) -> Bool {
  any change in changes {
    change.recipe == recipe and change.part == part and change.choices.has(:omit)
  }
}

pub spec fn keeps_a_part(kitchen: Kitchen, changes: [Change], name: Str) -> Bool {
  kitchen.recipes.get(name) is some(recipe)
    and any part in recipe.parts { not may_be_left_out(changes, name, part) }
}

pub spec fn is_altered(changes: [Change], name: Str) -> Bool {
  any change in changes { change.choices.has(:alter(name)) }
}

// Fails if the needs name something that the kitchen doesn't track, since every dish would pass.
// `clean` is the equipment that the cook will clean, or take afresh, when the order comes in.
pub fn Adviser.new(menu: Menu, needs: Needs, clean: [Text] = []) -> Adviser {
  from menu

  claim succeeds == (are_known(menu.kitchen, needs) and are_equipment(menu.kitchen, clean))
  claim if succeeds {
    identical(result.menu, menu)
      and covers(menu.kitchen, result.diets, needs)
      and asks_no_more(menu.kitchen, result.diets, needs)
      and every name: Text { result.cleaned.has(name) == clean.has(name) }
      and if clean.is_empty() { result.cleaned.is_empty() }
  }

  claim if succeeds {
    result.diets == diets_for(menu.kitchen, needs) and result.has_judged(menu.recipe_order.size)
  }

  kitchen = menu.kitchen
  diets = diets_for(kitchen, needs)
  for name in clean { menu.check_equipment(name) }

  var adviser = Adviser {
    menu,
    diets,
    cleaned: kitchen.equipment_among(clean),
    carried: obstacles_by_equipment(kitchen, diets),
    safe_recipes: Set(),
    suitable: Set(),
    alterable: Map(),
  }

  for position in 0..menu.recipe_order.size { adviser.judge(position) }
  adviser
}

pub spec fn are_known(kitchen: Kitchen, needs: Needs) -> Bool {
  needs.avoid.all(name => kitchen.allergens.has(name) or kitchen.dietary.has(name))
    and needs.labels.all(name => kitchen.labels.has(name))
}

pub spec fn are_equipment(kitchen: Kitchen, names: [Text]) -> Bool {
  names.all(name => kitchen.equipment.has(name))
}

// Whether the diets hold each of the diner's needs.
pub spec fn covers(kitchen: Kitchen, diets: [Diet], needs: Needs) -> Bool {
  diets.has(Diet { free_from: needs.avoid, allows_traces: false })
    and every name in needs.labels { kitchen.labels.get(name) is some(label) and diets.has(label) }
}

// Whether each of the diets is one of the diner's needs.
pub spec fn asks_no_more(kitchen: Kitchen, diets: [Diet], needs: Needs) -> Bool {
  every diet in diets {
    diet == Diet { free_from: needs.avoid, allows_traces: false }
      or any name in needs.labels { kitchen.labels.get(name) == diet }
  }
}

// Fails if the needs name something that the kitchen lacks.
pub fn diets_for(kitchen: Kitchen, needs: Needs) -> List<Diet> {
  claim if succeeds {
    covers(kitchen, result, needs) and asks_no_more(kitchen, result, needs)
  }

  claim succeeds == are_known(kitchen, needs)

  for name in needs.avoid {
    if not kitchen.substances().has(name) {
      fail UnknownName { name, expected: "a substance that this kitchen tracks" }
    }
  }

  var diets: List<Diet> = [Diet { free_from: needs.avoid }]
  for name in needs.labels {
    label = kitchen.labels.get(name) else fail UnknownName { name, expected: "a defined label" }
    diets.push(label)
  }

  diets
}

fn breaks_any(kitchen: Kitchen, step: Step, diets: [Diet]) -> Bool {
  diets.any(diet => breaks(kitchen, step, diet))
}

// The recipe's parts and substitutes have to be judged first.
fn Adviser.judge(edit self, position: Size) {
  proved require position < @menu.recipe_order.size and @has_judged(position)
  claim @has_judged(position + 1)
  claim identical(@menu, old @menu) and @diets == old @diets and @cleaned == old @cleaned

  name = @menu.recipe_order[position]
  recipe = @recipe(name)
  proof next_grade(self, position, recipe)
  if not recipe.equipment.all(each => @can_use(each)) { return }

  if @needs_no_cleaning(recipe) {
    prove every food: Food {
      if food.name == name {
        is_safe(@menu.kitchen, @diets, :part(food))
          and is_safe_to_order(@menu.kitchen, @diets, @cleaned, :part(food))
      }
    } by {
      prove every next: Step {
        if leads_to(@menu.kitchen, :part(food), next) { is_safe(@menu.kitchen, @diets, next) }
      }

      safe_if_next_steps_are(@menu.kitchen, @diets, :part(food))
      cleaning_does_no_harm(@menu.kitchen, @diets, @cleaned, :part(food))
    }

    @safe_recipes.add(name)
    @suitable.add(name)
  } else if recipe.made is :to_order and recipe.parts.all(part => @suits(Food { name: part })) {
    prove every food: Food {
      if food.name == name {
        is_safe_to_order(@menu.kitchen, @diets, @cleaned, :part(food))
      }
    } by {
      safe_to_order_if_parts_are(@menu.kitchen, @diets, @cleaned, food, recipe)
    }

    @suitable.add(name)
  } else if @can_alter(recipe) and @part_to_keep(recipe) is some(part) {
    prove @earned(recipe) == 1
    @alterable[name] = part
  }
}

fn Adviser.recipe(self, name: Str) -> read Recipe {
  @menu.kitchen.recipes.get(name) else panic("only a recipe is judged or altered")
}

// Whether a recipe that's made to order can go in this equipment.
fn Adviser.can_use(self, equipment: Str) -> Bool {
  not @carried.has(equipment) or @cleaned.has(equipment)
}

fn Adviser.needs_no_cleaning(self, recipe: Recipe) -> Bool {
  claim if result {
    every each in recipe.equipment { is_safe(@menu.kitchen, @diets, :equipment(each)) }
      and every part in recipe.parts { is_safe(@menu.kitchen, @diets, served(part)) }
  }

  recipe.equipment.all(each => not @carried.has(each))
    and recipe.parts.all(part => @is_fine(Food { name: part }, @safe_recipes))
}

fn Adviser.suits(self, food: Food) -> Bool {
  claim if result {
    is_safe_to_order(@menu.kitchen, @diets, @cleaned, :part(food))
  }

  claim result == is_judged_fine(@menu.kitchen, @diets, @suitable, food)

  @is_fine(food, @suitable)
}

fn Adviser.is_fine(self, food: Food, fine_recipes: Set<Text>) -> Bool {
  claim result == is_judged_fine(@menu.kitchen, @diets, fine_recipes, food)
  claim if result and not @menu.kitchen.recipes.has(food.name) {
    is_safe(@menu.kitchen, @diets, :part(food))
  }

  if @menu.kitchen.recipes.has(food.name) { return fine_recipes.has(food.name) }
  not breaks_any(@menu.kitchen, :part(food), @diets)
}

fn Adviser.can_alter(self, recipe: Recipe) -> Bool {
  claim result
    == (recipe.made is :to_order
      and every part in recipe.parts { recipe.optional.has(part) or @can_serve(recipe, part) })

  recipe.made is :to_order and not recipe.parts.any(part => @is_stuck(recipe, part))
}

fn Adviser.is_stuck(self, recipe: Recipe, part: Str) -> Bool {
  not recipe.optional.has(part) and @servings(recipe, part).is_empty()
}

// An empty plate would meet any need, and a diner chooses for each part separately, so one part has
// to stay. If none would stay anyway, it's the first that can be replaced.
fn Adviser.part_to_keep(self, recipe: Recipe) -> Text? {
  claim if result is none {
    every part in recipe.parts { not @can_serve(recipe, part) }
  }

  claim if result is some(part) {
    recipe.parts.has(part)
      and has_serving(@menu.kitchen, @diets, @suitable, @alterable, recipe, part)
  }

  servable = recipe.parts.filter(part => not @servings(recipe, part).is_empty())
  servable.first_where(part => not recipe.optional.has(part) or @suits(Food { name: part }))
    else servable.first()
}

// Returns each way to put this part on the plate, beginning with the closest to the usual dish.
fn Adviser.servings(self, recipe: Recipe, part: Str) -> List<Choice> {
  claim every choice in result {
    is_fair(@menu.kitchen, @diets, @cleaned, recipe, part, choice)
  }

  claim not result.has(:omit) and every name: Text {
    if result.has(:alter(name)) { @alterable.has(name) }
  }

  claim result.is_empty() != has_serving(@menu.kitchen, @diets, @suitable, @alterable, recipe, part)

  var choices = List<Choice>()
  foods = @menu.kitchen.options(recipe, part)
  for done, food in foods {
    invariant choices.is_empty() == every each in foods[..done] {
      not @alterable.has(each.name) and not is_judged_fine(@menu.kitchen, @diets, @suitable, each)
    }

    if @suits(food) {
      choices.push(:serve(food))
    } else if @alterable.has(food.name) {
      choices.push(:alter(food.name))
    }
  }

  choices
}

// Whether changes can be made as they're written, and leave nothing unsafe on the plate. They only
// reach a recipe by way of others that are made to order, so they never reach into a batch.
pub spec fn is_sound(
  kitchen: Kitchen,
  diets: [Diet],
  cleaned: List<Text>,
  dish: Str,
  changes: [Change],
) -> Bool {
  is_dealt_with(kitchen, diets, cleaned, changes, dish)
    and every change in changes {
      can_be_made(kitchen, diets, cleaned, change)
        and (change.recipe == dish or is_altered(changes, change.recipe))
    }
    and every name: Text {
      if is_altered(changes, name) { is_dealt_with(kitchen, diets, cleaned, changes, name) }
    }
    and every name: Text {
      if name == dish or is_altered(changes, name) { keeps_a_part(kitchen, changes, name) }
    }
}

pub fn Adviser.advise(self, dish: Str) -> Advice {
  claim succeeds == @menu.kitchen.dishes.has(dish)
  claim if succeeds { result.dish == dish }
  claim if succeeds {
    (result.verdict is :as_served) == @suitable.has(dish)
      and (result.verdict is :unsuitable(_)) == not (@suitable.has(dish) or @alterable.has(dish))
  }

  claim if succeeds {
    @offer(dish) returns offer
      and offer == if result.verdict is :unsuitable(_) { none } else { result.verdict }
  }

  claim if succeeds and result.verdict is :as_served {
    is_safe_to_order(@menu.kitchen, @diets, @cleaned, served(dish))
  }

  claim if succeeds and result.verdict is :with_changes(changes) {
    is_sound(@menu.kitchen, @diets, @cleaned, dish, changes)
  }

  claim if succeeds and result.verdict is :unsuitable(obstacles) {
    every obstacle in obstacles {
      has_worst_risk(@menu.kitchen, @diets, culprit(obstacle.reason, @cleaned), obstacle)
    }
  }

  Advice { dish, verdict: @offer(dish) else :unsuitable(@obstacles(dish)) }
}

// Returns the verdict, or none if the dish is unsuitable. That's quicker than `advise`, since it
// doesn't look for the obstacles.
pub fn Adviser.offer(self, dish: Str) -> Verdict? {
  @menu.check_dish(dish)
  if @suitable.has(dish) { return :as_served }
  if @alterable.has(dish) { :with_changes(@all_changes(dish)) } else { none }
}

// Returns the changes to the dish, and to each recipe that one of their choices alters.
fn Adviser.all_changes(self, dish: Str) -> List<Change> {
  proved require @alterable.has(dish)
  claim is_sound(@menu.kitchen, @diets, @cleaned, dish, result)

  var recipes = Set<Text>(), changes = List<Change>(), at = 0
  recipes.add(dish)
  while at < recipes.size {
    invariant at <= recipes.size
    invariant every name: Text {
      recipes.has(name) == (name == dish or is_altered(changes, name))
    }

    invariant every name in recipes { @alterable.has(name) }
    invariant every change in changes { @spares_kept_part(change) }
    invariant every i in 0..at {
      is_dealt_with(@menu.kitchen, @diets, @cleaned, changes, recipes.key_at(i))
    }

    invariant every change in changes {
      can_be_made(@menu.kitchen, @diets, @cleaned, change) and recipes.has(change.recipe)
    }

    more = @changes_to(recipes.key_at(at))
    proof more_changes_keep(@menu.kitchen, @diets, @cleaned, changes, more)
    recipes.extend(altered_by(more))
    changes.extend(more)
    at += 1
  }

  prove every name in recipes { keeps_a_part(@menu.kitchen, changes, name) } by {
    prove not may_be_left_out(changes, name, @alterable[name])
  }

  changes
}

spec fn Adviser.spares_kept_part(self, change: Change) -> Bool {
  if change.choices.has(:omit) { @alterable.get(change.recipe) != change.part } else { true }
}

fn Adviser.changes_to(self, name: Str) -> List<Change> {
  proved require @alterable.has(name)
  claim is_dealt_with(@menu.kitchen, @diets, @cleaned, result, name)
  claim every change in result {
    change.recipe == name
      and can_be_made(@menu.kitchen, @diets, @cleaned, change)
      and @spares_kept_part(change)
  }

  claim every inner: Text {
    if is_altered(result, inner) { @alterable.has(inner) }
  }

  recipe = @recipe(name)
  var changes = List<Change>()
  for part in recipe.parts {
    if @suits(Food { name: part }) { continue }

    var choices = @servings(recipe, part)
    if recipe.optional.has(part) and @alterable.get(name) != part { choices.push(:omit) }
    changes.push(Change { recipe: name, part, choices })
  }

  changes
}

fn altered_by(changes: [Change]) -> List<Text> {
  claim every name: Text { result.has(name) == is_altered(changes, name) }

  var names = List<Text>()
  for change in changes {
    for choice in change.choices {
      if choice is :alter(name) { names.push(name) }
    }
  }

  names
}
