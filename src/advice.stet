// Finds the omissions and substitutions that would make a dish meet a diner's needs.
//
// One order can't clean the equipment, so a change to one part never affects another. Each part is
// therefore judged by itself, and no combinations have to be tried.
part obstacles

import graph
import json { Json }
import ./kitchen { Diet, Food, Kitchen, Recipe }
import ./menu { Menu, UnknownName }
import ./risk { Risk, breaks, is_tolerated, risk_at }
import ./trail { Step, follow, served }

pub data Needs {
  avoid: List<Text> = [],   // Substances that the diner can't have, even as traces.
  labels: List<Text> = [],  // Labels that the plate has to earn.
}

pub data Advice { dish: Text, verdict: Verdict }

pub Advice is Json

// The dish's own changes come first, and then those of each recipe that a choice alters.
pub type Verdict = as_served | with_changes(List<Change>) | unsuitable(List<Obstacle>)

// This part can't be served as usual. Any one of the choices will do.
pub data Change { recipe: Text, part: Text, choices: List<Choice> }

// `alter` serves a recipe with its own changes, which are in the same verdict.
pub type Choice = serve(Food) | alter(Text) | omit

// Something that no change gets rid of, with the most serious risk that it brings the diner.
pub data Obstacle { substance: Text, risk: Risk, path: List<Step>, reason: Reason }

// Each case names a step on the obstacle's path.
pub type Reason =
  | essential(Text)  // This ingredient isn't optional, and nothing suitable can replace it.
  | in_batch(Text)
  | shared_equipment(Text)
  | nothing_left(Text)  // Every part of this recipe would have to be left out.

// What a kitchen can do for one diner. Make it once, and then ask it about any number of dishes.
pub type Adviser {
  menu: read Menu,
  diets: List<Diet>,
  clean_equipment: Set<Text>,
  suitable: Set<Text>,   // The recipes that are fine as they're usually served.
  alterable: Set<Text>,  // The other recipes that changes would make fine.
}

// Fails if the needs name something that the kitchen doesn't track, since every dish would pass.
pub fn Adviser.new(menu: Menu, needs: Needs) -> Adviser {
  kitchen = menu.kitchen
  diets = diets_for(kitchen, needs)
  clean_equipment = Set.of(kitchen.equipment.filter(name => {
    not follow(kitchen, :equipment(name)).steps.any(step => breaks_any(kitchen, step, diets))
  }))

  var adviser = Adviser { menu, diets, clean_equipment, suitable: Set(), alterable: Set() }
  for name in menu.recipe_order { adviser.judge(name) }
  adviser
}

fn diets_for(kitchen: Kitchen, needs: Needs) -> List<Diet> {
  for name in needs.avoid {
    if not kitchen.substances().has(name) {
      fail UnknownName { name, expected: "a substance that this kitchen tracks" }
    }
  }

  var diets: List<Diet> = [Diet { free_from: needs.avoid }]
  for name in needs.labels {
    label = kitchen.labels.get(name) else fail UnknownName { name, expected: "a defined label" }
    diets.push(label)
  }

  diets
}

fn breaks_any(kitchen: Kitchen, step: Step, diets: [Diet]) -> Bool {
  diets.any(diet => breaks(kitchen, step, diet))
}

// The recipe's parts and substitutes have to be judged first.
fn Adviser.judge(edit self, name: Str) {
  recipe = @recipe(name)
  if not recipe.equipment.all(each => @clean_equipment.has(each)) { return }

  if recipe.parts.all(part => @suits(Food { name: part })) {
    @suitable.add(name)
  } else if @can_alter(recipe) {
    @alterable.add(name)
  }
}

fn Adviser.recipe(self, name: Str) -> read Recipe {
  @menu.kitchen.recipes.get(name) else panic("only a recipe is judged or altered")
}

fn Adviser.suits(self, food: Food) -> Bool {
  if @menu.kitchen.recipes.has(food.name) { return @suitable.has(food.name) }
  not breaks_any(@menu.kitchen, :part(food), @diets)
}

// An empty plate would meet any need, so some part has to be left to serve.
fn Adviser.can_alter(self, recipe: Recipe) -> Bool {
  recipe.made is :to_order
    and recipe.parts.all(part => not @choices(recipe, part).is_empty())
    and recipe.parts.any(part => @choices(recipe, part).any(choice => choice is not :omit))
}

// Returns each way to deal with a part, beginning with the closest to the usual dish.
fn Adviser.choices(self, recipe: Recipe, part: Str) -> List<Choice> {
  var choices = List<Choice>()
  for food in @menu.kitchen.options(recipe, part) {
    if @suits(food) {
      choices.push(:serve(food))
    } else if @alterable.has(food.name) {
      choices.push(:alter(food.name))
    }
  }

  if recipe.optional.has(part) { choices.push(:omit) }
  choices
}

// Fails if the dish isn't on the menu.
pub fn Adviser.advise(self, dish: Str) -> Advice {
  @menu.check_dish(dish)
  if @suitable.has(dish) { return Advice { dish, verdict: :as_served } }
  if not @alterable.has(dish) {
    return Advice { dish, verdict: :unsuitable(@obstacles(dish)) }
  }

  recipes = graph.reachable<Text>([dish], name => altered_by(@changes_to(name)))
  Advice { dish, verdict: :with_changes(recipes.keys().flat_map(name => @changes_to(name))) }
}

fn Adviser.changes_to(self, name: Str) -> List<Change> {
  recipe = @recipe(name)
  var changes = List<Change>()
  for part in recipe.parts {
    if @suits(Food { name: part }) { continue }
    changes.push(Change { recipe: name, part, choices: @choices(recipe, part) })
  }

  changes
}

fn altered_by(changes: [Change]) -> List<Text> {
  var names = List<Text>()
  for change in changes {
    for choice in change.choices {
      if choice is :alter(name) { names.push(name) }
    }
  }

  names
}
