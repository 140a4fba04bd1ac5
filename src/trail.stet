// Follows a dish back to everything that can get into it, through its recipes and their equipment.
import json { Json }
import ./kitchen { Food, Kitchen }

// A path begins with parts. Once it has passed through equipment, each food on it is a contact.
pub type Step = part(Food) | equipment(Text) | contact(Food)

pub Step is Json

// Every step that can be reached from the first one, nearest first.
pub type Trail {
  pub readonly steps: Set<Step>,
  parents: List<Size>,  // For each step, the position of the one that it was reached from.
}

// Returns the step for a food as it's usually served.
pub fn served(name: Str) -> Step { :part(Food { name }) }

// Returns what can get straight into this step.
fn next_steps(kitchen: Kitchen, step: Step) -> List<Step> {
  match step {
    :part(food) => {
      recipe = kitchen.recipes.get(food.name) else return []
      recipe.parts.map(served) + recipe.equipment.map(name => Step.equipment(name))
    }

    // Off the menu or not, any recipe that uses the equipment may have been in it.
    :equipment(equipment) => kitchen.recipes.filter_map((name, recipe) => {
      if recipe.equipment.has(equipment) { Step.contact(Food { name }) } else { none }
    })

    // This is somebody else's order, so it may have had any substitute or alternate supplier.
    :contact(food) => {
      recipe = kitchen.recipes.get(food.name) else return []
      foods = recipe.parts.flat_map(part => kitchen.options(recipe, part))
      foods.map(each => Step.contact(each)) + recipe.equipment.map(name => Step.equipment(name))
    }
  }
}

// Searches breadth first, so that each step is reached by a shortest path.
pub fn follow(kitchen: Kitchen, start: Step) -> Trail {
  var steps = Set.of([start]), parents: List<Size> = [0], at = 0
  while at < steps.size {
    for next in next_steps(kitchen, steps.key_at(at)) {
      if steps.add(next) { parents.push(at) }
    }

    at += 1
  }

  Trail { steps, parents }
}

// Returns the steps from the trail's first to the one at `position`.
pub fn Trail.path_to(self, position: Size) -> List<Step> {
  require position < @steps.size

  var path: List<Step> = [@steps.key_at(position)], at = position
  while at > 0 {
    at = @parents[at]
    path.push(@steps.key_at(at))
  }

  path.reverse()
  path
}
