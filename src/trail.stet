// Follows a dish back to everything that can get into it, through its recipes and their equipment.
part proofs/trail

import json { Json }
import ./kitchen { Food, Kitchen }

// A path begins with parts. Once it has passed through equipment, each food on it is a contact.
pub type Step = part(Food) | equipment(Text) | contact(Food)

pub Step is Json

// What a trail is made of.
pub trait Link: Key + Copy + Owned {
  pure as_step(self) -> read Step

  // Whether what's in `next` can get straight into this one.
  spec leads_to(self, kitchen: Kitchen, next: Self) -> Bool

  pure nexts(self, kitchen: Kitchen) -> List<Self>
    claim every next: Self { result.has(next) == @leads_to(kitchen, next) }
}

pub Step is Link {
  fn as_step(self) -> read Step { self }
  spec fn leads_to(self, kitchen: Kitchen, next: Step) -> Bool { leads_to(kitchen, self, next) }
  fn nexts(self, kitchen: Kitchen) -> List<Step> { next_steps(kitchen, self) }
}

// Whether what's in `next` can get straight into `step`.
pub spec fn leads_to(kitchen: Kitchen, step: Step, next: Step) -> Bool {
  match (step, next) {
    (:part(whole), :part(food)) => kitchen.recipes.get(whole.name) is some(recipe)
      and recipe.parts.has(food.name)
      and food.alternate is none
    (:part(food) | :contact(food), :equipment(name)) => goes_in(kitchen, food.name, name)
    (:equipment(name), :contact(food)) =>
      goes_in(kitchen, food.name, name) and food.alternate is none
    (:contact(whole), :contact(food)) => kitchen.recipes.get(whole.name) is some(recipe)
      and any part in recipe.parts { kitchen.allows(recipe, part, food) }
    else => false
  }
}

pub spec fn goes_in(kitchen: Kitchen, name: Str, equipment: Str) -> Bool {
  kitchen.recipes.get(name) is some(recipe) and recipe.equipment.has(equipment)
}

pub spec fn is_path<S: Link>(kitchen: Kitchen, path: [S], start: S, end: S) -> Bool {
  path.size > 0
    and path[0] == start
    and path[path.size - 1] == end
    and every i in 1..path.size { path[i - 1].leads_to(kitchen, path[i]) }
}

// A path in a proof, where it can have any length.
pub spec data Route<S> { path: List<S> }

pub spec fn reaches<S: Link>(kitchen: Kitchen, start: S, end: S) -> Bool {
  any route: Route<S> { is_path(kitchen, route.path, start, end) }
}

pub spec fn has_no_shorter_path<S: Link>(kitchen: Kitchen, start: S, end: S, size: Int) -> Bool {
  every route: Route<S> {
    if is_path(kitchen, route.path, start, end) { size <= route.path.size }
  }
}

// Every step that can be reached from the first one, nearest first.
pub type Trail<S: Link = Step> {
  pub readonly kitchen: read Kitchen,
  pub readonly start: S,
  pub readonly steps: Set<S>,
  parents: List<Size>,  // For each step, the position of the one that it was reached from.
}
  claim is_tree(@kitchen, @start, @steps, @parents)
  claim is_breadth_first(@kitchen, @steps, @parents)
  claim every step: S { @steps.has(step) == reaches(@kitchen, @start, step) }

spec fn is_tree<S: Link>(kitchen: Kitchen, start: S, steps: Set<S>, parents: [Size]) -> Bool {
  parents.size == steps.size
    and steps.size > 0
    and steps.key_at(0) == start
    and every i in 1..steps.size {
      parents[i] < i and steps.key_at(parents[i]).leads_to(kitchen, steps.key_at(i))
    }
}

// Whether the steps are in their parents' order, and each parent is the first that leads there.
spec fn is_breadth_first<S: Link>(kitchen: Kitchen, steps: Set<S>, parents: [Size]) -> Bool {
  parents.size == steps.size and every i in 0..steps.size {
    every j in 0..steps.size {
      (i > j or parents[i] <= parents[j])
        and (parents[j] <= i or not steps.key_at(i).leads_to(kitchen, steps.key_at(j)))
    }
  }
}

// Returns how many parents lie between a position and the start.
spec fn distance(parents: [Size], position: Int) -> Int {
  claim result >= 0
  decreases max(position, 0)

  if 0 < position < parents.size and parents[position] < position {
    1 + distance(parents, parents[position])
  } else {
    0
  }
}

spec fn is_followed<S: Link>(kitchen: Kitchen, steps: Set<S>, count: Int) -> Bool {
  count <= steps.size and every i in 0..count {
    every next: S {
      if steps.key_at(i).leads_to(kitchen, next) { steps.has(next) }
    }
  }
}

// Returns the step for a food as it's usually served.
pub fn served(name: Str) -> Step { :part(Food { name }) }

// Returns what can get straight into this step.
fn next_steps(kitchen: Kitchen, step: Step) -> List<Step> {
  claim every next: Step { result.has(next) == leads_to(kitchen, step, next) }

  match step {
    :part(food) => {
      recipe = kitchen.recipes.get(food.name) else return []
      recipe.parts.map(served) + recipe.equipment.map(name => Step.equipment(name))
    }

    // Off the menu or not, any recipe that uses the equipment may have been in it.
    :equipment(equipment) => kitchen.recipes.filter_map((name, recipe) => {
      if recipe.equipment.has(equipment) { Step.contact(Food { name }) } else { none }
    })

    // This is somebody else's order, so it may have had any substitute or alternate supplier.
    :contact(food) => {
      recipe = kitchen.recipes.get(food.name) else return []
      foods = recipe.parts.flat_map(part => kitchen.options(recipe, part))
      foods.map(each => Step.contact(each)) + recipe.equipment.map(name => Step.equipment(name))
    }
  }
}

// Searches breadth first, so that each step is reached by a shortest path.
pub fn follow<S: Link>(kitchen: Kitchen, start: S) -> Trail<S> {
  claim identical(result.kitchen, kitchen) and result.start == start

  var steps = Set.of([start]), parents: List<Size> = [0], at = 0
  while at < steps.size {
    invariant is_tree(kitchen, start, steps, parents), is_followed(kitchen, steps, at)
    invariant is_breadth_first(kitchen, steps, parents), every parent in parents { parent <= at }

    nexts = steps.key_at(at).nexts(kitchen)
    spec current = steps.key_at(at)
    for done, next in nexts {
      invariant is_tree(kitchen, start, steps, parents), is_followed(kitchen, steps, at)
      invariant is_breadth_first(kitchen, steps, parents), every parent in parents { parent <= at }
      invariant at < steps.size and steps.key_at(at) == current
      invariant every each in nexts[..done] { steps.has(each) }

      if steps.add(next) { parents.push(at) }
    }

    at += 1
  }

  proof holds_what_is_reached(kitchen, start, steps, parents)
  Trail { kitchen, start, steps, parents }
}

// Returns the steps from the trail's first to the one at `position`.
pub fn Trail.path_to(self, position: Size) -> List<S> {
  require position < @steps.size
  claim is_path(@kitchen, result, @start, @steps.key_at(position))

  // No path to this step is shorter, and nor is any path to a later one.
  claim every later in position..@steps.size {
    has_no_shorter_path(@kitchen, @start, @steps.key_at(later), result.size)
  }

  var path: List<S> = [@steps.key_at(position)], at = position
  while at > 0 {
    invariant path[0] == @steps.key_at(position) and path[path.size - 1] == @steps.key_at(at)
    invariant path.size + distance(@parents, at) == 1 + distance(@parents, position)

    // The path is built backward.
    invariant every i in 1..path.size { path[i].leads_to(@kitchen, path[i - 1]) }

    at = @parents[at]
    path.push(@steps.key_at(at))
  }

  proof later_steps_are_no_nearer(self, position)
  path.reverse()
  path
}
