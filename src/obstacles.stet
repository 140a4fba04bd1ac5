// Explains why no change would make a dish suitable.
part of advice

// Only goes down through parts that have no choices, since a change would deal with the others.
fn Adviser.obstacles(self, dish: Str) -> List<Obstacle> {
  var found = List<Obstacle>(), seen = Set<Step>(), waiting = Deque<(List<Step>, Step)>()
  waiting.push_back(([], served(dish)))
  while waiting.pop_front() is some((above, step)) {
    if not seen.add(step) { continue }

    if @reason_at(step) is some(reason) {
      found.push(@obstacle_below(above, step, reason))
    } else if step is :part(food) {
      for next in @stuck_steps(@recipe(food.name)) { waiting.push_back((above + [step], next)) }
    }
  }

  found
}

// Says why an unsuitable step has to stay as it is, or returns none if the reasons are further
// down.
fn Adviser.reason_at(self, step: Step) -> Reason? {
  match step {
    :equipment(name) => :shared_equipment(name)
    :part(food) => {
      recipe = @menu.kitchen.recipes.get(food.name) else return :essential(food.name)
      if recipe.made is :in_batch { return :in_batch(food.name) }
      if @stuck_steps(recipe).is_empty() { :nothing_left(food.name) } else { none }
    }
    :contact(_) => panic("the search for obstacles stops at equipment")
  }
}

fn Adviser.stuck_steps(self, recipe: Recipe) -> List<Step> {
  parts = recipe.parts.filter(part => @is_stuck(recipe, part))
  equipment = recipe.equipment.filter(name => not @clean_equipment.has(name))
  parts.map(served) + equipment.map(name => Step.equipment(name))
}

// Finishes a path with the most serious risk that `start` leads to.
fn Adviser.obstacle_below(self, above: List<Step>, start: Step, reason: Reason) -> Obstacle {
  trail = follow(@menu.kitchen, start)
  var breaches = List<(Risk, Size, Str)>()
  for position in 0..trail.steps.size {
    for diet in @diets {
      for substance in diet.free_from {
        risk = risk_at(@menu.kitchen, trail.steps.key_at(position), substance) else continue
        if not is_tolerated(risk, diet) { breaches.push((risk, position, substance)) }
      }
    }
  }

  (risk, position, substance) = breaches.min_by(breach => Int(breach.0))
    else panic("whatever is unsuitable leads to a step that breaks a diet")
  Obstacle { substance, risk, path: above + trail.path_to(position), reason }
}
