// Explains why no change would make a dish suitable.
part of advice

// Only goes down through parts that have no choices, since a change would deal with the others.
fn Adviser.obstacles(self, dish: Str) -> List<Obstacle> {
  claim every obstacle in result {
    has_worst_risk(@menu.kitchen, @diets, culprit(obstacle.reason, @cleaned), obstacle)
  }

  var found = List<Obstacle>(), seen = Set<Step>(), waiting = Deque<(List<Step>, Step)>()
  waiting.push_back(([], served(dish)))
  while waiting.pop_front() is some((above, step)) {
    invariant every entry in waiting { entry.1 is not :part(Food { alternate: some(_), .. }) }

    if not seen.add(step) { continue }

    if @reason_at(step) is some(reason) { found.push(@obstacle_below(above, step, reason)) }
    for next in @stuck_steps(step) { waiting.push_back((above + [step], next)) }
  }

  found
}

// Says why an unsuitable step has to stay as it is, or returns none if all the reasons are
// further down.
fn Adviser.reason_at(self, step: Step) -> Reason? {
  match step {
    :equipment(name) => :shared_equipment(name)
    :part(food) => {
      recipe = @menu.kitchen.recipes.get(food.name) else return :essential(food.name)
      if recipe.made is :in_batch { return :in_batch(food.name) }
      if @loses_every_part(recipe) { :nothing_left(food.name) } else { none }
    }
    :contact(_) => panic("the search for obstacles stops at equipment")
  }
}

fn Adviser.loses_every_part(self, recipe: Recipe) -> Bool {
  recipe.parts.all(part => recipe.optional.has(part) and @servings(recipe, part).is_empty())
}

// Returns the parts and equipment that are in the way, if this is a recipe that's made to order.
fn Adviser.stuck_steps(self, step: Step) -> List<Step> {
  :part(food) = step else return []
  recipe = @menu.kitchen.recipes.get(food.name) else return []
  if recipe.made is :in_batch { return [] }

  parts = recipe.parts.filter(part => @is_stuck(recipe, part))
  equipment = recipe.equipment.filter(name => not @can_use(name))
  parts.map(served) + equipment.map(name => Step.equipment(name))
}

// Only the order's own recipes are searched, since it's known what their equipment carries.
fn Adviser.obstacle_below(self, above: List<Step>, step: Step, reason: Reason) -> Obstacle {
  spec start = OrderStep { step, cleaned: @cleaned }
  proved require step is not :contact(_)
  claim result.reason == reason and has_worst_risk(@menu.kitchen, @diets, start, result)

  trail = follow(@menu.kitchen, OwnStep { order: OrderStep { step, cleaned: @cleaned } })

  // Any risk in an ingredient of its own is more serious than a contact.
  worst = worst_obstacle(trail, @diets, reason)
    else @worst_contact(trail, reason)
    else panic("whatever is unsuitable leads to a step that breaks a diet")
  proof own_or_carried_is_worst(self, trail, worst)
  proof worst_has_worst_risk(@menu.kitchen, @diets, start, worst)
  Obstacle { ..worst, path: above + worst.path }
}

// Returns the worst that each piece of equipment carries, with the path from that equipment.
fn obstacles_by_equipment(kitchen: Kitchen, diets: [Diet]) -> Map<Text, Obstacle> {
  claim every name in kitchen.equipment {
    result.has(name) != is_safe(kitchen, diets, :equipment(name))
  }

  claim every name, obstacle in result { is_worst(kitchen, diets, Step.equipment(name), obstacle) }

  var carried = Map<Text, Obstacle>()
  for name in kitchen.equipment {
    trail = follow(kitchen, Step.equipment(name))
    if worst_obstacle(trail, diets, :shared_equipment(name)) is some(worst) {
      carried[name] = worst
    }
  }

  carried
}

// Returns the nearest of the most serious, or none if nothing on the trail breaks a diet.
fn worst_obstacle<S: Link>(trail: Trail<S>, diets: [Diet], reason: Reason) -> Obstacle? {
  claim (result is none) == is_harmless(trail.kitchen, diets, trail.start)
  claim if result is some(obstacle) {
    obstacle.reason == reason and is_worst(trail.kitchen, diets, trail.start, obstacle)
  }

  breaches = find_breaches(trail, diets)
  proof breaches_are_harm(trail, diets, breaches)
  worst = try first_to_show(breaches)
  proof first_breach_is_worst(trail, diets, breaches, worst)
  path = trail.path_to(worst.position).map(each => copy each.as_step())
  Obstacle { substance: worst.substance, risk: worst.risk, path, reason }
}

// Returns the worst that any equipment on the trail carries, or none if it's all fine or cleaned.
fn Adviser.worst_contact(self, trail: Trail<OwnStep>, reason: Reason) -> Obstacle? {
  claim if result is some(obstacle) {
    obstacle.reason == reason and is_worst_carried(trail, @carried, obstacle)
  }

  gates = @gates(trail)
  orders = gates.map(((at, each)) => (each.rank(trail.kitchen), search_order(trail, at, each)))
  (gate, carried) = gates[try orders.find_min_by(order => order)]
  own = trail.path_to(gate)
  path = own[..own.size - 1].map(each => each.order.step) + carried.path
  Obstacle { substance: carried.substance, risk: carried.risk, path, reason }
}

// Returns each position where the order goes in equipment that's in the way, and what that carries.
fn Adviser.gates(self, trail: Trail<OwnStep>) -> List<(Size, read Obstacle)> {
  from self

  claim every gate in result {
    gate.0 < trail.steps.size and carried_at(@carried, trail.steps.key_at(gate.0)) == gate.1
  }

  claim every at in 0..trail.steps.size {
    carried_at(@carried, trail.steps.key_at(at)) is none or any gate in result { gate.0 == at }
  }

  var gates = List<(Size, read Obstacle)>()
  for at in 0..trail.steps.size {
    equipment = trail.steps.key_at(at).order.unclean_equipment() else continue
    if @carried.get(equipment) is some(carried) { gates.push((at, carried)) }
  }

  gates
}

// Reproduces the order of one breadth-first search of the whole kitchen, which is how a warning
// settles a tie too. That search comes to the nearer contact first. Of two that are as near, it's
// the one that takes the earlier step where their paths part, which the trail's positions tell.
fn search_order(trail: Trail<OwnStep>, gate: Size, carried: Obstacle) -> (Int, List<Int>) {
  require gate < trail.steps.size

  positions = trail.path_to(gate).filter_map(each => trail.steps.position(each))
  (positions.size + carried.path.size, positions)
}

fn Obstacle.rank(self, kitchen: Kitchen) -> Rank {
  rank(kitchen, @path[@path.size - 1], @substance, @risk)
}

// Whether these are just the risks on the trail that the diner can't take.
spec fn are_breaches<S: Link>(trail: Trail<S>, diets: [Diet], findings: [Finding]) -> Bool {
  every finding in findings {
    is_real(trail, finding) and is_forbidden(diets, finding.substance, finding.risk)
  }
    and every position in 0..trail.steps.size {
      every diet in diets { has_breaches_at(trail, diet, position, findings) }
    }
}

spec fn has_breaches_at<S: Link>(
  trail: Trail<S>,
  diet: Diet,
  position: Int,
  findings: [Finding],
) -> Bool {
  step = trail.steps.key_at(position).as_step()
  every substance in diet.free_from {
    if risk_at(trail.kitchen, step, substance) is some(risk) and not is_tolerated(risk, diet) {
      is_found(trail, substance, position, findings)
    }
  }
}

fn find_breaches<S: Link>(trail: Trail<S>, diets: [Diet]) -> List<Finding> {
  from diets

  claim are_breaches(trail, diets, result)

  var breaches = List<Finding>()
  for diet in diets {
    for substance in diet.free_from {
      breaches.extend(
        find_risks(trail, substance).filter(each => not is_tolerated(each.risk, diet))
      )
    }
  }

  breaches
}
