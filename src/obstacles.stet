// Explains why no change would make a dish suitable.
part of advice

pub spec fn culprit(reason: Reason) -> Step {
  match reason {
    :essential(name) | :in_batch(name) | :nothing_left(name) => :part(Food { name })
    :shared_equipment(name) => :equipment(name)
  }
}

pub spec fn is_forbidden(diets: [Diet], substance: Str, risk: Risk) -> Bool {
  any diet in diets {
    diet.free_from.has(substance) and not is_tolerated(risk, diet)
  }
}

// Whether the obstacle's path ends at a risk that the diner can't take, and nothing that can get
// into `start` brings them a more serious one, or is a contact that ranks before it.
pub spec fn has_worst_risk<S: Link>(
  kitchen: Kitchen,
  diets: [Diet],
  start: S,
  obstacle: Obstacle,
) -> Bool {
  obstacle.path.last() is some(end)
    and any reached: S {
      reached.as_step() == end and reaches(kitchen, start, reached)
    }
    and risk_at(kitchen, end, obstacle.substance) == obstacle.risk
    and is_forbidden(diets, obstacle.substance, obstacle.risk)
    and every other: S {
      every substance: Text {
        if reaches(kitchen, start, other)
            and risk_at(kitchen, other.as_step(), substance) is some(risk)
            and is_forbidden(diets, substance, risk) {
          Int(obstacle.risk) <= Int(risk)
            and (not obstacle.risk.is_contact
              or contact_rank(kitchen, end, obstacle.substance)
                <= contact_rank(kitchen, other.as_step(), substance))
        }
      }
    }
}

// The same, of what the cleaning leaves. It only bears on a recipe that's made to order.
pub spec fn is_worst_left(
  kitchen: Kitchen,
  diets: [Diet],
  cleaned: List<Text>,
  start: Step,
  obstacle: Obstacle,
) -> Bool {
  if cleaned.is_empty() or not is_made_to_order(kitchen, start) {
    has_worst_risk(kitchen, diets, start, obstacle)
  } else {
    has_worst_risk(kitchen, diets, OrderStep { step: start, cleaned }, obstacle)
  }
}

// Only goes down through parts that have no choices, since a change would deal with the others.
fn Adviser.obstacles(self, dish: Str) -> List<Obstacle> {
  claim every obstacle in result {
    is_worst_left(@menu.kitchen, @diets, @cleaned, culprit(obstacle.reason), obstacle)
  }

  var found = List<Obstacle>(), seen = Set<Step>(), waiting = Deque<(List<Step>, Step)>()
  waiting.push_back(([], served(dish)))
  while waiting.pop_front() is some((above, step)) {
    invariant every entry in waiting { entry.1 is not :part(Food { alternate: some(_), .. }) }

    if not seen.add(step) { continue }

    if @reason_at(step) is some(reason) { found.push(@obstacle_below(above, step, reason)) }
    for next in @stuck_steps(step) { waiting.push_back((above + [step], next)) }
  }

  found
}

// Says why an unsuitable step has to stay as it is, or returns none if all the reasons are
// further down.
fn Adviser.reason_at(self, step: Step) -> Reason? {
  match step {
    :equipment(name) => :shared_equipment(name)
    :part(food) => {
      recipe = @menu.kitchen.recipes.get(food.name) else return :essential(food.name)
      if recipe.made is :in_batch { return :in_batch(food.name) }
      if @loses_every_part(recipe) { :nothing_left(food.name) } else { none }
    }
    :contact(_) => panic("the search for obstacles stops at equipment")
  }
}

fn Adviser.loses_every_part(self, recipe: Recipe) -> Bool {
  recipe.parts.all(part => recipe.optional.has(part) and @servings(recipe, part).is_empty())
}

// Returns the parts and equipment that are in the way, if this is a recipe that's made to order.
fn Adviser.stuck_steps(self, step: Step) -> List<Step> {
  :part(food) = step else return []
  recipe = @menu.kitchen.recipes.get(food.name) else return []
  if recipe.made is :in_batch { return [] }

  parts = recipe.parts.filter(part => @is_stuck(recipe, part))
  equipment = recipe.equipment.filter(name => not @can_use(name))
  parts.map(served) + equipment.map(name => Step.equipment(name))
}

fn Adviser.obstacle_below(self, above: List<Step>, start: Step, reason: Reason) -> Obstacle {
  claim result.reason == reason and is_worst_left(@menu.kitchen, @diets, @cleaned, start, result)

  // Plain steps are quicker to follow, where they lead to the same things.
  if @cleaned.is_empty() or not is_made_to_order(@menu.kitchen, start) {
    return worst_obstacle(follow(@menu.kitchen, start), @diets, above, reason)
  }

  order = OrderStep { step: start, cleaned: @cleaned }
  worst_obstacle(follow(@menu.kitchen, order), @diets, above, reason)
}

// Finishes a path with the most serious risk on the trail. Among contacts, a source comes before a
// doubt that's nearer.
fn worst_obstacle<S: Link>(
  trail: Trail<S>,
  diets: [Diet],
  above: List<Step>,
  reason: Reason,
) -> Obstacle {
  claim result.reason == reason and has_worst_risk(trail.kitchen, diets, trail.start, result)

  breaches = find_breaches(trail, diets)
  worst = breaches.min_by(breach => (Int(breach.risk), not breach.is_source))
    else panic("whatever is unsuitable leads to a step that breaks a diet")
  proof first_breach_is_worst(trail, diets, breaches, worst)
  path = above + trail.path_to(worst.position).map(each => copy each.as_step())
  Obstacle { substance: worst.substance, risk: worst.risk, path, reason }
}

// A risk that the diner can't take, at a position in a trail.
data Breach { substance: Text, risk: Risk, is_source: Bool, position: Size }

spec fn is_real<S: Link>(trail: Trail<S>, diets: [Diet], breach: Breach) -> Bool {
  breach.position < trail.steps.size
    and risk_at(trail.kitchen, trail.steps.key_at(breach.position).as_step(), breach.substance)
      == breach.risk
    and is_source(trail.kitchen, trail.steps.key_at(breach.position).as_step(), breach.substance)
      == breach.is_source
    and is_forbidden(diets, breach.substance, breach.risk)
}

spec fn is_found<S: Link>(trail: Trail<S>, diet: Diet, position: Int, breaches: [Breach]) -> Bool {
  step = trail.steps.key_at(position).as_step()
  every substance in diet.free_from {
    if risk_at(trail.kitchen, step, substance) is some(risk) and not is_tolerated(risk, diet) {
      any breach in breaches {
        breach.risk == risk and breach.is_source == is_source(trail.kitchen, step, substance)
      }
    }
  }
}

fn find_breaches<S: Link>(trail: Trail<S>, diets: [Diet]) -> List<Breach> {
  claim every breach in result { is_real(trail, diets, breach) }
  claim every position in 0..trail.steps.size {
    every diet in diets { is_found(trail, diet, position, result) }
  }

  var breaches = List<Breach>()
  for position in 0..trail.steps.size {
    breaches.extend(diets.flat_map(diet => breaches_at(trail, diet, position)))
  }

  breaches
}

fn breaches_at<S: Link>(trail: Trail<S>, diet: Diet, position: Size) -> List<Breach> {
  require position < trail.steps.size
  claim is_found(trail, diet, position, result)
  claim every breach in result { is_real(trail, [diet], breach) }

  step = trail.steps.key_at(position).as_step()
  var breaches = List<Breach>()
  for substance in diet.free_from {
    risk = risk_at(trail.kitchen, step, substance) else continue
    if is_tolerated(risk, diet) { continue }

    breaches.push(Breach {
      substance,
      risk,
      is_source: is_source(trail.kitchen, step, substance),
      position,
    })
  }

  breaches
}
