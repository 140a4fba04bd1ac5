// Explains why no change would make a dish suitable.
part of advice

pub spec fn culprit(reason: Reason) -> Step {
  match reason {
    :essential(name) | :in_batch(name) | :nothing_left(name) => :part(Food { name })
    :shared_equipment(name) => :equipment(name)
  }
}

pub spec fn is_forbidden(diets: [Diet], substance: Str, risk: Risk) -> Bool {
  any diet in diets {
    diet.free_from.has(substance) and not is_tolerated(risk, diet)
  }
}

// Whether the obstacle's path ends at a risk that the diner can't take, and nothing that can get
// into an order of `start` brings them a more serious one, or is a contact that ranks before it.
pub spec fn has_worst_risk(
  kitchen: Kitchen,
  diets: [Diet],
  cleaned: [Text],
  start: Step,
  obstacle: Obstacle,
) -> Bool {
  order = OrderStep { step: start, cleaned }
  obstacle.path.last() is some(end)
    and any reached: OrderStep { reached.step == end and reaches(kitchen, order, reached) }
    and risk_at(kitchen, end, obstacle.substance) == obstacle.risk
    and is_forbidden(diets, obstacle.substance, obstacle.risk)
    and every other: OrderStep {
      every substance: Text {
        if reaches(kitchen, order, other)
            and risk_at(kitchen, other.step, substance) is some(risk)
            and is_forbidden(diets, substance, risk) {
          Int(obstacle.risk) <= Int(risk)
            and (not obstacle.risk.is_contact
              or contact_rank(kitchen, end, obstacle.substance)
                <= contact_rank(kitchen, other.step, substance))
        }
      }
    }
}

// Only goes down through parts that have no choices, since a change would deal with the others.
fn Adviser.obstacles(self, dish: Str) -> List<Obstacle> {
  claim every obstacle in result {
    has_worst_risk(@menu.kitchen, @diets, @cleaned, culprit(obstacle.reason), obstacle)
  }

  var found = List<Obstacle>(), seen = Set<Step>(), waiting = Deque<(List<Step>, Step)>()
  waiting.push_back(([], served(dish)))
  while waiting.pop_front() is some((above, step)) {
    invariant every entry in waiting { entry.1 is not :part(Food { alternate: some(_), .. }) }

    if not seen.add(step) { continue }

    if @reason_at(step) is some(reason) { found.push(@obstacle_below(above, step, reason)) }
    for next in @stuck_steps(step) { waiting.push_back((above + [step], next)) }
  }

  found
}

// Says why an unsuitable step has to stay as it is, or returns none if all the reasons are
// further down.
fn Adviser.reason_at(self, step: Step) -> Reason? {
  match step {
    :equipment(name) => :shared_equipment(name)
    :part(food) => {
      recipe = @menu.kitchen.recipes.get(food.name) else return :essential(food.name)
      if recipe.made is :in_batch { return :in_batch(food.name) }
      if @loses_every_part(recipe) { :nothing_left(food.name) } else { none }
    }
    :contact(_) => panic("the search for obstacles stops at equipment")
  }
}

fn Adviser.loses_every_part(self, recipe: Recipe) -> Bool {
  recipe.parts.all(part => recipe.optional.has(part) and @servings(recipe, part).is_empty())
}

// Returns the parts and equipment that are in the way, if this is a recipe that's made to order.
fn Adviser.stuck_steps(self, step: Step) -> List<Step> {
  :part(food) = step else return []
  recipe = @menu.kitchen.recipes.get(food.name) else return []
  if recipe.made is :in_batch { return [] }

  parts = recipe.parts.filter(part => @is_stuck(recipe, part))
  equipment = recipe.equipment.filter(name => not @can_use(name))
  parts.map(served) + equipment.map(name => Step.equipment(name))
}

// Finishes a path with the most serious risk that `start` leads to. Among contacts, a source comes
// before a doubt that's nearer.
fn Adviser.obstacle_below(self, above: List<Step>, start: Step, reason: Reason) -> Obstacle {
  claim result.reason == reason and has_worst_risk(@menu.kitchen, @diets, @cleaned, start, result)

  trail = follow(@menu.kitchen, OrderStep { step: start, cleaned: @cleaned })
  breaches = find_breaches(trail, @diets)
  worst = breaches.min_by(breach => (Int(breach.risk), not breach.is_source))
    else panic("whatever is unsuitable leads to a step that breaks a diet")
  proof first_breach_is_worst(trail, @diets, breaches, worst)
  path = above + trail.path_to(worst.position).map(each => each.step)
  Obstacle { substance: worst.substance, risk: worst.risk, path, reason }
}

// A risk that the diner can't take, at a position in a trail.
data Breach { substance: Text, risk: Risk, is_source: Bool, position: Size }

spec fn is_real(trail: Trail<OrderStep>, diets: [Diet], breach: Breach) -> Bool {
  breach.position < trail.steps.size
    and risk_at(trail.kitchen, trail.steps.key_at(breach.position).step, breach.substance)
      == breach.risk
    and is_source(trail.kitchen, trail.steps.key_at(breach.position).step, breach.substance)
      == breach.is_source
    and is_forbidden(diets, breach.substance, breach.risk)
}

spec fn is_found(trail: Trail<OrderStep>, diet: Diet, position: Int, breaches: [Breach]) -> Bool {
  step = trail.steps.key_at(position).step
  every substance in diet.free_from {
    if risk_at(trail.kitchen, step, substance) is some(risk) and not is_tolerated(risk, diet) {
      any breach in breaches {
        breach.risk == risk and breach.is_source == is_source(trail.kitchen, step, substance)
      }
    }
  }
}

fn find_breaches(trail: Trail<OrderStep>, diets: [Diet]) -> List<Breach> {
  claim every breach in result { is_real(trail, diets, breach) }
  claim every position in 0..trail.steps.size {
    every diet in diets { is_found(trail, diet, position, result) }
  }

  var breaches = List<Breach>()
  for position in 0..trail.steps.size {
    breaches.extend(diets.flat_map(diet => breaches_at(trail, diet, position)))
  }

  breaches
}

fn breaches_at(trail: Trail<OrderStep>, diet: Diet, position: Size) -> List<Breach> {
  require position < trail.steps.size
  claim is_found(trail, diet, position, result)
  claim every breach in result { is_real(trail, [diet], breach) }

  step = trail.steps.key_at(position).step
  var breaches = List<Breach>()
  for substance in diet.free_from {
    risk = risk_at(trail.kitchen, step, substance) else continue
    if is_tolerated(risk, diet) { continue }

    breaches.push(Breach {
      substance,
      risk,
      is_source: is_source(trail.kitchen, step, substance),
      position,
    })
  }

  breaches
}
