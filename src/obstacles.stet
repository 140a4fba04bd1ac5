// Explains why no change would make a dish suitable.
part of advice

pub spec fn culprit(reason: Reason, cleaned: List<Text>) -> OrderStep {
  step: Step = match reason {
    :essential(name) | :in_batch(name) | :nothing_left(name) => :part(Food { name })
    :shared_equipment(name) => :equipment(name)
  }

  OrderStep { step, cleaned }
}

pub spec fn is_forbidden(diets: [Diet], substance: Str, risk: Risk) -> Bool {
  any diet in diets {
    diet.free_from.has(substance) and not is_tolerated(risk, diet)
  }
}

// Whether the obstacle's path ends at a risk that the diner can't take, and nothing that can get
// into `start` brings them a more serious one, or is a contact that ranks before it.
pub spec fn has_worst_risk<S: Link>(
  kitchen: Kitchen,
  diets: [Diet],
  start: S,
  obstacle: Obstacle,
) -> Bool {
  obstacle.path.last() is some(end)
    and any reached: S {
      reached.as_step() == end and reaches(kitchen, start, reached)
    }
    and risk_at(kitchen, end, obstacle.substance) == obstacle.risk
    and is_forbidden(diets, obstacle.substance, obstacle.risk)
    and every other: S {
      every substance: Text {
        if reaches(kitchen, start, other)
            and risk_at(kitchen, other.as_step(), substance) is some(risk)
            and is_forbidden(diets, substance, risk) {
          Int(obstacle.risk) <= Int(risk)
            and (not obstacle.risk.is_contact
              or contact_rank(kitchen, end, obstacle.substance)
                <= contact_rank(kitchen, other.as_step(), substance))
        }
      }
    }
}

// Only goes down through parts that have no choices, since a change would deal with the others.
fn Adviser.obstacles(self, dish: Str) -> List<Obstacle> {
  claim every obstacle in result {
    has_worst_risk(@menu.kitchen, @diets, culprit(obstacle.reason, @cleaned), obstacle)
  }

  var found = List<Obstacle>(), seen = Set<Step>(), waiting = Deque<(List<Step>, Step)>()
  waiting.push_back(([], served(dish)))
  while waiting.pop_front() is some((above, step)) {
    invariant every entry in waiting { entry.1 is not :part(Food { alternate: some(_), .. }) }

    if not seen.add(step) { continue }

    if @reason_at(step) is some(reason) { found.push(@obstacle_below(above, step, reason)) }
    for next in @stuck_steps(step) { waiting.push_back((above + [step], next)) }
  }

  found
}

// Says why an unsuitable step has to stay as it is, or returns none if all the reasons are
// further down.
fn Adviser.reason_at(self, step: Step) -> Reason? {
  match step {
    :equipment(name) => :shared_equipment(name)
    :part(food) => {
      recipe = @menu.kitchen.recipes.get(food.name) else return :essential(food.name)
      if recipe.made is :in_batch { return :in_batch(food.name) }
      if @loses_every_part(recipe) { :nothing_left(food.name) } else { none }
    }
    :contact(_) => panic("the search for obstacles stops at equipment")
  }
}

fn Adviser.loses_every_part(self, recipe: Recipe) -> Bool {
  recipe.parts.all(part => recipe.optional.has(part) and @servings(recipe, part).is_empty())
}

// Returns the parts and equipment that are in the way, if this is a recipe that's made to order.
fn Adviser.stuck_steps(self, step: Step) -> List<Step> {
  :part(food) = step else return []
  recipe = @menu.kitchen.recipes.get(food.name) else return []
  if recipe.made is :in_batch { return [] }

  parts = recipe.parts.filter(part => @is_stuck(recipe, part))
  equipment = recipe.equipment.filter(name => not @can_use(name))
  parts.map(served) + equipment.map(name => Step.equipment(name))
}

// Only the order's own recipes are searched, since it's known what their equipment carries.
fn Adviser.obstacle_below(self, above: List<Step>, step: Step, reason: Reason) -> Obstacle {
  spec start = OrderStep { step, cleaned: @cleaned }
  proved require step is not :contact(_)
  claim result.reason == reason and has_worst_risk(@menu.kitchen, @diets, start, result)

  trail = follow(@menu.kitchen, OwnStep { order: OrderStep { step, cleaned: @cleaned } })

  // Any risk in an ingredient of its own is more serious than a contact.
  worst = worst_threat(trail, @diets)
    else @worst_contact(trail)
    else panic("whatever is unsuitable leads to a step that breaks a diet")
  proof own_or_carried_is_worst(self, trail, worst)
  proof worst_threat_has_worst_risk(@menu.kitchen, @diets, start, worst)
  Obstacle { substance: worst.substance, risk: worst.risk, path: above + worst.path, reason }
}

// The most serious risk that something brings the diner, with the path from there.
data Threat { substance: Text, risk: Risk, rank: Rank, path: List<Step> }

// Returns the nearest of the most serious, or none if nothing on the trail breaks a diet.
fn worst_threat<S: Link>(trail: Trail<S>, diets: [Diet]) -> Threat? {
  claim (result is none) == is_harmless(trail.kitchen, diets, trail.start)
  claim if result is some(threat) { is_worst(trail.kitchen, diets, trail.start, threat) }

  breaches = find_breaches(trail, diets)
  proof breaches_are_harm(trail, diets, breaches)
  worst = try first_to_show(breaches)
  proof first_breach_is_worst(trail, diets, breaches, worst)
  path = trail.path_to(worst.position).map(each => copy each.as_step())
  Threat { substance: worst.substance, risk: worst.risk, rank: worst.rank, path }
}

// What one piece of equipment brings an order. `way` is the trail's positions that lead to it.
data Contact { threat: Threat, way: List<Size> }

// Returns the nearest of the most serious. If there are several, it goes by the recipes' order.
fn Adviser.worst_contact(self, trail: Trail<OwnStep>) -> Threat? {
  claim if result is some(threat) { is_worst_carried(trail, @carried, threat) }

  var contacts = List<Contact>()
  for position in 0..trail.steps.size {
    invariant every contact in contacts { is_carried(trail, @carried, contact.threat) }
    invariant every done in 0..position {
      if carried_at(@carried, trail.steps.key_at(done)) is some(given) {
        any contact in contacts { is_same_threat(contact.threat, given) }
      }
    }

    if @contact_at(trail, position) is some(contact) { contacts.push(contact) }
  }

  contacts.min_by(each => { (each.threat.rank, each.threat.path.size, each.way[..]) })?.threat
}

fn Adviser.contact_at(self, trail: Trail<OwnStep>, position: Size) -> Contact? {
  require position < trail.steps.size
  claim match carried_at(@carried, trail.steps.key_at(position)) {
    none => result is none
    some(given) => result is some(contact) and is_same_threat(contact.threat, given)
  }

  carried = try @carried.get(try trail.steps.key_at(position).order.unclean_equipment())
  steps = trail.path_to(position)
  path = steps[..steps.size - 1].map(each => each.order.step) + carried.path
  Contact {
    threat: Threat { ..carried, path },
    way: steps.filter_map(each => trail.steps.position(each)),
  }
}

// Whether these are just the risks on the trail that the diner can't take.
spec fn are_breaches<S: Link>(trail: Trail<S>, diets: [Diet], findings: [Finding]) -> Bool {
  every finding in findings {
    is_real(trail, finding) and is_forbidden(diets, finding.substance, finding.risk)
  }
    and every position in 0..trail.steps.size {
      every diet in diets { has_breaches_at(trail, diet, position, findings) }
    }
}

spec fn has_breaches_at<S: Link>(
  trail: Trail<S>,
  diet: Diet,
  position: Int,
  findings: [Finding],
) -> Bool {
  step = trail.steps.key_at(position).as_step()
  every substance in diet.free_from {
    if risk_at(trail.kitchen, step, substance) is some(risk) and not is_tolerated(risk, diet) {
      is_found(trail, substance, position, findings)
    }
  }
}

fn find_breaches<S: Link>(trail: Trail<S>, diets: [Diet]) -> List<Finding> {
  from diets

  claim are_breaches(trail, diets, result)

  var breaches = List<Finding>()
  for diet in diets {
    for substance in diet.free_from {
      breaches.extend(
        find_risks(trail, substance).filter(each => not is_tolerated(each.risk, diet))
      )
    }
  }

  breaches
}
