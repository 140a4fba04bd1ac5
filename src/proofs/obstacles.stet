// Why an order's own ingredients, and the worst that its equipment carries, are all that matter.
part of advice

// Whether the obstacle's path ends at this step, which has that risk, and the diner can't take it.
spec fn ends_at(kitchen: Kitchen, diets: [Diet], obstacle: Obstacle, end: Step) -> Bool {
  obstacle.path.last() == end
    and risk_at(kitchen, end, obstacle.substance) == obstacle.risk
    and is_forbidden(diets, obstacle.substance, obstacle.risk)
}

// Whether nothing that this step brings the diner ranks before `least`.
spec fn is_no_worse(kitchen: Kitchen, diets: [Diet], step: Step, least: Rank) -> Bool {
  every substance: Text {
    if risk_at(kitchen, step, substance) is some(risk) and is_forbidden(diets, substance, risk) {
      least <= rank(kitchen, step, substance, risk)
    }
  }
}

spec fn is_brought<S: Link>(kitchen: Kitchen, diets: [Diet], start: S, obstacle: Obstacle) -> Bool {
  any end: S {
    reaches(kitchen, start, end) and ends_at(kitchen, diets, obstacle, end.as_step())
  }
}

spec fn is_worst<S: Link>(kitchen: Kitchen, diets: [Diet], start: S, obstacle: Obstacle) -> Bool {
  opaque

  is_brought(kitchen, diets, start, obstacle) and every other: S {
    if reaches(kitchen, start, other) {
      is_no_worse(kitchen, diets, other.as_step(), obstacle.rank(kitchen))
    }
  }
}

spec fn is_harmless<S: Link>(kitchen: Kitchen, diets: [Diet], start: S) -> Bool {
  every end: S {
    if reaches(kitchen, start, end) {
      every diet in diets { not breaks(kitchen, end.as_step(), diet) }
    }
  }
}

proof fn breaches_are_harm<S: Link>(trail: Trail<S>, diets: [Diet], breaches: [Finding]) {
  require are_breaches(trail, diets, breaches)
  claim breaches.is_empty() == is_harmless(trail.kitchen, diets, trail.start)

  if breaches.first() is some(breach) {
    prove reaches(trail.kitchen, trail.start, trail.steps.key_at(breach.position))
  } else {
    prove every position in 0..trail.steps.size {
      every diet in diets {
        not breaks(trail.kitchen, trail.steps.key_at(position).as_step(), diet)
      }
    }
  }
}

proof fn first_breach_is_worst<S: Link>(
  trail: Trail<S>,
  diets: [Diet],
  breaches: [Finding],
  first: Finding,
) {
  spec least = first.rank

  require are_breaches(trail, diets, breaches)
  require every other in breaches { least <= other.rank }

  claim every other: S {
    if reaches(trail.kitchen, trail.start, other) {
      is_no_worse(trail.kitchen, diets, other.as_step(), least)
    }
  }

  prove every position in 0..trail.steps.size {
    is_no_worse(trail.kitchen, diets, trail.steps.key_at(position).as_step(), least)
  }
}

spec fn carried_at(carried: Map<Text, Obstacle>, gate: OwnStep) -> Obstacle? {
  :equipment(name) = gate.order.step else return none
  if gate.order.cleaned.has(name) { none } else { carried.get(name) }
}

// Whether they have the same risk from the same last step, whatever the way to it.
spec fn has_same_cause(a: Obstacle, b: Obstacle) -> Bool {
  a.substance == b.substance
    and a.risk == b.risk
    and (b.path.is_empty() or a.path.last() == b.path.last())
}

spec fn is_carried(
  trail: Trail<OwnStep>,
  carried: Map<Text, Obstacle>,
  obstacle: Obstacle,
) -> Bool {
  any at in 0..trail.steps.size {
    carried_at(carried, trail.steps.key_at(at)) is some(given) and has_same_cause(obstacle, given)
  }
}

// Whether equipment on the trail carries this obstacle, and none carries one that ranks before it.
spec fn is_worst_carried(
  trail: Trail<OwnStep>,
  carried: Map<Text, Obstacle>,
  obstacle: Obstacle,
) -> Bool {
  is_carried(trail, carried, obstacle) and every at in 0..trail.steps.size {
    if carried_at(carried, trail.steps.key_at(at)) is some(other) {
      obstacle.rank(trail.kitchen) <= other.rank(trail.kitchen)
    }
  }
}

proof fn own_or_carried_is_worst(adviser: Adviser, trail: Trail<OwnStep>, obstacle: Obstacle) {
  spec kitchen = adviser.menu.kitchen
  spec diets = adviser.diets
  spec start = trail.start.order

  require identical(trail.kitchen, kitchen), start.step is not :contact(_)
  require is_worst(kitchen, diets, trail.start, obstacle)
    or (is_harmless(kitchen, diets, trail.start)
      and is_worst_carried(trail, adviser.carried, obstacle))

  claim is_worst(kitchen, diets, start, obstacle)

  if is_worst(kitchen, diets, trail.start, obstacle) {
    own_obstacle_is_worst(kitchen, diets, start, obstacle)
  } else {
    carried_obstacle_is_real(adviser, trail, obstacle)
    nothing_is_worse_than_carried(adviser, trail, obstacle)
  }
}

proof fn own_obstacle_is_worst(
  kitchen: Kitchen,
  diets: [Diet],
  start: OrderStep,
  obstacle: Obstacle,
) {
  require start.step is not :contact(_),
    is_worst(kitchen, diets, OwnStep { order: start }, obstacle)
  claim is_worst(kitchen, diets, start, obstacle)

  prove every end: OwnStep {
    if reaches(kitchen, OwnStep { order: start }, end) {
      reaches(kitchen, start, end.order) and end.order.step is not :contact(_)
    }
  } by {
    own_step_is_reached(kitchen, start, end)
  }

  // Whatever else gets into the order is only a contact.
  prove not obstacle.risk.is_contact
  prove every other: OrderStep {
    if reaches(kitchen, start, other) {
      is_no_worse(kitchen, diets, other.step, obstacle.rank(kitchen))
    }
  } by {
    step_is_own_or_carried(kitchen, start, other)
  }
}

proof fn carried_obstacle_is_real(adviser: Adviser, trail: Trail<OwnStep>, obstacle: Obstacle) {
  spec kitchen = adviser.menu.kitchen
  spec start = trail.start.order

  require identical(trail.kitchen, kitchen), start.step is not :contact(_)
  require is_worst_carried(trail, adviser.carried, obstacle)

  claim is_brought(kitchen, adviser.diets, start, obstacle)

  prove every at in 0..trail.steps.size {
    gate = trail.steps.key_at(at)
    if carried_at(adviser.carried, gate) is some(given) and has_same_cause(obstacle, given) {
      is_brought(kitchen, adviser.diets, start, obstacle)
    }
  } by {
    spec own = trail.steps.key_at(at)
    if carried_at(adviser.carried, own) is some(given) and has_same_cause(obstacle, given) {
      own_step_is_reached(kitchen, start, own)
      prove is_worst(kitchen, adviser.diets, own.order.step, given)
      obstacle_is_passed_on(kitchen, adviser.diets, start, own.order, given, obstacle)
    }
  }
}

proof fn obstacle_is_passed_on(
  kitchen: Kitchen,
  diets: [Diet],
  start: OrderStep,
  gate: OrderStep,
  given: Obstacle,
  obstacle: Obstacle,
) {
  require reaches(kitchen, start, gate),
    gate.step is :equipment(name) and not gate.cleaned.has(name)
  require is_worst(kitchen, diets, gate.step, given), has_same_cause(obstacle, given)
  claim is_brought(kitchen, diets, start, obstacle)

  prove every end: Step {
    if reaches(kitchen, gate.step, end) and ends_at(kitchen, diets, given, end) {
      reaches(kitchen, start, OrderStep { step: end }) and ends_at(kitchen, diets, obstacle, end)
    }
  } by {
    order_reaches_as_much(kitchen, gate, end)
    reaches_onward(kitchen, start, gate, OrderStep { step: end })
  }
}

proof fn nothing_is_worse_than_carried(
  adviser: Adviser,
  trail: Trail<OwnStep>,
  obstacle: Obstacle,
) {
  spec kitchen = adviser.menu.kitchen
  spec diets = adviser.diets
  spec start = trail.start.order
  spec least = obstacle.rank(kitchen)

  require identical(trail.kitchen, kitchen), is_harmless(kitchen, diets, trail.start)
  require is_worst_carried(trail, adviser.carried, obstacle)

  claim every other: OrderStep {
    if reaches(kitchen, start, other) { is_no_worse(kitchen, diets, other.step, least) }
  }

  prove every gate: OwnStep {
    every end: Step {
      if is_carried_to(kitchen, start, gate, end) { is_no_worse(kitchen, diets, end, least) }
    }
  } by {
    if is_carried_to(kitchen, start, gate, end) and gate.order.step is :equipment(name) {
      prove trail.steps.has(gate)
      carried_step_is_no_worse(adviser, name, end, least)
    }
  }

  prove every other: OrderStep {
    if reaches(kitchen, start, other) { is_no_worse(kitchen, diets, other.step, least) }
  } by {
    step_is_own_or_carried(kitchen, start, other)
  }
}

proof fn carried_step_is_no_worse(adviser: Adviser, name: Text, end: Step, least: Rank) {
  spec kitchen = adviser.menu.kitchen

  require reaches(kitchen, Step.equipment(name), end)
  require if adviser.carried.get(name) is some(worst) { least <= worst.rank(kitchen) }

  claim is_no_worse(kitchen, adviser.diets, end, least)

  // No recipe goes in equipment that the kitchen lacks.
  if not kitchen.equipment.has(name) and end != :equipment(name) {
    reaches_through_next(kitchen, Step.equipment(name), end)
  }
}

proof fn worst_has_worst_risk(kitchen: Kitchen, diets: [Diet], start: OrderStep, worst: Obstacle) {
  require is_worst(kitchen, diets, start, worst)
  claim not worst.path.is_empty() and every other: Obstacle {
    if has_same_cause(other, worst) { has_worst_risk(kitchen, diets, start, other) }
  }
}
