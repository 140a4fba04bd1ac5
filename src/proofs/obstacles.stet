// Why an order's own ingredients, and the worst that its equipment carries, are all that matter.
part of advice

// Whether the threat's path ends at this step, which has that risk, and the diner can't take it.
spec fn ends_at(kitchen: Kitchen, diets: [Diet], threat: Threat, end: Step) -> Bool {
  threat.path.last() == end
    and risk_at(kitchen, end, threat.substance) == threat.risk
    and rank(kitchen, end, threat.substance, threat.risk) == threat.rank
    and is_forbidden(diets, threat.substance, threat.risk)
}

// Whether nothing that this step brings the diner ranks before `least`.
spec fn is_no_worse(kitchen: Kitchen, diets: [Diet], step: Step, least: Rank) -> Bool {
  every substance: Text {
    if risk_at(kitchen, step, substance) is some(risk) and is_forbidden(diets, substance, risk) {
      least <= rank(kitchen, step, substance, risk)
    }
  }
}

spec fn is_brought<S: Link>(kitchen: Kitchen, diets: [Diet], start: S, threat: Threat) -> Bool {
  any end: S {
    reaches(kitchen, start, end) and ends_at(kitchen, diets, threat, end.as_step())
  }
}

spec fn is_worst<S: Link>(kitchen: Kitchen, diets: [Diet], start: S, threat: Threat) -> Bool {
  opaque

  is_brought(kitchen, diets, start, threat) and every other: S {
    if reaches(kitchen, start, other) { is_no_worse(kitchen, diets, other.as_step(), threat.rank) }
  }
}

spec fn is_harmless<S: Link>(kitchen: Kitchen, diets: [Diet], start: S) -> Bool {
  every end: S {
    if reaches(kitchen, start, end) {
      every diet in diets { not breaks(kitchen, end.as_step(), diet) }
    }
  }
}

proof fn breaches_are_harm<S: Link>(trail: Trail<S>, diets: [Diet], breaches: [Finding]) {
  require are_breaches(trail, diets, breaches)
  claim breaches.is_empty() == is_harmless(trail.kitchen, diets, trail.start)

  if breaches.first() is some(breach) {
    prove reaches(trail.kitchen, trail.start, trail.steps.key_at(breach.position))
  } else {
    prove every position in 0..trail.steps.size {
      every diet in diets {
        not breaks(trail.kitchen, trail.steps.key_at(position).as_step(), diet)
      }
    }
  }
}

proof fn first_breach_is_worst<S: Link>(
  trail: Trail<S>,
  diets: [Diet],
  breaches: [Finding],
  first: Finding,
) {
  spec least = first.rank

  require are_breaches(trail, diets, breaches)
  require every other in breaches { least <= other.rank }

  claim every other: S {
    if reaches(trail.kitchen, trail.start, other) {
      is_no_worse(trail.kitchen, diets, other.as_step(), least)
    }
  }

  prove every position in 0..trail.steps.size {
    is_no_worse(trail.kitchen, diets, trail.steps.key_at(position).as_step(), least)
  }
}

spec fn carried_at(carried: Map<Text, Threat>, gate: OwnStep) -> Threat? {
  :equipment(name) = gate.order.step else return none
  if gate.order.cleaned.has(name) { none } else { carried.get(name) }
}

// Whether they differ at most in the way to their last step.
spec fn is_same_threat(a: Threat, b: Threat) -> Bool {
  a.substance == b.substance
    and a.risk == b.risk
    and a.rank == b.rank
    and (b.path.is_empty() or a.path.last() == b.path.last())
}

spec fn is_carried(trail: Trail<OwnStep>, carried: Map<Text, Threat>, threat: Threat) -> Bool {
  any at in 0..trail.steps.size {
    carried_at(carried, trail.steps.key_at(at)) is some(given) and is_same_threat(threat, given)
  }
}

// Whether equipment on the trail carries this threat, and none carries one that ranks before it.
spec fn is_worst_carried(
  trail: Trail<OwnStep>,
  carried: Map<Text, Threat>,
  threat: Threat,
) -> Bool {
  is_carried(trail, carried, threat) and every at in 0..trail.steps.size {
    if carried_at(carried, trail.steps.key_at(at)) is some(other) { threat.rank <= other.rank }
  }
}

proof fn own_or_carried_is_worst(adviser: Adviser, trail: Trail<OwnStep>, threat: Threat) {
  spec kitchen = adviser.menu.kitchen
  spec diets = adviser.diets
  spec start = trail.start.order

  require identical(trail.kitchen, kitchen), start.step is not :contact(_)
  require is_worst(kitchen, diets, trail.start, threat)
    or (is_harmless(kitchen, diets, trail.start)
      and is_worst_carried(trail, adviser.carried, threat))

  claim is_worst(kitchen, diets, start, threat)

  if is_worst(kitchen, diets, trail.start, threat) {
    own_threat_is_worst(kitchen, diets, start, threat)
  } else {
    carried_threat_is_real(adviser, trail, threat)
    nothing_is_worse_than_carried(adviser, trail, threat)
  }
}

proof fn own_threat_is_worst(kitchen: Kitchen, diets: [Diet], start: OrderStep, threat: Threat) {
  require start.step is not :contact(_), is_worst(kitchen, diets, OwnStep { order: start }, threat)
  claim is_worst(kitchen, diets, start, threat)

  prove every end: OwnStep {
    if reaches(kitchen, OwnStep { order: start }, end) {
      reaches(kitchen, start, end.order) and end.order.step is not :contact(_)
    }
  } by {
    own_step_is_reached(kitchen, start, end)
  }

  // Whatever else gets into the order is only a contact.
  prove not threat.risk.is_contact
  prove every other: OrderStep {
    if reaches(kitchen, start, other) { is_no_worse(kitchen, diets, other.step, threat.rank) }
  } by {
    step_is_own_or_carried(kitchen, start, other)
  }
}

proof fn carried_threat_is_real(adviser: Adviser, trail: Trail<OwnStep>, threat: Threat) {
  spec kitchen = adviser.menu.kitchen
  spec start = trail.start.order

  require identical(trail.kitchen, kitchen), start.step is not :contact(_)
  require is_worst_carried(trail, adviser.carried, threat)

  claim is_brought(kitchen, adviser.diets, start, threat)

  prove every at in 0..trail.steps.size {
    gate = trail.steps.key_at(at)
    if carried_at(adviser.carried, gate) is some(given) and is_same_threat(threat, given) {
      is_brought(kitchen, adviser.diets, start, threat)
    }
  } by {
    spec own = trail.steps.key_at(at)
    if carried_at(adviser.carried, own) is some(given) and is_same_threat(threat, given) {
      own_step_is_reached(kitchen, start, own)
      prove is_worst(kitchen, adviser.diets, own.order.step, given)
      threat_is_passed_on(kitchen, adviser.diets, start, own.order, given, threat)
    }
  }
}

proof fn threat_is_passed_on(
  kitchen: Kitchen,
  diets: [Diet],
  start: OrderStep,
  gate: OrderStep,
  given: Threat,
  threat: Threat,
) {
  require reaches(kitchen, start, gate),
    gate.step is :equipment(name) and not gate.cleaned.has(name)
  require is_worst(kitchen, diets, gate.step, given), is_same_threat(threat, given)
  claim is_brought(kitchen, diets, start, threat)

  prove every end: Step {
    if reaches(kitchen, gate.step, end) and ends_at(kitchen, diets, given, end) {
      reaches(kitchen, start, OrderStep { step: end }) and ends_at(kitchen, diets, threat, end)
    }
  } by {
    order_reaches_as_much(kitchen, gate, end)
    reaches_onward(kitchen, start, gate, OrderStep { step: end })
  }
}

proof fn nothing_is_worse_than_carried(adviser: Adviser, trail: Trail<OwnStep>, threat: Threat) {
  spec kitchen = adviser.menu.kitchen
  spec diets = adviser.diets
  spec start = trail.start.order
  spec least = threat.rank

  require identical(trail.kitchen, kitchen), is_harmless(kitchen, diets, trail.start)
  require is_worst_carried(trail, adviser.carried, threat)

  claim every other: OrderStep {
    if reaches(kitchen, start, other) { is_no_worse(kitchen, diets, other.step, least) }
  }

  prove every gate: OwnStep {
    every end: Step {
      if is_carried_to(kitchen, start, gate, end) { is_no_worse(kitchen, diets, end, least) }
    }
  } by {
    if is_carried_to(kitchen, start, gate, end) and gate.order.step is :equipment(name) {
      prove trail.steps.has(gate)
      carried_step_is_no_worse(adviser, name, end, least)
    }
  }

  prove every other: OrderStep {
    if reaches(kitchen, start, other) { is_no_worse(kitchen, diets, other.step, least) }
  } by {
    step_is_own_or_carried(kitchen, start, other)
  }
}

proof fn carried_step_is_no_worse(adviser: Adviser, name: Text, end: Step, least: Rank) {
  spec kitchen = adviser.menu.kitchen

  require reaches(kitchen, Step.equipment(name), end)
  require if adviser.carried.get(name) is some(worst) { least <= worst.rank }

  claim is_no_worse(kitchen, adviser.diets, end, least)

  // No recipe goes in equipment that the kitchen lacks.
  if not kitchen.equipment.has(name) and end != :equipment(name) {
    reaches_through_next(kitchen, Step.equipment(name), end)
  }
}

proof fn worst_threat_has_worst_risk(
  kitchen: Kitchen,
  diets: [Diet],
  start: OrderStep,
  threat: Threat,
) {
  require is_worst(kitchen, diets, start, threat)
  claim not threat.path.is_empty() and every obstacle: Obstacle {
    if obstacle.substance == threat.substance
        and obstacle.risk == threat.risk
        and obstacle.path.last() == threat.path.last() {
      has_worst_risk(kitchen, diets, start, obstacle)
    }
  }
}
