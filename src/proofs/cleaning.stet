// Why cleaning only takes paths away, and takes none from what was cooked earlier.
part of cleaning

pub proof fn order_reaches_no_more(kitchen: Kitchen, start: OrderStep, end: OrderStep) {
  require reaches(kitchen, start, end)
  claim reaches(kitchen, start.step, end.step)

  prove every route: Route<OrderStep> {
    if is_path(kitchen, route.path, start, end) { reaches(kitchen, start.step, end.step) }
  } by {
    order_path_is_reached(kitchen, route.path, start, end, route.path.size - 1)
  }
}

proof fn order_path_is_reached(
  kitchen: Kitchen,
  path: [OrderStep],
  start: OrderStep,
  end: OrderStep,
  i: Int,
) {
  require is_path(kitchen, path, start, end), 0 <= i < path.size
  claim reaches(kitchen, start.step, path[i].step)
  decreases i

  if i == 0 {
    reaches_itself(kitchen, start.step)
  } else {
    order_path_is_reached(kitchen, path, start, end, i - 1)
    reaches_next(kitchen, start.step, path[i - 1].step, path[i].step)
  }
}

// Whether this is a batch, an ingredient or equipment that isn't cleaned.
pub spec fn is_past_cleaning(kitchen: Kitchen, start: OrderStep) -> Bool {
  not is_made_to_order(kitchen, start.step)
    and not (start.step is :equipment(name) and start.cleaned.has(name))
}

pub proof fn order_reaches_as_much(kitchen: Kitchen, start: OrderStep, end: Step) {
  require is_past_cleaning(kitchen, start), reaches(kitchen, start.step, end)
  claim reaches(kitchen, start, if end == start.step { start } else { OrderStep { step: end } })

  reaches_itself(kitchen, start)
  prove every route: Route<Step> {
    if end != start.step and is_path(kitchen, route.path, start.step, end) {
      reaches(kitchen, start, OrderStep { step: end })
    }
  } by {
    path_is_reached_by_order(kitchen, route.path, start, end, route.path.size - 1)
  }
}

proof fn path_is_reached_by_order(
  kitchen: Kitchen,
  path: [Step],
  start: OrderStep,
  end: Step,
  i: Int,
) {
  require is_past_cleaning(kitchen, start), is_path(kitchen, path, start.step, end)
  require 0 < i < path.size
  claim reaches(kitchen, start, OrderStep { step: path[i] })
  decreases i

  if i == 1 {
    reaches_itself(kitchen, start)
  } else {
    path_is_reached_by_order(kitchen, path, start, end, i - 1)
    reaches_next(kitchen, start, OrderStep { step: path[i - 1] }, OrderStep { step: path[i] })
  }
}

pub proof fn own_step_is_reached(kitchen: Kitchen, start: OrderStep, end: OwnStep) {
  require start.step is not :contact(_), reaches(kitchen, OwnStep { order: start }, end)
  claim reaches(kitchen, start, end.order) and end.order.step is not :contact(_)

  prove every route: Route<OwnStep> {
    if is_path(kitchen, route.path, OwnStep { order: start }, end) {
      reaches(kitchen, start, end.order) and end.order.step is not :contact(_)
    }
  } by {
    own_path_is_reached(kitchen, route.path, start, end, route.path.size - 1)
  }
}

proof fn own_path_is_reached(
  kitchen: Kitchen,
  path: [OwnStep],
  start: OrderStep,
  end: OwnStep,
  i: Int,
) {
  require start.step is not :contact(_), is_path(kitchen, path, OwnStep { order: start }, end)
  require 0 <= i < path.size
  claim reaches(kitchen, start, path[i].order) and path[i].order.step is not :contact(_)
  decreases i

  if i == 0 {
    reaches_itself(kitchen, start)
  } else {
    own_path_is_reached(kitchen, path, start, end, i - 1)
    reaches_next(kitchen, start, path[i - 1].order, path[i].order)
  }
}

// Whether this is one of the order's own steps, at equipment that isn't cleaned and leads to `end`.
pub spec fn is_carried_to(kitchen: Kitchen, start: OrderStep, gate: OwnStep, end: Step) -> Bool {
  reaches(kitchen, OwnStep { order: start }, gate)
    and gate.order.step is :equipment(name)
    and not gate.order.cleaned.has(name)
    and reaches(kitchen, gate.order.step, end)
    and end is not :part(_)
}

pub spec fn is_own_or_carried(kitchen: Kitchen, start: OrderStep, end: OrderStep) -> Bool {
  reaches(kitchen, OwnStep { order: start }, OwnStep { order: end })
    or any gate: OwnStep { is_carried_to(kitchen, start, gate, end.step) }
}

pub proof fn step_is_own_or_carried(kitchen: Kitchen, start: OrderStep, end: OrderStep) {
  require reaches(kitchen, start, end)
  claim is_own_or_carried(kitchen, start, end)

  prove every route: Route<OrderStep> {
    if is_path(kitchen, route.path, start, end) { is_own_or_carried(kitchen, start, end) }
  } by {
    path_is_own_or_carried(kitchen, route.path, start, end, route.path.size - 1)
  }
}

proof fn path_is_own_or_carried(
  kitchen: Kitchen,
  path: [OrderStep],
  start: OrderStep,
  end: OrderStep,
  i: Int,
) {
  require is_path(kitchen, path, start, end), 0 <= i < path.size
  claim is_own_or_carried(kitchen, start, path[i])
  decreases i

  spec first = OwnStep { order: start }
  if i == 0 {
    reaches_itself(kitchen, first)
  } else {
    path_is_own_or_carried(kitchen, path, start, end, i - 1)
    spec last = OwnStep { order: path[i - 1] }
    if not reaches(kitchen, first, last) {
      prove every gate: OwnStep {
        if is_carried_to(kitchen, start, gate, last.order.step) {
          is_carried_to(kitchen, start, gate, path[i].step)
        }
      } by {
        reaches_next(kitchen, gate.order.step, last.order.step, path[i].step)
      }
    } else if last.order.step is :equipment(_) {
      // The path leaves the order's own steps here, so this equipment is the gate.
      reaches_itself(kitchen, last.order.step)
    } else {
      reaches_next(kitchen, first, last, OwnStep { order: path[i] })
    }
  }
}
