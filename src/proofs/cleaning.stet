// Why cleaning only takes paths away, and takes none from what was cooked earlier.
part of cleaning

pub proof fn order_reaches_no_more(kitchen: Kitchen, start: OrderStep, end: OrderStep) {
  require reaches(kitchen, start, end)
  claim reaches(kitchen, start.step, end.step)

  prove every route: Route<OrderStep> {
    if is_path(kitchen, route.path, start, end) { reaches(kitchen, start.step, end.step) }
  } by {
    order_path_is_reached(kitchen, route.path, start, end, route.path.size - 1)
  }
}

proof fn order_path_is_reached(
  kitchen: Kitchen,
  path: [OrderStep],
  start: OrderStep,
  end: OrderStep,
  i: Int,
) {
  require is_path(kitchen, path, start, end), 0 <= i < path.size
  claim reaches(kitchen, start.step, path[i].step)
  decreases i

  if i == 0 {
    reaches_itself(kitchen, start.step)
  } else {
    order_path_is_reached(kitchen, path, start, end, i - 1)
    reaches_next(kitchen, start.step, path[i - 1].step, path[i].step)
  }
}

// Whether this is a batch, an ingredient or equipment that isn't cleaned.
pub spec fn is_past_cleaning(kitchen: Kitchen, start: OrderStep) -> Bool {
  not is_made_to_order(kitchen, start.step)
    and not (start.step is :equipment(name) and start.cleaned.has(name))
}

pub proof fn order_reaches_as_much(kitchen: Kitchen, start: OrderStep, end: Step) {
  require is_past_cleaning(kitchen, start), reaches(kitchen, start.step, end)
  claim reaches(kitchen, start, if end == start.step { start } else { OrderStep { step: end } })

  reaches_itself(kitchen, start)
  prove every route: Route<Step> {
    if end != start.step and is_path(kitchen, route.path, start.step, end) {
      reaches(kitchen, start, OrderStep { step: end })
    }
  } by {
    path_is_reached_by_order(kitchen, route.path, start, end, route.path.size - 1)
  }
}

proof fn path_is_reached_by_order(
  kitchen: Kitchen,
  path: [Step],
  start: OrderStep,
  end: Step,
  i: Int,
) {
  require is_past_cleaning(kitchen, start), is_path(kitchen, path, start.step, end)
  require 0 < i < path.size
  claim reaches(kitchen, start, OrderStep { step: path[i] })
  decreases i

  if i == 1 {
    reaches_itself(kitchen, start)
  } else {
    path_is_reached_by_order(kitchen, path, start, end, i - 1)
    reaches_next(kitchen, start, OrderStep { step: path[i - 1] }, OrderStep { step: path[i] })
  }
}
