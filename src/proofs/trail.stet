// Why a finished search holds exactly the steps that some path leads to.
part of trail

proof fn holds_what_is_reached<S: Link>(
  kitchen: Kitchen,
  start: S,
  steps: Set<S>,
  parents: [Size],
) {
  require is_tree(kitchen, start, steps, parents), is_followed(kitchen, steps, steps.size)
  claim every step: S { steps.has(step) == reaches(kitchen, start, step) }

  // Nothing is made up: each step was found from an earlier one.
  prove every i in 0..steps.size { reaches(kitchen, start, steps.key_at(i)) } by {
    tree_is_reached(kitchen, start, steps, parents, i)
  }

  // Nothing is missed: every step has been followed, so no path can leave the set.
  prove every end: S {
    every route: Route<S> {
      if is_path(kitchen, route.path, start, end) { steps.has(end) }
    }
  } by {
    if is_path(kitchen, route.path, start, end) {
      // This is an induction along the path.
      path_stays_inside(kitchen, steps, route.path, start, end, route.path.size - 1)
    }
  }
}

proof fn tree_is_reached<S: Link>(
  kitchen: Kitchen,
  start: S,
  steps: Set<S>,
  parents: [Size],
  i: Int,
) {
  require is_tree(kitchen, start, steps, parents), 0 <= i < steps.size
  claim reaches(kitchen, start, steps.key_at(i))
  decreases i

  if i == 0 {
    reaches_itself(kitchen, start)
  } else {
    tree_is_reached(kitchen, start, steps, parents, parents[i])
    reaches_next(kitchen, start, steps.key_at(parents[i]), steps.key_at(i))
  }
}

proof fn path_stays_inside<S: Link>(
  kitchen: Kitchen,
  steps: Set<S>,
  path: [S],
  start: S,
  end: S,
  i: Int,
) {
  require is_followed(kitchen, steps, steps.size), steps.has(start)
  require is_path(kitchen, path, start, end), 0 <= i < path.size
  claim steps.has(path[i])
  decreases i

  if i > 0 { path_stays_inside(kitchen, steps, path, start, end, i - 1) }
}

proof fn route_reaches<S: Link>(kitchen: Kitchen, route: Route<S>, start: S, end: S) {
  require is_path(kitchen, route.path, start, end)
  claim reaches(kitchen, start, end)
}

pub proof fn reaches_itself<S: Link>(kitchen: Kitchen, step: S) {
  claim reaches(kitchen, step, step)

  route_reaches(kitchen, Route { path: [step] }, step, step)
}

pub proof fn reaches_next<S: Link>(kitchen: Kitchen, start: S, step: S, next: S) {
  require reaches(kitchen, start, step), step.leads_to(kitchen, next)
  claim reaches(kitchen, start, next)

  prove every route: Route<S> {
    if is_path(kitchen, route.path, start, step) { reaches(kitchen, start, next) }
  } by {
    route_reaches(kitchen, Route { path: route.path + [next] }, start, next)
  }
}

pub proof fn reaches_through_next<S: Link>(kitchen: Kitchen, start: S, end: S) {
  require reaches(kitchen, start, end), end != start
  claim any next: S {
    start.leads_to(kitchen, next) and reaches(kitchen, next, end)
  }

  prove every route: Route<S> {
    if is_path(kitchen, route.path, start, end) {
      start.leads_to(kitchen, route.path[1]) and reaches(kitchen, route.path[1], end)
    }
  } by {
    route_reaches(kitchen, Route { path: route.path[1..] }, route.path[1], end)
  }
}

pub proof fn reaches_onward<S: Link>(kitchen: Kitchen, start: S, step: S, end: S) {
  require reaches(kitchen, start, step), reaches(kitchen, step, end)
  claim reaches(kitchen, start, end)

  prove every route: Route<S> {
    if is_path(kitchen, route.path, step, end) { reaches(kitchen, start, end) }
  } by {
    path_is_reached(kitchen, start, route.path, step, end, route.path.size - 1)
  }
}

proof fn path_is_reached<S: Link>(kitchen: Kitchen, start: S, path: [S], step: S, end: S, i: Int) {
  require reaches(kitchen, start, step), is_path(kitchen, path, step, end), 0 <= i < path.size
  claim reaches(kitchen, start, path[i])
  decreases i

  if i > 0 {
    path_is_reached(kitchen, start, path, step, end, i - 1)
    reaches_next(kitchen, start, path[i - 1], path[i])
  }
}

proof fn later_steps_are_no_nearer<S: Link>(trail: Trail<S>, position: Int) {
  require 0 <= position < trail.steps.size

  spec size = 1 + distance(trail.parents, position)
  claim every later in position..trail.steps.size {
    has_no_shorter_path(trail.kitchen, trail.start, trail.steps.key_at(later), size)
  }

  prove every later in position..trail.steps.size {
    every route: Route<S> {
      if is_path(trail.kitchen, route.path, trail.start, trail.steps.key_at(later)) {
        size <= route.path.size
      }
    }
  } by {
    distances_rise(trail, position, later)
    path_is_no_shorter(trail, route.path, trail.steps.key_at(later), route.path.size - 1, later)
  }
}

proof fn distances_rise<S: Link>(trail: Trail<S>, i: Int, j: Int) {
  require 0 <= i <= j < trail.steps.size
  claim distance(trail.parents, i) <= distance(trail.parents, j)
  decreases j

  if i > 0 { distances_rise(trail, trail.parents[i], trail.parents[j]) }
}

// Along any path, the distance grows by one at most with each step.
proof fn path_is_no_shorter<S: Link>(trail: Trail<S>, path: [S], end: S, i: Int, position: Int) {
  require is_path(trail.kitchen, path, trail.start, end), 0 <= i < path.size
  require 0 <= position < trail.steps.size, trail.steps.key_at(position) == path[i]
  claim distance(trail.parents, position) <= i
  decreases i

  if i > 0 and position > 0 {
    path_is_reached(trail.kitchen, trail.start, path, trail.start, end, i - 1)
    if trail.steps.position(path[i - 1]) is some(before) {
      path_is_no_shorter(trail, path, end, i - 1, before)
      distances_rise(trail, trail.parents[position], before)
    }
  }
}
