// Why a recipe can be judged by its own parts and equipment.
part of advice

proof fn safe_if_next_steps_are(kitchen: Kitchen, diets: [Diet], start: Step) {
  claim if (every diet in diets { not breaks(kitchen, start, diet) }) and every next: Step {
    if leads_to(kitchen, start, next) { is_safe(kitchen, diets, next) }
  } {
    is_safe(kitchen, diets, start)
  }

  prove every end: Step {
    if reaches(kitchen, start, end) and end != start {
      any next: Step {
        leads_to(kitchen, start, next) and reaches(kitchen, next, end)
      }
    }
  } by {
    reaches_through_next(kitchen, start, end)
  }
}

proof fn more_changes_keep(
  kitchen: Kitchen,
  diets: [Diet],
  cleaned: [Text],
  changes: [Change],
  more: [Change],
) {
  claim every name: Text {
    is_altered(changes + more, name) == (is_altered(changes, name) or is_altered(more, name))
  }

  claim every name: Text {
    if is_dealt_with(kitchen, diets, cleaned, changes, name)
        or is_dealt_with(kitchen, diets, cleaned, more, name) {
      is_dealt_with(kitchen, diets, cleaned, changes + more, name)
    }
  }
}

proof fn first_breach_is_worst<S: Link>(
  trail: Trail<S>,
  diets: [Diet],
  breaches: [Breach],
  first: Breach,
) {
  require every position in 0..trail.steps.size {
    every diet in diets { is_found(trail, diet, position, breaches) }
  }

  require is_real(trail, diets, first),
    every other in breaches {
      Int(first.risk) < Int(other.risk)
        or (first.risk == other.risk and (first.is_source or not other.is_source))
    }

  spec rank =
    contact_rank(trail.kitchen, trail.steps.key_at(first.position).as_step(), first.substance)
  claim every other: S {
    every substance: Text {
      if reaches(trail.kitchen, trail.start, other)
          and risk_at(trail.kitchen, other.as_step(), substance) is some(risk)
          and is_forbidden(diets, substance, risk) {
        Int(first.risk) <= Int(risk)
          and (not first.risk.is_contact
            or rank <= contact_rank(trail.kitchen, other.as_step(), substance))
      }
    }
  }

  prove every position in 0..trail.steps.size {
    every diet in diets {
      every substance in diet.free_from {
        step = trail.steps.key_at(position).as_step()
        if risk_at(trail.kitchen, step, substance) is some(risk) and not is_tolerated(risk, diet) {
          Int(first.risk) <= Int(risk)
            and (not first.risk.is_contact or rank <= contact_rank(trail.kitchen, step, substance))
        }
      }
    }
  }
}
