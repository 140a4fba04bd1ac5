// Why what holds of the findings in a trail also holds of every step that can be reached.
part of profile

proof fn first_contact_is_nearest(
  trail: Trail,
  substance: Str,
  findings: [Finding],
  first: Finding,
  cause: Cause,
) {
  require are_news(trail, substance, findings)
  require is_first_contact(findings, first), findings.has(first), first.risk.is_contact
  require cause.path.last() == trail.steps.key_at(first.position)
  require every later in first.position..trail.steps.size {
    has_no_shorter_path(trail.kitchen, trail.start, trail.steps.key_at(later), cause.path.size)
  }

  claim is_nearest_contact(trail.kitchen, trail.start, substance, cause)

  spec rank = contact_rank(trail.kitchen, trail.steps.key_at(first.position), substance)
  prove every position in 0..trail.steps.size {
    step = trail.steps.key_at(position)
    if step is :contact(_)
        and not is_round_trip(trail, position)
        and risk_at(trail.kitchen, step, substance) is not none {
      rank < contact_rank(trail.kitchen, step, substance)
        or (rank == contact_rank(trail.kitchen, step, substance) and first.position <= position)
    }
  }
}

proof fn shown_ingredients_are_named(
  trail: Trail,
  substance: Str,
  findings: [Finding],
  shown: [Finding],
  warning: Warning,
) {
  require are_news(trail, substance, findings)
  require every finding in findings {
    if is_always_named(finding.risk, warning.risk) { shown.has(finding) }
  }

  require warning.causes.size == shown.size,
    every i in 0..shown.size {
      shown[i].position < trail.steps.size
        and warning.causes[i].path.last() == trail.steps.key_at(shown[i].position)
    }

  claim names_each_ingredient(trail.kitchen, trail.start, substance, warning)

  prove every position in 0..trail.steps.size {
    if risk_at(trail.kitchen, trail.steps.key_at(position), substance) is some(risk)
        and is_always_named(risk, warning.risk) {
      any cause in warning.causes { cause.path.last() == trail.steps.key_at(position) }
    }
  }
}

// A round trip isn't among the findings, but its ingredient is, with a more serious risk.
proof fn no_risk_is_missed(trail: Trail, substance: Str, findings: [Finding]) {
  require are_news(trail, substance, findings)
  claim every step: Step {
    if reaches(trail.kitchen, trail.start, step)
        and risk_at(trail.kitchen, step, substance) is some(risk) {
      any finding in findings { Int(finding.risk) <= Int(risk) }
    }
  }

  prove every food: Food {
    if trail.steps.has(:part(food))
        and risk_at(trail.kitchen, :contact(food), substance) is not none {
      any finding in findings { not finding.risk.is_contact }
    }
  } by {
    prove risk_at(trail.kitchen, :part(food), substance) is some(own) and not own.is_contact
  }
}

proof fn foreign_contacts_are_found(trail: Trail, substance: Str, findings: [Finding]) {
  require are_news(trail, substance, findings)
  claim every step: Step {
    if is_foreign(trail.kitchen, trail.start, step)
        and risk_at(trail.kitchen, step, substance) is not none {
      any finding in findings { finding.risk.is_contact }
    }
  }
}
