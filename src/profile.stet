// A dish's labels and warnings, as it's usually served.
part proofs/profile

import json { Json }
import ./findings { Finding, find_risks, first_to_show, is_found, is_no_later, is_real }
import ./kitchen { Food, Kitchen }
import ./menu { Menu }
import ./risk { Risk, breaks, contact_rank, meets, risk_at }
import ./trail { Step, Trail, follow, has_no_shorter_path, is_path, reaches, served }

pub data Profile {
  dish: Text,
  labels: List<Text>,
  allergens: Map<Text, Warning>,  // The dish is free from any substance that has no entry.
  dietary: Map<Text, Warning>,
}

pub Profile is Json

pub fn Profile.warning(self, substance: Str) -> read Warning? {
  @allergens.get(substance) else @dietary.get(substance)
}

// `risk` is the most serious that was found.
pub data Warning { risk: Risk, causes: List<Cause> }

// The path leads from the dish to an ingredient.
pub data Cause { risk: Risk, path: List<Step> }

// Whether there's a warning at least as serious as each risk of the substance.
pub spec fn misses_nothing(
  kitchen: Kitchen,
  dish: Step,
  substance: Str,
  warning: Warning?,
) -> Bool {
  every step: Step {
    if reaches(kitchen, dish, step) and risk_at(kitchen, step, substance) is some(risk) {
      warning is some(given) and Int(given.risk) <= Int(risk)
    }
  }
}

// Whether the warning has a cause, and each cause's path is a shortest one from the dish to that
// risk.
pub spec fn is_justified(kitchen: Kitchen, dish: Step, substance: Str, warning: Warning) -> Bool {
  warning.causes.any(cause => cause.risk == warning.risk) and every cause in warning.causes {
    cause.path.last() is some(end)
      and is_path(kitchen, cause.path, dish, end)
      and has_no_shorter_path(kitchen, dish, end, cause.path.size)
      and risk_at(kitchen, end, substance) == cause.risk
  }
}

// Whether each ingredient that contains the substance is named, or else each that's in doubt.
pub spec fn names_each_ingredient(
  kitchen: Kitchen,
  dish: Step,
  substance: Str,
  warning: Warning,
) -> Bool {
  every step: Step {
    if reaches(kitchen, dish, step)
        and risk_at(kitchen, step, substance) is some(risk)
        and is_always_named(risk, warning.risk) {
      any cause in warning.causes { cause.path.last() == step }
    }
  }
}

pub spec fn is_always_named(risk: Risk, worst: Risk) -> Bool {
  risk is :contains or (worst is not :contains and risk is :undeclared | :may_contain)
}

// Whether equipment brings the dish this food, and it isn't in the dish already.
pub spec fn is_foreign(kitchen: Kitchen, dish: Step, step: Step) -> Bool {
  step is :contact(food)
    and reaches(kitchen, dish, step)
    and not reaches(kitchen, dish, :part(food))
}

// Whether a contact is shown if one could bring the substance, unless the dish contains it anyway.
pub spec fn hides_no_contact(
  kitchen: Kitchen,
  dish: Step,
  substance: Str,
  warning: Warning,
) -> Bool {
  warning.risk is :contains or every step: Step {
    if is_foreign(kitchen, dish, step) and risk_at(kitchen, step, substance) is not none {
      any cause in warning.causes {
        cause.path.last() is some(end) and is_foreign(kitchen, dish, end)
      }
    }
  }
}

// Whether no foreign contact ranks before the cause, or else ranks the same and is nearer.
pub spec fn is_nearest_contact(kitchen: Kitchen, dish: Step, substance: Str, cause: Cause) -> Bool {
  end = cause.path.last() else return false
  rank = contact_rank(kitchen, end, substance)
  every step: Step {
    if is_foreign(kitchen, dish, step) and risk_at(kitchen, step, substance) is not none {
      rank < contact_rank(kitchen, step, substance)
        or (rank == contact_rank(kitchen, step, substance)
          and has_no_shorter_path(kitchen, dish, step, cause.path.size))
    }
  }
}

pub spec fn is_explained(kitchen: Kitchen, dish: Step, substance: Str, warning: Warning) -> Bool {
  is_justified(kitchen, dish, substance, warning)
    and names_each_ingredient(kitchen, dish, substance, warning)
    and hides_no_contact(kitchen, dish, substance, warning)
    and every cause in warning.causes {
      if cause.risk.is_contact {
        warning.risk is not :contains
          and cause.path.last() is some(end)
          and is_foreign(kitchen, dish, end)
          and is_nearest_contact(kitchen, dish, substance, cause)
      }
    }
}

pub spec fn are_right(
  kitchen: Kitchen,
  dish: Step,
  substances: [Text],
  warnings: Map<Text, Warning>,
) -> Bool {
  every substance in substances {
    misses_nothing(kitchen, dish, substance, warnings.get(substance))
  }
    and every substance, warning in warnings {
      substances.has(substance) and is_explained(kitchen, dish, substance, warning)
    }
}

pub spec fn earns(kitchen: Kitchen, dish: Step, label: Str) -> Bool {
  kitchen.labels.get(label) is some(diet) and meets(kitchen, dish, diet)
}

pub fn of(menu: Menu, dish: Str) -> Profile {
  claim succeeds == menu.kitchen.dishes.has(dish)
  claim if succeeds {
    result.dish == dish
      and every label: Text {
        result.labels.has(label) == earns(menu.kitchen, served(dish), label)
      }
      and are_right(menu.kitchen, served(dish), menu.kitchen.allergens, result.allergens)
      and are_right(menu.kitchen, served(dish), menu.kitchen.dietary, result.dietary)
  }

  menu.check_dish(dish)
  kitchen = menu.kitchen
  trail = follow(kitchen, served(dish))
  Profile {
    dish,
    labels: supported_labels(trail),
    allergens: warnings(trail, kitchen.allergens),
    dietary: warnings(trail, kitchen.dietary),
  }
}

fn supported_labels(trail: Trail) -> List<Text> {
  claim every label: Text {
    result.has(label) == earns(trail.kitchen, trail.start, label)
  }

  var labels = List<Text>()
  for label, diet in trail.kitchen.labels {
    if not trail.steps.any(step => breaks(trail.kitchen, step, diet)) { labels.push(label) }
  }

  labels
}

fn warnings(trail: Trail, substances: [Text]) -> Map<Text, Warning> {
  claim are_right(trail.kitchen, trail.start, substances, result)

  var found = Map<Text, Warning>()
  for substance in substances {
    if warning_about(trail, substance) is some(warning) { found[substance] = warning }
  }

  found
}

fn warning_about(trail: Trail, substance: Str) -> Warning? {
  claim misses_nothing(trail.kitchen, trail.start, substance, result)
  claim if result is some(given) { is_explained(trail.kitchen, trail.start, substance, given) }

  findings = find_news(trail, substance)
  proof no_risk_is_missed(trail, substance, findings)
  proof foreign_contacts_are_found(trail, substance, findings)
  worst = try first_to_show(findings)
  shown = worth_showing(findings, worst.risk)
  causes = shown.map(finding => Cause { risk: finding.risk, path: trail.path_to(finding.position) })

  prove every i in 0..shown.size {
    if shown[i].risk.is_contact {
      causes[i].path.last() is some(end)
        and is_foreign(trail.kitchen, trail.start, end)
        and is_nearest_contact(trail.kitchen, trail.start, substance, causes[i])
    }
  } by {
    first_contact_is_nearest(trail, substance, findings, shown[i], causes[i])
  }

  warning = Warning { risk: worst.risk, causes }
  proof shown_ingredients_are_named(trail, substance, findings, shown, warning)
  warning
}

// Whether this is one of the dish's own ingredients, coming back to it through equipment. That's no
// news, since the ingredient itself is a more serious risk.
fn is_round_trip(trail: Trail, position: Size) -> Bool {
  require position < trail.steps.size

  trail.steps.key_at(position) is :contact(food) and trail.steps.has(:part(food))
}

// Whether these are just the risks of the substance that aren't round trips.
spec fn are_news(trail: Trail, substance: Str, findings: [Finding]) -> Bool {
  every finding in findings {
    finding.substance == substance
      and is_real(trail, finding)
      and not is_round_trip(trail, finding.position)
  }
    and every position in 0..trail.steps.size {
      is_round_trip(trail, position) or is_found(trail, substance, position, findings)
    }
}

fn find_news(trail: Trail, substance: Str) -> List<Finding> {
  from substance

  claim are_news(trail, substance, result)

  find_risks(trail, substance).filter(finding => not is_round_trip(trail, finding.position))
}

spec fn is_first_contact(findings: [Finding], first: Finding) -> Bool {
  every other in findings {
    if other.risk.is_contact { is_no_later(first, other) }
  }
}

// Doubts add nothing to a certainty. A fryer leads to much of the kitchen, so one contact stands
// for them all.
fn worth_showing(findings: [Finding], worst: Risk) -> List<Finding> {
  claim every finding in result { findings.has(finding) }
  claim if findings.any(each => each.risk == worst)
      and findings.all(each => Int(worst) <= Int(each.risk)) {
    result.any(each => each.risk == worst)
  }

  claim if findings.all(each => Int(worst) <= Int(each.risk)) {
    every finding in findings {
      if is_always_named(finding.risk, worst) { result.has(finding) }
    }
  }

  claim if worst is not :contains and findings.any(each => each.risk.is_contact) {
    result.any(each => each.risk.is_contact)
  }

  claim every kept in result {
    if kept.risk.is_contact { worst is not :contains and is_first_contact(findings, kept) }
  }

  if worst is :contains { return findings.filter(finding => finding.risk is :contains) }

  var shown = findings.filter(finding => not finding.risk.is_contact).sorted_by(each => each.rank)
  contacts = findings.filter(finding => finding.risk.is_contact)
  if first_to_show(contacts) is some(first) { shown.push(first) }

  shown
}
