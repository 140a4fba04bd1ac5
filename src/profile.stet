// A dish's labels and warnings, as it's usually served.
import json { Json }
import ./kitchen { Kitchen }
import ./menu { Menu }
import ./risk { Risk, breaks, risk_at }
import ./trail { Step, Trail, follow, served }

pub data Profile {
  dish: Text,
  labels: List<Text>,
  allergens: Map<Text, Warning>,  // The dish is free from any substance that has no entry.
  dietary: Map<Text, Warning>,
}

pub Profile is Json

// `risk` is the most serious that was found.
pub data Warning { risk: Risk, causes: List<Cause> }

// The path leads from the dish to an ingredient.
pub data Cause { risk: Risk, path: List<Step> }

// A cause whose path hasn't been written out, since most contacts are never shown.
data Finding { risk: Risk, position: Size }

// Fails if the dish isn't on the menu.
pub fn of(menu: Menu, dish: Str) -> Profile {
  menu.check_dish(dish)
  kitchen = menu.kitchen
  trail = follow(kitchen, served(dish))
  Profile {
    dish,
    labels: supported_labels(kitchen, trail),
    allergens: warnings(kitchen, trail, kitchen.allergens),
    dietary: warnings(kitchen, trail, kitchen.dietary),
  }
}

fn supported_labels(kitchen: Kitchen, trail: Trail) -> List<Text> {
  var labels = List<Text>()
  for label, diet in kitchen.labels {
    if not trail.steps.any(step => breaks(kitchen, step, diet)) { labels.push(label) }
  }

  labels
}

fn warnings(kitchen: Kitchen, trail: Trail, substances: [Text]) -> Map<Text, Warning> {
  var found = Map<Text, Warning>()
  for substance in substances {
    if warning_about(kitchen, trail, substance) is some(warning) { found[substance] = warning }
  }

  found
}

fn warning_about(kitchen: Kitchen, trail: Trail, substance: Str) -> Warning? {
  var findings = List<Finding>()
  for position in 0..trail.steps.size {
    risk = risk_at(kitchen, trail.steps.key_at(position), substance) else continue
    findings.push(Finding { risk, position })
  }

  worst = try findings.min_by(seriousness)
  causes = worth_showing(findings, worst.risk)
    .map(finding => Cause { risk: finding.risk, path: trail.path_to(finding.position) })
  Warning { risk: worst.risk, causes }
}

// The most serious has the lowest number.
fn seriousness(finding: Finding) -> Int { Int(finding.risk) }

// Doubts add nothing to a certainty. A fryer leads to much of the kitchen, so one contact stands
// for them all.
fn worth_showing(findings: [Finding], worst: Risk) -> List<Finding> {
  if worst is :contains { return findings.filter(finding => finding.risk is :contains) }

  var shown = findings.filter(finding => not finding.risk.is_contact).sorted_by(seriousness)
  contacts = findings.filter(finding => finding.risk.is_contact)
  if contacts.min_by(seriousness) is some(nearest) { shown.push(nearest) }
  shown
}
