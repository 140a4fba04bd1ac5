// Finds the risks on a trail, and says which of two is shown first. Warnings and obstacles are both
// made from these findings.
import ./kitchen { Kitchen }
import ./risk { Risk, is_source, risk_at }
import ./trail { Link, Step, Trail }

// A risk at a position in a trail. Its path isn't written out, since most are never shown.
pub data Finding { substance: Str, risk: Risk, rank: Rank, position: Size }
  where rank.0 == Int(risk)

pub type Rank = (Int, Bool)

// The lowest rank is shown first. That's the most serious risk, and among contacts, a source comes
// before a doubt. The claims about contacts state that order for themselves, as `contact_rank`.
pub fn rank(kitchen: Kitchen, step: Step, substance: Str, risk: Risk) -> Rank {
  is_doubt = risk is :contact and not is_source(kitchen, step, substance)
  (Int(risk), is_doubt)
}

// Returns the finding with the lowest rank. If there are several, it's the nearest.
pub fn first_to_show(findings: [Finding]) -> Finding? {
  claim (result is none) == findings.is_empty()
  claim if result is some(first) {
    findings.has(first) and every other in findings { is_no_later(first, other) }
  }

  findings.min_by(finding => (finding.rank, finding.position))
}

pub spec fn is_no_later(a: Finding, b: Finding) -> Bool {
  a.rank < b.rank or (a.rank == b.rank and a.position <= b.position)
}

// Returns each risk of the substance, nearest first.
pub fn find_risks<S: Link>(trail: Trail<S>, substance: Str) -> List<Finding> {
  from substance

  claim every finding in result { finding.substance == substance and is_real(trail, finding) }
  claim every position in 0..trail.steps.size { is_found(trail, substance, position, result) }

  var findings = List<Finding>()
  for position in 0..trail.steps.size {
    step = trail.steps.key_at(position).as_step()
    risk = risk_at(trail.kitchen, step, substance) else continue
    findings.push(Finding {
      substance,
      risk,
      rank: rank(trail.kitchen, step, substance, risk),
      position,
    })
  }

  findings
}

pub spec fn is_real<S: Link>(trail: Trail<S>, finding: Finding) -> Bool {
  if finding.position >= trail.steps.size { return false }

  step = trail.steps.key_at(finding.position).as_step()
  risk_at(trail.kitchen, step, finding.substance) == finding.risk
    and rank(trail.kitchen, step, finding.substance, finding.risk) == finding.rank
}

// Whether any risk of the substance at this position is among the findings.
pub spec fn is_found<S: Link>(
  trail: Trail<S>,
  substance: Str,
  position: Int,
  findings: [Finding],
) -> Bool {
  step = trail.steps.key_at(position).as_step()
  risk = risk_at(trail.kitchen, step, substance) else return true
  any finding in findings {
    finding.position == position
      and finding.risk == risk
      and finding.rank == rank(trail.kitchen, step, substance, risk)
  }
}
