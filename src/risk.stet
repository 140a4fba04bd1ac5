// What one step of a trail means for a diner.
import json { Json }
import ./kitchen { Diet, Food, Kitchen }
import ./trail { Step, reaches }

// The most serious comes first.
pub table Risk       | is_trace: Bool | is_contact: Bool {
  contains           | false          | false
  undeclared         | false          | false
  may_contain        | true           | false
  contact            | true           | true
  undeclared_contact | true           | true
}

pub Risk is Json

fn risk_in_food(kitchen: Kitchen, food: Food, substance: Str) -> Risk? {
  if kitchen.recipes.has(food.name) { return none }  // Its parts are steps of their own.

  declaration = kitchen.declaration_of(food) else return :undeclared
  if declaration.contains.has(substance) { return :contains }
  if declaration.unknown.has(substance) { return :undeclared }
  if declaration.may_contain.has(substance) { return :may_contain }
  if declaration.free_from.has(substance) or kitchen.asked.has(substance) { return none }
  :undeclared
}

// Returns none if this step itself adds none of the substance.
pub fn risk_at(kitchen: Kitchen, step: Step, substance: Str) -> Risk? {
  match step {
    :part(food) => risk_in_food(kitchen, food, substance)
    :equipment(_) => none
    :contact(food) => {
      risk = try risk_in_food(kitchen, food, substance)
      if risk is :undeclared { :undeclared_contact } else { :contact }
    }
  }
}

// Whether this step's ingredient contains the substance. As a contact, one that only may contain it
// has the same risk.
pub fn is_source(kitchen: Kitchen, step: Step, substance: Str) -> Bool {
  step is :part(food) | :contact(food) and risk_in_food(kitchen, food, substance) == :contains
}

// The contact that's shown is one with the lowest rank.
pub spec fn contact_rank(kitchen: Kitchen, step: Step, substance: Str) -> Int {
  :contact(food) = step else return 4
  match risk_at(kitchen, :part(food), substance) {
    some(:contains) => 1
    some(:may_contain) => 2
    some(:undeclared) => 3
    else => 4
  }
}

pub fn is_tolerated(risk: Risk, diet: Diet) -> Bool { diet.allows_traces and risk.is_trace }

pub fn breaks(kitchen: Kitchen, step: Step, diet: Diet) -> Bool {
  diet.free_from.any(substance => {
    risk_at(kitchen, step, substance) is some(risk) and not is_tolerated(risk, diet)
  })
}

// Whether nothing that can get into `start` breaks the diet.
pub spec fn meets(kitchen: Kitchen, start: Step, diet: Diet) -> Bool {
  every step: Step {
    if reaches(kitchen, start, step) { not breaks(kitchen, step, diet) }
  }
}
