// What a diner is promised. The claims elsewhere speak of steps and risks,
// and would share a mistake in those. These speak only of what the kitchen wrote.
part comparison_promises, proofs/promises, proofs/comparison_promises

import ./advice { Adviser, Change, Choice, Needs, Verdict, covers, is_altered, is_safe, is_sound }
import ./advice {
  can_be_made, cleaning_does_no_harm, is_dealt_with, is_safe_to_order, keeps_a_part,
}
import ./cleaning { OrderStep, is_past_cleaning, order_reaches_as_much }
import ./comparison { Comparison, Difference, Direction, Move, Outcome, Product, Scope }
import ./comparison { are_entries, are_moves, is_difference, is_offer_news, is_outcome }
import ./kitchen { Diet, Declaration, Food, Kitchen }
import ./menu { Menu, has_no_empty_recipe }
import ./offers {
  ChangedOffer, Comparer, Need, is_compared, is_same_choice, is_same_offer, is_within, supplier_of,
}
import ./profile { Profile, Warning, is_explained, misses_nothing }
import ./risk { Risk, breaks, risk_at }
import ./trail { Step, leads_to, reaches, reaches_itself, reaches_next, reaches_onward, served }

// Whether `inner` is `whole`, or is nested in it at most `depth` recipes down.
pub spec fn is_made_with(kitchen: Kitchen, whole: Str, inner: Str, depth: Int) -> Bool {
  decreases max(depth, 0)

  if whole == inner { return true }
  recipe = kitchen.recipes.get(whole) else return false
  depth > 0 and any part in recipe.parts { is_made_with(kitchen, part, inner, depth - 1) }
}

// The same, if any substitute or alternate supplier may be used on the way down.
pub spec fn may_be_made_with(kitchen: Kitchen, whole: Food, inner: Food, depth: Int) -> Bool {
  decreases max(depth, 0)

  if whole == inner { return true }
  recipe = kitchen.recipes.get(whole.name) else return false
  depth > 0 and any part in recipe.parts {
    any food: Food {
      kitchen.allows(recipe, part, food) and may_be_made_with(kitchen, food, inner, depth - 1)
    }
  }
}

pub spec fn is_declared_to_contain(kitchen: Kitchen, food: Food, substance: Str) -> Bool {
  not kitchen.recipes.has(food.name)
    and kitchen.ingredients.get(food.name) is some(ingredient)
    and ingredient.declarations.get(food.alternate else ingredient.supplier) is some(declaration)
    and declaration.contains.has(substance)
}

// Saying nothing is only an answer if the supplier was asked.
pub spec fn answers_for(kitchen: Kitchen, declaration: Declaration, substance: Str) -> Bool {
  not declaration.unknown.has(substance)
    and (declaration.contains.has(substance)
      or declaration.may_contain.has(substance)
      or declaration.free_from.has(substance)
      or kitchen.asked.has(substance))
}

// Whether its present supplier has declared nothing, or hasn't answered for this substance.
pub spec fn is_undeclared(kitchen: Kitchen, name: Str, substance: Str) -> Bool {
  if kitchen.recipes.has(name) { return false }
  ingredient = kitchen.ingredients.get(name) else return true
  declaration = ingredient.declarations.get(ingredient.supplier) else return true
  not answers_for(kitchen, declaration, substance)
}

pub spec fn filed_for(kitchen: Kitchen, food: Food) -> Declaration? {
  ingredient = try kitchen.ingredients.get(food.name)
  ingredient.declarations.get(food.alternate else ingredient.supplier)
}

// Whether this very product is declared to contain the substance, or is undeclared for it.
pub spec fn may_have(kitchen: Kitchen, food: Food, substance: Str) -> Bool {
  if kitchen.recipes.has(food.name) { return false }
  declaration = filed_for(kitchen, food) else return true
  declaration.contains.has(substance) or not answers_for(kitchen, declaration, substance)
}

// The same, if the supplier's "may contain" counts too.
pub spec fn may_have_traces(kitchen: Kitchen, food: Food, substance: Str) -> Bool {
  if kitchen.recipes.has(food.name) { return false }
  may_have(kitchen, food, substance)
    or (filed_for(kitchen, food) is some(declaration) and declaration.may_contain.has(substance))
}

pub spec fn rules_out(kitchen: Kitchen, label: Str, substance: Str) -> Bool {
  kitchen.labels.get(label) is some(diet) and diet.free_from.has(substance)
}

pub spec fn rules_out_traces(kitchen: Kitchen, label: Str, substance: Str) -> Bool {
  kitchen.labels.get(label) is some(diet)
    and diet.free_from.has(substance)
    and not diet.allows_traces
}

pub spec fn is_cooked_in(kitchen: Kitchen, name: Str, equipment: Str) -> Bool {
  kitchen.recipes.get(name) is some(recipe) and recipe.equipment.has(equipment)
}

// Whether some order of a recipe that's cooked in the equipment has this food in it.
pub spec fn may_be_cooked_in(kitchen: Kitchen, food: Food, equipment: Str, depth: Int) -> Bool {
  any theirs: Text {
    is_cooked_in(kitchen, theirs, equipment)
      and may_be_made_with(kitchen, Food { name: theirs }, food, depth)
  }
}

// The same, or the food is brought over from other equipment by something that goes in both.
pub spec fn may_carry(kitchen: Kitchen, equipment: Str, food: Food, depth: Int) -> Bool {
  decreases max(depth, 0)

  may_be_cooked_in(kitchen, food, equipment, depth)
    or (depth > 0 and any carrier: Food {
      any other: Text {
        may_be_cooked_in(kitchen, carrier, equipment, depth)
          and is_cooked_in(kitchen, carrier.name, other)
          and may_carry(kitchen, other, food, depth - 1)
      }
    })
}

// The allergens are a Map's keys, so one could only be listed again as a dietary substance.
pub proof fn nested_allergen_appears(
  menu: Menu,
  dish: Text,
  ingredient: Text,
  allergen: Text,
  depth: Int,
) {
  require menu.kitchen.dishes.has(dish), menu.kitchen.allergens.has(allergen)
  require is_made_with(menu.kitchen, dish, ingredient, depth)
  require is_declared_to_contain(menu.kitchen, Food { name: ingredient }, allergen)
  claim profile.of(menu, dish).allergens.get(allergen) is some(warning)
    and warning.risk is :contains
  claim not profile.of(menu, dish).dietary.has(allergen)

  parts_are_reached(menu.kitchen, dish, ingredient, depth)
}

// Whatever name a declaration is filed under, it counts unless the kitchen has set that name aside.
pub proof fn no_declaration_is_overlooked(
  menu: Menu,
  dish: Text,
  name: Text,
  supplier: Text,
  allergen: Text,
  depth: Int,
) {
  require menu.kitchen.dishes.has(dish), menu.kitchen.allergens.has(allergen)
  require is_made_with(menu.kitchen, dish, name, depth), not menu.kitchen.recipes.has(name)
  require menu.kitchen.ingredients.get(name) is some(ingredient)
    and not ingredient.alternates.has(supplier)
    and not ingredient.former.has(supplier)
    and ingredient.declarations.get(supplier) is some(declaration)
    and declaration.contains.has(allergen)
  claim profile.of(menu, dish).allergens.get(allergen) is some(warning)
    and warning.risk is :contains

  nested_allergen_appears(menu, dish, name, allergen, depth)
}

pub proof fn no_label_denies_an_ingredient(
  menu: Menu,
  dish: Text,
  ingredient: Text,
  label: Text,
  substance: Text,
  depth: Int,
) {
  require menu.kitchen.dishes.has(dish), rules_out(menu.kitchen, label, substance)
  require is_made_with(menu.kitchen, dish, ingredient, depth)
  require is_undeclared(menu.kitchen, ingredient, substance)
    or is_declared_to_contain(menu.kitchen, Food { name: ingredient }, substance)
  claim not profile.of(menu, dish).labels.has(label)

  parts_are_reached(menu.kitchen, dish, ingredient, depth)
}

pub proof fn undeclared_ingredient_is_warned_of(
  menu: Menu,
  dish: Text,
  ingredient: Text,
  allergen: Text,
  depth: Int,
) {
  require menu.kitchen.dishes.has(dish), menu.kitchen.allergens.has(allergen)
  require is_made_with(menu.kitchen, dish, ingredient, depth)
  require is_undeclared(menu.kitchen, ingredient, allergen)
  claim profile.of(menu, dish).allergens.get(allergen) is some(warning)
    and warning.risk is :contains | :undeclared

  parts_are_reached(menu.kitchen, dish, ingredient, depth)
}

// Whether the dish is warned of the substance, and has no label that rules out its traces.
pub spec fn owns_up_to(kitchen: Kitchen, given: Profile, substance: Str) -> Bool {
  (not kitchen.allergens.has(substance) or given.allergens.has(substance))
    and (not kitchen.dietary.has(substance) or given.dietary.has(substance))
    and every label in given.labels { not rules_out_traces(kitchen, label, substance) }
}

pub proof fn doubtful_ingredient_is_warned_of(
  menu: Menu,
  dish: Text,
  ingredient: Text,
  substance: Text,
  depth: Int,
) {
  require menu.kitchen.dishes.has(dish), is_made_with(menu.kitchen, dish, ingredient, depth)
  require may_have_traces(menu.kitchen, Food { name: ingredient }, substance)
  claim owns_up_to(menu.kitchen, profile.of(menu, dish), substance)

  parts_are_reached(menu.kitchen, dish, ingredient, depth)
  reached_trace_is_owned_up_to(menu, dish, served(ingredient), Food { name: ingredient }, substance)
}

// `mine` is something in my dish.
pub proof fn shared_equipment_is_warned_of(
  menu: Menu,
  dish: Text,
  mine: Text,
  equipment: Text,
  food: Food,
  substance: Text,
  depth: Int,
) {
  require menu.kitchen.dishes.has(dish), is_made_with(menu.kitchen, dish, mine, depth)
  require is_cooked_in(menu.kitchen, mine, equipment)
  require may_carry(menu.kitchen, equipment, food, depth)
  require may_have_traces(menu.kitchen, food, substance)
  claim owns_up_to(menu.kitchen, profile.of(menu, dish), substance)

  parts_are_reached(menu.kitchen, dish, mine, depth)
  reaches_next(menu.kitchen, served(dish), served(mine), :equipment(equipment))
  carried_food_is_reached(menu.kitchen, served(dish), equipment, food, depth)
  reached_trace_is_owned_up_to(menu, dish, :contact(food), food, substance)
}

// Whether any contact that the warning shows is declared to contain the substance.
pub spec fn shows_only_sources(kitchen: Kitchen, substance: Str, warning: Warning) -> Bool {
  every cause in warning.causes {
    if cause.path.last() is some(:contact(shown)) {
      is_declared_to_contain(kitchen, shown, substance)
    }
  }
}

// If the equipment carries something that contains the substance, no doubt is shown in its place.
pub proof fn contact_shown_is_a_real_source(
  menu: Menu,
  dish: Text,
  mine: Text,
  equipment: Text,
  food: Food,
  substance: Text,
  depth: Int,
) {
  require menu.kitchen.dishes.has(dish), is_made_with(menu.kitchen, dish, mine, depth)
  require is_cooked_in(menu.kitchen, mine, equipment)
  require may_carry(menu.kitchen, equipment, food, depth)
  require is_declared_to_contain(menu.kitchen, food, substance)
  claim if profile.of(menu, dish).allergens.get(substance) is some(warning) {
    shows_only_sources(menu.kitchen, substance, warning)
  }

  claim if profile.of(menu, dish).dietary.get(substance) is some(warning) {
    shows_only_sources(menu.kitchen, substance, warning)
  }

  parts_are_reached(menu.kitchen, dish, mine, depth)
  reaches_next(menu.kitchen, served(dish), served(mine), :equipment(equipment))
  carried_food_is_reached(menu.kitchen, served(dish), equipment, food, depth)
  reached_source_outranks_doubts(menu.kitchen, served(dish), food, substance)
}

// Whether a cook who follows the changes to `whole` may put this food on the plate, unaltered. A
// cook can't unmix a batch, so it's served whatever the changes say.
pub spec fn may_be_plated(
  kitchen: Kitchen,
  changes: [Change],
  whole: Str,
  food: Food,
  depth: Int,
) -> Bool {
  decreases max(depth, 0)

  recipe = kitchen.recipes.get(whole) else return food == Food { name: whole }
  if recipe.made is :in_batch { return food == Food { name: whole } }

  is_kept = food.alternate is none
    and recipe.parts.has(food.name)
    and not changes.any(change => change.recipe == whole and change.part == food.name)
  is_kept
    or is_chosen(changes, whole, :serve(food))
    or (depth > 0 and any inner: Text {
      is_chosen(changes, whole, :alter(inner))
        and may_be_plated(kitchen, changes, inner, food, depth - 1)
    })
}

pub spec fn is_chosen(changes: [Change], recipe: Str, choice: Choice) -> Bool {
  any change in changes { change.recipe == recipe and change.choices.has(choice) }
}

// Whether `inner` is this very food, or is nested in it.
pub spec fn is_in(kitchen: Kitchen, food: Food, inner: Food, depth: Int) -> Bool {
  inner == food
    or (food.alternate is none
      and inner.alternate is none
      and is_made_with(kitchen, food.name, inner.name, depth))
}

// Whether a diner who's given this advice may be served the food, or something that it's nested in.
pub spec fn may_be_served(
  kitchen: Kitchen,
  verdict: Verdict,
  dish: Str,
  inner: Food,
  depth: Int,
) -> Bool {
  match verdict {
    :as_served => is_in(kitchen, Food { name: dish }, inner, depth)
    :with_changes(changes) => any food: Food {
      may_be_plated(kitchen, changes, dish, food, depth) and is_in(kitchen, food, inner, depth)
    }
    :unsuitable(_) => false
  }
}

// Whether that diner's plate may have anything on it that has been in the equipment.
pub spec fn may_touch(
  kitchen: Kitchen,
  verdict: Verdict,
  dish: Str,
  equipment: Str,
  depth: Int,
) -> Bool {
  any mine: Food {
    is_cooked_in(kitchen, mine.name, equipment)
      and (may_be_served(kitchen, verdict, dish, mine, depth)
        or (verdict is :with_changes(changes)
          and (mine.name == dish or is_altered(changes, mine.name))))
  }
}

// Whether it may have a batch on it that went in the equipment, whole or in part, before the order
// came in.
pub spec fn was_touched_earlier(
  kitchen: Kitchen,
  verdict: Verdict,
  dish: Str,
  equipment: Str,
  depth: Int,
) -> Bool {
  any batch: Food {
    any inner: Food {
      kitchen.recipes.get(batch.name) is some(recipe)
        and recipe.made is :in_batch
        and may_be_served(kitchen, verdict, dish, batch, depth)
        and is_in(kitchen, batch, inner, depth)
        and is_cooked_in(kitchen, inner.name, equipment)
    }
  }
}

pub spec fn cannot_have(kitchen: Kitchen, needs: Needs, substance: Str) -> Bool {
  needs.avoid.has(substance) or any label in needs.labels { rules_out(kitchen, label, substance) }
}

pub spec fn cannot_have_traces(kitchen: Kitchen, needs: Needs, substance: Str) -> Bool {
  needs.avoid.has(substance)
    or any label in needs.labels { rules_out_traces(kitchen, label, substance) }
}

pub proof fn suitable_plate_holds_nothing_ruled_out(
  menu: Menu,
  needs: Needs,
  clean: List<Text>,
  dish: Text,
  food: Food,
  substance: Text,
  depth: Int,
) {
  spec kitchen = menu.kitchen
  spec is_ruled_out = (cannot_have(kitchen, needs, substance)
      and may_have(kitchen, food, substance))
    or (cannot_have_traces(kitchen, needs, substance) and may_have_traces(kitchen, food, substance))

  claim if Adviser.new(menu, needs, clean) returns adviser {
    if adviser.advise(dish) returns advice {
      if may_be_served(kitchen, advice.verdict, dish, food, depth) { not is_ruled_out }
    }
  }

  if Adviser.new(menu, needs, clean) returns adviser {
    if adviser.advise(dish) returns advice {
      if may_be_served(kitchen, advice.verdict, dish, food, depth) {
        served_food_is_safe(
          kitchen, adviser.diets, adviser.cleaned, advice.verdict, dish, food, depth,
        )
        safe_food_is_allowed(kitchen, adviser.diets, adviser.cleaned, needs, food, substance)
      }
    }
  }
}

// The equipment has to be cleaned before the plate goes near it, which is too late for a batch.
pub proof fn suitable_plate_touches_nothing_ruled_out(
  menu: Menu,
  needs: Needs,
  clean: List<Text>,
  dish: Text,
  equipment: Text,
  food: Food,
  substance: Text,
  depth: Int,
) {
  spec kitchen = menu.kitchen

  require cannot_have_traces(menu.kitchen, needs, substance),
    may_have_traces(menu.kitchen, food, substance)
  require may_carry(menu.kitchen, equipment, food, depth)

  claim if Adviser.new(menu, needs, clean) returns adviser {
    if adviser.advise(dish) returns advice {
      (clean.has(equipment) or not may_touch(kitchen, advice.verdict, dish, equipment, depth))
        and not was_touched_earlier(kitchen, advice.verdict, dish, equipment, depth)
    }
  }

  if Adviser.new(menu, needs, clean) returns adviser {
    if adviser.advise(dish) returns advice {
      if (may_touch(kitchen, advice.verdict, dish, equipment, depth) and not clean.has(equipment))
          or was_touched_earlier(kitchen, advice.verdict, dish, equipment, depth) {
        touched_equipment_is_safe(
          kitchen, adviser.diets, adviser.cleaned, advice.verdict, dish, equipment, depth,
        )
        reaches_itself(kitchen, Step.equipment(equipment))
        carried_food_is_reached(kitchen, :equipment(equipment), equipment, food, depth)
        reached_food_is_allowed(
          kitchen,
          adviser.diets,
          needs,
          :equipment(equipment),
          :contact(food),
          food,
          substance,
        )
      }
    }
  }
}

// Whether the kitchen had never heard of the substance, and has heard nothing from its suppliers
// since. Its substances, labels, recipes and menu may all have changed.
pub spec fn is_new(before: Kitchen, after: Kitchen, substance: Str) -> Bool {
  not before.allergens.has(substance)
    and not before.dietary.has(substance)
    and after.asked == before.asked
    and identical(after.ingredients, before.ingredients)
}

pub proof fn no_dish_is_free_from_a_new_substance(
  before: Menu,
  after: Menu,
  dish: Text,
  ingredient: Text,
  label: Text,
  substance: Text,
  depth: Int,
) {
  require is_new(before.kitchen, after.kitchen, substance), after.kitchen.dishes.has(dish)
  require is_made_with(after.kitchen, dish, ingredient, depth)
  require not after.kitchen.recipes.has(ingredient)
  claim owns_up_to(after.kitchen, profile.of(after, dish), substance)
  claim if rules_out(after.kitchen, label, substance) {
    not profile.of(after, dish).labels.has(label)
  }

  doubtful_ingredient_is_warned_of(after, dish, ingredient, substance, depth)
  if rules_out(after.kitchen, label, substance) {
    no_label_denies_an_ingredient(after, dish, ingredient, label, substance, depth)
  }
}

// No ingredient at all is served to a diner who can't have the new substance.
pub proof fn no_plate_is_free_from_a_new_substance(
  before: Menu,
  after: Menu,
  needs: Needs,
  clean: List<Text>,
  dish: Text,
  food: Food,
  substance: Text,
  depth: Int,
) {
  require is_new(before.kitchen, after.kitchen, substance)
  require cannot_have(after.kitchen, needs, substance), not after.kitchen.recipes.has(food.name)
  claim if Adviser.new(after, needs, clean) returns adviser {
    if adviser.advise(dish) returns advice {
      not may_be_served(after.kitchen, advice.verdict, dish, food, depth)
    }
  }

  suitable_plate_holds_nothing_ruled_out(after, needs, clean, dish, food, substance, depth)
}

// Whether there's no ingredient in `whole` as it's usually served.
pub spec fn is_hollow(kitchen: Kitchen, whole: Str, depth: Int) -> Bool {
  decreases max(depth, 0)

  recipe = kitchen.recipes.get(whole) else return false
  depth > 0 and every part in recipe.parts { is_hollow(kitchen, part, depth - 1) }
}

// Whether a cook who follows the changes to `whole` could end up with no ingredient on the plate.
pub spec fn may_be_empty(kitchen: Kitchen, changes: [Change], whole: Str, depth: Int) -> Bool {
  decreases max(depth, 0)

  recipe = kitchen.recipes.get(whole) else return false
  depth > 0 and every part in recipe.parts {
    is_hollow(kitchen, part, depth) or any change in changes {
      change.recipe == whole and change.part == part and any choice in change.choices {
        match choice {
          :serve(food) => is_hollow(kitchen, food.name, depth)
          :alter(inner) => may_be_empty(kitchen, changes, inner, depth - 1)
          :omit => true
        }
      }
    }
  }
}

pub proof fn offer_is_never_empty(
  menu: Menu,
  needs: Needs,
  clean: List<Text>,
  dish: Text,
  depth: Int,
) {
  claim if Adviser.new(menu, needs, clean) returns adviser {
    if adviser.advise(dish) returns advice {
      if advice.verdict is :with_changes(changes) {
        not may_be_empty(menu.kitchen, changes, dish, depth)
          and every change in changes { not change.choices.is_empty() }
      }
    }
  }

  if Adviser.new(menu, needs, clean) returns adviser {
    if adviser.advise(dish) returns advice {
      if advice.verdict is :with_changes(changes) {
        something_is_plated(
          menu.kitchen, adviser.diets, adviser.cleaned, changes, dish, dish, depth,
        )
      }
    }
  }
}

// The claims about labels, warnings and advice all rest on `risk_at` and `breaks`.
pub proof fn risks_follow_declarations(
  kitchen: Kitchen,
  food: Food,
  substance: Text,
  allows_traces: Bool,
) {
  spec is_bought = not kitchen.recipes.has(food.name)
  spec filed = filed_for(kitchen, food)
  spec is_in = is_bought and filed is some(a) and a.contains.has(substance)
  spec is_unknown =
    is_bought and (filed is none or (filed is some(b) and not answers_for(kitchen, b, substance)))
  spec is_trace = is_bought and filed is some(c) and c.may_contain.has(substance)
  spec is_possible = is_in or is_unknown or is_trace
  spec diet = Diet { free_from: [substance], allows_traces }

  claim match risk_at(kitchen, :part(food), substance) {
    none => not is_possible
    some(:contains) => is_in
    some(:undeclared) => is_unknown
    some(:may_contain) => is_trace
    some(_) => false
  }

  claim match risk_at(kitchen, :contact(food), substance) {
    none => not is_possible
    some(:contact) => is_in or is_trace
    some(:undeclared_contact) => is_unknown
    some(_) => false
  }

  claim breaks(kitchen, :part(food), diet)
    == (is_in or is_unknown or (is_trace and not allows_traces))
  claim breaks(kitchen, :contact(food), diet) == (is_possible and not allows_traces)
}

pub proof fn diet_is_broken_by_any_substance(kitchen: Kitchen, step: Step, diet: Diet) {
  claim breaks(kitchen, step, diet) == any substance in diet.free_from {
    breaks(kitchen, step, Diet { free_from: [substance], allows_traces: diet.allows_traces })
  }

  claim if step is :equipment(_) { not breaks(kitchen, step, diet) }
}

// The claims about the most serious risk and the nearest contact read the same table as the code.
pub proof fn risks_are_ranked(risk: Risk) {
  claim Int(Risk.contains)
    < Int(Risk.undeclared)
    < Int(Risk.may_contain)
    < Int(Risk.contact)
    < Int(Risk.undeclared_contact)
  claim risk.is_contact == (risk is :contact | :undeclared_contact)
}
