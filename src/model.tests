// Compares the library with a slow, plain model on small random kitchens. The model cooks every
// plate that could be ordered, and looks at what's on it. It calls none of the library's logic.
import random
import ./advice { Adviser, Change, Choice, Needs, Obstacle, Reason, Verdict }
import ./comparison { Comparison, Difference, Direction, Outcome, Scope }
import ./kitchen { Declaration, Diet, Food, Ingredient, Kitchen, Recipe }
import ./menu { Menu }
import ./offers { ChangedOffer, Need }
import ./profile { Cause }
import ./random_kitchens {
  random_cleaning, random_crowded_kitchen, random_kitchen, random_needs, random_versions,
}
import ./risk { Risk }
import ./trail { Step }

const kitchens_per_seed = 10

const by_seriousness: List<Risk> = [
  :contains,
  :undeclared,
  :may_contain,
  :contact,
  :undeclared_contact,
]

// A product is an ingredient and its supplier.
data Plate {
  products: Set<(Text, Text)> = Set(),
  equipment: Set<Text> = Set(),
  used_earlier: Set<Text> = Set(),  // The equipment that it touched before the order came in.
}

data Order { needs: Needs, cleaned: List<Text> = [] }

fn mix(a: Plate, b: Plate) -> Plate {
  Plate {
    products: a.products.union(b.products),
    equipment: a.equipment.union(b.equipment),
    used_earlier: a.used_earlier.union(b.used_earlier),
  }
}

// Forgets the equipment that was clean whenever the plate touched it.
fn after_cleaning(take plate: Plate, cleaned: [Text]) -> Plate {
  plate.equipment.retain(name => not cleaned.has(name) or plate.used_earlier.has(name))
  plate
}

fn product_of(kitchen: Kitchen, food: Food) -> (Text, Text) {
  (food.name, food.alternate else kitchen.ingredients[food.name].supplier)
}

fn cook(kitchen: Kitchen, food: Food) -> Plate {
  recipe = kitchen.recipes.get(food.name)
    else return Plate { products: Set.of([product_of(kitchen, food)]) }
  var plate = Plate { equipment: Set.of(recipe.equipment) }
  for part in recipe.parts { plate = mix(plate, cook(kitchen, Food { name: part })) }
  if recipe.made is :in_batch { plate.used_earlier = plate.equipment }
  plate
}

fn swaps(kitchen: Kitchen, recipe: Recipe, part: Text) -> List<Food> {
  if recipe.made is :in_batch { return [Food { name: part }] }
  var foods = List<Food>()
  for name in [part] + (recipe.substitutes.get(part) else []) {
    foods.push(Food { name })
    ingredient = kitchen.ingredients.get(name) else continue
    for alternate in ingredient.alternates { foods.push(Food { name, alternate }) }
  }

  foods
}

// Returns all that any order of this food could bring to the equipment.
fn cook_everything(kitchen: Kitchen, food: Food) -> Plate {
  recipe = kitchen.recipes.get(food.name) else return cook(kitchen, food)
  var plate = Plate { equipment: Set.of(recipe.equipment) }
  for swap in recipe.parts.flat_map(part => swaps(kitchen, recipe, part)) {
    plate = mix(plate, cook_everything(kitchen, swap))
  }

  plate
}

// Returns the products that the plate's equipment may have picked up.
fn residue(kitchen: Kitchen, plate: Plate) -> Set<(Text, Text)> {
  var touched = Plate { equipment: plate.equipment }
  for _ in kitchen.equipment {
    for name, recipe in kitchen.recipes {
      if recipe.equipment.any(each => touched.equipment.has(each)) {
        touched = mix(touched, cook_everything(kitchen, Food { name }))
      }
    }
  }

  touched.products
}

fn declared(kitchen: Kitchen, product: (Text, Text), substance: Text) -> Risk? {
  ingredient = kitchen.ingredients.get(product.0) else panic("a product is an ingredient")
  match ingredient.declarations.get(product.1) {
    none => :undeclared
    some(each) if each.contains.has(substance) => :contains
    some(each) if each.unknown.has(substance) => :undeclared
    some(each) if each.may_contain.has(substance) => :may_contain
    some(each) if each.free_from.has(substance) => none
    some(_) => if kitchen.asked.has(substance) { none } else { :undeclared }
  }
}

fn worst_risk(kitchen: Kitchen, plate: Plate, substance: Text) -> Risk? {
  own = plate.products.filter_map(product => declared(kitchen, product, substance))
  others = residue(kitchen, plate).filter_map(product => declared(kitchen, product, substance))
  if own.has(:contains) { return :contains }
  if own.has(:undeclared) { return :undeclared }
  if own.has(:may_contain) { return :may_contain }
  if others.has(:contains) or others.has(:may_contain) { return :contact }
  if others.has(:undeclared) { :undeclared_contact } else { none }
}

fn is_too_much(risk: Risk?, diet: Diet) -> Bool {
  if diet.allows_traces { risk is some(:contains | :undeclared) } else { risk is not none }
}

fn earns(kitchen: Kitchen, plate: Plate, label: Text) -> Bool {
  diet = kitchen.labels[label]
  diet.free_from.all(each => not is_too_much(worst_risk(kitchen, plate, each), diet))
}

// Returns the steps that can come straight after this one on a path.
fn links(kitchen: Kitchen, from: Step) -> List<Step> {
  match from {
    :equipment(equipment) => kitchen.recipes.keys()
      .filter(name => kitchen.recipes[name].equipment.has(equipment))
      .map(name => Step.contact(Food { name }))
    :part(whole) | :contact(whole) => {
      recipe = kitchen.recipes.get(whole.name) else return []
      var steps = recipe.equipment.map(name => Step.equipment(name))
      for part in recipe.parts {
        if from is :part(_) {
          steps.push(:part(Food { name: part }))
        } else {
          for food in swaps(kitchen, recipe, part) { steps.push(:contact(food)) }
        }
      }

      steps
    }
  }
}

// Returns how long the shortest path to each step is. It goes down every path, depth first, for as
// long as that's the shortest so far.
fn shortest_sizes(kitchen: Kitchen, start: Step, cleaned: [Text] = []) -> Map<Step, Int> {
  var sizes = Map<Step, Int>(), tried = Map<(Step, Bool), Int>(), waiting = [[start].list()].list()
  while waiting.pop() is some(path) {
    step = end_of(path)
    key = (step, is_all_made_to_order(kitchen, path))
    if is_cleaned_away(kitchen, path, cleaned) { continue }
    if tried.get(key) is some(best) and best <= path.size { continue }
    tried[key] = path.size
    sizes[step] = min(path.size, sizes.get(step) else path.size)
    for next in links(kitchen, step) { waiting.push(path + [next]) }
  }

  sizes
}

fn is_all_made_to_order(kitchen: Kitchen, path: [Step]) -> Bool {
  path.all(step => step is :part(food) and kitchen.recipes.get(food.name)?.made == :to_order)
}

// Whether the path's first piece of equipment is cleaned before the food on the path goes in it.
fn is_cleaned_away(kitchen: Kitchen, path: [Step], cleaned: [Text]) -> Bool {
  at = path.find_where(step => step is :equipment(_)) else return false
  cleaned.any(name => path[at] == :equipment(name)) and is_all_made_to_order(kitchen, path[..at])
}

fn end_of(path: [Step]) -> Step { path[path.size - 1] }

fn check_path(kitchen: Kitchen, dish: Text, path: [Step]) {
  expect path[0] == :part(Food { name: dish })
  for i in 1..path.size { expect links(kitchen, path[i - 1]).has(path[i]) }
}

fn risk_of_step(kitchen: Kitchen, step: Step, substance: Text) -> Risk? {
  :part(food) | :contact(food) = step else return none
  if kitchen.recipes.has(food.name) { return none }

  risk = try declared(kitchen, product_of(kitchen, food), substance)
  if step is :part(_) { risk } else if risk is :undeclared { :undeclared_contact } else { :contact }
}

// Of these contacts, each with a substance, returns those that could be shown: the nearest that
// contain it, or else the nearest that may, or else the nearest that are undeclared.
fn best_contacts(
  kitchen: Kitchen,
  contacts: [(Step, Text)],
  sizes: Map<Step, Int>,
) -> List<(Step, Text)> {
  for wanted in [Risk.contains, Risk.may_contain, Risk.undeclared] {
    found = contacts.filter(((step, substance)) => {
      step is :contact(food) and risk_of_step(kitchen, :part(food), substance) == wanted
    })

    nearest = found.map(each => sizes[each.0]).min() else continue
    return found.filter(each => sizes[each.0] == nearest)
  }

  []
}

fn check_causes(kitchen: Kitchen, dish: Text, substance: Text, causes: [Cause]) {
  sizes = shortest_sizes(kitchen, :part(Food { name: dish }))
  for cause in causes {
    check_path(kitchen, dish, cause.path)
    expect risk_of_step(kitchen, end_of(cause.path), substance) == cause.risk
    expect cause.path.size == sizes[end_of(cause.path)]
  }

  // A product that's on the plate anyway doesn't count as a contact.
  own = cook(kitchen, Food { name: dish }).products
  var expected_risks = List<Risk>()
  for risk in by_seriousness {
    sources = sizes.keys()
      .filter(step => risk_of_step(kitchen, step, substance) == risk)
      .filter(step => not (step is :contact(food) and own.has(product_of(kitchen, food))))
    if sources.is_empty() { continue }

    shown = causes.filter(cause => cause.risk == risk).map(cause => end_of(cause.path))
    if risk is :contact | :undeclared_contact {
      best = best_contacts(kitchen, sources.map(step => (step, substance)), sizes)
      expect shown is [contact] and best.has((contact, substance))
      expected_risks.push(risk)
      break
    }

    expect Set.of(shown) == Set.of(sources)
    expected_risks.grow_by(sources.size, risk)
    if risk is :contains { break }
  }

  expect causes.map(cause => cause.risk) == expected_risks
}

test "labels and warnings match the model" (seed: u64) {
  var rng = random.new(seed)
  for _ in 0..kitchens_per_seed {
    kitchen = random_kitchen(edit rng)
    menu = Menu(kitchen)
    for dish in kitchen.dishes {
      plate = cook(kitchen, Food { name: dish })
      found = profile.of(menu, dish)
      expect found.labels == kitchen.labels.keys().filter(label => earns(kitchen, plate, label))
      for substance in kitchen.allergens + kitchen.dietary {
        warning = (if substance == "meat" { found.dietary } else { found.allergens }).get(substance)
        expect warning?.risk == worst_risk(kitchen, plate, substance)

        // Each ingredient that contains it is named once.
        sources = plate.products.count(each => declared(kitchen, each, substance) == :contains)
        if sources > 0 { expect warning?.causes.size == sources }
        check_causes(kitchen, dish, substance, warning?.causes else [])
      }
    }
  }
}

fn meets(kitchen: Kitchen, plate: Plate, order: Order) -> Bool {
  served = after_cleaning(plate, order.cleaned)
  order.needs.avoid.all(substance => worst_risk(kitchen, served, substance) is none)
    and order.needs.labels.all(label => earns(kitchen, served, label))
}

// Returns the plates that come from adding one of `additions` to one of `plates`.
fn combine(plates: [Plate], additions: [Plate]) -> List<Plate> {
  var combined = List<Plate>()
  for plate in plates {
    for addition in additions { combined.push_unique(mix(plate, addition)) }
  }

  combined
}

// Returns every plate that the kitchen would make of this food, for any order.
fn orderable_plates(kitchen: Kitchen, food: Food) -> List<Plate> {
  recipe = kitchen.recipes.get(food.name) else return [cook(kitchen, food)]
  if recipe.made is :in_batch { return [cook(kitchen, food)] }

  var plates: List<Plate> = [Plate { equipment: Set.of(recipe.equipment) }]
  for part in recipe.parts {
    var additions = swaps(kitchen, recipe, part).flat_map(swap => orderable_plates(kitchen, swap))
    if recipe.optional.has(part) { additions.push(Plate {}) }
    plates = combine(plates, additions)
  }

  plates.filter(plate => not plate.products.is_empty())
}

// Returns every plate that a cook could make by following the changes.
fn offered_plates(kitchen: Kitchen, name: Text, changes: [Change]) -> List<Plate> {
  recipe = kitchen.recipes.get(name) else panic("only a recipe is altered")
  expect recipe.made == :to_order
  var plates: List<Plate> = [Plate { equipment: Set.of(recipe.equipment) }]
  for part in recipe.parts {
    change = changes.first_where(each => each.recipe == name and each.part == part)
    choices = change?.choices else [:serve(Food { name: part })]
    expect not choices.is_empty()
    plates = combine(plates, choices.flat_map(choice => match choice {
      :serve(food) => [cook(kitchen, food)]
      :alter(inner) => offered_plates(kitchen, inner, changes)
      :omit => [Plate {}]
    }))
  }

  expect plates.all(plate => not plate.products.is_empty())
  plates
}

fn can_meet(kitchen: Kitchen, food: Food, order: Order) -> Bool {
  orderable_plates(kitchen, food).any(plate => meets(kitchen, plate, order))
}

fn expected_choices(kitchen: Kitchen, change: Change, order: Order) -> List<Choice> {
  recipe = kitchen.recipes.get(change.recipe) else panic("only a recipe is altered")
  var choices = swaps(kitchen, recipe, change.part)
    .filter(food => can_meet(kitchen, food, order))
    .map(food => if meets(kitchen, cook(kitchen, food), order) {
      Choice.serve(food)
    } else {
      Choice.alter(food.name)
    })

  if recipe.optional.has(change.part) and not has_to_stay(kitchen, recipe, change.part, order) {
    choices.push(:omit)
  }

  choices
}

// If every part is unsuitable and optional, the first that can be replaced has to stay.
fn has_to_stay(kitchen: Kitchen, recipe: Recipe, part: Text, order: Order) -> Bool {
  recipe.parts.all(each => {
    recipe.optional.has(each) and not meets(kitchen, cook(kitchen, Food { name: each }), order)
  })
    and part == recipe.parts.first_where(each => {
      swaps(kitchen, recipe, each).any(food => can_meet(kitchen, food, order))
    })
}

fn check_changes(kitchen: Kitchen, dish: Text, changes: [Change], order: Order) {
  expect offered_plates(kitchen, dish, changes).all(plate => meets(kitchen, plate, order))
  for change in changes {
    expect not meets(kitchen, cook(kitchen, Food { name: change.part }), order)
    expect change.choices == expected_choices(kitchen, change, order)
    expect changes.count(each => each == change) == 1
    expect change.recipe == dish or changes.any(each => each.choices.has(:alter(change.recipe)))
  }
}

fn diets_of(kitchen: Kitchen, order: Order) -> List<Diet> {
  [Diet { free_from: order.needs.avoid }] + order.needs.labels.map(label => kitchen.labels[label])
}

// Returns each substance on the plate that the diner can't have, with its risk.
fn breaches(kitchen: Kitchen, plate: Plate, order: Order) -> List<(Text, Risk)> {
  diets_of(kitchen, order).flat_map(diet => diet.free_from.filter_map(substance => {
    risk = try worst_risk(kitchen, after_cleaning(plate, order.cleaned), substance)
    if is_too_much(risk, diet) { (substance, risk) } else { none }
  }))
}

// Returns what's in the way of a food that no order could make suitable. There may be repeats.
fn expected_reasons(kitchen: Kitchen, name: Text, order: Order) -> List<Reason> {
  recipe = kitchen.recipes.get(name) else return [:essential(name)]
  if recipe.made is :in_batch { return [:in_batch(name)] }

  var reasons = List<Reason>(), left_out = 0
  for part in recipe.parts {
    if swaps(kitchen, recipe, part).any(food => can_meet(kitchen, food, order)) { continue }
    if recipe.optional.has(part) {
      left_out += 1
    } else {
      reasons.extend(expected_reasons(kitchen, part, order))
    }
  }

  if left_out == recipe.parts.size { reasons.push(:nothing_left(name)) }

  for each in recipe.equipment {
    if not meets(kitchen, bare(each), order) { reasons.push(:shared_equipment(each)) }
  }

  reasons
}

// Returns a plate that has only touched this equipment.
fn bare(equipment: Text) -> Plate { Plate { equipment: Set.of([equipment]) } }

fn check_obstacle(kitchen: Kitchen, dish: Text, obstacle: Obstacle, order: Order) {
  (culprit, plate) = match obstacle.reason {
    :shared_equipment(name) => (Step.equipment(name), bare(name))
    :essential(name) | :in_batch(name) | :nothing_left(name) => {
      expect not can_meet(kitchen, Food { name }, order)
      (Step.part(Food { name }), cook(kitchen, Food { name }))
    }
  }

  check_path(kitchen, dish, obstacle.path)
  expect obstacle.path.has(culprit) and not is_cleaned_away(kitchen, obstacle.path, order.cleaned)
  expect risk_of_step(kitchen, end_of(obstacle.path), obstacle.substance) == obstacle.risk

  found = breaches(kitchen, plate, order)
  expect found.has((obstacle.substance, obstacle.risk))
  expect obstacle.risk == by_seriousness.first_where(risk => found.any(each => each.1 == risk))

  if obstacle.risk is :contact | :undeclared_contact {
    sizes = shortest_sizes(kitchen, culprit, order.cleaned)
    substances = diets_of(kitchen, order)
      .filter(diet => not diet.allows_traces)
      .flat_map(diet => diet.free_from)
    contacts = sizes.keys().flat_map(step => substances.map(substance => (step, substance)))
    expect best_contacts(kitchen, contacts, sizes).has((end_of(obstacle.path), obstacle.substance))
    expect obstacle.path.find(culprit) == obstacle.path.size - sizes[end_of(obstacle.path)]
  }
}

fn check_obstacles(kitchen: Kitchen, dish: Text, obstacles: [Obstacle], order: Order) {
  reasons = obstacles.map(obstacle => obstacle.reason)
  expected = Set.of(expected_reasons(kitchen, dish, order))
  expect Set.of(reasons) == expected and reasons.size == expected.size
  for obstacle in obstacles { check_obstacle(kitchen, dish, obstacle, order) }
}

test "advice matches the model, and misses no plate that would suit" (seed: u64) {
  var rng = random.new(seed)
  is_cleaning = each(false, true)
  for _ in 0..kitchens_per_seed {
    (kitchen, order) = random_order(edit rng, is_cleaning)
    menu = Menu(kitchen)
    adviser = Adviser(menu, order.needs, order.cleaned)
    for dish in kitchen.dishes {
      verdict = adviser.advise(dish).verdict
      expect (verdict is :as_served) == meets(kitchen, cook(kitchen, Food { name: dish }), order)
      expect (verdict is :unsuitable(_)) == not can_meet(kitchen, Food { name: dish }, order)
      match verdict {
        :as_served => {}
        :with_changes(changes) => check_changes(kitchen, dish, changes, order)
        :unsuitable(obstacles) => check_obstacles(kitchen, dish, obstacles, order)
      }
    }
  }
}

fn random_order(edit rng: random.Rng, is_cleaning: Bool) -> (Kitchen, Order) {
  is_crowded = is_cleaning and rng.below(2) == 0
  kitchen = if is_crowded { random_crowded_kitchen(edit rng) } else { random_kitchen(edit rng) }
  needs = random_needs(edit rng, kitchen)
  (kitchen, Order { needs, cleaned: if is_cleaning { random_cleaning(edit rng) } else { [] } })
}

test "cleaning more never makes a verdict worse" (seed: u64) {
  var rng = random.new(seed)
  for _ in 0..kitchens_per_seed {
    (kitchen, order) = random_order(edit rng, true)
    menu = Menu(kitchen)
    less = Adviser(menu, order.needs, order.cleaned)
    more = Adviser(menu, order.needs, random_cleaning(edit rng) + order.cleaned)
    for dish in kitchen.dishes {
      match less.advise(dish).verdict {
        :as_served => expect more.advise(dish).verdict is :as_served
        :with_changes(_) => expect more.advise(dish).verdict is not :unsuitable(_)
        :unsuitable(_) => {}
      }
    }
  }
}

fn free_from_everything(kitchen: Kitchen) -> Ingredient {
  declaration = Declaration { contains: [], free_from: kitchen.allergens + kitchen.dietary }
  Ingredient { supplier: "Well", declarations: Map.of_pairs([("Well", declaration)]) }
}

// Does what a kitchen would have to do to get these obstacles out of the way.
fn without_obstacles(take kitchen: Kitchen, obstacles: [Obstacle]) -> Kitchen {
  kitchen.ingredients["water"] = free_from_everything(kitchen)
  for obstacle in obstacles {
    match obstacle.reason {
      :essential(name) => kitchen.ingredients[name] = free_from_everything(kitchen)
      :in_batch(name) => kitchen.recipes[name] = Recipe { made: :in_batch, parts: ["water"] }
      :nothing_left(name) => kitchen.recipes[name].parts.push("water")
      :shared_equipment(name) => for recipe in kitchen.recipes.keys() {
        kitchen.recipes[recipe].equipment.retain(each => each != name)
      }
    }
  }

  kitchen
}

test "a dish can be served once every obstacle that's listed is dealt with" (seed: u64) {
  var rng = random.new(seed)
  is_cleaning = each(false, true)
  for _ in 0..kitchens_per_seed {
    (kitchen, order) = random_order(edit rng, is_cleaning)
    menu = Menu(kitchen)
    adviser = Adviser(menu, order.needs, order.cleaned)
    for dish in kitchen.dishes {
      :unsuitable(obstacles) = adviser.advise(dish).verdict else continue
      expect can_meet(without_obstacles(kitchen, obstacles), Food { name: dish }, order)
    }
  }
}

test "starting to track a substance makes no dish free from it" (seed: u64) {
  var rng = random.new(seed)
  var kitchen = random_kitchen(edit rng)
  edit tracked = if rng.below(2) == 0 { kitchen.allergens } else { kitchen.dietary }
  tracked.push("new")
  kitchen.labels["new-free"] = Diet { free_from: ["new"], allows_traces: rng.below(2) == 0 }

  menu = Menu(kitchen)
  adviser = Adviser(menu, each(Needs { avoid: ["new"] }, Needs { labels: ["new-free"] }))
  for dish in kitchen.dishes {
    found = profile.of(menu, dish)
    expect (found.allergens.get("new") else found.dietary.get("new"))?.risk == :undeclared
    expect not found.labels.has("new-free")
    expect adviser.advise(dish).verdict is :unsuitable(_)
  }
}

// What a printed menu says of a dish.
data Card { labels: Set<Text>, risks: Map<Text, Risk> }

fn cards(kitchen: Kitchen) -> Map<Text, Card> {
  Map.of(kitchen.dishes, dish => {
    plate = cook(kitchen, Food { name: dish })
    labels = kitchen.labels.keys().filter(label => earns(kitchen, plate, label))
    risks = (kitchen.allergens + kitchen.dietary).filter_map(
      substance => (substance, try worst_risk(kitchen, plate, substance))
    )
    (dish, Card { labels: Set.of(labels), risks: Map.of_pairs(risks) })
  })
}

fn expected_direction(from: Risk?, to: Risk?) -> Direction {
  if to is some(:undeclared | :undeclared_contact) { return :in_doubt }
  if by_seriousness.first_where(risk => risk == from or risk == to) == to {
    :worse
  } else {
    :better
  }
}

// Each line has to change something, from what the card really says.
fn correct(edit card: Card, difference: Difference) {
  expect difference != Difference {}
  for label in difference.lost { expect card.labels.swap_remove(label) }
  for label in difference.gained { expect card.labels.add(label) }
  for substance, move in difference.risks {
    expect card.risks.swap_remove(substance) == move.from and move.from != move.to?.risk
    expect move.direction == expected_direction(move.from, move.to?.risk)
    if move.to is some(warning) { card.risks[substance] = warning.risk }
  }
}

fn corrected(take printed: Map<Text, Card>, found: Comparison) -> Map<Text, Card> {
  expect Set.of(found.dishes.map(entry => entry.dish)).size == found.dishes.size
  for dish in printed.keys() {
    printed[dish].risks.retain((substance, _) => not found.no_longer_tracked.has(substance))
  }

  for entry in found.dishes {
    match entry.outcome {
      :changed(difference) => correct(edit printed[entry.dish], difference)
      :removed => expect printed.swap_remove(entry.dish) is not none
      :added(given) => {
        expect not printed.has(entry.dish)
        warnings = given.allergens.entry_list() + given.dietary.entry_list()
        risks = Map.of(warnings, each => (each.key, each.value.risk))
        printed[entry.dish] = Card { labels: Set.of(given.labels), risks }
      }
    }
  }

  printed
}

test "a comparison turns the old menu's labels and risks into the new one's" (seed: u64) {
  var rng = random.new(seed)
  is_cleaning = each(false, true)
  for _ in 0..kitchens_per_seed {
    (before, after) = random_versions(edit rng)
    scope = Scope { clean: if is_cleaning { random_cleaning(edit rng) } else { [] } }
    expect corrected(cards(before), comparison.of(Menu(before), Menu(after), scope)) == cards(after)
    expect comparison.of(Menu(after), Menu(after), scope) == Comparison {}
  }
}

test "losing a declaration makes nothing better, and gains no label" (seed: u64) {
  var rng = random.new(seed)
  before = random_kitchen(edit rng)
  var after = copy before
  if rng.below(2) == 0 { _ = after.asked.pop() }
  for name in after.ingredients.keys() {
    after.ingredients[name].declarations.retain((_, _) => rng.below(4) > 0)
  }

  for entry in comparison.of(Menu(before), Menu(after)).dishes {
    expect entry.outcome is :changed(difference)
      and difference.gained.is_empty()
      and difference.risks.all((_, move) => move.direction is :in_doubt)
  }
}

// Returns each need that's compared, and what it asks.
fn compared_needs(before: Kitchen, after: Kitchen, diner: Needs?) -> List<(Need, Needs)> {
  if diner is some(needs) { return [(:diner(needs), needs)] }

  var found = List<(Need, Needs)>()
  for name in after.allergens + after.dietary {
    if (before.allergens + before.dietary).has(name) {
      found.push((:avoid(name), Needs { avoid: [name] }))
    }
  }

  for name, _ in after.labels {
    if before.labels.has(name) { found.push((:label(name), Needs { labels: [name] })) }
  }

  found
}

// Rewrites the choices so that a cook in the new kitchen reaches for the very same products.
fn in_new_terms(before: Kitchen, after: Kitchen, changes: [Change]) -> List<Change> {
  changes.map(change => Change {
    ..change,
    choices: change.choices.map(choice => {
      :serve(food) = choice else return choice
      if before.recipes.has(food.name) { return choice }

      (name, supplier) = product_of(before, food)
      is_usual = after.ingredients.get(name)?.supplier == supplier
      :serve(if is_usual { Food { name } } else { Food { name, alternate: supplier } })
    }),
  })
}

fn unordered(changes: [Change]) -> Map<(Text, Text), Set<Choice>> {
  Map.of(changes, change => ((change.recipe, change.part), Set.of(change.choices)))
}

fn listed_offers(found: Comparison, dish: Text) -> List<ChangedOffer> {
  outcome = found.dishes.first_where(entry => entry.dish == dish)?.outcome
  if outcome is some(:changed(difference)) { difference.offers } else { [] }
}

test "an offer is listed if it differs, and otherwise still meets its need" (seed: u64) {
  var rng = random.new(seed)
  is_cleaning = each(false, true)
  for _ in 0..kitchens_per_seed {
    (before, after) = random_versions(edit rng, is_crowded: is_cleaning and rng.below(2) == 0)
    cleaned = if is_cleaning { random_cleaning(edit rng) } else { [] }
    old_menu = Menu(before)
    new_menu = Menu(after)
    var asked = random_needs(edit rng, before)
    asked.labels.retain(label => after.labels.has(label))
    diner: Needs? = if rng.below(3) == 0 { asked } else { none }
    found = comparison.of(old_menu, new_menu, Scope { diner, clean: cleaned })

    for dish in before.dishes.filter(each => after.dishes.has(each)) {
      var expected = List<ChangedOffer>()
      for (need, needs) in compared_needs(before, after, diner) {
        order = Order { needs, cleaned }
        advice = Adviser(new_menu, needs, cleaned).advise(dish)
        match Adviser(old_menu, needs, cleaned).advise(dish).verdict {
          :with_changes(was) => {
            followed = in_new_terms(before, after, was)
            if advice.verdict is :with_changes(now) and unordered(now) == unordered(followed) {
              expect offered_plates(after, dish, followed).all(plate => meets(after, plate, order))
            } else {
              expected.push(ChangedOffer { need, advice })
            }
          }
          :as_served if not cleaned.is_empty() => if not meets(
            after,
            cook(after, Food { name: dish }),
            order,
          ) {
            expected.push(ChangedOffer { need, advice })
          }
          else => {}
        }
      }

      expect listed_offers(found, dish) == expected
    }
  }
}

// A case that the random kitchens have to reach, or the tests above would say nothing about it.
type RareCase =
  | contact_with_a_recipe_off_the_menu
  | contact_through_two_pieces_of_equipment
  | contact_with_a_second_alternate
  | offer_of_a_second_alternate
  | offer_of_a_nested_change
  | offer_that_withholds_an_omission
  | nothing_left

fn is_second_alternate(kitchen: Kitchen, food: Food) -> Bool {
  food.alternate is some(supplier) and supplier != kitchen.ingredients[food.name].alternates[0]
}

// Whether no dish on the menu could have this recipe in it, however it's ordered.
fn is_off_the_menu(kitchen: Kitchen, name: Text) -> Bool {
  kitchen.recipes.has(name)
    and not kitchen.dishes.has(name)
    and kitchen.recipes.all((_, recipe) => {
      not recipe.parts.any(part => swaps(kitchen, recipe, part).has(Food { name }))
    })
}

fn is_reached(rare: RareCase, kitchen: Kitchen, paths: [List<Step>], verdict: Verdict) -> Bool {
  contacts = paths.flat_map(path => path).filter_map(step => {
    if step is :contact(food) { food } else { none }
  })

  changes = if verdict is :with_changes(offered) { offered } else { [] }
  choices = changes.flat_map(change => change.choices)
  match rare {
    :contact_with_a_recipe_off_the_menu => contacts.any(food => is_off_the_menu(kitchen, food.name))
    :contact_through_two_pieces_of_equipment =>
      paths.any(path => path.count(step => step is :equipment(_)) >= 2)
    :contact_with_a_second_alternate => contacts.any(food => is_second_alternate(kitchen, food))
    :offer_of_a_second_alternate =>
      choices.any(choice => choice is :serve(food) and is_second_alternate(kitchen, food))
    :offer_of_a_nested_change => choices.any(choice => choice is :alter(_))
    :offer_that_withholds_an_omission => changes.any(change => {
      kitchen.recipes[change.recipe].optional.has(change.part) and not change.choices.has(:omit)
    })
    :nothing_left => verdict is :unsuitable(obstacles)
      and obstacles.any(obstacle => obstacle.reason is :nothing_left(_))
  }
}

test "the random kitchens reach each rare case" {
  var rng = random.new(1), missing = RareCase.all.map(rare => rare)
  for _ in 0..20 * kitchens_per_seed {
    kitchen = random_kitchen(edit rng)
    menu = Menu(kitchen)
    adviser = Adviser(menu, random_needs(edit rng, kitchen))
    for dish in kitchen.dishes {
      warnings = profile.of(menu, dish).allergens.values()
      paths = warnings.flat_map(warning => warning.causes).map(cause => cause.path)
      verdict = adviser.advise(dish).verdict
      missing.retain(rare => not is_reached(rare, kitchen, paths, verdict))
    }
  }

  expect missing == []
}

// The same, for an obstacle that cleaning leaves.
type RareObstacle =
  | batch_from_cleaned_equipment
  | contact_passed_on_from_cleaned_equipment
  | nothing_left_with_another_path

test "the random orders reach each rare obstacle" {
  var rng = random.new(1), reached = Set<RareObstacle>()
  for _ in 0..50 * kitchens_per_seed {
    (kitchen, order) = random_order(edit rng, true)
    menu = Menu(kitchen)
    usual = Adviser(menu, order.needs)
    adviser = Adviser(menu, order.needs, order.cleaned)
    for dish in kitchen.dishes {
      :unsuitable(obstacles) = adviser.advise(dish).verdict else continue
      :unsuitable(earlier) = usual.advise(dish).verdict else panic("cleaning made it worse")
      for obstacle in obstacles {
        is_by_cleaned = order.cleaned.any(name => obstacle.path.has(:equipment(name)))
        has_moved = earlier.any(each => each.reason == obstacle.reason and each != obstacle)
        match obstacle.reason {
          :in_batch(_) if is_by_cleaned => reached.add(:batch_from_cleaned_equipment)
          :shared_equipment(_) if is_by_cleaned =>
            reached.add(:contact_passed_on_from_cleaned_equipment)
          :nothing_left(_) if has_moved => reached.add(:nothing_left_with_another_path)
          else => {}
        }
      }
    }
  }

  expect reached == Set.of(RareObstacle.all)
}

test "the random versions reach each kind of change" {
  var rng = random.new(1)
  var directions = Set<Direction>()
  var verdicts = Set<Int>()
  var outcomes = Set<Int>()
  for _ in 0..20 * kitchens_per_seed {
    (before, after) = random_versions(edit rng)
    for entry in comparison.of(Menu(before), Menu(after)).dishes {
      outcomes.add(match entry.outcome {
        :changed(_) => 0
        :added(_) => 1
        :removed => 2
      })

      :changed(difference) = entry.outcome else continue
      directions.extend(difference.risks.map((_, move) => move.direction))
      for offer in difference.offers {
        verdicts.add(match offer.advice.verdict {
          :as_served => 0
          :with_changes(_) => 1
          :unsuitable(_) => 2
        })
      }
    }
  }

  expect (outcomes.size, directions.size, verdicts.size) == (3, 3, 3)
}
