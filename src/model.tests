// A slow, plain model of the library. It cooks every plate that could be ordered, and looks at
// what's on it. It uses the library's types, and none of its logic.
//
// model_labels.tests, model_advice.tests and model_comparison.tests check the library against it.
import ./advice { Change, Choice, Needs, Reason }
import ./comparison { Direction }
import ./kitchen { Diet, Food, Kitchen, Recipe }
import ./offers { Need }
import ./risk { Risk }
import ./trail { Step }

// ---- What's on a plate ----

// A product is an ingredient and its supplier.
pub data Plate {
  products: Set<(Text, Text)> = Set(),
  equipment: Set<Text> = Set(),
  used_earlier: Set<Text> = Set(),  // The equipment that it touched before the order came in.
}

fn mix(a: Plate, b: Plate) -> Plate {
  Plate {
    products: a.products.union(b.products),
    equipment: a.equipment.union(b.equipment),
    used_earlier: a.used_earlier.union(b.used_earlier),
  }
}

pub fn product_of(kitchen: Kitchen, food: Food) -> (Text, Text) {
  (food.name, food.alternate else kitchen.ingredients[food.name].supplier)
}

pub fn cook(kitchen: Kitchen, food: Food) -> Plate {
  recipe = kitchen.recipes.get(food.name)
    else return Plate { products: Set.of([product_of(kitchen, food)]) }
  var plate = Plate { equipment: Set.of(recipe.equipment) }
  for part in recipe.parts { plate = mix(plate, cook(kitchen, Food { name: part })) }
  if recipe.made is :in_batch { plate.used_earlier = plate.equipment }
  plate
}

pub fn swaps(kitchen: Kitchen, recipe: Recipe, part: Text) -> List<Food> {
  if recipe.made is :in_batch { return [Food { name: part }] }
  var foods = List<Food>()
  for name in [part] + (recipe.substitutes.get(part) else []) {
    foods.push(Food { name })
    ingredient = kitchen.ingredients.get(name) else continue
    for alternate in ingredient.alternates { foods.push(Food { name, alternate }) }
  }

  foods
}

// Returns all that any order of this food could bring to the equipment.
fn cook_everything(kitchen: Kitchen, food: Food) -> Plate {
  recipe = kitchen.recipes.get(food.name) else return cook(kitchen, food)
  var plate = Plate { equipment: Set.of(recipe.equipment) }
  for swap in recipe.parts.flat_map(part => swaps(kitchen, recipe, part)) {
    plate = mix(plate, cook_everything(kitchen, swap))
  }

  plate
}

// Returns the products that the plate's equipment may have picked up.
fn residue(kitchen: Kitchen, plate: Plate) -> Set<(Text, Text)> {
  var touched = Plate { equipment: plate.equipment }
  for _ in kitchen.equipment {
    for name, recipe in kitchen.recipes {
      if recipe.equipment.any(each => touched.equipment.has(each)) {
        touched = mix(touched, cook_everything(kitchen, Food { name }))
      }
    }
  }

  touched.products
}

// ---- Risks and labels ----

pub const by_seriousness: List<Risk> = [
  :contains,
  :undeclared,
  :may_contain,
  :contact,
  :undeclared_contact,
]

pub fn declared(kitchen: Kitchen, product: (Text, Text), substance: Text) -> Risk? {
  ingredient = kitchen.ingredients.get(product.0) else panic("a product is an ingredient")
  match ingredient.declarations.get(product.1) {
    none => :undeclared
    some(each) if each.contains.has(substance) => :contains
    some(each) if each.unknown.has(substance) => :undeclared
    some(each) if each.may_contain.has(substance) => :may_contain
    some(each) if each.free_from.has(substance) => none
    some(_) => if kitchen.asked.has(substance) { none } else { :undeclared }
  }
}

pub fn worst_risk(kitchen: Kitchen, plate: Plate, substance: Text) -> Risk? {
  own = plate.products.filter_map(product => declared(kitchen, product, substance))
  others = residue(kitchen, plate).filter_map(product => declared(kitchen, product, substance))
  if own.has(:contains) { return :contains }
  if own.has(:undeclared) { return :undeclared }
  if own.has(:may_contain) { return :may_contain }
  if others.has(:contains) or others.has(:may_contain) { return :contact }
  if others.has(:undeclared) { :undeclared_contact } else { none }
}

fn is_too_much(risk: Risk?, diet: Diet) -> Bool {
  if diet.allows_traces { risk is some(:contains | :undeclared) } else { risk is not none }
}

pub fn earns(kitchen: Kitchen, plate: Plate, label: Text) -> Bool {
  diet = kitchen.labels[label]
  diet.free_from.all(each => not is_too_much(worst_risk(kitchen, plate, each), diet))
}

// ---- Paths ----

// Returns the steps that can come straight after this one on a path.
pub fn links(kitchen: Kitchen, from: Step) -> List<Step> {
  match from {
    :equipment(equipment) => kitchen.recipes.keys()
      .filter(name => kitchen.recipes[name].equipment.has(equipment))
      .map(name => Step.contact(Food { name }))
    :part(whole) | :contact(whole) => {
      recipe = kitchen.recipes.get(whole.name) else return []
      var steps = recipe.equipment.map(name => Step.equipment(name))
      for part in recipe.parts {
        if from is :part(_) {
          steps.push(:part(Food { name: part }))
        } else {
          for food in swaps(kitchen, recipe, part) { steps.push(:contact(food)) }
        }
      }

      steps
    }
  }
}

// Returns how long the shortest path to each step is. It goes down every path, depth first, for as
// long as that's the shortest so far.
pub fn shortest_sizes(kitchen: Kitchen, start: Step, cleaned: [Text] = []) -> Map<Step, Int> {
  var sizes = Map<Step, Int>(), tried = Map<(Step, Bool), Int>(), waiting = [[start].list()].list()
  while waiting.pop() is some(path) {
    step = end_of(path)
    key = (step, is_all_made_to_order(kitchen, path))
    if is_cleaned_away(kitchen, path, cleaned) { continue }
    if tried.get(key) is some(best) and best <= path.size { continue }
    tried[key] = path.size
    sizes[step] = min(path.size, sizes.get(step) else path.size)
    for next in links(kitchen, step) { waiting.push(path + [next]) }
  }

  sizes
}

fn is_all_made_to_order(kitchen: Kitchen, path: [Step]) -> Bool {
  path.all(step => step is :part(food) and kitchen.recipes.get(food.name)?.made == :to_order)
}

// Whether the path's first piece of equipment is cleaned before the food on the path goes in it.
pub fn is_cleaned_away(kitchen: Kitchen, path: [Step], cleaned: [Text]) -> Bool {
  at = path.find_where(step => step is :equipment(_)) else return false
  cleaned.any(name => path[at] == :equipment(name)) and is_all_made_to_order(kitchen, path[..at])
}

pub fn end_of(path: [Step]) -> Step { path[path.size - 1] }

pub fn risk_of_step(kitchen: Kitchen, step: Step, substance: Text) -> Risk? {
  :part(food) | :contact(food) = step else return none
  if kitchen.recipes.has(food.name) { return none }

  risk = try declared(kitchen, product_of(kitchen, food), substance)
  if step is :part(_) { risk } else if risk is :undeclared { :undeclared_contact } else { :contact }
}

// Of these contacts, each with a substance, returns those that could be shown: the nearest that
// contain it, or else the nearest that may, or else the nearest that are undeclared.
pub fn best_contacts(
  kitchen: Kitchen,
  contacts: [(Step, Text)],
  sizes: Map<Step, Int>,
) -> List<(Step, Text)> {
  for wanted in [Risk.contains, Risk.may_contain, Risk.undeclared] {
    found = contacts.filter(((step, substance)) => {
      step is :contact(food) and risk_of_step(kitchen, :part(food), substance) == wanted
    })

    nearest = found.map(each => sizes[each.0]).min() else continue
    return found.filter(each => sizes[each.0] == nearest)
  }

  []
}

// ---- What a diner can be served ----

pub data Order { needs: Needs, cleaned: List<Text> = [] }

// Forgets the equipment that was clean whenever the plate touched it.
fn after_cleaning(take plate: Plate, cleaned: [Text]) -> Plate {
  plate.equipment.retain(name => not cleaned.has(name) or plate.used_earlier.has(name))
  plate
}

pub fn meets(kitchen: Kitchen, plate: Plate, order: Order) -> Bool {
  served = after_cleaning(plate, order.cleaned)
  order.needs.avoid.all(substance => worst_risk(kitchen, served, substance) is none)
    and order.needs.labels.all(label => earns(kitchen, served, label))
}

// Returns the plates that come from adding one of `additions` to one of `plates`.
pub fn combine(plates: [Plate], additions: [Plate]) -> List<Plate> {
  var combined = List<Plate>()
  for plate in plates {
    for addition in additions { combined.push_unique(mix(plate, addition)) }
  }

  combined
}

// Returns every plate that the kitchen would make of this food, for any order.
fn orderable_plates(kitchen: Kitchen, food: Food) -> List<Plate> {
  recipe = kitchen.recipes.get(food.name) else return [cook(kitchen, food)]
  if recipe.made is :in_batch { return [cook(kitchen, food)] }

  var plates: List<Plate> = [Plate { equipment: Set.of(recipe.equipment) }]
  for part in recipe.parts {
    var additions = swaps(kitchen, recipe, part).flat_map(swap => orderable_plates(kitchen, swap))
    if recipe.optional.has(part) { additions.push(Plate {}) }
    plates = combine(plates, additions)
  }

  plates.filter(plate => not plate.products.is_empty())
}

pub fn can_meet(kitchen: Kitchen, food: Food, order: Order) -> Bool {
  orderable_plates(kitchen, food).any(plate => meets(kitchen, plate, order))
}

pub fn expected_choices(kitchen: Kitchen, change: Change, order: Order) -> List<Choice> {
  recipe = kitchen.recipes.get(change.recipe) else panic("only a recipe is altered")
  var choices = swaps(kitchen, recipe, change.part)
    .filter(food => can_meet(kitchen, food, order))
    .map(food => if meets(kitchen, cook(kitchen, food), order) {
      Choice.serve(food)
    } else {
      Choice.alter(food.name)
    })

  if recipe.optional.has(change.part) and not has_to_stay(kitchen, recipe, change.part, order) {
    choices.push(:omit)
  }

  choices
}

// If every part is unsuitable and optional, the first that can be replaced has to stay.
fn has_to_stay(kitchen: Kitchen, recipe: Recipe, part: Text, order: Order) -> Bool {
  recipe.parts.all(each => {
    recipe.optional.has(each) and not meets(kitchen, cook(kitchen, Food { name: each }), order)
  })
    and part == recipe.parts.first_where(each => {
      swaps(kitchen, recipe, each).any(food => can_meet(kitchen, food, order))
    })
}

pub fn diets_of(kitchen: Kitchen, order: Order) -> List<Diet> {
  [Diet { free_from: order.needs.avoid }] + order.needs.labels.map(label => kitchen.labels[label])
}

// Returns each substance on the plate that the diner can't have, with its risk.
pub fn breaches(kitchen: Kitchen, plate: Plate, order: Order) -> List<(Text, Risk)> {
  diets_of(kitchen, order).flat_map(diet => diet.free_from.filter_map(substance => {
    risk = try worst_risk(kitchen, after_cleaning(plate, order.cleaned), substance)
    if is_too_much(risk, diet) { (substance, risk) } else { none }
  }))
}

// Returns what's in the way of a food that no order could make suitable. There may be repeats.
pub fn expected_reasons(kitchen: Kitchen, name: Text, order: Order) -> List<Reason> {
  recipe = kitchen.recipes.get(name) else return [:essential(name)]
  if recipe.made is :in_batch { return [:in_batch(name)] }

  var reasons = List<Reason>(), left_out = 0
  for part in recipe.parts {
    if swaps(kitchen, recipe, part).any(food => can_meet(kitchen, food, order)) { continue }
    if recipe.optional.has(part) {
      left_out += 1
    } else {
      reasons.extend(expected_reasons(kitchen, part, order))
    }
  }

  if left_out == recipe.parts.size { reasons.push(:nothing_left(name)) }

  for each in recipe.equipment {
    if not meets(kitchen, bare(each), order) { reasons.push(:shared_equipment(each)) }
  }

  reasons
}

// Returns a plate that has only touched this equipment.
pub fn bare(equipment: Text) -> Plate { Plate { equipment: Set.of([equipment]) } }

// ---- Two versions of a kitchen ----

// What a printed menu says of a dish.
pub data Card { labels: Set<Text>, risks: Map<Text, Risk> }

pub fn cards(kitchen: Kitchen) -> Map<Text, Card> {
  Map.of(kitchen.dishes, dish => {
    plate = cook(kitchen, Food { name: dish })
    labels = kitchen.labels.keys().filter(label => earns(kitchen, plate, label))
    risks = (kitchen.allergens + kitchen.dietary).filter_map(
      substance => (substance, try worst_risk(kitchen, plate, substance))
    )
    (dish, Card { labels: Set.of(labels), risks: Map.of_pairs(risks) })
  })
}

pub fn expected_direction(from: Risk?, to: Risk?) -> Direction {
  if to is some(:undeclared | :undeclared_contact) { return :in_doubt }
  if by_seriousness.first_where(risk => risk == from or risk == to) == to {
    :worse
  } else {
    :better
  }
}

// Returns each need that's compared, and what it asks.
pub fn compared_needs(before: Kitchen, after: Kitchen, diner: Needs?) -> List<(Need, Needs)> {
  if diner is some(needs) { return [(:diner(needs), needs)] }

  var found = List<(Need, Needs)>()
  for name in after.allergens + after.dietary {
    if (before.allergens + before.dietary).has(name) {
      found.push((:avoid(name), Needs { avoid: [name] }))
    }
  }

  for name, _ in after.labels {
    if before.labels.has(name) { found.push((:label(name), Needs { labels: [name] })) }
  }

  found
}

// Rewrites the choices so that a cook in the new kitchen reaches for the very same products.
pub fn in_new_terms(before: Kitchen, after: Kitchen, changes: [Change]) -> List<Change> {
  changes.map(change => Change {
    ..change,
    choices: change.choices.map(choice => {
      :serve(food) = choice else return choice
      if before.recipes.has(food.name) { return choice }

      (name, supplier) = product_of(before, food)
      is_usual = after.ingredients.get(name)?.supplier == supplier
      :serve(if is_usual { Food { name } } else { Food { name, alternate: supplier } })
    }),
  })
}
