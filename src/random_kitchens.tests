// Small random kitchens and diners, for the tests of every module.
import random
import ./advice { Needs }
import ./kitchen { Declaration, Diet, Ingredient, Kitchen, Made, Recipe }
import ./model { Order }

pub const kitchens_per_seed = 10

const substances: List<Text> = ["egg", "soy", "meat"]
const equipment: List<Text> = ["fryer", "grill", "wok"]

// Keeps each name with a chance of one in `odds`.
fn some_of(edit rng: random.Rng, names: [Text], odds: Size) -> List<Text> {
  names.filter(_ => rng.below(odds) == 0)
}

fn shuffled(edit rng: random.Rng, take names: List<Text>) -> List<Text> {
  rng.shuffle(edit names)
  names
}

// Any supplier may have a declaration on file, including a former one.
fn random_ingredient(edit rng: random.Rng) -> Ingredient {
  suppliers = shuffled(edit rng, ["North", "South", "East", "West"])
  var declarations = Map<Text, Declaration>()
  for supplier in suppliers.sorted() {
    if rng.below(10) == 0 { continue }
    contains = some_of(edit rng, substances, 5)
    may_contain = some_of(edit rng, substances, 8).filter(each => not contains.has(each))
    unknown =
      some_of(edit rng, substances, 15).filter(each => not (contains + may_contain).has(each))
    free_from = substances.filter(each => {
      not (contains + may_contain + unknown).has(each) and rng.below(3) > 0
    })

    declarations[supplier] = Declaration { contains, may_contain, unknown, free_from }
  }

  alternates = some_of(edit rng, suppliers[1..], 5)
  former = suppliers[1..].filter(each => not alternates.has(each))
  Ingredient { supplier: suppliers[0], alternates, former, declarations }
}

fn random_recipe(edit rng: random.Rng, foods: [Text], is_flat: Bool) -> Recipe {
  made: Made = if rng.below(4) == 0 { :in_batch } else { :to_order }
  var parts = shuffled(edit rng, foods)
  parts.truncate(if is_flat { 1 } else { 1 + rng.below(3) })
  var substitutes = Map<Text, List<Text>>()
  for part in parts {
    others = shuffled(edit rng, foods.filter(each => each != part))
    substitutes[part] = if made is :in_batch { [] } else { some_of(edit rng, others, 8) }
  }

  Recipe {
    made,
    parts,
    optional: some_of(edit rng, parts, 2),
    substitutes,
    equipment: some_of(edit rng, equipment, if is_flat { 3 } else { 10 }),
  }
}

fn random_label(edit rng: random.Rng) -> Diet {
  var free_from = shuffled(edit rng, substances)
  free_from.truncate(1 + rng.below(2))
  Diet { free_from, allows_traces: rng.below(2) == 0 }
}

pub fn random_kitchen(edit rng: random.Rng) -> Kitchen {
  ingredients = Map.of(["a", "b", "c", "d"], name => (Text(name), random_ingredient(edit rng)))

  // Offers need nested recipes that share little equipment. Contact is only shown through a chain
  // of equipment if the recipes share a lot of it, and have few ingredients in common.
  is_flat = rng.below(4) == 0
  var foods = ingredients.keys(), recipes = List<(Text, Recipe)>()
  for name in ["P", "Q", "R", "S", "T", "U"] {
    recipes.push((name, random_recipe(edit rng, foods, is_flat)))
    if not is_flat { foods.push(name) }
  }

  rng.shuffle(edit recipes)  // A kitchen needn't list a sauce before its dish.
  var dishes = shuffled(edit rng, recipes.map(entry => entry.0))
  dishes.truncate(dishes.size - rng.below(3))
  Kitchen {
    allergens: ["egg", "soy"],
    dietary: ["meat"],
    asked: substances.filter(_ => rng.below(4) > 0),
    labels: Map.of_pairs([
      ("egg-free", Diet { free_from: ["egg"] }),
      ("vegan", Diet { free_from: ["egg", "meat"], allows_traces: true }),
      ("house", random_label(edit rng)),
    ]),
    equipment,
    ingredients,
    recipes: Map.of_pairs(recipes),
    dishes,
  }
}

// A kitchen where it's mostly the equipment that's in the way, so that cleaning has much to decide.
pub fn random_crowded_kitchen(edit rng: random.Rng) -> Kitchen {
  var kitchen = random_kitchen(edit rng)
  edit plain = kitchen.ingredients["a"]
  plain.declarations[plain.supplier] = Declaration { contains: [], free_from: substances }

  var foods: List<Text> = ["a"]
  for name in ["P", "Q", "R", "S"] {
    kitchen.recipes[name] = random_recipe(edit rng, foods, true)
    if rng.below(2) == 0 { foods.clear() }
    foods.push(name)
  }

  for name in ["T", "U"] {
    kitchen.recipes[name] = random_recipe(edit rng, kitchen.ingredients.keys(), true)
  }

  kitchen
}

pub fn random_needs(edit rng: random.Rng, kitchen: Kitchen) -> Needs {
  Needs {
    avoid: some_of(edit rng, substances, 4),
    labels: some_of(edit rng, kitchen.labels.keys(), 3),
  }
}

// The names come in any order, and may be repeated.
pub fn random_cleaning(edit rng: random.Rng) -> List<Text> {
  some_of(edit rng, shuffled(edit rng, equipment + equipment), 3)
}

pub fn random_order(edit rng: random.Rng, is_cleaning: Bool) -> (Kitchen, Order) {
  is_crowded = is_cleaning and rng.below(2) == 0
  kitchen = if is_crowded { random_crowded_kitchen(edit rng) } else { random_kitchen(edit rng) }
  needs = random_needs(edit rng, kitchen)
  (kitchen, Order { needs, cleaned: if is_cleaning { random_cleaning(edit rng) } else { [] } })
}

type Revision = product | supplier | recipe | order | label | substance | menu | stock

fn revise(edit rng: random.Rng, edit kitchen: Kitchen, revision: Revision) {
  bought = shuffled(edit rng, kitchen.ingredients.keys())[0]
  cooked = shuffled(edit rng, kitchen.recipes.keys())[0]
  match revision {
    :product => kitchen.ingredients[bought] = random_ingredient(edit rng)
    :supplier => {
      edit ingredient = kitchen.ingredients[bought]
      edit others = if ingredient.alternates.is_empty() {
        ingredient.former
      } else {
        ingredient.alternates
      }

      if not others.is_empty() { swap(edit ingredient.supplier, edit others[0]) }
    }

    // A recipe only uses those before it in the alphabet, so there's no cycle.
    :recipe => {
      foods = kitchen.ingredients.keys() + kitchen.recipes.keys().filter(name => name < cooked)
      kitchen.recipes[cooked] = random_recipe(edit rng, foods, false)
    }
    :order => {
      kitchen.allergens.reverse()
      kitchen.labels = Map.of_pairs(kitchen.labels.map((name, diet) => (name, diet)).reversed())
      for name in kitchen.recipes.keys() { kitchen.recipes[name].parts.reverse() }
    }
    :label =>
      kitchen.labels[if rng.below(2) == 0 { "house" } else { "new" }] = random_label(edit rng)
    :substance => kitchen.dietary.push_unique("lard")
    :menu => kitchen.dishes = some_of(edit rng, shuffled(edit rng, kitchen.recipes.keys()), 2)
    :stock => kitchen.ingredients["e"] = random_ingredient(edit rng)
  }
}

// Returns an old and a new version of a kitchen, a few revisions apart.
pub fn random_versions(edit rng: random.Rng, is_crowded: Bool = false) -> (Kitchen, Kitchen) {
  first = if is_crowded { random_crowded_kitchen(edit rng) } else { random_kitchen(edit rng) }
  var second = copy first
  for _ in 0..=rng.below(3) {
    revise(edit rng, edit second, Revision.all[rng.below(Revision.all.size)])
  }

  if rng.below(2) == 0 { (first, second) } else { (second, first) }
}
