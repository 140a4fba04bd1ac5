// Checks a kitchen's description. A name that's misspelled is refused, because skipping it could
// hide an allergen or a shared fryer.
import graph
import json
import unicode
import ./kitchen { Food, Ingredient, Kitchen, Recipe }

// A kitchen whose names all refer to something, and whose recipes don't contain themselves.
pub type Menu {
  pub readonly kitchen: Kitchen,
  pub readonly recipe_order: List<Text>,  // Each recipe comes after its parts and substitutes.
}
  claim every allergen in @kitchen.allergens { not @kitchen.dietary.has(allergen) }
  claim are_spelled_apart(@kitchen.allergens + @kitchen.dietary)
  claim are_spelled_apart(@kitchen.equipment)
  claim are_tracked(@kitchen, @kitchen.asked)
  claim every dish in @kitchen.dishes { @kitchen.recipes.has(dish) }
  claim every _, label in @kitchen.labels { are_tracked(@kitchen, label.free_from) }
  claim every _, ingredient in @kitchen.ingredients {
    declares_what_is_tracked(@kitchen, ingredient) and names_its_suppliers(ingredient)
  }
  claim every _, recipe in @kitchen.recipes { names_what_exists(@kitchen, recipe) }
  claim every _, recipe in @kitchen.recipes { ignores_no_substitute(@kitchen, recipe) }
  claim has_no_empty_recipe(@kitchen)

// Whether no two names differ only in case, or in spaces at either end.
pub spec fn are_spelled_apart(names: [Text]) -> Bool {
  opaque

  every a in names {
    every b in names {
      if unicode.name_key(a) returns key and unicode.name_key(b) returns other {
        a == b or key != other
      }
    }
  }
}

pub spec fn are_tracked(kitchen: Kitchen, names: [Text]) -> Bool {
  every name in names { kitchen.allergens.has(name) or kitchen.dietary.has(name) }
}

pub spec fn declares_what_is_tracked(kitchen: Kitchen, ingredient: Ingredient) -> Bool {
  every _, declaration in ingredient.declarations {
    are_tracked(kitchen, declaration.contains)
      and are_tracked(kitchen, declaration.may_contain)
      and are_tracked(kitchen, declaration.unknown)
      and are_tracked(kitchen, declaration.free_from)
  }
}

// Whether each declaration is from a supplier that's named, and no supplier is of two kinds.
pub spec fn names_its_suppliers(ingredient: Ingredient) -> Bool {
  every name, _ in ingredient.declarations {
    name == ingredient.supplier or ingredient.alternates.has(name) or ingredient.former.has(name)
  }
    and not ingredient.alternates.has(ingredient.supplier)
    and every name in ingredient.former {
      name != ingredient.supplier and not ingredient.alternates.has(name)
    }
}

pub spec fn are_foods(kitchen: Kitchen, names: [Text]) -> Bool {
  every name in names { kitchen.ingredients.has(name) or kitchen.recipes.has(name) }
}

pub spec fn names_what_exists(kitchen: Kitchen, recipe: Recipe) -> Bool {
  are_foods(kitchen, recipe.parts)
    and every part in recipe.optional { recipe.parts.has(part) }
    and every part, names in recipe.substitutes {
      recipe.parts.has(part) and are_foods(kitchen, names)
    }
    and every name in recipe.equipment { kitchen.equipment.has(name) }
}

// Whether each substitute that's listed is one that the trails and the advice take into account.
pub spec fn ignores_no_substitute(kitchen: Kitchen, recipe: Recipe) -> Bool {
  every part, names in recipe.substitutes {
    every name in names { kitchen.allows(recipe, part, Food { name }) }
  }
}

pub spec fn has_no_empty_recipe(kitchen: Kitchen) -> Bool {
  every _, recipe in kitchen.recipes { not recipe.parts.is_empty() }
}

// `place` says where the mistake is, as in `the parts of "burger"`.
pub type Mistake =
  | unknown(name: Text, place: Text, expected: Text)
  | repeated(name: Text, place: Text)
  | spelled_alike(first: Text, second: Text, place: Text)
  | empty(place: Text)
  | cycle(recipes: List<Text>)
  | batch_with_substitutes(recipe: Text)

pub Mistake is Shown {
  fn text(self) -> Text {
    match self {
      :unknown(name, place, expected) => "\"{name}\", in {place}, isn't {expected}"
      :repeated(name, place) => "\"{name}\" is listed twice in {place}"
      :spelled_alike(first, second, place) => "\"{first}\" and \"{second}\", in {place}, "
        + "differ only in case or in spaces at either end"
      :empty(place) => "nothing is listed in {place}"
      :cycle(recipes) => "a recipe contains itself: {recipes.join(" > ")}"
      :batch_with_substitutes(recipe) => "\"{recipe}\" is made in a batch, so it can't have "
        + "substitutes: each version of a batch needs a recipe of its own"
    }
  }
}

// A question named a dish, a label, a substance or equipment that this kitchen doesn't have.
pub data UnknownName { name: Text, expected: Text }

pub UnknownName is Shown {
  fn text(self) -> Text { "\"{@name}\" isn't {@expected}" }
}

// Reads a kitchen's JSON. A field that it doesn't know is refused, like any other misspelling.
pub fn parse(source: [u8]) -> Menu { Menu.new(json.decode_strict<Kitchen>(source)) }

pub fn Menu.new(take kitchen: Kitchen) -> Menu {
  check_spelled_apart(kitchen.substances(), "the allergens and dietary substances")
  check_substances(kitchen.asked, `the list "asked"`, kitchen)
  check_spelled_apart(kitchen.equipment, "the equipment")
  check_distinct(kitchen.ingredients.keys() + kitchen.recipes.keys(), "the ingredients and recipes")
  check_names(kitchen.dishes, "the dishes", "a recipe", name => kitchen.recipes.has(name))

  for name, label in kitchen.labels {
    place = "the label \"{name}\""
    if label.free_from.is_empty() { fail Mistake.empty(place) }
    check_substances(label.free_from, place, kitchen)
  }

  for name, ingredient in kitchen.ingredients { check_ingredient(name, ingredient, kitchen) }
  for name, recipe in kitchen.recipes { check_recipe(name, recipe, kitchen) }

  recipe_order = order_recipes(kitchen.recipes)
  Menu { kitchen, recipe_order }
}

pub fn Menu.check_dish(self, name: Str) {
  if not @kitchen.dishes.has(name) { fail UnknownName { name, expected: "a dish on the menu" } }
}

pub fn Menu.check_substance(self, name: Str) {
  if not @kitchen.substances().has(name) {
    fail UnknownName { name, expected: "a substance that this kitchen tracks" }
  }
}

pub fn Menu.check_label(self, name: Str) {
  if not @kitchen.labels.has(name) { fail UnknownName { name, expected: "a defined label" } }
}

pub fn Menu.check_equipment(self, name: Str) {
  if not @kitchen.equipment.has(name) {
    fail UnknownName { name, expected: "a piece of this kitchen's equipment" }
  }
}

fn check_ingredient(name: Str, ingredient: Ingredient, kitchen: Kitchen) {
  claim if succeeds {
    declares_what_is_tracked(kitchen, ingredient) and names_its_suppliers(ingredient)
  }

  suppliers = [ingredient.supplier] + ingredient.alternates + ingredient.former
  check_distinct(suppliers, "the suppliers of \"{name}\"")
  check_names(
    ingredient.declarations.keys(),
    "the declarations of \"{name}\"",
    `its supplier, an alternate or listed under "former"`,
    each => suppliers.has(each),
  )

  for supplier, declaration in ingredient.declarations {
    listed =
      declaration.contains + declaration.may_contain + declaration.unknown + declaration.free_from
    check_substances(listed, "the declaration of \"{name}\" by \"{supplier}\"", kitchen)
  }
}

fn check_recipe(name: Str, recipe: Recipe, kitchen: Kitchen) {
  claim if succeeds {
    not recipe.parts.is_empty()
      and names_what_exists(kitchen, recipe)
      and ignores_no_substitute(kitchen, recipe)
  }

  // A recipe with no parts would earn every label.
  if recipe.parts.is_empty() { fail Mistake.empty("the parts of \"{name}\"") }

  // Nothing would say which version of the batch a diner gets.
  if recipe.made is :in_batch and recipe.substitutes.any((_, names) => not names.is_empty()) {
    fail Mistake.batch_with_substitutes(name)
  }

  check_foods(recipe.parts, "the parts of \"{name}\"", kitchen)
  check_parts(recipe.optional, "the optional parts of \"{name}\"", recipe)
  check_parts(recipe.substitutes.keys(), "the substitutes of \"{name}\"", recipe)
  for part, _ in recipe.substitutes {
    check_foods(recipe.candidates(part), "the choices for \"{part}\" in \"{name}\"", kitchen)
  }

  check_names(
    recipe.equipment,
    "the equipment of \"{name}\"",
    "the kitchen's equipment",
    each => kitchen.equipment.has(each),
  )
}

fn check_substances(names: [Text], place: Str, kitchen: Kitchen) {
  claim if succeeds { are_tracked(kitchen, names) }

  substances = kitchen.substances()
  check_names(names, place, "an allergen or a dietary substance", name => substances.has(name))
}

fn check_foods(names: [Text], place: Str, kitchen: Kitchen) {
  check_names(
    names,
    place,
    "an ingredient or a recipe",
    name => kitchen.ingredients.has(name) or kitchen.recipes.has(name),
  )
}

fn check_parts(names: [Text], place: Str, recipe: Recipe) {
  check_names(names, place, "one of its parts", name => recipe.parts.has(name))
}

fn check_names(names: [Text], place: Str, expected: Str, is_known: pure fn(Str) -> Bool) {
  claim if succeeds {
    every name in names { is_known(name) }
  }

  check_distinct(names, place)
  for name in names {
    if not is_known(name) { fail Mistake.unknown(name, place, expected) }
  }
}

fn check_distinct(names: [Text], place: Str) {
  claim if succeeds {
    every j in 0..names.size { not names[..j].has(names[j]) }
  }

  var seen = Set<Text>()
  for name in names {
    if not seen.add(name) { fail Mistake.repeated(name, place) }
  }
}

// A second spelling would be taken for a second fryer or allergen, which hides the first.
fn check_spelled_apart(names: [Text], place: Str) {
  claim if succeeds {
    are_spelled_apart(names) and every j in 0..names.size { not names[..j].has(names[j]) }
  }

  check_distinct(names, place)
  var seen = Map<Text, Text>()
  for name in names {
    key = unicode.name_key(name)
    if seen.get(key) is some(first) { fail Mistake.spelled_alike(first, name, place) }
    seen[key] = name
  }
}

fn order_recipes(recipes: Map<Text, Recipe>) -> List<Text> {
  var uses = List<(Text, Text)>()
  for name, recipe in recipes {
    for used in recipe.parts.flat_map(part => recipe.candidates(part)) {
      if recipes.has(used) { uses.push((name, used)) }
    }
  }

  match graph.dependency_order(recipes.keys(), uses) {
    :sorted(order) => order
    :cycle(names) => fail Mistake.cycle(names + [names[0]])
  }
}
