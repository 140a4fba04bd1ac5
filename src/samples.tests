// The example kitchen and its common variations, for the tests of every module.
import json
import ./kitchen { Declaration, Food, Ingredient, Kitchen, Recipe }
import ./trail { Step }

pub const harbor_json: [u8] = embed "../examples/harbor.json"

pub const asked_json =
  `"asked": ["gluten", "milk", "egg", "soy", "sesame", "fish", "tree nuts", "meat"],`

pub fn harbor() -> Kitchen { json.decode_strict<Kitchen>(harbor_json) }

// Returns the example kitchen with a piece of its JSON replaced.
pub fn harbor_with(piece: Str, replacement: Str) -> Kitchen {
  expect harbor_json.contains(piece)
  json.decode_strict<Kitchen>(harbor_json.replace(piece, replacement))
}

// The flour may contain tree nuts, which reach the fryer by way of the batter.
pub fn nutty_flour() -> Kitchen {
  var kitchen = harbor()
  kitchen.ingredients["flour"].declarations["Metro"].may_contain = ["tree nuts"]
  kitchen
}

// The Free Bakery bun may contain gluten. That changes an offer, but no label.
pub fn doubtful_bun() -> Kitchen {
  var kitchen = harbor()
  kitchen.ingredients["bun"].declarations["Free Bakery"].may_contain = ["gluten"]
  kitchen
}

// Mustard is tracked, and no supplier has been asked about it.
pub fn tracking_mustard() -> Kitchen { harbor_with(`"allergens": [`, `"allergens": ["mustard", `) }

// The menu has an omelette of these parts and optional cheddar, which has a pan to itself.
pub fn with_omelette(parts: List<Text>) -> Kitchen {
  var kitchen = harbor()
  kitchen.equipment.push("pan")
  kitchen.dishes.push("omelette")
  kitchen.recipes["omelette"] = Recipe {
    made: :to_order,
    parts: parts + ["cheddar"],
    optional: ["cheddar"],
    equipment: ["pan"],
  }

  kitchen
}

pub fn bought_from(supplier: Str, contains: List<Text>) -> Ingredient {
  Ingredient { supplier, declarations: Map.of_pairs([(Text(supplier), Declaration { contains })]) }
}

pub fn contact(name: Str) -> Step { :contact(Food { name }) }
