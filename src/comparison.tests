import ./kitchen { Ingredient, Recipe }
import ./samples { harbor, harbor_with }

fn since_harbor(kitchen: Kitchen) -> Comparison { of(Menu(harbor()), Menu(kitchen)) }

test "a kitchen compared with itself has no changes" {
  expect since_harbor(harbor()) == Comparison {}
}

test "substances that came or went are named, in their own file's order" {
  var kitchen = harbor()
  kitchen.allergens = ["mustard"] + kitchen.allergens + ["celery"]
  kitchen.dietary.push("alcohol")
  expect since_harbor(kitchen).now_tracked == ["mustard", "celery", "alcohol"]
  expect of(Menu(kitchen), Menu(harbor()))
    is Comparison { now_tracked: [], no_longer_tracked: ["mustard", "celery", "alcohol"], .. }
}

test "a substance that moves from the dietary list to the allergens is no change" {
  var kitchen = harbor()
  kitchen.allergens.push("meat")
  kitchen.dietary = []
  expect since_harbor(kitchen) == Comparison {}
}

test "a label is redefined by its substances or its traces, and not by their order" {
  (vegan, redefined) = each(
    (Diet { free_from: ["egg", "milk", "fish", "meat"], allows_traces: true }, false),
    (Diet { free_from: ["meat", "fish", "milk", "egg"] }, true),
    (Diet { free_from: ["meat", "fish", "milk"], allows_traces: true }, true),
    (Diet { free_from: ["meat", "fish", "milk", "egg", "soy"], allows_traces: true }, true),
  )
  var kitchen = harbor()
  kitchen.labels["vegan"] = vegan
  expect since_harbor(kitchen).redefined == if redefined { ["vegan"] } else { [] }
}

test "a label that only one version has isn't redefined" {
  expect since_harbor(harbor_with(`"vegan"`, `"plant-based"`)).redefined == []
}

test "a new ingredient is unused unless some recipe has it as a part or a substitute" {
  var kitchen = harbor()
  for name in ["Croutons", "kale", "salt", "Bun"] {
    kitchen.ingredients[name] = Ingredient { supplier: "Metro" }
  }

  kitchen.recipes["salad"].substitutes["lettuce"] = ["kale"]
  kitchen.recipes["off the menu"] = Recipe { made: :in_batch, parts: ["salt"] }
  kitchen.recipes["tofu bowl"].parts.retain(part => part != "rice")  // It's unused, but isn't new.
  expect since_harbor(kitchen).new_but_unused == ["Croutons", "Bun"]
}
