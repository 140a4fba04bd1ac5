import ./kitchen { Declaration, Ingredient, Recipe }
import ./samples { doubtful_bun, harbor, harbor_with, nutty_flour, tracking_mustard }

fn since_harbor(kitchen: Kitchen) -> Comparison { of(Menu(harbor()), Menu(kitchen)) }

test "a kitchen compared with itself has no changes" {
  expect since_harbor(harbor()) == Comparison {}
}

test "substances that came or went are named, in their own file's order" {
  var kitchen = harbor()
  kitchen.allergens = ["mustard"] + kitchen.allergens + ["celery"]
  kitchen.dietary.push("alcohol")
  expect since_harbor(kitchen).now_tracked == ["mustard", "celery", "alcohol"]
  expect of(Menu(kitchen), Menu(harbor()))
    is Comparison { now_tracked: [], no_longer_tracked: ["mustard", "celery", "alcohol"], .. }
}

test "a substance that moves from the dietary list to the allergens is no change" {
  var kitchen = harbor()
  kitchen.allergens.push("meat")
  kitchen.dietary = []
  expect since_harbor(kitchen) == Comparison {}
}

test "a label is redefined by its substances or its traces, and not by their order" {
  (vegan, redefined) = each(
    (Diet { free_from: ["egg", "milk", "fish", "meat"], allows_traces: true }, false),
    (Diet { free_from: ["meat", "fish", "milk", "egg"] }, true),
    (Diet { free_from: ["meat", "fish", "milk"], allows_traces: true }, true),
    (Diet { free_from: ["meat", "fish", "milk", "egg", "soy"], allows_traces: true }, true),
  )
  var kitchen = harbor()
  kitchen.labels["vegan"] = vegan
  expect since_harbor(kitchen).redefined == if redefined { ["vegan"] } else { [] }
}

test "a label that only one version has isn't redefined" {
  expect since_harbor(harbor_with(`"vegan"`, `"plant-based"`)).redefined == []
}

test "a new ingredient is unused unless some recipe has it as a part or a substitute" {
  var kitchen = harbor()
  for name in ["Croutons", "kale", "salt", "Bun"] {
    kitchen.ingredients[name] = Ingredient { supplier: "Metro" }
  }

  kitchen.recipes["salad"].substitutes["lettuce"] = ["kale"]
  kitchen.recipes["off the menu"] = Recipe { made: :in_batch, parts: ["salt"] }
  kitchen.recipes["tofu bowl"].parts.retain(part => part != "rice")  // It's unused, but isn't new.
  expect since_harbor(kitchen).new_but_unused == ["Croutons", "Bun", "off the menu"]
}

test "a new recipe is unused unless it's a dish, a part or a substitute" {
  var kitchen = harbor()
  _ = kitchen.ingredients.swap_remove("tofu")  // It was there before, but not as a recipe.
  kitchen.recipes["tofu bowl"].parts = ["rice", "chili crisp"]  // Its teriyaki isn't new.
  for name in ["tofu", "slaw", "dressing", "soup", "Batter"] {
    kitchen.recipes[name] = Recipe { made: :in_batch, parts: ["oil"] }
  }

  kitchen.recipes["burger"].substitutes["fries"] = ["slaw"]
  kitchen.recipes["Batter"].parts.push("dressing")
  kitchen.dishes.push("soup")
  expect since_harbor(kitchen).new_but_unused == ["tofu", "Batter"]
}

test "products that are back follow the new file's order, with the usual supplier first" {
  declarations = Map.of(["A", "B", "C", "D"], name => (Text(name), Declaration { contains: [] }))
  var before = harbor(), after = harbor()
  for name in ["kale", "salt"] {
    before.ingredients[name] = Ingredient { supplier: "D", former: ["A", "B", "C"], declarations }
  }

  after.ingredients["salt"] = Ingredient {
    supplier: "B",
    alternates: ["C", "D", "A"],
    declarations,
  }

  after.ingredients["kale"] = Ingredient { supplier: "A", former: ["B", "C", "D"], declarations }
  expect of(Menu(before), Menu(after)).back_in_use.map(each => (each.ingredient, each.supplier))
    == [("salt", "B"), ("salt", "C"), ("salt", "A"), ("kale", "A")]
}

fn Comparison.difference(self, dish: Str) -> Difference {
  some(:changed(difference)) = @dishes.first_where(entry => entry.dish == dish)?.outcome
    else panic("{dish} isn't listed as changed")
  difference
}

// Leaves out the paths.
fn Difference.moves(self) -> List<(Text, Direction, Risk?, Risk?)> {
  @risks.map((substance, move) => (substance, move.direction, move.from, move.to?.risk))
}

test "a dish has the labels that it lost or gained, and each new warning" {
  warning = profile.of(Menu(nutty_flour()), "fries").allergens["tree nuts"]
  expect since_harbor(nutty_flour()).difference("fries") == Difference {
    lost: ["nut-free"],
    risks: Map.of_pairs([("tree nuts", Move { direction: :worse, from: none, to: warning })]),
  }

  expect of(Menu(nutty_flour()), Menu(harbor())).difference("fries") == Difference {
    gained: ["nut-free"],
    risks: Map.of_pairs([("tree nuts", Move { direction: :better, from: :contact, to: none })]),
  }
}

test "a label that's deleted is lost, and one that's new is gained" {
  expect since_harbor(harbor_with(`"vegan"`, `"plant-based"`)).difference("salad")
    == Difference { lost: ["vegan"], gained: ["plant-based"] }
}

test "a different path alone is no change" {
  expect since_harbor(harbor_with(`"Quayside"`, `"Dockside"`)) == Comparison {}
}

test "a newly tracked substance is in doubt, and one that's dropped isn't better" {
  kitchen = tracking_mustard()
  expect since_harbor(kitchen).difference("salad").moves()
    == [("mustard", :in_doubt, none, :undeclared)]
  expect of(Menu(kitchen), Menu(harbor())) == Comparison { no_longer_tracked: ["mustard"] }
}

test "a move to an undeclared risk is in doubt, and any other goes by seriousness" {
  certain: List<Risk?> = [:contains, :may_contain, :contact, none]
  all: List<Risk?> = [:contains, :undeclared, :may_contain, :contact, :undeclared_contact, none]
  from = each(all)
  to = each(all.filter(risk => risk != from))
  is_worse = all.first_where(risk => risk == from or risk == to) == some(to)
  expect direction(from, to)
    == if not certain.has(to) { :in_doubt } else if is_worse { :worse } else { :better }
}

test "dishes follow the new menu's order, and those that left come last, in the old one's" {
  var kitchen = nutty_flour()
  kitchen.dishes = ["fries", "patty", "tofu bowl", "fish and chips"]
  found = since_harbor(kitchen).dishes
  expect found.map(entry => entry.dish) == ["fries", "patty", "fish and chips", "burger", "salad"]
  expect found[1].outcome == :added(profile.of(Menu(kitchen), "patty"))
  expect found[3..].all(entry => entry.outcome is :removed)
}

test "naming dishes from either menu limits the dishes, and nothing else" {
  var kitchen = nutty_flour()
  kitchen.dishes = ["fries", "patty", "tofu bowl", "fish and chips"]
  kitchen.labels["vegan"].allows_traces = false
  scope = Scope { dishes: ["salad", "patty", "tofu bowl", "fries", "patty"] }
  found = of(Menu(harbor()), Menu(kitchen), scope)
  expect found.dishes.map(entry => entry.dish) == ["fries", "patty", "salad"]
  expect found.redefined == ["vegan"]
}

test "a dish that's on neither menu is refused, even if it's a recipe" {
  scope = Scope { dishes: ["salad", each("soup", "batter")] }
  expect of(Menu(harbor()), Menu(harbor()), scope) fails UnknownName { .. }
}

test "a dish is listed even if only its offers changed" {
  kitchen = doubtful_bun()
  found = since_harbor(kitchen)
  expect found.dishes.map(entry => entry.dish) == ["burger"]
  expect found.difference("burger").offers.map(offer => offer.need)
    == [:avoid("gluten"), :label("gluten-free")]
}

test "a diner's needs take the place of the single ones, and change nothing else" {
  expected = since_harbor(nutty_flour())
  expect of(Menu(harbor()), Menu(nutty_flour()), Scope { diner: Needs { avoid: ["soy"] } })
    == expected
}

test "a need or equipment that either version doesn't know is refused, with that version" {
  (kitchen, scope) = each(
    (harbor_with(`"vegan"`, `"plant-based"`), Scope { diner: Needs { labels: ["vegan"] } }),
    (harbor_with(`"grill"`, `"griddle"`), Scope { clean: ["grill"] }),
  )
  expect of(Menu(harbor()), Menu(kitchen), scope) fails UnknownToVersion { version: :after, .. }
  expect of(Menu(kitchen), Menu(harbor()), scope) fails UnknownToVersion { version: :before, .. }
}

test "unknown equipment is refused even if there's no need to compare" {
  bare = Menu(Kitchen { allergens: [], asked: [], ingredients: Map(), recipes: Map(), dishes: [] })
  expect of(bare, bare, Scope { clean: ["pan"] }) fails UnknownToVersion { version: :before, .. }
}
