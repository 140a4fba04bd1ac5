import ./kitchen { Declaration, Diet, Recipe }
import ./samples { doubtful_bun, harbor, harbor_with }

// Returns the new verdict on the burger, if its offer changed.
fn new_verdict(before: Kitchen, after: Kitchen, need: Need = :avoid("gluten")) -> Verdict? {
  old_menu = Menu(before)
  new_menu = Menu(after)
  Comparer(old_menu, new_menu, need, []).changed_offer("burger")?.advice.verdict
}

fn bun_choices(verdict: Verdict?) -> List<Choice> {
  some(:with_changes(changes)) = verdict else panic("there's no new offer")
  changes[0].choices
}

const lettuce = Choice.serve(Food { name: "lettuce" })
const other_bun = Choice.serve(Food { name: "bun", alternate: "Free Bakery" })

test "an offer changes if it loses a choice, or gains one" {
  kitchen = doubtful_bun()
  expect bun_choices(new_verdict(harbor(), kitchen)) == [lettuce]
  expect bun_choices(new_verdict(kitchen, harbor())) == [other_bun, lettuce]
}

test "an offer changes if it's no longer needed or possible, but a first offer isn't a change" {
  var plain = harbor()
  plain.recipes["burger"] = Recipe { made: :to_order, parts: ["patty"] }
  expect new_verdict(harbor(), plain) == :as_served
  expect new_verdict(plain, harbor()) is none

  floured = harbor_with(`["beef"]`, `["beef", "flour"]`)
  expect new_verdict(harbor(), floured) is some(:unsuitable(_))
  expect new_verdict(floured, harbor()) is none
}

test "the order of the changes and of their choices doesn't matter" {
  before = harbor_with(`"bun": ["lettuce"]`, `"bun": ["lettuce", "rice"]`)
  var after = harbor_with(`"bun": ["lettuce"]`, `"bun": ["rice", "lettuce"]`)
  after.recipes["burger"].parts.reverse()
  expect new_verdict(before, after) is none
}

test "an offer changes if a product's usual supplier does" {
  kitchen = harbor_with(`"Greens"`, `"Leafy"`)
  expect bun_choices(new_verdict(harbor(), kitchen)) == [other_bun, lettuce]
}

test "a product is the same whether its supplier is the usual one or an alternate" {
  var before = harbor()
  before.ingredients["lettuce"].alternates = ["Leafy"]
  before.ingredients["lettuce"].declarations["Leafy"] = Declaration { contains: [] }
  var after = copy before
  after.ingredients["lettuce"].supplier = "Leafy"
  after.ingredients["lettuce"].alternates = ["Greens"]
  expect new_verdict(before, after) is none
}

test "an offer changes if a product is now made in the kitchen, or the other way round" {
  var kitchen = harbor()
  _ = kitchen.ingredients.swap_remove("lettuce")
  kitchen.recipes["lettuce"] = Recipe { made: :in_batch, parts: ["rice"] }
  expect bun_choices(new_verdict(harbor(), kitchen)) == [other_bun, lettuce]
  expect bun_choices(new_verdict(kitchen, harbor())) == [other_bun, lettuce]
}

test "each version goes by its own definition of a label" {
  var kitchen = harbor()
  kitchen.labels["gluten-free"] = Diet { free_from: ["gluten", "egg"] }
  expect bun_choices(new_verdict(harbor(), kitchen, :label("gluten-free"))) == [lettuce]
  expect new_verdict(harbor(), kitchen, :avoid("gluten")) is none
}

test "the needs are the substances and then the labels that both have, in the new order" {
  var kitchen = harbor_with(`"nut-free"`, `"no nuts"`)
  kitchen.allergens = ["soy", "mustard", "gluten"]
  expect needs_to_compare(harbor(), kitchen, none)
    == [:avoid("soy"), :avoid("gluten"), :avoid("meat"), :label("gluten-free"), :label("vegan")]

  needs = Needs { avoid: ["gluten", "soy"] }
  expect needs_to_compare(harbor(), kitchen, needs) == [:diner(needs)]
}
