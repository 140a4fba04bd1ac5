import random
import ./menu { UnknownName }
import ./random_kitchens { random_cleaning, random_crowded_kitchen, random_kitchen, random_needs }
import ./risk { is_source }
import ./samples { contact, harbor, harbor_with, tracking_mustard }

fn verdict(kitchen: Kitchen, dish: Str, needs: Needs, clean: [Text] = []) -> Verdict {
  menu = Menu(kitchen)
  Adviser(menu, needs, clean).advise(dish).verdict
}

fn Verdict.reasons(self) -> List<Reason> {
  if self is :unsuitable(obstacles) { obstacles.map(obstacle => obstacle.reason) } else { [] }
}

fn avoiding(substance: Str) -> Needs { Needs { avoid: [substance] } }

test "a dish that already suits isn't changed" {
  expect verdict(harbor(), "salad", avoiding("milk")) == :as_served
  expect verdict(harbor(), "tofu bowl", Needs {}) == :as_served
}

test "every choice is offered: another supplier, a substitute, a nested change or an omission" {
  other_bun = Food { name: "bun", alternate: "Free Bakery" }
  expect verdict(harbor(), "burger", avoiding("gluten")) == :with_changes([
    Change {
      recipe: "burger",
      part: "bun",
      choices: [:serve(other_bun), :serve(Food { name: "lettuce" })],
    },
    Change { recipe: "burger", part: "fries", choices: [:alter("salad"), :omit] },
    Change { recipe: "salad", part: "croutons", choices: [:omit] },
  ])
}

test "a substitute that trades one allergen for another isn't offered" {
  needs = Needs { avoid: ["egg"], labels: ["gluten-free"] }
  expect verdict(harbor(), "burger", needs) is :with_changes(changes)
    and changes[0].choices == [:serve(Food { name: "lettuce" })]
}

test "an undeclared alternate isn't offered" {
  kitchen = harbor_with(`["Free Bakery"]`, `["Corner Shop"], "former": ["Free Bakery"]`)
  expect verdict(kitchen, "burger", avoiding("gluten")) is :with_changes(changes)
    and changes[0].choices == [:serve(Food { name: "lettuce" })]
}

test "an undeclared garnish can be left off" {
  expect verdict(harbor(), "tofu bowl", Needs { labels: ["vegan"] })
    == :with_changes([Change { recipe: "tofu bowl", part: "chili crisp", choices: [:omit] }])
}

test "no dish suits a diner who avoids an allergen that no supplier was asked about" {
  kitchen = tracking_mustard()
  expect verdict(kitchen, each(kitchen.dishes), avoiding("mustard")) is :unsuitable(_)
}

test "an allergen that wasn't asked about is answered for one declaration at a time" {
  var kitchen = tracking_mustard()
  kitchen.ingredients["lettuce"].declarations["Greens"].free_from = ["mustard"]
  expect verdict(kitchen, "salad", avoiding("mustard"))
    == :with_changes([Change { recipe: "salad", part: "croutons", choices: [:omit] }])

  kitchen.ingredients["croutons"].declarations["Millers"].free_from = ["mustard"]
  expect verdict(kitchen, "salad", avoiding("mustard")) == :as_served
}

test "nothing is taken out of a batch, even if its recipe calls it optional" {
  kitchen = harbor_with(`["soy sauce", "oil"]`, `["soy sauce", "oil"], "optional": ["soy sauce"]`)
  expect verdict(kitchen, "tofu bowl", avoiding("gluten")).reasons() == [:in_batch("teriyaki")]
}

test "a recipe that's made to order can't be changed once it's inside a batch" {
  kitchen = harbor_with(`["soy sauce", "oil"]`, `["salad", "oil"]`)
  expect verdict(kitchen, "tofu bowl", avoiding("gluten")).reasons() == [:in_batch("teriyaki")]
}

test "a whole batch can be left off" {
  expect verdict(harbor(), "burger", avoiding("egg")) is :with_changes(changes)
    and changes[0] == Change { recipe: "burger", part: "mayonnaise", choices: [:omit] }
}

test "a batch's optional part changes no advice" {
  kitchen = harbor_with(`["egg", "oil"]`, `["egg", "oil"], "optional": ["egg"]`)
  expect verdict(kitchen, "burger", avoiding("egg")) == verdict(harbor(), "burger", avoiding("egg"))
}

test "leaving a part out doesn't clean the fryer of other orders" {
  kitchen = harbor_with(`["cod", "batter"]`, `["cod", "batter"], "optional": ["batter"]`)
  expect verdict(kitchen, "fish and chips", avoiding("gluten")).reasons()
    == [:shared_equipment("fryer")]
}

test "a label that allows traces doesn't excuse what the diner avoids" {
  expect verdict(harbor(), "fries", Needs { labels: ["vegan"] }) == :as_served
  expect verdict(harbor(), "fries", Needs { labels: ["vegan"], avoid: ["fish"] }).reasons()
    == [:shared_equipment("fryer")]
}

test "an empty plate isn't offered" {
  kitchen = harbor_with(`["lettuce", "croutons"]`, `["croutons"]`)
  expect verdict(kitchen, "salad", avoiding("gluten")).reasons() == [:nothing_left("salad")]
}

// The salad's own parts are all optional, and all contain gluten.
fn bread_salad(substitutes: Str) -> Kitchen {
  harbor_with(
    `["lettuce", "croutons"], "optional": ["croutons"]`,
    `["bun", "flour", "croutons"], "optional": ["bun", "flour", "croutons"], "substitutes": `
      + substitutes,
  )
}

fn Verdict.choices(self) -> List<List<Choice>> {
  if self is :with_changes(changes) { changes.map(change => change.choices) } else { [] }
}

test "the only part that can be replaced isn't also offered as an omission" {
  needs = Needs { avoid: ["gluten", "egg"] }
  expect verdict(bread_salad(`{"flour": ["rice"]}`), "salad", needs).choices()
    == [[:omit], [:serve(Food { name: "rice" })], [:omit]]
}

test "if every part could be left out, the first that can be replaced has to stay" {
  other_bun = Food { name: "bun", alternate: "Free Bakery" }
  expect verdict(bread_salad(`{"flour": ["rice"]}`), "salad", avoiding("gluten")).choices()
    == [[:serve(other_bun)], [:serve(Food { name: "rice" }), :omit], [:omit]]
}

test "a recipe inside the dish isn't emptied either" {
  kitchen = bread_salad(`{"flour": ["rice"]}`)
  expect verdict(kitchen, "burger", Needs { avoid: ["gluten", "egg"] }) is :with_changes(changes)
    and changes.filter(change => change.recipe == "salad").map(change => change.choices)
      == [[:omit], [:serve(Food { name: "rice" })], [:omit]]
}

test "a replaceable part can be left out if another part stays anyway" {
  expect verdict(bread_salad(`{"bun": ["rice"]}`), "salad", avoiding("milk"))
    .choices()[0]
    .has(:omit)
}

test "a need that the kitchen doesn't know is refused" {
  needs = each(avoiding("peanut"), avoiding("Gluten"), Needs { labels: ["halal"] })
  expect verdict(harbor(), "salad", needs) fails UnknownName { .. }
  expect verdict(harbor(), "pizza", Needs {}) fails UnknownName { .. }
}

test "the obstacle is what can't be changed, and not the nearest warning" {
  expect verdict(harbor(), "burger", Needs { labels: ["vegan"] }) == :unsuitable([
    Obstacle {
      substance: "meat",
      risk: :contains,
      path: [served("burger"), served("patty"), served("beef")],
      reason: :essential("beef"),
    },
  ])
}

test "a shared fryer doesn't hide what the dish itself contains" {
  expect verdict(harbor(), "fish and chips", avoiding("gluten")) is :unsuitable(obstacles)
    and obstacles.map(obstacle => (obstacle.risk, obstacle.reason))
      == [(:contains, :in_batch("batter")), (:contact, :shared_equipment("fryer"))]
}

test "a shared fryer doesn't hide that nothing would be left" {
  kitchen = harbor_with(`["potato", "oil"]`, `["croutons"], "optional": ["croutons"]`)
  expect verdict(kitchen, "fries", avoiding("gluten")) is :unsuitable(obstacles)
    and obstacles.map(obstacle => (obstacle.risk, obstacle.reason))
      == [(:contains, :nothing_left("fries")), (:contact, :shared_equipment("fryer"))]
}

test "an obstacle's contact is chosen among all that the diner can't have in traces" {
  kitchen = harbor_with(`["fish"]`, `["fish"], "may_contain": ["sesame"]`)
  (needs, substance, source) = each(
    (Needs { avoid: ["sesame", "gluten"] }, "gluten", "flour"),
    (Needs { avoid: ["sesame"], labels: ["gluten-free"] }, "gluten", "flour"),
    (Needs { avoid: ["sesame"], labels: ["vegan"] }, "sesame", "cod"),
  )
  expect verdict(kitchen, "fries", needs) is :unsuitable([obstacle])
    and obstacle.substance == substance
    and obstacle.path.last() == contact(source)
}

test "cleaned equipment is out of the way of a dish, a part and a substitute" {
  expect verdict(harbor(), "fries", avoiding("fish"), ["fryer"]) == :as_served
  expect verdict(harbor(), "burger", avoiding("fish"), ["fryer"]) == :as_served

  var kitchen = harbor()
  kitchen.recipes["salad"].substitutes["croutons"] = ["fries"]
  expect verdict(kitchen, "salad", avoiding("gluten"), ["fryer"]).choices()
    == [[:serve(Food { name: "fries" }), :omit]]
}

test "cleaning doesn't help a batch, or a recipe inside one" {
  var kitchen = harbor()
  kitchen.recipes["hash"] = each(
    Recipe { made: :in_batch, parts: ["potato"], equipment: ["fryer"] },
    Recipe { made: :in_batch, parts: ["fries"] },
  )
  kitchen.dishes.push("hash")
  kitchen.recipes["salad"] = Recipe {
    made: :to_order,
    parts: ["lettuce", "hash"],
    substitutes: Map.of_pairs([("hash", ["fries"])]),
  }

  expect verdict(kitchen, "hash", avoiding("fish"), ["fryer"]) is :unsuitable([obstacle])
    and obstacle.reason == :in_batch("hash")
    and obstacle.path.has(:equipment("fryer"))
  expect verdict(kitchen, "salad", avoiding("fish"), ["fryer"]).choices()
    == [[:serve(Food { name: "fries" })]]
}

test "cleaning the fryer doesn't take back what the grill has from it" {
  var kitchen = harbor()
  kitchen.recipes["fries"].equipment.push("grill")
  expect verdict(kitchen, "fries", avoiding("fish"), ["fryer"]).reasons()
    == [:shared_equipment("grill")]
  expect verdict(kitchen, "fries", avoiding("fish"), ["fryer", "grill"]) == :as_served
}

test "cleaned equipment isn't blamed if nothing would be left" {
  var kitchen = harbor()
  kitchen.recipes["skewer"] = Recipe { made: :to_order, parts: ["cod"], equipment: ["grill"] }
  kitchen.recipes["wedges"] = Recipe { made: :to_order, parts: ["potato"], equipment: ["grill"] }
  kitchen.recipes["fries"].parts = ["wedges"]
  kitchen.recipes["fries"].optional = ["wedges"]
  expect verdict(kitchen, "fries", avoiding("fish")) is :unsuitable([first, _])
    and first.reason == :nothing_left("fries")
    and first.path[1] == :equipment("fryer")

  // The fryer is nearer to the cod, but it's the grill that spoils the wedges.
  expect verdict(kitchen, "fries", avoiding("fish"), ["fryer"]) is :unsuitable([obstacle])
    and obstacle.reason == :nothing_left("fries")
    and obstacle.path[..3] == [served("fries"), served("wedges"), :equipment("grill")]
}

test "the equipment to clean is listed once, in the kitchen's order, and has to be known" {
  menu = Menu(harbor())
  expect Adviser(menu, Needs {}, ["grill", "fryer", "grill"]).cleaned == ["fryer", "grill"]
  expect Adviser(menu, Needs {}, ["fryer", "wok"]) fails UnknownName { name: "wok", .. }
}

test "of two contacts that are as near, the one by way of a part comes first" {
  var kitchen = harbor()
  kitchen.recipes["skewer"] = Recipe { made: :to_order, parts: ["flour"], equipment: ["grill"] }
  kitchen.recipes["wedges"] = Recipe { made: :in_batch, parts: ["potato"], equipment: ["grill"] }
  kitchen.recipes["fries"] = Recipe { made: :in_batch, parts: ["wedges"], equipment: ["fryer"] }

  // The path by way of the fryer, fried cod and batter is just as long.
  expect verdict(kitchen, "fries", avoiding("gluten")) is :unsuitable([obstacle])
    and obstacle.path[2..] == [:equipment("grill"), contact("skewer"), contact("flour")]
}

// Goes through all that can get into `start`, nearest first, and keeps the first of the worst.
fn searched(kitchen: Kitchen, diets: [Diet], start: OrderStep) -> (Text, List<Step>)? {
  trail = follow(kitchen, start)
  var found = List<(Int, Bool, Text, Size)>()
  for position, order in trail.steps.keys() {
    for diet in diets {
      for substance in diet.free_from {
        risk = risk_at(kitchen, order.step, substance) else continue
        if is_tolerated(risk, diet) { continue }
        found.push((Int(risk), not is_source(kitchen, order.step, substance), substance, position))
      }
    }
  }

  (_, _, substance, position) = try found.min_by(each => (each.0, each.1))
  (substance, trail.path_to(position).map(order => order.step))
}

// The model allows any of the shortest paths. This says which, so that a report doesn't drift.
test "an obstacle is the one that a search of the whole kitchen comes to first" (seed: u64) {
  var rng = random.new(seed)
  is_crowded = each(false, true)
  for _ in 0..10 {
    kitchen = if is_crowded { random_crowded_kitchen(edit rng) } else { random_kitchen(edit rng) }
    menu = Menu(kitchen)
    adviser = Adviser(menu, random_needs(edit rng, kitchen), random_cleaning(edit rng))
    for dish in kitchen.dishes {
      :unsuitable(obstacles) = adviser.advise(dish).verdict else continue
      for obstacle in obstacles {
        step = match obstacle.reason {
          :essential(name) | :in_batch(name) | :nothing_left(name) => served(name)
          :shared_equipment(name) => :equipment(name)
        }

        at = obstacle.path.find(step) else panic("the path goes through what's in the way")
        expect searched(kitchen, adviser.diets, OrderStep { step, cleaned: adviser.cleaned })
          == (obstacle.substance, copy obstacle.path[at..])
      }
    }
  }
}
