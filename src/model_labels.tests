// Checks labels and warnings against the model, on small random kitchens.
import random
import ./advice { Adviser, Needs }
import ./kitchen { Diet, Food, Kitchen }
import ./menu { Menu }
import ./model {
  best_contacts, by_seriousness, cook, declared, earns, end_of, links, product_of, risk_of_step,
  shortest_sizes, worst_risk,
}
import ./profile { Cause }
import ./random_kitchens { kitchens_per_seed, random_kitchen }
import ./risk { Risk }
import ./trail { Step }

pub fn check_path(kitchen: Kitchen, dish: Text, path: [Step]) {
  expect path[0] == :part(Food { name: dish })
  for i in 1..path.size { expect links(kitchen, path[i - 1]).has(path[i]) }
}

fn check_causes(kitchen: Kitchen, dish: Text, substance: Text, causes: [Cause]) {
  sizes = shortest_sizes(kitchen, :part(Food { name: dish }))
  for cause in causes {
    check_path(kitchen, dish, cause.path)
    expect risk_of_step(kitchen, end_of(cause.path), substance) == cause.risk
    expect cause.path.size == sizes[end_of(cause.path)]
  }

  // A product that's on the plate anyway doesn't count as a contact.
  own = cook(kitchen, Food { name: dish }).products
  var expected_risks = List<Risk>()
  for risk in by_seriousness {
    sources = sizes.keys()
      .filter(step => risk_of_step(kitchen, step, substance) == risk)
      .filter(step => not (step is :contact(food) and own.has(product_of(kitchen, food))))
    if sources.is_empty() { continue }

    shown = causes.filter(cause => cause.risk == risk).map(cause => end_of(cause.path))
    if risk is :contact | :undeclared_contact {
      best = best_contacts(kitchen, sources.map(step => (step, substance)), sizes)
      expect shown is [contact] and best.has((contact, substance))
      expected_risks.push(risk)
      break
    }

    expect Set.of(shown) == Set.of(sources)
    expected_risks.grow_by(sources.size, risk)
    if risk is :contains { break }
  }

  expect causes.map(cause => cause.risk) == expected_risks
}

test "labels and warnings match the model" (seed: u64) {
  var rng = random.new(seed)
  for _ in 0..kitchens_per_seed {
    kitchen = random_kitchen(edit rng)
    menu = Menu(kitchen)
    for dish in kitchen.dishes {
      plate = cook(kitchen, Food { name: dish })
      found = profile.of(menu, dish)
      expect found.labels == kitchen.labels.keys().filter(label => earns(kitchen, plate, label))
      for substance in kitchen.allergens + kitchen.dietary {
        warning = (if substance == "meat" { found.dietary } else { found.allergens }).get(substance)
        expect warning?.risk == worst_risk(kitchen, plate, substance)

        // Each ingredient that contains it is named once.
        sources = plate.products.count(each => declared(kitchen, each, substance) == :contains)
        if sources > 0 { expect warning?.causes.size == sources }
        check_causes(kitchen, dish, substance, warning?.causes else [])
      }
    }
  }
}

test "starting to track a substance makes no dish free from it" (seed: u64) {
  var rng = random.new(seed)
  var kitchen = random_kitchen(edit rng)
  edit tracked = if rng.below(2) == 0 { kitchen.allergens } else { kitchen.dietary }
  tracked.push("new")
  kitchen.labels["new-free"] = Diet { free_from: ["new"], allows_traces: rng.below(2) == 0 }

  menu = Menu(kitchen)
  adviser = Adviser(menu, each(Needs { avoid: ["new"] }, Needs { labels: ["new-free"] }))
  for dish in kitchen.dishes {
    found = profile.of(menu, dish)
    expect (found.allergens.get("new") else found.dietary.get("new"))?.risk == :undeclared
    expect not found.labels.has("new-free")
    expect adviser.advise(dish).verdict is :unsuitable(_)
  }
}
