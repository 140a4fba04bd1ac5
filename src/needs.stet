// Checks a diner's needs, and turns them into the diets that a plate has to meet.
part of advice

// Fails if the needs name something that the kitchen lacks.
pub fn diets_for(kitchen: Kitchen, needs: Needs) -> List<Diet> {
  claim if succeeds {
    covers(kitchen, result, needs) and asks_no_more(kitchen, result, needs)
  }

  claim succeeds == are_known(kitchen, needs)

  for name in needs.avoid {
    if not kitchen.substances().has(name) {
      fail UnknownName { name, expected: "a substance that this kitchen tracks" }
    }
  }

  var diets: List<Diet> = [Diet { free_from: needs.avoid }]
  for name in needs.labels {
    label = kitchen.labels.get(name) else fail UnknownName { name, expected: "a defined label" }
    diets.push(label)
  }

  diets
}

pub spec fn are_known(kitchen: Kitchen, needs: Needs) -> Bool {
  needs.avoid.all(name => kitchen.allergens.has(name) or kitchen.dietary.has(name))
    and needs.labels.all(name => kitchen.labels.has(name))
}

// Whether the diets hold each of the diner's needs.
pub spec fn covers(kitchen: Kitchen, diets: [Diet], needs: Needs) -> Bool {
  diets.has(Diet { free_from: needs.avoid, allows_traces: false })
    and every name in needs.labels { kitchen.labels.get(name) is some(label) and diets.has(label) }
}

// Whether each of the diets is one of the diner's needs.
pub spec fn asks_no_more(kitchen: Kitchen, diets: [Diet], needs: Needs) -> Bool {
  every diet in diets {
    diet == Diet { free_from: needs.avoid, allows_traces: false }
      or any name in needs.labels { kitchen.labels.get(name) == diet }
  }
}
