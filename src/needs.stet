// Checks a diner's needs, and turns them into the diets that a plate has to meet.
part of advice

// Fails if the needs name something that the kitchen lacks, since every dish would pass.
pub fn Needs.check(self, menu: Menu) {
  claim succeeds == are_known(menu.kitchen, self)

  for name in @avoid { menu.check_substance(name) }
  for name in @labels { menu.check_label(name) }
}

fn diets_for(kitchen: Kitchen, needs: Needs) -> List<Diet> {
  proved require are_known(kitchen, needs)
  claim covers(kitchen, result, needs) and asks_no_more(kitchen, result, needs)

  [Diet { free_from: needs.avoid }] + needs.labels.map(name => kitchen.labels[name])
}

pub spec fn are_known(kitchen: Kitchen, needs: Needs) -> Bool {
  needs.avoid.all(name => kitchen.allergens.has(name) or kitchen.dietary.has(name))
    and needs.labels.all(name => kitchen.labels.has(name))
}

// Whether the diets hold each of the diner's needs.
pub spec fn covers(kitchen: Kitchen, diets: [Diet], needs: Needs) -> Bool {
  diets.has(Diet { free_from: needs.avoid, allows_traces: false })
    and every name in needs.labels { kitchen.labels.get(name) is some(label) and diets.has(label) }
}

// Whether each of the diets is one of the diner's needs.
pub spec fn asks_no_more(kitchen: Kitchen, diets: [Diet], needs: Needs) -> Bool {
  every diet in diets {
    diet == Diet { free_from: needs.avoid, allows_traces: false }
      or any name in needs.labels { kitchen.labels.get(name) == diet }
  }
}
