// The terms of a comparison's claims, and why the comparers stand for every need that's compared.
// comparison_promises.stet says what they come to for a reader.
part of comparison

pub spec fn is_move(from: Risk?, to: Warning?, move: Move?) -> Bool {
  given = move else return from == to?.risk
  from != to?.risk and given == Move { direction: direction(from, to?.risk), from, to }
}

pub spec fn are_moves(
  was: Profile,
  now: Profile,
  substances: [Text],
  moves: Map<Text, Move>,
) -> Bool {
  every substance in substances {
    is_move(was.warning(substance)?.risk, now.warning(substance), moves.get(substance))
  } and every substance, _ in moves { substances.has(substance) }
}

pub spec fn is_without(rest: [Text], names: [Text], others: [Text]) -> Bool {
  every name: Text { rest.has(name) == (names.has(name) and not others.has(name)) }
}

// Whether some recipe has this food as a part or a substitute.
pub spec fn is_called_for(kitchen: Kitchen, name: Str) -> Bool {
  opaque

  any _, recipe in kitchen.recipes {
    any part in recipe.parts { recipe.accepts(part, name) }
  }
}

// Whether these are just the new foods, of either kind, that nothing else in the file refers to.
pub spec fn are_strays(before: Kitchen, after: Kitchen, names: [Text]) -> Bool {
  every name: Text {
    is_new_ingredient = after.ingredients.has(name) and not before.ingredients.has(name)
    is_new_recipe = after.recipes.has(name) and not before.recipes.has(name)
    names.has(name)
      == ((is_new_ingredient or (is_new_recipe and not after.dishes.has(name)))
        and not is_called_for(after, name))
  }
}

// `now` is the product's ingredient in the new version.
pub spec fn is_back(before: Kitchen, product: Product, now: Ingredient) -> Bool {
  before.ingredients.get(product.ingredient) is some(was)
    and was.former.has(product.supplier)
    and (now.supplier == product.supplier or now.alternates.has(product.supplier))
    and now.declarations.has(product.supplier)
}

pub spec fn are_back(before: Kitchen, after: Kitchen, products: [Product]) -> Bool {
  every product: Product {
    products.has(product)
      == (after.ingredients.get(product.ingredient) is some(now) and is_back(before, product, now))
  }
}

// Whether these are just the changed offers that there are for the needs that are compared.
pub spec fn are_offers(
  before: Menu,
  after: Menu,
  scope: Scope,
  dish: Str,
  listed: [ChangedOffer],
) -> Bool {
  every offer in listed {
    is_compared(before.kitchen, after.kitchen, scope.diner, offer.need)
      and is_offer_news(before, after, offer.need, scope.clean, dish, offer)
  }
    and every need: Need {
      if is_compared(before.kitchen, after.kitchen, scope.diner, need) {
        listed.any(offer => offer.need == need)
          or is_offer_news(before, after, need, scope.clean, dish, none)
      }
    }
}

pub spec fn is_offer_news(
  before: Menu,
  after: Menu,
  need: Need,
  clean: [Text],
  dish: Str,
  news: ChangedOffer?,
) -> Bool {
  opaque

  Comparer.new(before, after, need, clean) returns _
    and Comparer.new(before, after, need, clean) returns comparer
    and comparer.changed_offer(dish) returns _
    and comparer.changed_offer(dish) returns found
    and found == news
}

spec fn is_made_from(before: Menu, after: Menu, clean: [Text], comparer: Comparer) -> Bool {
  opaque

  Comparer.new(before, after, comparer.need, clean) returns _
    and Comparer.new(before, after, comparer.need, clean) returns made
    and identical(comparer, made)
}

spec fn are_comparers(before: Menu, after: Menu, scope: Scope, comparers: [Comparer]) -> Bool {
  every comparer in comparers {
    is_compared(before.kitchen, after.kitchen, scope.diner, comparer.need)
      and is_made_from(before, after, scope.clean, comparer)
  }
    and every need: Need {
      if is_compared(before.kitchen, after.kitchen, scope.diner, need) {
        comparers.any(comparer => comparer.need == need)
      }
    }
}

pub spec fn is_difference(
  before: Menu,
  after: Menu,
  scope: Scope,
  dish: Str,
  difference: Difference,
) -> Bool {
  before.kitchen.dishes.has(dish)
    and after.kitchen.dishes.has(dish)
    and are_offers(before, after, scope, dish, difference.offers)
    and profile.of(before, dish) returns _
    and profile.of(after, dish) returns _
    and if profile.of(before, dish) returns was and profile.of(after, dish) returns now {
      is_without(difference.lost, was.labels, now.labels)
        and is_without(difference.gained, now.labels, was.labels)
        and are_moves(was, now, after.kitchen.allergens + after.kitchen.dietary, difference.risks)
    }
}

// `outcome` is none for a dish that isn't listed.
pub spec fn is_outcome(
  before: Menu,
  after: Menu,
  scope: Scope,
  dish: Str,
  outcome: Outcome?,
) -> Bool {
  opaque

  if not scope.includes(dish) { return outcome is none }
  match outcome {
    none => is_difference(before, after, scope, dish, Difference {})
    some(:changed(difference)) =>
      difference != Difference {} and is_difference(before, after, scope, dish, difference)
    some(:added(given)) => not before.kitchen.dishes.has(dish)
      and after.kitchen.dishes.has(dish)
      and if profile.of(after, dish) returns now { identical(given, now) }
    some(:removed) => before.kitchen.dishes.has(dish) and not after.kitchen.dishes.has(dish)
  }
}

// Whether each entry is right, and none is missing.
pub spec fn are_entries(before: Menu, after: Menu, scope: Scope, entries: [Entry]) -> Bool {
  every entry in entries { is_outcome(before, after, scope, entry.dish, entry.outcome) }
    and every dish in before.kitchen.dishes + after.kitchen.dishes {
      entries.any(entry => entry.dish == dish) or is_outcome(before, after, scope, dish, none)
    }
}

pub spec fn is_known(before: Kitchen, after: Kitchen, scope: Scope) -> Bool {
  every dish in scope.dishes { before.dishes.has(dish) or after.dishes.has(dish) }
    and if scope.diner is some(needs) { are_known(before, needs) and are_known(after, needs) }
    and are_equipment(before, scope.clean)
    and are_equipment(after, scope.clean)
}

spec fn are_found_by(comparers: [Comparer], dish: Str, listed: [ChangedOffer]) -> Bool {
  every comparer in comparers {
    comparer.changed_offer(dish) returns _
      and if comparer.changed_offer(dish) returns some(offer) { listed.has(offer) }
  }
    and every offer in listed {
      any comparer in comparers {
        comparer.changed_offer(dish) returns _ and comparer.changed_offer(dish) == offer
      }
    }
}

proof fn offers_are_right(
  before: Menu,
  after: Menu,
  scope: Scope,
  dish: Str,
  comparers: [Comparer],
  listed: [ChangedOffer],
) {
  require are_comparers(before, after, scope, comparers), are_found_by(comparers, dish, listed)
  claim are_offers(before, after, scope, dish, listed)

  prove every comparer in comparers {
    if comparer.changed_offer(dish) returns found {
      is_offer_news(before, after, comparer.need, scope.clean, dish, found)
        and (found is none or found?.need == comparer.need)
    }
  }
}
