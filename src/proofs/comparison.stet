// Why the comparers that are made once stand for every need that's compared.
part of comparison

proof fn offers_are_right(
  before: Menu,
  after: Menu,
  scope: Scope,
  dish: Str,
  comparers: [Comparer],
  listed: [ChangedOffer],
) {
  require are_comparers(before, after, scope, comparers), are_found_by(comparers, dish, listed)
  claim are_offers(before, after, scope, dish, listed)

  prove every comparer in comparers {
    if comparer.changed_offer(dish) returns found {
      is_offer_news(before, after, comparer.need, dish, found)
        and (found is none or found?.need == comparer.need)
    }
  } by {
    comparer_has_news(before, after, comparer, dish)
  }
}

proof fn comparer_has_news(before: Menu, after: Menu, comparer: Comparer, dish: Str) {
  require is_made_from(before, after, comparer)
  claim if comparer.changed_offer(dish) returns found {
    is_offer_news(before, after, comparer.need, dish, found)
      and (found is none or found?.need == comparer.need)
  }
}

proof fn diner_is_known(before: Menu, after: Menu, scope: Scope, comparers: [Comparer]) {
  require are_comparers(before, after, scope, comparers)
  claim if scope.diner is some(needs) {
    are_known(before.kitchen, needs) and are_known(after.kitchen, needs)
  }

  if scope.diner is some(needs) {
    prove is_compared(before.kitchen, after.kitchen, scope.diner, :diner(needs))
    prove Comparer.new(before, after, :diner(needs)) returns _
  }
}
