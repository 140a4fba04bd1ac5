// Says what changed between two versions of a kitchen. Things are matched by name, and lists follow
// the new version's order, or the old one's for what's gone.
part proofs/comparison

import json { Json }
import parallel
import ./advice { Needs, are_known }
import ./kitchen { Diet, Kitchen }
import ./menu { Menu, UnknownName }
import ./offers { ChangedOffer, Comparer, Need, is_compared }
import ./profile { Profile, Warning }
import ./risk { Risk }

pub data Comparison {
  now_tracked: List<Text> = [],
  no_longer_tracked: List<Text> = [],
  redefined: List<Text> = [],       // Labels that both versions have, with different meanings.
  new_but_unused: List<Text> = [],  // Ingredients, which may be misspellings of ones in use.
  dishes: List<Entry> = [],         // Only those that changed. Those that were removed come last.
}

pub Comparison is Json

pub data Entry { dish: Text, outcome: Outcome }
pub type Outcome = changed(Difference) | added(Profile) | removed

pub data Difference {
  lost: List<Text> = [],
  gained: List<Text> = [],
  risks: Map<Text, Move> = Map(),  // By substance, for those that the new version tracks.
  offers: List<ChangedOffer> = [],
}

// `from` is the old risk, and `to` is the new warning. Either is none if there's no warning.
pub data Move { direction: Direction, from: Risk?, to: Warning? }

pub type Direction = worse | better | in_doubt

// What to compare. By default, it's everything.
pub data Scope {
  dishes: List<Text> = [],  // If there are any, only these. Either menu may have them.
  diner: Needs? = none,     // If given, the only offers compared are for these needs together.
}

pub fn Scope.includes(self, dish: Str) -> Bool { @dishes.is_empty() or @dishes.has(dish) }

pub spec fn is_move(from: Risk?, to: Warning?, move: Move?) -> Bool {
  given = move else return from == to?.risk
  from != to?.risk and given == Move { direction: direction(from, to?.risk), from, to }
}

pub spec fn are_moves(
  was: Profile,
  now: Profile,
  substances: [Text],
  moves: Map<Text, Move>,
) -> Bool {
  every substance in substances {
    is_move(was.warning(substance)?.risk, now.warning(substance), moves.get(substance))
  } and every substance, _ in moves { substances.has(substance) }
}

pub spec fn is_without(rest: [Text], names: [Text], others: [Text]) -> Bool {
  every name: Text { rest.has(name) == (names.has(name) and not others.has(name)) }
}

// Whether these are just the changed offers that there are for the needs that are compared.
pub spec fn are_offers(
  before: Menu,
  after: Menu,
  scope: Scope,
  dish: Str,
  listed: [ChangedOffer],
) -> Bool {
  every offer in listed {
    is_compared(before.kitchen, after.kitchen, scope.diner, offer.need)
      and is_offer_news(before, after, offer.need, dish, offer)
  }
    and every need: Need {
      if is_compared(before.kitchen, after.kitchen, scope.diner, need) {
        listed.any(offer => offer.need == need) or is_offer_news(before, after, need, dish, none)
      }
    }
}

pub spec fn is_offer_news(
  before: Menu,
  after: Menu,
  need: Need,
  dish: Str,
  news: ChangedOffer?,
) -> Bool {
  opaque

  Comparer.new(before, after, need) returns _
    and Comparer.new(before, after, need) returns comparer
    and comparer.changed_offer(dish) returns _
    and comparer.changed_offer(dish) returns found
    and found == news
}

spec fn is_made_from(before: Menu, after: Menu, comparer: Comparer) -> Bool {
  opaque

  Comparer.new(before, after, comparer.need) returns _
    and Comparer.new(before, after, comparer.need) returns made
    and identical(comparer, made)
}

spec fn are_comparers(before: Menu, after: Menu, scope: Scope, comparers: [Comparer]) -> Bool {
  every comparer in comparers {
    is_compared(before.kitchen, after.kitchen, scope.diner, comparer.need)
      and is_made_from(before, after, comparer)
  }
    and every need: Need {
      if is_compared(before.kitchen, after.kitchen, scope.diner, need) {
        comparers.any(comparer => comparer.need == need)
      }
    }
}

pub spec fn is_difference(
  before: Menu,
  after: Menu,
  scope: Scope,
  dish: Str,
  difference: Difference,
) -> Bool {
  before.kitchen.dishes.has(dish)
    and after.kitchen.dishes.has(dish)
    and are_offers(before, after, scope, dish, difference.offers)
    and profile.of(before, dish) returns _
    and profile.of(after, dish) returns _
    and if profile.of(before, dish) returns was and profile.of(after, dish) returns now {
      is_without(difference.lost, was.labels, now.labels)
        and is_without(difference.gained, now.labels, was.labels)
        and are_moves(was, now, after.kitchen.allergens + after.kitchen.dietary, difference.risks)
    }
}

// `outcome` is none for a dish that isn't listed.
pub spec fn is_outcome(
  before: Menu,
  after: Menu,
  scope: Scope,
  dish: Str,
  outcome: Outcome?,
) -> Bool {
  opaque

  if not scope.includes(dish) { return outcome is none }
  match outcome {
    none => is_difference(before, after, scope, dish, Difference {})
    some(:changed(difference)) =>
      difference != Difference {} and is_difference(before, after, scope, dish, difference)
    some(:added(given)) => not before.kitchen.dishes.has(dish)
      and after.kitchen.dishes.has(dish)
      and if profile.of(after, dish) returns now { identical(given, now) }
    some(:removed) => before.kitchen.dishes.has(dish) and not after.kitchen.dishes.has(dish)
  }
}

// Whether each entry is right, and none is missing.
pub spec fn are_entries(before: Menu, after: Menu, scope: Scope, entries: [Entry]) -> Bool {
  every entry in entries { is_outcome(before, after, scope, entry.dish, entry.outcome) }
    and every dish in before.kitchen.dishes + after.kitchen.dishes {
      entries.any(entry => entry.dish == dish) or is_outcome(before, after, scope, dish, none)
    }
}

pub spec fn is_known(before: Kitchen, after: Kitchen, scope: Scope) -> Bool {
  every dish in scope.dishes { before.dishes.has(dish) or after.dishes.has(dish) }
    and if scope.diner is some(needs) { are_known(before, needs) and are_known(after, needs) }
}

pub fn of(before: Menu, after: Menu, scope: Scope = Scope {}) -> Comparison {
  spec tracked_before = before.kitchen.allergens + before.kitchen.dietary
  spec tracked_after = after.kitchen.allergens + after.kitchen.dietary
  claim if succeeds { is_known(before.kitchen, after.kitchen, scope) }
  claim if succeeds {
    is_without(result.now_tracked, tracked_after, tracked_before)
      and is_without(result.no_longer_tracked, tracked_before, tracked_after)
      and are_entries(before, after, scope, result.dishes)
  }

  claim if succeeds and identical(before, after) {
    result.redefined.is_empty() and result.new_but_unused.is_empty()
  }

  check_dishes(before.kitchen, after.kitchen, scope.dishes)
  needs = offers.needs_to_compare(before.kitchen, after.kitchen, scope.diner)
  comparers = parallel.map(needs, need => Comparer(before, after, need))
  proof diner_is_known(before, after, scope, comparers)
  Comparison {
    now_tracked: without(after.kitchen.substances(), before.kitchen.substances()),
    no_longer_tracked: without(before.kitchen.substances(), after.kitchen.substances()),
    redefined: redefined_labels(before.kitchen, after.kitchen),
    new_but_unused: new_but_unused(before.kitchen, after.kitchen),
    dishes: changed_dishes(before, after, scope, comparers),
  }
}

fn check_dishes(before: Kitchen, after: Kitchen, names: [Text]) {
  claim succeeds == every name in names { before.dishes.has(name) or after.dishes.has(name) }

  for name in names {
    if not before.dishes.has(name) and not after.dishes.has(name) {
      fail UnknownName { name, expected: "a dish on either menu" }
    }
  }
}

fn without(names: [Text], others: [Text]) -> List<Text> {
  claim is_without(result, names, others)

  names.filter(name => not others.has(name))
}

fn redefined_labels(before: Kitchen, after: Kitchen) -> List<Text> {
  claim if identical(before, after) { result.is_empty() }

  after.labels.filter_map((name, now) => {
    if is_same_diet(try before.labels.get(name), now) { none } else { name }
  })
}

fn is_same_diet(a: Diet, b: Diet) -> Bool {
  a.allows_traces == b.allows_traces and Set.of(a.free_from) == Set.of(b.free_from)
}

fn new_but_unused(before: Kitchen, after: Kitchen) -> List<Text> {
  claim if identical(before, after) { result.is_empty() }

  var used = Set<Text>()
  for _, recipe in after.recipes {
    for part in recipe.parts { used.extend(recipe.candidates(part)) }
  }

  after.ingredients.keys().filter(name => not before.ingredients.has(name) and not used.has(name))
}

fn changed_dishes(before: Menu, after: Menu, scope: Scope, comparers: [Comparer]) -> List<Entry> {
  proved require are_comparers(before, after, scope, comparers)
  claim if succeeds { are_entries(before, after, scope, result) }

  removed = without(before.kitchen.dishes, after.kitchen.dishes)
  dishes = after.kitchen.dishes + removed

  // Each obstacle to a withdrawn offer may take a search of the whole kitchen.
  outcomes = parallel.map(dishes, dish => outcome_of(before, after, scope, dish, comparers))
  prove every at in 0..dishes.size { is_outcome(before, after, scope, dishes[at], outcomes[at]) }

  var entries = List<Entry>()
  for at, dish in dishes {
    invariant every entry in entries { is_outcome(before, after, scope, entry.dish, entry.outcome) }

    invariant every done in dishes[..at] {
      entries.any(entry => entry.dish == done) or is_outcome(before, after, scope, done, none)
    }

    if outcomes[at] is some(outcome) { entries.push(Entry { dish, outcome }) }
  }

  entries
}

// Returns none if the dish hasn't changed, or isn't asked about.
fn outcome_of(
  before: Menu,
  after: Menu,
  scope: Scope,
  dish: Str,
  comparers: [Comparer],
) -> Outcome? {
  proved require are_comparers(before, after, scope, comparers)
  proved require before.kitchen.dishes.has(dish) or after.kitchen.dishes.has(dish)
  claim if succeeds { is_outcome(before, after, scope, dish, result) }

  if not scope.includes(dish) { return none }
  if not after.kitchen.dishes.has(dish) { return :removed }
  now = profile.of(after, dish)
  if not before.kitchen.dishes.has(dish) { return :added(now) }

  was = profile.of(before, dish)
  difference = Difference {
    lost: without(was.labels, now.labels),
    gained: without(now.labels, was.labels),
    risks: moves(was, now, after.kitchen.substances()),
    offers: changed_offers(comparers, dish),
  }

  proof offers_are_right(before, after, scope, dish, comparers, difference.offers)

  if difference == Difference {} { none } else { :changed(difference) }
}

spec fn are_found_by(comparers: [Comparer], dish: Str, listed: [ChangedOffer]) -> Bool {
  every comparer in comparers {
    comparer.changed_offer(dish) returns _
      and if comparer.changed_offer(dish) returns some(offer) { listed.has(offer) }
  }
    and every offer in listed {
      any comparer in comparers {
        comparer.changed_offer(dish) returns _ and comparer.changed_offer(dish) == offer
      }
    }
}

fn changed_offers(comparers: [Comparer], dish: Str) -> List<ChangedOffer> {
  claim if succeeds { are_found_by(comparers, dish, result) }

  comparers.filter_map(comparer => comparer.changed_offer(dish))
}

fn moves(was: Profile, now: Profile, substances: [Text]) -> Map<Text, Move> {
  claim are_moves(was, now, substances, result)

  var found = Map<Text, Move>()
  for substance in substances {
    from = was.warning(substance)?.risk
    to = now.warning(substance)
    if from != to?.risk {
      found[substance] = Move { direction: direction(from, to?.risk), from, to }
    }
  }

  found
}

// An undeclared risk ranks below a certain one, but losing information is never good news.
pub fn direction(from: Risk?, to: Risk?) -> Direction {
  match (from, to) {
    (_, some(:undeclared | :undeclared_contact)) => :in_doubt
    (_, none) => :better
    (none, _) => :worse
    (some(was), some(now)) => if Int(now) < Int(was) { :worse } else { :better }
  }
}
