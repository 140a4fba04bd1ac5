// Says what changed between two versions of a kitchen. Things are matched by name, and lists follow
// the new version's order, or the old one's for what's gone.
part proofs/comparison

import json { Json }
import parallel
import ./advice { Needs, are_equipment, are_known }
import ./kitchen { Diet, Ingredient, Kitchen }
import ./menu { Menu, UnknownName }
import ./offers { ChangedOffer, Comparer, Need, is_compared }
import ./profile { Profile, Warning }
import ./risk { Risk }

pub data Comparison {
  now_tracked: List<Text> = [],
  no_longer_tracked: List<Text> = [],
  redefined: List<Text> = [],       // Labels that both versions have, with different meanings.
  new_but_unused: List<Text> = [],  // Ingredients and then recipes, which may be misspelled.
  back_in_use: List<Product> = [],  // From former suppliers, whose declarations count again.
  dishes: List<Entry> = [],         // Only those that changed. Those that were removed come last.
}

pub Comparison is Json

pub data Product { ingredient: Text, supplier: Text }
pub data Entry { dish: Text, outcome: Outcome }
pub type Outcome = changed(Difference) | added(Profile) | removed

pub data Difference {
  lost: List<Text> = [],
  gained: List<Text> = [],
  risks: Map<Text, Move> = Map(),  // By substance, for those that the new version tracks.
  offers: List<ChangedOffer> = [],
}

// `from` is the old risk, and `to` is the new warning. Either is none if there's no warning.
pub data Move { direction: Direction, from: Risk?, to: Warning? }

pub type Direction = worse | better | in_doubt

// What to compare. By default, it's everything.
pub data Scope {
  dishes: List<Text> = [],  // If there are any, only these. Either menu may have them.
  diner: Needs? = none,     // If given, the only offers compared are for these needs together.
  clean: List<Text> = [],   // The offers are for an order that starts with this equipment clean.
}

pub fn Scope.includes(self, dish: Str) -> Bool { @dishes.is_empty() or @dishes.has(dish) }

pub type Version = before | after

// One of the versions doesn't know a name in the diner's needs, or in what's to be cleaned.
pub data UnknownToVersion { version: Version, name: UnknownName }

pub fn of(before: Menu, after: Menu, scope: Scope = Scope {}) -> Comparison {
  spec tracked_before = before.kitchen.allergens + before.kitchen.dietary
  spec tracked_after = after.kitchen.allergens + after.kitchen.dietary
  claim if succeeds { is_known(before.kitchen, after.kitchen, scope) }
  claim if succeeds {
    is_without(result.now_tracked, tracked_after, tracked_before)
      and is_without(result.no_longer_tracked, tracked_before, tracked_after)
      and are_strays(before.kitchen, after.kitchen, result.new_but_unused)
      and are_back(before.kitchen, after.kitchen, result.back_in_use)
      and are_entries(before, after, scope, result.dishes)
  }

  claim if succeeds and identical(before, after) { result.redefined.is_empty() }

  check_scope(before, after, scope)
  needs = offers.needs_to_compare(before.kitchen, after.kitchen, scope.diner)
  comparers = parallel.map(needs, need => Comparer(before, after, need, scope.clean))
  Comparison {
    now_tracked: without(after.kitchen.substances(), before.kitchen.substances()),
    no_longer_tracked: without(before.kitchen.substances(), after.kitchen.substances()),
    redefined: redefined_labels(before.kitchen, after.kitchen),
    new_but_unused: new_but_unused(before.kitchen, after.kitchen),
    back_in_use: back_in_use(before.kitchen, after.kitchen),
    dishes: changed_dishes(before, after, scope, comparers),
  }
}

fn check_scope(before: Menu, after: Menu, scope: Scope) {
  claim succeeds == is_known(before.kitchen, after.kitchen, scope)

  for name in scope.dishes {
    if not before.kitchen.dishes.has(name) and not after.kitchen.dishes.has(name) {
      fail UnknownName { name, expected: "a dish on either menu" }
    }
  }

  if scope.diner is some(needs) {
    check_needs(before, :before, needs)
    check_needs(after, :after, needs)
  }

  check_cleaning(before, :before, scope.clean)
  check_cleaning(after, :after, scope.clean)
}

fn check_needs(menu: Menu, version: Version, needs: Needs) {
  needs.check(menu) catch name { fail UnknownToVersion { version, name } }
}

fn check_cleaning(menu: Menu, version: Version, clean: [Text]) {
  for equipment in clean {
    menu.check_equipment(equipment) catch name { fail UnknownToVersion { version, name } }
  }
}

fn without(names: [Text], others: [Text]) -> List<Text> {
  claim is_without(result, names, others)

  names.filter(name => not others.has(name))
}

fn redefined_labels(before: Kitchen, after: Kitchen) -> List<Text> {
  claim if identical(before, after) { result.is_empty() }

  after.labels.filter_map((name, now) => {
    if is_same_diet(try before.labels.get(name), now) { none } else { name }
  })
}

fn is_same_diet(a: Diet, b: Diet) -> Bool {
  a.allows_traces == b.allows_traces and Set.of(a.free_from) == Set.of(b.free_from)
}

fn new_but_unused(before: Kitchen, after: Kitchen) -> List<Text> {
  claim are_strays(before, after, result)

  used = called_for(after)
  after.ingredients.keys().filter(name => not before.ingredients.has(name) and not used.has(name))
    + after.recipes.keys().filter(name => {
      not before.recipes.has(name) and not after.dishes.has(name) and not used.has(name)
    })
}

fn called_for(kitchen: Kitchen) -> Set<Text> {
  claim every name: Text { result.has(name) == is_called_for(kitchen, name) }

  var used = Set<Text>()
  for _, recipe in kitchen.recipes {
    used.extend(recipe.parts.flat_map(part => recipe.candidates(part)))
  }

  used
}

// A file can't tell how old a declaration is, so someone has to confirm each of these.
fn back_in_use(before: Kitchen, after: Kitchen) -> List<Product> {
  claim are_back(before, after, result)

  after.ingredients.keys().flat_map(name => products_back(before, name, after.ingredients[name]))
}

fn products_back(before: Kitchen, name: Str, now: Ingredient) -> List<Product> {
  claim every product: Product {
    result.has(product) == (product.ingredient == name and is_back(before, product, now))
  }

  was = before.ingredients.get(name) else return []
  ([now.supplier] + now.alternates)
    .filter(supplier => was.former.has(supplier) and now.declarations.has(supplier))
    .map(supplier => Product { ingredient: name, supplier })
}

fn changed_dishes(before: Menu, after: Menu, scope: Scope, comparers: [Comparer]) -> List<Entry> {
  proved require are_comparers(before, after, scope, comparers)
  claim if succeeds { are_entries(before, after, scope, result) }

  removed = without(before.kitchen.dishes, after.kitchen.dishes)
  dishes = after.kitchen.dishes + removed
  outcomes = parallel.map(dishes, dish => outcome_of(before, after, scope, dish, comparers))
  prove every at in 0..dishes.size { is_outcome(before, after, scope, dishes[at], outcomes[at]) }

  var entries = List<Entry>()
  for at, dish in dishes {
    invariant every entry in entries { is_outcome(before, after, scope, entry.dish, entry.outcome) }

    invariant every done in dishes[..at] {
      entries.any(entry => entry.dish == done) or is_outcome(before, after, scope, done, none)
    }

    if outcomes[at] is some(outcome) { entries.push(Entry { dish, outcome }) }
  }

  entries
}

// Returns none if the dish hasn't changed, or isn't asked about.
fn outcome_of(
  before: Menu,
  after: Menu,
  scope: Scope,
  dish: Str,
  comparers: [Comparer],
) -> Outcome? {
  proved require are_comparers(before, after, scope, comparers)
  proved require before.kitchen.dishes.has(dish) or after.kitchen.dishes.has(dish)
  claim if succeeds { is_outcome(before, after, scope, dish, result) }

  if not scope.includes(dish) { return none }
  if not after.kitchen.dishes.has(dish) { return :removed }
  now = profile.of(after, dish)
  if not before.kitchen.dishes.has(dish) { return :added(now) }

  was = profile.of(before, dish)
  difference = Difference {
    lost: without(was.labels, now.labels),
    gained: without(now.labels, was.labels),
    risks: moves(was, now, after.kitchen.substances()),
    offers: changed_offers(comparers, dish),
  }

  proof offers_are_right(before, after, scope, dish, comparers, difference.offers)

  if difference == Difference {} { none } else { :changed(difference) }
}

fn changed_offers(comparers: [Comparer], dish: Str) -> List<ChangedOffer> {
  claim if succeeds { are_found_by(comparers, dish, result) }

  comparers.filter_map(comparer => comparer.changed_offer(dish))
}

fn moves(was: Profile, now: Profile, substances: [Text]) -> Map<Text, Move> {
  claim are_moves(was, now, substances, result)

  var found = Map<Text, Move>()
  for substance in substances {
    from = was.warning(substance)?.risk
    to = now.warning(substance)
    if from != to?.risk {
      found[substance] = Move { direction: direction(from, to?.risk), from, to }
    }
  }

  found
}

// An undeclared risk ranks below a certain one, but losing information is never good news.
pub fn direction(from: Risk?, to: Risk?) -> Direction {
  match (from, to) {
    (_, some(:undeclared | :undeclared_contact)) => :in_doubt
    (_, none) => :better
    (none, _) => :worse
    (some(was), some(now)) => if Int(now) < Int(was) { :worse } else { :better }
  }
}
