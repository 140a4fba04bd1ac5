// Says what changed between two versions of a kitchen. Things are matched by name, and lists follow
// the new version's order, or the old one's for what's gone.
import json { Json }
import ./kitchen { Diet, Kitchen }
import ./menu { Menu }

pub data Comparison {
  now_tracked: List<Text> = [],
  no_longer_tracked: List<Text> = [],
  redefined: List<Text> = [],       // Labels that both versions have, with different meanings.
  new_but_unused: List<Text> = [],  // Ingredients, which may be misspellings of ones in use.
}

pub Comparison is Json

pub fn of(before: Menu, after: Menu) -> Comparison {
  Comparison {
    now_tracked: without(after.kitchen.substances(), before.kitchen.substances()),
    no_longer_tracked: without(before.kitchen.substances(), after.kitchen.substances()),
    redefined: redefined_labels(before.kitchen, after.kitchen),
    new_but_unused: new_but_unused(before.kitchen, after.kitchen),
  }
}

fn without(names: [Text], others: [Text]) -> List<Text> {
  names.filter(name => not others.has(name))
}

fn redefined_labels(before: Kitchen, after: Kitchen) -> List<Text> {
  after.labels.filter_map((name, now) => {
    if is_same_diet(try before.labels.get(name), now) { none } else { name }
  })
}

fn is_same_diet(a: Diet, b: Diet) -> Bool {
  a.allows_traces == b.allows_traces and Set.of(a.free_from) == Set.of(b.free_from)
}

fn new_but_unused(before: Kitchen, after: Kitchen) -> List<Text> {
  var used = Set<Text>()
  for _, recipe in after.recipes {
    for part in recipe.parts { used.extend(recipe.candidates(part)) }
  }

  after.ingredients.keys().filter(name => not before.ingredients.has(name) and not used.has(name))
}
