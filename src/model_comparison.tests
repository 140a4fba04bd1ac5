// Checks comparisons against the model, on random revisions of small random kitchens.
import random
import ./advice { Adviser, Change, Choice, Needs }
import ./comparison { Comparison, Difference, Scope }
import ./kitchen { Food }
import ./menu { Menu }
import ./model { Card, Order, cards, compared_needs, cook, expected_direction, in_new_terms, meets }
import ./model_advice { offered_plates }
import ./offers { ChangedOffer }
import ./random_kitchens {
  kitchens_per_seed, random_cleaning, random_kitchen, random_needs, random_versions,
}

// Each line has to change something, from what the card really says.
fn correct(edit card: Card, difference: Difference) {
  expect difference != Difference {}
  for label in difference.lost { expect card.labels.swap_remove(label) }
  for label in difference.gained { expect card.labels.add(label) }
  for substance, move in difference.risks {
    expect card.risks.swap_remove(substance) == move.from and move.from != move.to?.risk
    expect move.direction == expected_direction(move.from, move.to?.risk)
    if move.to is some(warning) { card.risks[substance] = warning.risk }
  }
}

fn corrected(take printed: Map<Text, Card>, found: Comparison) -> Map<Text, Card> {
  expect Set.of(found.dishes.map(entry => entry.dish)).size == found.dishes.size
  for dish in printed.keys() {
    printed[dish].risks.retain((substance, _) => not found.no_longer_tracked.has(substance))
  }

  for entry in found.dishes {
    match entry.outcome {
      :changed(difference) => correct(edit printed[entry.dish], difference)
      :removed => expect printed.swap_remove(entry.dish) is not none
      :added(given) => {
        expect not printed.has(entry.dish)
        warnings = given.allergens.entry_list() + given.dietary.entry_list()
        risks = Map.of(warnings, each => (each.key, each.value.risk))
        printed[entry.dish] = Card { labels: Set.of(given.labels), risks }
      }
    }
  }

  printed
}

test "a comparison turns the old menu's labels and risks into the new one's" (seed: u64) {
  var rng = random.new(seed)
  is_cleaning = each(false, true)
  for _ in 0..kitchens_per_seed {
    (before, after) = random_versions(edit rng)
    scope = Scope { clean: if is_cleaning { random_cleaning(edit rng) } else { [] } }
    expect corrected(cards(before), comparison.of(Menu(before), Menu(after), scope)) == cards(after)
    expect comparison.of(Menu(after), Menu(after), scope) == Comparison {}
  }
}

test "losing a declaration makes nothing better, and gains no label" (seed: u64) {
  var rng = random.new(seed)
  before = random_kitchen(edit rng)
  var after = copy before
  if rng.below(2) == 0 { _ = after.asked.pop() }
  for name in after.ingredients.keys() {
    after.ingredients[name].declarations.retain((_, _) => rng.below(4) > 0)
  }

  for entry in comparison.of(Menu(before), Menu(after)).dishes {
    expect entry.outcome is :changed(difference)
      and difference.gained.is_empty()
      and difference.risks.all((_, move) => move.direction is :in_doubt)
  }
}

fn unordered(changes: [Change]) -> Map<(Text, Text), Set<Choice>> {
  Map.of(changes, change => ((change.recipe, change.part), Set.of(change.choices)))
}

fn listed_offers(found: Comparison, dish: Text) -> List<ChangedOffer> {
  outcome = found.dishes.first_where(entry => entry.dish == dish)?.outcome
  if outcome is some(:changed(difference)) { difference.offers } else { [] }
}

test "an offer is listed if it differs, and otherwise still meets its need" (seed: u64) {
  var rng = random.new(seed)
  is_cleaning = each(false, true)
  for _ in 0..kitchens_per_seed {
    (before, after) = random_versions(edit rng, is_crowded: is_cleaning and rng.below(2) == 0)
    cleaned = if is_cleaning { random_cleaning(edit rng) } else { [] }
    old_menu = Menu(before)
    new_menu = Menu(after)
    var asked = random_needs(edit rng, before)
    asked.labels.retain(label => after.labels.has(label))
    diner: Needs? = if rng.below(3) == 0 { asked } else { none }
    found = comparison.of(old_menu, new_menu, Scope { diner, clean: cleaned })

    for dish in before.dishes.filter(each => after.dishes.has(each)) {
      var expected = List<ChangedOffer>()
      for (need, needs) in compared_needs(before, after, diner) {
        order = Order { needs, cleaned }
        advice = Adviser(new_menu, needs, cleaned).advise(dish)
        match Adviser(old_menu, needs, cleaned).advise(dish).verdict {
          :with_changes(was) => {
            followed = in_new_terms(before, after, was)
            if advice.verdict is :with_changes(now) and unordered(now) == unordered(followed) {
              expect offered_plates(after, dish, followed).all(plate => meets(after, plate, order))
            } else {
              expected.push(ChangedOffer { need, advice })
            }
          }
          :as_served if not cleaned.is_empty() => if not meets(
            after,
            cook(after, Food { name: dish }),
            order,
          ) {
            expected.push(ChangedOffer { need, advice })
          }
          else => {}
        }
      }

      expect listed_offers(found, dish) == expected
    }
  }
}
