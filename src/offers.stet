// Finds the offers that a new version of a kitchen no longer makes in the same way. An offer is the
// advice that a dish is suitable with changes, or after any cleaning, that it's suitable at all.
part proofs/offers

import json { Json }
import ./advice { Advice, Adviser, Change, Choice, Needs, Verdict, are_equipment, are_known }
import ./kitchen { Food, Kitchen }
import ./menu { Menu }

pub type Need = avoid(Text) | label(Text) | diner(Needs)

// The old version had an offer for this need, and `advice` is what the new one says instead.
pub data ChangedOffer { need: Need, advice: Advice }

pub ChangedOffer is Json

pub fn Need.needs(self) -> Needs {
  match self {
    :avoid(substance) => Needs { avoid: [substance] }
    :label(label) => Needs { labels: [label] }
    :diner(needs) => needs
  }
}

pub spec fn is_compared(before: Kitchen, after: Kitchen, diner: Needs?, need: Need) -> Bool {
  match need {
    :avoid(name) => diner is none
      and (before.allergens.has(name) or before.dietary.has(name))
      and (after.allergens.has(name) or after.dietary.has(name))
    :label(name) => diner is none and before.labels.has(name) and after.labels.has(name)
    :diner(needs) => diner == needs
  }
}

// With no diner, returns each substance and then each label that both versions have.
pub fn needs_to_compare(before: Kitchen, after: Kitchen, diner: Needs?) -> List<Need> {
  claim every need: Need { result.has(need) == is_compared(before, after, diner, need) }

  if diner is some(needs) { return [:diner(needs)] }

  tracked = before.substances()
  after.substances().filter(name => tracked.has(name)).map(name => Need.avoid(name))
    + after.labels.keys().filter(name => before.labels.has(name)).map(name => Need.label(name))
}

// What each version can do for one need after the same cleaning, by its own definition of a label.
pub type Comparer {
  pub readonly need: Need,
  pub readonly before: Adviser,
  pub readonly after: Adviser,
}

pub fn Comparer.new(before: Menu, after: Menu, need: Need, clean: [Text]) -> Comparer {
  claim succeeds
    == (are_known(before.kitchen, need.needs())
      and are_known(after.kitchen, need.needs())
      and are_equipment(before.kitchen, clean)
      and are_equipment(after.kitchen, clean))
  claim if succeeds {
    result.need == need
      and Adviser.new(before, need.needs(), clean) returns old_adviser
      and Adviser.new(after, need.needs(), clean) returns new_adviser
      and identical(result.before, old_adviser)
      and identical(result.after, new_adviser)
  }

  Comparer {
    need,
    before: Adviser(before, need.needs(), clean),
    after: Adviser(after, need.needs(), clean),
  }
}

// Returns none for a recipe.
pub spec fn supplier_of(kitchen: Kitchen, food: Food) -> Text? {
  food.alternate else kitchen.ingredients.get(food.name)?.supplier
}

pub spec fn is_same_choice(ours: Kitchen, a: Choice, theirs: Kitchen, b: Choice) -> Bool {
  match (a, b) {
    (:serve(x), :serve(y)) => x.name == y.name and supplier_of(ours, x) == supplier_of(theirs, y)
    else => a == b
  }
}

// Whether the other kitchen's changes have each of these choices, for the same part.
pub spec fn is_within(ours: Kitchen, changes: [Change], theirs: Kitchen, others: [Change]) -> Bool {
  every change in changes {
    every choice in change.choices {
      any other in others {
        other.recipe == change.recipe
          and other.part == change.part
          and any each in other.choices { is_same_choice(ours, choice, theirs, each) }
      }
    }
  }
}

pub spec fn is_same_offer(before: Kitchen, was: Verdict, after: Kitchen, now: Verdict) -> Bool {
  match (was, now) {
    (:as_served, :as_served) => true
    (:with_changes(offered), :with_changes(changes)) =>
      is_within(before, offered, after, changes) and is_within(after, changes, before, offered)
    else => false
  }
}

// The dish has to be on both menus. Returns none if it had no offer, or if that offer stands.
pub fn Comparer.changed_offer(self, dish: Str) -> ChangedOffer? {
  claim if succeeds {
    @before.verdict_if_suitable(dish) returns verdict and match verdict {
      none => result is none
      some(:as_served) if @before.cleaned.is_empty() => result is none
      some(was) => @after.advise(dish) returns advice
        and result
          == if is_same_offer(@before.menu.kitchen, was, @after.menu.kitchen, advice.verdict) {
            none
          } else {
            ChangedOffer { need: @need, advice }
          }
    }
  }

  was = try @old_offer(dish)
  advice = @after.advise(dish)
  if is_unchanged(@before.menu.kitchen, was, @after.menu.kitchen, advice.verdict) { return none }
  ChangedOffer { need: @need, advice }
}

// With nothing cleaned, "suitable as served" isn't an offer, since the dish's labels and risks
// already say whether it still suits.
fn Comparer.old_offer(self, dish: Str) -> Verdict? {
  verdict = try @before.verdict_if_suitable(dish)
  if verdict is :as_served and @before.cleaned.is_empty() { none } else { verdict }
}

fn is_unchanged(before: Kitchen, was: Verdict, after: Kitchen, now: Verdict) -> Bool {
  claim result == is_same_offer(before, was, after, now)

  :with_changes(offered) = was else return was is :as_served and now is :as_served
  :with_changes(changes) = now else return false
  proof picks_are_choices(before, offered, after, changes)

  // The same holds the other way round.
  proof picks_are_choices(after, changes, before, offered)
  picks(before, offered) == picks(after, changes)
}

// One choice for one part, in a form that means the same in any version of the kitchen.
data Pick { recipe: Text, part: Text, portion: Portion }

// A choice that names even the usual supplier, who may not be the same in the other version.
type Portion = serve(name: Text, supplier: Text?) | alter(Text) | omit

spec fn has_pick(kitchen: Kitchen, changes: [Change], pick: Pick) -> Bool {
  any change in changes {
    change.recipe == pick.recipe
      and change.part == pick.part
      and any choice in change.choices { portion(kitchen, choice) == pick.portion }
  }
}

fn picks(kitchen: Kitchen, changes: [Change]) -> Set<Pick> {
  claim every pick: Pick { result.has(pick) == has_pick(kitchen, changes, pick) }

  var found = Set<Pick>()
  for change in changes {
    for choice in change.choices {
      found.add(Pick {
        recipe: change.recipe,
        part: change.part,
        portion: portion(kitchen, choice),
      })
    }
  }

  found
}

fn portion(kitchen: Kitchen, choice: Choice) -> Portion {
  match choice {
    :serve(food) => :serve(food.name, kitchen.supplier_of(food))
    :alter(recipe) => :alter(recipe)
    :omit => :omit
  }
}
