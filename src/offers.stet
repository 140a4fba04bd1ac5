// Finds the offers that a new version of a kitchen no longer makes in the same way. An offer is the
// advice that a dish is suitable with changes.
import json { Json }
import ./advice { Advice, Adviser, Change, Choice, Needs }
import ./kitchen { Food, Kitchen }
import ./menu { Menu, UnknownName }

pub type Need = avoid(Text) | label(Text) | diner(Needs)

// The old version had an offer for this need, and `advice` is what the new one says instead.
pub data ChangedOffer { need: Need, advice: Advice }

pub ChangedOffer is Json

pub type Version = before | after

// One of the versions doesn't know a name in the diner's needs.
pub data UnknownNeed { version: Version, name: UnknownName }

pub fn Need.needs(self) -> Needs {
  match self {
    :avoid(substance) => Needs { avoid: [substance] }
    :label(label) => Needs { labels: [label] }
    :diner(needs) => needs
  }
}

// With no diner, returns each substance and then each label that both versions have.
pub fn needs_to_compare(before: Kitchen, after: Kitchen, diner: Needs?) -> List<Need> {
  if diner is some(needs) { return [:diner(needs)] }

  tracked = before.substances()
  after.substances().filter(name => tracked.has(name)).map(name => Need.avoid(name))
    + after.labels.keys().filter(name => before.labels.has(name)).map(name => Need.label(name))
}

// What each version can do for one need, by its own definition of a label.
pub type Comparer { need: Need, before: Adviser, after: Adviser }

pub fn Comparer.new(before: Menu, after: Menu, need: Need) -> Comparer {
  Comparer {
    need,
    before: adviser_for(before, :before, need),
    after: adviser_for(after, :after, need),
  }
}

fn adviser_for(menu: Menu, version: Version, need: Need) -> Adviser {
  Adviser(menu, need.needs()) catch name { fail UnknownNeed { version, name } }
}

// The dish has to be on both menus. Returns none if it had no offer, or if that offer stands.
pub fn Comparer.changed_offer(self, dish: Str) -> ChangedOffer? {
  was = try @before.offer(dish)
  advice = @after.advise(dish)
  if advice.verdict is :with_changes(now)
      and picks(@before.menu.kitchen, was) == picks(@after.menu.kitchen, now) {
    return none
  }

  ChangedOffer { need: @need, advice }
}

// One choice for one part, in a form that means the same in any version of the kitchen.
data Pick { recipe: Text, part: Text, choice: Choice }

fn picks(kitchen: Kitchen, changes: [Change]) -> Set<Pick> {
  var found = Set<Pick>()
  for change in changes {
    for choice in change.choices {
      found.add(Pick {
        recipe: change.recipe,
        part: change.part,
        choice: with_supplier(kitchen, choice),
      })
    }
  }

  found
}

// Names even the usual supplier, who may not be the same in the other version.
fn with_supplier(kitchen: Kitchen, choice: Choice) -> Choice {
  :serve(food) = choice else return choice
  ingredient = kitchen.ingredients.get(food.name) else return choice
  :serve(Food { name: food.name, alternate: food.alternate else ingredient.supplier })
}
