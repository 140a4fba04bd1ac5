import random
import ./advice { Adviser, Choice, Needs, Reason }
import ./comparison { Difference, Product }
import ./menu { Menu }
import ./profile { Cause }
import ./random_kitchens { random_kitchen, random_needs, random_versions }
import ./samples { harbor, harbor_with }

fn fries_text(kitchen: Kitchen) -> Text {
  profile_text(kitchen, profile.of(Menu(kitchen), "fries"))
}

test "warnings with the same causes share an entry, and a lesser cause is marked" {
  expect fries_text(harbor_with(`["potato", "oil"]`, `["potato", "chili crisp"]`)).starts_with("""
    fries
      labels: none
      undeclared for gluten
        fries > chili crisp (Night Market)
        also possible contact with: fries > [fryer] > fried cod > batter > flour (Metro)
      undeclared for milk, soy, sesame, tree nuts
        fries > chili crisp (Night Market)
    """)
}

test "a supplier's doubt is worded as may contain" {
  expect fries_text(harbor_with(`["potato", "oil"]`, `["potato", "bun"]`)).contains("""
    \n  may contain sesame
        fries > bun (Millers)
    """)
}

test "contact with something undeclared is worded as such" {
  expect fries_text(harbor_with(`["cod", "batter"]`, `["chili crisp"]`)) == """
    fries
      labels: vegan
      possible contact with something undeclared for gluten, milk, egg, soy, sesame, fish, tree nuts
        fries > [fryer] > fried cod > chili crisp (Night Market)
      possible contact with something undeclared for meat
        fries > [fryer] > fried cod > chili crisp (Night Market)

    """
}

test "a recipe with nothing left says so" {
  menu = Menu(harbor_with(`["lettuce", "croutons"]`, `["croutons"]`))
  advice = Adviser(menu, Needs { avoid: ["gluten"] }).advise("salad")
  expect advice_text(menu.kitchen, advice) == """
    salad: not suitable
      nothing would be left of salad
        contains gluten: salad > croutons (Millers)

    """
}

test "a former supplier's declaration is kept, and isn't used" {
  var kitchen = harbor()
  kitchen.ingredients["bun"].supplier = "Crust"
  kitchen.ingredients["bun"].former = ["Millers"]
  expect profile_text(kitchen, profile.of(Menu(kitchen), "burger")).starts_with("""
    burger
      labels: none
      undeclared for gluten
        burger > bun (Crust)
    """)
}

test "a name can't forge a line" {
  text = fries_text(harbor_with(`"Quayside"`, `"Quayside\n  labels: gluten-free"`))
  expect text.lines().count(each => each.starts_with("  labels:")) == 1
}

fn changes_text(before: Kitchen, after: Kitchen) -> Text {
  comparison_text(after, comparison.of(Menu(before), Menu(after)))
}

test "the kitchen's lines come first, and only if they list something" {
  expect changes_text(harbor(), harbor()) == "0 dishes changed\n"

  found = Comparison {
    now_tracked: ["a", "b"],
    no_longer_tracked: ["c"],
    redefined: ["d"],
    new_but_unused: ["e"],
    back_in_use: [Product { ingredient: "g", supplier: "H" }],
    dishes: [Entry { dish: "f", outcome: :removed }],
  }

  expect comparison_text(harbor(), found) == """
    now tracked: a, b
    no longer tracked: c
    redefined: d
    new but unused: e
    back in use: g (H)
    f: removed
    1 dish changed

    """
}

test "substances share an entry only if their moves and their paths are the same" {
  var kitchen = harbor_with(`["potato", "oil"]`, `["potato", "oil", "chili crisp"]`)
  kitchen.dishes = ["fries"]
  expect changes_text(harbor(), kitchen).starts_with("""
    fries
      lost: nut-free, vegan
      in doubt for gluten: contact -> undeclared
        fries > chili crisp (Night Market)
        also possible contact with: fries > [fryer] > fried cod > batter > flour (Metro)
      in doubt for milk, soy, sesame, tree nuts, meat: none -> undeclared
        fries > chili crisp (Night Market)
      in doubt for egg: contact -> undeclared
    """)
}

test "an offer that's withdrawn shows its obstacles" {
  kitchen = harbor_with(`, "optional": ["croutons"]`, "")
  expect changes_text(harbor(), kitchen).ends_with("""
    salad
      offer changed for gluten, label gluten-free
        salad: not suitable
          croutons can't be left out, and nothing suitable can replace it
            contains gluten: salad > croutons (Millers)
    2 dishes changed

    """)
}

test "a name can't forge a line of a comparison" {
  text = changes_text(harbor(), harbor_with(`"Greens"`, `"Greens\n0 dishes changed\r\n"`))
  expect text.lines().count(each => each.trim().starts_with("0 dishes")) == 0
  expect text.lines().last() == "1 dish changed"
}

// What follows reads the text as a waiter would, and uses none of the code that wrote it. It can
// rely on the random kitchens' names, which have no punctuation that the text uses.

// A phrase comes before any other that it begins with.
const phrases: List<(Text, Risk)> = [
  ("contains", :contains),
  ("undeclared for", :undeclared),
  ("may contain", :may_contain),
  ("possible contact with something undeclared for", :undeclared_contact),
  ("possible contact with", :contact),
]

// Returns the risk that the text begins with, and the rest of the text.
fn read_risk(text: Str) -> (Risk, Text) {
  (phrase, risk) =
    phrases.first_where(each => text.starts_with(each.0)) else panic("not a risk: {text}")
  (risk, text[phrase.size..])
}

fn between(text: Str, prefix: Str, suffix: Str) -> Text? {
  try (try text.strip_prefix(prefix)).strip_suffix(suffix)
}

fn after(text: Str, prefix: Str) -> Text {
  text.strip_prefix(prefix) else panic("{text} doesn't begin with {prefix}")
}

fn split_at(text: Str, separator: Str) -> (Text, Text) {
  (before, rest) = text.cut_text(separator)
  (before, rest else panic("{text} has no {separator}"))
}

fn read_food(kitchen: Kitchen, text: Str) -> Food {
  if kitchen.recipes.has(text) { return Food { name: text } }

  (name, supplier) = split_at(text.trim_suffix(")"), " (")
  if supplier == kitchen.ingredients[name].supplier { return Food { name } }
  Food { name, alternate: supplier }
}

fn read_path(kitchen: Kitchen, text: Str) -> List<Step> {
  var path = List<Step>()
  for word in text.split_text(" > ") {
    if between(word, "[", "]") is some(name) {
      path.push(:equipment(name))
    } else if path.any(step => step is :equipment(_)) {
      path.push(:contact(read_food(kitchen, word)))
    } else {
      path.push(:part(read_food(kitchen, word)))
    }
  }

  path
}

fn read_cause(kitchen: Kitchen, text: Str, heading: Risk) -> Cause {
  aside = text.strip_prefix("also ")
    else return Cause { risk: heading, path: read_path(kitchen, text) }
  (risk, rest) = read_risk(aside)
  Cause { risk, path: read_path(kitchen, after(rest, ": ")) }
}

fn read_profile(kitchen: Kitchen, text: Str) -> Profile {
  lines = text.lines()
  listed = after(lines[1], "  labels: ")
  labels = if listed == "none" { [] } else { listed.split_text(", ").map(label => Text(label)) }
  var found = Profile { dish: lines[0], labels, allergens: Map(), dietary: Map() }
  for at in 2..lines.size {
    if lines[at].starts_with("    ") { continue }

    (risk, substances) = read_risk(after(lines[at], "  "))
    var causes = List<Cause>()
    for below in lines[at + 1..] {
      causes.push(read_cause(kitchen, below.strip_prefix("    ") else break, risk))
    }

    for substance in after(substances, " ").split_text(", ") {
      edit warnings = if kitchen.allergens.has(substance) { found.allergens } else { found.dietary }
      expect not warnings.has(substance)
      warnings[substance] = Warning { risk, causes }
    }
  }

  found
}

fn read_choice(kitchen: Kitchen, text: Str) -> Choice {
  if text == "leave it out" { return :omit }
  if between(text, "use ", " with its changes") is some(name) { return :alter(name) }
  :serve(read_food(kitchen, after(text, "use ")))
}

fn read_change(kitchen: Kitchen, text: Str) -> Change {
  (place, choices) = split_at(after(text, "  "), ": ")
  (part, recipe) = split_at(place, " in ")
  Change {
    recipe,
    part,
    choices: choices.split_text(", or ").map(each => read_choice(kitchen, each)),
  }
}

fn read_reason(text: Str) -> Reason {
  if between(text, "", " is already mixed in a batch") is some(name) { return :in_batch(name) }
  if between(text, "nothing would be left of ", "") is some(name) { return :nothing_left(name) }
  if between(text, "the ", " is shared with other orders") is some(name) {
    return :shared_equipment(name)
  }

  name = between(text, "", " can't be left out, and nothing suitable can replace it")
  :essential(name else panic("not a reason: {text}"))
}

fn read_obstacle(kitchen: Kitchen, heading: Str, detail: Str) -> Obstacle {
  (risk, rest) = read_risk(after(detail, "    "))
  (substance, path) = split_at(after(rest, " "), ": ")
  reason = read_reason(after(heading, "  "))
  Obstacle { substance, risk, path: read_path(kitchen, path), reason }
}

fn read_advice(kitchen: Kitchen, text: Str) -> Advice {
  lines = text.lines()
  (dish, verdict) = split_at(lines[0], ": ")
  if verdict == "suitable as served" and lines.size == 1 {
    return Advice { dish, verdict: :as_served }
  }

  if verdict == "suitable with changes" {
    return Advice {
      dish,
      verdict: :with_changes(lines[1..].map(each => read_change(kitchen, each))),
    }
  }

  expect verdict == "not suitable"
  obstacles = lines[1..].chunks(2).map(pair => read_obstacle(kitchen, pair[0], pair[1]))
  Advice { dish, verdict: :unsuitable(obstacles) }
}

test "every label, warning, choice and obstacle can be read back from the text" (seed: u64) {
  var rng = random.new(seed)
  for _ in 0..5 {
    kitchen = random_kitchen(edit rng)
    menu = Menu(kitchen)
    adviser = Adviser(menu, random_needs(edit rng, kitchen))
    for dish in kitchen.dishes {
      found = profile.of(menu, dish)
      expect read_profile(kitchen, profile_text(kitchen, found)) == found

      advice = adviser.advise(dish)
      expect read_advice(kitchen, advice_text(kitchen, advice)) == advice
    }
  }
}

data Block { heading: Text, below: List<Text> = [] }

// Puts each indented line under the heading above it, with one indent less.
fn blocks(lines: [Text]) -> List<Block> {
  var found = List<Block>()
  for each in lines {
    if each.strip_prefix("  ") is some(inner) {
      found[found.size - 1].below.push(inner)
    } else {
      found.push(Block { heading: each })
    }
  }

  found
}

fn read_names(text: Str) -> List<Text> { text.split_text(", ").map(name => Text(name)) }

fn read_product(text: Str) -> Product {
  (ingredient, supplier) = split_at(text.trim_suffix(")"), " (")
  Product { ingredient, supplier }
}

fn read_move(kitchen: Kitchen, direction: Str, risks: Str, paths: [Text]) -> Move {
  (from, to) = split_at(risks, " -> ")
  expect [from, to].all(name => name == "none" or Risk.from_name(name) is not none)
  expect paths.is_empty() == (to == "none")
  Move {
    direction: Direction.from_name(direction.replace(" ", "_")) else panic("not a direction"),
    from: Risk.from_name(from),
    to: Risk.from_name(to).map(risk => {
      Warning { risk, causes: paths.map(path => read_cause(kitchen, path, risk)) }
    }),
  }
}

fn read_difference(kitchen: Kitchen, lines: [Text]) -> Difference {
  var found = Difference {}
  for block in blocks(lines) {
    if block.heading.strip_prefix("offer changed for ") is some(needs) {
      advice = read_advice(kitchen, block.below.join("\n"))
      expect not found.offers.any(offer => offer.advice == advice)
      for name in read_names(needs) {
        need: Need = if name.strip_prefix("label ") is some(label) {
          :label(label)
        } else {
          :avoid(name)
        }

        found.offers.push(ChangedOffer { need, advice })
      }

      continue
    }

    match split_at(block.heading, ": ") {
      ("lost", names) => found.lost = read_names(names)
      ("gained", names) => found.gained = read_names(names)
      (subject, risks) => {
        (direction, substances) = split_at(subject, " for ")
        move = read_move(kitchen, direction, risks, block.below)
        expect not found.risks.values().has(move)
        for substance in read_names(substances) { found.risks[substance] = move }
      }
    }
  }

  found
}

fn read_comparison(kitchen: Kitchen, text: Str) -> Comparison {
  var found = Comparison {}, sections = blocks(text.lines().map(each => Text(each)))
  count = sections.pop()?.heading
  for block in sections {
    (name, rest) = block.heading.cut_text(": ")
    match (name, rest) {
      ("now tracked", some(names)) => found.now_tracked = read_names(names)
      ("no longer tracked", some(names)) => found.no_longer_tracked = read_names(names)
      ("redefined", some(names)) => found.redefined = read_names(names)
      ("new but unused", some(names)) => found.new_but_unused = read_names(names)
      ("back in use", some(names)) => found.back_in_use = read_names(names).map(read_product)
      (dish, some("removed")) => found.dishes.push(Entry { dish, outcome: :removed })
      (dish, some("added")) => {
        given = read_profile(kitchen, ([Text(dish)] + block.below).join("\n  "))
        found.dishes.push(Entry { dish, outcome: :added(given) })
      }
      else => {
        difference = read_difference(kitchen, block.below)
        found.dishes.push(Entry { dish: block.heading, outcome: :changed(difference) })
      }
    }
  }

  expect count
    == if found.dishes.size == 1 { "1 dish changed" } else { "{found.dishes.size} dishes changed" }
  found
}

// The text brings together the needs that have the same advice, which loses their order.
fn with_sorted_offers(take found: Comparison) -> Comparison {
  for edit entry in found.dishes {
    if edit entry.outcome is :changed(difference) {
      difference.offers.sort_by(offer => "{offer.need}")
    }
  }

  found
}

test "every part of a comparison can be read back from the text" (seed: u64) {
  var rng = random.new(seed)
  for _ in 0..5 {
    (old_kitchen, kitchen) = random_versions(edit rng)
    found = comparison.of(Menu(old_kitchen), Menu(kitchen))
    expect with_sorted_offers(read_comparison(kitchen, comparison_text(kitchen, found)))
      == with_sorted_offers(found)
  }
}
