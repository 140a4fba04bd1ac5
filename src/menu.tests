import random
import ./kitchen { Declaration, Ingredient }
import ./profile
import ./random_kitchens { random_kitchen }
import ./samples { asked_json, bought_from, harbor, harbor_json, harbor_with }

fn refusal_of(kitchen: Kitchen) -> Text {
  _ = Menu.new(kitchen) catch mistake { return "{mistake}" }
  "accepted"
}

fn refusal(piece: Str, replacement: Str) -> Text { refusal_of(harbor_with(piece, replacement)) }

test "a recipe is ordered after its parts and its substitutes" {
  order = Menu.new(harbor()).recipe_order
  expect order.sorted() == harbor().recipes.keys().sorted()
  expect order.find(each("patty", "salad")) is some(used)
    and order.find("burger") is some(burger)
    and used < burger
}

test "a misspelled name is refused" {
  expect refusal(`["cod", "batter"]`, `["cod", "bater"]`)
    == `"bater", in the parts of "fried cod", isn't an ingredient or a recipe`
  expect refusal(`"fries": ["salad"]`, `"fries": ["slaw"]`)
    == `"slaw", in the choices for "fries" in "burger", isn't an ingredient or a recipe`
  expect refusal(`"fries": ["salad"]`, `"rice": ["salad"]`)
    == `"rice", in the substitutes of "burger", isn't one of its parts`
  expect refusal(`"optional": ["croutons"]`, `"optional": ["egg"]`)
    == `"egg", in the optional parts of "salad", isn't one of its parts`
  expect refusal(`["grill"]`, `["Grill"]`)
    == `"Grill", in the equipment of "patty", isn't the kitchen's equipment`
  expect refusal(`"free_from": ["gluten"]`, `"free_from": ["wheat"]`)
    == `"wheat", in the label "gluten-free", isn't an allergen or a dietary substance`
  expect refusal(`"dishes": [`, `"dishes": ["rice", `) == `"rice", in the dishes, isn't a recipe`
}

test "a misspelled substance is refused in each list of a declaration" {
  lists = each(
    `["cod"]`,
    `[], "may_contain": ["cod"]`,
    `[], "unknown": ["cod"]`,
    `[], "free_from": ["cod"]`,
  )
  expect refusal(`["fish"]`, lists)
    == `"cod", in the declaration of "cod" by "Quayside", isn't an allergen or a dietary substance`
}

test "a name can't be in two lists of one declaration, or twice in `free_from`" {
  lists = each(
    `["fish"], "free_from": ["fish"]`,
    `[], "may_contain": ["fish"], "free_from": ["fish"]`,
    `[], "unknown": ["fish"], "free_from": ["fish"]`,
    `[], "free_from": ["fish", "fish"]`,
  )
  expect refusal(`["fish"]`, lists)
    == `"fish" is listed twice in the declaration of "cod" by "Quayside"`
}

test "`asked` lists tracked substances once each, and may be empty" {
  expect refusal(`"asked": [`, `"asked": ["mustard", `)
    == `"mustard", in the list "asked", isn't an allergen or a dietary substance`
  expect refusal(`"asked": [`, `"asked": ["egg", `) == `"egg" is listed twice in the list "asked"`
  expect refusal(asked_json, `"asked": [],`) == "accepted"
}

test "a name with two meanings is refused" {
  expect refusal(`"dietary": [`, `"dietary": ["egg", `)
    == `"egg" is listed twice in the allergens and dietary substances`
  expect refusal(`"teriyaki": {`, `"rice": {`)
    == `"rice" is listed twice in the ingredients and recipes`
  expect refusal(`["Kura"]`, `["Golden Wok"]`)
    == `"Golden Wok" is listed twice in the suppliers of "soy sauce"`
  expect refusal(`["beef"]`, `["beef", "beef"]`) == `"beef" is listed twice in the parts of "patty"`
}

test "a supplier that's dropped has to be listed as former, if its declaration is kept" {
  var kitchen = harbor()
  kitchen.ingredients["bun"].supplier = "Crust"
  expect refusal_of(kitchen)
    == `"Millers", in the declarations of "bun", isn't its supplier, an alternate or listed under "former"`

  kitchen.ingredients["bun"].former = ["Millers"]
  expect refusal_of(kitchen) == "accepted"
}

test "a former supplier can't also be the present one or an alternate, or be listed twice" {
  name = each("Crust", "Free Bakery", "Millers")
  var kitchen = harbor()
  kitchen.ingredients["bun"].supplier = "Crust"
  kitchen.ingredients["bun"].former = ["Millers", name]
  expect refusal_of(kitchen) == "\"{name}\" is listed twice in the suppliers of \"bun\""
}

test "a declaration under a name that the ingredient doesn't list is refused" {
  filed = `"Millers": {"contains": ["gluten"]}`
  expect refusal(filed, filed + `, "Miller's": {"contains": ["gluten", "tree nuts"]}`)
    == `"Miller's", in the declarations of "croutons", isn't its supplier, an alternate or listed under "former"`
}

test "a batch that lists a substitute is refused" {
  var kitchen = harbor()
  kitchen.ingredients["walnut oil"] = bought_from("Metro", ["tree nuts"])
  kitchen.recipes["mayonnaise"].substitutes["oil"] = ["walnut oil"]
  expect refusal_of(kitchen)
    == `"mayonnaise" is made in a batch, so it can't have substitutes: `
      + "each version of a batch needs a recipe of its own"
}

test "a batch may have an empty list of substitutes" {
  expect refusal(`["egg", "oil"]`, `["egg", "oil"], "substitutes": {"oil": []}`) == "accepted"
}

test "a recipe or a label that says nothing is refused" {
  expect refusal(`["beef"]`, `[]`) == `nothing is listed in the parts of "patty"`
  expect refusal(`["tree nuts"]`, `[]`) == `nothing is listed in the label "nut-free"`
}

test "a recipe can't contain itself, even as a substitute" {
  expect refusal(`["beef"]`, `["patty"]`) == "a recipe contains itself: patty > patty"
  expect refusal(`["lettuce", "croutons"]`, `["burger", "croutons"]`)
    == "a recipe contains itself: salad > burger > salad"
}

test "JSON that could hide something is refused" {
  (piece, replacement) = each(
    (`"may_contain"`, `"may_contains"`),
    (`{"contains": ["fish"]}`, `{}`),
    (`{"contains": ["fish"]}`, `{"contains": null}`),
    (asked_json, `"asked": null,`),
    (`"made": "in_batch", `, ""),
    (`"teriyaki": {`, `"batter": {`),
  )
  expect parse(harbor_json.replace(piece, replacement)) fails json.Error { .. }
}

// Adds a letter to one name or field. That's accepted for a name that nothing else refers to, such
// as a supplier with no declaration.
test "no misspelling makes a dish look safer" (seed: u64) {
  var rng = random.new(seed)
  meant = Menu(random_kitchen(edit rng))
  pieces = json.encode(meant.kitchen).split('"').map(piece => Text(piece))
  for _ in 0..20 {
    var typed = copy pieces
    typed[1 + 2 * rng.below(pieces.size / 2)] += "x"  // Every second piece was in quotes.
    misspelled = parse(typed.join(`"`)) catch _ { continue }

    for dish in meant.kitchen.dishes {
      before = profile.of(meant, dish)
      after = profile.of(misspelled, dish)
      expect before.allergens.all(
        (name, _) => after.allergens.has(name) or after.allergens.has("{name}x")
      )
      expect before.dietary.all(
        (name, _) => after.dietary.has(name) or after.dietary.has("{name}x")
      )
      expect after.labels.all(label => before.labels.has(label.trim_suffix("x")))
    }
  }
}

// The old declaration is still there, so this mistake would otherwise leave no trace.
test "a new declaration under any supplier's misspelled name is refused" (seed: u64) {
  var rng = random.new(seed)
  meant = random_kitchen(edit rng)
  for name, ingredient in meant.ingredients {
    for supplier in [ingredient.supplier] + ingredient.alternates + ingredient.former {
      for typed in ["{supplier}x", "{supplier} ", supplier.lower_ascii(), ""] {
        var kitchen = copy meant
        kitchen.ingredients[name].declarations[typed] = Declaration { contains: ["egg"] }
        expect Menu.new(kitchen) fails :unknown(_, _, _)
      }
    }
  }
}

// Each row has ways to type one letter. The last two of é have the accent as its own character.
const letters: List<List<Text>> = [
  ["a", "A"],
  ["e", "E"],
  ["é", "É", "e\u{301}", "E\u{301}"],
  ["ñ", "Ñ"],
  ["ß", "SS"],
  ["ж", "Ж"],
  ["σ", "ς", "Σ"],
  ["2"],
]

const margins: List<Text> = ["", "", " ", "  ", "\t", "\u{a0}"]

fn any_of(edit rng: random.Rng, texts: [Text]) -> Text { texts[rng.below(texts.size)] }

// A word is a list of rows in `letters`.
fn random_spelling(edit rng: random.Rng, word: [Int]) -> Text {
  spelled = word.map(row => any_of(edit rng, letters[row])).join("")
  any_of(edit rng, margins) + spelled + any_of(edit rng, margins)
}

type Listing = equipment | allergens | dietary | ingredients

fn add_name(edit rng: random.Rng, edit kitchen: Kitchen, listing: Listing, name: Str) {
  edit names = match listing {
    :equipment => kitchen.equipment
    :allergens => kitchen.allergens
    :dietary => kitchen.dietary
    :ingredients => {
      kitchen.ingredients[name] = Ingredient { supplier: "Metro" }
      return
    }
  }

  names.insert(rng.below(names.size + 1), name)
}

test "two names are refused just if they spell the same equipment or substance" (seed: u64) {
  var rng = random.new(seed)
  word = List.filled_by(1 + rng.below(3), _ => rng.below(letters.size))
  var other = copy word
  if rng.below(2) == 0 { other[rng.below(other.size)] = rng.below(letters.size) }
  first = random_spelling(edit rng, word)
  second = random_spelling(edit rng, other)

  for one in Listing.all {
    for another in Listing.all {
      var kitchen = harbor()
      add_name(edit rng, edit kitchen, one, first)
      add_name(edit rng, edit kitchen, another, second)

      are_alike =
        (one, another) is (:equipment, :equipment) | (:allergens | :dietary, :allergens | :dietary)
      answer = refusal_of(kitchen)
      if are_alike and word == other {
        expect answer.contains("\"{first}\"") and answer.contains("\"{second}\"")
      } else {
        expect answer == "accepted"
      }
    }
  }
}
