import ./kitchen { Declaration, Food }
import ./menu { UnknownName }
import ./samples { contact, harbor, harbor_with, tracking_mustard }

fn Profile.risks(self) -> List<(Text, Risk)> { @allergens.map((name, each) => (name, each.risk)) }

fn Profile.causes(self, allergen: Str) -> List<(Risk, Step)> {
  warning = @allergens.get(allergen) else return []
  warning.causes.map(cause => (cause.risk, cause.path[cause.path.size - 1]))
}

test "each allergen is listed once, at its most serious" {
  burger = of(Menu(harbor()), "burger")
  expect burger.risks() == [
    ("gluten", :contains),
    ("milk", :contains),
    ("egg", :contains),
    ("sesame", :may_contain),
    ("fish", :contact),
  ]
  expect burger.causes("milk") == [(:contains, served("bun")), (:contains, served("cheddar"))]
  expect burger.dietary.keys() == ["meat"]
  expect burger.labels == ["nut-free"]
}

test "a nested allergen comes with its path" {
  path: List<Step> = [served("tofu bowl"), served("teriyaki"), served("soy sauce")]
  expect of(Menu(harbor()), "tofu bowl").allergens.get("gluten")
    == Warning { risk: :contains, causes: [Cause { risk: :contains, path }] }
}

test "a shared fryer only leaves the labels that allow traces" {
  expect of(Menu(harbor()), "fries").labels == ["nut-free", "vegan"]
}

test "an undeclared ingredient supports no label, even one that allows traces" {
  bowl = of(Menu(harbor()), "tofu bowl")
  expect bowl.labels == []
  expect bowl.allergens.size == 7
  expect bowl.causes("tree nuts") == [(:undeclared, served("chili crisp"))]
}

test "a new supplier doesn't inherit the old one's declaration" {
  kitchen = harbor_with(
    `"lettuce": {"supplier": "Greens"`,
    `"lettuce": {"supplier": "Metro", "former": ["Greens"]`,
  )
  expect of(Menu(harbor()), "salad").labels == ["nut-free", "vegan"]
  expect of(Menu(kitchen), "salad").labels == []
}

test "a gap in a declaration only costs the labels that depend on it" {
  kitchen = harbor_with(`{"contains": ["gluten"]}`, `{"contains": ["gluten"], "unknown": ["meat"]}`)
  expect of(Menu(kitchen), "salad").labels == ["nut-free"]
}

test "a newly tracked allergen is undeclared, and costs no other label" {
  salad = of(Menu(tracking_mustard()), "salad")
  expect salad.causes("mustard")
    == [(:undeclared, served("lettuce")), (:undeclared, served("croutons"))]
  expect salad.labels == ["nut-free", "vegan"]
}

test "what a declaration lists counts, even if it wasn't asked about" {
  var kitchen = tracking_mustard()
  kitchen.ingredients["lettuce"].declarations["Greens"].free_from = ["mustard"]
  (declaration, risk) = each(
    (Declaration { contains: ["gluten", "mustard"] }, Risk.contains),
    (Declaration { contains: ["gluten"], may_contain: ["mustard"] }, Risk.may_contain),
    (Declaration { contains: ["gluten"], unknown: ["mustard"] }, Risk.undeclared),
  )
  kitchen.ingredients["croutons"].declarations["Millers"] = declaration
  expect of(Menu(kitchen), "salad").causes("mustard") == [(risk, served("croutons"))]
}

test "an undeclared ingredient in the fryer costs its neighbors their strict labels" {
  fries = of(Menu(harbor_with(`["flour", "egg"]`, `["chili crisp"]`)), "fries")
  expect fries.labels == ["vegan"]
  expect fries.causes("tree nuts").map(cause => cause.0) == [:undeclared_contact]
}

test "an undeclared ingredient doesn't hide a known contact" {
  kitchen = harbor_with(`["potato", "oil"]`, `["potato", "chili crisp"]`)
  expect of(Menu(kitchen), "fries").causes("gluten").map(cause => cause.0)
    == [:undeclared, :contact]
}

test "a dish's own ingredient doesn't hide what another dish leaves in the fryer" {
  var kitchen = harbor()
  kitchen.ingredients["oil"].declarations["Metro"].may_contain = ["egg"]
  expect of(Menu(kitchen), "fries").causes("egg")
    == [(:may_contain, served("oil")), (:contact, contact("egg"))]
}

test "an ingredient that only comes back to its own dish isn't a contact" {
  kitchen = harbor_with(`["potato", "oil"]`, `["potato", "chili crisp"]`)
  expect of(Menu(kitchen), "fries").causes("sesame") == [(:undeclared, served("chili crisp"))]
}

test "a recipe that's off the menu still gets into the fryer" {
  kitchen = harbor_with(`"fish and chips", "fries"`, `"fries"`)
  expect of(Menu(kitchen), "fries").causes("fish") == [(:contact, contact("cod"))]
}

test "a dish has to be on the menu" {
  expect of(Menu(harbor()), each("pizza", "batter", "")) fails UnknownName { .. }
}
