// Tests the `compare` command, through the real main.
import json
import random
import server/scenarios { run_command, write_file }
import ./comparison { Comparison }
import ./kitchen { Declaration, Ingredient, Kitchen, Recipe }
import ./main { refused, with_tool }
import ./menu { Menu }
import ./random_kitchens { random_versions }
import ./report
import ./samples {
  asked_json, bought_from, doubtful_bun, harbor, harbor_json, nutty_flour, with_omelette,
}

// Compares two versions of a kitchen, and expects an answer.
fn compared_with(before: Kitchen, after: Kitchen, flags: Str = "") -> Text {
  write_file("old.json", json.encode(before))
  write_file("new.json", json.encode(after))
  result = run_command("compare old.json new.json {flags}".trim())
  expect result.exit_code == 0 and result.stderr == ""
  result.stdout
}

fn compared(kitchen: Kitchen, flags: Str = "") -> Text { compared_with(harbor(), kitchen, flags) }

test "compare finds no change in a file that's only reordered" with scenarios {
  var kitchen = harbor()
  kitchen.allergens.reverse()
  kitchen.dishes.reverse()
  kitchen.recipes["burger"].parts.reverse()
  kitchen.labels["vegan"].free_from.reverse()
  with_tool(() => { expect compared(kitchen) == "0 dishes changed\n" })
}

test "compare prints JSON" with scenarios {
  var kitchen = harbor()
  kitchen.ingredients["croutons"].declarations["Millers"].contains = ["milk"]
  kitchen.dishes = ["salad"]
  expected = `{"now_tracked":[],"no_longer_tracked":[],"redefined":[],"new_but_unused":[],`
    + `"back_in_use":[],`
    + `"dishes":[{"dish":"salad","outcome":{"changed":{"lost":["vegan"],"gained":["gluten-free"],`
    + `"risks":{"gluten":{"direction":"better","from":"contains"},`
    + `"milk":{"direction":"worse","to":{"risk":"contains","causes":[{"risk":"contains",`
    + `"path":[{"part":{"name":"salad"}},{"part":{"name":"croutons"}}]}]}}},`
    + `"offers":[{"need":{"avoid":"gluten"},"advice":{"dish":"salad","verdict":"as_served"}},`
    + `{"need":{"label":"gluten-free"},"advice":{"dish":"salad","verdict":"as_served"}}]}}},`
    + `{"dish":"fries","outcome":"removed"}]}`
  with_tool(() => {
    expect compared(kitchen, "--json --dish fries --dish salad") == "{expected}\n"
  })
}

test "compare names the file that it refuses" with scenarios {
  files = each("harbor.json new.json", "new.json harbor.json")
  with_tool(() => {
    expect run_command("compare {files}") == refused(2, `"new.json": no such file or folder`)

    write_file("new.json", harbor_json.replace(asked_json, ""))
    expect run_command("compare {files}") == refused(1, `"new.json": "asked": is needed`)
    expect run_command("compare new.json x") == refused(2, `"x": no such file or folder`)

    write_file("new.json", harbor_json.replace(`["beef"]`, `["patty"]`))
    expect run_command("compare {files}")
      == refused(1, `"new.json": a recipe contains itself: patty > patty`)

    write_file("new.json", harbor_json.replace("vegan", "plant-based"))
    expect run_command("compare {files} --label vegan")
      == refused(2, `"new.json": "vegan" isn't a defined label`)
    expect run_command("compare {files} --dish soup")
      == refused(2, `"soup" isn't a dish on either menu`)
  })
}

test "compare prints the library's comparison" (seed: u64) with scenarios {
  var rng = random.new(seed)
  (before, after) = random_versions(edit rng)
  found = comparison.of(Menu(before), Menu(after))
  with_tool(() => {
    write_file("old.json", json.encode(before))
    write_file("new.json", json.encode(after))
    expect json.decode<Comparison>(run_command("compare old.json new.json --json").stdout) == found
    expect run_command("compare old.json new.json").stdout == report.comparison_text(after, found)
  })
}

// ---- Labels and risks ----

test "compare follows a new trace to each dish that it reaches" with scenarios {
  kitchen = nutty_flour()
  with_tool(() => {
    expect compared(kitchen, "--dish salad") == "0 dishes changed\n"
    expect compared(kitchen) == """
      burger
        lost: nut-free
        worse for tree nuts: none -> contact
          burger > fries > [fryer] > fried cod > batter > flour (Metro)
      fish and chips
        lost: nut-free
        worse for tree nuts: none -> may_contain
          fish and chips > fried cod > batter > flour (Metro)
      fries
        lost: nut-free
        worse for tree nuts: none -> contact
          fries > [fryer] > fried cod > batter > flour (Metro)
      3 dishes changed

      """
  })
}

test "compare calls nothing better when a supplier has no declaration" with scenarios {
  var kitchen = harbor()
  kitchen.ingredients["croutons"].supplier = "Crust"
  kitchen.ingredients["croutons"].former = ["Millers"]
  with_tool(() => {
    expect compared(kitchen) == """
      burger
        offer changed for egg
          burger: suitable with changes
            mayonnaise in burger: leave it out
            fries in burger: use salad with its changes, or leave it out
            croutons in salad: leave it out
        offer changed for fish
          burger: suitable with changes
            fries in burger: use salad with its changes, or leave it out
            croutons in salad: leave it out
      salad
        lost: nut-free, vegan
        in doubt for gluten: contains -> undeclared
          salad > croutons (Crust)
        in doubt for milk, egg, soy, sesame, fish, tree nuts, meat: none -> undeclared
          salad > croutons (Crust)
      2 dishes changed

      """
  })
}

test "compare shows what a first declaration settles" with scenarios {
  var kitchen = harbor()
  kitchen.ingredients["chili crisp"].declarations["Night Market"] = Declaration {
    contains: ["sesame"],
  }

  with_tool(() => {
    expect compared(kitchen) == """
      tofu bowl
        gained: nut-free, vegan
        better for milk, egg, fish, tree nuts, meat: undeclared -> none
        worse for sesame: undeclared -> contains
          tofu bowl > chili crisp (Night Market)
        offer changed for milk, egg, fish, tree nuts, meat, label nut-free, label vegan
          tofu bowl: suitable as served
      1 dish changed

      """
  })
}

test "a dish can gain a label because a substance is no longer tracked" with scenarios {
  var before = harbor()
  before.dishes.push("patty")
  var after = copy before
  after.dietary = []
  after.asked.retain(name => name != "meat")
  after.labels["vegan"].free_from.retain(name => name != "meat")
  after.ingredients["beef"].declarations["Hill Farm"].contains = []
  with_tool(() => {
    expect compared_with(before, after, "--dish patty") == """
      no longer tracked: meat
      redefined: vegan
      patty
        gained: vegan
      1 dish changed

      """
  })
}

test "a substitute further down in a batch only counts toward its equipment" with scenarios {
  var kitchen = harbor()
  kitchen.ingredients["walnut oil"] = bought_from("Metro", ["tree nuts"])
  kitchen.recipes["oil blend"] = Recipe { made: :to_order, parts: ["oil"] }
  kitchen.recipes["oil blend"].substitutes["oil"] = ["walnut oil"]
  kitchen.recipes["mayonnaise"].parts = ["egg", "oil blend"]
  var grilled = copy kitchen
  grilled.recipes["mayonnaise"].equipment = ["grill"]
  with_tool(() => {
    expect compared(kitchen) == "0 dishes changed\n"
    expect compared(grilled) == """
      burger
        lost: nut-free
        worse for tree nuts: none -> contact
          burger > patty > [grill] > mayonnaise > oil blend > walnut oil (Metro)
        offer changed for egg
          burger: not suitable
            the grill is shared with other orders
              possible contact with egg: burger > patty > [grill] > mayonnaise > egg (Hill Farm)
      1 dish changed

      """
  })
}

test "lost labels follow the old file's order, and gained ones the new file's" with scenarios {
  var kitchen = harbor()
  kitchen.labels = Map.of_pairs(kitchen.labels.map((name, diet) => (name, diet)).reversed())
  kitchen.ingredients["lettuce"] = bought_from("Greens", ["milk", "tree nuts"])
  with_tool(() => {
    expect compared(kitchen, "--dish salad") == """
      salad
        lost: nut-free, vegan
        worse for milk, tree nuts: none -> contains
          salad > lettuce (Greens)
      1 dish changed

      """
    expect compared_with(kitchen, harbor(), "--dish salad") == """
      salad
        gained: nut-free, vegan
        better for milk, tree nuts: contains -> none
      1 dish changed

      """
  })
}

// ---- Offers ----

fn without_the_other_bun(needs: Str) -> Text {
  """
    burger
      offer changed for {needs}
        burger: suitable with changes
          bun in burger: use lettuce (Greens)
          fries in burger: use salad with its changes, or leave it out
          croutons in salad: leave it out
    1 dish changed

    """
}

test "compare finds an offer that changed, though no label did" with scenarios {
  kitchen = doubtful_bun()
  with_tool(() => {
    expect compared(kitchen) == without_the_other_bun("gluten, label gluten-free")
  })
}

test "compare checks an offer for several needs only if it's asked to" with scenarios {
  var kitchen = harbor()
  kitchen.ingredients["bun"].declarations["Free Bakery"].contains.push("soy")
  with_tool(() => {
    expect compared(kitchen) == "0 dishes changed\n"
    expect compared(kitchen, "--avoid gluten --avoid soy") == without_the_other_bun("this diner")
    expect compared(kitchen, "--label gluten-free --avoid soy")
      == without_the_other_bun("this diner")
  })
}

test "reordering a recipe's parts can change which of them has to stay" with scenarios {
  parts: List<Text> = ["croutons", "fries"]
  var before = harbor()
  before.dishes.push("sides")
  before.recipes["sides"] = Recipe { made: :to_order, parts, optional: parts }
  before.recipes["sides"].substitutes["croutons"] = ["rice"]
  before.recipes["sides"].substitutes["fries"] = ["lettuce"]
  var after = copy before
  after.recipes["sides"].parts.reverse()
  with_tool(() => {
    expect compared_with(before, after) == """
      sides
        offer changed for gluten, label gluten-free
          sides: suitable with changes
            fries in sides: use lettuce (Greens)
            croutons in sides: use rice (Metro), or leave it out
      1 dish changed

      """
  })
}

// ---- The kitchen's own lines ----

test "compare shows changes to the kitchen and its menu" with scenarios {
  var kitchen = harbor()
  kitchen.allergens.retain(name => name != "sesame")
  kitchen.asked.retain(name => name != "sesame")
  kitchen.ingredients["bun"].declarations["Millers"].may_contain = []
  kitchen.labels["vegan"].allows_traces = false
  kitchen.dishes = ["burger", "fish and chips", "fries", "tofu bowl", "fried cod"]
  kitchen.ingredients["Croutons"] = Ingredient { supplier: "Millers" }
  with_tool(() => {
    expect compared(kitchen) == """
      no longer tracked: sesame
      redefined: vegan
      new but unused: Croutons
      fries
        lost: vegan
      fried cod: added
        labels: nut-free
        contains gluten
          fried cod > batter > flour (Metro)
        contains egg
          fried cod > batter > egg (Hill Farm)
        contains fish
          fried cod > cod (Quayside)
      salad: removed
      3 dishes changed

      """

    untracked = refused(2, `"new.json": "sesame" isn't a substance that this kitchen tracks`)
    expect run_command("compare harbor.json new.json --avoid sesame") == untracked
    expect run_command("compare new.json harbor.json --avoid sesame") == untracked
  })
}

test "compare names a new version of a recipe that's filed under the wrong name" with scenarios {
  var kitchen = harbor()
  kitchen.recipes["Mayonnaise"] = Recipe { made: :in_batch, parts: ["egg", "walnut oil"] }
  kitchen.ingredients["walnut oil"] = bought_from("Metro", ["tree nuts"])
  kitchen.ingredients["Croutons"] = Ingredient { supplier: "Millers" }
  var on_the_menu = copy kitchen
  on_the_menu.dishes.push("Mayonnaise")
  with_tool(() => {
    expect compared(kitchen) == "new but unused: Croutons, Mayonnaise\n0 dishes changed\n"
    expect compared(kitchen, "--json").contains(`"new_but_unused":["Croutons","Mayonnaise"]`)
    expect compared(on_the_menu) == """
      new but unused: Croutons
      Mayonnaise: added
        labels: gluten-free
        contains egg
          Mayonnaise > egg (Hill Farm)
        contains tree nuts
          Mayonnaise > walnut oil (Metro)
      1 dish changed

      """
  })
}

// Leaf's lettuce contains mustard, and Greens were never asked about it.
fn with_lettuce_from(supplier: Str, former: List<Text>, alternates: List<Text> = []) -> Kitchen {
  var kitchen = harbor()
  kitchen.allergens.push("mustard")
  kitchen.asked.push("mustard")
  var declarations = copy kitchen.ingredients["lettuce"].declarations
  declarations["Leaf"] = Declaration { contains: ["mustard"] }
  kitchen.ingredients["lettuce"] = Ingredient { supplier, alternates, former, declarations }
  kitchen
}

test "compare says that a former supplier's declaration is back in use" with scenarios {
  before = with_lettuce_from("Leaf", former: ["Greens"])
  after = with_lettuce_from("Greens", former: ["Leaf"])
  with_tool(() => {
    expect compared_with(before, after, "--dish salad") == """
      back in use: lettuce (Greens)
      salad
        better for mustard: contains -> none
      1 dish changed

      """
    expect compared_with(before, after, "--dish fries --json")
      .ends_with(`"back_in_use":[{"ingredient":"lettuce","supplier":"Greens"}],"dishes":[]}` + "\n")
  })
}

test "an alternate is back in use too, but only if it has a declaration" with scenarios {
  before = with_lettuce_from("Leaf", former: ["Greens"])
  with_tool(() => {
    var after = with_lettuce_from("Leaf", former: [], alternates: ["Greens"])
    expect compared_with(before, after, "--dish fries")
      == "back in use: lettuce (Greens)\n0 dishes changed\n"

    _ = after.ingredients["lettuce"].declarations.swap_remove("Greens")
    expect compared_with(before, after, "--dish fries") == "0 dishes changed\n"
  })
}

test "a product is only back in use if its ingredient keeps its name" with scenarios {
  (name, line) =
    each(("kale", "back in use: kale (Greens)"), ("curly kale", "new but unused: curly kale"))
  var before = harbor(), after = harbor()
  before.ingredients["kale"] = Ingredient { supplier: "Leaf", former: ["Greens"] }
  after.ingredients[name] = bought_from("Greens", [])
  with_tool(() => {
    expect compared_with(before, after) == "{line}\n0 dishes changed\n"
  })
}

// ---- With --clean ----

test "compare finds an offer that only a clean pan allowed" with scenarios {
  oiled = with_omelette(["egg", "oil"])
  var buttered = with_omelette(["egg", "butter"])
  buttered.ingredients["butter"] = bought_from("Hill Farm", ["milk"])
  with_tool(() => {
    expect compared_with(oiled, buttered) == "0 dishes changed\n"
    expect compared_with(oiled, buttered, "--clean pan") == """
      clean first: pan
      omelette
        offer changed for milk
          omelette: not suitable
            butter can't be left out, and nothing suitable can replace it
              contains milk: omelette > butter (Hill Farm)
      1 dish changed

      """
  })
}

test "after cleaning, compare counts a dish that was suitable as served" with scenarios {
  var kitchen = harbor()
  kitchen.recipes["fries"].parts = ["blanched potato", "oil"]
  kitchen.recipes["blanched potato"] = Recipe {
    made: :in_batch,
    parts: ["potato"],
    equipment: ["fryer"],
  }

  path = "fries > blanched potato > [fryer] > fried cod > batter > flour (Metro)"
  with_tool(() => {
    expect compared(kitchen, "--avoid gluten --clean fryer") == """
      clean first: fryer
      burger
        offer changed for this diner
          burger: suitable with changes
            bun in burger: use bun (Free Bakery), or use lettuce (Greens)
            fries in burger: use salad with its changes, or leave it out
            croutons in salad: leave it out
      fries
        offer changed for this diner
          fries: not suitable
            blanched potato is already mixed in a batch
              possible contact with gluten: {path}
      2 dishes changed

      """
  })
}

test "the labels and risks that compare shows ignore cleaning" with scenarios {
  kitchen = nutty_flour()
  flags = "--clean grill --clean fryer --dish fries"
  with_tool(() => {
    expect compared(kitchen, flags) == """
      clean first: fryer, grill
      fries
        lost: nut-free
        worse for tree nuts: none -> contact
          fries > [fryer] > fried cod > batter > flour (Metro)
      1 dish changed

      """
    expect compared(kitchen, "{flags} --json") == compared(kitchen, "--dish fries --json")
  })
}

test "compare lists what to clean once, in the new file's order, and first" with scenarios {
  var kitchen = harbor()
  kitchen.equipment.reverse()
  kitchen.labels["vegan"].free_from.push("soy")
  with_tool(() => {
    expect compared(kitchen, "--clean fryer --clean grill --clean fryer --dish salad")
      == "clean first: grill, fryer\nredefined: vegan\n0 dishes changed\n"
  })
}

test "compare reports unknown equipment after an unknown dish or need" with scenarios {
  files = each("harbor.json new.json", "new.json harbor.json")
  with_tool(() => {
    write_file(
      "new.json",
      json.encode(with_omelette(["egg", "oil"])).replace("vegan", "plant-based"),
    )
    expect run_command("compare {files} --clean pan")
      == refused(2, `"harbor.json": "pan" isn't a piece of this kitchen's equipment`)
    expect run_command("compare {files} --clean pan --label vegan")
      == refused(2, `"new.json": "vegan" isn't a defined label`)
    expect run_command("compare {files} --clean pan --label vegan --dish soup")
      == refused(2, `"soup" isn't a dish on either menu`)
  })
}
