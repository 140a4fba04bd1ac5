// Tests the `advise` command, through the real main.
import json
import random
import server/scenarios { CommandResult, run_command }
import ./advice { Advice, Adviser, Needs }
import ./kitchen { Recipe }
import ./main { advised, refused, with_tool }
import ./menu { Menu }
import ./random_kitchens { random_cleaning, random_kitchen, random_needs }
import ./report
import ./samples { harbor, with_omelette }

test "advise prints each dish's changes, or its obstacles" with scenarios {
  fryer_flour = "fried cod > batter > flour (Metro)"
  gluten_free = """
    burger: suitable with changes
      bun in burger: use bun (Free Bakery), or use lettuce (Greens)
      fries in burger: use salad with its changes, or leave it out
      croutons in salad: leave it out
    fish and chips: not suitable
      batter is already mixed in a batch
        contains gluten: fish and chips > fried cod > batter > flour (Metro)
      the fryer is shared with other orders
        possible contact with gluten: fish and chips > fried cod > [fryer] > {fryer_flour}
    fries: not suitable
      the fryer is shared with other orders
        possible contact with gluten: fries > [fryer] > {fryer_flour}
    salad: suitable with changes
      croutons in salad: leave it out
    tofu bowl: not suitable
      teriyaki is already mixed in a batch
        contains gluten: tofu bowl > teriyaki > soy sauce (Golden Wok)

    """
  with_tool(() => {
    expect run_command("advise harbor.json --label gluten-free")
      == CommandResult { stdout: gluten_free }
    expect run_command("advise harbor.json --avoid meat --dish salad --dish burger").stdout == """
      salad: suitable as served
      burger: not suitable
        beef can't be left out, and nothing suitable can replace it
          contains meat: burger > patty > beef (Hill Farm)
        the grill is shared with other orders
          possible contact with meat: burger > patty > [grill] > patty > beef (Hill Farm)

      """
  })
}

test "advise prints JSON" with scenarios {
  expected = `[{"dish":"salad","verdict":`
    + `{"with_changes":[{"recipe":"salad","part":"croutons","choices":["omit"]}]}}]`
  with_tool(() => {
    expect run_command("advise harbor.json --avoid gluten --dish salad --json")
      == CommandResult { stdout: "{expected}\n" }
  })
}

test "advise refuses needs that are missing or unknown" with scenarios {
  with_tool(() => {
    expect run_command("advise harbor.json")
      == refused(2, "give at least one --avoid or --label (see --help)")
    expect run_command("advise harbor.json --avoid peanut")
      == refused(2, `"peanut" isn't a substance that this kitchen tracks`)
  })
}

test "if nothing would be left, the path may end at what could be left out" with scenarios {
  var kitchen = harbor()
  kitchen.dishes.push("sharing plate")
  kitchen.recipes["loaded fries"] = Recipe {
    made: :to_order,
    parts: ["fries", "croutons"],
    optional: ["croutons"],
  }

  parts: List<Text> = ["loaded fries", "fried cod"]
  kitchen.recipes["sharing plate"] = Recipe { made: :to_order, parts, optional: parts }
  with_tool(() => {
    expect advised(kitchen, "--avoid gluten --dish 'sharing plate'") == """
      sharing plate: not suitable
        nothing would be left of sharing plate
          contains gluten: sharing plate > loaded fries > croutons (Millers)

      """
    expect advised(kitchen, "--avoid gluten --dish 'sharing plate' --clean fryer") == """
      clean first: fryer
      sharing plate: suitable with changes
        loaded fries in sharing plate: use loaded fries with its changes
        fried cod in sharing plate: leave it out
        croutons in loaded fries: leave it out

      """
  })
}

test "advise prints the library's advice, with cleaning or without" (seed: u64) with scenarios {
  var rng = random.new(seed)
  kitchen = random_kitchen(edit rng)
  var needs = random_needs(edit rng, kitchen)
  if needs == Needs {} { needs.avoid = ["egg"] }  // The command asks for at least one.
  clean = if each(false, true) { random_cleaning(edit rng) + ["grill"] } else { [] }
  options = needs.avoid.map(name => "--avoid {name}")
    + needs.labels.map(name => "--label {name}")
    + clean.map(name => "--clean {name}")
  flags = options.join(" ")
  listed = kitchen.equipment.filter(name => clean.has(name)).join(", ")
  heading = if clean.is_empty() { "" } else { "clean first: {listed}\n" }

  checked = Menu(kitchen)
  adviser = Adviser(checked, needs, clean)
  answers = kitchen.dishes.map(dish => adviser.advise(dish))
  with_tool(() => {
    expect json.decode<List<Advice>>(advised(kitchen, "{flags} --json")) == answers
    expect advised(kitchen, flags)
      == heading + answers.map(each => report.advice_text(kitchen, each)).join("")
  })
}

// ---- With --clean ----

test "a clean fryer is out of the way" with scenarios {
  with_tool(() => {
    expect advised(harbor(), "--avoid gluten --clean fryer --dish fries --dish burger") == """
      clean first: fryer
      fries: suitable as served
      burger: suitable with changes
        bun in burger: use bun (Free Bakery), or use lettuce (Greens)

      """
    expect advised(harbor(), "--label gluten-free --clean fryer --dish fries --json")
      == `[{"dish":"fries","verdict":"as_served"}]` + "\n"
  })
}

test "a clean grill lets a substitute be offered, and each name is listed once" with scenarios {
  var kitchen = harbor()
  kitchen.recipes["grilled tofu"] = Recipe {
    made: :to_order,
    parts: ["tofu"],
    equipment: ["grill"],
  }

  kitchen.recipes["burger"].substitutes["patty"] = ["grilled tofu"]
  flags = "--avoid meat --avoid fish --clean grill --clean fryer --clean grill --dish burger"
  with_tool(() => {
    expect advised(kitchen, flags) == """
      clean first: fryer, grill
      burger: suitable with changes
        patty in burger: use grilled tofu

      """
  })
}

test "cleaning leaves the other obstacles" with scenarios {
  with_tool(() => {
    expect advised(harbor(), "--avoid gluten --clean grill --dish fries") == """
      clean first: grill
      fries: not suitable
        the fryer is shared with other orders
          possible contact with gluten: fries > [fryer] > fried cod > batter > flour (Metro)

      """
    expect advised(harbor(), "--avoid fish --clean fryer --dish 'fish and chips'") == """
      clean first: fryer
      fish and chips: not suitable
        cod can't be left out, and nothing suitable can replace it
          contains fish: fish and chips > fried cod > cod (Quayside)

      """
  })
}

test "a fresh pan lets an omelette go without its cheddar" with scenarios {
  kitchen = with_omelette(["egg"])
  with_tool(() => {
    expect advised(kitchen, "--avoid milk --dish omelette") == """
      omelette: not suitable
        the pan is shared with other orders
          possible contact with milk: omelette > [pan] > omelette > cheddar (Hill Farm)

      """
    expect advised(kitchen, "--avoid milk --dish omelette --clean pan") == """
      clean first: pan
      omelette: suitable with changes
        cheddar in omelette: leave it out

      """
  })
}

test "unknown equipment is reported after an unknown need, and before a dish" with scenarios {
  with_tool(() => {
    expect run_command("advise harbor.json --avoid gluten --clean Fryer --dish soup")
      == refused(2, `"Fryer" isn't a piece of this kitchen's equipment`)
    expect run_command("advise harbor.json --clean Fryer --label halal --dish soup")
      == refused(2, `"halal" isn't a defined label`)
    expect run_command("advise harbor.json --avoid gluten --clean fryer --dish soup")
      == refused(2, `"soup" isn't a dish on the menu`)
    expect run_command("advise harbor.json --clean fryer")
      == refused(2, "give at least one --avoid or --label (see --help)")
  })
}
