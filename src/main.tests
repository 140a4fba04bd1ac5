// These tests run the real main on a simulated machine.
import random
import server/scenarios { CommandResult, run_command, write_file }
import ./advice { Advice }
import ./profile { Profile }
import ./random_kitchens { random_kitchen, random_needs }
import ./samples { asked_json, harbor_json }

fn with_tool(scene: fn()) {
  scenarios.run(main, autostart: false, () => {
    write_file("harbor.json", harbor_json)
    scene()
  })
}

fn refused(exit_code: u8, message: Str) -> CommandResult {
  CommandResult { exit_code, stderr: "allergens: {message}\n" }
}

test "check accepts a kitchen, or says what's wrong with it" with scenarios {
  with_tool(() => {
    expect run_command("check harbor.json") == CommandResult { stdout: "ok: 5 dishes\n" }
    expect run_command("check x") == refused(2, `"x": no such file or folder`)

    write_file("loop.json", harbor_json.replace(`["beef"]`, `["patty"]`))
    expect run_command("check loop.json") == refused(1, "a recipe contains itself: patty > patty")

    write_file("blank.json", "\{}")
    expect run_command("check blank.json") == refused(1, `"allergens": is needed`)

    write_file("unasked.json", harbor_json.replace(asked_json, ""))
    expect run_command("check unasked.json") == refused(1, `"asked": is needed`)
  })
}

test "help is printed for the command that's asked about" with scenarios {
  expected = """
    usage: allergens labels [options] KITCHEN
    print each dish's labels and warnings
      --dish NAME  only this dish (can be repeated)
      --json       print JSON
      -h, --help

    """
  with_tool(() => {
    expect run_command("labels --help") == CommandResult { stdout: expected }
  })
}

test "labels prints the path behind each warning" with scenarios {
  expected = """
    salad
      labels: nut-free, vegan
      contains gluten
        salad > croutons (Millers)

    fries
      labels: nut-free, vegan
      possible contact with gluten
        fries > [fryer] > fried cod > batter > flour (Metro)
      possible contact with egg
        fries > [fryer] > fried cod > batter > egg (Hill Farm)
      possible contact with fish
        fries > [fryer] > fried cod > cod (Quayside)

    """
  with_tool(() => {
    expect run_command("labels harbor.json --dish salad --dish fries")
      == CommandResult { stdout: expected }
    expect run_command("labels harbor.json").stdout.count("labels:") == 5
    expect run_command("labels harbor.json --dish pizza")
      == refused(2, `"pizza" isn't a dish on the menu`)
  })
}

test "labels prints JSON" with scenarios {
  path = `[{"part":{"name":"salad"}},{"part":{"name":"croutons"}}]`
  expected = `[{"dish":"salad","labels":["nut-free","vegan"],"allergens":{"gluten":`
    + `{"risk":"contains","causes":[{"risk":"contains","path":`
    + path
    + `}]}},"dietary":{}}]`
  with_tool(() => {
    expect run_command("labels harbor.json --dish salad --json")
      == CommandResult { stdout: "{expected}\n" }
  })
}

test "advise prints each dish's changes, or its obstacles" with scenarios {
  fryer_flour = "fried cod > batter > flour (Metro)"
  gluten_free = """
    burger: suitable with changes
      bun in burger: use bun (Free Bakery), or use lettuce (Greens)
      fries in burger: use salad with its changes, or leave it out
      croutons in salad: leave it out
    fish and chips: not suitable
      batter is already mixed in a batch
        contains gluten: fish and chips > fried cod > batter > flour (Metro)
      the fryer is shared with other orders
        possible contact with gluten: fish and chips > fried cod > [fryer] > {fryer_flour}
    fries: not suitable
      the fryer is shared with other orders
        possible contact with gluten: fries > [fryer] > {fryer_flour}
    salad: suitable with changes
      croutons in salad: leave it out
    tofu bowl: not suitable
      teriyaki is already mixed in a batch
        contains gluten: tofu bowl > teriyaki > soy sauce (Golden Wok)

    """
  with_tool(() => {
    expect run_command("advise harbor.json --label gluten-free")
      == CommandResult { stdout: gluten_free }
    expect run_command("advise harbor.json --avoid meat --dish salad --dish burger").stdout == """
      salad: suitable as served
      burger: not suitable
        beef can't be left out, and nothing suitable can replace it
          contains meat: burger > patty > beef (Hill Farm)
        the grill is shared with other orders
          possible contact with meat: burger > patty > [grill] > patty > beef (Hill Farm)

      """
  })
}

test "a contact is the ingredient that contains it, or else one that may" with scenarios {
  flour = `"flour": {"supplier": "Metro", "declarations": {"Metro": {"contains": ["gluten"]}}}`
  (replacement, source) =
    each((flour, "batter > flour (Metro)"), (`"flour": {"supplier": "Metro"}`, "cod (Quayside)"))
  doubtful_cod = harbor_json.replace(`["fish"]`, `["fish"], "may_contain": ["gluten"]`)
  path = "fries > [fryer] > fried cod > {source}"
  with_tool(() => {
    write_file("kitchen.json", doubtful_cod.replace(flour, replacement))
    warnings =
      run_command("labels kitchen.json --dish fries").stdout.lines().map(line => Text(line))
    expect warnings[2].starts_with("  possible contact with gluten")
    expect warnings[3] == "    {path}"
    expect run_command("advise kitchen.json --avoid gluten --dish fries").stdout == """
      fries: not suitable
        the fryer is shared with other orders
          possible contact with gluten: {path}

      """
  })
}

test "advise prints JSON" with scenarios {
  expected = `[{"dish":"salad","verdict":`
    + `{"with_changes":[{"recipe":"salad","part":"croutons","choices":["omit"]}]}}]`
  with_tool(() => {
    expect run_command("advise harbor.json --avoid gluten --dish salad --json")
      == CommandResult { stdout: "{expected}\n" }
  })
}

test "advise refuses needs that are missing or unknown" with scenarios {
  with_tool(() => {
    expect run_command("advise harbor.json")
      == refused(2, "give at least one --avoid or --label (see --help)")
    expect run_command("advise harbor.json --avoid peanut")
      == refused(2, `"peanut" isn't a substance that this kitchen tracks`)
  })
}

test "the command prints the library's answer for every dish" (seed: u64) with scenarios {
  var rng = random.new(seed)
  kitchen = random_kitchen(edit rng)
  needs = random_needs(edit rng, kitchen)
  flags = needs.avoid.map(name => " --avoid {name}") + needs.labels.map(name => " --label {name}")
  advise_line = "advise kitchen.json{flags.join("")}"

  checked = Menu(kitchen)
  adviser = Adviser(checked, needs)
  profiles = kitchen.dishes.map(dish => profile.of(checked, dish))
  answers = kitchen.dishes.map(dish => adviser.advise(dish))
  with_tool(() => {
    write_file("kitchen.json", json.encode(kitchen))
    expect json.decode<List<Profile>>(run_command("labels kitchen.json --json").stdout) == profiles
    expect run_command("labels kitchen.json").stdout
      == profiles.map(each => report.profile_text(kitchen, each)).join("\n")

    if not flags.is_empty() {
      expect json.decode<List<Advice>>(run_command("{advise_line} --json").stdout) == answers
      expect run_command(advise_line).stdout
        == answers.map(each => report.advice_text(kitchen, each)).join("")
    }
  })
}

// Changes one byte of the example kitchen, or cuts it off there.
test "a damaged kitchen is answered or refused, and never panics" (position: u16, new_byte: u8?) {
  var source = copy harbor_json
  index = Int(position) % source.size
  if new_byte is some(byte) { source[index] = byte } else { source.truncate(index) }
  damaged = menu.parse(source) catch _ { return }

  _ = labels(damaged, LabelsOptions { dishes: [], json: false })
  avoid = damaged.kitchen.allergens
  _ = advise(damaged, AdviseOptions { avoid, labels: [], dishes: [], json: false })
}
