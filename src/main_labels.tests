// Tests the `labels` command, through the real main.
import json
import random
import server/scenarios { CommandResult, run_command }
import ./main { answer, refused, with_tool }
import ./menu { Menu }
import ./profile { Profile }
import ./random_kitchens { random_kitchen }
import ./report

test "labels prints the path behind each warning" with scenarios {
  expected = """
    salad
      labels: nut-free, vegan
      contains gluten
        salad > croutons (Millers)

    fries
      labels: nut-free, vegan
      possible contact with gluten
        fries > [fryer] > fried cod > batter > flour (Metro)
      possible contact with egg
        fries > [fryer] > fried cod > batter > egg (Hill Farm)
      possible contact with fish
        fries > [fryer] > fried cod > cod (Quayside)

    """
  with_tool(() => {
    expect run_command("labels harbor.json --dish salad --dish fries")
      == CommandResult { stdout: expected }
    expect run_command("labels harbor.json").stdout.count("labels:") == 5
    expect run_command("labels harbor.json --dish pizza")
      == refused(2, `"pizza" isn't a dish on the menu`)
  })
}

test "labels prints JSON" with scenarios {
  path = `[{"part":{"name":"salad"}},{"part":{"name":"croutons"}}]`
  expected = `[{"dish":"salad","labels":["nut-free","vegan"],"allergens":{"gluten":`
    + `{"risk":"contains","causes":[{"risk":"contains","path":`
    + path
    + `}]}},"dietary":{}}]`
  with_tool(() => {
    expect run_command("labels harbor.json --dish salad --json")
      == CommandResult { stdout: "{expected}\n" }
  })
}

test "labels prints the library's profile of every dish" (seed: u64) with scenarios {
  var rng = random.new(seed)
  kitchen = random_kitchen(edit rng)
  checked = Menu(kitchen)
  profiles = kitchen.dishes.map(dish => profile.of(checked, dish))
  with_tool(() => {
    expect json.decode<List<Profile>>(answer("labels", kitchen, "--json")) == profiles
    expect answer("labels", kitchen)
      == profiles.map(each => report.profile_text(kitchen, each)).join("\n")
  })
}

test "a printed menu can't count on cleaning" with scenarios {
  with_tool(() => {
    result = run_command("labels harbor.json --clean fryer")
    expect result.exit_code == 2 and result.stdout == "" and result.stderr.contains("--clean")
  })
}
