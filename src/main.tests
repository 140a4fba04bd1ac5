// These tests run the real main on a simulated machine.
import server/scenarios { CommandResult, run_command, write_file }
import ./samples { harbor_json }

fn with_tool(scene: fn()) {
  scenarios.run(main, autostart: false, () => {
    write_file("harbor.json", harbor_json)
    scene()
  })
}

fn refused(exit_code: u8, message: Str) -> CommandResult {
  CommandResult { exit_code, stderr: "allergens: {message}\n" }
}

test "check accepts a kitchen, or says what's wrong with it" with scenarios {
  with_tool(() => {
    expect run_command("check harbor.json") == CommandResult { stdout: "ok: 5 dishes\n" }
    expect run_command("check x") == refused(2, `"x": no such file or folder`)

    write_file("loop.json", harbor_json.replace(`["beef"]`, `["patty"]`))
    expect run_command("check loop.json") == refused(1, "a recipe contains itself: patty > patty")

    write_file("blank.json", "\{}")
    expect run_command("check blank.json") == refused(1, `"allergens": is needed`)
  })
}

test "labels prints the path behind each warning" with scenarios {
  expected = """
    salad
      labels: nut-free, vegan
      contains gluten
        salad > croutons (Millers)

    fries
      labels: nut-free, vegan
      possible contact with gluten
        fries > [fryer] > fried cod > batter > flour (Metro)
      possible contact with egg
        fries > [fryer] > fried cod > batter > egg (Hill Farm)
      possible contact with fish
        fries > [fryer] > fried cod > cod (Quayside)

    """
  with_tool(() => {
    expect run_command("labels harbor.json --dish salad --dish fries")
      == CommandResult { stdout: expected }
    expect run_command("labels harbor.json").stdout.count("labels:") == 5
    expect run_command("labels harbor.json --dish pizza")
      == refused(2, `"pizza" isn't a dish on the menu`)
  })
}

test "labels prints JSON" with scenarios {
  path = `[{"part":{"name":"salad"}},{"part":{"name":"croutons"}}]`
  expected = `[{"dish":"salad","labels":["nut-free","vegan"],"allergens":{"gluten":`
    + `{"risk":"contains","causes":[{"risk":"contains","path":`
    + path
    + `}]}},"dietary":{}}]`
  with_tool(() => {
    expect run_command("labels harbor.json --dish salad --json")
      == CommandResult { stdout: "{expected}\n" }
  })
}
