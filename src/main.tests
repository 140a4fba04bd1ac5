// These tests run the real main on a simulated machine. This file has their helpers, and the tests
// that span several commands. Each command has a file of its own, such as main_advise.tests.
import server/scenarios { CommandResult, run_command, write_file }
import ./kitchen { Kitchen, Recipe }
import ./samples { harbor, harbor_json }

pub fn with_tool(scene: fn()) {
  scenarios.run(main, autostart: false, () => {
    write_file("harbor.json", harbor_json)
    scene()
  })
}

pub fn refused(exit_code: u8, message: Str) -> CommandResult {
  CommandResult { exit_code, stderr: "allergens: {message}\n" }
}

// Runs a command on this kitchen, and expects an answer.
pub fn answer(command: Str, kitchen: Kitchen, flags: Str = "") -> Text {
  write_file("kitchen.json", json.encode(kitchen))
  result = run_command("{command} kitchen.json {flags}".trim())
  expect result.exit_code == 0 and result.stderr == ""
  result.stdout
}

pub fn advised(kitchen: Kitchen, flags: Str) -> Text { answer("advise", kitchen, flags) }

test "help is printed for the command that's asked about" with scenarios {
  expected = """
    usage: allergens labels [options] KITCHEN
    print each dish's labels and warnings
      --dish NAME  only this dish (can be repeated)
      --json       print JSON
      -h, --help

    """
  with_tool(() => {
    expect run_command("labels --help") == CommandResult { stdout: expected }
  })
}

test "a menu may be empty" with scenarios {
  kitchen = Kitchen { ..harbor(), dishes: [] }
  with_tool(() => {
    expect answer("check", kitchen) == "ok: 0 dishes\n"
    expect answer("labels", kitchen) == ""
    expect answer("labels", kitchen, "--json") == "[]\n"
    expect advised(kitchen, "--avoid gluten --clean fryer") == "clean first: fryer\n"
  })
}

test "a contact is the ingredient that contains it, or else one that may" with scenarios {
  flour = `"flour": {"supplier": "Metro", "declarations": {"Metro": {"contains": ["gluten"]}}}`
  (replacement, source) =
    each((flour, "batter > flour (Metro)"), (`"flour": {"supplier": "Metro"}`, "cod (Quayside)"))
  doubtful_cod = harbor_json.replace(`["fish"]`, `["fish"], "may_contain": ["gluten"]`)
  path = "fries > [fryer] > fried cod > {source}"
  with_tool(() => {
    write_file("kitchen.json", doubtful_cod.replace(flour, replacement))
    warnings =
      run_command("labels kitchen.json --dish fries").stdout.lines().map(line => Text(line))
    expect warnings[2].starts_with("  possible contact with gluten")
    expect warnings[3] == "    {path}"
    expect run_command("advise kitchen.json --avoid gluten --dish fries").stdout == """
      fries: not suitable
        the fryer is shared with other orders
          possible contact with gluten: {path}

      """
  })
}

test "of two contacts that are as near, the recipe's first equipment is shown" with scenarios {
  (equipment, path) = each(
    (["wok", "grill"], "fries > [wok] > toastie > croutons (Millers)"),
    (["grill", "wok"], "fries > [grill] > skewer > flour (Metro)"),
  )
  var kitchen = harbor()
  kitchen.equipment.push("wok")
  kitchen.recipes["skewer"] = Recipe { made: :to_order, parts: ["flour"], equipment: ["grill"] }
  kitchen.recipes["toastie"] = Recipe { made: :to_order, parts: ["croutons"], equipment: ["wok"] }
  kitchen.recipes["fries"].made = :in_batch
  kitchen.recipes["fries"].equipment = equipment.map(name => Text(name))
  with_tool(() => {
    expect advised(kitchen, "--avoid gluten --dish fries") == """
      fries: not suitable
        fries is already mixed in a batch
          possible contact with gluten: {path}

      """
    expect answer("labels", kitchen, "--dish fries")
      .contains("  possible contact with gluten\n    {path}\n")
  })
}

// Changes one byte of the example kitchen, or cuts it off there.
test "a damaged kitchen is answered or refused, and never panics" (position: u16, new_byte: u8?) {
  var source = copy harbor_json
  index = Int(position) % source.size
  if new_byte is some(byte) { source[index] = byte } else { source.truncate(index) }
  damaged = menu.parse(source) catch _ { return }

  _ = labels(damaged, LabelsOptions { dishes: [], json: false })
  avoid = damaged.kitchen.allergens
  _ = advise(damaged, AdviseOptions { avoid, labels: [], clean: [], dishes: [], json: false })
  clean = damaged.kitchen.equipment
  _ = advise(damaged, AdviseOptions { avoid, labels: [], clean, dishes: [], json: false })
  _ = report.comparison_text(damaged.kitchen, comparison.of(Menu(harbor()), damaged))
}
