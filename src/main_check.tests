// Tests the `check` command, through the real main.
import json
import server/scenarios { CommandResult, run_command, write_file }
import ./main { refused, with_tool }
import ./samples { asked_json, harbor, harbor_json }

test "check accepts a kitchen, or says what's wrong with it" with scenarios {
  with_tool(() => {
    expect run_command("check harbor.json") == CommandResult { stdout: "ok: 5 dishes\n" }
    expect run_command("check x") == refused(2, `"x": no such file or folder`)

    write_file("loop.json", harbor_json.replace(`["beef"]`, `["patty"]`))
    expect run_command("check loop.json") == refused(1, "a recipe contains itself: patty > patty")

    write_file("blank.json", "\{}")
    expect run_command("check blank.json") == refused(1, `"allergens": is needed`)

    write_file("unasked.json", harbor_json.replace(asked_json, ""))
    expect run_command("check unasked.json") == refused(1, `"asked": is needed`)
  })
}

test "check refuses a second spelling of equipment or a substance, and gives both" with scenarios {
  substances = "the allergens and dietary substances"
  (list, added, names, place) = each(
    (`"grill"],`, `"grill", "Fryer"],`, `"fryer" and "Fryer"`, "the equipment"),
    (`"grill"],`, `"grill", "fryer "],`, `"fryer" and "fryer "`, "the equipment"),
    (`"dietary": [`, `"dietary": ["Gluten", `, `"gluten" and "Gluten"`, substances),
    (`"allergens": [`, `"allergens": ["céleri", "CÉLERI", `, `"céleri" and "CÉLERI"`, substances),
  )
  with_tool(() => {
    write_file("kitchen.json", harbor_json.replace(list, added))
    expect run_command("check kitchen.json")
      == refused(1, "{names}, in {place}, differ only in case or in spaces at either end")
  })
}

test "check accepts equipment that's only named like something else" with scenarios {
  var kitchen = harbor()
  kitchen.equipment.push(each("fryer 2", "Fish"))
  with_tool(() => {
    write_file("kitchen.json", json.encode(kitchen))
    expect run_command("check kitchen.json") == CommandResult { stdout: "ok: 5 dishes\n" }
  })
}
