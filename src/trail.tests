import ./samples { contact, harbor, harbor_with }

fn path(kitchen: Kitchen, dish: Str, goal: Step) -> List<Step>? {
  trail = follow(kitchen, served(dish))
  trail.path_to(try trail.steps.position(goal))
}

test "a dish is followed through its preparations" {
  expect path(harbor(), "tofu bowl", served("soy sauce"))
    == [served("tofu bowl"), served("teriyaki"), served("soy sauce")]
  expect follow(harbor(), served("salad")).steps.keys()
    == [served("salad"), served("lettuce"), served("croutons")]
}

test "a substitute isn't part of the dish as it's usually served" {
  expect path(harbor(), "burger", served("lettuce")) is none
}

test "a fryer carries what's nested in another recipe" {
  expect path(harbor(), "fries", contact("flour")) == [
    served("fries"),
    :equipment("fryer"),
    contact("fried cod"),
    contact("batter"),
    contact("flour"),
  ]
}

test "sharing a plate with the fries doesn't put beef in the fryer" {
  expect path(harbor(), "fries", contact("beef")) is none
}

test "contact passes from one piece of equipment to the next" {
  kitchen = harbor_with(`"oil"], "equipment": ["fryer"]`, `"oil"], "equipment": ["fryer", "grill"]`)
  expect path(kitchen, "patty", contact("cod")) == [
    served("patty"),
    :equipment("grill"),
    contact("fries"),
    :equipment("fryer"),
    contact("fried cod"),
    contact("cod"),
  ]
}

test "what's only used in special orders still gets into the equipment" {
  kitchen = harbor_with(`["cod", "batter"]`, `["cod"], "substitutes": {"cod": ["bun"]}`)
  expect path(kitchen, "fries", contact("bun")) is not none
  expect path(kitchen, "fries", :contact(Food { name: "bun", alternate: "Free Bakery" }))
    is not none
}

test "a batch is only made from its usual suppliers" {
  kitchen = harbor_with(`["flour", "egg"]`, `["soy sauce"]`)
  expect path(kitchen, "fries", contact("soy sauce")) is not none
  expect path(kitchen, "fries", :contact(Food { name: "soy sauce", alternate: "Kura" })) is none
}
