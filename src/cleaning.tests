import ./kitchen { Food, Recipe }
import ./samples { contact, harbor }
import ./trail { follow, served }

// Returns the path by which the cod gets into an order of the dish.
fn path_to_cod(kitchen: Kitchen, dish: Str, cleaned: [Text]) -> List<Step>? {
  trail = follow(kitchen, OrderStep { step: served(dish), cleaned })
  position = try trail.steps.keys().find_where(each => each.step == contact("cod"))
  trail.path_to(position).map(each => each.step)
}

fn from_the_fryer() -> List<Step> { [:equipment("fryer"), contact("fried cod"), contact("cod")] }

test "with nothing cleaned, an order has the dish's own trail" {
  kitchen = harbor()
  dish = served(each(kitchen.dishes))
  expect follow(kitchen, OrderStep { step: dish }).steps.map(each => each.step)
    == follow(kitchen, dish).steps.keys()
}

test "cleaned equipment carries nothing, at any depth" {
  expect path_to_cod(harbor(), each("fries", "burger"), ["fryer"]) is none
  expect path_to_cod(harbor(), "fries", ["grill"]) == [served("fries")] + from_the_fryer()
}

test "a batch was cooked before the cleaning, even if the order has the same recipe afresh" {
  var kitchen = harbor()
  kitchen.recipes["hash"] = Recipe { made: :in_batch, parts: ["fries"] }
  kitchen.recipes["burger"].parts.push("hash")
  expect path_to_cod(kitchen, "burger", ["fryer"])
    == [served("burger"), served("hash"), served("fries")] + from_the_fryer()
}

test "other equipment keeps what it picked up before the cleaning" {
  var kitchen = harbor()
  kitchen.recipes["fries"].equipment.push("grill")
  expect path_to_cod(kitchen, "fries", ["fryer"])
    == [served("fries"), :equipment("grill"), contact("fries")] + from_the_fryer()
  expect path_to_cod(kitchen, "fries", ["fryer", "grill"]) is none
}
