// Writes the library's answers for people to read.
import printf
import ./advice { Advice, Change, Obstacle }
import ./kitchen { Food, Kitchen }
import ./profile { Profile, Warning }
import ./risk { Risk }
import ./trail { Step }

pub fn profile_text(kitchen: Kitchen, profile: Profile) -> Text {
  labels = if profile.labels.is_empty() { "none" } else { profile.labels.join(", ") }
  line(0, profile.dish)
    + line(1, "labels: {labels}")
    + warnings_text(kitchen, profile.allergens)
    + warnings_text(kitchen, profile.dietary)
}

// Substances with the same causes share an entry, or an undeclared ingredient would fill the page.
fn warnings_text(kitchen: Kitchen, warnings: Map<Text, Warning>) -> Text {
  var text = ""
  for warning, entries in warnings.entry_list().group_by(entry => entry.value) {
    text += line(1, "{wording(warning.risk)} {entries.map(entry => entry.key).join(", ")}")
    for cause in warning.causes {
      aside = if cause.risk == warning.risk { "" } else { "also {wording(cause.risk)}: " }
      text += line(2, aside + path_text(kitchen, cause.path))
    }
  }

  text
}

pub fn advice_text(kitchen: Kitchen, advice: Advice) -> Text {
  match advice.verdict {
    :as_served => line(0, "{advice.dish}: suitable as served")
    :with_changes(changes) => line(0, "{advice.dish}: suitable with changes")
      + changes.map(change => change_text(kitchen, change)).join("")
    :unsuitable(obstacles) => line(0, "{advice.dish}: not suitable")
      + obstacles.map(obstacle => obstacle_text(kitchen, obstacle)).join("")
  }
}

fn change_text(kitchen: Kitchen, change: Change) -> Text {
  choices = change.choices.map(choice => match choice {
    :serve(food) => "use {food_text(kitchen, food)}"
    :alter(recipe) => "use {recipe} with its changes"
    :omit => "leave it out"
  })

  line(1, "{change.part} in {change.recipe}: {choices.join(", or ")}")
}

fn obstacle_text(kitchen: Kitchen, obstacle: Obstacle) -> Text {
  reason = match obstacle.reason {
    :essential(name) => "{name} can't be left out, and nothing suitable can replace it"
    :in_batch(name) => "{name} is already mixed in a batch"
    :shared_equipment(name) => "the {name} is shared with other orders"
    :nothing_left(name) => "nothing would be left of {name}"
  }

  line(1, reason)
    + line(2, "{wording(obstacle.risk)} {obstacle.substance}: {path_text(kitchen, obstacle.path)}")
}

table wording(risk: Risk) -> Str {
  :contains           => "contains"
  :undeclared         => "undeclared for"
  :may_contain        => "may contain"
  :contact            => "possible contact with"
  :undeclared_contact => "possible contact with something undeclared for"
}

fn path_text(kitchen: Kitchen, path: [Step]) -> Text {
  names = path.map(step => match step {
    :part(food) | :contact(food) => food_text(kitchen, food)
    :equipment(name) => "[{name}]"
  })

  names.join(" > ")
}

fn food_text(kitchen: Kitchen, food: Food) -> Text {
  ingredient = kitchen.ingredients.get(food.name) else return food.name
  "{food.name} ({food.alternate else ingredient.supplier})"
}

// A name with a line break in it could otherwise pass for a line of labels.
fn line(depth: Size, text: Str) -> Text {
  "{"  ".repeat(depth)}{printf.replace_control_chars(text)}\n"
}
