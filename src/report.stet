// Writes the library's answers for people to read.
import printf
import ./kitchen { Food, Kitchen }
import ./profile { Profile, Warning }
import ./risk { Risk }
import ./trail { Step }

pub fn profile_text(kitchen: Kitchen, profile: Profile) -> Text {
  labels = if profile.labels.is_empty() { "none" } else { profile.labels.join(", ") }
  line(0, profile.dish)
    + line(1, "labels: {labels}")
    + warnings_text(kitchen, profile.allergens)
    + warnings_text(kitchen, profile.dietary)
}

// Substances with the same causes share an entry, or an undeclared ingredient would fill the page.
fn warnings_text(kitchen: Kitchen, warnings: Map<Text, Warning>) -> Text {
  var text = ""
  for warning, entries in warnings.entry_list().group_by(entry => entry.value) {
    text += line(1, "{wording(warning.risk)} {entries.map(entry => entry.key).join(", ")}")
    for cause in warning.causes {
      aside = if cause.risk == warning.risk { "" } else { "also {wording(cause.risk)}: " }
      text += line(2, aside + path_text(kitchen, cause.path))
    }
  }

  text
}

table wording(risk: Risk) -> Str {
  :contains           => "contains"
  :undeclared         => "undeclared for"
  :may_contain        => "may contain"
  :contact            => "possible contact with"
  :undeclared_contact => "possible contact with something undeclared for"
}

fn path_text(kitchen: Kitchen, path: [Step]) -> Text {
  names = path.map(step => match step {
    :part(food) | :contact(food) => food_text(kitchen, food)
    :equipment(name) => "[{name}]"
  })

  names.join(" > ")
}

fn food_text(kitchen: Kitchen, food: Food) -> Text {
  ingredient = kitchen.ingredients.get(food.name) else return food.name
  "{food.name} ({food.alternate else ingredient.supplier})"
}

// A name with a line break in it could otherwise pass for a line of labels.
fn line(depth: Size, text: Str) -> Text {
  "{"  ".repeat(depth)}{printf.replace_control_chars(text)}\n"
}
