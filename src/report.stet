// Writes the library's answers for people to read.
import printf
import ./advice { Advice, Change, Obstacle }
import ./comparison { Comparison, Direction, Entry, Move }
import ./kitchen { Food, Kitchen }
import ./offers { ChangedOffer, Need }
import ./profile { Profile, Warning }
import ./risk { Risk }
import ./trail { Step }

pub fn profile_text(kitchen: Kitchen, profile: Profile) -> Text {
  line(0, profile.dish) + labels_and_warnings_text(kitchen, profile)
}

fn labels_and_warnings_text(kitchen: Kitchen, profile: Profile) -> Text {
  labels = if profile.labels.is_empty() { "none" } else { profile.labels.join(", ") }
  line(1, "labels: {labels}")
    + warnings_text(kitchen, profile.allergens)
    + warnings_text(kitchen, profile.dietary)
}

// Substances with the same causes share an entry, or an undeclared ingredient would fill the page.
fn warnings_text(kitchen: Kitchen, warnings: Map<Text, Warning>) -> Text {
  var text = ""
  for warning, entries in warnings.entry_list().group_by(entry => entry.value) {
    text += line(1, "{wording(warning.risk)} {entries.map(entry => entry.key).join(", ")}")
    text += causes_text(kitchen, warning)
  }

  text
}

fn causes_text(kitchen: Kitchen, warning: Warning) -> Text {
  var text = ""
  for cause in warning.causes {
    aside = if cause.risk == warning.risk { "" } else { "also {wording(cause.risk)}: " }
    text += line(2, aside + path_text(kitchen, cause.path))
  }

  text
}

// This goes before advice that depends on the cleaning. It's empty if there's nothing to clean.
pub fn cleaning_text(cleaned: [Text]) -> Text { list_line(0, "clean first", cleaned) }

pub fn advice_text(kitchen: Kitchen, advice: Advice) -> Text {
  match advice.verdict {
    :as_served => line(0, "{advice.dish}: suitable as served")
    :with_changes(changes) => line(0, "{advice.dish}: suitable with changes")
      + changes.map(change => change_text(kitchen, change)).join("")
    :unsuitable(obstacles) => line(0, "{advice.dish}: not suitable")
      + obstacles.map(obstacle => obstacle_text(kitchen, obstacle)).join("")
  }
}

fn change_text(kitchen: Kitchen, change: Change) -> Text {
  choices = change.choices.map(choice => match choice {
    :serve(food) => "use {food_text(kitchen, food)}"
    :alter(recipe) => "use {recipe} with its changes"
    :omit => "leave it out"
  })

  line(1, "{change.part} in {change.recipe}: {choices.join(", or ")}")
}

fn obstacle_text(kitchen: Kitchen, obstacle: Obstacle) -> Text {
  reason = match obstacle.reason {
    :essential(name) => "{name} can't be left out, and nothing suitable can replace it"
    :in_batch(name) => "{name} is already mixed in a batch"
    :shared_equipment(name) => "the {name} is shared with other orders"
    :nothing_left(name) => "nothing would be left of {name}"
  }

  line(1, reason)
    + line(2, "{wording(obstacle.risk)} {obstacle.substance}: {path_text(kitchen, obstacle.path)}")
}

// `kitchen` is the new version, which every path and choice belongs to.
pub fn comparison_text(kitchen: Kitchen, comparison: Comparison) -> Text {
  products = comparison.back_in_use.map(each => "{each.ingredient} ({each.supplier})")
  list_line(0, "now tracked", comparison.now_tracked)
    + list_line(0, "no longer tracked", comparison.no_longer_tracked)
    + list_line(0, "redefined", comparison.redefined)
    + list_line(0, "new but unused", comparison.new_but_unused)
    + list_line(0, "back in use", products)
    + comparison.dishes.map(entry => entry_text(kitchen, entry)).join("")
    + line(0, "{comparison.dishes.size.with_noun("dish", "dishes")} changed")
}

fn entry_text(kitchen: Kitchen, entry: Entry) -> Text {
  match entry.outcome {
    :changed(difference) => line(0, entry.dish)
      + list_line(1, "lost", difference.lost)
      + list_line(1, "gained", difference.gained)
      + moves_text(kitchen, difference.risks)
      + offers_text(kitchen, difference.offers)
    :added(profile) => line(0, "{entry.dish}: added") + labels_and_warnings_text(kitchen, profile)
    :removed => line(0, "{entry.dish}: removed")
  }
}

fn moves_text(kitchen: Kitchen, moves: Map<Text, Move>) -> Text {
  var text = ""
  for move, entries in moves.entry_list().group_by(entry => entry.value) {
    substances = entries.map(entry => entry.key).join(", ")
    risks = "{move.from?.name else "none"} -> {move.to?.risk.name else "none"}"
    text += line(1, "{direction_wording(move.direction)} for {substances}: {risks}")
    if move.to is some(warning) { text += causes_text(kitchen, warning) }
  }

  text
}

table direction_wording(direction: Direction) -> Str {
  :worse    => "worse"
  :better   => "better"
  :in_doubt => "in doubt"
}

fn offers_text(kitchen: Kitchen, offers: [ChangedOffer]) -> Text {
  var text = ""
  for advice, sharing in offers.group_by(offer => offer.advice) {
    text += line(1, "offer changed for {sharing.map(offer => need_text(offer.need)).join(", ")}")
    for each in advice_text(kitchen, advice).lines() { text += line(2, each) }
  }

  text
}

fn need_text(need: Need) -> Text {
  match need {
    :avoid(substance) => substance
    :label(label) => "label {label}"
    :diner(_) => "this diner"
  }
}

// Returns no line if there's nothing to list.
fn list_line(depth: Size, heading: Str, names: [Text]) -> Text {
  if names.is_empty() { "" } else { line(depth, "{heading}: {names.join(", ")}") }
}

table wording(risk: Risk) -> Str {
  :contains           => "contains"
  :undeclared         => "undeclared for"
  :may_contain        => "may contain"
  :contact            => "possible contact with"
  :undeclared_contact => "possible contact with something undeclared for"
}

fn path_text(kitchen: Kitchen, path: [Step]) -> Text {
  names = path.map(step => match step {
    :part(food) | :contact(food) => food_text(kitchen, food)
    :equipment(name) => "[{name}]"
  })

  names.join(" > ")
}

fn food_text(kitchen: Kitchen, food: Food) -> Text {
  supplier = kitchen.supplier_of(food) else return food.name
  "{food.name} ({supplier})"
}

// A name with a line break in it could otherwise pass for a line of labels.
fn line(depth: Size, text: Str) -> Text {
  "{"  ".repeat(depth)}{printf.replace_control_chars(text)}\n"
}
