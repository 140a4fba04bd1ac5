// Why a recipe can be judged by its own parts and equipment.
part of advice

proof fn safe_if_next_steps_are(kitchen: Kitchen, diets: [Diet], start: Step) {
  claim if (every diet in diets { not breaks(kitchen, start, diet) }) and every next: Step {
    if leads_to(kitchen, start, next) { is_safe(kitchen, diets, next) }
  } {
    is_safe(kitchen, diets, start)
  }

  prove every end: Step {
    if reaches(kitchen, start, end) and end != start {
      any next: Step {
        leads_to(kitchen, start, next) and reaches(kitchen, next, end)
      }
    }
  } by {
    reaches_through_next(kitchen, start, end)
  }
}

proof fn more_changes_keep(kitchen: Kitchen, diets: [Diet], changes: [Change], more: [Change]) {
  claim every name: Text {
    is_altered(changes + more, name) == (is_altered(changes, name) or is_altered(more, name))
  }

  claim every name: Text {
    if is_dealt_with(kitchen, diets, changes, name) or is_dealt_with(kitchen, diets, more, name) {
      is_dealt_with(kitchen, diets, changes + more, name)
    }
  }
}
