// Why comparing the picks of two offers compares their choices.
part of offers

proof fn picks_are_choices(ours: Kitchen, changes: [Change], theirs: Kitchen, others: [Change]) {
  claim is_within(ours, changes, theirs, others) == every pick: Pick {
    if has_pick(ours, changes, pick) { has_pick(theirs, others, pick) }
  }

  // Two choices are the same just if they're equal once their suppliers are named.
  prove every a: Choice {
    every b: Choice {
      is_same_choice(ours, a, theirs, b) == (portion(ours, a) == portion(theirs, b))
    }
  }

  prove every change in changes {
    every choice in change.choices {
      has_pick(ours, changes, Pick {
        recipe: change.recipe,
        part: change.part,
        portion: portion(ours, choice),
      })
    }
  }
}
