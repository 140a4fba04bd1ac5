# Menu Allergen Labels

A library that derives allergen and dietary labels for a restaurant's dishes, and a small command
that drives it. It follows ingredients through nested recipes and shared equipment, gives the path
behind every warning, and finds the omissions and substitutions that would meet a diner's needs. It
also says what a change to the kitchen did to the menu.

## The command

Build it with `stet build`, which writes tmp/main.

    $ tmp/main check examples/harbor.json
    ok: 5 dishes

    $ tmp/main labels examples/harbor.json --dish fries
    fries
      labels: nut-free, vegan
      possible contact with gluten
        fries > [fryer] > fried cod > batter > flour (Metro)
      possible contact with egg
        fries > [fryer] > fried cod > batter > egg (Hill Farm)
      possible contact with fish
        fries > [fryer] > fried cod > cod (Quayside)

    $ tmp/main advise examples/harbor.json --avoid gluten --dish burger --dish 'tofu bowl'
    burger: suitable with changes
      bun in burger: use bun (Free Bakery), or use lettuce (Greens)
      fries in burger: use salad with its changes, or leave it out
      croutons in salad: leave it out
    tofu bowl: not suitable
      teriyaki is already mixed in a batch
        contains gluten: tofu bowl > teriyaki > soy sauce (Golden Wok)

`advise` takes any number of `--avoid SUBSTANCE` and `--label LABEL`. Both `labels` and `advise`
cover the whole menu if there's no `--dish`, and take `--json`. The exit code is 0 for any answer,
1 for a mistake in the kitchen's file, 2 for a wrong command line or a file that can't be read, and
3 if output was lost.

## Starting on clean equipment

`advise --clean EQUIPMENT` says that the cook will clean that equipment, or take a fresh one, when
this order comes in. It can be repeated. The equipment then carries nothing from other orders into a
dish, a part or a substitute that's made to order.

    $ tmp/main advise examples/harbor.json --avoid gluten --clean fryer --dish fries --dish burger
    clean first: fryer
    fries: suitable as served
    burger: suitable with changes
      bun in burger: use bun (Free Bakery), or use lettuce (Greens)

The first line lists what has to be cleaned, in the order of the file's `equipment`. `--json` has no
such line, so its reader has to pass that on to the cook. `labels` doesn't take the option, since
a printed menu can't count on cleaning.

**Cleaning doesn't undo what was cooked before the order came in.** A batch that went in the shared
fryer, or has anything in it that did, is still in the way. So is a grill that isn't cleaned, with
whatever it has picked up from the fryer.

## What a change did

`compare OLD NEW` takes two versions of a kitchen's file. Here the Free Bakery bun may now contain
gluten, and the flour may contain tree nuts.

    $ tmp/main compare examples/harbor.json new.json --dish burger
    burger
      lost: nut-free
      worse for tree nuts: none -> contact
        burger > fries > [fryer] > fried cod > batter > flour (Metro)
      offer changed for gluten, label gluten-free
        burger: suitable with changes
          bun in burger: use lettuce (Greens)
          fries in burger: use salad with its changes, or leave it out
          croutons in salad: leave it out
    1 dish changed

Things are matched by name. Lists follow the new file's order, or the old file's for what's gone,
and a line with nothing to list is left out. The kitchen's own lines come first, and then the
dishes.

| Line | What it says |
|-|-|
| `now tracked:`, `no longer tracked:` | The substances that only one file has. |
| `redefined:` | The labels whose substances or `allows_traces` differ. |
| `new but unused:` | New ingredients, and then new recipes that aren't on the menu, that no recipe has as a part or a substitute. Check their spelling. |
| `back in use:` | Products, such as `lettuce (Greens)`, whose supplier was `former` and is now the usual one or an alternate, with a declaration. Confirm or delete each. |
| `lost:`, `gained:` | A dish's labels. One that's deleted is lost. |
| `worse for`, `better for`, `in doubt for` | A substance's old and new risk, and the new warning's paths. A move to `undeclared` or `undeclared_contact` is always in doubt. A newly tracked substance moves from `none`. A different path alone is no change. |
| `offer changed for` | The dish was "suitable with changes" for this need, or with `--clean` was suitable at all, and here is its new advice. The order of changes and choices doesn't count, but a product's supplier does. |
| `NAME: added`, `NAME: removed` | A dish that's new to the menu, with its labels and warnings, or one that left it. |

Offers are compared for one need at a time: avoiding each substance that both files track, and then
each label that both define. **An offer for several needs is checked only if you name them,** with
`--avoid` and `--label`. If the Free Bakery bun gains soy, `compare` reports nothing, but with
`--avoid gluten --avoid soy` it prints `offer changed for this diner`. That's then the only offer
compared, and both files have to know each name.

**Advice that depends on cleaning is checked only if you name that cleaning,** with `--clean`. It
can be repeated, and given with or without a need. The old and the new advice are then both for that
cleaning, and an old "suitable as served" counts as an offer too. Labels and risks ignore it. The
text begins with `clean first:`, in the new file's order, and `--json` has no such line. Both files
have to know each name. Run `compare` once for each cleaning that the staff rely on.

`--dish` limits the dishes and the count, and takes a dish from either menu. The exit codes are as
above, and a message about either file names it. `--json` prints this, on one line:

```json
{"now_tracked": [], "no_longer_tracked": [], "redefined": [], "new_but_unused": [],
 "back_in_use": [{"ingredient": "lettuce", "supplier": "Greens"}],
 "dishes": [
  {"dish": "salad", "outcome": {"changed": {
    "lost": ["vegan"], "gained": ["gluten-free"],
    "risks": {
      "gluten": {"direction": "better", "from": "contains"},
      "milk": {"direction": "worse", "to": {"risk": "contains", "causes": [
        {"risk": "contains",
         "path": [{"part": {"name": "salad"}}, {"part": {"name": "croutons"}}]}]}}},
    "offers": [
      {"need": {"avoid": "gluten"}, "advice": {"dish": "salad", "verdict": "as_served"}},
      {"need": {"label": "gluten-free"}, "advice": {"dish": "salad", "verdict": "as_served"}}]}}},
  {"dish": "fries", "outcome": "removed"}]}
```

- Each substance and each need has its own entry, and the count is the length of `dishes`.
- A `direction` is `worse`, `better` or `in_doubt`. `from` is the old risk and `to` is the new
  warning, and either is left out for `none`.
- A new dish's outcome is `{"added": …}`, with its entry from `labels --json`. An `advice` is an
  entry from `advise --json`. As there, a product with no `alternate` is from its usual supplier,
  which is the new file's.
- With `--avoid` or `--label`, the need is `{"diner": {"avoid": ["gluten", "soy"], "labels": []}}`.

## A kitchen's file

[examples/harbor.json](examples/harbor.json) is a whole one. A field marked `?` can be left out.

| Field | What it holds |
|-|-|
| `allergens`, `dietary`? | The substances that the kitchen tracks, such as gluten, or meat. |
| `asked` | The substances that every declaration on file answers for. It may be empty. |
| `labels`? | For each label, what it's `free_from`, and whether it `allows_traces`?. Traces are a supplier's "may contain", and contact through equipment. |
| `equipment`? | The names of the shared fryers, grills and so on. |
| `ingredients` | For each, its `supplier`, the `alternates`? that can be used for one order, its `former`? suppliers, and the `declarations`? by supplier, each under one of those names. |
| a declaration | What the product `contains`, what it `may_contain`?, what's `unknown`?, and what it's `free_from`?. Of the rest, it's free from those in `asked`, and undeclared for the others. A product with no declaration is undeclared for everything. |
| `recipes` | For each, whether it's `made` `"in_batch"` or `"to_order"`, its `parts` (ingredients or recipes), which of them are `optional`?, the `substitutes`? for each, and its `equipment`?. |
| `dishes` | The recipes that are on the menu. |

When a supplier changes, change `supplier`, and list the old one under `former`, where its
declaration is kept but isn't used. The ingredient is undeclared until the new supplier's
declaration is added.

**If you go back to a former supplier, even as an alternate, confirm its old declaration or delete
it.** The file can't tell how old a declaration is, so it counts in full, for everything in `asked`.
That includes substances that the supplier was never asked about. `compare` lists it under
`back in use:`, as long as the ingredient keeps its name.

An alternate supplier is used only when an order asks for it, so a dish's labels say nothing of that
product. **A kitchen that switches to an alternate, even because stock ran out, has to change
`supplier`.** A name can be only one of the three kinds, so take it out of `alternates` too.

A kitchen is refused if two pieces of equipment, or two substances, have names that differ only in
case or in spaces at either end. **Any other misspelling in these lists can't be caught.** If both
"fryer" and "frier" are listed, they're two fryers, and nothing passes between them.

A recipe's equipment touches all of that recipe, so if only the patty is grilled, make the patty a
recipe of its own. A batch can't have substitutes, so each version of one needs its own recipe too.

When you add an allergen or a dietary substance, every product is undeclared for it. Put each
supplier's answer in that declaration as it comes, and add the substance to `asked` only once they
have all answered.

## The library

It's the modules in src/, apart from main.stet, and it reads and prints nothing. This can be saved
beside them.

```stet
import io
import ./advice { Adviser, Needs }
import ./comparison
import ./menu
import ./profile

fn main() {
  harbor = menu.parse(io.read("examples/harbor.json"))  // Or build a Kitchen, for `Menu.new`.
  Console.print(profile.of(harbor, "salad").labels.join(", "))

  adviser = Adviser.new(harbor, Needs { avoid: ["sesame"], labels: ["vegan"] })
  Console.print("{adviser.advise("tofu bowl").verdict}")

  scrubbed = Adviser.new(harbor, Needs { avoid: ["gluten"] }, clean: ["fryer"])
  Console.print("after cleaning {scrubbed.cleaned}: {scrubbed.advise("fries").verdict}")

  changed = menu.parse(io.read("new.json"))
  for entry in comparison.of(harbor, changed).dishes { Console.print(entry.dish) }
}
```

## What's proved

These hold of the library's answers for every kitchen. src/promises.stet states the main ones in
terms of the kitchen's own records, and src/comparison_promises.stet those about a comparison.
src/grades.stet has the one about cleaning more.

**Labels and warnings**

These describe a dish as it's usually served, with its optional parts and its usual suppliers. They
don't cover a substitute or an alternate supplier in the dish itself.

- An allergen in any nested ingredient appears on the dish, listed once.
- An ingredient that's undeclared for a substance costs the dish every label that rules it out, and
  the dish is warned of it. A product is free from a substance only if its declaration says so, or
  the substance is in `asked` and the declaration doesn't mention it.
- If a kitchen starts to track a substance, and changes no ingredient and nothing in `asked`, every
  dish with an ingredient in it is warned of the substance and has no label that rules it out. A
  diner who can't have that substance is offered no ingredient at all.
- Traces are warned of too, and cost the dish the labels that allow none. That covers a
  supplier's "may contain", and whatever may be in anything that shares equipment with the dish. It
  includes other orders' substitutes and alternate suppliers, recipes that are off the menu, and
  contact that passes through several pieces of equipment.
- A dish gets a label exactly when nothing that can reach it breaks that label's definition.
- A warning has the most serious risk that applies. It names every ingredient of the dish that
  contains the substance, or if none does, every one that's in doubt.
- Each of a warning's paths leads from the dish to an ingredient with the risk that's given for it.
  It's a shortest path through the dish's own recipes, or for a contact, through equipment.
- If equipment could bring the substance from an ingredient that isn't in the dish, the warning
  shows such a contact, unless the dish contains the substance anyway. It's the nearest that
  contains the substance, or else the nearest that may, or else the nearest that's undeclared.

**Advice**

- A dish that's called suitable meets the diner's needs, as served or with any of the choices that
  are offered. Nothing on the plate contains, or is undeclared for, a substance that the diner
  avoids or that one of their labels rules out.
- The plate has no traces of that substance either, unless only labels that allow traces rule it
  out. Nothing on it has a supplier's "may contain", and any equipment that it goes in either can't
  carry the substance or is cleaned for the order. Cleaning doesn't count for a batch, or for
  anything inside one.
- Cleaning more never makes a verdict worse. A dish that's suitable as served stays so, and one
  that's suitable with changes stays suitable.
- Every change has a choice, the kitchen allows each choice, and no way of choosing leaves the plate
  empty.
- Only recipes that are made to order are changed, and every batch on an offered plate is suitable
  just as it was mixed. So no omission removes anything from a batch.
- An obstacle names a batch, a piece of equipment, an ingredient or a recipe, and gives the most
  serious risk that it holds for the diner. A contact that's shown is an ingredient that contains
  something they can't have in traces, or else one that may, or else one that's undeclared. That the
  right obstacles are listed, and that equipment which was cleaned isn't one of them, is only
  tested.

**Comparisons**

An offer here is advice that a dish is "suitable with changes", for a dish that's on both menus and
is asked about. It's the advice for just the cleaning that the comparison is given, and if there's
any, "suitable as served" is an offer too.

- Applying a comparison to the old menu's labels and risks gives exactly the new menu's, for each
  dish that's asked about. A kitchen compared with itself has no changes.
- A move to an undeclared risk is always in doubt, and any other is worse or better by seriousness.
  A substance that's no longer tracked has no move, so it's never called better. A dish can still
  gain a label that used to rule that substance out.
- An old offer for a need that's compared is listed exactly when the new advice differs, in its
  verdict, a change, a choice or a product's supplier.
- If that offer isn't listed, it still meets the need in the new kitchen, whichever choices are
  taken, and never leaves the plate empty. That's after the same cleaning, with each product from
  the supplier that the old offer showed, and by the new definition of a label.
- A name is listed as new but unused exactly when it's a new ingredient, or a new recipe that's off
  the menu, and is no recipe's part or substitute.
- A product is listed as back in use exactly when its supplier was a former one for that ingredient,
  and is now the usual one or an alternate, with a declaration.

**Names and records**

- No kitchen is accepted that has an empty recipe, or that refers to a dish, a part, a substitute, a
  substance or a piece of equipment that it lacks.
- No kitchen is accepted in which two pieces of equipment, or two substances, have the same
  `unicode.name_key`. It's only tested that this catches a difference of case or of spaces at either
  end, and that other names are accepted.
- No kitchen is accepted in which a batch has a substitute for one of its parts.
- Every declaration belongs to its ingredient's supplier, an alternate or a former supplier. A
  supplier is never of two of those kinds.
- A question about one kitchen is refused exactly when it names a dish, a label, a substance or a
  piece of equipment that the kitchen lacks. A comparison is refused if it names a dish that neither
  menu has, or a need or a piece of equipment that either kitchen lacks.

The proofs begin at a `Kitchen` value and end at the library's answer, and they're about calls that
return. They'd still hold if every kitchen or comparison were refused, or if a dish that could be
served were called unsuitable. Only the tests rule those out.

## What's only tested

These are compared with a model that cooks every possible order in small random kitchens. Advice and
offers are compared both with cleaning and without.

- That a dish is called suitable as served whenever it is, and that an offer is found whenever there
  is one. So it's only tested that cleaning gets equipment out of the way.
- That an offer changes only the parts that have to change, and lists every choice. The exception is
  one omission, where leaving out every part would empty a recipe (see NOTES.md).
- That an unsuitable dish lists exactly the obstacles that are in the way, each by a real path, and
  can be served once they're all dealt with.
- That an obstacle's contact is the nearest of its kind. Which of several equally near ones is shown
  is compared with a search of the whole kitchen.
- That a warning has no causes but those it should.
- That a comparison lists a dish only once.

These are tested in other ways:

- That the text shows every label, warning, path, choice and obstacle, and all of a comparison. The
  text and the JSON for random kitchens are read back, and compared with the library's answers.
  Those kitchens have plain names, and a name with a comma or a `>` in it can make the text
  ambiguous.
- That `clean first:` lists each name once, in the file's order, and which unknown name is reported
  first.
- Which labels are `redefined`, and the order of a comparison's lists.
- That two versions of a 200-dish menu, with 14 allergens and 14 labels, are compared in under five
  seconds. The tests' menus, which include the one in REVIEWS.md, take under one on four cores.
- Reading a kitchen's file, accepting a correct one, and refusing its other mistakes, such as a
  repeated name or a recipe that contains itself.
- That a misspelling which is accepted, such as that of a supplier with no declaration, adds no
  label and removes no warning.
- The command's exit codes, including 3 for a full disk or a closed pipe.
- That every call ends without a panic. The tests include a menu of 1,000 dishes, which takes a few
  seconds, and recipes nested 10,000 deep.

Nothing can check that a kitchen's records are true.
