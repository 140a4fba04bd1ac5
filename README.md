# Menu Allergen Labels

This program works out the allergen warnings and dietary labels for a restaurant's dishes. It's for
whoever keeps a menu up to date while its sauces and suppliers change. You describe the kitchen in
one file, and the program follows each ingredient through nested recipes and shared equipment. It
shows the path behind every warning, finds the omissions and substitutions that would meet a diner's
needs, and says what a change to the kitchen did to the menu.

It's a library, with a small command that drives it. Its main promises are [proved](#whats-proved),
and the rest is [tested](#whats-only-tested). Nothing can check that a kitchen's records are true.

## A first kitchen

Run `stet build` in this folder, which writes the command to tmp/main. This small kitchen is in
[examples/cafe.json](examples/cafe.json). Its fries share a fryer with its fried cod.

```json
{
  "allergens": ["gluten", "fish"],
  "asked": ["gluten", "fish"],
  "labels": {"gluten-free": {"free_from": ["gluten"]}},
  "equipment": ["fryer"],
  "ingredients": {
    "cod": {"supplier": "Quayside", "declarations": {"Quayside": {"contains": ["fish"]}}},
    "flour": {"supplier": "Metro", "declarations": {"Metro": {"contains": ["gluten"]}}},
    "potato": {"supplier": "Greens", "declarations": {"Greens": {"contains": []}}},
    "lettuce": {"supplier": "Greens", "declarations": {"Greens": {"contains": []}}}
  },
  "recipes": {
    "fried cod": {"made": "to_order", "parts": ["cod", "flour"], "equipment": ["fryer"]},
    "fries": {"made": "to_order", "parts": ["potato"], "equipment": ["fryer"]},
    "salad": {"made": "to_order", "parts": ["lettuce", "fries"], "optional": ["fries"]}
  },
  "dishes": ["fried cod", "salad"]
}
```

`check` looks for mistakes in the file, and `labels` prints each dish's labels and warnings. The
salad isn't gluten-free, because of the fryer.

    $ tmp/main check examples/cafe.json
    ok: 2 dishes

    $ tmp/main labels examples/cafe.json --dish salad
    salad
      labels: none
      possible contact with gluten
        salad > fries > [fryer] > fried cod > flour (Metro)
      possible contact with fish
        salad > fries > [fryer] > fried cod > cod (Quayside)

`advise` says what the kitchen could offer a diner.

    $ tmp/main advise examples/cafe.json --avoid gluten --dish salad
    salad: suitable with changes
      fries in salad: leave it out

`--dish` can be repeated, and without it a command covers the whole menu. `labels`, `advise` and
`compare` print JSON if you add `--json`.

The exit code is 0 for any answer, 1 for a mistake in the kitchen's file, 2 for a wrong command line
or a file that can't be read, and 3 if output was lost.

## A kitchen's file

[examples/harbor.json](examples/harbor.json) is a larger kitchen, which the examples below use. A
field that's marked `?` can be left out.

| Field | What it holds |
|-|-|
| `allergens`, `dietary`? | These are the substances that the kitchen tracks, such as gluten, or meat. |
| `asked` | These are the substances that every declaration on file answers for. The list may be empty. |
| `labels`? | Each label says what it's `free_from`, and whether it `allows_traces`?. Traces are a supplier's "may contain", and contact through equipment. |
| `equipment`? | These are the names of the shared fryers, grills and so on. |
| `ingredients` | Each has its `supplier`, the `alternates`? that can be used for one order, its `former`? suppliers, and its `declarations`?, each under one of those suppliers' names. |
| a declaration | It says what the product `contains`, what it `may_contain`?, what's `unknown`?, and what it's `free_from`?. Of the rest, it's free from those in `asked`, and undeclared for the others. A product with no declaration is undeclared for everything. |
| `recipes` | Each is `made` `"in_batch"` or `"to_order"`. It lists its `parts`, which are ingredients or recipes, those that are `optional`?, the `substitutes`? for each, and its `equipment`?. |
| `dishes` | These are the recipes that are on the menu. |

### Recipes and equipment

A recipe's equipment touches all of that recipe, so if only the patty is grilled, make the patty a
recipe of its own.

A batch is mixed before anyone orders, so nothing inside it can be changed for a diner. A batch that
lists a substitute is refused, and each version of one needs a recipe of its own. **A substitute
further down in a batch is accepted, but isn't counted as being in that batch.** Say that the
mayonnaise has an oil blend in it, which is made to order and lists walnut oil as a substitute. The
burger stays nut-free, so whoever mixes the batch mustn't use the walnut oil. To err on the safe
side, any equipment that the mayonnaise or the blend goes in is still taken to carry it.

A kitchen is refused if two pieces of equipment, or two substances, have names that differ only in
case or in spaces at either end. **Any other misspelling in these lists can't be caught.** If both
"fryer" and "frier" are listed, they're two fryers, and nothing passes between them.

### Suppliers

When a supplier changes, change `supplier`, and list the old one under `former`, where its
declaration is kept but isn't used. The ingredient is undeclared until the new supplier's
declaration is added.

**If you go back to a former supplier, even as an alternate, confirm its old declaration or delete
it.** The file can't tell how old a declaration is, so it counts in full, for everything in `asked`.
That includes substances that the supplier was never asked about. `compare` lists it under
`back in use:`, as long as the ingredient keeps its name.

An alternate supplier is used only when an order asks for it, so a dish's labels say nothing of that
product. **A kitchen that switches to an alternate, even because stock ran out, has to change
`supplier`.** A name can be only one of the three kinds, so take it out of `alternates` too.

When you add an allergen or a dietary substance, every product is undeclared for it. Put each
supplier's answer in that declaration as it comes, and add the substance to `asked` only once they
have all answered.

## Labels and warnings

`labels` describes a dish as it's usually served, with its optional parts and its usual suppliers.
These are the risks, from the most serious to the least. A warning has the first that applies.

| Risk | What it means |
|-|-|
| `contains` | An ingredient of the dish contains the substance. |
| `undeclared` | An ingredient's supplier hasn't answered for it. |
| `may_contain` | An ingredient's supplier says that it may contain it. |
| `contact` | Shared equipment could bring it, from an ingredient that contains it or may. |
| `undeclared_contact` | Shared equipment could bring an ingredient that's undeclared for it. |

Any of these costs the dish each label that rules the substance out. The last three are traces, so
they don't cost it a label that `allows_traces`.

## Advice for a diner

`advise` takes any number of `--avoid SUBSTANCE` and `--label LABEL`, and needs at least one. What a
diner avoids is always avoided in traces too. A dish is suitable as served, suitable with changes,
or not suitable. Where a change has several choices, any one of them will do.

    $ tmp/main advise examples/harbor.json --avoid gluten --dish burger --dish 'tofu bowl'
    burger: suitable with changes
      bun in burger: use bun (Free Bakery), or use lettuce (Greens)
      fries in burger: use salad with its changes, or leave it out
      croutons in salad: leave it out
    tofu bowl: not suitable
      teriyaki is already mixed in a batch
        contains gluten: tofu bowl > teriyaki > soy sauce (Golden Wok)

### Starting on clean equipment

`--clean EQUIPMENT` says that the cook will clean that equipment, or take a fresh one, when this
order comes in. It can be repeated. The equipment then carries nothing from other orders into a
dish, a part or a substitute that's made to order. `labels` doesn't take the option, since a printed
menu can't count on cleaning.

    $ tmp/main advise examples/harbor.json --avoid gluten --clean fryer --dish fries --dish burger
    clean first: fryer
    fries: suitable as served
    burger: suitable with changes
      bun in burger: use bun (Free Bakery), or use lettuce (Greens)

The first line lists what has to be cleaned, in the order of the file's `equipment`. **The JSON of
`advise` and of `compare` doesn't say what has to be cleaned,** so its reader has to pass that on to
the cook.

**Cleaning doesn't undo what was cooked before the order came in.** A batch that went in the shared
fryer, or has anything in it that did, is still in the way. So is a grill that isn't cleaned, with
whatever it has picked up from the fryer by way of a recipe that uses both. Those are the only two
ways in which an obstacle's path goes through cleaned equipment. A kitchen that would cook a batch
afresh can list a recipe that's made to order as its substitute.

## What a change did

`compare OLD NEW` takes two versions of a kitchen's file. In
[examples/harbor-revised.json](examples/harbor-revised.json), the Free Bakery bun may now contain
gluten, and the flour may contain tree nuts.

    $ tmp/main compare examples/harbor.json examples/harbor-revised.json --dish burger
    burger
      lost: nut-free
      worse for tree nuts: none -> contact
        burger > fries > [fryer] > fried cod > batter > flour (Metro)
      offer changed for gluten, label gluten-free
        burger: suitable with changes
          bun in burger: use lettuce (Greens)
          fries in burger: use salad with its changes, or leave it out
          croutons in salad: leave it out
    1 dish changed

Things are matched by name. Lists follow the new file's order, or the old file's for what's gone,
and a line with nothing to list is left out. The kitchen's own lines come first, and then the
dishes. `--dish` limits the dishes and the count, and takes a dish from either menu. A message about
either file names that file.

| Line | What it says |
|-|-|
| `now tracked:`, `no longer tracked:` | Only one of the files has these substances. |
| `redefined:` | These labels differ in their substances, or in `allows_traces`. |
| `new but unused:` | No recipe has these as a part or a substitute, so check their spelling. They're new ingredients, and then new recipes that aren't on the menu. |
| `back in use:` | Each of these products, such as `lettuce (Greens)`, has a declaration from a supplier that was `former`, and is now the usual one or an alternate. Confirm or delete each. |
| `lost:`, `gained:` | The dish lost or gained these labels. One that's deleted is lost, and one that's new or asks less is gained if the dish earns it. |
| `worse for`, `better for`, `in doubt for` | A substance's risk moved, and the new warning's paths follow. A move to `undeclared` or `undeclared_contact` is always in doubt. A newly tracked substance moves from `none`. A different path alone is no change. |
| `offer changed for` | The dish was "suitable with changes" for this need, or with `--clean` was suitable at all, and here is its new advice. The order of changes and choices doesn't count, but a product's supplier does. |
| `NAME: added`, `NAME: removed` | The dish is new to the menu, and its labels and warnings follow, or else it has left the menu. |

**A dish can gain a label just because a substance is no longer tracked.** If meat is taken out of
the whole file, a beef patty gains `vegan`. The report then begins with `no longer tracked: meat`
and `redefined: vegan`.

Offers are compared for one need at a time: avoiding each substance that both files track, and then
each label that both define. **An offer for several needs is checked only if you name them,** with
`--avoid` and `--label`. If the Free Bakery bun gains soy, `compare` reports nothing, but with
`--avoid gluten --avoid soy` it prints `offer changed for this diner`. That's then the only offer
compared, and both files have to know each name.

**Advice that depends on cleaning is checked only if you name that cleaning,** with `--clean`. It
can be repeated, and given with or without a need. The old and the new advice are then both for that
cleaning, and an old "suitable as served" counts as an offer too. Labels and risks ignore it. The
text begins with `clean first:`, in the new file's order, and both files have to know each name. Run
`compare` once for each cleaning that the staff rely on.

### A comparison as JSON

The JSON is printed on one line, which is wrapped here.

    $ tmp/main compare examples/harbor.json examples/harbor-revised.json --dish fries --json
    {"now_tracked":[],"no_longer_tracked":[],"redefined":[],"new_but_unused":[],"back_in_use":[],
     "dishes":[{"dish":"fries","outcome":{"changed":{
       "lost":["nut-free"],"gained":[],
       "risks":{"tree nuts":{"direction":"worse","to":{"risk":"contact","causes":[
         {"risk":"contact","path":[{"part":{"name":"fries"}},{"equipment":"fryer"},
           {"contact":{"name":"fried cod"}},{"contact":{"name":"batter"}},
           {"contact":{"name":"flour"}}]}]}}},
       "offers":[]}}}]}

- Each substance and each need has its own entry, and the count is the length of `dishes`.
- An entry in `back_in_use` looks like `{"ingredient": "lettuce", "supplier": "Greens"}`.
- A dish that left the menu has the outcome `"removed"`. A new one has `{"added": …}`, with its
  entry from `labels --json`.
- A `direction` is `worse`, `better` or `in_doubt`. `from` is the old risk and `to` is the new
  warning, and either is left out for `none`.
- An entry in `offers` has a `need`, such as `{"avoid": "gluten"}` or `{"label": "gluten-free"}`.
  With `--avoid` or `--label`, it's like `{"diner": {"avoid": ["gluten", "soy"], "labels": []}}`.
- Its `advice` is an entry from `advise --json`. As there, a product with no `alternate` is from its
  usual supplier, which is the new file's.

## The library

The library is the modules in src/, apart from main.stet, and it reads and prints nothing. It isn't
a package, so a caller is saved beside it. Save this as src/example.stet, and run it from this
folder with `stet run src/example.stet`.

```stet
import io
import ./advice { Adviser, Needs }
import ./comparison
import ./menu
import ./profile

fn main() {
  harbor = menu.parse(io.read("examples/harbor.json"))  // Or build a Kitchen, for `Menu.new`.
  Console.print(profile.of(harbor, "salad").labels.join(", "))

  adviser = Adviser.new(harbor, Needs { avoid: ["sesame"], labels: ["vegan"] })
  Console.print("{adviser.advise("tofu bowl").verdict}")

  scrubbed = Adviser.new(harbor, Needs { avoid: ["gluten"] }, clean: ["fryer"])
  Console.print("after cleaning {scrubbed.cleaned}: {scrubbed.advise("fries").verdict}")

  revised = menu.parse(io.read("examples/harbor-revised.json"))
  for entry in comparison.of(harbor, revised).dishes { Console.print(entry.dish) }
}
```

## What's proved

These hold of the library's answers for every kitchen. src/promises.stet states the main ones in
terms of the kitchen's own records, and src/comparison_promises.stet those about a comparison.
src/grades.stet has the one about cleaning more.

**Labels and warnings**

These are about a dish as it's usually served. They don't cover a substitute or an alternate
supplier in the dish itself.

- An allergen in any nested ingredient appears on the dish, listed once.
- An ingredient that's undeclared for a substance costs the dish every label that rules it out, and
  the dish is warned of it. A product is free from a substance only if its declaration says so, or
  the substance is in `asked` and the declaration doesn't mention it.
- If a kitchen starts to track a substance, and changes no ingredient and nothing in `asked`, every
  dish with an ingredient in it is warned of the substance and has no label that rules it out. A
  diner who can't have that substance is offered no ingredient at all.
- Traces are warned of too, and cost the dish the labels that allow none. That covers a
  supplier's "may contain", and whatever may be in anything that shares equipment with the dish. It
  includes other orders' substitutes and alternate suppliers, recipes that are off the menu, and
  contact that passes through several pieces of equipment.
- A dish gets a label exactly when nothing that can reach it breaks that label's definition.
- A warning has the most serious risk that applies. It names every ingredient of the dish that
  contains the substance, or if none does, every one that's in doubt.
- Each of a warning's paths leads from the dish to an ingredient with the risk that's given for it.
  It's a shortest path through the dish's own recipes, or for a contact, through equipment.
- If equipment could bring the substance from an ingredient that isn't in the dish, the warning
  shows such a contact, unless the dish contains the substance anyway. It's the nearest that
  contains the substance, or else the nearest that may, or else the nearest that's undeclared.

**Advice**

- A dish that's called suitable meets the diner's needs, as served or with any of the choices that
  are offered. Nothing on the plate contains, or is undeclared for, a substance that the diner
  avoids or that one of their labels rules out.
- The plate has no traces of that substance either, unless only labels that allow traces rule it
  out. Nothing on it has a supplier's "may contain", and any equipment that it goes in either can't
  carry the substance or is cleaned for the order. Cleaning doesn't count for a batch, or for
  anything inside one.
- Cleaning more never makes a verdict worse. A dish that's suitable as served stays so, and one
  that's suitable with changes stays suitable.
- Every change has a choice, the kitchen allows each choice, and no way of choosing leaves the plate
  empty.
- Only recipes that are made to order are changed, and every batch on an offered plate is suitable
  just as it was mixed. So no omission removes anything from a batch.
- An obstacle names a batch, a piece of equipment, an ingredient or a recipe, and gives the most
  serious risk that it holds for the diner. A contact that's shown is an ingredient that contains
  something they can't have in traces, or else one that may, or else one that's undeclared. That the
  right obstacles are listed, and that equipment which was cleaned isn't one of them, is only
  tested.

**Comparisons**

An offer here is advice that a dish is "suitable with changes", for a dish that's on both menus and
is asked about. It's the advice for just the cleaning that the comparison is given, and if there's
any, "suitable as served" is an offer too.

- Applying a comparison to the old menu's labels and risks gives exactly the new menu's, for each
  dish that's asked about. A kitchen compared with itself has no changes.
- A move to an undeclared risk is always in doubt, and any other is worse or better by seriousness.
  A substance that's no longer tracked has no move, so it's never called better.
- An old offer for a need that's compared is listed exactly when the new advice differs, in its
  verdict, a change, a choice or a product's supplier.
- If that offer isn't listed, it still meets the need in the new kitchen, whichever choices are
  taken, and never leaves the plate empty. That's after the same cleaning, with each product from
  the supplier that the old offer showed, and by the new definition of a label.
- A name is listed as new but unused exactly when it's a new ingredient, or a new recipe that's off
  the menu, and is no recipe's part or substitute.
- A product is listed as back in use exactly when its supplier was a former one for that ingredient,
  and is now the usual one or an alternate, with a declaration.

**Names and records**

- No kitchen is accepted that has an empty recipe, or that refers to a dish, a part, a substitute, a
  substance or a piece of equipment that it lacks.
- No kitchen is accepted in which two pieces of equipment, or two substances, have the same
  `unicode.name_key`. It's only tested that this catches a difference of case or of spaces at either
  end, and that other names are accepted.
- No kitchen is accepted in which a batch has a substitute for one of its parts.
- Every declaration belongs to its ingredient's supplier, an alternate or a former supplier. A
  supplier is never of two of those kinds.
- A question about one kitchen is refused exactly when it names a dish, a label, a substance or a
  piece of equipment that the kitchen lacks. A comparison is refused if it names a dish that neither
  menu has, or a need or a piece of equipment that either kitchen lacks.

The proofs begin at a `Kitchen` value and end at the library's answer, and they're about calls that
return. They'd still hold if every kitchen or comparison were refused, or if a dish that could be
served were called unsuitable. Only the tests rule those out.

## What's only tested

The tests compare the library with a model that cooks every possible order in small random kitchens.
They compare advice and offers both with cleaning and without. These rules rest on that alone.

- A dish is called suitable as served whenever it is, and an offer is found whenever there is one.
  So it's only tested that cleaning gets equipment out of the way.
- An offer changes only the parts that have to change, and lists every choice. The exception is one
  omission, where leaving out every part would empty a recipe (see NOTES.md).
- An unsuitable dish lists exactly the obstacles that are in the way, each by a real path, and can
  be served once they're all dealt with.
- An obstacle's contact is the nearest of its kind. Which of several equally near ones is shown is
  compared with a search of the whole kitchen.
- A warning has no causes but those it should.
- A comparison lists a dish only once.

The rest is tested in other ways.

- The text shows every label, warning, path, choice and obstacle, and all of a comparison. The text
  and the JSON for random kitchens are read back, and compared with the library's answers. Those
  kitchens have plain names, and a name with a comma or a `>` in it can make the text ambiguous.
- `clean first:` lists each name once, in the file's order.
- A question with several unknown names is refused for the right one.
- The right labels are `redefined`, and a comparison's lists are in the right order.
- Two versions of a 200-dish menu, with 14 allergens and 14 labels, are compared in under five
  seconds. The menus in test/large.py take about one second or less, on four cores.
- A correct kitchen's file is read and accepted. Its other mistakes are refused, such as a repeated
  name or a recipe that contains itself.
- A misspelling that's accepted, such as that of a supplier with no declaration, adds no label and
  removes no warning.
- The command gives the right exit codes, including 3 for a full disk or a closed pipe.
- Every call ends without a panic. The tests include a menu of 1,000 dishes, which takes a few
  seconds, and recipes nested 10,000 deep.

## Working on it

A change has to pass `stet prove --thorough`, and then `stet test --thorough --scripts`.
[SPEC.md](SPEC.md) is the owner's brief. [NOTES.md](NOTES.md) has the rules that must always hold,
and the finer rules that this page leaves out.

- kitchen.stet is the file's format, and menu.stet checks it.
- trail.stet and cleaning.stet follow a dish to all that can get into it. risk.stet says what one
  step of that trail means for a diner, and findings.stet gathers and ranks those risks.
- profile.stet makes the labels and warnings, and advice.stet and its parts make the advice.
  comparison.stet and offers.stet compare two kitchens.
- report.stet writes the text, and main.stet is the command.
- The promises, the spec functions and the model in model.tests stay separate from the code that
  they check, even where they look like copies. The lemmas are in src/proofs/.
- The scripts in test/ run the built command, and one of them runs the commands on this page.
