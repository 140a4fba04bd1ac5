# Reviews

## 2027-01-09, of 06ecf10

One bug was found, and it's about speed. No wrong label, warning, verdict or comparison was found.

### What was tried

- 6,000 random kitchens against a model written for this review: labels, risks, verdicts and every
  choice, with and without `--clean`, and `compare`'s lost labels, moved risks and offers. All
  agreed.
- Files with repeated keys, nulls, wrong types, misspelled fields, a BOM, Latin-1 or UTF-16, and
  ones that were empty, cut short, doubled, nested, linked or piped. Each was read rightly or
  refused.
- Names with commas and control characters, an empty menu, odd command lines, and the order of
  errors.
- The gaps that README.md and NOTES.md name, and menus of 200 and 1,000 dishes.

### Bug: `compare` takes 15 seconds on a 200-dish menu, and minutes on a larger one

**Input.** `python3 gen.py 200` with the script below, and then `tmp/main compare old.json
new.json`. The kitchen has 14 allergens, 14 labels and 8 pieces of equipment. Each dish has three
cooked parts and an optional garnish. The only change is that one ingredient has a new supplier, who
hasn't declared anything yet.

```python
import json, random, sys
n, r = int(sys.argv[1]), random.Random(1)
A, E = [f"a{i}" for i in range(14)], [f"e{i}" for i in range(8)]
I = {f"i{i}": {"supplier": "X", "declarations": {"X": {"contains": []}}} for i in range(3 * n)}
L, R = list(I), {}
for i in range(n):
    R[f"s{i}"] = dict(made="in_batch", parts=r.sample(L, 8), equipment=r.sample(E, 1))
for i in range(n):
    parts = r.sample(L, 5) + [f"s{j}" for j in r.sample(range(n), 3)]
    R[f"c{i}"] = dict(made="to_order", parts=parts, equipment=r.sample(E, 2))
for i in range(n):
    parts = [f"c{j}" for j in r.sample(range(n), 3)] + ["garnish"]
    R[f"d{i}"] = dict(made="to_order", parts=parts, optional=["garnish"])
I["garnish"] = {"supplier": "X"}
k = dict(allergens=A, asked=A, labels={f"no {a}": {"free_from": [a]} for a in A}, equipment=E,
         ingredients=I, recipes=R, dishes=[f"d{i}" for i in range(n)])
json.dump(k, open("old.json", "w"))
I[R["s0"]["parts"][0]].update(supplier="New", former=["X"])
json.dump(k, open("new.json", "w"))
```

**Right answer.** The report in under five seconds. The ticket that added `compare` (974d03a) asks
that of "two versions of a 200-dish menu with 14 allergens and 14 labels", and README.md says so
too.

**What it did.** It took 14.3, 15.1 and 14.6 seconds on four idle cores, and 52 on one, as built by
`stet build`. The withdrawn offers in test/large.py take 1 second on the same machine. If the
batches use no equipment, it takes 6 seconds. With `gen.py 1000`, `compare` was stopped after 400
seconds, `advise new.json --avoid a0` took 63, and `labels new.json` took 12.

### For the owner to decide

Each of these looks deliberate, and could hurt a diner or turn one away. All were seen, starting
from examples/harbor.json.

1. **`compare` says nothing when advice that depends on `--clean` stops being safe.** Add a pan, and
   an omelette made to order in it of egg, oil and optional cheddar. `--avoid milk --clean pan` says
   to leave out the cheddar. Now replace the oil with butter, which contains milk. The omelette is
   no longer suitable, but `compare` prints `0 dishes changed`, even with `--avoid milk`. It prints
   the same if the fries' potato becomes a batch that's blanched in the fryer, which ends "suitable
   as served" for `--avoid gluten --clean fryer`. The ticket keeps `--clean` out of `compare`, but
   staff who have learned the old advice get no warning. Should `compare` cover it? Rule 12 in
   NOTES.md holds only of offers made without cleaning.
2. **`advise --clean fryer --json` doesn't say that the fryer has to be cleaned.** The fries are
   just `as_served` without gluten, as the ticket asks. Whoever is handed that answer alone can't
   tell.
3. **Cleaned equipment can still be in the way,** though the ticket says that it isn't "at any
   depth". Those blanched fries are refused by way of `[fryer]`, under `clean first: fryer`. So is a
   grilled patty, if another recipe uses both the grill and the fryer. This errs on the safe side,
   and is the open question in NOTES.md.
4. **A dish can gain a label because a substance is no longer tracked.** Put the patty on the menu,
   and take meat out of the whole file. `compare` prints `gained: vegan` for the beef patty, though
   it does begin with `no longer tracked: meat` and `redefined: vegan`.
5. **Two spellings in `equipment` are two pieces of equipment.** List both "fryer" and "Fryer", and
   give the fries the second. The file is accepted, and the fries are gluten-free. Should names that
   differ only in case be refused?

## 2027-01-09, a second review, of 1ae3489

No new bug was found. The bug above is still there, and a release doesn't help: `gen.py 200` took
18.6 seconds as built by `stet build`, and 20.0 as built by `stet release`.

### What was tried

This review looked at what the first one left out.

- 5,000 random kitchens and revisions against a new model, half of them on a release. It checked
  each warning's causes and shortest paths, the obstacles with and without `--clean`, and every line
  of the text of `advise` and `compare`. Names were awkward ones, such as "", "none" and "omit", and
  were shared between substances, labels, equipment, suppliers and foods. All agreed.
- The same kitchens with every list and object shuffled. No label or risk changed. For offers, see
  item 10.
- A file that was rewritten or replaced during 2,000 runs. Each run answered for one whole version,
  or refused an empty file. Also a pipe named twice, the program piped into itself, and closed
  standard streams.
- Keys repeated by way of escapes, half a surrogate pair, lists nested 200,000 deep, a cycle through
  a substitute, names that begin with a dash, and a file name that isn't UTF-8. Each was read
  rightly or refused. A direction mark in a Hebrew name is printed as U+FFFD, and kept in `--json`.
- The library's example in README.md, which compiles and gives the right answers.
- 200-dish menus with alternates, substitutes, scattered allergens and 6 to 150 pieces of equipment.
  No command took over 1.5 seconds or 25 MB.

### For the owner to decide

These follow the first review's five, which are still open. Each keeps to the rules as they're
written, and was seen starting from examples/harbor.json.

6. **Going back to a former supplier revives its old declaration, even for an allergen that it was
   never asked about.** The lettuce moves from Greens to Leaf. Mustard is then tracked, Leaf's
   lettuce contains it, and mustard goes into `asked`. Now make Greens the `supplier` again.
   `compare` prints `better for mustard: contains -> none` for the salad, and `--avoid mustard`
   calls it suitable as served. Strictly, `asked` speaks for former suppliers too. But README.md
   says that their declarations are "never used", so nobody would think to ask them. Should a former
   declaration have to be confirmed before it counts again?
7. **A new version of a recipe, filed under a misspelled name, goes unreported.** Add walnut oil,
   which contains tree nuts, and a recipe "Mayonnaise" of egg and walnut oil. `compare` prints just
   `0 dishes changed`, and the burger stays nut-free. `new but unused:` covers only ingredients, and
   the stray recipe makes the walnut oil count as used. Should it list new recipes that nothing uses
   and that aren't on the menu?
8. **A substitute one level down in a batch is accepted and ignored.** A mayonnaise that lists
   walnut oil as a substitute is refused. But make it of egg and "oil blend", a recipe made to order
   of oil with walnut oil as its substitute, and the file is accepted. The burger stays nut-free,
   and `compare` prints `0 dishes changed`. NOTES.md says that such a recipe can't be changed inside
   a batch, but whoever mixes the batch may not know that. Should it be refused too?
9. **"Nothing would be left" can blame the wrong thing.** Add "loaded fries", of fries and optional
   croutons, and a dish "sharing plate", of optional loaded fries and optional fried cod. Both are
   made to order. `--avoid gluten` turns the plate down with only `contains gluten: sharing plate >
   loaded fries > croutons (Millers)`. The croutons can be left out. What's in the way is the fryer,
   which isn't mentioned, and with `--clean fryer` the plate is suitable with changes. That's the
   recipe's "most serious risk", as NOTES.md asks, but it also says "What a change would deal with
   isn't listed". Should the path lead to what no change gets rid of?
10. **Reordering a recipe's `parts` can change an offer.** Add a dish "sides", made to order of
    croutons and fries, both optional, with rice and lettuce as their substitutes. Reverse its
    parts, and `compare` prints `offer changed for gluten, label gluten-free`, since the other part
    is now the one that stays. Both offers are safe. No other reordering changed anything, in 2,000
    kitchens.
