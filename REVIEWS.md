# Reviews

## 2027-01-09, of 06ecf10

One bug was found, and it's about speed. No wrong label, warning, verdict or comparison was found.

### What was tried

- 6,000 random kitchens against a model written for this review: labels, risks, verdicts and every
  choice, with and without `--clean`, and `compare`'s lost labels, moved risks and offers. All
  agreed.
- Files with repeated keys, nulls, wrong types, misspelled fields, a BOM, Latin-1 or UTF-16, and
  ones that were empty, cut short, doubled, nested, linked or piped. Each was read rightly or
  refused.
- Names with commas and control characters, an empty menu, odd command lines, and the order of
  errors.
- The gaps that README.md and NOTES.md name, and menus of 200 and 1,000 dishes.

### Bug: `compare` takes 15 seconds on a 200-dish menu, and minutes on a larger one

**Input.** `python3 gen.py 200` with the script below, and then `tmp/main compare old.json
new.json`. The kitchen has 14 allergens, 14 labels and 8 pieces of equipment. Each dish has three
cooked parts and an optional garnish. The only change is that one ingredient has a new supplier, who
hasn't declared anything yet.

```python
import json, random, sys
n, r = int(sys.argv[1]), random.Random(1)
A, E = [f"a{i}" for i in range(14)], [f"e{i}" for i in range(8)]
I = {f"i{i}": {"supplier": "X", "declarations": {"X": {"contains": []}}} for i in range(3 * n)}
L, R = list(I), {}
for i in range(n):
    R[f"s{i}"] = dict(made="in_batch", parts=r.sample(L, 8), equipment=r.sample(E, 1))
for i in range(n):
    parts = r.sample(L, 5) + [f"s{j}" for j in r.sample(range(n), 3)]
    R[f"c{i}"] = dict(made="to_order", parts=parts, equipment=r.sample(E, 2))
for i in range(n):
    parts = [f"c{j}" for j in r.sample(range(n), 3)] + ["garnish"]
    R[f"d{i}"] = dict(made="to_order", parts=parts, optional=["garnish"])
I["garnish"] = {"supplier": "X"}
k = dict(allergens=A, asked=A, labels={f"no {a}": {"free_from": [a]} for a in A}, equipment=E,
         ingredients=I, recipes=R, dishes=[f"d{i}" for i in range(n)])
json.dump(k, open("old.json", "w"))
I[R["s0"]["parts"][0]].update(supplier="New", former=["X"])
json.dump(k, open("new.json", "w"))
```

**Right answer.** The report in under five seconds. The ticket that added `compare` (974d03a) asks
that of "two versions of a 200-dish menu with 14 allergens and 14 labels", and README.md says so
too.

**What it did.** It took 14.3, 15.1 and 14.6 seconds on four idle cores, and 52 on one, as built by
`stet build`. The withdrawn offers in test/large.py take 1 second on the same machine. If the
batches use no equipment, it takes 6 seconds. With `gen.py 1000`, `compare` was stopped after 400
seconds, `advise new.json --avoid a0` took 63, and `labels new.json` took 12.

### For the owner to decide

Each of these looks deliberate, and could hurt a diner or turn one away. All were seen, starting
from examples/harbor.json.

1. **`compare` says nothing when advice that depends on `--clean` stops being safe.** Add a pan, and
   an omelette made to order in it of egg, oil and optional cheddar. `--avoid milk --clean pan` says
   to leave out the cheddar. Now replace the oil with butter, which contains milk. The omelette is
   no longer suitable, but `compare` prints `0 dishes changed`, even with `--avoid milk`. It prints
   the same if the fries' potato becomes a batch that's blanched in the fryer, which ends "suitable
   as served" for `--avoid gluten --clean fryer`. The ticket keeps `--clean` out of `compare`, but
   staff who have learned the old advice get no warning. Should `compare` cover it? Rule 12 in
   NOTES.md holds only of offers made without cleaning.
2. **`advise --clean fryer --json` doesn't say that the fryer has to be cleaned.** The fries are
   just `as_served` without gluten, as the ticket asks. Whoever is handed that answer alone can't
   tell.
3. **Cleaned equipment can still be in the way,** though the ticket says that it isn't "at any
   depth". Those blanched fries are refused by way of `[fryer]`, under `clean first: fryer`. So is a
   grilled patty, if another recipe uses both the grill and the fryer. This errs on the safe side,
   and is the open question in NOTES.md.
4. **A dish can gain a label because a substance is no longer tracked.** Put the patty on the menu,
   and take meat out of the whole file. `compare` prints `gained: vegan` for the beef patty, though
   it does begin with `no longer tracked: meat` and `redefined: vegan`.
5. **Two spellings in `equipment` are two pieces of equipment.** List both "fryer" and "Fryer", and
   give the fries the second. The file is accepted, and the fries are gluten-free. Should names that
   differ only in case be refused?
