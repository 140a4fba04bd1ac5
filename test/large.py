#!/usr/bin/env python3
"""Runs the built program, $PROGRAM, on kitchens far wider and deeper than a restaurant's."""
import copy
import hashlib
import json
import os
import random
import subprocess
import time

ALLERGENS = [f"a{n}" for n in range(14)]


def ingredient(contains):
    return {"supplier": "X", "declarations": {"X": {"contains": contains}}}


def save(name, kitchen):
    with open(name, "w") as file:
        json.dump({"allergens": ALLERGENS, "asked": ALLERGENS, **kitchen}, file)
    return name


def run(*words):
    arguments = [os.environ["PROGRAM"], *words, "--json"]
    return json.loads(subprocess.run(arguments, check=True, stdout=subprocess.PIPE).stdout)


def ask(kitchen, command, *options):
    return run(command, save("kitchen.json", kitchen), *options)


def report(old, new, *options):
    """Returns what `compare` prints, if that takes under five seconds."""
    arguments = [os.environ["PROGRAM"], "compare", save("old.json", old), save("new.json", new)]
    start = time.monotonic()
    output = subprocess.run([*arguments, *options], check=True, stdout=subprocess.PIPE).stdout
    seconds = time.monotonic() - start
    assert seconds < 5, f"compare took {seconds:.1f} seconds"
    return output


def compare(old, new):
    """Returns how each dish changed."""
    dishes = json.loads(report(old, new, "--json"))["dishes"]
    return [entry["outcome"]["changed"] for entry in dishes]


def wide_kitchen(dish_count):
    """Shared equipment connects each dish to most of the others."""
    rng = random.Random(1)
    equipment = [f"fryer {n}" for n in range(20)]
    ingredients = {
        f"ingredient {n}": ingredient([name for name in ALLERGENS if rng.random() < 0.02])
        for n in range(3 * dish_count)
    }
    bought, recipes = list(ingredients), {}
    sauces = [f"sauce {n}" for n in range(dish_count)]
    dishes = [f"dish {n}" for n in range(dish_count)]
    for name in sauces:
        recipes[name] = {"made": "in_batch", "parts": rng.sample(bought, 8)}
    for name in dishes:
        parts = rng.sample(bought, 5) + rng.sample(sauces, 3)
        recipes[name] = {
            "made": "to_order",
            "parts": parts,
            "optional": parts[4:],
            "equipment": rng.sample(equipment, rng.randrange(3)),
        }
    labels = {f"no {name}": {"free_from": [name]} for name in ALLERGENS}
    return dict(
        labels=labels, equipment=equipment, ingredients=ingredients, recipes=recipes, dishes=dishes
    )


def garnished_kitchen(dish_count):
    """Only a garnish has any allergens, so each dish has an offer for every need."""
    kitchen = wide_kitchen(dish_count)
    kitchen["ingredients"] = {name: ingredient([]) for name in kitchen["ingredients"]}
    kitchen["ingredients"]["garnish"] = ingredient(ALLERGENS)
    for name in kitchen["dishes"]:
        cooked = kitchen["recipes"][name]
        kitchen["recipes"][f"cooked {name}"] = {**cooked, "equipment": cooked["equipment"][:1]}
        parts = [f"cooked {name}", "garnish"]
        kitchen["recipes"][name] = {"made": "to_order", "parts": parts, "optional": ["garnish"]}
    return kitchen


def busy_kitchen(batch_count=200, equipment_count=8):
    """Even the batches use equipment, so one ingredient can spoil every part of every dish."""
    rng = random.Random(1)
    equipment = [f"e{n}" for n in range(equipment_count)]
    ingredients = {f"i{n}": ingredient([]) for n in range(600)}
    bought, recipes = list(ingredients), {}
    for n in range(batch_count):
        parts = rng.sample(bought, 8)
        recipes[f"s{n}"] = dict(made="in_batch", parts=parts, equipment=rng.sample(equipment, 1))
    for n in range(200):
        parts = rng.sample(bought, 5) + [f"s{each}" for each in rng.sample(range(batch_count), 3)]
        recipes[f"c{n}"] = dict(made="to_order", parts=parts, equipment=rng.sample(equipment, 2))
    for n in range(200):
        parts = [f"c{each}" for each in rng.sample(range(200), 3)] + ["garnish"]
        recipes[f"d{n}"] = dict(made="to_order", parts=parts, optional=["garnish"])
    ingredients["garnish"] = {"supplier": "X"}
    labels = {f"no {name}": {"free_from": [name]} for name in ALLERGENS}
    dishes = [f"d{n}" for n in range(200)]
    return dict(
        labels=labels, equipment=equipment, ingredients=ingredients, recipes=recipes, dishes=dishes
    )


def with_new_supplier(kitchen, declaration=None):
    """One ingredient of the first batch is now undeclared, or has this declaration."""
    changed = copy.deepcopy(kitchen)
    name = changed["recipes"]["s0"]["parts"][0]
    changed["ingredients"][name].update(supplier="New", former=["X"])
    if declaration:
        changed["ingredients"][name]["declarations"]["New"] = declaration
    return changed


def deep_kitchen(depth):
    """Both recipes of each level use both of the level below, so there are 2^depth paths."""
    recipes, below = {}, ["rice", "peanut"]
    for level in range(depth):
        names = [f"left {level}", f"right {level}"]
        for name in names:
            optional = ["peanut"] if level == 0 else []
            recipes[name] = {"made": "to_order", "parts": below, "optional": optional}
        below = names
    ingredients = {"rice": ingredient([]), "peanut": ingredient(ALLERGENS[:1])}
    return dict(ingredients=ingredients, recipes=recipes, dishes=below[:1])


wide = wide_kitchen(1000)
profiles = ask(wide, "labels")
answers = ask(wide, "advise", "--avoid", ALLERGENS[0])
assert len(profiles) == len(answers) == 1000
for profile, answer in zip(profiles, answers):
    assert (answer["verdict"] == "as_served") == (ALLERGENS[0] not in profile["allergens"])

# No batch here uses equipment, so cleaning all of it leaves just what a dish contains.
cleaning = [word for name in wide["equipment"] for word in ("--clean", name)]
answers = ask(wide, "advise", "--avoid", ALLERGENS[0], *cleaning)
assert len(answers) == 1000
for profile, answer in zip(profiles, answers):
    risk = profile["allergens"].get(ALLERGENS[0], {}).get("risk")
    assert (answer["verdict"] == "as_served") == (risk != "contains")

usual = wide_kitchen(200)
assert compare(usual, usual) == []
assert len(compare(usual, {**usual, "asked": []})) == 200

garnished = garnished_kitchen(200)
withdrawn = compare(garnished, {**garnished, "asked": []})
assert [len(each["offers"]) for each in withdrawn] == [28] * 200

# This is the menu in REVIEWS.md. The hash is of the report that a search for each obstacle gave.
busy = busy_kitchen()
text = report(busy, with_new_supplier(busy))
assert text.count(b"\n") == 81_597 and text.endswith(b"\n200 dishes changed\n")
assert hashlib.sha256(text).hexdigest().startswith("bdd3481a7deb3a30")

# It's as quick whatever the obstacles are, however few of them the dishes share, and whatever is
# cleaned. Every dish loses its offer for every need, so there are many thousands to explain.
draw = random.Random(1)
for batch_count, equipment_count in [(20, 30), (200, 2), (600, 8)]:
    for is_optional in [False, True]:
        busy = busy_kitchen(batch_count, equipment_count)
        if is_optional:  # So nothing would be left of a cooked part.
            for n in range(200):
                cooked = busy["recipes"][f"c{n}"]
                cooked.update(parts=cooked["parts"][5:], optional=cooked["parts"][5:])
        declaration = draw.choice(
            [None, {"contains": ALLERGENS}, {"contains": [], "may_contain": ALLERGENS}]
        )
        cleaned = draw.sample(busy["equipment"], draw.choice([0, 1, equipment_count]))
        options = [word for name in cleaned for word in ("--clean", name)]
        text = report(busy, with_new_supplier(busy, declaration), *options)
        assert text.count(b": not suitable\n") == 200 * len(ALLERGENS)

depth = 10_000
deep = deep_kitchen(depth)
[profile] = ask(deep, "labels")
[cause] = profile["allergens"][ALLERGENS[0]]["causes"]
assert len(cause["path"]) == depth + 1
[answer] = ask(deep, "advise", "--avoid", ALLERGENS[0])
assert len(answer["verdict"]["with_changes"]) == 4 * depth - 4
assert run("compare", "kitchen.json", "kitchen.json")["dishes"] == []

deep["recipes"]["left 0"]["made"] = "in_batch"
[answer] = ask(deep, "advise", "--avoid", ALLERGENS[0])
[obstacle] = answer["verdict"]["unsuitable"]
assert obstacle["reason"] == {"in_batch": "left 0"} and len(obstacle["path"]) == depth + 1

# The fryer is clean at every level, but not for the batch at the bottom.
deep["equipment"] = ["fryer"]
for recipe in deep["recipes"].values():
    recipe["equipment"] = ["fryer"]
for name in ["left 0", "right 0"]:
    deep["recipes"][name].update(parts=["rice"], optional=[])
deep["recipes"]["satay"] = {"made": "to_order", "parts": ["peanut"], "equipment": ["fryer"]}
top = deep["recipes"][deep["dishes"][0]]
top["optional"] = top["parts"]
[answer] = ask(deep, "advise", "--avoid", ALLERGENS[0], "--clean", "fryer")
[obstacle] = answer["verdict"]["unsuitable"]
assert obstacle["reason"] == {"nothing_left": deep["dishes"][0]}
assert obstacle["path"].index({"equipment": "fryer"}) == depth
