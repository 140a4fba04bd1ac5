#!/usr/bin/env python3
"""Runs the built program, $PROGRAM, on kitchens far wider and deeper than a restaurant's.

Each check makes its own kitchens and files, so it doesn't depend on any other.
"""
import copy
import hashlib
import json
import os
import random
import subprocess
import time

ALLERGENS = [f"a{n}" for n in range(14)]
AVOID = ["--avoid", ALLERGENS[0]]
DEPTH = 10_000

# README.md says that two versions of a 200-dish menu, with 14 allergens and 14 labels, are compared
# in this time. Only the helpers whose names begin with `timed` hold the program to it.
COMPARE_SECONDS = 5


def save(name, kitchen):
    with open(name, "w") as file:
        json.dump({"allergens": ALLERGENS, "asked": ALLERGENS, **kitchen}, file)
    return name


def output_of(*words):
    arguments = [os.environ["PROGRAM"], *words]
    return subprocess.run(arguments, check=True, stdout=subprocess.PIPE).stdout


def untimed_json(command, kitchens, *options):
    """Returns the command's answer about these kitchens, however long it takes."""
    files = [save(f"kitchen {n}.json", kitchen) for n, kitchen in enumerate(kitchens)]
    return json.loads(output_of(command, *files, *options, "--json"))


def timed_comparison(old, new, *options):
    """Returns the bytes that `compare` prints."""
    files = [save("old.json", old), save("new.json", new)]
    start = time.monotonic()
    output = output_of("compare", *files, *options)
    seconds = time.monotonic() - start
    assert seconds < COMPARE_SECONDS, f"compare took {seconds:.1f} seconds"
    return output


def timed_differences(old, new):
    """Returns how each dish changed."""
    dishes = json.loads(timed_comparison(old, new, "--json"))["dishes"]
    return [entry["outcome"]["changed"] for entry in dishes]


def cleaning(equipment):
    return [word for name in equipment for word in ("--clean", name)]


def ingredient(contains):
    return {"supplier": "X", "declarations": {"X": {"contains": contains}}}


def wide_kitchen(dish_count):
    """Shared equipment connects each dish to most of the others."""
    rng = random.Random(1)
    equipment = [f"fryer {n}" for n in range(20)]
    ingredients = {
        f"ingredient {n}": ingredient([name for name in ALLERGENS if rng.random() < 0.02])
        for n in range(3 * dish_count)
    }
    bought, recipes = list(ingredients), {}
    sauces = [f"sauce {n}" for n in range(dish_count)]
    dishes = [f"dish {n}" for n in range(dish_count)]
    for name in sauces:
        recipes[name] = {"made": "in_batch", "parts": rng.sample(bought, 8)}
    for name in dishes:
        parts = rng.sample(bought, 5) + rng.sample(sauces, 3)
        recipes[name] = {
            "made": "to_order",
            "parts": parts,
            "optional": parts[4:],
            "equipment": rng.sample(equipment, rng.randrange(3)),
        }
    labels = {f"no {name}": {"free_from": [name]} for name in ALLERGENS}
    return dict(
        labels=labels, equipment=equipment, ingredients=ingredients, recipes=recipes, dishes=dishes
    )


def garnished_kitchen(dish_count):
    """Only a garnish has any allergens, so each dish has an offer for every need."""
    kitchen = wide_kitchen(dish_count)
    kitchen["ingredients"] = {name: ingredient([]) for name in kitchen["ingredients"]}
    kitchen["ingredients"]["garnish"] = ingredient(ALLERGENS)
    for name in kitchen["dishes"]:
        cooked = kitchen["recipes"][name]
        kitchen["recipes"][f"cooked {name}"] = {**cooked, "equipment": cooked["equipment"][:1]}
        parts = [f"cooked {name}", "garnish"]
        kitchen["recipes"][name] = {"made": "to_order", "parts": parts, "optional": ["garnish"]}
    return kitchen


def busy_kitchen(batch_count=200, equipment_count=8):
    """Even the batches use equipment, so one ingredient can spoil every part of every dish.

    Each of the 200 dishes has three cooked parts and an optional garnish, which is undeclared. So
    each has an offer for every need, and a change to one batch can withdraw them all.
    """
    rng = random.Random(1)
    equipment = [f"e{n}" for n in range(equipment_count)]
    ingredients = {f"i{n}": ingredient([]) for n in range(600)}
    bought, recipes = list(ingredients), {}
    for n in range(batch_count):
        parts = rng.sample(bought, 8)
        recipes[f"s{n}"] = dict(made="in_batch", parts=parts, equipment=rng.sample(equipment, 1))
    for n in range(200):
        parts = rng.sample(bought, 5) + [f"s{each}" for each in rng.sample(range(batch_count), 3)]
        recipes[f"c{n}"] = dict(made="to_order", parts=parts, equipment=rng.sample(equipment, 2))
    for n in range(200):
        parts = [f"c{each}" for each in rng.sample(range(200), 3)] + ["garnish"]
        recipes[f"d{n}"] = dict(made="to_order", parts=parts, optional=["garnish"])
    ingredients["garnish"] = {"supplier": "X"}
    labels = {f"no {name}": {"free_from": [name]} for name in ALLERGENS}
    dishes = [f"d{n}" for n in range(200)]
    return dict(
        labels=labels, equipment=equipment, ingredients=ingredients, recipes=recipes, dishes=dishes
    )


def with_new_supplier(kitchen, declaration=None):
    """One ingredient of the first batch is now undeclared, or has this declaration."""
    changed = copy.deepcopy(kitchen)
    name = changed["recipes"]["s0"]["parts"][0]
    changed["ingredients"][name].update(supplier="New", former=["X"])
    if declaration:
        changed["ingredients"][name]["declarations"]["New"] = declaration
    return changed


def deep_kitchen():
    """Both recipes of each level use both of the level below, so there are 2^DEPTH paths."""
    recipes, below = {}, ["rice", "peanut"]
    for level in range(DEPTH):
        names = [f"left {level}", f"right {level}"]
        for name in names:
            optional = ["peanut"] if level == 0 else []
            recipes[name] = {"made": "to_order", "parts": below, "optional": optional}
        below = names
    ingredients = {"rice": ingredient([]), "peanut": ingredient(ALLERGENS[:1])}
    return dict(ingredients=ingredients, recipes=recipes, dishes=below[:1])


def check_advice_agrees_with_labels_on_a_wide_menu():
    wide = wide_kitchen(1000)
    profiles = untimed_json("labels", [wide])
    usual = untimed_json("advise", [wide], *AVOID)
    cleaned = untimed_json("advise", [wide], *AVOID, *cleaning(wide["equipment"]))
    assert len(profiles) == len(usual) == len(cleaned) == 1000
    for profile, answer, after_cleaning in zip(profiles, usual, cleaned):
        warning = profile["allergens"].get(ALLERGENS[0])
        assert (answer["verdict"] == "as_served") == (warning is None)

        # No batch here uses equipment, so cleaning all of it leaves just what a dish contains.
        is_contained = warning is not None and warning["risk"] == "contains"
        assert (after_cleaning["verdict"] == "as_served") == (not is_contained)


def check_compare_is_quick_whether_no_dish_changes_or_all_do():
    usual = wide_kitchen(200)
    assert timed_differences(usual, usual) == []
    assert len(timed_differences(usual, {**usual, "asked": []})) == 200


def check_compare_is_quick_when_every_offer_is_withdrawn():
    garnished = garnished_kitchen(200)
    withdrawn = timed_differences(garnished, {**garnished, "asked": []})
    assert [len(each["offers"]) for each in withdrawn] == [28] * 200


def check_compare_is_quick_and_steady_on_a_busy_menu():
    """One undeclared ingredient gives this menu many thousands of obstacles, most of them contacts.

    A search of the whole kitchen for each would take well over the time limit. Many of them also
    have several paths that are equally short, and the hash pins down which is shown, along with
    the rest of the report. It's the program's own answer, so replace it only when that's meant to
    change. src/advice.tests checks the same choice of path on small kitchens, where it's easier
    to see what went wrong.
    """
    busy = busy_kitchen()
    text = timed_comparison(busy, with_new_supplier(busy))
    assert text.count(b"\n") == 81_597 and text.endswith(b"\n200 dishes changed\n")
    assert hashlib.sha256(text).hexdigest().startswith("bdd3481a7deb3a30")


def check_compare_is_quick_whatever_the_obstacles_are():
    """That's however few of them the dishes share, and whatever is cleaned."""
    draw = random.Random(1)
    for batch_count, equipment_count in [(20, 30), (200, 2), (600, 8)]:
        for is_optional in [False, True]:
            busy = busy_kitchen(batch_count, equipment_count)
            if is_optional:  # So nothing would be left of a cooked part.
                for n in range(200):
                    cooked = busy["recipes"][f"c{n}"]
                    cooked.update(parts=cooked["parts"][5:], optional=cooked["parts"][5:])
            declaration = draw.choice(
                [None, {"contains": ALLERGENS}, {"contains": [], "may_contain": ALLERGENS}]
            )
            cleaned = draw.sample(busy["equipment"], draw.choice([0, 1, equipment_count]))
            text = timed_comparison(busy, with_new_supplier(busy, declaration), *cleaning(cleaned))
            assert text.count(b": not suitable\n") == 200 * len(ALLERGENS)


def check_a_deep_warning_has_its_whole_path():
    [profile] = untimed_json("labels", [deep_kitchen()])
    [cause] = profile["allergens"][ALLERGENS[0]]["causes"]
    assert len(cause["path"]) == DEPTH + 1


def check_a_deep_offer_changes_each_recipe_once():
    [answer] = untimed_json("advise", [deep_kitchen()], *AVOID)
    assert len(answer["verdict"]["with_changes"]) == 4 * DEPTH - 4


def check_a_deep_kitchen_is_the_same_as_itself():
    deep = deep_kitchen()
    assert untimed_json("compare", [deep, deep])["dishes"] == []


def check_a_batch_at_the_bottom_is_the_one_obstacle():
    deep = deep_kitchen()
    deep["recipes"]["left 0"]["made"] = "in_batch"
    [answer] = untimed_json("advise", [deep], *AVOID)
    [obstacle] = answer["verdict"]["unsuitable"]
    assert obstacle["reason"] == {"in_batch": "left 0"} and len(obstacle["path"]) == DEPTH + 1


def check_cleaning_helps_every_level_but_a_batch_at_the_bottom():
    """The only peanut is in a satay that shares the fryer, and the dish's parts are optional."""
    deep = {**deep_kitchen(), "equipment": ["fryer"]}
    recipes, [dish] = deep["recipes"], deep["dishes"]
    recipes["left 0"] = {"made": "in_batch", "parts": ["rice"]}
    recipes["right 0"] = {"made": "to_order", "parts": ["rice"]}
    recipes["satay"] = {"made": "to_order", "parts": ["peanut"]}
    recipes[dish]["optional"] = recipes[dish]["parts"]
    for recipe in recipes.values():
        recipe["equipment"] = ["fryer"]

    [answer] = untimed_json("advise", [deep], *AVOID, "--clean", "fryer")
    [obstacle] = answer["verdict"]["unsuitable"]
    assert obstacle["reason"] == {"nothing_left": dish}
    assert obstacle["path"].index({"equipment": "fryer"}) == DEPTH


check_advice_agrees_with_labels_on_a_wide_menu()
check_compare_is_quick_whether_no_dish_changes_or_all_do()
check_compare_is_quick_when_every_offer_is_withdrawn()
check_compare_is_quick_and_steady_on_a_busy_menu()
check_compare_is_quick_whatever_the_obstacles_are()
check_a_deep_warning_has_its_whole_path()
check_a_deep_offer_changes_each_recipe_once()
check_a_deep_kitchen_is_the_same_as_itself()
check_a_batch_at_the_bottom_is_the_one_obstacle()
check_cleaning_helps_every_level_but_a_batch_at_the_bottom()
