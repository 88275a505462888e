#!/usr/bin/env python3
# Plans a year for a large platform with the built program, $PROGRAM, and then follows the orders
# day by day in Python's own fractions. Then it marks half of them as sent, and plans again, with and
# without late boats. It runs in an empty folder.
import csv
import os
import random
import shutil
import subprocess
import time
from collections import Counter
from datetime import date, timedelta
from fractions import Fraction
from functools import cache
from pathlib import Path

FOODS, RECIPES, BASICS, DAYS = 600, 2000, 200, 365
GRAMS = {"g": Fraction(1), "oz": Fraction("28.349523125"), "lb": Fraction("453.59237")}
MILLILITRES = {"ml": Fraction(1), "c": Fraction("236.5882365"), "ts": Fraction("4.92892159375")}
rng = random.Random(1)
days = [date(2027, 1, 1) + timedelta(n) for n in range(DAYS)]
boats = [days[0] + timedelta(n) for n in range(-1, DAYS, 4)]
crew = {day: rng.randint(120, 240) for day in days}
menu = [(day, meal, rng.randrange(BASICS, RECIPES))
        for day in days for meal in ["Breakfast", "Lunch", "Dinner", "Night"] for _ in range(6)]
case_kg = [rng.choice([1, 5, 12, 25]) for _ in range(FOODS)]
keeps = [rng.choice([4, 7, 21, 180]) for _ in range(FOODS)]
grams_per_litre = [rng.randint(400, 1400) for _ in range(FOODS)]
stores = [(rng.randint(1, 40), rng.choice(days)) for _ in range(FOODS)]

# The first recipes are basics, which make litres. Any recipe may use the basics before it.
yields = [rng.randint(2, 13) for _ in range(RECIPES)]
foods = [[(rng.choice(["1/3", "1/2", "2", "3/4", "5"]), rng.choice([*GRAMS, *MILLILITRES]),
           rng.randrange(FOODS)) for _ in range(10)] for _ in range(RECIPES)]
basics = [[rng.randrange(min(n, BASICS)) for _ in range(min(n, 1 + n % 2))] for n in range(RECIPES)]


def write_table(name, header, rows):
    with open(f"in/{name}.csv", "w", newline="") as file:
        csv.writer(file).writerows([header.split(), *rows])


def write_catalog(shelf_lives):
    write_table("catalog", "ingredient case keeps density",
                [(f"Food {n}", f"{case_kg[n]} kg", shelf_lives[n], f"{grams_per_litre[n]} g/l")
                 for n in range(FOODS)])


os.makedirs("in/recipes")
with open("in/recipes/all.mmf", "w") as file:
    for n in range(RECIPES):
        unit = "l" if n < BASICS else "servings"
        file.write(f"MMMMM----- Meal-Master\nTitle: Recipe {n}\nYield: {yields[n]} {unit}\n\n")
        file.writelines(f"{q:>7} {u:2} Food\n{'':11}-{food}\n" for q, u, food in foods[n])
        file.writelines(f"{1:7} c  Recipe {basic}\n" for basic in basics[n])
        file.write("\n  Cook it.\nMMMMM\n")
write_catalog(keeps)
write_table("menu", "date meal recipe per_head",
            [(day, meal, f"Recipe {n}", "1/3") for day, meal, n in menu])
write_table("crew", "date heads", crew.items())
write_table("boats", "date boat", [(day, "Skua") for day in boats])
write_table("stores", "ingredient amount use_by",
            [(f"Food {n}", f"{kg} kg", last) for n, (kg, last) in enumerate(stores)])


def plan(out, *options):
    started = time.monotonic()
    subprocess.run([os.environ["PROGRAM"], *options, "in", out], check=True,
                   stdout=subprocess.DEVNULL)
    print(f"planned in {time.monotonic() - started:.1f} s")


plan("out")
assert len(os.listdir("out")) == DAYS + len(boats) + 1


@cache
def grams_per_unit_of_yield(n):
    grams = Counter()
    for quantity, unit, food in foods[n]:
        size = GRAMS.get(unit) or MILLILITRES[unit] * grams_per_litre[food] / 1000
        grams[food] += Fraction(quantity) * size / yields[n]
    for basic in basics[n]:
        for food, amount in grams_per_unit_of_yield(basic).items():
            grams[food] += amount * MILLILITRES["c"] / 1000 / yields[n]
    return grams


needs = {day: Counter() for day in days}
for day, _, n in menu:
    for food, grams in grams_per_unit_of_yield(n).items():
        needs[day][food] += grams * crew[day] / 3

# Each lot is its last day and the grams that are left.
lots = [[[last, Fraction(kg * 1000)]] for kg, last in stores]
for boat in boats:
    with open(f"out/order-{boat}.csv", encoding="utf-8-sig") as file:
        ordered = {int(row["ingredient"].split()[1]): int(row["cases"])
                   for row in csv.DictReader(file)}
    for food in range(FOODS):
        case = case_kg[food] * 1000
        cargo = [boat + timedelta(keeps[food]), Fraction(ordered.get(food, 0) * case)]
        held = sorted(lot for lot in lots[food] + [cargo] if lot[0] > boat and lot[1] > 0)
        lots[food] = held
        demand = [(day, needs[day][food])
                  for day in (boat + timedelta(n) for n in range(1, 5)) if day in needs]

        def feed(held):
            for day, grams in demand:
                for lot in held:
                    if grams and lot[0] >= day:
                        taken = min(grams, lot[1])
                        lot[1] -= taken
                        grams -= taken
                if grams:
                    return False
            return True

        if food in ordered:
            fewer = [[lot[0], lot[1] - (case if lot is cargo else 0)] for lot in held]
            assert not feed(fewer), f"{boat} has a spare case of food {food}"
        assert feed(held), f"food {food} runs out after {boat}"

# With every other boat sent, each open one has to look ahead to the most meals that it can't reach.
sent = {boat: f"order-{boat}.csv" for boat in boats[1::2]}
shutil.copytree("out", "in/sent")
write_table("boats", "date boat sent", [(day, "Skua", sent.get(day, "")) for day in boats])
plan("again")
assert "never opened" not in Path("again/galley-summary.txt").read_text()
for boat in boats:
    before, after = (Path(f"{out}/order-{boat}.csv") for out in ["out", "again"])
    if boat in sent:
        assert not after.exists(), f"{boat} is sent, but has an order"
    else:
        assert after.read_bytes() == before.read_bytes(), f"the order for {boat} has changed"

# Boats that are due 30 days sooner, with food that keeps 30 days longer, are good for just the same
# meals if they may be 30 days late. So only the date on each order changes.
due = {boat: boat - timedelta(30) for boat in boats}
write_catalog([life + 30 for life in keeps])
write_table("boats", "date boat sent", [(due[day], "Skua", sent.get(day, "")) for day in boats])
plan("late", "--late", "30")
for boat in boats[::2]:
    expected = Path(f"out/order-{boat}.csv").read_text().replace(f"{boat},Skua", f"{due[boat]},Skua")
    assert Path(f"late/order-{due[boat]}.csv").read_text() == expected, f"{boat} differs when late"
