#!/usr/bin/env python3
"""Runs $PROGRAM on three million titles whose totals are known, on a million with prices, on half a
million drinks, and on some very long ones."""
import itertools
import math
import os
import random
import re
import subprocess
import time
from fractions import Fraction

POUND = Fraction("453.59237")
GALLON = Fraction("3785.411784")

# Each unit's value in grams or milliliters.
UNITS = [
    ("g", 1, "pg"), (" kg", 1000, "pg"), (" oz", POUND / 16, "pg"), (" lbs", POUND, "pg"),
    ("ml", 1, "fL"), ("cl", 10, "fL"), (" Litres", 1000, "fL"), (" Fl Oz", GALLON / 128, "fL"),
]
NAMES = [
    "Acme Sparkling Mineral Water with Natural Lemon Flavor", "Crème Brûlée Dessert Mix",
    "Organic Whole Bean Coffee, Dark Roast", "ProClean XR-200 Degreaser", "Vitamin B12 Drink 40%",
]


def product(rng, units=UNITS):
    """Returns a title, and its total, unit and reason for review."""
    unit, value, smallest = rng.choice(units)
    number = rng.choice(["1", "2", "12", "16.9", "0.75", "1,5", "33.81"])
    size, packs, boxes = number + unit, rng.randint(7, 24), rng.randint(2, 6)
    text, count = rng.choice([
        (size, 1),
        (f"{packs} x {size}", packs),
        (f"{size} × {packs}", packs),
        (f"{size} (Pack of {packs})", packs),
        (f"{boxes} x {packs} cans, {size}", boxes * packs),
        (f"{packs}-Pack {size}, case of {boxes}", boxes * packs),
    ])
    title = f"{rng.choice(NAMES)}, {text}, model {rng.randint(1, 9999)}"
    if rng.random() < 0.1:
        # No count here times 0.07 gives one of the sizes, so they can't be each and the total.
        return f"{title}, 0.07{unit}", "\t\tconflicting_sizes"

    if "-Pack" in text and smallest == "pg":
        return title, "\t\teach_or_total"

    total = Fraction(number.replace(",", ".")) * value * count * 10**12
    assert total.denominator == 1
    return title, f"{total}\t{smallest}\t"


def check(name, cases, times=1, options=""):
    """`cases` has (line, expected columns), and is repeated `times` times.

    Those columns are the three for a price with --prices, and otherwise the total, unit and reason.
    With --ids, the input comes through a pipe, which cuts it in other places than a file does.
    """
    def numbered_cases():
        return enumerate(itertools.chain.from_iterable(itertools.repeat(cases, times)), 1)

    has_ids, has_prices = "--ids" in options, "--prices" in options
    with open("titles", "w", encoding="utf-8") as titles:
        for number, (line, _) in numbered_cases():
            titles.write(f"{number}\t{line}\n" if has_ids else f"{line}\n")

    start = time.monotonic()
    command = f'cat titles | "$PROGRAM" {options}' if has_ids else f'exec "$PROGRAM" {options} titles'
    with open("rows", "wb") as rows:
        subprocess.run(command, shell=True, stdout=rows, check=True, timeout=60)
    print(f"{name}: {os.path.getsize('titles') >> 20} MB in {time.monotonic() - start:.2f} s")

    spans_of = {}
    with open("rows", encoding="utf-8") as rows:
        next(rows)
        for row, (number, (line, expected)) in itertools.zip_longest(rows, numbered_cases()):
            row_id, total, unit, _, reason, spans, *quote = row[:-1].split("\t")
            columns = quote if has_prices else [total, unit, reason, *quote]
            found = (row_id, "\t".join(columns), row[-1])
            assert found == (str(number), expected, "\n"), (line[:99], row[:99], row[-99:])

            # A title has the same spans wherever it falls in a piece.
            assert spans_of.setdefault(line, spans) == spans, (line[:99], row[:99])


rng = random.Random(1)
products = [product(rng) for _ in range(20_011)]
check("catalog", products, times=150)
check("with ids", products, times=15, options="--ids")

# Work that grew with the square of a title's length would never finish these.
MANY = 500_000
check("long titles", [
    ("1 oz, " * MANY + "28g, " * MANY, "28000000000000\tpg\t"),
    ("1x" * MANY + "5g", "5000000000000\tpg\t"),
    ("2 pack, " * MANY, "2\titem\t"),
    ("pack " * MANY + "a" * MANY + " " * MANY + "1 " * MANY, "\t\tno_quantity"),
    ("#" * MANY + " model" * MANY + " sku" + "-sku-6pk" * MANY + " 5g", "5000000000000\tpg\t"),
    ("six cans, " * MANY + "1 ml", "6000000000000\tfL\t"),
    ("ten " * MANY + ", " + "1 dozen # " * MANY + "sku " + "six-" * MANY, "\t\tno_quantity"),
    ("sku" * 4 * MANY + " " + "xsixpack" * 2 * MANY + " " + "1" * 8 * MANY + " dozen eggs", "\t\tloose_number"),
    ("#a" * 4 * MANY + " 5g", "5000000000000\tpg\t"),
    ("1 x 5g, Cola 1 x 5g, " + "5g/" * MANY + "pack of 2", "\t\tbundle"),
    ("1g/" * MANY + "2g, pack of 2", "\t\tconflicting_sizes"),
    ("2 x 1g, " * MANY + "pack of 2, " * MANY, "\t\tunclear_counts"),
    ("2g total, " * MANY + "2 tins, " * MANY + "case of 2", "\t\teach_or_total"),
    ("1g + 1 free 1 a of " * MANY + "1g", "\t\tloose_number"),
    ("1 fl oz per fl oz, " * MANY + "5g" + " 9 w/9w" * MANY + " 1 ct", "5000000000000\tpg\t"),
    ("9" * MANY + "g", "\t\ttoo_large"),
    ("80 ct, " + "packs of 2 (" * MANY, "\t\tloose_number"),
    ("pack of 2 w/ a, " * MANY + "pack of 2 w/" + "a" * MANY, "\t\tbundle"),
    ("80 ct, " + "boxes of two (" * MANY, "\t\tloose_number"),
    ("80 ct, " + "2 x 1cm x " * MANY + "7UP x 2", "\t\tloose_number"),
    ("80 ct" + " x six cm" * MANY + " x six", "\t\tloose_number"),
    ("500g, " + "5g plant fat, whey fat: 5g, " * MANY + "500g", "500000000000000\tpg\t"),
    ("5g, " + "9" * 8 * MANY + "% " + "." * 8 * MANY + " fat: ." * MANY + " 5g", "5000000000000\tpg\t"),
    ("1g, 2g, " * MANY + "pack of 2", "\t\tconflicting_sizes"),
    ("size " + "1 x " * MANY + "5g", "\t\tloose_number"),
    ("1 per box, " * MANY + "2 tins, " * MANY + "case of 2 each", "\t\tunclear_counts"),
    ("2 tins, " + "a 2 a per " * MANY + "box", "\t\tloose_number"),
])

DRINK_UNITS = [(" oz", GALLON / 128, "fL"), (" Ounces", GALLON / 128, "fL")]
DRINK_UNITS += [unit for unit in UNITS if unit[0] != " oz"]
drinks = [product(rng, DRINK_UNITS) for _ in range(20_011)]
check("drinks", drinks, times=25, options="--drinks")
check("long drinks", [
    ("1 oz, " * MANY + "six cans", "177441177375000\tfL\t"),
    ("1 oz, " * MANY + "28g", "28000000000000\tpg\t"),
    ("wt 1 oz, " * MANY + "wt" + " ;" * MANY + " 1 oz", "28349523125000\tpg\t"),
    ("a" * MANY + "wt" + " ;" * MANY + " 1 oz," * MANY, "29573529562500\tfL\t"),
], options="--drinks")


def any_price(rng):
    """Returns a price, and what one package costs, or None if it's bad."""
    cents = rng.randrange(10 ** rng.randint(1, 12))
    packages = rng.choice([1, 1, rng.randint(2, 100)])
    offer = f"{packages} for " if packages > 1 else ""
    text = f"{offer}{rng.choice(['', '$', '£', '€'])}{cents // 100}{rng.choice('.,')}{cents % 100:02}"
    return text, Fraction(cents, 100 * packages) if 0 < cents < 10**11 and packages < 100 else None


def priced(rng, bases):
    """Returns a line with a price, and its last three columns."""
    title, expected = product(rng)
    total, unit, reason = expected.split("\t")
    price, cost = any_price(rng)
    note = ""
    if reason == "each_or_total":
        packs, boxes = re.search(r"(\d+)-Pack .*case of (\d+)", title).groups()
        total, unit = int(packs) * int(boxes), "item"
        note = f"{total} ct"

    line = f"{price}\t{title}"
    if not total:
        return line, "\t\tno_total"
    if cost is None:
        return line, "\t\tbad_price"

    per, basis = bases[unit]
    rounded = math.floor(cost * basis / int(total) * 10_000 + Fraction(1, 2))
    if not 0 < rounded < 10**13:
        return line, "\t\tout_of_range"
    return line, f"{rounded // 10_000}.{rounded % 10_000:04}\t{per}\t{note}"


for bases in [
    {"pg": ("100g", 100 * 10**12), "fL": ("floz", GALLON / 128 * 10**12), "item": ("100ct", 100)},
    {"pg": ("1000lb", POUND * 10**15), "fL": ("1000gal", GALLON * 10**15), "item": ("ct", 1)},
]:
    per = ",".join(text for text, _ in bases.values())
    lines = [priced(rng, bases) for _ in range(20_011)]
    check(f"per {per}", lines, times=25, options=f"--prices --per {per}")

check("long priced lines", [
    ("9" * MANY + "\t5g", "\t\tbad_price"),
    ("2 for " * MANY, "\t\tno_total"),
    ("2\t" + "250g, 4 pack, " * MANY, "0.5000\tct\t4 ct"),
    ("2\t" + "250g, four pack, " * MANY + "Gel 250g", "\t\tno_total"),
    ("2\t" + "2g total, " * MANY + "pack of 2, " * MANY, "1.0000\tct\t2 ct"),
], options="--prices")
