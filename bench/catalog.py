#!/usr/bin/env python3
"""Prints a made-up catalog for timing: catalog.py TITLES [--ids] [--prices]. Each is drawn afresh."""
import random
import sys

BRANDS = """Acme Heinz Kellogg's Nestle Tesco Sainsbury's Cadbury Pepsi Coca-Cola Kirkland Bounty Tide
Persil Fairy Dettol Lysol Clorox Colgate Dove Nivea Stanley DeWalt Bosch Makita Gorilla Rust-Oleum
Quaker Barilla Twinings Lipton Walkers Doritos Hellmann's Kraft Campbell's Evian Tropicana Duracell
Energizer Kleenex Ziploc Glad Finish Febreze Hillman Everbilt Ronseal Dulux Lavazza Starbucks""".split()
FOREIGN = ["Nescafé", "Häagen-Dazs", "Müller", "Kärcher", "L'Oréal", "Crème Fraîche", "Jalapeño",
           "Ben & Jerry’s", "Ziploc®", "Scotch™", "Rosé", "Açaí", "– New", "Entrée"]
ADJECTIVES = """Organic Original Classic Premium Natural Fresh Extra Virgin Light Dark Roast Sweet
Smoked Spicy Whole Unsalted Sparkling Still Diet Zero Heavy Duty Stainless Steel Galvanized Outdoor
Indoor Antibacterial Lemon Orange Vanilla Chocolate Strawberry Mint Lavender Unscented Sensitive Ultra
Strong Soft White Black Red Green Blue Clear Gluten-Free Vegan Family Value Professional Matte Gloss
Large Mini Instant Ground Roasted Crunchy Creamy Italian French Tender Golden Wild Pure Fine""".split()
ADJECTIVES += ["Sugar Free", "Low Fat", "Salt & Vinegar", "with Aloe", "for Kitchen and Bath"]
SOLIDS = """Rice Pasta Oats Cereal Beans Coffee Tea Cookies Crisps Flour Sugar Almonds Cheese Butter
Yogurt Granola Tuna Jam Honey Powder Filler Grout Putty Nails Candy Crackers Seasoning""".split()
LIQUIDS = """Cola Water Juice Milk Lager Wine Oil Vinegar Sauce Shampoo Detergent Bleach Cleaner Paint
Varnish Sealant Soda Lemonade Softener Soup Syrup Primer Adhesive Conditioner""".split()
THINGS = """Screws Bolts Sponges Towels Gloves Hooks Hinges Bulbs Brushes Hammer Drill Wrench Blender
Kettle Mop Bucket Ladder Pliers Filter Clips Anchors Blades Napkins Liners Toaster""".split()
WORDS = "Two Three Four Six Eight Ten Twelve twelve six four Twenty".split()

rng = random.Random(1)
pick, chance, between = rng.choice, rng.random, rng.randint


def count():
    return pick([2, 2, 3, 4, 4, 6, 6, 8, 10, 12, 12, 18, 20, 24, 30, 36, 48, between(2, 200)])


def size(is_liquid):
    gap = pick(["", " "])
    small = pick([100, 150, 200, 250, 330, 400, 500, 750, 5 * between(4, 199), between(20, 999)])
    large = pick([1, 2, 5, 1.5, 2.5, between(1, 25), between(11, 99) / 10])
    ounces = pick([8, 12, 16, 32, between(1, 64), between(11, 400) / 10, between(101, 2000) / 100])
    if is_liquid:
        return pick([f"{small}{gap}ml"] * 4 + [f"{large}{gap}{pick(['L', 'l', 'Litre'])}"] * 2 + [
            f"{ounces} {pick(['fl oz', 'Fl Oz', 'fl. oz.'])}", f"{ounces} Fl Oz",
            pick([f"{between(1, 5)} Gallon", f"{pick([33, 70, 75])}cl", "1 qt", "1/2 gal"])])
    return pick([f"{small}{gap}g"] * 4 + [f"{large}{gap}kg", f"{large} {pick(['lb', 'lbs'])}",
                                          f"{ounces}{gap}oz", f"{ounces} {pick(['Oz', 'Ounce'])}"])


def counted(n):
    return pick([f"{n} Pack", f"{n}-Pack", f"{n}pk", f"Pack of {n}", f"(Pack of {n})", f"{n} Count",
                 f"{n} ct", f"{n} pcs", f"Box of {n}", f"Set of {n}", f"{n} Rolls", f"{n} Pieces"])


def counted_size(is_liquid):
    n, each = count(), size(is_liquid)
    return pick([f"{n} x {each}", f"{n}x{each}", f"{each} x {n}", f"{each} (Pack of {n})",
                 f"{each}, Case of {n}", f"{n} Cans, {each}", f"{each}, {n} Bottles", f"{n} Pack {each}",
                 f"{each} {n}-Pack", f"{n} Count, {each}", f"{n} Tea Bags {each}", f"{n} Bars, {each} Each",
                 f"{n} × {each}", f"{between(2, 4)} x {n} cans, {each}"])


def two_units(is_liquid):
    ounces = pick([between(2, 64), between(20, 400) / 10])
    metric = round(ounces * (29.57 if is_liquid else 28.35) * (1.3 if chance() < 0.1 else 1))
    us, si = (f"{ounces} fl oz", f"{metric} ml") if is_liquid else (f"{ounces} oz", f"{metric}g")
    return pick([f"{us} ({si})", f"{si} ({us})", f"{us} / {si}", f"{si}/{us}"])


def other_number():
    code = pick(["XR", "AB", "DCD", "K", "HX"]) + pick(["", "-"]) + str(between(10, 9999))
    return pick([f"Model {code}", f"Model {between(100, 9999)}", code, code, f"SKU {between(10000, 999999)}",
                 f"#{between(1, 999)}", f"No. {between(1, 99)}", f"{between(1, 100)}%", "100% Natural",
                 f"{between(30, 140) / 10}% ABV", f"{between(5, 30)}g Protein", "0g Sugar",
                 f"{between(50, 300)} Calories", f"{pick([12, 18, 20])}V", f"{between(5, 1500)}W",
                 f"{between(3, 300)}mm", f"M{between(3, 12)} x {between(10, 90)}mm", "2-in-1", "3/8 in."])


def title():
    kind, is_liquid = chance(), chance() < 0.5
    noun = pick(LIQUIDS if is_liquid else SOLIDS)
    if kind < 0.02:
        quantity = pick(["{} Pack {}", "{} Cans {}", "Pack of {}, {}"]).format(pick(WORDS), size(is_liquid))
    elif kind < 0.36:
        quantity = size(is_liquid)
    elif kind < 0.51:
        noun, quantity = pick(THINGS), counted(count())
    elif kind < 0.75:
        quantity = counted_size(is_liquid)
    elif kind < 0.85:
        quantity = two_units(is_liquid)
    else:
        noun, quantity = pick(THINGS), ""

    length = pick([1, 2, 3, 3, 4, 4, 5, 6]) if chance() < 0.93 else between(7, 20)
    parts = [pick(BRANDS), *rng.choices(ADJECTIVES, k=length), noun]
    if chance() < 0.085:
        parts.insert(between(0, 2), pick(FOREIGN))
    tail = [quantity] if quantity else []
    if chance() < 0.33:
        place = pick([parts, tail])
        place.insert(between(place is parts, len(place)), other_number())
    if chance() < 0.2:
        tail.append(pick(ADJECTIVES))
    return " ".join(parts) + "".join(pick([" ", " ", ", ", ", ", " - "]) + part for part in tail)


def price():
    amount = f"{pick(['', '', '$', '£'])}{between(0, 40)}.{between(1, 99):02}"
    return f"{between(2, 5)} for {amount}" if chance() < 0.1 else amount


for number in range(int(sys.argv[1])):
    text = ""
    while not 20 <= len(text.encode()) <= 200:
        text = title()
    if "--prices" in sys.argv:
        text = f"{price()}\t{text}"
    sys.stdout.write(f"P{between(10**7, 10**8 - 1)}\t{text}\n" if "--ids" in sys.argv else f"{text}\n")
