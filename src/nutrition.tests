import ./answers { answer, expect_answer, expect_verdict, readable, verdict }
import ./packages { Packs }
import ./units { Unit }

test "a nutrition fact isn't taken for the contents" {
  expect_answer("Bar 4g Net Carbs ([Pack of 12])", "12 ct")
  expect_answer("Bar, Protein: 20g ([Pack of 12])", "12 ct")
  expect_answer("Bar [60g], 20g of Plant Protein ([Pack of 12])", "720 g")
  expect_answer("Bar 5g Dietary Fiber", "no_quantity")
  expect_answer("Cola [12 oz] ([Pack of 12]), 39g Added Sugars", "4258.588257 ml", is_drink: true)

  expect_answer("[12 x 60g] Plant Protein Bars", "720 g")
  expect_answer("Shake [900g] Whey Protein", "900 g")
  expect_answer("Caster Sugar: [500g]", "500 g")
  expect_answer("Bar [60g] High Protein", "60 g")
}

test "a size isn't taken for a nutrition fact" {
  expect answer("Grenade 12 x 60g Protein Bars") == "720 g 8-16=12 x 60g"
  expect answer("Mints 50g Sugar Free") == "50 g 6-9=50g"
  expect answer("Yogurt 90g Fat-Free") == "90 g 7-10=90g"
  expect answer("Shake 30g Protein, 330ml") == "330 ml 19-24=330ml"
}

type Small = Int where 0 <= it <= 99

// Each way to write a fact, for one of the nutrients and one of the words that may come before it.
fn nutrition_facts(weight: Str, choice: u8) -> List<Text> {
  nutrients = "Protein sugar Sugars FAT fiber Fibre carb Carbs caffeine sodium".words().list()
  kinds = "Net total Added dietary PLANT Whey natural Saturated trans".words().list()
  (nutrient, kind) = (nutrients[Int(choice) % nutrients.size], kinds[Int(choice) % kinds.size])
  [
    "{weight} {kind} {nutrient}",
    "{weight} of {kind}-{nutrient}",
    "{nutrient}: {weight}",
    "{nutrient}：{weight}",
    "{kind} {nutrient}:{weight}",
    "Total {nutrient} : {weight}",
  ]
}

// F is where a fact goes.
const fact_places: List<Str> = [
  "Acme F",
  "F Acme 60g",
  "Acme F (Pack of 12)",
  "Acme 60g, F, 12 tins",
  "Acme 330ml - F (Pack of 6)",
  "Acme 500g, F, Net Wt 500g",
  "Acme 12 tins (F) 60g, pack of 2",
  "Acme 80 bags 250g, F",
  "Acme 4 tins, 1600g total, F",
  "Acme 4 tins, 1600g total weight, F",
  "Shampoo 250ml, F Conditioner 250ml",
  "Acme six cans 12 oz, F",
]

test "a nutrition fact changes no answer, wherever it stands" (grams: Small, choice: u8) {
  weights = ["{grams}g", "{grams}.5 grams", "{grams} 1/2 g", "{grams + 1}00mg"]
  for fact in nutrition_facts(weights[Int(choice) % weights.size], choice) {
    for place in fact_places {
      title = place.replace("F", fact)
      expect_verdict(title, verdict(place.replace("F", "")))
    }

    expect_answer("Cola [12 oz], {fact}", "354.88235475 ml", is_drink: true)
  }
}

test "a word that may be a size's or a fact's doesn't settle the size" {
  expect_answer("Beans [4 tins] [1600g Total] Protein: 5g", "each_or_total")
  expect_answer("Bar 60g Protein: 20g ([Pack of 12])", "12 ct")
}

test "a weight in a fact's place is contents if it's large, multiplied or free of something" (
  grams: Small,
  choice: u8,
) {
  (small, large) = (grams + 1, grams + 100)
  for fact in nutrition_facts("{large}g", choice) { expect_verdict("Acme {fact}", "{large} g") }

  for fact in nutrition_facts("12 x {small}g", choice)
      + ["Fat: {small}g x 12", "Fat: {small}g*12"] {
    expect_verdict("Acme {fact}", "{12 * small} g")
  }

  for other in [
    "W Natural Sugar Free",
    "Fat: W Sugar-Free",
    "Fat W",
    "Fat Free: W",
    "W Plant Pot",
  ] {
    expect verdict("Acme {other.replace("W", "{small}g")}") == "{small} g"
  }

  expect verdict("Acme Sugar: {small}kg") == "{1000 * small} g"
  expect verdict("Whey Protein {large}g, Plant Protein {large}g") == "bundle"
  expect verdict("Acme {large}g Total Protein (Pack of 2)") == "each_or_total"
}

type Grams = Int where 1 <= it <= 999

test "the words after a multiplied weight don't change the total" (packs: Packs, grams: Grams) {
  for name in ["Protein Bars", "Sugar", "Fibre Bites", "of Fat Balls", "Caffeine Gel", "Mints"] {
    for times in [" x ", "x", " × ", "*", " bars x "] {
      expect_verdict("Acme {packs}{times}{grams}g {name}", "{packs * grams} g")
    }

    expect_verdict(
      "Acme {packs} x {grams}mg {name}",
      readable(packs * grams * Unit.milligram.amount, :weight),
    )
  }
}

test "what a product is free of doesn't hide its weight, and what it has isn't its size" (
  grams: Grams,
) {
  for nutrient in ["Sugar", "fat", "CAFFEINE"] {
    for gap in [" ", "-", "\u{2011}"] {
      expect_verdict("Acme {grams}g {nutrient}{gap}Free", "{grams} g")
      expect_verdict(
        "{grams}mg of {nutrient}{gap}free mix",
        readable(grams * Unit.milligram.amount, :weight),
      )
    }
  }

  for fact in [
    "Protein", "Protein Free Range", "Sugar, Free Range", "Fat - Free Post", "Fat Freezer",
  ] {
    expect_verdict("Shake {grams % 100}g {fact}, 6 x 330ml", "1980 ml")
    expect_verdict("12 bars of {grams % 100}g {fact}", "12 ct")
  }
}
