import ./answers { expect_verdict, verdict }
import ./packages { Packs }

test "counts multiply sizes" {
  expect verdict("2 x 6 cans, 330ml, model 500") == "3960 ml"
  expect verdict("Cola 6 x 330ml (Pack of 4)") == "7920 ml"
  expect verdict("Beans 12 oz (340 g), Pack of 3") == "1020 g"
  expect verdict("Cola 330ml cans x 12") == "3960 ml"
  expect verdict("Wipes 100 Count (Pack of 2)") == "200 ct"
}

test "a size is of each item or of the package, as the title says" {
  expect verdict("Yogurt 400g (4 x 100g)") == "400 g"
  expect verdict("Jerky 2 lbs (Pack of 20), 0.1 lbs") == "907.18474 g"
  expect verdict("6 cans, 1.98 L total") == "1980 ml"
  expect verdict("6 cans, 1.98 L in total.") == "1980 ml"
  expect verdict("6 x 330ml total 1.98 L") == "1980 ml"
  expect verdict("80 bags, total weight 250g") == "250 g"
  expect verdict("80 bags, Total: 250g") == "250 g"
  expect verdict("24 pods, 12g each") == "288 g"
  expect verdict("Soup 12 oz cans, 24 count") == "8164.66266 g"
  expect verdict("Wipes, pack of 2, 100 ct, 200 ct total") == "200 ct"
  expect verdict("Colgate Total 75ml") == "75 ml"
}

test "a size that could be of either goes to review" {
  expect verdict("80 bags 250g") == "each_or_total"
  expect verdict(each("4 pack 136g, each wrapped", "4 pack £2 each 136g", "4 pack of Twirl 136g"))
    == "each_or_total"
  expect verdict("Colgate Total 75ml, pack of 2") == "each_or_total"
  expect verdict("500ml Total Care, pack of 2") == "each_or_total"
  expect verdict("Wipes, pack of 2, 200 ct total") == "unclear_counts"
}

test "a number that may be part of the quantity isn't passed over" {
  expect verdict(
    each(
      "Cola 12 Fizzy cans 330ml",
      "Cola 12 can 330ml",
      "Cola 12 - Pack 330ml",
      "12 Cola 330ml",
      "7 Up 330ml",
      "Cola (12) 330ml",
      "Cola 330ml, 12",
      "Cola 12 12oz",
      "Salt 100 5g sachets",
      "Water 1 500 ml",
      "Beef 500-600g",
      "Beef 2 to 3 lbs",
      "Soap 4+1 pack",
      "Cola 2 12-packs",
      "Cola 330ml (2 x 12)",
      "Cola 330ml x 24 in box",
      "Pack of 330ml cans",
      "6 Cola x 330ml",
      "COLA 330ML TIN X12",
      "Bolts M8 x 40",
      "IPA-12 pack 12 oz",
      "Cola12pk 330ml",
      "Fizzy 3x Cola 330ml",
      "Cola 2 pack of 6 cans",
      "Size 4 diapers",
      "Cola 12 case 330ml",
      "Cola 330ml crate of 24",
      "Cola 330ml Pack 24",
      "Cola 330ml PK24",
      "Cola 330ml Count: 24",
      "Cola 330ml 24s",
      "Truffles 500g boxes of 24",
    )
  ) == "loose_number"

  expect verdict("Cola 2x.5l") == "loose_number"
  expect verdict("2x.5l") == "unclear_number"
}

test "other numbers are passed over" {
  expect verdict(
    each(
      "Heinz 57 Sauce Bottle 500ml",
      "Kronenbourg 1664 500ml",
      "Blender 500 0.5L",
      "WD-40 500ml",
      "Chanel No 5 500ml",
      "Wash 3x concentrated 500ml",
      "2-in-1 500ml",
      "Gin 40% 500ml",
      "Stage 2 500ml",
      "Size 500ml",
    )
  ) == "500 ml"

  expect verdict(
    each(
      "Frames 8x10, 2 pack",
      "Size 4 Pack of 2",
      "CR2032 batteries 2 pk",
      "Bolts M8 x 40mm 2 pcs",
      "2 AA batteries",
      "2 K-Cups",
    )
  ) == "2 ct"
}

test "a size may come in two parts" {
  expect verdict(
    each("1 1/2 lb", "1-1/2 lb", "1½ lb", "1 ½ lb", "1 lb 8 oz", "1lb8oz", "1 lb. 8 oz.")
  ) == "680.388555 g"

  expect verdict("2 x 1 lb 8.5 oz") == "1389.126633125 g"
  expect verdict("1 lb 4 oz (567 g)") == "567 g"
  expect verdict(each("1 lb 16 oz", "16 oz 1 lb")) == "453.59237 g"
  expect verdict("0.5 lb 8 oz") == "226.796185 g"
  expect verdict("1 lb 20 oz") == "conflicting_sizes"
  expect verdict(each("1¼ lb", "1 lb 4¾ oz", "1.5 1/2 lb", "1 lb 0/0 oz", "2 1/2 x 1 lb"))
    == "unclear_number"
  expect verdict("12 .5oz") == "loose_number"
}

test "ounces are fluid beside a volume, and a weight otherwise" {
  expect verdict("Cola 12 oz (355 ml), 6 pack") == "2130 ml"
  expect verdict("Milk 1 gallon, 128 oz") == "3785.411784 ml"
  expect verdict("Beans 12 oz") == "340.1942775 g"
  expect verdict("Honey 12 oz, 340 g, 240 ml") == "conflicting_sizes"
}

test "milligrams beside pieces are a dose" {
  expect verdict("Vitamin C 500mg, 60 tablets") == "60 ct"
  expect verdict("Vitamin C 60 tablets x 500mg") == "60 ct"
  expect verdict("Vitamin C 500mg 60 tablets (Pack of 2)") == "120 ct"
  expect verdict("Saffron 500mg, 2 jars") == "1 g"
  expect verdict("Saffron 500mg, 2 pack") == "each_or_total"
}

// Sellers of a multipack write either the weight of one item or that of the whole pack.
type Grams = Int where 1 <= it <= 999

fn multipacks(packs: Packs) -> List<Text> {
  ["-pack", " Pack", "pk", " pks", " packs", " multipack", " Bars", " mini bars"].map(
    word => "{packs}{word}"
  )
}

test "a multipack gets no total from a weight that could be of one item or of all" (
  packs: Packs,
  grams: Grams,
) {
  others = ["Twin Pack", "double pack", "triple packs", "six pack", "2 x {packs} pack"]
  for count in multipacks(packs) + others {
    for weight in ["{grams}g", "{grams} oz", "{grams}g / {grams}000mg", "{grams}g total care"] {
      for title in ["{count} {weight}", "{weight}, {count}", "{count} {weight} (Case of 1)"] {
        expect_verdict("Acme {title}", "each_or_total")
      }
    }
  }
}

test "a multipack gets its real weight if the title says which it gives" (
  packs: Packs,
  grams: Grams,
) {
  (one, all) = ("{grams}g", "{packs * grams}g")
  for count in multipacks(packs) + (if packs == 2 { ["twin pack"] } else { [] }) {
    for title in [
      "{one} x {count}",
      "{count} of {one}",
      "{count} {one} each",
      "{count} {one} (each)",
      "{count}, each {one}",
      "{count}, each bar {one}",
      "{count} {one} bars",
      "{count} {one} tins of beans",
      "{count} {all} total",
      "{count} {all} ({one})",
      "{count} {all} ({packs} x {one})",
    ] {
      expect_verdict("Acme {title}", "{packs * grams} g")
    }
  }
}
