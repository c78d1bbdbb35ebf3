import ./answers { expect_no_total }
import ./plain { PlainScan }
import ./scan { Masks }
import ./units { Kind, Unit }

fn decided<S: Scan>(scan: S, take spare: S, text: Str, start: Size) -> Outcome {
  var judge = Judge.new(), cursor = Cursor.new(scan)
  judge.decide(Title { scan, original: text, start, end: text.size }, edit cursor, edit spare)
}

// No shortcut reads a numeral near the start of a text, so the title is tried further in too.
fn outcome(text: Str) -> Outcome {
  by_rules = decided(PlainScan.new(text), PlainScan.new(""), text, 0)
  for start in [0, 40] {
    moved = "\n".repeat(start) + text
    expect decided(Masks.new(moved), Masks.empty(), moved, start) == by_rules
  }

  by_rules
}

fn size(number: Int, unit: Unit) -> Outcome {
  :total(Total { amount: number * unit.amount, kind: unit.kind })
}

fn items(number: Int) -> Outcome { :total(Total { amount: number, kind: :items }) }

test "counts multiply sizes" {
  expect outcome("2 x 6 cans, 330ml, model 500") == size(3960, :milliliter)
  expect outcome("Cola 6 x 330ml (Pack of 4)") == size(7920, :milliliter)
  expect outcome("Beans 12 oz (340 g), Pack of 3") == size(1020, :gram)
  expect outcome("Cola 330ml cans x 12") == size(3960, :milliliter)
  expect outcome("Wipes 100 Count (Pack of 2)") == items(200)
}

test "a size is of each item or of the package, as the title says" {
  expect outcome("Yogurt 400g (4 x 100g)") == size(400, :gram)
  expect outcome("Jerky 2 lbs (Pack of 20), 0.1 lbs") == size(2, :pound)
  expect outcome("6 cans, 1.98 L total") == size(1980, :milliliter)
  expect outcome("6 cans, 1.98 L in total.") == size(1980, :milliliter)
  expect outcome("6 x 330ml total 1.98 L") == size(1980, :milliliter)
  expect outcome("80 bags, total weight 250g") == size(250, :gram)
  expect outcome("80 bags, Total: 250g") == size(250, :gram)
  expect outcome("24 pods, 12g each") == size(288, :gram)
  expect outcome("Soup 12 oz cans, 24 count") == size(288, :ounce)
  expect outcome("Wipes, pack of 2, 100 ct, 200 ct total") == items(200)
  expect outcome("Colgate Total 75ml") == size(75, :milliliter)
}

test "a size that could be of either goes to review" {
  expect outcome("80 bags 250g") == :review(:each_or_total)
  expect outcome(each("4 pack 136g, each wrapped", "4 pack £2 each 136g", "4 pack of Twirl 136g"))
    == :review(:each_or_total)
  expect outcome("Colgate Total 75ml, pack of 2") == :review(:each_or_total)
  expect outcome("500ml Total Care, pack of 2") == :review(:each_or_total)
  expect outcome("Wipes, pack of 2, 200 ct total") == :review(:unclear_counts)
}

test "a number that may be part of the quantity isn't passed over" {
  expect outcome(
    each(
      "Cola 12 Fizzy cans 330ml",
      "Cola 12 can 330ml",
      "Cola 12 - Pack 330ml",
      "12 Cola 330ml",
      "7 Up 330ml",
      "Cola (12) 330ml",
      "Cola 330ml, 12",
      "Cola 12 12oz",
      "Salt 100 5g sachets",
      "Water 1 500 ml",
      "Beef 500-600g",
      "Beef 2 to 3 lbs",
      "Soap 4+1 pack",
      "Cola 2 12-packs",
      "Cola 330ml (2 x 12)",
      "Cola 330ml x 24 in box",
      "Pack of 330ml cans",
      "6 Cola x 330ml",
      "COLA 330ML TIN X12",
      "Bolts M8 x 40",
      "IPA-12 pack 12 oz",
      "Cola12pk 330ml",
      "Fizzy 3x Cola 330ml",
      "Cola 2 pack of 6 cans",
      "Size 4 diapers",
      "Cola 12 case 330ml",
      "Cola 330ml crate of 24",
      "Cola 330ml Pack 24",
      "Cola 330ml PK24",
      "Cola 330ml Count: 24",
      "Cola 330ml 24s",
      "Truffles 500g boxes of 24",
    )
  ) == :review(:loose_number)

  expect outcome("Cola 2x.5l") == :review(:loose_number)
  expect outcome("2x.5l") == :review(:unclear_number)
}

test "other numbers are passed over" {
  expect outcome(
    each(
      "Heinz 57 Sauce Bottle 500ml",
      "Kronenbourg 1664 500ml",
      "Blender 500 0.5L",
      "WD-40 500ml",
      "Chanel No 5 500ml",
      "Wash 3x concentrated 500ml",
      "2-in-1 500ml",
      "Gin 40% 500ml",
      "Stage 2 500ml",
      "Size 500ml",
    )
  ) == size(500, :milliliter)

  expect outcome(
    each(
      "Frames 8x10, 2 pack",
      "Size 4 Pack of 2",
      "CR2032 batteries 2 pk",
      "Bolts M8 x 40mm 2 pcs",
      "2 AA batteries",
      "2 K-Cups",
    )
  ) == items(2)
}

test "a size may come in two parts" {
  expect outcome(
    each("1 1/2 lb", "1-1/2 lb", "1½ lb", "1 ½ lb", "1 lb 8 oz", "1lb8oz", "1 lb. 8 oz.")
  ) == size(24, :ounce)

  expect outcome("2 x 1 lb 8.5 oz") == size(49, :ounce)
  expect outcome("1 lb 4 oz (567 g)") == size(567, :gram)
  expect outcome(each("1 lb 16 oz", "16 oz 1 lb")) == size(16, :ounce)
  expect outcome("0.5 lb 8 oz") == size(8, :ounce)
  expect outcome("1 lb 20 oz") == :review(:conflicting_sizes)
  expect outcome(each("1¼ lb", "1 lb 4¾ oz", "1.5 1/2 lb", "1 lb 0/0 oz", "2 1/2 x 1 lb"))
    == :review(:unclear_number)
  expect outcome("12 .5oz") == :review(:loose_number)
}

test "ounces are fluid beside a volume, and a weight otherwise" {
  expect outcome("Cola 12 oz (355 ml), 6 pack") == size(2130, :milliliter)
  expect outcome("Milk 1 gallon, 128 oz") == size(128, :fluid_ounce)
  expect outcome("Beans 12 oz") == size(12, :ounce)
  expect outcome("Honey 12 oz, 340 g, 240 ml") == :review(:conflicting_sizes)
}

test "milligrams beside pieces are a dose" {
  expect outcome("Vitamin C 500mg, 60 tablets") == items(60)
  expect outcome("Vitamin C 60 tablets x 500mg") == items(60)
  expect outcome("Vitamin C 500mg 60 tablets (Pack of 2)") == items(120)
  expect outcome("Saffron 500mg, 2 jars") == size(1, :gram)
  expect outcome("Saffron 500mg, 2 pack") == :review(:each_or_total)
}

test "two products in one title go to review" {
  expect outcome(
    each(
      "Shampoo 250ml & Conditioner 250ml",
      "Shampoo 250ml and Conditioner 250ml",
      "500g + 500g free",
      "Gel 200ml with 2 sachets",
      "2 cans + 2 bottles",
      "Shampoo 250ml & Conditioner 2 x 250ml",
    )
  ) == :review(:bundle)

  expect outcome("500g Salt & Vinegar, 6 tubs") == size(3, :kilogram)
  expect outcome("500g Salt & Vinegar, 6 pack") == :review(:each_or_total)
}

test "a pack's count may be spelled out" {
  expect outcome(
    each(
      "Gel 250ml Twin Pack",
      "Gel Twinpack 250ml",
      "Pack of two 250ml tubes",
      "Gel 250ml, two-pack",
      "Gel 250ml (Pack of Two)",
      "Gel Double Pack 2 x 250ml",
      "Backpack gel, packaged, 500ml",
    )
  ) == size(500, :milliliter)

  expect outcome("Towels, 12 Double Rolls") == items(12)
  expect outcome(
    each(
      "Cola 330ml twenty-four pack",
      "Cola 330ml pack of twenty four",
      "Two 16 oz bottles",
      "Gel 250ml packs of two",
      "Buns 50g, 2 dozen",
    )
  ) == :review(:loose_number)
}

// The tests below write a title for a known package, so they share nothing with the rules.
table Label | text: Str | other: Str   | amount: Int           | kind: Kind {
  can       | "330ml"   | "11.2 fl oz" | 330_000_000_000_000   | :volume
  bottle    | "1,5 L"   | "150cl"      | 1_500_000_000_000_000 | :volume
  jar       | "340 g"   | "12oz"       | 340_000_000_000_000   | :weight
  sack      | "80 oz"   | "5 lbs"      | 2_267_961_850_000_000 | :weight
}

type Packs = Int where 2 <= it <= 99
type Style = times_before | times_after | pack_before | cans_after | pack_of | restated

fn package(label: Label, packs: Packs, style: Style) -> Text {
  match style {
    :times_before => "{packs} x {label.text}"
    :times_after => "{label.text}×{packs}"
    :pack_before => "{packs}-Pack, {label.text}"
    :cans_after => "{label.text}, {packs} Cans"
    :pack_of => "{label.text} (Pack of {packs})"
    :restated => "{packs} pk {label.other} / {label.text}"
  }
}

test "model numbers don't change a known package's total" (
  label: Label,
  packs: Packs,
  style: Style,
  model: u16,
) {
  name = each(
    "Model {model}",
    "No. {model}",
    "#{model}",
    "AB{model}",
    "XR-{model}L",
    "SKU: {model}g",
    "{model}XL",
  )
  text = package(label, packs, style)
  expected: Outcome = if label.kind == :weight and style is :pack_before | :restated {
    :review(:each_or_total)
  } else {
    :total(Total { amount: packs * label.amount, kind: label.kind })
  }

  expect outcome("Acme {text}") == expected
  expect outcome("Acme {name}, {text}") == expected
  expect outcome("Acme {text}, {name}") == expected
}

test "a size that contradicts a known package sends it to review" (
  label: Label,
  packs: Packs,
  style: Style,
) {
  other = each("7 ml", "7 g", "999 L", "999 kg")
  text = package(label, packs, style)
  expect outcome("Acme {text}, {other}") == :review(:conflicting_sizes)
  expect outcome("Acme {other}, {text}") == :review(:conflicting_sizes)
}

// Sellers of a multipack write either the weight of one item or that of the whole pack.
type Grams = Int where 1 <= it <= 999

fn multipacks(packs: Packs) -> List<Text> {
  ["-pack", " Pack", "pk", " pks", " packs", " multipack", " Bars", " mini bars"].map(
    word => "{packs}{word}"
  )
}

test "a multipack gets no total from a weight that could be of one item or of all" (
  packs: Packs,
  grams: Grams,
) {
  others = ["Twin Pack", "double pack", "triple packs", "six pack", "2 x {packs} pack"]
  for count in multipacks(packs) + others {
    for weight in ["{grams}g", "{grams} oz", "{grams}g / {grams}000mg", "{grams}g total care"] {
      for title in ["{count} {weight}", "{weight}, {count}", "{count} {weight} (Case of 1)"] {
        expect outcome("Acme {title}") == :review(:each_or_total)
      }
    }
  }
}

test "a multipack gets its real weight if the title says which it gives" (
  packs: Packs,
  grams: Grams,
) {
  (one, all) = ("{grams}g", "{packs * grams}g")
  for count in multipacks(packs) + (if packs == 2 { ["twin pack"] } else { [] }) {
    for title in [
      "{one} x {count}",
      "{count} of {one}",
      "{count} {one} each",
      "{count} {one} (each)",
      "{count}, each {one}",
      "{count}, each bar {one}",
      "{count} {one} bars",
      "{count} {one} tins of beans",
      "{count} {all} total",
      "{count} {all} ({one})",
      "{count} {all} ({packs} x {one})",
    ] {
      expect outcome("Acme {title}") == size(packs * grams, :gram)
    }
  }
}

// Codes are strung together from parts that would mean something anywhere else in a title.
table CodePart | text: Str {
  digits       | "123"
  letters      | "ABCD"
  size         | "500L"
  decimal_size | "1.5kg"
  count        | "6PK"
  product      | "2x330ml"
  times        | "X"
  pack         | "PACK"
  twin         | "twin"
  six          | "SIX"
  label        | "NO"
}

table Joint           | text: Str {
  hyphen              | "-"
  non_breaking_hyphen | "\u{2011}"
  slash               | "/"
  underscore          | "_"
}

fn model_labels() -> List<Text> {
  var labels: List<Text> = ["#", "Item # ", "＃", "№ "]
  for name in ["Model", "sku", "MPN"] {
    for rest in [" ", ": ", ":", "-", " Number ", " number: ", " No. ", " No.", " no ", " #: "] {
      labels.push("{name}{rest}")
    }

    // Whatever joins the parts of a code may join it to its label.
    for joint in Joint.all { labels.push("{name}{joint.text}") }
    for rest in ["=", "：", "–", " № ", " Number - ", " No. – "] { labels.push("{name}{rest}") }
  }

  // Only "model" is also a word of ordinary names, which a dash may end.
  labels.extend(["SKU - ", "MPN – "])

  labels
}

test "a model number ends at a space, and a label needn't have one" {
  expect outcome(
    each(
      "SKU 123-456G - 750ml",
      "SKU 123-456G—750ml",
      "SKU 123-456G,750ml",
      "750ml#ABCD-456G",
      "SKU ABCD.456G 750ml",
      "New Model - 750ml",
      "Model Paint 750ml",
      "Remodel Gel-750ml",
      "Oil 2# 750ml",
      "Scale Model Twin Pack 375ml",
      "Model Set of 3, 250ml",
      "SKU TWINPACK 750ml",
      "Model SKU 12-500G 750ml",
    )
  ) == size(750, :milliliter)

  expect outcome(each("Model 12 pack", "SKU ABCD-12 pack", "SKU AB-twin pack"))
    == :review(:loose_number)
}

test "a labeled model number changes nothing, whatever it's made of" (
  first: CodePart,
  more: List<(Joint, CodePart)>,
  last: (Joint, CodePart),
) {
  code = first.text
    + (more.first_items(2) + [last]).map(((joint, part)) => joint.text + part.text).join("")
  for label in model_labels() {
    expect outcome("Acme {label}{code}") == :review(:no_quantity)
    expect outcome("Acme {label}{code} 750ml") == size(750, :milliliter)
    expect outcome("Acme {label}{code}, 6 x 750ml") == size(4500, :milliliter)
    expect outcome("Acme 750ml ({label}{code})") == size(750, :milliliter)
  }
}

test "the words after a multiplied weight don't change the total" (packs: Packs, grams: Grams) {
  for name in ["Protein Bars", "Sugar", "Fibre Bites", "of Fat Balls", "Caffeine Gel", "Mints"] {
    for times in [" x ", "x", " × ", "*", " bars x "] {
      expect outcome("Acme {packs}{times}{grams}g {name}") == size(packs * grams, :gram)
    }

    expect outcome("Acme {packs} x {grams}mg {name}") == size(packs * grams, :milligram)
  }
}

test "what a product is free of doesn't hide its weight, and what it has isn't its size" (
  grams: Grams,
) {
  for nutrient in ["Sugar", "fat", "CAFFEINE"] {
    for gap in [" ", "-", "\u{2011}"] {
      expect outcome("Acme {grams}g {nutrient}{gap}Free") == size(grams, :gram)
      expect outcome("{grams}mg of {nutrient}{gap}free mix") == size(grams, :milligram)
    }
  }

  for fact in [
    "Protein", "Protein Free Range", "Sugar, Free Range", "Fat - Free Post", "Fat Freezer",
  ] {
    expect outcome("Shake {grams % 100}g {fact}, 6 x 330ml") == size(1980, :milliliter)
    expect outcome("12 bars of {grams % 100}g {fact}") == items(12)
  }
}

test "a model number isn't a size because of the mark after its label" {
  expect outcome(each("Pump SKU - 500L", "Pump SKU_500L", "Pump Model\u{2011}500L", "Pump ＃500L"))
    == :review(:no_quantity)
  expect outcome("Pump Part Number 500L") == :review(:no_quantity)
  expect outcome("Cola 330ml, Number: 6 cans") == :review(:loose_number)
}

test "every way to write \"number\" makes a model number" (model: u16) {
  label = each("No.", "No", "Nr.", "Number", "number:", "№", "#")
  for owner in ["Part", "Item", "Catalog"] {
    expect outcome("Acme {owner} {label} {model}L, 750ml") == size(750, :milliliter)
  }
}

test "the end of a code with no label isn't a size" {
  expect outcome("Pump XR\u{2011}500L") == :review(:no_quantity)
  expect outcome(each("Filter GM-500G", "Filter AB12-500G", "Filter Item No. 123-456G"))
    == :review(:loose_number)
}

fn hyphens() -> List<Text> { ["-", "\u{2010}", "\u{2011}", "\u{2013}", "\u{2212}"] }

test "no two capitals and a hyphen let a code pass for a size" {
  capitals = "ABCDEFGHIJKLMNOPQRSTUVWXYZ".char_list().map(letter => "{letter}")
  first = each(capitals)
  for second in capitals + [""] {
    // These are ordinary words before a size.
    if first + second is "OF" | "WT" | "EA" | "TO" | "UP" { continue }
    for hyphen in hyphens() { expect_no_total("Pump {first}{second}{hyphen}500L") }
  }
}

test "nothing that a hyphen joins to a model number is a size or a count" (model: u16) {
  for start in ["AB", "XR-", "XR-20-", "No. ", "Ref ", "Ref: AB", "Item No.", "AB1."] {
    for hyphen in hyphens() {
      for end in ["500L", "1.5kg", "6PK", "2x330ml"] {
        expect_no_total("Pump {start}{model}{hyphen}{end}")
      }
    }
  }
}

test "a hyphen may still join a size to a quantity or a name" {
  for hyphen in hyphens() {
    for title in ["2 PK-250ML", "16.9 FL OZ-500ML", "250ML-2PK", "Oil-500ml", "Gel 30 CM-500ML"] {
      expect outcome("Acme {title.replace("-", hyphen)}") == size(500, :milliliter)
    }
  }
}
