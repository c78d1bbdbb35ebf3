// Draws a package, writes titles for it, and works out their answers from what was drawn. It uses
// none of the program's rules or tables, which both scans share.
import random { Rng }
import ./answers { expect_answer, verdict }
import ./units { Kind }

// `amount` is in trillionths of the everyday unit. `has_thousands` says how 1,500 is read.
table Named   | text: Str | everyday: Str | amount: Int           | has_thousands: Bool {
  gram        | "g"       | "g"           | 1_000_000_000_000     | true
  kilogram    | "kg"      | "g"           | 1_000_000_000_000_000 | false
  ounce       | "Oz"      | "g"           | 28_349_523_125_000    | false
  pound       | "lbs"     | "g"           | 453_592_370_000_000   | false
  milliliter  | "mL"      | "ml"          | 1_000_000_000_000     | true
  centiliter  | "cl"      | "ml"          | 10_000_000_000_000    | false
  liter       | "Litres"  | "ml"          | 1_000_000_000_000_000 | false
  fluid_ounce | "fl oz"   | "ml"          | 29_573_529_562_500    | false
  gallon      | "gal"     | "ml"          | 3_785_411_784_000_000 | false
}

fn between(edit rng: Rng, low: Int, high: Int) -> Int { low + rng.below(high - low + 1) }

// Returns a numeral, and its value in thousandths.
fn any_numeral(edit rng: Rng, unit: Named) -> (Text, Int) {
  (whole, part) =
    (between(edit rng, 1, Int(10).pow(between(edit rng, 1, 3)) - 1), between(edit rng, 100, 999))
  (mark, other_mark) = if rng.below(2) == 0 { (".", ",") } else { (",", ".") }
  match rng.below(12) {
    0 => ("{whole}{mark}{part % 10}", 1000 * whole + 100 * (part % 10))
    1 => ("{whole}{mark}{(part % 100).zero_pad(2)}", 1000 * whole + 10 * (part % 100))
    2 => ("0{mark}{part}", part)
    3 if unit.has_thousands => ("{whole},{part}", 1000 * (1000 * whole + part))
    3 => ("{whole}.{part}", 1000 * whole + part)
    4 => ("{whole}{other_mark}{part}{mark}5", 1000 * (1000 * whole + part) + 500)
    5 => ("{whole}{part}", 1000 * (1000 * whole + part))
    6 => ("{whole} 3/4", 1000 * whole + 750)
    7 => ("{whole}-1/8", 1000 * whole + 125)
    8 => ("{whole}½", 1000 * whole + 500)
    9 => ("1/4", 250)
    else => ("{whole}", 1000 * whole)
  }
}

// The readable total of this many thousandths of a unit, or why there's none.
fn readable(thousandths: Int, unit: Named) -> Text {
  exact = i128(thousandths) * unit.amount
  if exact % 1000 != 0 { return "not_whole" }
  digits = (Int.of(exact / 1000) else return "too_large").zero_pad(13)
  point = digits.size - 12
  number = "{digits[..point]}.{digits[point..]}"
  "{number.trim_end_chars("0").trim_suffix(".")} {unit.everyday}"
}

const names: List<Str> = [
  "Acme", "Crème Brûlée", "B12 Gin 40%", "Model 500L", "SKU 12-345G", "XR-20 30cm", "£9.99",
]

test "a package's total and spans are what its title was written from" (seed: u64) {
  var rng = random.new(seed)
  for unit in Named.all {
    (numeral, thousandths) = any_numeral(edit rng, unit)
    size = "{numeral}{["", " ", "-"][rng.below(3)]}{unit.text}"
    name = names[rng.below(names.size)]
    expect_answer("{name}, [{size}]", readable(thousandths, unit))

    // A size that's refused by itself is the only span.
    if readable(thousandths, unit) is "not_whole" | "too_large" { continue }

    (inner, outer) = (between(edit rng, 10, 48), between(edit rng, 2, 9))
    shapes: List<(Text, Int)> = [
      ("[{size}] ([{size}])", 1),
      ("[{inner} cans], [{size} total]", 1),
      ("[{inner} x {size}]", inner),
      ("[{size} × {inner}]", inner),
      ("[{size}] ([Pack of {inner}])", inner),
      ("[{inner} pods], [{size} each]", inner),
      ("[{inner} cans], [{size}] ([pack of {inner}])", inner),
      ("[{outer}x{inner}x{size}]", outer * inner),
      ("[{outer} x {inner} cans], [{size}]", outer * inner),
      ("[{outer} boxes of {inner} tins of {size}]", outer * inner),
      ("[Case of {outer}], [{inner} * {size}]", outer * inner),
    ]

    (marked, items) = shapes[rng.below(shapes.size)]
    expect_answer("{name}, {marked}", readable(items * thousandths, unit))
    expect_answer("{marked}, {name}", readable(items * thousandths, unit))
  }
}

type Tenths = Int where 20 <= it <= 999

test "a size in two units is counted once, unless they're too far apart" (
  tenths: Tenths,
  is_fluid: Bool,
) {
  unit = if is_fluid { Named.fluid_ounce } else { Named.ounce }
  us = "[{tenths / 10}.{tenths % 10} {each(unit.text, "oz")}]"

  // A label drops the decimals, which are under 2% of two ounces.
  metric = tenths * unit.amount / 10_000_000_000_000
  for (count, items) in [("", 1), (", [pack of 6]", 6)] {
    for stated in [metric, metric * 107 / 100, metric * 96 / 100] {
      expected = if stated == metric {
        "{items * metric} {unit.everyday}"
      } else {
        "conflicting_sizes"
      }

      expect_answer("Acme {us} ([{stated} {unit.everyday}]){count}", expected)
      expect_answer("Acme [{stated}{unit.everyday}] / {us}{count}", expected)
    }
  }
}

// Everyday packages, for other tests to add something to.
pub table Label | text: Str | other: Str   | amount: Int           | kind: Kind {
  can           | "330ml"   | "11.2 fl oz" | 330_000_000_000_000   | :volume
  bottle        | "1,5 L"   | "150cl"      | 1_500_000_000_000_000 | :volume
  jar           | "340 g"   | "12oz"       | 340_000_000_000_000   | :weight
  sack          | "80 oz"   | "5 lbs"      | 2_267_961_850_000_000 | :weight
}

pub type Packs = Int where 2 <= it <= 99
pub type Style = times_before | times_after | pack_before | cans_after | pack_of | restated

pub fn package(label: Label, packs: Packs, style: Style) -> Text {
  match style {
    :times_before => "{packs} x {label.text}"
    :times_after => "{label.text}×{packs}"
    :pack_before => "{packs}-Pack, {label.text}"
    :cans_after => "{label.text}, {packs} Cans"
    :pack_of => "{label.text} (Pack of {packs})"
    :restated => "{packs} pk {label.other} / {label.text}"
  }
}

test "a size that contradicts a known package sends it to review" (
  label: Label,
  packs: Packs,
  style: Style,
) {
  other = each("7 ml", "7 g", "999 L", "999 kg")
  text = package(label, packs, style)
  expect verdict("Acme {text}, {other}") == "conflicting_sizes"
  expect verdict("Acme {other}, {text}") == "conflicting_sizes"
}
