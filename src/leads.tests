// Model numbers that the word or sign before them gives away. codes.tests has the labeled codes.
import ./answers { expect_no_total, expect_verdict, readable, verdict }
import ./packages { Label, Packs, Style, package }

test "model numbers don't change a known package's total" (
  label: Label,
  packs: Packs,
  style: Style,
  model: u16,
) {
  name = each(
    "Model {model}",
    "No. {model}",
    "#{model}",
    "AB{model}",
    "XR-{model}L",
    "SKU: {model}g",
    "{model}XL",
  )
  text = package(label, packs, style)
  expected: Text = if label.kind == :weight and style is :pack_before | :restated {
    "each_or_total"
  } else {
    readable(packs * label.amount, label.kind)
  }

  expect verdict("Acme {text}") == expected
  expect verdict("Acme {name}, {text}") == expected
  expect verdict("Acme {text}, {name}") == expected
}

test "every way to write \"number\" makes a model number" (model: u16) {
  label = each("No.", "No", "Nr.", "Number", "number:", "№", "#")
  for owner in ["Part", "Item", "Catalog"] {
    expect_verdict("Acme {owner} {label} {model}L, 750ml", "750 ml")
  }
}

test "the end of a code with no label isn't a size" {
  expect verdict("Pump XR\u{2011}500L") == "no_quantity"
  expect verdict(each("Filter GM-500G", "Filter AB12-500G", "Filter Item No. 123-456G"))
    == "loose_number"
}

fn hyphens() -> List<Text> { ["-", "\u{2010}", "\u{2011}", "\u{2013}", "\u{2212}"] }

test "no two capitals and a hyphen let a code pass for a size" {
  capitals = "ABCDEFGHIJKLMNOPQRSTUVWXYZ".char_list().map(letter => "{letter}")
  first = each(capitals)
  for second in capitals + [""] {
    // These are ordinary words before a size.
    if first + second is "OF" | "WT" | "EA" | "TO" | "UP" { continue }
    for hyphen in hyphens() { expect_no_total("Pump {first}{second}{hyphen}500L") }
  }
}

test "nothing that a hyphen joins to a model number is a size or a count" (model: u16) {
  for start in ["AB", "XR-", "XR-20-", "No. ", "Ref ", "Ref: AB", "Item No.", "AB1."] {
    for hyphen in hyphens() {
      for end in ["500L", "1.5kg", "6PK", "2x330ml"] {
        expect_no_total("Pump {start}{model}{hyphen}{end}")
      }
    }
  }
}

test "a hyphen may still join a size to a quantity or a name" {
  for hyphen in hyphens() {
    for title in ["2 PK-250ML", "16.9 FL OZ-500ML", "250ML-2PK", "Oil-500ml", "Gel 30 CM-500ML"] {
      expect_verdict("Acme {title.replace("-", hyphen)}", "500 ml")
    }
  }
}
