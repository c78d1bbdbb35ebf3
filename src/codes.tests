// Labeled model numbers. leads.tests has the others.
import ./answers { answer, expect_verdict, verdict }

test "a labeled model number isn't a size" {
  expect answer("Air Fryer Model Number 500L") == "no_quantity"
  expect answer("Pump Model ABCD-500L") == "no_quantity"
  expect answer("Filter SKU 123-456G") == "no_quantity"
  expect answer("Filter #12-500G") == "no_quantity"
  expect answer("Olive Oil SKU 123-456G, 750ml") == "750 ml 24-29=750ml"
}

test "a model number ends at a space, and a label needn't have one" {
  expect verdict(
    each(
      "SKU 123-456G - 750ml",
      "SKU 123-456G—750ml",
      "SKU 123-456G,750ml",
      "750ml#ABCD-456G",
      "SKU ABCD.456G 750ml",
      "New Model - 750ml",
      "Model Paint 750ml",
      "Remodel Gel-750ml",
      "Oil 2# 750ml",
      "Scale Model Twin Pack 375ml",
      "Model Set of 3, 250ml",
      "SKU TWINPACK 750ml",
      "Model SKU 12-500G 750ml",
    )
  ) == "750 ml"

  expect verdict(each("Model 12 pack", "SKU ABCD-12 pack", "SKU AB-twin pack")) == "loose_number"
}

test "a model number isn't a size because of the mark after its label" {
  expect verdict(each("Pump SKU - 500L", "Pump SKU_500L", "Pump Model\u{2011}500L", "Pump ＃500L"))
    == "no_quantity"
  expect verdict("Pump Part Number 500L") == "no_quantity"
  expect verdict("Cola 330ml, Number: 6 cans") == "loose_number"
}

// Codes are strung together from parts that would mean something anywhere else in a title.
table CodePart | text: Str {
  digits       | "123"
  letters      | "ABCD"
  size         | "500L"
  decimal_size | "1.5kg"
  count        | "6PK"
  product      | "2x330ml"
  times        | "X"
  pack         | "PACK"
  twin         | "twin"
  six          | "SIX"
  label        | "NO"
}

table Joint           | text: Str {
  hyphen              | "-"
  non_breaking_hyphen | "\u{2011}"
  slash               | "/"
  underscore          | "_"
}

fn model_labels() -> List<Text> {
  var labels: List<Text> = ["#", "Item # ", "＃", "№ "]
  for name in ["Model", "sku", "MPN"] {
    for rest in [" ", ": ", ":", "-", " Number ", " number: ", " No. ", " No.", " no ", " #: "] {
      labels.push("{name}{rest}")
    }

    // Whatever joins the parts of a code may join it to its label.
    for joint in Joint.all { labels.push("{name}{joint.text}") }
    for rest in ["=", "：", "–", " № ", " Number - ", " No. – "] { labels.push("{name}{rest}") }
  }

  // Only "model" is also a word of ordinary names, which a dash may end.
  labels.extend(["SKU - ", "MPN – "])

  labels
}

test "a labeled model number changes nothing, whatever it's made of" (
  first: CodePart,
  more: List<(Joint, CodePart)>,
  last: (Joint, CodePart),
) {
  code = first.text
    + (more.first_items(2) + [last]).map(((joint, part)) => joint.text + part.text).join("")
  for label in model_labels() {
    expect_verdict("Acme {label}{code}", "no_quantity")
    expect_verdict("Acme {label}{code} 750ml", "750 ml")
    expect_verdict("Acme {label}{code}, 6 x 750ml", "4500 ml")
    expect_verdict("Acme 750ml ({label}{code})", "750 ml")
  }
}
