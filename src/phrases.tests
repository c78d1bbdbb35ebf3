import ./answers { expect_verdict, further_in, verdict }
import ./scan { Masks }

fn phrases(text: Str) -> Text {
  (found, moved) = (phrases_from(text, 0), further_in(text))
  expect phrases_from(moved, moved.size - text.size) == found
  found
}

fn phrases_from(text: Str, start: Size) -> Text {
  scan = Masks.new(text)
  var reader = Reader.new(), cursor = Cursor.new(scan)
  title = Title { scan, original: text, start, end: text.size }
  reader.read(title, title.cues(edit cursor), edit cursor) catch doubt {
    return "{doubt.reason}: {text[doubt.span.start..doubt.span.end]}"
  }

  reader.found
    .map(phrase => {
      count = phrase.count.map(count => " {count.number} {count.level}") else ""
      unit = phrase.measure.map(measure => " {measure.unit}") else ""
      "[{text[phrase.span.start..phrase.span.end]}]{count}{unit}"
    })
    .join(", ")
}

test phrases {
  "2 x 6 cans, 330ml, model 500"            => "[2 x 6 cans] 12 container, [330ml] milliliter"
  "Cola 2X6×33CL"                           => "[2X6×33CL] 12 container centiliter"
  "Cola 330mlx6"                            => "[330mlx6] 6 container milliliter"
  "Cola 12 Fl. Oz. * 24"                    => "[12 Fl. Oz. * 24] 24 container fluid_ounce"
  "Tea, 2 boxes of 80 bags"                 => "[2 boxes of 80 bags] 160 piece"
  "Cola 330ml x 24 £9"                      => "[330ml x 24] 24 container milliliter"
  "Soap 12-pack"                            => "[12-pack] 12 container"
  "Liners 50 x 60cm 20 pcs"                 => "[20 pcs] 20 piece"
  "B12 RX500g 500GB 4x4 40% 60 gélules 2L3" => ""
  "Rice 2.5 x 500g"                         => "unclear_number: 2.5 x 500g"
  "Rice 1kg x 500g"                         => "conflicting_sizes: 1kg x 500g"
}

test "model numbers, prices and other numbers aren't quantities" {
  expect phrases(
    each(
      "Model 500L",
      "Model: 12 cans",
      "No. 5 bottles",
      "Omega-3 capsules",
      "#10 cans",
      "XR-500L",
      "€5 bars",
      "Phone 5G",
      "Mouse 2.4G",
      "20g protein",
      "99.99g protein",
      "0g sugar",
      "0.25g fat",
      "1.5g of sugar",
      "200mg caffeine",
      "5mg/ml",
      "80 g/m2",
      "up to 20 kg",
      "per 100g",
    )
  ) == ""
}

test "sizes that only resemble those are still read" {
  expect phrases("Oil-500ml") == "[500ml] milliliter"
  expect phrases("Yeast 5g") == "[5g] gram"
  expect phrases("150.5g sugar") == "[150.5g] gram"
  expect phrases("1,000g sugar") == "[1,000g] gram"
  expect phrases("100g sugar") == "[100g] gram"
  expect phrases("500g sugar") == "[500g] gram"
  expect phrases("500g/17.6oz") == "[500g] gram, [17.6oz] ounce"
  expect phrases("Diet 7 Up 6 x 330ml") == "[6 x 330ml] 6 container milliliter"
  expect phrases("Diet 7 Up 330ml") == "[330ml] milliliter"
}

test "words before a number, or a loose x, make it a count" {
  expect phrases("Soap (Pack of 6)") == "[Pack of 6] 6 outer"
  expect phrases("soap-pack-of-6") == "[pack-of-6] 6 outer"
  expect phrases("Soap, Qty: 6") == "[Qty: 6] 6 outer"
  expect phrases("Box of 24 truffles") == "[Box of 24] 24 piece"
  expect phrases("Gloves 100/box") == "[100/box] 100 piece"
  expect phrases("Gloves, 24 per case") == "[24 per case] 24 piece"
  expect phrases("Pack of 6 cans") == "[6 cans] 6 container"
  expect phrases("Pack of 4 x 330ml") == "[Pack of 4 x 330ml] 4 container milliliter"
  expect phrases("Acme 500 Pack of 2") == "[Pack of 2] 2 outer"
  expect phrases("6 pack of 330ml") == "[6 pack of 330ml] 6 container milliliter"
  expect phrases("Cola x12") == "[x12] 12 outer"
  expect phrases("2x Cola") == "[2x] 2 outer"
  expect phrases("Cola 12 x") == "[12 x] 12 outer"
  expect phrases("Model X500") == ""
}

test "a tablet's dose isn't multiplied into a weight" {
  expect verdict("Paracetamol 500mg Tablets x 16") == "16 ct"
  expect verdict("Paracetamol 16 x 500mg tablets") == "16 ct"
  expect verdict("Paracetamol Tablets 500mg, Pack of 16") == "16 ct"
}

type Dose = Int where 1 <= it <= 999
type Tablets = Int where 2 <= it <= 999

test "milligrams beside pieces are a dose, wherever the count is" (dose: Dose, count: Tablets) {
  for pieces in ["tablets", "Caps", "softgels", "capsules", "batteries"] {
    for title in [
      "{dose}mg, {count} {pieces}",
      "{count} {pieces} x {dose}mg",
      "{count} x {dose}mg {pieces}",
      "{dose}mg {pieces} x {count}",
      "{dose} mg {pieces} (Pack of {count})",
      "{pieces} {dose}mg x {count}",
      "{pieces} {dose}mg, pack of {count}",
      "{count} pack {dose}mg {pieces}",
    ] {
      expect_verdict("Acme {title}", "{count} ct")
    }

    expect verdict("Acme {dose}mg {pieces}") == "no_quantity"
  }
}
