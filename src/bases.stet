// What a unit price is per, for each kind of total.
import ./units { Amount, Kind, Unit }

// `amount` is in the kind's smallest unit, and `text` is how it was written.
pub data Basis { kind: Kind, amount: Amount, text: Text }

pub type Bases { by_kind: [Basis; Kind.all.size] }
  claim every at, basis in @by_kind { Int(basis.kind) == at }

pub fn Bases.new() -> Bases {
  Bases {
    by_kind: [
      Basis { kind: :weight, amount: Unit.kilogram.amount, text: "kg" },
      Basis { kind: :volume, amount: Unit.liter.amount, text: "l" },
      Basis { kind: :items, amount: 1, text: "ct" },
    ],
  }
}

pub fn Bases.of_kind(self, kind: Kind) -> read Basis {
  claim result.kind == kind

  @by_kind[Int(kind)]
}

// Reads a list such as "100g,floz". A kind that it doesn't name keeps its default.
pub fn Bases.parse(list: Str) -> Bases? {
  var bases = Bases.new(), is_named = [false; Kind.all.size]
  for text in list.split(',') {
    basis = try parse_basis(text)
    at = Int(basis.kind)
    if is_named[at] { return none }
    is_named[at] = true
    bases.by_kind[at] = basis
  }

  bases
}

// The units that a basis can have, each named as it's written.
table Per | unit: Unit? {
  g       | :gram
  kg      | :kilogram
  oz      | :ounce
  lb      | :pound
  ml      | :milliliter
  l       | :liter
  floz    | :fluid_ounce
  pint    | :pint
  qt      | :quart
  gal     | :gallon
  ct      | none
}

type Multiple = Int where 1 <= it <= 1000

fn parse_basis(text: Str) -> Basis? {
  name = text.trim_start_chars(ascii_set("0123456789"))
  per = try Per.from_name(name)
  digits = text[..text.size - name.size]
  if digits.starts_with("0") { return none }

  number: Multiple = if digits.is_empty() {
    1
  } else {
    try Multiple.of(try digits.parse_digits(10))
  }

  match per.unit {
    some(unit) => Basis { kind: unit.kind, amount: number * unit.amount, text }
    none => Basis { kind: :items, amount: number, text }
  }
}
