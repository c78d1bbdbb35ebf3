// The units that a size can be stated in, and their exact values.

// What a total measures. Totals are whole numbers of the `smallest` unit. People read them in the
// `everyday` unit, which is 10^`places` times as large.
pub table Kind | smallest: Str | everyday: Str | places: Size {
  weight       | "pg"          | "g"           | 12
  volume       | "fL"          | "ml"          | 12
  items        | "item"        | "ct"          | 0
}

// Sizes on one scale convert to each other without rounding, so a label has no excuse for a
// difference between them. All metric units share scale 0, and finer US units come first.
pub const scale_count = 7
pub type Scale = Int where 0 <= it < scale_count

// A whole number of the smallest unit.
pub type Amount = Int where it >= 1

// The US values are the legal definitions: a pound is 453.59237 g, and a gallon is 3.785411784 l.
pub table Unit | kind: Kind | scale: Scale | amount: Amount        | hundredth: Amount {
  milligram    | :weight    | 0            | 1_000_000_000         | 10_000_000
  gram         | :weight    | 0            | 1_000_000_000_000     | 10_000_000_000
  kilogram     | :weight    | 0            | 1_000_000_000_000_000 | 10_000_000_000_000
  ounce        | :weight    | 1            | 28_349_523_125_000    | 283_495_231_250
  pound        | :weight    | 2            | 453_592_370_000_000   | 4_535_923_700_000
  milliliter   | :volume    | 0            | 1_000_000_000_000     | 10_000_000_000
  centiliter   | :volume    | 0            | 10_000_000_000_000    | 100_000_000_000
  deciliter    | :volume    | 0            | 100_000_000_000_000   | 1_000_000_000_000
  liter        | :volume    | 0            | 1_000_000_000_000_000 | 10_000_000_000_000
  fluid_ounce  | :volume    | 3            | 29_573_529_562_500    | 295_735_295_625
  pint         | :volume    | 4            | 473_176_473_000_000   | 4_731_764_730_000
  quart        | :volume    | 5            | 946_352_946_000_000   | 9_463_529_460_000
  gallon       | :volume    | 6            | 3_785_411_784_000_000 | 37_854_117_840_000
}

expect Unit.all.all(unit => unit.amount == 100 * unit.hundredth)
expect Unit.pound.amount == 16 * Unit.ounce.amount
expect Unit.pint.amount == 16 * Unit.fluid_ounce.amount
expect Unit.quart.amount == 2 * Unit.pint.amount
expect Unit.gallon.amount == 4 * Unit.quart.amount
expect Unit.gallon.amount == 231 * 254 * 254 * 254 * 1_000_000  // 231 cubic inches
