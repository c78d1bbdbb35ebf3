import ./units { Amount }

fn rows_of(lines: [u8], has_ids: Bool = false) -> Text {
  rows(Batch { lines, first_line: 1, has_ids }).utf8_lossy()
}

test "a row has the total and its spans, or a reason" {
  expect rows_of("2 x 6 cans, 330ml, model 500\n\n500g 750g\r\nEggs 12 ct") == """
    1\t3960000000000000\tfL\t3960 ml\t\t0-10=2 x 6 cans;12-17=330ml
    2\t\t\t\tno_quantity\t
    3\t\t\t\tconflicting_sizes\t0-4=500g;5-9=750g
    4\t12\titem\t12 ct\t\t5-10=12 ct

    """
}

test "an id is copied, and never read as part of the title" {
  expect rows_of("6 x\t1 oz\n500g\n\t2 pk\n", true) == """
    6 x\t28349523125000\tpg\t28.349523125 g\t\t0-4=1 oz
    500g\t\t\t\tno_title\t
    \t2\titem\t2 ct\t\t0-4=2 pk

    """
}

test "a title in another encoding goes to review, and its neighbors don't" {
  lines = concat(["6 ", [0xd7], " 330ml\n1 ct\n"])
  expect rows_of(lines) == "1\t\t\t\tnot_utf8\t\n2\t1\titem\t1 ct\t\t0-4=1 ct\n"
}

test "the readable size is the total, exactly" (amount: Amount) {
  var out = List<u8>()
  add_total(edit out, Total { amount, kind: :weight })
  trillion = 1_000_000_000_000
  grams = "{amount / trillion}.{(amount % trillion).zero_pad(12)}".trim_end_chars("0")
  expect out.utf8_lossy() == "{amount}\tpg\t{grams.trim_suffix(".")} g"
}
