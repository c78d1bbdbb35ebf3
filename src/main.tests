// These tests run the real main on a simulated machine.
import server/scenarios { CommandResult, run_command, start_command }

const title = "2 x 6 cans, 330ml, model 500\n"
const row = "\t3960000000000000\tfL\t3960 ml\t\t0-10=2 x 6 cans;12-17=330ml\n"

fn with_tool(scene: fn()) {
  scenarios.run(main, autostart: false, files: [("in", title)], scene)
}

test "titles come from a file or standard input" with scenarios {
  with_tool(() => {
    expected = CommandResult { stdout: "{rows.header}1{row}" }
    expect run_command("in") == expected
    expect run_command("-", input: title) == expected
    expect run_command("", input: "\u{feff}{title}") == expected
    expect run_command("--ids", input: "A7\t{title}").stdout == "{rows.header}A7{row}"
    expect run_command("", input: "") == CommandResult { stdout: rows.header }
  })
}

test "a file may have a byte-order mark, CR LF, blank lines and no last newline" with scenarios {
  expected = """
    1\t500000000000000\tpg\t500 g\t\t5-9=500g
    2\t\t\t\tno_quantity\t
    3\t1980000000000000\tfL\t1980 ml\t\t5-14=6 x 330ml
    4\t12\titem\t12 ct\t\t5-10=12 ct

    """

  with_tool(() => {
    scenarios.write_file("titles.txt", "\u{feff}Rice 500g\r\n\r\nCola 6 x 330ml\r\nEggs 12 ct")
    expect run_command("titles.txt") == CommandResult { stdout: "{rows.header}{expected}" }
  })
}

test "an id may be empty or look like a quantity, and a line needs its tab" with scenarios {
  expected = """
    6 x\t330000000000000\tfL\t330 ml\t\t0-5=330ml
    500g\t\t\t\tno_title\t
    \t2\titem\t2 ct\t\t5-9=2 pk

    """

  with_tool(() => {
    expect run_command("--ids -", input: "6 x\t330ml Cola\n500g\n\tSoap 2 pk\n")
      == CommandResult { stdout: "{rows.header}{expected}" }
  })
}

test "rows keep their order and numbers from one batch to the next" with scenarios {
  count = 400_000 / title.size
  var expected = "{rows.header}"
  for line in 1..=count { expected.add("{line}{row}") }
  with_tool(() => {
    expect run_command("", input: title.repeat(count)).stdout == expected
  })
}

test "input that can't be read, and output that's lost, have their own exit codes" with scenarios {
  with_tool(() => {
    expect run_command("x")
      == CommandResult { exit_code: 2, stderr: "pack-sizes: \"x\": no such file or folder\n" }

    expect run_command("in --wrong").exit_code == 2

    process = start_command("in")
    process.close_output()
    expect process.wait_for_exit(1m) == 3
  })
}

fn expect_priced(args: Str, input: Str, expected: Str) {
  header = "id\ttotal\tunit\treadable\treview\tspans\tunit_price\tper\tprice_note\n"
  with_tool(() => {
    expect run_command(args, input: input) == CommandResult { stdout: "{header}{expected}" }
  })
}

test "--prices adds a unit price to each row" with scenarios {
  input = """
    7.92\t2 x 6 cans, 330ml, model 500
    1.29\tBeans 12 oz (340 g)
    4.99\tCereal 18 oz
    21.49\tLaundry Pods 81 count
    3 for 10.00\tRice 500g
    2.50\tRice 500g 1kg
    12\toz Tumbler

    """

  expect_priced("--prices", input, """
    1\t3960000000000000\tfL\t3960 ml\t\t0-10=2 x 6 cans;12-17=330ml\t2.0000\tl\t
    2\t340000000000000\tpg\t340 g\t\t6-11=12 oz;13-18=340 g\t3.7941\tkg\t
    3\t510291416250000\tpg\t510.29141625 g\t\t7-12=18 oz\t9.7787\tkg\t
    4\t81\titem\t81 ct\t\t13-21=81 count\t0.2653\tct\t
    5\t500000000000000\tpg\t500 g\t\t5-9=500g\t6.6667\tkg\t
    6\t\t\t\tconflicting_sizes\t5-9=500g;10-13=1kg\t\t\tno_total
    7\t\t\t\tno_quantity\t\t\t\tno_total

    """)
}

test "a bad price leaves the total, and the exit code" with scenarios {
  input = """
    2\tRice 500g
    2.5\tRice 500g
    2,50\tRice 500g
    $2.50\tRice 500g
    €2,50\tRice 500g
    2 for £5\tRice 500g
    \tRice 500g
    0.00\tRice 500g
    1,299\tRice 500g
    2.\tRice 500g
    .50\tRice 500g
     2.50\tRice 500g
    -2.50\tRice 500g
    1 for 2.50\tRice 500g
    100 for 250\tRice 500g
    1000000000\tRice 500g
    free\tRice 500g 1kg

    """

  expect_priced("--prices", input, """
    1\t500000000000000\tpg\t500 g\t\t5-9=500g\t4.0000\tkg\t
    2\t500000000000000\tpg\t500 g\t\t5-9=500g\t5.0000\tkg\t
    3\t500000000000000\tpg\t500 g\t\t5-9=500g\t5.0000\tkg\t
    4\t500000000000000\tpg\t500 g\t\t5-9=500g\t5.0000\tkg\t
    5\t500000000000000\tpg\t500 g\t\t5-9=500g\t5.0000\tkg\t
    6\t500000000000000\tpg\t500 g\t\t5-9=500g\t5.0000\tkg\t
    7\t500000000000000\tpg\t500 g\t\t5-9=500g\t\t\tbad_price
    8\t500000000000000\tpg\t500 g\t\t5-9=500g\t\t\tbad_price
    9\t500000000000000\tpg\t500 g\t\t5-9=500g\t\t\tbad_price
    10\t500000000000000\tpg\t500 g\t\t5-9=500g\t\t\tbad_price
    11\t500000000000000\tpg\t500 g\t\t5-9=500g\t\t\tbad_price
    12\t500000000000000\tpg\t500 g\t\t5-9=500g\t\t\tbad_price
    13\t500000000000000\tpg\t500 g\t\t5-9=500g\t\t\tbad_price
    14\t500000000000000\tpg\t500 g\t\t5-9=500g\t\t\tbad_price
    15\t500000000000000\tpg\t500 g\t\t5-9=500g\t\t\tbad_price
    16\t500000000000000\tpg\t500 g\t\t5-9=500g\t\t\tbad_price
    17\t\t\t\tconflicting_sizes\t5-9=500g;10-13=1kg\t\t\tno_total

    """)
}

test "with ids, the price is second, and a line needs two tabs" with scenarios {
  input = """
    A-1\t£1.75\tCrème fraîche 350ml\r
    A-2\t2.50
    A-3

    A-5\t\tRice 500g
    A-6\t2.50\t
    A-7\t2.50\tRice\t500g
    """

  expect_priced("--ids --prices", input, """
    A-1\t350000000000000\tfL\t350 ml\t\t16-21=350ml\t5.0000\tl\t
    A-2\t\t\t\tno_title\t\t\t\tno_total
    A-3\t\t\t\tno_title\t\t\t\tno_total
    \t\t\t\tno_title\t\t\t\tno_total
    A-5\t500000000000000\tpg\t500 g\t\t5-9=500g\t\t\tbad_price
    A-6\t\t\t\tno_quantity\t\t\t\tno_total
    A-7\t500000000000000\tpg\t500 g\t\t5-9=500g\t5.0000\tkg\t

    """)
}

test "--per replaces the bases" with scenarios {
  input = """
    4.99\tCereal 18 oz
    5.76\tSoda 12 fl oz (Pack of 8)
    21.49\tLaundry Pods 81 count
    1.29\tBeans 12 oz (340 g)
    3.20\tTea 80 bags 250g

    """

  expect_priced("--prices --per 100ct,oz,floz", input, """
    1\t510291416250000\tpg\t510.29141625 g\t\t7-12=18 oz\t0.2772\toz\t
    2\t2839058838000000\tfL\t2839.058838 ml\t\t5-13=12 fl oz;15-24=Pack of 8\t0.0600\tfloz\t
    3\t81\titem\t81 ct\t\t13-21=81 count\t26.5309\t100ct\t
    4\t340000000000000\tpg\t340 g\t\t6-11=12 oz;13-18=340 g\t0.1076\toz\t
    5\t\t\t\teach_or_total\t4-11=80 bags;12-16=250g\t4.0000\t100ct\t80 ct

    """)
}

test "a unit price is rounded once, and has to be in range" with scenarios {
  input = """
    0.01\tPins 200 count
    0.01\tPins 201 count
    1.01\tPins 8 count
    3 for 1.00\tSaffron 1g
    99 for 999999999.99\tSand 9000 kg
    999999999.99\tGold 100g
    500000000\tGold 50g
    7.92\t2 x 6 cans, 330ml, model 500

    """

  expect_priced("--prices --per 100g", input, """
    1\t200\titem\t200 ct\t\t5-14=200 count\t0.0001\tct\t
    2\t201\titem\t201 ct\t\t5-14=201 count\t\t\tout_of_range
    3\t8\titem\t8 ct\t\t5-12=8 count\t0.1263\tct\t
    4\t1000000000000\tpg\t1 g\t\t8-10=1g\t33.3333\t100g\t
    5\t9000000000000000000\tpg\t9000000 g\t\t5-12=9000 kg\t112.2334\t100g\t
    6\t100000000000000\tpg\t100 g\t\t5-9=100g\t999999999.9900\t100g\t
    7\t50000000000000\tpg\t50 g\t\t5-8=50g\t\t\tout_of_range
    8\t3960000000000000\tfL\t3960 ml\t\t0-10=2 x 6 cans;12-17=330ml\t2.0000\tl\t

    """)
}

test "a wrong --per is named, and nothing is printed" with scenarios {
  with_tool(() => {
    for args in ["--prices --per 100g,lb", "--prices --per=", "--prices --per", "--per kg"] {
      result = run_command(args, input: "2.50\tRice 500g\n")
      expect (result.exit_code, result.stdout) == (2, "")
      expect result.stderr.contains("--per")
    }

    expect run_command("--per kg", input: "Rice 500g\n").stderr.contains("--prices")
  })
}

test "a title in each_or_total is priced by count, if no other reason fits" with scenarios {
  input = """
    3.20\tTea 80 bags 250g
    6.00\tTea 80 bags 250g (Pack of 2)
    2 for 3.00\tTwirl 4 pack 136g
    n/a\tTea 80 bags 250g
    9.00\tShampoo 250g, Conditioner 250g, 4 pack
    3.20\tTea 80 bags 250g, 300g
    3.20\tTea 80 bags 250g total

    """

  expect_priced("--prices", input, """
    1\t\t\t\teach_or_total\t4-11=80 bags;12-16=250g\t0.0400\tct\t80 ct
    2\t\t\t\teach_or_total\t4-11=80 bags;12-16=250g;18-27=Pack of 2\t0.0375\tct\t160 ct
    3\t\t\t\teach_or_total\t6-12=4 pack;13-17=136g\t0.3750\tct\t4 ct
    4\t\t\t\teach_or_total\t4-11=80 bags;12-16=250g\t\t\tbad_price
    5\t\t\t\teach_or_total\t8-12=250g;26-30=250g;32-38=4 pack\t\t\tno_total
    6\t\t\t\tconflicting_sizes\t4-11=80 bags;12-16=250g;18-22=300g\t\t\tno_total
    7\t250000000000000\tpg\t250 g\t\t4-11=80 bags;12-22=250g total\t12.8000\tkg\t

    """)
}

fn expect_drinks(input: Str, expected: Str) {
  with_tool(() => {
    expect run_command("--drinks", input: input)
      == CommandResult { stdout: "{rows.header}{expected}" }
  })
}

test "--drinks reads ounces as fluid ones" with scenarios {
  input = """
    Cola 12 oz
    Pepsi 12pk 12oz cans
    Monster Energy 16 Ounce (Pack of 15)
    Cola 12 oz, 24 pack
    Café Latte 7.5 OZS
    Cola 6 x 12 oz (72 ounces)
    Cola 12 oz, six cans
    Cocoa Mix 12 oz

    """

  expect_drinks(input, """
    1\t354882354750000\tfL\t354.88235475 ml\t\t5-10=12 oz
    2\t4258588257000000\tfL\t4258.588257 ml\t\t6-10=12pk;11-20=12oz cans
    3\t7097647095000000\tfL\t7097.647095 ml\t\t15-23=16 Ounce;25-35=Pack of 15
    4\t8517176514000000\tfL\t8517.176514 ml\t\t5-10=12 oz;12-19=24 pack
    5\t221801471718750\tfL\t221.80147171875 ml\t\t12-19=7.5 OZS
    6\t2129294128500000\tfL\t2129.2941285 ml\t\t5-14=6 x 12 oz;16-25=72 ounces
    7\t2129294128500000\tfL\t2129.2941285 ml\t\t5-10=12 oz;12-20=six cans
    8\t354882354750000\tfL\t354.88235475 ml\t\t10-15=12 oz

    """)
}

test "--drinks keeps the reasons for review, other units and marked weights" with scenarios {
  input = """
    Cola 12 oz 20 oz
    Cola 12 oz, 24 count
    Syrup 1.125 oz
    Water 320000 oz
    Cola 12 fl oz
    Cola 6 x 330ml
    Coffee Beans 1kg
    Cocoa Mix, Net Wt 12 oz
    Cocoa Mix, Net Weight: 12 oz

    """

  expect_drinks(input, """
    1\t\t\t\tconflicting_sizes\t5-10=12 oz;11-16=20 oz
    2\t\t\t\teach_or_total\t5-10=12 oz;12-20=24 count
    3\t\t\t\tnot_whole\t6-14=1.125 oz
    4\t\t\t\ttoo_large\t6-15=320000 oz
    5\t354882354750000\tfL\t354.88235475 ml\t\t5-13=12 fl oz
    6\t1980000000000000\tfL\t1980 ml\t\t5-14=6 x 330ml
    7\t1000000000000000\tpg\t1000 g\t\t13-16=1kg
    8\t340194277500000\tpg\t340.1942775 g\t\t18-23=12 oz
    9\t340194277500000\tpg\t340.1942775 g\t\t23-28=12 oz

    """)
}

test "a drink is priced by volume, and the oz of --per is still a weight" with scenarios {
  input = """
    7.20\tPepsi 12pk 12oz cans
    2 for 3.00\tCola 12 oz
    3.00\tCocoa Mix, Net Wt 12 oz
    12.00\tCola 12 oz, 24 count

    """

  expect_priced("--drinks --prices --per oz,floz", input, """
    1\t4258588257000000\tfL\t4258.588257 ml\t\t6-10=12pk;11-20=12oz cans\t0.0500\tfloz\t
    2\t354882354750000\tfL\t354.88235475 ml\t\t5-10=12 oz\t0.1250\tfloz\t
    3\t340194277500000\tpg\t340.1942775 g\t\t18-23=12 oz\t0.2500\toz\t
    4\t\t\t\teach_or_total\t5-10=12 oz;12-20=24 count\t0.5000\tct\t24 ct

    """)
}

test "--drinks goes with ids and a file" with scenarios {
  expected = """
    D-1\t354882354750000\tfL\t354.88235475 ml\t\t5-10=12 oz\t3.5223\tl\t
    D-2\t354882354750000\tfL\t354.88235475 ml\t\t5-13=12 fl oz\t3.5223\tl\t

    """

  with_tool(() => {
    scenarios.write_file("drinks.tsv", "D-1\t1.25\tCola 12 oz\nD-2\t1.25\tCola 12 fl oz\n")
    expect run_command("--ids --prices --drinks drinks.tsv")
      == CommandResult { stdout: "{rows.priced_header}{expected}" }
  })
}
