import ./bases { Bases }
import ./plain
import ./quotes { Priced }
import ./units { Amount }

// Returns what's printed with room for the fixed-width stores, once it's the same as without.
fn printed(print: fn(edit Output)) -> Text {
  var roomy = Output.new(), tight = Output.new()
  roomy.make_room(4096)
  print(edit roomy)
  print(edit tight)
  expect roomy.written() == tight.written()
  roomy.written().utf8_lossy()
}

fn expect_plain_total(total: Total) {
  expect printed((edit output) => output.add_columns(:total(total), "", 0, []))
    == "\t{plain.total_columns(total)}\t\t\n"
}

test "the readable size is the total, exactly" (amount: Amount, kind: Kind) {
  expect_plain_total(Total { amount, kind })
}

test "a total is printed whole, wherever its zeros are" {
  for kind in Kind.all {
    for high in 0..=18 {
      expect_plain_total(Total { amount: Int(10).pow(high), kind })
      for low in 0..high {
        expect_plain_total(Total { amount: 9 * Int(10).pow(high) + Int(10).pow(low), kind })
        expect_plain_total(Total { amount: Int(10).pow(high) - Int(10).pow(low), kind })
      }
    }
  }
}

test "a unit price has four decimals, whatever they are" {
  bases = Bases.new()
  for unit_price in 1..=20_000 {
    quote = Quote.priced(Priced { unit_price, basis: bases.of_kind(:items), by_count: none })
    var output = Output.new()
    output.add("\n")
    output.add_quote(quote)
    expect output.written().utf8_lossy()
      == "\t{unit_price / 10_000}.{(unit_price % 10_000).zero_pad(4)}\tct\t\n"
  }
}

test "line numbers count on through the thousands" {
  first = each(1, 998, 9998, 999_999_999_998)
  lines = printed((edit output) => {
    var number = LineNumber.new(first)
    for _ in 0..12 { output.add_line_number(edit number) }
  })

  expect lines == List.filled_by(12, index => "{first + index}").join("")
}

test "spans of any size and number quote their text, at any offset" {
  text = "abcdefg".repeat(165)
  (start, size) = (each(0, 9, 99, 967, 999, 1000, 1080), each(0, 1, 31, 32, 33, 64, 65))
  span = Span { start: start + 3, end: start + 3 + size }
  quoted = text[span.start..span.end]
  evidence = List.filled(each(1, 2, 9), Phrase { span })
  spans = evidence.map(_ => "{start}-{start + size}={quoted}").join(";")
  expect printed((edit output) => output.add_columns(:review(:bundle), text, 3, evidence))
    == "\t\t\t\tbundle\t{spans}\n"
  expect printed((edit output) => output.add_id(text[span.start..], size)) == quoted
}
