import ./plain
import ./units { Amount }

fn printed(print: fn(edit Output)) -> Text {
  var output = Output.new()
  print(edit output)
  output.written().utf8_lossy()
}

fn expect_plain_total(total: Total) {
  expect printed((edit output) => output.add_total(total)) == "\t{plain.total_columns(total)}\t\t"
}

test "the readable size is the total, exactly" (amount: Amount, kind: Kind) {
  expect_plain_total(Total { amount, kind })
}

test "a total is printed whole, wherever its zeros are" {
  for kind in Kind.all {
    for high in 0..=18 {
      expect_plain_total(Total { amount: Int(10).pow(high), kind })
      for low in 0..high {
        expect_plain_total(Total { amount: 9 * Int(10).pow(high) + Int(10).pow(low), kind })
        expect_plain_total(Total { amount: Int(10).pow(high) - Int(10).pow(low), kind })
      }
    }
  }
}

test "line numbers count on through the thousands" {
  first = each(1, 998, 9998, 999_999_999_998)
  var number = LineNumber.new(first)
  for line in first..first + 12 {
    expect printed((edit output) => output.add_line_number(edit number)) == "{line}"
  }
}

test "a span of any size quotes its text, at any offset" {
  text = "abcdefg".repeat(160)
  (start, size) = (each(0, 9, 99, 967, 999, 1000, 1080), each(0, 1, 32, 33))
  span = Span { start: start + 3, end: start + 3 + size }
  quoted = text[span.start..span.end]
  expect printed((edit output) => output.add_span(text, 3, span))
    == "{start}-{start + size}={quoted};"
  expect printed((edit output) => output.add_part(text, span.start, span.end)) == quoted
}
