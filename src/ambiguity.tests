import ./answers { expect_answer, verdict }

test "one pack's total isn't taken for all" {
  expect_answer("Tea [80 bags] [250g total] ([Pack of 2])", "each_or_total")
  expect_answer("Colgate [Total Net Wt 6 oz] ([Pack of 2])", "each_or_total")
  expect_answer("Tea [80 bags] ([Pack of 2]) [500g total]", "500 g")
  expect_answer("Beans [400g each], [1600g total] ([Pack of 4])", "1600 g")
  expect_answer("Tea [80 bags] [250g total] ([Pack of 1])", "250 g")
}
