import ./scan { Masks }
import ./units { Unit }

fn outcome(text: Str) -> Outcome {
  scan = Masks.new(text)
  var judge = Judge.new()
  judge.decide(Title { scan, original: text, start: 0, end: text.size })
}

fn size(number: Int, unit: Unit) -> Outcome {
  :total(Total { amount: number * unit.amount, kind: unit.kind })
}

fn items(number: Int) -> Outcome { :total(Total { amount: number, kind: :items }) }

test "counts multiply sizes" {
  expect outcome("2 x 6 cans, 330ml, model 500") == size(3960, :milliliter)
  expect outcome("Cola 6 x 330ml (Pack of 4)") == size(7920, :milliliter)
  expect outcome("Beans 12 oz (340 g), Pack of 3") == size(1020, :gram)
  expect outcome("Cola 330ml cans x 12") == size(3960, :milliliter)
  expect outcome("Wipes 100 Count (Pack of 2)") == items(200)
}

test "a size is of each item or of the package, as the title says" {
  expect outcome("Yogurt 400g (4 x 100g)") == size(400, :gram)
  expect outcome("6 cans, 1.98 L total") == size(1980, :milliliter)
  expect outcome("6 cans, 1.98 L in total.") == size(1980, :milliliter)
  expect outcome("6 x 330ml total 1.98 L") == size(1980, :milliliter)
  expect outcome("80 bags, total weight 250g") == size(250, :gram)
  expect outcome("80 bags, Total: 250g") == size(250, :gram)
  expect outcome("24 pods, 12g each") == size(288, :gram)
  expect outcome("Soup 12 oz cans, 24 count") == size(288, :ounce)
  expect outcome("Wipes, pack of 2, 100 ct, 200 ct total") == items(200)
  expect outcome("Colgate Total 75ml") == size(75, :milliliter)
}

test "a size that could be of either goes to review" {
  expect outcome("80 bags 250g") == :review(:each_or_total)
  expect outcome("Colgate Total 75ml, pack of 2") == :review(:each_or_total)
  expect outcome("500ml Total Care, pack of 2") == :review(:each_or_total)
  expect outcome("Wipes, pack of 2, 200 ct total") == :review(:unclear_counts)
}
