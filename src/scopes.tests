import ./answers { verdict }

test verdict {
  "Cola 6 cans 330ml total 1.98 L"        => "1980 ml"
  "Cola 6 cans 330ml total of 1.98 L"     => "1980 ml"
  "Cola 2 cans total of 660ml, pack of 3" => "660 ml"
  "Wipes, pack of 2, 100 ct Total Care"   => "unclear_counts"
  "Twirl twin packs of 34g"               => "68 g"
  "Twirl 34g x double pack"               => "68 g"
}

test "a size that's called the total isn't multiplied again" {
  expect verdict("Beans 6 cans, 2400g total weight") == "2400 g"
  expect verdict("Beans 6 cans, Total Net Wt. 2400g") == "2400 g"
  expect verdict("Beans 6 cans, Total Weight - 2400g") == "2400 g"
  expect verdict("Beans 6 cans, 2400g (total)") == "each_or_total"
}
