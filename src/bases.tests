import ./answers { verdict }
import ./plain
import ./totals { Total }

fn listed(list: Str) -> Text? {
  (try Bases.parse(list)).by_kind.map(basis => basis.text).join(" ")
}

test "a list replaces the bases that it names, in any order" {
  expect listed("100g") == "100g l ct"
  expect listed("1ct,1000gal") == "kg 1000gal 1ct"
  expect listed(each("100g,floz,100ct", "100ct,100g,floz")) == "100g floz 100ct"
}

test "a basis is worth what it would be in a title" (number: Multiple) {
  for unit in "g kg oz lb ml l floz pint qt gal ct".words() {
    for (text, title) in [("{number}{unit}", "{number} {unit}"), ("{unit}", "1 {unit}")] {
      bases = Bases.parse(text) else panic("{text} was refused")
      basis = bases.by_kind.first_where(basis => basis.text == text) else panic("{text} was lost")
      columns = plain.total_columns(Total { amount: basis.amount, kind: basis.kind })
      expect columns.ends_with("\t{verdict(title)}")
    }
  }
}

test "any other list is refused" {
  bad_bases =
    "|100|0g|01g|1001g|99999999999999999999g|1.5kg|+1g|-1g|1 g| g|g |G|L|mg|cl|fl oz|g1|١g"
  for basis in bad_bases.split('|') {
    for list in ["{basis}", "ct,{basis}", "{basis},ct"] {
      expect (list, listed(list)) == (list, none)
    }
  }

  expect listed(each("100g,lb", "g,g", "oz,l,kg", "floz,ml", "ct,2ct", "g,l,ct,g", "g;l")) is none
}
