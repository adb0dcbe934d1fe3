fn beside(pieces: [Text]) -> Printed { Printed { pieces } }

test "a rate that wraps beside its own entry is joined" {
  expect settle([beside(["12.8% +", "176.8", "EUR/100 kg"]), beside([]), beside(["5%"])])
    == [:sure("12.8% + 176.8 EUR/100 kg"), :absent, :sure("5%")]
}

test "a rate that crosses into the next entry is given to neither" {
  (first, second) = each(("5% +", "3 EUR/kg"), ("5%", "+ 3 EUR/kg"), ("3 EUR", "per kg"))
  expect settle([beside([first]), beside([second])])
    == [:uncertain(first, :runs_below), :uncertain(second, :began_above)]
}

test "the rates that a long one pushes down are withheld until the column catches up" {
  column = [
    beside(["5% +"]),
    beside(["3 EUR/kg"]),
    beside(["6%"]),
    beside(["7%"]),
    beside([]),
    beside(["9%"]),
  ]
  expect settle(column)[2..]
    == [:uncertain("6%", :pushed_down), :uncertain("7%", :pushed_down), :absent, :sure("9%")]
}

test "text that an entry can't account for may be the start of the next rate" {
  (above, doubt) = each(
    (beside(["Free", "5%"]), Doubt.several),
    (Printed { pieces: ["5%"], is_beside_heading: true }, Doubt.on_a_heading),
    (Printed { pieces: ["5%"], starts_below_description: true }, Doubt.adrift),
  )
  expect settle([above, beside(["3 EUR/kg"])])
    == [:uncertain(above.text(), doubt), :uncertain("3 EUR/kg", :began_above)]
}

test "the end of an earlier rate, beside a heading, doesn't spoil the first rate under it" {
  heading = Printed { pieces: ["per kg"], is_beside_heading: true }
  expect settle([beside(["3 EUR"]), heading, beside(["Free"])])[2] == :sure("Free")
}

test "a disturbed rate is withheld" {
  expect settle([Printed { pieces: ["5%"], is_disturbed: true }]) == [:uncertain("5%", :disturbed)]
}

test "the end of a rate isn't given to the next entry, where it can't be a rate by itself" {
  (first, second) = each(("35 €/1", "000 p/st"), ("25% or 200", "Yen/kg"), ("10% or US$", "3/kg"))
  expect settle([beside([first]), beside([second])])
    == [:uncertain(first, :runs_below), :uncertain(second, :began_above)]
}
