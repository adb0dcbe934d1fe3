const whole_rates: List<Text> = [
  "Free",
  "free",
  "12.8",
  "—",
  "6.5%",
  "EUR 5/kg",
  "$1.50 each",
  "Rs. 100 per kg",
  "22 €",
  "12.8% + 176.8 EUR/100 kg net",
  "10.2 + 93,1 € / 100 kg",
  "5% + EUR 3 per 100 KG",
  "10% or $2.50/kg, whichever is higher",
  "18.4 MIN 22 EUR/100 kg MAX 24 EUR/100 kg",
  "Free (A+, AU, BH)",
  "4.4¢/kg on drained weight",
  "15% ad valorem",
  "The greater of 5% or $2/kg",
]

fn check_every_break(rate: Str) {
  expect not continues_a_rate(rate) and not is_unfinished(rate)

  words = rate.words().list()
  for at in 1..words.size {
    expect is_unfinished(words[..at].join(" ")) or continues_a_rate(words[at..].join(" "))
  }
}

test "a whole rate is seen to be whole, and a break anywhere in it is seen to be a break" {
  for rate in whole_rates { check_every_break(rate) }
}

test "so is a compound rate, whatever its joining words, currency and unit" {
  joint = each("+", "or", "less", "minus", "at least", "but not exceeding", "but not over", "MIN")
  amount = each("3 EUR", "200 Yen", "3 KES", "US$ 3", "NZ$3", "KES 50", "Rs. 25")
  unit = each("/kg", "/100 kg", "/1 000 p/st", " per kg", " per 1 000 items")
  if joint == "+" and amount == "KES 50" { return }  // "5% + KES" reads as "5% + VAT" does.
  check_every_break("5% {joint} {amount}{unit}")
}

test "a whole rate may end in a word or a bare figure" {
  rate = each(
    "9 + EA",
    "5% or NIL",
    "5% on 3 kg or less",
    "5% + VAT",
    "5% or 3¢, whichever is less",
    "0.5 € MAX 4.6",
    "14¢/1000",
    "N/A",
  )
  check_every_break(rate)
}

test ends_in_amount {
  "5%"             => true
  "5% +"           => true
  "Free (1)"       => true
  "3 EUR"          => true
  "3 EUR/kg"       => true
  "3 EUR/100 kg"   => true
  "2 EUR per head" => true
  "5% until"       => false
  "5% to 1 May"    => false
  "5% to May 1,"   => false
  "5% to 31.12."   => false
  "5% to 31/12/"   => false
}

test leads_to_date {
  "5% to 1 May"  => true
  "5% to Dec."   => true
  "5% TILL"      => true
  "5% to 31.12." => true
  "5% ad val."   => false
  "See note 3."  => false
}
