const whole_rates: List<Text> = [
  "Free",
  "free",
  "12.8",
  "—",
  "6.5%",
  "EUR 5/kg",
  "$1.50 each",
  "Rs. 100 per kg",
  "22 €",
  "12.8% + 176.8 EUR/100 kg net",
  "10.2 + 93,1 € / 100 kg",
  "5% + EUR 3 per 100 KG",
  "10% or $2.50/kg, whichever is higher",
  "18.4 MIN 22 EUR/100 kg MAX 24 EUR/100 kg",
  "Free (A+, AU, BH)",
  "4.4¢/kg on drained weight",
  "15% ad valorem",
  "The greater of 5% or $2/kg",
]

test "a whole rate is seen to be whole, and a break anywhere in it is seen to be a break" {
  for rate in whole_rates {
    expect not continues_a_rate(rate) and not is_unfinished(rate)

    words = rate.words().list()
    for at in 1..words.size {
      expect is_unfinished(words[..at].join(" ")) or continues_a_rate(words[at..].join(" "))
    }
  }
}
