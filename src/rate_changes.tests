import server/scenarios { CommandResult }
import ./command_helpers { check_trace }

fn sure(column: Str, rate: Str) -> Duty { Duty { column, rate: :sure(rate) } }

fn is_unchanged(was: Rate, now: Rate) -> Bool {
  RatePair { column: "Rate", was, now }.is_unchanged()
}

test "the later code's columns come first, as it prints them" {
  was = [sure("Special", "1%"), sure("GENERAL  RATE", "2%"), sure("Excise", "3%")]
  now = [sure("Preferential", "4%"), sure("General rate", "5%")]
  expect pair_rates(was, now) == [
    RatePair { column: "Preferential", was: :absent, now: :sure("4%") },
    RatePair { column: "General rate", was: :sure("2%"), now: :sure("5%") },
    RatePair { column: "Special", was: :sure("1%"), now: :absent },
    RatePair { column: "Excise", was: :sure("3%"), now: :absent },
  ]
}

test "columns with one name are paired in printed order, empty or not" {
  second = Duty { ..sure("Rate", "2%"), twins_before: 1 }
  was = [sure("Rate", "1%"), second]
  expect pair_rates(was, [sure("Rate", "2%")]) == [
    RatePair { column: "Rate", was: :sure("1%"), now: :sure("2%") },
    RatePair { column: "Rate", was: :sure("2%"), now: :absent },
  ]
  expect pair_rates(was, [second]) == [
    RatePair { column: "Rate", was: :sure("2%"), now: :sure("2%") },
    RatePair { column: "Rate", was: :sure("1%"), now: :absent },
  ]
}

test "case and spacing are no change to a rate or a column's name, and anything else is" {
  (a, b, is_same) = each(
    ("FREE", "Free", true),
    ("12% + 3 €/kg", "12%+3 €/KG", true),
    ("EXONÉRÉ", "Exonéré", true),
    ("2.5%", "25%", false),
    ("2.5%", "2,5%", false),
    ("Free (1)", "Free (2)", false),
    ("Free", "Free.", false),
    ("Non-EU", "Non EU", false),
    ("1-5%", "1–5%", false),
  )
  expect is_unchanged(:sure(a), :sure(b)) == is_same
  expect pair_rates([sure(a, "5%")], [sure(b, "5%")]).size == if is_same { 1 } else { 2 }
}

test "an uncertain or missing rate matches nothing" {
  doubtful = each(Rate.uncertain("5%", :adrift), :absent)
  other = each(doubtful, :sure("5%"), :sure("none"), :sure("UNCERTAIN"))
  expect not is_unchanged(doubtful, other) and not is_unchanged(other, doubtful)
}

test "no uncertain rate is traced as unchanged" with scenarios {
  earlier = """
    Code         Description                   Rate
    0406         Cheese:
    0406 10 00   - Fresh (1)                   12% + 3 €/kg
    0406 20 00   - Grated                      FREE
    0406 30 00   - Processed                   10% +
    0406 40 00   - Blue-veined                 5 €/kg
    """
  later = """
    Code         Description                   Rate                Preferential
    0406         Cheese:
    0406 10 00   - Fresh (2)                   12%+3 €/kg          Free
    0406 20 00   - Grated                      Free                Free
    0406 30 00   - Processed                   10% +               4%
    0406 40 00   - Blue-veined                 5 €/kg              4%
    """
  expected = """
    0406 10 00  kept
      to 0406 10 00: Cheese > Fresh (2)
        Rate: 12%+3 €/kg
        Preferential: none -> Free

    0406 20 00  kept
      to 0406 20 00: Cheese > Grated
        Rate: Free
        Preferential: none -> Free

    0406 30 00  kept
      to 0406 30 00: Cheese > Processed
        Rate: UNCERTAIN -> UNCERTAIN
        Preferential: none -> 4%
      CHECK old line 5: the rate "10% +" may go on beside the entry below, or is cut short
      CHECK new line 5: the rate "10% +" may go on beside the entry below, or is cut short

    0406 40 00  kept
      to 0406 40 00: Cheese > Blue-veined
        Rate: UNCERTAIN -> UNCERTAIN
        Preferential: none -> 4%
      CHECK old line 6: the rate "5 €/kg" may have begun beside the entry above
      CHECK new line 6: the rate "5 €/kg" may have begun beside the entry above

    """
  flags = """
    @:5: the rate "10% +" may go on beside the entry below, or is cut short
    @:6: the rate "5 €/kg" may have begun beside the entry above

    """
  stderr = flags.replace("@", "old") + flags.replace("@", "new")
  check_trace(earlier, later, CommandResult { exit_code: 1, stdout: expected, stderr })
}

test "a rate that moves between two columns with one name has arrows" with scenarios {
  earlier = """
    Code         Description                       Rate    Rate
    0101 00 00   Horses                            5%
    0102 00 00   Cattle                            7%      2%
    """
  later = """
    Code         Description                       Rate    Rate
    0101 00 00   Horses                                    5%
    0102 00 00   Cattle                            7%      2%
    """
  expected = """
    0101 00 00  kept
      to 0101 00 00: Horses
        Rate: none -> 5%
        Rate: 5% -> none

    """
  check_trace(earlier, later, CommandResult { stdout: expected }, "--changed")
}
