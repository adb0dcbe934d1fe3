fn meaning(text: Str, digits: Str) -> Meaning {
  Schedule.read(text).meanings.get(digits.bytes) else panic("the code is there")
}

fn steps(text: Str, digits: Str) -> List<Text> {
  meaning(text, digits).steps
    .map(step => ([step.text] + step.excludes.map(each => each.text)).join(" not "))
}

const animals = """
  0101        Horses and asses:
              - Horses:
  0101.21.00  - - Pure-bred
  0101.29     - - Other:
  0101.29.10  - - - For slaughter
  0101.29.90  - - - Other
  0101.30.00  - Asses
  0101.90.00  - Other
  0106        Other live animals.
  0201        Beef
  0208        Other meat
  """

test "Other excludes its earlier siblings, and inherits" {
  expect steps(animals, "01012990")
    == ["Horses and asses", "Horses", "Other not Pure-bred", "Other not For slaughter"]
  expect steps(animals, "01012910")
    == ["Horses and asses", "Horses", "Other not Pure-bred", "For slaughter"]
  expect steps(animals, "01019000") == ["Horses and asses", "Other not Horses not Asses"]
  expect Schedule.read(animals).flags == []
}

test "a heading called Other excludes only its own chapter's" {
  expect steps(animals, "0106") == ["Other live animals not Horses and asses"]
  expect steps(animals, "0208") == ["Other meat not Beef"]
}

test "a code that's printed twice is listed once" {
  twice = "0101   Horses\n01.01  Asses"
  expect Schedule.read(twice).meanings.size == 1
  expect steps(twice, "0101") == ["Horses"]
}

test "a flag reaches the codes that rest on its entry, and no others" {
  misprinted = animals.replace("- - Pure-bred", "- - - Pure-bred")
  flagged = Schedule.read(misprinted).meanings.values().filter(each => not each.flags.is_empty())
  expect flagged.map(each => each.code.printed)
    == ["0101.21.00", "0101.29", "0101.29.10", "0101.29.90", "0101.90.00", "0106"]
}
