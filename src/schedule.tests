import server/scenarios { CommandResult, run_command }
import ./command_helpers { with_tool }

fn meaning(text: Str, digits: Str) -> Meaning {
  Schedule.read(text).meanings.get(digits.bytes) else panic("the code is there")
}

fn steps(text: Str, digits: Str) -> List<Text> {
  meaning(text, digits).steps
    .map(step => ([step.text] + step.excludes.map(each => each.text)).join(" not "))
}

const animals = """
  0101        Horses and asses:
              - Horses:
  0101.21.00  - - Pure-bred
  0101.29     - - Other:
  0101.29.10  - - - For slaughter
  0101.29.90  - - - Other
  0101.30.00  - Asses
  0101.90.00  - Other
  0106        Other live animals.
  0201        Beef
  0208        Other meat
  """

test "Other excludes its earlier siblings, and inherits" {
  expect steps(animals, "01012990")
    == ["Horses and asses", "Horses", "Other not Pure-bred", "Other not For slaughter"]
  expect steps(animals, "01012910")
    == ["Horses and asses", "Horses", "Other not Pure-bred", "For slaughter"]
  expect steps(animals, "01019000") == ["Horses and asses", "Other not Horses not Asses"]
  expect Schedule.read(animals).flags == []
}

test "a heading called Other excludes only its own chapter's" {
  expect steps(animals, "0106") == ["Other live animals not Horses and asses"]
  expect steps(animals, "0208") == ["Other meat not Beef"]
}

test "a code that's printed twice is listed once" {
  twice = "0101   Horses\n01.01  Asses"
  expect Schedule.read(twice).meanings.size == 1
  expect steps(twice, "0101") == ["Horses"]
}

test "a flag reaches the codes that rest on its entry, and no others" {
  misprinted = animals.replace("- - Pure-bred", "- - - Pure-bred")
  flagged = Schedule.read(misprinted).meanings.values().filter(each => not each.flags.is_empty())
  expect flagged.map(each => each.code.printed)
    == ["0101.21.00", "0101.29", "0101.29.10", "0101.29.90", "0101.90.00", "0106"]
}

test "a line that may be a heading is flagged as far as the next heading with no dashes" {
  doubtful = each("- Asses:", "         Asses")
  text = """
    Code     Description   Rate
    0101     Animals:
    0101.10  - Racers      4%
    0101.20  - Ponies      5%
    {doubtful}
    0101.30  - For work    6%
    0101.40  - For meat    7%
    0102     Cattle:
    0102.10  - Cows        8%
    0106     Other         9%
    """
  flagged = Schedule.read(text).meanings.values().filter(each => not each.flags.is_empty())
  expect flagged.map(each => each.code.printed) == ["0101.20", "0101.30", "0101.40", "0106"]
}

test "a figure that's left out can't be a heading" {
  text = "0101     Animals:\n0101.10  - Racers  4%\n7\n0101.20  - Ponies  5%\n0101.30  - Asses   6%"
  expect meaning(text, "010120").flags != [] and meaning(text, "010130").flags == []
}

test "a bare Other is no named alternative, whatever mark follows it" {
  other = each("Other:", "Other.", "Other:-", "Other-", "Other: (1)", "Other (a)")
  text = """
    0101        Animals:
    0101.10     - Racers
    0101.20     - {other}
    0101.20.10  - - Young
    0101.30     - Asses
    0101.90     - Other
    """
  expect steps(text, "010190") == ["Animals", "Other not Racers not Asses"]
  expect meaning(text, "01012010").flags == [Flag { line: 3, concern: :later_alternative(5) }]
}

test "Other than is just a name, even before a colon" {
  text = "0101     Animals:\n0101.10  - Racers\n         - Other than:\n0101.21  - - Asses"
  expect steps(text, "010121") == ["Animals", "Other than", "Asses"]
}

test "codes are flagged if their heading may be a wrapped line that starts with a dash" {
  text = """
    0101     Animals:
             - Horses:
    0101.21  - - Kept at a temperature of
                 – 18 °C or below
    0101.29  - - Other
    """
  expect meaning(text, "010121").flags != [] and meaning(text, "010129").flags != []
}

test "codes are flagged if their heading may have been taken for a wrapped minus sign" {
  text = """
    0101     Animals
             -Horses
    0101.21  --Racers
             -2-year-old asses
    0101.31  --For work
    0101.32  --For meat
    """
  expect meaning(text, "010131").flags != [] and meaning(text, "010132").flags != []
}

test "codes aren't put under another chapter's heading with no flag, when theirs is lost" {
  text = """
    Code     Description   Rate
             Animals:
    0101.21  - Racers      4%

                CHAPTER 2

             Meat

    0201.10  - Beef        5%
    """
  expect steps(text, "020110") == ["Meat", "Beef"] or meaning(text, "020110").flags != []
}

test "an Other heading excludes the earlier ones, however long its chapter is" with scenarios {
  var long = "Code        Description          Rate\n8401        Engines:\n"
  for at in 0..450 {
    description = "- Of type {at + 1}".pad_end(21)
    long.add("8401 {10 + at / 50} {(at % 50).zero_pad(2)}  {description}5%\n")
  }

  long.add("""
    8402 00 00  Pumps                3%
    8479 00 00  Other machines       2%
    8501 00 00  Motors               1%
    """)
  expected = """
    8479 00 00
      Other machines
          not: Engines (8401)
          not: Pumps (8402 00 00)
      Rate: 2%

    """
  with_tool(() => {
    expect run_command("describe - --code 8479", input: long) == CommandResult { stdout: expected }
  })
}

test "an Other has its exclusions with a dash straight after it" with scenarios {
  schedule = """
    Code         Description                   Rate
    0201         Meat:
    0201 10 00   - Carcases                    5%
    0201 90 00   - Other–frozen                6%
    0302         Fish:
    0302 10 00   - Carp                        5%
    0302 90 00   - Other-frozen                7%
    """
  expected = """
    0201 90 00
      Meat
      > Other–frozen
          not: Carcases (0201 10 00)
      Rate: 6%

    0302 90 00
      Fish
      > Other-frozen
          not: Carp (0302 10 00)
      Rate: 7%

    """
  with_tool(() => {
    expect run_command("describe - --code 0201.90 --code 0302.90", input: schedule)
      == CommandResult { stdout: expected }
  })
}
