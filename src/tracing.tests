import server/scenarios { CommandResult }
import ./command_helpers { check_trace, new_equines, old_equines }
import ./schedule { Schedule }

// Each old code as "code verdict later-code…".
fn traces(earlier_text: Str, later_text: Str) -> List<Text> {
  header = "Code        Description\n"
  earlier = Tree.of(Schedule.read(header + earlier_text))
  later = Tree.of(Schedule.read(header + later_text))
  earlier.finals().map(at => {
    traced = trace_code(earlier, at, later)
    "{traced.was.code.printed} {traced.verdict.text}"
      + traced.to.map(now => " {now.code.printed}").join("")
  })
}

test "a code is kept beside its twin, but isn't renumbered to either of two" {
  twins = "0101        Horses:\n0101.20     - Racers\n0101.10     - Racers"
  expect traces("0101        Horses:\n0101.20     - Racers", twins) == ["0101.20 kept 0101.20"]
  expect traces("0101        Horses:\n0101.30     - Racers", twins)
    == ["0101.30 REVIEW 0101.10 0101.20"]
}

test "a code that has become a heading goes to the codes under it" {
  expect traces("0101        Horses", "0101        Horses:\n0101.10     - Racers")
    == ["0101 REVIEW 0101.10"]
}

test "an entry with no code still stops a step from being gone or new" {
  with_heading = "0101        Horses:\n            - Racers:\n0101.20     - Ponies"
  without = "0101        Horses:\n0101.10     - Racers"
  expect traces(without, with_heading) == ["0101.10 REVIEW"]
  expect traces(with_heading, without) == ["0101.20 REVIEW"]
}

test "a chapter is one parent, even if it's printed in two parts" {
  expect traces("0101        Horses\n0201        Beef\n0102        Cattle", "0103        Cattle")
    == ["0101 REVIEW", "0102 renumbered 0103", "0201 REVIEW"]
}

test "a code stays in the chapter of its own number, wherever its dashes put it" {
  misprinted = "0301        Beef:\n0201.10     - Fresh"
  expect traces(misprinted, "0201        Beef:\n0201.20     - Fresh")
    == ["0201.10 renumbered 0201.20"]
  expect traces("0201        Beef:\n0201.10     - Fresh", misprinted) == ["0201.10 kept 0201.10"]
  expect traces("0301        Beef:\n0301.10     - Fresh", misprinted + "\n0301.90     - Other")
    == ["0301.10 REVIEW"]
}

test "the first four digits count only between entries with no dashes" {
  expect traces("0101.10     - Racers\n0101.20     - Ponies", "0101.20     - Ponies")
    == ["0101.10 REVIEW", "0101.20 kept 0101.20"]
  expect traces("0101.10     Racers\n0101.20     Ponies", "0101.20     Ponies")
    == ["0101.10 REVIEW 0101.20", "0101.20 kept 0101.20"]
}

test "words are the same just when comparing finds them so" {
  (now, verdict) = each(
    ("OF 80 KG (2):", "renumbered"),
    ("Of 80kg (1)", "renumbered"),
    ("Of 80kg (2)", "REVIEW"),
    ("Of 80 kg", "REVIEW"),
  )
  expect traces("0101        Of 80 kg (1)", "0102        {now}") == ["0101 {verdict} 0102"]
}

test "trace gives each old code a verdict, its later codes and their rates" with scenarios {
  earlier = """
    Code         Description                                       Rate
    8517         Telephone sets:
    8517 11 00   - Cordless                                        Free
    8517 12 00   - For cellular networks                           10%
    8517 70 00   - Parts                                           Free
    8518         Microphones and loudspeakers:
    8518 10 00   - Microphones                                     2.5%
    8518 20 00   - Loudspeakers                                    4.5%
    """
  later = """
    Code         Description                                       Rate
    8517         Telephone sets, including smartphones:
    8517 11 00   - Cordless                                        Free
    8517 13 00   - Smartphones                                     20%
    8517 14 00   - Other sets for cellular networks                10%
                 - Parts:
    8517 71 00   - - Aerials                                       2%
    8517 79 00   - - Other                                         Free
    8518         Microphones and loudspeakers:
    8518 10 00   - Microphones                                     25%
    8518 30 00   - Loudspeakers                                    4.5%
    """
  expected = """
    8517 11 00  REVIEW
      was: Telephone sets > Cordless
      to 8517 11 00: Telephone sets, including smartphones > Cordless
        Rate: Free

    8517 12 00  REVIEW
      was: Telephone sets > For cellular networks
      to 8517 13 00: Telephone sets, including smartphones > Smartphones
        Rate: 10% -> 20%
      to 8517 14 00: Telephone sets, including smartphones > Other sets for cellular networks [excluding: Cordless | Smartphones]
        Rate: 10%

    8517 70 00  REVIEW
      was: Telephone sets > Parts
      to 8517 71 00: Telephone sets, including smartphones > Parts > Aerials
        Rate: Free -> 2%
      to 8517 79 00: Telephone sets, including smartphones > Parts > Other [excluding: Aerials]
        Rate: Free

    8518 10 00  kept
      to 8518 10 00: Microphones and loudspeakers > Microphones
        Rate: 2.5% -> 25%

    8518 20 00  renumbered
      to 8518 30 00: Microphones and loudspeakers > Loudspeakers
        Rate: 4.5%

    """
  check_trace(earlier, later, CommandResult { stdout: expected })
}

test "goods are traced out of an Other, and into one" with scenarios {
  expected = """
    0101 21 00  kept
      to 0101 21 00: Equines > Horses > Pure-bred
        Rate: Free

    0101 29 10  REVIEW
      was: Equines > Horses > Other [excluding: Pure-bred] > For slaughter
      to 0101 22 00: Equines > Horses > Racehorses
        Rate: Free -> 4%
      to 0101 29 10: Equines > Horses > Other [excluding: Pure-bred | Racehorses] > For slaughter
        Rate: Free

    0101 29 90  REVIEW
      was: Equines > Horses > Other [excluding: Pure-bred] > Other [excluding: For slaughter]
      to 0101 22 00: Equines > Horses > Racehorses
        Rate: 11.5% -> 4%
      to 0101 29 90: Equines > Horses > Other [excluding: Pure-bred | Racehorses] > Other [excluding: For slaughter]
        Rate: 11.5%

    0101 30 00  REVIEW
      was: Equines > Asses
      to 0101 90 00: Equines > Other [excluding: Horses | Mules]
        Rate: 7.7% -> 10.9%

    0101 40 00  renumbered
      to 0101 30 00: Equines > Mules
        Rate: 9%

    0101 90 00  REVIEW
      was: Equines > Other [excluding: Horses | Asses | Mules]
      to 0101 90 00: Equines > Other [excluding: Horses | Mules]
        Rate: 10.9%

    """
  check_trace(old_equines, new_equines, CommandResult { stdout: expected })
}

test "goods are traced out of an entry called All other" with scenarios {
  earlier = """
    Code         Description                       Rate
    0101         Equines:
    0101 20 00   - Horses                          5%
    0101 90 00   - All other                       9%
    """
  later = """
    Code         Description                       Rate
    0101         Equines:
    0101 20 00   - Horses                          5%
    0101 40 00   - Mules                           2%
    0101 90 00   - All other                       9%
    """
  expected = """
    0101 90 00  REVIEW
      was: Equines > All other [excluding: Horses]
      to 0101 40 00: Equines > Mules
        Rate: 9% -> 2%
      to 0101 90 00: Equines > All other [excluding: Horses | Mules]
        Rate: 9%

    """
  check_trace(earlier, later, CommandResult { stdout: expected }, "--changed")
}

test "goods are traced through a reworded heading, and into a merged one" with scenarios {
  earlier = """
    Code         Description                                       Rate
    0302         Fish:
                 - Salmon:
    0302 11 00   - - Whole                                         2%
    0302 19 00   - - Other                                         3%
                 - Tuna:
    0302 31 00   - - Albacore                                      20%
    0302 39 00   - - Other                                         22%
    """
  later = """
    Code         Description                                       Rate
    0302         Fish:
                 - Salmon and trout:
    0302 11 00   - - Whole                                         2%
    0302 19 00   - - Other                                         3%
    0302 30 00   - Tuna                                            22%
    """
  expected = """
    0302 11 00  REVIEW
      was: Fish > Salmon > Whole
      to 0302 11 00: Fish > Salmon and trout > Whole
        Rate: 2%

    0302 19 00  REVIEW
      was: Fish > Salmon > Other [excluding: Whole]
      to 0302 19 00: Fish > Salmon and trout > Other [excluding: Whole]
        Rate: 3%

    0302 31 00  REVIEW
      was: Fish > Tuna > Albacore
      to 0302 30 00: Fish > Tuna
        Rate: 20% -> 22%

    0302 39 00  REVIEW
      was: Fish > Tuna > Other [excluding: Albacore]
      to 0302 30 00: Fish > Tuna
        Rate: 22%

    """
  check_trace(earlier, later, CommandResult { stdout: expected })
}

test "a heading is known by its number too, and goods stay in their chapter" with scenarios {
  earlier = """
    Code         Description                                       Rate
    0102 00 00   Cattle                                            5%
    0103 00 00   Swine                                             6%
    0106 00 00   Other live animals                                Free
    0201 00 00   Beef                                              12%
    0209 00 00   Pig fat                                           8%
    """
  later = """
    Code         Description                                       Rate
    0102 00 00   Cattle and buffalo                                5%
    0105 00 00   Poultry                                           3%
    0106 00 00   Other live animals                                Free
    0201 00 00   Beef                                              12%
    1501 00 00   Pig fat                                           8%
    """
  expected = """
    0102 00 00  REVIEW
      was: Cattle
      to 0102 00 00: Cattle and buffalo
        Rate: 5%

    0103 00 00  REVIEW
      was: Swine
      to 0105 00 00: Poultry
        Rate: 6% -> 3%
      to 0106 00 00: Other live animals [excluding: Cattle and buffalo | Poultry]
        Rate: 6% -> Free

    0106 00 00  REVIEW
      was: Other live animals [excluding: Cattle | Swine]
      to 0105 00 00: Poultry
        Rate: Free -> 3%
      to 0106 00 00: Other live animals [excluding: Cattle and buffalo | Poultry]
        Rate: Free

    0201 00 00  kept
      to 0201 00 00: Beef
        Rate: 12%

    0209 00 00  REVIEW
      was: Pig fat
      no later code was found

    """
  check_trace(earlier, later, CommandResult { stdout: expected })
}
