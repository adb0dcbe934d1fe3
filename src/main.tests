// These tests run the real main on a simulated machine.
import server/scenarios { CommandResult, run_command, start_command, write_file }

const horses = """
  Code        Description        Rate
  0101        Live horses:
              - Horses:
  0101.21.00  - - Pure-bred      Free
  0101.29.00  - - Other          5% + 3 EUR
                                 per head
  0101.90.00  - Other            6%
  """

fn with_tool(scene: fn()) {
  scenarios.run(main, autostart: false, files: [("horses", horses)], scene)
}

test "describe spells out every code" with scenarios {
  expected = """
    0101
      Live horses

    0101.21.00
      Live horses
      > Horses
      > Pure-bred
      Rate: Free

    0101.29.00
      Live horses
      > Horses
      > Other
          not: Pure-bred (0101.21.00)
      Rate: 5% + 3 EUR per head

    0101.90.00
      Live horses
      > Other
          not: Horses
      Rate: 6%

    """
  with_tool(() => {
    expect run_command("describe horses") == CommandResult { stdout: expected }
    expect run_command("describe -", input: horses.replace("\n", "\r\n")).stdout == expected
  })
}

test "a flag is shown under its code and listed, and the exit code is 1" with scenarios {
  message = `the rate "5% +" may go on beside the entry below, or is cut short`
  with_tool(() => {
    expect run_command("describe -", input: "0101  Horses  5% +") == CommandResult {
      exit_code: 1,
      stdout: "0101\n  Horses\n  Rate: UNCERTAIN\n  CHECK line 1: {message}\n",
      stderr: "-:1: {message}\n",
    }
  })
}

test "chosen codes are written as CSV, and only their flags count" with scenarios {
  expected = """
    \u{feff}Code,Line,Description,Rate,Check
    "'0101.21.00","4","Live horses > Horses > Pure-bred","Free",""
    "'0101.29.00","5","Live horses > Horses > Other [excluding: Pure-bred]","5% + 3 EUR per head",""

    """
  with_tool(() => {
    expect run_command("describe - --csv -c 01012 -c 0101.29", input: horses.replace("6%", ""))
      == CommandResult { stdout: expected }
    expect run_command("describe horses -c 101") == refused(`horses: no code starts with "101"`)
  })
}

test "compare says how each meaning changed" with scenarios {
  later = horses
    .replace("0101.21.00  - - Pure-bred", "0101.22.00  - - Racing   ")
    .replace("- Other            6%", "- Asses            6%")
  expected = """
    0101.21.00  removed
      was: Live horses > Horses > Pure-bred

    0101.22.00  added
      now: Live horses > Horses > Racing

    0101.29.00  MEANING CHANGED, though its own words didn't
      Live horses > Horses > Other
      now excludes: Racing (0101.22.00)
      no longer excludes: Pure-bred (0101.21.00)

    0101.90.00  reworded
      was: Live horses > Other [excluding: Horses]
      now: Live horses > Asses

    """
  with_tool(() => {
    expect run_command("compare horses -", input: later) == CommandResult { stdout: expected }
    expect run_command("compare horses horses") == CommandResult {}
  })
}

test "compare lists a flag even where it sees no change" with scenarios {
  with_tool(() => {
    expect run_command("compare horses -", input: horses.replace("6%", ""))
      == CommandResult { exit_code: 1, stderr: "-:7: no rate is printed beside this code\n" }
  })
}

fn check_compare(earlier: Str, later: Str, expected: CommandResult) {
  with_tool(() => {
    write_file("old", earlier)
    write_file("new", later)
    expect run_command("compare old new") == expected
  })
}

test "a renumbered footnote mark is no change, and is shown as printed" with scenarios {
  earlier = """
    Code         Description                                      Rate of duty
    6101         Overcoats (9):
    6101 20      - Of cotton (2):
    6101 20 10   - - Anoraks (2) (3)                              12%
    6101 20 90   - - Other (4)                                    12%
    6101 90 00   - Other                                          12%
    """
  later = """
    Code         Description                                      Rate of duty
    6101         Overcoats (10):
    6101 20      - Of cotton (1):
    6101 20 10   - - Anoraks (1)(2)                               12%
    6101 20 90   - - Other (1)                                    12%
    6101 30 00   - Of wool                                        12%
    6101 90 00   - Other                                          12%
    """
  expected = """
    6101 30 00  added
      now: Overcoats (10) > Of wool

    6101 90 00  MEANING CHANGED, though its own words didn't
      Overcoats (10) > Other
      now excludes: Of wool (6101 30 00)

    """
  check_compare(earlier, later, CommandResult { stdout: expected })
}

test "a gained mark is a change, and so is any other bracket's number" with scenarios {
  earlier = """
    Code         Description                                      Rate of duty
    8708         Parts:
    8708 10 00   - For the uses in Article 5(2)                   3%
    8708 20 00   - As defined in Note 4 (1)                       3%
    8708 30 00   - Brakes                                         3%
    8708 40 00   - Gear boxes (a)                                 3%
    8708 50 00   - Axles (1)                                      3%
    """
  later = """
    Code         Description                                      Rate of duty
    8708         Parts:
    8708 10 00   - For the uses in Article 5(3)                   3%
    8708 20 00   - As defined in Note 4 (2)                       3%
    8708 30 00   - Brakes (1)                                     3%
    8708 40 00   - Gear boxes (b)                                 3%
    8708 50 00   - Axles (2)                                      3%
    """
  expected = """
    8708 10 00  reworded
      was: Parts > For the uses in Article 5(2)
      now: Parts > For the uses in Article 5(3)

    8708 20 00  reworded
      was: Parts > As defined in Note 4 (1)
      now: Parts > As defined in Note 4 (2)

    8708 30 00  reworded
      was: Parts > Brakes
      now: Parts > Brakes (1)

    8708 40 00  reworded
      was: Parts > Gear boxes (a)
      now: Parts > Gear boxes (b)

    """
  check_compare(earlier, later, CommandResult { stdout: expected })
}

test "another typeface is no change, but a lost minus sign is" with scenarios {
  earlier = """
    Code         Description                                      Rate of duty
    6101         Men's or boys' overcoats:
    6101 10 00   - Hand-made "parkas"                             12%
    6101 20 00   - In sizes 1-5, for use at -18 °C                12%
    6101 90 00   - Other                                          12%
    6102 00 00   Women's overcoats for use at −18 °C              12%
    """
  later = """
    Code         Description                                      Rate of duty
    6101         Men’s or boys’ overcoats:
    6101 10 00   - Hand–made “parkas”                             12%
    6101 20 00   - In sizes 1–5, for use at −18 °C                12%
    6101 90 00   - Other                                          12%
    6102 00 00   Women’s overcoats for use at 18 °C               12%
    """
  expected = """
    6102 00 00  reworded
      was: Women's overcoats for use at −18 °C
      now: Women’s overcoats for use at 18 °C

    """
  check_compare(earlier, later, CommandResult { stdout: expected })
}

const no_header = "there's no header, so the rates may be in the wrong columns"

test "a rate that may have gone into its description is flagged" with scenarios {
  excerpt = """
    0101         Live animals:
    0101 10 00   - Horses                                          Free
    0101 20 00   - Asses                                           5%
    0101 30 00   - Pure-bred breeding animals    7.7               25% or 200c/kg
    """
  stderr = "old:4: {no_header}\nnew:4: {no_header}\n"
  check_compare(excerpt, excerpt, CommandResult { exit_code: 1, stderr })
}

test "guessed columns are flagged once beside every code, which keeps its rates" with scenarios {
  excerpt = """
    0101         Live horses:
    0101 21 00   - Pure-bred breeding animals       10%       2%
    0101 90 00   - Other                            15%       5%
    """
  expected = """
    0101
      Live horses
      CHECK line 2: there's no header, so the rates may be in the wrong columns

    0101 21 00
      Live horses
      > Pure-bred breeding animals
      Rate 1: 10%
      Rate 2: 2%
      CHECK line 2: there's no header, so the rates may be in the wrong columns

    0101 90 00
      Live horses
      > Other
          not: Pure-bred breeding animals (0101 21 00)
      Rate 1: 15%
      Rate 2: 5%
      CHECK line 2: there's no header, so the rates may be in the wrong columns

    """
  stderr = "-:2: {no_header}\n"
  with_tool(() => {
    expect run_command("describe -", input: excerpt)
      == CommandResult { exit_code: 1, stdout: expected, stderr }

    chosen = run_command("describe - --csv -c 010190", input: excerpt)
    expect chosen.exit_code == 1 and chosen.stderr == stderr
    expect chosen.stdout.ends_with("\"15%\",\"5%\",\"line 2: {no_header}\"\n")
  })
}

test "a decimal comma, a percent sign and a comparison all count" with scenarios {
  earlier = """
    Code         Description                                      Rate of duty
    0406         Cheese:
    0406 10 00   - In packings of 1,5 kg                          8%
    0406 20 00   - Of a fat content ≤ 40 %                        8%
    0406 30 00   - Of a water content < 47 %                      8%
    0406 40 00   - With added salt, 2 %                           8%
    """
  later = """
    Code         Description                                      Rate of duty
    0406         Cheese:
    0406 10 00   - In packings of 15 kg                           8%
    0406 20 00   - Of a fat content ≥ 40 %                        8%
    0406 30 00   - Of a water content > 47 %                      8%
    0406 40 00   - With added salt, 2                             8%
    """
  expected = """
    0406 10 00  reworded
      was: Cheese > In packings of 1,5 kg
      now: Cheese > In packings of 15 kg

    0406 20 00  reworded
      was: Cheese > Of a fat content ≤ 40 %
      now: Cheese > Of a fat content ≥ 40 %

    0406 30 00  reworded
      was: Cheese > Of a water content < 47 %
      now: Cheese > Of a water content > 47 %

    0406 40 00  reworded
      was: Cheese > With added salt, 2 %
      now: Cheese > With added salt, 2

    """
  check_compare(earlier, later, CommandResult { stdout: expected })
}

test "compare exits with 1 if either edition has a flag" with scenarios {
  flagged = """
    Code         Description                                      Rate of duty
    0101         Live animals:
    0101 10 00   - Horses
    0101 90 00   - Other                                          5%
    """
  clean = """
    Code         Description                                      Rate of duty
    0101         Live animals:
    0101 10 00   - Horses                                         Free
    0101 90 00   - Other                                          5%
    """
  flag = "3: no rate is printed beside this code\n"
  (earlier, later, expected) = each(
    (flagged, clean, CommandResult { exit_code: 1, stderr: "old:{flag}" }),
    (clean, flagged, CommandResult { exit_code: 1, stderr: "new:{flag}" }),
    (flagged, flagged, CommandResult { exit_code: 1, stderr: "old:{flag}new:{flag}" }),
    (clean, clean, CommandResult {}),
  )
  check_compare(earlier, later, expected)
}

test "an Other heading excludes the earlier ones, however long its chapter is" with scenarios {
  var long = "Code        Description          Rate\n8401        Engines:\n"
  for at in 0..450 {
    description = "- Of type {at + 1}".pad_end(21)
    long.add("8401 {10 + at / 50} {(at % 50).zero_pad(2)}  {description}5%\n")
  }

  long.add("""
    8402 00 00  Pumps                3%
    8479 00 00  Other machines       2%
    8501 00 00  Motors               1%
    """)
  expected = """
    8479 00 00
      Other machines
          not: Engines (8401)
          not: Pumps (8402 00 00)
      Rate: 2%

    """
  with_tool(() => {
    expect run_command("describe - --code 8479", input: long) == CommandResult { stdout: expected }
  })
}

test "an Other has its exclusions with a dash straight after it" with scenarios {
  schedule = """
    Code         Description                   Rate
    0201         Meat:
    0201 10 00   - Carcases                    5%
    0201 90 00   - Other–frozen                6%
    0302         Fish:
    0302 10 00   - Carp                        5%
    0302 90 00   - Other-frozen                7%
    """
  expected = """
    0201 90 00
      Meat
      > Other–frozen
          not: Carcases (0201 10 00)
      Rate: 6%

    0302 90 00
      Fish
      > Other-frozen
          not: Carp (0302 10 00)
      Rate: 7%

    """
  with_tool(() => {
    expect run_command("describe - --code 0201.90 --code 0302.90", input: schedule)
      == CommandResult { stdout: expected }
  })
}

fn check_trace(earlier: Str, later: Str, expected: CommandResult, options: Str = "") {
  with_tool(() => {
    write_file("old", earlier)
    write_file("new", later)
    expect run_command("trace old new {options}") == expected
  })
}

test "trace gives each old code a verdict, its later codes and their rates" with scenarios {
  earlier = """
    Code         Description                                       Rate
    8517         Telephone sets:
    8517 11 00   - Cordless                                        Free
    8517 12 00   - For cellular networks                           10%
    8517 70 00   - Parts                                           Free
    8518         Microphones and loudspeakers:
    8518 10 00   - Microphones                                     2.5%
    8518 20 00   - Loudspeakers                                    4.5%
    """
  later = """
    Code         Description                                       Rate
    8517         Telephone sets, including smartphones:
    8517 11 00   - Cordless                                        Free
    8517 13 00   - Smartphones                                     20%
    8517 14 00   - Other sets for cellular networks                10%
                 - Parts:
    8517 71 00   - - Aerials                                       2%
    8517 79 00   - - Other                                         Free
    8518         Microphones and loudspeakers:
    8518 10 00   - Microphones                                     25%
    8518 30 00   - Loudspeakers                                    4.5%
    """
  expected = """
    8517 11 00  REVIEW
      was: Telephone sets > Cordless
      to 8517 11 00: Telephone sets, including smartphones > Cordless
        Rate: Free

    8517 12 00  REVIEW
      was: Telephone sets > For cellular networks
      to 8517 13 00: Telephone sets, including smartphones > Smartphones
        Rate: 10% -> 20%
      to 8517 14 00: Telephone sets, including smartphones > Other sets for cellular networks [excluding: Cordless | Smartphones]
        Rate: 10%

    8517 70 00  REVIEW
      was: Telephone sets > Parts
      to 8517 71 00: Telephone sets, including smartphones > Parts > Aerials
        Rate: Free -> 2%
      to 8517 79 00: Telephone sets, including smartphones > Parts > Other [excluding: Aerials]
        Rate: Free

    8518 10 00  kept
      to 8518 10 00: Microphones and loudspeakers > Microphones
        Rate: 2.5% -> 25%

    8518 20 00  renumbered
      to 8518 30 00: Microphones and loudspeakers > Loudspeakers
        Rate: 4.5%

    """
  check_trace(earlier, later, CommandResult { stdout: expected })
}

const old_equines = """
  Code         Description                                       Rate
  0101         Equines:
               - Horses:
  0101 21 00   - - Pure-bred                                     Free
  0101 29      - - Other:
  0101 29 10   - - - For slaughter                               Free
  0101 29 90   - - - Other                                       11.5%
  0101 30 00   - Asses                                           7.7%
  0101 40 00   - Mules                                           9%
  0101 90 00   - Other                                           10.9%
  """

const new_equines = """
  Code         Description                                       Rate
  0101         Equines:
               - Horses:
  0101 21 00   - - Pure-bred                                     Free
  0101 22 00   - - Racehorses                                    4%
  0101 29      - - Other:
  0101 29 10   - - - For slaughter                               Free
  0101 29 90   - - - Other                                       11.5%
  0101 30 00   - Mules                                           9%
  0101 90 00   - Other                                           10.9%
  """

test "goods are traced out of an Other, and into one" with scenarios {
  expected = """
    0101 21 00  kept
      to 0101 21 00: Equines > Horses > Pure-bred
        Rate: Free

    0101 29 10  REVIEW
      was: Equines > Horses > Other [excluding: Pure-bred] > For slaughter
      to 0101 22 00: Equines > Horses > Racehorses
        Rate: Free -> 4%
      to 0101 29 10: Equines > Horses > Other [excluding: Pure-bred | Racehorses] > For slaughter
        Rate: Free

    0101 29 90  REVIEW
      was: Equines > Horses > Other [excluding: Pure-bred] > Other [excluding: For slaughter]
      to 0101 22 00: Equines > Horses > Racehorses
        Rate: 11.5% -> 4%
      to 0101 29 90: Equines > Horses > Other [excluding: Pure-bred | Racehorses] > Other [excluding: For slaughter]
        Rate: 11.5%

    0101 30 00  REVIEW
      was: Equines > Asses
      to 0101 90 00: Equines > Other [excluding: Horses | Mules]
        Rate: 7.7% -> 10.9%

    0101 40 00  renumbered
      to 0101 30 00: Equines > Mules
        Rate: 9%

    0101 90 00  REVIEW
      was: Equines > Other [excluding: Horses | Asses | Mules]
      to 0101 90 00: Equines > Other [excluding: Horses | Mules]
        Rate: 10.9%

    """
  check_trace(old_equines, new_equines, CommandResult { stdout: expected })
}

test "goods are traced through a reworded heading, and into a merged one" with scenarios {
  earlier = """
    Code         Description                                       Rate
    0302         Fish:
                 - Salmon:
    0302 11 00   - - Whole                                         2%
    0302 19 00   - - Other                                         3%
                 - Tuna:
    0302 31 00   - - Albacore                                      20%
    0302 39 00   - - Other                                         22%
    """
  later = """
    Code         Description                                       Rate
    0302         Fish:
                 - Salmon and trout:
    0302 11 00   - - Whole                                         2%
    0302 19 00   - - Other                                         3%
    0302 30 00   - Tuna                                            22%
    """
  expected = """
    0302 11 00  REVIEW
      was: Fish > Salmon > Whole
      to 0302 11 00: Fish > Salmon and trout > Whole
        Rate: 2%

    0302 19 00  REVIEW
      was: Fish > Salmon > Other [excluding: Whole]
      to 0302 19 00: Fish > Salmon and trout > Other [excluding: Whole]
        Rate: 3%

    0302 31 00  REVIEW
      was: Fish > Tuna > Albacore
      to 0302 30 00: Fish > Tuna
        Rate: 20% -> 22%

    0302 39 00  REVIEW
      was: Fish > Tuna > Other [excluding: Albacore]
      to 0302 30 00: Fish > Tuna
        Rate: 22%

    """
  check_trace(earlier, later, CommandResult { stdout: expected })
}

test "a heading is known by its number too, and goods stay in their chapter" with scenarios {
  earlier = """
    Code         Description                                       Rate
    0102 00 00   Cattle                                            5%
    0103 00 00   Swine                                             6%
    0106 00 00   Other live animals                                Free
    0201 00 00   Beef                                              12%
    0209 00 00   Pig fat                                           8%
    """
  later = """
    Code         Description                                       Rate
    0102 00 00   Cattle and buffalo                                5%
    0105 00 00   Poultry                                           3%
    0106 00 00   Other live animals                                Free
    0201 00 00   Beef                                              12%
    1501 00 00   Pig fat                                           8%
    """
  expected = """
    0102 00 00  REVIEW
      was: Cattle
      to 0102 00 00: Cattle and buffalo
        Rate: 5%

    0103 00 00  REVIEW
      was: Swine
      to 0105 00 00: Poultry
        Rate: 6% -> 3%
      to 0106 00 00: Other live animals [excluding: Cattle and buffalo | Poultry]
        Rate: 6% -> Free

    0106 00 00  REVIEW
      was: Other live animals [excluding: Cattle | Swine]
      to 0105 00 00: Poultry
        Rate: Free -> 3%
      to 0106 00 00: Other live animals [excluding: Cattle and buffalo | Poultry]
        Rate: Free

    0201 00 00  kept
      to 0201 00 00: Beef
        Rate: 12%

    0209 00 00  REVIEW
      was: Pig fat
      no later code was found

    """
  check_trace(earlier, later, CommandResult { stdout: expected })
}

test "no uncertain rate is traced as unchanged" with scenarios {
  earlier = """
    Code         Description                   Rate
    0406         Cheese:
    0406 10 00   - Fresh (1)                   12% + 3 €/kg
    0406 20 00   - Grated                      FREE
    0406 30 00   - Processed                   10% +
    0406 40 00   - Blue-veined                 5 €/kg
    """
  later = """
    Code         Description                   Rate                Preferential
    0406         Cheese:
    0406 10 00   - Fresh (2)                   12%+3 €/kg          Free
    0406 20 00   - Grated                      Free                Free
    0406 30 00   - Processed                   10% +               4%
    0406 40 00   - Blue-veined                 5 €/kg              4%
    """
  expected = """
    0406 10 00  kept
      to 0406 10 00: Cheese > Fresh (2)
        Rate: 12%+3 €/kg
        Preferential: none -> Free

    0406 20 00  kept
      to 0406 20 00: Cheese > Grated
        Rate: Free
        Preferential: none -> Free

    0406 30 00  kept
      to 0406 30 00: Cheese > Processed
        Rate: UNCERTAIN -> UNCERTAIN
        Preferential: none -> 4%
      CHECK old line 5: the rate "10% +" may go on beside the entry below, or is cut short
      CHECK new line 5: the rate "10% +" may go on beside the entry below, or is cut short

    0406 40 00  kept
      to 0406 40 00: Cheese > Blue-veined
        Rate: UNCERTAIN -> UNCERTAIN
        Preferential: none -> 4%
      CHECK old line 6: the rate "5 €/kg" may have begun beside the entry above
      CHECK new line 6: the rate "5 €/kg" may have begun beside the entry above

    """
  flags = """
    @:5: the rate "10% +" may go on beside the entry below, or is cut short
    @:6: the rate "5 €/kg" may have begun beside the entry above

    """
  stderr = flags.replace("@", "old") + flags.replace("@", "new")
  check_trace(earlier, later, CommandResult { exit_code: 1, stdout: expected, stderr })
}

// Its flags aren't in order of code, and two codes share the one on line 3.
const flagged_horses = """
  Code        Description        Rate
  0101        Live horses:
              - - Horses:
  0101.29.00  - - - Ponies
  0101.21.00  - - - Racers       5% +
  0201.00.00  Beef
  """

test "a block has the old code's flags, then the later codes' once each in line order"
    with scenarios {
  expected = """
    0101  REVIEW
      was: Live horses
      to 0101.21.00: Live horses > Horses > Racers
        Rate: none -> UNCERTAIN
      to 0101.29.00: Live horses > Horses > Ponies
      CHECK old line 2: no rate is printed beside this code
      CHECK new line 3: the dashes skip a level, so a heading may be missing
      CHECK new line 4: no rate is printed beside this code
      CHECK new line 5: the rate "5% +" may go on beside the entry below, or is cut short

    """
  stderr = """
    old:2: no rate is printed beside this code
    new:3: the dashes skip a level, so a heading may be missing
    new:4: no rate is printed beside this code
    new:5: the rate "5% +" may go on beside the entry below, or is cut short
    new:6: no rate is printed beside this code

    """
  earlier = "Code        Description        Rate\n0101        Live horses"
  check_trace(earlier, flagged_horses, CommandResult { exit_code: 1, stdout: expected, stderr })
}

test "trace has the flags, refusals and exit codes of compare" with scenarios {
  with_tool(() => {
    write_file("flagged", horses + "\n0201.00.00  Beef")
    write_file("empty", "")
    files = "{each("horses", "flagged", "empty", "x")} {each("horses", "flagged", "empty", "x")}"
    (traced, compared) = (run_command("trace {files}"), run_command("compare {files}"))
    expect traced.exit_code == compared.exit_code and traced.stderr == compared.stderr
    expect traced.stdout.is_empty() == (traced.exit_code == 2)
  })
}

test "chosen codes are traced once each, and only the flags that are shown count" with scenarios {
  earlier = """
    Code        Description        Rate
    0101        Horses
    0102        Cattle             5%
    0103        Swine              5%
    """
  later = """
    Code        Description        Rate
    0101        Horses             5%
    0103        Swine              5%
    0104        Cattle
    """
  flag = "no rate is printed beside this code\n"
  kept = "0101  kept\n  to 0101: Horses\n    Rate: none -> 5%\n  CHECK old line 2: {flag}"
  moved = "0102  renumbered\n  to 0104: Cattle\n    Rate: 5% -> none\n  CHECK new line 4: {flag}"
  (options, expected) = each(
    ("-c 01.03", CommandResult { stdout: "0103  kept\n  to 0103: Swine\n    Rate: 5%\n" }),
    ("-c 0101", CommandResult { exit_code: 1, stdout: kept, stderr: "old:2: {flag}" }),
    ("-c 0102", CommandResult { exit_code: 1, stdout: moved, stderr: "new:4: {flag}" }),
    (
      "-c 0102 -c 0101 -c 01.01",
      CommandResult {
        exit_code: 1,
        stdout: "{kept}\n{moved}",
        stderr: "old:2: {flag}new:4: {flag}",
      },
    ),
  )
  check_trace(earlier, later, expected, options)
}

test "a choice that picks no old final code is refused" with scenarios {
  options = each("--code 0101.22", "--code 0101.21 --code 0101.22")
  check_trace(
    old_equines,
    new_equines,
    refused(`old: no final code starts with "0101.22"`),
    options,
  )
}

test "a heading isn't picked for its own digits" with scenarios {
  padded = horses.replace("0101      ", "0101.00.00")
  check_trace(padded, padded, refused(`old: no final code starts with "010100"`), "-c 010100")
}

test "a trace is written as CSV, with a row for each pair" with scenarios {
  earlier = old_equines + "\n0103 00 00   Swine                                             6%"
  expected = """
    \u{feff}Old code,Verdict,New code,Old description,New description,Rate changes,Check
    "'0101 29 90","REVIEW","'0101 22 00","Equines > Horses > Other [excluding: Pure-bred] > Other [excluding: For slaughter]","Equines > Horses > Racehorses","Rate: 11.5% -> 4%",""
    "'0101 29 90","REVIEW","'0101 29 90","Equines > Horses > Other [excluding: Pure-bred] > Other [excluding: For slaughter]","Equines > Horses > Other [excluding: Pure-bred | Racehorses] > Other [excluding: For slaughter]","",""
    "'0101 40 00","renumbered","'0101 30 00","Equines > Mules","Equines > Mules","",""
    "'0103 00 00","REVIEW","","Swine","","",""

    """
  options = "--csv --code 0101.29.90 --code 01014 --code 0103"
  check_trace(earlier, new_equines, CommandResult { stdout: expected }, options)
}

test "a row has only its own flags and rate changes, and no formula" with scenarios {
  earlier = """
    Code        Description        Rate      Quota     Special
    0101        Live horses        5% +      1%        Free
    0301        =Carp
    """
  later = """
    Code        Description        Rate      Quota     Special
    0101        Live horses:
    0101.10     - Ponies
    0101.20     - Racers           5%        2%        FREE
    """
  old_flag = `old line 2: the rate ""5% +"" may go on beside the entry below, or is cut short`
  no_rate = "line 3: no rate is printed beside this code"
  expected = """
    \u{feff}Old code,Verdict,New code,Old description,New description,Rate changes,Check
    "'0101","REVIEW","'0101.10","Live horses","Live horses > Ponies","Rate: UNCERTAIN -> none | Quota: 1% -> none | Special: Free -> none","{old_flag} | new {no_rate}"
    "'0101","REVIEW","'0101.20","Live horses","Live horses > Racers","Rate: UNCERTAIN -> 5% | Quota: 1% -> 2%","{old_flag}"
    "'0301","REVIEW","","'=Carp","","","old {no_rate}"

    """
  with_tool(() => {
    write_file("old", earlier)
    traced = run_command("trace old - --csv", input: later)
    expect traced.stdout == expected and traced.exit_code == 1
  })
}

const old_livestock = """
  Code         Description                       Rate
  0101         Equines:
  0101 20 00   - Horses                          5%
  0101 30 00   - Asses                           7%
  0101 40 00   - Mules                           9%
  0102         Cattle:
  0102 10 00   - Calves                          4%
  0102 90 00   - Other                           6%
  0103 00 00   Swine                             Free
  """

const new_livestock = """
  Code         Description                       Rate
  0101         Equines:
  0101 20 00   - Horses                          5%
  0101 30 00   - Asses                           8%
  0101 50 00   - Mules                           9%
  0102         Cattle:
  0102 10 00   - Calves                          4%
  0102 20 00   - Cows                            6%
  0102 90 00   - Other                           6%
  0103 00 00   Swine                             Free
  """

test "--changed leaves out the codes that are kept at the same rates" with scenarios {
  expected = """
    0101 30 00  kept
      to 0101 30 00: Equines > Asses
        Rate: 7% -> 8%

    0101 40 00  renumbered
      to 0101 50 00: Equines > Mules
        Rate: 9%

    0102 90 00  REVIEW
      was: Cattle > Other [excluding: Calves]
      to 0102 20 00: Cattle > Cows
        Rate: 6%
      to 0102 90 00: Cattle > Other [excluding: Calves | Cows]
        Rate: 6%

    """
  check_trace(old_livestock, new_livestock, CommandResult { stdout: expected }, "--changed")
}

test "--changed goes by the arrows, and keeps a code's whole block" with scenarios {
  earlier = """
    Code         Description                       Rate                Preferential
    0406         Cheese:
    0406 10 00   - Fresh (1)                       12% + 3 €/kg        FREE
    0406 20 00   - Grated                          8%                  2%
    0406 30 00   - Processed                       10%                 4%
    """
  later = """
    Code         Description                       Rate                Preferential
    0406         Cheese:
    0406 10 00   - Fresh (2)                       12%+3 €/kg          Free
    0406 20 00   - Grated                          8%                  Free
    0406 30 00   - Processed                       10%                 4%
    """
  expected = """
    0406 20 00  kept
      to 0406 20 00: Cheese > Grated
        Rate: 8%
        Preferential: 2% -> Free

    """
  check_trace(earlier, later, CommandResult { stdout: expected }, "--changed")
}

test "--changed keeps all of a chosen code's rows" with scenarios {
  expected = """
    \u{feff}Old code,Verdict,New code,Old description,New description,Rate changes,Check
    "'0101 30 00","kept","'0101 30 00","Equines > Asses","Equines > Asses","Rate: 7% -> 8%",""
    "'0102 90 00","REVIEW","'0102 20 00","Cattle > Other [excluding: Calves]","Cattle > Cows","",""
    "'0102 90 00","REVIEW","'0102 90 00","Cattle > Other [excluding: Calves]","Cattle > Other [excluding: Calves | Cows]","",""

    """
  options = "--changed --csv --code 0101.20 --code 0101.30 --code 0102"
  check_trace(old_livestock, new_livestock, CommandResult { stdout: expected }, options)
}

test "it's no error if --changed leaves out every code" with scenarios {
  header = "\u{feff}Old code,Verdict,New code,Old description,New description,Rate changes,Check\n"
  (later, options, expected) = each(
    (new_livestock, "--code 0103 --changed", CommandResult {}),
    (old_livestock, "--changed", CommandResult {}),
    (old_livestock, "--changed --csv", CommandResult { stdout: header }),
    (new_livestock, "--code 0104 --changed", refused(`old: no final code starts with "0104"`)),
  )
  check_trace(old_livestock, later, expected, options)
}

test "--changed keeps a code that has a flag in either edition" with scenarios {
  plain = """
    Code        Description        Rate
    0101        Horses:
    0101.10     - Racers           5%
    0102        Cattle             5%
    """
  skipping = plain.replace("- Racers  ", "- - Racers")
  (earlier, later, edition) = each((skipping, plain, "old"), (plain, skipping, "new"))
  flag = "3: the dashes skip a level, so a heading may be missing\n"
  expected = CommandResult {
    exit_code: 1,
    stdout: "0101.10  kept\n  to 0101.10: Horses > Racers\n    Rate: 5%\n"
      + "  CHECK {edition} line {flag}",
    stderr: "{edition}:{flag}",
  }

  check_trace(earlier, later, expected, each("--changed", "--changed --code 01"))
}

test "--changed keeps a rate that moves to another column with the same name" with scenarios {
  earlier = """
    Code        Description        Rate      Rate      Special
    0101        Horses             5%
    0102        Cattle                       6%        1%
    0103        Swine              5%        6%        1%
    """
  later = """
    Code        Description        Special   Rate      RATE
    0101        Horses                                 5%
    0102        Cattle             1%                  6%
    0103        Swine              1%        5%        6%
    """
  expected = "0101  kept\n  to 0101: Horses\n    RATE: none -> 5%\n    Rate: 5% -> none\n"
  check_trace(earlier, later, CommandResult { stdout: expected }, "--changed")
}

test "--changed only takes out whole blocks that have nothing in them to do" with scenarios {
  editions = [old_livestock, new_livestock, old_equines, new_equines, horses, flagged_horses]
  with_tool(() => {
    write_file("old", editions[each(0..6)])
    write_file("new", editions[each(0..6)])
    command = "trace old new {each("", "--code 0101")}"
    (whole, changed) = (run_command(command), run_command("{command} --changed"))
    blocks = whole.stdout.trim_end().split_text("\n\n").filter(block => {
      not block.contains("  kept\n") or block.contains(" -> ") or block.contains("  CHECK ")
    })

    expect changed.stdout == blocks.map(block => "{block}\n").join("\n")
    expect changed.exit_code == whole.exit_code and changed.stderr == whole.stderr
  })
}

test "a REVIEW block has the flag of a later entry whose code can't be read" with scenarios {
  earlier = """
    Code         Description                       Rate
    0101         Equines:
    0101 20 00   - Horses                          5%
    0101 30 00   - Asses                           7%
    0102         Cattle:
    0102 10 00   - Calves                          4%
    0102 20 00   - Cows                            6%
    """
  later = """
    Code         Description                       Rate
    0101         Equines:
    0101 20 00   - Horses                          5%
    O101 30 00   - Asses                           7%
    0102         Cattle and buffalo:
    0102 10 00   - Calves                          4%
    0102 20 00   - Cows                            6%
    """
  expected = """
    0101 30 00  REVIEW
      was: Equines > Asses
      no later code was found
      CHECK new line 4: "O101 30 00" isn't a code, so its entry is taken as unnumbered

    0102 20 00  REVIEW
      was: Cattle > Cows
      to 0102 20 00: Cattle and buffalo > Cows
        Rate: 6%

    """
  stderr = "new:4: \"O101 30 00\" isn't a code, so its entry is taken as unnumbered\n"
  options = "--code 0101.30 --code 0102.20"
  check_trace(earlier, later, CommandResult { exit_code: 1, stdout: expected, stderr }, options)
}

test "a REVIEW block has the flag of a later entry whose code is a repeat" with scenarios {
  earlier = """
    Code         Description                       Rate
    0101         Equines:
    0101 20 00   - Horses                          5%
    0101 30 00   - Asses                           7%
    0101 40 00   - Mules                           9%
    """
  later = """
    Code         Description                       Rate
    0101         Equines:
    0101 20 00   - Horses                          5%
    0101 30 00   - Asses                           7%
    0101 30 00   - Mules                           9%
    """
  expected = """
    0101 40 00  REVIEW
      was: Equines > Mules
      no later code was found
      CHECK new line 5: 0101 30 00 is also on line 4, and only the first is listed

    """
  stderr = "new:5: 0101 30 00 is also on line 4, and only the first is listed\n"
  options = "--code 0101.40"
  check_trace(earlier, later, CommandResult { exit_code: 1, stdout: expected, stderr }, options)
}

test "a misprint's flag is on each of the old code's rows" with scenarios {
  earlier = """
    Code         Description                       Rate
    0101         Equines:
    0101 20 00   - Horses                          5%
    0101 30 00   - Asses and mules                 7%
    """
  later = """
    Code         Description                       Rate
    0101         Equines:
    0101 20 00   - Horses                          5%
    0101 30 00   - Asses                           7%
    0101 40 00   - Mules                           9%
    0101 40 00   - Hinnies                         9%
    """
  expected = """
    \u{feff}Old code,Verdict,New code,Old description,New description,Rate changes,Check
    "'0101 30 00","REVIEW","'0101 30 00","Equines > Asses and mules","Equines > Asses","","new line 6: 0101 40 00 is also on line 5, and only the first is listed"
    "'0101 30 00","REVIEW","'0101 40 00","Equines > Asses and mules","Equines > Mules","Rate: 7% -> 9%","new line 5: 0101 40 00 is also on line 6, and only the first is listed | new line 6: 0101 40 00 is also on line 5, and only the first is listed"

    """
  stderr = """
    new:5: 0101 40 00 is also on line 6, and only the first is listed
    new:6: 0101 40 00 is also on line 5, and only the first is listed

    """
  options = "--csv --code 0101.30"
  check_trace(earlier, later, CommandResult { exit_code: 1, stdout: expected, stderr }, options)
}

test "a misprint's flag is shown once in line order, even with no later code" with scenarios {
  earlier = """
    Code        Description
    0101        Horses:
    0101.10     - Ponies
    0102        Cattle:
    0102.10     - Calves
    0102.20     - Cows
    """
  later = """
    Code        Description
    0101        Horses:
    0101.20     - Racers
    0101.20     - Cobs
    0101.90     - Other
    0102        Cattle:
    O102.10     - Calves
    0102.20     - Cows
    """
  first = "new line 3: 0101.20 is also on line 4, and only the first is listed"
  repeat = "new line 4: 0101.20 is also on line 3, and only the first is listed"
  unreadable = `new line 7: ""O102.10"" isn't a code, so its entry is taken as unnumbered`
  with_tool(() => {
    write_file("old", earlier)
    write_file("new", later)
    block = run_command("trace old new --code 0101").stdout.lines()
    expect block.filter(line => line.contains("CHECK")) == ["  CHECK {first}", "  CHECK {repeat}"]
    rows = run_command("trace old new --csv -c 0101 -c 0102.10").stdout.lines()
    expect rows.size == 4 and rows[1..3].all(row => row.ends_with(",\"{first} | {repeat}\""))
    expect rows[3] == `"'0102.10","REVIEW","","Cattle > Calves","","",` + "\"{unreadable}\""
  })
}

fn refused(message: Str) -> CommandResult {
  CommandResult { exit_code: 2, stderr: "other-means: {message}\n" }
}

test "input that isn't a schedule is refused" with scenarios {
  with_tool(() => {
    write_file("latin", [0xe9])
    expect run_command("describe x") == refused("x: no such file or folder")
    expect run_command("describe latin") == refused("latin: this isn't UTF-8 text")
    expect run_command("describe -", input: "") == refused("-: no tariff codes were found")
    expect run_command("describe -", input: "%PDF-1.7")
      == refused("-: this is a PDF, so convert it to text with its layout first")
  })
}

test "a reader that goes away ends the tool with 141" with scenarios {
  with_tool(() => {
    process = start_command("describe horses")
    process.close_output()
    expect process.wait_for_exit(1m) == 141
  })
}

test "a column is one of rates, though its name ends in units or a note" with scenarios {
  earlier = """
    Code         Description     Unit    MFN tariff (see note)    Duties per unit    Notes
    2203 00 00   Beer            l       5%                       12 EUR/hl          A
    2204 00 00   Wine            l       6%                       20 EUR/hl          B
    2205 00 00   Vermouth        l       7%                       30 EUR/hl          Q
    """
  later = """
    Code         Description     Unit    MFN tariff (see note)    Duties per unit    Notes
    2203 00 00   Beer            l       5%                       45 EUR/hl          A
    2204 00 00   Wine            l       8%                       20 EUR/hl          B
    2205 00 00   Vermouth        l       7%                       30 EUR/hl          R
    """
  expected = """
    2203 00 00  kept
      to 2203 00 00: Beer
        MFN tariff (see note): 5%
        Duties per unit: 12 EUR/hl -> 45 EUR/hl

    2204 00 00  kept
      to 2204 00 00: Wine
        MFN tariff (see note): 6% -> 8%
        Duties per unit: 20 EUR/hl

    """
  check_trace(earlier, later, CommandResult { stdout: expected }, "--changed")
}

test "a rate's label may be one space from the label of the units" with scenarios {
  earlier = """
    Code         Description            Unit MFN     Preferential
    0101 00 00   Horses                 kg   5%      Free
    0102 00 00   Cattle                 kg   7%      2%
    """
  later = """
    Code         Description            Unit MFN     Preferential
    0101 00 00   Horses                 kg   9%      Free
    0102 00 00   Cattle                 kg   7%      2%
    """
  expected = """
    0101 00 00  kept
      to 0101 00 00: Horses
        MFN: 5% -> 9%
        Preferential: Free

    """
  check_trace(earlier, later, CommandResult { stdout: expected }, "--changed")
}

test "a code is flagged if a rate after its units has no label" with scenarios {
  earlier = """
    Code        Description        Unit
    0101        Horses             kg     5%
    0102        Cattle             kg
    """
  flag = `"@" may be a rate, but was left out with the units or notes` + "\n"
  (was, now) = (flag.replace("@", "5%"), flag.replace("@", "Free"))
  expected = CommandResult {
    exit_code: 1,
    stdout: "0101  kept\n  to 0101: Horses\n  CHECK old line 2: {was}  CHECK new line 2: {now}",
    stderr: "old:2: {was}new:2: {now}",
  }

  check_trace(earlier, earlier.replace("5%", "Free"), expected, "--changed")
}

test "each year's rate is traced under its own number" with scenarios {
  earlier = """
    Code         Description         Base rate    Year    Year    Year
                                                  1       2       3
    0101 00 00   Horses              8%           5%      3%      Free
    \u{c}Code         Description         Base rate    Year    Year    Year
                                                  1       2       3
    0102 00 00   Cattle              9%                   4%      2%
    """
  later = """
    Code         Description         Base rate    Year    Year    Year
                                                  1       2       3
    0101 00 00   Horses              8%           5%      3%      Free
    \u{c}Code         Description         Base rate    Year    Year    Year
                                                  1       2       3
    0102 00 00   Cattle              9%           6%      4%      2%
    """
  expected = """
    0102 00 00  kept
      to 0102 00 00: Cattle
        Base rate: 9%
        Year 1: none -> 6%
        Year 2: 4%
        Year 3: 2%

    """
  check_trace(earlier, later, CommandResult { stdout: expected }, "--changed")
}

test "goods are traced out of an entry called All other" with scenarios {
  earlier = """
    Code         Description                       Rate
    0101         Equines:
    0101 20 00   - Horses                          5%
    0101 90 00   - All other                       9%
    """
  later = """
    Code         Description                       Rate
    0101         Equines:
    0101 20 00   - Horses                          5%
    0101 40 00   - Mules                           2%
    0101 90 00   - All other                       9%
    """
  expected = """
    0101 90 00  REVIEW
      was: Equines > All other [excluding: Horses]
      to 0101 40 00: Equines > Mules
        Rate: 9% -> 2%
      to 0101 90 00: Equines > All other [excluding: Horses | Mules]
        Rate: 9%

    """
  check_trace(earlier, later, CommandResult { stdout: expected }, "--changed")
}

test "a rate that moves between two columns with one name has arrows" with scenarios {
  earlier = """
    Code         Description                       Rate    Rate
    0101 00 00   Horses                            5%
    0102 00 00   Cattle                            7%      2%
    """
  later = """
    Code         Description                       Rate    Rate
    0101 00 00   Horses                                    5%
    0102 00 00   Cattle                            7%      2%
    """
  expected = """
    0101 00 00  kept
      to 0101 00 00: Horses
        Rate: none -> 5%
        Rate: 5% -> none

    """
  check_trace(earlier, later, CommandResult { stdout: expected }, "--changed")
}

test "what may be a title or the end of an entry in capitals is flagged" with scenarios {
  text = """
    Code         Description                       Rate
    2936         VITAMINS:
    2936 10 00   - VITAMINS OF ANNEX               1%
                   II. AND THEIR DERIVATIVES
    """
  expected = """
    2936
      VITAMINS

    2936 10 00
      VITAMINS
      > VITAMINS OF ANNEX
      Rate: UNCERTAIN
      CHECK line 3: the rate "1%" is mixed up with other text
      CHECK line 4: the text that starts "II. AND THEIR DERIVATIVES" fits no entry, and was left out

    """
  with_tool(() => {
    result = run_command("describe -", input: text)
    expect result.stdout == expected and result.exit_code == 1
  })
}

test "a cut that's put off by a year is a change of rate" with scenarios {
  earlier = """
                                         2027         2028
    Code         Description             Rate         Rate
    0102 00 00   Cattle                  7%           2%
    """
  later = """
                                         2028         2029
    Code         Description             Rate         Rate
    0102 00 00   Cattle                  7%           2%
    """
  expected = """
    0102 00 00  kept
      to 0102 00 00: Cattle
        2028 Rate: 2% -> 7%
        2029 Rate: none -> 2%
        2027 Rate: 7% -> none

    """
  check_trace(earlier, later, CommandResult { stdout: expected }, "--changed")
}

test "years between a title and the header aren't part of a wrapped rate" with scenarios {
  text = """
                 CUSTOMS TARIFF

                                         2027         2028
    Code         Description             Rate         Rate
    0101         Equines:
    0101 20 00   - Horses, whether or    5% +         Free
    \u{c}             CUSTOMS TARIFF

                                         2027         2028
    Code         Description             Rate         Rate
                   not pure-bred         3 EUR/kg
    0101 90 00   - Other                 6%           3%
    """
  expected = """
    \u{feff}Code,Line,Description,2027 Rate,2028 Rate,Check
    "'0101","5","Equines","","",""
    "'0101 20 00","6","Equines > Horses, whether or not pure-bred","5% + 3 EUR/kg","Free",""
    "'0101 90 00","12","Equines > Other [excluding: Horses, whether or not pure-bred]","6%","3%",""

    """
  with_tool(() => {
    expect run_command("describe - --csv", input: text) == CommandResult { stdout: expected }
  })
}

test "dates above the header name their columns on every page" with scenarios {
  text = """
                                         1.1.2027     1.7.2027
    Code         Description             Rate         Rate
    0101 00 00   Horses                  5%           Free
    \u{c}                                     1.1.2027     1.7.2027
    Code         Description             Rate         Rate
    0102 00 00   Cattle                  7%           2%
    """
  expected = """
    0101 00 00
      Horses
      1.1.2027 Rate: 5%
      1.7.2027 Rate: Free

    0102 00 00
      Cattle
      1.1.2027 Rate: 7%
      1.7.2027 Rate: 2%

    """
  with_tool(() => {
    expect run_command("describe -", input: text) == CommandResult { stdout: expected }
  })
}

test "years that end a rate above a header's repeat stay in that rate" with scenarios {
  text = """
    Code         Description             General      Special
    0101 00 00   Horses                  5% until     2% until
                                         2027         2028
    Code         Description             General      Special
    0102 00 00   Cattle                  7%           Free
    """
  expected = """
    0101 00 00
      Horses
      General: 5% until 2027
      Special: 2% until 2028

    0102 00 00
      Cattle
      General: 7%
      Special: Free

    """
  with_tool(() => {
    expect run_command("describe -", input: text) == CommandResult { stdout: expected }
  })
}

test "years under the header name their columns on every page" with scenarios {
  text = """
    Code         Description             Base rate    Year         Year         Year
                                                      2027         2028         2029
    0101 00 00   Horses                  8%           5%           3%           Free
    \u{c}Code         Description             Base rate    Year         Year         Year
                                                      2027         2028         2029
    0102 00 00   Cattle                  9%                        4%           2%
    """
  expected = """
    0101 00 00
      Horses
      Base rate: 8%
      Year 2027: 5%
      Year 2028: 3%
      Year 2029: Free

    0102 00 00
      Cattle
      Base rate: 9%
      Year 2028: 4%
      Year 2029: 2%

    """
  with_tool(() => {
    expect run_command("describe -", input: text) == CommandResult { stdout: expected }
  })
}

test "years may be under one label that spans them" with scenarios {
  text = """
    Code         Description             Rate of customs duty
                                         2027    2028    2029
    0101 00 00   Horses                  5%      3%      Free
    """
  expected = """
    0101 00 00
      Horses
      Rate of customs duty 2027: 5%
      Rate of customs duty 2028: 3%
      Rate of customs duty 2029: Free

    """
  with_tool(() => {
    expect run_command("describe -", input: text) == CommandResult { stdout: expected }
  })
}

test "dates under the header name their columns" with scenarios {
  text = """
    Code         Description             Rate         Rate
                                         1.1.2027     1.7.2027
    0101 00 00   Horses                  5%           Free
    """
  expected = """
    0101 00 00
      Horses
      Rate 1.1.2027: 5%
      Rate 1.7.2027: Free

    """
  with_tool(() => {
    expect run_command("describe -", input: text) == CommandResult { stdout: expected }
  })
}

test "years that end a rate under a header's repeat stay in that rate" with scenarios {
  text = """
    2025         2027 Edition

    Code         Description             General      Special
    0101 00 00   Horses                  5% until     2% until
    \u{c}2026         2027 Edition

    Code         Description             General      Special
                                         2027         2028
    0102 00 00   Cattle                  7%           Free
    """
  expected = """
    0101 00 00
      Horses
      General: 5% until 2027
      Special: 2% until 2028

    0102 00 00
      Cattle
      General: 7%
      Special: Free

    """
  with_tool(() => {
    expect run_command("describe -", input: text) == CommandResult { stdout: expected }
  })
}
