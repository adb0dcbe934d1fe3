// These tests run the real main on a simulated machine.
import server/scenarios { CommandResult, run_command, start_command, write_file }

const horses = """
  Code        Description        Rate
  0101        Live horses:
              - Horses:
  0101.21.00  - - Pure-bred      Free
  0101.29.00  - - Other          5% + 3 EUR
                                 per head
  0101.90.00  - Other            6%
  """

fn with_tool(scene: fn()) {
  scenarios.run(main, autostart: false, files: [("horses", horses)], scene)
}

test "describe spells out every code" with scenarios {
  expected = """
    0101
      Live horses

    0101.21.00
      Live horses
      > Horses
      > Pure-bred
      Rate: Free

    0101.29.00
      Live horses
      > Horses
      > Other
          not: Pure-bred (0101.21.00)
      Rate: 5% + 3 EUR per head

    0101.90.00
      Live horses
      > Other
          not: Horses
      Rate: 6%

    """
  with_tool(() => {
    expect run_command("describe horses") == CommandResult { stdout: expected }
    expect run_command("describe -", input: horses.replace("\n", "\r\n")).stdout == expected
  })
}

test "a flag is shown under its code and listed, and the exit code is 1" with scenarios {
  message = `the rate "5% +" may go on beside the entry below, or is cut short`
  with_tool(() => {
    expect run_command("describe -", input: "0101  Horses  5% +") == CommandResult {
      exit_code: 1,
      stdout: "0101\n  Horses\n  Rate: UNCERTAIN\n  CHECK line 1: {message}\n",
      stderr: "-:1: {message}\n",
    }
  })
}

test "chosen codes are written as CSV, and only their flags count" with scenarios {
  expected = """
    \u{feff}Code,Line,Description,Rate,Check
    "'0101.21.00","4","Live horses > Horses > Pure-bred","Free",""
    "'0101.29.00","5","Live horses > Horses > Other [excluding: Pure-bred]","5% + 3 EUR per head",""

    """
  with_tool(() => {
    expect run_command("describe - --csv -c 01012 -c 0101.29", input: horses.replace("6%", ""))
      == CommandResult { stdout: expected }
    expect run_command("describe horses -c 101") == refused(`horses: no code starts with "101"`)
  })
}

test "compare says how each meaning changed" with scenarios {
  later = horses
    .replace("0101.21.00  - - Pure-bred", "0101.22.00  - - Racing   ")
    .replace("- Other            6%", "- Asses            6%")
  expected = """
    0101.21.00  removed
      was: Live horses > Horses > Pure-bred

    0101.22.00  added
      now: Live horses > Horses > Racing

    0101.29.00  MEANING CHANGED, though its own words didn't
      Live horses > Horses > Other
      now excludes: Racing (0101.22.00)
      no longer excludes: Pure-bred (0101.21.00)

    0101.90.00  reworded
      was: Live horses > Other [excluding: Horses]
      now: Live horses > Asses

    """
  with_tool(() => {
    expect run_command("compare horses -", input: later) == CommandResult { stdout: expected }
    expect run_command("compare horses horses") == CommandResult {}
  })
}

test "compare lists a flag even where it sees no change" with scenarios {
  with_tool(() => {
    expect run_command("compare horses -", input: horses.replace("6%", ""))
      == CommandResult { exit_code: 1, stderr: "-:7: no rate is printed beside this code\n" }
  })
}

fn check_compare(earlier: Str, later: Str, expected: CommandResult) {
  with_tool(() => {
    write_file("old", earlier)
    write_file("new", later)
    expect run_command("compare old new") == expected
  })
}

test "a renumbered footnote mark is no change, and is shown as printed" with scenarios {
  earlier = """
    Code         Description                                      Rate of duty
    6101         Overcoats (9):
    6101 20      - Of cotton (2):
    6101 20 10   - - Anoraks (2) (3)                              12%
    6101 20 90   - - Other (4)                                    12%
    6101 90 00   - Other                                          12%
    """
  later = """
    Code         Description                                      Rate of duty
    6101         Overcoats (10):
    6101 20      - Of cotton (1):
    6101 20 10   - - Anoraks (1)(2)                               12%
    6101 20 90   - - Other (1)                                    12%
    6101 30 00   - Of wool                                        12%
    6101 90 00   - Other                                          12%
    """
  expected = """
    6101 30 00  added
      now: Overcoats (10) > Of wool

    6101 90 00  MEANING CHANGED, though its own words didn't
      Overcoats (10) > Other
      now excludes: Of wool (6101 30 00)

    """
  check_compare(earlier, later, CommandResult { stdout: expected })
}

test "a gained mark is a change, and so is any other bracket's number" with scenarios {
  earlier = """
    Code         Description                                      Rate of duty
    8708         Parts:
    8708 10 00   - For the uses in Article 5(2)                   3%
    8708 20 00   - As defined in Note 4 (1)                       3%
    8708 30 00   - Brakes                                         3%
    8708 40 00   - Gear boxes (a)                                 3%
    8708 50 00   - Axles (1)                                      3%
    """
  later = """
    Code         Description                                      Rate of duty
    8708         Parts:
    8708 10 00   - For the uses in Article 5(3)                   3%
    8708 20 00   - As defined in Note 4 (2)                       3%
    8708 30 00   - Brakes (1)                                     3%
    8708 40 00   - Gear boxes (b)                                 3%
    8708 50 00   - Axles (2)                                      3%
    """
  expected = """
    8708 10 00  reworded
      was: Parts > For the uses in Article 5(2)
      now: Parts > For the uses in Article 5(3)

    8708 20 00  reworded
      was: Parts > As defined in Note 4 (1)
      now: Parts > As defined in Note 4 (2)

    8708 30 00  reworded
      was: Parts > Brakes
      now: Parts > Brakes (1)

    8708 40 00  reworded
      was: Parts > Gear boxes (a)
      now: Parts > Gear boxes (b)

    """
  check_compare(earlier, later, CommandResult { stdout: expected })
}

test "another typeface is no change, but a lost minus sign is" with scenarios {
  earlier = """
    Code         Description                                      Rate of duty
    6101         Men's or boys' overcoats:
    6101 10 00   - Hand-made "parkas"                             12%
    6101 20 00   - In sizes 1-5, for use at -18 °C                12%
    6101 90 00   - Other                                          12%
    6102 00 00   Women's overcoats for use at −18 °C              12%
    """
  later = """
    Code         Description                                      Rate of duty
    6101         Men’s or boys’ overcoats:
    6101 10 00   - Hand–made “parkas”                             12%
    6101 20 00   - In sizes 1–5, for use at −18 °C                12%
    6101 90 00   - Other                                          12%
    6102 00 00   Women’s overcoats for use at 18 °C               12%
    """
  expected = """
    6102 00 00  reworded
      was: Women's overcoats for use at −18 °C
      now: Women’s overcoats for use at 18 °C

    """
  check_compare(earlier, later, CommandResult { stdout: expected })
}

const no_header = "there's no header, so the rates may be in the wrong columns"

test "a rate that may have gone into its description is flagged" with scenarios {
  excerpt = """
    0101         Live animals:
    0101 10 00   - Horses                                          Free
    0101 20 00   - Asses                                           5%
    0101 30 00   - Pure-bred breeding animals    7.7               25% or 200c/kg
    """
  stderr = "old:4: {no_header}\nnew:4: {no_header}\n"
  check_compare(excerpt, excerpt, CommandResult { exit_code: 1, stderr })
}

test "guessed columns are flagged once beside every code, which keeps its rates" with scenarios {
  excerpt = """
    0101         Live horses:
    0101 21 00   - Pure-bred breeding animals       10%       2%
    0101 90 00   - Other                            15%       5%
    """
  expected = """
    0101
      Live horses
      CHECK line 2: there's no header, so the rates may be in the wrong columns

    0101 21 00
      Live horses
      > Pure-bred breeding animals
      Rate 1: 10%
      Rate 2: 2%
      CHECK line 2: there's no header, so the rates may be in the wrong columns

    0101 90 00
      Live horses
      > Other
          not: Pure-bred breeding animals (0101 21 00)
      Rate 1: 15%
      Rate 2: 5%
      CHECK line 2: there's no header, so the rates may be in the wrong columns

    """
  stderr = "-:2: {no_header}\n"
  with_tool(() => {
    expect run_command("describe -", input: excerpt)
      == CommandResult { exit_code: 1, stdout: expected, stderr }

    chosen = run_command("describe - --csv -c 010190", input: excerpt)
    expect chosen.exit_code == 1 and chosen.stderr == stderr
    expect chosen.stdout.ends_with("\"15%\",\"5%\",\"line 2: {no_header}\"\n")
  })
}

test "a decimal comma, a percent sign and a comparison all count" with scenarios {
  earlier = """
    Code         Description                                      Rate of duty
    0406         Cheese:
    0406 10 00   - In packings of 1,5 kg                          8%
    0406 20 00   - Of a fat content ≤ 40 %                        8%
    0406 30 00   - Of a water content < 47 %                      8%
    0406 40 00   - With added salt, 2 %                           8%
    """
  later = """
    Code         Description                                      Rate of duty
    0406         Cheese:
    0406 10 00   - In packings of 15 kg                           8%
    0406 20 00   - Of a fat content ≥ 40 %                        8%
    0406 30 00   - Of a water content > 47 %                      8%
    0406 40 00   - With added salt, 2                             8%
    """
  expected = """
    0406 10 00  reworded
      was: Cheese > In packings of 1,5 kg
      now: Cheese > In packings of 15 kg

    0406 20 00  reworded
      was: Cheese > Of a fat content ≤ 40 %
      now: Cheese > Of a fat content ≥ 40 %

    0406 30 00  reworded
      was: Cheese > Of a water content < 47 %
      now: Cheese > Of a water content > 47 %

    0406 40 00  reworded
      was: Cheese > With added salt, 2 %
      now: Cheese > With added salt, 2

    """
  check_compare(earlier, later, CommandResult { stdout: expected })
}

test "compare exits with 1 if either edition has a flag" with scenarios {
  flagged = """
    Code         Description                                      Rate of duty
    0101         Live animals:
    0101 10 00   - Horses
    0101 90 00   - Other                                          5%
    """
  clean = """
    Code         Description                                      Rate of duty
    0101         Live animals:
    0101 10 00   - Horses                                         Free
    0101 90 00   - Other                                          5%
    """
  flag = "3: no rate is printed beside this code\n"
  (earlier, later, expected) = each(
    (flagged, clean, CommandResult { exit_code: 1, stderr: "old:{flag}" }),
    (clean, flagged, CommandResult { exit_code: 1, stderr: "new:{flag}" }),
    (flagged, flagged, CommandResult { exit_code: 1, stderr: "old:{flag}new:{flag}" }),
    (clean, clean, CommandResult {}),
  )
  check_compare(earlier, later, expected)
}

test "an Other heading excludes the earlier ones, however long its chapter is" with scenarios {
  var long = "Code        Description          Rate\n8401        Engines:\n"
  for at in 0..450 {
    description = "- Of type {at + 1}".pad_end(21)
    long.add("8401 {10 + at / 50} {(at % 50).zero_pad(2)}  {description}5%\n")
  }

  long.add("""
    8402 00 00  Pumps                3%
    8479 00 00  Other machines       2%
    8501 00 00  Motors               1%
    """)
  expected = """
    8479 00 00
      Other machines
          not: Engines (8401)
          not: Pumps (8402 00 00)
      Rate: 2%

    """
  with_tool(() => {
    expect run_command("describe - --code 8479", input: long) == CommandResult { stdout: expected }
  })
}

test "an Other has its exclusions with a dash straight after it" with scenarios {
  schedule = """
    Code         Description                   Rate
    0201         Meat:
    0201 10 00   - Carcases                    5%
    0201 90 00   - Other–frozen                6%
    0302         Fish:
    0302 10 00   - Carp                        5%
    0302 90 00   - Other-frozen                7%
    """
  expected = """
    0201 90 00
      Meat
      > Other–frozen
          not: Carcases (0201 10 00)
      Rate: 6%

    0302 90 00
      Fish
      > Other-frozen
          not: Carp (0302 10 00)
      Rate: 7%

    """
  with_tool(() => {
    expect run_command("describe - --code 0201.90 --code 0302.90", input: schedule)
      == CommandResult { stdout: expected }
  })
}

fn refused(message: Str) -> CommandResult {
  CommandResult { exit_code: 2, stderr: "other-means: {message}\n" }
}

test "input that isn't a schedule is refused" with scenarios {
  with_tool(() => {
    write_file("latin", [0xe9])
    expect run_command("describe x") == refused("x: no such file or folder")
    expect run_command("describe latin") == refused("latin: this isn't UTF-8 text")
    expect run_command("describe -", input: "") == refused("-: no tariff codes were found")
    expect run_command("describe -", input: "%PDF-1.7")
      == refused("-: this is a PDF, so convert it to text with its layout first")
  })
}

test "a reader that goes away ends the tool with 141" with scenarios {
  with_tool(() => {
    process = start_command("describe horses")
    process.close_output()
    expect process.wait_for_exit(1m) == 141
  })
}
