import server/scenarios { CommandResult, run_command, write_file }
import ./command_helpers { check_trace, with_tool }
import ./schedule { Schedule }
import ./tracing { trace_code }
import ./tree { Tree }

// The lines of the misprints that an old edition's first final code is given.
fn misprinted_lines(earlier_text: Str, later_text: Str) -> List<Int> {
  header = "Code        Description\n"
  earlier = Tree.of(Schedule.read(header + earlier_text))
  later = Tree.of(Schedule.read(header + later_text))
  trace_code(earlier, earlier.finals()[0], later).misprints.map(flag => flag.line)
}

test "a code that's kept or renumbered is given no misprint" {
  later = "0101        Horses:\n{each("0101.10", "0101.20")}     - Racers\nO101.30     - Racers"
  expect misprinted_lines("0101        Horses:\n0101.10     - Racers", later) == []
}

test "a misprint counts even if it's a heading, or is under the old code's words" {
  earlier = "0101        Horses:\n0101.10     - Racers"
  later = "0101        Horses:\nO101.10     - Racers:\n0101.11     - - Young\n0101.11     - - Old"
  expect misprinted_lines(earlier, later) == [3, 5]
}

test "a repeat is in the chapter where it's printed, and in that of its code" {
  later = "0101        Meat:\n0101.20     - Fresh\n0201        Meat:\n0101.20     - Frozen"
  expect misprinted_lines("{each("0101", "0201")}        Meat", later) == [5]
  expect misprinted_lines("0301        Meat", later) == []
}

test "the entry under a page's repeat of a heading isn't taken for that heading's misprint" {
  later = "0101        Horses:\n0101.10     - Racers\n\u{c}O101        Horses (continued):\n"
    + "            - Ponies:\n0101.21     - - Young"
  expect Schedule.read("Code        Description\n" + later).flags.map(flag => flag.line) == [4]
  expect misprinted_lines("0101        Horses", later) == []
}

test "an unreadable code at the end of a chapter counts in that chapter" {
  code = each("O103", "ex 0103", "(01.03)", "0103a", "01?3", "?103", "103 00")
  later = "0102        Cattle\n{code.pad_end(12)}Swine\n{each("", "0201        Beef")}"
  expect misprinted_lines("0103        Swine", later) == [3]
}

test "an unreadable code counts in the chapter that it seems to have, and not in the one before" {
  later = "0102        Cattle\nO201        Beef\n{each("", "0202        Pork", "0301        Fish")}"
  expect misprinted_lines("0201        Beef", later) == [3]
  expect misprinted_lines("0103        Swine", later) == []
}

test "an unreadable code is judged beside the entries of the chapter that it seems to have" {
  later = "0102        Cattle:\n0102.10     - Cows\nO106        Other\n0201        Swine"
  expect misprinted_lines("0102        Cattle:\n0102.20     - Calves", later) == []
  expect misprinted_lines("0103        Swine", later) == [4]
}

test "unreadable codes under an unnumbered heading count in the chapter that they seem to have" {
  later = "            Swine:\nO103.10     - Boars\n0201        Beef"
  expect misprinted_lines("0103        Swine:\n0103.10     - Boars", later) == [3]
}

test "a misprint doesn't hide a heading that's known by its number" {
  earlier = "0102        Cattle:\n0102.10     - Calves\n0103        Swine"
  expect misprinted_lines(earlier, "O102        Swine:\n0102.10     - Calves") == [2]
  expect misprinted_lines(earlier, "O103        Swine:\n0103.10     - Calves") == []
}

test "a repeat's number doesn't stop its heading from being new" {
  earlier = "0103        Swine\n0104        Sheep"
  expect misprinted_lines(earlier, "0104        Sheep\n0104        Swine and boars") == [3]
  expect misprinted_lines(earlier, "0104        Goats\n0104        Sheep") == []
}

test "a REVIEW block has the flag of a later entry whose code can't be read" with scenarios {
  earlier = """
    Code         Description                       Rate
    0101         Equines:
    0101 20 00   - Horses                          5%
    0101 30 00   - Asses                           7%
    0102         Cattle:
    0102 10 00   - Calves                          4%
    0102 20 00   - Cows                            6%
    """
  later = """
    Code         Description                       Rate
    0101         Equines:
    0101 20 00   - Horses                          5%
    O101 30 00   - Asses                           7%
    0102         Cattle and buffalo:
    0102 10 00   - Calves                          4%
    0102 20 00   - Cows                            6%
    """
  expected = """
    0101 30 00  REVIEW
      was: Equines > Asses
      no later code was found
      CHECK new line 4: "O101 30 00" isn't a code, so its entry is taken as unnumbered

    0102 20 00  REVIEW
      was: Cattle > Cows
      to 0102 20 00: Cattle and buffalo > Cows
        Rate: 6%

    """
  stderr = "new:4: \"O101 30 00\" isn't a code, so its entry is taken as unnumbered\n"
  options = "--code 0101.30 --code 0102.20"
  check_trace(earlier, later, CommandResult { exit_code: 1, stdout: expected, stderr }, options)
}

test "a REVIEW block has the flag of a later entry whose code is a repeat" with scenarios {
  earlier = """
    Code         Description                       Rate
    0101         Equines:
    0101 20 00   - Horses                          5%
    0101 30 00   - Asses                           7%
    0101 40 00   - Mules                           9%
    """
  later = """
    Code         Description                       Rate
    0101         Equines:
    0101 20 00   - Horses                          5%
    0101 30 00   - Asses                           7%
    0101 30 00   - Mules                           9%
    """
  expected = """
    0101 40 00  REVIEW
      was: Equines > Mules
      no later code was found
      CHECK new line 5: 0101 30 00 is also on line 4, and only the first is listed

    """
  stderr = "new:5: 0101 30 00 is also on line 4, and only the first is listed\n"
  options = "--code 0101.40"
  check_trace(earlier, later, CommandResult { exit_code: 1, stdout: expected, stderr }, options)
}

test "a misprint's flag is on each of the old code's rows" with scenarios {
  earlier = """
    Code         Description                       Rate
    0101         Equines:
    0101 20 00   - Horses                          5%
    0101 30 00   - Asses and mules                 7%
    """
  later = """
    Code         Description                       Rate
    0101         Equines:
    0101 20 00   - Horses                          5%
    0101 30 00   - Asses                           7%
    0101 40 00   - Mules                           9%
    0101 40 00   - Hinnies                         9%
    """
  expected = """
    \u{feff}Old code,Verdict,New code,Old description,New description,Rate changes,Check
    "'0101 30 00","REVIEW","'0101 30 00","Equines > Asses and mules","Equines > Asses","","new line 6: 0101 40 00 is also on line 5, and only the first is listed"
    "'0101 30 00","REVIEW","'0101 40 00","Equines > Asses and mules","Equines > Mules","Rate: 7% -> 9%","new line 5: 0101 40 00 is also on line 6, and only the first is listed | new line 6: 0101 40 00 is also on line 5, and only the first is listed"

    """
  stderr = """
    new:5: 0101 40 00 is also on line 6, and only the first is listed
    new:6: 0101 40 00 is also on line 5, and only the first is listed

    """
  options = "--csv --code 0101.30"
  check_trace(earlier, later, CommandResult { exit_code: 1, stdout: expected, stderr }, options)
}

test "a misprint's flag is shown once in line order, even with no later code" with scenarios {
  earlier = """
    Code        Description
    0101        Horses:
    0101.10     - Ponies
    0102        Cattle:
    0102.10     - Calves
    0102.20     - Cows
    """
  later = """
    Code        Description
    0101        Horses:
    0101.20     - Racers
    0101.20     - Cobs
    0101.90     - Other
    0102        Cattle:
    O102.10     - Calves
    0102.20     - Cows
    """
  first = "new line 3: 0101.20 is also on line 4, and only the first is listed"
  repeat = "new line 4: 0101.20 is also on line 3, and only the first is listed"
  unreadable = `new line 7: ""O102.10"" isn't a code, so its entry is taken as unnumbered`
  with_tool(() => {
    write_file("old", earlier)
    write_file("new", later)
    block = run_command("trace old new --code 0101").stdout.lines()
    expect block.filter(line => line.contains("CHECK")) == ["  CHECK {first}", "  CHECK {repeat}"]
    rows = run_command("trace old new --csv -c 0101 -c 0102.10").stdout.lines()
    expect rows.size == 4 and rows[1..3].all(row => row.ends_with(",\"{first} | {repeat}\""))
    expect rows[3] == `"'0102.10","REVIEW","","Cattle > Calves","","",` + "\"{unreadable}\""
  })
}
