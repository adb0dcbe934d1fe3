import server/scenarios { CommandResult, run_command }
import ./command_helpers { check_trace, with_tool }
import ./helpers { flagged_lines, summaries }
import ./pages { read_tables }

const plain = "Code     Description      Rate        Rate\n"
const horses = "0101     Horses           5%          Free\n"
const cattle = "0102     Cattle           7%          2%\n"
const years = "                          2027        2028\n"

fn last_names(text: Str) -> List<Text> {
  (read_tables(text).last() else panic("there's a table")).rate_names
}

test "a line isn't labels unless it has several years or dates alone, right of the description" {
  above = each(
    "                          2027\n",
    "                          1.1.2027\n",
    "                          1899        2100\n",
    "                          2027        1.1.2028\n",
    "                          2026        2027 Edition\n",
    "         2027             2028        2029\n",
    years + "\n",
    "                          1.1.2027    1.7.2027\n         CUSTOMS TARIFF\n",
  )
  expect last_names(above + plain + horses) == ["Rate", "Rate"]
}

test "years aren't labels after a blank line, but may be after the columns' numbers" {
  (between, names) = each(
    ("\n", "Rate|Rate"),
    ("(1)      (2)              (3)         (4)\n", "Rate 2027|Rate 2028"),
  )
  expect last_names(plain + between + years + horses).join("|") == names
}

test "a table that starts before its first header has that header's years" {
  rates = "0101     Horses           Prohibited  Prohibited\n"
  text = rates + plain + years + cattle + plain + years
  expect summaries(text) == ["0101|0|Horses|Prohibited|Prohibited", "0102|0|Cattle|7%|2%"]
  expect last_names(text) == ["Rate 2027", "Rate 2028"]
}

test "years that end a rate aren't labels for being the same as another header's" {
  other = plain.replace("Rate", "Duty")
  text = plain
    + years
    + horses
    + other
    + "0102     Cattle           5% until    2% until\n\u{c}"
    + other
    + years
  expect summaries(text)[1] == "0102|0|Cattle|5% until 2027|2% until 2028"
}

test "years that end a rate are kept with it when it's gone on for a whole page" {
  top = "\u{c}" + plain + years
  text = top
    + "0101     Horses           5% +        2% +\n"
    + top
    + "                          $3 until    $1 until\n"
    + each(years + top, top + years)
  expect summaries(text) == ["0101|0|Horses|5% + $3 until 2027|2% + $1 until 2028"]
}

test "wrapped text isn't taken for a label for being between some years and a header" {
  expect summaries(plain + horses + years + "         and asses\n" + plain)
    == ["0101|0|Horses and asses|?|?"]
}

test "the rates before don't take the years of a new chapter's header" {
  (labels, first_name) = each((years + plain, "2027 Rate"), (plain + years, "Rate 2027"))
  text = plain
    + "0101     Horses           Prohibited  Prohibited\n\n         CHAPTER 2\n\n"
    + labels
    + "0201     Beef             7%          2%\n"
  expect last_names(text)[0] == first_name and flagged_lines(text) == []
}

test "years that may end a rate aren't dropped from it without a flag" {
  rates = "0101     Horses           5% to May   2% to June\n"
  next = each(Text(plain), plain.replace("Rate", "Duty"))
  between = each("", "\u{c}") + each(years + next, next + years)
  expect flagged_lines(plain + rates + between + cattle).has(2)
}

test "a new header keeps its years, and any rate that they might have ended is flagged" {
  other = plain.replace("Rate", "Duty")
  (labels, first_name) = each((years + other, "2027 Duty"), (other + years, "Duty 2027"))
  text = plain + "0101     Horses           5% until    2% until\n" + labels + cattle
  expect last_names(text)[0] == first_name and summaries(text)[0] == "0101|0|Horses|?|?"
}

test "years aren't left to the rates before unless enough of those could go on" {
  (labels, first_name) = each((years + plain, "2027 Rate"), (plain + years, "Rate 2027"))
  text = plain + "0101     Horses           Prohibited  5%\n" + labels + cattle
  expect last_names(text)[0] == first_name and flagged_lines(text) == []
}

test "a cut that's put off by a year is a change of rate" with scenarios {
  earlier = """
                                         2027         2028
    Code         Description             Rate         Rate
    0102 00 00   Cattle                  7%           2%
    """
  later = """
                                         2028         2029
    Code         Description             Rate         Rate
    0102 00 00   Cattle                  7%           2%
    """
  expected = """
    0102 00 00  kept
      to 0102 00 00: Cattle
        2028 Rate: 2% -> 7%
        2029 Rate: none -> 2%
        2027 Rate: 7% -> none

    """
  check_trace(earlier, later, CommandResult { stdout: expected }, "--changed")
}

test "years between a title and the header aren't part of a wrapped rate" with scenarios {
  text = """
                 CUSTOMS TARIFF

                                         2027         2028
    Code         Description             Rate         Rate
    0101         Equines:
    0101 20 00   - Horses, whether or    5% +         Free
    \u{c}             CUSTOMS TARIFF

                                         2027         2028
    Code         Description             Rate         Rate
                   not pure-bred         3 EUR/kg
    0101 90 00   - Other                 6%           3%
    """
  expected = """
    \u{feff}Code,Line,Description,2027 Rate,2028 Rate,Check
    "'0101","5","Equines","","",""
    "'0101 20 00","6","Equines > Horses, whether or not pure-bred","5% + 3 EUR/kg","Free",""
    "'0101 90 00","12","Equines > Other [excluding: Horses, whether or not pure-bred]","6%","3%",""

    """
  with_tool(() => {
    expect run_command("describe - --csv", input: text) == CommandResult { stdout: expected }
  })
}

test "dates above the header name their columns on every page" with scenarios {
  text = """
                                         1.1.2027     1.7.2027
    Code         Description             Rate         Rate
    0101 00 00   Horses                  5%           Free
    \u{c}                                     1.1.2027     1.7.2027
    Code         Description             Rate         Rate
    0102 00 00   Cattle                  7%           2%
    """
  expected = """
    0101 00 00
      Horses
      1.1.2027 Rate: 5%
      1.7.2027 Rate: Free

    0102 00 00
      Cattle
      1.1.2027 Rate: 7%
      1.7.2027 Rate: 2%

    """
  with_tool(() => {
    expect run_command("describe -", input: text) == CommandResult { stdout: expected }
  })
}

test "years that end a rate above a header's repeat stay in that rate" with scenarios {
  text = """
    Code         Description             General      Special
    0101 00 00   Horses                  5% until     2% until
                                         2027         2028
    Code         Description             General      Special
    0102 00 00   Cattle                  7%           Free
    """
  expected = """
    0101 00 00
      Horses
      General: 5% until 2027
      Special: 2% until 2028

    0102 00 00
      Cattle
      General: 7%
      Special: Free

    """
  with_tool(() => {
    expect run_command("describe -", input: text) == CommandResult { stdout: expected }
  })
}

test "years under the header name their columns on every page" with scenarios {
  text = """
    Code         Description             Base rate    Year         Year         Year
                                                      2027         2028         2029
    0101 00 00   Horses                  8%           5%           3%           Free
    \u{c}Code         Description             Base rate    Year         Year         Year
                                                      2027         2028         2029
    0102 00 00   Cattle                  9%                        4%           2%
    """
  expected = """
    0101 00 00
      Horses
      Base rate: 8%
      Year 2027: 5%
      Year 2028: 3%
      Year 2029: Free

    0102 00 00
      Cattle
      Base rate: 9%
      Year 2028: 4%
      Year 2029: 2%

    """
  with_tool(() => {
    expect run_command("describe -", input: text) == CommandResult { stdout: expected }
  })
}

test "years may be under one label that spans them" with scenarios {
  text = """
    Code         Description             Rate of customs duty
                                         2027    2028    2029
    0101 00 00   Horses                  5%      3%      Free
    """
  expected = """
    0101 00 00
      Horses
      Rate of customs duty 2027: 5%
      Rate of customs duty 2028: 3%
      Rate of customs duty 2029: Free

    """
  with_tool(() => {
    expect run_command("describe -", input: text) == CommandResult { stdout: expected }
  })
}

test "dates under the header name their columns" with scenarios {
  text = """
    Code         Description             Rate         Rate
                                         1.1.2027     1.7.2027
    0101 00 00   Horses                  5%           Free
    """
  expected = """
    0101 00 00
      Horses
      Rate 1.1.2027: 5%
      Rate 1.7.2027: Free

    """
  with_tool(() => {
    expect run_command("describe -", input: text) == CommandResult { stdout: expected }
  })
}

test "years that end a rate under a header's repeat stay in that rate" with scenarios {
  text = """
    2025         2027 Edition

    Code         Description             General      Special
    0101 00 00   Horses                  5% until     2% until
    \u{c}2026         2027 Edition

    Code         Description             General      Special
                                         2027         2028
    0102 00 00   Cattle                  7%           Free
    """
  expected = """
    0101 00 00
      Horses
      General: 5% until 2027
      Special: 2% until 2028

    0102 00 00
      Cattle
      General: 7%
      Special: Free

    """
  with_tool(() => {
    expect run_command("describe -", input: text) == CommandResult { stdout: expected }
  })
}

test "each page may have its own years above the header" with scenarios {
  text = """
                                                 2027            2028
    Code         Description                     Rate            Rate
    0101 00 00   Horses                          5%              Free
    \u{c}                                             2029            2030
    Code         Description                     Rate            Rate
    0102 00 00   Cattle                          7%              2%
    """
  expected = """
    0101 00 00
      Horses
      2027 Rate: 5%
      2028 Rate: Free

    0102 00 00
      Cattle
      2029 Rate: 7%
      2030 Rate: 2%

    """
  with_tool(() => {
    expect run_command("describe -", input: text) == CommandResult { stdout: expected }
  })
}
