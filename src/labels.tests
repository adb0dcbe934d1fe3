import server/scenarios { CommandResult }
import ./command_helpers { check_trace }
import ./helpers { flagged_lines, summaries }
import ./pages { read_tables }

const wrapped_header = """
  Code     Description      Conventional rate   Supplementary
                            of duty (%)         unit
   1            2               3                 4

  """

test "a header's own wrapped lines aren't joined to the entry above" {
  text = wrapped_header
    + "0101     Live horses and  12.8 +              p/st\n"
    + each("\u{c}", "")
    + wrapped_header
    + "         asses            3 EUR/kg"
  expect summaries(text) == ["0101|0|Live horses and asses|12.8 + 3 EUR/kg"]
  expect read_tables(text).all(table => table.rate_names == ["Conventional rate of duty (%)"])
}

test "text under a new header may be either, so it's left out" {
  expect summaries("""
    Code     Description      Rate
    0101     Live horses      5%
    Code     Description      General rate
                              of duty
    0201     Beef             6%
    """)
    == ["0101|0|Live horses|?", "0201|0|Beef|6%"]
}

test "a rate that starts above the first entry isn't a label, but a year is" {
  (above, rate) = each(("18.4 MIN", "?"), ("EUR 5 +", "?"), ("2027", "24"))
  expect summaries("""
    Code     Description      Rate
                              {above}
    0101     Live horses      24
    """)
    == ["0101|0|Live horses|{rate}"]
}

test "if the table starts before its first header, only what comes again is a label" {
  start = "0101     Live horses and  5%\n" + wrapped_header + "         asses\n"
  text = start + "0102     Cattle           6%\n" + wrapped_header + "0103     Swine            7%"
  expect flagged_lines(text).has(5)
  expect read_tables(text).all(table => table.rate_names == ["Conventional rate of duty (%)"])
}

const years = """
  Code     Description      Year     Year
                            5        6

  """

test "numbers that end an entry's rates aren't labels, whether or not the header has its own" {
  header = each(Text(years), years.lines()[0] + "\n")
  text = header
    + "0101     Horses           18 MIN   19 MIN\n\u{c}"
    + header
    + "                          5        6\n"
  expect summaries(text) == ["0101|0|Horses|18 MIN 5|19 MIN 6"]
}

test "numbers are judged by the whole of each label above them" {
  (labels, names) = each(
    ("Year     Year\n@of duty  of duty", "Year of duty 1|Year of duty 2"),
    ("Rate     Supplementary\n@         unit", "Rate"),
  )
  text = "Code     Description      {labels}\n@1        2\n0101     Horses           5%"
  expect read_tables(text.replace("@", " ".repeat(26)))[1].rate_names.join("|") == names
}

test "a numbered label may be one space from the units" {
  expect read_tables("""
    Code     Description      Unit Year    Year
                                   1       2
    0101     Horses           kg   5%      4%
    """)[1].rate_names
    == ["Year 1", "Year 2"]
}

test "a lone number under a new header may be either, so it's left out" {
  text = years + "0101     Horses           9%\n" + """
    Code     Description      Stage
                              7
    """
  expect flagged_lines(text).has(5)
}

test "the columns may be numbered above or below the years" {
  [labels, numbers] = years.lines() else panic("it has two lines")
  columns = "1        2                3        4"
  lines = each([labels, numbers, columns], [labels, columns, numbers])
  text = lines.join("\n") + "\n0101     Horses           5%       4%"
  expect read_tables(text)[1].rate_names == ["Year 5", "Year 6"] and flagged_lines(text) == []
}

test "each year's rate is traced under its own number" with scenarios {
  earlier = """
    Code         Description         Base rate    Year    Year    Year
                                                  1       2       3
    0101 00 00   Horses              8%           5%      3%      Free
    \u{c}Code         Description         Base rate    Year    Year    Year
                                                  1       2       3
    0102 00 00   Cattle              9%                   4%      2%
    """
  later = """
    Code         Description         Base rate    Year    Year    Year
                                                  1       2       3
    0101 00 00   Horses              8%           5%      3%      Free
    \u{c}Code         Description         Base rate    Year    Year    Year
                                                  1       2       3
    0102 00 00   Cattle              9%           6%      4%      2%
    """
  expected = """
    0102 00 00  kept
      to 0102 00 00: Cattle
        Base rate: 9%
        Year 1: none -> 6%
        Year 2: 4%
        Year 3: 2%

    """
  check_trace(earlier, later, CommandResult { stdout: expected }, "--changed")
}
