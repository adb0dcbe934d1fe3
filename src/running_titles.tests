import ./helpers {
  both_entries, described, first_page, flagged_lines, header, second_page, summaries, wide_header,
}

test "a title may come again somewhere else, or shifted with its page" {
  (indent, shift) = each((0, 0), (25, 0), (16, 7))
  margin = " ".repeat(shift)
  text = "         Customs Tariff\n"
    + header
    + "{margin}\u{c}{margin}{header}{margin}0101     Horses                      5%\n"
    + " ".repeat(indent)
    + "Customs Tariff\n{margin}{header}"
  expect summaries(text) == ["0101|0|Horses|5%"]
  expect flagged_lines(text) == []
}

test "wrapped text that has a title's words stays in its entry" {
  (rate, line, entry) = each(
    ("5%", "         Schedule 1\n", "Horses of Schedule 1|5%"),
    ("As in", "                                     Schedule 3\n", "Horses of|As in Schedule 3"),
  )
  text = "                  Schedule 1\n\n"
    + header
    + "0101     Horses of                   {rate}\n"
    + each(line + header, header + line)
    + "0102     Cattle                      Free\n"
  expect summaries(text) == ["0101|0|{entry}", "0102|0|Cattle|Free"]
}

test "a title may stand between dashes, just where an entry's would be" {
  top = "         - CUSTOMS TARIFF -\n" + header
  expect summaries(top + first_page + top + second_page) == both_entries
}

test "wrapped text isn't taken for the end of a note above the first table" {
  text = "Note. This covers\n         asses\n\n"
    + header
    + "0101     Horses and                  5%\n         asses\n"
    + header
  expect summaries(text) == ["0101|0|Horses and asses|5%"]
}

test "a title that comes again straight under a row isn't part of it" {
  top = "                CUSTOMS TARIFF\n\n" + wide_header
  text = top
    + "0101         Live horses:\n"
    + "0101 21 00   - Racers                                 Free\n"
    + top
    + "0101 29 00   - Other                                  5%\n"
  expect described(text) == """
    0101
      Live horses

    0101 21 00
      Live horses
      > Racers
      Rate of duty: Free

    0101 29 00
      Live horses
      > Other
          not: Racers (0101 21 00)
      Rate of duty: 5%

    """
}
