import ./helpers { both_entries, first_page, flagged_lines, header, second_page, summaries }

test "footnotes are dropped" {
  text = header
    + first_page
    + "\n(1) Subject to a license, which is given\n    by the Ministry.\n\u{c}"
    + second_page
  expect summaries(text) == both_entries
  expect flagged_lines(text) == []
}

test "a code that's out of its column isn't dropped as a footnote" {
  expect flagged_lines(header + "0101     Horses                      5%\n\n0102 Cattle 6%").has(4)
}

test "what's in the margin at the foot of a page is a footnote, unless it starts as table text does" {
  text = header + "0101     Horses                      5%\n\n"
  expect flagged_lines(text + each("- Asses:", "and asses", "Shetland  + 3 EUR")).has(4)
  expect flagged_lines(
    text + each("a/ See:\n- the list", "(1) Autonomous rate:  5%", "Source: Customs", "- EN -")
  ) == []
}

test "a page's label in lower case is dropped from the margin" {
  text = header + first_page + "\n" + each("page 1", "page 1 of 2") + "\n\u{c}" + second_page
  expect summaries(text) == both_entries
  expect flagged_lines(text) == []
}

test "a footnote is dropped from a page that has only wrapped text" {
  text =
    header + first_page + "\u{c}" + second_page.replace("0102  ", "\n (1) Suspended.\n\u{c}0102  ")
  expect summaries(text) == both_entries
  expect flagged_lines(text) == []
}
