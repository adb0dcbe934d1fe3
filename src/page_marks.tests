import ./helpers { both_entries, first_page, flagged_lines, header, second_page, summaries }

test "the largest number there is may stand where a page's number would" {
  text = header + first_page + "\n             9223372036854775807\n\n" + second_page
  expect flagged_lines(text).has(4)
}

test "wrapped text that may be a page's label is flagged" {
  wrapped = each("         in Page 12\n", "\u{c}         Page 12\n", "    Page 12        + 3 EUR\n")
  expect flagged_lines(header + "0101     Horses listed               5%\n" + wrapped).has(3)
}

test "a label that's on every page is dropped, even where it lines up with an entry" {
  label = "                                     Page 1\n"
  text = header + first_page + label + "\u{c}" + header + second_page + label.replace("1", "2")
  expect summaries(text) == both_entries
  expect flagged_lines(text) == []
}
