import ./helpers { flagged_lines, header, summaries }

test "what a page has above its header is flagged if it may end an entry, and dropped if not" {
  (top, flagged) = each(
    ("         Shetland breed\n", "2 3"),
    ("   Shetland breed                    Free\n", "2 3"),
    ("         of the\n\n         Shetland breed\n", "2 3 5"),
    ("                  SECTION II\n\n         Vegetables\n", "2 5"),
    ("                  SECTION II\n\n                  Vegetables\n", ""),
    ("                  SECTION II\n\n         VEGETABLES\n", ""),
  )
  text = header + "0101     Ponies                      5%\n\u{c}" + top + header
  expect flagged_lines(text).map(line => "{line}").join(" ") == flagged
}

test "a page of wrapped text isn't dropped for coming before the first header" {
  text = "0101     Horses and                  5%\n\u{c}         asses\n\u{c}" + header
  expect summaries(text) == ["0101|0|Horses and asses|5%"]
}

test "text above a header may end an entry whose code can't be read" {
  text = header + "0101     Horses:\nO101.10  - - - Ponies of the\n\u{c}               Shetlands\n"
  expect flagged_lines(text + header).has(4)
}

test "the end of an entry isn't dropped for coming between a title and a header" {
  text = header + """
    0101     Horses, except those        5%
    \u{c}                      LIVE ANIMALS

             for circuses                + 3 EUR

    """
  expect flagged_lines(text.replace("for circuses", each("for circuses", " ".repeat(12))) + header)
    .has(5)
}
