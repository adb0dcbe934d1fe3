import ./helpers { flagged_lines, summaries }
import ./pages { read_tables }

const wrapped_header = """
  Code     Description      Conventional rate   Supplementary
                            of duty (%)         unit
   1            2               3                 4

  """

test "a header's own wrapped lines aren't joined to the entry above" {
  text = wrapped_header
    + "0101     Live horses and  12.8 +              p/st\n"
    + each("\u{c}", "")
    + wrapped_header
    + "         asses            3 EUR/kg"
  expect summaries(text) == ["0101|0|Live horses and asses|12.8 + 3 EUR/kg"]
  expect read_tables(text).all(table => table.rate_names == ["Conventional rate of duty (%)"])
}

test "text under a new header may be either, so it's left out" {
  expect summaries("""
    Code     Description      Rate
    0101     Live horses      5%
    Code     Description      General rate
                              of duty
    0201     Beef             6%
    """)
    == ["0101|0|Live horses|?", "0201|0|Beef|6%"]
}

test "a rate that starts above the first entry isn't a label, but a year is" {
  (above, rate) = each(("18.4 MIN", "?"), ("EUR 5 +", "?"), ("2027", "24"))
  expect summaries("""
    Code     Description      Rate
                              {above}
    0101     Live horses      24
    """)
    == ["0101|0|Live horses|{rate}"]
}

test "if the table starts before its first header, only what comes again is a label" {
  start = "0101     Live horses and  5%\n" + wrapped_header + "         asses\n"
  text = start + "0102     Cattle           6%\n" + wrapped_header + "0103     Swine            7%"
  expect flagged_lines(text).has(5)
  expect read_tables(text).all(table => table.rate_names == ["Conventional rate of duty (%)"])
}
