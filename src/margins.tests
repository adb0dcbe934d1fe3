import ./helpers { described, flagged_lines, header, summaries }

test "a chapter's note isn't taken for a row because it has a code, a dash or a rate" {
  note = each(
    "Note. This doesn't cover subheading\n0301.10 (live fish) or its parts",
    "Note. This doesn't cover 0301.10,\n0301.20 n.e.s. and the like",
    "0301.10 and 0301.20 take their fish",
    "0301.10 covers live fish.",
    "1.       This chapter covers meat",
    "1.       Fat                         5%",
    "Notes. - This chapter covers meat",
    "         - 5% or more of fat",
    "2026-27  Edition",
    "L 282/31 Official Journal",
  )
  text = header + "0101     Horses                      5%\n\nCHAPTER 2\n\n{note}\n\n0201     Beef"
  expect summaries(text) == ["0101|0|Horses|5%", "0201|0|Beef|"]
  expect flagged_lines(text) == [text.lines().size]
}

test "an unnumbered row with a rate isn't dropped with a chapter's notes" {
  text =
    "CHAPTER 2\n\n         - Game                      5%\n0201     Beef                        6%"
  expect summaries(header + text) == ["|1|Game|?", "0201|0|Beef|?"]
}

test "a chapter's first code may be numbered like a year, and a first row may have no code" {
  (title, row) = each(
    ("CHAPTER 20\n\n", "2010     Olives                      12"),
    ("CHAPTER 20\n\n", "2010     Olives"),
    ("CHAPTER 20\n\n", "         Olives                      5%"),
    ("", "         Olives                      Free"),
  )
  text = header + title + row + "\n2011     Figs                        6%"
  expect summaries(text)[0].contains("|0|Olives|")
}

test "a chapter's first code may be one space from a description in lower case" {
  text = """
    Code          Description                      Rate
    2853 00 00 00 Phosphides                       1%

                      CHAPTER 29

    2901 00 00 00 n-Butane                         5%
    2902 00 00 00 Benzene                          2%
    2942 00 00 00 Other compounds                  3%
    """
  expect described(text) == """
    2853 00 00 00
      Phosphides
      Rate: 1%

    2901 00 00 00
      n-Butane
      Rate: 5%

    2902 00 00 00
      Benzene
      Rate: 2%

    2942 00 00 00
      Other compounds
          not: n-Butane (2901 00 00 00)
          not: Benzene (2902 00 00 00)
      Rate: 3%

    """
}
