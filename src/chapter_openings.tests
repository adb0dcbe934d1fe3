import ./helpers { flagged_lines, header, summaries }

test "a chapter's title and notes are dropped, but not a wrapped line that names a chapter" {
  text = header
    + """
      0101     Horses, but not those of    5%

      """
    + "\u{c}"
    + header
    + """
               Chapter 95

                       CHAPTER 2
                         MEAT
      Notes. This chapter doesn't cover:
               - fats of heading
               15.01 or 15.02
      Code     Description                 General
                                           rate
      0201     Beef                        6%
      """
  expect summaries(text) == ["0101|0|Horses, but not those of Chapter 95|5%", "0201|0|Beef|6%"]
  expect flagged_lines(text) == []
}

test "a chapter's opening ends at a heading that's one space from its code" {
  expect summaries("0101 Horses   5%\n\nChapter 2\n\n0201 Beef     6%\n0202 Veal     7%")
    == ["0101|0|Horses|5%", "0201|0|Beef|6%", "0202|0|Veal|7%"]
}

test "a chapter's opening ends at the unnumbered heading of its first code" {
  text = """
    0101     Horses                      5%

                   CHAPTER 2
             MEAT
             Meat of
             bovine animals:
             - Beef:
    0201.10  - - Boned                   6%
    """
  expect summaries(text)
    == ["0101|0|Horses|5%", "|0|Meat of bovine animals:|", "|1|Beef:|", "0201.10|2|Boned|6%"]
}

test "a chapter's first heading is kept if a centered title is between it and its code" {
  text = """
    0101     Horses                      5%

                   CHAPTER 2
             Meat:
                        BOVINE
    0201.10  - Beef                      6%
    """
  expect summaries(text)[1] == "|0|Meat: BOVINE|" and flagged_lines(text) == [5]
}

test "a chapter's title is known by a first code that has a mark" {
  text = header + "0101     Horses                      5%\n\nCHAPTER 2\n\nEx 0201  Beef"
  expect summaries(text) == ["0101|0|Horses|5%", "|0|Beef|"]
  expect Set.of(flagged_lines(text)) == Set.of([6])
}
