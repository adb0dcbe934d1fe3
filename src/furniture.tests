import ./flags { Flag }
import ./helpers { described, flagged_lines, header, summaries, wide_header }
import ./pages { read_tables }
import ./schedule { Schedule }

const first_page = """
  0101     Live horses and             5% +

  """
const second_page = """
           asses                       3 EUR/kg
  0102     Cattle                      Free

  """

const both_entries: List<Text> = [
  "0101|0|Live horses and asses|5% + 3 EUR/kg",
  "0102|0|Cattle|Free",
]

test "an entry goes on across whatever is printed between two pages" {
  head = each("", "                 CUSTOMS TARIFF 2027\n\n", "Chapter 1\n")
  foot = each(
    "",
    "\n                                        7\n",
    "\n                 - 7 -\n",
    "\n                 1007\n",
    "Tariff                           Page 7 of 9\n",
    "\n                 Printed by the Ministry\n",
  )
  text = head
    + header
    + first_page
    + foot
    + "\u{c}"
    + head
    + each(header, "")
    + second_page
    + foot.replace("7", "8")
  expect summaries(text) == both_entries
  expect flagged_lines(text) == []
}

test "pages may have no form feeds" {
  head = "                 CUSTOMS TARIFF\n" + header
  text = head + first_page + "\n                   1\n\n" + head + second_page
  expect summaries(text) == both_entries
  expect flagged_lines(text) == []
}

test "footnotes are dropped" {
  text = header
    + first_page
    + "\n(1) Subject to a license, which is given\n    by the Ministry.\n\u{c}"
    + second_page
  expect summaries(text) == both_entries
  expect flagged_lines(text) == []
}

test "a chapter's title and notes are dropped, but not a wrapped line that names a chapter" {
  text = header
    + """
      0101     Horses, but not those of    5%

      """
    + "\u{c}"
    + header
    + """
               Chapter 95

                       CHAPTER 2
                         MEAT
      Notes. This chapter doesn't cover:
               - fats of heading
               15.01 or 15.02
      Code     Description                 General
                                           rate
      0201     Beef                        6%
      """
  expect summaries(text) == ["0101|0|Horses, but not those of Chapter 95|5%", "0201|0|Beef|6%"]
  expect flagged_lines(text) == []
}

test "what may be either furniture or wrapped text is flagged" {
  doubtful = each(
    "                                     7\n\u{c}",
    "\n             7/24\n\u{c}",
    "\u{c}             Live Animals\n\n",
    "\u{c}         and mules\n" + header,
  )
  text = header
    + "0101     Live horses                 5%\n"
    + doubtful
    + "0102     Cattle                      Free\n"
  expect summaries(text) == ["0101|0|Live horses|?", "0102|0|Cattle|Free"]
  expect flagged_lines(text).has(if doubtful.starts_with("\n") { 4 } else { 3 })
}

test "a code that's out of its column isn't dropped as a footnote" {
  expect flagged_lines(header + "0101     Horses                      5%\n\n0102 Cattle 6%").has(4)
}

test "a chapter's opening ends at a heading that's one space from its code" {
  expect summaries("0101 Horses   5%\n\nChapter 2\n\n0201 Beef     6%\n0202 Veal     7%")
    == ["0101|0|Horses|5%", "0201|0|Beef|6%", "0202|0|Veal|7%"]
}

test "a title may come again somewhere else, or shifted with its page" {
  (indent, shift) = each((0, 0), (25, 0), (16, 7))
  margin = " ".repeat(shift)
  text = "         Customs Tariff\n"
    + header
    + "{margin}\u{c}{margin}{header}{margin}0101     Horses                      5%\n"
    + " ".repeat(indent)
    + "Customs Tariff\n{margin}{header}"
  expect summaries(text) == ["0101|0|Horses|5%"]
  expect flagged_lines(text) == []
}

test "wrapped text that has a title's words stays in its entry" {
  (rate, line, entry) = each(
    ("5%", "         Schedule 1\n", "Horses of Schedule 1|5%"),
    ("As in", "                                     Schedule 3\n", "Horses of|As in Schedule 3"),
  )
  text = "                  Schedule 1\n\n"
    + header
    + "0101     Horses of                   {rate}\n"
    + each(line + header, header + line)
    + "0102     Cattle                      Free\n"
  expect summaries(text) == ["0101|0|{entry}", "0102|0|Cattle|Free"]
}

test "a title may stand between dashes, just where an entry's would be" {
  top = "         - CUSTOMS TARIFF -\n" + header
  expect summaries(top + first_page + top + second_page) == both_entries
}

test "wrapped text isn't taken for the end of a note above the first table" {
  text = "Note. This covers\n         asses\n\n"
    + header
    + "0101     Horses and                  5%\n         asses\n"
    + header
  expect summaries(text) == ["0101|0|Horses and asses|5%"]
}

test "the largest number there is may stand where a page's number would" {
  text = header + first_page + "\n             9223372036854775807\n\n" + second_page
  expect flagged_lines(text).has(4)
}

test "a row whose code can't be read isn't dropped with a chapter's notes, a title or a footnote" {
  row = "O102     Cattle                      6%\n"
  horses = "0101     Horses                      5%\n"
  (text, line) = each(
    ("Chapter 1\n" + row + horses, 2),
    (row + header + horses, 1),
    (header + horses + "\nO102 Cattle 6%", 4),
  )
  expect flagged_lines(text).has(line)
}

test "what a page has above its header is flagged if it may end an entry, and dropped if not" {
  (top, flagged) = each(
    ("         Shetland breed\n", "2 3"),
    ("   Shetland breed                    Free\n", "2 3"),
    ("         of the\n\n         Shetland breed\n", "2 3 5"),
    ("                  SECTION II\n\n         Vegetables\n", "2 5"),
    ("                  SECTION II\n\n                  Vegetables\n", ""),
    ("                  SECTION II\n\n         VEGETABLES\n", ""),
  )
  text = header + "0101     Ponies                      5%\n\u{c}" + top + header
  expect flagged_lines(text).map(line => "{line}").join(" ") == flagged
}

test "wrapped text that may be a page's label is flagged" {
  wrapped = each("         in Page 12\n", "\u{c}         Page 12\n", "    Page 12        + 3 EUR\n")
  expect flagged_lines(header + "0101     Horses listed               5%\n" + wrapped).has(3)
}

test "a label that's on every page is dropped, even where it lines up with an entry" {
  label = "                                     Page 1\n"
  text = header + first_page + label + "\u{c}" + header + second_page + label.replace("1", "2")
  expect summaries(text) == both_entries
  expect flagged_lines(text) == []
}

test "a chapter's opening ends at the unnumbered heading of its first code" {
  text = """
    0101     Horses                      5%

                   CHAPTER 2
             MEAT
             Meat of
             bovine animals:
             - Beef:
    0201.10  - - Boned                   6%
    """
  expect summaries(text)
    == ["0101|0|Horses|5%", "|0|Meat of bovine animals:|", "|1|Beef:|", "0201.10|2|Boned|6%"]
}

test "what's in the margin at the foot of a page is a footnote, unless it starts as table text does" {
  text = header + "0101     Horses                      5%\n\n"
  expect flagged_lines(text + each("- Asses:", "and asses", "Shetland  + 3 EUR")).has(4)
  expect flagged_lines(
    text + each("a/ See:\n- the list", "(1) Autonomous rate:  5%", "Source: Customs", "- EN -")
  ) == []
}

test "a page of wrapped text isn't dropped for coming before the first header" {
  text = "0101     Horses and                  5%\n\u{c}         asses\n\u{c}" + header
  expect summaries(text) == ["0101|0|Horses and asses|5%"]
}

test "text above a header may end an entry whose code can't be read" {
  text = header + "0101     Horses:\nO101.10  - - - Ponies of the\n\u{c}               Shetlands\n"
  expect flagged_lines(text + header).has(4)
}

test "a page's label in lower case is dropped from the margin" {
  text = header + first_page + "\n" + each("page 1", "page 1 of 2") + "\n\u{c}" + second_page
  expect summaries(text) == both_entries
  expect flagged_lines(text) == []
}

test "a footnote is dropped from a page that has only wrapped text" {
  text =
    header + first_page + "\u{c}" + second_page.replace("0102  ", "\n (1) Suspended.\n\u{c}0102  ")
  expect summaries(text) == both_entries
  expect flagged_lines(text) == []
}

test "a chapter's first heading is kept if a centered title is between it and its code" {
  text = """
    0101     Horses                      5%

                   CHAPTER 2
             Meat:
                        BOVINE
    0201.10  - Beef                      6%
    """
  expect summaries(text)[1] == "|0|Meat: BOVINE|" and flagged_lines(text) == [5]
}

test "the end of an entry isn't dropped for coming between a title and a header" {
  text = header + """
    0101     Horses, except those        5%
    \u{c}                      LIVE ANIMALS

             for circuses                + 3 EUR

    """
  expect flagged_lines(text.replace("for circuses", each("for circuses", " ".repeat(12))) + header)
    .has(5)
}

test "a marked code is flagged after a chapter's title, under the header and at a page's foot" {
  code = each("*0201 00 00", "0201 00 00*", "0201 00 (1)", "Ex 0201", "ex0201")
  labels = "Code           Description           Rate\n"
  horses = "0101 00 00     Horses                5%\n"
  before = each(labels + horses + "\n          CHAPTER 2\n\n", labels, labels + horses + "\n")
  text = before
    + "{code.pad_end(15)}Beef                  Free\n\u{c}0202 00 00     Veal                  6%"
  flags = Schedule.read(text).flags
  expect flags.has(Flag { line: before.count("\n") + 1, concern: :unreadable_code(code) })
  expect read_tables(text).all(table => table.rate_names == ["Rate"])
}

test "a chapter's note isn't taken for a row because it has a code, a dash or a rate" {
  note = each(
    "Note. This doesn't cover subheading\n0301.10 (live fish) or its parts",
    "Note. This doesn't cover 0301.10,\n0301.20 n.e.s. and the like",
    "0301.10 and 0301.20 take their fish",
    "0301.10 covers live fish.",
    "1.       This chapter covers meat",
    "1.       Fat                         5%",
    "Notes. - This chapter covers meat",
    "         - 5% or more of fat",
    "2026-27  Edition",
    "L 282/31 Official Journal",
  )
  text = header + "0101     Horses                      5%\n\nCHAPTER 2\n\n{note}\n\n0201     Beef"
  expect summaries(text) == ["0101|0|Horses|5%", "0201|0|Beef|"]
  expect flagged_lines(text) == [text.lines().size]
}

test "a chapter's title is known by a first code that has a mark" {
  text = header + "0101     Horses                      5%\n\nCHAPTER 2\n\nEx 0201  Beef"
  expect summaries(text) == ["0101|0|Horses|5%", "|0|Beef|"]
  expect Set.of(flagged_lines(text)) == Set.of([6])
}

test "an unnumbered row with a rate isn't dropped with a chapter's notes" {
  text =
    "CHAPTER 2\n\n         - Game                      5%\n0201     Beef                        6%"
  expect summaries(header + text) == ["|1|Game|?", "0201|0|Beef|?"]
}

test "a chapter's first code may be numbered like a year, and a first row may have no code" {
  (title, row) = each(
    ("CHAPTER 20\n\n", "2010     Olives                      12"),
    ("CHAPTER 20\n\n", "2010     Olives"),
    ("CHAPTER 20\n\n", "         Olives                      5%"),
    ("", "         Olives                      Free"),
  )
  text = header + title + row + "\n2011     Figs                        6%"
  expect summaries(text)[0].contains("|0|Olives|")
}

test "a title that comes again straight under a row isn't part of it" {
  top = "                CUSTOMS TARIFF\n\n" + wide_header
  text = top
    + "0101         Live horses:\n"
    + "0101 21 00   - Racers                                 Free\n"
    + top
    + "0101 29 00   - Other                                  5%\n"
  expect described(text) == """
    0101
      Live horses

    0101 21 00
      Live horses
      > Racers
      Rate of duty: Free

    0101 29 00
      Live horses
      > Other
          not: Racers (0101 21 00)
      Rate of duty: 5%

    """
}

test "a chapter's first code may be one space from a description in lower case" {
  text = """
    Code          Description                      Rate
    2853 00 00 00 Phosphides                       1%

                      CHAPTER 29

    2901 00 00 00 n-Butane                         5%
    2902 00 00 00 Benzene                          2%
    2942 00 00 00 Other compounds                  3%
    """
  expect described(text) == """
    2853 00 00 00
      Phosphides
      Rate: 1%

    2901 00 00 00
      n-Butane
      Rate: 5%

    2902 00 00 00
      Benzene
      Rate: 2%

    2942 00 00 00
      Other compounds
          not: n-Butane (2901 00 00 00)
          not: Benzene (2902 00 00 00)
      Rate: 3%

    """
}
