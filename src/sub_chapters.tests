import server/scenarios { run_command }
import ./command_helpers { with_tool }
import ./helpers { described, flagged_lines, header, summaries, wide_header }

const acids = "2807     Acids                       4%\n"

fn between(rate: Str, lines: Str) -> Text {
  header + "2805     Metals of Annex             {rate}\n{lines}\n" + acids
}

test "a title may be spelled and spaced in several ways" {
  text = between(
    "5%",
    each(
      "II.-ACIDS",
      "         II.ACIDS",
      "         II. –      ACIDS  AND  SALTS",
      "              C. ACIDS",
      "\n              II.",
      "              II. ACIDS\n              III. SALTS",
    ),
  )
  expect summaries(text) == ["2805|0|Metals of Annex|5%", "2807|0|Acids|4%"]
  expect flagged_lines(text) == []
}

test "wrapped text that only looks like a title stays in its entry" {
  wrapped = each("II.", "II. and III.", "C.I.F. VALUE", "CIVIL. USE", "II ALLOYS")
  expect summaries(between("5%", "         {wrapped}"))[0] == "2805|0|Metals of Annex {wrapped}|5%"
  expect summaries(between("", "         II.                         FREE"))[0]
    == "2805|0|Metals of Annex II.|FREE"
}

test "a title ends at a code, a dash or a rate" {
  title = "              II. ACIDS\n"
  expect summaries(between("5%", title + "2806     SALTS:\n         - IODIDES:"))[1..3]
    == ["2806|0|SALTS:|", "|1|IODIDES:|"]
  expect summaries(between("5%", title + "         - IODIDES:"))[1] == "|1|IODIDES:|"
  expect summaries(between("5%", title + "28O6     SALTS:"))[1] == "|0|SALTS:|"
  expect summaries(between("5%", title + "                                     + 3 EUR"))[0]
    == "2805|0|Metals of Annex|5% + 3 EUR"
}

test "a title that may have a part of an entry in it is flagged" {
  text = between("5%", each("              II. ACIDS              + 3 EUR", "         C. BOVIS"))
  expect summaries(text)[0] == "2805|0|Metals of Annex|?"
  expect flagged_lines(text).has(3)
}

// An entry in capitals, as far as the line before its last, and where its words start.
table Entry  | text: Str                                   | indent: Int {
  undashed   | "2936     VITAMINS OF ANNEX           Free" | 9
  dashed     | "2936.10  - - VITAMINS OF ANNEX       5%"   | 13
  wrapped    | "2936.10  - VITAMINS OF               5%\n           ANNEX" | 11
  long_rate  | "2936     VITAMINS OF ANNEX           $1\n{" ".repeat(37)}per kg" | 9
  marked     | "*2936    - - VITAMINS OF ANNEX       5%"   | 13
  unnumbered | "         - VITAMINS OF ANNEX"              | 11
  plain      | "\n         VITAMINS OF ANNEX"              | 9
}

type Letter = i | v | x | l | c | d | m

test "the last line of an entry in capitals is kept or flagged, whatever it starts with" (
  entry: Entry,
  first: Letter,
  rest: List<Letter>,
) {
  numeral = ([first] + rest.first_items(3)).map(letter => letter.name.upper_ascii()).join("")
  above = header + "2935     Drugs                       1%\n{entry.text}\n"
  text = above + " ".repeat(entry.indent) + "{numeral}. AND THEIR DERIVATIVES\n" + acids
  expect summaries(text).any(each => each.contains("DERIVATIVES"))
    or flagged_lines(text).has(above.count("\n") + 1)
}

// What's printed between two pages' rows.
table Break     | text: Str {
  form_feed     | "\u{c}"
  header_alone  | "{header}"
  new_page      | "\u{c}{header}"
  page_number   | "\n                    7\n\u{c}{header}\n"
  footnote      | "\n(1) Subject to a license.\n\u{c}{header}"
  running_head  | "\u{c}1.1.2027   Gazette\n\n{header}"
  numbered_head | "\u{c}1022   Gazette\n\n{header} 1        2                           3\n"
  empty_page    | "\u{c}\u{c}{header}"
}

type Indent = Int where 0 <= it <= 40

test "a title changes nothing, wherever the pages break in it" (
  breaks: [Break?; 2],
  indent: Indent,
  has_space_above: Bool,
) {
  margin = " ".repeat(indent)
  [first, second] = breaks.map(each => each?.text else "") else panic("there are two")
  title =
    "{margin}II. INORGANIC ACIDS OF\n{first}{margin}NON-METALS AND\n{second}{margin}THEIR SALTS"
  text = between("5%", if has_space_above { "\n{title}" } else { title })
  expect summaries(text) == ["2805|0|Metals of Annex|5%", "2807|0|Acids|4%"]
  expect flagged_lines(text) == []
}

test "a title is dropped unless it's straight under an entry that's all in capitals, and in line" {
  above = each(
    "2936     VITAMINS OF ANNEX           1%\n\n",
    "2936     VITAMINS OF ANNEX           1%\n      ",
    "2936     Vitamins of                 1%\n         ANNEX\n",
    "2936     VITAMINS OF                 1%\n         the ANNEX\n",
  )
  expect flagged_lines(header + above + "         II. ACIDS\n" + acids) == []
}

test "a title doesn't go on past a row, a header on its own page or a closing colon" {
  (title, salts) = ("              II. ACIDS\n", "2806.10  - Iodides                   6%\n")
  (before, heading) = each(
    (title + header, "SALTS"),
    (header + acids + title + "\u{c}" + header, "SALTS:"),
    (header + title + "2805     METALS AND                  5%\n\u{c}" + header, "SALTS"),
  )
  expect summaries(before + "         {heading}\n" + salts).any(each => each.contains(heading))
}

test "a footnote is dropped from a page that has only a part of a title" {
  foot = "\n(1) Subject to a license.\n\u{c}" + header
  text =
    between("5%", "II. ACIDS OF\n{foot}NON-METALS AND\n{foot.replace("license", "quota")}SALTS")
  expect summaries(text)[0] == "2805|0|Metals of Annex|5%" and flagged_lines(text) == []
}

test "a rate's figure on a line of its own isn't an entry that a title may be the end of" {
  margin = " ".repeat(37)
  text = between("12.8% +", "{margin}176.8\n{margin}EUR/KG\n{margin}IX.\n{margin}ORES")
  expect flagged_lines(text) == []
}

table RateLine | text: Str {
  figure       | "176.8"
  thousands    | "1000"
  in_capitals  | "EUR/KG"
  lower_case   | "kg net"
}

test "a title under an entry is flagged for that entry's capitals, whatever its rate has" (
  rate: List<RateLine>,
  has_capitals: Bool,
  is_under_rate: Bool,
) {
  description = if has_capitals { "METALS" } else { "Metals" }
  wrapped = rate.first_items(4).map(line => " ".repeat(37) + line.text + "\n")
  title = " ".repeat(if is_under_rate { 37 } else { 9 }) + "IX. ORES\n"
  text = header + "2805     {description.pad_end(28)}5% +\n" + wrapped.join("") + title + acids
  expect flagged_lines(text).has(3 + wrapped.size) == has_capitals
}

test "a number that ends a description isn't an entry in capitals for having MAX beside it" {
  margin = " ".repeat(37)
  rest = "\u{c}{header}         0103                        MAX 24%\n{margin}IX.\n{margin}ORES"
  expect flagged_lines(between("18% MIN 9%", rest)) == []
}

test "what may be a title or the end of an entry in capitals is flagged" with scenarios {
  text = """
    Code         Description                       Rate
    2936         VITAMINS:
    2936 10 00   - VITAMINS OF ANNEX               1%
                   II. AND THEIR DERIVATIVES
    """
  expected = """
    2936
      VITAMINS

    2936 10 00
      VITAMINS
      > VITAMINS OF ANNEX
      Rate: UNCERTAIN
      CHECK line 3: the rate "1%" is mixed up with other text
      CHECK line 4: the text that starts "II. AND THEIR DERIVATIVES" fits no entry, and was left out

    """
  with_tool(() => {
    result = run_command("describe -", input: text)
    expect result.stdout == expected and result.exit_code == 1
  })
}

test "a sub-chapter's title isn't part of any entry" {
  text = wide_header + """
                          I. CHEMICAL ELEMENTS
    2805         Alkali metals; mercury:
    2805 40 00   - Mercury                                3%
    2805 90 00   - Other                                  5%
                          II. INORGANIC ACIDS
    2807 00 00   Sulphuric acid; oleum                    4%

                          VI.- MISCELLANEOUS
                          INORGANIC PRODUCTS

    2853 00 00   Other inorganic compounds                2.7%
    """
  expect described(text) == """
    2805
      Alkali metals; mercury

    2805 40 00
      Alkali metals; mercury
      > Mercury
      Rate of duty: 3%

    2805 90 00
      Alkali metals; mercury
      > Other
          not: Mercury (2805 40 00)
      Rate of duty: 5%

    2807 00 00
      Sulphuric acid; oleum
      Rate of duty: 4%

    2853 00 00
      Other inorganic compounds
          not: Alkali metals; mercury (2805)
          not: Sulphuric acid; oleum (2807 00 00)
      Rate of duty: 2.7%

    """
}

test "a sub-chapter's title is dropped whole, even with a page break in it" {
  text = wide_header
    + "2805 00 00   Alkali metals                            3%\n"
    + "             II. INORGANIC ACIDS OF\n\u{c}"
    + wide_header
    + "             NON-METALS\n"
    + "2807 00 00   Oleum                                    4%\n"
  expect described(text)
    == "2805 00 00\n  Alkali metals\n  Rate of duty: 3%\n\n2807 00 00\n  Oleum\n  Rate of duty: 4%\n"
}
