import ./helpers { flagged_lines, header, summaries }

const acids = "2807     Acids                       4%\n"

fn between(rate: Str, lines: Str) -> Text {
  header + "2805     Metals of Annex             {rate}\n{lines}\n" + acids
}

test is_roman {
  "I"     => true
  "XLIX"  => true
  "IIII"  => false
  "CIVIL" => false
  ""      => false
}

test "a title may be spelled and spaced in several ways" {
  text = between(
    "5%",
    each(
      "II.-ACIDS",
      "         II.ACIDS",
      "         II. –      ACIDS  AND  SALTS",
      "              C. ACIDS",
      "\n              II.",
      "              II. ACIDS\n              III. SALTS",
    ),
  )
  expect summaries(text) == ["2805|0|Metals of Annex|5%", "2807|0|Acids|4%"]
  expect flagged_lines(text) == []
}

test "wrapped text that only looks like a title stays in its entry" {
  wrapped = each("II.", "II. and III.", "C.I.F. VALUE", "CIVIL. USE", "II ALLOYS")
  expect summaries(between("5%", "         {wrapped}"))[0] == "2805|0|Metals of Annex {wrapped}|5%"
  expect summaries(between("", "         II.                         FREE"))[0]
    == "2805|0|Metals of Annex II.|FREE"
}

test "a title ends at a code, a dash or a rate" {
  title = "              II. ACIDS\n"
  expect summaries(between("5%", title + "2806     SALTS:\n         - IODIDES:"))[1..3]
    == ["2806|0|SALTS:|", "|1|IODIDES:|"]
  expect summaries(between("5%", title + "         - IODIDES:"))[1] == "|1|IODIDES:|"
  expect summaries(between("5%", title + "28O6     SALTS:"))[1] == "|0|SALTS:|"
  expect summaries(between("5%", title + "                                     + 3 EUR"))[0]
    == "2805|0|Metals of Annex|5% + 3 EUR"
}

test "a title that may have a part of an entry in it is flagged" {
  text = between("5%", each("              II. ACIDS              + 3 EUR", "         C. BOVIS"))
  expect summaries(text)[0] == "2805|0|Metals of Annex|?"
  expect flagged_lines(text).has(3)
}
