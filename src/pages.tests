import ./helpers { header, summaries }
import ./schedule { Schedule }

test "a page of wrapped text alone is flagged unless it lines up with the page before" {
  first_page = header + "0101     Live horses                 5%\n\u{c}"
  rest = "         and asses                   + 3 EUR"
  expect summaries(first_page + rest) == ["0101|0|Live horses and asses|5% + 3 EUR"]

  shifted = first_page + each("       " + rest, "                    + 3 EUR")
  expect summaries(shifted) == ["0101|0|Live horses|?"]
  expect Schedule.read(shifted).flags.any(flag => flag.concern is :left_out(_))
}

test "a page with no header may have other widths" {
  expect summaries(header + "0101     Live horses                 5%\n\u{c}0102  Cattle  6%")
    == ["0101|0|Live horses|5%", "0102|0|Cattle|6%"]
}

test "a number that ends a description at the top of a page isn't a code, in a narrow table" {
  text = """
    Code         Description         Rate
    0101 21 00   - Not of heading
    \u{c}               0103              5%
    """
  expect summaries(text) == ["0101 21 00|1|Not of heading 0103|5%"]
}

test "a rate is withheld if what may be its end has gone to the next column" {
  labels = "Code     Description   General            Special\n"
  text = labels
    + "0101     Horses          5% + 3 EUR/kg\n\u{c}"
    + labels
    + "                                   net\n"
  expect summaries(text) == ["0101|0|Horses|?|?"]
}

test "a code keeps all of its digits, whatever is in the margin below it" {
  text = """
    Code         Description             Rate
    0106 00 00   Live animals (1)        2%

    """
  foot = each("\n(1) Only for:\n    — breeding\n", "\n      - EN -\n")
  expect summaries(text + foot) == ["0106 00 00|0|Live animals (1)|2%"]
}

test "a code that's too long for its column keeps all of its digits" {
  text = header + "0106 00 00 10 Live animals           2%"
  expect summaries(text) == ["0106 00 00 10|0|Live animals|2%"]
}

test "a code of any length is read whole, at any depth and above any footnote" {
  code = ["0106", "11", "00", "10", "20"][..each(1..=5)].join(" ")
  depth = each(0..=1)
  width = each(9, 12, 15)
  text = "Code".pad_end(width)
    + "Description\n"
    + "{code} ".pad_end(width)
    + "- ".repeat(depth)
    + "Animals\n\n(1) Only for:\n"
    + " ".repeat(each(0..width - 2))
    + each("racing", "— racing")
  expect summaries(text)[0] == "{code}|{depth}|Animals|"
}

test "a wrapped line isn't a header for having a label's words" {
  text = header + """
    0101     Horses, not in another      $1 per
             heading                     article
    0102     Cattle                      2%
    """
  expect summaries(text)
    == ["0101|0|Horses, not in another heading|$1 per article", "0102|0|Cattle|2%"]
}
