import ./helpers { flagged_lines, summaries }
import ./pages { read_tables }

const plain = "Code     Description      Rate        Rate\n"
const horses = "0101     Horses           5%          Free\n"
const cattle = "0102     Cattle           7%          2%\n"
const years = "                          2027        2028\n"

fn last_names(text: Str) -> List<Text> {
  (read_tables(text).last() else panic("there's a table")).rate_names
}

test "a line isn't labels unless it has several years or dates alone, right of the description" {
  above = each(
    "                          2027\n",
    "                          1.1.2027\n",
    "                          1899        2100\n",
    "                          2027        1.1.2028\n",
    "                          2026        2027 Edition\n",
    "         2027             2028        2029\n",
    years + "\n",
    "                          1.1.2027    1.7.2027\n         CUSTOMS TARIFF\n",
  )
  expect last_names(above + plain + horses) == ["Rate", "Rate"]
}

test "wrapped text isn't taken for a label for being between some years and a header" {
  expect summaries(plain + horses + years + "         and asses\n" + plain)
    == ["0101|0|Horses and asses|?|?"]
}

test "the rates before don't take the years above a new chapter's header" {
  text = plain
    + "0101     Horses           Prohibited  Prohibited\n\n         CHAPTER 2\n\n"
    + years
    + plain
    + "0201     Beef             7%          2%\n"
  expect last_names(text) == ["2027 Rate", "2028 Rate"] and flagged_lines(text) == []
}

test "years that may end a rate aren't dropped from it without a flag" {
  rates = "0101     Horses           5% to May   2% to June\n"
  between = each(years + plain, "\u{c}" + years + plain)
  expect flagged_lines(plain + rates + between + cattle).has(2)
}

test "years straight under an unfinished rate end it, even above a new header" {
  text = plain
    + "0101     Horses           5% until    2% until\n"
    + years
    + plain.replace("Rate", "Duty")
  expect summaries(text) == ["0101|0|Horses|5% until 2027|2% until 2028"]
}
