import ./helpers { described, flagged_lines, summaries }
import ./pages { read_tables }
import ./report
import ./schedule { Schedule }

fn last_names(text: Str) -> List<Text> {
  (read_tables(text).last() else panic("there's a table")).rate_names
}

const two_rates = """
  Code     Description      General           Special
  0101     Live horses      5%                Free

  """

test "a label may span two columns, even from the gap between them" {
  (indent, label) = each((30, "Rates of import duty"), (37, "Duty"))
  expect last_names(" ".repeat(indent) + label + "\n" + two_rates)
    == ["{label} General", "{label} Special"]
}

test "a label may span the upper lines of two others" {
  expect last_names("""
                                     Duty on imports
                              Conventional   Autonomous
    Code     Description      rate           rate
    0101     Live horses      5%             7%
    """)
    == ["Duty on imports Conventional rate", "Duty on imports Autonomous rate"]
}

test "a column may have its whole label above the line that says Description" {
  text = """
                              Unit    Bound
    Code     Description                      Rate
    0101     Live horses      head    7%      5%
    """
  expect last_names(text) == ["Bound", "Rate"]
  expect summaries(text) == ["0101|0|Live horses|7%|5%"]
}

test "a title isn't a label, and nor is anything above a blank line" {
  above = each(
    "The tariff of the Republic of Ruritania, as amended",
    "                          Schedule 1",
    "                          Customs Tariff",
    "                                                 12",
    "                                    Ruritania",
    "                         Live Animals",
    "                          Tariff\n                          of Ruritania",
    "         CUSTOMS TARIFF                     2027",
    "Chapter 1                                   Animals",
    "                          Import            Import\n",
  )
  expect last_names(above + "\n" + two_rates) == ["General", "Special"]
}

test "a later table may have other upper labels" {
  first = """
                              General
    Code     Description      rate
    0101     Live horses      5% +
                              3 EUR

    """
  text = first + each("", "\n", "\u{c}") + """
                              Preferential
    Code     Description      rate
    0201     Beef             6%
    """
  expect last_names(text) == ["Preferential rate"]
  expect summaries(text) == ["0101|0|Live horses|5% + 3 EUR", "0201|0|Beef|6%"]
  expect flagged_lines(text) == []
}

test "the end of a rate isn't a label, even if it has a label's words" {
  (end, header) = each(
    ("General rate", "Code     Description      Rate"),
    ("general rate", "Code     Description      Duty"),
    ("Bound tariff", "Code     Description      Duty"),
  )
  expect summaries("""
    Code     Description      Rate
    0101     Live horses      Half of the
                              {end}
    {header}
    """)
    == ["0101|0|Live horses|Half of the {end}"]
}

test "the code's label may be the only one that starts higher" {
  text = "Tariff\n" + two_rates + "Tariff\n" + two_rates.replace("0101", "0102")
  expect summaries(text) == ["0101|0|Live horses|5%|Free", "0102|0|Live horses|5%|Free"]
  expect flagged_lines(text) == []
}

test "a title doesn't make a column of the text that happens to be under it" {
  text = """
                         Ruritania
    Code     Description                Rate
                         I. ANIMALS
    0101     Live horses and asses      5%
    0102     Cattle      6%
    """
  expect last_names(text) == ["Rate"]
}

test "a rate that starts on the page before the first entry isn't a label" {
  header = "Code     Description      Rate\n"
  rate = "                          18.4 MIN\n                          22\n"
  text = header + rate + "                          EUR/100\n{header}0101     Live horses      kg"
  expect last_names(text) == ["Rate"]
}

test "a row whose code can't be read isn't a label" {
  text = "O100     Live asses       Free              Free\n" + two_rates
  expect last_names(text) == ["General", "Special"]
  expect flagged_lines(text).has(1)
}

const tall_header = """
                                             Unit of   General       Preferential
  Code         Description                   measure   rate          rate

  """

test "a column's name starts above the line that says Description" {
  text = tall_header + """
    0101         Live horses:
    0101 21 00   - Racers                      head      10%           Free
    0101 29 00   - Other                       head      12%           4%
    """
  expect described(text) == """
    0101
      Live horses

    0101 21 00
      Live horses
      > Racers
      General rate: 10%
      Preferential rate: Free

    0101 29 00
      Live horses
      > Other
          not: Racers (0101 21 00)
      General rate: 12%
      Preferential rate: 4%

    """
}

test "the top of a repeated header isn't part of the entry that wraps above it" {
  schedule = Schedule.read(
    tall_header
      + "0101         Live horses:\n"
      + "0101 21 00   - Racers, whether or not      head      10.2 + 93.1   Free\n"
      + "               pure-bred                             €/100 kg\n"
      + tall_header
      + "0101 29 00   - Other                       head      12%           4%\n"
  )
  expect schedule.flags == []
  expect report.to_csv(schedule.meanings.values()) == """
    \u{feff}Code,Line,Description,General rate,Preferential rate,Check
    "'0101","3","Live horses","","",""
    "'0101 21 00","4","Live horses > Racers, whether or not pure-bred","10.2 + 93.1 €/100 kg","Free",""
    "'0101 29 00","8","Live horses > Other [excluding: Racers, whether or not pure-bred]","12%","4%",""

    """
}
