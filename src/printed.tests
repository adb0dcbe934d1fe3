// Whole schedules that users have had misread, and what should be printed for each.
import ./editions
import ./report
import ./schedule { Schedule }

const wide_header = "Code         Description                              Rate of duty\n"

fn described(text: Str) -> Text {
  schedule = Schedule.read(text)
  expect schedule.flags == []
  schedule.meanings.values().map(report.describe).join("\n")
}

test "a dated running head isn't a code, on either of two facing pages" {
  text = "31.10.2026    EN    Official Journal    L 282/31\n\n"
    + wide_header
    + "0101         Live horses:\n"
    + "0101 21 00   - Racers                                 Free\n"
    + "\u{c}L 282/32    EN    Official Journal    31.10.2026\n\n"
    + wide_header
    + "0101 22 00   - Ponies                                 2%\n"
    + "\u{c}31.10.2026    EN    Official Journal    L 282/33\n\n"
    + wide_header
    + "0101 29 00   - Other                                  5%\n"
  expect described(text) == """
    0101
      Live horses

    0101 21 00
      Live horses
      > Racers
      Rate of duty: Free

    0101 22 00
      Live horses
      > Ponies
      Rate of duty: 2%

    0101 29 00
      Live horses
      > Other
          not: Racers (0101 21 00)
          not: Ponies (0101 22 00)
      Rate of duty: 5%

    """
}

test "a code that's shaped like a date may start a page" {
  text = "1.1.2027    Customs Tariff\n\n" + wide_header + """
    10.06        Rice:
                 - Husked rice:
    \u{c}10.06.2010   - - For feed                             12%
    10.06.2090   - - Other                                Free
    """
  expect described(text) == """
    10.06
      Rice

    10.06.2010
      Rice
      > Husked rice
      > For feed
      Rate of duty: 12%

    10.06.2090
      Rice
      > Husked rice
      > Other
          not: For feed (10.06.2010)
      Rate of duty: Free

    """
}

test "editions don't differ by their running heads" {
  earlier = Schedule.read(
    "31.10.2026    EN    Official Journal    L 282/31\n\n"
      + wide_header
      + "0101         Live horses:\n"
      + "0101 21 00   - Racers                                 Free\n"
      + "\u{c}L 282/32    EN    Official Journal    31.10.2026\n\n"
      + wide_header
      + "0101 29 00   - Other                                  5%\n"
  )
  later = Schedule.read(
    "30.10.2027    EN    Official Journal    L 282/41\n\n"
      + wide_header
      + "0101         Live horses:\n"
      + "\u{c}L 282/42    EN    Official Journal    30.10.2027\n\n"
      + wide_header
      + "0101 21 00   - Racers                                 Free\n"
      + "0101 22 00   - Ponies                                 2%\n"
      + "\u{c}30.10.2027    EN    Official Journal    L 282/43\n\n"
      + wide_header
      + "0101 29 00   - Other                                  5%\n"
  )
  expect earlier.flags == [] and later.flags == []
  expect editions.compare(earlier, later).values().map(report.describe_change).join("\n") == """
    0101 22 00  added
      now: Live horses > Ponies

    0101 29 00  MEANING CHANGED, though its own words didn't
      Live horses > Other
      now excludes: Ponies (0101 22 00)

    """
}

const tall_header = """
                                             Unit of   General       Preferential
  Code         Description                   measure   rate          rate

  """

test "a column's name starts above the line that says Description" {
  text = tall_header + """
    0101         Live horses:
    0101 21 00   - Racers                      head      10%           Free
    0101 29 00   - Other                       head      12%           4%
    """
  expect described(text) == """
    0101
      Live horses

    0101 21 00
      Live horses
      > Racers
      General rate: 10%
      Preferential rate: Free

    0101 29 00
      Live horses
      > Other
          not: Racers (0101 21 00)
      General rate: 12%
      Preferential rate: 4%

    """
}

test "the top of a repeated header isn't part of the entry that wraps above it" {
  schedule = Schedule.read(
    tall_header
      + "0101         Live horses:\n"
      + "0101 21 00   - Racers, whether or not      head      10.2 + 93.1   Free\n"
      + "               pure-bred                             €/100 kg\n"
      + tall_header
      + "0101 29 00   - Other                       head      12%           4%\n"
  )
  expect schedule.flags == []
  expect report.to_csv(schedule.meanings.values()) == """
    \u{feff}Code,Line,Description,General rate,Preferential rate,Check
    "'0101","3","Live horses","","",""
    "'0101 21 00","4","Live horses > Racers, whether or not pure-bred","10.2 + 93.1 €/100 kg","Free",""
    "'0101 29 00","8","Live horses > Other [excluding: Racers, whether or not pure-bred]","12%","4%",""

    """
}

test "a title that comes again straight under a row isn't part of it" {
  top = "                CUSTOMS TARIFF\n\n" + wide_header
  text = top
    + "0101         Live horses:\n"
    + "0101 21 00   - Racers                                 Free\n"
    + top
    + "0101 29 00   - Other                                  5%\n"
  expect described(text) == """
    0101
      Live horses

    0101 21 00
      Live horses
      > Racers
      Rate of duty: Free

    0101 29 00
      Live horses
      > Other
          not: Racers (0101 21 00)
      Rate of duty: 5%

    """
}

test "a sub-chapter's title isn't part of any entry" {
  text = wide_header + """
                          I. CHEMICAL ELEMENTS
    2805         Alkali metals; mercury:
    2805 40 00   - Mercury                                3%
    2805 90 00   - Other                                  5%
                          II. INORGANIC ACIDS
    2807 00 00   Sulphuric acid; oleum                    4%

                          VI.- MISCELLANEOUS
                          INORGANIC PRODUCTS

    2853 00 00   Other inorganic compounds                2.7%
    """
  expect described(text) == """
    2805
      Alkali metals; mercury

    2805 40 00
      Alkali metals; mercury
      > Mercury
      Rate of duty: 3%

    2805 90 00
      Alkali metals; mercury
      > Other
          not: Mercury (2805 40 00)
      Rate of duty: 5%

    2807 00 00
      Sulphuric acid; oleum
      Rate of duty: 4%

    2853 00 00
      Other inorganic compounds
          not: Alkali metals; mercury (2805)
          not: Sulphuric acid; oleum (2807 00 00)
      Rate of duty: 2.7%

    """
}

test "a chapter's first code may be one space from a description in lower case" {
  text = """
    Code          Description                      Rate
    2853 00 00 00 Phosphides                       1%

                      CHAPTER 29

    2901 00 00 00 n-Butane                         5%
    2902 00 00 00 Benzene                          2%
    2942 00 00 00 Other compounds                  3%
    """
  expect described(text) == """
    2853 00 00 00
      Phosphides
      Rate: 1%

    2901 00 00 00
      n-Butane
      Rate: 5%

    2902 00 00 00
      Benzene
      Rate: 2%

    2942 00 00 00
      Other compounds
          not: n-Butane (2901 00 00 00)
          not: Benzene (2902 00 00 00)
      Rate: 3%

    """
}

test "a check digit isn't part of its code" {
  text = """
    Code         CD   Description                  Rate
    0201.10      1    Carcasses                    40%
    """
  expect described(text) == "0201.10\n  Carcasses\n  Rate: 40%\n"
}

test "a running head that starts with its page's number isn't a code" {
  text = """
    1022              Customs Tariff               Chapter 2

    Code         CD   Description                  Rate
    0201              Beef:
    0201.10      1    - Carcasses                  40%
    \u{c}1023              Customs Tariff               Chapter 2

    Code         CD   Description                  Rate
    0201.90      4    - Other                      20%
    """
  expect described(text) == """
    0201
      Beef

    0201.10
      Beef
      > Carcasses
      Rate: 40%

    0201.90
      Beef
      > Other
          not: Carcasses (0201.10)
      Rate: 20%

    """
}

test "a sub-chapter's title is dropped whole, even with a page break in it" {
  text = wide_header
    + "2805 00 00   Alkali metals                            3%\n"
    + "             II. INORGANIC ACIDS OF\n\u{c}"
    + wide_header
    + "             NON-METALS\n"
    + "2807 00 00   Oleum                                    4%\n"
  expect described(text)
    == "2805 00 00\n  Alkali metals\n  Rate of duty: 3%\n\n2807 00 00\n  Oleum\n  Rate of duty: 4%\n"
}
