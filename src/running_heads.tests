import ./editions
import ./helpers { described, flagged_lines, summaries, wide_header }
import ./report
import ./schedule { Schedule }

const header = "Code         Description                 Rate\n"
const rice = header + "10.05        Rice sown before            5%\n"

test "a head is known on a page that comes before the one that starts with its date" {
  first = each("1032   Gazette   1.1.2027", "- 2 -   Gazette   1.1.2027", "Gazette   2")
  text = "{first}\n{rice}\u{c}1.1.2027   Gazette   3\n10.06        Oats                        6%"
  expect summaries(text) == ["10.05|0|Rice sown before|5%", "10.06|0|Oats|6%"]
  expect flagged_lines(text) == []
}

test "a head is dropped from a page that has neither a form feed nor a header" {
  text = "1.1.2027  Gazette  1\n{rice}\n2  Gazette  1.1.2027\n10.06        Oats                        6%"
  expect summaries(text) == ["10.05|0|Rice sown before|5%", "10.06|0|Oats|6%"]
  expect flagged_lines(text) == []
}

test "a code stays a code, even if it's shaped like a date or has a head's words" {
  (above, row) = each(
    ("", "10.06.2010   Oats"),
    ("\n", "10.06.2010   Oats"),
    ("\u{c}" + header, "10.06.2010   Oats"),
    ("\u{c}", "10.06.2010   - Oats"),
    ("\u{c}", "10.06.2010   Oats:"),
    ("\u{c}", "10.06.2010   Oats                        Free"),
    ("\u{c}", "10.06.2010   Oats                        11.5"),
    ("\u{c}", "10.06.2010   Oats                        $2/kg"),
    ("\u{c}", "10.06.0000   Oats"),
    ("\u{c}", "10.06        Oats"),
  )
  entries = summaries("1.1.2027  Oats\n" + rice + above + row)
  expect entries.size == 2 and entries[1].starts_with(row.cut(' ').0)
}

test "wrapped text isn't taken for a head that has the same words" {
  (head, wrapped) = each(("1.1.2027", "1.1.2027"), ("1.1.2027  Spring", "Spring"))
  text = "{head}\n{rice}             {wrapped}\n" + each("", header)
  expect summaries(text) == ["10.05|0|Rice sown before {wrapped}|5%"]
}

test "a date that may be wrapped text is flagged" {
  expect flagged_lines(rice + "\u{c}             31.12.2026" + each("", " or later")).has(3)
}

test "a running head that starts with a year isn't a code" {
  top = "2027    Customs Tariff\n\n" + header
  text = top + "0101     Horses:\n\u{c}" + top + "0101.21  - Racers                    5%\n"
  expect summaries(text) == ["0101|0|Horses:|", "0101.21|1|Racers|5%"]
}

test "a row stays a code, even if it's numbered like a year" {
  row = each(
    "2010         Olives                      5%",
    "2010         Olives:",
    "2010         Olives",
  )
  expect summaries(rice + row + "\n" + header)[1].starts_with("2010|0|Olives")
}

test "a page's first row stays a code, unless it has just what a numbered head has" {
  row = each(
    "1006 10      Oats",
    "10.06        Oats",
    "1006         - Oats",
    "1006         Oats:",
    "1006         Oats                        Free",
    "1006         Oats                        12",
    "1006         Oats                        7.7",
    "1006         Oats                        3 cents/kg",
    "1006         Oats\n                                         Free",
    "1006         Oats and\n             rye",
    "1006         Oats\n\u{c}",
    "1.1.2027  Gazette\n1006         Oats",
    "Page 2\n1006         Oats",
  )
  entries = summaries("{rice}\u{c}{row}\n{header}")
  expect entries.size == 2 and entries[1].contains("|Oats")
}

test "a page's last row isn't taken for a numbered head that has its words" {
  expect summaries("1001  Oats\n{rice}1006         Oats\n{header}")[1] == "1006|0|Oats|"
}

test "wrapped text that starts a page isn't taken for a numbered head" {
  wrapped = each("1999", "1200 BC")
  expect summaries("{rice}\u{c}             {wrapped}\n{header}")[0].contains(wrapped)
    or flagged_lines("{rice}\u{c}             {wrapped}\n{header}").has(3)
}

test "the first page's number may be a year, with another year after it" {
  expect summaries("1906    2027 Edition\n" + rice) == ["10.05|0|Rice sown before|5%"]
}

test "a dated running head isn't a code, on either of two facing pages" {
  text = "31.10.2026    EN    Official Journal    L 282/31\n\n"
    + wide_header
    + "0101         Live horses:\n"
    + "0101 21 00   - Racers                                 Free\n"
    + "\u{c}L 282/32    EN    Official Journal    31.10.2026\n\n"
    + wide_header
    + "0101 22 00   - Ponies                                 2%\n"
    + "\u{c}31.10.2026    EN    Official Journal    L 282/33\n\n"
    + wide_header
    + "0101 29 00   - Other                                  5%\n"
  expect described(text) == """
    0101
      Live horses

    0101 21 00
      Live horses
      > Racers
      Rate of duty: Free

    0101 22 00
      Live horses
      > Ponies
      Rate of duty: 2%

    0101 29 00
      Live horses
      > Other
          not: Racers (0101 21 00)
          not: Ponies (0101 22 00)
      Rate of duty: 5%

    """
}

test "a code that's shaped like a date may start a page" {
  text = "1.1.2027    Customs Tariff\n\n" + wide_header + """
    10.06        Rice:
                 - Husked rice:
    \u{c}10.06.2010   - - For feed                             12%
    10.06.2090   - - Other                                Free
    """
  expect described(text) == """
    10.06
      Rice

    10.06.2010
      Rice
      > Husked rice
      > For feed
      Rate of duty: 12%

    10.06.2090
      Rice
      > Husked rice
      > Other
          not: For feed (10.06.2010)
      Rate of duty: Free

    """
}

test "editions don't differ by their running heads" {
  earlier = Schedule.read(
    "31.10.2026    EN    Official Journal    L 282/31\n\n"
      + wide_header
      + "0101         Live horses:\n"
      + "0101 21 00   - Racers                                 Free\n"
      + "\u{c}L 282/32    EN    Official Journal    31.10.2026\n\n"
      + wide_header
      + "0101 29 00   - Other                                  5%\n"
  )
  later = Schedule.read(
    "30.10.2027    EN    Official Journal    L 282/41\n\n"
      + wide_header
      + "0101         Live horses:\n"
      + "\u{c}L 282/42    EN    Official Journal    30.10.2027\n\n"
      + wide_header
      + "0101 21 00   - Racers                                 Free\n"
      + "0101 22 00   - Ponies                                 2%\n"
      + "\u{c}30.10.2027    EN    Official Journal    L 282/43\n\n"
      + wide_header
      + "0101 29 00   - Other                                  5%\n"
  )
  expect earlier.flags == [] and later.flags == []
  expect editions.compare(earlier, later).values().map(report.describe_change).join("\n") == """
    0101 22 00  added
      now: Live horses > Ponies

    0101 29 00  MEANING CHANGED, though its own words didn't
      Live horses > Other
      now excludes: Ponies (0101 22 00)

    """
}

test "a running head that starts with its page's number isn't a code" {
  text = """
    1022              Customs Tariff               Chapter 2

    Code         CD   Description                  Rate
    0201              Beef:
    0201.10      1    - Carcasses                  40%
    \u{c}1023              Customs Tariff               Chapter 2

    Code         CD   Description                  Rate
    0201.90      4    - Other                      20%
    """
  expect described(text) == """
    0201
      Beef

    0201.10
      Beef
      > Carcasses
      Rate: 40%

    0201.90
      Beef
      > Other
          not: Carcasses (0201.10)
      Rate: 20%

    """
}
