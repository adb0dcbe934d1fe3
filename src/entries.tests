import server/scenarios { CommandResult, run_command }
import ./command_helpers { with_tool }
import ./flags { Concern }
import ./helpers { header, summaries }
import ./pages { read_tables }

fn concerns(text: Str) -> List<List<Concern>> {
  read_entries(read_tables(text))
    .map(entry => (entry.flags + entry.rate_flags).map(flag => flag.concern))
}

test "descriptions and rates wrap independently, and across a shifted page" {
  text = header + """
    0101     Live horses, asses
             and mules:
             - Horses:
    0101.21  - - Pure-bred breeding      5% +
    \u{c}                     animals                   3 EUR
                                                   per head
         0101.29  - - For                          Free
                      slaughter
    """
  expect summaries(text) == [
    "0101|0|Live horses, asses and mules:|",
    "|1|Horses:|",
    "0101.21|2|Pure-bred breeding animals|5% + 3 EUR per head",
    "0101.29|2|For slaughter|Free",
  ]
  expect concerns(text).all(each => each.is_empty())
}

test "a rate that starts above the first entry isn't taken as whole" {
  expect summaries(
    header + """
                                           5% +
      0101     Live horses                 3 EUR
      """
  ) == ["0101|0|Live horses|?"]
}

test "a heading may have neither a code nor a dash" {
  text = """
             Live animals:
    0101.21  - Horses                    5%
             Meat:
    0201.10  - Beef                      6%

             Fish
    0301.11  - Carp                      7%
    """
  expect summaries(text).filter(entry => entry.starts_with("|"))
    == ["|0|Live animals:|", "|0|Meat:|", "|0|Fish|"]
  expect concerns(text)
    == [[], [], [], [:taken_as_heading("Fish")], [:taken_as_heading("Fish")], []]
}

test "an unreadable code keeps its rate from its neighbors" {
  text = header + """
    0101.21  - Horses
    O1O1.30  - Asses                     5%
    """
  expect summaries(text) == ["0101.21|1|Horses|", "|1|Asses|?"]
  expect concerns(text)
    == [[:no_rate], [:unreadable_code("O1O1.30"), :uncertain_rate("5%", :on_a_heading)]]
}

test "a note in the table is left out, and flagged on both sides" {
  text = header + """
    0101.21  - Horses                    5%
    Note: this is suspended
             until June
    0101.30  - Asses                     6%
    """
  note = Concern.left_out("Note: this is suspended")
  expect summaries(text) == ["0101.21|1|Horses|?", "0101.30|1|Asses|6%"]
  expect concerns(text) == [[note, :uncertain_rate("5%", :disturbed)], [note]]
}

const before_break = """
  0101     Live horses, asses and
           mules:
           - Horses:
  0101.21  - - Pure-bred               5% +

  """

test "headings that a page repeats aren't new entries" {
  repeats = each(
    "0101     (continued)\n",
    "0101     Live horses (con.):\n         - Horses (con.):\n",
    "0101     Live horses, asses and\n         mules: (cont'd)\n",
    "0101     Live horses, asses and\n         mules:\n         - Horses:\n",
    "0101.21  - - Pure-bred (continued)\n",
    "         (continued)\n",
  )
  text = header + before_break + "\u{c}" + header + repeats + """
                 animals                 3 EUR
    0101.29  - - Other                   Free
    """
  expect summaries(text) == [
    "0101|0|Live horses, asses and mules:|",
    "|1|Horses:|",
    "0101.21|2|Pure-bred animals|5% + 3 EUR",
    "0101.29|2|Other|Free",
  ]
  expect concerns(text).all(each => each.is_empty())
}

test "a rate goes on beside a repeat of its own code, but not of a heading" {
  (code, rate) = each(("0101.21", "5% + 3 EUR"), ("0101   ", "?"))
  text = header + before_break + "\u{c}" + header + "{code}  (continued)                 3 EUR"
  expect summaries(text).last() == "0101.21|2|Pure-bred|{rate}"
}

test "an excerpt that starts with a continued heading is flagged" {
  text = "0101     Horses (continued):\n0101.90  - Other"
  expect summaries(text)[0] == "0101|0|Horses:|"
  expect concerns(text)[0] == [:continues_nothing]
}

test "a new heading may begin with the words of the last" {
  text = header + before_break + "\u{c}         - Horses\n           in foal:"
  expect summaries(text).last() == "|1|Horses in foal:|"
}

test "wrapped text that may be a heading is flagged" {
  flag = Concern.taken_as_wrapped("Meat")
  expect concerns("""
    0101.21  - Horses   5%
             Meat
    0201.10  - Beef     6%
    """)
    == [[flag], [flag]]
}

test "a first entry that's out of its columns isn't lost as a title" {
  expect concerns("Tariff\n0101 Live horses:\n0101.21 - Pure-bred   Free")
    == [[:left_out("0101 Live horses:")]]
}

test "an indented line that ends in a colon may be a heading, if a rate is above it" {
  flag = Concern.taken_as_wrapped("Meat:")
  expect concerns("""
    0101     Horses     5%
                 Meat:
    0201.10  - Beef     6%
    """)
    .all(each => each.has(flag))
}

test "a code with no words is flagged on the entry that it may end" {
  expect concerns("0202     Offal of heading\n0206\n0207     Poultry")
    == [[:no_description], [:no_description], []]
}

test "a code by itself isn't lost above the first entry, where the columns are misjudged" {
  expect concerns(header + "\u{c}0101\n         Live horses\n- Ponies")[0].has(:left_out("0101"))
}

test "a rate is withheld if its entry goes on under other columns" {
  later_header = each(
    "Code     Description                 Special\n",
    "Code     Description                 Rate      Special\n",
  )
  text = header
    + before_break
    + "\u{c}"
    + later_header
    + each(
      "           animals                   3 EUR",
      "0101.21  (continued)                 3 EUR",
    )
  expect summaries(text).last()?.ends_with("|?") == true
}

test "a rate beside a repeat isn't lost for being in a column that its entry didn't have" {
  text = header + before_break + """
    \u{c}Code     Description                 Rate      Special
    0101.21  (continued)                           Free
    """
  expect concerns(text)[2].has(:uncertain_rate("Free", :disturbed))
}

test "a repeat's flags aren't lost for having no entry after it" {
  text = header + before_break + "\u{c}" + header + "O1O1.2l  - - Pure-bred (con.)"
  expect concerns(text).any(each => each.has(:unreadable_code("O1O1.2l")))
}

test "a title that's joined to the entry above it is flagged" {
  title = each("", "\u{c}" + header) + "                     LIVE ANIMALS\n"
  text = header + "0101     Horses                      5%\n" + title + "0102     Cattle"
  expect concerns(text)[0] == [:may_be_title("LIVE ANIMALS")]
}

test "a repeated heading may be marked without parentheses" {
  text = header + before_break + "\u{c}" + header + """
             - Horses—Continued:
                 animals                 3 EUR
    """
  expect summaries(text)[1..] == ["|1|Horses:|", "0101.21|2|Pure-bred animals|5% + 3 EUR"]
}

test "a repeat changes nothing, however its mark is worded and set off" {
  word = each("continued", "Continued", "CONTINUED", "con.", "Cont’d.", "contd", "concluded")
  mark = each(" (@)", " [@]", "—@", " - @", ", @", " @", ": @").replace("@", word) + each("", ":")
  repeat = each("0101     Live horses, asses and\n         mules", "         - Horses")
  rest = "             animals                 3 EUR\n0101.29  - - Other                   Free"
  text = header + before_break + "\u{c}" + header + "{repeat}{mark}\n" + rest
  expect summaries(text) == summaries(header + before_break + rest)
  expect concerns(text).all(each => each.is_empty())
}

test "a description keeps such a word if it repeats nothing" {
  text = header + "0101     Steel, cont.\n         cast, for continued\n         use"
  expect summaries(text) == ["0101|0|Steel, cont. cast, for continued use|"]
}

test "a page may repeat several headings, after notes and page labels" with scenarios {
  text = """
                     CHAPTER 1
                     LIVE ANIMALS

    Note
    1. This chapter does not cover fish of heading 0301.

    Code         Description                     Rate
    0101         Live horses and asses:
                 - Horses:
    0101 21 00   - - Pure-bred ................  Free

                     Page 1 of 2
    \u{c}Code         Description                     Rate
    0101         Live horses and asses (con.):
                 - Horses (con.):
    0101 29 00   - - Other ....................  5%

                     Page 2 of 2
    """
  expected = """
    0101
      Live horses and asses

    0101 21 00
      Live horses and asses
      > Horses
      > Pure-bred
      Rate: Free

    0101 29 00
      Live horses and asses
      > Horses
      > Other
          not: Pure-bred (0101 21 00)
      Rate: 5%

    """
  with_tool(() => {
    expect run_command("describe -", input: text) == CommandResult { stdout: expected }
  })
}
