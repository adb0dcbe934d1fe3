import server/scenarios { CommandResult, run_command }
import ./command_helpers { check_compare, horses, with_tool }
import ./helpers { flagged_lines, header, summary_of }

const first_edition = """
  0101        Live horses and asses:
              - Horses:
  0101.21.00  - - Pure-bred
  0101.22.00  - - For racing
  0101.29     - - Other:
  0101.29.10  - - - For slaughter
  0101.29.90  - - - Other
  0101.90.00  - Other
  """

fn changes_to(second_edition: Str) -> List<Text> {
  compare(Schedule.read(first_edition), Schedule.read(second_edition)).values().map(summary_of)
}

const under_other: List<Text> = [
  "redefined 0101.29",
  "redefined 0101.29.10",
  "redefined 0101.29.90",
]

test "an alternative that comes, goes or changes redefines its Other and all under that" {
  expect changes_to(first_edition.replace("racing\n", "racing\n0101.23.00  - - Ponies\n"))
    == ["added 0101.23.00"] + under_other
  expect changes_to(first_edition.replace("0101.22.00  - - For racing\n", ""))
    == under_other + ["removed 0101.22.00"]
  expect changes_to(first_edition.replace("racing", "polo"))
    == ["reworded 0101.22.00"] + under_other
}

test "an unnumbered heading redefines the codes under it, and the Other beside it" {
  expect changes_to(first_edition.replace("- Horses:", "- Horses and mules:"))
    == ["redefined 0101.21.00", "redefined 0101.22.00"] + under_other + ["redefined 0101.90.00"]
}

test "setting the same schedule another way changes nothing" {
  expect changes_to("""
    01.01         LIVE HORSES AND AS-
                  SES
                  – Horses
    0101 22 00    – – For racing
    0101 21 00    – – Pure-
    \u{c}                  bred
    0101 29       – – Other
    0101 29 10    – – – For slaughter
    0101 29 90    – – – Other
    0101 90 00    – Other
    """)
    == []
}

test "leaders and closing punctuation are no change" {
  (was, now) = each(
    ("Ponies………", "Ponies……………"),
    ("Ponies ..", "Ponies ......"),
    ("Ponies·····", "Ponies"),
    ("Ponies n.e.s.", "Ponies n.e.s......"),
    ("PONIES ETC.", "Ponies etc."),
    ("Ponies;", "Ponies"),
  )
  earlier = Schedule.read(first_edition.replace("For racing", was))
  expect compare(earlier, Schedule.read(first_edition.replace("For racing", now))).is_empty()
}

// Whether numbers in brackets after these words are footnote marks.
table Stem | text: Str           | takes_marks: Bool {
  cotton   | "Of cotton"         | true
  weight   | "Of 80 kg"          | true
  lettered | "Ponies (a)"        | true
  cited    | "In Note 4 (1) too" | true
  article  | "In Article 5"      | false
  model    | "Of type A4b"       | false
}

type NoteNumber = Int where 0 <= it <= 99
data Bracket { number: NoteNumber, has_space_before: Bool }
type Brackets = List<Bracket> where it.size <= 3

fn set_brackets(brackets: [Bracket]) -> Text {
  brackets.map(each => "{if each.has_space_before { " " } else { "" }}({each.number})").join("")
}

fn changes_between(earlier: Str, later: Str) -> List<Text> {
  compare(Schedule.read(earlier), Schedule.read(later)).values().map(summary_of)
}

// The words are a code's own, another's heading and a third's exclusion.
fn edition_with(words: Str) -> Text {
  "Code     Description\n0101     {words}\n0101.10  - Young\n0106     Other"
}

fn check_rewording(was: Str, now: Str, is_change: Bool) {
  all_three: List<Text> = ["reworded 0101", "redefined 0101.10", "redefined 0106"]
  expect changes_between(edition_with(was), edition_with(now))
    == if is_change { all_three } else { [] }
}

test "marks count by how many there are, and other brackets by their numbers" (
  stem: Stem,
  was: Brackets,
  now: Brackets,
) {
  have_same_numbers = was.map(each => each.number) == now.map(each => each.number)
  check_rewording(
    stem.text + set_brackets(was),
    stem.text + set_brackets(now) + each("", ":", ".", " ;", ":—"),
    is_change: if stem.takes_marks { was.size != now.size } else { not have_same_numbers },
  )
}

test "a number counts wherever it isn't a mark" {
  words =
    each("(@)", "Toys (@) of wood", "Toys (10@)", "Toys [@]", "Toys (@a)", "Toys (@", "Toys @)")
  check_rewording(words.replace("@", "1"), words.replace("@", "2"), is_change: true)
  check_rewording("Toys (1)", each("Toys ()", "Toys (#)", "Toys (a)", "Toys: (1)"), is_change: true)
}

test "spacing is no change, even where it decides whether a number is a mark" {
  check_rewording("Of 80 kg (1)", "Of 80kg (1)", is_change: false)
  check_rewording("Of 80 kg (1)", "Of 80kg (2)", is_change: true)
}

fn toys_with_marks(numbers: [Int]) -> Text {
  var text = ""
  for at, number in numbers { text.add("950{at}  Toys ({number})\n") }
  text + "9509  Other"
}

test "an alternative that differs from another only by its mark still comes and goes" {
  (one, two) = (toys_with_marks([each(1, 3)]), toys_with_marks([1, 2]))
  expect changes_between(one, two) == ["added 9501", "redefined 9509"]
  expect changes_between(two, one) == ["redefined 9509", "removed 9501"]
  expect changes_between(two, toys_with_marks([each(1..=3), each(1..=3)])) == []
}

test "a page may repeat a heading with its mark renumbered" {
  first_page = header + """
    0101     Animals (7):
             - Horses (8):
    0101.21  - - Racers                  4%

    """
  rest = "0101.29  - - Other                   5%"
  repeat = each("0101     Animals (1)", "         - Horses (1)") + each(":\n", " (continued):\n")
  paged = first_page + "\u{c}" + header + repeat + rest
  expect changes_between(first_page + rest, paged) == [] and flagged_lines(paged) == []
}

test "an entry's own repeat has no new words for having its mark renumbered" {
  text = header + "0101     Horses (7)                  5%\n\u{c}" + header
  expect flagged_lines(text + "0101     Horses (1) (continued)") == []
}

test "marks that wrap onto the next page are kept, whatever their numbers" {
  start = header + "0101     Horses                      5%\n\u{c}" + header
  expect changes_between(
    start + "         (8) (9)",
    start + "         ({each(1..=3)}) ({each(1..=3)})",
  ) == []
}

test "any style of quotation mark or dash is the same, wherever it stands" {
  styles = each("'‘’", "\"“”", "-‐‑–—−").char_list()
  words = each(
    "Men@s",
    "Of @silk@",
    "Sizes 1@5",
    "At @18 °C",
    "Ponies @ young",
    "Hand@made (1)",
    "Hand@\n         made",
    "Sizes 1@\n         5",
  )
  other_style = styles[each(1..styles.size)]
  check_rewording(
    words.replace("@", "{styles[0]}"),
    words.replace("@", "{other_style}"),
    is_change: false,
  )
}

test "a dash is ignored straight after a letter, and nowhere else" {
  dash = each("-‐‑–—−".char_list())
  check_rewording("Hand{dash}made", "Handmade", is_change: false)
  words = each("At @18 °C", "Sizes 1@5", "Ponies @ young")
  check_rewording(words.replace("@", "{dash}"), words.replace("@", ""), is_change: true)
}

test "an Other is the same whichever dash follows it, even at the end of a line" {
  start = "Code  Description\n9501  Dolls\n9502  Other"
  dash = "{each("-‐‑–—−".char_list())}{each("", "\n      ")}"
  expect changes_between("{start}-worldly", "{start}{dash}worldly") == []
}

test "Otherwise is still a name if it's split at the end of a line" {
  start = "Code  Description\n2001  Pickled\n2008  Other"
  split = "{start}{each("-‐‑–—−\u{ad}".char_list())}\n      wise prepared"
  expect changes_between("{start}wise prepared", split) == []
}

test "a repeated heading is known with any style of apostrophe" {
  (first_page, rest) = ("0101     Animals:\n0101.10  - Racers\n", "0101.90  - Other")
  mark = each("(cont@d)", "cont@d").replace("@", each("'", "‘", "’"))
  paged = "{first_page}\u{c}         - Racers {mark}\n{rest}"
  expect changes_between(first_page + rest, paged) == []
}

test "compare says how each meaning changed" with scenarios {
  later = horses
    .replace("0101.21.00  - - Pure-bred", "0101.22.00  - - Racing   ")
    .replace("- Other            6%", "- Asses            6%")
  expected = """
    0101.21.00  removed
      was: Live horses > Horses > Pure-bred

    0101.22.00  added
      now: Live horses > Horses > Racing

    0101.29.00  MEANING CHANGED, though its own words didn't
      Live horses > Horses > Other
      now excludes: Racing (0101.22.00)
      no longer excludes: Pure-bred (0101.21.00)

    0101.90.00  reworded
      was: Live horses > Other [excluding: Horses]
      now: Live horses > Asses

    """
  with_tool(() => {
    expect run_command("compare horses -", input: later) == CommandResult { stdout: expected }
    expect run_command("compare horses horses") == CommandResult {}
  })
}

test "a renumbered footnote mark is no change, and is shown as printed" with scenarios {
  earlier = """
    Code         Description                                      Rate of duty
    6101         Overcoats (9):
    6101 20      - Of cotton (2):
    6101 20 10   - - Anoraks (2) (3)                              12%
    6101 20 90   - - Other (4)                                    12%
    6101 90 00   - Other                                          12%
    """
  later = """
    Code         Description                                      Rate of duty
    6101         Overcoats (10):
    6101 20      - Of cotton (1):
    6101 20 10   - - Anoraks (1)(2)                               12%
    6101 20 90   - - Other (1)                                    12%
    6101 30 00   - Of wool                                        12%
    6101 90 00   - Other                                          12%
    """
  expected = """
    6101 30 00  added
      now: Overcoats (10) > Of wool

    6101 90 00  MEANING CHANGED, though its own words didn't
      Overcoats (10) > Other
      now excludes: Of wool (6101 30 00)

    """
  check_compare(earlier, later, CommandResult { stdout: expected })
}

test "a gained mark is a change, and so is any other bracket's number" with scenarios {
  earlier = """
    Code         Description                                      Rate of duty
    8708         Parts:
    8708 10 00   - For the uses in Article 5(2)                   3%
    8708 20 00   - As defined in Note 4 (1)                       3%
    8708 30 00   - Brakes                                         3%
    8708 40 00   - Gear boxes (a)                                 3%
    8708 50 00   - Axles (1)                                      3%
    """
  later = """
    Code         Description                                      Rate of duty
    8708         Parts:
    8708 10 00   - For the uses in Article 5(3)                   3%
    8708 20 00   - As defined in Note 4 (2)                       3%
    8708 30 00   - Brakes (1)                                     3%
    8708 40 00   - Gear boxes (b)                                 3%
    8708 50 00   - Axles (2)                                      3%
    """
  expected = """
    8708 10 00  reworded
      was: Parts > For the uses in Article 5(2)
      now: Parts > For the uses in Article 5(3)

    8708 20 00  reworded
      was: Parts > As defined in Note 4 (1)
      now: Parts > As defined in Note 4 (2)

    8708 30 00  reworded
      was: Parts > Brakes
      now: Parts > Brakes (1)

    8708 40 00  reworded
      was: Parts > Gear boxes (a)
      now: Parts > Gear boxes (b)

    """
  check_compare(earlier, later, CommandResult { stdout: expected })
}

test "another typeface is no change, but a lost minus sign is" with scenarios {
  earlier = """
    Code         Description                                      Rate of duty
    6101         Men's or boys' overcoats:
    6101 10 00   - Hand-made "parkas"                             12%
    6101 20 00   - In sizes 1-5, for use at -18 °C                12%
    6101 90 00   - Other                                          12%
    6102 00 00   Women's overcoats for use at −18 °C              12%
    """
  later = """
    Code         Description                                      Rate of duty
    6101         Men’s or boys’ overcoats:
    6101 10 00   - Hand–made “parkas”                             12%
    6101 20 00   - In sizes 1–5, for use at −18 °C                12%
    6101 90 00   - Other                                          12%
    6102 00 00   Women’s overcoats for use at 18 °C               12%
    """
  expected = """
    6102 00 00  reworded
      was: Women's overcoats for use at −18 °C
      now: Women’s overcoats for use at 18 °C

    """
  check_compare(earlier, later, CommandResult { stdout: expected })
}

test "a decimal comma, a percent sign and a comparison all count" with scenarios {
  earlier = """
    Code         Description                                      Rate of duty
    0406         Cheese:
    0406 10 00   - In packings of 1,5 kg                          8%
    0406 20 00   - Of a fat content ≤ 40 %                        8%
    0406 30 00   - Of a water content < 47 %                      8%
    0406 40 00   - With added salt, 2 %                           8%
    """
  later = """
    Code         Description                                      Rate of duty
    0406         Cheese:
    0406 10 00   - In packings of 15 kg                           8%
    0406 20 00   - Of a fat content ≥ 40 %                        8%
    0406 30 00   - Of a water content > 47 %                      8%
    0406 40 00   - With added salt, 2                             8%
    """
  expected = """
    0406 10 00  reworded
      was: Cheese > In packings of 1,5 kg
      now: Cheese > In packings of 15 kg

    0406 20 00  reworded
      was: Cheese > Of a fat content ≤ 40 %
      now: Cheese > Of a fat content ≥ 40 %

    0406 30 00  reworded
      was: Cheese > Of a water content < 47 %
      now: Cheese > Of a water content > 47 %

    0406 40 00  reworded
      was: Cheese > With added salt, 2 %
      now: Cheese > With added salt, 2

    """
  check_compare(earlier, later, CommandResult { stdout: expected })
}

test "a removed code redefines its Other, and a new rate is no change" with scenarios {
  earlier = """
    Code         Description                     Rate
    0101         Equines:
    0101 20 00   - Horses                        5%
    0101 30 00   - Asses                         7%
    0101 90 00   - Other                         9%
    """
  later = """
    Code         Description                     Rate
    0101         Equines:
    0101 20 00   - Horses                        6%
    0101 90 00   - Other                         9%
    """
  expected = """
    0101 30 00  removed
      was: Equines > Asses

    0101 90 00  MEANING CHANGED, though its own words didn't
      Equines > Other
      no longer excludes: Asses (0101 30 00)

    """
  check_compare(earlier, later, CommandResult { stdout: expected })
}
