// Sets one row at each edge of a table, where titles, notes, labels and footnotes are dropped, and
// checks that it fares as it does in mid-page.
import ./schedule { Schedule }

table Number  | text: Str       | has_digits: Bool {
  heading     | "0201"          | true
  full        | "0201 00 00 00" | true
  dotted      | "0201.10"       | true
  star_before | "*0201 00 00"   | true
  star_after  | "0201 00 00*"   | true
  dagger      | "† 0201.10"     | true
  footnoted   | "0201 00 (1)"   | true
  lettered    | "0201.10(a)"    | true
  ex          | "Ex 0201"       | true
  ex_joined   | "ex0201"        | true
  ex_long     | "EX 0201 00 00" | true
  bracketed   | "[02.01]"       | true
  hyphened    | "0201-10"       | true
  misread     | "O2Ol OO OO"    | true
  suffix      | "10"            | false
  blot        | "???? ?? ??"    | false
}

table Words  | text: Str {
  capital    | "Beef"
  capitals   | "BEEF"
  prefixed   | "n-Butane"
  lower_case | "beef and veal"
  figure     | "2 year olds"
  dashed     | "- Beef"
}

table Ending | text: Str | is_plainly_a_rate: Bool {
  bare       | ""        | false
  percent    | "5%"      | true
  free       | "Free"    | true
  whole      | "12"      | false
}

// The row is printed at the @. A letter stands for another part of the page, and | ends a line.
table Place          | plan: Str {
  mid_page           | "H|A|B|@|C"
  first_of_table     | "H|@|C"
  above_header       | "@|B|H|C"
  after_title        | "H|A||T||@|C"
  after_notes        | "H|A||T||N|@|C"
  after_header       | "H|A||T||N||H|@|C"
  only_of_chapter    | "H|A||T||@"
  before_title       | "H|A|B|@||U||D"
  after_sub_title    | "H|A|S|@|C"
  top_of_page        | "H|A|B|FH|@|C"
  top_with_no_header | "H|A|B|F@|C"
  foot_of_page       | "H|A|B||@|FH|C"
  over_footnote      | "H|A|B||@||O|FH|C"
  over_header        | "H|A|B|@|H|C"
  end_of_table       | "H|A|B||@"
}

// The longest code is one space from its description, or else has room to spare.
type CodeWidth = Int where 14 <= it <= 17

data Setting { number: Number, words: Words, ending: Ending, width: CodeWidth }

fn Setting.row(self, code: Str, description: Str, rate: Str) -> Text {
  code.pad_end(@width) + description.pad_end(26) + rate
}

fn Setting.part(self, letter: Char) -> Text {
  match letter {
    '@' => @row(@number.text, @words.text, @ending.text)
    'H' => @row("Code", "Description", "Rate")
    'A' => @row("0101", "Horses", "1%")
    'B' => @row("0200", "Game", "2%")
    'C' => @row("0202", "Offal", "3%")
    'D' => @row("0301", "Fish", "4%")
    'T' => "                    CHAPTER 2"
    'U' => "                    CHAPTER 3"
    'S' => "                    II. FRESH MEAT"
    'N' => "Note. This chapter doesn't cover fats."
    'O' => "(1) Subject to a license."
    'F' => "\u{c}"
    else => panic("no such part")
  }
}

// Whether the row's own line is flagged, the code that's listed there, and each column's name.
fn Setting.fate(self, place: Place) -> (Bool, Text?, Set<Text>) {
  plan = place.plan.split('|').list()
  line = 1 + (plan.find_where(part => part.has('@')) else panic("the row is in the plan"))
  lines = plan.map(part => part.chars.map(letter => @part(letter)).join(""))
  schedule = Schedule.read(lines.join("\n"))
  meanings = schedule.meanings.values()
  (
    schedule.flags.any(flag => flag.line == line),
    meanings.first_where(meaning => meaning.line == line)?.code.printed,
    Set.of(meanings.flat_map(meaning => meaning.duties.map(duty => duty.column))),
  )
}

test "a row that's listed or flagged in mid-page is so at every edge" (setting: Setting) {
  // With none of a code's digits, a row is known from a note only by its dash or its rate.
  if not (setting.number.has_digits
      or setting.words is :dashed
      or setting.ending.is_plainly_a_rate) {
    return
  }

  (was_flagged, was_listed, columns) = setting.fate(:mid_page)
  expect was_flagged or was_listed is not none
  for place in Place.all {
    (is_flagged, listed, names) = setting.fate(place)
    expect (place, listed, is_flagged or listed is not none) == (place, was_listed, true)
    expect (place, names) == (place, columns)
  }
}
