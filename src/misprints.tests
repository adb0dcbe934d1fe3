// Damages a sample schedule, and checks that nothing goes wrong without a flag.
import ./entries { Entry, read_entries }
import ./flags { Flag }
import ./pages { read_tables }
import ./schedule { Meaning, Schedule }

const code_width = 13
const header = "Code         Description                     Rate"

// Some of its wrapped lines are worded like what's printed around a table.
const chapters: List<Text> = [
  """
    0101         Live horses, asses, mules
                 and hinnies:
                 - Horses:
    0101.21      - - Pure-bred, as listed on     Free
                     Page 12 of the stud book
    0101.22      - - Ponies of the               5% +
                     Shetland breed              3 EUR/kg
    0101.29      - - Other                       6%
                 - Asses:
    0101.31      - - For work                    7%
    0101.32      - - For slaughter               8%
    0101.90      - Other                         9%
    0102         Cattle, except those of         10%
                 Chapter 95
    """,
  """
                 Meat of bovine animals:
    0201.10      - Carcasses                     11%
    0201.20      - Cuts with bone in             12.5
    0202         Offal of heading                Free
                 0206
    """,
]

const rows: List<Text> = chapters.flat_map(chapter => chapter.lines().map(row => Text(row)))

// What's done to a row.
type Misprint = intact | misread_digit | marked_ex | code_above | into_margin | nudged

// What's printed before a row.
table Gap     | text: Str {
  nothing     | ""
  blank_line  | "\n"
  form_feed   | "\u{c}"
  header      | "{header}\n"
  new_page    | "\u{c}{header}\n"
  titled_page | "\n                 7\n\u{c}          CUSTOMS TARIFF\n\n{header}\n"
  continued   | "\u{c}{header}\n             (continued)\n"
  title       | "{" ".repeat(30)}LIVE ANIMALS\n"
  footnote    | "\n(1) Subject to a license.\n\u{c}"
}

// What's printed before a chapter.
table Opening | text: Str {
  header      | "{header}\n"
  bare        | ""
  title       | "\n          CHAPTER NUMBER\n          GOODS\n\n"
  notes       | "\n          CHAPTER NUMBER\n\nNote. This doesn't cover:\n(a) toys.\n\n{header}\n"
}

type Position = Int where 0 <= it < rows.size
data Damage { at: Position, misprint: Misprint = :intact, gap: Gap = :nothing }
data Sample { openings: [Opening; 2] = [:header, :header], damages: List<Damage> = [] }

fn misprinted(row: Str, misprint: Misprint) -> List<Text> {
  code = row.first_bytes(code_width).trim()
  rest = row.last_bytes(max(row.size - code_width, 0))
  match misprint {
    :misread_digit if not code.is_empty() => ["O" + row[1..]]
    :marked_ex if not code.is_empty() => ["ex {code}".pad_end(code_width) + rest]
    :code_above if not code.is_empty() => [code, " ".repeat(code_width) + rest]
    :into_margin => [row.trim()]
    :nudged => ["    " + row]
    else => [row]
  }
}

fn Sample.damage(self, at: Position) -> Damage {
  @damages.first_where(each => each.at == at) else Damage { at }
}

// Words that start with a capital, and have no code, dash or rate, are known for a part of the
// table only by where they stand. Out of place, they may pass for a title or a note.
fn Sample.may_pass_for_a_note(self, at: Position) -> Bool {
  words = rows[at].trim()
  if words[0] is not 'A'..='Z' or words.contains("  ") { return false }
  if @damage(at).misprint is (:into_margin | :nudged) { return true }

  // If the rows around them move to the right, they're left in the margin, where footnotes are.
  if @damage(at).gap is :blank_line and @damages.any(each => each.misprint is :nudged) {
    return true
  }

  // A heading under a chapter's title is known by the code straight under it.
  words.ends_with(":")
    and @openings[1] is :title
    and (@damage(at + 1).misprint is not :intact or @damage(at + 1).gap is :footnote)
}

// The first row has four digits, and no dash, colon or rate. So if it's all that a page has above
// its header, it's dropped as a running head.
fn Sample.has_row_like_a_head(self) -> Bool {
  @damage(0).gap is (:form_feed | :footnote)
    and @damage(0).misprint is (:intact | :into_margin | :nudged)
    and @damage(1).gap is :header
}

data Row { text: Text, may_pass_for_a_note: Bool }

// `rows` has each line of the table itself, by its number.
data Print { text: Text, rows: Map<Int, Row> }

fn print(sample: Sample) -> Print {
  var text = "          CUSTOMS TARIFF\n\n", printed = Map<Int, Row>(), at = 0
  for index, chapter in chapters {
    text.add(sample.openings[index].text.replace("NUMBER", "{index + 1}"))
    for row in chapter.lines() {
      damage = sample.damage(at)
      text.add(damage.gap.text)
      for line in misprinted(row, damage.misprint) {
        printed[text.count("\n") + 1] = Row {
          text: line,
          may_pass_for_a_note: sample.may_pass_for_a_note(at),
        }

        text.add(line + "\n")
      }

      at += 1
    }
  }

  Print { text, rows: printed }
}

fn wording_of(meaning: Meaning) -> List<List<Text>> {
  meaning.steps.map(step => [step.text] + step.excludes.map(alternative => alternative.text))
}

fn is_about_a_rate(flag: Flag) -> Bool { flag.concern is (:no_rate | :uncertain_rate(_, _)) }

fn silently_changed(sample: Sample) -> List<Text> {
  changed_with_no_flag(print(Sample {}).text, print(sample).text)
}

// The codes that read differently from how they were meant, with no flag to say so.
fn changed_with_no_flag(as_meant: Str, as_printed: Str) -> List<Text> {
  meant = Schedule.read(as_meant)
  expect meant.flags == [] and meant.meanings.size == 11

  schedule = Schedule.read(as_printed)
  if schedule.meanings.is_empty() { return [] }  // The command refuses such a file.

  meant.meanings.values()
    .filter(was => {
      now = schedule.meanings.get(was.code.digits) else return schedule.flags.is_empty()
      wording_of(now) != wording_of(was) and now.flags.all(is_about_a_rate)
        or now.duties != was.duties and now.flags.is_empty()
    })
    .map(was => was.code.printed)
}

test "each code that a misprint changes is flagged, whatever comes before its row" {
  damage = Damage { at: each(0..rows.size), misprint: each(Misprint.all), gap: each(Gap.all) }

  // These words are then a paragraph in the margin at the foot of a page, just as a footnote is.
  is_footnote = rows[damage.at].trim() == "Chapter 95"
    and damage.misprint is :into_margin
    and damage.gap is :blank_line
  expect silently_changed(Sample { damages: [damage] }) == if is_footnote { ["0102"] } else { [] }
}

test "each code that a misprint changes is flagged, however the chapters open" {
  damage = Damage { at: each(0..rows.size), misprint: each(Misprint.all) }
  opening = each(Opening.all)
  expect silently_changed(Sample { openings: [opening, opening], damages: [damage] }) == []
}

test "each code that a wrapped dash changes is flagged, whichever entry it's in" {
  row = each(rows.filter(text => text.contains("- ")))
  text_start = code_width + 2 * row.count("- ")
  (start, words) = each(
    (text_start, "18 °C or below"),
    (text_start, "Shetlands"),
    (code_width, "18 °C or below"),
    (code_width, "not racing"),
  )
  text = print(Sample {}).text.replace(row, "{row}\n{" ".repeat(start)}~ {words}")
  expect changed_with_no_flag(text, text.replace("~", each("-", "–", "−"))) == []
}

test "each code is flagged whose heading starts as a number below zero does" {
  heading = each("- Horses:", "- Asses:")
  text = print(Sample {}).text
  reworded = text.replace(heading, each("-2-year-olds:", "-2-year-olds"))
  expect changed_with_no_flag(text, reworded) == []
}

fn words_kept(entry: Entry) -> List<Text> {
  var kept = "{entry.code?.printed else ""} {entry.text}"
  for duty in entry.duties {
    if duty.rate is (:sure(rate) | :uncertain(rate, _)) { kept.add(" {rate}") }
  }

  for flag in entry.flags {
    if flag.concern is :unreadable_code(code) { kept.add(" {code}") }
  }

  kept.words().map(word => Text(word))
}

// The rows that have a word which is neither in their entry nor left out with a flag. That flag
// quotes the first line of a paragraph, and stands for all of it.
fn lost_rows(sample: Sample) -> List<Text> {
  Print { text, rows: printed } = print(sample)
  schedule = Schedule.read(text)
  if schedule.meanings.is_empty() { return [] }  // The command refuses such a file.

  entries = read_entries(read_tables(text))
  is_title = text.lines().map(line => "{line}\n" == Gap.title.text)
  left_out = schedule.flags.filter(flag => flag.concern is :left_out(_))
  printed.filter_map((number, row) => {
    entry = entries.last_where(each => each.line <= number)
    kept = if entry is some(found) { words_kept(found) } else { List<Text>() }
    is_flagged = left_out.any(flag => {
      (entry?.line else 0) < flag.line <= number
        and every line in flag.line + 1..=number { printed.has(line) or is_title[line - 1] }
    })

    is_kept = row.text.words().all(word => word == "-" or kept.has(word))
    if is_kept or is_flagged or row.may_pass_for_a_note { none } else { row.text }
  })
}

test "no row is lost for having a code that can't be read" {
  at = each(0..rows.size - 1)
  if rows[at].starts_with(" ") { return }

  misprint = each(Misprint.misread_digit, :marked_ex, :code_above)
  damages = [Damage { at, misprint, gap: each(Gap.all) }, Damage { at: at + 1, gap: each(Gap.all) }]
  expect lost_rows(Sample { damages }) == []
}

test "each word of the table is kept or flagged, however much is misprinted" (sample: Sample) {
  if sample.has_row_like_a_head() { return }
  expect lost_rows(sample) == []
}

test "each code that changes is flagged, however much is misprinted" (sample: Sample) {
  if sample.has_row_like_a_head() { return }
  if any at in 0..rows.size { sample.may_pass_for_a_note(at) } { return }
  expect silently_changed(sample) == []
}

test "no code gets a neighbor's rate, however much is misprinted" (sample: Sample) {
  meant = Schedule.read(print(Sample {}).text)
  for digits, now in Schedule.read(print(sample).text).meanings {
    was = meant.meanings.get(digits) else continue
    for duty in now.duties {
      :sure(rate) = duty.rate else continue
      expect was.duties.any(own => own.rate is :sure(whole) and whole.contains(rate))
    }
  }
}

test "a row isn't lost between an unknown title and a header" {
  row = each(rows)
  title = "\u{c}" + Gap.title.text + each("", "\n")
  text = print(Sample {}).text
  moved = text.replace("{row}\n", "{title}{row}\n{each(Gap.header, :new_page).text}")
  expect changed_with_no_flag(text, moved) == []
}

test "if the first row is dropped as a running head, the codes under it are flagged" {
  text = print(Sample {
    damages: [Damage { at: 0, gap: :form_feed }, Damage { at: 1, gap: :header }],
  }).text

  under = Schedule.read(text).meanings.values().filter(each => each.code.starts_with("0101"))
  expect under.size == 6
    and under.all(each => each.flags.any(flag => flag.concern is :skipped_level))
}
