// Prints made-up headers as a typesetter would, and checks that each rate is read under its own
// column's whole name. What's expected comes from the columns that were printed.
import ./grid { Alignment, Grid }
import ./helpers { flagged_lines, summaries }
import ./schedule { Schedule }

// A label wraps at each |.
table Label    | text: Str                   | is_rate: Bool {
  general      | "General|rate"              | true
  preferential | "Preferential|rate of|duty" | true
  acronym      | "MFN|Tariff"                | true
  third        | "3rd country|duty"          | true
  per_unit     | "Duty per|unit"             | true
  special      | "Special"                   | true
  unit         | "Unit of|measure"           | false
  quantity     | "Quantity|declared"         | false
}

// What comes between a page's last row and the next page's header.
table Break  | text: Str {
  unmarked   | ""
  blank_line | "\n"
  form_feed  | "\u{c}"
}

// What stands straight above the first header.
table Title | text: Str {
  untitled  | ""
  capitals  | "CUSTOMS TARIFF"
  subject   | "LIVE ANIMALS"
  edition   | "2027 Edition"
}

// The two lines of a rate. Its end is the last thing on its page.
table WrappedRate | start: Str | end: Str {
  one_line        | "5%"       | ""
  compound        | "5% +"     | "3 EUR/kg"
  by_name         | "As in"    | "Annex II"
  per_head        | "2 EUR"    | "per head"
}

type Few = Int where 0 <= it <= 2
type Indent = Int where 0 <= it <= 90

// `below` is how many of a label's lines are under the one that says Description, if it has enough.
data Column { label: Label, below: Few, rate: WrappedRate }

data Page {
  first: Column,
  others: List<Column>,
  alignment: Alignment,
  is_code_label_tall: Bool,
  is_description_wrapped: Bool,
  title: Title,
  title_indent: Indent,
  page_break: Break,
}

const on_left = Grid {}

fn set_header(columns: [Column], page: Page) -> Text {
  aligned = Grid { alignment: page.alignment }
  var text = ""
  for level in -2..=2 {
    cells = columns.map(column => {
      lines = column.label.text.split('|').list()
      above = max(lines.size - 1 - column.below, 0)
      Text(lines.get(above + level) else "")
    })

    is_code_top = level == -1 and page.is_code_label_tall
    code = if level == 0 { "Code" } else if is_code_top { "Tariff" } else { "" }
    text.add(aligned.row(code, if level == 0 { "Description" } else { "" }, cells))
  }

  text
}

test "each rate has its own column's whole name, on every page" (page: Page) {
  columns = [page.first] + page.others.first_items(3)
  header = set_header(columns, page)
  starts = columns.map(column => Text(if column.label.is_rate { column.rate.start } else { "kg" }))
  ends = columns.map(column => Text(if column.label.is_rate { column.rate.end } else { "" }))
  wrapped = if page.is_description_wrapped { "ponies" } else { "" }
  pages = ["0101.21", "0101.22"].map(code => {
    header
      + (if code == "0101.21" { on_left.row("0101", "Live horses:", []) } else { "" })
      + on_left.row(code, "- Shetland", starts)
      + on_left.row("", "  {wrapped}", ends)
  })

  title = if page.title is :untitled { "" } else { " ".repeat(page.title_indent) + page.title.text }
  schedule = Schedule.read(title + "\n" + pages.join(page.page_break.text))
  expect schedule.flags == [] and schedule.meanings.size == 3

  expected = columns.filter(column => column.label.is_rate).map(column => {
    Text("{column.label.text.replace("|", " ")}: {column.rate.start} {column.rate.end}".trim())
  })

  for meaning in schedule.meanings.values()[1..] {
    expect meaning.steps[1].text == "Shetland {wrapped}".trim()
    expect meaning.duties.map(duty => {
      "{duty.column}: {if duty.rate is :sure(rate) { rate } else { "?" }}"
    }) == expected
  }
}

// What a column holds, and words that only say more about it.
table Subject | text: Str            | is_rate: Bool {
  duties      | "Duties"             | true
  excise      | "Excise"             | true
  tariff      | "MFN tariff"         | true
  unit        | "Unit"               | false
  quantity    | "Net quantity"       | false
  notes       | "Notes"              | false
  bracketed   | "(Statistical unit)" | false
  numbered    | "(a) (Units)"        | false
}

table Qualifier | text: Str {
  per_unit      | "per unit"
  per_quantity  | "PER UNIT OF QUANTITY"
  see_note      | "(see note)"
  square        | "[Remarks]"
  nested        | "(see (a) in notes)"
  both          | "(EUR per unit)"
}

test "a column is kept or left out for what it holds, whatever else its name says" (
  subject: Subject,
  drawn: List<Qualifier>,
  is_stacked: Bool,
) {
  parts = [subject.text] + drawn.first_items(2).map(qualifier => qualifier.text)
  name = parts.join(" ")
  label = if is_stacked { parts.join("\n" + " ".repeat(39)) } else { name }
  text = on_left.row("Code", "Description", [label]) + on_left.row("0101", "Horses", ["A"])
  expect Schedule.read(text).meanings.values()[0].duties.map(duty => duty.column)
    == if subject.is_rate { [name] } else { [] }
}

type Year = Int where 1 <= it <= 30

// Which column a line of numbers starts under.
type Numbered = from_code | from_description | rates_only

data Staging {
  first_years: [Year; 2],  // on each page
  extra_years: Few,
  numbered: Numbered,
  has_brackets: Bool,
  alignment: Alignment,
  page_break: Break,
}

test "numbers are part of the rates' names, unless they number the other columns too" (
  staging: Staging,
) {
  count = 1 + staging.extra_years
  aligned = Grid { alignment: staging.alignment }
  var text = "", expected = List<List<Text>>()
  for page in 0..2 {
    // Other numbers on a later page are known from wrapped text by counting up.
    first = staging.first_years[if count > 1 and not staging.has_brackets { page } else { 0 }]
    numbers = List.filled_by(count + 2, at => if staging.has_brackets {
      "({first + at})"
    } else {
      "{first + at}"
    })

    (code, description, years) = match staging.numbered {
      :from_code => (numbers[0], numbers[1], copy numbers[2..])
      :from_description => ("", numbers[0], copy numbers[1..count + 1])
      :rates_only => ("", "", copy numbers[..count])
    }

    text.add(aligned.row("Code", "Description", years.map(_ => Text("Year"))))
    text.add(aligned.row(code, description, years))
    text.add(aligned.row("010{page + 1}", "Horses", years.map(_ => Text("5%"))))
    text.add(staging.page_break.text)
    expected.push(years.map(year => if staging.numbered is :rates_only {
      "Year {year}"
    } else {
      "Year"
    }))
  }

  schedule = Schedule.read(text)
  expect schedule.meanings.values().map(each => each.duties.map(duty => duty.column)) == expected
  expect schedule.flags == []
}

// Its lines are above, on and below the one that says Description.
table CheckLabel | lines: Str {
  initials       | "|CD|"
  dotted         | "|C.D.|"
  in_full        | "|Check digit|"
  in_capitals    | "|CHECK DIGIT|"
  going_down     | "|Check|digit"
  from_above     | "Check|digit|"
}

type Spaces = Int where 1 <= it <= 4
type Digit = Int where 0 <= it <= 9

data CheckColumn {
  label: CheckLabel,
  digits: [Digit?; 5],
  alignment: Alignment,
  space_before: Spaces,
  space_after: Spaces,
  later_margin: Digit,
  repeats_header: Bool,
}

const checked_rows: List<(Text, Text, Text)> = [
  ("0201", "Beef:", ""),
  ("", "- Boned:", ""),
  ("0201 10 00", "- - Carcasses", "5%"),
  ("0201 20", "- - Other", "12"),
  ("0202 00 00", "2 Year olds", "Free"),
]

test "a column of check digits changes nothing, however it's set" (column: CheckColumn) {
  labels = column.label.lines.split('|').list()
  width = labels.map(label => label.size).max() else 0
  var header = "", rows = List<Text>(), plain = "Code        Description      Rate\n"
  for at, label in labels {
    (code, rest) = if at == 1 { ("Code", "Description      Rate") } else { ("", "") }
    line = code.pad_end(10 + column.space_before) + label.pad_end(width + column.space_after) + rest
    if not line.is_blank() { header.add(line + "\n") }
  }

  for at, (code, description, rate) in checked_rows {
    digit = if column.digits[at] is some(number) { "{number}" } else { "" }
    indent = Int(column.alignment) * (width - 1) / 2
    cell = (" ".repeat(indent) + digit).pad_end(width + column.space_after)
    rest = description.pad_end(17) + rate + "\n"
    rows.push(code.pad_end(10 + column.space_before) + cell + rest)
    plain.add(code.pad_end(12) + rest)
  }

  later = (if column.repeats_header { header } else { "" }) + rows[3..].join("")
  shifted = later.lines().map(line => " ".repeat(column.later_margin) + line).join("\n")
  expect summaries(header + rows[..3].join("") + "\u{c}" + shifted) == summaries(plain)
}

type PageNumber = Int where 1000 <= it <= 9990

// What a running head has after its page's number.
table HeadWords | text: Str {
  just_number   | ""
  spread        | "              Customs Tariff               Chapter 2"
  close         | " Customs Tariff"
  lower_case    | "  customs tariff"
  with_year     | "    2027 Edition"
  with_date     | "    Gazette - Part 2                       1.1.2027"
}

test "a running head that starts with four digits changes nothing" (
  page: Page,
  first_number: PageNumber,
  words: HeadWords,
  has_space_under: Bool,
) {
  // With no form feed, a head is known by being like the last, which takes some words.
  if page.page_break is not :form_feed and words is :just_number { return }

  header = set_header([page.first], page)
  tables = [
    header + on_left.row("0101", "Live horses:", []) + on_left.row("0101.21", "- Shetland", ["5%"]),
    header + on_left.row("", "  ponies", []) + on_left.row("0101.29", "- Other", ["6%"]),
    header + on_left.row("0102", "Cattle", ["7%"]),
  ]

  space = if has_space_under { "\n\n" } else { "\n" }
  pages = List.filled_by(tables.size, at => "{first_number + at}{words.text}{space}{tables[at]}")
  (plain, headed) = (tables.join(page.page_break.text), pages.join(page.page_break.text))
  expect summaries(headed) == summaries(plain)
  expect flagged_lines(headed).size == flagged_lines(plain).size
}

// A label that has a year at the #. It wraps at each |, and the @ is on the header's own line.
table DatedLabel | lines: Str {
  above          | "#|@Rate"
  alone_above    | "#|@"
  under_a_word   | "Year|#|@Rate"
  over_a_word    | "#|General|@rate"
  two_above      | "#|#|@Rate"
  below          | "@Rate|#"
  alone_below    | "@|#"
  after_words    | "@Rate|of duty|#"
  before_words   | "@Year|#|rate"
  two_below      | "@Rate|#|#"
  on_both_sides  | "#|@to|#"
}

table Calendar | prefix: Str {
  years        | ""
  short_dates  | "1.7."
  long_dates   | "31.12."
}

type FirstYear = Int where 1900 <= it <= 2090

data Phasing {
  label: DatedLabel,
  calendar: Calendar,
  first_year: FirstYear,
  extra_years: Few,
  alignment: Alignment,
}

fn Phasing.dates(self) -> List<Text> {
  List.filled_by(2 + @extra_years, at => "{@calendar.prefix}{@first_year + at}")
}

fn Phasing.grid(self) -> Grid { Grid { alignment: @alignment } }

fn Phasing.row(self, code: Str, description: Str, rate: Str) -> Text {
  @grid().row(code, description, @dates().map(_ => Text(rate)))
}

// `cells` go where the years do.
fn Phasing.header(self, cells: [Text], code_label: Str = "Code") -> Text {
  lines = @label.lines.split('|').map(line => {
    labels = cells.map(cell => line.trim_prefix("@").replace("#", cell))
    if line.starts_with("@") {
      @grid().row(code_label, "Description", labels)
    } else {
      @grid().row("", "", labels)
    }
  })

  lines.join("")
}

fn Phasing.duties(self, cells: [Text], rate: Str) -> List<Text> {
  name = @label.lines.replace("@", "").replace("|", " ").trim()
  cells.map(cell => "{name.replace("#", cell)}: {rate.trim()}")
}

// Each code's rates with their columns' names. Nothing may be flagged.
fn read_duties(text: Str) -> List<List<Text>> {
  schedule = Schedule.read(text)
  expect schedule.flags == []
  schedule.meanings.values().map(meaning => meaning.duties.map(duty => {
    "{duty.column}: {if duty.rate is :sure(rate) { rate } else { "?" }}"
  }))
}

// What each page has above its header. The # is its number.
table PageTop | text: Str {
  bare        | ""
  titled      | "             CUSTOMS TARIFF\n\n"
  close_title | "CUSTOMS TARIFF\n"
  numbered    | "102#    Customs Tariff\n"
  edition     | "202#    2027 Edition\n\n"
  dated       | "1.1.2027    Official Journal    #\n"
  just_a_date | "1.1.2027    #\n\n"
}

test "years and dates name their columns as words do, on every page" (
  phasing: Phasing,
  top: PageTop,
  rate: WrappedRate,
  page_break: Break,
) {
  words: List<Text> = ["First", "Second", "Third", "Fourth"]
  for cells in [copy words[..phasing.dates().size], phasing.dates()] {
    tables = [
      phasing.row("0101", "Horses", rate.start),
      phasing.row("", "", rate.end) + phasing.row("0102", "Cattle", "7%"),
      phasing.row("0103", "Swine", "Free"),
    ]

    pages = List.filled_by(tables.size, at => {
      top.text.replace("#", "{at + 1}") + phasing.header(cells) + tables[at]
    })

    expect read_duties(pages.join(page_break.text))
      == ["{rate.start} {rate.end}", "7%", "Free"].map(each => phasing.duties(cells, each))
  }
}

// The header of the table before.
type EarlierHeader = with_other_years | with_no_years | with_other_words

table WholeRate | text: Str {
  percent       | "5%"
  free          | "Free"
  by_weight     | "3 EUR/100 kg"
  per_head      | "2 EUR per head"
  footnoted     | "12.8 (1)"
}

test "a later table may have years of its own" (
  phasing: Phasing,
  earlier: EarlierHeader,
  rate: WholeRate,
  page_break: Break,
) {
  // Words that a header hasn't had before may be wrapped text, below it or straight under an entry.
  has_doubtful_words = phasing.label is (:after_words | :before_words)
    or phasing.label is :under_a_word and page_break is :unmarked
  if has_doubtful_words and earlier is not :with_other_years { return }

  header = match earlier {
    :with_other_years => phasing.header(phasing.dates())
    :with_no_years => phasing.row("Code", "Description", "Rate")
    :with_other_words => phasing.header(phasing.dates(), "Heading")
  }

  later = Phasing { ..phasing, first_year: 2027 }
  text = header
    + phasing.row("0101", "Horses", rate.text)
    + page_break.text
    + later.header(later.dates())
    + later.row("0102", "Cattle", "7%")
  [horses, cattle] = read_duties(text) else panic("two codes were printed")
  expect horses.all(duty => duty.ends_with(": {rate.text}"))
  expect cattle == later.duties(later.dates(), "7%")
}

// Where a page breaks, around the years that end an entry's rates.
type YearsPlace = at_foot | at_top | under_header

test "years that end an entry's rates stay in them, whatever the header has" (
  phasing: Phasing,
  has_years: Bool,
  place: YearsPlace,
  page_break: Break,
) {
  // Above a page's header, text that doesn't start where the rate did is left out with a flag.
  if place is :at_top and phasing.alignment is not :left { return }

  (header, names) = if has_years {
    (phasing.header(phasing.dates()), phasing.duties(phasing.dates(), ""))
  } else {
    (phasing.row("Code", "Description", "Rate"), phasing.dates().map(_ => Text("Rate: ")))
  }

  years = phasing.grid().row("", "", phasing.dates())
  around = match place {
    :at_foot => years + page_break.text + header
    :at_top => "\u{c}" + years + header
    :under_header => page_break.text + header + years
  }

  text = header + phasing.row("0101", "Horses", "5% until") + around
  expect read_duties(text + phasing.row("0102", "Cattle", "7%")) == [
    List.filled_by(names.size, at => "{names[at]}5% until {phasing.dates()[at]}"),
    names.map(name => "{name}7%"),
  ]
}
