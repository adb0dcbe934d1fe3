// Prints made-up headers whose columns are named by years or dates, and checks that those read as
// words do, unless they end a rate.
import ./grid { Alignment, Break, Few, Grid, WrappedRate }
import ./schedule { Schedule }

// A label that has a year at the #. It wraps at each |, and the @ is on the header's own line.
table DatedLabel | lines: Str {
  above          | "#|@Rate"
  alone_above    | "#|@"
  under_a_word   | "Year|#|@Rate"
  over_a_word    | "#|General|@rate"
  two_above      | "#|#|@Rate"
  below          | "@Rate|#"
  alone_below    | "@|#"
  after_words    | "@Rate|of duty|#"
  before_words   | "@Year|#|rate"
  two_below      | "@Rate|#|#"
  on_both_sides  | "#|@to|#"
}

table Calendar | prefix: Str {
  years        | ""
  short_dates  | "1.7."
  long_dates   | "31.12."
}

type FirstYear = Int where 1900 <= it <= 2090

data Phasing {
  label: DatedLabel,
  calendar: Calendar,
  first_year: FirstYear,
  extra_years: Few,
  alignment: Alignment,
}

fn Phasing.dates(self) -> List<Text> {
  List.filled_by(2 + @extra_years, at => "{@calendar.prefix}{@first_year + at}")
}

fn Phasing.grid(self) -> Grid { Grid { alignment: @alignment } }

fn Phasing.row(self, code: Str, description: Str, rate: Str) -> Text {
  @grid().row(code, description, @dates().map(_ => Text(rate)))
}

// `cells` go where the years do.
fn Phasing.header(self, cells: [Text], code_label: Str = "Code") -> Text {
  lines = @label.lines.split('|').map(line => {
    labels = cells.map(cell => line.trim_prefix("@").replace("#", cell))
    if line.starts_with("@") {
      @grid().row(code_label, "Description", labels)
    } else {
      @grid().row("", "", labels)
    }
  })

  lines.join("")
}

fn Phasing.duties(self, cells: [Text], rate: Str) -> List<Text> {
  name = @label.lines.replace("@", "").replace("|", " ").trim()
  cells.map(cell => "{name.replace("#", cell)}: {rate.trim()}")
}

// Each code's rates with their columns' names. Nothing may be flagged.
fn read_duties(text: Str) -> List<List<Text>> {
  schedule = Schedule.read(text)
  expect schedule.flags == []
  schedule.meanings.values().map(meaning => meaning.duties.map(duty => {
    "{duty.column}: {if duty.rate is :sure(rate) { rate } else { "?" }}"
  }))
}

// What each page has above its header. The # is its number.
table PageTop | text: Str {
  bare        | ""
  titled      | "             CUSTOMS TARIFF\n\n"
  close_title | "CUSTOMS TARIFF\n"
  numbered    | "102#    Customs Tariff\n"
  edition     | "202#    2027 Edition\n\n"
  dated       | "1.1.2027    Official Journal    #\n"
  just_a_date | "1.1.2027    #\n\n"
}

test "years and dates name their columns as words do, on every page" (
  phasing: Phasing,
  top: PageTop,
  rate: WrappedRate,
  page_break: Break,
) {
  words: List<Text> = ["First", "Second", "Third", "Fourth"]
  for cells in [copy words[..phasing.dates().size], phasing.dates()] {
    tables = [
      phasing.row("0101", "Horses", rate.start),
      phasing.row("", "", rate.end) + phasing.row("0102", "Cattle", "7%"),
      phasing.row("0103", "Swine", "Free"),
    ]

    pages = List.filled_by(tables.size, at => {
      top.text.replace("#", "{at + 1}") + phasing.header(cells) + tables[at]
    })

    expect read_duties(pages.join(page_break.text))
      == ["{rate.start} {rate.end}", "7%", "Free"].map(each => phasing.duties(cells, each))
  }
}

// The header of the table before.
type EarlierHeader = with_other_years | with_no_years | with_other_words

table WholeRate | text: Str {
  percent       | "5%"
  free          | "Free"
  by_weight     | "3 EUR/100 kg"
  per_head      | "2 EUR per head"
  footnoted     | "12.8 (1)"
}

test "a later table may have years of its own" (
  phasing: Phasing,
  earlier: EarlierHeader,
  rate: WholeRate,
  page_break: Break,
) {
  // Words that a header hasn't had before may be wrapped text, below it or straight under an entry.
  has_doubtful_words = phasing.label is (:after_words | :before_words)
    or phasing.label is :under_a_word and page_break is :unmarked
  if has_doubtful_words and earlier is not :with_other_years { return }

  header = match earlier {
    :with_other_years => phasing.header(phasing.dates())
    :with_no_years => phasing.row("Code", "Description", "Rate")
    :with_other_words => phasing.header(phasing.dates(), "Heading")
  }

  later = Phasing { ..phasing, first_year: 2027 }
  text = header
    + phasing.row("0101", "Horses", rate.text)
    + page_break.text
    + later.header(later.dates())
    + later.row("0102", "Cattle", "7%")
  [horses, cattle] = read_duties(text) else panic("two codes were printed")
  expect horses.all(duty => duty.ends_with(": {rate.text}"))
  expect cattle == later.duties(later.dates(), "7%")
}

// Where a page breaks, around the years that end an entry's rates.
type YearsPlace = at_foot | at_top | under_header

test "years that end an entry's rates stay in them, whatever the header has" (
  phasing: Phasing,
  has_years: Bool,
  place: YearsPlace,
  page_break: Break,
) {
  // Above a page's header, text that doesn't start where the rate did is left out with a flag.
  if place is :at_top and phasing.alignment is not :left { return }

  (header, names) = if has_years {
    (phasing.header(phasing.dates()), phasing.duties(phasing.dates(), ""))
  } else {
    (phasing.row("Code", "Description", "Rate"), phasing.dates().map(_ => Text("Rate: ")))
  }

  years = phasing.grid().row("", "", phasing.dates())
  around = match place {
    :at_foot => years + page_break.text + header
    :at_top => "\u{c}" + years + header
    :under_header => page_break.text + header + years
  }

  text = header + phasing.row("0101", "Horses", "5% until") + around
  expect read_duties(text + phasing.row("0102", "Cattle", "7%")) == [
    List.filled_by(names.size, at => "{names[at]}5% until {phasing.dates()[at]}"),
    names.map(name => "{name}7%"),
  ]
}
