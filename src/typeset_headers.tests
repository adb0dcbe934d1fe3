// Prints made-up headers as a typesetter would, and checks that each rate is read under its own
// column's whole name. What's expected comes from the columns that were printed.
import ./grid { Alignment, Break, Few, Grid, WrappedRate }
import ./helpers { flagged_lines, summaries }
import ./schedule { Schedule }

// A label wraps at each |.
table Label    | text: Str                   | is_rate: Bool {
  general      | "General|rate"              | true
  preferential | "Preferential|rate of|duty" | true
  acronym      | "MFN|Tariff"                | true
  third        | "3rd country|duty"          | true
  per_unit     | "Duty per|unit"             | true
  special      | "Special"                   | true
  unit         | "Unit of|measure"           | false
  quantity     | "Quantity|declared"         | false
}

// What stands straight above the first header.
table Title | text: Str {
  untitled  | ""
  capitals  | "CUSTOMS TARIFF"
  subject   | "LIVE ANIMALS"
  edition   | "2027 Edition"
}

type Indent = Int where 0 <= it <= 90

// `below` is how many of a label's lines are under the one that says Description, if it has enough.
data Column { label: Label, below: Few, rate: WrappedRate }

data Page {
  first: Column,
  others: List<Column>,
  alignment: Alignment,
  is_code_label_tall: Bool,
  is_description_wrapped: Bool,
  title: Title,
  title_indent: Indent,
  page_break: Break,
}

const on_left = Grid {}

fn set_header(columns: [Column], page: Page) -> Text {
  aligned = Grid { alignment: page.alignment }
  var text = ""
  for level in -2..=2 {
    cells = columns.map(column => {
      lines = column.label.text.split('|').list()
      above = max(lines.size - 1 - column.below, 0)
      Text(lines.get(above + level) else "")
    })

    is_code_top = level == -1 and page.is_code_label_tall
    code = if level == 0 { "Code" } else if is_code_top { "Tariff" } else { "" }
    text.add(aligned.row(code, if level == 0 { "Description" } else { "" }, cells))
  }

  text
}

test "each rate has its own column's whole name, on every page" (page: Page) {
  columns = [page.first] + page.others.first_items(3)
  header = set_header(columns, page)
  starts = columns.map(column => Text(if column.label.is_rate { column.rate.start } else { "kg" }))
  ends = columns.map(column => Text(if column.label.is_rate { column.rate.end } else { "" }))
  wrapped = if page.is_description_wrapped { "ponies" } else { "" }
  pages = ["0101.21", "0101.22"].map(code => {
    header
      + (if code == "0101.21" { on_left.row("0101", "Live horses:", []) } else { "" })
      + on_left.row(code, "- Shetland", starts)
      + on_left.row("", "  {wrapped}", ends)
  })

  title = if page.title is :untitled { "" } else { " ".repeat(page.title_indent) + page.title.text }
  schedule = Schedule.read(title + "\n" + pages.join(page.page_break.text))
  expect schedule.flags == [] and schedule.meanings.size == 3

  expected = columns.filter(column => column.label.is_rate).map(column => {
    Text("{column.label.text.replace("|", " ")}: {column.rate.start} {column.rate.end}".trim())
  })

  for meaning in schedule.meanings.values()[1..] {
    expect meaning.steps[1].text == "Shetland {wrapped}".trim()
    expect meaning.duties.map(duty => {
      "{duty.column}: {if duty.rate is :sure(rate) { rate } else { "?" }}"
    }) == expected
  }
}

// What a column holds, and words that only say more about it.
table Subject | text: Str            | is_rate: Bool {
  duties      | "Duties"             | true
  excise      | "Excise"             | true
  tariff      | "MFN tariff"         | true
  unit        | "Unit"               | false
  quantity    | "Net quantity"       | false
  notes       | "Notes"              | false
  bracketed   | "(Statistical unit)" | false
  numbered    | "(a) (Units)"        | false
}

table Qualifier | text: Str {
  per_unit      | "per unit"
  per_quantity  | "PER UNIT OF QUANTITY"
  see_note      | "(see note)"
  square        | "[Remarks]"
  nested        | "(see (a) in notes)"
  both          | "(EUR per unit)"
}

test "a column is kept or left out for what it holds, whatever else its name says" (
  subject: Subject,
  drawn: List<Qualifier>,
  is_stacked: Bool,
) {
  parts = [subject.text] + drawn.first_items(2).map(qualifier => qualifier.text)
  name = parts.join(" ")
  label = if is_stacked { parts.join("\n" + " ".repeat(39)) } else { name }
  text = on_left.row("Code", "Description", [label]) + on_left.row("0101", "Horses", ["A"])
  expect Schedule.read(text).meanings.values()[0].duties.map(duty => duty.column)
    == if subject.is_rate { [name] } else { [] }
}

type Year = Int where 1 <= it <= 30

// Which column a line of numbers starts under.
type Numbered = from_code | from_description | rates_only

data Staging {
  first_years: [Year; 2],  // on each page
  extra_years: Few,
  numbered: Numbered,
  has_brackets: Bool,
  alignment: Alignment,
  page_break: Break,
}

test "numbers are part of the rates' names, unless they number the other columns too" (
  staging: Staging,
) {
  count = 1 + staging.extra_years
  aligned = Grid { alignment: staging.alignment }
  var text = "", expected = List<List<Text>>()
  for page in 0..2 {
    // Other numbers on a later page are known from wrapped text by counting up.
    first = staging.first_years[if count > 1 and not staging.has_brackets { page } else { 0 }]
    numbers = List.filled_by(count + 2, at => if staging.has_brackets {
      "({first + at})"
    } else {
      "{first + at}"
    })

    (code, description, years) = match staging.numbered {
      :from_code => (numbers[0], numbers[1], copy numbers[2..])
      :from_description => ("", numbers[0], copy numbers[1..count + 1])
      :rates_only => ("", "", copy numbers[..count])
    }

    text.add(aligned.row("Code", "Description", years.map(_ => Text("Year"))))
    text.add(aligned.row(code, description, years))
    text.add(aligned.row("010{page + 1}", "Horses", years.map(_ => Text("5%"))))
    text.add(staging.page_break.text)
    expected.push(years.map(year => if staging.numbered is :rates_only {
      "Year {year}"
    } else {
      "Year"
    }))
  }

  schedule = Schedule.read(text)
  expect schedule.meanings.values().map(each => each.duties.map(duty => duty.column)) == expected
  expect schedule.flags == []
}

type PageNumber = Int where 1000 <= it <= 9990

// What a running head has after its page's number.
table HeadWords | text: Str {
  just_number   | ""
  spread        | "              Customs Tariff               Chapter 2"
  close         | " Customs Tariff"
  lower_case    | "  customs tariff"
  with_year     | "    2027 Edition"
  with_date     | "    Gazette - Part 2                       1.1.2027"
}

test "a running head that starts with four digits changes nothing" (
  page: Page,
  first_number: PageNumber,
  words: HeadWords,
  has_space_under: Bool,
) {
  // With no form feed, a head is known by being like the last, which takes some words.
  if page.page_break is not :form_feed and words is :just_number { return }

  header = set_header([page.first], page)
  tables = [
    header + on_left.row("0101", "Live horses:", []) + on_left.row("0101.21", "- Shetland", ["5%"]),
    header + on_left.row("", "  ponies", []) + on_left.row("0101.29", "- Other", ["6%"]),
    header + on_left.row("0102", "Cattle", ["7%"]),
  ]

  space = if has_space_under { "\n\n" } else { "\n" }
  pages = List.filled_by(tables.size, at => "{first_number + at}{words.text}{space}{tables[at]}")
  (plain, headed) = (tables.join(page.page_break.text), pages.join(page.page_break.text))
  expect summaries(headed) == summaries(plain)
  expect flagged_lines(headed).size == flagged_lines(plain).size
}
