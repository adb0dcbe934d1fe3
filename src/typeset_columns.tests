// Prints made-up tables whose labels and text are aligned in different ways, and checks that no
// text changes column without a flag. What's expected comes from the cells that were printed.
import ./grid { Alignment, Duty, Grid }
import ./rates { Rate }
import ./schedule { Schedule }

// A justified line may end in a word that stands by itself.
table Wording | first_line: Str            | second_line: Str {
  short       | "Ponies"                   | ""
  wrapped     | "Horses that are kept"     | "for racing"
  justified   | "Asses   that   are   not" | "for work"
}

type Width = Int where 15 <= it <= 26
type Count = Int where 1 <= it <= 3
type Units = no_units | before_rates | after_rates
data Item { wording: Wording, duties: [Duty; 3], has_unit: Bool }

data Page {
  items: List<Item>,
  rate_count: Count,
  units: Units,
  width: Width,
  are_labels_centered: Bool,
  text_alignment: Alignment,
}

const rate_names: List<Text> = ["General", "Special", "MFN"]

const narrow = Grid { code_width: 9, description_width: 28, gap: 2 }

fn with_unit(rates: [Text], unit: Str, units: Units) -> List<Text> {
  var cells = copy rates
  match units {
    :no_units => {}
    :before_rates => cells.insert(0, unit)
    :after_rates => cells.push(unit)
  }

  cells
}

fn set_page(page: Page, items: [Item]) -> Text {
  labels = with_unit(rate_names[..page.rate_count], "Unit", page.units)
  rows = Grid { ..narrow, cell_width: page.width, alignment: page.text_alignment }
  header = Grid { ..rows, alignment: if page.are_labels_centered { :centered } else { :left } }
  var text = header.row("Code", "Description", labels) + "0101     Live:\n"
  for at, item in items {
    rates = item.duties[..page.rate_count].map(duty => Text(duty.text))
    cells = with_unit(rates, if item.has_unit { "kg" } else { "" }, page.units)
    description = "- {item.wording.first_line}"
    text.add(rows.row("0101.{at + 1}1", description, cells))
    if item.wording is not :short { text.add("           {item.wording.second_line}\n") }
  }

  text
}

test "each word is in its own column or flagged, however the columns are aligned" (page: Page) {
  items = page.items.first_items(4)
  schedule = Schedule.read(set_page(page, items))
  expect schedule.meanings.size == items.size + 1
  for at, meaning in schedule.meanings.values()[1..] {
    item = items[at]
    words = "{item.wording.first_line} {item.wording.second_line}".words().list().join(" ")
    expect meaning.steps[1].text == words or meaning.flags.any(flag => flag.concern is :crowded)
    for column, name in rate_names[..page.rate_count] {
      printed = item.duties[column].text
      match meaning.duties.first_where(duty => duty.column == name)?.rate {
        some(:sure(rate)) => expect rate == printed
        else => expect printed.is_empty() or not meaning.flags.is_empty()
      }
    }
  }

  // Where every cell is filled, there's only one way to read the columns.
  is_plain = items.all(item => {
    item.wording is not :justified
      and item.has_unit
      and not item.duties[..page.rate_count].has(:blank)
  })

  if is_plain and not items.is_empty() { expect schedule.flags == [] }
}

table RateLabel | text: Str {
  acronym       | "MFN"
  one_word      | "Conventional"
  two_words     | "General Rate"
  three_words   | "Rate of duty"
  qualified     | "Excise per unit"
}

table UnitLabel | text: Str {
  short         | "Unit"
  two_words     | "Supplementary unit"
  three_words   | "UNIT OF QUANTITY"
  notes         | "Notes"
}

table ShortRate | text: Str {
  percent       | "5%"
  free          | "Free"
  figure        | "12"
  decimal       | "7.7"
}

data TightColumn { label: RateLabel, rate: ShortRate }

// A row whose cells each start just under their label, with one space between the labels.
fn set_tight_row(start: Str, labels: [Text], cells: [Text]) -> Text {
  columns = List.filled_by(cells.size, at => cells[at].pad_end(labels[at].size))
  "{start.pad_end(30)}{columns.join(" ")}\n"
}

test "each rate is under its own label, even one that's one space from the units" (
  first: TightColumn,
  second: TightColumn?,
  unit_label: UnitLabel,
  unit_at: Count,
  is_unit_long: Bool,
) {
  columns = [first] + [second].filter_map(column => column)
  var labels = columns.map(column => Text(column.label.text))
  var cells = columns.map(column => Text(column.rate.text))
  at = min(unit_at - 1, columns.size)
  labels.insert(at, unit_label.text)
  cells.insert(at, if is_unit_long { "p/st" } else { "kg" })

  // A longer rate would push the next cell from under its label.
  if any i in 0..cells.size - 1 { cells[i].size > labels[i].size } { return }

  // Nothing on the first page shows its columns.
  header = set_tight_row("Code     Description", labels, labels)
  schedule = Schedule.read(
    "{header}0101     Live:\n0101.21  - Ponies\n\u{c}{header}"
      + set_tight_row("           for racing", labels, cells)
      + set_tight_row("0101.22  - Asses", labels, cells)
  )
  expect schedule.flags == []
  for meaning in schedule.meanings.values()[1..] {
    expect meaning.duties.map(duty => (duty.column, duty.rate))
      == columns.map(column => (Text(column.label.text), Rate.sure(column.rate.text)))
  }
}

type Offset = Int where 0 <= it <= 40

table Unit | text: Str {
  no_unit  | ""
  mass     | "kg"
  pieces   | "1 000 p/st"
  alcohol  | "l alc. 100%"
}

// A rate that's known for one wherever it stands.
table PlainRate | text: Str {
  percent       | "6.5%"
  spaced        | "12 %"
  free          | "Free"
  marked        | "FREE (1)"
  specific      | "$2/kg"
}

test "a rate is shown or flagged, wherever it stands among the labels" (
  rate_label: RateLabel?,
  unit_label: UnitLabel,
  are_units_first: Bool,
  label_gap: Count,
  unit: Unit,
  rate: PlainRate,
  offset: Offset,
) {
  var labels: List<Text> = [rate_label?.text else "", unit_label.text]
  if are_units_first { labels.reverse() }
  gap = " ".repeat(label_gap)
  unit_start = if are_units_first { 0 } else { labels[0].size + label_gap }
  units = " ".repeat(unit_start) + unit.text
  cells = if offset + rate.text.size + 2 <= unit_start {
    (" ".repeat(offset) + rate.text).pad_end(unit_start) + unit.text
  } else {
    "{units}  ".pad_end(offset) + rate.text
  }

  // What's printed first under the word Notes is a note, whatever it says.
  rate_start = cells.cut_text(rate.text).0.size
  is_under_label = unit_start - rate.text.size < rate_start < unit_start + unit_label.text.size
  if unit_label is :notes and is_under_label { return }

  text =
    narrow.row("Code", "Description", [labels.join(gap)]) + narrow.row("0101", "Horses", [cells])
  meaning = Schedule.read(text).meanings.values()[0]
  expect meaning.duties.any(duty => duty.rate is :sure(shown) and shown.contains(rate.text))
    or meaning.flags.any(flag => flag.concern is not :no_rate)
}
