// For the tests that print made-up tables: how their rows are set, and what several of them draw.

pub type Alignment = left | centered | right

// The widths of a table's columns, and how its cells right of the description are set in theirs.
pub data Grid {
  code_width: Int = 13,
  description_width: Int = 26,
  cell_width: Int = 14,
  gap: Int = 3,
  alignment: Alignment = :left,
}

// A row that has no text isn't printed at all.
pub fn Grid.row(self, code: Str, description: Str, cells: [Text]) -> Text {
  columns = cells.map(cell => @align(cell).pad_end(@cell_width)).join(" ".repeat(@gap))
  row = code.pad_end(@code_width) + description.pad_end(@description_width) + columns
  if row.is_blank() { "" } else { row + "\n" }
}

fn Grid.align(self, cell: Str) -> Text {
  match @alignment {
    :left => cell
    :centered => " ".repeat((@cell_width - cell.size) / 2) + cell
    :right => cell.pad_start(@cell_width)
  }
}

pub table Duty | text: Str {
  blank        | ""
  figure       | "7"
  percent      | "6.5%"
  free         | "Free"
  compound     | "5% + 3 EUR/kg"
}

// What comes between a page's last row and the next page's header.
pub table Break | text: Str {
  unmarked      | ""
  blank_line    | "\n"
  form_feed     | "\u{c}"
}

// The two lines of a rate. Its end is the last thing on its page.
pub table WrappedRate | start: Str | end: Str {
  one_line            | "5%"       | ""
  compound            | "5% +"     | "3 EUR/kg"
  by_name             | "As in"    | "Annex II"
  per_head            | "2 EUR"    | "per head"
}

// Such as how many more columns a table has.
pub type Few = Int where 0 <= it <= 2
