// Sets rows in columns, for the tests that print made-up tables.

pub type Alignment = left | centered | right

// The widths of a table's columns, and how its cells right of the description are set in theirs.
pub data Grid {
  code_width: Int = 13,
  description_width: Int = 26,
  cell_width: Int = 14,
  gap: Int = 3,
  alignment: Alignment = :left,
}

// A row that has no text isn't printed at all.
pub fn Grid.row(self, code: Str, description: Str, cells: [Text]) -> Text {
  columns = cells.map(cell => @align(cell).pad_end(@cell_width)).join(" ".repeat(@gap))
  row = code.pad_end(@code_width) + description.pad_end(@description_width) + columns
  if row.is_blank() { "" } else { row + "\n" }
}

fn Grid.align(self, cell: Str) -> Text {
  match @alignment {
    :left => cell
    :centered => " ".repeat((@cell_width - cell.size) / 2) + cell
    :right => cell.pad_start(@cell_width)
  }
}
