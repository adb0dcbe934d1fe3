// Finds where each column right of the description starts. A label may be centered and its text
// ranged either way, so a whole column of text may lie between two labels.
import ./header { Header }
import ./spans { Span, wide_gap }

// The print may be read with the edge at `alternative` instead.
pub data Edge { at: Int, alternative: Int }

// Whether a cell runs across the edge, or may be on either side of it.
pub fn Edge.leaves_in_doubt(self, cell: Span) -> Bool {
  is_cut(cell, @at) or min(@at, @alternative) <= cell.start < max(@at, @alternative)
}

// Where an edge could be, from left to right.
type Choices = List<Int> where not it.is_empty()

// Takes each line's cells. The columns are filled once from each side, and text that comes out in
// the same column both times can be in no other.
pub fn find_edges(header: Header, rows: [List<Span>]) -> List<Edge> {
  cells = rows.flat_map(row => row)
  choices = List.filled_by(header.others.size, at => clearest_edges(header, at, cells))
  from_right = fill_from_right(choices, cells)
  from_left = fill_from_left(choices, cells, rows.flat_map(row => starts_after_gaps(row)))
  List.filled_by(choices.size, at => Edge { at: from_right[at], alternative: from_left[at] })
}

// The places between a label and the one before it that cut the fewest cells.
fn clearest_edges(header: Header, column: Size, cells: [Span]) -> Choices {
  label = header.others[column]

  // The description is much wider than its label, and its own indents mustn't pass for an edge.
  leftmost = if column == 0 {
    (header.description.end + label.start) / 2
  } else {
    header.others[column - 1].end
  }

  starts = Set.of(cells.map(cell => cell.start).filter(start => leftmost <= start < label.start))
  candidates = starts.keys().sorted() + [label.start]
  fewest = candidates.map(edge => count_cut(cells, edge)).min()
  candidates.filter(edge => count_cut(cells, edge) == fewest)
}

// Each column takes the text on its left only if it would otherwise be empty.
fn fill_from_right(choices: [Choices], cells: [Span]) -> List<Int> {
  var edges = List<Int>()
  for options in reverse choices {
    end = edges.first() else Int.max_value()
    edge = options.last_where(start => has_text(cells, start, end))
    edges.insert(0, edge else options[options.size - 1])
  }

  edges
}

// Each column takes the text on its right only if it would otherwise be empty. The description
// takes any that's as near as a justified line's words are.
fn fill_from_left(choices: [Choices], cells: [Span], after_gaps: [Int]) -> List<Int> {
  var edges = List<Int>()
  for options in choices {
    edge = if edges.last() is some(start) {
      options.first_where(end => has_text(cells, start, end))
    } else {
      options.last_where(end => not after_gaps.any(start => options[0] <= start < end))
    }

    edges.push(edge else options[options.size - 1])
  }

  edges
}

fn starts_after_gaps(row: [Span]) -> List<Int> {
  var starts = List<Int>()
  for at, cell in row {
    if at == 0 or cell.start - row[at - 1].end >= wide_gap { starts.push(cell.start) }
  }

  starts
}

fn has_text(cells: [Span], start: Int, end: Int) -> Bool {
  cells.any(cell => start <= cell.start < end)
}

fn count_cut(cells: [Span], edge: Int) -> Int { cells.count(cell => is_cut(cell, edge)) }
fn is_cut(cell: Span, edge: Int) -> Bool { cell.start < edge < cell.end }
