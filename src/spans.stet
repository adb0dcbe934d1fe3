// Words and cells, at the columns where they're printed.
import ./characters { is_dash }

// Some text, and the columns that it takes up.
pub data Span { start: Int, end: Int, text: Text }

// Text that's taken from a PDF may be this many columns out of line.
pub const slack = 2

// Justified text has narrower gaps than this. A wider one may be the edge of another column.
pub const wide_gap = 5

pub fn text_of(words: [Span]) -> Text { words.map(word => word.text).join(" ") }

// The words from the first that's more than dashes.
pub fn past_dashes(words: [Span]) -> [Span] {
  words[words.find_where(word => not word.text.chars.all(is_dash)) else words.size..]
}

// Joins the words that are only one space apart, unless the second is at one of `starts`.
pub fn cells_of(words: [Span], starts: [Int] = []) -> List<Span> {
  var cells = List<Span>()
  for word in words {
    if edit cells.last() is some(cell)
        and word.start - cell.end < 2
        and not starts.has(word.start) {
      cell.text.add(" {word.text}")
      cell.end = word.end
    } else {
      cells.push(word)
    }
  }

  cells
}

pub fn overlap(a: Span, b: Span) -> Bool { a.start < b.end and b.start < a.end }

pub fn shift(span: Span, by: Int) -> Span {
  Span { ..span, start: span.start + by, end: span.end + by }
}
