// Erases the titles of sub-chapters, such as "II. INORGANIC ACIDS", from anywhere in a table.
import unicode
import ./blocks { Block, Title }
import ./characters { has_digit, is_in_capitals, starts_with_dash }
import ./furniture { numeral_of }
import ./layout { Row }
import ./lines { Line }
import ./rate_grammar { is_plainly_a_rate }
import ./spans { Span, cells_of, slack, text_of, wide_gap }
import ./wrapping { is_straight_under_entry }

pub fn erase_sub_chapter_titles(edit block: Block) {
  for at in 0..block.lines.size {
    line = block.lines[at]
    numeral = numeral_of(line) else continue
    cells = cells_of(line.words)
    is_numeral_apart = not cells[0].text[numeral.size..].chars.any(unicode.is_letter)
    has_words = not is_numeral_apart or cells.get(1) is some(next) and not may_be_rate(next)
    size = 1 + count_title_lines(block.lines[at + 1..], right_edge([line]))

    // A description may end with a numeral, as in "of Annex II."
    if not has_words and size == 1 and (at == 0 or not block.has_space_above(at)) { continue }

    // "C. MULES" is more likely the third of a list, or wrapped, than the hundredth sub-chapter.
    // Under an entry that's in capitals itself, any numeral may be.
    may_end_entry = is_straight_under_entry(block, at)
      and (numeral is ("L" | "C" | "D" | "M") or is_under_capitals(block, at))
    words_end = cells[if is_numeral_apart and has_words { 1 } else { 0 }].end
    if may_end_entry or has_text_beside(cells, words_end) {
      block.strays.add(line.number)
    } else {
      block.last_title = Title {
        line: line.number,
        right_edge: right_edge(block.lines[at..at + size]),
      }

      for part in at..at + size { block.erase(part) }
    }
  }
}

// Erases the rest of a title from the next block, if none of this block's rows has followed it.
pub fn carry_title_over(block: Block, rows: [Row], edit next: Block) {
  title = title_left_open(block, rows, next) else return
  next.carried_title = title
  erase_rest_of_title(edit next, title)
}

fn title_left_open(block: Block, rows: [Row], next: Block) -> Title? {
  last_row = rows.last_where(row => row.is_in_table())
  title = block.last_title else return if last_row is none { block.carried_title } else { none }
  if last_row is some(row) and row.line.number > title.line { return none }

  // A title that starts a page or a chapter is above that page's header, so no break is in it.
  starts_page = block.carried_title is none and block.header is none and last_row is none
  if next.header is not none and (starts_page or next.opens_chapter) { none } else { title }
}

// Erases the lines at the top of a block that go on with a title from the page before. Any space
// under the title was lost in the break, so a closing colon has to show where a heading starts.
fn erase_rest_of_title(edit block: Block, title: Title) {
  first = block.first_printed() else return
  for at in first..first + count_title_lines(block.lines[first..], title.right_edge) {
    if block.lines[at].text().ends_with(":") { break }
    block.erase(at)
    if block.last_title is none {
      block.last_title = Title { ..title, line: block.lines[at].number }
    }
  }
}

// Whether the description that a line is straight under is all in capitals. Its rates needn't be.
fn is_under_capitals(block: Block, at: Size) -> Bool {
  above = block.lines[..at]
  paragraph = above[(above.find_last_where(line => line.is_blank()) else -1) + 1..]
  opening =
    paragraph.find_last_where(line => line.may_open_entry() and not is_wrapped_number(block, line))
  parts = paragraph[opening else 0..].filter_map(line => line.description())
  first = parts.first() else return false

  // With no code or dash, an entry is known from a title by its column.
  is_entry = opening is not none
    or block.description_start is some(start) and (first.start - start).abs() <= slack
  is_entry and is_in_capitals(text_of(parts.filter(part => part.start < first.start + wide_gap)))
}

// A line that starts with a number such as 176.8 or 0103 reads as a row, wherever it stands.
fn is_wrapped_number(block: Block, line: Line) -> Bool {
  line.digit_groups > 0 and block.description_start is some(start) and line.words[0].start >= start
}

fn right_edge(lines: [Line]) -> Int {
  lines.filter_map(line => line.words.last()?.end).max() else 0
}

// How many of these lines go on with a title that reaches as far as `title_end`.
fn count_title_lines(lines: [Line], title_end: Int) -> Size {
  var end = title_end
  for at, line in lines {
    cells = cells_of(line.words)
    if not is_in_capitals(line.text())
        or starts_with_dash(line.text())
        or line.opening is (:code(_) | :number)
        or line.may_have_code()
        or cells.size > 1 and has_digit(cells[0].text)  // This may be a code that can't be read.
        or numeral_of(line) is not none
        or has_text_beside(cells, end) {
      return at
    }

    end = max(end, cells[cells.size - 1].end)
  }

  lines.size
}

// Whether any cell stands apart from a title that reaches as far as `title_end`, as a rate would.
fn has_text_beside(cells: [Span], title_end: Int) -> Bool {
  var end = title_end
  for cell in cells {
    if cell.start - end >= wide_gap or cell.start > end and may_be_rate(cell) { return true }
    end = max(end, cell.end)
  }

  false
}

fn may_be_rate(cell: Span) -> Bool { has_digit(cell.text) or is_plainly_a_rate(cell.text) }
