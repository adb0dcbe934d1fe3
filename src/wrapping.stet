// Whether a line stands where the rest of an entry would. There are three ways to ask, by where the
// line is and what a wrong answer costs:
// - In mid-page, all of the entry's lines are there to go by, so `is_straight_under_entry` tries
//   every cell against them.
// - At the top of a page there's only the entry's first line, on a page that may be shifted.
//   `starts_near_last_entry` errs toward yes, since after a no the line may be dropped with no
//   flag.
// - A line there that has a known title's words is most likely that title, and after a yes it's
//   joined to the entry. So `starts_exactly_at_last_entry` errs toward no.
import ./blocks { Block }
import ./lines { Line }
import ./spans { cells_of, past_dashes, slack }

// Whether each of a line's cells starts where some text of the entry just above it does.
pub fn is_straight_under_entry(block: Block, at: Size) -> Bool {
  if block.has_space_above(at) { return false }
  var starts = Set<Int>()
  for line in reverse block.lines[..at] {
    if line.is_blank() { break }
    starts.extend(cell_starts_past_dashes(line))
    if line.plainly_opens_entry() {
      starts.add(line.after_digits()[0].start)
      break
    }

    starts.extend(cells_of(line.words).map(cell => cell.start))
    if line.description() is some(cell) { starts.add(cell.start) }
  }

  cells_of(block.lines[at].words).all(cell => starts.has(cell.start))
}

// Whether a line starts under the dashes, the first word or a rate of the last entry `before` it,
// even one that's misprinted.
pub fn starts_near_last_entry(line: Line, before: [Block]) -> Bool {
  first = last_line_where(
    before,
    each => each.may_open_entry() and not each.after_code().is_empty(),
  ) else return false
  (start, words) = (line.words[0].start, first.after_code())
  text = past_dashes(words).first() else words[0]
  words[0].start <= start <= text.start + slack or cells_of(words).any(cell => cell.start == start)
}

// Whether a line starts just where the words or a rate of the last plain entry `before` it do.
pub fn starts_exactly_at_last_entry(line: Line, before: [Block]) -> Bool {
  first = last_line_where(before, each => each.plainly_opens_entry()) else return false
  cell_starts_past_dashes(first).has(line.words[0].start)
}

fn last_line_where(blocks: [Block], is_wanted: fn(Line) -> Bool) -> read Line? {
  for block in reverse blocks {
    if block.lines.last_where(is_wanted) is some(line) { return line }
  }

  none
}

fn cell_starts_past_dashes(line: Line) -> List<Int> {
  cells_of(past_dashes(line.after_digits())).map(cell => cell.start)
}
