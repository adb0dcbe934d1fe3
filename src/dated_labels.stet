// Lines of only years or dates, which may name a header's columns or end the rates before it. All
// that stand where labels would are marked, so that no pass takes them for codes or running
// heads. Which are the rates' is settled later, as each header's labels are taken. Only this module
// sets or clears the mark.
import ./blocks { Block }
import ./dates { is_date, may_be_year }
import ./furniture { chapter_title, reads_as_title }
import ./header { Header }
import ./label_stack { are_upper_labels }
import ./lines { Line }
import ./rate_grammar { ends_in_amount, leads_to_date }
import ./spans { cells_of }

pub fn find_dated_labels(edit blocks: List<Block>) {
  for index in 1..blocks.size {
    header = blocks[index].header?.read() else continue
    mark_below(edit blocks[index].lines, header)
    blocks.edit_two(index - 1, index, (above, block) => mark_above(edit above.lines, header, block))
  }
}

// Whether the lines between are labels too is left to labels.stet.
fn mark_below(edit lines: [Line], header: Header) {
  for edit line in lines {
    if has_only_dates(line, header) { line.dated_label = :below }
    if line.is_blank() or line.may_open_entry() { return }
  }
}

fn mark_above(edit lines: [Line], header: Header, block: Block) {
  for at in reverse 0..lines.size {
    if lines[at].dated_label is none and has_only_dates(lines[at], header) {
      lines[at].dated_label = :above
      if not are_upper_labels(lines[at..], block) { lines[at].dated_label = none }
    }

    if lines[at].is_blank() or lines[at].may_open_entry() { return }
  }
}

// Whether a line has several years or several dates, right of the description, and nothing else.
fn has_only_dates(line: Line, header: Header) -> Bool {
  line.words.size >= 2
    and line.words[0].start >= header.description.end
    and (line.words.all(word => may_be_year(word.text))
      or line.words.all(word => is_date(word.text)))
}

// Whether a line of dates, on either side of a header, is the end of the last code's rates `before`
// it. `place` counts from 1, outward from the header. A header keeps as many lines as it `had` on
// that side, even if their dates are others. That's none for a new header, which gives up a line
// only if the rates would otherwise be cut short with no flag.
pub fn ends_rates(dates: Line, place: Int, had: Size?, before: [Block]) -> Bool {
  if place <= (had else 0) { return false }
  rates = open_rates(before)
  rates.size >= cells_of(dates.words).size
    and (had is not none or rates.any(rate => leads_to_date(rate)))
}

// Gives the rates any of their dates that end the blocks `before` a header. Returns how many lines
// are left to the header, from its highest line of dates down.
pub fn settle_dates_above(edit before: [Block], had: Size?) -> Size {
  last = before.size - 1
  height = height_of_dates(before[last].lines)
  top = before[last].lines.size - height
  if height == 0 or not ends_rates(before[last].lines[top], height, had, before) { return height }

  edit lines = before[last].lines
  for at in top..lines.size - (had else 0) { lines[at].dated_label = none }
  height_of_dates(lines)
}

fn height_of_dates(lines: [Line]) -> Size {
  lines.size - (lines.find_where(line => line.dated_label is :above) else lines.size)
}

// The pieces of the last code's rates that a date could follow, such as "5% until" or "5% to May".
fn open_rates(blocks: [Block]) -> List<Text> {
  index = blocks.find_last_where(block => block.lines.any(is_coded_row)) else return []
  first = blocks[index].lines.find_last_where(is_coded_row) else panic("this block has one")
  row = blocks[index].lines[first]
  edge = (row.description() else panic("a coded row has one")).end
  var rates = List<Text>(), is_parted = false
  for offset, block in blocks[index..] {
    for line in block.lines[if offset == 0 { first } else { 0 }..] {
      if line.dated_label is :above { break }
      if line.is_blank() or offset > 0 { is_parted = true }
      if is_parted {
        if chapter_title(line) is some(other) and row.apparent_chapter() != other { return [] }
        if reads_as_title(line) { continue }
      }

      for cell in cells_of(line.words) {
        if cell.start > edge and not ends_in_amount(cell.text) { rates.push(cell.text) }
      }
    }
  }

  rates
}

fn is_coded_row(line: Line) -> Bool { line.may_have_code() and line.description() is not none }
