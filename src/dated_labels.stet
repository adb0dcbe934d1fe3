// Finds the lines of a header that have only years or dates. That's done before anything else is
// read, since they look just like codes and running heads.
import ./blocks { Block }
import ./dates { is_date, may_be_year }
import ./furniture { chapter_title, reads_as_title }
import ./header { Header }
import ./lines { Line }
import ./rate_grammar { ends_in_amount, leads_to_date }
import ./spans { cells_of }
import ./upper_labels { are_upper_labels }

pub fn find_dated_labels(edit blocks: List<Block>) {
  for index in 1..blocks.size {
    header = blocks[index].header?.read() else continue
    mark_below(edit blocks[index].lines, header)
    blocks.edit_two(index - 1, index, (above, block) => mark_above(edit above.lines, header, block))
  }
}

// Whether the lines between are labels too is left to labels.stet.
fn mark_below(edit lines: [Line], header: Header) {
  for edit line in lines {
    if has_only_dates(line, header) { line.dated_label = :below }
    if line.is_blank() or line.may_open_entry() { return }
  }
}

fn mark_above(edit lines: [Line], header: Header, block: Block) {
  for at in reverse 0..lines.size {
    if lines[at].dated_label is none and has_only_dates(lines[at], header) {
      lines[at].dated_label = :above
      if not are_upper_labels(lines[at..], block) { lines[at].dated_label = none }
    }

    if lines[at].is_blank() or lines[at].may_open_entry() { return }
  }
}

// Whether a line has several years or several dates, right of the description, and nothing else.
fn has_only_dates(line: Line, header: Header) -> Bool {
  line.words.size >= 2
    and line.words[0].start >= header.description.end
    and (line.words.all(word => may_be_year(word.text))
      or line.words.all(word => is_date(word.text)))
}

// Whether a line of dates is to be left to the rates of the last code `before` it. A new header
// gives it up only if they'd otherwise be cut short with no flag.
pub fn ends_rates(dates: Line, before: [Block], is_new_header: Bool) -> Bool {
  rates = open_rates(before)
  rates.size >= cells_of(dates.words).size
    and (not is_new_header or rates.any(rate => leads_to_date(rate)))
}

// The pieces of the last code's rates that a date could follow, such as "5% until" or "5% to May".
fn open_rates(blocks: [Block]) -> List<Text> {
  index = blocks.find_last_where(block => block.lines.any(is_coded_row)) else return []
  first = blocks[index].lines.find_last_where(is_coded_row) else panic("this block has one")
  row = blocks[index].lines[first]
  edge = (row.description() else panic("a coded row has one")).end
  var rates = List<Text>(), is_parted = false
  for offset, block in blocks[index..] {
    for line in block.lines[if offset == 0 { first } else { 0 }..] {
      if line.dated_label is :above { break }
      if line.is_blank() or offset > 0 { is_parted = true }
      if is_parted {
        if chapter_title(line) is some(other) and row.apparent_chapter() != other { return [] }
        if reads_as_title(line) { continue }
      }

      for cell in cells_of(line.words) {
        if cell.start > edge and not ends_in_amount(cell.text) { rates.push(cell.text) }
      }
    }
  }

  rates
}

fn is_coded_row(line: Line) -> Bool { line.may_have_code() and line.description() is not none }
