// Deals with what's left at the top of a page, which is known only by where it stands.
import ./blocks { Block }
import ./characters { is_in_capitals, starts_with_capital }
import ./furniture { reads_as_title, running_text }
import ./lines { Line }
import ./wrapping { starts_near_last_entry }

// What a page has above its header is titles, unless the table before goes on there.
pub fn erase_above_headers(edit blocks: List<Block>) {
  first_header = blocks.find_where(block => block.header is not none) else return
  first_code = blocks.find_where(block => block.has_code())
  for index in 0..blocks.size - 1 {
    is_above_header = blocks[index].header is none and blocks[index + 1].header is not none
    lines = blocks[index].lines
    if index < min(first_header, first_code else blocks.size) {
      blocks[index].lines.clear()
    } else if is_above_header and not lines.any(line => line.may_open_entry()) {
      titles = first_title(blocks[..index], blocks[index]) else lines.size
      resumed = resumed_after_titles(blocks[..index], lines[titles..])
      edit block = blocks[index]
      block.lines.truncate(titles)
      if resumed is some(line) { block.lines.push(line) }
      block.strays.extend(block.lines.map(line => line.number))
    }
  }
}

// Where the first paragraph starts that can't be the end of an entry from the blocks before.
fn first_title(before: [Block], block: Block) -> Size? {
  for at, line in block.lines {
    if line.is_blank() or not block.has_space_above(at) { continue }
    if reads_as_title(line) and not starts_near_last_entry(line, before) { return at }
  }

  none
}

// The line where an entry from the blocks before may go on, with only titles above it.
fn resumed_after_titles(before: [Block], lines: [Line]) -> Line? {
  for line in lines {
    if line.is_blank() or reads_as_title(line) and is_in_capitals(line.text()) { continue }
    if starts_near_last_entry(line, before) { return line }
    if not reads_as_title(line) { break }
  }

  none
}

// A line by itself at the top of a page may be a running head, or the end of a description.
pub fn mark_unknown_head(edit block: Block) {
  at = block.first_printed() else return
  line = block.lines[at]
  is_title_like = starts_with_capital(line.text()) and running_text(line) is not none
  if block.header is none
      and is_title_like
      and at + 1 < block.lines.size
      and block.has_space_below(at) {
    block.strays.add(line.number)
  }
}
