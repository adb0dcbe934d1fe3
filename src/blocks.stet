// Divides a schedule's text at its page breaks and headers.
import ./header { PrintedHeader }
import ./lines { Line }

// The lines from the top of a page, or from a header, to the next of either.
pub data Block {
  header: PrintedHeader? = none,
  lines: List<Line> = [],
  description_start: Int? = none,  // roughly, as margins.stet finds it
  opens_chapter: Bool = false,     // if a chapter's title and notes end at its header
  carried_title: Title? = none,    // from the blocks before, if no row has followed it
  last_title: Title? = none,
  strays: Set<Int> = Set(),  // the numbers of lines that may or may not be part of the table
}

// Where a sub-chapter's title was, which may go on after a page break.
pub data Title { line: Int, right_edge: Int }

pub fn split_blocks(text: Str) -> List<Block> {
  var blocks: List<Block> = [Block {}]
  for index, printed in text.lines() {
    for form_feeds, part in printed.split('\u{c}').list() {
      if form_feeds > 0 { blocks.push(Block {}) }
      line = Line.read(index + 1, part)
      if PrintedHeader.on(line) is some(header) {
        blocks.push(Block { header })
      } else {
        blocks[blocks.size - 1].lines.push(line)
      }
    }
  }

  blocks
}

pub fn Block.first_printed(self) -> Size? { @lines.find_where(line => not line.is_blank()) }
pub fn Block.last_printed(self) -> Size? { @lines.find_last_where(line => not line.is_blank()) }
pub fn Block.has_space_above(self, at: Size) -> Bool { at == 0 or @lines[at - 1].is_blank() }

pub fn Block.has_space_below(self, at: Size) -> Bool {
  at + 1 == @lines.size or @lines[at + 1].is_blank()
}

pub fn Block.has_code(self) -> Bool { @lines.any(line => line.may_have_code()) }

pub fn Block.last_code(self) -> Size? { @lines.find_last_where(line => line.opening is :code(_)) }

pub fn Block.erase(edit self, at: Size) { @lines[at] = Line(@lines[at].number, []) }
