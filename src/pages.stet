// Turns a schedule's text into tables, each with its own columns. This is the one place that puts
// the passes in order.
import ./blocks { Block, split_blocks }
import ./chapter_openings { erase_chapter_openings }
import ./dated_labels { find_dated_labels }
import ./entries { Table }
import ./flags { Flag }
import ./footnotes { drop_footnotes }
import ./header { Header }
import ./labels { take_labels }
import ./layout { Layout, Row }
import ./margins { find_margins }
import ./page_marks { erase_page_labels, erase_page_numbers, erase_running_feet }
import ./page_tops { erase_above_headers, mark_unknown_head }
import ./running_heads { erase_running_heads }
import ./running_titles { erase_running_titles }
import ./sub_chapters { carry_title_over, erase_sub_chapter_titles }
import ./units { part_labels }
import ./upper_labels { take_upper_labels }

pub fn read_tables(text: Str) -> List<Table> {
  var blocks = split_blocks(text)
  tell_codes_from_lookalikes(edit blocks)

  // Upper labels stand where titles do, so they have to be taken before those are learned or
  // erased.
  take_upper_labels(edit blocks)
  erase_furniture(edit blocks)

  // Lower labels wait until no title can pass for one, and it's known which headers open a chapter.
  // They're known by the columns that they're under, and may add to those.
  part_labels(edit blocks)
  take_labels(edit blocks)
  part_labels(edit blocks)

  lay_out(edit blocks)
}

// This comes first, since the later passes ask which lines may have a code.
fn tell_codes_from_lookalikes(edit blocks: List<Block>) {
  // A header's dates look like running heads as well as codes.
  find_dated_labels(edit blocks)
  erase_running_heads(edit blocks)

  // This measures from the codes, so no head can be left among them. It also needs the chapters'
  // titles, which haven't been erased yet.
  find_margins(edit blocks)
}

// Only what's recognized is erased. Anything else stays, to be flagged if it fits no entry. An
// erased line is left blank, which sets its neighbors apart for the passes after it.
fn erase_furniture(edit blocks: List<Block>) {
  // These are known by their own words, and go before they can be learned as running titles.
  for edit block in blocks { erase_sub_chapter_titles(edit block) }
  erase_page_labels(edit blocks)
  erase_running_titles(edit blocks)

  // A page's number has to stand clear, which it may do only once those are gone. A foot has to be
  // its page's last line, and may have had the number under it.
  erase_page_numbers(edit blocks)
  erase_running_feet(edit blocks)

  // These erase whole stretches by where they stand, including the titles above the first table,
  // which have been learned by now. A chapter's notes go first, or they'd be flagged as wrapped
  // text.
  erase_chapter_openings(edit blocks)
  erase_above_headers(edit blocks)
  for edit block in blocks { mark_unknown_head(edit block) }
}

fn lay_out(edit blocks: List<Block>) -> List<Table> {
  has_header = blocks.any(block => block.header is not none)
  var layout = first_layout(blocks) else return []
  var tables = List<Table>()
  for index in 0..blocks.size {
    rows = read_rows(blocks[index], edit layout)

    // This can't be a pass of its own. Only the rows show whether a title ends its page, and the
    // rest of it has to go before the next page's columns are measured.
    if index + 1 < blocks.size {
      carry_title_over(blocks[index], rows, edit blocks[index + 1])
    }

    column_flag = if has_header { none } else { flag_for_no_header(layout, rows) }
    tables.push(Table { rate_names: layout.rate_names(), rows, column_flag })
  }

  tables
}

// Takes the layout of the block before, and changes it to this one's.
fn read_rows(block: Block, edit layout: Layout) -> List<Row> {
  // The space at the top of a page doesn't part an entry from its end.
  lines = block.lines[block.first_printed() else block.lines.size..]
  var unaligned = Set<Int>()
  if block.header is some(header) {
    layout = Layout(header.read(), lines)
  } else if layout.carried_to(lines) is some(carried) {
    layout = carried
  } else {
    unaligned.extend(lines.filter(line => not layout.lines_up(line)).map(line => line.number))
  }

  var rows = lines.map(line => layout.read(line))
  drop_footnotes(edit rows, block)
  for edit row in rows {
    number = row.line.number
    if block.strays.has(number) or unaligned.has(number) { row.margin = :prose }
  }

  rows
}

fn first_layout(blocks: [Block]) -> Layout? {
  for block in blocks {
    if block.header is some(header) { return Layout(header.read(), block.lines) }
  }

  Layout(try Header.guess(blocks.flat_map(block => block.lines)), [])
}

fn flag_for_no_header(layout: Layout, rows: [Row]) -> Flag? {
  row = try rows.first_where(each => layout.may_have_several_rates(each))
  Flag { line: row.line.number, concern: :no_header }
}
