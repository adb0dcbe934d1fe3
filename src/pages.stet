// Turns a schedule's text into tables, each with its own columns.
import ./blocks { Block, Title, split_blocks }
import ./chapter_openings { erase_chapter_openings }
import ./dated_labels { find_dated_labels }
import ./entries { Table }
import ./flags { Flag }
import ./footnotes { drop_footnotes }
import ./header { Header }
import ./labels { take_labels }
import ./layout { Layout, Row }
import ./margins { find_margins }
import ./page_marks { erase_page_labels, erase_page_numbers, erase_running_feet }
import ./page_tops { erase_above_headers, mark_unknown_head }
import ./running_heads { erase_running_heads }
import ./running_titles { erase_running_titles }
import ./sub_chapters { erase_rest_of_title, erase_sub_chapter_titles }
import ./units { part_labels }
import ./upper_labels { take_upper_labels }

pub fn read_tables(text: Str) -> List<Table> {
  var blocks = split_blocks(text)
  find_dated_labels(edit blocks)
  erase_running_heads(edit blocks)
  find_margins(edit blocks)
  take_upper_labels(edit blocks)
  for edit block in blocks { erase_sub_chapter_titles(edit block) }
  erase_page_labels(edit blocks)
  erase_running_titles(edit blocks)
  erase_page_numbers(edit blocks)
  erase_running_feet(edit blocks)
  erase_chapter_openings(edit blocks)
  erase_above_headers(edit blocks)
  for edit block in blocks { mark_unknown_head(edit block) }

  // A header's lower lines are known by the columns that they're under, and may add to those.
  part_labels(edit blocks)
  take_labels(edit blocks)
  part_labels(edit blocks)

  has_header = blocks.any(block => block.header is not none)
  var tables = List<Table>()
  var layout = first_layout(blocks) else return []
  var open_title: Title? = none
  for index in 0..blocks.size {
    if open_title is some(title) { erase_rest_of_title(edit blocks[index], title) }
    block = blocks[index]

    // The space at the top of a page doesn't part an entry from its end.
    lines = block.lines[block.first_printed() else block.lines.size..]
    var unaligned = Set<Int>()
    if block.header is some(header) {
      layout = Layout(header.read(), lines)
    } else if layout.carried_to(lines) is some(carried) {
      layout = carried
    } else {
      unaligned.extend(lines.filter(line => not layout.lines_up(line)).map(line => line.number))
    }

    var rows = lines.map(line => layout.read(line))
    drop_footnotes(edit rows, block)
    for edit row in rows {
      number = row.line.number
      if block.strays.has(number) or unaligned.has(number) { row.margin = :prose }
    }

    open_title = title_left_open(open_title, block, rows, blocks.get(index + 1))
    column_flag = if has_header { none } else { flag_for_no_header(layout, rows) }
    tables.push(Table { rate_names: layout.rate_names(), rows, column_flag })
  }

  tables
}

// The sub-chapter's title that no row of the table has followed yet, by the end of a block.
fn title_left_open(before: Title?, block: Block, rows: [Row], next: read Block?) -> Title? {
  last_row = rows.last_where(row => row.is_in_table())
  title = block.last_title else return if last_row is none { before } else { none }
  if last_row is some(row) and row.line.number > title.line { return none }

  // A title that starts a page or a chapter is above that page's header, so no break is in it.
  starts_page = before is none and block.header is none and last_row is none
  if next is some(below) and below.header is not none and (starts_page or below.opens_chapter) {
    none
  } else {
    title
  }
}

fn first_layout(blocks: [Block]) -> Layout? {
  for block in blocks {
    if block.header is some(header) { return Layout(header.read(), block.lines) }
  }

  Layout(try Header.guess(blocks.flat_map(block => block.lines)), [])
}

fn flag_for_no_header(layout: Layout, rows: [Row]) -> Flag? {
  row = try rows.first_where(each => layout.may_have_several_rates(each))
  Flag { line: row.line.number, concern: :no_header }
}
