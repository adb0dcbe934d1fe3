// Turns a schedule's text into tables, each with its own columns.
import unicode
import ./blocks { Block, split_blocks }
import ./entries { Table }
import ./flags { Flag }
import ./furniture
import ./header { Header }
import ./labels
import ./layout { Layout, Row }
import ./lines { Line, has_digit, starts_in_lower_case }
import ./margins { find_margins }
import ./rate_grammar { has_rate_cell }
import ./running_heads { erase_running_heads }
import ./units { part_labels }
import ./upper_labels { take_upper_labels }

pub fn read_tables(text: Str) -> List<Table> {
  var blocks = split_blocks(text)
  erase_running_heads(edit blocks)
  find_margins(edit blocks)
  take_upper_labels(edit blocks)
  furniture.erase_furniture(edit blocks)

  // A header's lower lines are known by the columns that they're under, and may add to those.
  part_labels(edit blocks)
  labels.take_labels(edit blocks)
  part_labels(edit blocks)

  has_header = blocks.any(block => block.header is not none)
  var tables = List<Table>()
  var layout = first_layout(blocks) else return []
  for block in blocks {
    // The space at the top of a page doesn't part an entry from its end.
    lines = block.lines[block.first_printed() else block.lines.size..]
    var unaligned = Set<Int>()
    if block.read_header() is some(header) {
      layout = Layout(header, lines)
    } else if layout.carried_to(lines) is some(carried) {
      layout = carried
    } else {
      unaligned.extend(lines.filter(line => not layout.lines_up(line)).map(line => line.number))
    }

    var rows = lines.map(line => layout.read(line))
    drop_footnotes(edit rows, block.strays)
    for edit row in rows {
      number = row.line.number
      if block.strays.has(number) or unaligned.has(number) { row.margin = :prose }
    }

    column_flag = if has_header { none } else { flag_for_no_header(layout, rows) }
    tables.push(Table { rate_names: layout.rate_names(), rows, column_flag })
  }

  tables
}

fn first_layout(blocks: [Block]) -> Layout? {
  if blocks.first_where(each => each.header is not none) is some(block) {
    return Layout(try block.read_header(), block.lines)
  }

  Layout(try Header.guess(blocks.flat_map(block => block.lines)), [])
}

fn flag_for_no_header(layout: Layout, rows: [Row]) -> Flag? {
  row = try rows.first_where(each => layout.may_have_several_rates(each))
  Flag { line: row.line.number, concern: :no_header }
}

// Drops the paragraphs at the foot of a page that ignore its columns.
fn drop_footnotes(edit rows: List<Row>, strays: Set<Int>) {
  last =
    rows.find_last_where(row => not row.line.is_blank() and row.margin is not :prose) else return
  gap = rows[last..].find_where(row => row.line.is_blank()) else return
  if are_footnotes(rows[last + gap..], strays) { rows.truncate(last + gap) }
}

// A footnote may have dashes or rates in it, but it doesn't start as a part of an entry does.
fn are_footnotes(rows: [Row], strays: Set<Int>) -> Bool {
  every at, row in rows {
    line = row.line
    starts_paragraph = at > 0 and rows[at - 1].line.is_blank() and not line.is_blank()
    not line.starts_with_code()
      and not line.may_have_code()
      and not (starts_paragraph and may_be_table_text(line, strays))
  }
}

fn may_be_table_text(line: Line, strays: Set<Int>) -> Bool {
  first = line.words[0].text
  is_word = first.size > 1 and first.chars.all(unicode.is_letter)  // and not a mark, such as "a/"
  is_page_label =
    first == "page" and line.words.all(word => word.text is ("page" | "of") or has_digit(word.text))
  strays.has(line.number)
    or line.appears_to_open_entry() and not line.ends_in_dash()
    or is_word and (starts_in_lower_case(first) and not is_page_label or has_rate_cell(line))
}
