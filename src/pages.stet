// Turns a schedule's text into tables, each with its own columns.
import ./blocks { Block, split_blocks }
import ./entries { Table }
import ./furniture
import ./header { Header }
import ./labels
import ./layout { Layout, Row }
import ./running_heads { erase_running_heads }
import ./upper_labels { take_upper_labels }

pub fn read_tables(text: Str) -> List<Table> {
  var blocks = split_blocks(text)
  erase_running_heads(edit blocks)
  take_upper_labels(edit blocks)
  furniture.erase_furniture(edit blocks)
  labels.take_labels(edit blocks)

  var tables = List<Table>()
  var layout = first_layout(blocks) else return []
  for edit block in blocks {
    // The space at the top of a page doesn't part an entry from its end.
    lines = block.lines[block.first_printed() else block.lines.size..]
    if block.read_header() is some(header) {
      layout = Layout(header, lines)
    } else if layout.carried_to(lines) is some(carried) {
      layout = carried
    } else {
      block.strays.extend(lines.filter(line => not layout.lines_up(line)).map(line => line.number))
    }

    var rows = lines.map(line => layout.read(line))
    drop_footnotes(edit rows)
    for edit row in rows {
      if block.strays.has(row.line.number) { row.margin = :prose }
    }

    tables.push(Table { rate_names: layout.rate_names(), rows })
  }

  tables
}

fn first_layout(blocks: [Block]) -> Layout? {
  if blocks.first_where(each => each.header is not none) is some(block) {
    return Layout(try block.read_header(), block.lines)
  }

  Layout(try Header.guess(blocks.flat_map(block => block.lines)), [])
}

// Drops the paragraphs at the foot of a page that ignore its columns.
fn drop_footnotes(edit rows: List<Row>) {
  last =
    rows.find_last_where(row => not row.line.is_blank() and row.margin is not :prose) else return
  gap = rows[last..].find_where(row => row.line.is_blank()) else return
  if not rows[last + gap..].any(row => row.line.starts_with_code() or row.line.may_have_code()) {
    rows.truncate(last + gap)
  }
}
