// Turns a schedule's text into tables, each with its own columns.
import ./blocks { Block, split_blocks }
import ./code { Code }
import ./entries { Table }
import ./furniture
import ./header { Header }
import ./labels
import ./layout { Layout, Row }
import ./lines { Line }

pub fn read_tables(text: Str) -> List<Table> {
  var blocks = split_blocks(text)
  furniture.erase_furniture(edit blocks)
  labels.take_labels(edit blocks)

  var tables = List<Table>()
  var latest = first_header(blocks) else return []
  for block in blocks {
    if block.read_header() is some(header) { latest = header }

    // The space at the top of a page doesn't part an entry from its end.
    lines = block.lines[block.first_printed() else continue..]
    layout = if block.header is none {
      layout_without_header(latest, lines)
    } else {
      Layout(latest, lines)
    }

    var rows = lines.map(line => layout.read(line))
    drop_footnotes(edit rows)
    for edit row in rows {
      if block.strays.has(row.line.number) { row.margin = :prose }
    }

    tables.push(Table { rate_names: layout.rate_names(), rows })
  }

  tables
}

fn first_header(blocks: [Block]) -> Header? {
  block = blocks.first_where(each => each.header is not none)
    else return Header.guess(blocks.flat_map(each => each.lines))
  block.read_header()
}

fn layout_without_header(latest: Header, lines: [Line]) -> Layout {
  unmoved = Layout(latest, lines)
  moved = Layout(latest.moved_to(lines) else return unmoved, lines)
  if moved.misfits(lines) < unmoved.misfits(lines) { moved } else { unmoved }
}

// Drops the paragraphs at the foot of a page that ignore its columns.
fn drop_footnotes(edit rows: List<Row>) {
  last =
    rows.find_last_where(row => not row.line.is_blank() and row.margin is not :prose) else return
  gap = rows[last..].find_where(row => row.line.is_blank()) else return
  may_have_entry = rows[last + gap..].any(
    row => row.line.words.first() is some(word) and Code.read(word.text) is not none
  )
  if not may_have_entry { rows.truncate(last + gap) }
}
