// Divides a schedule's text into tables, each with its own columns.
import ./entries { Table }
import ./header { Header }
import ./layout { Layout }
import ./lines { Line }

// The lines from the top of a page, or from a header, to the next of either.
type Block { header: Line?, lines: List<Line> = [] }

pub fn read_tables(text: Str) -> List<Table> {
  blocks = split_blocks(text)
  var tables = List<Table>()
  var latest = first_header(blocks) else return []
  for block in blocks {
    if block.header is some(line) {
      latest = Header.read(line) else panic("a block's header reads as one")
    }

    layout = if block.header is none {
      layout_without_header(latest, block.lines)
    } else {
      Layout(latest, block.lines)
    }

    tables.push(Table {
      rate_names: layout.rate_names(),
      rows: block.lines.map(line => layout.read(line)),
    })
  }

  tables
}

fn split_blocks(text: Str) -> List<Block> {
  var blocks: List<Block> = [Block { header: none }]
  for index, printed in text.lines() {
    for form_feeds, part in printed.split('\u{c}').list() {
      if form_feeds > 0 { blocks.push(Block { header: none }) }
      line = Line.read(index + 1, part)
      if Header.read(line) is none {
        blocks[blocks.size - 1].lines.push(line)
      } else {
        blocks.push(Block { header: line })
      }
    }
  }

  blocks
}

fn first_header(blocks: [Block]) -> Header? {
  line = blocks.filter_map(block => block.header).first()
    else return Header.guess(blocks.flat_map(block => block.lines))
  Header.read(line)
}

fn layout_without_header(latest: Header, lines: [Line]) -> Layout {
  unmoved = Layout(latest, lines)
  moved = Layout(latest.moved_to(lines) else return unmoved, lines)
  if moved.misfits(lines) < unmoved.misfits(lines) { moved } else { unmoved }
}
