// Finds the lines of a header that are above the one that says Description. They stand just where a
// title would, or the end of the entry before.
import ./blocks { Block }
import ./dated_labels { settle_dates_above }
import ./header { PrintedHeader }
import ./label_stack { Height, Stack }
import ./lines { Line }

// The text of some upper labels' lines, from the bottom up. It's none for years or dates, which may
// be others on each page.
type Top = List<Text?>

fn top_text(line: Line) -> Text? {
  if line.dated_label is not none { none } else { line.text() }
}

pub fn take_upper_labels(edit blocks: List<Block>) {
  var tops_by_header = Map<Text, List<Top>>(), has_table_above = false
  for index in 1..blocks.size {
    if blocks[index - 1].header is not none or blocks[index - 1].has_code() {
      has_table_above = true
    }

    header = blocks[index].header else continue
    edit known = tops_by_header.get_or_insert(header.line.text(), [])
    repeated = most_lines_repeated(known, blocks[index - 1].lines) else 0
    dated = settle_dates_above(edit blocks[..index], if known.is_empty() { none } else { repeated })

    var stack = Stack(header.read(), blocks[index].lines)
    height = stack.climb(blocks[index - 1].lines, has_table_above)
    count = count_labels(blocks[index - 1], height, dated, known, has_table_above)

    edit above = blocks[index - 1].lines
    labels = above.split_off(above.size - count)
    known.push_unique(labels.reversed().map(top_text))
    blocks[index].header = PrintedHeader {
      ..header,
      above: labels.map(line => stack.with_spans_widened(line)),
    }
  }
}

// How many of the last lines of `above` are labels, which is at least the `dated` ones. A header
// that comes again has those that it had before, unless it has more dates than would fit in those.
// Any others have to be surer, the more there's a chance that they end an entry.
fn count_labels(
  above: Block,
  height: Height,
  dated: Size,
  known: [Top],
  has_table_above: Bool,
) -> Size {
  is_clear = not has_table_above or not ends_in_entry(above)
  if most_lines_repeated(known, above.lines) is some(repeated) and repeated >= dated {
    return if is_clear { max(repeated, height.sure) } else { repeated }
  }

  max(dated, if is_clear { height.possible } else { height.sure })
}

fn most_lines_repeated(known: [Top], lines: [Line]) -> Size? {
  known.filter_map(top => lines_repeated(top, lines)).max()
}

// How many lines of `top` these lines end with. It's none if they don't repeat it at all.
fn lines_repeated(top: Top, lines: [Line]) -> Size? {
  var count = 0
  while count < min(top.size, lines.size)
      and top_text(lines[lines.size - 1 - count]) == top[count] {
    count += 1
  }

  if count > 0 or top.is_empty() { count } else { none }
}

// Whether no space parts a block's last line from an entry.
fn ends_in_entry(block: Block) -> Bool {
  edge = block.lines.last_where(line => line.is_blank() or line.may_open_entry())
  if edge is some(line) { not line.is_blank() } else { block.header is not none }
}
