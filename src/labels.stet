// Finds the lines that a header wraps onto. They stand just where the end of an entry from the page
// before would, and mustn't be joined to it.
import ./blocks { Block }
import ./header { Header }
import ./lines { Line, cells_of, starts_with_capital }
import ./rate_grammar { starts_with_amount }

pub fn take_labels(edit blocks: List<Block>) {
  var known = Set<Text>(), known_headers = Set<Text>()
  var times_printed = Map<Text, Int>(), has_table_above = false
  for edit block in blocks {
    if block.header is not none { erase_column_numbers(edit block) }
    for at in possible_labels(block) { times_printed.increment(block.lines[at].text()) }
  }

  for edit block in blocks {
    may_be_wrapped = has_table_above and not block.opens_chapter
    if block.has_code() { has_table_above = true }
    header = block.header?.text() else continue
    positions = possible_labels(block)

    // Labels are learned where no entry can be wrapping. If the table starts before its first
    // header, they have to come again.
    if known_headers.is_empty() or block.opens_chapter {
      texts = positions.map(at => block.lines[at].text())
      labels = texts.filter(text => not may_be_wrapped or times_printed.get(text) != 1)
      if labels.size == texts.size { known_headers.add(header) }
      known.extend(labels)
    }

    for at in positions {
      if known.has(block.lines[at].text()) {
        block.labels.push(block.lines[at])
        block.erase(at)
      } else if known_headers.has(header) {
        break
      } else {
        block.strays.add(block.lines[at].number)
      }
    }
  }
}

// Erases a line such as "(1)  (2)  (3)" from under a header. Wrapped footnote marks, such as
// "(1) (2)", aren't spread over the columns.
fn erase_column_numbers(edit block: Block) {
  for at in 0..block.lines.size {
    words = block.lines[at].words
    if block.lines[at].appears_to_open_entry() { return }
    if cells_of(words).size >= 2
        and every i in 0..words.size { words[i].text.trim_chars(ascii_set("()")) == "{i + 1}" } {
      block.erase(at)
    }
  }
}

fn possible_labels(block: Block) -> List<Size> {
  header = block.read_header() else return []
  var positions = List<Size>()
  for at, line in block.lines {
    if line.is_blank() { continue }
    if is_table_text(line, header) { break }
    positions.push(at)
  }

  positions
}

fn is_table_text(line: Line, header: Header) -> Bool {
  cells = cells_of(line.words)
  is_heading = cells is [only]
    and header.code_end <= only.start < header.description.end
    and starts_with_capital(only.text)
  has_amount = cells.any(cell => starts_with_amount(cell.text))
  line.may_open_entry()
    or line.digit_groups() > 0 and cells[0].start < header.code_end
    or is_heading
    or has_amount
}
