// Finds the lines that a header wraps onto. They stand just where the end of an entry from the page
// before would, and mustn't be joined to it.
import ./blocks { Block }
import ./characters { starts_with_capital }
import ./dated_labels { ends_rates }
import ./header { Header, PrintedHeader, names_a_rate }
import ./lines { Line }
import ./rate_grammar { starts_with_amount }
import ./spans { cells_of, overlap }

pub fn take_labels(edit blocks: List<Block>) {
  var known = Set<Text>(), known_headers = Set<Text>(), numbered_headers = Set<Text>()
  var dated_lines_by_header = Map<Text, Int>()
  var times_printed = Map<Text, Int>(), has_table_above = false
  for edit block in blocks {
    if block.header is not none { erase_column_numbers(edit block) }
    for at in possible_labels(block) { times_printed.increment(block.lines[at].text()) }
  }

  for index in 0..blocks.size {
    may_be_wrapped = has_table_above and not blocks[index].opens_chapter
    if blocks[index].has_code() { has_table_above = true }
    header = blocks[index].header?.line.text() else continue
    had_dated = dated_lines_by_header.get(header)
    positions = possible_labels(blocks[index])
    dates = positions.filter(at => blocks[index].lines[at].dated_label is :below)
    var dates_of_rates: Size? = none
    for done, at in dates {
      if may_be_wrapped
          and ends_rates(blocks[index].lines[at], done + 1, had_dated, blocks[..index]) {
        dates_of_rates = at
        break
      }
    }

    edit block = blocks[index]

    // Labels are learned where no entry can be wrapping. If the table starts before its first
    // header, they have to come again.
    if known_headers.is_empty() or block.opens_chapter {
      texts = positions.map(at => block.lines[at].text())
      labels = texts.filter(text => not may_be_wrapped or times_printed.get(text) != 1)
      if labels.size == texts.size { known_headers.add(header) }
      known.extend(labels)
    }

    // A header's numbers may go on counting from page to page, as the years of a staging do.
    may_have_numbers = numbered_headers.has(header) or not known_headers.has(header)
    var dated_lines = 0
    for at in positions {
      line = block.lines[at]
      if at == dates_of_rates { break }
      if line.dated_label is :below {
        dated_lines += 1
        take_as_label(edit block, at)
      } else if known.has(line.text()) or may_have_numbers and counts_up(line) {
        numbering = numbering_of(block, at)
        if numbering is :rates { numbered_headers.add(header) }
        if numbering is :columns { block.erase(at) } else { take_as_label(edit block, at) }
      } else if known_headers.has(header) {
        break
      } else {
        block.strays.add(block.lines[at].number)
      }
    }

    dated_lines_by_header[header] = dated_lines
  }
}

fn take_as_label(edit block: Block, at: Size) {
  if edit block.header is some(header) { header.below.push(block.lines[at]) }
  block.erase(at)
}

// Erases a line such as "(1)  (2)  (3)" from under a header. Wrapped footnote marks, such as
// "(1) (2)", aren't spread over the columns.
fn erase_column_numbers(edit block: Block) {
  var lines_left = 2  // The rates' own numbers may be above it or below it.
  for at in 0..block.lines.size {
    line = block.lines[at]
    if line.plainly_opens_entry() or lines_left == 0 { return }
    numbers = numbers_on(line) else continue
    cell_count = cells_of(line.words).size
    if cell_count < 2 { continue }

    lines_left -= 1
    counts_from_one = every i, number in numbers { number == i + 1 }
    is_count_of_columns = match numbering_of(block, at) {
      some(:rates) => false
      some(:columns) => counts_from_one or cell_count >= 3 and counts_up(line)
      none => counts_from_one
    }

    if is_count_of_columns { block.erase(at) }
  }
}

// It's none unless the line has only numbers, each too short to be a code or a year.
fn numbers_on(line: Line) -> List<Int>? {
  if line.is_blank() { return none }
  var numbers = List<Int>()
  for word in line.words {
    digits = word.text.trim_chars(ascii_set("()"))
    if digits.size > 3 { return none }
    numbers.push(try digits.parse_digits(10))
  }

  numbers
}

// Numbers in brackets may well be footnote marks that end an entry's rates.
fn counts_up(line: Line) -> Bool {
  numbers = numbers_on(line) else return false
  cells_of(line.words).size >= 2
    and not line.text().has('(')
    and every at in 1..numbers.size { numbers[at - 1] < numbers[at] }
}

// What a line of numbers under a header may be: part of the rates' names, or a count of the columns
// that takes in the code's or the description's.
type Numbering = rates | columns

fn numbering_of(block: Block, at: Size) -> Numbering? {
  line = block.lines[at]
  if numbers_on(line) is none { return none }

  printed = try block.header
  header = PrintedHeader { ..printed, below: printed.below + block.lines[..at] }.read()
  rates = header.others.filter(label => names_a_rate(label.text))
  if line.words.all(number => rates.any(label => overlap(label, number))) { return :rates }

  [first, _, ..] = cells_of(line.words)[..] else return none
  edge = (header.description.end + (try header.others.first()).start) / 2
  if first.start < edge { :columns } else { none }
}

fn possible_labels(block: Block) -> List<Size> {
  header = block.header?.read() else return []
  var positions = List<Size>(), has_numbers = false
  for at, line in block.lines {
    if line.is_blank() { continue }

    // A second line of numbers is the end of an entry's rates.
    if not has_numbers and numbering_of(block, at) is not none {
      has_numbers = true
    } else if line.dated_label is not :below and is_table_text(line, header) {
      break
    }

    positions.push(at)
  }

  positions
}

fn is_table_text(line: Line, header: Header) -> Bool {
  cells = cells_of(line.words)
  is_heading = cells is [only]
    and header.code_end <= only.start < header.description.end
    and starts_with_capital(only.text)
  has_amount = cells.any(cell => starts_with_amount(cell.text))
  line.may_open_entry()
    or line.digit_groups > 0 and cells[0].start < header.code_end
    or is_heading
    or has_amount
}
