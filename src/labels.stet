// Finds the lines that a header wraps onto. They stand just where the end of an entry from the page
// before would, and mustn't be joined to it.
import ./blocks { Block }
import ./characters { starts_with_capital }
import ./dated_labels { ends_rates }
import ./header { Header, PrintedHeader, names_a_rate }
import ./lines { Line }
import ./rate_grammar { starts_with_amount }
import ./spans { cells_of, overlap }

// What one header, which is known by the words of its own line, has had under it so far.
type History {
  are_labels_known: Bool = false,  // so that any other words under it are an entry's
  has_numbers: Bool = false,       // in the names of its rates
  dated_lines: Size? = none,       // how many it had last time
}

// The lines that are known to be labels, under whichever header they come.
type KnownLabels {
  texts: Set<Text> = Set(),
  times_printed: Map<Text, Int> = Map(),  // of each line that may be one
  has_whole_header: Bool = false,         // whether all of some header's have been learned
}

pub fn take_labels(edit blocks: List<Block>) {
  var known = KnownLabels {}
  for edit block in blocks {
    if block.header is not none { erase_column_numbers(edit block) }
    for at in possible_labels(block) { known.times_printed.increment(block.lines[at].text()) }
  }

  var histories = Map<Text, History>(), has_table_above = false
  for index in 0..blocks.size {
    follows_entry = has_table_above and not blocks[index].opens_chapter
    if blocks[index].has_code() { has_table_above = true }
    words = blocks[index].header?.line.text() else continue
    edit history = histories.get_or_insert(words, History {})
    positions = possible_labels(blocks[index])
    if known.learn(blocks[index], positions, follows_entry) { history.are_labels_known = true }

    first = if follows_entry { 0 } else { index }
    take_labels_of_last(edit blocks[first..index + 1], positions, known, edit history)
  }
}

// Labels are learned from the first header, and where a chapter opens, since no entry can be
// wrapping there. If the table starts before its first header, they have to come again. Returns
// whether all of these were learned.
fn KnownLabels.learn(edit self, block: Block, positions: [Size], follows_entry: Bool) -> Bool {
  if @has_whole_header and not block.opens_chapter { return false }

  labels = positions
    .map(at => block.lines[at].text())
    .filter(text => not follows_entry or @times_printed.get(text) != 1)
  @texts.extend(labels)
  if labels.size < positions.size { return false }

  @has_whole_header = true
  true
}

// Takes the labels from among these positions in the last block. The blocks before it are those
// whose last entry may go on there.
fn take_labels_of_last(
  edit blocks: [Block],
  positions: [Size],
  known: KnownLabels,
  edit history: History,
) {
  // A header's numbers may go on counting from page to page, as the years of a staging do.
  may_have_numbers = history.has_numbers or not history.are_labels_known
  last = blocks.size - 1
  var dated_lines = 0
  for at in positions {
    line = blocks[last].lines[at]
    if line.dated_label is :below {
      if ends_rates(line, dated_lines + 1, history.dated_lines, blocks[..last]) { break }
      dated_lines += 1
      take_as_label(edit blocks[last], at)
    } else if known.texts.has(line.text()) or may_have_numbers and counts_up(line) {
      numbering = numbering_of(blocks[last], at)
      if numbering is :rates { history.has_numbers = true }
      if numbering is :columns {
        blocks[last].erase(at)
      } else {
        take_as_label(edit blocks[last], at)
      }
    } else if history.are_labels_known {
      break
    } else {
      blocks[last].strays.add(line.number)
    }
  }

  history.dated_lines = dated_lines
}

fn take_as_label(edit block: Block, at: Size) {
  if edit block.header is some(header) { header.below.push(block.lines[at]) }
  block.erase(at)
}

// Erases a line such as "(1)  (2)  (3)" from under a header. Wrapped footnote marks, such as
// "(1) (2)", aren't spread over the columns.
fn erase_column_numbers(edit block: Block) {
  var lines_left = 2  // The rates' own numbers may be above it or below it.
  for at in 0..block.lines.size {
    line = block.lines[at]
    if line.plainly_opens_entry() or lines_left == 0 { return }
    numbers = numbers_on(line) else continue
    cell_count = cells_of(line.words).size
    if cell_count < 2 { continue }

    lines_left -= 1
    counts_from_one = every i, number in numbers { number == i + 1 }
    is_count_of_columns = match numbering_of(block, at) {
      some(:rates) => false
      some(:columns) => counts_from_one or cell_count >= 3 and counts_up(line)
      none => counts_from_one
    }

    if is_count_of_columns { block.erase(at) }
  }
}

// It's none unless the line has only numbers, each too short to be a code or a year.
fn numbers_on(line: Line) -> List<Int>? {
  if line.is_blank() { return none }
  var numbers = List<Int>()
  for word in line.words {
    digits = word.text.trim_chars(ascii_set("()"))
    if digits.size > 3 { return none }
    numbers.push(try digits.parse_digits(10))
  }

  numbers
}

// Numbers in brackets may well be footnote marks that end an entry's rates.
fn counts_up(line: Line) -> Bool {
  numbers = numbers_on(line) else return false
  cells_of(line.words).size >= 2
    and not line.text().has('(')
    and every at in 1..numbers.size { numbers[at - 1] < numbers[at] }
}

// What a line of numbers under a header may be: part of the rates' names, or a count of the columns
// that takes in the code's or the description's.
type Numbering = rates | columns

fn numbering_of(block: Block, at: Size) -> Numbering? {
  line = block.lines[at]
  if numbers_on(line) is none { return none }

  printed = try block.header
  header = PrintedHeader { ..printed, below: printed.below + block.lines[..at] }.read()
  rates = header.others.filter(label => names_a_rate(label.text))
  if line.words.all(number => rates.any(label => overlap(label, number))) { return :rates }

  [first, _, ..] = cells_of(line.words)[..] else return none
  edge = (header.description.end + (try header.others.first()).start) / 2
  if first.start < edge { :columns } else { none }
}

fn possible_labels(block: Block) -> List<Size> {
  header = block.header?.read() else return []
  var positions = List<Size>(), has_numbers = false
  for at, line in block.lines {
    if line.is_blank() { continue }

    // A second line of numbers is the end of an entry's rates.
    if not has_numbers and numbering_of(block, at) is not none {
      has_numbers = true
    } else if line.dated_label is not :below and is_table_text(line, header) {
      break
    }

    positions.push(at)
  }

  positions
}

fn is_table_text(line: Line, header: Header) -> Bool {
  cells = cells_of(line.words)
  is_heading = cells is [only]
    and header.code_end <= only.start < header.description.end
    and starts_with_capital(only.text)
  has_amount = cells.any(cell => starts_with_amount(cell.text))
  line.may_open_entry()
    or line.digit_groups > 0 and cells[0].start < header.code_end
    or is_heading
    or has_amount
}
