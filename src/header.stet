// The labels above a table, which name its columns and say roughly where they are.
import unicode
import ./characters { starts_with_capital }
import ./check_digits { CheckColumn, starts_around_check_words }
import ./lines { Line }
import ./spans { Span, cells_of, overlap, past_dashes, shift }

// A header as it's printed. Only `line` is known at first, and later passes add the rest.
pub data PrintedHeader {
  line: Line,                    // the one that says Description
  left_labels: List<Span>,       // its cells, from the code's label to the description's
  above: List<Line> = [],        // the lines that its labels start on
  below: List<Line> = [],        // the lines that they wrap onto
  label_starts: List<Int> = [],  // for the labels that are only one space from another
}

// The columns that a header gives. `others` are those to the right of the description, in order.
pub data Header {
  code_start: Int,
  code_end: Int,
  description: Span,
  others: List<Span>,
  check_digits: CheckColumn? = none,
}

const code_labels: List<Text> = [
  "code", "heading", "subheading", "item", "no", "number", "hs", "cn", "tariff",
]

const description_labels: List<Text> = [
  "description", "article", "articles", "goods", "commodity", "product", "products",
]

pub const unit_labels: List<Text> = ["unit", "units", "quantity", "uom"]

const labels_of_no_rate: List<Text> = unit_labels + ["note", "notes", "remarks"]

pub fn mentions(label: Str, words: [Text]) -> Bool {
  unicode
    .split_where(unicode.lower(label), char => not unicode.is_letter(char))
    .any(word => words.any(wanted => wanted == word))
}

// A wrapped line such as "heading 0101    of the article" has these words too, but not as labels.
fn is_label(cell: Span, words: [Text]) -> Bool {
  (starts_with_capital(cell.text) or not cell.text.has(' '))
    and not cell.text.bytes.any(byte => byte.is_digit())
    and mentions(cell.text, words)
}

// In lower case, "article" or "goods" is more likely the end of a description or a rate.
fn is_description_label(cell: Span) -> Bool {
  is_label(cell, if starts_with_capital(cell.text) { description_labels } else { ["description"] })
    and not mentions(cell.text, ["code"])
}

// Whether the text is one word from the label of a code, a check digit or a description.
pub fn is_left_label_word(text: Str) -> Bool {
  not text.has(' ') and mentions(text, code_labels + description_labels + ["check", "cd"])
}

pub fn names_a_rate(label: Str) -> Bool {
  mentions(label, ["rate", "duty"]) or not mentions_no_rate(subject_of(label))
}

pub fn mentions_no_rate(label: Str) -> Bool { mentions(label, labels_of_no_rate) }

// The words that say what a column holds. Those after "per", or in brackets after a name, only say
// more about it.
fn subject_of(label: Str) -> Text {
  var subject = "", rest = label, depth = 0, has_name = false
  while not rest.is_empty() {
    (signs, from_word) = unicode.split_prefix_where(rest, char => not unicode.is_letter(char))
    (word, after) = unicode.split_prefix_where(from_word, unicode.is_letter)
    if word.equals_no_case_ascii("per") { break }
    depth += brackets_left_open(signs)
    if depth <= 0 { has_name = true }
    if depth <= 0 or not has_name { subject.add(" {word}") }
    rest = after
  }

  subject
}

fn brackets_left_open(text: Str) -> Int {
  text.count("(") + text.count("[") - text.count(")") - text.count("]")
}

// It's none unless the line has the code's label and the description's.
pub fn PrintedHeader.on(line: Line) -> PrintedHeader? {
  if not is_label(try cells_of(line.words).first(), code_labels) { return none }

  cells = cells_of(line.words, starts_around_check_words(line))
  description_at = 1 + try cells[1..].find_where(is_description_label)
  PrintedHeader { line, left_labels: cells[..description_at + 1] }
}

pub fn PrintedHeader.lines(self) -> List<Line> { @above + [@line] + @below }

pub fn PrintedHeader.read(self) -> Header {
  (lines, at) = (@lines(), @left_labels.size - 1)
  description = @left_labels[at]

  // This works upward, so that a label which spans several columns goes before each of theirs.
  var columns = List<Column>()
  for labels in reverse lines {
    for label in cells_of(labels.words, @label_starts) {
      if label.start >= description.end { add_label(edit columns, label) }
    }
  }

  Header {
    code_start: @left_labels[0].start,
    code_end: @left_labels[at - 1].end,
    description,
    others: columns.map(column => column.label).sorted_by(label => label.start),
    check_digits: CheckColumn.find(lines, @left_labels),
  }
}

// `label` stands where its last line does, and `reach` covers the lines that are this column's
// alone.
type Column { label: Span, reach: Span }

fn add_label(edit columns: List<Column>, label: Span) {
  count = columns.count(column => overlap(column.reach, label))
  if count == 0 { return columns.push(Column { label, reach: label }) }
  for edit column in columns {
    if not overlap(column.reach, label) { continue }
    column.label.text = "{label.text} {column.label.text}"
    if count == 1 {
      column.reach.start = min(column.reach.start, label.start)
      column.reach.end = max(column.reach.end, label.end)
    }
  }
}

// Where each label starts that's only one space from the one before it.
pub fn Header.tight_starts(self) -> List<Int> {
  @others.map(label => label.start).filter(start => @others.any(label => label.end == start - 1))
}

// A coded line's own cells lie over the columns just as labels do.
fn sample(line: Line) -> Header? {
  if line.opening is not :code(_) { return none }
  cells = cells_of(past_dashes(line.after_digits()))
  Header {
    code_start: line.words[0].start,
    code_end: line.words[line.digit_groups - 1].end,
    description: try cells.first(),
    others: cells[1..],
  }
}

// Makes up the header of a schedule that has none, with as many rates as most of its lines have.
pub fn Header.guess(lines: [Line]) -> Header? {
  samples = lines.filter_map(sample)
  var lines_by_count = Map<Int, Int>()
  for each in samples {
    if not each.others.is_empty() { lines_by_count.increment(each.others.size) }
  }

  count = lines_by_count.entry_list().max_by(entry => entry.value)?.key else 0
  var header = try widest(samples, count)
  for at, edit label in header.others {
    label.text = if count == 1 { "Rate" } else { "Rate {at + 1}" }
  }

  header
}

pub fn Header.shifted(self, by: Int) -> Header {
  Header {
    code_start: @code_start + by,
    code_end: @code_end + by,
    description: shift(@description, by),
    others: @others.map(label => shift(label, by)),
    check_digits: @check_digits.map(column => column.shifted(by)),
  }
}

// The same columns, where these lines seem to have them. A page that doesn't repeat the header may
// have other widths.
pub fn Header.moved_to(self, lines: [Line]) -> Header? {
  var moved = try widest(lines.filter_map(sample), @others.size)
  for at, edit label in moved.others { label.text = @others[at].text }
  moved
}

// The widest sample is the least likely to be a description with a stray gap in it.
fn widest(samples: [Header], count: Int) -> Header? {
  samples
    .filter(each => each.others.size == count)
    .max_by(each => each.others.first()?.start else 0)
}
