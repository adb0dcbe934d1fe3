// Judges whether the lines above a header are worded and aligned as the tops of its labels are.
import unicode
import ./blocks { Block }
import ./characters { is_in_capitals, starts_in_lower_case }
import ./furniture { numeral_of }
import ./header { Header, is_left_label_word, mentions }
import ./lines { Line }
import ./rate_grammar { continues_a_rate, is_amount, is_plainly_a_rate }
import ./spans { Span, cells_of, overlap, past_dashes, slack }

const duty_words: List<Text> = ["rate", "rates", "duty", "duties"]

const column_words: List<Text> = duty_words
  + ["unit", "units", "general", "special", "preferential", "conventional", "autonomous", "mfn"]

const title_words: List<Text> = [
  "schedule", "section", "chapter", "annex", "part", "page", "edition", "nomenclature",
]

// Whether these lines, after any blank ones, could be nothing but the top of a block's header.
pub fn are_upper_labels(lines: [Line], block: Block) -> Bool {
  header = block.header else return false
  printed = lines[lines.find_where(line => not line.is_blank()) else lines.size..]
  var stack = Stack(header.read(), block.lines)
  stack.climb(printed, has_table_above: false).possible == printed.size
    and not printed.any(line => cells_of(line.words).any(cell => is_amount(cell.text)))
}

// A header, with as many of the lines above it as have been taken for labels.
pub type Stack {
  header: Header,
  levels: List<List<Span>>,  // each line's cells to the right of the description, from the bottom
  unlabeled: List<Span>,  // the cells that rows have to spare, under none of the header's own line
}

pub fn Stack.new(take header: Header, table: [Line]) -> Stack {
  unlabeled = table
    .filter(row => row.opening is :code(_))
    .map(row => cells_of(past_dashes(row.after_digits())))
    .filter(cells => cells.size > 1 + header.others.size)
    .flat_map(cells => copy cells[1..])
    .filter(cell => not header.others.any(label => overlap(label, cell)))
  Stack { header, levels: [header.others], unlabeled }
}

// How many of the lines just above a header may be labels, and how many surely are.
pub data Height { possible: Size, sure: Size }

// Adds the last of these lines, from the bottom up, for as long as they look like labels.
pub fn Stack.climb(edit self, lines: [Line], has_table_above: Bool) -> Height {
  var height = Height { possible: 0, sure: 0 }
  for at, line in reverse lines {
    cells = cells_of(line.words)
    if line.may_open_entry() or numeral_of(line) is not none { break }
    if line.dated_label is not :above and not @is_line_of_labels(cells) { break }
    if has_table_above and cells.any(cell => is_plainly_a_rate(cell.text)) { break }

    // Such a line may be the middle of a label, but at the top it's the end of a title or a rate.
    began_above = cells.any(cell => {
      @starts_midway(cell) or has_table_above and continues_a_rate(cell.text)
    })

    if not began_above {
      height.possible = lines.size - at
      if cells.any(cell => @is_worded_as_label(cell)) { height.sure = height.possible }
    }

    @levels.push(cells.filter(cell => @is_over_columns(cell)))
  }

  height
}

// A title may happen to line up with one column, but hardly with two.
fn Stack.is_line_of_labels(self, cells: [Span]) -> Bool {
  over_columns = cells.filter(cell => @is_over_columns(cell))
  if over_columns.count(cell => @is_aligned(cell, slack) or @has_own_column(cell)) >= 2 {
    return true
  }

  (not over_columns.is_empty() or cells.any(cell => is_left_label_word(cell.text)))
    and cells.all(cell => if @is_over_columns(cell) {
      @is_label(cell)
    } else {
      @is_left_label(cell)
    })
}

fn Stack.is_over_columns(self, cell: Span) -> Bool { cell.start >= @header.description.end }

// Whether a cell is the top of the code's label, or of the description's.
fn Stack.is_left_label(self, cell: Span) -> Bool {
  not mentions(cell.text, title_words)
    and (cell.end < @header.description.start
      or are_aligned(cell, @header.description, slack) and not @is_worded_as_title(cell))
}

fn Stack.is_label(self, cell: Span) -> Bool {
  if @is_worded_as_title(cell) {
    // It may still be the start of a name such as "Schedule 1 rate".
    return @header.others.any(label => overlap(label, cell) and @starts_midway(label))
      and @completes_a_label(cell)
      and @is_aligned(cell, 1)
  }

  if @has_own_column(cell) or @completes_a_label(cell) { return true }
  if not mentions(cell.text, column_words) { return @is_aligned(cell, 0) }
  @is_aligned(cell, slack) or @header.others.count(label => overlap(label, @widened(cell))) >= 2
}

fn Stack.is_worded_as_label(self, cell: Span) -> Bool {
  if cell.end < @header.description.start { return is_left_label_word(cell.text) }
  @is_over_columns(cell) and (mentions(cell.text, column_words) or @completes_a_label(cell))
}

fn Stack.is_worded_as_title(self, cell: Span) -> Bool {
  stands_out = cell.text.has(' ')
    and is_in_capitals(cell.text)
    and not is_in_capitals(@header.description.text)
  mentions(cell.text, title_words)
    or not cell.text.chars.any(unicode.is_letter)
    or (stands_out or mentions(cell.text, ["tariff"])) and not mentions(cell.text, column_words)
}

// Whether the label under a cell starts in lower case, and so must have begun above.
fn Stack.completes_a_label(self, cell: Span) -> Bool {
  level = @levels.last_where(labels => labels.any(label => overlap(label, cell))) else return false
  level.all(label => not overlap(label, cell) or @starts_midway(label))
}

fn Stack.starts_midway(self, cell: Span) -> Bool {
  starts_in_lower_case(cell.text) and not starts_in_lower_case(@header.description.text)
}

// Whether a cell lines up with the label under it, or with the several that it spans.
fn Stack.is_aligned(self, cell: Span, tolerance: Int) -> Bool {
  @levels.any(level => {
    under = level.filter(label => overlap(label, cell))
    under.first() is some(first)
      and are_aligned(cell, Span { ..first, end: under[under.size - 1].end }, tolerance)
  })
}

// On the left, on the right or in the middle.
fn are_aligned(a: Span, b: Span, tolerance: Int) -> Bool {
  (left, right) = (a.start - b.start, a.end - b.end)
  min(left.abs(), right.abs()) <= tolerance or (left + right).abs() <= 2 * tolerance + 1
}

// Whether a cell is over a column that has no label on the header's own line.
fn Stack.has_own_column(self, cell: Span) -> Bool {
  not @header.others.any(label => overlap(label, cell)) and @unlabeled.any(text => {
    overlap(text, cell) and (are_aligned(text, cell, slack) or mentions(cell.text, column_words))
  })
}

// A label such as "Duty", in the gap between two columns, spans them both.
fn Stack.widened(self, cell: Span) -> Span {
  is_in_gap = not @header.others.any(label => overlap(label, cell)) and not @has_own_column(cell)
  if is_in_gap
      and mentions(cell.text, duty_words)
      and @header.others.last_where(label => label.end <= cell.start) is some(left)
      and @header.others.first_where(label => label.start >= cell.end) is some(right) {
    return Span { ..cell, start: left.start, end: right.end }
  }

  cell
}

pub fn Stack.with_spans_widened(self, line: Line) -> Line {
  words = cells_of(line.words).flat_map(cell => {
    wide = @widened(cell)
    if wide == cell { line.words.filter(word => overlap(word, cell)) } else { [wide] }
  })

  Line(line.number, words)
}
