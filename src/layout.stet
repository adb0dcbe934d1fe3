// Where a page's columns are, and what each line has in them.
import unicode
import ./characters { is_dash, starts_with_capital, starts_with_dash, starts_with_minus }
import ./code { Code, is_digit_group }
import ./dates { is_year }
import ./edges { Edge, find_edges }
import ./header { Header, names_a_rate }
import ./lines { Line, code_of }
import ./rate_grammar { is_plainly_a_rate }
import ./spans { Span, cells_of, past_dashes, slack, text_of, wide_gap }
import ./units { misplaced_rate, tight_cells_of }

// What a line has to the left of the description.
pub type Margin =
  | empty
  | code(Code)
  | unreadable_code(Text)
  | prose  // The line ignores the columns, as a note does.

// `is_crowded` says that the text may not have been divided between the columns as was meant.
pub data Cell { text: Text, is_crowded: Bool }

// How far a line's dashes and its words are from the left edge of the descriptions.
pub data Indent { dashes: Int = 0, words: Int = 0 }

pub data Row {
  line: Line,
  margin: Margin,
  depth: Size,
  description: Cell,  // without its dashes
  indent: Indent,
  rates: List<Cell>,
  misplaced_rates: List<Text>,  // what's left out with the units or notes, but may be a rate
}

pub fn Row.is_in_table(self) -> Bool { not @line.is_blank() and @margin is not :prose }

data Column { name: Text, edge: Edge }

pub type Layout {
  header: Header,
  description_start: Int,
  columns: List<Column>,
  text_starts: Set<Int>,
}

// A label may be centered or ranged right, so the edges come from the text below it.
pub fn Layout.new(header: Header, lines: [Line]) -> Layout {
  var layout = Layout {
    header,
    description_start: find_description_start(header, lines),
    columns: [],
    text_starts: text_starts(header, lines),
  }

  rows = lines.filter(line => layout.margin(line).0 is not :prose).map(line => cells_of(line.words))
  for at, edge in find_edges(header, rows) {
    layout.columns.push(Column { name: header.others[at].text, edge })
  }

  layout
}

// A dash with no code, which is under the codes, belongs to a note and not to an entry.
pub fn find_description_start(header: Header, lines: [Line]) -> Int {
  code_ends = lines.filter_map(line => {
    is_coded = line.opening is :code(_) and line.words[0].start < header.code_end
    if is_coded { line.words[line.digit_groups - 1].end } else { none }
  })

  codes_end = code_ends.max() else header.code_end
  starts = lines
    .filter_map(line => {
      is_clear = line.digit_groups > 0 or line.words.all(word => word.start >= codes_end)
      if is_clear { description_start_of(line) } else { none }
    })
    .filter(start => start >= header.code_end)
  min(starts.min() else header.description.start, header.description.start)
}

pub fn description_start_of(line: Line) -> Int? {
  if line.plainly_opens_entry() { line.after_digits()[0].start } else { none }
}

pub fn Layout.rate_names(self) -> List<Text> {
  @columns.map(column => column.name).filter(name => names_a_rate(name))
}

// Returns the margin, and how many words it has.
fn Layout.margin(self, line: Line) -> (Margin, Size) {
  words = line.words
  var count = words.find_where(word => word.start >= @description_start - slack) else words.size
  if words.get(count) is some(word)
      and word.end < @description_start
      and @ends_in_check_digit(words[..count + 1]) {
    count += 1
  }

  text = text_of(@without_check_digit(words[..count]))
  if text.is_empty() { return (:empty, count) }

  // A long code may push its description to the right.
  groups = line.digit_groups
  is_pushed = groups > count
    and not (@ends_in_check_digit(words[..count]) and words[count - 1].text.size == 1)
    and words.get(groups) is some(next)
    and (starts_with_dash(next.text)
      or starts_with_capital(next.text) and cells_of(words[count - 1..groups]).size == 1)
  code_words = if is_pushed { groups } else { count }
  if code_of(@without_check_digit(words[..code_words])) is some(code) {
    return (:code(code), code_words)
  }

  is_beside_description = words.get(count) is some(next)
    and (starts_with_dash(next.text)
      or next.start - words[count - 1].end > 1 and next.start <= @description_start + slack)
  if is_beside_description and text.bytes.any(byte => byte.is_digit()) {
    (:unreadable_code(text), count)
  } else {
    (:prose, count)
  }
}

fn Layout.ends_in_check_digit(self, words: [Span]) -> Bool {
  @header.check_digits is some(column) and column.holds_last_of(words)
}

fn Layout.without_check_digit(self, words: [Span]) -> List<Span> {
  if @header.check_digits is some(column) { column.take_from(words) } else { words }
}

pub fn Layout.read(self, line: Line) -> Row {
  (margin, margin_words) = @margin(line)
  rest = line.words[margin_words..]
  cells = tight_cells_of(rest, @header.tight_starts())

  // Each word goes to the column that it starts in. The description's is the first.
  var words = List.filled(@columns.size + 1, List<Span>())
  for word in rest {
    words[@columns.count(column => column.edge.at <= word.start)].push(word)
  }

  var is_crowded = words.map(in_column => has_wide_gap(in_column))
  for at, column in @columns {
    if not cells.any(cell => column.edge.leaves_in_doubt(cell)) { continue }
    is_crowded[at] = true
    is_crowded[at + 1] = true

    // What may be a rate isn't left out as a unit.
    if at > 0 and names_a_rate(column.name) != names_a_rate(@columns[at - 1].name) {
      rate_at = if names_a_rate(column.name) { at + 1 } else { at }
      if words[rate_at].is_empty() { words.swap(at, at + 1) }
    }
  }

  var rates = List<Cell>(), misplaced_rates = List<Text>()
  for at, column in @columns {
    if names_a_rate(column.name) {
      rates.push(Cell { text: text_of(words[at + 1]), is_crowded: is_crowded[at + 1] })
    } else {
      // Text that runs in from the column before is already flagged there.
      own = cells_of(words[at + 1]).filter(part => cells.any(cell => cell.start == part.start))
      if misplaced_rate(@header.others[at], own) is some(text) { misplaced_rates.push(text) }
    }
  }

  (depth, description) = split_dashes(text_of(words[0]), margin)
  Row {
    line,
    margin,
    depth,
    description: Cell { text: description, is_crowded: is_crowded[0] },
    indent: @indent_of(words[0]),
    rates,
    misplaced_rates,
  }
}

// Whether a row has a code, and two or more cells after its description. It goes by the gaps in the
// line, since guessed columns may have put a rate into the description, or two rates together.
pub fn Layout.may_have_several_rates(self, row: Row) -> Bool {
  words = row.line.words
  code_words = @count_code_words(row.line) else return false
  rest = past_dashes(words[code_words..])
  if rest.is_empty() { return false }
  cells = cells_of(rest)

  // A line may have space where its description would be. The guess may then have taken its first
  // rate for one.
  follows_space = cells[0].start - words[words.size - rest.size - 1].end >= wide_gap
  is_rate = row.description.text.is_empty()
    or is_plainly_a_rate(cells[0].text) and not cells[0].text.has(' ')
  cells.size >= if follows_space and is_rate { 2 } else { 3 }
}

// How many words a line's code has, even if it doesn't fit these columns.
fn Layout.count_code_words(self, line: Line) -> Size? {
  (margin, count) = @margin(line)
  if margin is :code(_) { return count }
  if line.opening is :code(_) { return line.digit_groups }
  if margin is :empty { return none }

  code = try Code.read(cells_of(line.words)[0].text)
  if is_year(code.printed) { none } else { code.printed.words().count() }
}

fn Layout.indent_of(self, description: [Span]) -> Indent {
  first = description.first() else return Indent {}
  word = past_dashes(description).first() else first
  Indent { dashes: first.start - @description_start, words: word.start - @description_start }
}

fn has_wide_gap(words: [Span]) -> Bool {
  cells = cells_of(past_dashes(words))
  any at in 1..cells.size { cells[at].start - cells[at - 1].end >= wide_gap }
}

fn split_dashes(text: Str, margin: Margin) -> (Size, Text) {
  if margin is :empty and starts_with_minus(text) { return (0, text) }

  (dashes, rest) = unicode.split_prefix_where(text, char => is_dash(char) or char == ' ')
  (dashes.replace(" ", "").char_count(), rest)
}

// The columns of a page that doesn't repeat this layout's header, and may be shifted or set to
// other widths. It's none if no entry starts there, as then nothing shows where they are.
pub fn Layout.carried_to(self, lines: [Line]) -> Layout? {
  start = try lines.filter(line => @is_first_of_entry(line)).filter_map(description_start_of).min()

  // The first of those that fit best is taken.
  shift = start - @description_start
  var headers: List<Header> = [@header.shifted(shift), @header]
  if @header.moved_to(lines) is some(moved) {
    headers.insert(if shift == 0 { 2 } else { 0 }, Header {
      ..moved,
      check_digits: headers[0].check_digits,
    })
  }

  headers.map(header => Layout(header, lines)).min_by(layout => lines.count(line => {
    layout.is_misfit(line)
      or @is_first_of_entry(line)
        and line.digit_groups > 0
        and layout.margin(line).0 is not :code(_)
  }))
}

// A number that ends a description, with a rate far to its right, isn't a code.
fn Layout.is_first_of_entry(self, line: Line) -> Bool {
  description_start_of(line) is some(start)
    and start - line.words[0].start <= @description_start - @header.code_start + wide_gap
    and not @is_number_beside_rate(line)
}

// However near the rate is, it may start just where the rates did on this layout's own page.
fn Layout.is_number_beside_rate(self, line: Line) -> Bool {
  [number, rate, ..] = cells_of(line.words)[..] else return false
  first_column = @columns.first() else return false
  number.text.words().all(is_digit_group)
    and @description_start <= number.start < first_column.edge.at <= rate.start
    and @text_starts.has(rate.start)
}

fn Layout.is_misfit(self, line: Line) -> Bool {
  row = @read(line)
  row.margin is :prose or row.description.is_crowded or row.rates.any(cell => cell.is_crowded)
}

// Whether each of a line's cells starts just where some text did on this layout's own page.
pub fn Layout.lines_up(self, line: Line) -> Bool {
  cells_of(line.words).all(cell => @text_starts.has(cell.start))
}

fn text_starts(header: Header, lines: [Line]) -> Set<Int> {
  var starts = Set.of(([header.description] + header.others).map(label => label.start))
  for line in lines {
    starts.extend(cells_of(line.words).map(cell => cell.start))
    if past_dashes(line.after_digits()).first() is some(word) { starts.add(word.start) }
  }

  starts
}
