// Gathers rows into entries. An entry has every row from its first to the next entry's first, on
// whichever pages they are.
import ./characters { starts_in_lower_case, starts_with_capital, starts_with_minus }
import ./code { Code }
import ./flags { Flag }
import ./layout { Indent, Row }
import ./rates { Printed, Rate, is_text_of }
import ./spans { slack, wide_gap }
import ./wording

// The rows of one page, or of a part of one that has its own header.
pub data Table {
  rate_names: List<Text>,
  rows: List<Row>,
  column_flag: Flag?,  // for the first row that puts the whole schedule's columns in doubt
}

pub data Duty {
  column: Text,
  rate: Rate,
  twins_before: Size = 0,  // how many columns to its left have the same name
}

pub data Entry {
  line: Int,
  code: Code? = none,
  depth: Size = 0,
  text: Text = "",
  duties: List<Duty> = [],
  flags: List<Flag> = [],  // These are about its meaning, so they pass to the codes that share it.
  rate_flags: List<Flag> = [],
}

// An entry whose rates aren't settled yet.
type Draft {
  entry: Entry,
  indent: Indent = Indent {},
  rate_names: List<Text> = [],
  columns: List<Printed> = [],
}
  claim @rate_names.size == @columns.size

type Reader {
  // The first draft is no entry. It collects what's above them all, which may start a rate.
  drafts: List<Draft> = [Draft { entry: Entry { line: 0 } }],
  follows_blank: Bool = false,
  is_in_aside: Bool = false,

  // The position of the first draft on this page, which may only repeat a heading.
  first_on_page: Size = 1,

  // Wrapped lines that may be headings, by the depth that the first entry under each would have.
  // One is flagged if the next entry has that depth.
  possible_headings: Map<Size, Flag> = Map(),

  // What was left out may be the next entry's heading, so that entry gets these flags too.
  flags_for_next: List<Flag> = [],
}

pub fn read_entries(tables: [Table]) -> List<Entry> {
  claim if first_column_flag(tables) is some(flag) {
    every entry in result { entry.rate_flags.has(flag) }
  }

  var reader = Reader {}
  for table in tables {
    reader.follows_blank = false
    reader.is_in_aside = false
    reader.first_on_page = reader.drafts.size
    for row in table.rows {
      reader.add(row, table.rate_names)
      reader.drop_repeated_heading()
    }
  }

  // No entry is left to take these, and a repeat's are nowhere else.
  for flag in replace(edit reader.flags_for_next, []) {
    reader.current().entry.flags.push_unique(flag)
  }

  flag_missing_descriptions(edit reader.drafts)
  pass_down_rate_flags(edit reader.drafts)
  var entries = settle_rates(reader.drafts)
  if first_column_flag(tables) is some(flag) {
    for edit entry in entries { entry.rate_flags.push(flag) }
  }

  entries
}

pub fn first_column_flag(tables: [Table]) -> Flag? {
  (try tables.first_where(table => table.column_flag is not none)).column_flag
}

fn Reader.current(self) -> edit Draft { @drafts[@drafts.size - 1] }
fn Reader.has_entry(self) -> Bool { @drafts.size > 1 }

// The table has begun, even with no entry yet, once a line that may be one has been left out.
fn Reader.has_begun(self) -> Bool { @has_entry() or not @flags_for_next.is_empty() }

fn Reader.add(edit self, row: Row, rate_names: [Text]) {
  if row.line.is_blank() {
    @follows_blank = true
    @is_in_aside = false
    return
  }

  if @opens_entry(row) {
    @open(row)
    @current().add(row, rate_names)
  } else if @is_aside(row) {
    @leave_out(row)
  } else {
    if @depth_as_heading(row) is some(depth) {
      @possible_headings[depth + 1] = Flag {
        line: row.line.number,
        concern: :taken_as_wrapped(row.description.text),
      }
    }

    if @has_entry() { @current().flag_if_title(row) }
    @current().add(row, rate_names)
  }

  @follows_blank = false
}

fn Reader.opens_entry(self, row: Row) -> Bool {
  match row.margin {
    :code(_) | :unreadable_code(_) => true
    :prose => false
    :empty => row.depth > 0 or @is_plain_heading(row) or could_be_heading(row) and @follows_blank
  }
}

fn could_be_heading(row: Row) -> Bool {
  starts_with_capital(row.description.text) and row.indent.dashes <= slack
}

// A heading with no code and no dashes looks like wrapped text, unless nothing could be wrapping.
// An entry that has its rate has nothing under it, so it wouldn't end in a colon.
fn Reader.is_plain_heading(self, row: Row) -> Bool {
  could_be_heading(row)
    and (not @has_entry() or row.description.text.ends_with(":") and @current().has_rate_text())
}

// If a row that's joined to the entry above may be a heading after all, this is its depth.
fn Reader.depth_as_heading(self, row: Row) -> Size? {
  text = row.description.text
  if starts_with_minus(text) and row.indent.dashes < slack { return 1 }
  may_be_heading = could_be_heading(row) and @current().entry.depth > 0
    or starts_with_capital(text) and text.ends_with(":") and @current().has_rate_text()
  if may_be_heading { 0 } else { none }
}

// Whether a row with no code, which opens an entry, may be the rest of the one above after all.
fn Reader.may_be_false_heading(self, row: Row) -> Bool {
  if row.depth == 0 { return not @is_plain_heading(row) }

  // One that's deeper than the entry above is flagged later, if it has nothing under it.
  (above, text) = (@current(), row.description.text)
  if row.depth > above.entry.depth { return false }

  is_under_words = row.indent.dashes >= max(above.indent.words, above.indent.dashes + slack)
  starts_midway = starts_with_capital(above.entry.text) and not starts_with_capital(text)
  is_under_words or starts_midway and not (text.ends_with(":") and above.has_rate_text())
}

// After a blank line, only text in lower case is plainly the rest of a description.
fn Reader.is_aside(self, row: Row) -> Bool {
  text = row.description.text
  row.margin is :prose
    or @is_in_aside
    or not @has_entry() and not text.is_empty() and (@has_begun() or row.line.may_have_code())
    or @follows_blank and not text.is_empty() and not starts_in_lower_case(text)
}

fn Reader.open(edit self, row: Row) {
  line = row.line.number
  var entry = Entry { line, depth: row.depth, flags: replace(edit @flags_for_next, []) }
  possible_headings = replace(edit @possible_headings, Map())
  if possible_headings.get(row.depth) is some(flag) { @flag_both(edit entry, flag) }
  match row.margin {
    :code(code) => entry.code = code
    :unreadable_code(text) => entry.flags.push(Flag { line, concern: :unreadable_code(text) })
    :empty | :prose => if @may_be_false_heading(row) {
      @flag_both(edit entry, Flag { line, concern: :taken_as_heading(row.description.text) })
    }
  }

  @drafts.push(Draft { entry, indent: row.indent })
  @is_in_aside = false
}

fn Reader.flag_both(edit self, edit next: Entry, flag: Flag) {
  @current().entry.flags.push(flag)
  next.flags.push(flag)
}

fn Reader.leave_out(edit self, row: Row) {
  // Titles above the first entry need no flag, but a code that's left out always does.
  may_be_entry = row.line.may_open_entry() or row.line.opening is :number
  if may_be_entry or @has_begun() and not @is_in_aside {
    flag = Flag { line: row.line.number, concern: :left_out(row.line.text()) }
    @current().entry.flags.push(flag)
    @flags_for_next.push(flag)
    for edit column in @current().columns { column.is_disturbed = true }
  }

  @is_in_aside = true
}

// A page may begin by repeating the entries that it's in the middle of. Those aren't new entries,
// and what follows them may still be the end of the last one.
fn Reader.drop_repeated_heading(edit self) {
  if not @has_entry() { return }
  at = @drafts.size - 1
  unmarked = @without_mark(at)
  is_marked = unmarked is not none
  if unmarked is some(text) { @drafts[at].entry.text = text }
  if at < @first_on_page { return }
  if not is_marked and (at != @first_on_page or @drafts[at].has_rate_text()) { return }

  original = @find_original(at, @drafts[at].entry, is_marked) else {
    if is_marked {
      edit entry = @drafts[at].entry
      entry.flags.push(Flag { line: entry.line, concern: :continues_nothing })
    }

    return
  }

  repeat = @drafts.remove(at)
  @flags_for_next.extend(repeat.entry.flags)
  @current().take_rest_from(repeat, is_same_entry: original == at - 1)
}

// A draft's text without its "(continued)". With no parentheses, that word is a mark only if the
// rest repeats an entry.
fn Reader.without_mark(self, at: Size) -> Text? {
  entry = @drafts[at].entry
  if wording.without_continued_mark(entry.text) is some(text) { return text }
  if at < @first_on_page { return none }
  text = try wording.before_continued_word(entry.text)
  if @find_original(at, Entry { ..entry, text }, true) is none { none } else { text }
}

// The entry, among those that are still open, that a draft at this position repeats.
fn Reader.find_original(self, at: Size, later: Entry, is_marked: Bool) -> Size? {
  var depth = Int.max_value()
  for earlier in reverse 1..at {
    entry = @drafts[earlier].entry
    if entry.depth >= depth { continue }

    if repeats(later, entry, is_marked) { return earlier }
    if entry.depth == 0 { break }
    depth = entry.depth
  }

  none
}

fn repeats(later: Entry, earlier: Entry, is_marked: Bool) -> Bool {
  has_same_words = later.depth == earlier.depth and wording.are_alike(later.text, earlier.text)
  if later.code is some(code) {
    return earlier.code?.digits == code.digits and (is_marked or has_same_words)
  }

  // Without its colon, this may be just the first line of a longer heading.
  has_same_words and (is_marked or earlier.code is none and later.text.ends_with(":"))
}

// Adds what was printed on the lines of a repeat. Beside a heading's, it may be anyone's.
fn Draft.take_rest_from(edit self, repeat: Draft, is_same_entry: Bool) {
  is_new_text = not wording.key(@entry.text).starts_with(wording.key(repeat.entry.text))
    and not wording.are_alike(@entry.text, repeat.entry.text)
  if is_same_entry and is_new_text {
    @entry.flags.push(Flag { line: repeat.entry.line, concern: :left_out(repeat.entry.text) })
  }

  @entry.rate_flags.extend(repeat.entry.rate_flags)
  have_columns_changed = @open_columns(repeat.rate_names)
  for at, printed in repeat.columns {
    if printed.pieces.is_empty() { continue }
    edit column = @columns[at]
    column.pieces.extend(printed.pieces)
    if printed.is_disturbed or have_columns_changed or not is_same_entry {
      column.is_disturbed = true
    }
  }
}

// Makes room for a rate in each of these columns. Returns whether the entry began under others, as
// then there's no telling which rate goes on in which.
fn Draft.open_columns(edit self, rate_names: [Text]) -> Bool {
  have_changed = not @columns.is_empty() and @rate_names != rate_names
  for at in @columns.size..rate_names.size {
    @columns.push(Printed {})
    @rate_names.push(rate_names[at])
  }

  have_changed
}

fn Draft.has_rate_text(self) -> Bool { @columns.any(column => not column.pieces.is_empty()) }

// Wrapped text starts near the entry's first word, but a title is centered.
fn Draft.flag_if_title(edit self, row: Row) {
  text = row.description.text
  if starts_with_capital(text) and row.indent.words - @indent.words >= wide_gap {
    @entry.flags.push(Flag { line: row.line.number, concern: :may_be_title(text) })
  }
}

fn Draft.add(edit self, row: Row, rate_names: [Text]) {
  wording.add_wrapped(edit @entry.text, row.description.text)
  if row.description.is_crowded {
    @entry.flags.push(Flag { line: row.line.number, concern: :crowded })
  }

  @add_rates(row, rate_names)
}

fn Draft.add_rates(edit self, row: Row, rate_names: [Text]) {
  for text in row.misplaced_rates {
    @entry.rate_flags.push(Flag { line: row.line.number, concern: :misplaced_rate(text) })
  }

  have_columns_changed = @open_columns(rate_names)
  for at, cell in row.rates {
    edit column = @columns[at]
    if cell.is_crowded { column.is_disturbed = true }
    if cell.text.is_empty() {
      column.has_empty_line = true
      continue
    }

    if column.pieces.is_empty() {
      column.starts_below_description = row.description.text.is_empty() and row.margin is :empty
    }

    if have_columns_changed { column.is_disturbed = true }
    column.pieces.push(cell.text)
  }
}

// A code with no words may be a number that ends the description above it.
fn flag_missing_descriptions(edit drafts: List<Draft>) {
  for at in 1..drafts.size {
    if not drafts[at].entry.text.is_empty() { continue }
    flag = Flag { line: drafts[at].entry.line, concern: :no_description }
    drafts[at].entry.flags.push(flag)
    if drafts[at].entry.code is not none { drafts[at - 1].entry.flags.push(flag) }
  }
}

// A heading has no rate, so what may be one beside it may be the next entry's.
fn pass_down_rate_flags(edit drafts: List<Draft>) {
  for at in reverse 1..drafts.size {
    flags = copy drafts[at - 1].entry.rate_flags
    if is_heading(drafts, at - 1) { drafts[at].entry.rate_flags.extend(flags) }
  }
}

// Whether the entry is one that goods aren't declared under, and which so has no rate.
fn is_heading(drafts: [Draft], at: Size) -> Bool {
  entry = drafts[at].entry
  entry.code is none or drafts.get(at + 1) is some(next) and next.entry.depth > entry.depth
}

// Returns an entry for each draft but the first.
fn settle_rates(drafts: [Draft]) -> List<Entry> {
  require not drafts.is_empty()
  claim result.size == drafts.size - 1
  claim every at, entry in result { is_settled(entry, drafts, at + 1) }

  column_count = drafts.map(draft => draft.columns.size).max() else 0
  columns = List.filled_by(column_count, column => rates.settle(column_of(drafts, column)))
  var entries = List<Entry>()
  for at in 1..drafts.size {
    own = List.filled_by(drafts[at].columns.size, column => columns[column][at])
    entries.push(with_rates(drafts, at, own))
  }

  entries
}

fn column_of(drafts: [Draft], column: Size) -> List<Printed> {
  claim result.size == drafts.size
  claim every at, draft in drafts {
    printed = draft.columns.get(column) else Printed {}
    result[at] == Printed { ..printed, is_beside_heading: is_heading(drafts, at) }
  }

  List.filled_by(drafts.size, at => {
    Printed {
      ..(drafts[at].columns.get(column) else Printed {}),
      is_beside_heading: is_heading(drafts, at),
    }
  })
}

// Whether an entry is its draft, with a duty for each column that has text beside it and no other.
// One that's uncertain has a flag which quotes it, and none of the draft's flags is lost.
spec fn is_settled(entry: Entry, drafts: [Draft], at: Int) -> Bool {
  draft = drafts.get(at) else return false
  Entry { ..entry, duties: [], rate_flags: [] }
      == Entry { ..draft.entry, duties: [], rate_flags: [] }
    and every flag in draft.entry.rate_flags { entry.rate_flags.has(flag) }
    and every duty in entry.duties {
      any column in 0..draft.columns.size { is_duty_of(duty, drafts, at, column) }
    }
    and every column, printed in draft.columns {
      printed.pieces.is_empty() or any duty in entry.duties { is_duty_of(duty, drafts, at, column) }
    }
    and every duty in entry.duties {
      if duty.rate is :uncertain(text, doubt) {
        entry.rate_flags.has(Flag { line: entry.line, concern: :uncertain_rate(text, doubt) })
      }
    }
}

// Whether a duty has a column's name, and just what `settle` made of the draft's own text there.
spec fn is_duty_of(duty: Duty, drafts: [Draft], at: Int, column: Int) -> Bool {
  drafts.get(at) is some(draft)
    and draft.columns.get(column) is some(printed)
    and draft.rate_names.get(column) == duty.column
    and is_text_of(duty.rate, printed)
    and rates.settle(column_of(drafts, column)).get(at) == duty.rate
}

// `own` has the draft's rate in each of its columns.
fn with_rates(drafts: [Draft], at: Size, own: [Rate]) -> Entry {
  proved require at < drafts.size and own.size == drafts[at].columns.size
  proved require every column, rate in own {
    is_text_of(rate, drafts[at].columns[column])
      and rates.settle(column_of(drafts, column)).get(at) == rate
  }

  claim is_settled(result, drafts, at)

  draft = drafts[at]
  line = draft.entry.line
  var duties = List<Duty>(), rate_flags = copy draft.entry.rate_flags
  for column, rate in own {
    if rate is :uncertain(text, doubt) {
      rate_flags.push(Flag { line, concern: :uncertain_rate(text, doubt) })
    }

    if rate is not :absent {
      name = draft.rate_names[column]
      twins_before = draft.rate_names[..column].count(each => wording.print_matches(each, name))
      duties.push(Duty { column: name, rate, twins_before })
    }
  }

  if duties.is_empty() and not own.is_empty() and not is_heading(drafts, at) {
    rate_flags.push(Flag { line, concern: :no_rate })
  }

  Entry { ..draft.entry, duties, rate_flags }
}
