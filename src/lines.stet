// Printed lines, as words at known columns.
import unicode
import ./characters { has_digit, is_dash, starts_with_capital, starts_with_dash, starts_with_minus }
import ./code { Code, apparent_heading, digit_like, is_digit_group, without_marks }
import ./dates { is_year }
import ./rate_grammar { is_decimal, is_plainly_a_rate }
import ./spans { Span, cells_of, text_of }

pub data Line {
  number: Int,
  words: List<Span>,

  // If only the columns show that this is a row, how many of its words are left of the description.
  margin_size: Size? = none,

  // If it's only years or dates, and stands where a header's labels would, which side it's on.
  dated_label: Side? = none,
}

pub type Side = above | below

const tab_width = 8

// A longer run of dashes, with nothing beside it, is a ruled line and not a depth.
const min_rule_width = 8

// Borders and dot leaders count as space, and a ruled line has no words.
pub fn Line.read(number: Int, text: Str) -> Line {
  var words = List<Span>(), column = 0
  for char in blank_out_leaders(text).chars {
    width = if char == '\t' { tab_width - column % tab_width } else { unicode.char_width(char) }
    if not is_spacing(char) {
      if words.last()?.end != column { words.push(Span { start: column, end: column, text: "" }) }
      edit word = words[words.size - 1]
      word.text.push_char(char)
      word.end += width
    }

    column += width
  }

  words.retain(word => word.text != ".")  // These are left by a leader such as ". . . ."
  Line { number, words: if is_rule(words) { [] } else { words } }
}

fn is_spacing(char: Char) -> Bool {
  char.is_space() or char.is_unsafe_to_print() or char is '|' | '│' | '┃' | '║' | '\u{feff}'
}

fn blank_out_leaders(text: Str) -> Text {
  var blanked = "", rest = text
  while not rest.is_empty() {
    (before, from_dots) = unicode.split_prefix_where(rest, char => not is_dot(char))
    (dots, after) = unicode.split_prefix_where(from_dots, is_dot)
    blanked.add(before)
    if dots is ("." | "·") { blanked.add(dots) } else { blanked.add(" ".repeat(dots.char_count())) }
    rest = after
  }

  blanked
}

fn is_dot(char: Char) -> Bool { char is '.' | '·' | '…' }

fn is_rule(words: [Span]) -> Bool {
  words.sum(word => word.end - word.start) >= min_rule_width
    and words.all(
      word => word.text.chars.all(char => is_dash(char) or char is '=' | '_' | '+' | '─'..='╿')
    )
}

pub fn Line.is_blank(self) -> Bool { @words.is_empty() }
pub fn Line.text(self) -> Text { text_of(@words) }

pub fn Line.ends_in_dash(self) -> Bool { @text().chars.last() is some(char) and is_dash(char) }

// How many of the first words are groups of digits.
pub fn Line.digit_groups(self) -> Size {
  @words.find_where(word => not is_digit_group(word.text)) else @words.size
}

// The words after any code and dashes.
pub fn Line.after_dashes(self) -> [Span] {
  rest = @words[@digit_groups()..]
  rest[rest.find_where(word => not word.text.chars.all(is_dash)) else rest.size..]
}

pub fn Line.starts_with_code(self) -> Bool {
  @words.first() is some(word) and Code.read(word.text) is not none
}

// Reads the code that some words make. A heading may be printed before its only subheading, as in
// "02.05  0205.00", and then the code is the subheading.
pub fn code_of(words: [Span]) -> Code? {
  if words is [only] { return Code.read(only.text) }
  if cells_of(words) is [first, second]
      and Code.read(first.text) is some(heading)
      and Code.read(second.text) is some(subheading)
      and heading.covers(subheading) {
    return subheading
  }

  Code.read(text_of(words))
}

// The code that the line starts with, judged without knowing the columns. So it takes neither
// "2027 Edition" nor "03.01 or 03.02", as the text around a table may have those.
pub fn Line.apparent_code(self) -> Code? {
  groups = @digit_groups()
  if groups == 0 { return none }
  code = try code_of(@words[..groups])
  next = try @words.get(groups)
  if starts_with_dash(next.text) { return code }

  is_apart = next.start - @words[groups - 1].end > 1
  is_code = if is_year(code.printed) {
    is_apart and (@text().ends_with(":") or has_rate_cell(self))
  } else {
    is_apart or starts_with_capital(next.text)
  }

  if is_code { code } else { none }
}

// Whether the line looks like the first of an entry, judged without knowing the columns.
pub fn Line.appears_to_open_entry(self) -> Bool {
  @apparent_code() is not none
    or @words.first() is some(word)
      and starts_with_dash(word.text)
      and not starts_with_minus(word.text)
}

// Whether the line may be the first of an entry, even if its code can't be read or stands alone.
// Such a line mustn't be dropped with whatever is around it.
pub fn Line.may_open_entry(self) -> Bool { @appears_to_open_entry() or @may_have_code() }

pub fn Line.may_have_code(self) -> Bool {
  if @dated_label is not none { return false }
  if @margin_size is not none or @apparent_code() is not none { return true }

  size = @code_like_words()
  if size == 0 { return false }

  var words = List<Span>()
  for word in @words[..size] {
    digits = without_marks(word.text)
      .cut('(').0.chars
      .map(char => if digit_like(char) is not none { "0" } else { "{char}" })
      .join("")
    if not digits.is_empty() {
      words.push(Span { ..word, text: digits })
    } else if edit words.last() is some(last) {
      last.end = word.end
    } else if word.text.starts_with("(") {
      return false  // A footnote starts so.
    }
  }

  mended = Line { number: @number, words: words + @words[size..] }
  mended.apparent_code() is not none
    or code_of(mended.words) is some(code) and not is_year(code.printed)
}

// How many of the first words could be parts of a code, or its marks.
fn Line.code_like_words(self) -> Size {
  @words.find_where(word => not has_digit(word.text) and not without_marks(word.text).is_empty())
    else @words.size
}

// The words after any code, even one that can't be read.
pub fn Line.after_code(self) -> [Span] {
  if not @may_have_code() { return @words[..] }
  @words[@margin_size else @code_like_words()..]
}

// The first cell after any such code and any dashes.
pub fn Line.description(self) -> Span? {
  words = @after_code()
  cells_of(words[try words.find_where(word => not word.text.chars.all(is_dash))..]).first()
}

// The chapter of the code that the line has before its description, even one that can't be read.
pub fn Line.apparent_chapter(self) -> List<u8>? {
  if @apparent_code() is some(code) { return code.chapter() }
  if not @may_have_code() or @margin_size == 0 or @after_code().is_empty() { return none }
  (try apparent_heading(@text())).first_items(2)
}

// A decimal doesn't count, since a page may be numbered like 28.1.
pub fn has_rate_cell(line: Line) -> Bool {
  cells_of(line.words).any(cell => is_plainly_a_rate(cell.text) and not is_decimal(cell.text))
}
