// Printed lines, as words at known columns. Each is taken apart once, as it's read.
//
// The columns aren't known yet, so there are two ways to ask whether a line starts an entry:
// - To measure the columns or the entry from it, go by what it plainly is. That's `opening`,
//   `plainly_opens_entry` and `after_digits`, which pass over a misprinted row.
// - Before dropping it with titles, notes or labels, go by what it may be. That's `may_have_code`,
//   `may_open_entry` and `after_code`, which take a misprinted row for a row.
import unicode
import ./characters { has_digit, is_dash, starts_with_capital, starts_with_dash, starts_with_minus }
import ./code { Code, apparent_heading, digit_like, is_digit_group, without_marks }
import ./dates { is_year }
import ./rate_grammar { is_decimal, is_plainly_a_rate }
import ./spans { Span, cells_of, past_dashes, text_of }

pub type Line {
  pub readonly number: Int,
  pub readonly words: List<Span>,
  pub readonly opening: Opening,
  pub readonly digit_groups: Size,  // how many of the first words are just digits and dots

  // If it may have a code, even one that can't be read, how many words come before its dashes.
  code_size: Size?,

  // If it's only years or dates, and stands where a header's labels would, which side it's on.
  // See dated_labels.stet.
  pub dated_label: Side? = none,
}

// What a line plainly starts with.
pub type Opening =
  | code(Code)
  // It could be read as a code, but may be text, as "2027 Edition" or "03.01 or 03.02" is.
  | number
  | dash  // A minus sign isn't one.
  | text

pub type Side = above | below

const tab_width = 8

// A longer run of dashes, with nothing beside it, is a ruled line and not a depth.
const min_rule_width = 8

// Borders and dot leaders count as space, and a ruled line has no words.
pub fn Line.read(number: Int, text: Str) -> Line {
  var words = List<Span>(), column = 0
  for char in blank_out_leaders(text).chars {
    width = if char == '\t' { tab_width - column % tab_width } else { unicode.char_width(char) }
    if not is_spacing(char) {
      if words.last()?.end != column { words.push(Span { start: column, end: column, text: "" }) }
      edit word = words[words.size - 1]
      word.text.push_char(char)
      word.end += width
    }

    column += width
  }

  words.retain(word => word.text != ".")  // These are left by a leader such as ". . . ."
  if is_rule(words) { words.clear() }
  Line(number, words)
}

pub fn Line.new(number: Int, take words: List<Span>) -> Line {
  opening = opening_of(words)
  (digit_groups, code_size) = (count_digit_groups(words), possible_code_size(words, opening))
  Line { number, words, opening, digit_groups, code_size }
}

fn is_spacing(char: Char) -> Bool {
  char.is_space() or char.is_unsafe_to_print() or char is '|' | '│' | '┃' | '║' | '\u{feff}'
}

fn blank_out_leaders(text: Str) -> Text {
  var blanked = "", rest = text
  while not rest.is_empty() {
    (before, from_dots) = unicode.split_prefix_where(rest, char => not is_dot(char))
    (dots, after) = unicode.split_prefix_where(from_dots, is_dot)
    blanked.add(before)
    if dots is ("." | "·") { blanked.add(dots) } else { blanked.add(" ".repeat(dots.char_count())) }
    rest = after
  }

  blanked
}

fn is_dot(char: Char) -> Bool { char is '.' | '·' | '…' }

fn is_rule(words: [Span]) -> Bool {
  words.sum(word => word.end - word.start) >= min_rule_width
    and words.all(
      word => word.text.chars.all(char => is_dash(char) or char is '=' | '_' | '+' | '─'..='╿')
    )
}

pub fn Line.is_blank(self) -> Bool { @words.is_empty() }
pub fn Line.text(self) -> Text { text_of(@words) }

pub fn Line.ends_in_dash(self) -> Bool { @text().chars.last() is some(char) and is_dash(char) }

pub fn Line.plainly_opens_entry(self) -> Bool { @opening is (:code(_) | :dash) }

// The words after the groups of digits, which are the whole of a plain code.
pub fn Line.after_digits(self) -> [Span] { @words[@digit_groups..] }

// Whether the line may have a code, even one that can't be read or stands alone.
pub fn Line.may_have_code(self) -> Bool { @code_size is not none and @dated_label is none }

pub fn Line.may_open_entry(self) -> Bool { @plainly_opens_entry() or @may_have_code() }

// The words after all that may be part of a code. That takes in its marks, and so also a first word
// such as "3rd".
pub fn Line.after_code(self) -> [Span] {
  if @may_have_code() and @code_size is some(size) { @words[size..] } else { @words[..] }
}

// The first cell after any such code and any dashes.
pub fn Line.description(self) -> Span? { cells_of(past_dashes(@after_code())).first() }

// The chapter of the code that the line has before its description, even one that can't be read.
pub fn Line.apparent_chapter(self) -> List<u8>? {
  if @opening is :code(code) { return code.chapter() }
  if not @may_have_code() or @code_size == 0 or @after_code().is_empty() { return none }
  (try apparent_heading(@text())).first_items(2)
}

// For a row that only the columns show to be one, with this many words where its code would be.
pub fn Line.take_as_row(edit self, code_size: Size) { @code_size = code_size }

fn opening_of(words: [Span]) -> Opening {
  if plain_code(words) is some(code) { return :code(code) }
  first = (words.first() else return :text).text
  if starts_with_dash(first) and not starts_with_minus(first) { return :dash }
  if Code.read(first) is none { :text } else { :number }
}

fn count_digit_groups(words: [Span]) -> Size {
  words.find_where(word => not is_digit_group(word.text)) else words.size
}

// A code is plain if what follows it is set as a description is, and not as a sentence goes on.
fn plain_code(words: [Span]) -> Code? {
  groups = count_digit_groups(words)
  if groups == 0 { return none }
  code = try code_of(words[..groups])
  next = try words.get(groups)
  if starts_with_dash(next.text) { return code }

  is_apart = next.start - words[groups - 1].end > 1
  is_code = if is_year(code.printed) {
    is_apart and (words[words.size - 1].text.ends_with(":") or has_rate_cell(words))
  } else {
    is_apart or starts_with_capital(next.text)
  }

  if is_code { code } else { none }
}

// How many of the first words are a code and its marks, if they'd be one with its misprints mended.
fn possible_code_size(words: [Span], opening: Opening) -> Size? {
  size = words.find_where(word => not is_code_like(word.text)) else words.size
  if opening is :code(_) { return size }
  if size == 0 { return none }

  mended = (try mend_code(words[..size])) + words[size..]
  is_code =
    plain_code(mended) is not none or code_of(mended) is some(code) and not is_year(code.printed)
  if is_code { size } else { none }
}

fn is_code_like(word: Str) -> Bool { has_digit(word) or without_marks(word).is_empty() }

// The words with no marks, and with a digit for each letter that may be one. It's none if they
// start with a bracket, as a footnote does.
fn mend_code(words: [Span]) -> List<Span>? {
  var mended = List<Span>()
  for word in words {
    digits = without_marks(word.text)
      .cut('(').0.chars
      .map(char => if digit_like(char) is not none { "0" } else { "{char}" })
      .join("")
    if not digits.is_empty() {
      mended.push(Span { ..word, text: digits })
    } else if edit mended.last() is some(last) {
      last.end = word.end
    } else if word.text.starts_with("(") {
      return none
    }
  }

  mended
}

// Reads the code that some words make. A heading may be printed before its only subheading, as in
// "02.05  0205.00", and then the code is the subheading.
pub fn code_of(words: [Span]) -> Code? {
  if words is [only] { return Code.read(only.text) }
  if cells_of(words) is [first, second]
      and Code.read(first.text) is some(heading)
      and Code.read(second.text) is some(subheading)
      and heading.covers(subheading) {
    return subheading
  }

  Code.read(text_of(words))
}

// A decimal doesn't count, since a page may be numbered like 28.1.
pub fn has_rate_cell(words: [Span]) -> Bool {
  cells_of(words).any(cell => is_plainly_a_rate(cell.text) and not is_decimal(cell.text))
}
