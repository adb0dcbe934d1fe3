// What the words of a description say, apart from how they were printed.
import unicode
import ./characters { has_digit, is_dash }

pub table Role    | is_other: Bool | is_named: Bool {
  named           | false          | true   // Horses
  other           | true           | false  // Other
  qualified_other | true           | true   // Other, of cotton
}

pub fn role(description: Str) -> Role {
  lower = unicode.lower(unpunctuated(description))
  (first_word, rest) = unicode.split_prefix_where(lower.trim_prefix("all "), unicode.is_letter)
  if first_word is not ("other" | "others") or ends_otherwise(rest) { return :named }
  if rest.trim_chars(ascii_set(" ,")).words().first() == "than" { return :named }
  if has_only_marks(rest) { :other } else { :qualified_other }
}

// Whether this is the rest of "Otherwise", split at the end of a line. Wrapping mustn't turn that
// name into an Other.
fn ends_otherwise(rest: Str) -> Bool {
  (dashes, after) = unicode.split_prefix_where(rest, is_dash)
  not dashes.is_empty() and unicode.split_prefix_where(after.trim(), unicode.is_letter).0 == "wise"
}

// The one character that stands for each style of a quotation mark or a dash.
fn in_plain_style(char: Char) -> Char {
  match char {
    '‘' | '’' => '\''
    '“' | '”' => '"'
    '‐' | '‑' | '–' | '—' | '−' => '-'
    else => char
  }
}

// Drops all of the punctuation at the end, even an abbreviation's dot.
fn unpunctuated(description: Str) -> Str {
  unicode.split_suffix_where(
    description,
    char => char is (' ' | ':' | '.' | ';' | ',') or is_dash(char),
  ).0
}

// Such as ": (1)" or " (a)", which say nothing of the goods.
fn has_only_marks(text: Str) -> Bool {
  text.split('(').all(part => {
    after_letter = if part.get(1) == ')' { part[1..] } else { part }
    after_letter.chars.all(is_part_of_a_mark)
  })
}

fn is_part_of_a_mark(char: Char) -> Bool {
  char is ('0'..='9' | '⁰'..='⁹' | '¹' | '²' | '³' | '*' | '†' | '‡')
    or char is (')' | '[' | ']' | '/' | ':' | ' ')
}

// Adds the next line of a wrapped description. A hyphen at the break is kept, since nothing tells
// "pure-bred" from "ani-mals".
pub fn add_wrapped(edit description: Text, line: Str) {
  if line.is_empty() { return }
  if description.ends_with("\u{ad}") {
    _ = description.pop()
  } else if not description.is_empty() and not is_split_word(description, line) {
    description.add(" ")
  }

  description.add(line)
}

fn is_split_word(before: Str, after: Str) -> Bool {
  (stem, hyphens) = unicode.split_suffix_where(before, is_hyphen)
  not hyphens.is_empty()
    and not stem.ends_with(" ")
    and after.cut(' ').0 is not ("and" | "or")  // as in "heat- or sound-insulating"
}

fn is_hyphen(char: Char) -> Bool { char is '-' | '‐' | '‑' }

// Drops the colon or full stop that ends a printed entry, but not the dot of "n.e.s." or "etc."
pub fn without_closing_mark(description: Str) -> Str {
  bare = description.trim_end_chars(ascii_set(": "))
  sentence = bare.strip_suffix(".") else return bare
  last_word = sentence.words().last() else return bare
  is_abbreviation = last_word is ("etc" | "spp")
    or last_word.has('.') and not last_word.bytes[last_word.size - 1].is_digit()
  if is_abbreviation { bare } else { sentence }
}

fn says_continued(word: Str) -> Bool {
  word.lower_ascii().trim_suffix(".") is ("continued" | "cont" | "con" | "contd" | "cont'd"
    | "cont‘d" | "cont’d" | "concluded")
}

// The description without its "(continued)", or none if it has no such mark.
pub fn without_continued_mark(description: Str) -> Text? {
  (before, rest) = description.cut_last('(')
  (mark, after) = (try rest).cut(')')
  if not says_continued(mark) { return none }
  "{before.trim()}{try after}".trim()
}

// The words before a last one such as "Continued", however that's set off. It may be no mark at
// all, as in "for continued".
pub fn before_continued_word(description: Str) -> Str? {
  (before, word) = unicode.split_suffix_where(
    description.trim_end_chars(ascii_set(" :.]")),
    char => unicode.is_letter(char) or in_plain_style(char) == '\'',
  )
  if says_continued(word) { unpunctuated(before.trim_suffix("[")) } else { none }
}

// What's left of a description when case, spacing, dashes after a letter, closing punctuation and
// the style of quotation marks and dashes are set aside. Those change when a schedule is set again.
// A minus sign or a decimal point isn't set aside.
pub fn key(description: Str) -> Text {
  var kept = "", follows_letter = false
  for printed in unicode.name_key(unpunctuated(description)).chars {
    char = in_plain_style(printed)
    if char == '-' and follows_letter or char is '\u{ad}' { continue }
    if char != ' ' { kept.push_char(char) }
    follows_letter = unicode.is_letter(char)
  }

  kept
}

// The key of a description that ends in footnote marks, with their numbers set aside. It's none if
// there are no marks. After a word with a digit, as in "Article 5(2)", a bracket is no mark.
pub fn unnumbered_key(description: Str) -> Text? {
  var stem = unpunctuated(description), mark_count = 0
  while before_bracketed_number(stem) is some(before) {
    stem = before
    mark_count += 1
  }

  if mark_count == 0 or has_digit(try stem.words().last()) { return none }
  key(stem + "(0)".repeat(mark_count))
}

// The text before a last bracket that holds one or two digits.
fn before_bracketed_number(text: Str) -> Str? {
  (before, inside) = (try text.trim_end().strip_suffix(")")).cut_last('(')
  digits = (try inside).trim()
  if digits.size <= 2 and digits.parse_digits(10) is not none { before } else { none }
}

// Whether two descriptions differ only in how they're set and how their marks are numbered. It
// takes both keys, since "80 kg (1)" has a mark, and the same words set as "80kg (1)" have none.
pub fn are_alike(a: Str, b: Str) -> Bool {
  key(a) == key(b) or unnumbered_key(a) is some(words) and unnumbered_key(b) == words
}

// Whether two rates, or two columns' names, differ only in case and spacing. A dash or a closing
// mark counts here, unlike in a description.
pub fn print_matches(a: Str, b: Str) -> Bool {
  a == b or unicode.name_key(a).replace(" ", "") == unicode.name_key(b).replace(" ", "")
}
