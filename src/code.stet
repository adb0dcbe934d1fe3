// Tariff codes. They're text and never numbers, so that they keep their leading zeros.
import unicode

// A heading, such as 0101 or 01.01, is the shortest code.
const min_digits = 4

pub type Code {
  pub readonly printed: Text,
  pub readonly digits: List<u8>,  // Two codes are the same if these are, however they're printed.
}

// Reads a code such as "0101.21.00" or "0101 21 00".
pub fn Code.read(text: Str) -> Code? {
  claim if result is some(code) {
    code.printed == text and code.digits == text.bytes.filter(byte => byte.is_digit())
  }

  // A shorter first group is something else, such as a row number.
  (first_group, _) = text.cut(' ')
  if first_group.replace(".", "").size < min_digits { return none }
  if not text.words().all(is_digit_group) { return none }
  Code { printed: text, digits: text.bytes.filter(byte => byte.is_digit()) }
}

// Whether a word could be a code or a part of one.
pub fn is_digit_group(word: Str) -> Bool {
  word.split('.').all(part => not part.is_empty() and part.bytes.all(byte => byte.is_digit()))
}

// The digit that a scanner may have taken for this letter.
pub table digit_like(char: Char) -> Char? {
  'O' or 'o' => '0'
  'I' or 'l' => '1'
  'Z'        => '2'
  'S'        => '5'
  'B'        => '8'
  else       => none
}

// The text without an "ex" before it, or signs such as * at either end.
pub fn without_marks(text: Str) -> Str {
  bare = unicode.trim_where(text, is_mark)
  if not bare.first_bytes(2).equals_no_case_ascii("ex") { return bare }
  unicode.trim_where(bare[2..].trim_prefix("."), is_mark)
}

fn is_mark(char: Char) -> Bool {
  char is (' ' | '*' | '†' | '‡' | '#' | '¹' | '²' | '³' | '⁴'..='⁹')
}

// The first four digits that an unreadable code seems to have, as "O1.01" and "ex 0101" do. It's
// none unless those of the chapter can be made out.
pub fn apparent_heading(text: Str) -> List<u8>? {
  (first_group, _) = without_marks(text).trim_chars(ascii_set(" ([*")).cut(' ')
  mended = first_group.replace(".", "").chars.map(char => "{digit_like(char) else char}").join("")
  heading = try mended.bytes.slice(0, min_digits)
  if heading[..2].all(byte => byte.is_digit()) { heading } else { none }
}

pub fn Code.chapter(self) -> [u8] { @digits.first_items(2) }
pub fn Code.heading(self) -> [u8] { @digits.first_items(4) }

// Whether this is the code that someone typed, or a longer one, with any dots and spaces.
pub fn Code.starts_with(self, typed: Str) -> Bool {
  start = typed.replace(".", "").replace(" ", "")
  not start.is_empty() and @digits.starts_with(start)
}

// Whether `other` is numbered as a subdivision of this code. Some schedules pad every code with
// pairs of zeros, which subdivide nothing.
pub fn Code.covers(self, other: Code) -> Bool {
  var stem = @digits[..]
  while stem.size > min_digits and stem.ends_with("00") { stem = stem[..stem.size - 2] }

  // A one-dash subheading, such as 0101.20, covers 0101.21 to 0101.29.
  if stem.size > min_digits and stem.ends_with("0") { stem = stem[..stem.size - 1] }
  other.digits.starts_with(stem)
}
