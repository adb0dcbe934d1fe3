// Recognizes single lines of what's printed around a table, which printers call furniture. The
// passes that erase it are listed in pages.stet.
import unicode
import ./characters { is_dash, is_in_capitals, starts_in_lower_case, starts_with_dash }
import ./lines { Line, has_rate_cell }
import ./rate_grammar { continues_a_rate }

// What stays the same in a running head or foot, from page to page. It's none for a line that's
// more likely a part of an entry.
pub fn running_text(line: Line) -> Text? {
  text = line.text()
  if line.may_open_entry() or starts_in_lower_case(text) or continues_a_rate(text) { return none }

  if text.ends_with(":") or text.has('%') or text.has('/') and text.bytes[0].is_digit() {
    return none
  }

  if chapter_title(line) is not none { return none }  // Its number matters.

  letters = unicode.split_where(text, char => not unicode.is_letter(char)).join("")
  if letters.is_empty() { none } else { letters }
}

// What two printings of one title or label have in common.
pub fn title_key(line: Line) -> Text { running_text(line) else line.text() }

// Reads "3" or "- 3 -".
pub fn page_number(line: Line) -> Int? {
  if line.words.size > 3 { return none }
  [word] = line.words.filter(each => not each.text.chars.all(is_dash)) else return none
  digits = unicode.trim_where(word.text, is_dash)
  is_balanced = line.text().chars.filter(is_dash).size is (0 | 2)
    and line.text().ends_with(digits) == line.text().starts_with(digits)
  if is_balanced and not digits.starts_with("0") { digits.parse_digits(10) } else { none }
}

// The digits that start the codes of the chapter which this line is the title of.
pub fn chapter_title(line: Line) -> List<u8>? {
  [word, number, ..] = line.words[..] else return none
  if word.text is not ("Chapter" | "CHAPTER") { return none }
  (try number.text.trim_end_chars(ascii_set(".:")).parse_digits(10)).zero_pad(2).into_bytes()
}

pub fn reads_as_title(line: Line) -> Bool {
  (running_text(line) is not none or page_number(line) is not none)
    and not has_rate_cell(line.words)
}

// The Roman numeral that starts a line in capitals. An abbreviation such as "C.I.F." isn't one.
pub fn numeral_of(line: Line) -> Text? {
  (numeral, some(rest)) = (try line.words.first()).text.cut('.') else return none
  is_set_off = rest.is_empty()
    or starts_with_dash(rest)
    or unicode.split_prefix_where(rest, unicode.is_letter).0.size >= 3
  if is_set_off and is_roman(numeral) and is_in_capitals(line.text()) { numeral } else { none }
}

const roman_digits: List<List<Text>> = [
  ["MMM", "MM", "M"],
  ["CM", "DCCC", "DCC", "DC", "D", "CD", "CCC", "CC", "C"],
  ["XC", "LXXX", "LXX", "LX", "L", "XL", "XXX", "XX", "X"],
  ["IX", "VIII", "VII", "VI", "V", "IV", "III", "II", "I"],
]

fn is_roman(word: Str) -> Bool {
  var rest = word
  for place in roman_digits {
    if place.first_where(digit => rest.starts_with(digit)) is some(digit) {
      rest = rest[digit.size..]
    }
  }

  rest.is_empty() and not word.is_empty()
}
