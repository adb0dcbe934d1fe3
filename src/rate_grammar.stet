// Whether some text is a whole duty rate, or only the start or the end of one.
import unicode
import ./code { is_digit_group }
import ./lines { Line, cells_of, has_digit, starts_in_lower_case }

// These can neither start a rate nor end one.
const connectors: List<Text> = [
  "+", "&", "and", "or", "plus", "per", "min", "max", "minimum", "maximum", "but", "not", "than",
  "of", "on", "the", "to", "for", "from", "in", "with", "is", "whichever", "ad", "until",
]

// An amount comes after these.
const joining_words: List<Text> = [
  "or", "plus", "less", "minus", "min", "max", "least", "exceeding", "over", "than",
]

// These start a rate even in lower case.
const opening_words: List<Text> = [
  "free", "nil", "zero", "none", "exempt", "prohibited", "suspended", "see", "n/a",
]

const units: List<Text> = [
  "kg", "kgm", "g", "t", "tonne", "l", "hl", "litre", "liter", "m", "net", "each",
]

const currencies: List<Text> = [
  "eur", "usd", "gbp", "chf", "cad", "aud", "jpy", "inr", "rs", "€", "$", "£", "¥", "¢",
]

fn is_one_of(word: Str, list: [Text]) -> Bool {
  list.has(unicode.lower(word.trim_chars(ascii_set(".,"))))
}

fn is_number(word: Str) -> Bool { is_digit_group(word.replace(",", ".")) }

// Whether the text can only be the rest of a rate that began earlier.
pub fn continues_a_rate(text: Str) -> Bool {
  words = text.words().list()
  first = words.first() else return false
  (stem, per_unit) = first.cut('/')
  if is_one_of(first, opening_words) or first == "The" { return false }
  if is_one_of(stem, currencies) {
    return per_unit is not none or not (words.get(1) is some(amount) and starts_with_digit(amount))
  }

  first.bytes[0] is '+' | '/' | '%' | '(' | ')'
    or starts_in_lower_case(first)
    or is_one_of(first, connectors)
    or is_one_of(stem, units)
    or per_unit is not none
      and stem.chars.all(unicode.is_letter)
      and not is_one_of(stem, opening_words)
    or first.starts_with("000")  // as in "€/1 000 p/st"
    or text.cut('(').0.has(')')
}

// Whether the text can only be a rate that has more to come.
pub fn is_unfinished(text: Str) -> Bool {
  words = text.words().list()
  last = words.last() else return false
  before_last = words.get(words.size - 2) else ""
  is_currency = is_one_of(last, currencies) or last.ends_with("$") and not has_digit(last)
  is_currency_code = last.size == 3 and last.bytes.all(byte => byte is 'A'..='Z') and last != "NIL"

  // "5% or KES" and "5% or 200" lack half of an amount, but "2 € MAX 4.6" ends in a percentage.
  is_half_an_amount = is_currency_code or is_number(last) and text.has('%')
  last.bytes[last.size - 1] is '+' | '/' | ',' | ';'
    or last.ends_with("/100")
    or text.count("(") > text.count(")")
    or is_one_of(last, connectors)
    or is_one_of(last, joining_words) and before_last is not ("is" | "the" | "or" | "and")
    or is_currency and not is_number(before_last)
    or is_half_an_amount and is_one_of(before_last, joining_words)
    or is_number(last) and (before_last.ends_with("/") or is_one_of(before_last, ["+", "per"]))
}

// Whether the text starts as a rate with a figure does, and not as a label or a year does.
pub fn starts_with_amount(text: Str) -> Bool {
  if text.size == 4 and text.bytes.all(byte => byte.is_digit()) { return false }
  (currency, figure) = unicode.split_prefix_where(text, char => not char.is_digit())
  not figure.is_empty() and (currency.is_empty() or is_one_of(currency.trim(), currencies))
}

pub fn is_decimal(text: Str) -> Bool { is_number(text) and text.count(".") + text.count(",") == 1 }

// Whether the text is a rate, and can't be a title or a whole number of any other kind.
pub fn is_plainly_a_rate(text: Str) -> Bool {
  has_currency = unicode
    .split_where(text, char => char.is_digit() or char is ' ' | '/')
    .any(word => is_one_of(word, currencies))
  is_one_of(text, opening_words)
    or text.has('%')
    or has_currency and has_digit(text)
    or is_decimal(text)
}

// A decimal doesn't count, since a page may be numbered like 28.1.
pub fn has_rate_cell(line: Line) -> Bool {
  cells_of(line.words).any(cell => is_plainly_a_rate(cell.text) and not is_decimal(cell.text))
}

fn starts_with_digit(text: Str) -> Bool { text.get(0) is some(byte) and byte.is_digit() }
