// Whether some text is a whole duty rate, or only the start or the end of one.
import unicode
import ./characters { has_digit, starts_in_lower_case }
import ./code { is_digit_group }

// These can neither start a rate nor end one.
const connectors: List<Text> = [
  "+", "&", "and", "or", "plus", "per", "min", "max", "minimum", "maximum", "but", "not", "than",
  "of", "on", "the", "to", "for", "from", "in", "with", "is", "whichever", "ad", "until",
]

// An amount comes after these.
const joining_words: List<Text> = [
  "or", "plus", "less", "minus", "min", "max", "least", "exceeding", "over", "than",
]

// A year or a date may come after these, though a rate that ends in one isn't taken as unfinished.
const words_before_dates: List<Text> = [
  "till", "before", "after", "through", "during", "since", "by", "end", "year", "january",
  "february", "march", "april", "may", "june", "july", "august", "september", "october", "november",
  "december", "jan", "feb", "mar", "apr", "jun", "jul", "aug", "sep", "sept", "oct", "nov", "dec",
]

const words_for_no_duty: List<Text> = ["free", "nil", "zero", "exempt"]

// These start a rate even in lower case.
const opening_words: List<Text> =
  words_for_no_duty + ["none", "prohibited", "suspended", "see", "n/a"]

const units: List<Text> = [
  "kg", "kgm", "g", "t", "tonne", "l", "hl", "litre", "liter", "m", "net", "each",
]

const currencies: List<Text> = [
  "eur", "usd", "gbp", "chf", "cad", "aud", "jpy", "inr", "rs", "€", "$", "£", "¥", "¢",
]

fn is_one_of(word: Str, list: [Text]) -> Bool {
  list.has(unicode.lower(word.trim_chars(ascii_set(".,"))))
}

pub fn is_connector(word: Str) -> Bool { is_one_of(word, connectors) }

fn is_number(word: Str) -> Bool { is_digit_group(word.replace(",", ".")) }

// Whether the text can only be the rest of a rate that began earlier.
pub fn continues_a_rate(text: Str) -> Bool {
  words = text.words().list()
  first = words.first() else return false
  (stem, per_unit) = first.cut('/')
  if is_one_of(first, opening_words) or first == "The" { return false }
  if is_one_of(stem, currencies) {
    return per_unit is not none or not (words.get(1) is some(amount) and starts_with_digit(amount))
  }

  first.bytes[0] is '+' | '/' | '%' | '(' | ')'
    or starts_in_lower_case(first)
    or is_one_of(first, connectors)
    or is_one_of(stem, units)
    or per_unit is not none
      and stem.chars.all(unicode.is_letter)
      and not is_one_of(stem, opening_words)
    or first.starts_with("000")  // as in "€/1 000 p/st"
    or text.cut('(').0.has(')')
}

// Whether the text can only be a rate that has more to come.
pub fn is_unfinished(text: Str) -> Bool {
  words = text.words().list()
  last = words.last() else return false
  before_last = words.get(words.size - 2) else ""
  is_currency = is_one_of(last, currencies) or last.ends_with("$") and not has_digit(last)
  is_currency_code = last.size == 3 and last.bytes.all(byte => byte is 'A'..='Z') and last != "NIL"

  // "5% or KES" and "5% or 200" lack half of an amount, but "2 € MAX 4.6" ends in a percentage.
  is_half_an_amount = is_currency_code or is_number(last) and text.has('%')
  last.bytes[last.size - 1] is '+' | '/' | ',' | ';'
    or last.ends_with("/100")
    or text.count("(") > text.count(")")
    or is_one_of(last, connectors)
    or is_one_of(last, joining_words) and before_last is not ("is" | "the" | "or" | "and")
    or is_currency and not is_number(before_last)
    or is_half_an_amount and is_one_of(before_last, joining_words)
    or is_number(last) and (before_last.ends_with("/") or is_one_of(before_last, ["+", "per"]))
}

// Whether the text ends as an amount does, so that no year or date could be the rest of it.
pub fn ends_in_amount(text: Str) -> Bool {
  words = text.words().list()
  last = words.last() else return false
  is_amount(last)
    or last.bytes[last.size - 1] is '+' | ')'
    or last.has('/') and not last.ends_with("/")
    or is_one_of(last, units)
    or is_one_of(last, currencies)
    or words.get(words.size - 2) == "per"
}

// Whether the text ends as "5% to May" or "5% to 31.12." does.
pub fn leads_to_date(text: Str) -> Bool {
  last = text.words().last() else return false
  is_one_of(last, words_before_dates) or last.strip_suffix(".") is some(day) and is_decimal(day)
}

// Whether the text starts as a rate with a figure does, and not as a label or a year does.
pub fn starts_with_amount(text: Str) -> Bool {
  if text.size == 4 and text.bytes.all(byte => byte.is_digit()) { return false }
  (currency, figure) = unicode.split_prefix_where(text, char => not char.is_digit())
  not figure.is_empty() and (currency.is_empty() or is_one_of(currency.trim(), currencies))
}

pub fn is_decimal(text: Str) -> Bool { is_number(text) and text.count(".") + text.count(",") == 1 }

// Whether the text is a rate, and can't be a title or a whole number of any other kind.
pub fn is_plainly_a_rate(text: Str) -> Bool {
  is_one_of(text, opening_words)
    or text.has('%')
    or has_currency(text) and has_digit(text)
    or is_decimal(text)
}

pub fn has_currency(text: Str) -> Bool {
  unicode
    .split_where(text, char => char.is_digit() or char is ' ' | '/')
    .any(word => is_one_of(word, currencies))
}

// Whether the text is a percentage, a sum of money or a word such as "Free". A unit such as
// "100% vol" isn't one, and nor is a remark such as "Free zones".
pub fn is_rate_by_itself(text: Str) -> Bool {
  if starts_with_amount(text) and has_currency(text) { return true }

  (word, after_word) = unicode.split_prefix_where(text, unicode.is_letter)
  (figure, after_sign) = text.cut('%')
  is_percentage = starts_with_digit(figure) and not figure.chars.any(unicode.is_letter)
  rest = if is_one_of(word, words_for_no_duty) {
    after_word
  } else if is_percentage and after_sign is some(after) {
    after
  } else {
    return false
  }

  next = rest.words().first() else return true
  not starts_in_lower_case(next) or is_connector(next)
}

// A number that could be a rate, unlike a year, a date or the unit "1,000".
pub fn is_figure(text: Str) -> Bool {
  is_decimal(text) and not text.ends_with("000") or is_number(text) and text.size <= 3
}

pub fn is_amount(text: Str) -> Bool { is_rate_by_itself(text) or is_figure(text) }

fn starts_with_digit(text: Str) -> Bool { text.get(0) is some(byte) and byte.is_digit() }
