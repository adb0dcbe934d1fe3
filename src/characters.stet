// What kinds of character some text has, or starts with.
import unicode

pub fn is_dash(char: Char) -> Bool { char is '-' | '‐'..='―' | '−' }

// Whether the text starts with a number such as -18, as a wrapped line may.
pub fn starts_with_minus(text: Str) -> Bool {
  text.first_chars(2).char_list() is [sign, digit] and is_dash(sign) and digit.is_digit()
}

pub fn has_digit(text: Str) -> Bool { text.bytes.any(byte => byte.is_digit()) }

pub fn starts_with_dash(text: Str) -> Bool { text.chars.first() is some(char) and is_dash(char) }

pub fn starts_with_capital(text: Str) -> Bool {
  text.chars.first() is some(char) and unicode.is_upper(char)
}

pub fn is_in_capitals(text: Str) -> Bool {
  text.chars.any(unicode.is_upper) and not text.chars.any(unicode.is_lower)
}

pub fn starts_in_lower_case(text: Str) -> Bool {
  text.chars.first() is some(char) and unicode.is_lower(char)
}
