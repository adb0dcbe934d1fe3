// What the words of a description say, apart from how they were printed.
import unicode

pub table Role    | is_other: Bool | is_named: Bool {
  named           | false          | true   // Horses
  other           | true           | false  // Other
  qualified_other | true           | true   // Other, of cotton
}

pub fn role(description: Str) -> Role {
  lower = unicode.lower(description)
  (first_word, rest) = unicode.split_prefix_where(lower, unicode.is_letter)
  if first_word is not ("other" | "others") or rest.starts_with("-") { return :named }
  if rest.trim_chars(ascii_set(" ,")).words().first() == "than" { return :named }
  if rest.chars.all(is_footnote_mark) { :other } else { :qualified_other }
}

fn is_footnote_mark(char: Char) -> Bool {
  char is '0'..='9' | '⁰'..='⁹' | '¹' | '²' | '³' | '(' | ')' | '[' | ']' | '*' | '†' | '/' | ' '
}
