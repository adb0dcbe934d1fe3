// Years and dates, which are printed just as codes are.

// Chapters 19 and 20 have only a few headings each, so most years aren't codes.
pub fn is_year(text: Str) -> Bool {
  text.size == 4 and text.parse_digits(10) is some(1906..=2000 | 2010..=2099)
}

// Unlike `is_year`, this takes those that are also codes, such as 2005.
pub fn may_be_year(word: Str) -> Bool {
  word.size == 4 and word.parse_digits(10) is some(1900..=2099)
}

// Such as 31.10.2026 or 1.1.2027.
pub fn is_date(word: Str) -> Bool {
  [day, month, year] = word.trim_end_chars(ascii_set(",:")).split('.').list() else return false
  day.size <= 2
    and day.parse_digits(10) is some(1..=31)
    and month.size <= 2
    and month.parse_digits(10) is some(1..=12)
    and year.size == 4
    and year.parse_digits(10) is some(1000..=9999)
}
