// A column between the code and the description that's labeled "CD" or "Check digit".
import unicode
import ./characters { has_digit }
import ./lines { Line }
import ./spans { Span, overlap, shift }

// The column lies between the labels on either side of its own. It has no `end` if the next is the
// description's, since a long code may push its check digit that far.
pub data CheckColumn { label: Span, start: Int, end: Int? }

// The first such label in a header's lines. Its two words may be one above the other.
fn find_label(lines: [Line]) -> Span? {
  for index, line in lines {
    for at, word in line.words {
      letters = letters_of(word)
      if letters is ("cd" | "checkdigit") { return word }
      if letters != "check" { continue }

      below = lines.get(index + 1)?.words.first_where(each => overlap(each, word))
      for next in [line.words.get(at + 1), below].filter_map(each => each) {
        if letters_of(next) is ("digit" | "digits") {
          return Span { ..word, start: min(word.start, next.start), end: max(word.end, next.end) }
        }
      }
    }
  }

  none
}

fn letters_of(word: Span) -> Text {
  unicode.split_where(word.text.lower_ascii(), char => not unicode.is_letter(char)).join("")
}

// A word of the label may be only one space from the label on either side of it.
pub fn starts_around_check_words(line: Line) -> List<Int> {
  var starts = List<Int>()
  for at, word in line.words {
    if letters_of(word) is ("cd" | "checkdigit" | "check" | "digit" | "digits") {
      starts.extend(line.words[at..].first_items(2).map(each => each.start))
    }
  }

  starts
}

// Takes a header's lines, and the labels on its own line from the code's to the description's.
pub fn CheckColumn.find(lines: [Line], others: [Span]) -> CheckColumn? {
  label = try find_label(lines)
  before = try others.last_where(other => other.end <= label.start)
  next = try others.find_where(other => other.start >= label.end)
  end = if next == others.size - 1 { none } else { others[next].start }
  CheckColumn { label, start: before.end, end }
}

pub fn CheckColumn.shifted(self, by: Int) -> CheckColumn {
  CheckColumn { label: shift(@label, by), start: @start + by, end: @end.map(end => end + by) }
}

// Whether the last of a line's first words is a check digit. A long code may reach into the column,
// and "HS CD" may just mean HS code, so a word of several characters has to be plainly under it.
pub fn CheckColumn.holds_last_of(self, words: [Span]) -> Bool {
  word = words.last() else return false
  before = words.get(words.size - 2)
  if before is none and not has_digit(word.text) { return false }

  is_apart = before?.end != word.start - 1
  size = word.text.char_count()
  if @end is some(end) and word.start >= end { return false }
  if size == 1 {
    return word.start >= if is_apart { @start } else { @label.start }
  }

  size <= 3
    and @label.start - @start > 1
    and if is_apart { overlap(word, @label) } else { word.start == @label.start }
}

// The words left of a description, without their check digit.
pub fn CheckColumn.take_from(self, words: [Span]) -> List<Span> {
  for at in reverse 0..words.size {
    if @holds_last_of(words[..at + 1]) { return words[..at] + words[at + 1..] }
  }

  words
}
