// Finds the rows that are known only by how they stand in the columns, so that nothing takes them
// for titles, notes or labels.
import unicode
import ./blocks { Block }
import ./characters { has_digit, starts_in_lower_case, starts_with_capital, starts_with_dash }
import ./code { apparent_heading, digit_like }
import ./dates { is_year }
import ./furniture { chapter_title }
import ./layout { description_start_of, find_description_start }
import ./lines { Line }
import ./rate_grammar { is_connector, is_figure, is_rate_by_itself }
import ./spans { Span, cells_of, past_dashes, slack, text_of }

// In a sentence, a code comes after one of these or a connector.
const words_before_codes: List<Text> = [
  "heading", "headings", "subheading", "subheadings", "code", "codes", "item", "items", "no.",
  "nos.", "under", "within", "see",
]

// What a line is judged by, apart from its own words.
type Setting {
  description_start: Int,
  opened_chapter: [u8]?,   // if its title has come since the last code
  word_above: Text,        // the last on the line above
  starts_paragraph: Bool,  // after a blank line or a header
}

pub fn find_margins(edit blocks: List<Block>) {
  starts = blocks.map(description_start_in)
  var description_start = starts.filter_map(each => each).first() else return
  var opened_chapter: List<u8>? = none
  for index, edit block in blocks {
    description_start = starts[index] else description_start
    block.description_start = description_start
    for at in 0..block.lines.size {
      line = block.lines[at]
      if line.is_blank() { continue }
      if line.may_have_code() {
        opened_chapter = none
      } else if chapter_title(line) is some(chapter) {
        opened_chapter = chapter
      } else {
        setting = Setting {
          description_start,
          opened_chapter,
          word_above: block.lines.get(at - 1)?.words.last()?.text else "",
          starts_paragraph: block.has_space_above(at) and (at > 0 or block.header is not none),
        }

        if margin_of_row(line, setting) is some(size) { block.lines[at].take_as_row(size) }
      }
    }
  }
}

fn description_start_in(block: Block) -> Int? {
  if block.header is some(header) { return find_description_start(header.read(), block.lines) }
  block.lines.filter(line => line.digit_groups > 0).filter_map(description_start_of).min()
}

// How many words a line has left of its description. It's none unless the line is surely a row.
fn margin_of_row(line: Line, setting: Setting) -> Size? {
  size = try line.words.find_where(word => word.start >= setting.description_start - slack)
  first = line.words[size]
  is_in_column = first.start <= setting.description_start + slack
  has_dash = is_in_column and starts_with_dash(first.text)
  may_be_heading = is_in_column and setting.starts_paragraph and starts_with_capital(first.text)
  if size == 0 and not has_dash and not may_be_heading { return none }

  margin = text_of(line.words[..size])
  cells = cells_of(past_dashes(line.words[size..]))
  if cells.is_empty() { return none }
  has_rate = cells[1..].any(cell => is_rate_by_itself(cell.text))
  is_row = if size == 0 {
    has_rate
  } else if seems_to_be_code(margin, setting.opened_chapter) {
    has_figure = cells[1..].any(cell => is_figure(cell.text))
    has_rate or is_in_column and (has_figure or not is_in_sentence(line, first, setting.word_above))
  } else {
    is_apart = first.start - line.words[size - 1].end > 1
    may_be_blotted_code(margin) and (has_dash or has_rate and is_in_column and is_apart)
  }

  if is_row { size } else { none }
}

// A year is a code only under the title of the chapter that it would be in.
fn seems_to_be_code(text: Str, opened_chapter: [u8]?) -> Bool {
  apparent_heading(text) is some(heading)
    and heading.all(byte => byte.is_digit())
    and (not is_year(heading.utf8_lossy())
      or opened_chapter is some(chapter) and heading.starts_with(chapter))
}

// Such as "10" or "???? ??", but not a word, a footnote's mark or the number of a note.
fn may_be_blotted_code(text: Str) -> Bool {
  is_note_number = text.size <= 5 and (text.ends_with(".") or text.ends_with(")"))
  letters = text.chars.filter(char => unicode.is_letter(char) and digit_like(char) is none).size
  (has_digit(text) or text.size >= 4) and not is_note_number and letters <= 2
}

// A note may wrap just before a code that it names. `next` is the word after that code.
fn is_in_sentence(line: Line, next: Span, word_above: Str) -> Bool {
  is_plain_word = starts_in_lower_case(next.text) and next.text.chars.all(unicode.is_letter)
  word_above.ends_with(",")
    or starts_in_lower_case(word_above) and is_connector(word_above)
    or words_before_codes.has(unicode.lower(word_above))
    or is_plain_word
      and (is_connector(next.text) or line.text().ends_with(".") or line.text().ends_with(";"))
}
