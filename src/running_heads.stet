// Erases the running heads that have a date, or start with a page's number. Both look just like
// codes.
import unicode
import ./blocks { Block }
import ./characters { has_digit, starts_with_capital, starts_with_dash }
import ./dates { is_date, is_year }
import ./label_stack { are_upper_labels }
import ./lines { Line, has_rate_cell }
import ./rate_grammar { continues_a_rate, is_decimal, is_figure, is_rate_by_itself }
import ./spans { cells_of, slack }
import ./wrapping { is_straight_under_entry, starts_near_last_entry }

// The same for two lines that differ only in their numbers and in the order of their words.
type Wording { words: List<Text>, has_decimal: Bool }

// What the heads that start with their date have been seen to say.
type Heads { wordings: Set<Wording> = Set(), dates: Set<Text> = Set() }

pub fn erase_running_heads(edit blocks: List<Block>) {
  erase_numbered_heads(edit blocks)
  heads = erase_dated_heads(edit blocks)
  if heads.wordings.is_empty() { return }

  // A head such as "Customs Tariff  Animal products  1.1.2027" passes for a header.
  for edit block in blocks {
    if block.header is some(header) and has_date(header.line) and heads.match_words(header.line) {
      block.header = none
    }
  }

  for index in 0..blocks.size {
    has_header_next = blocks.get(index + 1)?.header is not none
    heads.erase_repeats(edit blocks[index], has_header_next)
  }
}

// Such a head starts a page and has the header next. Where no form feed shows that a page starts,
// it has to have an earlier head's words, and a number that follows on from that one's.
fn erase_numbered_heads(edit blocks: List<Block>) {
  var last_numbers = Map<Wording, Int>(), has_header_above = false
  for index in 0..blocks.size - 1 {
    block = blocks[index]
    if block.header is not none { has_header_above = true }
    if blocks[index + 1].header is none { continue }
    at = block.lines.find_last_where(each => leading_number(each) is not none) else continue
    line = block.lines[at]
    number = leading_number(line) else continue
    wording = wording_of(line)
    is_in_place = block.header is none and at == block.first_printed()
      or not wording.words.is_empty()
        and last_numbers.get(wording) is some(last)
        and number - last is (1 | 2)
    if not is_in_place or not is_numbered_head(blocks[..index], line, blocks[index + 1]) {
      continue
    }

    if not are_upper_labels(block.lines[at + 1..], blocks[index + 1]) { continue }

    last_numbers[wording] = number

    // Above the first table, one such as "2027 Edition" is left to be learned as a title.
    if has_header_above or line.may_have_code() { blocks[index].erase(at) }
  }
}

// The number that starts a line, if that's just four digits.
fn leading_number(line: Line) -> Int? {
  if line.dated_label is not none { return none }
  first = (try line.words.first()).text
  goes_on =
    line.digit_groups > 1 and not is_year(line.words[1].text) and not is_date(line.words[1].text)
  if first.size != 4 or goes_on { none } else { first.parse_digits(10) }
}

// Whether a line is neither a row of the table below it, nor the end of an entry from `before`.
fn is_numbered_head(before: [Block], line: Line, below: Block) -> Bool {
  cells = cells_of(line.words)
  may_end_entry =
    (cells.size == 1 or cells[0].text.has(' ')) and starts_near_last_entry(line, before)
  rates_start = below.header?.read().others.first()?.start
  has_rate = cells[1..].any(cell => {
    (figure, rest) = cell.text.cut(' ')
    is_rate_by_itself(cell.text)
      or rates_start is some(start)
        and cell.end > start - slack
        and is_figure(figure)
        and if rest is some(unit) { continues_a_rate(unit) } else { true }
  })

  not (is_part_of_table(line) or has_rate or may_end_entry)
}

fn erase_dated_heads(edit blocks: List<Block>) -> Heads {
  var heads = Heads {}
  for index in 0..blocks.size {
    has_header_next = blocks.get(index + 1)?.header is not none
    edit block = blocks[index]
    at = block.first_printed() else continue
    line = block.lines[at]
    if block.header is not none or not is_date(line.words[0].text) or is_part_of_table(line) {
      continue
    }

    // A figure such as 28.1 is a page's number above a header, but in a table it may be a rate.
    if has_decimal(line) and not (has_header_next and block.last_code() == at) { continue }

    if index > 0 and not has_header_next and may_be_wrapped_date(line) {
      block.strays.add(line.number)
    } else {
      heads.wordings.add(wording_of(line))
      heads.dates.add(line.words[0].text)
      block.erase(at)
    }
  }

  heads
}

// A head is sought at the top of each page, which may have no form feed. If it has no header
// either, the head has to be clear of the table and have a date that's known.
fn Heads.erase_repeats(self, edit block: Block, has_header_next: Bool) {
  top = if block.header is none { block.first_printed() } else { none }
  last_code = block.last_code() else 0
  for at in 0..block.lines.size {
    line = block.lines[at]
    if not @match_words(line) { continue }

    is_in_place = at == top and has_digit(line.text())
      or has_header_next and at >= last_code and not is_straight_under_entry(block, at)
      or block.has_space_above(at)
        and not may_be_wrapped_date(line)
        and line.words.any(word => @dates.has(word.text))
    if is_in_place { block.erase(at) }
  }
}

fn Heads.match_words(self, line: Line) -> Bool {
  wording = wording_of(line)
  if not @wordings.has(wording) or is_part_of_table(line) { return false }
  has_date(line) or not wording.words.is_empty() and line.opening is :text
}

fn wording_of(line: Line) -> Wording {
  Wording { words: letter_words(line).sorted(), has_decimal: has_decimal(line) }
}

fn has_decimal(line: Line) -> Bool { cells_of(line.words).any(cell => is_decimal(cell.text)) }

fn letter_words(line: Line) -> List<Text> {
  unicode
    .split_where(line.text(), char => not unicode.is_letter(char))
    .filter(word => not word.is_empty())
    .map(word => Text(word))
}

// Whether a line is a header's, or has what only a row does, even if its code is shaped like a
// date.
fn is_part_of_table(line: Line) -> Bool {
  rest = line.after_digits()
  line.dated_label is not none
    or line.digit_groups > 0 and rest.first() is some(next) and starts_with_dash(next.text)
    or line.text().ends_with(":")
    or has_rate_cell(rest)
}

// A description may wrap just before a date. It's then indented, and goes on in lower case.
fn may_be_wrapped_date(line: Line) -> Bool {
  line.words.first()?.start != 0
    and not (letter_words(line).first() is some(word) and starts_with_capital(word))
}

fn has_date(line: Line) -> Bool { line.words.any(word => is_date(word.text)) }
