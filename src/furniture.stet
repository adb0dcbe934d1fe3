// Erases what's printed around a table: titles, notes, running heads and page numbers. Only what's
// recognized is erased. Anything else stays, to be flagged if it fits no entry.
import unicode
import ./blocks { Block }
import ./characters {
  is_dash, is_in_capitals, starts_in_lower_case, starts_with_capital, starts_with_dash,
}
import ./lines { Line, has_rate_cell }
import ./rate_grammar { continues_a_rate }
import ./spans { cells_of, slack }
import ./sub_chapters { erase_sub_chapter_titles }
import ./wrapping { is_straight_under_entry, starts_exactly_at_last_entry, starts_near_last_entry }

pub fn erase_furniture(edit blocks: List<Block>) {
  for edit block in blocks { erase_sub_chapter_titles(edit block) }
  erase_page_labels(edit blocks)
  erase_running_titles(edit blocks)
  erase_page_numbers(edit blocks)
  erase_running_feet(edit blocks)
  erase_chapter_openings(edit blocks)
  erase_above_headers(edit blocks)
  for edit block in blocks { mark_unknown_head(edit block) }
}

// What stays the same in a running head or foot, from page to page. It's none for a line that's
// more likely a part of an entry.
fn running_text(line: Line) -> Text? {
  text = line.text()
  if line.may_open_entry() or starts_in_lower_case(text) or continues_a_rate(text) { return none }

  if text.ends_with(":") or text.has('%') or text.has('/') and text.bytes[0].is_digit() {
    return none
  }

  if chapter_title(line) is not none { return none }  // Its number matters.

  letters = unicode.split_where(text, char => not unicode.is_letter(char)).join("")
  if letters.is_empty() { none } else { letters }
}

// The titles above the first table may come again on any page.
fn erase_running_titles(edit blocks: List<Block>) {
  var titles = Titles {}, is_front_matter = true
  for index in 0..blocks.size {
    if blocks[index].header is not none { is_front_matter = false }
    next_header = blocks.get(index + 1)?.header?.line
    last_code = blocks[index].last_code() else 0
    for at in 0..blocks[index].lines.size {
      line = blocks[index].lines[at]
      if line.is_blank() { continue }
      if is_front_matter and line.may_have_code() { is_front_matter = false }
      header_below = if at >= last_code { next_header } else { none }
      if is_front_matter {
        titles.add(line, header_below)
      } else if titles.come_again(blocks[..index + 1], at, header_below) {
        blocks[index].erase(at)
      }
    }
  }
}

// Where each line above the first table starts, on its page and from the left of its header.
type Titles { places: Map<Text, (Int, Int?)> = Map() }

fn title_key(line: Line) -> Text { running_text(line) else line.text() }

fn place_of(line: Line, header: Line?) -> (Int, Int?) {
  start = line.words[0].start
  (start, header.map(below => start - below.words[0].start))
}

fn Titles.add(edit self, line: Line, header_below: Line?) {
  if line.plainly_opens_entry() and not line.ends_in_dash() { return }
  @places[title_key(line)] = place_of(line, header_below)
}

// Whether a line of the last of these blocks repeats a title. Wrapped text may have a title's
// words, but it lines up with its entry, and isn't where the title was.
fn Titles.come_again(self, blocks: [Block], at: Size, header_below: Line?) -> Bool {
  block = blocks[blocks.size - 1]
  line = block.lines[at]
  if header_below is none and not block.has_space_above(at) { return false }

  was = @places.get(title_key(line)) else return false
  now = place_of(line, header_below)
  is_in_place = now.0 == was.0 or now.1 is not none and now.1 == was.1
  may_resume = at == 0 and (block.header is not none or header_below is none)
  if may_resume
      and not is_in_place
      and starts_exactly_at_last_entry(line, blocks[..blocks.size - 1]) {
    return false
  }

  if header_below is none { return running_text(line) is not none }

  // A chapter's title may have notes under it, which go with it.
  if chapter_title(line) is not none and block.has_space_above(at) { return false }

  is_title_like = line.text().chars.first_where(unicode.is_letter) is some(letter)
    and not unicode.is_lower(letter)
  if is_straight_under_entry(block, at) {
    is_in_place and is_title_like
  } else {
    is_in_place or is_title_like
  }
}

// Wrapped text may read as a page's label, but hardly at the edges of two pages.
fn erase_page_labels(edit blocks: List<Block>) {
  var times_at_edge = Map<Text, Int>()
  for block in blocks {
    for at in Set.of([block.first_printed(), block.last_printed()].filter_map(edge => edge)) {
      if is_page_label(block.lines[at]) { times_at_edge.increment(title_key(block.lines[at])) }
    }
  }

  for index in 0..blocks.size {
    for at in 0..blocks[index].lines.size {
      line = blocks[index].lines[at]
      if not is_page_label(line) { continue }

      is_running = times_at_edge.get(title_key(line)) is some(2..) and not has_rate_cell(line.words)
      if not is_running and may_be_part_of_entry(blocks[..index + 1], at) {
        blocks[index].strays.add(line.number)
      } else {
        blocks[index].erase(at)
      }
    }
  }
}

// Whether a line of the last of these blocks has a rate, or stands as the rest of an entry would.
fn may_be_part_of_entry(blocks: [Block], at: Size) -> Bool {
  block = blocks[blocks.size - 1]
  has_rate_cell(block.lines[at].words)
    or is_straight_under_entry(block, at)
    or at == 0 and starts_near_last_entry(block.lines[at], blocks[..blocks.size - 1])
}

// Such as "Customs Tariff   Page 3 of 9" or "Continued on next page", but not "Page 3 of the list".
fn is_page_label(line: Line) -> Bool {
  is_numbered = cells_of(line.words).any(cell => {
    words = cell.text.words().list()
    any at in 1..words.size {
      words[at - 1] is ("Page" | "PAGE")
        and words[at].bytes[0].is_digit()
        and not words[at + 1..].any(word => word != "of" and starts_in_lower_case(word))
    }
  })

  if is_numbered { return not line.may_open_entry() }

  text = line.text().lower_ascii()
  text.trim_chars(ascii_set("().")) is ("continued on next page" | "continued overleaf")
}

// Reads "3" or "- 3 -".
fn page_number(line: Line) -> Int? {
  if line.words.size > 3 { return none }
  [word] = line.words.filter(each => not each.text.chars.all(is_dash)) else return none
  digits = unicode.trim_where(word.text, is_dash)
  is_balanced = line.text().chars.filter(is_dash).size is (0 | 2)
    and line.text().ends_with(digits) == line.text().starts_with(digits)
  if is_balanced and not digits.starts_with("0") { digits.parse_digits(10) } else { none }
}

// A number by itself may also be a wrapped part of an entry, so it has to stand clear of the table.
fn erase_page_numbers(edit blocks: List<Block>) {
  var clear = Set<Int>()
  for block in blocks {
    for at, line in block.lines {
      if page_number(line) is some(number) and stands_clear(block, at) { clear.add(number) }
    }
  }

  for edit block in blocks {
    last = block.last_printed()
    for at in 0..block.lines.size {
      number = page_number(block.lines[at]) else continue
      is_at_foot = at == last and at > 0
      if stands_clear(block, at)
          and (is_at_foot
            or clear.has(number - 1)
            or number.checked_add(1) is some(next) and clear.has(next)) {
        block.erase(at)
      } else if is_at_foot or stands_clear(block, at) {
        block.strays.add(block.lines[at].number)
      }
    }
  }
}

fn stands_clear(block: Block, at: Size) -> Bool {
  block.has_space_above(at) and block.has_space_below(at) and (at > 0 or block.header is none)
}

fn erase_running_feet(edit blocks: List<Block>) {
  var times_printed = Map<Text, Int>()
  for block in blocks {
    if foot_of(block) is some((_, text)) { times_printed.increment(text) }
  }

  for edit block in blocks {
    (at, text) = foot_of(block) else continue
    if times_printed.get(text) != 1 { block.erase(at) }
  }
}

fn foot_of(block: Block) -> (Size, Text)? {
  at = try block.last_printed()
  if at == block.first_printed() or not block.has_space_above(at) { return none }
  (at, try running_text(block.lines[at]))
}

// The digits that start the codes of the chapter which this line is the title of.
pub fn chapter_title(line: Line) -> List<u8>? {
  [word, number, ..] = line.words[..] else return none
  if word.text is not ("Chapter" | "CHAPTER") { return none }
  (try number.text.trim_end_chars(ascii_set(".:")).parse_digits(10)).zero_pad(2).into_bytes()
}

// Erases a chapter's title and notes, up to its header or its first entry. A wrapped line may read
// "Chapter 3" too, so a title has to name the chapter of the next code.
fn erase_chapter_openings(edit blocks: List<Block>) {
  chapters = blocks.flat_map(block => block.lines.filter_map(line => line.apparent_chapter()))
  headings = headings_above_codes(blocks)
  var codes_passed = 0, is_in_opening = false
  for edit block in blocks {
    if block.header is not none { block.opens_chapter = replace(edit is_in_opening, false) }
    for at in 0..block.lines.size {
      if block.lines[at].apparent_chapter() is not none {
        codes_passed += 1
        is_in_opening = false
      } else if is_in_opening {
        line = block.lines[at]
        is_in_opening = not line.may_have_code() and not headings.has(line.number)
        if is_in_opening { block.erase(at) }
      } else if block.has_space_above(at)
          and chapter_title(block.lines[at]) is some(chapter)
          and chapters.get(codes_passed) == chapter {
        block.erase(at)
        is_in_opening = chapters.get(codes_passed - 1) != chapter  // Otherwise it's a running head.
      }
    }
  }
}

// A code with dashes has a heading, which may be unnumbered. These are the numbers of the lines
// that could start one: just above the code, and in line with its first dash.
fn headings_above_codes(blocks: [Block]) -> Set<Int> {
  var headings = Set<Int>(), dash_start: Int? = none
  for block in reverse blocks {
    var is_parted = true
    for line in reverse block.lines {
      if line.is_blank() {
        is_parted = true
        continue
      }

      (text, start) = (line.text(), line.words[0].start)
      if line.may_have_code() {
        if line.after_code().first() is some(word) {
          dash_start = if starts_with_dash(word.text) { word.start } else { none }
        }
      } else if dash_start is some(edge) {
        is_title = is_in_capitals(text) and start <= edge + slack
        if start < edge - slack or not text.ends_with(":") and (is_parted or is_title) {
          dash_start = none
        } else if start <= edge + slack and (starts_with_capital(text) or starts_with_dash(text)) {
          headings.add(line.number)
        }
      }

      is_parted = false
    }
  }

  headings
}

// What a page has above its header is titles, unless the table before goes on there.
fn erase_above_headers(edit blocks: List<Block>) {
  first_header = blocks.find_where(block => block.header is not none) else return
  first_code = blocks.find_where(block => block.has_code())
  for index in 0..blocks.size - 1 {
    is_above_header = blocks[index].header is none and blocks[index + 1].header is not none
    lines = blocks[index].lines
    if index < min(first_header, first_code else blocks.size) {
      blocks[index].lines.clear()
    } else if is_above_header and not lines.any(line => line.may_open_entry()) {
      titles = first_title(blocks[..index], blocks[index]) else lines.size
      resumed = resumed_after_titles(blocks[..index], lines[titles..])
      edit block = blocks[index]
      block.lines.truncate(titles)
      if resumed is some(line) { block.lines.push(line) }
      block.strays.extend(block.lines.map(line => line.number))
    }
  }
}

// Where the first paragraph starts that can't be the end of an entry from the blocks before.
fn first_title(before: [Block], block: Block) -> Size? {
  for at, line in block.lines {
    if line.is_blank() or not block.has_space_above(at) { continue }
    if reads_as_title(line) and not starts_near_last_entry(line, before) { return at }
  }

  none
}

// The line where an entry from the blocks before may go on, with only titles above it.
fn resumed_after_titles(before: [Block], lines: [Line]) -> Line? {
  for line in lines {
    if line.is_blank() or reads_as_title(line) and is_in_capitals(line.text()) { continue }
    if starts_near_last_entry(line, before) { return line }
    if not reads_as_title(line) { break }
  }

  none
}

pub fn reads_as_title(line: Line) -> Bool {
  (running_text(line) is not none or page_number(line) is not none)
    and not has_rate_cell(line.words)
}

// A line by itself at the top of a page may be a running head, or the end of a description.
fn mark_unknown_head(edit block: Block) {
  at = block.first_printed() else return
  line = block.lines[at]
  is_title_like = starts_with_capital(line.text()) and running_text(line) is not none
  if block.header is none
      and is_title_like
      and at + 1 < block.lines.size
      and block.has_space_below(at) {
    block.strays.add(line.number)
  }
}
