// Erases the titles from above the first table, where they come again on later pages.
import unicode
import ./blocks { Block }
import ./furniture { chapter_title, running_text, title_key }
import ./lines { Line }
import ./wrapping { is_straight_under_entry, starts_exactly_at_last_entry }

pub fn erase_running_titles(edit blocks: List<Block>) {
  var titles = Titles {}, is_front_matter = true
  for index in 0..blocks.size {
    if blocks[index].header is not none { is_front_matter = false }
    next_header = blocks.get(index + 1)?.header?.line
    last_code = blocks[index].last_code() else 0
    for at in 0..blocks[index].lines.size {
      line = blocks[index].lines[at]
      if line.is_blank() { continue }
      if is_front_matter and line.may_have_code() { is_front_matter = false }
      header_below = if at >= last_code { next_header } else { none }
      if is_front_matter {
        titles.add(line, header_below)
      } else if titles.come_again(blocks[..index + 1], at, header_below) {
        blocks[index].erase(at)
      }
    }
  }
}

// Where each line above the first table starts, on its page and from the left of its header.
type Titles { places: Map<Text, (Int, Int?)> = Map() }

fn place_of(line: Line, header: Line?) -> (Int, Int?) {
  start = line.words[0].start
  (start, header.map(below => start - below.words[0].start))
}

fn Titles.add(edit self, line: Line, header_below: Line?) {
  if line.plainly_opens_entry() and not line.ends_in_dash() { return }
  @places[title_key(line)] = place_of(line, header_below)
}

// Whether a line of the last of these blocks repeats a title. Wrapped text may have a title's
// words, but it lines up with its entry, and isn't where the title was.
fn Titles.come_again(self, blocks: [Block], at: Size, header_below: Line?) -> Bool {
  block = blocks[blocks.size - 1]
  line = block.lines[at]
  if header_below is none and not block.has_space_above(at) { return false }

  was = @places.get(title_key(line)) else return false
  now = place_of(line, header_below)
  is_in_place = now.0 == was.0 or now.1 is not none and now.1 == was.1
  may_resume = at == 0 and (block.header is not none or header_below is none)
  if may_resume
      and not is_in_place
      and starts_exactly_at_last_entry(line, blocks[..blocks.size - 1]) {
    return false
  }

  if header_below is none { return running_text(line) is not none }

  // A chapter's title may have notes under it, which go with it.
  if chapter_title(line) is not none and block.has_space_above(at) { return false }

  is_title_like = line.text().chars.first_where(unicode.is_letter) is some(letter)
    and not unicode.is_lower(letter)
  if is_straight_under_entry(block, at) {
    is_in_place and is_title_like
  } else {
    is_in_place or is_title_like
  }
}
