// Erases what marks each page: a label such as "Page 3 of 9", a number, or a running foot.
import ./blocks { Block }
import ./characters { starts_in_lower_case }
import ./furniture { page_number, running_text, title_key }
import ./lines { Line, has_rate_cell }
import ./spans { cells_of }
import ./wrapping { is_straight_under_entry, starts_near_last_entry }

// Wrapped text may read as a page's label, but hardly at the edges of two pages.
pub fn erase_page_labels(edit blocks: List<Block>) {
  var times_at_edge = Map<Text, Int>()
  for block in blocks {
    for at in Set.of([block.first_printed(), block.last_printed()].filter_map(edge => edge)) {
      if is_page_label(block.lines[at]) { times_at_edge.increment(title_key(block.lines[at])) }
    }
  }

  for index in 0..blocks.size {
    for at in 0..blocks[index].lines.size {
      line = blocks[index].lines[at]
      if not is_page_label(line) { continue }

      is_running = times_at_edge.get(title_key(line)) is some(2..) and not has_rate_cell(line.words)
      if not is_running and may_be_part_of_entry(blocks[..index + 1], at) {
        blocks[index].strays.add(line.number)
      } else {
        blocks[index].erase(at)
      }
    }
  }
}

// Whether a line of the last of these blocks has a rate, or stands as the rest of an entry would.
fn may_be_part_of_entry(blocks: [Block], at: Size) -> Bool {
  block = blocks[blocks.size - 1]
  has_rate_cell(block.lines[at].words)
    or is_straight_under_entry(block, at)
    or at == 0 and starts_near_last_entry(block.lines[at], blocks[..blocks.size - 1])
}

// Such as "Customs Tariff   Page 3 of 9" or "Continued on next page", but not "Page 3 of the list".
fn is_page_label(line: Line) -> Bool {
  is_numbered = cells_of(line.words).any(cell => {
    words = cell.text.words().list()
    any at in 1..words.size {
      words[at - 1] is ("Page" | "PAGE")
        and words[at].bytes[0].is_digit()
        and not words[at + 1..].any(word => word != "of" and starts_in_lower_case(word))
    }
  })

  if is_numbered { return not line.may_open_entry() }

  text = line.text().lower_ascii()
  text.trim_chars(ascii_set("().")) is ("continued on next page" | "continued overleaf")
}

// A number by itself may also be a wrapped part of an entry, so it has to stand clear of the table.
pub fn erase_page_numbers(edit blocks: List<Block>) {
  var clear = Set<Int>()
  for block in blocks {
    for at, line in block.lines {
      if page_number(line) is some(number) and stands_clear(block, at) { clear.add(number) }
    }
  }

  for edit block in blocks {
    last = block.last_printed()
    for at in 0..block.lines.size {
      number = page_number(block.lines[at]) else continue
      is_at_foot = at == last and at > 0
      if stands_clear(block, at)
          and (is_at_foot
            or clear.has(number - 1)
            or number.checked_add(1) is some(next) and clear.has(next)) {
        block.erase(at)
      } else if is_at_foot or stands_clear(block, at) {
        block.strays.add(block.lines[at].number)
      }
    }
  }
}

fn stands_clear(block: Block, at: Size) -> Bool {
  block.has_space_above(at) and block.has_space_below(at) and (at > 0 or block.header is none)
}

pub fn erase_running_feet(edit blocks: List<Block>) {
  var times_printed = Map<Text, Int>()
  for block in blocks {
    if foot_of(block) is some((_, text)) { times_printed.increment(text) }
  }

  for edit block in blocks {
    (at, text) = foot_of(block) else continue
    if times_printed.get(text) != 1 { block.erase(at) }
  }
}

fn foot_of(block: Block) -> (Size, Text)? {
  at = try block.last_printed()
  if at == block.first_printed() or not block.has_space_above(at) { return none }
  (at, try running_text(block.lines[at]))
}
