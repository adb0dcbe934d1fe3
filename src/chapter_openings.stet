// Erases a chapter's title and notes, up to its header or its first entry.
import ./blocks { Block }
import ./characters { is_in_capitals, starts_with_capital, starts_with_dash }
import ./furniture { chapter_title }
import ./spans { slack }

// A wrapped line may read "Chapter 3" too, so a title has to name the chapter of the next code.
pub fn erase_chapter_openings(edit blocks: List<Block>) {
  chapters = blocks.flat_map(block => block.lines.filter_map(line => line.apparent_chapter()))
  headings = headings_above_codes(blocks)
  var codes_passed = 0, is_in_opening = false
  for edit block in blocks {
    if block.header is not none { block.opens_chapter = replace(edit is_in_opening, false) }
    for at in 0..block.lines.size {
      if block.lines[at].apparent_chapter() is not none {
        codes_passed += 1
        is_in_opening = false
      } else if is_in_opening {
        line = block.lines[at]
        is_in_opening = not line.may_have_code() and not headings.has(line.number)
        if is_in_opening { block.erase(at) }
      } else if block.has_space_above(at)
          and chapter_title(block.lines[at]) is some(chapter)
          and chapters.get(codes_passed) == chapter {
        block.erase(at)
        is_in_opening = chapters.get(codes_passed - 1) != chapter  // Otherwise it's a running head.
      }
    }
  }
}

// A code with dashes has a heading, which may be unnumbered. These are the numbers of the lines
// that could start one: just above the code, and in line with its first dash.
fn headings_above_codes(blocks: [Block]) -> Set<Int> {
  var headings = Set<Int>(), dash_start: Int? = none
  for block in reverse blocks {
    var is_parted = true
    for line in reverse block.lines {
      if line.is_blank() {
        is_parted = true
        continue
      }

      (text, start) = (line.text(), line.words[0].start)
      if line.may_have_code() {
        if line.after_code().first() is some(word) {
          dash_start = if starts_with_dash(word.text) { word.start } else { none }
        }
      } else if dash_start is some(edge) {
        is_title = is_in_capitals(text) and start <= edge + slack
        if start < edge - slack or not text.ends_with(":") and (is_parted or is_title) {
          dash_start = none
        } else if start <= edge + slack and (starts_with_capital(text) or starts_with_dash(text)) {
          headings.add(line.number)
        }
      }

      is_parted = false
    }
  }

  headings
}
