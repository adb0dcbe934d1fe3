// Keeps rates from being left out with a column of units or notes.
import unicode
import ./blocks { Block }
import ./characters { has_digit, starts_in_lower_case, starts_with_capital }
import ./header { Header, PrintedHeader, mentions, mentions_no_rate, names_a_rate, unit_labels }
import ./lines { Line }
import ./rate_grammar {
  continues_a_rate, has_currency, is_amount, is_decimal, is_figure, is_rate_by_itself,
  is_unfinished,
}
import ./spans { Span, cells_of, overlap }

// Two labels may be only one space apart, as in "Unit MFN", and then only the rows can show it.
// What one page shows goes for the same words on every page.
pub fn part_labels(edit blocks: List<Block>) {
  var parted = Set<Text>()
  for block in blocks {
    header = block.header else continue
    starts = shown_label_starts(header, block.lines)
    for joint in joints_of(header) {
      if starts.has(joint.start) { parted.add(joint.words) }
    }
  }

  for edit block in blocks {
    edit header = block.header else continue
    header.label_starts =
      joints_of(header).filter(joint => parted.has(joint.words)).map(joint => joint.start)
  }
}

// Two words of a header that are one space apart, and where the second starts.
type Joint { words: Text, start: Int }

fn joints_of(header: PrintedHeader) -> List<Joint> {
  var joints = List<Joint>()
  for line in header.lines() {
    for at in 1..line.words.size {
      (left, right) = (line.words[at - 1], line.words[at])
      if right.start - left.end < 2 {
        joints.push(Joint { words: "{left.text} {right.text}", start: right.start })
      }
    }
  }

  joints
}

// Where a header's own rows show that a label starts, in what reads as one with units or notes.
fn shown_label_starts(header: PrintedHeader, table: [Line]) -> List<Int> {
  whole = PrintedHeader { ..header, label_starts: [] }.read()
  suspects = whole.others.filter(label => mentions_no_rate(label.text))
  possible = joints_of(header)
    .filter(joint => suspects.any(label => label.text.contains(joint.words)))
    .map(joint => joint.start)
  if possible.is_empty() { return [] }

  first_row = table.find_where(row => row.may_open_entry()) else table.size
  rows = table[first_row..].map(row => tight_cells_of(row.words, possible))
  starts = possible.filter(start => rows.any(cells => cells.any(cell => cell.start == start)))
  parts = PrintedHeader { ..header, label_starts: starts }.read()
  starts.filter(start => {
    at = parts.others.find_where(label => label.end > start) else return false
    left = parts.others.get(at - 1) else return false
    right = parts.others[at]
    not reads_on(left.text, right.text, whole)
      and rows.any(cells => has_two_columns(cells, left, right, start))
  })
}

// A name goes on just as a rate does: after "of", with "per", in brackets or in lower case.
fn reads_on(left: Str, right: Str, header: Header) -> Bool {
  has_capitals = not starts_in_lower_case(header.description.text)
  is_unfinished(left) or continues_a_rate(if has_capitals { right } else { unicode.upper(right) })
}

// Whether a row has a cell that starts just at `start`, and a rate under each label that names one.
fn has_two_columns(cells: [Span], left: Span, right: Span, start: Int) -> Bool {
  own = cells.first_where(cell => cell.start == start) else return false
  beside = cells.last_where(cell => cell.end < start and overlap(cell, left))
  is_rate = is_amount(own.text) or beside is not none and not continues_a_rate(own.text)
  if not names_a_rate(left.text) { return names_a_rate(right.text) and is_rate }
  beside is some(cell) and is_amount(cell.text) and (is_rate or not names_a_rate(right.text))
}

// The first of a line's cells under a label of units or notes that may be a rate after all.
pub fn misplaced_rate(label: Span, cells: [Span]) -> Text? {
  has_units = mentions(label.text, unit_labels)
  for at, cell in cells {
    is_note = not has_units and not label.text.has(' ') and overlap(cell, label)
    if is_rate_by_itself(cell.text) and not is_note { return cell.text }
    if has_units and is_unlike_a_unit(cell, label, follows_unit: at > 0) { return cell.text }
  }

  none
}

// A whole number under the label may be a quantity, and "l alc. 100%" is a unit.
fn is_unlike_a_unit(cell: Span, label: Span, follows_unit: Bool) -> Bool {
  text = cell.text
  (_, last_word) = text.cut_last(' ')
  is_figure(text) and (is_decimal(text) or cell.start >= label.end)
    or follows_unit
      and not continues_a_rate(text)
      and (has_digit(text) or starts_with_capital(text))
    or last_word is some(word) and word != "100%" and is_rate_by_itself(word)
}

// The cells of a row whose labels at `starts` are only one space from the ones before. Its text may
// be as near, so it's parted there too if a rate plainly starts or ends.
pub fn tight_cells_of(words: [Span], starts: [Int]) -> List<Span> {
  cells_of(words, starts.filter(start => {
    at = words.find_where(word => word.start == start) else return false
    (before, word) = (words.get(at - 1)?.text else "", words[at].text)
    if is_unfinished(before) { return false }
    is_amount(word)
      or (is_rate_by_itself(before) or is_decimal(before))
        and word.chars.any(unicode.is_letter)
        and not is_unfinished(word)
        and not has_currency(word)
  }))
}
