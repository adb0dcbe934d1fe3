// Divides entries into chapters, and flags where a chapter's hierarchy looks misread.
import ./entries { Entry }
import ./flags { Concern, Flag }
import ./outline { Node, Outline }
import ./wording

// A chapter is the parent of its headings, so one called Other excludes nothing outside it.
pub type Chapter {
  pub readonly start: Size,  // how many of the schedule's entries come before it
  pub readonly entries: List<Entry>,
  pub readonly outline: Outline,
}
  // The outline is of these very entries.
  claim @outline.nodes.size == @entries.size
  claim every at, entry in @entries {
    @outline.nodes[at].depth == entry.depth and @outline.nodes[at].role == wording.role(entry.text)
  }

// Whether an entry is just as it was read, apart from any flags that it has gained.
pub spec fn is_kept(now: Entry, was: Entry) -> Bool {
  now.line == was.line
    and now.code == was.code
    and now.depth == was.depth
    and now.text == was.text
    and now.duties == was.duties
    and now.rate_flags == was.rate_flags
    and every flag in was.flags { now.flags.has(flag) }
}

// How many entries these chapters have.
pub spec fn end_of(chapters: [Chapter]) -> Int {
  if chapters.last() is some(last) { last.start + last.entries.size } else { 0 }
}

// Whether the chapters have all of the entries and no others, in order.
pub spec fn are_chapters_of(chapters: [Chapter], entries: [Entry]) -> Bool {
  end_of(chapters) == entries.size and every index, chapter in chapters {
    chapter.start == end_of(chapters[..index]) and is_part_of(chapter, entries)
  }
}

// No entry is parted from its heading, since a later chapter starts at an entry with no dashes.
pub spec fn is_part_of(chapter: Chapter, entries: [Entry]) -> Bool {
  chapter.start + chapter.entries.size <= entries.size
    and (chapter.start == 0 or entries.get(chapter.start)?.depth == 0)
    and every at, entry in chapter.entries { is_kept(entry, entries[chapter.start + at]) }
}

// Whether the entries in a range are one whole chapter: they go as far as the first heading of
// another chapter, and no further.
spec fn is_whole_chapter(entries: [Entry], start: Int, end: Int) -> Bool {
  start < end
    and (end == entries.size or leaves_chapter(entries, start, end))
    and every at in start + 1..end { not leaves_chapter(entries, start, at) }
}

// Whether the entry at `at` has no dashes, and is numbered in another chapter than the one at
// `start`.
spec fn leaves_chapter(entries: [Entry], start: Int, at: Int) -> Bool {
  0 <= start < at < entries.size
    and entries[at].depth == 0
    and first_digits_from(entries, at) != first_digits_from(entries, start)
}

// The first two digits of the first code at or after a position.
spec fn first_digits_from(entries: [Entry], at: Int) -> [u8]? {
  decreases max(entries.size - at, 0)

  entry = try entries.get(at)
  if entry.code is some(code) {
    code.digits.first_items(2)
  } else {
    first_digits_from(entries, at + 1)
  }
}

pub fn read_chapters(take entries: List<Entry>) -> List<Chapter> {
  claim are_chapters_of(result, old entries)
  claim every chapter in result { has_duplicates_flagged(chapter, old entries) }
  claim every chapter in result {
    is_whole_chapter(old entries, chapter.start, chapter.start + chapter.entries.size)
  }

  flag_duplicates(edit entries)
  prove every at in 0..entries.size {
    first_digits_from(entries, at) == first_digits_from(old entries, at)
  }

  var chapters = List<Chapter>(), start = 0
  while start < entries.size {
    invariant start == end_of(chapters) and start <= entries.size
    invariant start == 0 or start == entries.size or entries[start].depth == 0

    end = chapter_end(entries, start)
    chapters.push(Chapter(start, copy entries[start..end]))
    start = end
  }

  chapters
}

fn chapter_end(entries: [Entry], start: Size) -> Size {
  require start < entries.size
  claim start < result <= entries.size
  claim result == entries.size or entries[result].depth == 0
  claim is_whole_chapter(entries, start, result)

  number = chapter_number(entries, start)
  for at in start + 1..entries.size {
    if entries[at].depth == 0 and chapter_number(entries, at) != number { return at }
  }

  entries.size
}

// It's none if the chapter has no codes.
pub fn Chapter.number(self) -> [u8]? { chapter_number(@entries, 0) }

// An unnumbered heading is in the chapter of the first code under it.
fn chapter_number(entries: [Entry], start: Size) -> [u8]? {
  claim result == first_digits_from(entries, start)

  for at in start..entries.size {
    if entries[at].code is some(code) { return code.chapter() }
  }

  none
}

// Whether each of a chapter's entries is flagged if its code is anywhere else in the schedule.
spec fn has_duplicates_flagged(chapter: Chapter, entries: [Entry]) -> Bool {
  every at, entry in chapter.entries {
    every position, other in entries {
      if position != chapter.start + at
          and entry.code is some(code)
          and other.code?.digits == code.digits {
        is_flagged_as_duplicate(entry)
      }
    }
  }
}

// Whether both of any two entries that have the same code are flagged for it.
spec fn are_duplicates_flagged(entries: [Entry], end: Int) -> Bool {
  every later in 0..min(end, entries.size) {
    every earlier in 0..later {
      if entries[later].code is some(code) and entries[earlier].code?.digits == code.digits {
        is_flagged_as_duplicate(entries[earlier]) and is_flagged_as_duplicate(entries[later])
      }
    }
  }
}

spec fn is_flagged_as_duplicate(entry: Entry) -> Bool {
  any flag in entry.flags { flag.concern is :duplicate(_, _) }
}

fn flag_duplicates(edit entries: List<Entry>) {
  claim entries.size == (old entries).size
  claim every at, entry in entries { is_kept(entry, (old entries)[at]) }
  claim are_duplicates_flagged(entries, entries.size)

  var first_positions = Map<List<u8>, Size>()
  for at in 0..entries.size {
    invariant are_duplicates_flagged(entries, at)
    invariant every digits, first in first_positions {
      first < at and entries[first].code?.digits == digits
    }

    invariant every done in 0..at {
      if entries[done].code is some(code) {
        first_positions.get(code.digits) is some(first)
          and (first == done or is_flagged_as_duplicate(entries[done]))
      }
    }

    code = entries[at].code else continue
    first = first_positions.get_or_insert(code.digits, at)
    if first == at { continue }

    entries[first].flags.push(Flag {
      line: entries[first].line,
      concern: :duplicate(code.printed, entries[at].line),
    })

    entries[at].flags.push(Flag {
      line: entries[at].line,
      concern: :duplicate(code.printed, entries[first].line),
    })
  }
}

fn Chapter.new(start: Size, take entries: List<Entry>) -> Chapter {
  claim result.start == start and result.entries.size == (old entries).size
  claim every at, entry in result.entries { is_kept(entry, (old entries)[at]) }

  outline =
    Outline(entries.map(entry => Node { depth: entry.depth, role: wording.role(entry.text) }))
  var chapter = Chapter { start, entries, outline }, positions = Map<List<u8>, Size>()
  for at in 0..chapter.entries.size {
    concerns = chapter.depth_concerns(at)
      + chapter.number_concerns(at, positions)
      + chapter.other_concerns(at)
    edit entry = chapter.entries[at]
    for concern in concerns { entry.flags.push(Flag { line: entry.line, concern }) }
    if entry.code is some(code) { positions[code.digits] = at }

    for concern in concerns {
      sharer = chapter.also_concerned(at, concern) else continue
      flag = Flag { line: chapter.entries[at].line, concern }
      chapter.entries[sharer].flags.push(flag)
    }
  }

  chapter
}

// The other entry, if any, that a concern about this one puts in doubt.
fn Chapter.also_concerned(self, at: Size, concern: Concern) -> Size? {
  match concern {
    // If this is really a wrapped line, it's missing from the entry above.
    :nothing_under if @entries[at].code is none and at > 0 => at - 1
    :second_other(_) | :twin_heading(_) => @next_sibling(at)
    else => none
  }
}

fn Chapter.depth_concerns(self, at: Size) -> List<Concern> {
  entry = @entries[at]
  var concerns = List<Concern>()
  expected_depth = if @outline.parents[at] is some(parent) { @entries[parent].depth + 1 } else { 0 }
  if entry.depth > expected_depth { concerns.push(:skipped_level) }

  has_children = @entries.get(at + 1) is some(next) and next.depth > entry.depth
  if not has_children and (entry.code is none or entry.text.ends_with(":")) {
    concerns.push(:nothing_under)
  }

  if @next_sibling(at) is some(sibling)
      and @entries[sibling].code is none
      and wording.key(@entries[sibling].text) == wording.key(entry.text) {
    concerns.push(:twin_heading(@entries[sibling].line))
  }

  concerns
}

// The codes are a second witness to the hierarchy. `earlier` says where each code above is.
fn Chapter.number_concerns(self, at: Size, earlier: Map<List<u8>, Size>) -> List<Concern> {
  code = @entries[at].code else return []
  var ancestors = List<Size>(), next = @outline.parents[at]
  while next is some(parent) {
    ancestors.push(parent)
    next = @outline.parents[parent]
  }

  var concerns = List<Concern>()
  if ancestors.filter_map(ancestor => @entries[ancestor].code).first() is some(heading)
      and not heading.covers(code) {
    concerns.push(:numbered_outside(heading.printed))
  } else if chapter_number(@entries, 0) is some(number) and number != code.chapter() {
    concerns.push(:numbered_outside("chapter {number.utf8_lossy()}"))
  }

  for size in 1..code.digits.size {
    position = earlier.get(code.digits[..size]) else continue
    heading = @entries[position].code else panic("it's known by its code")
    if not ancestors.has(position) { concerns.push(:numbered_inside(heading.printed)) }
  }

  concerns
}

fn Chapter.other_concerns(self, at: Size) -> List<Concern> {
  node = @outline.nodes[at]
  if not node.role.is_other { return [] }

  var concerns = List<Concern>()
  if @outline.excluded_by(at).is_empty() { concerns.push(:nothing_to_exclude) }

  // "Other cuts" is often followed by something else, such as "Offal", but a bare Other comes last.
  if node.role is :other and @next_sibling(at) is some(sibling) {
    line = @entries[sibling].line
    concerns.push(
      if @outline.nodes[sibling].role.is_named {
        :later_alternative(line)
      } else {
        :second_other(line)
      }
    )
  }

  concerns
}

fn Chapter.next_sibling(self, at: Size) -> Size? {
  depth = @entries[at].depth
  next = at + 1 + try @entries[at + 1..].find_where(later => later.depth <= depth)
  if @outline.parents[next] == @outline.parents[at] { next } else { none }
}
