// The entries that no list of codes can have, since their own code can't be read or is a repeat.
import ./chapters { Chapter }
import ./code { apparent_heading }
import ./entries { Entry }
import ./flags { Flag }

pub data Misprint {
  flag: Flag,                // the one that says so
  chapters: List<List<u8>>,  // those that it counts in, under the headings where it's printed
  guess: Guess?,             // if it has no dashes, so that its place depends on its own code
}

// What's left to go on of a bad code: the chapter, and perhaps the first four digits.
pub data Guess { chapter: List<u8>, heading: List<u8>? = none }

// Whether an entry has a misprint just if it's flagged for a bad code of its own. It then has that
// flag, and counts in the chapter where it's printed.
pub spec fn is_misprint_of(
  misprint: Misprint?,
  chapter: Chapter,
  at: Int,
  is_repeat: Bool,
) -> Bool {
  opaque

  entry = chapter.entries.get(at) else return false
  found = misprint
    else return not any flag in entry.flags { tells_of_bad_code(flag, entry, is_repeat) }
  entry.flags.has(found.flag)
    and tells_of_bad_code(found.flag, entry, is_repeat)
    and if chapter.number() is some(number) { found.chapters.has(number) }
}

spec fn tells_of_bad_code(flag: Flag, entry: Entry, is_repeat: Bool) -> Bool {
  flag.concern is :unreadable_code(_) and flag.line == entry.line
    or flag.concern is :duplicate(_, _) and is_repeat
}

// `before` has the chapters that are printed before this one.
pub fn Misprint.of(before: [Chapter], chapter: Chapter, at: Size, is_repeat: Bool) -> Misprint? {
  require at < chapter.entries.size
  claim is_misprint_of(result, chapter, at, is_repeat)

  entry = chapter.entries[at]
  flag = try entry.flags.first_where(each => is_about_code(each, entry, is_repeat))
  var chapters = List<List<u8>>()
  if chapter.number() is some(number) { chapters.push(number) }

  guess = guess_number(before, chapter, at, flag)
  if entry.depth == 0 { return Misprint { flag, chapters, guess } }
  if guess is some(number) { chapters.push_unique(number.chapter) }
  Misprint { flag, chapters, guess: none }
}

fn guess_number(before: [Chapter], chapter: Chapter, at: Size, flag: Flag) -> Guess? {
  if chapter.entries[at].code is some(code) { return Guess { chapter: code.chapter() } }
  if flag.concern is :unreadable_code(text) and apparent_heading(text) is some(heading) {
    return Guess { chapter: heading.first_items(2), heading }
  }

  // What comes before a chapter's first code may as well be the end of the chapter before.
  if chapter.entries[..at].any(entry => entry.code is not none) { return none }
  Guess { chapter: try (try before.last()).number() }
}

// An entry also has the flags of any repeated heading that was dropped from above it.
fn is_about_code(flag: Flag, entry: Entry, is_repeat: Bool) -> Bool {
  match flag.concern {
    :unreadable_code(_) => flag.line == entry.line
    :duplicate(_, _) => is_repeat
    else => false
  }
}
