// The entries that no list of codes can have, since their own code can't be read or is a repeat.
import ./chapters { Chapter }
import ./entries { Entry }
import ./flags { Flag }

pub data Misprint {
  flag: Flag,                // the one that says so
  chapters: List<List<u8>>,  // where it's printed, and where its code puts it
}

pub fn Misprint.of(chapter: Chapter, at: Size, is_repeat: Bool) -> Misprint? {
  require at < chapter.entries.size

  entry = chapter.entries[at]
  flag = try entry.flags.first_where(each => is_about_code(each, entry, is_repeat))
  var chapters = List<List<u8>>()
  if chapter.number() is some(number) { chapters.push(number) }
  if entry.code is some(code) { chapters.push_unique(code.chapter()) }
  Misprint { flag, chapters }
}

// An entry also has the flags of any repeated heading that was dropped from above it.
fn is_about_code(flag: Flag, entry: Entry, is_repeat: Bool) -> Bool {
  match flag.concern {
    :unreadable_code(_) => flag.line == entry.line
    :duplicate(_, _) => is_repeat
    else => false
  }
}
