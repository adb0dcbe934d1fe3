// A whole schedule, as what each of its codes means.
import ./chapters { Chapter, end_of, is_kept, read_chapters }
import ./code { Code }
import ./entries { Duty, Entry, first_column_flag, read_entries }
import ./flags { Flag }
import ./outline { Level }
import ./pages { read_tables }
import ./wording { without_closing_mark }

pub data Alternative { text: Text, code: Code? }
pub data Step { text: Text, excludes: List<Alternative> }

pub data Meaning {
  code: Code,
  line: Int,
  steps: List<Step>,  // from the outermost heading to the code's own line
  duties: List<Duty>,
  flags: List<Flag>,  // its own, and those of every entry that its steps rest on
}

pub type Schedule {
  pub readonly meanings: Map<List<u8>, Meaning>,  // in printed order
  pub readonly flags: List<Flag>,                 // all of them, even those that bear on no code
  pub readonly chapters: List<Chapter>,
}
  // No code is listed twice, since each is under its own digits.
  claim every digits, meaning in @meanings { meaning.code.digits == digits }
  claim every index, chapter in @chapters { chapter.start == end_of(@chapters[..index]) }

pub fn Schedule.read(text: Str) -> Schedule {
  claim if read_entries(read_tables(text)) returns entries { result.is_of(entries) }
  claim if read_entries(read_tables(text)) returns entries {
    if read_chapters(entries) returns chapters {
      result.chapters == chapters
        and every _, meaning in result.meanings { is_explained(meaning, entries, chapters) }
    }
  }

  // If the columns are in doubt on any page, no code is shown without the flag that says so.
  claim if read_tables(text) returns tables and first_column_flag(tables) is some(flag) {
    every _, meaning in result.meanings { meaning.flags.has(flag) }
  }

  schedule = Schedule.of(read_entries(read_tables(text)))
  prove if read_tables(text) returns tables and first_column_flag(tables) is some(flag) {
    every chapter in schedule.chapters {
      every entry in chapter.entries { entry.rate_flags.has(flag) }
    }
  }

  schedule
}

// Whether this lists the codes of these entries and no others, and has all of their flags.
spec fn Schedule.is_of(self, entries: [Entry]) -> Bool {
  every at in 0..entries.size { is_listed(@meanings, entries, at) }
    and every digits, _ in @meanings {
      any entry in entries { has_digits(entry, digits) }
    }
    and every entry in entries { has_all(@flags, entry) }
}

spec fn has_digits(entry: Entry, digits: [u8]) -> Bool {
  entry.code is some(code) and code.digits == digits
}

spec fn has_all(flags: [Flag], entry: Entry) -> Bool {
  every flag in entry.flags { flags.has(flag) }
    and every flag in entry.rate_flags { flags.has(flag) }
}

spec fn is_first(entries: [Entry], at: Int, digits: [u8]) -> Bool {
  0 <= at < entries.size
    and has_digits(entries[at], digits)
    and every earlier in 0..at { not has_digits(entries[earlier], digits) }
}

// A code has the line and the rates of the first entry that it's printed on.
spec fn is_listed(meanings: Map<List<u8>, Meaning>, entries: [Entry], at: Int) -> Bool {
  entry = entries.get(at) else return false
  code = entry.code else return true
  meanings.get(code.digits) is some(meaning)
    and if is_first(entries, at, code.digits) {
      meaning.code == code and meaning.line == entry.line and meaning.duties == entry.duties
    }
}

// Whether a meaning has the steps and the flags of its code's first entry, in that entry's chapter.
spec fn is_explained(meaning: Meaning, entries: [Entry], chapters: [Chapter]) -> Bool {
  any chapter in chapters {
    any at in 0..chapter.entries.size {
      is_first(entries, chapter.start + at, meaning.code.digits)
        and has_steps_of(meaning, chapter, at)
        and has_flags_of(meaning, chapter, at)
    }
  }
}

fn Schedule.of(take entries: List<Entry>) -> Schedule {
  claim result.is_of(old entries)
  claim if read_chapters(old entries) returns chapters {
    result.chapters == chapters
      and every _, meaning in result.meanings { is_explained(meaning, old entries, chapters) }
  }

  spec read = entries
  chapters = read_chapters(entries)
  var meanings = Map<List<u8>, Meaning>(), flags = List<Flag>()
  for index, chapter in chapters {
    invariant every at in 0..end_of(chapters[..index]) {
      is_listed(meanings, read, at) and has_all(flags, read[at])
    }

    invariant every digits, meaning in meanings {
      meaning.code.digits == digits
        and any at in 0..end_of(chapters[..index]) { has_digits(read[at], digits) }
    }

    for at, entry in chapter.entries {
      invariant every done in 0..chapter.start + at {
        is_listed(meanings, read, done) and has_all(flags, read[done])
      }

      invariant every digits, meaning in meanings {
        meaning.code.digits == digits
          and any done in 0..chapter.start + at { has_digits(read[done], digits) }
      }

      prove is_kept(entry, read[chapter.start + at])
      if entry.code is some(code) and not meanings.has(code.digits) {
        prove is_first(read, chapter.start + at, code.digits)
        meanings[code.digits] = meaning_of(chapter, at, code)
      }

      flags.extend(entry.flags + entry.rate_flags)
    }
  }

  Schedule { meanings, flags: in_line_order(flags), chapters }
}

// Whether there's a step for each entry of the chain, and for no other.
pub spec fn has_steps_of(meaning: Meaning, chapter: Chapter, at: Int) -> Bool {
  chain = chapter.outline.chain(at)
  meaning.steps.size == chain.size
    and every i in 0..chain.size { is_step_of(meaning.steps[i], chapter, chain[i]) }
}

// Whether a step has an entry's words, and the words and code of each entry that it excludes.
spec fn is_step_of(step: Step, chapter: Chapter, at: Int) -> Bool {
  alternatives = chapter.outline.alternatives(at)
  chapter.entries.get(at) is some(entry)
    and step.text == without_closing_mark(entry.text)
    and step.excludes.size == alternatives.size
    and every i in 0..alternatives.size {
      chapter.entries.get(alternatives[i]) is some(alternative)
        and step.excludes[i].text == without_closing_mark(alternative.text)
        and step.excludes[i].code == alternative.code
    }
}

// Whether a meaning has the flags of all that it rests on.
spec fn has_flags_of(meaning: Meaning, chapter: Chapter, at: Int) -> Bool {
  chapter.entries.get(at) is some(entry)
    and every flag in entry.rate_flags { meaning.flags.has(flag) }
    and every level in chapter.outline.chain(at) {
      has_flags_for_step(meaning.flags, chapter, level)
    }
}

spec fn has_flags_for_step(flags: [Flag], chapter: Chapter, at: Int) -> Bool {
  every from, entry in chapter.entries {
    every flag in entry.flags {
      if bears_on(flag, chapter, from, at) { flags.has(flag) }
    }
  }
}

// Whether a flag on the entry at `from` puts the step for the entry at `at` in doubt.
spec fn bears_on(flag: Flag, chapter: Chapter, from: Int, at: Int) -> Bool {
  node = chapter.outline.nodes.get(at) else return false
  is_under_its_parent = (chapter.outline.parents[at] else -1) < from < at
  from == at
    or chapter.outline.alternatives(at).has(from)
    or is_under_its_parent and node.role.is_other and flag.may_hide_an_alternative()
    or is_under_its_parent and node.depth > 0 and flag.may_hide_a_heading()
}

pub fn meaning_of(chapter: Chapter, at: Size, code: Code) -> Meaning {
  require at < chapter.entries.size
  claim result.code == code and result.line == chapter.entries[at].line
  claim result.duties == chapter.entries[at].duties
  claim has_steps_of(result, chapter, at)
  claim has_flags_of(result, chapter, at)

  entry = chapter.entries[at]
  levels = chapter.outline.explain(at)
  var flags = List<Flag>()
  for done, level in levels {
    invariant every i in 0..done { has_flags_for_step(flags, chapter, levels[i].at) }

    flags.extend(flags_of(chapter, level))
  }

  Meaning {
    code,
    line: entry.line,
    steps: levels.map(level => step_of(chapter, level)),
    duties: entry.duties,
    flags: in_line_order(flags + entry.rate_flags),
  }
}

fn step_of(chapter: Chapter, level: Level) -> Step {
  claim if level.excluded == chapter.outline.alternatives(level.at) {
    is_step_of(result, chapter, level.at)
  }

  excludes = level.excluded.map(at => {
    Alternative {
      text: without_closing_mark(chapter.entries[at].text),
      code: chapter.entries[at].code,
    }
  })

  Step { text: without_closing_mark(chapter.entries[level.at].text), excludes }
}

fn flags_of(chapter: Chapter, level: Level) -> List<Flag> {
  proved require level.excluded == chapter.outline.alternatives(level.at)
  claim has_flags_for_step(result, chapter, level.at)

  flags = ([level.at] + level.excluded).flat_map(at => chapter.entries[at].flags)
  prove every at in [level.at] + level.excluded {
    every flag in chapter.entries[at].flags { flags.has(flag) }
  }

  node = chapter.outline.nodes[level.at]
  if not node.role.is_other and node.depth == 0 { return flags }

  first = if chapter.outline.parents[level.at] is some(parent) { parent + 1 } else { 0 }
  flags + flags_among(chapter.entries, first, level.at).filter(flag => {
    node.role.is_other and flag.may_hide_an_alternative()
      or node.depth > 0 and flag.may_hide_a_heading()
  })
}

fn flags_among(entries: [Entry], first: Size, end: Size) -> List<Flag> {
  claim every at in first..end {
    every flag in entries[at].flags { result.has(flag) }
  }

  var flags = List<Flag>()
  for at in first..end { flags.extend(entries[at].flags) }
  flags
}

pub fn in_line_order(flags: [Flag]) -> List<Flag> {
  claim every flag in flags { result.has(flag) }
  claim every flag in result { flags.has(flag) }

  Set.of(flags).keys().sorted_by(flag => flag.line)
}
