// A whole schedule, as what each of its codes means.
import ./chapters { Chapter, read_chapters }
import ./code { Code }
import ./entries { Duty, read_entries }
import ./flags { Flag }
import ./outline { Level }
import ./pages { read_tables }
import ./wording { without_closing_mark }

pub data Alternative { text: Text, code: Code? }
pub data Step { text: Text, excludes: List<Alternative> }

pub data Meaning {
  code: Code,
  line: Int,
  steps: List<Step>,  // from the outermost heading to the code's own line
  duties: List<Duty>,
  flags: List<Flag>,  // its own, and those of every entry that its steps rest on
}

pub type Schedule {
  pub readonly meanings: Map<List<u8>, Meaning>,  // in printed order
  pub readonly flags: List<Flag>,                 // all of them, even those that bear on no code
}
  // No code is listed twice, since each is under its own digits.
  claim every digits, meaning in @meanings { meaning.code.digits == digits }

pub fn Schedule.read(text: Str) -> Schedule {
  var meanings = List<Meaning>(), flags = List<Flag>()
  for chapter in read_chapters(read_entries(read_tables(text))) {
    for at, entry in chapter.entries {
      if entry.code is some(code) { meanings.push(meaning_of(chapter, at, code)) }
      flags.extend(entry.flags + entry.rate_flags)
    }
  }

  Schedule.of(meanings, in_line_order(flags))
}

// Keeps the first meaning that each code has.
fn Schedule.of(printed: [Meaning], take flags: List<Flag>) -> Schedule {
  claim every meaning in printed { result.meanings.has(meaning.code.digits) }

  var meanings = Map<List<u8>, Meaning>()
  for meaning in printed {
    if not meanings.has(meaning.code.digits) { meanings[meaning.code.digits] = meaning }
  }

  Schedule { meanings, flags }
}

// Whether there's a step for each entry of the chain, and for no other.
spec fn has_steps_of(meaning: Meaning, chapter: Chapter, at: Int) -> Bool {
  chain = chapter.outline.chain(at)
  meaning.steps.size == chain.size
    and every i in 0..chain.size { is_step_of(meaning.steps[i], chapter, chain[i]) }
}

// Whether a step has an entry's words, and the words and code of each entry that it excludes.
spec fn is_step_of(step: Step, chapter: Chapter, at: Int) -> Bool {
  alternatives = chapter.outline.alternatives(at)
  chapter.entries.get(at) is some(entry)
    and step.text == without_closing_mark(entry.text)
    and step.excludes.size == alternatives.size
    and every i in 0..alternatives.size {
      chapter.entries.get(alternatives[i]) is some(alternative)
        and step.excludes[i].text == without_closing_mark(alternative.text)
        and step.excludes[i].code == alternative.code
    }
}

fn meaning_of(chapter: Chapter, at: Size, code: Code) -> Meaning {
  require at < chapter.entries.size
  claim result.code == code and result.line == chapter.entries[at].line
  claim result.duties == chapter.entries[at].duties
  claim has_steps_of(result, chapter, at)

  entry = chapter.entries[at]
  levels = chapter.outline.explain(at)
  Meaning {
    code,
    line: entry.line,
    steps: levels.map(level => step_of(chapter, level)),
    duties: entry.duties,
    flags: in_line_order(levels.flat_map(level => flags_of(chapter, level)) + entry.rate_flags),
  }
}

fn step_of(chapter: Chapter, level: Level) -> Step {
  claim if level.excluded == chapter.outline.alternatives(level.at) {
    is_step_of(result, chapter, level.at)
  }

  excludes = level.excluded.map(at => {
    Alternative {
      text: without_closing_mark(chapter.entries[at].text),
      code: chapter.entries[at].code,
    }
  })

  Step { text: without_closing_mark(chapter.entries[level.at].text), excludes }
}

fn flags_of(chapter: Chapter, level: Level) -> List<Flag> {
  var flags = ([level.at] + level.excluded).flat_map(at => chapter.entries[at].flags)
  node = chapter.outline.nodes[level.at]
  if not node.role.is_other and node.depth == 0 { return flags }

  first = if chapter.outline.parents[level.at] is some(parent) { parent + 1 } else { 0 }
  for earlier in chapter.entries[first..level.at] {
    for flag in earlier.flags {
      if node.role.is_other and flag.may_hide_an_alternative()
          or node.depth > 0 and flag.may_hide_a_heading() {
        flags.push(flag)
      }
    }
  }

  flags
}

pub fn in_line_order(flags: [Flag]) -> List<Flag> {
  Set.of(flags).keys().sorted_by(flag => flag.line)
}
