// Compares what the codes mean in two editions of a schedule.
import ./schedule { Alternative, Meaning, Schedule, Step }
import ./wording { key }

// A meaning, without what only the printing decides. Each exclusion has the level of its Other.
// Neither the order of the alternatives nor their codes make any difference to the goods.
data Sense { path: List<Text>, exclusions: Set<(Int, Text)> }

fn sense(meaning: Meaning) -> Sense {
  claim result.path.size == meaning.steps.size
  claim every level, step in meaning.steps { result.path[level] == key(step.text) }
  claim every level, step in meaning.steps {
    every alternative in step.excludes { result.exclusions.has((level, key(alternative.text))) }
  }

  claim every (level, words) in result.exclusions {
    0 <= level < meaning.steps.size and excludes(meaning.steps[level], words)
  }

  var exclusions = Set<(Int, Text)>()
  for level, step in meaning.steps {
    for alternative in step.excludes { exclusions.add((level, key(alternative.text))) }
  }

  Sense { path: meaning.steps.map(step => key(step.text)), exclusions }
}

pub type Change =
  // Its own words are the same, but they mean something else.
  | redefined(was: Meaning, now: Meaning)
  | reworded(was: Meaning, now: Meaning)
  | added(Meaning)
  | removed(Meaning)

// The rule for comparing, stated without `Sense`.
spec fn means_the_same(was: Meaning, now: Meaning) -> Bool {
  was.steps.size == now.steps.size
    and every level in 0..was.steps.size { says_the_same(was.steps[level], now.steps[level]) }
}

spec fn says_the_same(was: Step, now: Step) -> Bool {
  key(was.text) == key(now.text)
    and every alternative in was.excludes { excludes(now, key(alternative.text)) }
    and every alternative in now.excludes { excludes(was, key(alternative.text)) }
}

spec fn excludes(step: Step, words: Str) -> Bool {
  any alternative in step.excludes { key(alternative.text) == words }
}

spec fn has_same_own_words(was: Meaning, now: Meaning) -> Bool {
  if was.steps.last() is some(before) and now.steps.last() is some(after) {
    key(before.text) == key(after.text)
  } else {
    was.steps.is_empty() and now.steps.is_empty()
  }
}

// Whether this is what to report of a code that's in both editions.
spec fn is_change_between(change: Change?, was: Meaning, now: Meaning) -> Bool {
  opaque

  match change {
    none => means_the_same(was, now)
    some(:redefined(a, b)) =>
      a == was and b == now and not means_the_same(was, now) and has_same_own_words(was, now)
    some(:reworded(a, b)) => a == was and b == now and not has_same_own_words(was, now)
    else => false
  }
}

fn change_between(was: Meaning, now: Meaning) -> Change? {
  claim is_change_between(result, was, now)

  (before, after) = (sense(was), sense(now))
  prove if before == after { means_the_same(was, now) } by {
    prove every level in 0..was.steps.size {
      says_the_same(was.steps[level], now.steps[level])
    } by {
      prove every alternative in was.steps[level].excludes {
        excludes(now.steps[level], key(alternative.text))
      } by {
        prove after.exclusions.has((level, key(alternative.text)))
      }

      prove every alternative in now.steps[level].excludes {
        excludes(was.steps[level], key(alternative.text))
      } by {
        prove before.exclusions.has((level, key(alternative.text)))
      }
    }
  }

  prove if means_the_same(was, now) { before == after } by {
    prove every (level, words) in after.exclusions { before.exclusions.has((level, words)) }
  }

  if before == after { return none }
  if before.path.last() == after.path.last() { :redefined(was, now) } else { :reworded(was, now) }
}

// Returns the change to each code that has one, by its digits.
pub fn compare(earlier: Schedule, later: Schedule) -> Map<List<u8>, Change> {
  // A code that's in both editions is reported exactly when its headings, its own words or its
  // exclusions differ. Each change is of the right kind, and has that code's own meanings.
  claim every digits, now in later.meanings {
    if earlier.meanings.get(digits) is some(was) {
      is_change_between(result.get(digits), was, now)
    } else {
      result.get(digits) == :added(now)
    }
  }

  claim every digits, was in earlier.meanings {
    if not later.meanings.has(digits) { result.get(digits) == :removed(was) }
  }

  // No code is made up.
  claim every digits, _ in result { earlier.meanings.has(digits) or later.meanings.has(digits) }

  var changes = Map<List<u8>, Change>()
  for digits, now in later.meanings {
    // A code isn't reported before its turn, so one that's unchanged never is.
    invariant every done, _ in changes { not _rest.has(done) }

    if earlier.meanings.get(digits) is some(was) {
      if change_between(was, now) is some(change) { changes[digits] = change }
    } else {
      changes[digits] = :added(now)
    }
  }

  for digits, was in earlier.meanings {
    if not later.meanings.has(digits) { changes[digits] = :removed(was) }
  }

  changes
}

pub fn have_same_path(a: Meaning, b: Meaning) -> Bool { sense(a).path == sense(b).path }

// What one meaning excludes and another with the same path doesn't.
pub fn excluded_only_by(one: Meaning, another: Meaning) -> List<Alternative> {
  claim every level, step in one.steps {
    every alternative in step.excludes {
      is_excluded(alternative, another, level) or result.has(alternative)
    }
  }

  claim every alternative in result {
    any level, step in one.steps {
      step.excludes.has(alternative) and not is_excluded(alternative, another, level)
    }
  }

  theirs = sense(another).exclusions
  var only = List<Alternative>()
  for level, step in one.steps {
    only.extend(step.excludes.filter(alternative => not theirs.has((level, key(alternative.text)))))
  }

  only
}

spec fn is_excluded(alternative: Alternative, meaning: Meaning, level: Int) -> Bool {
  meaning.steps.get(level) is some(step) and excludes(step, key(alternative.text))
}
