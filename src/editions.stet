// Compares what the codes mean in two editions of a schedule.
import ./schedule { Alternative, Meaning, Schedule, Step }
import ./wording { are_alike, key, unnumbered_key }

pub type Change =
  // Its own words are the same, but they mean something else.
  | redefined(was: Meaning, now: Meaning)
  | reworded(was: Meaning, now: Meaning)
  | added(Meaning)
  | removed(Meaning)

// The rule for comparing. Neither the order of the alternatives nor their codes make any difference
// to the goods.
pub spec fn means_the_same(was: Meaning, now: Meaning) -> Bool {
  opaque

  was.steps.size == now.steps.size
    and every level in 0..was.steps.size { says_the_same(was.steps[level], now.steps[level]) }
}

spec fn says_the_same(was: Step, now: Step) -> Bool {
  are_alike(was.text, now.text)
    and every alternative in was.excludes { is_shared(alternative, was.excludes, now.excludes) }
    and every alternative in now.excludes { is_shared(alternative, now.excludes, was.excludes) }
}

// Whether one of our alternatives is among theirs, as it is or with its marks renumbered. No
// renumbering turns "Toys (1)" and "Toys (2)" into one alternative, so they need as many as we
// have.
spec fn is_shared(alternative: Alternative, ours: [Alternative], theirs: [Alternative]) -> Bool {
  theirs.any(each => key(each.text) == key(alternative.text))
    or unnumbered_key(alternative.text) is some(words)
      and count_marked(theirs, words) >= count_marked(ours, words)
}

spec fn count_marked(alternatives: [Alternative], words: Text) -> Int {
  alternatives.count(each => unnumbered_key(each.text) == words)
}

spec fn has_same_own_words(was: Meaning, now: Meaning) -> Bool {
  if was.steps.last() is some(before) and now.steps.last() is some(after) {
    are_alike(before.text, after.text)
  } else {
    was.steps.is_empty() and now.steps.is_empty()
  }
}

// Whether this is what to report of a code that's in both editions.
spec fn is_change_between(change: Change?, was: Meaning, now: Meaning) -> Bool {
  opaque

  match change {
    none => means_the_same(was, now)
    some(:redefined(a, b)) =>
      a == was and b == now and not means_the_same(was, now) and has_same_own_words(was, now)
    some(:reworded(a, b)) => a == was and b == now and not has_same_own_words(was, now)
    else => false
  }
}

fn change_between(was: Meaning, now: Meaning) -> Change? {
  claim is_change_between(result, was, now)

  is_reworded = if was.steps.last() is some(before) and now.steps.last() is some(after) {
    not are_alike(before.text, after.text)
  } else {
    was.steps.size != now.steps.size
  }

  if is_reworded { return :reworded(was, now) }
  if have_same_meaning(was, now) { none } else { :redefined(was, now) }
}

pub fn have_same_meaning(was: Meaning, now: Meaning) -> Bool {
  claim result == means_the_same(was, now)

  if was.steps.size != now.steps.size { return false }

  // Two codes that are side by side differ in their last step, so that's tried first.
  for level in reverse 0..was.steps.size {
    if has_changed(was.steps[level], now.steps[level]) { return false }
  }

  true
}

fn has_changed(was: Step, now: Step) -> Bool {
  claim result == not says_the_same(was, now)

  not are_alike(was.text, now.text)
    or not unshared(was.excludes, now.excludes).is_empty()
    or not unshared(now.excludes, was.excludes).is_empty()
}

// Returns the change to each code that has one, by its digits.
pub fn compare(earlier: Schedule, later: Schedule) -> Map<List<u8>, Change> {
  // A code that's in both editions is reported exactly when its headings, its own words or its
  // exclusions differ. Each change is of the right kind, and has that code's own meanings.
  claim every digits, now in later.meanings {
    if earlier.meanings.get(digits) is some(was) {
      is_change_between(result.get(digits), was, now)
    } else {
      result.get(digits) == :added(now)
    }
  }

  claim every digits, was in earlier.meanings {
    if not later.meanings.has(digits) { result.get(digits) == :removed(was) }
  }

  // No code is made up.
  claim every digits, _ in result { earlier.meanings.has(digits) or later.meanings.has(digits) }

  var changes = Map<List<u8>, Change>()
  for digits, now in later.meanings {
    // A code isn't reported before its turn, so one that's unchanged never is.
    invariant every done, _ in changes { not _rest.has(done) }
    invariant every done, meaning in later.meanings {
      if not _rest.has(done) and earlier.meanings.get(done) is some(was) {
        is_change_between(changes.get(done), was, meaning)
      }
    }

    if earlier.meanings.get(digits) is some(was) {
      if change_between(was, now) is some(change) { changes[digits] = change }
    } else {
      changes[digits] = :added(now)
    }
  }

  for digits, was in earlier.meanings {
    if not later.meanings.has(digits) { changes[digits] = :removed(was) }
  }

  changes
}

pub fn have_same_path(a: Meaning, b: Meaning) -> Bool {
  a.steps.size == b.steps.size
    and every level, step in a.steps { are_alike(step.text, b.steps[level].text) }
}

// What one meaning excludes and another with the same path doesn't.
pub fn excluded_only_by(one: Meaning, another: Meaning) -> List<Alternative> {
  claim every level, step in one.steps {
    every alternative in step.excludes {
      is_excluded(alternative, step, another, level) or result.has(alternative)
    }
  }

  claim every alternative in result {
    any level, step in one.steps {
      step.excludes.has(alternative) and not is_excluded(alternative, step, another, level)
    }
  }

  var only = List<Alternative>()
  for level, step in one.steps {
    theirs = if another.steps.get(level) is some(beside) { beside.excludes[..] } else { [] }
    only.extend(unshared(step.excludes, theirs))
  }

  only
}

// Whether a meaning has one of a step's alternatives at this level.
spec fn is_excluded(alternative: Alternative, step: Step, meaning: Meaning, level: Int) -> Bool {
  meaning.steps.get(level) is some(beside)
    and is_shared(alternative, step.excludes, beside.excludes)
}

fn unshared(ours: [Alternative], theirs: [Alternative]) -> List<Alternative> {
  claim every each in ours { is_shared(each, ours, theirs) or result.has(each) }
  claim every each in result { ours.has(each) and not is_shared(each, ours, theirs) }

  if ours == theirs { return [] }  // Most are, and keys are slow to make.

  their_keys = Set.of(theirs.map(each => key(each.text)))
  (our_counts, their_counts) = (marked_counts(ours), marked_counts(theirs))
  ours.filter(each => {
    is_renumbered = unnumbered_key(each.text) is some(words)
      and (their_counts.get(words) else 0) >= (our_counts.get(words) else 0)
    not is_renumbered and not their_keys.has(key(each.text))
  })
}

// How many of the alternatives have each unnumbered key.
fn marked_counts(alternatives: [Alternative]) -> Map<Text, Int> {
  claim every words: Text {
    (result.get(words) else 0) == count_marked(alternatives, words)
  }

  var counts = Map<Text, Int>()
  for at, alternative in alternatives {
    invariant every words: Text {
      (counts.get(words) else 0) == count_marked(alternatives[..at], words)
    }

    if unnumbered_key(alternative.text) is some(words) { counts.increment(words) }
  }

  counts
}
