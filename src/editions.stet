// Compares what the codes mean in two editions of a schedule.
import ./schedule { Alternative, Meaning, Schedule }
import ./wording { key }

// A meaning, without what only the printing decides. Each exclusion has the level of its Other.
// Neither the order of the alternatives nor their codes make any difference to the goods.
data Sense { path: List<Text>, exclusions: Set<(Int, Text)> }

fn sense(meaning: Meaning) -> Sense {
  var exclusions = Set<(Int, Text)>()
  for level, step in meaning.steps {
    for alternative in step.excludes { exclusions.add((level, key(alternative.text))) }
  }

  Sense { path: meaning.steps.map(step => key(step.text)), exclusions }
}

pub type Change =
  // Its own words are the same, but they mean something else.
  | redefined(was: Meaning, now: Meaning)
  | reworded(was: Meaning, now: Meaning)
  | added(Meaning)
  | removed(Meaning)

fn change_between(was: Meaning, now: Meaning) -> Change? {
  claim (result is none) == (sense(was) == sense(now))

  (before, after) = (sense(was), sense(now))
  if before == after { return none }
  if before.path.last() == after.path.last() { :redefined(was, now) } else { :reworded(was, now) }
}

// Returns the change to each code that has one, by its digits.
pub fn compare(earlier: Schedule, later: Schedule) -> Map<List<u8>, Change> {
  // A code that's in both editions is reported exactly when its headings, its own words or its
  // exclusions differ.
  claim every digits, now in later.meanings {
    if earlier.meanings.get(digits) is some(was) {
      result.has(digits) == (sense(was) != sense(now))
    } else {
      result.has(digits)
    }
  }

  claim every digits, _ in earlier.meanings {
    if not later.meanings.has(digits) { result.has(digits) }
  }

  var changes = Map<List<u8>, Change>()
  for digits, now in later.meanings {
    // A code isn't reported before its turn, so one that's unchanged never is.
    invariant every done, _ in changes { not _rest.has(done) }

    if earlier.meanings.get(digits) is some(was) {
      if change_between(was, now) is some(change) { changes[digits] = change }
    } else {
      changes[digits] = :added(now)
    }
  }

  for digits, was in earlier.meanings {
    if not later.meanings.has(digits) { changes[digits] = :removed(was) }
  }

  changes
}

pub fn have_same_path(a: Meaning, b: Meaning) -> Bool { sense(a).path == sense(b).path }

// What one meaning excludes and another with the same path doesn't.
pub fn excluded_only_by(one: Meaning, another: Meaning) -> List<Alternative> {
  theirs = sense(another).exclusions
  var only = List<Alternative>()
  for level, step in one.steps {
    only.extend(step.excludes.filter(alternative => not theirs.has((level, key(alternative.text)))))
  }

  only
}
