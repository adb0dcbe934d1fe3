// Finds the codes of a later edition that may hold the goods of an old one.
import ./editions { have_same_meaning, means_the_same }
import ./flags { Flag }
import ./rate_changes { have_same_rates, keeps_every_rate }
import ./schedule { Meaning, in_line_order }
import ./tree { Branch, Parent, Tree, likeness_is_mutual }

pub table Verdict | text: Str {
  kept            | "kept"
  renumbered      | "renumbered"
  review          | "REVIEW"
}

pub data Trace {
  was: read Meaning,
  verdict: Verdict,
  to: List<read Meaning>,
  misprints: List<Flag> = [],  // for the later entries that a bad code may have kept off the list
}

pub fn Trace.later_flags(self) -> List<Flag> {
  claim every flag in @misprints { result.has(flag) }

  in_line_order(@to.flat_map(now => now.flags) + @misprints)
}

// Whether the clerk has anything to do. A flag is work too, since it may hide a change.
pub fn Trace.needs_work(self) -> Bool {
  claim if not result {
    @verdict is :kept and @was.flags.is_empty() and every now in @to {
      now.flags.is_empty() and keeps_every_rate(@was.duties, now.duties)
    }
  }

  @verdict is not :kept
    or not @was.flags.is_empty()
    or @to.any(now => not now.flags.is_empty() or not have_same_rates(@was.duties, now.duties))
}

// Whether no entry directly under a parent has a step's words.
spec fn is_missing(step: Branch, tree: Tree, parent: Parent) -> Bool {
  opaque

  every each in tree.branches {
    not (each.parent == parent and step.words.are_like(each.words))
  }
}

// The rule for an old step and a later one, in the spec's words.
spec fn passes(earlier: Tree, was: Branch, later: Tree, now: Branch) -> Bool {
  opaque

  (gone, new) = (is_missing(was, later, now.parent), is_missing(now, earlier, was.parent))
  was.words.are_like(now.words) or gone and (new or now.is_other) or was.is_other and new
}

// Whether an old path, if it goes down to this level, has a step there that passes.
spec fn passes_at(earlier: Tree, path: [Size], level: Int, later: Tree, at: Int) -> Bool {
  step = path.get(level) else return true
  earlier.branches.get(step) is some(was)
    and later.branches.get(at) is some(now)
    and passes(earlier, was, later, now)
}

// Whether every pair of steps passes, as far as the shorter path goes.
spec fn lines_up(earlier: Tree, path: [Size], later: Tree, now: Branch) -> Bool {
  every level, step in now.path { passes_at(earlier, path, level, later, step) }
}

// Whether the entry at a position is a final code in the same chapter as an old one.
spec fn is_in_chapter_of(was: Meaning, later: Tree, at: Int) -> Bool {
  later.branches.get(at) is some(branch)
    and branch.final is some(now)
    and now.code.chapter() == was.code.chapter()
}

spec fn has_meaning_of(was: Meaning, later: Tree, at: Int) -> Bool {
  opaque

  is_in_chapter_of(was, later, at)
    and later.branches[at].final is some(now)
    and means_the_same(was, now)
}

// The third rule, for the old code at the end of a path.
spec fn may_hold(earlier: Tree, path: [Size], was: Meaning, later: Tree, at: Int) -> Bool {
  opaque

  is_in_chapter_of(was, later, at) and lines_up(earlier, path, later, later.branches[at])
}

// Whether an entry has a bad code, but is in an old code's chapter and meets the third rule.
spec fn is_kept_off(earlier: Tree, path: [Size], was: Meaning, later: Tree, at: Int) -> Bool {
  opaque

  later.branches.get(at) is some(now)
    and now.misprint is some(misprint)
    and misprint.chapters.has(was.code.chapter())
    and lines_up(earlier, path, later, now)
}

// Traces the final code at a position in the earlier tree.
pub fn trace_code(earlier: Tree, at: Size, later: Tree) -> Trace {
  require at < earlier.branches.size
  claim earlier.branches[at].final == result.was

  // The verdict is the first that applies.
  claim (result.verdict is :kept) == any each, branch in later.branches {
    has_meaning_of(result.was, later, each) and branch.final?.code.digits == result.was.code.digits
  }

  claim if result.verdict is not :kept {
    (result.verdict is :renumbered) == any one in 0..later.branches.size {
      has_meaning_of(result.was, later, one) and every other in 0..later.branches.size {
        other == one or not has_meaning_of(result.was, later, other)
      }
    }
  }

  // Unless it's for review, a code goes to one other, whose whole meaning is the same.
  claim if result.verdict is not :review {
    result.to.size == 1
      and means_the_same(result.was, result.to[0])
      and (result.verdict is :kept) == (result.to[0].code.digits == result.was.code.digits)
  }

  // Every code that's listed meets the third rule, and for review, every one that does is listed.
  claim every now in result.to {
    any each, branch in later.branches {
      branch.final == now and may_hold(earlier, earlier.branches[at].path, result.was, later, each)
    }
  }

  claim if result.verdict is :review {
    every each, branch in later.branches {
      if may_hold(earlier, earlier.branches[at].path, result.was, later, each) {
        any now in result.to { branch.final == now }
      }
    }
  }

  // For review, no entry that meets the third rule is kept off by a bad code without its flag.
  claim if result.verdict is :review {
    every each, branch in later.branches {
      if branch.misprint is some(misprint)
          and is_kept_off(earlier, earlier.branches[at].path, result.was, later, each) {
        result.misprints.has(misprint.flag)
      }
    }
  }

  was = earlier.meaning(at)
  (candidates, misprints) = find_candidates(earlier, earlier.branches[at].path, was, later)
  same = with_meaning_of(was, later, candidates)
  prove every each in 0..later.branches.size {
    same.has(each) == has_meaning_of(was, later, each)
  } by {
    same_meaning_may_hold(earlier, at, was, later, each)
  }

  prove if same.size > 1 { has_meaning_of(was, later, same[1]) and same[0] != same[1] }

  if same.first_where(each => later.meaning(each).code.digits == was.code.digits) is some(kept) {
    return Trace { was, verdict: :kept, to: [later.meaning(kept)] }
  }

  if same is [only] {
    return Trace { was, verdict: :renumbered, to: [later.meaning(only)] }
  }

  top = earlier.branches[earlier.branches[at].path[0]]
  guessed = later.mended_for(was.code)
    .filter_map(mended => if would_pass(earlier, top, later, mended.branch) {
      mended.flag
    } else {
      none
    })

  Trace {
    was,
    verdict: :review,
    to: candidates.map(each => later.meaning(each)),
    misprints: in_line_order(misprints + guessed),
  }
}

// The rule for one pair of steps, where the later one needn't be in its tree.
fn would_pass(earlier: Tree, was: Branch, later: Tree, now: Branch) -> Bool {
  claim result == passes(earlier, was, later, now)

  is_gone = later.with_words_of(was, now.parent).is_empty()
  was.words.have_name_of(now.words)
    or is_gone and now.is_other
    or (is_gone or was.is_other) and is_new(now, earlier, was.parent)
}

fn with_meaning_of(was: Meaning, later: Tree, candidates: [Size]) -> List<Size> {
  proved require every at in candidates { is_in_chapter_of(was, later, at) }
  claim if candidates.all_distinct(at => at) { result.all_distinct(at => at) }
  claim every at in result { has_meaning_of(was, later, at) }
  claim every at in candidates {
    if has_meaning_of(was, later, at) { result.has(at) }
  }

  candidates.filter(at => later.branches[at].final is some(now) and have_same_meaning(was, now))
}

// A code with the same meaning has the same words at every step, so the third rule finds it too.
proof fn same_meaning_may_hold(earlier: Tree, at: Size, was: Meaning, later: Tree, each: Size) {
  require at < earlier.branches.size and earlier.branches[at].final == was
  require each < later.branches.size
  claim if has_meaning_of(was, later, each) {
    may_hold(earlier, earlier.branches[at].path, was, later, each)
  }

  if has_meaning_of(was, later, each) {
    path = earlier.branches[at].path
    prove later.branches[each].path.size == path.size
    prove every level, step in later.branches[each].path {
      earlier.branches[path[level]].words.are_like(later.branches[step].words)
    }
  }
}

// The positions of the later codes that meet the third rule, in order of code, and the flags of the
// misprints that meet it.
fn find_candidates(
  earlier: Tree,
  path: [Size],
  was: Meaning,
  later: Tree,
) -> (List<Size>, List<Flag>) {
  proved require every step in path { step < earlier.branches.size }
  claim result.0.all_distinct(at => at)
  claim every at in result.0 { may_hold(earlier, path, was, later, at) }
  claim every at in 0..later.branches.size {
    if may_hold(earlier, path, was, later, at) { result.0.has(at) }
  }

  claim every at, now in later.branches {
    if now.misprint is some(misprint) and is_kept_off(earlier, path, was, later, at) {
      result.1.has(misprint.flag)
    }
  }

  reached = reach(earlier, path, later, later.roots_for(was.code))
  (
    later.finals_among(reached)
      .filter(at => later.meaning(at).code.chapter() == was.code.chapter()),
    reached.filter_map(at => misprint_in(later.branches[at], was.code.chapter())),
  )
}

fn misprint_in(branch: Branch, chapter: [u8]) -> Flag? {
  if branch.misprint is some(misprint) and misprint.chapters.has(chapter) {
    misprint.flag
  } else {
    none
  }
}

spec fn is_reached(earlier: Tree, path: [Size], later: Tree, roots: [Parent], at: Int) -> Bool {
  opaque

  later.branches.get(at) is some(now)
    and roots.has(later.branches[now.path[0]].parent)
    and lines_up(earlier, path, later, now)
}

proof fn reached_through_parent(
  earlier: Tree,
  path: [Size],
  later: Tree,
  roots: [Parent],
  at: Size,
) {
  require at < later.branches.size
  claim is_reached(earlier, path, later, roots, at)
    == (passes_at(earlier, path, later.branches[at].path.size - 1, later, at)
      and if later.branches[at].parent is :entry(above) {
        is_reached(earlier, path, later, roots, above)
      } else {
        roots.has(later.branches[at].parent)
      })
}

// No level is skipped on the way down to an entry.
proof fn reached_at_each_level(
  earlier: Tree,
  path: [Size],
  later: Tree,
  roots: [Parent],
  at: Size,
  level: Size,
) {
  require at < later.branches.size
  decreases at
  claim if is_reached(earlier, path, later, roots, at)
      and 0 < level <= later.branches[at].path.size {
    any above, branch in later.branches {
      branch.path.size == level and is_reached(earlier, path, later, roots, above)
    }
  }

  if later.branches[at].parent is :entry(above) {
    reached_at_each_level(earlier, path, later, roots, above, level)
  }
}

// The later entries under these roots whose steps all pass beside those of an old path.
fn reach(earlier: Tree, path: [Size], later: Tree, roots: [Parent]) -> List<Size> {
  proved require every step in path { step < earlier.branches.size }
  proved require every root in roots { root is :chapter(_) }
  claim result.all_distinct(at => at)
  claim every at in result { is_reached(earlier, path, later, roots, at) }
  claim every at in 0..later.branches.size {
    if is_reached(earlier, path, later, roots, at) { result.has(at) }
  }

  var reached = Set<Size>(), parents = copy roots, level: Size = 0
  while not parents.is_empty() {
    invariant every at in reached { is_reached(earlier, path, later, roots, at) }
    invariant every at, now in later.branches {
      if now.path.size <= level and is_reached(earlier, path, later, roots, at) { reached.has(at) }
    }

    invariant if level == 0 {
      parents == roots
    } else {
      every parent in parents {
        parent is :entry(at)
          and at < later.branches.size
          and later.branches[at].path.size == level
          and is_reached(earlier, path, later, roots, at)
      }
        and every at, now in later.branches {
          if now.path.size == level and is_reached(earlier, path, later, roots, at) {
            parents.has(:entry(at))
          }
        }
    }

    next = step_down(earlier, path, level, later, parents)
    prove every at, now in later.branches {
      next.has(at) == (now.path.size == level + 1 and is_reached(earlier, path, later, roots, at))
    } by {
      reached_through_parent(earlier, path, later, roots, at)
    }

    parents = next.map(at => Parent.entry(at))
    reached.extend(next)
    level += 1
  }

  prove every at, now in later.branches {
    if is_reached(earlier, path, later, roots, at) { now.path.size <= level }
  } by {
    reached_at_each_level(earlier, path, later, roots, at, level)
  }

  reached.keys()
}

// The entries directly under these parents that pass at one level of an old path.
fn step_down(
  earlier: Tree,
  path: [Size],
  level: Size,
  later: Tree,
  parents: [Parent],
) -> List<Size> {
  proved require every step in path { step < earlier.branches.size }
  claim every at in result {
    at < later.branches.size
      and parents.has(later.branches[at].parent)
      and passes_at(earlier, path, level, later, at)
  }

  claim every at, now in later.branches {
    if parents.has(now.parent) and passes_at(earlier, path, level, later, at) { result.has(at) }
  }

  var next = Set<Size>()
  for done, parent in parents {
    invariant every at in next {
      at < later.branches.size
        and parents.has(later.branches[at].parent)
        and passes_at(earlier, path, level, later, at)
    }

    invariant every at, now in later.branches {
      if parents[..done].has(now.parent) and passes_at(earlier, path, level, later, at) {
        next.has(at)
      }
    }

    if path.get(level) is some(step) {
      next.extend(passing(earlier, step, later, parent))
    } else {
      next.extend(later.under(parent))
    }
  }

  next.keys()
}

// The entries directly under a later parent that pass beside an old step.
fn passing(earlier: Tree, step: Size, later: Tree, parent: Parent) -> List<Size> {
  require step < earlier.branches.size
  claim every at in result {
    later.branches.get(at) is some(now)
      and now.parent == parent
      and passes(earlier, earlier.branches[step], later, now)
  }

  claim every at, now in later.branches {
    if now.parent == parent and passes(earlier, earlier.branches[step], later, now) {
      result.has(at)
    }
  }

  was = earlier.branches[step]
  alike = later.with_words_of(was, parent)
  is_gone = alike.is_empty()
  prove if not is_gone { alike.has(alike[0]) }
  prove is_gone == is_missing(was, later, parent)

  // `is_new` compares the two steps' words the other way round.
  prove every now in later.branches {
    was.words.are_like(now.words) == now.words.are_like(was.words)
  } by {
    likeness_is_mutual(was.words, now.words)  // Neither way of being alike depends on the order.
  }

  if not is_gone and not was.is_other { return alike }

  alike + later.under(parent).filter(at => {
    now = later.branches[at]
    is_gone and now.is_other or is_new(now, earlier, was.parent)
  })
}

fn is_new(now: Branch, earlier: Tree, parent: Parent) -> Bool {
  claim result == is_missing(now, earlier, parent)

  earlier.with_words_of(now, parent).is_empty()
}
