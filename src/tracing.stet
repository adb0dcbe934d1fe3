// Finds the codes of a later edition that may hold the goods of an old one.
import ./editions { have_same_meaning }
import ./flags { Flag }
import ./schedule { Meaning, in_line_order }
import ./tree { Branch, Parent, Tree }

pub table Verdict | text: Str {
  kept            | "kept"
  renumbered      | "renumbered"
  review          | "REVIEW"
}

pub data Trace { was: read Meaning, verdict: Verdict, to: List<read Meaning> }

pub fn Trace.later_flags(self) -> List<Flag> { in_line_order(@to.flat_map(now => now.flags)) }

// Traces the final code at a position in the earlier tree.
pub fn trace_code(earlier: Tree, at: Size, later: Tree) -> Trace {
  was = earlier.meaning(at)
  reached =
    later.finals_among(reach(earlier, earlier.branches[at].path, later, later.roots_for(was.code)))
  candidates =
    reached.map(each => later.meaning(each)).filter(now => now.code.chapter() == was.code.chapter())

  // A code with the same meaning has the same words at every step, so it's among the candidates.
  same = candidates.filter(now => have_same_meaning(was, now))
  if same.first_where(now => now.code.digits == was.code.digits) is some(now) {
    return Trace { was, verdict: :kept, to: [now] }
  }

  if same.size == 1 { return Trace { was, verdict: :renumbered, to: same } }
  Trace { was, verdict: :review, to: candidates }
}

// The later entries under these roots whose steps all pass beside those of an old path.
fn reach(earlier: Tree, path: [Size], later: Tree, roots: [Parent]) -> List<Size> {
  var reached = Set<Size>(), parents = copy roots, level = 0
  while not parents.is_empty() {
    var next = Set<Size>()
    for parent in parents {
      if path.get(level) is some(step) {
        next.extend(passing(earlier, earlier.branches[step], later, parent))
      } else {
        next.extend(later.under(parent))
      }
    }

    parents = next.map(at => Parent.entry(at))
    reached.add_all(next)
    level += 1
  }

  reached.keys()
}

// The entries directly under a later parent that pass beside an old step.
fn passing(earlier: Tree, was: Branch, later: Tree, parent: Parent) -> List<Size> {
  alike = later.with_words_of(was, parent)
  is_gone = alike.is_empty()
  if not is_gone and not was.is_other { return alike }

  alike + later.under(parent).filter(at => {
    now = later.branches[at]
    is_gone and now.is_other or earlier.with_words_of(now, was.parent).is_empty()
  })
}
