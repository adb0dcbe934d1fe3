// All of an edition's entries as one tree, which can be searched from the top down.
import ./code { Code }
import ./entries { Entry }
import ./schedule { Meaning, Schedule, meaning_of }
import ./wording { key, unnumbered_key, without_closing_mark }

// A chapter is known by its number, so it's one parent even if it's printed in several parts.
pub type Parent = chapter(List<u8>?) | entry(Size)

// Two entries count as having the same words if they share one of these.
pub type Name = words(Text) | unnumbered_words(Text) | heading_number(List<u8>)

pub data Branch {
  names: List<Name>,
  is_other: Bool,
  parent: Parent,
  path: List<Size>,  // the positions of its headings, outermost first, and then its own
  final: Meaning?,   // if it's the entry that a final code is listed for
}

pub type Tree {
  pub readonly branches: List<Branch> = [],  // one for each entry, in printed order
  children: Map<Parent, List<Size>> = Map(),
  children_by_name: Map<(Parent, Name), List<Size>> = Map(),

  // Where each chapter's final codes are printed. The dashes may put one in another chapter.
  roots: Map<List<u8>, Set<Parent>> = Map(),
}

pub fn Tree.of(schedule: Schedule) -> Tree {
  var tree = Tree {}, seen = Set<List<u8>>()
  for chapter in schedule.chapters {
    root = Parent.chapter(chapter.number())
    for at, entry in chapter.entries {
      var final: Meaning? = none
      if entry.code is some(code)
          and seen.add(code.digits)
          and is_final(chapter.entries, at, code) {
        final = meaning_of(chapter, at, code)
        tree.roots.get_or_insert(code.chapter(), Set()).add(root)
      }

      parent = chapter.outline.parents[at]
      tree.add(
        names_of(entry),
        chapter.outline.nodes[at].role.is_other,
        if parent is some(above) { :entry(chapter.start + above) } else { copy root },
        final,
      )
    }
  }

  tree
}

// Whether no other code is printed under the entry at this position.
fn is_final(entries: [Entry], at: Size, code: Code) -> Bool {
  for later in entries[at + 1..] {
    if later.depth <= entries[at].depth { break }
    if later.code is some(under) and under.digits != code.digits { return false }
  }

  true
}

fn names_of(entry: Entry) -> List<Name> {
  text = without_closing_mark(entry.text)
  var names: List<Name> = [:words(key(text))]
  if unnumbered_key(text) is some(words) { names.push(:unnumbered_words(words)) }
  if entry.depth == 0 and entry.code is some(code) { names.push(:heading_number(code.heading())) }

  names
}

fn Tree.add(
  edit self,
  take names: List<Name>,
  is_other: Bool,
  parent: Parent,
  take final: Meaning?,
) {
  at = @branches.size
  @children.get_or_insert(parent, []).push(at)
  for name in names { @children_by_name.get_or_insert((parent, name), []).push(at) }
  path: List<Size> = if parent is :entry(above) { @branches[above].path + [at] } else { [at] }
  @branches.push(Branch { names, is_other, parent, path, final })
}

// The parents at the top of the tree under which this code's chapter has final codes.
pub fn Tree.roots_for(self, code: Code) -> List<Parent> {
  @roots.get(code.chapter())?.keys() else []
}

pub fn Tree.under(self, parent: Parent) -> [Size] {
  if @children.get(parent) is some(children) { children } else { [] }
}

// The entries directly under a parent that have a branch's words. One may come more than once.
pub fn Tree.with_words_of(self, branch: Branch, parent: Parent) -> List<Size> {
  branch.names.flat_map(name => @children_by_name.get((parent, name)) else [])
}

// The positions of the final codes among these entries, in order of code.
pub fn Tree.finals_among(self, positions: [Size]) -> List<Size> {
  positions
    .filter(at => @branches[at].final is not none)
    .sorted_by(at => @meaning(at).code.digits[..])
}

pub fn Tree.finals(self) -> List<Size> { @finals_among(List.filled_by(@branches.size, at => at)) }

pub fn Tree.meaning(self, at: Size) -> read Meaning {
  @branches[at].final else panic("only a final code is traced")
}
