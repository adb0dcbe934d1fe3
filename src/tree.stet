// All of an edition's entries as one tree, which can be searched from the top down.
import ./chapters { Chapter, end_of }
import ./code { Code }
import ./entries { Entry }
import ./flags { Flag }
import ./schedule { Meaning, Schedule, has_steps_of, meaning_of }
import ./unlisted { Misprint, is_misprint_of }
import ./wording { are_alike, key, unnumbered_key, without_closing_mark }

// A chapter is known by its number, so it's one parent even if it's printed in several parts.
pub type Parent = chapter(List<u8>?) | entry(Size)

// Two entries count as having the same words if they share one of these.
pub type Name = words(Text) | unnumbered_words(Text) | heading_number(List<u8>)

pub type Words {
  pub readonly text: Text,
  pub readonly heading: List<u8>?,  // the first four digits, if the entry has a code and no dashes
  names: List<Name>,
}
  claim every name: Name { @names.has(name) == is_name_for(name, @text, @heading) }

spec fn is_name_for(name: Name, text: Text, heading: List<u8>?) -> Bool {
  match name {
    :words(words) => key(text) == words
    :unnumbered_words(words) => unnumbered_key(text) == words
    :heading_number(digits) => heading == digits
  }
}

// The rule for whether two entries have the same words.
pub spec fn Words.are_like(self, other: Words) -> Bool {
  opaque

  are_alike(@text, other.text) or @heading is not none and @heading == other.heading
}

proof fn alike_share_a_name(a: Words, b: Words) {
  claim a.are_like(b) == any name in a.names { b.names.has(name) }

  prove a.names.has(:words(key(a.text)))
  prove if unnumbered_key(a.text) is some(words) { a.names.has(:unnumbered_words(words)) }
  prove if a.heading is some(digits) { a.names.has(:heading_number(digits)) }
}

pub proof fn likeness_is_mutual(a: Words, b: Words) { claim a.are_like(b) == b.are_like(a) }

pub data Branch {
  words: Words,
  is_other: Bool,
  parent: Parent,
  path: List<Size>,  // the positions of its headings, outermost first, and then its own
  final: Meaning?,   // if it's the entry that a final code is listed for
  misprint: Misprint?,
}

// A misprinted entry with no dashes, as it would stand if the guess at its code were right.
pub data Mended { branch: Branch, flag: Flag }

pub type Tree {
  pub readonly branches: List<Branch> = [],  // one for each entry, in printed order
  children: Map<Parent, List<Size>> = Map(),
  children_by_name: Map<(Parent, Name), List<Size>> = Map(),

  // Where each chapter's final codes and misprints are. The dashes may put one in another chapter.
  roots: Map<List<u8>, Set<Parent>> = Map(),
  mended: Map<List<u8>, List<Mended>> = Map(),  // by the chapter that's guessed
}
  claim every parent, children in @children {
    every at in children { @branches.get(at)?.parent == parent }
  }
  claim every at, branch in @branches {
    @children.get(branch.parent) is some(children) and children.has(at)
  }
  claim every place, children in @children_by_name {
    every at in children {
      @branches.get(at) is some(branch)
        and branch.parent == place.0
        and branch.words.names.has(place.1)
    }
  }
  claim every at, branch in @branches {
    every name in branch.words.names {
      @children_by_name.get((branch.parent, name)) is some(children) and children.has(at)
    }
  }
  claim every at in 0..@branches.size { has_its_path(@branches, at) }
  claim every at, branch in @branches {
    branch.path.size > 0 and every step in branch.path { step <= at }
  }
  claim every branch in @branches { @branches[branch.path[0]].parent is :chapter(_) }
  claim every _, roots in @roots {
    every root in roots { root is :chapter(_) }
  }
  claim every branch in @branches {
    if branch.final is some(meaning) {
      @roots.get(meaning.code.chapter()) is some(roots)
        and roots.has(@branches[branch.path[0]].parent)
    }
  }
  claim every branch in @branches {
    if branch.misprint is some(misprint) {
      every number in misprint.chapters {
        @roots.get(number) is some(roots) and roots.has(@branches[branch.path[0]].parent)
      }
    }
  }
  claim every branch in @branches {
    if branch.final is some(meaning) { has_words_along(meaning, @branches, branch.path) }
  }

pub spec fn has_words_along(meaning: Meaning, branches: [Branch], path: [Size]) -> Bool {
  meaning.steps.size == path.size
    and every level, step in path { branches.get(step)?.words.text == meaning.steps[level].text }
}

// Whether a branch's path is its parent's and then itself.
pub spec fn has_its_path(branches: [Branch], at: Int) -> Bool {
  branch = branches.get(at) else return false
  match branch.parent {
    :entry(above) => above < at and branch.path == branches[above].path + [at]
    :chapter(_) => branch.path == [at]
  }
}

pub fn Tree.of(schedule: Schedule) -> Tree {
  claim result.branches.size == end_of(schedule.chapters)
  claim every index, chapter in schedule.chapters {
    every at in 0..chapter.entries.size {
      is_branch_of(result.branches[chapter.start + at], schedule.chapters[..index], chapter, at)
    }
  }

  var tree = Tree {}, seen = Set<List<u8>>()
  for index, chapter in schedule.chapters {
    invariant tree.branches.size == end_of(schedule.chapters[..index])

    // A code is a repeat even if it was first printed in another chapter.
    invariant every digits: List<u8> {
      seen.has(digits) == is_in_chapters(digits, schedule.chapters[..index])
    }

    invariant every done, each in schedule.chapters[..index] {
      each.start + each.entries.size <= tree.branches.size and every at in 0..each.entries.size {
        is_branch_of(tree.branches[each.start + at], schedule.chapters[..done], each, at)
      }
    }

    spec before = schedule.chapters[..index]
    for at, entry in chapter.entries {
      invariant every digits: List<u8> {
        seen.has(digits)
          == (is_in_chapters(digits, before) or is_in_entries(digits, chapter.entries[..at]))
      }

      invariant every done in 0..at {
        is_branch_of(tree.branches[chapter.start + done], before, chapter, done)
      }

      var final: Meaning? = none
      is_repeat = entry.code is some(code) and not seen.add(code.digits)
      if entry.code is some(code) and not is_repeat and is_final(chapter.entries, at, code) {
        final = meaning_of(chapter, at, code)
      }

      tree.add(chapter, at, final, Misprint.of(schedule.chapters[..index], chapter, at, is_repeat))
    }
  }

  tree
}

// Whether a branch is that of one of a chapter's entries. It has a meaning just if that's the first
// entry with its code, and no other code is under it.
spec fn is_branch_of(branch: Branch, before: [Chapter], chapter: Chapter, at: Int) -> Bool {
  opaque

  entry = chapter.entries.get(at) else return false
  is_listed_as_final = entry.code is some(code)
    and not is_in_chapters(code.digits, before)
    and not is_in_entries(code.digits, chapter.entries[..at])
    and not has_other_code_under(chapter.entries, at, code)
  is_repeat = entry.code is some(code)
    and (is_in_chapters(code.digits, before) or is_in_entries(code.digits, chapter.entries[..at]))
  is_placed(branch, chapter, at)
    and is_misprint_of(branch.misprint, chapter, at, is_repeat)
    and if branch.final is some(meaning) {
      is_listed_as_final
        and entry.code == meaning.code
        and entry.duties == meaning.duties
        and has_steps_of(meaning, chapter, at)
    } else {
      not is_listed_as_final
    }
}

// Whether a branch has an entry's words, and its place in the chapter's outline.
spec fn is_placed(branch: Branch, chapter: Chapter, at: Int) -> Bool {
  entry = chapter.entries.get(at) else return false
  chain = chapter.outline.chain(at)
  are_words_of(branch.words, entry)
    and branch.is_other == chapter.outline.nodes[at].role.is_other
    and match branch.parent {
      :entry(above) =>
        chapter.outline.parents[at] is some(parent) and above == chapter.start + parent
      :chapter(number) => chapter.outline.parents[at] is none and number == chapter.number()
    }
    and branch.path.size == chain.size
    and every level in 0..chain.size { branch.path[level] == chapter.start + chain[level] }
}

spec fn are_words_of(words: Words, entry: Entry) -> Bool {
  words.text == without_closing_mark(entry.text)
    and if entry.depth == 0 and entry.code is some(code) {
      words.heading == code.digits.first_items(4)
    } else {
      words.heading is none
    }
}

spec fn is_in_entries(digits: [u8], entries: [Entry]) -> Bool {
  any entry in entries { entry.code?.digits == digits }
}

spec fn is_in_chapters(digits: [u8], chapters: [Chapter]) -> Bool {
  any chapter in chapters { is_in_entries(digits, chapter.entries) }
}

// An entry is under an earlier one if it, and all that's between them, has more dashes.
spec fn has_other_code_under(entries: [Entry], at: Int, code: Code) -> Bool {
  0 <= at and any below in at + 1..entries.size {
    entries[below].code is some(other)
      and other.digits != code.digits
      and every between in at + 1..=below { entries[between].depth > entries[at].depth }
  }
}

fn is_final(entries: [Entry], at: Size, code: Code) -> Bool {
  claim result == not has_other_code_under(entries, at, code)

  for below in at + 1..entries.size {
    if entries[below].depth <= entries[at].depth { break }
    if entries[below].code is some(other) and other.digits != code.digits { return false }
  }

  true
}

fn Words.of(entry: Entry) -> Words {
  claim are_words_of(result, entry)

  heading: List<u8>? = if entry.depth == 0 and entry.code is some(code) {
    code.heading()
  } else {
    none
  }

  Words(without_closing_mark(entry.text), heading)
}

fn Words.new(take text: Text, take heading: List<u8>?) -> Words {
  var names: List<Name> = [:words(key(text))]
  if unnumbered_key(text) is some(words) { names.push(:unnumbered_words(words)) }
  if heading is some(digits) { names.push(:heading_number(digits)) }
  Words { text, heading, names }
}

pub fn Words.have_name_of(self, other: Words) -> Bool {
  claim result == @are_like(other)

  proof alike_share_a_name(self, other)
  @names.any(name => other.names.has(name))
}

// Adds the entry at a position in a chapter, once all that come before it have been added.
fn Tree.add(edit self, chapter: Chapter, at: Size, take final: Meaning?, take misprint: Misprint?) {
  proved require at < chapter.entries.size and @branches.size == chapter.start + at
  proved require every done in 0..at { is_placed(@branches[chapter.start + done], chapter, done) }
  proved require if final is some(meaning) { has_steps_of(meaning, chapter, at) }
  claim @branches.size == (old @branches).size + 1
  claim every done, branch in old @branches { @branches[done] == branch }
  claim is_placed(@branches[chapter.start + at], chapter, at)
    and @branches[chapter.start + at].final == old final
    and @branches[chapter.start + at].misprint == old misprint

  own = @branches.size
  parent = if chapter.outline.parents[at] is some(above) {
    Parent.entry(chapter.start + above)
  } else {
    :chapter(chapter.number())
  }

  path: List<Size> = if parent is :entry(above) { @branches[above].path + [own] } else { [own] }
  words = Words.of(chapter.entries[at])
  @children.get_or_insert(parent, []).push(own)
  file_under_names(edit @children_by_name, parent, words.names, own)
  root = if path[0] == own { parent } else { @branches[path[0]].parent }
  if final is some(meaning) {
    @roots.get_or_insert(meaning.code.chapter(), Set()).add(root)
  }

  if misprint is some(found) { file_root(edit @roots, found.chapters, root) }

  is_other = chapter.outline.nodes[at].role.is_other
  branch = Branch { words, is_other, parent, path, final, misprint }
  file_as_mended(edit @mended, branch)
  @branches.push(branch)
}

fn file_root(edit index: Map<List<u8>, Set<Parent>>, chapters: [List<u8>], root: Parent) {
  claim every number in chapters { index.get(number) is some(roots) and roots.has(root) }
  claim every number, before in old index {
    index.get(number) is some(roots) and every each in before { roots.has(each) }
  }

  claim every number, roots in index {
    every each in roots {
      each == root or (old index).get(number) is some(before) and before.has(each)
    }
  }

  for number in chapters { index.get_or_insert(number, Set()).add(root) }
}

fn file_as_mended(edit index: Map<List<u8>, List<Mended>>, printed: Branch) {
  misprint = printed.misprint else return
  guess = misprint.guess else return
  branch = Branch {
    ..printed,
    words: Words(printed.words.text, guess.heading),
    parent: :chapter(guess.chapter),
  }

  index.get_or_insert(guess.chapter, []).push(Mended { branch, flag: misprint.flag })
}

fn file_under_names(
  edit index: Map<(Parent, Name), List<Size>>,
  parent: Parent,
  names: [Name],
  at: Size,
) {
  claim every name in names { index.get((parent, name)) is some(filed) and filed.has(at) }
  claim every place, before in old index {
    index.get(place) is some(filed) and every each in before { filed.has(each) }
  }

  claim every place, filed in index {
    every each in filed {
      (old index).get(place) is some(before) and before.has(each)
        or each == at and place.0 == parent and names.has(place.1)
    }
  }

  for name in names { index.get_or_insert((parent, name), []).push(at) }
}

// The parents at the top of the tree under which this code's chapter has final codes or misprints.
pub fn Tree.roots_for(self, code: Code) -> List<Parent> {
  claim every root in result { root is :chapter(_) }
  claim every branch in @branches {
    if branch.final is some(meaning) and meaning.code.chapter() == code.chapter() {
      result.has(@branches[branch.path[0]].parent)
    }
  }

  claim every branch in @branches {
    if branch.misprint is some(misprint) and misprint.chapters.has(code.chapter()) {
      result.has(@branches[branch.path[0]].parent)
    }
  }

  @roots.get(code.chapter())?.keys() else []
}

pub fn Tree.mended_for(self, code: Code) -> [Mended] {
  if @mended.get(code.chapter()) is some(mended) { mended } else { [] }
}

pub fn Tree.under(self, parent: Parent) -> [Size] {
  claim every at in result { at < @branches.size and @branches[at].parent == parent }
  claim every at, branch in @branches {
    if branch.parent == parent { result.has(at) }
  }

  if @children.get(parent) is some(children) { children } else { [] }
}

// The entries directly under a parent that have a branch's words. One may come more than once.
pub fn Tree.with_words_of(self, branch: Branch, parent: Parent) -> List<Size> {
  claim every at in result {
    at < @branches.size
      and @branches[at].parent == parent
      and branch.words.are_like(@branches[at].words)
  }

  claim every at, each in @branches {
    if each.parent == parent and branch.words.are_like(each.words) { result.has(at) }
  }

  prove every each in @branches {
    branch.words.are_like(each.words)
      == any name in branch.words.names { each.words.names.has(name) }
  } by {
    alike_share_a_name(branch.words, each.words)
  }

  branch.words.names.flat_map(name => @children_by_name.get((parent, name)) else [])
}

// The positions of the final codes among these entries, in order of code.
pub fn Tree.finals_among(self, positions: [Size]) -> List<Size> {
  claim if positions.all_distinct(at => at) { result.all_distinct(at => at) }
  claim every at in result { positions.has(at) and @branches[at].final is not none }
  claim every at in positions {
    if @branches[at].final is not none { result.has(at) }
  }

  positions
    .filter(at => @branches[at].final is not none)
    .sorted_by(at => @meaning(at).code.digits[..])
}

pub fn Tree.finals(self) -> List<Size> {
  claim result.all_distinct(at => at)
  claim every at, branch in @branches { result.has(at) == (branch.final is not none) }

  @finals_among(List.filled_by(@branches.size, at => at))
}

pub fn Tree.meaning(self, at: Size) -> read Meaning {
  @branches[at].final else panic("only a final code is traced")
}
