// The hierarchy of one chapter: what each entry stands under, and what each Other excludes.
// Entries are known here only by their positions, in printed order.
import ./wording { Role }

pub data Node { depth: Size, role: Role }

// One of the entries that make up a description, and the entries that it excludes.
pub data Level { at: Size, excluded: List<Size> }

pub type Outline { pub readonly nodes: List<Node>, pub readonly parents: List<Size?> }
  claim @parents.size == @nodes.size
  claim every at in 0..@nodes.size { is_parent(@nodes, @parents[at], at) }

// A parent is the nearest entry above that has fewer dashes. It's none if there's no such entry.
spec fn is_parent(nodes: [Node], parent: Size?, child: Int) -> Bool {
  0 <= child < nodes.size
    and if parent is some(above) {
      above < child
        and nodes[above].depth < nodes[child].depth
        and every between in above + 1..child { nodes[between].depth >= nodes[child].depth }
    } else {
      every earlier in 0..child { nodes[earlier].depth >= nodes[child].depth }
    }
}

pub fn Outline.new(take nodes: List<Node>) -> Outline {
  claim result.nodes == old nodes

  var parents = List<Size?>()
  for at in 0..nodes.size {
    invariant parents.size == at
    invariant every done in 0..at { is_parent(nodes, parents[done], done) }

    // Going from parent to parent skips whole branches, which keeps this linear.
    var candidate: Size? = if at == 0 { none } else { at - 1 }
    while candidate is some(above) and nodes[above].depth >= nodes[at].depth {
      invariant every between in (candidate else -1) + 1..at {
        nodes[between].depth >= nodes[at].depth
      }

      candidate = parents[above]
    }

    parents.push(candidate)
  }

  Outline { nodes, parents }
}

// The rule for Other, in the spec's words.
spec fn Outline.excludes(self, other: Int, alternative: Int) -> Bool {
  0 <= alternative < other < @nodes.size
    and @nodes[other].role is (:other | :qualified_other)
    and @nodes[alternative].role is not :other
    and @parents[alternative] == @parents[other]
}

// The entries that one excludes by that rule, each once and in printed order.
pub spec fn Outline.alternatives(self, other: Int) -> [Int] {
  range_list(0, other).filter(alternative => @excludes(other, alternative))
}

// An entry's parent's parent and so on, outermost first, and then the entry itself.
pub spec fn Outline.chain(self, at: Int) -> [Int] {
  decreases max(at, 0)

  if @parents.get(at) is some(some(parent)) and parent < at { @chain(parent) + [at] } else { [at] }
}

// What one entry excludes by itself, apart from what it inherits.
pub fn Outline.excluded_by(self, at: Size) -> List<Size> {
  require at < @nodes.size
  claim result == @alternatives(at)
  claim every alternative in result { @excludes(at, alternative) }
  claim every alternative in 0..at {
    if @excludes(at, alternative) { result.has(alternative) }
  }

  var excluded = List<Size>()
  if not @nodes[at].role.is_other { return excluded }

  first = if @parents[at] is some(parent) { parent + 1 } else { 0 }
  for earlier in first..at {
    if @parents[earlier] == @parents[at] and @nodes[earlier].role.is_named {
      excluded.push(earlier)
    }
  }

  excluded
}

// An entry and all that it stands under, outermost first, each with what it excludes.
pub fn Outline.explain(self, at: Size) -> List<Level> {
  require at < @nodes.size

  // The levels are the whole chain of parents.
  claim result.map(level => level.at) == @chain(at)
  claim result.size > 0 and result[result.size - 1].at == at
  claim every level in result { level.at <= at }
  claim @parents[result[0].at] is none
  claim every i in 1..result.size { @parents[result[i].at] == result[i - 1].at }

  // Each excludes exactly what the rule says.
  claim every level in result { level.excluded == @alternatives(level.at) }
  claim every level in result {
    every alternative in level.excluded { @excludes(level.at, alternative) }
  }

  claim every level in result {
    every alternative in 0..level.at {
      if @excludes(level.at, alternative) { level.excluded.has(alternative) }
    }
  }

  // No goods are shut out of their own code: it never excludes itself or a heading above it.
  claim every level in result {
    every heading in result { not level.excluded.has(heading.at) }
  }

  var levels: List<Level> = [Level { at, excluded: @excluded_by(at) }]
  while @parents[levels[0].at] is some(parent) {
    invariant every level in levels { levels[0].at <= level.at }
    invariant @chain(at) == @chain(levels[0].at) + levels[1..].map(level => level.at)

    levels.insert(0, Level { at: parent, excluded: @excluded_by(parent) })
  }

  levels
}
