fn outline(nodes: [(Size, Role)]) -> Outline {
  Outline(nodes.map(((depth, role)) => Node { depth, role }))
}

test "an Other under an Other inherits its exclusions, and not its cousins" {
  horses = outline([(0, :named), (1, :named), (2, :named), (1, :other), (2, :named), (2, :other)])
  expect horses.explain(5) == [
    Level { at: 0, excluded: [] },
    Level { at: 3, excluded: [1] },
    Level { at: 5, excluded: [4] },
  ]
}

test "an Other excludes neither a bare Other nor a later entry" {
  flat = outline([(1, :named), (1, :qualified_other), (1, :other), (1, :other), (1, :named)])
  expect flat.excluded_by(1) == [0]
  expect flat.excluded_by(3) == [0, 1]
  expect flat.excluded_by(4) == []
}

test "a skipped level still has a parent" {
  expect outline([(2, :named), (0, :named), (3, :named), (1, :named)]).parents == [none, none, 1, 1]
}
