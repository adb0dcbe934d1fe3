fn tree_of(text: Str) -> Tree { Tree.of(Schedule.read("Code     Description\n" + text)) }

fn final_codes(text: Str) -> List<Text> {
  tree = tree_of(text)
  tree.finals().map(at => tree.meaning(at).code.printed)
}

test "the final codes are those with no code under them, in order of code" {
  expect final_codes("""
    0201     Beef
    0101     Horses:
             - Live:
    0101.29  - - Ponies
    01.0121  - - Racers
    0102     Cattle:
             - Cut short:
    """)
    == ["01.0121", "0101.29", "0102", "0201"]
}

test "a code that's printed twice is final or not by its first entry" {
  expect final_codes("0101     Horses\n0101     Asses:\n0101.10  - Young") == ["0101", "0101.10"]
  expect final_codes("0101     Horses:\n0101.10  - Young\n0101     Asses") == ["0101.10"]
  expect final_codes("0101     Horses:\n0101     - Young") == ["0101"]
  expect final_codes("0101.10  Horses\n0102     Cattle:\n0101.10  - Young") == ["0101.10"]
}

test "entries are found by their words, and with no dashes by their first four digits too" {
  tree = tree_of("""
    0101.10  Horses (1):
    0101.11  - Racers
    0101.12  - Horses (2)
    0101.20  Asses
    0201     Racers
    0102     HORSES (3)
    """)
  chapter = tree.branches[0].parent
  expect tree.under(chapter) == [0, 3, 5] and tree.under(:entry(0)) == [1, 2]
  expect Set.of(tree.with_words_of(tree.branches[0], chapter)) == Set.of([0, 3, 5])
  expect Set.of(tree.with_words_of(tree.branches[2], chapter)) == Set.of([0, 5])
  expect tree.with_words_of(tree.branches[1], chapter) == []
  expect tree.with_words_of(tree.branches[3], :entry(0)) == []
}
