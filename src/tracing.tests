import ./schedule { Schedule }

// Each old code as "code verdict later-code…".
fn traces(earlier_text: Str, later_text: Str) -> List<Text> {
  header = "Code        Description\n"
  earlier = Tree.of(Schedule.read(header + earlier_text))
  later = Tree.of(Schedule.read(header + later_text))
  earlier.finals().map(at => {
    traced = trace_code(earlier, at, later)
    "{traced.was.code.printed} {traced.verdict.text}"
      + traced.to.map(now => " {now.code.printed}").join("")
  })
}

test "a code is kept beside its twin, but isn't renumbered to either of two" {
  twins = "0101        Horses:\n0101.20     - Racers\n0101.10     - Racers"
  expect traces("0101        Horses:\n0101.20     - Racers", twins) == ["0101.20 kept 0101.20"]
  expect traces("0101        Horses:\n0101.30     - Racers", twins)
    == ["0101.30 REVIEW 0101.10 0101.20"]
}

test "a code that has become a heading goes to the codes under it" {
  expect traces("0101        Horses", "0101        Horses:\n0101.10     - Racers")
    == ["0101 REVIEW 0101.10"]
}

test "an entry with no code still stops a step from being gone or new" {
  with_heading = "0101        Horses:\n            - Racers:\n0101.20     - Ponies"
  without = "0101        Horses:\n0101.10     - Racers"
  expect traces(without, with_heading) == ["0101.10 REVIEW"]
  expect traces(with_heading, without) == ["0101.20 REVIEW"]
}

test "a chapter is one parent, even if it's printed in two parts" {
  expect traces("0101        Horses\n0201        Beef\n0102        Cattle", "0103        Cattle")
    == ["0101 REVIEW", "0102 renumbered 0103", "0201 REVIEW"]
}

test "a code stays in the chapter of its own number, wherever its dashes put it" {
  misprinted = "0301        Beef:\n0201.10     - Fresh"
  expect traces(misprinted, "0201        Beef:\n0201.20     - Fresh")
    == ["0201.10 renumbered 0201.20"]
  expect traces("0201        Beef:\n0201.10     - Fresh", misprinted) == ["0201.10 kept 0201.10"]
  expect traces("0301        Beef:\n0301.10     - Fresh", misprinted + "\n0301.90     - Other")
    == ["0301.10 REVIEW"]
}

test "the first four digits count only between entries with no dashes" {
  expect traces("0101.10     - Racers\n0101.20     - Ponies", "0101.20     - Ponies")
    == ["0101.10 REVIEW", "0101.20 kept 0101.20"]
  expect traces("0101.10     Racers\n0101.20     Ponies", "0101.20     Ponies")
    == ["0101.10 REVIEW 0101.20", "0101.20 kept 0101.20"]
}

test "words are the same just when comparing finds them so" {
  (now, verdict) = each(
    ("OF 80 KG (2):", "renumbered"),
    ("Of 80kg (1)", "renumbered"),
    ("Of 80kg (2)", "REVIEW"),
    ("Of 80 kg", "REVIEW"),
  )
  expect traces("0101        Of 80 kg (1)", "0102        {now}") == ["0101 {verdict} 0102"]
}

// The lines of the misprints that an old edition's first final code is given.
fn misprinted_lines(earlier_text: Str, later_text: Str) -> List<Int> {
  header = "Code        Description\n"
  earlier = Tree.of(Schedule.read(header + earlier_text))
  later = Tree.of(Schedule.read(header + later_text))
  trace_code(earlier, earlier.finals()[0], later).misprints.map(flag => flag.line)
}

test "a code that's kept or renumbered is given no misprint" {
  later = "0101        Horses:\n{each("0101.10", "0101.20")}     - Racers\nO101.30     - Racers"
  expect misprinted_lines("0101        Horses:\n0101.10     - Racers", later) == []
}

test "a misprint counts even if it's a heading, or is under the old code's words" {
  earlier = "0101        Horses:\n0101.10     - Racers"
  later = "0101        Horses:\nO101.10     - Racers:\n0101.11     - - Young\n0101.11     - - Old"
  expect misprinted_lines(earlier, later) == [3, 5]
}

test "a repeat is in the chapter where it's printed, and in that of its code" {
  later = "0101        Meat:\n0101.20     - Fresh\n0201        Meat:\n0101.20     - Frozen"
  expect misprinted_lines("{each("0101", "0201")}        Meat", later) == [5]
  expect misprinted_lines("0301        Meat", later) == []
}

test "the entry under a page's repeat of a heading isn't taken for that heading's misprint" {
  later = "0101        Horses:\n0101.10     - Racers\n\u{c}O101        Horses (continued):\n"
    + "            - Ponies:\n0101.21     - - Young"
  expect Schedule.read("Code        Description\n" + later).flags.map(flag => flag.line) == [4]
  expect misprinted_lines("0101        Horses", later) == []
}

test "an unreadable code at the end of a chapter counts in that chapter" {
  code = each("O103", "ex 0103", "(01.03)", "0103a", "01?3", "?103", "103 00")
  later = "0102        Cattle\n{code.pad_end(12)}Swine\n{each("", "0201        Beef")}"
  expect misprinted_lines("0103        Swine", later) == [3]
}

test "an unreadable code counts in the chapter that it seems to have, and not in the one before" {
  later = "0102        Cattle\nO201        Beef\n{each("", "0202        Pork", "0301        Fish")}"
  expect misprinted_lines("0201        Beef", later) == [3]
  expect misprinted_lines("0103        Swine", later) == []
}

test "an unreadable code is judged beside the entries of the chapter that it seems to have" {
  later = "0102        Cattle:\n0102.10     - Cows\nO106        Other\n0201        Swine"
  expect misprinted_lines("0102        Cattle:\n0102.20     - Calves", later) == []
  expect misprinted_lines("0103        Swine", later) == [4]
}

test "unreadable codes under an unnumbered heading count in the chapter that they seem to have" {
  later = "            Swine:\nO103.10     - Boars\n0201        Beef"
  expect misprinted_lines("0103        Swine:\n0103.10     - Boars", later) == [3]
}

test "a misprint doesn't hide a heading that's known by its number" {
  earlier = "0102        Cattle:\n0102.10     - Calves\n0103        Swine"
  expect misprinted_lines(earlier, "O102        Swine:\n0102.10     - Calves") == [2]
  expect misprinted_lines(earlier, "O103        Swine:\n0103.10     - Calves") == []
}

test "a repeat's number doesn't stop its heading from being new" {
  earlier = "0103        Swine\n0104        Sheep"
  expect misprinted_lines(earlier, "0104        Sheep\n0104        Swine and boars") == [3]
  expect misprinted_lines(earlier, "0104        Goats\n0104        Sheep") == []
}
