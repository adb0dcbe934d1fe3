import ./helpers { summary_of }

const first_edition = """
  0101        Live horses and asses:
              - Horses:
  0101.21.00  - - Pure-bred
  0101.22.00  - - For racing
  0101.29     - - Other:
  0101.29.10  - - - For slaughter
  0101.29.90  - - - Other
  0101.90.00  - Other
  """

fn changes_to(second_edition: Str) -> List<Text> {
  compare(Schedule.read(first_edition), Schedule.read(second_edition)).values().map(summary_of)
}

const under_other: List<Text> = [
  "redefined 0101.29",
  "redefined 0101.29.10",
  "redefined 0101.29.90",
]

test "an alternative that comes, goes or changes redefines its Other and all under that" {
  expect changes_to(first_edition.replace("racing\n", "racing\n0101.23.00  - - Ponies\n"))
    == ["added 0101.23.00"] + under_other
  expect changes_to(first_edition.replace("0101.22.00  - - For racing\n", ""))
    == under_other + ["removed 0101.22.00"]
  expect changes_to(first_edition.replace("racing", "polo"))
    == ["reworded 0101.22.00"] + under_other
}

test "an unnumbered heading redefines the codes under it, and the Other beside it" {
  expect changes_to(first_edition.replace("- Horses:", "- Horses and mules:"))
    == ["redefined 0101.21.00", "redefined 0101.22.00"] + under_other + ["redefined 0101.90.00"]
}

test "setting the same schedule another way changes nothing" {
  expect changes_to("""
    01.01         LIVE HORSES AND AS-
                  SES
                  – Horses
    0101 22 00    – – For racing
    0101 21 00    – – Pure-
    \u{c}                  bred
    0101 29       – – Other
    0101 29 10    – – – For slaughter
    0101 29 90    – – – Other
    0101 90 00    – Other
    """)
    == []
}

test "leaders and closing punctuation are no change" {
  (was, now) = each(
    ("Ponies………", "Ponies……………"),
    ("Ponies ..", "Ponies ......"),
    ("Ponies·····", "Ponies"),
    ("Ponies n.e.s.", "Ponies n.e.s......"),
    ("PONIES ETC.", "Ponies etc."),
    ("Ponies;", "Ponies"),
  )
  earlier = Schedule.read(first_edition.replace("For racing", was))
  expect compare(earlier, Schedule.read(first_edition.replace("For racing", now))).is_empty()
}
