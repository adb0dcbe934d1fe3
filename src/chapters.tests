import ./code { Code }
import ./entries { read_entries }
import ./pages { read_tables }

fn chapters(text: Str) -> List<Chapter> { read_chapters(read_entries(read_tables(text))) }

fn concerns(text: Str) -> List<List<Concern>> {
  chapters(text)
    .flat_map(chapter => chapter.entries)
    .map(entry => entry.flags.map(flag => flag.concern))
}

test "headings are grouped by their first two digits" {
  expect chapters("""
    0101     Horses
    0102     Cattle

             Meat:
    0201.10  - Beef
    0202     Other
    """)
      .map(chapter => chapter.entries.size)
    == [2, 3]
}

test "dashes that disagree with the codes are flagged" {
  expect concerns("""
    0101     Horses:
    0101.21  - - Pure-bred
    0102.10  - Cattle
    0101.30  Asses
    """)
    == [[], [:skipped_level], [:numbered_outside("0101")], [:numbered_inside("0101")]]
}

test "a dash at the start of a wrapped line is flagged on the entry that it may belong to" {
  doubts: List<Concern> = [:taken_as_heading("not racing - ponies"), :nothing_under]
  expect concerns("""
    0101     Horses:
    0101.21  - Pure-bred
             - not racing - ponies
    0101.30  - Asses:
    """)
    == [[], doubts, doubts, [:nothing_under]]
}

test "an Other that isn't the one last alternative is flagged" {
  expect concerns("""
    0101     Horses:
    0101.10  - Other
    0101.20  - Asses
    0101.30  - Other ponies
    0101.40  - Other
    0101.50  - Other
    """)
    == [
      [],
      [:nothing_to_exclude, :later_alternative(3)],
      [],
      [],
      [:second_other(6)],
      [:second_other(6)],
    ]
}

test "a code that's printed twice is flagged in both places" {
  expect concerns("""
    01.01    Horses
    0201     Beef
    0101     Asses
    """)
    == [[:duplicate("0101", 3)], [], [:duplicate("0101", 1)]]
}

test "a heading that's printed twice in a row is flagged" {
  expect concerns("""
    0101     Animals
             - Horses
    0101.21  - - Pure-bred
             - Horses
    0101.22  - - Racing
    """)
    == [[], [:twin_heading(4)], [], [:twin_heading(4)], []]
}

data Printed { depth: u8, is_numbered: Bool, is_in_next_chapter: Bool }

test "a code is flagged if it shares a parent with another chapter's" (printed: List<Printed>) {
  var entries = List<Entry>(), number = 1
  for at, row in printed.first_items(40) {
    if row.is_in_next_chapter { number += 1 }
    code = if row.is_numbered { Code.read("{number.zero_pad(2)}{at.zero_pad(2)}") } else { none }
    entries.push(Entry { line: at, code, depth: row.depth % 3, text: "Kind {at}" })
  }

  for chapter in read_chapters(entries) {
    numbered = chapter.entries.filter(entry => entry.code is not none)
    for entry in numbered {
      expect entry.code?.chapter() == numbered[0].code?.chapter()
        or entry.flags.any(flag => flag.concern is :numbered_outside(_))
    }
  }
}
