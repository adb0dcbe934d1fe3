// The sample editions that README.md uses, whole and damaged.
import ./editions
import ./report
import ./schedule { Schedule }

const earlier: [u8] = embed "../examples/2026.txt"
const later: [u8] = embed "../examples/2027.txt"

fn read(bytes: [u8]) -> Schedule { Schedule.read(bytes.utf8_lossy()) }

test "the samples have no flags, and differ only by the racehorses" {
  expect read(earlier).flags == [] and read(later).flags == []
  expect editions.compare(read(earlier), read(later)).keys().map(digits => digits.utf8_lossy())
    == ["01012200", "010129", "01012910", "01012990"]
}

table Noise | text: Str {
  nothing   | ""
  new_line  | "\n"
  new_page  | "\n\u{c}"
  spaces    | "       "
  tab       | "\t"
  dashes    | " - - "
  code      | "\n0101 21 00  "
  header    | "\nCode  Description  Rate  Duty\n"
  mark      | " (continued)\n"
  accent    | " \u{301} "
  chapter   | "\n\nChapter 1\n"
}

data Damage { position: u16, removed: u8, inserted: Noise }

test "a damaged schedule is still read, with each code once" (damages: List<Damage>) {
  var bytes = copy earlier
  for damage in damages {
    at = Int(damage.position) * 97 % (bytes.size + 1)
    bytes =
      concat([bytes[..at], damage.inserted.text, bytes[min(at + damage.removed, bytes.size)..]])
  }

  meanings = read(bytes).meanings.values()
  expect Set.of(meanings.map(meaning => meaning.code.digits)).size == meanings.size
  for meaning in meanings {
    expect report.describe(meaning).starts_with(meaning.code.printed)
  }
}
