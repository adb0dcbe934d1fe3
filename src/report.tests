// The proofs stop at a Meaning. These check that all of one reaches the page.
import ./editions
import ./schedule { Schedule }

// A heading is lost, so this has flags as well as exclusions and both kinds of rate.
const misprinted = """
  Code     Description       General    Special
  0101     Animals:
           - Horses:
  0101.21  - - Racers        4%         Free
  - Asses:
  0101.31  - - For work      5% +       2%
  0101.39  - - Other         6%         3%
  """

// What a reader has to be shown, in order.
fn parts_of(meaning: Meaning, has_rates: Bool) -> List<Text> {
  var parts = List<Text>()
  for step in meaning.steps {
    parts.push(step.text)
    parts.extend(step.excludes.map(alternative => alternative.text))
  }

  for duty in meaning.duties {
    if has_rates {
      parts.push(if duty.rate is :sure(rate) { rate } else { "UNCERTAIN" })
    }
  }

  parts + meaning.flags.map(flag => "line {flag.line}: {flag.message()}")
}

fn shows_in_order(text: Str, parts: [Text]) -> Bool {
  var rest = text
  for part in parts {
    if part.is_empty() { continue }
    (_, some(after)) = rest.cut_text(part) else return false
    rest = after
  }

  true
}

test "every part of a meaning is printed, with every flag" (meaning: Meaning) {
  expect shows_in_order(describe(meaning), [meaning.code.printed] + parts_of(meaning, true))
  for change in [Change.added(meaning), :removed(meaning)] {
    expect shows_in_order(describe_change(change), parts_of(meaning, false))
  }
}

test "a spreadsheet's row has every part, and each rate in its own column" {
  meanings = Schedule.read(misprinted).meanings.values()
  rows = to_csv(meanings).lines()
  expect rows[0] == "Code,Line,Description,General,Special,Check"
  expect rows[3].contains(`"UNCERTAIN","2%"`) and rows[4].contains(`"UNCERTAIN","3%"`)
  for at, meaning in meanings {
    expect shows_in_order(rows[at + 1].replace(`""`, `"`), parts_of(meaning, true))
  }
}

test "a change is printed with the flags of both editions" {
  later = "\n" + misprinted.replace("For work", "For meat").replace("5% +", "5%  ")
  changes = editions.compare(Schedule.read(misprinted), Schedule.read(later))
  expect describe_change(changes.get("010139") else panic("its exclusions changed")) == """
    0101.39  MEANING CHANGED, though its own words didn't
      Animals > Horses > Other
      now excludes: For meat (0101.31)
      no longer excludes: For work (0101.31)
      CHECK old line 5: the text that starts "- Asses:" fits no entry, and was left out
      CHECK old line 7: the rate "6%" may have begun beside the entry above
      CHECK new line 6: the text that starts "- Asses:" fits no entry, and was left out

    """
}
