// The proofs stop at a Meaning. These check that all of one reaches the page.
import server/scenarios { CommandResult, run_command, write_file }
import ./command_helpers { check_trace, flagged_horses, new_equines, old_equines, with_tool }
import ./editions
import ./schedule { Schedule }

// A heading is lost, so this has flags as well as exclusions and both kinds of rate.
const misprinted = """
  Code     Description       General    Special
  0101     Animals:
           - Horses:
  0101.21  - - Racers        4%         Free
  - Asses:
  0101.31  - - For work      5% +       2%
  0101.39  - - Other         6%         3%
  """

// What a reader has to be shown, in order.
fn parts_of(meaning: Meaning, has_rates: Bool) -> List<Text> {
  var parts = List<Text>()
  for step in meaning.steps {
    parts.push(step.text)
    parts.extend(step.excludes.map(alternative => alternative.text))
  }

  for duty in meaning.duties {
    if has_rates {
      parts.push(if duty.rate is :sure(rate) { rate } else { "UNCERTAIN" })
    }
  }

  parts + meaning.flags.map(flag => "line {flag.line}: {flag.message()}")
}

fn shows_in_order(text: Str, parts: [Text]) -> Bool {
  var rest = text
  for part in parts {
    if part.is_empty() { continue }
    (_, some(after)) = rest.cut_text(part) else return false
    rest = after
  }

  true
}

test "every part of a meaning is printed, with every flag" (meaning: Meaning) {
  expect shows_in_order(describe(meaning), [meaning.code.printed] + parts_of(meaning, true))
  for change in [Change.added(meaning), :removed(meaning)] {
    expect shows_in_order(describe_change(change), parts_of(meaning, false))
  }
}

test "a spreadsheet's row has every part, and each rate in its own column" {
  meanings = Schedule.read(misprinted).meanings.values()
  rows = to_csv(meanings).lines()
  expect rows[0] == "Code,Line,Description,General,Special,Check"
  expect rows[3].contains(`"UNCERTAIN","2%"`) and rows[4].contains(`"UNCERTAIN","3%"`)
  for at, meaning in meanings {
    expect shows_in_order(rows[at + 1].replace(`""`, `"`), parts_of(meaning, true))
  }
}

test "a change is printed with the flags of both editions" {
  later = "\n" + misprinted.replace("For work", "For meat").replace("5% +", "5%  ")
  changes = editions.compare(Schedule.read(misprinted), Schedule.read(later))
  expect describe_change(changes.get("010139") else panic("its exclusions changed")) == """
    0101.39  MEANING CHANGED, though its own words didn't
      Animals > Horses > Other
      now excludes: For meat (0101.31)
      no longer excludes: For work (0101.31)
      CHECK old line 5: the text that starts "- Asses:" fits no entry, and was left out
      CHECK old line 7: the rate "6%" may have begun beside the entry above
      CHECK new line 6: the text that starts "- Asses:" fits no entry, and was left out

    """
}

test "a block has the old code's flags, then the later codes' once each in line order"
    with scenarios {
  expected = """
    0101  REVIEW
      was: Live horses
      to 0101.21.00: Live horses > Horses > Racers
        Rate: none -> UNCERTAIN
      to 0101.29.00: Live horses > Horses > Ponies
      CHECK old line 2: no rate is printed beside this code
      CHECK new line 3: the dashes skip a level, so a heading may be missing
      CHECK new line 4: no rate is printed beside this code
      CHECK new line 5: the rate "5% +" may go on beside the entry below, or is cut short

    """
  stderr = """
    old:2: no rate is printed beside this code
    new:3: the dashes skip a level, so a heading may be missing
    new:4: no rate is printed beside this code
    new:5: the rate "5% +" may go on beside the entry below, or is cut short
    new:6: no rate is printed beside this code

    """
  earlier = "Code        Description        Rate\n0101        Live horses"
  check_trace(earlier, flagged_horses, CommandResult { exit_code: 1, stdout: expected, stderr })
}

test "a trace is written as CSV, with a row for each pair" with scenarios {
  earlier = old_equines + "\n0103 00 00   Swine                                             6%"
  expected = """
    \u{feff}Old code,Verdict,New code,Old description,New description,Rate changes,Check
    "'0101 29 90","REVIEW","'0101 22 00","Equines > Horses > Other [excluding: Pure-bred] > Other [excluding: For slaughter]","Equines > Horses > Racehorses","Rate: 11.5% -> 4%",""
    "'0101 29 90","REVIEW","'0101 29 90","Equines > Horses > Other [excluding: Pure-bred] > Other [excluding: For slaughter]","Equines > Horses > Other [excluding: Pure-bred | Racehorses] > Other [excluding: For slaughter]","",""
    "'0101 40 00","renumbered","'0101 30 00","Equines > Mules","Equines > Mules","",""
    "'0103 00 00","REVIEW","","Swine","","",""

    """
  options = "--csv --code 0101.29.90 --code 01014 --code 0103"
  check_trace(earlier, new_equines, CommandResult { stdout: expected }, options)
}

test "a row has only its own flags and rate changes, and no formula" with scenarios {
  earlier = """
    Code        Description        Rate      Quota     Special
    0101        Live horses        5% +      1%        Free
    0301        =Carp
    """
  later = """
    Code        Description        Rate      Quota     Special
    0101        Live horses:
    0101.10     - Ponies
    0101.20     - Racers           5%        2%        FREE
    """
  old_flag = `old line 2: the rate ""5% +"" may go on beside the entry below, or is cut short`
  no_rate = "line 3: no rate is printed beside this code"
  expected = """
    \u{feff}Old code,Verdict,New code,Old description,New description,Rate changes,Check
    "'0101","REVIEW","'0101.10","Live horses","Live horses > Ponies","Rate: UNCERTAIN -> none | Quota: 1% -> none | Special: Free -> none","{old_flag} | new {no_rate}"
    "'0101","REVIEW","'0101.20","Live horses","Live horses > Racers","Rate: UNCERTAIN -> 5% | Quota: 1% -> 2%","{old_flag}"
    "'0301","REVIEW","","'=Carp","","","old {no_rate}"

    """
  with_tool(() => {
    write_file("old", earlier)
    traced = run_command("trace old - --csv", input: later)
    expect traced.stdout == expected and traced.exit_code == 1
  })
}
