// Schedules that have no header, so that their columns are guessed.
import server/scenarios { CommandResult, run_command }
import ./command_helpers { check_compare, with_tool }
import ./flags { Flag }
import ./grid { Duty }
import ./schedule { Schedule }

const no_header = "there's no header, so the rates may be in the wrong columns"

test "a rate that may have gone into its description is flagged" with scenarios {
  excerpt = """
    0101         Live animals:
    0101 10 00   - Horses                                          Free
    0101 20 00   - Asses                                           5%
    0101 30 00   - Pure-bred breeding animals    7.7               25% or 200c/kg
    """
  stderr = "old:4: {no_header}\nnew:4: {no_header}\n"
  check_compare(excerpt, excerpt, CommandResult { exit_code: 1, stderr })
}

test "guessed columns are flagged once beside every code, which keeps its rates" with scenarios {
  excerpt = """
    0101         Live horses:
    0101 21 00   - Pure-bred breeding animals       10%       2%
    0101 90 00   - Other                            15%       5%
    """
  expected = """
    0101
      Live horses
      CHECK line 2: there's no header, so the rates may be in the wrong columns

    0101 21 00
      Live horses
      > Pure-bred breeding animals
      Rate 1: 10%
      Rate 2: 2%
      CHECK line 2: there's no header, so the rates may be in the wrong columns

    0101 90 00
      Live horses
      > Other
          not: Pure-bred breeding animals (0101 21 00)
      Rate 1: 15%
      Rate 2: 5%
      CHECK line 2: there's no header, so the rates may be in the wrong columns

    """
  stderr = "-:2: {no_header}\n"
  with_tool(() => {
    expect run_command("describe -", input: excerpt)
      == CommandResult { exit_code: 1, stdout: expected, stderr }

    chosen = run_command("describe - --csv -c 010190", input: excerpt)
    expect chosen.exit_code == 1 and chosen.stderr == stderr
    expect chosen.stdout.ends_with("\"15%\",\"5%\",\"line 2: {no_header}\"\n")
  })
}

// How a line with a code starts, as far as the end of its description.
table Opening | text: Str {
  dashed      | "0101.@1     - Ponies"
  spread      | "0101.@1     -   -   Pure-bred breeding animals"
  figure      | "0101.@1     2 year olds"
  two_codes   | "010@  010@.10  Asses"
}

type Gap = Int where 2 <= it <= 12
data BareRow { opening: Opening, duties: [Duty; 3], gap: Gap, starts_page: Bool }

fn set_bare_rows(rows: [BareRow]) -> Text {
  var text = "0101        Live:\n"
  for at, row in rows {
    if row.starts_page { text.add("\u{c}") }
    text.add(row.opening.text.replace("@", "{at + 2}"))
    for duty in row.duties { text.add(" ".repeat(row.gap) + duty.text) }
    text.add("\n")
  }

  text + "0201        Beef\n"
}

fn lines_flagged_for_no_header(flags: [Flag]) -> List<Int> {
  flags.filter(flag => flag.message().starts_with("there's no header")).map(flag => flag.line)
}

test "with no header, the first code that has several rates flags every code" (
  drawn: List<BareRow>,
) {
  rows = drawn.first_items(6)
  first = rows.find_where(row => row.duties.count(duty => duty is not :blank) >= 2)
  expected: List<Int> = if first is some(at) { [at + 2] } else { [] }
  text = set_bare_rows(rows)
  schedule = Schedule.read(text)

  // Rows as ragged as these may not fit the guessed columns, and are then flagged for that.
  misfits = schedule.flags.count(flag => flag.concern is (:left_out(_) | :unreadable_code(_)))
  expect schedule.meanings.size + misfits == rows.size + 2
  expect lines_flagged_for_no_header(schedule.flags) == expected
  for _, meaning in schedule.meanings {
    expect lines_flagged_for_no_header(meaning.flags) == expected
  }

  header = "Code        Description    General    Special\n"
  for with_header in [header + text, text + header] {
    expect lines_flagged_for_no_header(Schedule.read(with_header).flags) == []
  }
}

test "several rates count beside a code that has no description, but not on a line with no code" {
  start = "0101.10  - Horses        5%\n"
  (line, expected): (Str, List<Int>) = each(
    ("0101.20                  6%    2%", [2]),
    ("0101.20  -               6%    2%", [2]),
    ("0101.20                  6%", []),
    ("         - Asses         6%    2%", []),
    ("           and asses     6%    2%", []),
    ("\u{c}31.10.2026  EN  Official Journal  L 282/31", []),
  )
  expect lines_flagged_for_no_header(Schedule.read(start + line).flags) == expected
}

test "several rates count beside a code that doesn't fit the guessed columns" {
  text = "0101        Live:\n\u{c}0101.21     2 year olds  6.5%    6.5%\n\u{c}0101.31     - Ponies"
  expect lines_flagged_for_no_header(Schedule.read(text).flags) == [2]
}

test "a description that the guess puts among the rates doesn't count as one" {
  text = """
    0101.21     -   -   Pure-bred breeding animals      6.5%
    0101.31     - Ponies  5% + 3 EUR/kg  Free  Free
    0104  0104.10  Asses   6.5%   Free   7
    """
  expect lines_flagged_for_no_header(Schedule.read(text).flags) == [2]
}
