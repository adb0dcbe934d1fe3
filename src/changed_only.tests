// Which codes `trace --changed` leaves out.
import server/scenarios { CommandResult, run_command, write_file }
import ./command_helpers {
  check_trace, flagged_horses, horses, new_equines, old_equines, refused, with_tool,
}

const old_livestock = """
  Code         Description                       Rate
  0101         Equines:
  0101 20 00   - Horses                          5%
  0101 30 00   - Asses                           7%
  0101 40 00   - Mules                           9%
  0102         Cattle:
  0102 10 00   - Calves                          4%
  0102 90 00   - Other                           6%
  0103 00 00   Swine                             Free
  """

const new_livestock = """
  Code         Description                       Rate
  0101         Equines:
  0101 20 00   - Horses                          5%
  0101 30 00   - Asses                           8%
  0101 50 00   - Mules                           9%
  0102         Cattle:
  0102 10 00   - Calves                          4%
  0102 20 00   - Cows                            6%
  0102 90 00   - Other                           6%
  0103 00 00   Swine                             Free
  """

test "--changed leaves out the codes that are kept at the same rates" with scenarios {
  expected = """
    0101 30 00  kept
      to 0101 30 00: Equines > Asses
        Rate: 7% -> 8%

    0101 40 00  renumbered
      to 0101 50 00: Equines > Mules
        Rate: 9%

    0102 90 00  REVIEW
      was: Cattle > Other [excluding: Calves]
      to 0102 20 00: Cattle > Cows
        Rate: 6%
      to 0102 90 00: Cattle > Other [excluding: Calves | Cows]
        Rate: 6%

    """
  check_trace(old_livestock, new_livestock, CommandResult { stdout: expected }, "--changed")
}

test "--changed goes by the arrows, and keeps a code's whole block" with scenarios {
  earlier = """
    Code         Description                       Rate                Preferential
    0406         Cheese:
    0406 10 00   - Fresh (1)                       12% + 3 €/kg        FREE
    0406 20 00   - Grated                          8%                  2%
    0406 30 00   - Processed                       10%                 4%
    """
  later = """
    Code         Description                       Rate                Preferential
    0406         Cheese:
    0406 10 00   - Fresh (2)                       12%+3 €/kg          Free
    0406 20 00   - Grated                          8%                  Free
    0406 30 00   - Processed                       10%                 4%
    """
  expected = """
    0406 20 00  kept
      to 0406 20 00: Cheese > Grated
        Rate: 8%
        Preferential: 2% -> Free

    """
  check_trace(earlier, later, CommandResult { stdout: expected }, "--changed")
}

test "--changed keeps all of a chosen code's rows" with scenarios {
  expected = """
    \u{feff}Old code,Verdict,New code,Old description,New description,Rate changes,Check
    "'0101 30 00","kept","'0101 30 00","Equines > Asses","Equines > Asses","Rate: 7% -> 8%",""
    "'0102 90 00","REVIEW","'0102 20 00","Cattle > Other [excluding: Calves]","Cattle > Cows","",""
    "'0102 90 00","REVIEW","'0102 90 00","Cattle > Other [excluding: Calves]","Cattle > Other [excluding: Calves | Cows]","",""

    """
  options = "--changed --csv --code 0101.20 --code 0101.30 --code 0102"
  check_trace(old_livestock, new_livestock, CommandResult { stdout: expected }, options)
}

test "it's no error if --changed leaves out every code" with scenarios {
  header = "\u{feff}Old code,Verdict,New code,Old description,New description,Rate changes,Check\n"
  (later, options, expected) = each(
    (new_livestock, "--code 0103 --changed", CommandResult {}),
    (old_livestock, "--changed", CommandResult {}),
    (old_livestock, "--changed --csv", CommandResult { stdout: header }),
    (new_livestock, "--code 0104 --changed", refused(`old: no final code starts with "0104"`)),
  )
  check_trace(old_livestock, later, expected, options)
}

test "--changed keeps a code that has a flag in either edition" with scenarios {
  plain = """
    Code        Description        Rate
    0101        Horses:
    0101.10     - Racers           5%
    0102        Cattle             5%
    """
  skipping = plain.replace("- Racers  ", "- - Racers")
  (earlier, later, edition) = each((skipping, plain, "old"), (plain, skipping, "new"))
  flag = "3: the dashes skip a level, so a heading may be missing\n"
  expected = CommandResult {
    exit_code: 1,
    stdout: "0101.10  kept\n  to 0101.10: Horses > Racers\n    Rate: 5%\n"
      + "  CHECK {edition} line {flag}",
    stderr: "{edition}:{flag}",
  }

  check_trace(earlier, later, expected, each("--changed", "--changed --code 01"))
}

test "--changed keeps a rate that moves to another column with the same name" with scenarios {
  earlier = """
    Code        Description        Rate      Rate      Special
    0101        Horses             5%
    0102        Cattle                       6%        1%
    0103        Swine              5%        6%        1%
    """
  later = """
    Code        Description        Special   Rate      RATE
    0101        Horses                                 5%
    0102        Cattle             1%                  6%
    0103        Swine              1%        5%        6%
    """
  expected = "0101  kept\n  to 0101: Horses\n    RATE: none -> 5%\n    Rate: 5% -> none\n"
  check_trace(earlier, later, CommandResult { stdout: expected }, "--changed")
}

test "--changed only takes out whole blocks that have nothing in them to do" with scenarios {
  editions = [old_livestock, new_livestock, old_equines, new_equines, horses, flagged_horses]
  with_tool(() => {
    write_file("old", editions[each(0..6)])
    write_file("new", editions[each(0..6)])
    command = "trace old new {each("", "--code 0101")}"
    (whole, changed) = (run_command(command), run_command("{command} --changed"))
    blocks = whole.stdout.trim_end().split_text("\n\n").filter(block => {
      not block.contains("  kept\n") or block.contains(" -> ") or block.contains("  CHECK ")
    })

    expect changed.stdout == blocks.map(block => "{block}\n").join("\n")
    expect changed.exit_code == whole.exit_code and changed.stderr == whole.stderr
  })
}
