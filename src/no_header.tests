// Schedules that have no header, so that their columns are guessed.
import server/scenarios { CommandResult, run_command }
import ./command_helpers { check_compare, with_tool }

const no_header = "there's no header, so the rates may be in the wrong columns"

test "a rate that may have gone into its description is flagged" with scenarios {
  excerpt = """
    0101         Live animals:
    0101 10 00   - Horses                                          Free
    0101 20 00   - Asses                                           5%
    0101 30 00   - Pure-bred breeding animals    7.7               25% or 200c/kg
    """
  stderr = "old:4: {no_header}\nnew:4: {no_header}\n"
  check_compare(excerpt, excerpt, CommandResult { exit_code: 1, stderr })
}

test "guessed columns are flagged once beside every code, which keeps its rates" with scenarios {
  excerpt = """
    0101         Live horses:
    0101 21 00   - Pure-bred breeding animals       10%       2%
    0101 90 00   - Other                            15%       5%
    """
  expected = """
    0101
      Live horses
      CHECK line 2: there's no header, so the rates may be in the wrong columns

    0101 21 00
      Live horses
      > Pure-bred breeding animals
      Rate 1: 10%
      Rate 2: 2%
      CHECK line 2: there's no header, so the rates may be in the wrong columns

    0101 90 00
      Live horses
      > Other
          not: Pure-bred breeding animals (0101 21 00)
      Rate 1: 15%
      Rate 2: 5%
      CHECK line 2: there's no header, so the rates may be in the wrong columns

    """
  stderr = "-:2: {no_header}\n"
  with_tool(() => {
    expect run_command("describe -", input: excerpt)
      == CommandResult { exit_code: 1, stdout: expected, stderr }

    chosen = run_command("describe - --csv -c 010190", input: excerpt)
    expect chosen.exit_code == 1 and chosen.stderr == stderr
    expect chosen.stdout.ends_with("\"15%\",\"5%\",\"line 2: {no_header}\"\n")
  })
}
