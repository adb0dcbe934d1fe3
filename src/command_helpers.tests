// For the tests that run the real main on a simulated machine.
import server/scenarios { CommandResult, run_command, write_file }
import ./main

pub const horses = """
  Code        Description        Rate
  0101        Live horses:
              - Horses:
  0101.21.00  - - Pure-bred      Free
  0101.29.00  - - Other          5% + 3 EUR
                                 per head
  0101.90.00  - Other            6%
  """

pub const old_equines = """
  Code         Description                                       Rate
  0101         Equines:
               - Horses:
  0101 21 00   - - Pure-bred                                     Free
  0101 29      - - Other:
  0101 29 10   - - - For slaughter                               Free
  0101 29 90   - - - Other                                       11.5%
  0101 30 00   - Asses                                           7.7%
  0101 40 00   - Mules                                           9%
  0101 90 00   - Other                                           10.9%
  """

pub const new_equines = """
  Code         Description                                       Rate
  0101         Equines:
               - Horses:
  0101 21 00   - - Pure-bred                                     Free
  0101 22 00   - - Racehorses                                    4%
  0101 29      - - Other:
  0101 29 10   - - - For slaughter                               Free
  0101 29 90   - - - Other                                       11.5%
  0101 30 00   - Mules                                           9%
  0101 90 00   - Other                                           10.9%
  """

// Its flags aren't in order of code, and two codes share the one on line 3.
pub const flagged_horses = """
  Code        Description        Rate
  0101        Live horses:
              - - Horses:
  0101.29.00  - - - Ponies
  0101.21.00  - - - Racers       5% +
  0201.00.00  Beef
  """

pub fn with_tool(scene: fn()) {
  scenarios.run(main.main, autostart: false, files: [("horses", horses)], scene)
}

pub fn check_compare(earlier: Str, later: Str, expected: CommandResult) {
  with_tool(() => {
    write_file("old", earlier)
    write_file("new", later)
    expect run_command("compare old new") == expected
  })
}

pub fn check_trace(earlier: Str, later: Str, expected: CommandResult, options: Str = "") {
  with_tool(() => {
    write_file("old", earlier)
    write_file("new", later)
    expect run_command("trace old new {options}") == expected
  })
}

pub fn refused(message: Str) -> CommandResult {
  CommandResult { exit_code: 2, stderr: "other-means: {message}\n" }
}
