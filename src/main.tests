// These tests run the real main on a simulated machine.
import server/scenarios { CommandResult, run_command, start_command, write_file }

const horses = """
  Code        Description        Rate
  0101        Live horses:
              - Horses:
  0101.21.00  - - Pure-bred      Free
  0101.29.00  - - Other          5% + 3 EUR
                                 per head
  0101.90.00  - Other            6%
  """

fn with_tool(scene: fn()) {
  scenarios.run(main, autostart: false, files: [("horses", horses)], scene)
}

test "describe spells out every code" with scenarios {
  expected = """
    0101
      Live horses

    0101.21.00
      Live horses
      > Horses
      > Pure-bred
      Rate: Free

    0101.29.00
      Live horses
      > Horses
      > Other
          not: Pure-bred (0101.21.00)
      Rate: 5% + 3 EUR per head

    0101.90.00
      Live horses
      > Other
          not: Horses
      Rate: 6%

    """
  with_tool(() => {
    expect run_command("describe horses") == CommandResult { stdout: expected }
    expect run_command("describe -", input: horses.replace("\n", "\r\n")).stdout == expected
  })
}

test "a flag is shown under its code and listed, and the exit code is 1" with scenarios {
  message = `the rate "5% +" may go on beside the entry below, or is cut short`
  with_tool(() => {
    expect run_command("describe -", input: "0101  Horses  5% +") == CommandResult {
      exit_code: 1,
      stdout: "0101\n  Horses\n  Rate: UNCERTAIN\n  CHECK line 1: {message}\n",
      stderr: "-:1: {message}\n",
    }
  })
}

test "chosen codes are written as CSV, and only their flags count" with scenarios {
  expected = """
    \u{feff}Code,Line,Description,Rate,Check
    "'0101.21.00","4","Live horses > Horses > Pure-bred","Free",""
    "'0101.29.00","5","Live horses > Horses > Other [excluding: Pure-bred]","5% + 3 EUR per head",""

    """
  with_tool(() => {
    expect run_command("describe - --csv -c 01012 -c 0101.29", input: horses.replace("6%", ""))
      == CommandResult { stdout: expected }
    expect run_command("describe horses -c 101") == refused(`horses: no code starts with "101"`)
  })
}

test "compare says how each meaning changed" with scenarios {
  later = horses
    .replace("0101.21.00  - - Pure-bred", "0101.22.00  - - Racing   ")
    .replace("- Other            6%", "- Asses            6%")
  expected = """
    0101.21.00  removed
      was: Live horses > Horses > Pure-bred

    0101.22.00  added
      now: Live horses > Horses > Racing

    0101.29.00  MEANING CHANGED, though its own words didn't
      Live horses > Horses > Other
      now excludes: Racing (0101.22.00)
      no longer excludes: Pure-bred (0101.21.00)

    0101.90.00  reworded
      was: Live horses > Other [excluding: Horses]
      now: Live horses > Asses

    """
  with_tool(() => {
    expect run_command("compare horses -", input: later) == CommandResult { stdout: expected }
    expect run_command("compare horses horses") == CommandResult {}
  })
}

test "compare lists a flag even where it sees no change" with scenarios {
  with_tool(() => {
    expect run_command("compare horses -", input: horses.replace("6%", ""))
      == CommandResult { exit_code: 1, stderr: "-:7: no rate is printed beside this code\n" }
  })
}

fn refused(message: Str) -> CommandResult {
  CommandResult { exit_code: 2, stderr: "other-means: {message}\n" }
}

test "input that isn't a schedule is refused" with scenarios {
  with_tool(() => {
    write_file("latin", [0xe9])
    expect run_command("describe x") == refused("x: no such file or folder")
    expect run_command("describe latin") == refused("latin: this isn't UTF-8 text")
    expect run_command("describe -", input: "") == refused("-: no tariff codes were found")
    expect run_command("describe -", input: "%PDF-1.7")
      == refused("-: this is a PDF, so convert it to text with its layout first")
  })
}

test "a reader that goes away ends the tool with 141" with scenarios {
  with_tool(() => {
    process = start_command("describe horses")
    process.close_output()
    expect process.wait_for_exit(1m) == 141
  })
}
