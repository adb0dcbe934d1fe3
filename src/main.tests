// The command line: its exit codes, its refusals and `--code`. The rules for what it prints are
// tested beside the modules that carry them out.
import server/scenarios { CommandResult, run_command, start_command, write_file }
import ./command_helpers {
  check_compare, check_trace, horses, new_equines, old_equines, refused, with_tool,
}

test "describe spells out every code" with scenarios {
  expected = """
    0101
      Live horses

    0101.21.00
      Live horses
      > Horses
      > Pure-bred
      Rate: Free

    0101.29.00
      Live horses
      > Horses
      > Other
          not: Pure-bred (0101.21.00)
      Rate: 5% + 3 EUR per head

    0101.90.00
      Live horses
      > Other
          not: Horses
      Rate: 6%

    """
  with_tool(() => {
    expect run_command("describe horses") == CommandResult { stdout: expected }
    expect run_command("describe -", input: horses.replace("\n", "\r\n")).stdout == expected
  })
}

test "a flag is shown under its code and listed, and the exit code is 1" with scenarios {
  message = `the rate "5% +" may go on beside the entry below, or is cut short`
  with_tool(() => {
    expect run_command("describe -", input: "0101  Horses  5% +") == CommandResult {
      exit_code: 1,
      stdout: "0101\n  Horses\n  Rate: UNCERTAIN\n  CHECK line 1: {message}\n",
      stderr: "-:1: {message}\n",
    }
  })
}

test "chosen codes are written as CSV, and only their flags count" with scenarios {
  expected = """
    \u{feff}Code,Line,Description,Rate,Check
    "'0101.21.00","4","Live horses > Horses > Pure-bred","Free",""
    "'0101.29.00","5","Live horses > Horses > Other [excluding: Pure-bred]","5% + 3 EUR per head",""

    """
  with_tool(() => {
    expect run_command("describe - --csv -c 01012 -c 0101.29", input: horses.replace("6%", ""))
      == CommandResult { stdout: expected }
    expect run_command("describe horses -c 101") == refused(`horses: no code starts with "101"`)
  })
}

test "a repeated code's flag counts only if that code is chosen" with scenarios {
  text = """
    Code         Description                     Rate
    0101 00 00   Horses                          5%
    0102 00 00   Cattle                          7%
    0102 00 00   Swine                           9%
    """
  flag = "3: 0102 00 00 is also on line 4, and only the first is listed\n"
  (options, expected) = each(
    ("--code 0101", CommandResult { stdout: "0101 00 00\n  Horses\n  Rate: 5%\n" }),
    (
      "--code 0102",
      CommandResult {
        exit_code: 1,
        stdout: "0102 00 00\n  Cattle\n  Rate: 7%\n  CHECK line {flag}",
        stderr: "s.txt:{flag}",
      },
    ),
    ("--code 0101 --code 0103", refused(`s.txt: no code starts with "0103"`)),
  )
  with_tool(() => {
    write_file("s.txt", text)
    expect run_command("describe s.txt {options}") == expected
  })
}

test "compare lists a flag even where it sees no change" with scenarios {
  with_tool(() => {
    expect run_command("compare horses -", input: horses.replace("6%", ""))
      == CommandResult { exit_code: 1, stderr: "-:7: no rate is printed beside this code\n" }
  })
}

test "compare exits with 1 if either edition has a flag" with scenarios {
  flagged = """
    Code         Description                                      Rate of duty
    0101         Live animals:
    0101 10 00   - Horses
    0101 90 00   - Other                                          5%
    """
  clean = """
    Code         Description                                      Rate of duty
    0101         Live animals:
    0101 10 00   - Horses                                         Free
    0101 90 00   - Other                                          5%
    """
  flag = "3: no rate is printed beside this code\n"
  (earlier, later, expected) = each(
    (flagged, clean, CommandResult { exit_code: 1, stderr: "old:{flag}" }),
    (clean, flagged, CommandResult { exit_code: 1, stderr: "new:{flag}" }),
    (flagged, flagged, CommandResult { exit_code: 1, stderr: "old:{flag}new:{flag}" }),
    (clean, clean, CommandResult {}),
  )
  check_compare(earlier, later, expected)
}

test "trace has the flags, refusals and exit codes of compare" with scenarios {
  with_tool(() => {
    write_file("flagged", horses + "\n0201.00.00  Beef")
    write_file("empty", "")
    files = "{each("horses", "flagged", "empty", "x")} {each("horses", "flagged", "empty", "x")}"
    (traced, compared) = (run_command("trace {files}"), run_command("compare {files}"))
    expect traced.exit_code == compared.exit_code and traced.stderr == compared.stderr
    expect traced.stdout.is_empty() == (traced.exit_code == 2)
  })
}

test "chosen codes are traced once each, and only the flags that are shown count" with scenarios {
  earlier = """
    Code        Description        Rate
    0101        Horses
    0102        Cattle             5%
    0103        Swine              5%
    """
  later = """
    Code        Description        Rate
    0101        Horses             5%
    0103        Swine              5%
    0104        Cattle
    """
  flag = "no rate is printed beside this code\n"
  kept = "0101  kept\n  to 0101: Horses\n    Rate: none -> 5%\n  CHECK old line 2: {flag}"
  moved = "0102  renumbered\n  to 0104: Cattle\n    Rate: 5% -> none\n  CHECK new line 4: {flag}"
  (options, expected) = each(
    ("-c 01.03", CommandResult { stdout: "0103  kept\n  to 0103: Swine\n    Rate: 5%\n" }),
    ("-c 0101", CommandResult { exit_code: 1, stdout: kept, stderr: "old:2: {flag}" }),
    ("-c 0102", CommandResult { exit_code: 1, stdout: moved, stderr: "new:4: {flag}" }),
    (
      "-c 0102 -c 0101 -c 01.01",
      CommandResult {
        exit_code: 1,
        stdout: "{kept}\n{moved}",
        stderr: "old:2: {flag}new:4: {flag}",
      },
    ),
  )
  check_trace(earlier, later, expected, options)
}

test "a choice that picks no old final code is refused" with scenarios {
  options = each("--code 0101.22", "--code 0101.21 --code 0101.22")
  check_trace(
    old_equines,
    new_equines,
    refused(`old: no final code starts with "0101.22"`),
    options,
  )
}

test "a heading isn't picked for its own digits" with scenarios {
  padded = horses.replace("0101      ", "0101.00.00")
  check_trace(padded, padded, refused(`old: no final code starts with "010100"`), "-c 010100")
}

test "input that isn't a schedule is refused" with scenarios {
  with_tool(() => {
    write_file("latin", [0xe9])
    expect run_command("describe x") == refused("x: no such file or folder")
    expect run_command("describe latin") == refused("latin: this isn't UTF-8 text")
    expect run_command("describe -", input: "") == refused("-: no tariff codes were found")
    expect run_command("describe -", input: "%PDF-1.7")
      == refused("-: this is a PDF, so convert it to text with its layout first")
  })
}

test "a later edition that's a PDF is refused before anything is traced" with scenarios {
  earlier = """
    Code         Description                     Rate
    0101         Equines:
    0101 20 00   - Horses                        5%
    0101 30 00   - Asses                         7%
    0101 90 00   - Other                         9%
    """
  refusal = refused("new: this is a PDF, so convert it to text with its layout first")
  check_trace(earlier, "%PDF-1.7\n", refusal)
}

test "a reader that goes away ends the tool with 141" with scenarios {
  with_tool(() => {
    process = start_command("describe horses")
    process.close_output()
    expect process.wait_for_exit(1m) == 141
  })
}
