import server/scenarios { CommandResult, run_command }
import ./command_helpers { with_tool }

fn cells(text: Str) -> List<(Int, Text)> {
  cells_of(Line.read(1, text).words).map(cell => (cell.start, cell.text))
}

test "cells are two spaces apart, at the columns where they're seen" {
  expect cells("0101 21  – Pâté de foie  5 €")
    == [(0, "0101 21"), (9, "– Pâté de foie"), (25, "5 €")]
  expect cells("0101\t馬\tFree") == [(0, "0101"), (8, "馬"), (16, "Free")]
  expect cells("\u{feff}a\u{a0}\u{a0}b") == [(0, "a"), (3, "b")]
}

test "borders and leaders are space" {
  expect cells(each("Asses......1.5%", "Asses . .  1.5%", "Asses    | 1.5% |"))
    == [(0, "Asses"), (11, "1.5%")]
  expect Line.read(1, each("", "----  ------", "+====+====+", "├────┼────┤")).is_blank()
  expect not Line.read(1, "- - -").is_blank()
}

test "a code is plain only if a description seems to follow it" {
  code = Code.read("0205.00") else panic("that's a code")
  expect Line.read(1, each("0205.00 Meat", "02.05  0205.00  Meat", "0205.00 - meat")).opening
    == :code(code)
  expect Line.read(1, each("2027 Edition", "03.01 or 03.02", "0101")).opening is :number
  expect Line.read(1, each("12  Meat", "", "-18 °C", "ex 0101  Horses")).opening is :text
  expect Line.read(1, each("- Meat", "--Meat")).opening is :dash
}

test "a line may have a code that can't be read" {
  expect Line.read(1, each("O1O1.2l  Horses", "ex 0101 21 - horses", "0101", "O102 Cattle 6%"))
    .may_have_code()
  expect not Line.read(1, each("OILS  Free", "0301.", "2027", "15.01 or 15.02", "ex", "(10)  Toys"))
    .may_have_code()
}

test "what may be a code goes further than its digits" {
  (text, after_digits, after_code) = each(
    ("0101 21  - Horses", "- Horses", "- Horses"),
    ("0101 (1)  Horses", "(1) Horses", "Horses"),
    ("0101  3rd grade", "3rd grade", "grade"),
    ("ex 0101  Horses", "ex 0101 Horses", "Horses"),
    ("80 kg", "kg", "80 kg"),
  )
  line = Line.read(1, text)
  expect text_of(line.after_digits()) == after_digits and text_of(line.after_code()) == after_code
}

test "a table may be ruled into boxes" with scenarios {
  text = """
    +------------+--------------------------+--------------+
    | Code       | Description              | Rate         |
    +------------+--------------------------+--------------+
    | 0102       | Live bovine animals:     |              |
    | 0102 21 00 | – Pure-bred breeding     | Free         |
    |            |   animals                |              |
    | 0102 90 00 | – Other                  | 10% + 93 EUR |
    |            |                          | per head     |
    +------------+--------------------------+--------------+
    """
  expected = """
    0102 90 00
      Live bovine animals
      > Other
          not: Pure-bred breeding animals (0102 21 00)
      Rate: 10% + 93 EUR per head

    """
  with_tool(() => {
    expect run_command("describe - --code 0102.90", input: text)
      == CommandResult { stdout: expected }
  })
}
