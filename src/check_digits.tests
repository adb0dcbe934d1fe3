import ./grid { Alignment }
import ./helpers { described, summaries }

fn code_under(labels: Str, start: Str) -> Text {
  entries = summaries("{labels.pad_end(22)}Description   Rate\n{start.pad_end(22)}Beef          5%")
  entries[0].cut('|').0
}

test code_under {
  "Code       CD", "0201 10 00 07"        => "0201 10 00"
  "Code       CD", "0201.10    X"         => "0201.10"
  "Code       CD", "0201.10    -"         => "0201.10"
  "Code       CD", "0201 10 00 10 7"      => "0201 10 00 10"
  "Code     CD", "0201 10 00"             => "0201 10 00"
  "Code       CD", "02.05  0205.00  1"    => "0205.00"
  "Code CD", "0201 1"                     => "0201"
  "Code     Stat  CD", "0201.10  20    1" => "0201.10 20"
  "Code     Stat  CD", "0201.10  2"       => "0201.10 2"
  "Code     CD  Stat", "0201.10  1   2"   => "0201.10 2"
  "Item CD", "0201 10 00"                 => "0201 10 00"
  "Code     Suffix", "0201.10  1"         => "0201.10 1"
}

test "a column that's labeled CD is one of rates if it's right of the description" {
  expect summaries("Code     Description   CD\n0201 1   Beef          5") == ["0201 1|0|Beef|5"]
}

test "a check digit isn't part of its code" {
  text = """
    Code         CD   Description                  Rate
    0201.10      1    Carcasses                    40%
    """
  expect described(text) == "0201.10\n  Carcasses\n  Rate: 40%\n"
}

// Its lines are above, on and below the one that says Description.
table CheckLabel | lines: Str {
  initials       | "|CD|"
  dotted         | "|C.D.|"
  in_full        | "|Check digit|"
  in_capitals    | "|CHECK DIGIT|"
  going_down     | "|Check|digit"
  from_above     | "Check|digit|"
}

type Spaces = Int where 1 <= it <= 4
type Digit = Int where 0 <= it <= 9

data PrintedColumn {
  label: CheckLabel,
  digits: [Digit?; 5],
  alignment: Alignment,
  space_before: Spaces,
  space_after: Spaces,
  later_margin: Digit,
  repeats_header: Bool,
}

const checked_rows: List<(Text, Text, Text)> = [
  ("0201", "Beef:", ""),
  ("", "- Boned:", ""),
  ("0201 10 00", "- - Carcasses", "5%"),
  ("0201 20", "- - Other", "12"),
  ("0202 00 00", "2 Year olds", "Free"),
]

test "a column of check digits changes nothing, however it's set" (column: PrintedColumn) {
  labels = column.label.lines.split('|').list()
  width = labels.map(label => label.size).max() else 0
  var header = "", rows = List<Text>(), plain = "Code        Description      Rate\n"
  for at, label in labels {
    (code, rest) = if at == 1 { ("Code", "Description      Rate") } else { ("", "") }
    line = code.pad_end(10 + column.space_before) + label.pad_end(width + column.space_after) + rest
    if not line.is_blank() { header.add(line + "\n") }
  }

  for at, (code, description, rate) in checked_rows {
    digit = if column.digits[at] is some(number) { "{number}" } else { "" }
    indent = Int(column.alignment) * (width - 1) / 2
    cell = (" ".repeat(indent) + digit).pad_end(width + column.space_after)
    rest = description.pad_end(17) + rate + "\n"
    rows.push(code.pad_end(10 + column.space_before) + cell + rest)
    plain.add(code.pad_end(12) + rest)
  }

  later = (if column.repeats_header { header } else { "" }) + rows[3..].join("")
  shifted = later.lines().map(line => " ".repeat(column.later_margin) + line).join("\n")
  expect summaries(header + rows[..3].join("") + "\u{c}" + shifted) == summaries(plain)
}
