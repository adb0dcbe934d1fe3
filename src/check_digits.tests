import ./helpers { described, summaries }

fn code_under(labels: Str, start: Str) -> Text {
  entries = summaries("{labels.pad_end(22)}Description   Rate\n{start.pad_end(22)}Beef          5%")
  entries[0].cut('|').0
}

test code_under {
  "Code       CD", "0201 10 00 07"        => "0201 10 00"
  "Code       CD", "0201.10    X"         => "0201.10"
  "Code       CD", "0201.10    -"         => "0201.10"
  "Code       CD", "0201 10 00 10 7"      => "0201 10 00 10"
  "Code     CD", "0201 10 00"             => "0201 10 00"
  "Code       CD", "02.05  0205.00  1"    => "0205.00"
  "Code CD", "0201 1"                     => "0201"
  "Code     Stat  CD", "0201.10  20    1" => "0201.10 20"
  "Code     Stat  CD", "0201.10  2"       => "0201.10 2"
  "Code     CD  Stat", "0201.10  1   2"   => "0201.10 2"
  "Item CD", "0201 10 00"                 => "0201 10 00"
  "Code     Suffix", "0201.10  1"         => "0201.10 1"
}

test "a column that's labeled CD is one of rates if it's right of the description" {
  expect summaries("Code     Description   CD\n0201 1   Beef          5") == ["0201 1|0|Beef|5"]
}

test "a check digit isn't part of its code" {
  text = """
    Code         CD   Description                  Rate
    0201.10      1    Carcasses                    40%
    """
  expect described(text) == "0201.10\n  Carcasses\n  Rate: 40%\n"
}
