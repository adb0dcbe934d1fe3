// Each row below the header, as "margin|depth|description|rate|…", with a ! if it's crowded.
import ./header { PrintedHeader }

fn rows(text: Str) -> List<Text> {
  lines = text.lines().map(line => Line.read(1, line))
  layout = Layout(PrintedHeader.on(lines[0])?.read() else panic("there's a header"), lines[1..])
  lines[1..].map(line => {
    row = layout.read(line)
    margin = match row.margin {
      :empty => ""
      :code(code) => code.printed
      :unreadable_code(printed) => "{printed}?"
      :prose => return "prose"
    }

    cells = ([row.description] + row.rates).map(
      cell => cell.text + if cell.is_crowded { "!" } else { "" }
    )
    "{margin}|{row.depth}|{cells.join("|")}"
  })
}

test "columns are found under centered labels, and a unit isn't a rate" {
  expect rows("""
      CN code          Description               Rate         Unit
    0101 21 00   – – Pure-bred . . . . .   12.8 + 176.8 €     p/st
                     animals                   /100 kg
    0101 30 00   –   Asses                      Free           —
    """)
    == ["0101 21 00|2|Pure-bred|12.8 + 176.8 €", "|0|animals|/100 kg", "0101 30 00|1|Asses|Free"]
}

test "a number or a minus sign in a wrapped line is just text" {
  expect rows("""
    Code     Description        Rate
    0304.11  --Fish of heading  5%
             0302 frozen at
             -18 °C
    """)
    == ["0304.11|2|Fish of heading|5%", "|0|0302 frozen at|", "|0|-18 °C|"]
}

test "text that runs across an edge, or has a wide gap, is crowded" {
  expect rows("""
    Code     Description                     Rate
    0101.21  - Pure-bred horses for breeding 5%
    0101.29  - Other      7%
    0101.30  - Asses                         Free
    """)
    == [
      "0101.21|1|Pure-bred horses for breeding!|5%!",
      "0101.29|1|Other 7%!|",
      "0101.30|1|Asses|Free",
    ]
}

test "what's in the margin" {
  expect rows("""
    Code        Description  Rate
    O101.21     - Horses     5%
    0101 30 00 00 10 - Ass   5%
    Note: 12 of these rates are suspended
                - Mules:
    """)
    == ["O101.21?|1|Horses|5%", "0101 30 00 00 10|1|Ass|5%", "prose", "|1|Mules:|"]
}

test "rates that are ranged right stay in their columns, though they miss their labels" {
  expect rows("""
    Code     Description   General       Special
    0101.21  - Horses               5%          2%
    0101.22  - Asses              Free
    """)
    == ["0101.21|1|Horses|5%|2%", "0101.22|1|Asses|Free|"]
}

test "a rate between two labels, with none in either column, may be in either" {
  expect rows("""
    Code     Description   General       Special
    0101.21  - Horses               5%
    """)
    == ["0101.21|1|Horses|!|5%!"]
}

test "the last word of a justified line isn't taken for a unit" {
  expect rows("""
    Code     Description              Unit   Rate
    0101     Horses   that  are  not
             for racing:
    0101.21  - Ponies                    kg    5%
    """)
    == ["0101|0|Horses that are not|", "|0|for racing:|", "0101.21|1|Ponies|5%"]
}
