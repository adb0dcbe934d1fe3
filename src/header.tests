fn printed(text: Str) -> List<Line> { text.lines().map(line => Line.read(1, line)) }

fn columns(header: Header?) -> List<(Int, Text)> {
  (header else panic("there's a header")).others.map(label => (label.start, label.text))
}

test "labels wrap, and span several columns" {
  lines = printed("""
    Commodity code  Description of goods  Unit of      Rates of duty
                                          quantity  General   Special
    """)
  header = PrintedHeader.on(lines[0]) else panic("there's a header")
  expect columns(PrintedHeader { ..header, below: lines[1..] }.read())
    == [(38, "Unit of quantity"), (48, "Rates of duty General"), (58, "Rates of duty Special")]
  expect not names_a_rate("Unit of quantity") and names_a_rate("Duty per unit")
}

test "a row isn't a header" {
  row = each(
    "heading 0101   of the article",
    "0101   Goods   Free",
    "Description",
    "Tariff  Page 2",
  )
  expect PrintedHeader.on(Line.read(1, row)) is none
}

test "a missing header is guessed from the rows" {
  lines = printed("""
    0101     Live horses,  asses
    0101.21  -  -  Pure-bred       Free
    """)
  expect columns(Header.guess(lines)) == [(31, "Rate")]
  expect columns(Header.guess(printed("0101  Live horses"))) == []
  expect Header.guess(printed("Live horses")) is none
}

test "a header names its description, or gives it a capital" {
  (code, description) = (each(code_labels), each(description_labels))
  is_header = PrintedHeader.on(Line.read(1, "{code}   {description}")) is not none
  expect is_header == (description == "description")
  expect PrintedHeader.on(Line.read(1, "{code}   {description.upper_ascii()}")) is not none
}
