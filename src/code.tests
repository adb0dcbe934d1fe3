fn code(text: Str) -> Code { Code.read(text) else panic("that's a code") }

test "a code keeps its zeros, however it's printed" {
  printed = each("0001.20.00", "0001 20 00", "00012000", "00.01.2000")
  expect code(printed).printed == printed
  expect code(printed).digits == "00012000".bytes
  expect code(printed).chapter() == "00".bytes
}

test "other text isn't a code" {
  expect Code.read(each("", "12", "1.5", "O101", "0101.", "0101..21", "ex 0101", "2500,")) is none
  expect Code.read("12 0101.21") is none
}

test "a code covers its subdivisions" {
  expect code(each("01.01", "0101.00.00", "0101.20", "0101 21")).covers(code("0101.21.10"))
  expect not code(each("0102", "0101.29", "0101.30.00", "0100")).covers(code("0101.21.10"))
}

test "an unreadable code has the first four digits that it seems to, if its chapter is clear" {
  expect apparent_heading(
    each("Ol5B", "ex 01.58", "EX 0158", "†Ex. 0158", "ex0158 10", "[0158]", "o1S8.1x")
  ) == "0158".bytes
  expect apparent_heading(each("", "10", "158 00 00", "?158", "é158", "Note 1")) is none
}
