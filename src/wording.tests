test "what's called Other" {
  expect role(each("Other", "OTHER", "others", "Other (1)", "Other*", "Other 2/", "Other¹"))
    == :other
  expect role(each("Other, frozen", "Other live animals", "Other, < 5%")) == :qualified_other
  expect role(each("", "Horses", "Otherwise prepared", "Other than raw", "Of other wood")) == :named
}

test "wrapped lines are joined" {
  (first, second, joined) = each(
    ("Live", "horses", "Live horses"),
    ("Pure-", "bred", "Pure-bred"),
    ("Ani\u{ad}", "mals", "Animals"),
    ("Heat-", "or sound-proof", "Heat- or sound-proof"),
    ("", "Asses", "Asses"),
    ("Asses", "", "Asses"),
  )
  var description: Text = first
  add_wrapped(edit description, second)
  expect description == joined
}

test "a closing mark is dropped" {
  expect without_closing_mark(each("Horses", "Horses:", "Horses :", "Horses.")) == "Horses"
  expect without_closing_mark("Of heading 01.01.") == "Of heading 01.01"
  expect without_closing_mark("Goods n.e.s.:") == "Goods n.e.s."
}

test "a continued mark is found" {
  expect without_continued_mark(each("Horses (continued):", "Horses (Con.):", "Horses: (cont'd)"))
    == "Horses:"
  expect without_continued_mark(each("Horses", "Horses (live)", "Horses (cont")) is none
}

test "a key ignores typesetting, and nothing else" {
  expect key("Pure-bred ani-mals:") == key("PURE-BRED  animals")
  (a, b) = each(("1.5 kg", "15 kg"), ("at -18 °C", "at 18 °C"), ("1-5", "15"), ("Pâté", "Pate"))
  expect key(a) != key(b)
}
