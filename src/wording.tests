test "what's called Other" {
  expect role(each("Other", "OTHER", "others", "Other (1)", "Other*", "Other 2/", "Other¹"))
    == :other
  expect role(each("Other, frozen", "Other live animals", "Other, < 5%")) == :qualified_other
  expect role(each("", "Horses", "Otherwise prepared", "Other than raw", "Of other wood")) == :named
}
