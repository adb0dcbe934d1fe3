test "what's called Other" {
  expect role(each("Other", "OTHER", "others", "Other (1)", "Other*", "Other 2/", "Other¹"))
    == :other
  expect role(each("Other, frozen", "Other live animals", "Other, < 5%")) == :qualified_other
  expect role(each("Other—frozen", "Other – frozen")) == :qualified_other
  expect role(each("", "Horses", "Otherwise prepared", "Other than raw", "Of other wood")) == :named
}

test "Other is an Other before any style of dash" {
  start = "Other{each("-‐‑‒–—―−".char_list())}"
  expect role(start + each("frozen", " frozen", "worldly", "than raw", "wisent"))
    == :qualified_other
  expect role(start) == :other
}

test "All other is an Other just where Other is, whatever follows" (rest: Text) {
  word = each("other", "others", "OTHER")
  ending =
    each("", ":", " (1)", ", frozen", " cuts", " than raw", "wise", "-wise", "—frozen") + rest
  expect role("{each("All", "ALL", "all")} {word}{ending}") == role(word + ending)
  expect role(each("All", "Allother", "All wool", "Small other", "All all other")) == :named
}

test "wrapped lines are joined" {
  (first, second, joined) = each(
    ("Live", "horses", "Live horses"),
    ("Pure-", "bred", "Pure-bred"),
    ("Pure\u{2010}", "bred", "Pure\u{2010}bred"),
    ("Ani\u{ad}", "mals", "Animals"),
    ("Heat-", "or sound-proof", "Heat- or sound-proof"),
    ("", "Asses", "Asses"),
    ("Asses", "", "Asses"),
  )
  var description: Text = first
  add_wrapped(edit description, second)
  expect description == joined
}

test "a closing mark is dropped" {
  expect without_closing_mark(each("Horses", "Horses:", "Horses :", "Horses.")) == "Horses"
  expect without_closing_mark("Of heading 01.01.") == "Of heading 01.01"
  expect without_closing_mark("Goods n.e.s.:") == "Goods n.e.s."
}

test "a continued mark is found" {
  expect without_continued_mark(each("Horses (continued):", "Horses (Con.):", "Horses: (cont'd)"))
    == "Horses:"
  expect without_continued_mark(each("Horses", "Horses (live)", "Horses (cont")) is none
}

test "a key ignores typesetting, and nothing else" {
  expect key("Pure-bred ani-mals:") == key("PURE-BRED  animals")
  (a, b) = each(("1.5 kg", "15 kg"), ("at -18 °C", "at 18 °C"), ("1-5", "15"), ("Pâté", "Pate"))
  expect key(a) != key(b)
}

// Some of these differ only by an accent, a decimal point or a minus sign.
table Word  | text: Str {
  horses    | "horses"
  bred      | "pure-bred"
  pate      | "pâté"
  plain     | "pate"
  not_of    | "not"
  weight    | "1.5kg"
  heavier   | "15kg"
  frozen    | "(-18°C)"
  warm      | "(18°C)"
  and_so_on | "etc."
}

type Break = unbroken | before_word | at_hyphen | at_soft_hyphen
data SetWord { word: Word, line_break: Break, is_in_capitals: Bool }

// What's read when the words are printed in this way.
fn read_back(words: [SetWord], closing_mark: Str) -> Text {
  var printed = ""
  for set in words {
    text = if set.is_in_capitals { unicode.upper(set.word.text) } else { Text(set.word.text) }
    start = text.first_chars(3)
    can_split = start.chars.all(unicode.is_letter) and start.size < text.size
    printed.add(match set.line_break {
      :before_word => "\n{text}"
      :at_hyphen if can_split => " {start}-\n{text[start.size..]}"
      :at_soft_hyphen if can_split => " {start}\u{ad}\n{text[start.size..]}"
      else => " {text}"
    })
  }

  var description = ""
  for line in (printed + closing_mark).lines() { add_wrapped(edit description, line.trim()) }
  description
}

test "a key is the same however the words are set" (words: List<SetWord>) {
  plain = words.map(set => set.word.text).join(" ")
  expect key(read_back(words, each("", ":", " :", ".", ";", ":—"))) == key(plain)
}

test "a key changes with any word" (words: List<SetWord>, at: u8, other: Word) {
  if words.is_empty() { return }
  var changed = copy words
  changed[at % words.size].word = other
  expect (key(read_back(changed, "")) == key(read_back(words, ""))) == (changed == words)
}

// The digits and signs of Latin-1, and Unicode's punctuation, currencies and mathematical signs.
fn all_signs() -> List<Char> {
  var chars = List<Char>()
  for (first, last) in [
    (0x21, 0x7e),
    (0xa1, 0xff),
    (0x2010, 0x2027),
    (0x2030, 0x205e),
    (0x20a0, 0x20bf),
    (0x2200, 0x22ff),
  ] {
    for number in first..=last {
      chars.push(Char.of(u32(number)) else panic("it's a character"))
    }
  }

  chars.filter(char => not unicode.is_letter(char) and char != '\u{ad}')
}

test "every sign counts in a key, but for styles, closing punctuation and a dash after a letter" {
  dashes = "-‐‑–—−"
  (words, ignored) = each(
    ("Of 1@5 kg", ""),
    ("Of fat @ 40", ""),
    ("@40 kg", ""),
    ("Of fat@milk", dashes),
    ("With salt, 2 @", ",-.:;‐‑‒–—―−"),
  )
  var signs_by_key = Map<Text, Text>()
  for sign in all_signs() {
    signs_by_key.get_or_insert(key(words.replace("@", "{sign}")), "").push_char(sign)
  }

  expect (signs_by_key.get(key(words.replace("@", ""))) else "") == ignored
  expect signs_by_key.values().filter(signs => signs.char_count() > 1)
    == ["\"“”", "'‘’", if words.ends_with("@") { ignored } else { dashes }]
}
