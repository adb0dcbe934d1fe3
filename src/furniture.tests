// The rules that hold for every kind of furniture. Each pass has its own tests too.
import ./flags { Flag }
import ./helpers { both_entries, first_page, flagged_lines, header, second_page, summaries }
import ./pages { read_tables }
import ./schedule { Schedule }

test "an entry goes on across whatever is printed between two pages" {
  head = each("", "                 CUSTOMS TARIFF 2027\n\n", "Chapter 1\n")
  foot = each(
    "",
    "\n                                        7\n",
    "\n                 - 7 -\n",
    "\n                 1007\n",
    "Tariff                           Page 7 of 9\n",
    "\n                 Printed by the Ministry\n",
  )
  text = head
    + header
    + first_page
    + foot
    + "\u{c}"
    + head
    + each(header, "")
    + second_page
    + foot.replace("7", "8")
  expect summaries(text) == both_entries
  expect flagged_lines(text) == []
}

test "pages may have no form feeds" {
  head = "                 CUSTOMS TARIFF\n" + header
  text = head + first_page + "\n                   1\n\n" + head + second_page
  expect summaries(text) == both_entries
  expect flagged_lines(text) == []
}

test "what may be either furniture or wrapped text is flagged" {
  doubtful = each(
    "                                     7\n\u{c}",
    "\n             7/24\n\u{c}",
    "\u{c}             Live Animals\n\n",
    "\u{c}         and mules\n" + header,
  )
  text = header
    + "0101     Live horses                 5%\n"
    + doubtful
    + "0102     Cattle                      Free\n"
  expect summaries(text) == ["0101|0|Live horses|?", "0102|0|Cattle|Free"]
  expect flagged_lines(text).has(if doubtful.starts_with("\n") { 4 } else { 3 })
}

test "a row whose code can't be read isn't dropped with a chapter's notes, a title or a footnote" {
  row = "O102     Cattle                      6%\n"
  horses = "0101     Horses                      5%\n"
  (text, line) = each(
    ("Chapter 1\n" + row + horses, 2),
    (row + header + horses, 1),
    (header + horses + "\nO102 Cattle 6%", 4),
  )
  expect flagged_lines(text).has(line)
}

test "a marked code is flagged after a chapter's title, under the header and at a page's foot" {
  code = each("*0201 00 00", "0201 00 00*", "0201 00 (1)", "Ex 0201", "ex0201")
  labels = "Code           Description           Rate\n"
  horses = "0101 00 00     Horses                5%\n"
  before = each(labels + horses + "\n          CHAPTER 2\n\n", labels, labels + horses + "\n")
  text = before
    + "{code.pad_end(15)}Beef                  Free\n\u{c}0202 00 00     Veal                  6%"
  flags = Schedule.read(text).flags
  expect flags.has(Flag { line: before.count("\n") + 1, concern: :unreadable_code(code) })
  expect read_tables(text).all(table => table.rate_names == ["Rate"])
}

test is_roman {
  "I"     => true
  "XLIX"  => true
  "IIII"  => false
  "CIVIL" => false
  ""      => false
}
