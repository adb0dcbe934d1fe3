# Notes

## Rules that must always hold
The program falls short of these only as README.md's list of
[what can go wrong with no flag](README.md#what-can-go-wrong-with-no-flag) says. Any other breach is
a bug that nobody has found yet.

1. A code's description has every heading above it, numbered or not, and no other.
2. An entry called Other or All other excludes the earlier named alternatives under its own parent,
   and what the Others above it exclude. It excludes nothing else.
3. Every code is listed once, with its leading zeros. An entry that's listed or flagged in mid-page
   is also listed or flagged as the first or last row of a table, chapter or page.
4. A code never gets any part of its neighbor's rate.
5. Each rate is shown and compared under its own column's whole name, and none is dropped with the
   units without a flag. Years or dates name a column just as words would.
6. Where the print can be read in two ways, each code that depends on it has a flag. That's every
   code, if there's no header and a code's line has several rates.
7. Running heads, headers, lines of labels and titles never become a code, or change a code's
   description, exclusions or rates. No code, and no part of a description or a rate, is dropped as
   one of them without a flag.
8. Comparing editions shows every code whose headings or exclusions changed. Wrapping, paging,
   renumbered footnote marks and the style of quotation marks or dashes never make a code count as
   changed, and hide no other change.
9. Every old final code is traced once, to exactly the later codes that the rules for tracing give.
   No later entry is kept off a `REVIEW` list by an unreadable or repeated code without a flag in
   that block.
10. No code is called kept or renumbered unless its whole meaning is the same, and no uncertain rate
    is shown as unchanged.
11. `--changed` never leaves out a code whose number, meaning or rate changed, and never alters
    what's shown for a code.

## Other rules
These are the ones that neither SPEC.md nor README.md gives.

### Other
- "Other cuts with bone in" is an entry called Other, and also a named alternative that a later
  Other excludes. "Other than …" is just a name, and so is "Other-wise", though any other dash may
  follow an Other. Closing punctuation and footnote marks, as in "Other (a):", make no difference.
- A bare Other is flagged if a named alternative is printed after it.

### Codes and headings
- A code starts with a group of at least four digits, and codes with the same digits are the same.
  An entry with anything else there, such as "ex 0101" or a statistical suffix alone, is taken as
  unnumbered and flagged.
- A line that starts with such a code, with a mark such as "Ex", * or "(1)", or with a letter like O
  or l for a digit, is never dropped with titles, notes or labels. Nor is a code that's alone on its
  line, unless it may be a year or a page's number. A line that starts with a year may be a title,
  unless it has dashes, a closing colon or a rate, or stands in the columns after its own chapter's
  title.
- A heading with no dashes has its chapter, the first two digits of its code, as its parent.
  A code with dashes is flagged if they put it in another chapter.
- Headings that have codes are listed too, and need no rate.
- A line with dashes and no code is a heading. It's flagged as perhaps wrapped text if it stands
  under the words of an entry that's at least as deep, or lacks the capital that that entry has.
- A code with no description is also flagged beside the entry above, which it may be the end of.
- A heading that a page repeats is dropped with no flag, and is shown as it was first printed. The
  repeat may be marked "continued", "con." or "concluded", with or without parentheses, may have its
  footnote marks renumbered, and may be in another typeface.

### Wrapped text
- A hyphen at the end of a line is kept, so "ani-" and "mals" read "ani-mals".
- Two or more dots, or an ellipsis, are a leader and count as space.
- A line such as "-2-year-olds" is wrapped text. It's flagged if it could head the next entry.
- Wrapped text that starts with a capital, five or more columns right of its entry's first word, is
  flagged as a possible title.
- Words that are left out, or wrapped text that may be a heading, are flagged beside every later
  code as far as the next entry with no dashes, and beside each later Other that might exclude them.

### Rates and their columns
- A rate's text is never moved to another entry, even when it's clear where it belongs. It's
  uncertain if its entry began under other columns' names.
- Text that lies between two labels, and fits either column, is flagged.
- The flag for what may be a rate among the units or notes withholds no other rate. Beside a
  heading, it's also on the next entry.
- Labels that one page shows to be two, though they're one space apart, are two on every page.
- Where a header comes again, wrapped text above its upper lines still belongs to its own entry.
- If the table starts before its first header, a line under that header is a label only if another
  header has it too. Otherwise it may be wrapped text, and is left out with a flag.
- Only one line of whole numbers under a header is part of the rates' names. Another is the end of
  an entry's rates, unless it numbers the columns.
- A line of years or dates that a repeated header hasn't had before is the end of the last code's
  rates only if enough of those could go on. It's labels if too many end in an amount, or if a
  chapter starts there.
- A header that's new in mid-table keeps its years or dates, and a rate such as "5% until" above it
  is flagged as cut short. They're left to rates such as "5% to May", which wouldn't be flagged so.

### What's around the table
- A chapter's notes end at its header or its first code. What a note excludes isn't part of a
  description.
- A footnote is a paragraph that ignores the columns, after a blank line at the foot of a page. It's
  flagged if it starts with a dash, a word in lower case, or a word that has a rate beside it. A
  label such as "page 3" is dropped there too.
- A line such as "Page 3 of 9" is left out with a flag if it has a rate, or if it lines up with the
  entry above and no two pages have it at an edge. "Page 3 of the list" is ordinary text.
- A date such as 31.10.2026 is a code, and no running head, if it doesn't start a page, has dashes
  after it, or is no real day, month and year.
- An indented date that starts a page with no header, alone or before words in lower case, may be
  wrapped text. It's left out with a flag, unless another page shows it to be a running head.
- Four digits that start a page, above its header, are wrapped text and no running head if they line
  up with the entry before, and stand alone or one space from the next word.
- A line with a title's words is wrapped text if it lines up with its entry and isn't where the
  title was.
- Text between the top of a page and its header is left out with a flag if it has a rate, reads as
  wrapped text or lines up with the entry before. From the first paragraph that doesn't, it's
  titles, but a line among them that lines up with that entry is flagged unless it's in capitals.
- A sub-chapter's title is a line in capitals with no code, which starts with a Roman numeral and a
  full stop, and the lines in capitals straight under it that have no code or leading dash. "C.I.F."
  is no numeral, and one that has no words beside or under it, and no blank line above it, is the
  end of a description, as in "of Annex II."
- Such a title is left out with a flag if a rate may be beside it, or if it starts "L.", "C.", "D."
  or "M." and lines up with an entry straight above it.

### Comparing
- Comparing ignores rates, closing punctuation, and the order and codes of the excluded
  alternatives. It lists changes in order of code.
- It takes ' ‘ ’ as one character, " “ ” as another, and - ‐ ‑ – — − as a third, which it ignores
  straight after a letter.
- Footnote marks are numbers of one or two digits, each in round brackets, that end a description
  (closing punctuation aside) and follow a word with no digit in it. How many there are counts, and
  an Other that excluded "Toys (1)", and now excludes "Toys (2)" as well, has changed in meaning.

### Tracing
- The dashes say what's under a code. An unnumbered entry doesn't stop it from being final, and nor
  does its own code printed again. Any other code does, even one that's listed elsewhere.
- A code's chapter is its own first two digits, wherever its dashes put it. A chapter that's printed
  in several parts is one parent.
- Whether a step is gone or new goes by every entry under the parent, even one with no code, or with
  a code that's listed elsewhere.
- A trace has no line for a column in which neither code has a rate.
- `trace` is refused if any one `--code` picks no old final code.
- A later entry whose code can't be read or is a repeat gives a `REVIEW` block one flag, even if
  that entry is a heading. It's in the chapter where it's printed, and also in the one that its code
  seems to start with, as "O101" and "ex 0101" do with 01.
- If such an entry is a repeat with no dashes, it also counts if it would pass with no number. An
  unreadable one that starts a chapter, and seems to have no digits, may also be the last of the
  chapter before.
