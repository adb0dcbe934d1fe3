# Notes

## Open questions
- Should years name their columns when another column's word is on their line, as in "2027  2028
  Net"? The rule is for lines with only years, so today they don't, and above the header they may be
  lost with no flag. Such a line looks much like the running head "2026  2027 Edition".

## Rules that must always hold
1. A code's description has every heading above it, numbered or not, and no other.
2. Other excludes the earlier named alternatives under its own parent, and what the Others above it
   exclude. It excludes nothing else.
3. Every code is listed once, with its leading zeros.
4. A code never gets any part of its neighbor's rate.
5. Where the print can be read in two ways, I'm told, beside each code that depends on it.
6. Comparing editions shows every code whose headings or exclusions changed, and none that was only
   wrapped or paged differently.
7. Running heads, headers and the titles below never change a code's description, exclusions or
   rates, and never become a code.
8. No code, and no part of a description or a rate, is dropped as one of those without a flag. There
   are three limits. A date that starts a page is dropped as a running head unless it has dashes, a
   closing colon or a rate, as "10.06.2010  Rice  12%" does. So is a code of four digits that starts
   a page, if the header comes next. Words such as "Chapter 95", in the margin after a blank line at
   the foot of a page, are dropped as a footnote even with no mark.
9. Each rate is shown under its own column's whole name. The limit is that a line under the first
   header is a label, so in an excerpt that starts mid-entry, "per head" joins the column's name.
10. Renumbered footnote marks, and another style of quotation mark or dash, never make a code count
    as changed, and hide no other change.
11. With no header and several rates on a code's line, no code is shown without a flag.
12. Every old final code is traced once, to exactly the later codes that the rules for tracing give.
13. No code is called kept or renumbered unless its whole meaning is the same, and no uncertain rate
    is shown as unchanged.
14. `--changed` never leaves out a code whose number, meaning or rate changed, and never alters
    what's shown for a code.
15. No later entry is kept off a `REVIEW` list by an unreadable or repeated code without a flag in
    that block. The limit is an entry with no dashes that would pass only by its true first four
    digits, where the print doesn't show them.
16. No rate is dropped with the units without a flag, within the limits that README.md gives, and
    each is shown and compared under its own column.
17. An entry that's listed or flagged in mid-page is also listed or flagged as the first or last row
    of a table, chapter or page, within README.md's limits on running heads and notes.
18. "All other" excludes exactly what "Other" would in its place.
19. A table whose columns are named by years or dates reads just as it would with words for them,
    and no such line of labels becomes a code or part of a rate. README.md says which lines count.

## Other rules
- Other doesn't exclude a named alternative that's printed after it. A bare Other is then flagged.
- "Other cuts with bone in" is an entry called Other, and also a named alternative that a later
  Other excludes. "Other than …" is just a name. Closing punctuation and footnote marks, as in
  "Other:" or "Other (a)", make no difference.
- "Other" followed straight by any style of dash is an Other, even in "Other-worldly". The one
  exception is "Other-wise".
- The input is UTF-8 text that keeps the printed columns, and not a PDF or a scan.
- A heading with no dashes has its chapter, the first two digits of its code, as its parent.
  A code with dashes is flagged if they put it in another chapter.
- Headings that have codes are listed too, and need no rate. A rate beside one that has entries
  under it is uncertain.
- Codes with the same digits are the same code. Of two, the first is listed and both are flagged.
- A code starts with a group of at least four digits. An entry with anything else there, such as
  "ex 0101" or a statistical suffix alone, is taken as unnumbered and flagged.
- A line that starts with such a code, with a mark such as "Ex", * or "(1)", or with a letter like O
  or l for a digit, is never dropped with titles, notes or labels. Nor is a code that's alone on its
  line, unless it may be a year or a page's number. A line that starts with a year may be a title,
  unless it has dashes, a closing colon or a rate, or stands in the columns after its own chapter's
  title.
- A rate starts beside a line of its own description. Text is never moved to another entry, even
  when it's clear where it belongs. It's uncertain if its entry began under other columns' names.
- A column's name is its whole label from top to bottom, with the lines straight above the one that
  says Description. A title isn't a label. Where a header comes again, those lines are part of no
  entry, and wrapped text above them still belongs to its own.
- Only one line of whole numbers under a header is part of the rates' names. Another is the end of
  an entry's rates, unless it numbers the columns.
- A header that comes again may have other years or dates than it had. Any further line of them, or
  one beside a header that had none, is the end of the last code's rates if enough of those could go
  on, as "5% until" could. It's labels if too many end in an amount, or if a chapter starts there.
- A header that's new in mid-table keeps its years or dates, and a rate such as "5% until" above it
  is flagged as cut short. They're left to rates such as "5% to May", which wouldn't be flagged so.
- A label of units or notes may be one space from a rate's. They're parted where a row has a rate
  under the one, and a cell that starts exactly under the second, and then on every page.
- What may be a rate among the units or notes is left out with a flag, which withholds no other
  rate. Beside a heading, it's also flagged on the next entry.
- Text that lies between two labels, and fits either column, is flagged.
- A line with dashes and no code is a heading. It's flagged as perhaps wrapped text if it stands
  under the words of an entry that's at least as deep, or lacks the capital that that entry has.
- A line such as "-2-year-olds" is wrapped text. It's flagged if it could head the next entry.
- Wrapped text that starts with a capital, five or more columns right of its entry's first word, is
  flagged as a possible title.
- A repeated heading may be marked "continued", "con." or "concluded", with or without parentheses.
- Two or more dots, or an ellipsis, are a leader and count as space.
- If the table starts before its first header, a line under that header is a label only if another
  header has it too. Otherwise it may be wrapped text, and is left out with a flag.
- Columns of units, quantities, notes or remarks are left out. Any other right of the description
  is a rate. The whole name decides, apart from words after "per" or in brackets after a name.
- Titles, chapter notes, footnotes, page numbers and headings that a page repeats are dropped with
  no flag. What a note excludes isn't part of a description. Footnote marks stay in the text.
- A footnote is a paragraph that ignores the columns, after a blank line at the foot of a page. It's
  flagged if it starts with a dash, a word in lower case, or a word that has a rate beside it. A
  label such as "page 3" is dropped there too.
- A chapter's notes end at its header or its first code. If that code has dashes, they end at the
  unnumbered heading that's just above it, in line with its first dash.
- A line such as "Page 3 of 9" is left out with a flag if it has a rate, or if it lines up with the
  entry above and no two pages have it at an edge. "Page 3 of the list" is ordinary text.
- The first printed line of a page is a running head if it starts with a date, as 31.10.2026, that
  no dash follows, and isn't a line of labels. It's dropped with no flag on every page, whatever its
  numbers and the order of its words. Anywhere else, with dashes after it, or if it's no real day,
  month and year, that's a code.
- An indented date that starts a page with no header, alone or before words in lower case, may be
  wrapped text. It's left out with a flag, unless another page shows it to be a running head.
- Four digits that start a page, above its header, are wrapped text and no running head if they line
  up with the entry before, and stand alone or one space from the next word.
- A title from above the first table is dropped with no flag wherever it comes again above a header.
  A line with its words is wrapped text if it lines up with its entry and isn't where the title was.
- Text between the top of a page and its header is left out with a flag if it has a rate, reads as
  wrapped text or lines up with the entry before. From the first paragraph that doesn't, it's
  titles, but a line among them that lines up with that entry is flagged unless it's in capitals.
- A line in capitals with no code, which starts with a Roman numeral and a full stop, is a
  sub-chapter's title. So are the lines in capitals straight under it, with no code or leading dash,
  even on the next page. It's dropped with no flag, and headings keep their chapter as their parent.
- Such a line is left out with a flag if a rate may be beside it. It's also flagged if it lines up
  with an entry straight above it, and either starts "L.", "C.", "D." or "M.", or that entry's
  description is all in capitals. "C.I.F." is no numeral, and one that has no words beside or under
  it, and no blank line above it, is the end of a description, as in "of Annex II."
- A hyphen at the end of a line is kept, so "ani-" and "mals" read "ani-mals".
- Comparing ignores rates, case, spacing, closing punctuation, and the order and codes of the
  excluded alternatives. It lists changes in order of code.
- Comparing takes ' ‘ ’ as one character, " “ ” as another, and - ‐ ‑ – — − as a third, which it
  ignores straight after a letter.
- Comparing ignores the numbers in footnote marks, but not how many marks there are. Marks are
  numbers of one or two digits, each in round brackets, that end a description (closing punctuation
  aside) and follow a word with no digit in it.
- An Other that excluded "Toys (1)", and now excludes "Toys (2)" as well, has changed in meaning.
- A page's repeat of a heading may have its marks renumbered, or be in another typeface. The heading
  is shown as it was first printed.
- Words that are left out, or wrapped text that may be a heading, are flagged beside every later
  code as far as the next entry with no dashes, and beside each later Other that might exclude them.
- A code with no description is also flagged beside the entry above, which it may be the end of.
- With `--code`, only the flags that bear on the chosen codes are listed or affect the exit code.
- In tracing, the dashes say what's under a code. An unnumbered entry doesn't stop it from being
  final, and nor does its own code printed again. Any other code does, even one that's listed
  elsewhere.
- In tracing, a code's chapter is its own first two digits, wherever its dashes put it. A chapter
  that's printed in several parts is one parent.
- Whether a step is gone or new goes by every entry under the parent, even one with no code, or with
  a code that's listed elsewhere.
- A trace has no line for a column in which neither code has a rate. Columns with one name are
  paired with the other edition's in printed order, empty or not.
- `trace` is refused if any one `--code` picks no old final code.
- With `--changed`, a code stays if it's renumbered or for `REVIEW`, or has an arrow or a flag. So
  the flags that are listed, and the exit code, are the same as without it.
- A `REVIEW` block has the one flag for each later entry in its chapter that passes the third rule,
  but whose code can't be read or is a repeat, even if that entry is a heading. Such an entry is in
  the chapter where it's printed, and also in the one that its code seems to start with, as
  "O101" and "ex 0101" do with 01.
- If such an entry has no dashes, its number can't be trusted, so it also counts if it would pass
  with the first four digits that it seems to have, or, for a repeat, with none. One that starts a
  chapter, and seems to have none, may also be the last of the chapter before.
