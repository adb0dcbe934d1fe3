# Reviews
Bugs 1, 7, 8 and 11 have since been fixed. So have two of the gaps: `All other` is an Other, and a
rate that moves between two columns with one name has arrows. The rest are still open.

## 2027-01-09, of 83952a8
I ran the built program on about 80 hand-made schedules and pairs of editions: ordinary text that
resembles titles, headers and codes, page breaks inside entries, bad codes, odd characters, a file
cut short, a schedule printed twice, and the program's own output. 20,000 randomly damaged pairs
gave no crash, and `--changed` never altered a block or left out one with an arrow or a flag. With
50,000 codes, each command took about a second, and 970 `--code` options took 3 s.

I found six bugs, worst first. In the inputs, `<FF>` is a form feed, and the rules are those that
NOTES.md numbers. Each run exits with 0 and shows no flag, unless I say otherwise.

### 1. A column of rates is dropped if its name is like "Duties per unit"
    Code         Description       Ad valorem    Duties per unit
    2203 00 00   Beer              5%            12 EUR/hl

The later edition is the same, with `45 EUR/hl`.
- **Right:** `Duties per unit: 12 EUR/hl -> 45 EUR/hl`, which is what "Duty per unit" gives. This
  is no column of units, and rules 8 and 14 say that no rate is dropped or hidden.
- **Got:** `trace` shows only `Ad valorem: 5%`, and `trace --changed` prints nothing. "Rates per
  unit", "Excise per unit" and "MFN tariff (see note)" do the same.

### 2. Wrapped text that starts a page with its own chapter's number is lost
    Code         Description                       Rate
    8401 00 00   Parts of the machines of          1%
    <FF>Code         Description                       Rate
                 Chapter 84 or 85, of steel
    8402 00 00   Boilers                           2%

- **Right:** `Parts of the machines of Chapter 84 or 85, of steel`, or a flag (rule 8). The line is
  under the header, in its column, and reads on from the entry above.
- **Got:** `describe` gives `Parts of the machines of`. With `brass` for `steel` in a later edition,
  `compare` and `trace --changed` print nothing (rules 6 and 14). Against the same text on one
  page, `compare` says `reworded`.

### 3. A `REVIEW` block still has no flag for some unreadable codes
    Code         Description                       Rate
    0101         Equines:
    0101 20 00   - Horses                          5%
    ex 0101 30 00 - Asses                          7%

That's the later edition. The earlier has `0101 30 00   - Asses`. Run `trace --code 0101.30`.
- **Right:** a `CHECK new line 4` in the block, and exit code 1, as `ex 0101.30` gives. The ticket's
  second "must hold" and rule 15 ask for it, and the entry has a dash, so their limit doesn't apply.
- **Got:** `no later code was found` and nothing else, which is the ticket's own complaint. A whole
  run flags the line as left out, but not in that block or its CSV row. The same happens with
  `???? ?? ??` or `OlOl SO OO` in the code's place, and with `ex 0103 00 00 Swine` or
  `ex0103 00 00 Swine` for an old `0103 00 00   Swine`.

### 4. Wrapped text in capitals is lost if it starts with a unit such as "MM." or "CC."
    Code         Description                       Rate
    7208 00 00   FLAT PRODUCTS, OF A WIDTH OF 600  5%
                 MM. OR MORE, HOT-ROLLED

- **Right:** the whole description, or a flag (rule 8), as a line that starts `D.` gets. The letter
  of NOTES.md's rule for sub-chapters allows this, but nobody means a 2,000th sub-chapter.
- **Got:** `FLAT PRODUCTS, OF A WIDTH OF 600`. Any further lines in capitals go too. With `COLD` for
  `HOT` in a later edition, `compare` and `trace --changed` print nothing.

### 5. The last line of a repeated heading is joined to another code
    Code         Description                       Rate
    0101         Live horses and asses:
    0101 20 00   - Horses                          5%
    <FF>Code         Description                       Rate
    0101         Live horses and asses:
                 continued
    0101 30 00   - Asses                           7%

- **Right:** 0101 20 00 is `Horses`. NOTES.md says that a repeated heading is dropped, with its
  "continued" in parentheses or not, and rule 6 says that paging changes nothing.
- **Got:** `Horses continued`, which a later Other also excludes by that name. Against the same text
  on one page, `compare` says `reworded`. A repeat that's printed as `(continued) Live horses and`,
  and wraps onto `asses`, gives `Horses asses`.

### 6. One wrong digit takes a chapter's earlier headings out of its Other
    Code         Description                       Rate
    0101 00 00   Horses                            1%
    0102 00 00   Cattle                            1%
    0703 00 00   Swine                             1%
    0104 00 00   Sheep                             1%
    0106 00 00   Other live animals                1%

- **Right:** 0106 00 00 excludes Horses, Cattle and Sheep (rule 2, and NOTES.md makes the first two
  digits a heading's parent), or is flagged, since chapter 01 starts twice.
- **Got:** `describe` has it exclude only Sheep. README.md's account of where a chapter ends allows
  this, so the two documents disagree.

### Known gaps, for the owner to decide
README.md or NOTES.md names each of these. I tried them, and they could hurt a clerk with no flag.
- **A whole code is lost** if it's a valid date with a whole-number rate, and starts a page that has
  no header: `10.06.2010   Husked rice   12`.
- **A rate goes to a neighbor** if it breaks at an unknown word. With `5%, subject to a` beside one
  code and `$10 cap` beside the next, both are shown as certain. If the second also has its own
  rate, it's flagged, but the first is still shown cut short. README.md warns only of parts that
  both read as whole rates.
- **`--changed` hides a rate that goes from `1 1/2%` to `11/2%`,** since spacing is ignored.
- **A rate that moves between two columns with one name** stays under `--changed`, but its block and
  its CSV row show no change.
- **Goods that move between reworded headings aren't traced.** If `0101 Horses and asses` becomes
  `0101 Horses`, and 0102 becomes `Cattle and asses`, only 0101 is listed, and the list looks whole.
- **A wrong digit,** as in `0701 30 00` for `0101 30 00`, leaves `trace --code 0101.30` with `no
  later code was found`, just as if the goods had moved to another chapter.
- **A title or a footnote in the description's column joins the row above:** `Horses Farm animals`,
  or even after a blank line, `Horses a) Subject to quota`.
- **The end of a description is dropped as a footnote** if it's in the margin after a blank line at
  the foot of a page, as `Chapter 95` was.
- **In an excerpt that starts mid-entry,** a rate's `per head` renames the column `Rate per head`.

One that's not named: `All other` is taken as a plain name, and so excludes nothing.

## 2027-01-09, of 7f0fc37
A second review of the same code, so the six bugs above are still open, and aren't repeated here. I
ran the built program on about 80 hand-made inputs: marked codes, the first and last rows of a
chapter or a page, stacked and tightly set labels, rows that resemble headers, pages with no form
feed, odd characters and line endings, spreadsheet formulas, and refused files and lost output. I
also set 16,000 generated schedules, with real tariff phrases, both on one wide page and wrapped
across pages, and compared the two readings. Nothing crashed. Annexes and front matter of 40,000
lines, and 50,000 codes with no header, took under 3 s.

I found seven more bugs, worst first. As above, `<FF>` is a form feed, the rules are those of
NOTES.md, and each run exits with 0 and shows no flag, unless I say otherwise.

### 7. A whole code is lost at the start of a chapter or a table, or at the foot of a page
    Code          Description                      Rate
    2853 00 00 00 Phosphides                       1%

                      CHAPTER 29

    2901 00 00 00 n-Butane                         5%
    2902 00 00 00 Benzene                          2%
    2942 00 00 00 Other compounds                  3%

- **Right:** 2901 00 00 00 is listed, and the Other excludes it, as happens with no chapter title
  (rules 2, 3 and 8). NOTES.md says that a chapter's notes end at its first code.
- **Got:** no 2901 00 00 00, and the Other excludes only Benzene. With `9%` for `5%` in a later
  edition, `trace --changed` prints nothing (rule 14).
- A marked code is lost in the same way, though NOTES.md says that it's taken as unnumbered and
  flagged. After `CHAPTER 2`, I saw that with `0201 00 00*`, `*0201 00 00`, `0201 00 (1)`, `Ex 0201`
  and `ex0201`, each with two or more spaces before `Beef   5%`.
- As the first row under the first header, `*0101 00 00  Horses   Free` is lost, and the column is
  renamed `Rate Free`. So is `Ex 0101`. After a blank line at the foot of a page,
  `*0102 00 00 Cattle   2%` is lost.

### 8. A column of rates is dropped if its label is one space from "Unit"
    Code         Description            Unit MFN     Preferential
    0101 00 00   Horses                 kg   5%      Free

The later edition is the same, with `9%`.
- **Right:** `MFN: 5% -> 9%`, as with two spaces between the labels, or a flag (rules 5, 8 and 14).
  The row has three cells, and each starts exactly under its label.
- **Got:** `trace` shows only `Preferential: Free`, and `trace --changed` prints nothing. Under
  `Supplementary unit Conventional`, or where the rates after a column of units have no label, the
  code is shown with no rate at all. Unlike in bug 1, no rate column's own name mentions units.

### 9. With no form feeds, a dated running head becomes a code, and takes the next page's text
    Code         Description                       Rate
    5603 11 00   Nonwovens, for use in civil       6%

    31.10.2026   Official Journal                  2

    Code         Description                       Rate
                 aircraft

- **Right:** one code, `Nonwovens, for use in civil aircraft`, as with a form feed before the date,
  or a flag (rules 5 to 7). README.md says that a repeated header starts a page too, and the head is
  dropped if the file starts with one like it.
- **Got:** `Nonwovens, for use in civil`, and a code `31.10.2026`, which is `Official Journal
  aircraft` at a rate of 2. The same happens if page 1 has the head with its date last, as facing
  pages do. With `ships` for `aircraft` in a later edition, `trace --code 5603` says `kept` (rule
  13). If the head ends in `L 282/2`, the false code is flagged, but the real one often isn't.

### 10. Wrapped text is lost under a running head that names the next chapter
    Code         Description                       Rate
    0106 00 00   Live animals, except those        1%
    <FF>                  CHAPTER 2

    Code         Description                       Rate
                 for slaughter
    0201 00 00   Beef                              2%

- **Right:** `Live animals, except those for slaughter`, or a flag (rules 7 and 8). A page's head
  may well name the chapter that starts on it. Rule 9's limit is only for the first header.
- **Got:** `Live animals, except those`. With `breeding` for `slaughter` in a later edition,
  `compare` and `trace --changed` print nothing. With `CHAPTER 1` as the head, the words are kept,
  though the head is flagged and the rate is withheld.

### 11. Columns such as "Year 1" and "Year 2" lose their numbers
    Code         Description         Base rate    Year    Year    Year
                                                  1       2       3
    0102 00 00   Cattle              9%                   4%      2%

The later edition is the same, with `6%` under Year 1.
- **Right:** `Year 1: none -> 6%`, `Year 2: 4%` and `Year 3: 2%` (rule 9). The numbers are under
  only three of the six columns, so they don't count the columns. `I`, `II` and `III` are kept.
- **Got:** `Year: 4% -> 6%`, `Year: 2% -> 4%` and `Year: none -> 2%`, so two rates seem to rise that
  didn't change. `describe` doesn't say which year a rate is for, and its CSV has one Year column.

### 12. A wrapped row is taken for a header if it has words such as "heading" and "article"
    Code         Description                       Rate
    8301 00 00   PADLOCKS, AND PARTS OF GOODS OF   10 CENTS
                 THIS HEADING                      PER ARTICLE

- **Right:** the whole description and `10 CENTS PER ARTICLE`, as `PER PIECE` gives (rule 8). The
  line has nothing in the code's column, and lines up with its entry.
- **Got:** `PADLOCKS, AND PARTS OF GOODS OF`, at a certain `10 CENTS`. If `8302 00 00   HINGES   2%`
  follows, it isn't listed. That's flagged as no code, but 8301 00 00 still has no flag. It also
  happens in ordinary case, with `heading` as the description's last line and `Goods of Peru` as the
  rate's.

### 13. Wrapped text that starts a page is lost if it matches a line of the header
    Code         Description                       Rate    Supplementary
                                                           unit
    8471 50 00   Machines with a processing        2%      p/st
    <FF>Code         Description                       Rate    Supplementary
                                                           unit
                 unit

- **Right:** `Machines with a processing unit` (rules 6 and 8). The header has had its own `unit`,
  and this one is in the description's column.
- **Got:** `Machines with a processing`. Against the same text on one page, `compare` says
  `reworded`.

### More gaps, for the owner to decide
README.md or NOTES.md allows each of these. I tried them, and none is flagged.
- **`compare` and `--changed` hide a change from `75 MW` to `75 mW`,** since case is ignored, and
  from `Note 2 (b) (1)` to `Note 2 (b) (3)`, since that's taken for a footnote mark.
- **A description's last line is dropped if it's `Page 2`,** even in mid-page, when the pages have
  feet like that. **So is the `II.` of `Annex II.`,** if it starts a page after a blank line.
- **In `describe`, two columns with one name can't be told apart** when a code has only one rate.

These aren't named:
- `*Other`, `(b) Other`, and Other after a zero-width space are plain names, and exclude nothing.
- If a code is too long for its column, and one space from a description in lower case, its last
  group joins the words. `0103 00 00 00 n-Butanol` is listed as 0103 00 00, `00 n-Butanol`.
- `trace` slows with the square of the number of codes that have no dashes and share their first
  four digits, as a list of suspensions under 9902 does. Against itself, such a list of 2,000 took
  6 s, and one of 5,000 took 38 s, where `compare` took 0.3 s.
