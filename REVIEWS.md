# Reviews

## 2027-01-09, of 83952a8
I ran the built program on about 80 hand-made schedules and pairs of editions: ordinary text that
resembles titles, headers and codes, page breaks inside entries, bad codes, odd characters, a file
cut short, a schedule printed twice, and the program's own output. 20,000 randomly damaged pairs
gave no crash, and `--changed` never altered a block or left out one with an arrow or a flag. With
50,000 codes, each command took about a second, and 970 `--code` options took 3 s.

I found six bugs, worst first. In the inputs, `<FF>` is a form feed, and the rules are those that
NOTES.md numbers. Each run exits with 0 and shows no flag, unless I say otherwise.

### 1. A column of rates is dropped if its name is like "Duties per unit"
    Code         Description       Ad valorem    Duties per unit
    2203 00 00   Beer              5%            12 EUR/hl

The later edition is the same, with `45 EUR/hl`.
- **Right:** `Duties per unit: 12 EUR/hl -> 45 EUR/hl`, which is what "Duty per unit" gives. This
  is no column of units, and rules 8 and 14 say that no rate is dropped or hidden.
- **Got:** `trace` shows only `Ad valorem: 5%`, and `trace --changed` prints nothing. "Rates per
  unit", "Excise per unit" and "MFN tariff (see note)" do the same.

### 2. Wrapped text that starts a page with its own chapter's number is lost
    Code         Description                       Rate
    8401 00 00   Parts of the machines of          1%
    <FF>Code         Description                       Rate
                 Chapter 84 or 85, of steel
    8402 00 00   Boilers                           2%

- **Right:** `Parts of the machines of Chapter 84 or 85, of steel`, or a flag (rule 8). The line is
  under the header, in its column, and reads on from the entry above.
- **Got:** `describe` gives `Parts of the machines of`. With `brass` for `steel` in a later edition,
  `compare` and `trace --changed` print nothing (rules 6 and 14). Against the same text on one
  page, `compare` says `reworded`.

### 3. A `REVIEW` block still has no flag for some unreadable codes
    Code         Description                       Rate
    0101         Equines:
    0101 20 00   - Horses                          5%
    ex 0101 30 00 - Asses                          7%

That's the later edition. The earlier has `0101 30 00   - Asses`. Run `trace --code 0101.30`.
- **Right:** a `CHECK new line 4` in the block, and exit code 1, as `ex 0101.30` gives. The ticket's
  second "must hold" and rule 15 ask for it, and the entry has a dash, so their limit doesn't apply.
- **Got:** `no later code was found` and nothing else, which is the ticket's own complaint. A whole
  run flags the line as left out, but not in that block or its CSV row. The same happens with
  `???? ?? ??` or `OlOl SO OO` in the code's place, and with `ex 0103 00 00 Swine` or
  `ex0103 00 00 Swine` for an old `0103 00 00   Swine`.

### 4. Wrapped text in capitals is lost if it starts with a unit such as "MM." or "CC."
    Code         Description                       Rate
    7208 00 00   FLAT PRODUCTS, OF A WIDTH OF 600  5%
                 MM. OR MORE, HOT-ROLLED

- **Right:** the whole description, or a flag (rule 8), as a line that starts `D.` gets. The letter
  of NOTES.md's rule for sub-chapters allows this, but nobody means a 2,000th sub-chapter.
- **Got:** `FLAT PRODUCTS, OF A WIDTH OF 600`. Any further lines in capitals go too. With `COLD` for
  `HOT` in a later edition, `compare` and `trace --changed` print nothing.

### 5. The last line of a repeated heading is joined to another code
    Code         Description                       Rate
    0101         Live horses and asses:
    0101 20 00   - Horses                          5%
    <FF>Code         Description                       Rate
    0101         Live horses and asses:
                 continued
    0101 30 00   - Asses                           7%

- **Right:** 0101 20 00 is `Horses`. NOTES.md says that a repeated heading is dropped, with its
  "continued" in parentheses or not, and rule 6 says that paging changes nothing.
- **Got:** `Horses continued`, which a later Other also excludes by that name. Against the same text
  on one page, `compare` says `reworded`. A repeat that's printed as `(continued) Live horses and`,
  and wraps onto `asses`, gives `Horses asses`.

### 6. One wrong digit takes a chapter's earlier headings out of its Other
    Code         Description                       Rate
    0101 00 00   Horses                            1%
    0102 00 00   Cattle                            1%
    0703 00 00   Swine                             1%
    0104 00 00   Sheep                             1%
    0106 00 00   Other live animals                1%

- **Right:** 0106 00 00 excludes Horses, Cattle and Sheep (rule 2, and NOTES.md makes the first two
  digits a heading's parent), or is flagged, since chapter 01 starts twice.
- **Got:** `describe` has it exclude only Sheep. README.md's account of where a chapter ends allows
  this, so the two documents disagree.

### Known gaps, for the owner to decide
README.md or NOTES.md names each of these. I tried them, and they could hurt a clerk with no flag.
- **A whole code is lost** if it's a valid date with a whole-number rate, and starts a page that has
  no header: `10.06.2010   Husked rice   12`.
- **A rate goes to a neighbor** if it breaks at an unknown word. With `5%, subject to a` beside one
  code and `$10 cap` beside the next, both are shown as certain. If the second also has its own
  rate, it's flagged, but the first is still shown cut short. README.md warns only of parts that
  both read as whole rates.
- **`--changed` hides a rate that goes from `1 1/2%` to `11/2%`,** since spacing is ignored.
- **A rate that moves between two columns with one name** stays under `--changed`, but its block and
  its CSV row show no change.
- **Goods that move between reworded headings aren't traced.** If `0101 Horses and asses` becomes
  `0101 Horses`, and 0102 becomes `Cattle and asses`, only 0101 is listed, and the list looks whole.
- **A wrong digit,** as in `0701 30 00` for `0101 30 00`, leaves `trace --code 0101.30` with `no
  later code was found`, just as if the goods had moved to another chapter.
- **A title or a footnote in the description's column joins the row above:** `Horses Farm animals`,
  or even after a blank line, `Horses a) Subject to quota`.
- **The end of a description is dropped as a footnote** if it's in the margin after a blank line at
  the foot of a page, as `Chapter 95` was.
- **In an excerpt that starts mid-entry,** a rate's `per head` renames the column `Rate per head`.

One that's not named: `All other` is taken as a plain name, and so excludes nothing.
