#!/bin/sh
# Runs each command on a schedule of 97 chapters and about 50,000 codes, which is over twice a
# large national one.
set -eu

# The later edition has one more alternative under each chapter's first heading. Its pages
# have a running head and a title, and its headings are in sub-chapters.
print_edition() {
  awk -v is_later="$1" '
    function row(code, description, rate) {
      if (rows++ % 53 == 0) {
        if (rows > 1) printf "\n%40d\n\f", ++page
        if (is_later) {
          if (page % 2) printf "L 282/%d    Official Journal    31.10.2026\n", page + 1
          else printf "31.10.2026    Official Journal    L 282/%d\n", page + 1
          printf "%34s\n%65s\n", "CUSTOMS TARIFF", "General"
        }
        printf "%-13s%-45s%s\n", "Code", "Description", "Rate of duty"
      }
      printf "%-13s%-45s%s\n", code, description, rate
    }
    BEGIN {
      for (chapter = 1; chapter <= 97; chapter++) for (number = 1; number <= 16; number++) {
        heading = sprintf("%02d%02d", chapter, number)
        if (is_later && rows) printf "%34s\n", "IV. MORE GOODS"
        row(heading, "Goods of heading " heading ":", "")
        for (group = 1; group <= 4; group++) {
          row("", group < 4 ? "- Group " group ":" : "- Other:", "")
          for (kind = 1; kind <= 7; kind++) {
            row(heading "." group kind, "- - Kind " kind ", whether or not", "12.8% + 176.8")
            row("", "    prepared", "EUR/100 kg")
          }
          if (is_later && number == 1 && group == 1) row(heading ".18", "- - New", "Free")
          row(heading "." group 9, "- - Other", "Free")
        }
      }
    }'
}

expect_count() {
  count=$(grep -c -- "$2" out)
  [ "$count" = "$1" ] || { echo "expected $1 lines with '$2', but got $count"; exit 1; }
}

print_edition 0 > earlier
print_edition 1 > later

"$PROGRAM" describe earlier > out
expect_count 51216 '^[0-9]'
expect_count 43456 '^  Rate of duty: 12.8% + 176.8 EUR/100 kg$'

"$PROGRAM" describe --csv earlier > out
expect_count 51216 "^\"*'*[0-9]"
expect_count 4752 "^\"*'0"

"$PROGRAM" describe later > out
expect_count 43456 '^  General Rate of duty: 12.8% + 176.8 EUR/100 kg$'

"$PROGRAM" compare earlier later > out
expect_count 194 '^[0-9]'
expect_count 97 '^[0-9]*\.19  MEANING CHANGED'

"$PROGRAM" trace earlier later > out
expect_count 49664 '^[0-9]'
expect_count 49567 '^[0-9.]*  kept$'
expect_count 97 '^[0-9]*01\.19  REVIEW$'
expect_count 97 '^  to [0-9]*01\.18: '

"$PROGRAM" trace --changed earlier earlier > out
[ ! -s out ] || { echo "an edition has changes from itself"; exit 1; }

# Without the upper label, the editions' rates are under the same name.
sed '/^ *General$/d' later > relabeled
"$PROGRAM" trace --changed earlier relabeled > out
expect_count 97 '^[0-9]'
expect_count 97 '^[0-9]*01\.19  REVIEW$'

# With a column for each of two years, a cut that's put off changes the rates of every final code.
name_by_years() {
  awk -v year="$1" '
    sub(/^\f/, "") { printf "\f" }
    { printf "%-78s%s\n", $0, substr($0, 59) }
    /^Code/ { printf "%58s%-20d%d\n", "", year, year + 1 }' earlier
}

name_by_years 2027 > phased
name_by_years 2028 > postponed
"$PROGRAM" trace --changed phased postponed > out
expect_count 49664 '^    Rate of duty 2029: none -> '

# With no code left as it was, each has to be searched for.
sed 's/^\([0-9]\{4\}\.[0-9]\{2\}\)  /\100/' earlier > renumbered
"$PROGRAM" trace --csv earlier renumbered > out
expect_count 49664 ',"*renumbered"*,'

sed 's/- Group/- Class/' renumbered > reworded
"$PROGRAM" trace earlier reworded > out
expect_count 49664 '^[0-9.]*  REVIEW$'

# With no final code left that can be read, each block has the flag of its own entry.
sed 's/^\([0-9]\{4\}\.[0-9]\{2\}\)   /ex \1/' earlier > misprinted
code=0
"$PROGRAM" trace --changed earlier misprinted > out 2> err || code=$?
[ "$code" = 1 ] || { echo "expected exit code 1, but got $code"; exit 1; }
expect_count 49664 '^[0-9.]*  REVIEW$'
expect_count 49664 "^  CHECK new line [0-9]*: \"ex [0-9.]*\" isn't a code"
