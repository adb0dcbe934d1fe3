# Notes

## Open questions
- **Does Other exclude a named alternative that's printed after it?** The spec says "the earlier
  alternatives", so it doesn't. That Other is flagged.
- **Is "Other cuts with bone in" an entry called Other?** It's taken as one, and also as a named
  alternative that a later Other excludes. "Other than …" is just a name.
- **What does the input look like?** The spec has no sample. It's taken to be UTF-8 text that keeps
  the printed columns, and not a PDF or a scan.

## Rules that must always hold
1. A code's description has every heading above it, numbered or not, and no other.
2. Other excludes the earlier named alternatives under its own parent, and what the Others above it
   exclude. It excludes nothing else.
3. Every code is listed once, with its leading zeros.
4. A code never gets any part of its neighbor's rate.
5. Where the print can be read in two ways, I'm told, beside each code that depends on it.
6. Comparing editions shows every code whose headings or exclusions changed, and none that was only
   wrapped or paged differently.
