// Traces made-up editions, and checks them against a slow model of the rules. The model works on
// the trees that were printed, and uses none of the program's code.
import random
import ./schedule { Schedule }
import ./tracing { trace_code }
import ./tree { Tree }

// Those with the same sense are the same words.
table Wording  | text: Str         | sense: Int | is_other: Bool | is_named: Bool {
  horses       | "Horses"          | 0          | false          | true
  in_capitals  | "HORSES"          | 0          | false          | true
  asses        | "Asses"           | 1          | false          | true
  marked       | "Mules (1)"       | 2          | false          | true
  remarked     | "Mules (2)"       | 2          | false          | true
  other_than   | "Other than raw"  | 3          | false          | true
  other        | "Other"           | 4          | true           | false
  other_cheese | "Other cheese"    | 5          | true           | true
  all_other    | "All other"       | 6          | true           | false
  all_others   | "All others, raw" | 7          | true           | true
}

data Item { chapter: Int, heading: Int, suffix: Int, depth: Int, wording: Wording, has_code: Bool }

data Row {
  chapter: Int,
  code: Text?,
  depth: Int,
  wording: Wording,
  steps: List<Int>,        // the rows above it, and then itself
  misprint: Text? = none,  // what's printed for its code, if that's unreadable or a repeat
}

fn draw_item(edit rng: random.Rng) -> Item {
  Item {
    chapter: if rng.below(5) == 0 { 2 } else { 1 },
    heading: 1 + rng.below(4),
    suffix: rng.below(90),
    depth: rng.below(4),
    wording: Wording.all[rng.below(Wording.all.size)],
    has_code: rng.below(3) > 0,
  }
}

fn edited(take items: List<Item>, edit rng: random.Rng) -> List<Item> {
  for _ in 0..rng.below(5) {
    (at, drawn) = (rng.below(items.size), draw_item(edit rng))
    match rng.below(6) {
      0 => items.insert(at, drawn)
      1 => if items.size > 1 { items.remove(at) }
      2 => items[at].wording = drawn.wording
      3 => items[at].suffix = drawn.suffix
      4 => items[at].heading = drawn.heading
      else => items[at].depth = drawn.depth
    }
  }

  items
}

// Codes come in any order, and a chapter may come in several parts.
fn grow(items: [Item]) -> List<Row> {
  var rows = List<Row>(), open = List<Int>()
  for at, item in items {
    open.truncate(item.depth)
    open.push(at)
    top = items[open[0]]
    var suffix = item.suffix
    while rows.any(row => row.code == code_for(top, suffix)) { suffix += 1 }
    rows.push(Row {
      chapter: top.chapter,
      code: if item.has_code or open.size == 1 { code_for(top, suffix) } else { none },
      depth: open.size - 1,
      wording: item.wording,
      steps: open,
    })
  }

  rows
}

fn code_for(top: Item, suffix: Int) -> Text { "0{top.chapter}0{top.heading}.{suffix.zero_pad(3)}" }

fn printed(rows: [Row]) -> Text {
  lines = rows.map(
    row => "{(row.misprint else row.code else "").pad_end(12)}{"- ".repeat(row.depth)}{row.wording.text}\n"
  )
  "Code        Description\n" + lines.join("")
}

fn finals(rows: [Row]) -> List<Row> {
  rows
    .filter(row => {
      row.code is not none and row.misprint is none and not rows.any(under => {
        under.code is not none
          and under.code != row.code
          and under.depth > row.depth
          and under.steps.starts_with(row.steps)
      })
    })
    .sorted_by(row => row.code else "")
}

fn have_one_parent(a: Row, b: Row) -> Bool {
  a.chapter == b.chapter and a.steps[..a.depth] == b.steps[..b.depth]
}

fn excluded_by(rows: [Row], at: Int) -> List<Wording> {
  step = rows[at]
  var excluded = List<Wording>()
  for earlier in reverse rows[..at] {
    if earlier.chapter != step.chapter { break }
    if step.wording.is_other and earlier.wording.is_named and have_one_parent(earlier, step) {
      excluded.push(earlier.wording)
    }
  }

  excluded
}

// Renumbering can't turn two alternatives with marks into one.
fn are_among(ours: [Wording], theirs: [Wording]) -> Bool {
  ours.all(one => {
    count = theirs.count(each => each.sense == one.sense)
    needed = if one is (:marked | :remarked) {
      ours.count(each => each.sense == one.sense)
    } else {
      1
    }

    theirs.has(one) or count >= needed
  })
}

fn means_the_same(earlier: [Row], was: Row, later: [Row], now: Row) -> Bool {
  was.depth == now.depth and every level in 0..=was.depth {
    (before, after) = (was.steps[level], now.steps[level])
    (ours, theirs) = (excluded_by(earlier, before), excluded_by(later, after))
    earlier[before].wording.sense == later[after].wording.sense
      and are_among(ours, theirs)
      and are_among(theirs, ours)
  }
}

fn have_same_words(a: Row, b: Row) -> Bool {
  a.wording.sense == b.wording.sense
    or a.depth == 0 and b.depth == 0 and (a.code else "")[..4] == (b.code else "")[..4]
}

fn passes(earlier: [Row], was: Row, later: [Row], now: Row) -> Bool {
  is_gone = not later.any(row => have_one_parent(row, now) and have_same_words(row, was))
  is_new = not earlier.any(row => have_one_parent(row, was) and have_same_words(row, now))
  have_same_words(was, now)
    or is_gone and (is_new or now.wording.is_other)
    or was.wording.is_other and is_new
}

fn lines_up(earlier: [Row], was: Row, later: [Row], now: Row) -> Bool {
  every level in 0..min(was.steps.size, now.steps.size) {
    passes(earlier, earlier[was.steps[level]], later, later[now.steps[level]])
  }
}

fn expected_trace(earlier: [Row], was: Row, later: [Row]) -> (Text, Text, List<Text>) {
  code = was.code else ""
  in_chapter = finals(later).filter(now => now.chapter == was.chapter)
  same = in_chapter.filter(now => means_the_same(earlier, was, later, now))
  if same.any(now => now.code == code) { return (code, "kept", [code]) }
  if same.size == 1 {
    return (code, "renumbered", same.filter_map(now => now.code))
  }

  listed = in_chapter.filter(now => lines_up(earlier, was, later, now))
  (code, "REVIEW", listed.filter_map(now => now.code))
}

fn draw_editions(edit rng: random.Rng) -> (List<Row>, List<Row>) {
  var items = List<Item>()
  for _ in 0..=rng.below(16) { items.push(draw_item(edit rng)) }
  (grow(items), grow(edited(items, edit rng)))
}

fn tree_of(rows: [Row]) -> Tree { Tree.of(Schedule.read(printed(rows))) }

test "each old final code is traced to just the codes that the rules give" (seed: u64) {
  var rng = random.new(seed)
  for _ in 0..5 {
    (old_rows, new_rows) = draw_editions(edit rng)
    (earlier, later) = (tree_of(old_rows), tree_of(new_rows))
    traces = earlier.finals().map(at => {
      traced = trace_code(earlier, at, later)
      (traced.was.code.printed, Text(traced.verdict.text), traced.to.map(now => now.code.printed))
    })

    expect traces == finals(old_rows).map(was => expected_trace(old_rows, was, new_rows))
  }
}

// Makes a row's code unreadable, or if it has dashes, perhaps a repeat of one above in its chapter.
fn spoil(edit rows: List<Row>, at: Int, edit rng: random.Rng) {
  code = copy rows[at].code else return
  above = rows[rng.below(at + 1)]
  if rows[at].depth > 0
      and above.chapter == rows[at].chapter
      and above.code is some(other)
      and other != code {
    rows[at] = Row { ..rows[at], code: other, misprint: other }
  } else {
    rows[at] = Row { ..rows[at], code: none, misprint: "O{code[1..]}" }
  }
}

test "a REVIEW is given just the misprints with dashes that pass the third rule" (seed: u64) {
  var rng = random.new(seed)
  for _ in 0..5 {
    (old_rows, clean_rows) = draw_editions(edit rng)
    var new_rows = clean_rows
    for at in 0..new_rows.size {
      if new_rows[at].depth > 0 and rng.below(3) == 0 { spoil(edit new_rows, at, edit rng) }
    }

    (earlier, later, old_finals) = (tree_of(old_rows), tree_of(new_rows), finals(old_rows))
    for index, at in earlier.finals() {
      (was, traced) = (old_finals[index], trace_code(earlier, at, later))
      (_, verdict, listed) = expected_trace(old_rows, was, new_rows)
      expect traced.verdict.text == verdict and traced.to.map(now => now.code.printed) == listed

      misprinted = new_rows.filter(now => {
        verdict == "REVIEW"
          and now.misprint is not none
          and now.chapter == was.chapter
          and lines_up(old_rows, was, new_rows, now)
      })

      expect traced.misprints.map(flag => flag.line)
        == misprinted.map(now => now.steps[now.depth] + 2)
    }
  }
}

// This knows nothing of the rules. It sets an edition with one bad code beside the same without.
test "no later code is lost from a REVIEW by a bad code without a flag" (seed: u64) {
  var rng = random.new(seed)
  for _ in 0..10 {
    (old_rows, clean_rows) = draw_editions(edit rng)
    var new_rows = copy clean_rows
    spoiled = rng.below(new_rows.size)
    spoil(edit new_rows, spoiled, edit rng)
    (earlier, clean, later) = (tree_of(old_rows), tree_of(clean_rows), tree_of(new_rows))
    for at in earlier.finals() {
      traced = trace_code(earlier, at, later)
      is_any_lost =
        trace_code(earlier, at, clean).to.any(due => not traced.to.any(now => now.line == due.line))
      if traced.verdict is :review and is_any_lost {
        expect traced.misprints.map(flag => flag.line) == [spoiled + 2]
      }
    }
  }
}
