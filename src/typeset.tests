// Prints made-up schedules as a typesetter would, and checks that they read back as they were
// meant. What's expected comes from the tree that was printed, and from none of the program's code.
import ./editions
import ./helpers { summary_of }
import ./schedule { Schedule }

table Wording | text: Str                                  | is_other: Bool             | is_named: Bool {
  horses      | "Horses"                                   | false                      | true
  long        | "Pure-bred breeding animals, not those of heading 0102 or 0103" | false | true
  frozen      | "Kept at -18 °C, weighing 2500 kg or more" | false                      | true
  other       | "Other"                                    | true                       | false
  other_cuts  | "Other cuts with bone in"                  | true                       | true
}

table Duty | text: Str {
  free     | "Free"
  percent  | "6.5%"
  compound | "12.8% + 176.8 EUR/100 kg net"
  higher   | "10% or $2.50/kg, whichever is higher"
  bounded  | "18.4 MIN 22 EUR/100 kg MAX 24 EUR/100 kg"
}

// Where a rate starts. With the last three, it may be printed beside a neighbor.
table Placement | stays_in_its_entry: Bool {
  first_line    | true
  last_line     | true   // of the description
  queued        | false  // on the first line that an earlier rate has left free
  centered      | false  // on the code's line
  raised        | false  // so that it ends on the code's line
}

table Closing | of_heading: Str | of_others: Str {
  open        | ""              | ""
  colon       | ":"             | ""
  full_stop   | ":"             | "."
}

// What fills the space between the last line of a description and its rate.
table Leader  | text: Str {
  no_leader   | " "
  dots        | "."
  ellipses    | "…"
  middle_dots | "·"
}

type Depth = Int where 0 <= it <= 4
type Narrow = Int where 0 <= it <= 15
data Item { depth: Depth, wording: Wording, is_numbered: Bool, duty: Duty }

data Style {
  placement: Placement,
  closing: Closing,
  leader: Leader,
  extra_description_width: Narrow,
  extra_rate_width: Narrow,
  extra_page_length: Narrow,
  repeats_header: Bool,
  shifts_pages: Bool,
}

// Its cells are given in the order of the first page.
table RunningHead | cells: Str {
  no_head         | ""
  journal         | "DATE|EN|Official Journal|L 282/PAGE"
  tariff          | "DATE|Customs Tariff|PAGE"
  by_chapter      | "DATE|Customs Tariff|28.PAGE"
  date_and_number | "DATE|PAGE"
  like_a_header   | "DATE|Animal products|Customs Tariff"
}

table PageBreak | text: Str                       | has_form_feed: Bool {
  numbered      | "\n{" ".repeat(50)}PAGE\n\u{c}" | true
  form_feed     | "\u{c}"                         | true
  blank_line    | "\n"                            | false
  unmarked      | ""                              | false
}

// It's printed above every header. A | starts a new line.
table Title  | text: Str {
  untitled   | ""
  capitals   | "CUSTOMS TARIFF"
  with_year  | "Customs Tariff 2027"
  year_first | "2027    Customs Tariff"
  dashed     | "- CUSTOMS TARIFF -"
  two_lines  | "Schedule of Duties|of the Republic:"
}

// It's printed before every heading.
table SubChapter | text: Str {
  undivided      | ""
  with_stop      | "II. INORGANIC ACIDS"
  with_dash      | "XIV.- SALTS|AND PEROXYSALTS|OF HEADING 28.01"
  set_apart      | "IX.|ORES"
}

type Indent = Int where 0 <= it <= 60

// What's printed around the table, none of which may change what's read.
data Trim {
  page_break: PageBreak = :numbered,
  has_codes_like_dates: Bool = false,
  running_head: RunningHead = :no_head,
  first_page_number: u16 = 1,
  has_space_under_head: Bool = false,
  title: Title = :untitled,
  sub_chapter: SubChapter = :undivided,
  title_indent: Indent = 0,
  has_space_around_titles: Bool = false,
}

data Branch { depth: Int, parent: Int?, wording: Wording, code: Text?, duty: Duty? }

data Printed {
  code: Text = "",
  description: Text = "",
  rate: Text = "",
  starts_sub_chapter: Bool = false,
  has_leader: Bool = false,
}

fn grow(items: [Item], trim: Trim) -> List<Branch> {
  var tree = List<Branch>(), open = List<Int>(), heading = 100
  for at, item in items.first_items(60) {
    depth = min(item.depth, open.size)
    open.truncate(depth)
    if depth == 0 { heading += 1 }
    is_leaf = at + 1 == min(items.size, 60) or items[at + 1].depth <= depth
    code = if trim.has_codes_like_dates {
      "01.{(heading - 100).zero_pad(2)}" + if depth == 0 { "" } else { ".20{at.zero_pad(2)}" }
    } else {
      heading.zero_pad(4) + if depth == 0 { "" } else { ".{at.zero_pad(2)}" }
    }

    tree.push(Branch {
      depth,
      parent: open.last(),
      wording: item.wording,
      code: if is_leaf or depth == 0 or item.is_numbered { code } else { none },
      duty: if is_leaf { item.duty } else { none },
    })

    open.push(at)
  }

  tree
}

fn expected_steps(tree: [Branch], at: Int) -> List<List<Text>> {
  branch = tree[at]
  var step: List<Text> = [branch.wording.text]
  for earlier in tree[..at] {
    if branch.wording.is_other and earlier.wording.is_named and earlier.parent == branch.parent {
      step.push(earlier.wording.text)
    }
  }

  var steps = if branch.parent is some(parent) {
    expected_steps(tree, parent)
  } else {
    List<List<Text>>()
  }

  steps.push(step)
  steps
}

fn wrap(text: Str, width: Int) -> List<Text> {
  var lines = List<Text>()
  for word in text.words() {
    if edit lines.last() is some(line) and line.char_count() + 1 + word.char_count() <= width {
      line.add(" {word}")
    } else {
      lines.push(word)
    }
  }

  lines
}

// With a colon, the twin of the heading before is just what a page's repeat of it looks like.
fn closing_mark(before: [Branch], branch: Branch, closing: Closing) -> Text {
  if branch.duty is not none { return closing.of_others }
  is_twin = before.last_where(each => each.parent == branch.parent) is some(sibling)
    and sibling.code is none
    and branch.code is none
    and sibling.wording == branch.wording
  if is_twin { "" } else { closing.of_heading }
}

fn set_rows(tree: [Branch], style: Style) -> List<Printed> {
  var rows = List<Printed>(), next_row = 0, next_rate_row = 0
  for position, branch in tree {
    mark = closing_mark(tree[..position], branch, style.closing)
    description = wrap("{branch.wording.text}{mark}", 15 + style.extra_description_width)
    rate = wrap(branch.duty?.text else "", 9 + style.extra_rate_width)
    rows_above = match style.placement {
      :first_line | :queued => 0
      :last_line => 1 - description.size
      :centered => rate.size / 2
      :raised => max(rate.size - 1, 0)
    }

    var first = next_row
    if style.placement is not :queued { first = max(first, next_rate_row + max(rows_above, 0)) }
    rate_row = max(first - rows_above, next_rate_row)
    rows.grow_to(max(first + description.size, rate_row + rate.size), Printed {})
    rows[first].code = branch.code else ""
    rows[first].starts_sub_chapter = branch.depth == 0
    for at, line in description {
      rows[first + at].description = (if at == 0 { "- " } else { "  " }).repeat(branch.depth) + line
    }

    rows[first + description.size - 1].has_leader = not rate.is_empty()
    for at, line in rate { rows[rate_row + at].rate = line }
    next_row = first + description.size
    if not rate.is_empty() { next_rate_row = rate_row + rate.size }
  }

  rows
}

// Facing pages have their cells in opposite orders.
fn set_running_head(page: Int, trim: Trim) -> Text {
  if trim.running_head is :no_head { return "" }
  var cells = trim.running_head.cells.split('|').list()
  if page % 2 == 1 { cells.reverse() }
  head = cells.join("    ")
    .replace("DATE", "{page % 28 + 1}.10.2026")
    .replace("PAGE", "{Int(trim.first_page_number) + page}")
  head + if trim.has_space_under_head { "\n\n" } else { "\n" }
}

fn set_title(title: Str, trim: Trim) -> Text {
  if title.is_empty() { return "" }
  space = if trim.has_space_around_titles { "\n" } else { "" }
  lines = title.split('|').map(line => " ".repeat(trim.title_indent) + line + "\n")
  space + lines.join("") + space
}

fn set_pages(rows: [Printed], style: Style, trim: Trim) -> Text {
  var text = "", margin = ""
  code_width = if trim.has_codes_like_dates { 13 } else { 10 }
  for page, on_page in rows.chunks(2 + style.extra_page_length).list() {
    has_header = page == 0 or style.repeats_header or not trim.page_break.has_form_feed

    // A page with neither a header nor an entry doesn't show its columns. See pages.tests.
    shows_columns =
      has_header or on_page.any(row => row.code != "" or row.description.starts_with("- "))
    if style.shifts_pages and shows_columns { margin = " ".repeat(page % 3 * 7) }
    text.add(set_running_head(page, trim))
    if has_header { text.add(set_title(trim.title.text, trim)) }
    header = Printed { code: "Code", description: "Description", rate: "Rate of duty" }
    for row in if has_header { [header] + on_page } else { on_page } {
      if row.starts_sub_chapter { text.add(set_title(trim.sub_chapter.text, trim)) }
      filler = if row.has_leader { style.leader.text } else { " " }
      gap = filler.repeat(26 + style.extra_description_width - row.description.char_count())
      text.add("{margin}{row.code.pad_end(code_width)}{row.description}{gap}{row.rate}\n")
    }

    text.add(trim.page_break.text.replace("PAGE", "{page + 1}"))
  }

  text
}

// Returns how many flags there were.
fn check_reads_back(items: [Item], style: Style, trim: Trim) -> Int {
  tree = grow(items, trim)
  schedule = Schedule.read(set_pages(set_rows(tree, style), style, trim))
  meanings = schedule.meanings.values()
  expect meanings.map(meaning => meaning.code.printed) == tree.filter_map(branch => branch.code)

  var next = 0
  for at, branch in tree {
    if branch.code is none { continue }
    meaning = meanings[next]
    next += 1
    steps = meaning.steps.map(step => [step.text] + step.excludes.map(each => each.text))
    expect steps == expected_steps(tree, at)
    expect meaning.duties.all(duty => duty.column == "Rate of duty")

    // A rate is either exactly right, or withheld with a flag.
    if meaning.duties is [duty] and duty.rate is :sure(rate) {
      expect branch.duty?.text == rate
    } else if branch.duty is not none {
      // A rate's figure by itself, at the foot of a page that has no number, may be that number.
      has_lone_figure = trim.page_break is not :numbered
        and meaning.flags.any(flag => flag.concern is :left_out(text) and text.to_int() is not none)
      expect not style.placement.stays_in_its_entry or has_lone_figure
      expect meaning.flags.any(flag => flag.concern is (:no_rate | :uncertain_rate(_, _)))
    }
  }

  schedule.flags.size
}

test "a schedule reads back, however it's wrapped and paged" (items: List<Item>, style: Style) {
  _ = check_reads_back(items, style, Trim {})
}

test "what's around the table changes nothing" (items: List<Item>, style: Style, trim: Trim) {
  bare = Trim { page_break: trim.page_break, has_codes_like_dates: trim.has_codes_like_dates }
  expect check_reads_back(items, style, trim) == check_reads_back(items, style, bare)
}

// Each code's words, with the set of what each level excludes.
fn expected_senses(tree: [Branch]) -> Map<Text, List<(Text, Set<Text>)>> {
  var senses = Map<Text, List<(Text, Set<Text>)>>()
  for at, branch in tree {
    code = branch.code else continue
    senses[code] = expected_steps(tree, at).map(step => (step[0], Set.of(step[1..])))
  }

  senses
}

fn expected_changes(earlier: [Branch], later: [Branch]) -> Set<Text> {
  (before, after) = (expected_senses(earlier), expected_senses(later))
  var changes = Set<Text>()
  for code, now in after {
    match before.get(code) {
      none => changes.add("added {code}")
      some(was) => if was != now {
        changes.add(
          if was.last()?.0 == now.last()?.0 { "redefined {code}" } else { "reworded {code}" }
        )
      }
    }
  }

  for code, _ in before {
    if not after.has(code) { changes.add("removed {code}") }
  }

  changes
}

data Edit { at: u8, item: Item }
data Setting { style: Style, trim: Trim }

fn read_edition(tree: [Branch], setting: Setting) -> Schedule {
  Schedule.read(set_pages(set_rows(tree, setting.style), setting.style, setting.trim))
}

test "editions differ by their edits, and not by how they're set" (
  items: List<Item>,
  edits: List<Edit>,
  first: Setting,
  second: Setting,
) {
  var edited = copy items
  for change in edits.first_items(2) {
    if not edited.is_empty() { edited[change.at % edited.size] = change.item }
  }

  (earlier, later) = (grow(items, Trim {}), grow(edited, Trim {}))
  changes = editions.compare(read_edition(earlier, first), read_edition(later, second))
  expect Set.of(changes.values().map(summary_of)) == expected_changes(earlier, later)
}
