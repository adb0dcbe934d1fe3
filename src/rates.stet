// Decides whether the text that's printed beside an entry is that entry's rate. Text is never moved
// from one entry to another. If it may belong to a neighbor, neither of them gets a rate.
import ./rate_grammar { continues_a_rate, is_unfinished }

// All that one rate column has beside one entry.
pub data Printed {
  pieces: List<Text> = [],  // one for each line that has any
  has_empty_line: Bool = false,
  starts_below_description: Bool = false,
  is_beside_heading: Bool = false,
  is_disturbed: Bool = false,  // The columns run together here, or a line was left out.
}

pub table Doubt | explanation: Str {
  began_above   | "may have begun beside the entry above"
  runs_below    | "may go on beside the entry below, or is cut short"
  several       | "reads as more than one rate, so some of it may be a neighbor's"
  pushed_down   | "may be an earlier entry's, pushed down by a long rate"
  adrift        | "starts between two entries"
  on_a_heading  | "is beside a heading, so it may be a neighbor's"
  disturbed     | "is mixed up with other text"
}

pub type Rate = absent | sure(Text) | uncertain(printed: Text, Doubt)

pub fn Printed.text(self) -> Text { @pieces.join(" ") }

// Whether a rate that starts beside one entry seems to go on beside the next.
pub fn runs_on(above: Printed, below: Printed) -> Bool {
  is_unfinished(above.text()) or below.pieces.first() is some(first) and continues_a_rate(first)
}

// Why some of this text may not be its own entry's, whatever its neighbors have.
fn Printed.stray_text(self) -> Doubt? {
  if @pieces.is_empty() { return none }
  if @is_beside_heading { return :on_a_heading }
  if @starts_below_description { return :adrift }
  if @later_starts() > 0 { :several } else { none }
}

// How many rates start after the first piece.
fn Printed.later_starts(self) -> Int {
  claim result >= 0

  var starts = 0
  for at in 1..@pieces.size {
    if not continues_a_rate(@pieces[at]) and not is_unfinished(@pieces[..at].join(" ")) {
      starts += 1
    }
  }

  starts
}

// Whether this is just the last of a rate from further up, which the next entry has no part in.
fn Printed.is_end_of_a_rate(self) -> Bool {
  @pieces.first() is some(first) and continues_a_rate(first) and @later_starts() == 0
}

fn doubt(above: Printed, own: Printed, below: Printed, overdue: Int) -> Doubt? {
  if runs_on(above, own) { return :began_above }
  if runs_on(own, below) { return :runs_below }
  if own.stray_text() is some(found) { return found }
  if own.is_disturbed { return :disturbed }
  if overdue > 0 { return :pushed_down }
  if above.stray_text() is not none and not above.is_end_of_a_rate() { :began_above } else { none }
}

// A long rate may take the line where the next should start, and so push down every rate until the
// column has room again. This counts the entries so far whose rates haven't started.
fn overdue_after(above: Printed, own: Printed, overdue: Int) -> Int {
  if own.has_empty_line or own.pieces.is_empty() { return 0 }
  due = if own.is_beside_heading { 0 } else { 1 }
  started = own.later_starts() + if runs_on(above, own) { 0 } else { 1 }
  max(overdue + due - started, 0)
}

// Takes one column, with an item for each entry, and returns each entry's rate.
pub fn settle(column: [Printed]) -> List<Rate> {
  claim result.size == column.size

  // A rate is all of the text beside its own entry, and no other. None is dropped without a doubt.
  claim every at in 0..column.size { is_text_of(result[at], column[at]) }

  // A rate that seems to cross from one entry to the next is given to neither.
  claim every at in 1..column.size {
    if runs_on(column[at - 1], column[at]) {
      result[at - 1] is not :sure(_) and result[at] is not :sure(_)
    }
  }

  // A rate is given only if it's one rate, beside its own description and clear of other text.
  claim every at in 0..column.size {
    if result[at] is :sure(_) { is_in_place(column[at]) }
  }

  // Such a rate is given, unless its neighbors or a long rate further up put it in doubt.
  claim every at in 0..column.size {
    if is_in_place(column[at]) and has_clear_neighbors(column, at) and has_caught_up(column, at) {
      result[at] is :sure(_)
    }
  }

  nothing = Printed {}
  var rates = List<Rate>(), overdue = 0
  for at, own in column {
    invariant if has_caught_up(column, at) { overdue == 0 }

    above = column.get(at - 1) else nothing
    rates.push(settle_one(above, own, column.get(at + 1) else nothing, overdue))
    overdue = overdue_after(above, own, overdue)
  }

  rates
}

pub spec fn is_text_of(rate: Rate, printed: Printed) -> Bool {
  match rate {
    :absent => printed.pieces.is_empty()
    :sure(text) | :uncertain(text, _) => text == printed.text()
  }
}

// Whether this reads as one rate, which starts beside the description of an entry that can have
// one.
spec fn is_in_place(printed: Printed) -> Bool {
  not printed.pieces.is_empty()
    and not printed.is_beside_heading
    and not printed.starts_below_description
    and not printed.is_disturbed
    and printed.later_starts() == 0
}

// What's beside the entry at a position. There's nothing above the first or below the last.
spec fn beside_entry(column: [Printed], at: Int) -> Printed { column.get(at) else Printed {} }

spec fn has_clear_neighbors(column: [Printed], at: Int) -> Bool {
  (above, own) = (beside_entry(column, at - 1), beside_entry(column, at))
  not runs_on(above, own)
    and not runs_on(own, beside_entry(column, at + 1))
    and (above.pieces.is_empty() or is_in_place(above))
}

// Whether no rate has run into the next entry since the column last had a line to spare.
spec fn has_caught_up(column: [Printed], at: Int) -> Bool {
  if at <= 0 { return true }
  above = beside_entry(column, at - 1)
  above.has_empty_line
    or above.pieces.is_empty()
    or not runs_on(beside_entry(column, at - 2), above) and has_caught_up(column, at - 1)
}

fn settle_one(above: Printed, own: Printed, below: Printed, overdue: Int) -> Rate {
  if own.pieces.is_empty() { return :absent }
  found = doubt(above, own, below, overdue) else return :sure(own.text())
  :uncertain(own.text(), found)
}
