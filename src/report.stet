// Words the results for a person to read.
import csv
import ./editions { Change, excluded_only_by, have_same_path }
import ./flags { Flag }
import ./rate_changes { RatePair, pair_rates }
import ./rates { Rate }
import ./schedule { Alternative, Meaning, in_line_order }
import ./tracing { Trace }

const byte_order_mark = "\u{feff}"  // It tells Excel that a file is UTF-8.

pub fn describe(meaning: Meaning) -> Text {
  var text = "{meaning.code.printed}\n"
  for level, step in meaning.steps {
    text.add("  {if level == 0 { "" } else { "> " }}{step.text}\n")
    for alternative in step.excludes { text.add("      not: {name_of(alternative)}\n") }
  }

  for duty in meaning.duties { text.add("  {duty.column}: {rate_of(duty.rate)}\n") }
  for flag in meaning.flags { text.add("  CHECK {note_of(flag)}\n") }
  text
}

// The complete description on one line.
fn one_line(meaning: Meaning) -> Text {
  meaning.steps
    .map(step => {
      if step.excludes.is_empty() { return step.text }
      "{step.text} [excluding: {step.excludes.map(alternative => alternative.text).join(" | ")}]"
    })
    .join(" > ")
}

// One row for each code, and a column for each rate.
pub fn to_csv(meanings: [Meaning]) -> Text {
  columns = Set.of(meanings.flat_map(meaning => meaning.duties.map(duty => duty.column))).keys()
  var writer = csv.Writer.for_people(',', [:codes, :general, :words], line_ending: :lf)
  writer.write_row(["Code", "Line", "Description"] + columns + ["Check"])
  for meaning in meanings {
    rates = columns.map(
      column => meaning.duties
        .filter(duty => duty.column == column)
        .map(duty => rate_of(duty.rate))
        .join(" | ")
    )
    notes = meaning.flags.map(note_of).join(" | ")
    writer.write_row([meaning.code.printed, "{meaning.line}", one_line(meaning)] + rates + [notes])
  }

  byte_order_mark + writer.take_text()
}

pub fn describe_change(change: Change) -> Text {
  match change {
    :redefined(was, now) =>
      "{now.code.printed}  MEANING CHANGED, though its own words didn't\n" + difference(was, now)
    :reworded(was, now) => "{now.code.printed}  reworded\n" + difference(was, now)
    :added(now) => "{now.code.printed}  added\n  now: {one_line(now)}\n" + checks("new", now.flags)
    :removed(was) =>
      "{was.code.printed}  removed\n  was: {one_line(was)}\n" + checks("old", was.flags)
  }
}

fn difference(was: Meaning, now: Meaning) -> Text {
  var text = ""
  if have_same_path(was, now) {
    text.add("  {now.steps.map(step => step.text).join(" > ")}\n")
    for gained in excluded_only_by(now, was) { text.add("  now excludes: {name_of(gained)}\n") }
    for lost in excluded_only_by(was, now) { text.add("  no longer excludes: {name_of(lost)}\n") }
  } else {
    text.add("  was: {one_line(was)}\n  now: {one_line(now)}\n")
  }

  text + checks("old", was.flags) + checks("new", now.flags)
}

pub fn describe_trace(traced: Trace) -> Text {
  var text = "{traced.was.code.printed}  {traced.verdict.text}\n"
  if traced.verdict is :review { text.add("  was: {one_line(traced.was)}\n") }
  if traced.to.is_empty() { text.add("  no later code was found\n") }
  for now in traced.to {
    text.add("  to {now.code.printed}: {one_line(now)}\n")
    for pair in pair_rates(traced.was.duties, now.duties) { text.add("    {rate_line(pair)}\n") }
  }

  text + checks("old", traced.was.flags) + checks("new", traced.later_flags())
}

// One row for each old code and later code, or for an old code that has none.
pub fn traces_to_csv(traces: [Trace]) -> Text {
  var writer =
    csv.Writer.for_people(',', [:codes, :general, :codes, :words, :words], line_ending: :lf)
  writer.write_row([
    "Old code", "Verdict", "New code", "Old description", "New description", "Rate changes",
    "Check",
  ])
  for traced in traces {
    was = traced.was
    if traced.to.is_empty() {
      writer.write_row([
        was.code.printed,
        traced.verdict.text,
        "",
        one_line(was),
        "",
        "",
        row_checks(traced, []),
      ])
    }

    for now in traced.to {
      changes = pair_rates(was.duties, now.duties).filter(pair => not pair.is_unchanged())
      writer.write_row([
        was.code.printed,
        traced.verdict.text,
        now.code.printed,
        one_line(was),
        one_line(now),
        changes.map(rate_line).join(" | "),
        row_checks(traced, now.flags),
      ])
    }
  }

  byte_order_mark + writer.take_text()
}

// A row has the flags of its two codes, and of the misprints that may have cost the old one a row.
fn row_checks(traced: Trace, later_flags: [Flag]) -> Text {
  old_notes = traced.was.flags.map(flag => "old {note_of(flag)}")
  new_notes = in_line_order(later_flags + traced.misprints).map(flag => "new {note_of(flag)}")
  (old_notes + new_notes).join(" | ")
}

fn rate_line(pair: RatePair) -> Text {
  if pair.is_unchanged() { return "{pair.column}: {rate_of(pair.now)}" }
  "{pair.column}: {rate_or_none(pair.was)} -> {rate_or_none(pair.now)}"
}

fn checks(edition: Str, flags: [Flag]) -> Text {
  flags.map(flag => "  CHECK {edition} {note_of(flag)}\n").join("")
}

fn name_of(alternative: Alternative) -> Text {
  code = alternative.code else return alternative.text
  "{alternative.text} ({code.printed})"
}

// What's printed beside an uncertain rate is in its flag, where it won't be taken for the rate.
fn rate_of(rate: Rate) -> Text {
  if rate is :sure(text) { text } else { "UNCERTAIN" }
}

fn rate_or_none(rate: Rate) -> Text {
  if rate is :absent { "none" } else { rate_of(rate) }
}

fn note_of(flag: Flag) -> Text { "line {flag.line}: {flag.message()}" }
