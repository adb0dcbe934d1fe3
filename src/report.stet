// Words the results for a person to read.
import ./entries { Duty }
import ./flags { Flag }
import ./schedule { Alternative, Meaning }

pub fn describe(meaning: Meaning) -> Text {
  var text = "{meaning.code.printed}\n"
  for level, step in meaning.steps {
    indent = "  ".repeat(level + 1)
    text.add("{indent}{step.text}{if step.excludes.is_empty() { "" } else { ", excluding:" }}\n")
    for alternative in step.excludes { text.add("{indent}    * {name_of(alternative)}\n") }
  }

  for duty in meaning.duties { text.add("  {duty.column}: {rate_of(duty)}\n") }
  for flag in meaning.flags { text.add("  CHECK {note_of(flag)}\n") }
  text
}

fn name_of(alternative: Alternative) -> Text {
  code = alternative.code else return alternative.text
  "{alternative.text} ({code.printed})"
}

// What's printed beside an uncertain rate is in its flag, where it won't be taken for the rate.
fn rate_of(duty: Duty) -> Text {
  if duty.rate is :sure(text) { text } else { "UNCERTAIN" }
}

fn note_of(flag: Flag) -> Text { "line {flag.line}: {flag.message()}" }
