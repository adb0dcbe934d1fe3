// For the tests of several modules.
import ./editions { Change }
import ./entries { read_entries }
import ./pages { read_tables }
import ./report
import ./schedule { Schedule }

pub const header = "Code     Description                 Rate\n"
pub const wide_header = "Code         Description                              Rate of duty\n"

// Each entry as "code|depth|text|rate", with a ? for a rate that's withheld.
pub fn summaries(text: Str) -> List<Text> {
  read_entries(read_tables(text)).map(entry => {
    rates = entry.duties.map(duty => if duty.rate is :sure(rate) { rate } else { "?" })
    "{entry.code?.printed else ""}|{entry.depth}|{entry.text}|{rates.join("|")}"
  })
}

pub fn flagged_lines(text: Str) -> List<Int> { Schedule.read(text).flags.map(flag => flag.line) }

// What `describe` prints for a schedule in which nothing may be flagged.
pub fn described(text: Str) -> Text {
  schedule = Schedule.read(text)
  expect schedule.flags == []
  schedule.meanings.values().map(report.describe).join("\n")
}

pub fn summary_of(change: Change) -> Text {
  match change {
    :redefined(_, now) => "redefined {now.code.printed}"
    :reworded(_, now) => "reworded {now.code.printed}"
    :added(now) => "added {now.code.printed}"
    :removed(was) => "removed {was.code.printed}"
  }
}
