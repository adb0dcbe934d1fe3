// For the tests of several modules.
import ./editions { Change }
import ./entries { read_entries }
import ./pages { read_tables }
import ./report
import ./schedule { Schedule }

pub const header = "Code     Description                 Rate\n"
pub const wide_header = "Code         Description                              Rate of duty\n"

// An entry that wraps from one page to the next, and what should be read from them.
pub const first_page = """
  0101     Live horses and             5% +

  """

pub const second_page = """
           asses                       3 EUR/kg
  0102     Cattle                      Free

  """

pub const both_entries: List<Text> = [
  "0101|0|Live horses and asses|5% + 3 EUR/kg",
  "0102|0|Cattle|Free",
]

// Each entry as "code|depth|text|rate", with a ? for a rate that's withheld.
pub fn summaries(text: Str) -> List<Text> {
  read_entries(read_tables(text)).map(entry => {
    rates = entry.duties.map(duty => if duty.rate is :sure(rate) { rate } else { "?" })
    "{entry.code?.printed else ""}|{entry.depth}|{entry.text}|{rates.join("|")}"
  })
}

pub fn flagged_lines(text: Str) -> List<Int> { Schedule.read(text).flags.map(flag => flag.line) }

// What `describe` prints for a schedule in which nothing may be flagged.
pub fn described(text: Str) -> Text {
  schedule = Schedule.read(text)
  expect schedule.flags == []
  schedule.meanings.values().map(report.describe).join("\n")
}

pub fn summary_of(change: Change) -> Text {
  match change {
    :redefined(_, now) => "redefined {now.code.printed}"
    :reworded(_, now) => "reworded {now.code.printed}"
    :added(now) => "added {now.code.printed}"
    :removed(was) => "removed {was.code.printed}"
  }
}
