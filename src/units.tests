import server/scenarios { CommandResult }
import ./command_helpers { check_trace }
import ./helpers { flagged_lines, summaries }
import ./pages { read_tables }
import ./schedule { Schedule }

// The labels and the rows may each have several lines, with a | between them.
fn beside_horses(labels: Str, rows: Str) -> Text {
  margin = "\n" + " ".repeat(24)
  "Code     Description    {labels.replace("|", margin)}\n"
    + "0101     Horses         {rows.replace("|", margin)}\n"
}

fn rate_names(text: Str) -> List<Text> { read_tables(text)[1].rate_names }

test "labels are parted on each of their lines" {
  (above, labels, name) = each(
    ("", "Unit of MFN|measure tariff", "MFN tariff"),
    ("", "Unit    MFN|measure tariff", "MFN tariff"),
    ("Unit of General", "measure rate", "General rate"),
  )
  text = " ".repeat(24) + above + "\n" + beside_horses(labels, "kg      5%")
  expect rate_names(text) == [name]
  expect summaries(text) == ["0101|0|Horses|5%"] and flagged_lines(text) == []
}

test "a rate that's under its label needs no unit beside it, or else no figure" {
  (row, rate) = each(("     5%", "5%"), ("kg   As in Annex II", "As in Annex II"))
  text = beside_horses("Unit MFN", row)
  text_in_case = each(text, text.replace("Description    Unit MFN", "description    unit mfn"))
  expect summaries(text_in_case) == ["0101|0|Horses|{rate}"]
}

test "a label isn't parted for having text under one of its words" {
  (label, row) = each(
    ("Unit of measure", "        kg"),
    ("UNIT OF MEASURE", "        100"),
    ("Supplementary Unit", "              kg"),
    ("Net Quantity", "100 kg"),
    ("Unit rate", "     Free"),
    ("Duties Per Unit", "5%     Free"),
  )
  expect rate_names(beside_horses(label, row)) == if names_a_rate(label) { [label] } else { [] }
}

test "a rate that runs on under the next label isn't cut short" {
  rate = each("10% + 3 EUR", "7.7 €/kg", "10% max")
  text = beside_horses("MFN Unit", rate) + "0102     Cattle         5%  kg"
  expect summaries(text)[0] == "0101|0|Horses|?"
}

fn misplaced(text: Str) -> List<Text> {
  meaning = Schedule.read(text).meanings.values().last() else panic("there's a code")
  meaning.flags.filter_map(flag => if flag.concern is :misplaced_rate(rate) { rate } else { none })
}

test "what may be a rate is flagged among the units or notes" {
  (label, row, rate) = each(
    ("Unit", "kg   12", "12"),
    ("Unit", "      12", "12"),
    ("Unit", "7.7", "7.7"),
    ("Unit", "kg   As in Annex II", "As in Annex II"),
    ("Unit", "kg 5%", "kg 5%"),
    ("Unit", "kg|5% ad valorem", "5% ad valorem"),
    ("Unit MFN", "kg    5%", "5%"),
    ("Duties/unit", "12 EUR/hl", "12 EUR/hl"),
    ("MFN Notes", "Free", "Free"),
    ("Notes", "A       Free", "Free"),
  )
  expect misplaced(beside_horses(label, row)) == [rate]
}

test "a unit or a note isn't flagged for having a rate's signs" {
  (label, row) = each(
    ("Unit", "l alc. 100%"),
    ("Unit", "l alc. 100 %"),
    ("Unit", "kg 90% sdt"),
    ("Unit", "kg|90% sdt"),
    ("Unit", "% vol"),
    ("Unit", "1,000"),
    ("Unit", "N/A"),
    ("Unit", "m2  kg"),
    ("Quantity", "500"),
    ("Notes", "Free"),
    ("Legal notes", "1.2"),
    ("Legal notes", "Free zones  See 5% quota"),
  )
  expect flagged_lines(beside_horses(label, row)) == []
}

test "the flag reaches a code from beside its heading, or from a repeat of its own line" {
  header = "Code     Description              Unit\n"
  (rate, ponies) = (" ".repeat(34) + "5%\n", "0101.21  - - Ponies\n")
  text = each(
    header + rate + ponies,
    header + "         - Horses:" + rate[18..] + ponies,
    header + ponies + "\u{c}" + header + "0101.21  (continued)" + rate[20..],
  )
  expect misplaced(text) == ["5%"]
}

test "a column is one of rates, though its name ends in units or a note" with scenarios {
  earlier = """
    Code         Description     Unit    MFN tariff (see note)    Duties per unit    Notes
    2203 00 00   Beer            l       5%                       12 EUR/hl          A
    2204 00 00   Wine            l       6%                       20 EUR/hl          B
    2205 00 00   Vermouth        l       7%                       30 EUR/hl          Q
    """
  later = """
    Code         Description     Unit    MFN tariff (see note)    Duties per unit    Notes
    2203 00 00   Beer            l       5%                       45 EUR/hl          A
    2204 00 00   Wine            l       8%                       20 EUR/hl          B
    2205 00 00   Vermouth        l       7%                       30 EUR/hl          R
    """
  expected = """
    2203 00 00  kept
      to 2203 00 00: Beer
        MFN tariff (see note): 5%
        Duties per unit: 12 EUR/hl -> 45 EUR/hl

    2204 00 00  kept
      to 2204 00 00: Wine
        MFN tariff (see note): 6% -> 8%
        Duties per unit: 20 EUR/hl

    """
  check_trace(earlier, later, CommandResult { stdout: expected }, "--changed")
}

test "a rate's label may be one space from the label of the units" with scenarios {
  earlier = """
    Code         Description            Unit MFN     Preferential
    0101 00 00   Horses                 kg   5%      Free
    0102 00 00   Cattle                 kg   7%      2%
    """
  later = """
    Code         Description            Unit MFN     Preferential
    0101 00 00   Horses                 kg   9%      Free
    0102 00 00   Cattle                 kg   7%      2%
    """
  expected = """
    0101 00 00  kept
      to 0101 00 00: Horses
        MFN: 5% -> 9%
        Preferential: Free

    """
  check_trace(earlier, later, CommandResult { stdout: expected }, "--changed")
}

test "a code is flagged if a rate after its units has no label" with scenarios {
  earlier = """
    Code        Description        Unit
    0101        Horses             kg     5%
    0102        Cattle             kg
    """
  flag = `"@" may be a rate, but was left out with the units or notes` + "\n"
  (was, now) = (flag.replace("@", "5%"), flag.replace("@", "Free"))
  expected = CommandResult {
    exit_code: 1,
    stdout: "0101  kept\n  to 0101: Horses\n  CHECK old line 2: {was}  CHECK new line 2: {now}",
    stderr: "old:2: {was}new:2: {now}",
  }

  check_trace(earlier, earlier.replace("5%", "Free"), expected, "--changed")
}
