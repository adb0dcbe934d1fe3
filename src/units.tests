import ./helpers { flagged_lines, summaries }
import ./pages { read_tables }

// The labels and the rows may each have several lines, with a | between them.
fn beside_horses(labels: Str, rows: Str) -> Text {
  margin = "\n" + " ".repeat(24)
  "Code     Description    {labels.replace("|", margin)}\n"
    + "0101     Horses         {rows.replace("|", margin)}\n"
}

fn rate_names(text: Str) -> List<Text> { read_tables(text)[1].rate_names }

test "labels are parted on each of their lines" {
  (above, labels, name) = each(
    ("", "Unit of MFN|measure tariff", "MFN tariff"),
    ("", "Unit    MFN|measure tariff", "MFN tariff"),
    ("Unit of General", "measure rate", "General rate"),
  )
  text = " ".repeat(24) + above + "\n" + beside_horses(labels, "kg      5%")
  expect rate_names(text) == [name]
  expect summaries(text) == ["0101|0|Horses|5%"] and flagged_lines(text) == []
}

test "a rate that's under its label needs no unit beside it, or else no figure" {
  (row, rate) = each(("     5%", "5%"), ("kg   As in Annex II", "As in Annex II"))
  text = beside_horses("Unit MFN", row)
  text_in_case = each(text, text.replace("Description    Unit MFN", "description    unit mfn"))
  expect summaries(text_in_case) == ["0101|0|Horses|{rate}"]
}

test "a label isn't parted for having text under one of its words" {
  (label, row) = each(
    ("Unit of measure", "        kg"),
    ("UNIT OF MEASURE", "        100"),
    ("Supplementary Unit", "              kg"),
    ("Net Quantity", "100 kg"),
    ("Unit rate", "     Free"),
    ("Duties Per Unit", "5%     Free"),
  )
  expect rate_names(beside_horses(label, row)) == if names_a_rate(label) { [label] } else { [] }
}

test "a rate that runs on under the next label isn't cut short" {
  rate = each("10% + 3 EUR", "7.7 €/kg", "10% max")
  text = beside_horses("MFN Unit", rate) + "0102     Cattle         5%  kg"
  expect summaries(text)[0] == "0101|0|Horses|?"
}
