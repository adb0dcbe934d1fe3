// Drops the paragraphs at the foot of a page that ignore its columns.
import unicode
import ./blocks { Block }
import ./characters { has_digit, starts_in_lower_case }
import ./layout { Row }
import ./lines { Line, has_rate_cell }

pub fn drop_footnotes(edit rows: List<Row>, block: Block) {
  foot = if rows.find_last_where(row => row.is_in_table()) is some(last) {
    last + (rows[last..].find_where(row => row.line.is_blank()) else return)
  } else if block.last_title is some(title) and rows.all(row => row.line.number > title.line) {
    0
  } else {
    return
  }

  if are_footnotes(rows[foot..], block.strays) { rows.truncate(foot) }
}

// A footnote may have dashes or rates in it, but it doesn't start as a part of an entry does.
fn are_footnotes(rows: [Row], strays: Set<Int>) -> Bool {
  every at, row in rows {
    line = row.line
    starts_paragraph = (at == 0 or rows[at - 1].line.is_blank()) and not line.is_blank()
    line.opening is not (:code(_) | :number)
      and not line.may_have_code()
      and not (starts_paragraph and may_be_table_text(line, strays))
  }
}

fn may_be_table_text(line: Line, strays: Set<Int>) -> Bool {
  first = line.words[0].text
  is_word = first.size > 1 and first.chars.all(unicode.is_letter)  // and not a mark, such as "a/"
  is_page_label =
    first == "page" and line.words.all(word => word.text is ("page" | "of") or has_digit(word.text))
  strays.has(line.number)
    or line.plainly_opens_entry() and not line.ends_in_dash()
    or is_word and (starts_in_lower_case(first) and not is_page_label or has_rate_cell(line.words))
}
