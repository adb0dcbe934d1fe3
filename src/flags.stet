// The places where a person should check the print.
import unicode
import ./rates { Doubt }

pub data Flag { line: Int, concern: Concern }

pub type Concern =
  | unreadable_code(Text)
  | left_out(Text)
  | crowded
  | taken_as_heading(Text)
  | taken_as_wrapped(Text)
  | may_be_title(Text)
  | continues_nothing
  | no_description
  | duplicate(code: Text, other_line: Int)
  | skipped_level
  | nothing_under
  | twin_heading(line: Int)
  | numbered_outside(heading: Text)
  | numbered_inside(heading: Text)
  | nothing_to_exclude
  | second_other(line: Int)
  | later_alternative(line: Int)
  | no_header
  | no_rate
  | misplaced_rate(Text)
  | uncertain_rate(printed: Text, Doubt)

pub fn Flag.message(self) -> Text {
  match @concern {
    :unreadable_code(text) => "\"{text}\" isn't a code, so its entry is taken as unnumbered"
    :left_out(text) => "the text that starts \"{text}\" fits no entry, and was left out"
    :crowded => "the description may be mixed up with another column"
    :taken_as_heading(text) => "\"{text}\" is taken as a heading, but may be wrapped text"
    :taken_as_wrapped(text) => "\"{text}\" is taken as wrapped text, but may be a heading"
    :may_be_title(text) => "\"{text}\" is taken as wrapped text, but may be a title"
    :continues_nothing => "this continues an entry that isn't above it, so some may be missing"
    :no_description => "the entry has no description"
    :duplicate(code, line) => "{code} is also on line {line}, and only the first is listed"
    :skipped_level => "the dashes skip a level, so a heading may be missing"
    :nothing_under => "this heading has nothing under it, so it may be wrapped text or cut short"
    :twin_heading(line) => "the heading on line {line} has the same words, and may only repeat this"
    :numbered_outside(heading) => "the dashes put this code under {heading}, but its number doesn't"
    :numbered_inside(heading) => "its number puts this code under {heading}, but the dashes don't"
    :nothing_to_exclude => "this Other has no named alternative before it"
    :second_other(line) => "there's another Other under the same heading, on line {line}"
    :later_alternative(line) => "this Other doesn't exclude the later alternative on line {line}"
    :no_header => "there's no header, so the rates may be in the wrong columns"
    :no_rate => "no rate is printed beside this code"
    :misplaced_rate(text) => "\"{text}\" may be a rate, but was left out with the units or notes"
    :uncertain_rate(printed, doubt) => "the rate \"{printed}\" {doubt.explanation}"
  }
}

// Whether an entry may have been lost or misplaced here, which any later Other should exclude.
pub fn Flag.may_hide_an_alternative(self) -> Bool {
  @concern is (:left_out(_) | :taken_as_wrapped(_) | :skipped_level | :numbered_outside(_))
}

// Whether a heading may have been lost here, which any later entry with dashes could stand under.
pub fn Flag.may_hide_a_heading(self) -> Bool {
  match @concern {
    :left_out(text) => text.chars.any(unicode.is_letter)
    :taken_as_wrapped(_) => true
    else => false
  }
}
