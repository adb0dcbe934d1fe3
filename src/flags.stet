// The places where a person should check the print.
import ./rates { Doubt }

pub data Flag { line: Int, concern: Concern }

pub type Concern =
  | unreadable_code(Text)
  | left_out(Text)
  | crowded
  | taken_as_heading(Text)
  | no_description
  | no_rate
  | uncertain_rate(printed: Text, Doubt)

pub fn Flag.message(self) -> Text {
  match @concern {
    :unreadable_code(text) => "\"{text}\" isn't a code, so its entry is taken as unnumbered"
    :left_out(text) => "the text that starts \"{text}\" fits no entry, and was left out"
    :crowded => "the description may be mixed up with another column"
    :taken_as_heading(text) => "\"{text}\" is taken as a heading, but may be wrapped text"
    :no_description => "the entry has no description"
    :no_rate => "no rate is printed beside this code"
    :uncertain_rate(printed, doubt) => "the rate \"{printed}\" {doubt.explanation}"
  }
}
