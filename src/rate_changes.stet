// Sets an old code's rates beside a later code's, column by column.
import unicode
import ./entries { Duty }
import ./rates { Rate }

pub data RatePair { column: Text, was: Rate, now: Rate }

// A pair for each column that either code has a rate in, the later's first.
pub fn pair_rates(was: [Duty], now: [Duty]) -> List<RatePair> {
  var pairs = List<RatePair>(), unpaired = copy was
  for duty in now {
    before = if unpaired.find_where(each => print_matches(each.column, duty.column)) is some(at) {
      unpaired.remove(at).rate
    } else {
      Rate.absent
    }

    pairs.push(RatePair { column: duty.column, was: before, now: duty.rate })
  }

  pairs + unpaired.map(duty => RatePair { column: duty.column, was: duty.rate, now: :absent })
}

// An uncertain rate matches nothing, not even itself.
pub fn RatePair.is_unchanged(self) -> Bool {
  @was is :sure(before) and @now is :sure(after) and print_matches(before, after)
}

// Only case and spacing are set aside. A dash or a closing mark counts here, unlike in a
// description.
fn print_matches(a: Str, b: Str) -> Bool {
  a == b or unicode.name_key(a).replace(" ", "") == unicode.name_key(b).replace(" ", "")
}
