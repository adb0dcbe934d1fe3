// Sets an old code's rates beside a later code's, column by column.
import ./entries { Duty }
import ./rates { Rate }
import ./wording { print_matches }

pub data RatePair { column: Text, was: Rate, now: Rate }

// A pair for each column that either code has a rate in, the later's first.
pub fn pair_rates(was: [Duty], now: [Duty]) -> List<RatePair> {
  // Every rate is in a pair under its own column's name, and none is made up.
  claim result.size >= now.size
  claim every at, duty in now {
    result[at].column == duty.column and result[at].now == duty.rate
  }

  claim every at in now.size..result.size { result[at].now is :absent }
  claim every duty in was {
    any at, pair in result { has_old_rate(pair, duty) and is_in_column_of(duty, now, at) }
  }

  claim every pair in result {
    pair.was is :absent or any duty in was { has_old_rate(pair, duty) }
  }

  // A later rate is set beside the old one of its own column, and no other.
  claim every at, duty in now {
    result[at].was is :absent or any before in was {
      share_a_column(before, duty) and result[at].was == before.rate
    }
  }

  var pairs = List<RatePair>(), unpaired = copy was
  for duty in now {
    invariant every each in was {
      unpaired.has(each)
        or any at, pair in pairs { has_old_rate(pair, each) and is_in_column_of(each, now, at) }
    }

    invariant every each in unpaired { was.has(each) }
    invariant every at, pair in pairs {
      pair.was is :absent
        or any each in was { share_a_column(each, now[at]) and pair.was == each.rate }
    }

    before = if unpaired.find_where(each => share_a_column(each, duty)) is some(at) {
      unpaired.remove(at).rate
    } else {
      Rate.absent
    }

    pairs.push(RatePair { column: duty.column, was: before, now: duty.rate })
  }

  pairs + unpaired.map(duty => RatePair { column: duty.column, was: duty.rate, now: :absent })
}

// Columns with one name are told apart by their order, whether or not they're empty.
fn share_a_column(was: Duty, now: Duty) -> Bool {
  was.twins_before == now.twins_before and print_matches(was.column, now.column)
}

// Whether the pair at a position may have an old duty: it has no later one, or that of its column.
spec fn is_in_column_of(was: Duty, now: [Duty], at: Int) -> Bool {
  if now.get(at) is some(duty) { share_a_column(was, duty) }
}

spec fn has_old_rate(pair: RatePair, duty: Duty) -> Bool {
  pair.was == duty.rate and print_matches(duty.column, pair.column)
}

pub fn RatePair.is_unchanged(self) -> Bool {
  // An uncertain or missing rate matches nothing, not even itself.
  claim if result { @was is :sure(_) and @now is :sure(_) }

  @was is :sure(before) and @now is :sure(after) and print_matches(before, after)
}

// Whether no rate is lost, gained, changed or uncertain.
pub spec fn keeps_every_rate(was: [Duty], now: [Duty]) -> Bool {
  opaque

  every before in was {
    any after in now { is_same_duty(before, after) }
  }
    and every after in now {
      any before in was { is_same_duty(before, after) }
    }
}

spec fn is_same_duty(was: Duty, now: Duty) -> Bool {
  share_a_column(was, now)
    and was.rate is :sure(before)
    and now.rate is :sure(after)
    and print_matches(before, after)
}

pub fn have_same_rates(was: [Duty], now: [Duty]) -> Bool {
  claim if result { keeps_every_rate(was, now) }

  pair_rates(was, now).all(pair => pair.is_unchanged())
}
