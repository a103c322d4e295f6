// A set of minutes that's quick to search, however many periods went into it.
import ./minutes { Minute, Period, covers }

pub type MinuteSet { pub readonly periods: List<Period> }
  claim are_apart(@periods)

spec fn are_apart(periods: [Period]) -> Bool {
  every j in 0..periods.size {
    every i in 0..j { periods[i].ends_at < periods[j].starts_at }
  }
}

pub fn MinuteSet.new(periods: [Period]) -> MinuteSet {
  claim every minute: Minute { covers(result.periods, minute) == covers(periods, minute) }

  var merged = List<Period>()
  in_order = periods.sorted_by(period => period.starts_at)
  for i, period in in_order {
    invariant every minute: Minute { covers(merged, minute) == covers(in_order[..i], minute) }
    invariant every done in merged {
      every later in in_order[i..] { done.starts_at <= later.starts_at }
    }

    if merged.last() is some(last) and period.starts_at <= last.ends_at {
      merged[merged.size - 1] = Period { ..last, ends_at: max(last.ends_at, period.ends_at) }
    } else {
      merged.push(period)
    }
  }

  MinuteSet { periods: merged }
}

fn MinuteSet.count_ended_by(self, minute: Minute) -> Int {
  claim 0 <= result <= @periods.size
  claim every i in 0..@periods.size { (i < result) == (@periods[i].ends_at <= minute) }

  @periods.partition_point(period => period.ends_at <= minute)
}

pub fn MinuteSet.has(self, minute: Minute) -> Bool {
  claim result == covers(@periods, minute)

  @periods.get(@count_ended_by(minute)) is some(period) and period.has(minute)
}

// Returns the next minute at which `has` may change, or `limit` if that's sooner.
pub fn MinuteSet.next_change(self, minute: Minute, limit: Minute) -> Minute {
  require minute < limit
  claim minute < result <= limit
  claim every later: Minute {
    if minute <= later < result { covers(@periods, later) == covers(@periods, minute) }
  }

  period = @periods.get(@count_ended_by(minute)) else return limit
  min(if period.has(minute) { period.ends_at } else { period.starts_at }, limit)
}
