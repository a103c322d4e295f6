// Works out a permit's usable minutes. It steps from one change to the next, since a permit may be
// too long to look at each minute.
import json { Json }
import ./air
import ./isolations { Isolation }
import ./minute_sets { MinuteSet }
import ./minutes { Minute, Period, covers }
import ./terms { Term }

pub data Prerequisites {
  term: Term,
  suspended: MinuteSet,
  isolations: List<Isolation>,
  needs_air_test: Bool,
  air_log: air.Log,
  held_up: MinuteSet,  // When an incompatible job nearby overruns.
}

spec fn Prerequisites.is_closed(self, minute: Minute) -> Bool {
  @term.closed_at is some(closed_at) and closed_at <= minute
}

spec fn Prerequisites.is_in_a_period(self, minute: Minute) -> Bool {
  any period in @term.periods { period.starts_at <= minute < period.ends_at }
}

spec fn Prerequisites.is_isolated(self, minute: Minute) -> Bool {
  every isolation in @isolations {
    (isolation.secured_at is some(secured_at) and secured_at <= minute)
      and not (isolation.released_at is some(released_at) and released_at <= minute)
  }
}

spec fn Prerequisites.is_ready(self, minute: Minute) -> Bool {
  @is_in_a_period(minute)
    and not @is_closed(minute)
    and not covers(@suspended.periods, minute)
    and @is_isolated(minute)
    and (not @needs_air_test or @air_log.is_safe_counting_losses(minute))
}

// What it means for a minute to be usable.
spec fn Prerequisites.all_hold(self, minute: Minute) -> Bool {
  @is_ready(minute) and not covers(@held_up.periods, minute)
}

// If several things are missing, the state is the first of them in this order.
pub type State =
  | usable
  | closed
  | not_approved
  | suspended
  | not_isolated
  | air_untested
  | air_test_failed
  | air_test_expired
  | neighbor_overdue

// What each state means.
spec fn Prerequisites.is_in_state(self, minute: Minute, state: State) -> Bool {
  is_approved = @is_in_a_period(minute) and not @is_closed(minute)
  is_active = is_approved and not covers(@suspended.periods, minute)
  depends_on_air = is_active and @is_isolated(minute) and @needs_air_test
  match state {
    :usable => @all_hold(minute)
    :closed => @is_closed(minute)
    :not_approved => not @is_closed(minute) and not @is_in_a_period(minute)
    :suspended => is_approved and covers(@suspended.periods, minute)
    :not_isolated => is_active and not @is_isolated(minute)
    :air_untested => depends_on_air and @air_log.is_verdict_counting_losses(minute, :untested)
    :air_test_failed => depends_on_air and @air_log.is_verdict_counting_losses(minute, :failed)
    :air_test_expired => depends_on_air and @air_log.is_verdict_counting_losses(minute, :expired)
    :neighbor_overdue => @is_ready(minute) and covers(@held_up.periods, minute)
  }
}

fn has_happened(event: Minute?, minute: Minute) -> Bool { event is some(at) and at <= minute }

fn is_in_place(isolation: Isolation, minute: Minute) -> Bool {
  has_happened(isolation.secured_at, minute) and not has_happened(isolation.released_at, minute)
}

fn Prerequisites.state(self, minute: Minute) -> State {
  claim (result is :usable) == @all_hold(minute)
  claim @is_in_state(minute, result)

  if has_happened(@term.closed_at, minute) { return :closed }
  if not @term.approves(minute) { return :not_approved }
  if @suspended.has(minute) { return :suspended }
  if not @isolations.all(isolation => is_in_place(isolation, minute)) { return :not_isolated }
  verdict: air.Verdict = if @needs_air_test {
    @air_log.verdict_counting_losses(minute)
  } else {
    :safe
  }

  match verdict {
    :safe => if @held_up.has(minute) { :neighbor_overdue } else { :usable }
    :untested => :air_untested
    :failed => :air_test_failed
    :expired => :air_test_expired
  }
}

spec fn is_between(event: Minute?, after: Minute, before: Minute) -> Bool {
  event is some(at) and after < at < before
}

// Returns the time of the event if it's between the other two, and otherwise `limit`.
fn sooner(event: Minute?, after: Minute, limit: Minute) -> Minute {
  if event is some(at) and after < at < limit { at } else { limit }
}

// Returns the next minute at which the state may change, or `limit` if that's sooner.
fn Prerequisites.next_change(self, minute: Minute, limit: Minute) -> Minute {
  require minute < limit
  claim minute < result <= limit
  claim every later: Minute {
    if minute <= later < result { @state(later) == @state(minute) }
  }

  var next = @held_up.next_change(minute, @air_log.next_change(minute, limit))
  next = @suspended.next_change(minute, next)
  next = sooner(@term.closed_at, minute, next)
  for i, period in @term.periods {
    invariant every seen in @term.periods[..i] {
      not is_between(seen.starts_at, minute, next) and not is_between(seen.ends_at, minute, next)
    }

    next = sooner(period.starts_at, minute, next)
    next = sooner(period.ends_at, minute, next)
  }

  for i, isolation in @isolations {
    invariant every seen in @isolations[..i] {
      not is_between(seen.secured_at, minute, next)
        and not is_between(seen.released_at, minute, next)
    }

    next = sooner(isolation.secured_at, minute, next)
    next = sooner(isolation.released_at, minute, next)
  }

  next
}

pub data Stretch is Json { starts_at: Minute, ends_at: Minute, state: State }
pub data Timeline is Json { usable_minutes: Int, timeline: List<Stretch> }

// The stretches follow one another from `start` to `end`, with no gap and no overlap.
spec fn fills(stretches: [Stretch], start: Minute, end: Minute) -> Bool {
  if stretches.is_empty() { return start == end }
  stretches[0].starts_at == start
    and stretches[stretches.size - 1].ends_at == end
    and (every stretch in stretches { stretch.starts_at < stretch.ends_at })
    and every i in 1..stretches.size { stretches[i - 1].ends_at == stretches[i].starts_at }
}

spec fn Prerequisites.agrees_with(self, stretch: Stretch) -> Bool {
  every minute: Minute {
    if stretch.starts_at <= minute < stretch.ends_at {
      (stretch.state is :usable) == @all_hold(minute) and @is_in_state(minute, stretch.state)
    }
  }
}

spec fn Prerequisites.count_usable(self, start: Minute, end: Minute) -> Int {
  if end <= start { return 0 }
  @count_usable(start, end - 1) + if @all_hold(end - 1) { 1 } else { 0 }
}

// Minutes that are all alike add either their number or nothing to the count.
proof fn Prerequisites.count_alike(self, start: Minute, from: Minute, to: Minute) {
  require start <= from <= to
  require every minute: Minute {
    if from <= minute < to { @all_hold(minute) == @all_hold(from) }
  }

  claim @count_usable(start, to)
    == @count_usable(start, from) + if @all_hold(from) { Int(to) - Int(from) } else { 0 }

  if from < to { @count_alike(start, from, to - 1) }
}

pub spec fn Prerequisites.are_shown_by(self, shown: Timeline, window: Period) -> Bool {
  fills(shown.timeline, window.starts_at, window.ends_at)
    and (every stretch in shown.timeline { @agrees_with(stretch) })
    and shown.usable_minutes == @count_usable(window.starts_at, window.ends_at)
}

pub fn Prerequisites.timeline(self, window: Period) -> Timeline {
  claim @are_shown_by(result, window)

  var stretches = List<Stretch>(), usable_minutes = 0, at = window.starts_at
  while at < window.ends_at {
    // The stretches are right for the part of the window that's before `at`.
    invariant window.starts_at <= at <= window.ends_at and fills(stretches, window.starts_at, at)
    invariant every stretch in stretches { @agrees_with(stretch) }

    // So is the count.
    invariant usable_minutes == @count_usable(window.starts_at, at)

    state = @state(at)
    next = @next_change(at, window.ends_at)
    proof @count_alike(window.starts_at, at, next)
    if state is :usable { usable_minutes += Int(next) - Int(at) }
    if stretches.last() is some(last) and last.state == state {
      stretches[stretches.size - 1].ends_at = next
    } else {
      stretches.push(Stretch { starts_at: at, ends_at: next, state })
    }

    at = next
  }

  Timeline { usable_minutes, timeline: stretches }
}
