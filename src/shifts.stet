// When the shifts change.
import time { TimeOfDay }
import ./minutes { Minute, Period, minutes_per_day }

type MinuteOfDay = Int where 0 <= it < minutes_per_day

// The times in UTC at which the shift changes, every day.
pub type Rota { changes: List<MinuteOfDay> } where not changes.is_empty()

pub fn Rota.standard() -> Rota { Rota { changes: [6 * 60, 18 * 60] } }

// Reads a list such as "06:00,18:00".
pub fn Rota.parse(text: Str) -> Rota? {
  var changes = List<MinuteOfDay>()
  for part in text.split(',') {
    clock = try TimeOfDay.parse(part.trim())
    if clock.second != 0 or clock.ms != 0 { return none }
    changes.push(clock.hour * 60 + clock.minute)
  }

  Rota { changes }
}

fn Rota.changes_at(self, minute: Minute) -> Bool { @changes.has(Int(minute) % minutes_per_day) }

// A shift runs from one change to the next.
pub spec fn Rota.is_shift(self, shift: Period) -> Bool {
  @changes_at(shift.starts_at) and @changes_at(shift.ends_at) and every other: Minute {
    if shift.starts_at < other < shift.ends_at { not @changes_at(other) }
  }
}

// Returns the shift that a minute is in, or none if it runs past the times that can be written.
pub fn Rota.shift_at(self, minute: Minute) -> Period? {
  claim if result is some(shift) { shift.has(minute) and @is_shift(shift) }
  claim if result is none {
    Int(minute) < minutes_per_day or Minute.of(Int(minute) + minutes_per_day) is none
  }

  // Each day has a change, so neither search goes further than one of these.
  spec earlier = Int(minute) - (Int(minute) - @changes[0]).floor_mod(minutes_per_day)
  spec later = earlier + minutes_per_day

  var starts_at = minute
  while not @changes_at(starts_at) {
    invariant Int(starts_at) >= earlier

    starts_at = try Minute.of(Int(starts_at) - 1)
  }

  var ends_at = try Minute.of(Int(minute) + 1)
  while not @changes_at(ends_at) {
    invariant Int(ends_at) <= later

    ends_at = try Minute.of(Int(ends_at) + 1)
  }

  Period { starts_at, ends_at }
}
