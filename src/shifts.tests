fn shift(changes: Str, at: Str) -> Text? {
  found = try (try Rota.parse(changes)).shift_at(try Minute.read(at))
  "{found.starts_at} {found.ends_at}"
}

expect shift("18:00, 06:00", "2027-03-01T05:59:00Z") == "2027-02-28T18:00:00Z 2027-03-01T06:00:00Z"
expect shift("18:00, 06:00", "2027-03-01T06:00:00Z") == "2027-03-01T06:00:00Z 2027-03-01T18:00:00Z"
expect shift("00:30", "2027-03-01T00:30:00Z") == "2027-03-01T00:30:00Z 2027-03-02T00:30:00Z"
expect shift("06:00", "9999-12-31T23:00:00Z") is none

test "a list of shift changes has to be times of day in whole minutes" {
  expect Rota.parse(each("", "06:00,", "6", "24:00", "06:00:30")) is none
}
