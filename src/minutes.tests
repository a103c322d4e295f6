test "a minute reads back from its text" (minute: Minute) {
  expect Minute.read("{minute}") == some(minute)
}

expect "{Minute(last_minute)}" == "9999-12-31T23:59:00Z"
expect Minute.read("1970-01-01T02:05:00+02:00") == some(Minute(5))
expect Minute.read("1969-12-31T23:59:00Z") is none
expect Minute.read("2027-03-01T09:00:30Z") is none
expect Minute.read("2027-03-01T09:00:00.5Z") is none
expect Minute.read("2027-03-01T09:00:00") is none
