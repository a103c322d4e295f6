fn passed(taken_at: Minute, expires_at: Minute) -> Reading {
  Reading { taken_at, expires_at, recorded_at: taken_at }
}

fn failed(taken_at: Minute) -> Reading {
  Reading { taken_at, expires_at: none, recorded_at: taken_at }
}

fn Reading.recorded(self, at: Minute) -> Reading { Reading { ..self, recorded_at: at } }

test "the newest test decides, in whatever order they were recorded" {
  log = Log([passed(40, 50), failed(20), passed(10, 90), passed(30, 99)])
  expect log.verdict(9) is :untested and log.verdict(10) is :safe and log.verdict(19) is :safe
  expect log.verdict(20) is :failed and log.verdict(30) is :safe
  expect log.verdict(49) is :safe and log.verdict(50) is :expired
}

test "of tests in the same minute, the most cautious decides" {
  expect Log([failed(10), passed(10, 90)]).verdict(10) is :failed
  expect Log([passed(10, 90), failed(10)]).verdict(10) is :failed
  expect Log([passed(10, 20), passed(10, 90)]).verdict(20) is :expired
}

test "a pass counts from its recording, and a failure from when it was taken" {
  log = Log([passed(10, 90).recorded(20), failed(30).recorded(40), passed(35, 60).recorded(50)])
  expect log.verdict(19) is :untested and log.verdict(20) is :safe
  expect log.verdict(30) is :failed and log.verdict(49) is :failed
  expect log.verdict(50) is :safe and log.verdict(60) is :expired
}

test "a late pass is ranked by when it was taken" {
  expect Log([failed(20), passed(each(10, 20), 90).recorded(30)]).verdict(30) is :failed

  log = Log([passed(10, 90), passed(each(10, 15), 20).recorded(30)])
  expect log.verdict(29) is :safe and log.verdict(30) is :expired
}
