fn passed(taken_at: Minute, expires_at: Minute) -> Reading { Reading { taken_at, expires_at } }
fn failed(taken_at: Minute) -> Reading { Reading { taken_at, expires_at: none } }

test "the newest test decides, in whatever order they were recorded" {
  log = Log([passed(40, 50), failed(20), passed(10, 90), passed(30, 99)])
  expect log.verdict(9) is :untested and log.verdict(10) is :safe and log.verdict(19) is :safe
  expect log.verdict(20) is :failed and log.verdict(30) is :safe
  expect log.verdict(49) is :safe and log.verdict(50) is :expired
}

test "of tests in the same minute, the most cautious decides" {
  expect Log([failed(10), passed(10, 90)]).verdict(10) is :failed
  expect Log([passed(10, 90), failed(10)]).verdict(10) is :failed
  expect Log([passed(10, 20), passed(10, 90)]).verdict(20) is :expired
}
