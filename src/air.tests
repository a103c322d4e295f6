fn passed(taken_at: Minute, expires_at: Minute) -> Reading {
  Reading { taken_at, expires_at, recorded_at: taken_at }
}

fn failed(taken_at: Minute) -> Reading {
  Reading { taken_at, expires_at: none, recorded_at: taken_at }
}

fn Reading.recorded(self, at: Minute) -> Reading { Reading { ..self, recorded_at: at } }

fn Reading.voided(self, at: Minute, replaced_at: Minute? = none) -> Reading {
  Reading { ..self, voided_at: at, replaced_at }
}

test "the newest test decides, in whatever order they were recorded" {
  log = Log([passed(40, 50), failed(20), passed(10, 90), passed(30, 99)])
  expect log.verdict_counting_losses(9) is :untested
    and log.verdict_counting_losses(10) is :safe
    and log.verdict_counting_losses(19) is :safe
  expect log.verdict_counting_losses(20) is :failed and log.verdict_counting_losses(30) is :safe
  expect log.verdict_counting_losses(49) is :safe and log.verdict_counting_losses(50) is :expired
}

test "of tests in the same minute, the most cautious decides" {
  expect Log([failed(10), passed(10, 90)]).verdict_counting_losses(10) is :failed
  expect Log([passed(10, 90), failed(10)]).verdict_counting_losses(10) is :failed
  expect Log([passed(10, 20), passed(10, 90)]).verdict_counting_losses(20) is :expired
}

test "a pass counts from its recording, and a failure from when it was taken" {
  log = Log([passed(10, 90).recorded(20), failed(30).recorded(40), passed(35, 60).recorded(50)])
  expect log.verdict_counting_losses(19) is :untested and log.verdict_counting_losses(20) is :safe
  expect log.verdict_counting_losses(30) is :failed and log.verdict_counting_losses(49) is :failed
  expect log.verdict_counting_losses(50) is :safe and log.verdict_counting_losses(60) is :expired
}

test "a late pass is ranked by when it was taken" {
  expect Log([failed(20), passed(each(10, 20), 90).recorded(30)]).verdict_counting_losses(30)
    is :failed

  log = Log([passed(10, 90), passed(each(10, 15), 20).recorded(30)])
  expect log.verdict_counting_losses(29) is :safe and log.verdict_counting_losses(30) is :expired
}

test "a voided pass makes no minute safe, and is no retest" {
  mistake = passed(20, 90).voided(30)
  minute: Minute = each(20, 29, 30)
  expect Log([mistake]).verdict_counting_losses(minute) is :untested
  expect Log([failed(10), mistake]).verdict_counting_losses(minute) is :failed
  expect Log([passed(10, 15), mistake]).verdict_counting_losses(minute) is :expired

  log = Log([passed(10, 90), mistake])
  expect log.verdict_counting_losses(minute) is :safe and not log.has_passed_retest(15, minute)
}

test "a voided test keeps just the past minutes that it cost" {
  log = Log([passed(0, 99), failed(10).voided(20), passed(30, 35).recorded(40).voided(50)])
  expect log.verdict_counting_losses(9) is :safe
    and log.verdict_counting_losses(10) is :failed
    and log.verdict_counting_losses(19) is :failed
  expect log.verdict_counting_losses(20) is :safe and log.verdict_counting_losses(39) is :safe
  expect log.verdict_counting_losses(40) is :expired
    and log.verdict_counting_losses(49) is :expired
    and log.verdict_counting_losses(50) is :safe

  retested = Log([passed(0, 99), failed(10).voided(30, replaced_at: 20), passed(20, 99)])
  expect retested.verdict_counting_losses(19) is :failed
    and retested.verdict_counting_losses(20) is :safe
}

test "the other tests give the reason for a lost minute, if they have one" {
  expect Log([failed(10).voided(20)]).verdict_counting_losses(15) is :untested
  expect Log([passed(0, 5), failed(10).voided(20)]).verdict_counting_losses(15) is :expired
}
