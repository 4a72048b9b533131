import ./windows { Schedule }

// The run begins 1 s into a window. With a grace of 25 s, windows 0 to 2 had ended by then.
fn last_run_with(grace: Duration) -> LastRun {
  began = Moment.from_seconds(101)
  LastRun.before(began, Schedule { length: 10s, grace }.first_open(began))
}

test "the last run may have watched just the windows that had ended before this one began" {
  expect last_run_with(25s).may_have_watched_past(1)
  expect not last_run_with(25s).may_have_watched_past(2)
  expect not last_run_with(5s).may_have_watched_past(0)
}

test "it may have sent a clear only if a whole row of those lies between two shaking windows" {
  last_run = last_run_with(25s)
  expect last_run.may_have_cleared_between(0, 2, clear_after: 1)
  expect last_run.may_have_cleared_between(0, 9, clear_after: 2)
  expect not last_run.may_have_cleared_between(0, 2, clear_after: 2)
  expect not last_run.may_have_cleared_between(0, 9, clear_after: 3)
  expect not last_run.may_have_cleared_between(2, 0, clear_after: 1)
}
