const schedule = Schedule { length: 10s, grace: 5s }

fn at(seconds: Int) -> Moment { Moment.from_seconds(seconds) }

test "a window holds its start but not its end" {
  window = Window { start: at(100), end: at(110), deadline: at(115) }
  expect schedule.window_at(each(at(100), at(110) - 1us)) == window
  expect schedule.window_at(at(110)).start == at(110)
}

test "a run begins with a window that has ended, if its deadline is still ahead" {
  expect schedule.first_open(at(114)).start == at(100)
  expect schedule.first_open(at(115)).start == at(110)
}

test "a window is gathered between its end and its deadline" {
  planned = schedule.window_at(at(100))
  expect schedule.step(planned, at(102), at(103)) == :wait(7s)
  expect schedule.step(planned, at(109), each(at(110), at(115) - 1us)) == :gather
  expect schedule.step(planned, at(109), at(115)) == :skip_to(schedule.window_at(at(110)))
}

test "the plan follows a clock that jumps, to the earliest window that's open" {
  planned = schedule.window_at(at(100))
  expect schedule.step(planned, at(109), at(1003)) == :skip_to(schedule.window_at(at(990)))
  expect schedule.step(planned, at(109), at(42)) == :back_to(schedule.window_at(at(30)))
  expect schedule.step(planned, at(109), each(at(99), at(104)))
    == :back_to(schedule.window_at(at(90)))
  expect schedule.step(planned, at(109), at(105)) == :wait(5s)
}

type Millis = Int where 1 <= it <= 100_000_000

test "windows leave no gap, and a changed plan can be followed" (
  length: Millis,
  grace: Millis,
  planned_at: u32,
  seen_at: u32,
  now_at: u32,
) {
  any_schedule = Schedule { length: 1ms * length, grace: 1ms * grace }
  planned = any_schedule.window_at(at(planned_at))
  expect planned.start <= at(planned_at) < planned.end
  expect any_schedule.window_at(planned.end).start == planned.end

  now = at(now_at)
  if any_schedule.step(planned, at(seen_at), now) is :skip_to(next) | :back_to(next) {
    expect any_schedule.step(next, now, now) is :wait(_) | :gather
  }
}
