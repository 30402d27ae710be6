fn day(text: Str) -> DayNumber {
  (time.Date.parse(text) else panic("not a date")).day_number()
}

test "successes put it off by 1, 3, 7, 14 and then always 30 days, however late she is" {
  var made: Progress? = none
  for (answered, due, may_be_known) in [
    ("2027-03-01", "2027-03-02", false),
    ("2027-03-02", "2027-03-05", false),
    ("2027-03-05", "2027-03-12", true),
    ("2027-03-15", "2027-03-29", true),
    ("2027-03-29", "2027-04-28", true),
    ("2027-04-28", "2027-05-28", true),
    ("2032-02-01", "2032-03-02", true),
  ] {
    expect is_due(made, day(answered))
    next = after(made, :remembered, day(answered))
    expect next.due == day(due) and next.may_be_known() == may_be_known
    made = next
  }
}

test "not yet ends the run, and makes it due tomorrow" {
  failed = after(Progress { successes: 6, due: 90 }, :not_yet, 100)
  expect failed == Progress { successes: 0, due: 101 }
  expect after(failed, :remembered, 101) == Progress { successes: 1, due: 102 }
}

test due_day {
  none, 100                                => 100
  Progress { successes: 1, due: 40 }, 100  => 40
  Progress { successes: 5, due: 130 }, 100 => 130
  Progress { successes: 5, due: 131 }, 100 => 100
}
