// The phone's own calendar day, which may turn or be set while the page is open.
import locale
import time { Date, DayNumber }

// It's a port of its own so that a test can set the date, even back, under an open page.
pub port PhoneClock {
  now() -> Moment
}

pub data RealClock {}

pub RealClock is PhoneClock {
  fn now(self) -> Moment { Clock.now() }
}

// This is for drawing, and may be a few seconds behind.
pub var day = read_date().day_number()

pub fn now() -> DayNumber {
  @day = read_date().day_number()
  @day
}

pub fn read_date() -> Date {
  locale.local_date(PhoneClock.now()) else panic("today is a date")
}

// Nothing tells a page that the date has been set, so a timer for midnight wouldn't do.
task follow_clock {
  loop {
    await sleep(10s)
    _ = now()
  }
}

// A phone stops the timers of a page that's out of sight.
task catch_up {
  loop {
    await Window.wait_for(["visibilitychange", "focus"])
    if Window.is_visible() { _ = now() }
  }
}
