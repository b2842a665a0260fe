// The date where the reader is, since a touring orchestra has no one time zone.
import locale
import time

pub var today: time.Date? = locale.local_date(Clock.now())

// A screen may be left open backstage overnight.
task keep_up {
  loop {
    await sleep(10m)
    @today = locale.local_date(Clock.now())
  }
}

// A concert isn't past until the day after it, and one that has no date is still to come.
pub fn is_past(date: time.Date?) -> Bool {
  date is some(day) and @today is some(current) and day < current
}
