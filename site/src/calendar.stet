// The date where the reader is. The server never needs one, since no rule depends on the day.
import locale
import time

var today = locale.local_date(Clock.now())

// A screen in the shop may stay open for days.
pub fn follow_the_date() {
  loop {
    await sleep(10m)
    @today = locale.local_date(Clock.now())
  }
}

pub fn has_passed(day: time.Date) -> Bool { @today is some(today) and day < today }
