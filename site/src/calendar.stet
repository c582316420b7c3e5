// The browser's calendar date.
import locale
import tab
import ./rules/schedule { Day }

// This is for what's shown. An answer is dated by `read_clock`.
pub var today: Day = day_on_clock()

task follow_the_clock {
  run while tab.visible

  loop {
    _ = read_clock()
    await sleep(1m)
  }
}

pub fn read_clock() -> Day {
  @today = day_on_clock()
  @today
}

fn day_on_clock() -> Day {
  date = locale.local_date(Clock.now()) else panic("the browser knows its own time zone")
  date.day_number()
}
