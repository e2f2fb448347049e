// The date on the pumper's own device, which keeps up if the page is left open overnight.
import locale
import time { Date }

pub var today = read_clock()

fn read_clock() -> Date { locale.local_date(Clock.now()) else time.date(Clock.now()) }

task follow_the_clock {
  loop {
    await sleep(30s)
    @today = read_clock()
  }
}
