import locale
import time

// The time by which holds are judged. When it lags, that can only make a hold last longer.
pub var now = Clock.now()

task keep_time {
  loop {
    await sleep(15s)
    catch_up()
  }
}

pub fn catch_up() { @now = Clock.now() }

// A time on this device's clock, as in 2027-01-08 14:05.
pub fn local_text(at: Moment) -> Text {
  offset = locale.utc_offset(at) else return "{minute_text(at)} UTC"
  minute_text(at + offset)
}

fn minute_text(at: Moment) -> Text {
  of_day = time.time_of_day(at)
  "{time.date(at)} {of_day.hour.zero_pad(2)}:{of_day.minute.zero_pad(2)}"
}
