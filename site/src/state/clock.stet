// The time by which holds are judged. When it lags, that can only make a hold last longer.
pub var now = Clock.now()

task keep_time {
  loop {
    await sleep(15s)
    catch_up()
  }
}

pub fn catch_up() { @now = Clock.now() }
