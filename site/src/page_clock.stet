// The time, for whatever changes when a game starts.

pub var now = Clock.now()

task tick {
  loop {
    await sleep(10s)
    @now = Clock.now()
  }
}
