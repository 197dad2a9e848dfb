// The package's units, and the settings that the peers of a session share.

// Whatever number the game knows a peer by.
pub type Peer = Int

// A tick's number, counting from 0. At a million ticks a second, these last for 2,000 years.
pub type Tick = Int where 0 <= it <= 1 << 56

// A short run of ticks, such as a delay.
pub type Ticks = Int where 0 <= it <= 65_535

pub type TickLength = Duration where it > 0s
pub type Percent = Int where 0 <= it <= 100

pub fn later_tick(tick: Tick, count: Size) -> Tick {
  claim result == tick + count

  Tick.of(tick + count) else panic("the session has run out of tick numbers")
}

// Every peer of a session has to use the same settings.
pub data Settings {
  tick_length: TickLength = 16_667us,

  // The longest wait after one tick, as a share of the tick. With 0, there's no pacing.
  max_slowdown_percent: Percent = 10,

  // How many ticks may be run on guessed inputs. With 0, nothing is ever guessed.
  prediction_limit: Ticks = 8,

  // How many ticks pass between reading an input and using it.
  first_delay: Ticks = 2,
}

pub fn Settings.max_wait(self) -> Duration {
  claim 0 <= result.micros() * 100 <= @tick_length.micros() * @max_slowdown_percent

  @tick_length * @max_slowdown_percent / 100
}

// Returns when tick 0 would have been due, for a peer at full speed that's due to run `tick` then.
pub fn Settings.origin(self, tick: Tick, due_at: Duration) -> Duration {
  due_at - @tick_length * tick
}
