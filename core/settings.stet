// The package's units, and the settings that the peers of a session share.

// Whatever number the game knows a peer by. Reports name peers, so everyone has to use the same.
pub type Peer = Int

// A tick's number, counting from 0. At a million ticks a second, these last for 2,000 years.
pub type Tick = Int where 0 <= it <= 1 << 56

// A short run of ticks, such as a delay.
pub type Ticks = Int where 0 <= it <= 65_535

// The ticks from `start` up to, but not including, `end`.
pub data Slots { start: Tick, end: Tick } where start <= end

pub type Period = Duration where it > 0s
pub type Percent = Int where 1 <= it <= 100
pub type Cost = F64 where it >= 0.0 and it.is_finite()

pub fn later_tick(tick: Tick, count: Size) -> Tick {
  claim result == tick + count

  Tick.of(tick + count) else panic("the session has run out of tick numbers")
}

// Every peer of a session has to use the same settings.
pub data Settings {
  tick_length: Period = 16_667us,

  // The longest wait after one tick, as a share of the tick.
  max_slowdown_percent: Percent = 10,

  // How many ticks may be run on guessed inputs. With 0, nothing is ever guessed.
  prediction_limit: Ticks = 8,

  // The delay is how many ticks pass between reading an input and using it. To fix it, make these
  // three the same.
  min_delay: Ticks = 0,
  first_delay: Ticks = 2,
  max_delay: Ticks = 10,

  // How bad it is to redo one tick, where playing a tick with one more tick of delay costs 1. A
  // rollback of n ticks costs n * n times this.
  rollback_cost: Cost = 1.5,

  // How bad it is to stall for the length of a tick, in the units of `rollback_cost`.
  stall_cost: Cost = 50.0,

  // How often the delay is reconsidered.
  review_period: Period = 1s,

  // Give each match its own number, and a report that's left over from another is refused.
  match_number: Int = 0,

  // A peer that has been silent for this long is missing. With none, nobody ever is.
  silence_limit: Period? = none,
} where min_delay <= first_delay <= max_delay

pub fn Settings.allows(self, delay: Int) -> Bool { @min_delay <= delay <= @max_delay }

pub fn Settings.max_wait(self) -> Duration {
  claim 0 <= result.micros() * 100 <= @tick_length.micros() * @max_slowdown_percent
  claim if @tick_length >= 100us { result > 0s }

  @tick_length * @max_slowdown_percent / 100
}

// Returns when tick 0 would have been due, for a peer at full speed that's due to run `tick` then.
pub fn Settings.origin(self, tick: Tick, due_at: Duration) -> Duration {
  due_at - @tick_length * tick
}
