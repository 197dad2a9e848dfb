// Measures how late the others' inputs are.
//
// Peers that are in step fill a tick's slot at the same moment. So the time from our filling it
// until we have everyone's input for it is the delay that the tick needed, whatever delay it really
// had.
import ./settings { Settings, Tick }

// What one tick's inputs cost us.
pub data Arrival {
  // The shortest delay with which they'd have been in time, had the peers been in step.
  needed_delay: Size,

  // How many ticks had run since this one was guessed, which a wrong guess would have us redo.
  exposed: Size,
}

// Where the session stands when it's asked for advice.
pub data Standing {
  now: Duration,
  tick: Tick,

  // We have everyone's inputs for all ticks before this one.
  confirmed: Tick,

  // While a machine is at fault, the most lateness that the network can be blamed for.
  lateness_cap: Duration?,
  was_stalled: Bool,
}

// We filled the slot for `tick` at this time, when `filled_on` was due.
type Slot { tick: Tick, filled_on: Tick, filled_at: Duration }

// The slots that we've filled, and someone else's input is still missing for.
pub type Meter { open: Deque<Slot> }

pub fn Meter.new() -> Meter { Meter { open: Deque() } }

pub fn Meter.note_slot(edit self, tick: Tick, filled_on: Tick, now: Duration) {
  @open.push_back(Slot { tick, filled_on, filled_at: now })
}

// Leaves the slots so far unmeasured.
pub fn Meter.clear(edit self) { @open.clear() }

// Returns the next tick whose inputs have all arrived. Each is returned once.
pub fn Meter.next_arrival(edit self, standing: Standing, settings: Settings) -> Arrival? {
  claim if result is not none { @open_count() < (old self).open_count() }

  slot = try @open.first()
  if slot.tick >= standing.confirmed { return none }
  @open.pop_front()

  exposed = max(standing.tick - slot.tick, 0)

  // A game that's driven by frames can run two ticks at once, and each of them uses up a tick of
  // delay.
  length = settings.tick_length
  taken = max(standing.now - slot.filled_at, length * (standing.tick - slot.filled_on))
  lateness = min(taken, standing.lateness_cap else taken)

  // Usually a tick has come due, and the time is a whole number of ticks but for noise. After a
  // stall it's when the inputs came, and a delay that's short of that would stall again.
  rounding = if standing.was_stalled { length - 1us } else { length / 2 }
  ticks = max(lateness + rounding, 0s) / length
  needed_delay = Size.of(ticks) else panic("the session has run out of tick numbers")
  Arrival { needed_delay, exposed }
}

pub spec fn Meter.open_count(self) -> Int { @open.size }
