// Watches when our own game asks for advice, which shows whether it's driven by frames, and
// whether its machine keeps up.
//
// The others can't tell a machine that froze from a network that held its packets up, and only the
// second calls for more delay. But the machine itself can, since it was late for its own ticks.
import ./settings { Settings }

// A loss of time counts for as long as this many ticks, in which a slow machine loses some more. It
// also counts for this many round trips, which pacing needs to see any lead that it left.
const ticks_to_recover = 60
const round_trips_to_recover = 3

pub type Rhythm {
  // When the game last asked, and the latest gap between two of its turns that weren't at once.
  last_at: Duration = 0s,
  gap: Duration = 0s,

  // How far it has fallen behind its schedule, since it last stalled or was found to have lost
  // time.
  behind: Duration = 0s,
  recovers_at: Duration = 0s,

  // How much it has gained on its schedule. One that's driven by frames makes up for a late tick by
  // asking sooner for the next, and once it has been seen to, this stays true.
  made_up: Duration = 0s,
  pub readonly has_frames: Bool = false,
}

pub fn Rhythm.new() -> Rhythm { Rhythm {} }

// Records a turn whose tick was due then, or with none, one that follows a stall.
pub fn Rhythm.note_turn(
  edit self,
  now: Duration,
  due_at: Duration?,
  longest_trip: Duration,
  settings: Settings,
) {
  if due_at is some(due) {
    @behind = max(@behind + (now - due), 0s)
    @made_up = max(@made_up + (due - now), 0s)
    if now < due and @made_up > settings.tick_length / 8 { @has_frames = true }
  } else {
    @behind = 0s
    @made_up = 0s
  }

  // A game that's driven by frames is up to a frame late, and has lost nothing by that.
  late = if due_at is none { now - @last_at } else { @behind }
  if late > max(@gap, settings.tick_length) + settings.tick_length / 2 {
    @behind = 0s
    @recovers_at =
      now + settings.tick_length * ticks_to_recover + longest_trip * round_trips_to_recover
  }

  if now > @last_at { @gap = now - @last_at }
  @last_at = now
}

// Whether the machine has lately frozen, or run too slowly.
pub fn Rhythm.has_lost_time(self) -> Bool { @last_at < @recovers_at }
