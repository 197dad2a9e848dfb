// When our game's next tick is due, and what its turns show against that. A *turn* is one request
// for advice. Times are counted from the start of our session.
//
// - A game is *driven by frames* if it makes up for late ticks. Pacing then leaves a longer lead
//   alone (core/pacing.stet), and the delay allows for the peaks of frames (core/tuner.stet).
// - A machine has *lost time* if it froze or ran too slowly. The others can't tell that from a
//   network that held its packets up, so its reports say so (session/lateness_cap.stet).
import ./settings { Settings }

// A loss of time counts for as long as this many ticks, in which a slow machine loses some more. It
// also counts for this many round trips, which pacing needs to see any lead that it left.
const ticks_to_recover = 60
const round_trips_to_recover = 3

// What a turn came to. A tick that was run with a wait is `slowed`.
pub type Outcome = ran | slowed | stalled

pub type Schedule {
  // When we expect to run the next tick. A stall doesn't put this off.
  pub readonly due_at: Duration = 0s,
  pub readonly last_outcome: Outcome = :ran,

  // When the last turn was, and the latest gap between two turns that weren't at once.
  last_at: Duration = 0s,
  gap: Duration = 0s,

  // How much the game has gained on its schedule since it last stalled. Once that has shown it to
  // be driven by frames, it's taken to be for good.
  made_up: Duration = 0s,
  pub readonly has_frames: Bool = false,

  // How far it has fallen behind, since it last stalled or was found to have lost time.
  behind: Duration = 0s,
  recovers_at: Duration = 0s,
}

pub fn Schedule.new() -> Schedule { Schedule {} }

// Records the start of a turn, which ends with `note_run` or `note_stall`.
pub fn Schedule.note_turn(edit self, now: Duration, longest_trip: Duration, settings: Settings) {
  @watch_for_frames(now, settings)
  @watch_for_lost_time(now, longest_trip, settings)
  if now > @last_at { @gap = now - @last_at }
  @last_at = now
}

pub fn Schedule.note_run(edit self, now: Duration, wait: Duration, settings: Settings) {
  @due_at = now + settings.tick_length + wait
  @last_outcome = if wait > 0s { :slowed } else { :ran }
}

pub fn Schedule.note_stall(edit self) { @last_outcome = :stalled }

pub fn Schedule.was_stalled(self) -> Bool { @last_outcome == :stalled }

// Whether the machine has lately frozen, or run too slowly.
pub fn Schedule.has_lost_time(self) -> Bool { @last_at < @recovers_at }

fn Schedule.watch_for_frames(edit self, now: Duration, settings: Settings) {
  @made_up = if @was_stalled() { 0s } else { max(@made_up + (@due_at - now), 0s) }
  if now < @due_at and @made_up > timer_noise(settings) { @has_frames = true }
}

// Any game's timer may fire a little early. An eighth of a tick allows for that, and is small
// enough for frames to add up to it soon, even if they're nearly as long as ticks.
fn timer_noise(settings: Settings) -> Duration { settings.tick_length / 8 }

fn Schedule.watch_for_lost_time(
  edit self,
  now: Duration,
  longest_trip: Duration,
  settings: Settings,
) {
  @behind = if @was_stalled() { 0s } else { max(@behind + (now - @due_at), 0s) }

  // No tick is due in a stall, so there only the time between two turns can show a freeze.
  late = if @was_stalled() { now - @last_at } else { @behind }
  if late <= @harmless_lateness(settings) { return }

  @behind = 0s
  @recovers_at =
    now + settings.tick_length * ticks_to_recover + longest_trip * round_trips_to_recover
}

// A game that's driven by frames is up to a frame late, and has lost nothing by that. The half tick
// is for frames that aren't all alike.
fn Schedule.harmless_lateness(self, settings: Settings) -> Duration {
  max(@gap, settings.tick_length) + settings.tick_length / 2
}
