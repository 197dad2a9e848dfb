// Turns a lead over another peer into small waits.
import ./settings { Settings }

// Each wait takes this share of the lead that's left, so the waits taper off and never overshoot.
const spread = 8

// A game that reads the network once a tick can be misjudged by up to half a tick. One that's
// driven by frames falls back a whole tick at a time, and would only hand a shorter lead to someone
// else.
pub fn lead_left_alone(settings: Settings, has_frames: Bool) -> Duration {
  if has_frames { settings.tick_length } else { settings.tick_length / 2 }
}

pub fn wait_for(lead: Duration, settings: Settings, has_frames: Bool) -> Duration {
  claim 0s <= result <= settings.max_wait()
  claim result <= max(lead, 0s)
  claim (result > 0s)
    == (lead - settings.tick_length / (if has_frames { 1 } else { 2 }) >= 8us
      and settings.max_wait() > 0s)

  excess = max(lead - lead_left_alone(settings, has_frames), 0s)
  min(excess / spread, settings.max_wait())
}
