// Decides when late inputs are a machine's fault and not the network's, so that they don't drive up
// the delay. Lateness is capped while:
//
// - any machine has lately lost time, even our own. No delay would help with a freeze.
// - a peer is plainly behind us. It would be late whatever the delay, since we'd only use a longer
//   one to get further ahead.
//
// The second takes both ends. The peer's reports say that it's trailing, which it sees quickly but
// roughly, and our own lead has to bear that out.
part of lockstep

// Returns the most lateness to count for a tick, or none if it all counts.
fn Session.lateness_cap(self) -> Duration? {
  if not (@has_anyone_lost_time() or @is_anyone_plainly_behind()) { return none }
  mean_start = @mean_start()
  longest = try @links.filter_map((_, link) => link.transit(mean_start, @settings)).max()
  longest + in_step_lag(@settings)
}

fn Session.has_anyone_lost_time(self) -> Bool {
  @schedule.has_lost_time() or @links.any((_, link) => link.newest?.report.has_lost_time == true)
}

// Frames can make a peer feel behind by a lead that pacing leaves alone. That lead is there to
// stay, so the delay has to cover it.
fn Session.is_anyone_plainly_behind(self) -> Bool {
  @links.any((_, link) => link.newest?.report.is_trailing == true)
    and @lead_at(@schedule.due_at) is some(lead)
    and lead > plain_lead(@settings, @schedule.has_frames)
}

// Whether to tell a peer that we're trailing it, if our next tick is due this soon. We go by its
// newest report, since sightings take two round trips to show that someone has lost time.
fn Session.is_trailing(self, link: Link, due_in: Duration) -> Bool {
  theirs = link.newest?.report else return false

  // Too long a trip would make us look slow, so we go by the shorter measurement. On a lopsided
  // route even that may be too long. A slow machine is neither stalled nor slowed, so if we are, we
  // count only the lag that no route could explain.
  shorter_trip = min(link.round_trip else 0s, theirs.round_trip else 0s)
  transit = if @schedule.last_outcome == :ran { shorter_trip / 2 } else { 0s }
  lag = @settings.origin(@tick, due_in) - @settings.origin(theirs.tick, theirs.due_in - transit)
  lag > plain_lag(@settings)
}

// Peers that are half a tick apart are in step in any game, so the cap allows that much on top of
// the longest route. It's no more for a game that's driven by frames, though pacing leaves more
// alone there.
fn in_step_lag(settings: Settings) -> Duration { settings.tick_length / 2 }

// Waits taper off, so a lead settles right at what pacing leaves alone. It takes a quarter of a
// tick more to be plain, or noise would turn the cap on and off in a match that has settled.
fn plain_lead(settings: Settings, has_frames: Bool) -> Duration {
  pacing.lead_left_alone(settings, has_frames) + settings.tick_length / 4
}

// This is the half tick that's in step, and a quarter of a tick for noise. We can't allow for the
// leader's frames, since reports don't tell of them, so the leader does that by `plain_lead`.
fn plain_lag(settings: Settings) -> Duration { settings.tick_length * 3 / 4 }
