// Works out how far we are ahead of the slowest peer, and how long to wait for it.
part of lockstep

fn Session.wait_after_next(self, now: MonotonicTime) -> Duration {
  claim 0s <= result <= @settings.max_wait()
  claim if @is_behind_all(@tick, now) { result == 0s }
  claim if @is_ahead_of_any(@tick, now) {
    result > 0s or @settings.max_wait() == 0s or @must_keep_going()
  }

  lead = if @must_keep_going() { 0s } else { @lead_at(now - @started) else 0s }
  pacing.wait_for(lead, @settings, @schedule.has_frames)
}

// On lopsided routes, a peer may have to stay behind for our inputs to reach it in time. If we
// waited, it would stall and fall back again, and the others would follow it, and so on forever.
fn Session.must_keep_going(self) -> Bool {
  mean_start = @mean_start()
  @links.any((_, link) => link.is_short_of_inputs(@settings))
    and @links.any((_, link) => link.is_lopsided(mean_start, @settings))
}

// Estimates how far we are ahead of the slowest peer. It's negative if we're behind them all, and
// none until enough reports have made the round trip.
pub fn Session.lead(self, now: MonotonicTime) -> Duration? {
  @lead_at(max(now - @started, @schedule.due_at))
}

// Returns the lead that we'd have if we ran the next tick at this time.
fn Session.lead_at(self, time: Duration) -> Duration? {
  mean_start = @mean_start()
  @links.filter_map((_, link) => link.lead(@tick, time, mean_start, @settings)).max()
}

// Returns when the peers' sessions started, on average, counted from the start of ours. It's none
// until everyone has been timed, and for two peers, whose route has no other to be checked against.
fn Session.mean_start(self) -> Duration? {
  if @links.size < 2 { return none }
  var total = 0s
  for _, link in @links { total += try link.start }
  total / (@links.size + 1)
}

// Returns the latest round trip to a peer, or none if there hasn't been one. It includes the time
// that reports lay unread at either end.
pub fn Session.round_trip(self, peer: Peer) -> Duration? { (try @links.get(peer)).round_trip }

fn Session.longest_round_trip(self) -> Duration {
  @links.filter_map((_, link) => link.round_trip).max() else 0s
}
