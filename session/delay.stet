// Feeds the tuner with lateness and rollbacks, and proposes a new delay when someone wants one.
part of lockstep

// Records that a wrong guess made you run this many ticks again.
pub fn Session.note_rollback(edit self, redone: Size) { @tuner.note_rollback(redone) }

// Records whether you'd have guessed wrongly at a tick whose inputs all came in time. Without this,
// a delay that ends all guessing stays up when play calms down.
pub fn Session.note_guess(edit self, was_wrong: Bool) { @tuner.note_guess(was_wrong) }

// Returns the delay that would suit this peer best.
pub fn Session.wanted_delay(self) -> Ticks { @tuner.wanted }

// Tells the tuner about the ticks whose inputs have all arrived since the last call.
fn Session.measure(edit self, time: Duration) {
  standing = Standing {
    now: time,
    tick: @tick,
    confirmed: @confirmed(),
    lateness_cap: @lateness_cap(),
    was_stalled: @schedule.was_stalled(),
  }

  while @meter.next_arrival(standing, @settings) is some(arrival) {
    decreases @meter.open_count()

    @tuner.note_arrival(arrival)
  }

  @tuner.review_if_due(time, @settings, @schedule.has_frames)
}

// Proposes the longest delay that anyone wants.
fn Session.propose_if_needed(edit self) {
  // A new proposal replaces the last, so a peer that hadn't switched yet would skip that change.
  if @tick < @proposal.from_tick or not @links.all((_, link) => link.has_switched(@proposal)) {
    return
  }

  var delay = @tuner.wanted
  for _, link in @links {
    if link.wanted_delay() is some(wanted) { delay = max(delay, wanted) }
  }

  if delay == @delay { return }
  @proposal = Proposal {
    from_tick: proposals.first_safe_tick(@next_slot, @delay, @settings),
    delay,
  }
}
