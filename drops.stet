// How a session notices that a peer has gone, and gives up on it.
part of lockstep

// Returns how long it is since a peer's newest report was heard, or else since the session started.
// It's none if the peer isn't with us.
pub fn Session.silence(self, peer: Peer, now: MonotonicTime) -> Duration? {
  now - @started - (try @links.get(peer)).heard_at()
}

fn Session.missing(self, time: Duration) -> Set<Peer> {
  var missing = Set<Peer>()
  for peer, link in @links {
    if link.is_missing(time, @settings) { missing.add(peer) }
  }

  missing
}

// Gives up on a peer for good, and has those who stay with us do the same. If we already have, this
// changes nothing.
pub fn Session.give_up(edit self, peer: Peer) fails Refusal {
  if not (@links.has(peer) or @has_given_up_on(peer)) { fail :unknown_peer }
  @part_with(peer, :our_choice)
}

// Gives up on everyone at once. Go on sending them reports for a moment, in case some are lost.
pub fn Session.quit(edit self) {
  for peer in @links.keys() { @part_with(peer, :our_choice) }
}

// Returns why a peer is no longer with us, from the moment that we give up on it.
pub fn Session.why_gone(self, peer: Peer) -> Reason? { @gone.get(peer)?.reason }

fn Session.has_given_up_on(self, peer: Peer) -> Bool {
  @why_gone(peer) is some(reason) and reason != :removed
}

// The first reason stands, so this does nothing to a peer that isn't with us.
fn Session.part_with(edit self, peer: Peer, reason: Reason, take stayers: Set<Peer> = Set()) {
  link = @links.swap_remove(peer) else return
  @gone[peer] = Departure { reason, received: link.received, stayers }
}

// Gives up on a report's sender if it isn't staying with us, and otherwise on those that it has.
// Giving up is final, so even a report that was overtaken counts.
fn Session.follow(edit self, sender: Peer, report: Report) {
  // Its word must not turn us against the one who dropped it, whose own may be slow to come.
  if report.gone.any((peer, notice) => notice.parting == :dropped_sender and @links.has(peer)) {
    return @part_with(sender, :others_choice)
  }

  if report.is_farewell {
    stayers = Set.of(@links.keys().filter(peer => not report.gone.has(peer)))
    return @part_with(sender, :gave_up_on_us, stayers)
  }

  for peer, notice in report.gone {
    match notice.parting {
      :given_up => @part_with(peer, :others_choice)
      :dropped_both => @part_with(peer, :gave_up_on_us)
      :dropped_sender | :removed => {}
    }
  }
}

fn Session.notices_for(self, recipient: Peer) -> Map<Peer, Notice> {
  var notices = Map<Peer, Notice>()
  for peer, leaver in @gone { notices[peer] = leaver.notice_for(recipient) }
  notices
}

// We may have run far past the recipient's inputs, so our real tick would look impossible to it.
fn Session.farewell_for(self, recipient: Peer, sent_at: Duration) -> Report {
  Report {
    match_number: @settings.match_number,
    tick: 0,
    due_in: 0s,
    is_trailing: false,
    received: 0,
    round_trip: none,
    sent_at,
    echo: none,
    mean_start: none,
    wanted_delay: @tuner.wanted,
    proposal: @proposal,
    gone: @notices_for(recipient),
    is_farewell: true,
  }
}
