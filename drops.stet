// How a session notices that a peer has gone, gives up on it, and agrees on its last input.
//
// Every report says whom its sender has given up on, and how many of each one's inputs it has.
// Whoever has more passes them on. A drop is settled once each peer that's with us has cut off all
// those that we have, and has just as many as we do. None of us can then get more from anyone.
part of lockstep

// Returns how long it is since a peer's newest report was heard, or else since the session started.
// It's none if the peer isn't with us.
pub fn Session.silence(self, peer: Peer, now: MonotonicTime) -> Duration? {
  now - @started - (try @links.get(peer)).heard_at()
}

fn Session.missing(self, time: Duration) -> Set<Peer> {
  var missing = Set<Peer>()
  for peer, link in @links {
    if link.is_missing(time, @settings) { missing.add(peer) }
  }

  missing
}

fn Session.give_up_on_silent(edit self, time: Duration) {
  missing = @missing(time)
  if missing.is_empty() { return }

  // If we've gone deaf, the last reports that we have may tell of an outage that's long over, and
  // the others would follow us. So we go by them only while we're still hearing somebody.
  heard_at =
    @links.filter_map((peer, link) => if missing.has(peer) { none } else { link.heard_at() })
  if heard_at.max() is some(latest) and @missing(latest).size < missing.size { return }

  unheard = missing.filter(peer => {
    @links.all((other, link) => missing.has(other) or link.reports_missing(peer))
  })

  for peer in unheard { @part_with(peer, :fell_silent) }
}

// Gives up on a peer for good, and has those who stay with us do the same. If we already have, this
// changes nothing.
pub fn Session.give_up(edit self, peer: Peer) fails Refusal {
  if not (@links.has(peer) or @has_given_up_on(peer)) { fail :unknown_peer }
  @part_with(peer, :our_choice)
}

// Gives up on everyone at once. Go on sending them reports for a moment, in case some are lost.
pub fn Session.quit(edit self) {
  for peer in @links.keys() { @part_with(peer, :our_choice) }
}

// Returns why a peer is no longer with us, from the moment that we give up on it.
pub fn Session.why_gone(self, peer: Peer) -> Reason? { @gone.get(peer)?.reason }

fn Session.has_given_up_on(self, peer: Peer) -> Bool {
  @why_gone(peer) is some(reason) and reason != :removed
}

// The first reason stands, so this does nothing to a peer that isn't with us.
fn Session.part_with(edit self, peer: Peer, reason: Reason, take stayers: Set<Peer> = Set()) {
  link = @links.swap_remove(peer) else return
  @gone[peer] = Departure { reason, received: link.received, stayers }
}

// Gives up on a report's sender if it isn't staying with us, and otherwise on those that it has.
// Giving up is final, so even a report that was overtaken counts.
fn Session.follow(edit self, sender: Peer, report: Report) {
  // Its word must not turn us against the one who dropped it, whose own may be slow to come.
  if report.gone.any((peer, notice) => notice.parting == :dropped_sender and @links.has(peer)) {
    return @part_with(sender, :others_choice)
  }

  if report.is_farewell {
    stayers = Set.of(@links.keys().filter(peer => not report.gone.has(peer)))
    return @part_with(sender, :gave_up_on_us, stayers)
  }

  for peer, notice in report.gone {
    match notice.parting {
      :given_up => @part_with(peer, :others_choice)
      :dropped_both => @part_with(peer, :gave_up_on_us)
      :dropped_sender | :removed => {}
    }
  }
}

// Returns the leavers' inputs to put in your next packet to a peer. Like your own, they're listed
// until its reports say that it has them.
pub fn Session.to_pass_on(self, peer: Peer) -> List<Relay> {
  link = @links.get(peer) else return []
  @gone.filter_map((leaver, departure) => {
    start = max(try link.holds_of(leaver), @keep_from())
    if departure.is_settled or start >= departure.received { return none }
    Relay { leaver, slots: Slots { start, end: departure.received } }
  })
}

// Records that, with what `sender` has passed on, you have a leaver's inputs for all ticks before
// `end`. It fails unless the sender is with us and the leaver's drop is still being settled, and
// you mustn't use those inputs then.
pub fn Session.note_passed(edit self, sender: Peer, leaver: Peer, end: Tick) fails Refusal {
  if not @links.has(sender) { fail :unknown_peer }
  edit departure = @gone.get(leaver) else fail :unknown_peer
  if departure.is_settled { fail :unknown_peer }
  departure.received = max(departure.received, end)
}

// Returns the tick from which you have to keep each other peer's inputs, in case it leaves and they
// have to be passed on.
pub fn Session.keep_from(self) -> Tick {
  // Everyone has filled the slots before the confirmed tick, which nobody can do from further than
  // this beyond the inputs that it has.
  reach = @settings.prediction_limit + @settings.max_delay + 1
  max(@confirmed() - reach, 0)
}

fn Session.settle_drops(edit self) -> List<Drop> {
  if @gone.all((_, departure) => departure.is_settled) { return [] }

  // These slots are late for want of a leaver's inputs, and no delay would have helped with that.
  @meter.clear()

  // Someone who still listens to a peer that we don't could yet get more inputs from it.
  if not @links.all((_, link) => @gone.all((peer, _) => link.gone.has(peer))) { return [] }

  var dropped = List<Drop>()
  for peer, edit departure in @gone {
    end = departure.received
    if departure.is_settled or not @links.all((_, link) => link.holds_of(peer) == end) { continue }
    departure.is_settled = true
    dropped.push(Drop { peer, end })
  }

  dropped
}

fn Session.notices_for(self, recipient: Peer) -> Map<Peer, Notice> {
  var notices = Map<Peer, Notice>()
  for peer, leaver in @gone { notices[peer] = leaver.notice_for(recipient) }
  notices
}

// We may have run far past the recipient's inputs, so our real tick would look impossible to it.
fn Session.farewell_for(self, recipient: Peer, sent_at: Duration) -> Report {
  Report {
    match_number: @settings.match_number,
    tick: 0,
    due_in: 0s,
    is_trailing: false,
    received: 0,
    round_trip: none,
    sent_at,
    echo: none,
    mean_start: none,
    wanted_delay: @tuner.wanted,
    proposal: @proposal,
    gone: @notices_for(recipient),
    is_farewell: true,
  }
}
