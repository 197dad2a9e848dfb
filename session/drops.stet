// How a session gives up on a peer, and agrees with those who stay on its last input.
//
// Every report says whom its sender has given up on, and how many of each one's inputs it has.
// Whoever has more passes them on. A drop is settled once each peer that's with us has cut off all
// those that we have, and has just as many as we do. None of us can then get more from anyone.
part of lockstep

// Gives up on a peer for good, and has those who stay with us do the same. If we already have, this
// changes nothing.
pub fn Session.give_up(edit self, peer: Peer) fails Refusal {
  claim fails == not ((old self).has(peer) or (old self).has_given_up_on(peer))
  claim @only_gives_up(old self) and @changes_only_link(peer, old self) and not @has(peer)

  if not (@links.has(peer) or @has_given_up_on(peer)) { fail :unknown_peer }
  @part_with(peer, :our_choice)
}

// Gives up on everyone at once. Their farewells carry the inputs that you've given so far, so go on
// sending for a moment, in case some are lost.
pub fn Session.quit(edit self) {
  claim @only_gives_up(old self) and every peer: Peer { not @has(peer) }

  // Each that was with us is owed all that we've given, from the first that it hadn't acknowledged.
  claim every peer: Peer {
    if (old self).acknowledged_by(peer) is some(start) {
      @owed_to(peer) is some(owed) and owed.start == start and owed.end == @next_slot
    } else {
      @owed_to(peer) == (old self).owed_to(peer)
    }
  }

  for peer, link in @links {
    invariant every other: Peer {
      if @links.get(other) is some(done) and not _rest.has(other) {
        owed = Slots { start: done.acknowledged, end: @next_slot }
        identical(@gone.get(other), Departure {
          reason: :our_choice,
          received: done.received,
          owed,
        })
      } else {
        identical(@gone.get(other), (old @gone).get(other))
      }
    }

    owed = Slots { start: link.acknowledged, end: @next_slot }
    @gone[peer] = Departure { reason: :our_choice, received: link.received, owed }
  }

  @links.clear()
}

// Stops waiting for a peer that has left, and forgets what delay it wanted. The game has to agree
// among those who stay on what its remaining inputs are.
pub fn Session.remove_peer(edit self, peer: Peer) fails Refusal {
  claim fails == ((old self).awaited_from(peer) is none)
  claim @changes_only_link(peer, old self) and @awaited_from(peer) is none

  @part_with(peer, :removed)
  edit leaver = @gone.get(peer) else fail :unknown_peer
  if leaver.is_settled { fail :unknown_peer }
  leaver = Departure { reason: :removed, received: leaver.received, is_settled: true }
}

// Returns why a peer is no longer with us, from the moment that we give up on it.
pub fn Session.why_gone(self, peer: Peer) -> Reason? { @gone.get(peer)?.reason }

fn Session.has_given_up_on(self, peer: Peer) -> Bool {
  @why_gone(peer) is some(reason) and reason != :removed
}

// The first reason stands, so this does nothing to a peer that isn't with us.
fn Session.part_with(edit self, peer: Peer, reason: Reason, take stayers: Set<Peer> = Set()) {
  link = @links.swap_remove(peer) else return
  @gone[peer] = Departure { reason, received: link.received, stayers }
}

// Returns the leavers' inputs to put in your next packet to a peer. Like your own, they're listed
// until its reports say that it has them.
pub fn Session.to_pass_on(self, peer: Peer) -> List<Relay> {
  // You're asked only for inputs that you have, and were told to keep.
  claim every relay in result {
    @keep_from() <= relay.slots.start and relay.slots.end == @left_with(relay.leaver)
  }

  link = @links.get(peer) else return []
  @gone.filter_map((leaver, departure) => {
    start = max(try link.holds_of(leaver), @keep_from())
    if departure.is_settled or start >= departure.received { return none }
    Relay { leaver, slots: Slots { start, end: departure.received } }
  })
}

// Records that, with what `sender` has passed on, you have a leaver's inputs for all ticks before
// `end`. It fails unless the sender is with us and the leaver's drop is still being settled, and
// you mustn't use those inputs then.
pub fn Session.note_passed(edit self, sender: Peer, leaver: Peer, end: Tick) fails Refusal {
  claim fails == not ((old self).has(sender) and (old self).is_leaving(leaver))
  claim if fails { identical(self, old self) }
  claim identical(self, Session { ..old self, gone: @gone })
  claim every other: Peer {
    other == leaver or identical(@gone.get(other), (old @gone).get(other))
  }

  claim if succeeds and (old @gone).get(leaver) is some(before) {
    identical(@gone.get(leaver), Departure { ..before, received: max(before.received, end) })
  }

  if not @links.has(sender) { fail :unknown_peer }
  edit departure = @gone.get(leaver) else fail :unknown_peer
  if departure.is_settled { fail :unknown_peer }
  departure.received = max(departure.received, end)
}

// Returns the tick from which you have to keep each other peer's inputs, in case it leaves and they
// have to be passed on.
pub fn Session.keep_from(self) -> Tick {
  claim 0 <= @confirmed() - result <= @settings.prediction_limit + @settings.max_delay + 1

  // Everyone has filled the slots before the confirmed tick, which nobody can do from further than
  // this beyond the inputs that it has.
  reach = @settings.prediction_limit + @settings.max_delay + 1
  max(@confirmed() - reach, 0)
}

fn Session.settle_drops(edit self) -> List<Drop> {
  claim every peer: Peer {
    if (old @gone).get(peer) is some(before) {
      is_settled = before.is_settled or (old self).is_agreed(peer, before.received)
      identical(@gone.get(peer), Departure { ..before, is_settled })
    } else {
      not @gone.has(peer)
    }
  }

  claim every drop: Drop {
    result.has(drop)
      == ((old self).awaited_from(drop.peer) == drop.end and @awaited_from(drop.peer) is none)
  }

  if @gone.all((_, departure) => departure.is_settled) { return [] }

  // These slots are late for want of a leaver's inputs, and no delay would have helped with that.
  @meter.clear()

  // Someone who still listens to a peer that we don't could yet get more inputs from it.
  if not @links.all((_, link) => @gone.all((peer, _) => link.gone.has(peer))) { return [] }

  var dropped = List<Drop>()
  for peer, edit departure in @gone {
    end = departure.received
    if departure.is_settled or not @links.all((_, link) => link.holds_of(peer) == end) { continue }
    departure.is_settled = true
    dropped.push(Drop { peer, end })
  }

  dropped
}
