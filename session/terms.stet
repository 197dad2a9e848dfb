// The terms that the claims on a session are written in. They're never compiled, and are kept apart
// from the code that they check, so that one slip can't change both.
part of lockstep

// Peers and their inputs.

// Whether a peer is still with us.
pub spec fn Session.has(self, peer: Peer) -> Bool { @links.has(peer) }

pub spec fn Session.is_alone_with(self, other: Peer) -> Bool {
  @has(other) and every peer: Peer { peer == other or @awaited_from(peer) is none }
}

// The highest `end` that was noted for a peer, or none if it isn't in the session.
pub spec fn Session.received_from(self, peer: Peer) -> Tick? { @links.get(peer)?.received }

// The highest `end` that was noted for a peer that's with us, or whose drop isn't settled yet.
pub spec fn Session.awaited_from(self, peer: Peer) -> Tick? {
  leaver = @gone.get(peer) else return @received_from(peer)
  if leaver.is_settled { none } else { leaver.received }
}

// The highest `end` that was noted for a peer, even one that has gone.
pub spec fn Session.noted_for(self, peer: Peer) -> Tick? {
  @left_with(peer) else @received_from(peer)
}

// The most of our inputs that a peer's reports have said it has, or none if it isn't in the
// session.
pub spec fn Session.acknowledged_by(self, peer: Peer) -> Tick? { @links.get(peer)?.acknowledged }

// The tick in a peer's newest report, or none if it isn't in the session.
pub spec fn Session.reported_tick(self, peer: Peer) -> Tick? { @links.get(peer)?.reported_tick() }

pub spec fn Session.newest_from(self, peer: Peer) -> Report? { @links.get(peer)?.newest?.report }

pub spec fn Session.changes_only_link(self, peer: Peer, before: Session) -> Bool {
  @tick == before.tick
    and @next_slot == before.next_slot
    and @proposal == before.proposal
    and every other: Peer {
      other == peer or identical(@links.get(other), before.links.get(other))
    }
}

// Pacing.

pub spec fn Session.age(self, now: MonotonicTime) -> Duration { now - @started }

// Whether some recent report of one peer says or implies that it has run our next tick by now, or
// will within half a tick.
pub spec fn Session.is_behind(self, peer: Peer, now: MonotonicTime) -> Bool {
  @links.get(peer) is some(link) and link.is_seen_ahead(@tick, now - @started, @settings)
}

// Whether, for every peer, some recent report says or implies that it has run this tick by now,
// or will within half a tick.
pub spec fn Session.is_behind_all(self, tick: Tick, now: MonotonicTime) -> Bool {
  every _, link in @links { link.is_seen_ahead(tick, now - @started, @settings) }
}

// Whether all the recent reports of some peer put it behind us by more than half a tick, or a whole
// one if we're driven by frames, beyond any skew in its route.
pub spec fn Session.is_ahead_of_any(self, tick: Tick, now: MonotonicTime) -> Bool {
  margin = if @schedule.has_frames { @settings.tick_length } else { @settings.tick_length / 2 }
  any _, link in @links {
    link.is_seen_behind(tick, now - @started, @mean_start(), margin, @settings)
  }
}

// Whether one of a peer's `count` latest sightings has it run tick 0 by this age of ours.
pub spec fn Session.has_sighted(self, peer: Peer, origin: Int, count: Int) -> Bool {
  @links.get(peer) is some(link) and any at, seen in link.origins.times {
    at >= link.origins.times.size - count and seen.micros() <= origin
  }
}

// Silence.

// The age at which we last heard from a peer that's with us.
pub spec fn Session.heard_from(self, peer: Peer) -> Duration? {
  @links.get(peer).map(link => link.newest?.at else 0s)
}

pub spec fn Session.is_missing(self, peer: Peer, age: Duration) -> Bool {
  @links.get(peer) is some(link)
    and @settings.silence_limit is some(limit)
    and age - (link.newest?.at else 0s) >= limit
}

// Whether a peer is missing, and each peer that isn't has since said the same of all who are.
pub spec fn Session.is_lost(self, peer: Peer, age: Duration) -> Bool {
  @is_missing(peer, age) and every other, link in @links {
    @is_missing(other, age) or every silent, _ in @links {
      if @is_missing(silent, age) {
        link.newest is some(heard)
          and heard.report.missing.has(silent)
          and @is_missing(silent, heard.at)
      }
    }
  }
}

// Leavers.

pub spec fn Session.has_parted_from(self, peer: Peer) -> Bool { @gone.has(peer) }

// Whether we've given up on a peer, and haven't yet been told of its drop.
pub spec fn Session.is_leaving(self, peer: Peer) -> Bool {
  @gone.get(peer) is some(departure) and not departure.is_settled
}

pub spec fn Session.has_settled(self, leaver: Peer) -> Bool {
  @gone.get(leaver) is some(departure) and departure.is_settled
}

pub spec fn Session.has_given_up_on_nobody(self) -> Bool {
  every _, departure in @gone { departure.reason == :removed and departure.is_settled }
}

// How many inputs we have of a peer that's no longer with us.
pub spec fn Session.left_with(self, peer: Peer) -> Tick? { @gone.get(peer)?.received }

// The inputs that go with each farewell to a peer, if it was with us when we quit.
pub spec fn Session.owed_to(self, peer: Peer) -> Slots? { (try @gone.get(peer)).owed }

pub spec fn Session.owes_the_same(self, before: Session) -> Bool {
  every peer: Peer { @owed_to(peer) == before.owed_to(peer) }
}

// What a peer that's with us has told us of those that are no longer with it.
pub spec fn Session.account_from(self, peer: Peer) -> Map<Peer, Notice>? { @links.get(peer)?.gone }

// Each peer is as it was before, or else has been given up on with the inputs that we had.
pub spec fn Session.only_gives_up(self, before: Session) -> Bool {
  every peer: Peer {
    if before.has(peer) and not @has(peer) {
      @is_leaving(peer)
        and @has_given_up_on(peer)
        and @awaited_from(peer) == before.received_from(peer)
    } else {
      identical(@links.get(peer), before.links.get(peer))
        and identical(@gone.get(peer), before.gone.get(peer))
    }
  }
}

// Whether each peer that's with us says that it has this many of a leaver's inputs, and has cut off
// everyone that we have.
pub spec fn Session.is_agreed(self, leaver: Peer, end: Tick) -> Bool {
  every _, link in @links {
    link.holds_of(leaver) == end and every peer, _ in @gone { link.gone.has(peer) }
  }
}

// Choosing sides.

// Whether a report says that its sender has given up on a peer.
pub spec fn names(report: Report, peer: Peer) -> Bool {
  report.gone.get(peer) is some(notice) and notice.parting != :removed
}

pub spec fn names_nobody(report: Report) -> Bool {
  not report.is_farewell and every _, notice in report.gone { notice.parting == :removed }
}

// Whether a report's sender hasn't given up on us, or parted from a peer that's with us and was
// staying with us.
pub spec fn Session.is_staying(self, report: Report) -> Bool {
  not report.is_farewell and every peer, notice in report.gone {
    notice.parting is not :dropped_sender | :given_up_with_recipient or not @has(peer)
  }
}

// A peer that isn't staying with us takes nobody else with it.
pub spec fn Session.is_told_to_drop(self, peer: Peer, sender: Peer, report: Report) -> Bool {
  if @is_staying(report) { names(report, peer) } else { peer == sender }
}

// Whether we took a peer to be staying with a leaver, when we parted from that.
pub spec fn Session.is_stayer(self, peer: Peer, leaver: Peer) -> Bool {
  @gone.get(leaver) is some(departure) and departure.stayers.has(peer)
}

// Whether a report's sender is staying with a peer, as far as we can tell from it.
pub spec fn Session.is_kept_by_sender(self, peer: Peer, report: Report) -> Bool {
  @has(peer) and not report.gone.has(peer) and every leaver, notice in report.gone {
    @has_parted_from(leaver) or not notice.stayers.has(peer)
  }
}

pub spec fn Session.has_stayers_of_sender(
  self,
  sender: Peer,
  report: Report,
  before: Session,
) -> Bool {
  every peer: Peer {
    @is_stayer(peer, sender) == before.is_kept_by_sender(peer, report)
  }
}

// Each leaver has the stayers that it had, or if it's new, those that the report gave it.
pub spec fn Session.has_stayers_from(self, sender: Peer, report: Report, before: Session) -> Bool {
  (every leaver, departure in before.gone { identical(@gone.get(leaver), departure) })
    and if before.is_staying(report) {
      every leaver, departure in @gone {
        before.gone.has(leaver) or identical(report.gone.get(leaver)?.stayers, departure.stayers)
      }
    } else {
      not before.has(sender) or @has_stayers_of_sender(sender, report, before)
    }
}

pub spec fn Session.has_same_stayers(self, before: Session) -> Bool {
  every leaver: Peer {
    every peer: Peer { @is_stayer(peer, leaver) == before.is_stayer(peer, leaver) }
  }
}
