// Why peers switch delay on the same tick. same_delay.stet proves that every call keeps these
// facts true.
//
// Delays change in *rounds*. A round begins when everyone is using the same proposal, and each peer
// may then make one *rival* to it. A peer can only get so far beyond another's inputs, and those
// carry the news. So the rivals are all made at about the same slot, and everyone has heard of the
// best before anyone reaches the tick that any of them names.
import lockstep { Peer, Proposal, Session, Ticks }
import ./network { Network }

pub data Round {
  // The proposal that everyone has switched to.
  settled: Proposal,

  // Everyone has filled the slots before this one, by the delay that they used before it.
  filled: Int = 0,
  rivals: Map<Proposal, Source> = Map(),
}

// The relay is the first other peer to have the rival, or else its maker again.
pub data Source { maker: Peer, relay: Peer }

// Nobody but the leaver has been removed.
pub spec fn is_linked(network: Network, leaver: Peer?) -> Bool {
  every me, session in network.sessions {
    every peer in 0..network.sessions.size { peer == me or leaver == peer or session.has(peer) }
  }
}

pub spec fn Round.delay_at(self, tick: Int, held: Proposal) -> Ticks {
  if tick >= held.from_tick { held.delay } else { @settled.delay }
}

// How many slots a peer can fill beyond the inputs that it has from another.
pub spec fn Round.reach(self, network: Network) -> Int {
  network.settings.prediction_limit + @settled.delay + 1
}

// The first slot that a rival's maker hadn't filled.
pub spec fn Round.made_at(self, rival: Proposal, network: Network) -> Int {
  rival.from_tick - 2 * @reach(network) - network.settings.prediction_limit - 1
}

pub spec fn Round.peers_are_in_step(self, network: Network, leaver: Peer?) -> Bool {
  every me, session in network.sessions {
    if leaver != me { @is_in_step(session) and @is_known(session.proposal, me) }
  }
}

pub spec fn Round.is_in_step(self, session: Session) -> Bool {
  held = session.proposal
  session.tick >= @settled.from_tick
    and session.next_slot >= @filled
    and if @is_before_switch(session) {
      session.delay == @settled.delay
        and session.next_slot <= max(@filled, session.tick + @settled.delay + 1)
    } else {
      filled = held.from_tick + @settled.delay
      (session.tick == held.from_tick or session.delay == held.delay)
        and filled <= session.next_slot <= max(filled, session.tick + held.delay + 1)
    }
}

spec fn Round.is_before_switch(self, session: Session) -> Bool {
  session.proposal == @settled or session.tick < session.proposal.from_tick
}

spec fn Round.is_known(self, held: Proposal, holder: Peer) -> Bool {
  held == @settled
    or (@rivals.get(held) is some(source)
      and (holder == source.maker or source.relay != source.maker))
}

pub spec fn Round.news_is_known(self, network: Network, leaver: Peer?) -> Bool {
  every packet in network.sent {
    if leaver != packet.to and network.is_news(packet) {
      @is_known(packet.report.proposal, packet.from)
    }
  }
}

pub spec fn Round.rivals_spread(self, network: Network, leaver: Peer?) -> Bool {
  every rival, source in @rivals { @spreads(rival, source, network, leaver) }
}

// A rival travels with its maker's inputs from the slot that it was made at, and with its relay's
// from one reach later.
pub spec fn Round.spreads(
  self,
  rival: Proposal,
  source: Source,
  network: Network,
  leaver: Peer?,
) -> Bool {
  slot = @made_at(rival, network)
  rival.from_tick > @settled.from_tick
    and slot >= @filled
    and network.has_told(source.maker, rival, slot)
    and network.has_told(source.relay, rival, slot + @reach(network))
    and every me, session in network.sessions {
      leaver == me or slot <= session.next_slot + @reach(network)
    }
}

// A leaver's rival dies with it, unless it was relayed, or some `hearer` may still get it.
spec fn is_alive(
  rival: Proposal,
  source: Source,
  network: Network,
  leaver: Peer?,
  hearer: Peer,
) -> Bool {
  network.has(hearer)
    and leaver != hearer
    and (leaver != source.maker
      or source.relay != source.maker
      or (network.sessions[hearer].has(source.maker)
        and rival.beats(network.sessions[hearer].proposal)))
}

pub spec fn Round.rivals_are_close(self, network: Network, leaver: Peer?) -> Bool {
  every rival, source in @rivals { @is_close_to_rivals(rival, source.maker, network, leaver) }
}

// It's no more than one reach after any rival, or two after a leaver's that's still alive.
pub spec fn Round.is_close_to_rivals(
  self,
  proposal: Proposal,
  maker: Peer,
  network: Network,
  leaver: Peer?,
) -> Bool {
  every rival, source in @rivals {
    proposal.from_tick <= rival.from_tick + @reach(network)
      or (leaver == source.maker and leaver != maker and every hearer in 0..network.sessions.size {
        if is_alive(rival, source, network, leaver, hearer) {
          proposal.from_tick <= rival.from_tick + 2 * @reach(network)
        }
      })
  }
}

spec fn Round.describes(self, network: Network, leaver: Peer?) -> Bool {
  is_linked(network, leaver)
    and @peers_are_in_step(network, leaver)
    and @rivals_spread(network, leaver)
    and @rivals_are_close(network, leaver)
    and @news_is_known(network, leaver)
}

// A peer that hasn't heard of a living rival stalls before that rival's tick, and before its own.
pub proof fn Round.only_the_winner_is_reached(self, network: Network, leaver: Peer?) {
  require @describes(network, leaver)

  claim every rival, source in @rivals {
    every hearer in 0..network.sessions.size {
      every me, session in network.sessions {
        if is_alive(rival, source, network, leaver, hearer)
            and leaver != me
            and rival.beats(session.proposal) {
          stall = @made_at(rival, network) + network.settings.prediction_limit
          @is_before_switch(session)
            and session.tick
              <= if session.has(source.maker) { stall } else { stall + @reach(network) }
        }
      }
    }
  }

  claim every me, session in network.sessions {
    every peer, other in network.sessions {
      if leaver != me and leaver != peer and other.proposal.beats(session.proposal) {
        @is_before_switch(session) and session.tick < other.proposal.from_tick
      }
    }
  }
}

// Nobody hears of a better proposal once it has reached that one's tick, or has switched to
// another.
pub proof fn Round.news_comes_in_time(self, network: Network, leaver: Peer?) {
  require @describes(network, leaver)

  claim every packet in network.sent {
    if leaver != packet.to and network.is_news(packet) {
      @is_before_switch(network.sessions[packet.to])
        and network.sessions[packet.to].tick < packet.report.proposal.from_tick
    }
  }

  @only_the_winner_is_reached(network, leaver)
}

pub proof fn Round.rivals_stay_valid(self, before: Network, after: Network, leaver: Peer?) {
  require @describes(before, leaver), after.follows(before)

  claim @rivals_spread(after, leaver) and @rivals_are_close(after, leaver)
  claim every proposal: Proposal {
    every maker: Peer {
      if @is_close_to_rivals(proposal, maker, before, leaver) {
        @is_close_to_rivals(proposal, maker, after, leaver)
      }
    }
  }
}

// A peer that has heard of no rival can't have got far past where any was made.
pub proof fn Round.new_rival_is_close(
  self,
  network: Network,
  leaver: Peer?,
  me: Peer,
  made: Proposal,
) {
  require @describes(network, leaver), network.has(me) and leaver != me
  require network.sessions[me].proposal == @settled
  require @made_at(made, network) <= max(@filled, network.sessions[me].tick + @settled.delay + 1)

  claim @is_close_to_rivals(made, me, network, leaver)

  @only_the_winner_is_reached(network, leaver)
}

// `grown` is this round with one more rival.
pub proof fn Round.admits(
  self,
  made: Proposal,
  source: Source,
  grown: Round,
  network: Network,
  leaver: Peer?,
) {
  require @rivals_spread(network, leaver), @rivals_are_close(network, leaver)
  require @spreads(made, source, network, leaver),
    @is_close_to_rivals(made, source.maker, network, leaver)
  require leaver != source.maker
    and @made_at(made, network) == network.sessions[source.maker].next_slot
  require grown.settled == @settled and grown.filled == @filled
  require every rival: Proposal {
    grown.rivals.get(rival) == if rival == made { source } else { @rivals.get(rival) }
  }

  claim grown.rivals_spread(network, leaver) and grown.rivals_are_close(network, leaver)
}

// Once everyone has reached a rival's tick, they all have it, and no other can still arrive.
pub proof fn Round.is_won(self, network: Network, leaver: Peer?, me: Peer, winner: Proposal) {
  require @describes(network, leaver), network.has(me) and leaver != me
  require network.sessions[me].proposal == winner and winner != @settled
  require every peer, session in network.sessions {
    leaver == peer or session.tick >= winner.from_tick
  }

  claim every peer, session in network.sessions { leaver == peer or session.proposal == winner }
  claim every packet in network.sent { leaver == packet.to or not network.is_news(packet) }

  @only_the_winner_is_reached(network, leaver)
  @news_comes_in_time(network, leaver)
}
