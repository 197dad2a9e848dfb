// Why peers switch delay on the same tick. laws/agreement.stet proves that every call keeps these
// facts true.
//
// Delays change in *rounds*. A round begins when everyone is using the same proposal, and each peer
// may then make one *rival* to it. A peer can only get so far beyond another's inputs, and those
// carry the news. So the rivals are all made at about the same slot, and everyone has heard of the
// best before anyone reaches the tick that any of them names.
import lockstep { Peer, Proposal, Session, Ticks }
import ./network { Network }

pub data Round {
  // The proposal that everyone has switched to.
  settled: Proposal,

  // Everyone has filled the slots before this one, by the delay that they used before it.
  filled: Int = 0,
  rivals: Map<Proposal, Source> = Map(),
}

// The relay is the first other peer to have the rival, or else its maker again.
pub data Source { maker: Peer, relay: Peer }

// Nobody but the leaver has been removed.
pub spec fn is_linked(network: Network, leaver: Peer?) -> Bool {
  every me, session in network.sessions {
    every peer in 0..network.sessions.size { peer == me or leaver == peer or session.has(peer) }
  }
}

pub spec fn Round.delay_at(self, tick: Int, held: Proposal) -> Ticks {
  if tick >= held.from_tick { held.delay } else { @settled.delay }
}

// How many slots a peer can fill beyond the inputs that it has from another.
spec fn Round.reach(self, network: Network) -> Int {
  network.settings.prediction_limit + @settled.delay + 1
}

// The first slot that a rival's maker hadn't filled.
spec fn Round.made_at(self, rival: Proposal, network: Network) -> Int {
  rival.from_tick - 2 * @reach(network) - network.settings.prediction_limit - 1
}

pub spec fn Round.peers_are_in_step(self, network: Network, leaver: Peer?) -> Bool {
  every me, session in network.sessions {
    if leaver != me { @is_in_step(session) and @is_known(session.proposal, me) }
  }
}

spec fn Round.is_in_step(self, session: Session) -> Bool {
  held = session.proposal
  session.tick >= @settled.from_tick
    and session.next_slot >= @filled
    and if @is_before_switch(session) {
      session.delay == @settled.delay
        and session.next_slot <= max(@filled, session.tick + @settled.delay + 1)
    } else {
      filled = held.from_tick + @settled.delay
      (session.tick == held.from_tick or session.delay == held.delay)
        and filled <= session.next_slot <= max(filled, session.tick + held.delay + 1)
    }
}

spec fn Round.is_before_switch(self, session: Session) -> Bool {
  session.proposal == @settled or session.tick < session.proposal.from_tick
}

spec fn Round.is_known(self, held: Proposal, holder: Peer) -> Bool {
  held == @settled
    or (@rivals.get(held) is some(source)
      and (holder == source.maker or source.relay != source.maker))
}

pub spec fn Round.news_is_known(self, network: Network, leaver: Peer?) -> Bool {
  every packet in network.sent {
    if leaver != packet.to and network.is_news(packet) {
      @is_known(packet.report.proposal, packet.from)
    }
  }
}

// A rival travels with its maker's inputs from the slot that it was made at, and with its relay's
// from one reach later.
pub spec fn Round.rivals_spread(self, network: Network, leaver: Peer?) -> Bool {
  every rival, source in @rivals {
    slot = @made_at(rival, network)
    rival.from_tick > @settled.from_tick
      and slot >= @filled
      and network.has_told(source.maker, rival, slot)
      and network.has_told(source.relay, rival, slot + @reach(network))
      and every me, session in network.sessions {
        leaver == me or slot <= session.next_slot + @reach(network)
      }
  }
}

// A leaver's rival dies with it, unless it was relayed, or some `hearer` may still get it.
spec fn is_alive(
  rival: Proposal,
  source: Source,
  network: Network,
  leaver: Peer?,
  hearer: Peer,
) -> Bool {
  network.has(hearer)
    and leaver != hearer
    and (leaver != source.maker
      or source.relay != source.maker
      or (network.sessions[hearer].has(source.maker)
        and rival.beats(network.sessions[hearer].proposal)))
}

// No rival is more than one reach after another, or two after a leaver's that's still alive.
pub spec fn Round.rivals_are_close(self, network: Network, leaver: Peer?) -> Bool {
  every one, one_source in @rivals {
    every other, other_source in @rivals {
      one.from_tick <= other.from_tick + @reach(network)
        or (leaver == other_source.maker
          and leaver != one_source.maker
          and every hearer in 0..network.sessions.size {
            if is_alive(other, other_source, network, leaver, hearer) {
              one.from_tick <= other.from_tick + 2 * @reach(network)
            }
          })
    }
  }
}

spec fn Round.describes(self, network: Network, leaver: Peer?) -> Bool {
  is_linked(network, leaver)
    and @peers_are_in_step(network, leaver)
    and @rivals_spread(network, leaver)
    and @rivals_are_close(network, leaver)
    and @news_is_known(network, leaver)
}

// A peer that hasn't heard of a living rival stalls before that rival's tick, and before its own.
pub proof fn Round.only_the_winner_is_reached(self, network: Network, leaver: Peer?) {
  require @describes(network, leaver)

  claim every rival, source in @rivals {
    every hearer in 0..network.sessions.size {
      every me, session in network.sessions {
        if is_alive(rival, source, network, leaver, hearer)
            and leaver != me
            and rival.beats(session.proposal) {
          stall = @made_at(rival, network) + network.settings.prediction_limit
          @is_before_switch(session)
            and session.tick
              <= if session.has(source.maker) { stall } else { stall + @reach(network) }
        }
      }
    }
  }

  claim every me, session in network.sessions {
    every peer, other in network.sessions {
      if leaver != me and leaver != peer and other.proposal.beats(session.proposal) {
        @is_before_switch(session) and session.tick < other.proposal.from_tick
      }
    }
  }
}

// Nobody hears of a better proposal once it has reached that one's tick, or has switched to
// another.
pub proof fn Round.news_comes_in_time(self, network: Network, leaver: Peer?) {
  require @describes(network, leaver)

  claim every packet in network.sent {
    if leaver != packet.to and network.is_news(packet) {
      @is_before_switch(network.sessions[packet.to])
        and network.sessions[packet.to].tick < packet.report.proposal.from_tick
    }
  }

  @only_the_winner_is_reached(network, leaver)
}
