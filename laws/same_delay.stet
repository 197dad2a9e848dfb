// The same delay: everyone runs each tick with the same delay, on any network, even if a peer
// leaves. That's for a leaver who's removed by hand, with no silence limit. same_delay_rounds.stet
// says why the proofs go through.
import lockstep { Peer, Proposal, Settings, Tick, Ticks }
import ./network { Network }
import ./same_delay_rounds { Round, Source, is_linked }

// A match whose claims state the law. Its methods may be called in any order, with any clock
// readings.
pub type SameDelay {
  pub readonly network: Network,

  // One peer may stop playing. Each of the others may then remove it, in its own time.
  pub readonly leaver: Peer? = none,

  // The delay that each peer ran each tick with.
  pub readonly delays: List<List<Ticks>>,

  // This is the proof's bookkeeping, and no session sees it.
  round: Round,
}
  claim @delays.size == @network.sessions.size
  claim every me, ran in @delays { ran.size == @network.sessions[me].tick }

  // Any two peers that are still playing ran each tick with the same delay.
  claim every me, mine in @delays {
    every peer, theirs in @delays {
      if @leaver != me and @leaver != peer {
        every tick in 0..min(mine.size, theirs.size) { mine[tick] == theirs[tick] }
      }
    }
  }

  // Each switched on exactly the tick that its proposal named.
  claim every me, ran in @delays {
    if @leaver != me {
      every tick in @round.settled.from_tick..ran.size {
        ran[tick] == @round.delay_at(tick, @network.sessions[me].proposal)
      }
    }
  }

  claim @network.is_calm() and is_linked(@network, @leaver)
  claim @round.peers_are_in_step(@network, @leaver)
  claim @round.rivals_spread(@network, @leaver)
  claim @round.rivals_are_close(@network, @leaver)
  claim @round.news_is_known(@network, @leaver)

pub fn SameDelay.new(size: Size, start: MonotonicTime, settings: Settings) -> SameDelay {
  require settings.silence_limit is none

  SameDelay {
    network: Network.new(size, start, settings),
    delays: List.filled(size, List<Ticks>()),
    round: Round { settled: Proposal { from_tick: 0, delay: settings.first_delay } },
  }
}

pub fn SameDelay.advance(edit self, me: Peer, now: MonotonicTime) {
  require 0 <= me < @network.sessions.size and @leaver != me

  spec before = @network
  proof @round.only_the_winner_is_reached(before, @leaver)

  held = @network.sessions[me].proposal
  advice = @network.advance(me, now)
  if advice.action is :run(_) { @delays[me].push(@network.sessions[me].delay) }

  proof @round.rivals_stay_valid(before, @network, @leaver)

  made = @network.sessions[me].proposal
  if made == held { return }
  if held == @round.settled {
    proof @round.new_rival_is_close(before, @leaver, me, made)
  } else {
    // Everyone else has reported running the tick that `held` named, so a new round begins.
    prove every peer, session in before.sessions {
      @leaver == peer or peer == me or session.tick > held.from_tick
    }

    proof @round.is_won(before, @leaver, me, held)
    @round = Round { settled: held, filled: held.from_tick + @round.settled.delay }
  }

  // Everyone is in step with the round that the new rival joins.
  prove every peer, session in @network.sessions { @leaver == peer or @round.is_in_step(session) }

  // Every tick so far ran by the proposals that were held before this call.
  prove every peer, ran in @delays {
    if @leaver != peer {
      every tick in @round.settled.from_tick..ran.size {
        ran[tick] == @round.delay_at(tick, before.sessions[peer].proposal)
      }
    }
  }

  // The new rival is made within reach of everyone, and travels with all our later inputs.
  spec slot = @network.sessions[me].next_slot
  prove @round.made_at(made, @network) == slot and made.from_tick > @round.settled.from_tick
  prove every peer, session in @network.sessions {
    @leaver == peer or slot <= session.next_slot + @round.reach(@network)
  }

  prove @network.has_told(me, made, slot)
    and @network.has_told(me, made, slot + @round.reach(@network))

  // Two peers may make the very same proposal. Then each is as good as a relay for the other.
  source = Source { maker: me, relay: @round.rivals.get(made)?.maker else me }
  spec so_far = @round
  @round.rivals[made] = source
  proof so_far.admits(made, source, @round, @network, @leaver)
}

pub fn SameDelay.note_guess(edit self, me: Peer, was_wrong: Bool) {
  require 0 <= me < @network.sessions.size

  @network.note_guess(me, was_wrong)
}

pub fn SameDelay.note_rollback(edit self, me: Peer, redone: Size) {
  require 0 <= me < @network.sessions.size

  @network.note_rollback(me, redone)
}

pub fn SameDelay.send(edit self, from: Peer, to: Peer, now: MonotonicTime, room_until: Tick) {
  require 0 <= from < @network.sessions.size and @leaver != from

  @network.send(from, to, now, room_until)
}

pub fn SameDelay.deliver(edit self, index: Size, now: MonotonicTime) {
  require index < @network.sent.size and @leaver != @network.sent[index].to

  spec before = @network
  proof @round.news_comes_in_time(before, @leaver)

  me = @network.sent[index].to
  held = @network.sessions[me].proposal
  @network.deliver(index, now) catch _ { return }

  heard = @network.sessions[me].proposal
  proof @round.rivals_stay_valid(before, @network, @leaver)
  if heard != held and @round.rivals.get(heard) is some(source) and source.relay == source.maker {
    // Our later inputs now carry the rival too.
    spec slot = @round.made_at(heard, @network) + @round.reach(@network)
    prove @network.sessions[me].next_slot <= slot
    prove @network.has_told(me, heard, slot)
    prove @round.spreads(heard, Source { maker: source.maker, relay: me }, @network, @leaver)

    @round.rivals[heard] = Source { maker: source.maker, relay: me }
  }
}

pub fn SameDelay.stop_playing(edit self, me: Peer) {
  require @leaver is none

  @leaver = me
}

pub fn SameDelay.remove_leaver(edit self, me: Peer) {
  require 0 <= me < @network.sessions.size

  if @leaver is some(leaver) { @network.remove_peer(me, leaver) }
}
