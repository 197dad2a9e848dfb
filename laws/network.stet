// Packets fit: a report is never refused unless its sender has gone, and a packet's inputs
// never leave a gap. Other laws build on this one.
//
// A Network is any number of real sessions, whose packets may be lost, repeated, reordered or held
// up. Its methods may be called in any order, with any clock readings, so its claims hold in every
// game that passes packets as README.md says to.
import lockstep { Advice, Peer, Proposal, Session, Settings, Slots, Tick, names_nobody }
import ./common/mail { Packet }
import ./common/start { is_fresh, new_sessions }

pub type Network {
  pub readonly settings: Settings,

  // Peers are numbered from 0.
  pub readonly sessions: List<Session>,

  // Every packet so far. Any of them can be delivered at any time.
  pub readonly sent: List<Packet> = [],
}
  claim every me, session in @sessions {
    identical(session.settings, @settings) and every peer: Peer {
      if session.noted_for(peer) is not none { @has(peer) and peer != me }
    }
  }

  // Nobody believes more of a peer than is so. So no input is dropped before it has arrived.
  claim every me in 0..@sessions.size {
    every peer in 0..@sessions.size { @is_true_belief(me, peer) }
  }

  claim every packet in @sent { @is_honest(packet) }

  // A packet's inputs never leave a gap after those that have arrived. A farewell may have none.
  claim every packet in @sent {
    if @sessions[packet.to].received_from(packet.from) is some(end) {
      (packet.report.is_farewell and packet.inputs.start == packet.inputs.end)
        or packet.inputs.start <= end
    }
  }

  claim every method { @follows(old self) }

  // With no silence limit, nobody is given up on until some game says so.
  claim every method except [give_up, quit] {
    if (old self).is_calm() { @is_calm() }
  }

pub fn Network.new(size: Size, start: MonotonicTime, settings: Settings) -> Network {
  claim result.sessions.size == size and result.sent.is_empty()
  claim identical(result.settings, settings)
  claim settings.silence_limit is not none or result.is_calm()
  claim every me, session in result.sessions { is_fresh(session, me, size, settings) }

  Network { settings, sessions: new_sessions(size, start, settings) }
}

pub fn Network.advance(edit self, me: Peer, now: MonotonicTime) -> Advice {
  require 0 <= me < @sessions.size

  @sessions[me].advance(now)
}

pub fn Network.note_guess(edit self, me: Peer, was_wrong: Bool) {
  require 0 <= me < @sessions.size

  @sessions[me].note_guess(was_wrong)
}

pub fn Network.note_rollback(edit self, me: Peer, redone: Size) {
  require 0 <= me < @sessions.size

  @sessions[me].note_rollback(redone)
}

pub fn Network.remove_peer(edit self, me: Peer, peer: Peer) {
  require 0 <= me < @sessions.size

  @sessions[me].remove_peer(peer)
}

pub fn Network.give_up(edit self, me: Peer, peer: Peer) {
  require 0 <= me < @sessions.size

  @sessions[me].give_up(peer)
}

pub fn Network.quit(edit self, me: Peer) {
  require 0 <= me < @sessions.size

  @sessions[me].quit()
}

pub fn Network.note_passed(edit self, me: Peer, sender: Peer, leaver: Peer, end: Tick) {
  require 0 <= me < @sessions.size

  @sessions[me].note_passed(sender, leaver, end)
}

// The packet may have room for only the inputs before `room_until`, or for none.
pub fn Network.send(edit self, from: Peer, to: Peer, now: MonotonicTime, room_until: Tick) {
  require 0 <= from < @sessions.size

  missing = @sessions[from].unacknowledged(to)
  inputs = Slots { start: missing.start, end: room_until.clamp(missing.start, missing.end) }
  @sent.push(Packet { from, to, report: @sessions[from].report_for(to, now), inputs })
}

pub fn Network.deliver(edit self, index: Size, now: MonotonicTime) {
  require index < @sent.size

  // A packet is refused only if its sender was removed or given up on.
  spec sent = (old @sent)[index]
  claim fails == not (old @sessions)[sent.to].has(sent.from)

  // It runs no tick, and in a calm it has nobody given up on, so its inputs are taken.
  claim every me, session in @sessions { session.tick == (old @sessions)[me].tick }
  claim if (old self).is_calm() {
    every me, session in @sessions {
      every peer: Peer {
        before = (old @sessions)[me].received_from(peer)
        is_route = me == sent.to and peer == sent.from
        session.received_from(peer)
          == if is_route { before.map(end => max(end, sent.inputs.end)) } else { before }
      }
    }
  }

  packet = @sent[index]
  edit session = @sessions[packet.to]
  if packet.report.is_farewell {
    return session.hear_farewell(packet.from, packet.report, packet.inputs)
  }

  session.hear(packet.from, packet.report, now)

  // The report may have had it give up on the sender.
  session.note_inputs(packet.from, packet.inputs.end) catch _ {}
}

// There's no silence limit, and no game has given up on anyone.
pub spec fn Network.is_calm(self) -> Bool {
  @settings.silence_limit is none
    and (every session in @sessions { session.has_given_up_on_nobody() })
    and every packet in @sent { names_nobody(packet.report) }
}

pub spec fn Network.has(self, peer: Peer) -> Bool { 0 <= peer < @sessions.size }

spec fn Network.is_true_belief(self, me: Peer, peer: Peer) -> Bool {
  if not (@has(me) and @has(peer)) { return false }
  (mine, theirs) = (@sessions[me], @sessions[peer])
  (if mine.received_from(peer) is some(end) { end <= theirs.next_slot })
    and (if mine.reported_tick(peer) is some(tick) { tick <= theirs.tick })
    and if (mine.acknowledged_by(peer) else mine.owed_to(peer)?.start) is some(acknowledged)
        and theirs.received_from(me) is some(arrived) {
          acknowledged <= arrived
        }
}

spec fn Network.is_honest(self, packet: Packet) -> Bool {
  if not (@has(packet.from) and @has(packet.to) and packet.from != packet.to) { return false }
  (sender, recipient, report) = (@sessions[packet.from], @sessions[packet.to], packet.report)
  packet.inputs.end <= sender.next_slot
    and report.match_number == @settings.match_number
    and report.tick <= sender.tick
    and not report.proposal.beats(sender.proposal)
    and report.received <= recipient.next_slot
    and report.tick <= report.received + @settings.prediction_limit
    and @settings.allows(report.wanted_delay)
    and @settings.allows(report.proposal.delay)
    and if sender.received_from(packet.to) is some(end) { report.received <= end }
}

// The teller has this proposal or a better one, and so has anyone who gets its input for `slot`.
pub spec fn Network.has_told(self, teller: Peer, proposal: Proposal, slot: Int) -> Bool {
  @has(teller)
    and not proposal.beats(@sessions[teller].proposal)
    and (every packet in @sent {
      if packet.from == teller and proposal.beats(packet.report.proposal) {
        packet.inputs.end <= slot
      }
    })
    and every session in @sessions {
      if proposal.beats(session.proposal) and session.received_from(teller) is some(end) {
        end <= slot
      }
    }
}

// Delivering the packet would change its recipient's proposal.
pub spec fn Network.is_news(self, packet: Packet) -> Bool {
  @has(packet.to)
    and @sessions[packet.to].has(packet.from)
    and packet.report.proposal.beats(@sessions[packet.to].proposal)
}

// Nobody has gone back to a worse proposal or an earlier slot, or taken back a peer that it
// removed, and what a peer had passed on stays passed on.
pub spec fn Network.follows(self, before: Network) -> Bool {
  @sessions.size == before.sessions.size
    and identical(@settings, before.settings)
    and (every me, session in @sessions {
      not before.sessions[me].proposal.beats(session.proposal)
        and session.next_slot >= before.sessions[me].next_slot
        and every peer: Peer {
          if session.has(peer) { before.sessions[me].has(peer) }
        }
    })
    and every teller: Peer {
      every proposal: Proposal {
        every slot: Int {
          if before.has_told(teller, proposal, slot) { @has_told(teller, proposal, slot) }
        }
      }
    }
}
