// No lockup: once the inputs that were sent arrive, whoever is furthest behind runs.
import lockstep { Peer, Session }
import ./network { Network }

// Whatever has happened so far, once each of the others has asked for
// advice and a packet of its inputs has arrived, a peer that none of them is behind runs a tick.
pub fn the_last_runs(edit network: Network, last: Peer, now: MonotonicTime) {
  require 0 <= last < network.sessions.size
  proved require is_last(network, last) and network.is_calm()

  claim network.sessions[last].tick == old network.sessions[last].tick + 1

  spec tick = network.sessions[last].tick
  for peer in 0..network.sessions.size {
    invariant network.sessions[last].tick == tick and is_last(network, last) and network.is_calm()
    invariant every done in 0..peer {
      if network.sessions[last].received_from(done) is some(end) { end > tick }
    }

    if peer == last { continue }
    spec before = network
    advice = network.advance(peer, now)
    prove identical(network.sessions[last], before.sessions[last])
    prove is_last(network, last)
    network.send(peer, last, now, room_until: advice.slots.end) catch _ { continue }

    network.deliver(network.sent.size - 1, now) catch _ {}
  }

  _ = network.advance(last, now)
}

// None of the peers that it waits for is behind it, or has removed it.
spec fn is_last(network: Network, last: Peer) -> Bool {
  network.has(last) and every peer, session in network.sessions {
    if network.sessions[last].has(peer) {
      session.tick >= network.sessions[last].tick and session.has(last)
    }
  }
}

// Two peers in any state ask for advice, receive each other's inputs and ask again. One of them has
// run a tick by then, so they can't wait for each other forever.
pub fn someone_runs(edit ann: Session, edit bob: Session, now: MonotonicTime) {
  proved require ann.is_alone_with(1) and bob.is_alone_with(0)

  claim ann.tick > old ann.tick or bob.tick > old bob.tick

  // The inputs are refused only by a peer that has dropped the other for silence.
  claim if fails { not (ann.has(1) and bob.has(0)) }

  _ = ann.advance(now)
  _ = bob.advance(now)
  prove ann.tick > old ann.tick or ann.is_alone_with(1)
  prove bob.tick > old bob.tick or bob.is_alone_with(0)
  ann.note_inputs(1, bob.next_slot)
  bob.note_inputs(0, ann.next_slot)
  prove ann.tick > old ann.tick
    or bob.tick > old bob.tick
    or is_free_to_run(ann)
    or is_free_to_run(bob)
  _ = ann.advance(now)
  _ = bob.advance(now)
}

spec fn is_free_to_run(session: Session) -> Bool {
  every peer: Peer {
    if session.awaited_from(peer) is some(end) { session.tick < end }
  }
}
