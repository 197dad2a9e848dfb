// History stands: what was confirmed is never taken back, and what may be discarded is never
// needed.
import lockstep { Drop, Peer, Session }
import ./common/call { Call, apply }
import ./network { Network }

// Whatever the game does next, it isn't asked for history that it was told it could throw away.
pub fn history_is_not_needed_again(edit session: Session, peer: Peer, call: Call) {
  claim session.confirmed() >= (old session).confirmed()
  claim session.keep_from() >= (old session).keep_from()
  claim if session.unacknowledged(peer) returns now {
    (old session).unacknowledged(peer).start <= now.start
  }

  apply(edit session, call)
}

// A drop never takes back an input for a tick that was confirmed.
pub fn confirmed_inputs_outlast_a_drop(edit session: Session, now: MonotonicTime) -> List<Drop> {
  claim every drop in result { drop.end >= (old session).confirmed() }

  session.advance(now).dropped
}

// Nobody who's with us lacks an input that we were told we could discard, so what's passed on from
// `keep_from()` leaves no gap.
pub proof fn enough_is_kept(network: Network, me: Peer, peer: Peer, leaver: Peer) {
  require network.has(me) and network.sessions[me].has(peer)

  claim if network.sessions[peer].awaited_from(leaver) is some(end) {
    network.sessions[me].keep_from() <= end
  }
}
