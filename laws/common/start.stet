// The sessions that a law about several peers starts with.
import lockstep { Peer, Proposal, Session, Settings }

// Returns a session for each peer of a match. Peers are numbered from 0.
pub fn new_sessions(size: Size, start: MonotonicTime, settings: Settings) -> List<Session> {
  claim result.size == size
  claim every me, session in result { is_fresh(session, me, size, settings) }

  var sessions = List<Session>()
  for me in 0..size {
    invariant sessions.size == me

    sessions.push(Session.new(others_than(me, size), start, settings))
  }

  sessions
}

fn others_than(me: Peer, size: Size) -> List<Peer> {
  claim every peer: Peer { result.has(peer) == (0 <= peer < size and peer != me) }

  var others = List<Peer>()
  for next in 0..size {
    if next != me { others.push(next) }
  }

  others
}

pub spec fn is_fresh(session: Session, me: Peer, size: Int, settings: Settings) -> Bool {
  identical(session.settings, settings)
    and session.has_given_up_on_nobody()
    and session.tick == 0
    and session.next_slot == 0
    and session.delay == settings.first_delay
    and session.proposal == Proposal { from_tick: 0, delay: settings.first_delay }
    and every peer: Peer {
      if 0 <= peer < size and peer != me {
        session.received_from(peer) == 0
          and session.acknowledged_by(peer) == 0
          and session.reported_tick(peer) == 0
          and session.newest_from(peer) is none
          and session.account_from(peer) is some(notices)
          and notices.is_empty()
      } else {
        session.noted_for(peer) is none
      }
    }
}
