// Laws about several calls, as a game sees them. This file is only here for its proofs, and the
// package's users can't import it. The laws about several peers are in laws/.
import ./laws/common/call { Call, apply }
import ./lockstep { Drop, Peer, Session, Settings, Tick }

// Returns the tick of every slot that was handed out, and how many ticks were run.
pub fn slots_given(
  others: [Peer],
  start: MonotonicTime,
  settings: Settings,
  calls: [Call],
) -> (List<Tick>, Int) {
  // The slots are 0, 1, 2 and so on, with no gap or repeat, and every tick that ran has one.
  claim every at, tick in result.0 { tick == at }
  claim result.1 <= result.0.size

  var session = Session.new(others, start, settings), given = List<Tick>(), ticks_run = 0
  for call in calls {
    invariant given.size == session.next_slot and ticks_run == session.tick

    // Each advice's slots carry on from the last, so the list stays 0, 1, 2 and so on.
    invariant every at, tick in given { tick == at }

    match call {
      :advance(now) => {
        advice = session.advance(now)
        for tick in advice.slots.start..advice.slots.end { given.push(tick) }

        if advice.action is :run(_) { ticks_run += 1 }
      }
      else => apply(edit session, call)
    }
  }

  (given, ticks_run)
}

// Returns the most ticks that were ever run past the inputs of one peer, until it was removed or we
// were told of its drop.
pub fn most_guessed(
  watched: Peer,
  others: [Peer],
  start: MonotonicTime,
  settings: Settings,
  calls: [Call],
) -> Int {
  require others.has(watched)

  claim result <= settings.prediction_limit

  var session = Session.new(others, start, settings), received: Tick = 0, most = 0
  for call in calls {
    invariant session.awaited_from(watched) is some(end) and end == received

    match call {
      :advance(now) => {
        advice = session.advance(now)
        if advice.dropped.has(Drop { peer: watched, end: received }) { break }
        if advice.action is :run(run) { most = max(most, run.tick + 1 - received) }
      }
      :note_inputs(peer, end) => {
        session.note_inputs(peer, end) catch _ { continue }
        if peer == watched { received = max(received, end) }
      }
      :hear_farewell(peer, report, inputs) => {
        session.hear_farewell(peer, report, inputs) catch _ { continue }
        if peer == watched and inputs.start <= received { received = max(received, inputs.end) }
      }
      :note_passed(sender, leaver, end) => {
        session.note_passed(sender, leaver, end) catch _ { continue }
        if leaver == watched { received = max(received, end) }
      }
      :remove_peer(peer) => {
        if peer == watched { break }
        session.remove_peer(peer) catch _ {}
      }
      :give_up(_) | :hear(_, _, _) | :note_guess(_) | :note_rollback(_) | :quit =>
        apply(edit session, call)
    }
  }

  most
}

// Two peers in any state ask for advice, receive each other's inputs and ask again. One of them has
// run a tick by then, so they can't wait for each other forever.
pub fn someone_runs(edit ann: Session, edit bob: Session, now: MonotonicTime) {
  proved require ann.is_alone_with(1) and bob.is_alone_with(0)

  claim ann.tick > old ann.tick or bob.tick > old bob.tick

  // The inputs are refused only by a peer that has dropped the other for silence.
  claim if fails { not (ann.has(1) and bob.has(0)) }

  _ = ann.advance(now)
  _ = bob.advance(now)
  prove ann.tick > old ann.tick or ann.is_alone_with(1)
  prove bob.tick > old bob.tick or bob.is_alone_with(0)
  ann.note_inputs(1, bob.next_slot)
  bob.note_inputs(0, ann.next_slot)
  prove ann.tick > old ann.tick
    or bob.tick > old bob.tick
    or is_free_to_run(ann)
    or is_free_to_run(bob)
  _ = ann.advance(now)
  _ = bob.advance(now)
}

spec fn is_free_to_run(session: Session) -> Bool {
  every peer: Peer {
    if session.awaited_from(peer) is some(end) { session.tick < end }
  }
}

// A report is refused by a session of any other match, whatever state the two are in.
pub fn other_matches_are_not_heard(
  edit mine: Session,
  stray: Session,
  me: Peer,
  sender: Peer,
  sent: MonotonicTime,
  heard: MonotonicTime,
) {
  proved require stray.has(me) and stray.settings.match_number != mine.settings.match_number

  claim fails and identical(mine, old mine)

  mine.hear(sender, stray.report_for(me, sent), heard)
}

// Whatever the game does next, it isn't asked for history that it was told it could throw away.
pub fn history_is_not_needed_again(edit session: Session, peer: Peer, call: Call) {
  claim session.confirmed() >= (old session).confirmed()
  claim session.keep_from() >= (old session).keep_from()
  claim if session.unacknowledged(peer) returns now {
    (old session).unacknowledged(peer).start <= now.start
  }

  apply(edit session, call)
}

// A drop never takes back an input for a tick that was confirmed.
pub fn confirmed_inputs_outlast_a_drop(edit session: Session, now: MonotonicTime) -> List<Drop> {
  claim every drop in result { drop.end >= (old session).confirmed() }

  session.advance(now).dropped
}

// Whatever state a peer quits in, its next report costs us nobody but itself.
pub fn a_quitter_takes_nobody_with_it(
  edit mine: Session,
  edit quitter: Session,
  me: Peer,
  sender: Peer,
  sent: MonotonicTime,
  heard: MonotonicTime,
) {
  claim if succeeds { not mine.has(sender) }
  claim every peer: Peer { peer == sender or mine.has(peer) == (old mine).has(peer) }

  quitter.quit()
  mine.hear(sender, quitter.report_for(me, sent), heard)
}

// Whatever a quitter goes on to do, short of removing us, any one of its farewells leaves us with
// exactly the inputs that it had given. laws/network.stet proves that two peers who are still
// together have the counts that this requires.
pub fn a_farewell_brings_the_last_inputs(
  edit mine: Session,
  edit quitter: Session,
  me: Peer,
  sender: Peer,
  later_calls: [Call],
  sent: MonotonicTime,
) {
  proved require identical(mine.settings, quitter.settings)
  proved require quitter.acknowledged_by(me) is some(acknowledged)
    and mine.received_from(sender) is some(held)
    and acknowledged <= held <= quitter.next_slot

  claim succeeds and mine.is_leaving(sender) and mine.left_with(sender) == old quitter.next_slot

  quitter.quit()
  spec owed = quitter.owed_to(me)
  for call in later_calls {
    invariant quitter.owed_to(me) == owed and identical(mine.settings, quitter.settings)

    if call is :remove_peer(peer) and peer == me { continue }
    apply(edit quitter, call)
  }

  mine.hear_farewell(sender, quitter.report_for(me, sent), quitter.unacknowledged(me))
}

// If nobody was missing when a peer went deaf, it gives up on nobody, or else on everyone at once
// as a quitter does.
pub fn a_deaf_peer_takes_no_sides(edit session: Session, deaf_from: Duration, now: MonotonicTime) {
  proved require every peer: Peer {
    if session.heard_from(peer) is some(age) {
      age <= deaf_from and not session.is_missing(peer, deaf_from)
    }
  }

  claim (every peer: Peer { not session.has(peer) })
    or every peer: Peer { session.has(peer) == (old session).has(peer) }

  _ = session.advance(now)
}
