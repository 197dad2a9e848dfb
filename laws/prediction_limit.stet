// The prediction limit: whatever calls a game makes, it's never told to run beyond it.
import lockstep { Drop, Peer, Session, Settings, Tick }
import ./common/call { Call, apply }

// Returns the most ticks that were ever run past the inputs of one peer, until it was removed or we
// were told of its drop.
pub fn most_guessed(
  watched: Peer,
  others: [Peer],
  start: MonotonicTime,
  settings: Settings,
  calls: [Call],
) -> Int {
  require others.has(watched)

  claim result <= settings.prediction_limit

  var session = Session.new(others, start, settings), received: Tick = 0, most = 0
  for call in calls {
    invariant session.awaited_from(watched) is some(end) and end == received

    match call {
      :advance(now) => {
        advice = session.advance(now)
        if advice.dropped.has(Drop { peer: watched, end: received }) { break }
        if advice.action is :run(run) { most = max(most, run.tick + 1 - received) }
      }
      :note_inputs(peer, end) => {
        session.note_inputs(peer, end) catch _ { continue }
        if peer == watched { received = max(received, end) }
      }
      :hear_farewell(peer, report, inputs) => {
        session.hear_farewell(peer, report, inputs) catch _ { continue }
        if peer == watched and inputs.start <= received { received = max(received, inputs.end) }
      }
      :note_passed(sender, leaver, end) => {
        session.note_passed(sender, leaver, end) catch _ { continue }
        if leaver == watched { received = max(received, end) }
      }
      :remove_peer(peer) => {
        if peer == watched { break }
        session.remove_peer(peer) catch _ {}
      }
      :give_up(_) | :hear(_, _, _) | :note_guess(_) | :note_rollback(_) | :quit =>
        apply(edit session, call)
    }
  }

  most
}
