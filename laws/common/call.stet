// The calls that the laws are about.
import lockstep { Peer, Report, Session, Slots, Tick }

// Everything that a game can do to a session. The reports and times may be anything at all.
pub type Call =
  | advance(MonotonicTime)
  | give_up(Peer)
  | hear(Peer, Report, MonotonicTime)
  | hear_farewell(Peer, Report, Slots)
  | note_guess(Bool)
  | note_inputs(Peer, Tick)
  | note_passed(Peer, Peer, Tick)
  | note_rollback(Size)
  | quit
  | remove_peer(Peer)

pub fn apply(edit session: Session, call: Call) {
  match call {
    :advance(now) => _ = session.advance(now)
    :give_up(leaver) => session.give_up(leaver) catch _ {}
    :hear(sender, report, now) => session.hear(sender, report, now) catch _ {}
    :hear_farewell(sender, report, inputs) => session.hear_farewell(
      sender, report, inputs,
    ) catch _ {}
    :note_guess(was_wrong) => session.note_guess(was_wrong)
    :note_inputs(sender, end) => session.note_inputs(sender, end) catch _ {}
    :note_passed(sender, leaver, end) => session.note_passed(sender, leaver, end) catch _ {}
    :note_rollback(redone) => session.note_rollback(redone)
    :quit => session.quit()
    :remove_peer(leaver) => session.remove_peer(leaver) catch _ {}
  }
}
