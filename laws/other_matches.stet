// Other matches: a report with another match number changes nothing.
import lockstep { Peer, Session }

// A report is refused by a session of any other match, whatever state the two are in.
pub fn other_matches_are_not_heard(
  edit mine: Session,
  stray: Session,
  me: Peer,
  sender: Peer,
  sent: MonotonicTime,
  heard: MonotonicTime,
) {
  proved require stray.has(me) and stray.settings.match_number != mine.settings.match_number

  claim fails and identical(mine, old mine)

  mine.hear(sender, stray.report_for(me, sent), heard)
}
