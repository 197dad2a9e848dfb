// Staying together: a group of peers who hear each other never drop each other, whoever stops
// hearing them and however many others are given up on.
//
// An outsider either treats the group as one, or has parted from a member and says that all the
// rest were staying with it. Either way, no member that hears from it is told to drop another.
import lockstep { Notice, Peer, Report, Session, Settings, Slots }
import ./common/call { Call, apply }
import ./common/mail { Letter }
import ./common/start { new_sessions }

// A match whose first claim states the law. Its methods may be called in any order, with any
// settings and clock readings, so long as their `proved require` lines are met.
pub type StayingTogether {
  pub readonly sessions: List<Session>,
  pub readonly group: Set<Peer>,
  pub readonly letters: List<Letter> = [],
}
  // No member ever gives up on another.
  claim every me in @group {
    @has(me) and every peer in @group { peer == me or @sessions[me].has(peer) }
  }

  claim every me, session in @sessions { @knows_everyone(me, session) }
  claim every session in @sessions { @is_well_informed(session) }
  claim every session in @sessions { @hears_members_vouch(session) }
  claim every me, session in @sessions {
    if @group.has(me) { @leaves_group_out(session) } else { @is_harmless(session) }
  }

  claim every letter in @letters { @is_honest(letter) }
  claim every letter in @letters { @is_harmless_letter(letter) }

pub fn StayingTogether.new(
  size: Size,
  take group: Set<Peer>,
  start: MonotonicTime,
  settings: Settings,
) -> StayingTogether {
  proved require every member in group { 0 <= member < size }

  StayingTogether { sessions: new_sessions(size, start, settings), group }
}

pub fn StayingTogether.advance(edit self, me: Peer, now: MonotonicTime) {
  proved require @has(me) and @hears_group(me, now)

  spec before = @sessions[me]
  _ = @sessions[me].advance(now)
  spec after = @sessions[me]
  prove every leaver: Peer {
    if after.has_settled(leaver) and not before.has_settled(leaver) {
      every peer: Peer {
        if after.account_from(peer) is some(notices) { notices.has(leaver) }
      }
    }
  }

  prove every peer: Peer {
    if after.has(peer) {
      identical(after.account_from(peer), before.account_from(peer))
    }
  }

  prove every peer: Peer {
    if before.has_parted_from(peer) { after.has_parted_from(peer) }
  }

  prove every member in @group {
    if @has_left(before, member) { @has_left(after, member) }
  }

  // A member that it still heard would have vouched for the rest, so it gives up on all or none.
  prove every first in @group {
    if before.is_lost(first, before.age(now)) {
      every member in @group {
        if before.has(member) { before.is_missing(member, before.age(now)) }
      }
    }
  }

  prove every first in @group {
    if @treats_group_as_one(before) and not after.has(first) { @has_left(after, first) }
  }

  prove if @treats_group_as_one(before) and (every member in @group { after.has(member) }) {
    @treats_group_as_one(after)
  }
}

// Anyone may give up on an outsider, and an outsider that has parted from a member on anyone at
// all.
pub fn StayingTogether.give_up(edit self, me: Peer, peer: Peer) {
  proved require @has(me)
  proved require not @group.has(peer)
    or any member in @group { @sessions[me].has_parted_from(member) }

  @sessions[me].give_up(peer)
}

pub fn StayingTogether.quit(edit self, me: Peer) {
  proved require @has(me) and not @group.has(me)

  @sessions[me].quit()
  prove every member in @group { @has_left(@sessions[me], member) }
}

pub fn StayingTogether.note(edit self, me: Peer, call: Call) {
  proved require @has(me)
  proved require call is :note_guess(_)
    | :note_inputs(_, _)
    | :note_passed(_, _, _)
    | :note_rollback(_)

  spec before = @sessions[me]
  apply(edit @sessions[me], call)
  spec after = @sessions[me]
  prove every peer: Peer {
    identical(after.account_from(peer), before.account_from(peer))
      and after.has_parted_from(peer) == before.has_parted_from(peer)
      and after.has_settled(peer) == before.has_settled(peer)
  }
}

pub fn StayingTogether.send(edit self, from: Peer, to: Peer, now: MonotonicTime) {
  proved require @has(from) and @has(to) and @hears_group(from, now)

  letter = Letter { from, to, report: @sessions[from].report_for(to, now) }
  prove is_account_of(@sessions[from], letter)
  proof @letter_is_harmless(letter)
  @letters.push(letter)
}

pub fn StayingTogether.deliver(edit self, index: Size, now: MonotonicTime) {
  require index < @letters.size

  letter = @letters[index]
  spec earlier = self
  @sessions[letter.to].hear(letter.from, letter.report, now)

  spec (before, after) = (earlier.sessions[letter.to], @sessions[letter.to])
  prove has_followed(before, after, letter)
  proof earlier.hearing_is_harmless(letter, after)

  // Its accounts are those that it had, or the letter's.
  prove every peer: Peer {
    if after.account_from(peer) is some(notices) {
      before.has(peer)
        and (identical(before.account_from(peer), notices)
          or (peer == letter.from and identical(notices, letter.report.gone)))
    }
  }

  prove earlier.is_well_informed(after)
}

pub fn StayingTogether.deliver_farewell(edit self, index: Size, inputs: Slots) {
  require index < @letters.size

  letter = @letters[index]
  spec earlier = self
  @sessions[letter.to].hear_farewell(letter.from, letter.report, inputs)
  prove has_followed(earlier.sessions[letter.to], @sessions[letter.to], letter)
  proof earlier.hearing_is_harmless(letter, @sessions[letter.to])
}

// Whatever state a peer quits in, its next report costs us nobody but itself.
pub fn a_quitter_takes_nobody_with_it(
  edit mine: Session,
  edit quitter: Session,
  me: Peer,
  sender: Peer,
  sent: MonotonicTime,
  heard: MonotonicTime,
) {
  claim if succeeds { not mine.has(sender) }
  claim every peer: Peer { peer == sender or mine.has(peer) == (old mine).has(peer) }

  quitter.quit()
  mine.hear(sender, quitter.report_for(me, sent), heard)
}

// If nobody was missing when a peer went deaf, it gives up on nobody, or else on everyone at once
// as a quitter does.
pub fn a_deaf_peer_takes_no_sides(edit session: Session, deaf_from: Duration, now: MonotonicTime) {
  proved require every peer: Peer {
    if session.heard_from(peer) is some(age) {
      age <= deaf_from and not session.is_missing(peer, deaf_from)
    }
  }

  claim (every peer: Peer { not session.has(peer) })
    or every peer: Peer { session.has(peer) == (old session).has(peer) }

  _ = session.advance(now)
}

proof fn StayingTogether.letter_is_harmless(self, letter: Letter) {
  require @has(letter.from) and @has(letter.to) and is_account_of(@sessions[letter.from], letter)
  require not @group.has(letter.from)
    or every member in @group { not letter.report.missing.has(member) }

  claim @is_honest(letter)
  claim @is_harmless_letter(letter)

  sender = @sessions[letter.from]
  notices = letter.report.gone
  prove every leaver: Peer {
    if sender.has(letter.to) and sender.has_settled(leaver) {
      @sessions[letter.to].has_parted_from(leaver)
    }
  }

  if @group.has(letter.from) {
    prove every member in @group { not notices.has(member) }
    prove every member in @group {
      every _, notice in notices { not notice.stayers.has(member) }
    }
  } else {
    prove if @treats_group_as_one(sender) { @shows_group_as_one(notices) }

    // No member cuts off another, so a member's drop is settled only once they've all gone.
    prove every first in @group {
      if sender.has_settled(first) {
        every member in @group { not sender.has(member) }
      }
    }

    prove every first in @group {
      if @has_left(sender, first) { @shows_it_left(notices, first) }
    }
  }
}

proof fn StayingTogether.hearing_is_harmless(self, letter: Letter, after: Session) {
  require @is_honest(letter) and @is_harmless_letter(letter)
  require has_followed(@sessions[letter.to], after, letter)

  claim if @group.has(letter.to) {
    @leaves_group_out(after) and every member in @group { member == letter.to or after.has(member) }
  } else {
    @is_harmless(after)
  }

  before = @sessions[letter.to]
  report = letter.report
  if @group.has(letter.to) {
    prove @spares_group(before, letter)
  } else if not @treats_group_as_one(before) {
    // It has left the group already, and nothing undoes that.
    prove every first in @group {
      if @has_left(before, first) { @has_left(after, first) }
    }
  } else if before.is_staying(report) {
    // It follows the sender, and ends up as the sender was.
    prove every first in @group {
      if @shows_it_left(report.gone, first) { not after.has(first) and @has_left(after, first) }
    }

    if @shows_group_as_one(report.gone) {
      prove every member in @group { after.has(member) }
      prove @treats_group_as_one(after)
    }
  } else if @group.has(letter.from) {
    prove @has_left(after, letter.from)
  } else {
    // It parts from an outsider, whom it takes to be staying with all of the group or none.
    prove every first in @group {
      if @shows_it_left(report.gone, first) {
        not before.has_parted_from(first)
          and every member in @group { not before.is_kept_by_sender(member, report) }
      }
    }

    prove every a in @group {
      every b in @group {
        if @shows_group_as_one(report.gone) and before.is_kept_by_sender(a, report) {
          before.is_kept_by_sender(b, report)
        }
      }
    }

    prove @treats_group_as_one(after)
  }
}

// What a letter says of the peers that have left its sender.
spec fn is_account_of(sender: Session, letter: Letter) -> Bool {
  Letter { to, report, .. } = letter
  to != letter.from
    and report.is_farewell == not sender.has(to)
    and (every peer: Peer { report.gone.has(peer) == sender.has_parted_from(peer) })
    and every leaver, notice in report.gone {
      notice.parting != :removed
        and (notice.parting is :dropped_sender | :given_up_with_recipient)
          == sender.is_stayer(to, leaver)
        and every peer: Peer {
          notice.stayers.has(peer)
            == (sender.is_stayer(peer, leaver) and not sender.has_settled(leaver))
        }
    }
}

// What hearing a letter does to a session's peers and leavers.
spec fn has_followed(before: Session, after: Session, letter: Letter) -> Bool {
  Letter { from, report, .. } = letter
  before.has(from) and every leaver: Peer {
    is_dropped = before.has(leaver) and before.is_told_to_drop(leaver, from, report)
    after.has(leaver) == (before.has(leaver) and not is_dropped)
      and after.has_parted_from(leaver) == (before.has_parted_from(leaver) or is_dropped)
      and after.has_settled(leaver) == before.has_settled(leaver)
      and every peer: Peer {
        after.is_stayer(peer, leaver)
          == if not is_dropped {
            before.is_stayer(peer, leaver)
          } else if before.is_staying(report) {
            report.gone.get(leaver) is some(notice) and notice.stayers.has(peer)
          } else {
            before.is_kept_by_sender(peer, report)
          }
      }
  }
}

spec fn StayingTogether.has(self, peer: Peer) -> Bool { 0 <= peer < @sessions.size }

// No member is missing for a member. An outsider may hear whom it likes.
spec fn StayingTogether.hears_group(self, me: Peer, now: MonotonicTime) -> Bool {
  not @group.has(me)
    or every member in @group { not @sessions[me].is_missing(member, @sessions[me].age(now)) }
}

// Each of the others is either with a peer or was given up on.
spec fn StayingTogether.knows_everyone(self, me: Peer, session: Session) -> Bool {
  every peer: Peer {
    (session.noted_for(peer) is not none) == (@has(peer) and peer != me)
      and session.why_gone(peer) != :removed
  }
}

// Those that are with it have really parted from the leavers that it takes them to have.
spec fn StayingTogether.is_well_informed(self, session: Session) -> Bool {
  every peer, other in @sessions {
    if session.account_from(peer) is some(notices) {
      every leaver: Peer {
        if notices.has(leaver) or session.has_settled(leaver) { other.has_parted_from(leaver) }
      }
    }
  }
}

spec fn StayingTogether.hears_members_vouch(self, session: Session) -> Bool {
  every witness in @group {
    if session.newest_from(witness) is some(report) {
      every member in @group { not report.missing.has(member) }
    }
  }
}

spec fn StayingTogether.leaves_group_out(self, session: Session) -> Bool {
  every leaver: Peer {
    every member in @group { not session.is_stayer(member, leaver) }
  }
}

spec fn StayingTogether.is_harmless(self, session: Session) -> Bool {
  @treats_group_as_one(session) or any member in @group { @has_left(session, member) }
}

spec fn StayingTogether.treats_group_as_one(self, session: Session) -> Bool {
  every a in @group {
    session.has(a) and every b in @group {
      every leaver: Peer { session.is_stayer(a, leaver) == session.is_stayer(b, leaver) }
    }
  }
}

// It has parted from this member, and takes any that are still with it to be staying with that one.
spec fn StayingTogether.has_left(self, session: Session, first: Peer) -> Bool {
  session.has_parted_from(first) and every member in @group {
    session.has_parted_from(member) or session.is_stayer(member, first)
  }
}

spec fn StayingTogether.is_honest(self, letter: Letter) -> Bool {
  Letter { from, to, report } = letter
  @has(from)
    and @has(to)
    and report.is_farewell == report.gone.has(to)
    and every leaver, notice in report.gone {
      is_with_leaver = notice.parting is :dropped_sender | :given_up_with_recipient
      @sessions[from].has_parted_from(leaver)
        and notice.parting != :removed
        and (is_with_leaver == notice.stayers.has(to)
          or (is_with_leaver and (report.is_farewell or @sessions[to].has_parted_from(leaver))))
    }
}

// A member's letter says nothing against any member. An outsider's either treats the group as one,
// or shows that it has left a member with whom all the rest were staying.
spec fn StayingTogether.is_harmless_letter(self, letter: Letter) -> Bool {
  notices = letter.report.gone
  if @group.has(letter.from) {
    every member in @group {
      not letter.report.missing.has(member)
        and not notices.has(member)
        and every _, notice in notices { not notice.stayers.has(member) }
    }
  } else {
    @shows_group_as_one(notices) or any member in @group { @shows_it_left(notices, member) }
  }
}

spec fn StayingTogether.shows_group_as_one(self, notices: Map<Peer, Notice>) -> Bool {
  every a in @group {
    not notices.has(a) and every b in @group {
      every _, notice in notices { notice.stayers.has(a) == notice.stayers.has(b) }
    }
  }
}

spec fn StayingTogether.shows_it_left(self, notices: Map<Peer, Notice>, first: Peer) -> Bool {
  notices.get(first) is some(notice)
    and every member in @group { notices.has(member) or notice.stayers.has(member) }
}

// What a member makes of a letter.
spec fn StayingTogether.spares_group(self, session: Session, letter: Letter) -> Bool {
  Letter { from, report, .. } = letter
  if session.is_staying(report) {
    every member in @group {
      not report.gone.has(member) and every leaver, notice in report.gone {
        not (session.has(leaver) and notice.stayers.has(member))
      }
    }
  } else {
    not @group.has(from)
      and every member in @group { not session.is_kept_by_sender(member, report) }
  }
}
