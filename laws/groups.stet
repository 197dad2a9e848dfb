// Proves that a group of peers who hear each other never drop each other, whoever stops hearing
// them and however many others are given up on. This is only here for its proofs.
//
// An outsider either treats the group as one, or has parted from a member and says that all the
// rest were staying with it. Either way, no member that hears from it is told to drop another.
import lockstep { Notice, Peer, Report, Session, Settings, Slots }
import ./call { Call, apply }
import ./leavers { Letter }
import ./network { Network }

// Its methods may be called in any order, with any settings and clock readings, and any letter can
// arrive at any time.
pub type Room {
  pub readonly sessions: List<Session>,
  pub readonly group: Set<Peer>,
  pub readonly letters: List<Letter> = [],
}
  // No member ever gives up on another.
  claim every me in @group {
    @has(me) and every peer in @group { peer == me or @sessions[me].has(peer) }
  }

  claim every me, session in @sessions { @knows_everyone(me, session) }
  claim every session in @sessions { @is_well_informed(session) }
  claim every me, session in @sessions {
    if @group.has(me) { @leaves_group_out(session) } else { @is_harmless(session) }
  }

  claim every letter in @letters { @is_honest(letter) }
  claim every letter in @letters { @is_harmless_letter(letter) }

pub fn Room.new(
  size: Size,
  take group: Set<Peer>,
  start: MonotonicTime,
  settings: Settings,
) -> Room {
  proved require every member in group { 0 <= member < size }

  Room { sessions: Network.new(size, start, settings).sessions, group }
}

pub fn Room.advance(edit self, me: Peer, now: MonotonicTime) {
  proved require @has(me) and @hears_group(me, now)

  spec before = @sessions[me]
  _ = @sessions[me].advance(now)
  spec after = @sessions[me]
  prove every leaver: Peer {
    if after.has_settled(leaver) and not before.has_settled(leaver) {
      every peer: Peer {
        if after.account_from(peer) is some(notices) { notices.has(leaver) }
      }
    }
  }

  prove every peer: Peer {
    if after.has(peer) {
      identical(after.account_from(peer), before.account_from(peer))
    }
  }

  prove every peer: Peer {
    if before.has_parted_from(peer) { after.has_parted_from(peer) }
  }

  prove every member in @group {
    if @has_left(before, member) { @has_left(after, member) }
  }

  // A member that it still heard would have vouched for the rest, so it gives up on all or none.
  prove every first in @group {
    if before.is_lost(first, before.age(now)) {
      every member in @group {
        if before.has(member) { before.is_missing(member, before.age(now)) }
      }
    }
  }

  prove every first in @group {
    if @treats_group_as_one(before) and not after.has(first) { @has_left(after, first) }
  }

  prove if @treats_group_as_one(before) and (every member in @group { after.has(member) }) {
    @treats_group_as_one(after)
  }
}

// Anyone may give up on an outsider, and an outsider that has parted from a member on anyone at
// all.
pub fn Room.give_up(edit self, me: Peer, peer: Peer) {
  proved require @has(me)
  proved require not @group.has(peer)
    or any member in @group { @sessions[me].has_parted_from(member) }

  @sessions[me].give_up(peer)
}

pub fn Room.quit(edit self, me: Peer) {
  proved require @has(me) and not @group.has(me)

  @sessions[me].quit()
  prove every member in @group { @has_left(@sessions[me], member) }
}

pub fn Room.note(edit self, me: Peer, call: Call) {
  proved require @has(me)
  proved require call is :note_guess(_)
    | :note_inputs(_, _)
    | :note_passed(_, _, _)
    | :note_rollback(_)

  apply(edit @sessions[me], call)
}

pub fn Room.send(edit self, from: Peer, to: Peer, now: MonotonicTime) {
  proved require @has(from) and @has(to) and @hears_group(from, now)

  report = @sessions[from].report_for(to, now)
  prove every leaver, notice in report.gone {
    is_with_leaver = notice.parting is :dropped_sender | :given_up_with_recipient
    is_with_leaver == @sessions[from].is_stayer(to, leaver)
      and (@sessions[from].has_settled(leaver) or notice.stayers.has(to) == is_with_leaver)
  }

  prove every leaver: Peer {
    if @sessions[from].has(to) and @sessions[from].has_settled(leaver) {
      @sessions[to].has_parted_from(leaver)
    }
  }

  spec sender = @sessions[from]
  prove every leaver, notice in report.gone {
    every peer: Peer {
      notice.stayers.has(peer)
        == (sender.is_stayer(peer, leaver) and not sender.has_settled(leaver))
    }
  }

  prove every peer: Peer { report.gone.has(peer) == sender.has_parted_from(peer) }
  prove if @group.has(from) {
    every member in @group { not report.missing.has(member) }
  }

  prove if @treats_group_as_one(sender) { @shows_group_as_one(report.gone) }

  // No member cuts off another, so a member's drop is settled only once they've all gone.
  prove every first in @group {
    if sender.has_settled(first) {
      every member in @group { not sender.has(member) }
    }
  }

  prove every first in @group {
    if not @group.has(from) and @has_left(sender, first) { @shows_it_left(report.gone, first) }
  }

  @letters.push(Letter { from, to, report })
}

pub fn Room.deliver(edit self, index: Size, now: MonotonicTime) {
  require index < @letters.size

  letter = @letters[index]
  spec before = @sessions[letter.to]
  prove if @group.has(letter.to) { @spares_group(before, letter) }
  @sessions[letter.to].hear(letter.from, letter.report, now)
  spec after = @sessions[letter.to]
  spec report = letter.report
  prove every leaver: Peer {
    after.has_settled(leaver) == before.has_settled(leaver)
      and if before.has_parted_from(leaver) { after.has_parted_from(leaver) }
  }

  prove every peer: Peer {
    if after.account_from(peer) is some(notices) {
      before.has(peer)
        and (identical(before.account_from(peer), notices)
          or (peer == letter.from and identical(notices, report.gone)))
    }
  }

  prove @is_well_informed(after)
  prove every leaver: Peer {
    every peer: Peer {
      after.is_stayer(peer, leaver)
        == if not before.has(leaver) or after.has(leaver) {
          before.is_stayer(peer, leaver)
        } else if before.is_staying(report) {
          report.gone.get(leaver) is some(notice) and notice.stayers.has(peer)
        } else {
          before.is_kept_by_sender(peer, report)
        }
    }
  }

  prove if @group.has(letter.to) { @leaves_group_out(after) }
  prove every member in @group {
    if @has_left(before, member) { @has_left(after, member) }
  }

  prove every peer: Peer {
    after.has(peer) == (before.has(peer) and not before.is_told_to_drop(peer, letter.from, report))
      and after.has_parted_from(peer)
        == (before.has_parted_from(peer) or (before.has(peer) and not after.has(peer)))
  }

  prove if @treats_group_as_one(before)
      and not before.is_staying(report)
      and @group.has(letter.from) {
    @has_left(after, letter.from)
  }

  prove every first in @group {
    if @treats_group_as_one(before)
        and before.is_staying(report)
        and @shows_it_left(report.gone, first) {
      @has_left(after, first)
    }
  } by {
    prove if report.gone.has(first) and before.has(first) and before.is_staying(report) {
      not after.has(first)
    }
  }

  prove every first in @group {
    if @treats_group_as_one(before) and @shows_it_left(report.gone, first) {
      not before.has_parted_from(first)
        and every member in @group { not before.is_kept_by_sender(member, report) }
    }
  }

  prove every a in @group {
    every b in @group {
      if @treats_group_as_one(before)
          and @shows_group_as_one(report.gone)
          and before.is_kept_by_sender(a, report) {
        before.is_kept_by_sender(b, report)
      }
    }
  }

  prove if @treats_group_as_one(before)
      and before.is_staying(report)
      and @shows_group_as_one(report.gone) {
    every member in @group { after.has(member) }
  }

  prove if @treats_group_as_one(before)
      and not before.is_staying(report)
      and not @group.has(letter.from) {
    @treats_group_as_one(after)
  }

  prove if @treats_group_as_one(before)
      and before.is_staying(report)
      and @shows_group_as_one(report.gone) {
    @treats_group_as_one(after)
  }
}

pub fn Room.deliver_farewell(edit self, index: Size, inputs: Slots) {
  require index < @letters.size

  letter = @letters[index]
  spec before = @sessions[letter.to]
  prove if @group.has(letter.to) { @spares_group(before, letter) }
  @sessions[letter.to].hear_farewell(letter.from, letter.report, inputs)
}

spec fn Room.has(self, peer: Peer) -> Bool { 0 <= peer < @sessions.size }

// No member is missing for a member. An outsider may hear whom it likes.
spec fn Room.hears_group(self, me: Peer, now: MonotonicTime) -> Bool {
  not @group.has(me)
    or every member in @group { not @sessions[me].is_missing(member, @sessions[me].age(now)) }
}

// Each of the others is either with a peer or was given up on.
spec fn Room.knows_everyone(self, me: Peer, session: Session) -> Bool {
  every peer: Peer {
    (session.noted_for(peer) is not none) == (@has(peer) and peer != me)
      and session.why_gone(peer) != :removed
  }
}

// What it has heard from those that are with it is true.
spec fn Room.is_well_informed(self, session: Session) -> Bool {
  every peer, other in @sessions {
    (if session.account_from(peer) is some(notices) {
      every leaver: Peer {
        if notices.has(leaver) or session.has_settled(leaver) { other.has_parted_from(leaver) }
      }
    })
      and if @group.has(peer) and session.newest_from(peer) is some(report) {
        every member in @group { not report.missing.has(member) }
      }
  }
}

spec fn Room.leaves_group_out(self, session: Session) -> Bool {
  every leaver: Peer {
    every member in @group { not session.is_stayer(member, leaver) }
  }
}

spec fn Room.is_harmless(self, session: Session) -> Bool {
  @treats_group_as_one(session) or any member in @group { @has_left(session, member) }
}

spec fn Room.treats_group_as_one(self, session: Session) -> Bool {
  every a in @group {
    session.has(a) and every b in @group {
      every leaver: Peer { session.is_stayer(a, leaver) == session.is_stayer(b, leaver) }
    }
  }
}

// It has parted from this member, and takes any that are still with it to be staying with that one.
spec fn Room.has_left(self, session: Session, first: Peer) -> Bool {
  session.has_parted_from(first) and every member in @group {
    session.has_parted_from(member) or session.is_stayer(member, first)
  }
}

spec fn Room.is_honest(self, letter: Letter) -> Bool {
  Letter { from, to, report } = letter
  @has(from)
    and @has(to)
    and report.is_farewell == report.gone.has(to)
    and every leaver, notice in report.gone {
      is_with_leaver = notice.parting is :dropped_sender | :given_up_with_recipient
      @sessions[from].has_parted_from(leaver)
        and notice.parting != :removed
        and (is_with_leaver == notice.stayers.has(to)
          or (is_with_leaver and (report.is_farewell or @sessions[to].has_parted_from(leaver))))
    }
}

// These are the same three cases, as a report shows them.
spec fn Room.is_harmless_letter(self, letter: Letter) -> Bool {
  notices = letter.report.gone
  if @group.has(letter.from) {
    every member in @group {
      not letter.report.missing.has(member)
        and not notices.has(member)
        and every _, notice in notices { not notice.stayers.has(member) }
    }
  } else {
    @shows_group_as_one(notices) or any member in @group { @shows_it_left(notices, member) }
  }
}

spec fn Room.shows_group_as_one(self, notices: Map<Peer, Notice>) -> Bool {
  every a in @group {
    not notices.has(a) and every b in @group {
      every _, notice in notices { notice.stayers.has(a) == notice.stayers.has(b) }
    }
  }
}

spec fn Room.shows_it_left(self, notices: Map<Peer, Notice>, first: Peer) -> Bool {
  notices.get(first) is some(notice)
    and every member in @group { notices.has(member) or notice.stayers.has(member) }
}

// What a member makes of a letter.
spec fn Room.spares_group(self, session: Session, letter: Letter) -> Bool {
  Letter { from, report, .. } = letter
  if session.is_staying(report) {
    every member in @group {
      not report.gone.has(member) and every leaver, notice in report.gone {
        not (session.has(leaver) and notice.stayers.has(member))
      }
    }
  } else {
    not @group.has(from)
      and every member in @group { not session.is_kept_by_sender(member, report) }
  }
}
