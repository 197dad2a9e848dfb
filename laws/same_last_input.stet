// The same last input: those who play on together agree on each leaver's last input, whatever is
// lost and whoever else leaves.
//
// When a drop is settled, each member of the settler's side has reported the same number of the
// leaver's inputs, having cut off everyone outside. If one had more by now, it would have got them
// from another member, who had them earlier, and so on without end. So none has, or ever will.
import lockstep { Drop, Notice, Peer, Session, Settings, Slots }
import ./common/call { Call, apply }
import ./common/mail { Letter, Parcel }
import ./common/start { new_sessions }

// The drops in one piece of advice, and the session that gave it, as it was then.
pub data Telling { me: Peer, dropped: List<Drop>, view: Session }

// Who last added to a peer's inputs from a leaver, and how many hands those had been through.
spec data Source { from: Peer, hops: Int }

// A match whose first claim states the law. Its methods may be called in any order, with any
// settings and clock readings, and reports and passed inputs may travel apart.
pub type SameLastInput {
  pub readonly sessions: List<Session>,
  pub readonly letters: List<Letter> = [],
  pub readonly parcels: List<Parcel> = [],
  pub readonly tellings: List<Telling> = [],

  // By peer and leaver. This is the proof's bookkeeping, and no session sees it.
  sources: ProofOnly<SpecMap<(Peer, Peer), Source>> = proof_only(SpecMap<(Peer, Peer), Source>()),
}
  // We, and everyone who's still with us, have exactly the inputs of each drop that we were told
  // of.
  claim every telling in @tellings {
    @has(telling.me) and every drop in telling.dropped {
      every peer, session in @sessions {
        if peer == telling.me or @sessions[telling.me].has(peer) {
          session.left_with(drop.peer) == drop.end
        }
      }
    }
  }

  claim @knows_everyone()
  claim @accounts_are_true()
  claim @parcels_are_true()
  claim @sources_are_true()
  claim every telling in @tellings { @is_sealed(telling) }

pub fn SameLastInput.new(size: Size, start: MonotonicTime, settings: Settings) -> SameLastInput {
  SameLastInput { sessions: new_sessions(size, start, settings) }
}

// Two peers that play on together are never told of different last inputs.
pub proof fn SameLastInput.agrees(
  self,
  mine: Telling,
  theirs: Telling,
  my_drop: Drop,
  their_drop: Drop,
) {
  require @tellings.has(mine) and mine.dropped.has(my_drop)
  require @tellings.has(theirs) and theirs.dropped.has(their_drop)

  claim if my_drop.peer == their_drop.peer and @sessions[mine.me].has(theirs.me) {
    my_drop.end == their_drop.end
  }
}

pub fn SameLastInput.advance(edit self, me: Peer, now: MonotonicTime) -> List<Drop> {
  require 0 <= me < @sessions.size

  dropped = @sessions[me].advance(now).dropped
  @note_telling(me, dropped)
  dropped
}

fn SameLastInput.note_telling(edit self, me: Peer, dropped: [Drop]) {
  proved require @has(me) and every drop in dropped { @is_agreed(me, drop) }

  prove every drop in dropped {
    every peer in 0..@sessions.size {
      if @sessions[me].left_with(peer) is none { @sessions[peer].left_with(drop.peer) == drop.end }
    }
  } by {
    @has_no_more(me, peer, drop)
  }

  @tellings.push(Telling { me, dropped, view: @sessions[me] })
}

// The game may give up, quit, remove a peer by hand, and note whatever inputs it likes.
pub fn SameLastInput.make_call(edit self, me: Peer, call: Call) {
  require 0 <= me < @sessions.size
  require call is not :advance(_) | :hear(_, _, _) | :hear_farewell(_, _, _) | :note_passed(_, _, _)

  apply(edit @sessions[me], call)
}

pub fn SameLastInput.send(edit self, from: Peer, to: Peer, now: MonotonicTime) {
  require 0 <= from < @sessions.size and 0 <= to < @sessions.size

  report = @sessions[from].report_for(to, now)
  @letters.push(Letter { from, to, report })
}

pub fn SameLastInput.pass_on(edit self, from: Peer, to: Peer) {
  require 0 <= from < @sessions.size and 0 <= to < @sessions.size

  @parcels.append(@sessions[from].to_pass_on(to).map(relay => Parcel { from, to, relay }))
}

pub fn SameLastInput.deliver_letter(edit self, index: Size, now: MonotonicTime) {
  require index < @letters.size

  letter = @letters[index]
  @sessions[letter.to].hear(letter.from, letter.report, now)
}

// A farewell may come with any inputs at all.
pub fn SameLastInput.deliver_farewell(edit self, index: Size, inputs: Slots) {
  require index < @letters.size

  letter = @letters[index]
  @sessions[letter.to].hear_farewell(letter.from, letter.report, inputs)
}

// Only the inputs before `end` may have fitted in the packet.
pub fn SameLastInput.deliver_parcel(edit self, index: Size, end: Size) {
  require index < @parcels.size and end <= @parcels[index].relay.slots.end

  Parcel { from, to, relay } = @parcels[index]
  spec is_more = @sessions[to].left_with(relay.leaver) is some(held) and end > held
  spec source = Source { from, hops: @hops(from, relay.leaver) + 1 }
  @sessions[to].note_passed(from, relay.leaver, end)
  @sources =
    proof_only(if is_more { @sources.with_entry((to, relay.leaver), source) } else { @sources })
}

spec fn SameLastInput.has(self, peer: Peer) -> Bool { 0 <= peer < @sessions.size }

spec fn SameLastInput.is_agreed(self, me: Peer, drop: Drop) -> Bool {
  @sessions[me].left_with(drop.peer) == drop.end and @sessions[me].is_agreed(drop.peer, drop.end)
}

spec fn SameLastInput.hops(self, peer: Peer, leaver: Peer) -> Int {
  @sources.get((peer, leaver))?.hops else 0
}

// Each of the others is either with a peer or has gone from it.
spec fn SameLastInput.knows_everyone(self) -> Bool {
  every me, session in @sessions {
    every peer: Peer {
      (session.noted_for(peer) is not none) == (@has(peer) and peer != me)
    }
  }
}

spec fn SameLastInput.accounts_are_true(self) -> Bool {
  (every letter in @letters {
    @has(letter.to) and @is_true_account(letter.from, letter.report.gone)
  })
    and every session in @sessions {
      every peer: Peer {
        if session.account_from(peer) is some(notices) { @is_true_account(peer, notices) }
      }
    }
}

// If a peer has more inputs now than it reported, they came from someone whom it hadn't cut off.
spec fn SameLastInput.is_true_account(self, peer: Peer, notices: Map<Peer, Notice>) -> Bool {
  @has(peer) and every leaver, notice in notices {
    @sessions[peer].left_with(leaver) is some(held)
      and notice.received <= held
      and (notice.received == held
        or (@sources.get((peer, leaver)) is some(source) and not notices.has(source.from)))
  }
}

spec fn SameLastInput.parcels_are_true(self) -> Bool {
  every parcel in @parcels {
    @has(parcel.from)
      and @has(parcel.to)
      and @sessions[parcel.from].left_with(parcel.relay.leaver) is some(held)
      and parcel.relay.slots.end <= held
  }
}

// A source has more than the peer that it supplied, or had as many first.
spec fn SameLastInput.sources_are_true(self) -> Bool {
  every peer: Peer {
    every leaver: Peer {
      if @sources.get((peer, leaver)) is some(source) {
        @has(peer)
          and @has(source.from)
          and source.hops > 0
          and @sessions[peer].left_with(leaver) is some(held)
          and @sessions[source.from].left_with(leaver) is some(supply)
          and (supply > held or (supply == held and @hops(source.from, leaver) < source.hops))
      }
    }
  }
}

// Those who were on the side that was told all have the same inputs, and listen only to each other.
spec fn SameLastInput.is_sealed(self, telling: Telling) -> Bool {
  @has(telling.me)
    and telling.view.left_with(telling.me) is none
    and every drop in telling.dropped {
      every peer, session in @sessions {
        if telling.view.left_with(peer) is none {
          session.left_with(drop.peer) == drop.end and every other: Peer {
            if session.has(other) { telling.view.left_with(other) is none }
          }
        }
      }
    }
}

proof fn SameLastInput.has_no_more(self, me: Peer, peer: Peer, drop: Drop) {
  require @has(me) and @has(peer) and @is_agreed(me, drop)
  decreases ((1 << 56) - (@sessions[peer].left_with(drop.peer) else 0), @hops(peer, drop.peer))

  claim if @sessions[me].left_with(peer) is none {
    @sessions[peer].left_with(drop.peer) == drop.end
  }

  if @sources.get((peer, drop.peer)) is some(source) { @has_no_more(me, source.from, drop) }
}
