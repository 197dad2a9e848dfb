// A quitter's inputs: its farewell brings all that it gave before quitting, and none that it gives
// later ever counts in the others' game, whether it would come in a packet or be passed on.
import lockstep { Peer, Relay, Session, Settings, Tick }
import ./common/call { Call, apply }
import ./common/mail { Packet, Parcel }
import ./common/start { new_sessions }

// Whatever a quitter goes on to do, short of removing us, any one of its farewells leaves us with
// exactly the inputs that it had given. network.stet proves that two peers who are still
// together have the counts that this requires.
pub fn a_farewell_brings_the_last_inputs(
  edit mine: Session,
  edit quitter: Session,
  me: Peer,
  sender: Peer,
  later_calls: [Call],
  sent: MonotonicTime,
) {
  proved require identical(mine.settings, quitter.settings)
  proved require quitter.acknowledged_by(me) is some(acknowledged)
    and mine.received_from(sender) is some(held)
    and acknowledged <= held <= quitter.next_slot

  claim succeeds and mine.is_leaving(sender) and mine.left_with(sender) == old quitter.next_slot

  quitter.quit()
  spec owed = quitter.owed_to(me)
  for call in later_calls {
    invariant quitter.owed_to(me) == owed and identical(mine.settings, quitter.settings)

    if call is :remove_peer(peer) and peer == me { continue }
    apply(edit quitter, call)
  }

  mine.hear_farewell(sender, quitter.report_for(me, sent), quitter.unacknowledged(me))
}

// A match whose first claim is that no later input counts. Its methods may be called in any order.
pub type NothingAfterQuitting {
  pub readonly sessions: List<Session>,
  pub readonly packets: List<Packet> = [],
  pub readonly parcels: List<Parcel> = [],

  // How many inputs each quitter had given when it first quit.
  pub readonly quit_with: Map<Peer, Tick> = Map(),
}
  // Nobody has an input that a peer gave after quitting, or has yet to give.
  claim every session in @sessions {
    every peer: Peer {
      if session.noted_for(peer) is some(end) { @has_given(peer, end) }
    }
  }

  // Nor is one on its way.
  claim every packet in @packets {
    @has(packet.to)
      and ((packet.report.is_farewell and packet.inputs.start == packet.inputs.end)
        or @has_given(packet.from, packet.inputs.end))
  }

  claim every parcel in @parcels {
    @has(parcel.to) and @has_given(parcel.relay.leaver, parcel.relay.slots.end)
  }

  // Nor will one be sent.
  claim every quitter, given in @quit_with {
    @has(quitter) and every peer: Peer {
      not @sessions[quitter].has(peer) and (@sessions[quitter].owed_to(peer)?.end else 0) <= given
    }
  }

pub fn NothingAfterQuitting.new(
  size: Size,
  start: MonotonicTime,
  settings: Settings,
) -> NothingAfterQuitting {
  NothingAfterQuitting { sessions: new_sessions(size, start, settings) }
}

// The game may do anything but make up inputs. That includes hearing any report at all.
pub fn NothingAfterQuitting.make_call(edit self, me: Peer, call: Call) {
  require 0 <= me < @sessions.size
  require call is not :hear_farewell(_, _, _) | :note_inputs(_, _) | :note_passed(_, _, _)

  apply(edit @sessions[me], call)
  if call is :quit and not @quit_with.has(me) { @quit_with[me] = @sessions[me].next_slot }
}

pub fn NothingAfterQuitting.send(edit self, from: Peer, to: Peer, now: MonotonicTime) {
  require 0 <= from < @sessions.size and 0 <= to < @sessions.size

  report = @sessions[from].report_for(to, now)
  @packets.push(Packet { from, to, report, inputs: @sessions[from].unacknowledged(to) })
}

pub fn NothingAfterQuitting.pass_on(edit self, from: Peer, to: Peer) {
  require 0 <= from < @sessions.size and 0 <= to < @sessions.size

  @parcels.append(@sessions[from].to_pass_on(to).map(relay => Parcel { from, to, relay }))
}

pub fn NothingAfterQuitting.deliver_packet(edit self, index: Size, now: MonotonicTime) {
  require index < @packets.size

  Packet { from, to, report, inputs } = @packets[index]
  if report.is_farewell { return @sessions[to].hear_farewell(from, report, inputs) }
  @sessions[to].hear(from, report, now)
  @sessions[to].note_inputs(from, inputs.end)
}

pub fn NothingAfterQuitting.deliver_parcel(edit self, index: Size) {
  require index < @parcels.size

  Parcel { from, to, relay } = @parcels[index]
  @sessions[to].note_passed(from, relay.leaver, relay.slots.end)
}

spec fn NothingAfterQuitting.has(self, peer: Peer) -> Bool { 0 <= peer < @sessions.size }

// Whether a peer has given this many inputs, not counting any since it quit.
spec fn NothingAfterQuitting.has_given(self, peer: Peer, count: Tick) -> Bool {
  @has(peer) and count <= (@quit_with.get(peer) else @sessions[peer].next_slot)
}
