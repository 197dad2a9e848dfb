// Use a Table to test a few calls in an exact order. It has bare sessions, whose reports arrive
// only when the test says so, and it checks no rules itself. For a whole match, use a Referee.
import lockstep { Advice, Drop, Peer, Reason, Report, Session, Settings, Slots, Ticks }

// The clock reading at this time of a test, which may be up to a day before it starts.
pub fn at(time: Duration) -> MonotonicTime { MonotonicTime.distant_past() + 24h + time }

// Peers are numbered from 0. Time stands still unless a test moves it on.
pub data Table {
  sessions: List<Session>,
  time: Duration = 0s,

  // The delay that each peer ran each tick with, by `advance`.
  delays: List<List<Ticks>>,
}

// A report, and the ticks of its sender's inputs that go with it.
pub data Packet { from: Peer, to: Peer, report: Report, inputs: Slots }

pub fn Table.new(size: Size, settings: Settings = Settings {}) -> Table {
  peers = List.filled_by(size, peer => peer)
  Table {
    sessions: peers.map(me => Session.new(peers.filter(peer => peer != me), at(0s), settings)),
    delays: List.filled(size, List<Ticks>()),
  }
}

pub fn Table.peers(self) -> List<Peer> { List.filled_by(@sessions.size, peer => peer) }

// Returns each sender and recipient among these peers, in order.
pub fn routes_among(peers: [Peer]) -> List<(Peer, Peer)> {
  peers.flat_map(from => peers.filter(to => to != from).map(to => (from, to)))
}

pub fn Table.advance(edit self, me: Peer) -> Advice {
  advice = @sessions[me].advance(at(@time))
  if advice.action is :run(_) { @delays[me].push(@sessions[me].delay) }
  advice
}

pub fn Table.run(edit self, me: Peer, ticks: Size) {
  for _ in 0..ticks { expect @advance(me).action is :run(_) }
}

pub fn Table.run_to_stall(edit self, me: Peer) {
  while @advance(me).action is :run(_) {}
}

// Asks for advice, and returns its drops in order of peer.
pub fn Table.drops(edit self, me: Peer) -> List<Drop> {
  @advance(me).dropped.sorted_by(drop => drop.peer)
}

// Returns why each peer has gone, as one of them sees it.
pub fn Table.reasons(self, me: Peer) -> List<Reason?> {
  @peers().map(peer => @sessions[me].why_gone(peer))
}

// Makes a packet, for a test to look at or to deliver later.
pub fn Table.packet(self, from: Peer, to: Peer) -> Packet {
  report = @sessions[from].report_for(to, at(@time))
  Packet { from, to, report, inputs: @sessions[from].unacknowledged(to) }
}

// Has a packet's recipient hear its report, and take no inputs.
pub fn Table.hear(edit self, packet: Packet) {
  @sessions[packet.to].hear(packet.from, packet.report, at(@time))
}

// Sends a report and no inputs.
pub fn Table.tell(edit self, from: Peer, to: Peer) { @hear(@packet(from, to)) }

// Sends a report and the sender's inputs, which are taken by `note_inputs`.
pub fn Table.send(edit self, from: Peer, to: Peer) {
  packet = @packet(from, to)
  @hear(packet)
  @sessions[to].note_inputs(from, packet.inputs.end)
}

// Sends a farewell and the sender's inputs, which are taken by `hear_farewell`.
pub fn Table.send_farewell(edit self, from: Peer, to: Peer) {
  packet = @packet(from, to)
  @sessions[to].hear_farewell(from, packet.report, packet.inputs)
}

// Sends a report, and whatever inputs of leavers there are to pass on.
pub fn Table.pass(edit self, from: Peer, to: Peer) {
  relays = @sessions[from].to_pass_on(to)
  @tell(from, to)
  for relay in relays {
    @sessions[to].note_passed(from, relay.leaver, relay.slots.end)
  }
}
