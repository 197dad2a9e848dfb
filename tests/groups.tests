// Peers that nobody has decided to part stay together, in whatever order the news reaches them.
import lockstep { Peer }
import random
import ./helpers/table { Packet, Table, routes_among }

// A table whose reports arrive in a random order. The peers before `group_size` are the group, and
// the rest are outsiders.
data Gossip { table: Table, group_size: Size, sent: List<Packet> = [], rng: random.Rng }

type Count = Int where 2 <= it <= 4

fn Gossip.new(group_size: Count, outsiders: Count, seed: Int) -> Gossip {
  Gossip { table: Table.new(group_size + outsiders), group_size, rng: random.new(seed) }
}

fn Gossip.pick_outsider(edit self) -> Peer { @rng.between(@group_size, @table.sessions.size - 1) }

fn Gossip.pick_other_than(edit self, peer: Peer) -> Peer {
  (peer + @rng.between(1, @table.sessions.size - 1)) % @table.sessions.size
}

fn Gossip.has_parted(self, me: Peer, peer: Peer) -> Bool {
  @table.sessions[me].why_gone(peer) is not none
}

// No member may part from another on hearing it.
fn Gossip.deliver(edit self, packet: Packet) {
  @table.hear(packet) catch :unknown_peer {}
  if packet.to < @group_size {
    for member in 0..@group_size { expect not @has_parted(packet.to, member) }
  }
}

// Sends a few reports, and settles what drops it can. After each, that report or any earlier one
// arrives.
fn Gossip.stir(edit self) {
  for _ in 0..@rng.below(20) {
    from = @rng.below(@table.sessions.size)
    to = @pick_other_than(from)
    _ = @table.advance(from)
    @sent.push(@table.packet(from, to))
    index = if @rng.chance(0.7) { @sent.size - 1 } else { @rng.below(@sent.size) }
    @deliver(@sent[index])
  }
}

// Everyone hears everyone, until there's no more news. Any two peers then agree on who's with them,
// or else they've parted, since their drops couldn't be settled otherwise.
fn Gossip.finish(edit self) {
  for _ in 0..5 { @stir() }
  size = @table.sessions.size
  for _ in 0..size {
    for (from, to) in routes_among(@table.peers()) { @deliver(@table.packet(from, to)) }
  }

  for a in 0..size {
    for b in 0..size {
      if @has_parted(a, b) { continue }
      for peer in 0..size { expect @has_parted(a, peer) == @has_parted(b, peer) }
    }
  }
}

test "a game and those that it keeps stay together, whatever those that it dropped go on to do" (
  group_size: Count,
  outsiders: Count,
  seed: Int,
) {
  var gossip = Gossip.new(group_size, outsiders, seed)
  for outsider in group_size..group_size + outsiders {
    gossip.table.sessions[0].give_up(outsider)
    if gossip.rng.chance(0.5) { gossip.stir() }
  }

  for _ in 0..4 {
    gossip.stir()
    dropped = gossip.pick_outsider()
    if gossip.has_parted(dropped, 0) {
      gossip.table.sessions[dropped].give_up(gossip.pick_other_than(dropped))
    }
  }

  gossip.finish()
  for outsider in group_size..group_size + outsiders { expect gossip.has_parted(1, outsider) }
}

test "a group stays together while others give up on all of it, or on each other, or quit" (
  group_size: Count,
  outsiders: Count,
  seed: Int,
) {
  var gossip = Gossip.new(group_size, outsiders, seed)
  for _ in 0..3 {
    (outsider, other) = (gossip.pick_outsider(), gossip.pick_outsider())
    match gossip.rng.below(4) {
      0 => gossip.table.sessions[outsider].quit()
      1 => for member in 0..group_size { gossip.table.sessions[outsider].give_up(member) }
      2 => gossip.table.sessions[gossip.rng.below(group_size)].give_up(outsider)
      else => if other != outsider { gossip.table.sessions[outsider].give_up(other) }
    }

    gossip.stir()
  }

  gossip.finish()
}
