// Peers that nobody has decided to part stay together, in whatever order the news reaches them.
import lockstep { Peer, Report, Session }
import random

fn at(time: Duration) -> MonotonicTime { MonotonicTime.distant_past() + 24h + time }

data Letter { from: Peer, to: Peer, report: Report }

// The peers before `group_size` are the group, and the rest are outsiders.
data Room { sessions: List<Session>, group_size: Size, letters: List<Letter> = [], rng: random.Rng }

type Count = Int where 2 <= it <= 4

fn Room.new(group_size: Count, outsiders: Count, seed: Int) -> Room {
  peers = List.filled_by(group_size + outsiders, peer => peer)
  sessions = peers.map(me => Session.new(peers.filter(peer => peer != me), at(0s)))
  Room { sessions, group_size, rng: random.new(seed) }
}

fn Room.pick_outsider(edit self) -> Peer { @rng.between(@group_size, @sessions.size - 1) }

fn Room.pick_other_than(edit self, peer: Peer) -> Peer {
  (peer + @rng.between(1, @sessions.size - 1)) % @sessions.size
}

fn Room.has_parted(self, me: Peer, peer: Peer) -> Bool { @sessions[me].why_gone(peer) is not none }

fn Room.write(self, from: Peer, to: Peer) -> Letter {
  Letter { from, to, report: @sessions[from].report_for(to, at(0s)) }
}

fn Room.deliver(edit self, letter: Letter) {
  @sessions[letter.to].hear(letter.from, letter.report, at(0s)) catch :unknown_peer {}
  if letter.to < @group_size {
    for member in 0..@group_size { expect not @has_parted(letter.to, member) }
  }
}

// Sends a few reports, and settles what drops it can. After each, that report or any earlier one
// arrives.
fn Room.stir(edit self) {
  for _ in 0..@rng.below(20) {
    from = @rng.below(@sessions.size)
    to = @pick_other_than(from)
    _ = @sessions[from].advance(at(0s))
    @letters.push(@write(from, to))
    index = if @rng.chance(0.7) { @letters.size - 1 } else { @rng.below(@letters.size) }
    @deliver(@letters[index])
  }
}

// Everyone hears everyone, until there's no more news. Any two peers then agree on who's with them,
// or else they've parted, since their drops couldn't be settled otherwise.
fn Room.finish(edit self) {
  for _ in 0..5 { @stir() }
  size = @sessions.size
  for _ in 0..size {
    for from in 0..size {
      for to in 0..size {
        if from != to { @deliver(@write(from, to)) }
      }
    }
  }

  for a in 0..size {
    for b in 0..size {
      if @has_parted(a, b) { continue }
      for peer in 0..size { expect @has_parted(a, peer) == @has_parted(b, peer) }
    }
  }
}

test "a game and those that it keeps stay together, whatever those that it dropped go on to do" (
  group_size: Count,
  outsiders: Count,
  seed: Int,
) {
  var room = Room.new(group_size, outsiders, seed)
  for outsider in group_size..group_size + outsiders {
    room.sessions[0].give_up(outsider)
    if room.rng.chance(0.5) { room.stir() }
  }

  for _ in 0..4 {
    room.stir()
    dropped = room.pick_outsider()
    if room.has_parted(dropped, 0) {
      room.sessions[dropped].give_up(room.pick_other_than(dropped))
    }
  }

  room.finish()
  for outsider in group_size..group_size + outsiders { expect room.has_parted(1, outsider) }
}

test "a group stays together while others give up on all of it, or on each other, or quit" (
  group_size: Count,
  outsiders: Count,
  seed: Int,
) {
  var room = Room.new(group_size, outsiders, seed)
  for _ in 0..3 {
    (outsider, other) = (room.pick_outsider(), room.pick_outsider())
    match room.rng.below(4) {
      0 => room.sessions[outsider].quit()
      1 => for member in 0..group_size { room.sessions[outsider].give_up(member) }
      2 => room.sessions[room.rng.below(group_size)].give_up(outsider)
      else => if other != outsider { room.sessions[outsider].give_up(other) }
    }

    room.stir()
  }

  room.finish()
}
