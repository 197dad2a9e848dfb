// Whole matches in which peers are dropped.
import lockstep { Drop, Peer, Reason, Settings }
import ../demo/world { Conditions }
import ./helpers/referee { Referee }

const limited = Settings { silence_limit: 2s }

// Peers may switch delay on different ticks here, since several leave at once and the sides of a
// split play on apart. A freeze here may also have a machine leap ahead, which can slow the last.
fn start(
  players: Size,
  settings: Settings = limited,
  conditions: Conditions = Conditions {},
  seed: Int = 1,
) -> Referee {
  var referee = Referee.new(players, settings, conditions, seed)
  referee.checks_same_delay = false
  referee.checks_fair_pacing = false
  referee
}

fn Referee.cut(edit self, senders: [Peer], recipients: [Peer]) {
  for from in senders {
    for to in recipients { @game.conditions.cuts.add((from, to)) }
  }
}

fn Referee.split(edit self, one_side: [Peer], other_side: [Peer]) {
  @cut(one_side, other_side)
  @cut(other_side, one_side)
}

fn Referee.why_gone(self, me: Peer, peer: Peer) -> Reason? {
  @game.machines[me].player.session.why_gone(peer)
}

fn Referee.drops(self, me: Peer) -> List<Drop> {
  @game.machines[me].player.dropped.sorted_by(drop => drop.peer)
}

// Whether these have all been told of the same drops, of everyone else, and are running ticks.
fn Referee.play_on_together(self, side: [Peer]) -> Bool {
  side.all(me => {
    @game.machines[me].player.others == side.filter(peer => peer != me)
      and side.all(peer => @game.are_together(me, peer))
      and @drops(me) == @drops(side[0])
      and @game.time - @records[me].last_run_at < 200ms
  })
}

test "those who stay agree on the longer run of a leaver's inputs, and return to full speed" {
  var referee = start(3, seed: each(1..6))
  referee.watch_until(5s)
  referee.cut([2], [1])
  referee.watch_until(5_100ms)
  referee.game.kill(2)
  referee.watch_until(6s)
  end = referee.held(0, 2)
  expect end - referee.held(1, 2) == 6

  referee.watch_until(7_500ms)
  expect referee.play_on_together([0, 1]) and referee.drops(0) == [Drop { peer: 2, end }]

  referee.watch_until(30s)
  expect referee.play_on_together([0, 1])
  expect referee.tallies.all(tally => tally.longest_delay <= 2 and tally.last_held_up_at < 12s)
}

test "inputs that one peer was passing on when it died count only if they reached someone" {
  var referee = start(4)
  referee.watch_until(5s)
  referee.cut([3], [1, 2])
  shared = referee.held(3, 3)
  while referee.held(3, 3) < shared + 5 { referee.watch_turn() }
  referee.game.kill(3)
  while referee.why_gone(0, 3) is none { referee.watch_turn() }
  expect [0, 1, 2].map(me => referee.held(me, 3)) == [shared + 5, shared, shared]

  is_reached = each(true, false)
  referee.cut([0], if is_reached { [2] } else { [1, 2] })
  while referee.game.machines[0].player.session.to_pass_on(1).is_empty() { referee.watch_turn() }
  referee.game.kill(0)

  referee.watch_until(10s)
  last = Drop { peer: 3, end: if is_reached { shared + 5 } else { shared } }
  expect referee.play_on_together([1, 2]) and referee.drops(1)[1] == last
}

test "a peer that stops hearing the others, one after the other, plays on alone" {
  var referee = start(3)
  referee.watch_until(5s)
  referee.cut([0], [2])
  referee.watch_until(5_050ms)
  referee.cut([1], [2])
  referee.watch_until(10s)
  expect referee.play_on_together([0, 1]) and referee.play_on_together([2])
}

test "nobody is dropped while someone still hears them" {
  var referee = start(3)
  referee.watch_until(5s)
  referee.split([0], [2])
  referee.watch_until(10s)
  referee.game.conditions.cuts.clear()
  referee.watch_until(11s)
  expect referee.play_on_together([0, 1, 2])
}

test "a game can end the stall from one broken route by giving up on the peer that it doesn't hear" {
  var referee = start(3)
  referee.watch_until(5s)
  referee.split([0], [2])
  referee.watch_until(8s)
  referee.game.machines[0].player.session.give_up(2)
  referee.watch_until(8_500ms)
  expect referee.play_on_together([0, 1])
}

test "a game that gives up on two peers keeps a third, though a few of its packets are lost" {
  var referee = start(4, Settings {})
  referee.watch_until(5s)
  for peer in [2, 3] { referee.game.machines[0].player.session.give_up(peer) }
  referee.cut([0], [1, 2])
  referee.watch_until(5_080ms)
  referee.game.conditions.cuts.clear()
  referee.watch_until(8s)
  expect referee.play_on_together([0, 1]) and referee.play_on_together([2, 3])
}

test "a peer that quits is dropped at once, with no silence limit" {
  var referee = start(3, Settings {})
  referee.watch_until(5s)
  referee.quit(2)
  referee.watch_until(5_200ms)
  referee.game.kill(2)
  referee.watch_until(5_500ms)
  expect referee.play_on_together([0, 1])
}

test "a peer that was frozen learns that it was dropped, and its packets change nothing" {
  var referee = start(3)
  referee.watch_until(5s)
  referee.game.machines[2].due_at += 3s
  referee.watch_until(8s)
  expect referee.play_on_together([0, 1])

  before = referee.drops(0)
  referee.watch_until(8_500ms)
  expect [0, 1].all(peer => referee.why_gone(2, peer) == :gave_up_on_us)
  referee.watch_until(12s)
  expect referee.play_on_together([0, 1]) and referee.drops(0) == before
}

test "a freeze that's shorter than the limit drops nobody" {
  var referee = start(3)
  referee.watch_until(5s)
  referee.game.machines[2].due_at += 1_500ms
  referee.watch_until(12s)
  expect referee.play_on_together([0, 1, 2])
}

test "on a bad network, a peer that never starts is dropped, and each side of a split plays on" {
  var referee = start(5, limited, Conditions { jitter: 30ms, loss: 0.2 }, seed: each(1..11))
  referee.game.kill(4)
  referee.watch_until(10s)
  expect referee.play_on_together([0, 1, 2, 3]) and referee.drops(0) == [Drop { peer: 4, end: 0 }]

  referee.split([0, 1], [2, 3])
  referee.watch_until(15s)
  expect referee.play_on_together([0, 1]) and referee.play_on_together([2, 3])
}

// With jitter, routes that are cut at once still fall silent at different times.
test "two peers that stop hearing the rest, in turn or at once, leave both groups whole" {
  set_time_limit(120s)
  rest = List.filled_by(each(2, 3), peer => peer)
  deaf = [rest.size, rest.size + 1]
  conditions = Conditions { latency: 30ms, jitter: 20ms }
  var referee = start(rest.size + 2, limited, conditions, seed: each(1..31))
  referee.watch_until(5s)
  referee.cut([0], deaf)
  referee.watch_until(5s + each(0ms, 50ms, 1s))
  referee.cut(rest, deaf)
  referee.watch_until(10s)
  expect referee.play_on_together(rest) and referee.play_on_together(deaf)
}

test "an outage between two houses that ends right at the limit parts no housemates" {
  set_time_limit(120s)
  var referee = start(4, limited, Conditions { jitter: 30ms }, seed: each(1..51))
  referee.watch_until(5s)
  referee.split([0, 1], [2, 3])
  referee.watch_until(7_020ms)
  referee.game.conditions.cuts.clear()
  referee.watch_until(10_020ms)
  expect referee.game.are_together(0, 1) and referee.game.are_together(2, 3)
}

test "two peers that die a second apart are both dropped within the limit of the second" {
  var referee = start(5, limited, Conditions { latency: 30ms, jitter: 20ms }, seed: each(1..6))
  for (time, leaver) in [(5s, 4), (6s, 3)] {
    referee.watch_until(time)
    referee.game.kill(leaver)
  }

  referee.watch_until(8_300ms)
  expect referee.play_on_together([0, 1, 2])
}

// The last packet takes a trip, and then so do the news that it's missing and the news of its drop.
test "a single peer that dies is dropped within three trips of the limit" {
  players = each(2, 3, 5)
  var referee =
    start(players, limited, Conditions { latency: 30ms, jitter: 20ms }, seed: each(1..6))
  referee.watch_until(5s)
  referee.game.kill(players - 1)
  referee.watch_until(7_150ms)
  expect referee.play_on_together(List.filled_by(players - 1, peer => peer))
}

test "the stalls of one drop after another don't raise the delay" {
  var referee = start(6, Settings { ..limited, min_delay: 2 })
  gap = each(2_100ms, 2_500ms, 3s)
  for leaver in 2..6 {
    referee.watch_until(gap * leaver)
    referee.cut([leaver], [1])
    referee.watch_until(gap * leaver + 100ms)
    referee.game.kill(leaver)
  }

  referee.watch_until(25s)
  expect referee.play_on_together([0, 1])
  expect referee.tallies.all(tally => tally.longest_delay == 2)
}

test "a quitter's last press counts for all who stay, even if only one of them hears it go" {
  var referee = start(3, Settings {}, seed: each(1..6))
  referee.watch_until(5s)
  referee.cut([2], [0, 1])
  referee.watch_until(5_100ms)

  // The packets of this turn are lost too, which is as if they'd never been sent.
  before = copy referee.game.machines[2].player.inputs[2]
  referee.game.machines[2].input = 200
  while referee.held(2, 2) == before.size { referee.watch_turn() }
  referee.quit(2)
  given = copy referee.game.machines[2].player.inputs[2]
  expect not before.has(given[given.size - 1])

  referee.game.conditions.cuts.clear()
  if each(false, true) { referee.cut([2], [1]) }
  referee.watch_until(5_500ms)
  expect referee.play_on_together([0, 1])
    and referee.drops(0) == [Drop { peer: 2, end: given.size }]
  for me in [0, 1] {
    expect referee.game.machines[me].player.inputs[2] == given
    expect referee.records[me].certain.size > given.size
  }
}

test "a quitter's last inputs all get through a bad network" {
  var referee = start(2, Settings {}, Conditions { jitter: 30ms, loss: 0.2 }, seed: each(1..101))
  while referee.records[0].certain.size <= 60 { referee.watch_turn() }
  referee.quit(0)
  given = referee.held(0, 0)

  referee.watch_until(referee.game.time + 1s)
  expect referee.drops(1) == [Drop { peer: 0, end: given }]
  expect referee.records[1].certain[60] == referee.records[0].certain[60]
}

type UpTo4 = Int where 0 <= it <= 4

type Breakage =
  | latency(u8)
  | jitter(u8)
  | loss(UpTo4)
  | cut(UpTo4, UpTo4)
  | split_at(UpTo4)
  | mend
  | freeze(UpTo4, u8)
  | give_up(UpTo4, UpTo4)
  | quit(UpTo4)
  | die(UpTo4)

// Each breakage is followed by a pause, in units of 2 ms.
type Breakages = List<(Breakage, u8)> where it.size <= 14

fn Referee.suffer(edit self, breakage: Breakage) {
  players = @records.size
  match breakage {
    :latency(ms) => @game.conditions.latency = 1ms * ms
    :jitter(ms) => @game.conditions.jitter = 1ms * ms
    :loss(fourths) => @game.conditions.loss = F64(fourths) / 4.0
    :cut(from, to) => @cut([from % players], [to % players])
    :split_at(first) => {
      peers = List.filled_by(players, peer => peer)
      @split(peers[..first % players], peers[first % players..])
    }
    :mend => @game.conditions.cuts.clear()
    :freeze(peer, ms) => @game.machines[peer % players].due_at = @next_turn_at() + 3ms * ms
    :give_up(me, peer) => if me % players != peer % players {
      @game.machines[me % players].player.session.give_up(peer % players)
    }
    :quit(peer) => @quit(peer % players)
    :die(peer) => if @game.survivors().size > 1 { @game.kill(peer % players) }
  }
}

// The limit is short, so that peers often go missing in the middle of another's drop.
test "whatever goes wrong, those who play on together agree, and nobody is left stuck" (
  more_players: UpTo4,
  prediction_limit: UpTo4,
  breakages: Breakages,
  seed: Int,
) {
  set_time_limit(120s)
  players = 3 + more_players % 3
  settings = Settings {
    silence_limit: 300ms,
    prediction_limit: prediction_limit * 2,
    max_delay: 4,
    review_period: 30ms,
  }

  var referee = start(players, settings, Conditions { repeats: 0.1, restlessness: 0.5 }, seed)
  for (breakage, pause) in breakages {
    referee.suffer(breakage)
    referee.watch_until(referee.next_turn_at() + 2ms * pause)
  }

  referee.game.conditions = Conditions {}
  referee.watch_until(referee.next_turn_at() + 3s)
  survivors = referee.game.survivors()
  for me in survivors {
    side = survivors.filter(peer => referee.why_gone(me, peer) is none)
    expect referee.play_on_together(side)
    expect side.all(peer => referee.delay_of(peer) == referee.delay_of(me))
      or referee.is_changing_delay(side)
  }
}

fn Referee.delay_of(self, me: Peer) -> Int { @game.machines[me].player.session.delay }

// Whether they hold one proposal, whose tick some of them have yet to run.
fn Referee.is_changing_delay(self, side: [Peer]) -> Bool {
  sessions = side.map(me => @game.machines[me].player.session)
  proposal = sessions[0].proposal
  sessions.all(session => session.proposal == proposal)
    and sessions.any(session => session.tick <= proposal.from_tick)
}

type Fate = dies | quits | goes_unheard | goes_deaf | freezes | is_given_up_on

// A fate befalls one of a peer's routes at a time, with a pause after each, in units of 0.5 ms.
data Exit { fate: Fate, first_route: UpTo4, pause: u8 }

type Exits = List<Exit> where 1 <= it.size <= 3

test "however the others go, those who hear each other drop them and play on together" (
  has_third_member: Bool,
  exits: Exits,
  is_lossy: Bool,
  seed: Int,
) {
  set_time_limit(120s)
  group = List.filled_by(if has_third_member { 3 } else { 2 }, peer => peer)
  players = group.size + exits.size
  conditions = if is_lossy { Conditions { jitter: 30ms, loss: 0.2 } } else { Conditions {} }
  var referee = start(players, Settings { silence_limit: 1s }, conditions, seed)
  referee.watch_until(500ms)

  for index, exit in exits {
    leaver = group.size + index
    for route in 0..players {
      other = (exit.first_route + route) % players
      if exit.fate == :goes_deaf { referee.cut([other], [leaver]) }
      if exit.fate is :dies | :goes_unheard { referee.cut([leaver], [other]) }
      referee.watch_until(referee.next_turn_at() + 500us * exit.pause)
    }

    match exit.fate {
      :dies => referee.game.kill(leaver)
      :quits => referee.quit(leaver)
      :freezes => referee.game.machines[leaver].due_at += 5s
      :is_given_up_on => referee.game.machines[0].player.session.give_up(leaver)
      :goes_deaf | :goes_unheard => {}
    }
  }

  referee.watch_until(referee.next_turn_at() + 3s)
  expect referee.play_on_together(group)
  referee.watch_until(referee.next_turn_at() + 3s)
  expect referee.play_on_together(group)
}

// Something befalls the routes from some peers to others, which are picked by the bits of a byte.
// It's followed by a pause, in units of 2 ms.
data Outage { is_mended: Bool, senders: u8, recipients: u8, pause: u8 }

type Outages = List<Outage> where it.size <= 8

test "whatever befalls the routes between houses, housemates who hear each other stay together" (
  more_players: UpTo4,
  has_third_house: Bool,
  outages: Outages,
  seed: Int,
) {
  set_time_limit(120s)
  peers = List.filled_by(4 + more_players % 3, peer => peer)
  houses = if has_third_house { 3 } else { 2 }
  var referee =
    start(peers.size, Settings { silence_limit: 300ms }, Conditions { jitter: 30ms }, seed)
  for outage in outages {
    for from in peers.filter(peer => (outage.senders >> peer) & 1 == 0) {
      for to in peers.filter(peer => (outage.recipients >> peer) & 1 == 0) {
        edit cuts = referee.game.conditions.cuts
        if outage.is_mended { _ = cuts.swap_remove((from, to)) }
        if not outage.is_mended and from % houses != to % houses { cuts.add((from, to)) }
      }
    }

    referee.watch_until(referee.next_turn_at() + 2ms * outage.pause)
  }

  referee.game.conditions.cuts.clear()
  referee.watch_until(referee.next_turn_at() + 1s)
  for me in peers {
    side = peers.filter(peer => referee.why_gone(me, peer) is none)
    expect referee.play_on_together(side)
    expect peers.all(peer => peer % houses != me % houses or side.has(peer))
  }
}
