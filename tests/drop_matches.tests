// Whole matches in which peers are dropped. An umpire that can see every machine checks the rules
// at each turn, from the inputs that the players really hold.
import lockstep { Drop, Peer, Reason, Run, Settings, Tick }
import ../demo/world { Conditions, World }

type Umpire { game: World, settings: Settings, records: List<Record> }

data Record {
  confirmed: Tick = 0,
  keep_from: Tick = 0,

  // The state before each tick, as it was when everything before that tick was first confirmed.
  certain: List<u64> = [],
  longest_delay: Int = 0,
  last_run_at: Duration = 0s,
  last_held_up_at: Duration = 0s,

  // How many inputs it had given when it first quit.
  quit_with: Tick? = none,
}

const limited = Settings { silence_limit: 2s }

fn start(
  players: Size,
  settings: Settings = limited,
  conditions: Conditions = Conditions {},
  seed: Int = 1,
) -> Umpire {
  game = World.new(players, settings, conditions, seed)
  Umpire { game, settings, records: List.filled(players, Record {}) }
}

fn Umpire.watch_until(edit self, end: Duration) {
  while @next_turn_at() < end { @watch_turn() }
  expect @game.is_in_agreement()

  // Nothing that was confirmed has changed since.
  for peer, record in @records {
    expect @game.machines[peer].player.states[..record.certain.size] == record.certain
  }
}

fn Umpire.next_turn_at(self) -> Duration {
  @game.survivors().map(peer => @game.machines[peer].due_at).min()
    else panic("there are no players")
}

fn Umpire.watch_turn(edit self) {
  turn = @game.step()
  player = @game.machines[turn.peer].player
  session = player.session

  // We have no input that a peer gave after quitting.
  for peer, other in @records {
    if peer != turn.peer and other.quit_with is some(given) {
      expect player.inputs[peer].size <= given
    }
  }

  edit record = @records[turn.peer]

  // A leaver holds us to the prediction limit until we're told of its drop.
  tick = if turn.advice.action is :run(run) { run.tick } else { session.tick }
  limit = @settings.prediction_limit
  may_run = player.others.all(other => tick < player.inputs[other].size + limit)
  expect (turn.advice.action is :run(_)) == may_run
  if may_run { record.last_run_at = @game.time }
  if turn.advice.action is not :run(Run { wait: 0s, .. }) { record.last_held_up_at = @game.time }
  record.longest_delay = max(record.longest_delay, session.delay)

  for drop in turn.advice.dropped {
    expect drop.end >= record.confirmed
    expect player.inputs[drop.peer]
      == @game.machines[drop.peer].player.inputs[drop.peer][..drop.end]
  }

  expect session.confirmed() >= record.confirmed and session.keep_from() >= record.keep_from
  record.confirmed = session.confirmed()
  record.keep_from = session.keep_from()
  expect record.confirmed - record.keep_from <= limit + @settings.max_delay + 1
  certain_end = min(record.confirmed, session.tick) + 1
  record.certain.extend(player.states[record.certain.size..certain_end])

  // We, and all who are with us, have just the inputs that we were told of. None of them lacks an
  // input that we may have discarded.
  for peer, machine in @game.machines {
    if session.why_gone(peer) is not none { continue }
    for drop in player.dropped { expect machine.player.inputs[drop.peer].size == drop.end }
    if not @game.are_together(turn.peer, peer) { continue }
    for other in player.others { expect machine.player.inputs[other].size >= record.keep_from }
  }
}

fn Umpire.cut(edit self, senders: [Peer], recipients: [Peer]) {
  for from in senders {
    for to in recipients { @game.conditions.cuts.add((from, to)) }
  }
}

fn Umpire.split(edit self, one_side: [Peer], other_side: [Peer]) {
  @cut(one_side, other_side)
  @cut(other_side, one_side)
}

fn Umpire.quit(edit self, peer: Peer) {
  @game.machines[peer].player.session.quit()
  @records[peer].quit_with = @records[peer].quit_with else @held(peer, peer)
}

// How many of a peer's inputs a player has.
fn Umpire.held(self, me: Peer, peer: Peer) -> Int { @game.machines[me].player.inputs[peer].size }

fn Umpire.why_gone(self, me: Peer, peer: Peer) -> Reason? {
  @game.machines[me].player.session.why_gone(peer)
}

fn Umpire.drops(self, me: Peer) -> List<Drop> {
  @game.machines[me].player.dropped.sorted_by(drop => drop.peer)
}

// Whether these have all been told of the same drops, of everyone else, and are running ticks.
fn Umpire.play_on_together(self, side: [Peer]) -> Bool {
  side.all(me => {
    @game.machines[me].player.others == side.filter(peer => peer != me)
      and side.all(peer => @game.are_together(me, peer))
      and @drops(me) == @drops(side[0])
      and @game.time - @records[me].last_run_at < 200ms
  })
}

// The ticket's cases 2 to 8.

test "those who stay agree on the longer run of a leaver's inputs, and return to full speed" {
  var umpire = start(3, seed: each(1..6))
  umpire.watch_until(5s)
  umpire.cut([2], [1])
  umpire.watch_until(5_100ms)
  umpire.game.kill(2)
  umpire.watch_until(6s)
  end = umpire.held(0, 2)
  expect end - umpire.held(1, 2) == 6

  umpire.watch_until(7_500ms)
  expect umpire.play_on_together([0, 1]) and umpire.drops(0) == [Drop { peer: 2, end }]

  umpire.watch_until(30s)
  expect umpire.play_on_together([0, 1])
  expect umpire.records.all(record => record.longest_delay <= 2 and record.last_held_up_at < 12s)
}

test "inputs that one peer was passing on when it died count only if they reached someone" {
  var umpire = start(4)
  umpire.watch_until(5s)
  umpire.cut([3], [1, 2])
  shared = umpire.held(3, 3)
  while umpire.held(3, 3) < shared + 5 { umpire.watch_turn() }
  umpire.game.kill(3)
  while umpire.why_gone(0, 3) is none { umpire.watch_turn() }
  expect [0, 1, 2].map(me => umpire.held(me, 3)) == [shared + 5, shared, shared]

  is_reached = each(true, false)
  umpire.cut([0], if is_reached { [2] } else { [1, 2] })
  while umpire.game.machines[0].player.session.to_pass_on(1).is_empty() { umpire.watch_turn() }
  umpire.game.kill(0)

  umpire.watch_until(10s)
  last = Drop { peer: 3, end: if is_reached { shared + 5 } else { shared } }
  expect umpire.play_on_together([1, 2]) and umpire.drops(1)[1] == last
}

test "a peer that stops hearing the others, one after the other, plays on alone" {
  var umpire = start(3)
  umpire.watch_until(5s)
  umpire.cut([0], [2])
  umpire.watch_until(5_050ms)
  umpire.cut([1], [2])
  umpire.watch_until(10s)
  expect umpire.play_on_together([0, 1]) and umpire.play_on_together([2])
}

test "nobody is dropped while someone still hears them" {
  var umpire = start(3)
  umpire.watch_until(5s)
  umpire.split([0], [2])
  umpire.watch_until(10s)
  umpire.game.conditions.cuts.clear()
  umpire.watch_until(11s)
  expect umpire.play_on_together([0, 1, 2])
}

test "a game can end that stall by giving up on the peer that it doesn't hear" {
  var umpire = start(3)
  umpire.watch_until(5s)
  umpire.split([0], [2])
  umpire.watch_until(8s)
  umpire.game.machines[0].player.session.give_up(2)
  umpire.watch_until(8_500ms)
  expect umpire.play_on_together([0, 1])
}

test "a game that gives up on two peers keeps a third, though a few of its packets are lost" {
  var umpire = start(4, Settings {})
  umpire.watch_until(5s)
  for peer in [2, 3] { umpire.game.machines[0].player.session.give_up(peer) }
  umpire.cut([0], [1, 2])
  umpire.watch_until(5_080ms)
  umpire.game.conditions.cuts.clear()
  umpire.watch_until(8s)
  expect umpire.play_on_together([0, 1]) and umpire.play_on_together([2, 3])
}

test "a peer that quits is dropped at once, with no silence limit" {
  var umpire = start(3, Settings {})
  umpire.watch_until(5s)
  umpire.quit(2)
  umpire.watch_until(5_200ms)
  umpire.game.kill(2)
  umpire.watch_until(5_500ms)
  expect umpire.play_on_together([0, 1])
}

test "a peer that was frozen learns that it was dropped, and its packets change nothing" {
  var umpire = start(3)
  umpire.watch_until(5s)
  umpire.game.machines[2].due_at += 3s
  umpire.watch_until(8s)
  expect umpire.play_on_together([0, 1])

  before = umpire.drops(0)
  umpire.watch_until(8_500ms)
  expect [0, 1].all(peer => umpire.why_gone(2, peer) == :gave_up_on_us)
  umpire.watch_until(12s)
  expect umpire.play_on_together([0, 1]) and umpire.drops(0) == before
}

test "a freeze that's shorter than the limit drops nobody" {
  var umpire = start(3)
  umpire.watch_until(5s)
  umpire.game.machines[2].due_at += 1_500ms
  umpire.watch_until(12s)
  expect umpire.play_on_together([0, 1, 2])
}

test "on a bad network, a peer that never starts is dropped, and each side of a split plays on" {
  var umpire = start(5, limited, Conditions { jitter: 30ms, loss: 0.2 }, seed: each(1..11))
  umpire.game.kill(4)
  umpire.watch_until(10s)
  expect umpire.play_on_together([0, 1, 2, 3]) and umpire.drops(0) == [Drop { peer: 4, end: 0 }]

  umpire.split([0, 1], [2, 3])
  umpire.watch_until(15s)
  expect umpire.play_on_together([0, 1]) and umpire.play_on_together([2, 3])
}

// With jitter, routes that are cut at once still fall silent at different times.
test "two peers that stop hearing the rest, in turn or at once, leave both groups whole" {
  set_time_limit(120s)
  rest = List.filled_by(each(2, 3), peer => peer)
  deaf = [rest.size, rest.size + 1]
  conditions = Conditions { latency: 30ms, jitter: 20ms }
  var umpire = start(rest.size + 2, limited, conditions, seed: each(1..31))
  umpire.watch_until(5s)
  umpire.cut([0], deaf)
  umpire.watch_until(5s + each(0ms, 50ms, 1s))
  umpire.cut(rest, deaf)
  umpire.watch_until(10s)
  expect umpire.play_on_together(rest) and umpire.play_on_together(deaf)
}

test "an outage between two houses that ends right at the limit parts no housemates" {
  set_time_limit(120s)
  var umpire = start(4, limited, Conditions { jitter: 30ms }, seed: each(1..51))
  umpire.watch_until(5s)
  umpire.split([0, 1], [2, 3])
  umpire.watch_until(7_020ms)
  umpire.game.conditions.cuts.clear()
  umpire.watch_until(10_020ms)
  expect umpire.game.are_together(0, 1) and umpire.game.are_together(2, 3)
}

test "two peers that die a second apart are both dropped within the limit of the second" {
  var umpire = start(5, limited, Conditions { latency: 30ms, jitter: 20ms }, seed: each(1..6))
  for (time, leaver) in [(5s, 4), (6s, 3)] {
    umpire.watch_until(time)
    umpire.game.kill(leaver)
  }

  umpire.watch_until(8_300ms)
  expect umpire.play_on_together([0, 1, 2])
}

// The last packet takes a trip, and then so do the news that it's missing and the news of its drop.
test "a single peer that dies is dropped within three trips of the limit" {
  players = each(2, 3, 5)
  var umpire = start(players, limited, Conditions { latency: 30ms, jitter: 20ms }, seed: each(1..6))
  umpire.watch_until(5s)
  umpire.game.kill(players - 1)
  umpire.watch_until(7_150ms)
  expect umpire.play_on_together(List.filled_by(players - 1, peer => peer))
}

test "the stalls of one drop after another don't raise the delay" {
  var umpire = start(6, Settings { ..limited, min_delay: 2 })
  gap = each(2_100ms, 2_500ms, 3s)
  for leaver in 2..6 {
    umpire.watch_until(gap * leaver)
    umpire.cut([leaver], [1])
    umpire.watch_until(gap * leaver + 100ms)
    umpire.game.kill(leaver)
  }

  umpire.watch_until(25s)
  expect umpire.play_on_together([0, 1])
  expect umpire.records.all(record => record.longest_delay == 2)
}

// Cases 5 to 7 of the ticket on a quitter's last inputs.

test "a quitter's last press counts for all who stay, even if only one of them hears it go" {
  var umpire = start(3, Settings {}, seed: each(1..6))
  umpire.watch_until(5s)
  umpire.cut([2], [0, 1])
  umpire.watch_until(5_100ms)

  // The packets of this turn are lost too, which is as if they'd never been sent.
  before = copy umpire.game.machines[2].player.inputs[2]
  umpire.game.machines[2].input = 200
  while umpire.held(2, 2) == before.size { umpire.watch_turn() }
  umpire.quit(2)
  given = copy umpire.game.machines[2].player.inputs[2]
  expect not before.has(given[given.size - 1])

  umpire.game.conditions.cuts.clear()
  if each(false, true) { umpire.cut([2], [1]) }
  umpire.watch_until(5_500ms)
  expect umpire.play_on_together([0, 1]) and umpire.drops(0) == [Drop { peer: 2, end: given.size }]
  for me in [0, 1] {
    expect umpire.game.machines[me].player.inputs[2] == given
    expect umpire.records[me].certain.size > given.size
  }
}

test "a quitter's last inputs all get through a bad network" {
  var umpire = start(2, Settings {}, Conditions { jitter: 30ms, loss: 0.2 }, seed: each(1..101))
  while umpire.records[0].certain.size <= 60 { umpire.watch_turn() }
  umpire.quit(0)
  given = umpire.held(0, 0)

  umpire.watch_until(umpire.game.time + 1s)
  expect umpire.drops(1) == [Drop { peer: 0, end: given }]
  expect umpire.records[1].certain[60] == umpire.records[0].certain[60]
}

type Small = Int where 0 <= it <= 4

type Mishap =
  | latency(u8)
  | jitter(u8)
  | loss(Small)
  | cut(Small, Small)
  | split_at(Small)
  | mend
  | freeze(Small, u8)
  | give_up(Small, Small)
  | quit(Small)
  | die(Small)

// Each mishap is followed by a pause, in units of 2 ms.
type Mishaps = List<(Mishap, u8)> where it.size <= 14

fn Umpire.suffer(edit self, mishap: Mishap) {
  players = @records.size
  match mishap {
    :latency(ms) => @game.conditions.latency = 1ms * ms
    :jitter(ms) => @game.conditions.jitter = 1ms * ms
    :loss(fourths) => @game.conditions.loss = F64(fourths) / 4.0
    :cut(from, to) => @cut([from % players], [to % players])
    :split_at(first) => {
      peers = List.filled_by(players, peer => peer)
      @split(peers[..first % players], peers[first % players..])
    }
    :mend => @game.conditions.cuts.clear()
    :freeze(peer, ms) => @game.machines[peer % players].due_at = @next_turn_at() + 3ms * ms
    :give_up(me, peer) => if me % players != peer % players {
      @game.machines[me % players].player.session.give_up(peer % players)
    }
    :quit(peer) => @quit(peer % players)
    :die(peer) => if @game.survivors().size > 1 { @game.kill(peer % players) }
  }
}

// The limit is short, so that peers often go missing in the middle of another's drop.
test "whatever goes wrong, those who play on together agree, and nobody is left stuck" (
  more_players: Small,
  prediction_limit: Small,
  mishaps: Mishaps,
  seed: Int,
) {
  set_time_limit(120s)
  players = 3 + more_players % 3
  settings = Settings {
    silence_limit: 300ms,
    prediction_limit: prediction_limit * 2,
    max_delay: 4,
    review_period: 30ms,
  }

  var umpire = start(players, settings, Conditions { repeats: 0.1, restlessness: 0.5 }, seed)
  for (mishap, pause) in mishaps {
    umpire.suffer(mishap)
    umpire.watch_until(umpire.next_turn_at() + 2ms * pause)
  }

  umpire.game.conditions = Conditions {}
  umpire.watch_until(umpire.next_turn_at() + 3s)
  survivors = umpire.game.survivors()
  for me in survivors {
    side = survivors.filter(peer => umpire.why_gone(me, peer) is none)
    expect umpire.play_on_together(side)
    expect side.all(peer => umpire.delay(peer) == umpire.delay(me))
      or umpire.is_changing_delay(side)
  }
}

fn Umpire.delay(self, me: Peer) -> Int { @game.machines[me].player.session.delay }

// Whether they hold one proposal, whose tick some of them have yet to run.
fn Umpire.is_changing_delay(self, side: [Peer]) -> Bool {
  sessions = side.map(me => @game.machines[me].player.session)
  proposal = sessions[0].proposal
  sessions.all(session => session.proposal == proposal)
    and sessions.any(session => session.tick <= proposal.from_tick)
}

type Fate = dies | quits | goes_unheard | goes_deaf | freezes | is_given_up_on

// A fate befalls one of a peer's routes at a time, with a pause after each, in units of 0.5 ms.
data Exit { fate: Fate, first_route: Small, pause: u8 }

type Exits = List<Exit> where 1 <= it.size <= 3

test "however the others go, those who hear each other drop them and play on together" (
  has_third_member: Bool,
  exits: Exits,
  is_lossy: Bool,
  seed: Int,
) {
  set_time_limit(120s)
  group = List.filled_by(if has_third_member { 3 } else { 2 }, peer => peer)
  players = group.size + exits.size
  conditions = if is_lossy { Conditions { jitter: 30ms, loss: 0.2 } } else { Conditions {} }
  var umpire = start(players, Settings { silence_limit: 1s }, conditions, seed)
  umpire.watch_until(500ms)

  for index, exit in exits {
    leaver = group.size + index
    for route in 0..players {
      other = (exit.first_route + route) % players
      if exit.fate == :goes_deaf { umpire.cut([other], [leaver]) }
      if exit.fate is :dies | :goes_unheard { umpire.cut([leaver], [other]) }
      umpire.watch_until(umpire.next_turn_at() + 500us * exit.pause)
    }

    match exit.fate {
      :dies => umpire.game.kill(leaver)
      :quits => umpire.quit(leaver)
      :freezes => umpire.game.machines[leaver].due_at += 5s
      :is_given_up_on => umpire.game.machines[0].player.session.give_up(leaver)
      :goes_deaf | :goes_unheard => {}
    }
  }

  umpire.watch_until(umpire.next_turn_at() + 3s)
  expect umpire.play_on_together(group)
  umpire.watch_until(umpire.next_turn_at() + 3s)
  expect umpire.play_on_together(group)
}

// Something befalls the routes from some peers to others, which are picked by the bits of a byte.
// It's followed by a pause, in units of 2 ms.
data Outage { is_mended: Bool, senders: u8, recipients: u8, pause: u8 }

type Outages = List<Outage> where it.size <= 8

test "whatever befalls the routes between houses, housemates who hear each other stay together" (
  more_players: Small,
  has_third_house: Bool,
  outages: Outages,
  seed: Int,
) {
  set_time_limit(120s)
  peers = List.filled_by(4 + more_players % 3, peer => peer)
  houses = if has_third_house { 3 } else { 2 }
  var umpire =
    start(peers.size, Settings { silence_limit: 300ms }, Conditions { jitter: 30ms }, seed)
  for outage in outages {
    for from in peers.filter(peer => (outage.senders >> peer) & 1 == 0) {
      for to in peers.filter(peer => (outage.recipients >> peer) & 1 == 0) {
        edit cuts = umpire.game.conditions.cuts
        if outage.is_mended { _ = cuts.swap_remove((from, to)) }
        if not outage.is_mended and from % houses != to % houses { cuts.add((from, to)) }
      }
    }

    umpire.watch_until(umpire.next_turn_at() + 2ms * outage.pause)
  }

  umpire.game.conditions.cuts.clear()
  umpire.watch_until(umpire.next_turn_at() + 1s)
  for me in peers {
    side = peers.filter(peer => umpire.why_gone(me, peer) is none)
    expect umpire.play_on_together(side)
    expect peers.all(peer => peer % houses != me % houses or side.has(peer))
  }
}
