// Use a Referee to test a whole match of the demo's players. It can see every machine, and checks
// the rules at each turn, from what really happened and not from what the sessions believe. Each
// `check_` method below is one rule. For a few calls in an exact order, use a Table.
import lockstep { Action, Drop, Peer, Report, Run, Settings, Slots, Tick }
import ../../demo/world { Conditions, World }

pub type Referee {
  pub game: World,
  settings: Settings,

  // By peer.
  pub readonly records: List<Record>,
  pub readonly tallies: List<Tally>,

  // The delay that the first peer to run each tick used for it.
  pub readonly delays: List<Int> = [],

  // By sender and recipient.
  routes: Map<(Peer, Peer), Route> = Map(),

  // NOTES.md has exceptions to two rules, so a test that may meet one can turn that rule off.
  pub checks_same_delay: Bool = true,
  pub checks_fair_pacing: Bool = true,

  // How long each game takes to find out that a machine has died, if it ever does. It then removes
  // that peer by hand, with inputs from the referee, or else gives up on it.
  pub patience: Map<Peer, Duration> = Map(),
  removes_by_hand: Bool = false,
}

// Where a peer has got to.
pub data Record {
  slots: Int = 0,
  ticks: Int = 0,
  last_run_at: Duration = 0s,
  confirmed: Tick = 0,
  keep_from: Tick = 0,

  // The state before each tick, as it was when everything before that tick was first confirmed.
  certain: List<u64> = [],

  // How many inputs it had given when it first quit.
  quit_with: Tick? = none,
}

// How a peer has fared since the last `reset`.
pub data Tally {
  // The delay that it ran each tick with.
  delays: List<Int> = [],
  stalls: Int = 0,
  waited: Duration = 0s,
  waits_while_last: Int = 0,
  longest_delay: Int = 0,

  // When it last stalled or got a wait.
  last_held_up_at: Duration = 0s,
}

pub fn Referee.new(
  players: Size,
  settings: Settings = Settings {},
  conditions: Conditions = Conditions {},
  seed: Int = 1,
) -> Referee {
  Referee {
    game: World.new(players, settings, conditions, seed),
    settings,
    records: List.filled(players, Record {}),
    tallies: List.filled(players, Tally {}),
  }
}

// A game that's driven by frames leaps ahead when it makes up for late ticks, which can slow the
// last peer. So this turns that rule off.
pub fn Referee.drive_by_frames(edit self, peer: Peer, length: Duration, first_at: Duration = 0s) {
  @game.drive_by_frames(peer, length, first_at)
  @checks_fair_pacing = false
}

// Has every game find out about a death after half a second, unless its `patience` is then changed.
pub fn Referee.announce_deaths(edit self, by_hand: Bool) {
  for peer in 0..@records.size { @patience[peer] = 500ms }
  @removes_by_hand = by_hand
}

// Watches until the match's clock has moved on by at least this much.
pub fn Referee.watch(edit self, length: Duration) {
  end = @game.time + length
  while @game.time < end { @watch_turn() }
  @check_states()
}

// Watches each turn that's due before this time.
pub fn Referee.watch_until(edit self, end: Duration) {
  while @next_turn_at() < end { @watch_turn() }
  @check_states()
}

pub fn Referee.next_turn_at(self) -> Duration {
  @game.survivors().map(peer => @game.machines[peer].due_at).min()
    else panic("there are no players")
}

pub fn Referee.watch_turn(edit self) {
  @tell_of_deaths()
  turn = @game.step()
  for packet in turn.packets {
    edit route = @routes.get_or_insert((packet.sender, turn.peer), Route {})
    route.note(packet.report, @game.time, @settings.tick_length)
  }

  me = turn.peer
  @check_slots(me, turn.advice.slots)
  @check_prediction_limit(me, turn.advice.action)
  if turn.advice.action is :run(run) {
    @check_pacing(me, run.wait)
    @check_delay(me)
  }

  @check_drops(me, turn.advice.dropped)
  @check_quitters(me)
  @check_history(me)
  @count(me, turn.advice.action)
}

// Starts the tallies again.
pub fn Referee.reset(edit self) { @tallies = List.filled(@tallies.size, Tally {}) }

// Has a game quit, and notes how many inputs it had given.
pub fn Referee.quit(edit self, peer: Peer) {
  @game.machines[peer].player.session.quit()
  @records[peer].quit_with = @records[peer].quit_with else @held(peer, peer)
}

fn Referee.tell_of_deaths(edit self) {
  for leaver in 0..@records.size {
    died_at = @game.machines[leaver].died_at else continue
    for peer in @game.survivors() {
      patience = @patience.get(peer) else continue
      is_told = @game.machines[peer].player.session.why_gone(leaver) is not none
      if is_told or @game.time < died_at + patience { continue }
      inputs = copy @game.machines[leaver].player.inputs[leaver]
      edit player = @game.machines[peer].player
      if @removes_by_hand {
        player.remove_peer(leaver, inputs)
      } else {
        player.session.give_up(leaver)
      }
    }
  }
}

fn Referee.count(edit self, me: Peer, action: Action) {
  delay = @game.machines[me].player.session.delay
  edit tally = @tallies[me]
  match action {
    :run(run) => {
      @records[me].ticks += 1
      @records[me].last_run_at = @game.time
      tally.delays.push(delay)
      tally.waited += run.wait
    }
    :stall => tally.stalls += 1
  }

  if action is not :run(Run { wait: 0s, .. }) { tally.last_held_up_at = @game.time }
  tally.longest_delay = max(tally.longest_delay, delay)
}

// Each tick gets one slot, before it's run.
fn Referee.check_slots(edit self, me: Peer, slots: Slots) {
  edit record = @records[me]
  expect slots.start == record.slots and slots.end > record.ticks
  record.slots = slots.end
}

// A peer runs its next tick unless it has to stall. A leaver counts until it's told of the drop.
fn Referee.check_prediction_limit(self, me: Peer, action: Action) {
  player = @game.machines[me].player
  tick = @records[me].ticks
  limit = @settings.prediction_limit
  may_run = player.others.all(other => tick < player.inputs[other].size + limit)
  expect (action is :run(_)) == may_run
  if action is :run(run) { expect run.tick == tick }
}

// A wait is small, and the last peer gets none, unless a route has misled it.
fn Referee.check_pacing(edit self, me: Peer, wait: Duration) {
  expect 0s <= wait <= @settings.tick_length * @settings.max_slowdown_percent / 100

  others = @game.machines[me].player.others
  is_last = others.all(other => @records[other].ticks > @records[me].ticks)
  if not (is_last and wait > 0s) { return }
  @tallies[me].waits_while_last += 1
  if @checks_fair_pacing {
    expect @routes.any((ends, route) => ends.1 == me and route.is_misleading(@game.time))
  }
}

// Everyone runs each tick with the same delay, which is within the limits.
fn Referee.check_delay(edit self, me: Peer) {
  (tick, delay) = (@records[me].ticks, @game.machines[me].player.session.delay)
  expect @settings.min_delay <= delay <= @settings.max_delay
  if tick == @delays.size { @delays.push(delay) }
  if @checks_same_delay { expect delay == @delays[tick] }
}

// A drop takes back no confirmed input. From then on, we and all who are with us have just the
// inputs that we were told of, and they're the ones that the leaver gave.
fn Referee.check_drops(self, me: Peer, dropped: [Drop]) {
  player = @game.machines[me].player
  for drop in dropped {
    expect drop.end >= @records[me].confirmed
    expect player.inputs[drop.peer]
      == @game.machines[drop.peer].player.inputs[drop.peer][..drop.end]
  }

  for drop in player.dropped {
    for peer in 0..@records.size {
      if player.session.why_gone(peer) is none { expect @held(peer, drop.peer) == drop.end }
    }
  }
}

// We have no input that a peer gave after quitting.
fn Referee.check_quitters(self, me: Peer) {
  for peer, record in @records {
    if peer != me and record.quit_with is some(given) { expect @held(me, peer) <= given }
  }
}

// Neither `confirmed` nor `keep_from` goes back, and nobody who's with us lacks an input that we
// may have discarded.
fn Referee.check_history(edit self, me: Peer) {
  player = @game.machines[me].player
  (confirmed, keep_from) = (player.session.confirmed(), player.session.keep_from())
  expect confirmed - keep_from <= @settings.prediction_limit + @settings.max_delay + 1
  for peer in 0..@records.size {
    if not @game.are_together(me, peer) { continue }
    for other in player.others { expect @held(peer, other) >= keep_from }
  }

  edit record = @records[me]
  expect confirmed >= record.confirmed and keep_from >= record.keep_from
  record.confirmed = confirmed
  record.keep_from = keep_from
  record.certain.extend(player.states[record.certain.size..min(confirmed, player.session.tick) + 1])
}

// Those who play on together see the same game, and nothing that was confirmed has changed since.
// This is checked only at the end of a watch.
fn Referee.check_states(self) {
  expect @game.is_in_agreement()
  for peer, record in @records {
    expect @game.machines[peer].player.states[..record.certain.size] == record.certain
  }
}

// How many of a peer's inputs a player has.
pub fn Referee.held(self, me: Peer, peer: Peer) -> Int {
  @game.machines[me].player.inputs[peer].size
}

// How many ticks the first of the survivors is ahead of the last.
pub fn Referee.gap(self) -> Int {
  ticks = @game.survivors().map(peer => @records[peer].ticks).sorted()
  ticks[ticks.size - 1] - ticks[0]
}

pub fn Referee.delay(self) -> Int { @delays[@delays.size - 1] }

pub fn Referee.delay_changes(self) -> Int { @delays.chunks_by(delay => delay).size - 1 }

pub fn Referee.stalls(self) -> Int { @tallies.sum(tally => tally.stalls) }

pub fn Referee.is_at_full_speed(self) -> Bool {
  @tallies.all(tally => tally.waited == 0s and tally.stalls == 0)
}

pub fn Referee.never_slowed_the_last(self) -> Bool {
  @tallies.all(tally => tally.waits_while_last == 0)
}

// What one peer's reports went through on their way to another. A report is lopsided if it took
// more than a tick longer to be read than the one that it echoes.
data Route {
  newest_sent_at: Duration = -1s,
  last_even_read_at: Duration = 0s,

  // The round trip of each lopsided report since then.
  lopsided_trips: List<Duration> = [],
}

// Every session starts at time 0, so the times in reports are the referee's too.
fn Route.note(edit self, report: Report, now: Duration, tick_length: Duration) {
  if report.sent_at <= @newest_sent_at { return }
  @newest_sent_at = report.sent_at
  echo = report.echo else return
  out = report.sent_at - echo
  back = now - report.sent_at
  if back - out > tick_length {
    @lopsided_trips.push(out + back)
  } else {
    @last_even_read_at = now
    @lopsided_trips.clear()
  }
}

// The limit that NOTES.md gives. No peer could tell such a route from a sender that's late.
fn Route.is_misleading(self, now: Duration) -> Bool {
  shortest_trip = @lopsided_trips.min() else return false
  @lopsided_trips.size >= 16 and now - @last_even_read_at >= shortest_trip * 2
}
