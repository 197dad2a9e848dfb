// Whole matches on a made-up network, which test pacing and the delay.
import lockstep { Peer, Settings }
import random
import ../demo/world { Conditions }
import ./helpers/referee { Referee }

test "late starters are waited for, and the last of them never waits" {
  players = each(2, 4)
  conditions = Conditions {
    latency: each(1ms, 30ms, 90ms),
    jitter: each(0ms, 15ms),
    loss: each(0.0, 0.1),
  }

  var referee = Referee.new(players, Settings {}, conditions)
  for peer, edit machine in referee.game.machines { machine.due_at = 43ms * peer }
  referee.watch(5s)
  expect referee.gap() <= 2 and referee.never_slowed_the_last()
}

test "the first few reports don't slow the last peer, however they're held up" {
  conditions = Conditions { latency: 30ms, jitter: 100ms, loss: 0.3 }
  seed = each(0..20)
  var referee = Referee.new(4, Settings {}, conditions, seed)
  for peer, edit machine in referee.game.machines { machine.due_at = 7ms * peer * seed }
  referee.watch(3s)
  expect referee.never_slowed_the_last()
}

test "peers that are in step run at full speed" {
  conditions = Conditions {
    latency: each(5ms, 60ms),
    jitter: each(0ms, 40ms),
    loss: 0.1,
    repeats: 0.1,
  }

  var referee = Referee.new(3, Settings {}, conditions)
  referee.watch(10s)
  expect referee.tallies.all(tally => tally.waited == 0s)
}

test "a slow machine sets the pace, and nobody stalls or adds delay for it" {
  var referee = Referee.new(3, Settings { min_delay: 2 }, Conditions { latency: 20ms })
  referee.game.machines[2].drag = 500us
  referee.watch(20s)
  expect referee.gap() <= 2 and referee.stalls() == 0 and referee.delay_changes() == 0
  expect referee.tallies[2].waited == 0s
}

test "a machine that's too slow for pacing doesn't drive up the delay" {
  var referee = Referee.new(2, Settings { min_delay: 2 }, Conditions { latency: 20ms })
  referee.game.machines[1].drag = each(3ms, 8ms, 50ms)
  referee.watch(20s)
  expect referee.delay_changes() == 0 and referee.tallies[1].waited == 0s
}

// Every guess is wrong, so the delay settles at 8 ticks, which just covers the 120 ms.
fn settled_at_a_distance() -> Referee {
  conditions = Conditions { latency: 120ms, jitter: 3ms, restlessness: 1.0 }
  var referee = Referee.new(2, Settings { max_delay: 30 }, conditions)
  referee.watch(10s)
  expect referee.delay() == 8
  referee
}

test "a distant machine that's slow, or freezes, adds no more than a tick of delay" {
  var referee = settled_at_a_distance()
  (drag, freeze) = each((1ms, 0s), (2ms, 0s), (0s, 200ms))
  referee.game.machines[1].drag = drag
  referee.game.machines[1].due_at += freeze
  referee.watch(20s)
  expect (referee.delays.max() else 0) <= 9
}

// Half the round trip rounds to 4 ticks, and the half tick that pacing leaves alone makes it 5.
test "while a machine is slow, the delay also covers the lead that pacing leaves alone" {
  var referee = Referee.new(2, Settings {}, Conditions { latency: 60ms, restlessness: 1.0 })
  referee.game.machines[1].drag = 1ms
  referee.watch(30s)
  expect referee.delay() == 5
}

test "the delay still follows the network while a machine is too slow for pacing" {
  var referee = settled_at_a_distance()
  referee.game.machines[1].drag = 8ms
  for (latency, delay) in [(20ms, 2), (120ms, 8)] {
    referee.game.conditions.latency = latency
    referee.watch(15s)
    expect delay <= referee.delay() <= delay + 1
  }
}

test "the delay covers the longest route, though a slow machine is nearer" {
  detours = Map.of_pairs([((0, 1), 80ms), ((1, 0), 80ms)])
  var referee =
    Referee.new(3, Settings {}, Conditions { latency: 40ms, detours, restlessness: 1.0 })
  referee.game.machines[2].drag = 3ms
  referee.watch(15s)
  expect 8 <= referee.delay() <= 9
}

test "a sudden change of latency isn't mistaken for a lead" {
  var referee = Referee.new(2, Settings { prediction_limit: 20 })
  referee.game.machines[1].due_at = each(1ms, 5ms, 12ms, 40ms)
  for latency in [20ms, 200ms, 10ms, 100ms] {
    referee.game.conditions.latency = latency
    referee.watch(2s)
  }

  expect referee.never_slowed_the_last()
}

test "a rise in latency isn't mistaken for a lead, however many reports are on their way" {
  settings = Settings { tick_length: each(4ms, 8ms, 16_667us), prediction_limit: each(8, 100) }
  var referee = Referee.new(2, settings)
  referee.game.machines[1].due_at = each(1ms, 3ms)
  for latency in [20ms, 300ms, 100ms, 400ms] {
    referee.game.conditions.latency = latency
    referee.watch(1_500ms)
  }

  expect referee.never_slowed_the_last()
}

test "a peer that freezes as the latency rises isn't slowed when it wakes" {
  settings = Settings { tick_length: each(8ms, 16_667us), prediction_limit: 100 }
  var referee = Referee.new(2, settings, Conditions { latency: 10ms })
  referee.watch(1s)
  referee.game.conditions.latency = each(180ms, 400ms)
  referee.game.machines[1].due_at += each(50ms, 150ms, 400ms)
  referee.watch(3s)
  expect referee.never_slowed_the_last()
}

test "the last peer isn't slowed while latency and jitter jump each second, and peers freeze" {
  seed = each(0..12)
  var rng = random.new(seed)
  players = 2 + seed % 3
  settings = Settings { tick_length: 8ms, prediction_limit: each(8, 50) }
  var referee = Referee.new(players, settings, Conditions {}, seed)
  for _ in 0..6 {
    edit game = referee.game
    game.conditions.latency = 1ms * rng.below(250)
    game.conditions.jitter = 1ms * rng.below(60)
    if rng.chance(0.3) {
      game.machines[rng.below(players)].due_at += 1ms * rng.below(700)
    }

    referee.watch(1s)
  }

  expect referee.never_slowed_the_last()
}

test "routes may differ by pair, and by up to a tick by direction, without slowing the last" {
  tick_length = each(8ms, 16_667us)
  detours = Map.of_pairs([
    ((0, 1), 70ms),
    ((1, 0), 70ms),
    ((0, 2), 30ms + tick_length),
    ((2, 0), 30ms),
    ((1, 2), tick_length),
  ])

  settings = Settings { tick_length, prediction_limit: 30 }
  var referee = Referee.new(3, settings, Conditions { latency: each(3ms, 20ms), detours })
  referee.game.machines[2].due_at = each(1ms, 5ms, 11ms, 100ms)
  referee.watch(5s)
  expect referee.gap() <= 2 and referee.never_slowed_the_last()
}

test "a route that's lopsided by over a tick puts a peer behind by up to half the difference" {
  settings = Settings { tick_length: 10ms, prediction_limit: 30 }
  var referee = Referee.new(2, settings, Conditions { detours: Map.of_pairs([((0, 1), 100ms)]) })
  referee.game.machines[1].due_at = 1ms
  referee.watch(5s)

  // Half a tick is left alone, and reading the network once a tick can hide as much again.
  behind = 1ms + referee.tallies[1].waited
  expect referee.tallies[0].waited == 0s and 40ms <= behind <= 50ms
  expect not referee.never_slowed_the_last()

  referee.reset()
  referee.watch(5s)
  expect referee.tallies.all(tally => tally.waited == 0s)
}

test "waits die away when one route is lopsided, or all are round a ring" {
  detours = each(
    Map.of_pairs([((0, 1), 180ms)]),
    Map.of_pairs([((0, 1), 60ms), ((1, 2), 60ms), ((2, 0), 60ms)]),
  )

  var referee = Referee.new(3, Settings {}, Conditions { detours })
  referee.watch(20s)
  referee.reset()
  referee.watch(40s)
  expect referee.is_at_full_speed()
}

// The longest delay and the prediction limit cover 300 ms, so peer 1 has to stay 100 ms behind.
test "waits die away when a route is so slow one way that it makes a peer stall" {
  detours = Map.of_pairs([((0, 1), 380ms)])
  var referee = Referee.new(5, Settings {}, Conditions { detours })
  referee.watch(20s)
  referee.reset()
  referee.watch(10s)
  expect referee.is_at_full_speed()
}

test "on even routes, two peers each wait out nearly all of a third's late start" {
  var referee = Referee.new(3)
  referee.game.machines[2].due_at = 100ms
  referee.watch(5s)
  expect referee.tallies[..2].all(tally => 80ms <= tally.waited <= 100ms)
  expect referee.tallies[2].waited == 0s
}

test "routes that are lopsided all the way round a ring slow nobody for long" {
  detours = Map.of_pairs([((0, 1), 100ms), ((1, 2), 100ms), ((2, 0), 100ms)])
  var referee = Referee.new(3, Settings { prediction_limit: 30 }, Conditions { detours })
  referee.watch(5s)
  referee.reset()
  referee.watch(5s)
  expect referee.is_at_full_speed() and referee.gap() <= 1
}

test "round a lopsided ring nobody is taken for a slow machine, so the delay covers the routes" {
  detours = Map.of_pairs([((0, 1), 100ms), ((1, 2), 100ms), ((2, 0), 100ms)])
  settings = Settings { prediction_limit: each(0, 8) }
  var referee = Referee.new(3, settings, Conditions { detours, restlessness: 1.0 })
  referee.watch(15s)
  referee.reset()
  referee.watch(10s)
  expect referee.stalls() == 0 and referee.delay() >= 7
}

test "after a freeze, the peers fall back into step with the same delay" {
  var referee = Referee.new(3, Settings { min_delay: 2 }, Conditions { latency: 25ms })
  referee.watch(each(2s, 2_400ms, 2_900ms))
  referee.game.machines[1].due_at += each(100ms, 700ms, 5s)
  referee.watch(12s)
  expect referee.gap() <= 1 and referee.delay_changes() == 0 and referee.never_slowed_the_last()
}

test "a match carries on after the network has been down" {
  var referee = Referee.new(3, Settings {}, Conditions { latency: 40ms })
  for loss in [0.0, 1.0, 0.0] {
    referee.game.conditions.loss = loss
    referee.watch(3s)
  }

  referee.reset()
  referee.watch(2s)
  expect referee.stalls() == 0 and referee.gap() <= 1
}

test "those who stay carry on at full speed, however long each takes to drop a peer that left" {
  settings = Settings { prediction_limit: each(0, 8), first_delay: 5, min_delay: 5 }
  var referee = Referee.new(4, settings, Conditions { latency: 30ms, jitter: 10ms, repeats: 0.1 })
  referee.announce_deaths(by_hand: each(true, false))
  referee.patience[1] = each(0ms, 60ms, 2s)
  for leaver in [3, 0, 2] {
    referee.watch(1s)
    referee.game.kill(leaver)
    referee.watch(5s)

    referee.reset()
    before = referee.delays.size
    referee.watch(1s)
    expect referee.stalls() == 0 and referee.gap() <= 2 and referee.delays.size >= before + 59
    expect referee.tallies.all(tally => tally.waited == 0s)
  }
}

test "the delay that a distant peer needed goes when it leaves" {
  detours = Map.of_pairs([((0, 2), 120ms), ((2, 0), 120ms), ((1, 2), 120ms), ((2, 1), 120ms)])
  var referee =
    Referee.new(3, Settings {}, Conditions { latency: 10ms, detours, restlessness: 1.0 })
  referee.watch(8s)
  expect referee.delay() == 8

  referee.announce_deaths(by_hand: each(true, false))
  referee.game.kill(2)
  referee.watch(8s)
  expect referee.delay() == 1
}

test "with no prediction, the delay grows until nobody stalls" {
  latency = each(40ms, 57ms, 140ms)
  var referee =
    Referee.new(2, Settings { prediction_limit: 0, first_delay: 0 }, Conditions { latency })
  referee.watch(10s)
  referee.reset()
  referee.watch(10s)
  expect referee.stalls() == 0
  expect latency <= 16_667us * referee.delay() <= latency + 16_667us * 2
}

test "with no prediction, the delay also covers outages that round trips don't show" {
  var referee = Referee.new(2, Settings { prediction_limit: 0 }, Conditions { latency: 50ms })
  for round in 0..40 {
    if round == 20 { referee.reset() }
    for (loss, length) in [(1.0, 60ms), (0.0, 440ms)] {
      referee.game.conditions.loss = loss
      referee.watch(length)
    }
  }

  expect referee.stalls() == 0
}

test "the delay follows the network and the rollbacks, and otherwise holds still" {
  var referee = Referee.new(2, Settings {}, Conditions { latency: 95ms, restlessness: 0.0 })
  referee.watch(10s)
  expect referee.delay() == 0

  referee.game.conditions.restlessness = 1.0
  referee.watch(20s)
  expect referee.delay() == 6

  changes = referee.delay_changes()
  referee.watch(30s)
  expect referee.delay_changes() == changes

  referee.game.conditions.latency = 10ms
  referee.watch(8s)
  expect referee.delay() == 1
}

// Inputs change on every tick, or on none, for this long.
fn Referee.watch_play(edit self, is_fight: Bool, length: Duration) {
  @game.conditions.restlessness = if is_fight { 1.0 } else { 0.0 }
  @watch(length)
}

test "the delay comes down when play calms down, and goes up for the next fight" {
  var referee = Referee.new(2, Settings {}, Conditions { latency: 100ms })
  referee.watch_play(is_fight: true, length: 30s)
  expect referee.delay() == 6
  referee.watch_play(is_fight: false, length: 90s)
  expect referee.delay() == 0
  referee.watch_play(is_fight: true, length: 30s)
  expect referee.delay() >= 5
}

test "the delay holds still while one of three players fights on" {
  var referee = Referee.new(3, Settings {}, Conditions { latency: 100ms, restlessness: 0.0 })
  restless = each(0, 2)
  while referee.game.time < 90s {
    referee.game.machines[restless].input = u8.wrap(referee.records[restless].ticks)
    referee.watch_turn()
  }

  expect referee.delay() == 6 and referee.delays.is_sorted()
}

test "with no prediction, calm play doesn't bring the delay down" {
  var referee = Referee.new(2, Settings { prediction_limit: 0 }, Conditions { latency: 100ms })
  referee.watch_play(is_fight: true, length: 30s)
  (delay, calm_from) = (referee.delay(), referee.delays.size)
  referee.reset()
  referee.watch_play(is_fight: false, length: 90s)
  expect referee.delays[calm_from..].all(later => later >= delay) and referee.stalls() == 0
}

type UpTo5 = Int where 0 <= it <= 5

data Setup { more_players: UpTo5, has_short_ticks: Bool, limit: UpTo5, guesses_far: Bool }

type Disturbance =
  | latency(u8)
  | jitter(u8)
  | detour(UpTo5, UpTo5, u8)
  | loss(UpTo5)
  | restlessness(UpTo5)
  | freeze(UpTo5, u8)
  | drag(UpTo5, UpTo5)
  | patience(UpTo5, u8)
  | die(UpTo5)

type Disturbances = List<Disturbance> where it.size <= 10

// Reviews are quick here, so that proposals are many and often cross.
test "the rules hold whatever goes wrong" (
  setup: Setup,
  by_hand: Bool,
  disturbances: Disturbances,
  seed: Int,
) {
  set_time_limit(120s)
  players = 2 + setup.more_players % 3
  settings = Settings {
    tick_length: if setup.has_short_ticks { 8ms } else { 16_667us },
    prediction_limit: if setup.guesses_far { setup.limit * 10 } else { setup.limit },
    review_period: 30ms,
  }

  var referee = Referee.new(players, settings, Conditions { repeats: 0.1 }, seed)
  referee.announce_deaths(by_hand)
  for disturbance in disturbances {
    edit game = referee.game
    match disturbance {
      :latency(ms) => game.conditions.latency = 1ms * ms
      :jitter(ms) => game.conditions.jitter = 1ms * ms
      :detour(from, to, ms) => game.conditions.detours[(from % players, to % players)] = 1ms * ms
      :loss(fifths) => game.conditions.loss = F64(fifths) / 5.0
      :restlessness(fifths) => game.conditions.restlessness = F64(fifths) / 5.0
      :freeze(peer, ms) => game.machines[peer % players].due_at += 3ms * ms
      :drag(peer, ms) => game.machines[peer % players].drag = 1ms * ms
      :patience(peer, ms) => referee.patience[peer % players] = 3ms * ms

      // Only one leaves, since NOTES.md doesn't promise that everyone switches together after two.
      :die(peer) => if game.survivors().size == players { game.kill(peer % players) }
    }

    referee.watch(600ms)
  }

  // Nobody is left stuck.
  referee.game.conditions = Conditions {}
  before = referee.delays.size
  referee.watch(3s)
  expect referee.game.survivors().all(peer => referee.records[peer].ticks > before + 20)
}

// For a while, the network has one latency, and one machine may freeze and be slow.
data Spell { latency_ms: u8, machine: UpTo5, freeze: u8, drag: u8 }

type Spells = List<Spell> where it.size <= 3

// Every guess is wrong, so the right delay is the one that just covers the latency.
test "the delay is what the network needs, whatever the machines do" (
  setup: Setup,
  spells: Spells,
  seed: Int,
) {
  set_time_limit(120s)
  players = 2 + setup.more_players % 2
  tick_length = if setup.has_short_ticks { 8ms } else { 16_667us }
  settings = Settings {
    tick_length,
    prediction_limit: setup.limit * if setup.guesses_far { 6 } else { 1 },
    max_delay: 100,
    review_period: tick_length * 30,
  }

  var referee = Referee.new(players, settings, Conditions { jitter: 2ms, restlessness: 1.0 }, seed)
  for spell in spells {
    latency = 1ms * spell.latency_ms
    referee.game.conditions.latency = latency
    for edit machine in referee.game.machines { machine.drag = 0s }
    edit troubled = referee.game.machines[spell.machine % players]
    troubled.due_at += 4ms * spell.freeze
    troubled.drag = tick_length * spell.drag / 128
    settled_by = referee.delays.size + 900
    while referee.delays.size < settled_by { referee.watch(100ms) }

    // Peers that are in step may be part of a tick apart, and a stall rounds lateness up.
    covering = (latency + 2ms).micros().ceil_div(tick_length.micros())
    expect covering - 1 <= referee.delay() <= covering + 2
  }
}

// How long each route takes, and how late each machine starts.
data Layout { more_players: UpTo5, routes_ms: [[u8; 5]; 5], starts_ms: [u8; 5] }

fn Layout.players(self) -> Size { 2 + @more_players % 4 }

// Every guess is wrong, so the delay settles soon and then holds still.
fn Layout.start(self, settings: Settings) -> Referee {
  var detours = Map<(Peer, Peer), Duration>()
  for from in 0..@players() {
    for to in 0..@players() { detours[(from, to)] = 1ms * @routes_ms[from][to] }
  }

  var referee =
    Referee.new(@players(), settings, Conditions { latency: 1ms, detours, restlessness: 1.0 })
  for peer, edit machine in referee.game.machines { machine.due_at = 1ms * @starts_ms[peer] }
  referee
}

fn Layout.returns_to_full_speed(self) -> Bool {
  var referee = @start(Settings {})
  referee.watch(40s)
  referee.reset()
  referee.watch(5s)
  referee.is_at_full_speed()
}

test "on any steady routes, a match returns to full speed" (layout: Layout) {
  set_time_limit(120s)
  expect layout.returns_to_full_speed()
}

test "a match returns to full speed, even if each peer's waits take many long trips to reach the next" {
  routes_ms: [[u8; 5]; 5] = [
    [0, 0, 228, 0, 172],
    [0, 0, 0, 173, 173],
    [67, 236, 0, 30, 94],
    [250, 250, 250, 0, 250],
    [251, 250, 250, 250, 0],
  ]

  expect Layout { more_players: 3, routes_ms, starts_ms: [0; 5] }.returns_to_full_speed()
}

// Full speed is possible, since no round trip is more than the delay and prediction limit can
// cover.
test "a match returns to full speed, though a route is too slow one way to be covered" (
  layout: Layout,
  extra_ms: u8,
) {
  set_time_limit(120s)
  var referee = layout.start(Settings {})
  edit detours = referee.game.conditions.detours
  for _, edit detour in detours { detour /= 8 }
  detours[(0, 1)] = 270ms + 1ms * extra_ms

  referee.watch(25s)
  referee.reset()
  referee.watch(5s)
  expect referee.is_at_full_speed()
}

// With these nobody stalls, so only waits can hold a peer back.
const roomy = Settings { prediction_limit: 60 }

test "lopsided routes hold nobody back by more than their greatest difference" (layout: Layout) {
  set_time_limit(120s)
  var referee = layout.start(roomy)
  referee.watch(15s)

  var difference_ms = 0
  for a in 0..layout.players() {
    for b in 0..layout.players() {
      difference_ms = max(difference_ms, Int(layout.routes_ms[a][b]) - layout.routes_ms[b][a])
    }
  }

  // Reading the network once a tick can add up to a tick to a route.
  last_start_ms = layout.starts_ms[..layout.players()].max() else 0
  limit = 1ms * (difference_ms + last_start_ms) + roomy.tick_length
  for peer, tally in referee.tallies { expect 1ms * layout.starts_ms[peer] + tally.waited <= limit }
}

test "on any even routes, every lead is worked off" (layout: Layout) {
  set_time_limit(120s)
  var even = layout
  for a in 0..5 {
    for b in 0..a { even.routes_ms[a][b] = even.routes_ms[b][a] }
  }

  var referee = even.start(roomy)
  referee.watch(10s)

  // Half a tick is left alone, and reading the network once a tick can hide as much again.
  last_start = 1ms * (layout.starts_ms[..layout.players()].max() else 0)
  for peer, tally in referee.tallies {
    lead = last_start - 1ms * layout.starts_ms[peer] - tally.waited
    expect 0s <= lead <= roomy.tick_length + 8us
  }
}

type Moods = List<Bool> where it.size <= 3

// In a fight, the right delay just covers the latency. In a calm, it covers only what's beyond the
// prediction limit.
test "the delay suits the play, whatever came before" (
  setup: Setup,
  latency_ms: u8,
  fights: Moods,
) {
  set_time_limit(120s)
  settings = Settings {
    prediction_limit: setup.limit * if setup.guesses_far { 3 } else { 1 },
    max_delay: 20,
  }

  latency = 1ms * latency_ms
  var referee = Referee.new(2 + setup.more_players % 2, settings, Conditions { latency })
  covering = latency.micros().ceil_div(settings.tick_length.micros())
  for is_fight in fights {
    referee.watch_play(is_fight, if is_fight { 30s } else { 90s })
    right = if is_fight { covering } else { max(covering - settings.prediction_limit, 0) }
    expect right - 1 <= referee.delay() <= right + 1

    referee.reset()
    referee.watch(2s)
    expect referee.is_at_full_speed()
  }
}
