// Whole matches that should settle down, on machines that go by frames or that keep freezing.
import lockstep { Settings }
import ../demo/world { Conditions }
import ./helpers/referee { Referee }

// Watches until `end`, and leaves what happened from `start` on in the tallies.
fn Referee.tally(edit self, start: Duration, end: Duration) {
  @watch_until(start)
  @reset()
  @watch_until(end)
}

fn Referee.has_all_but_stopped_waiting(self) -> Bool { @tallies.all(tally => tally.waited <= 1ms) }

// There's a player for each of the first frames.
fn framed(
  length: Duration,
  first_frames: [Duration],
  settings: Settings = Settings {},
  conditions: Conditions = Conditions {},
) -> Referee {
  var referee = Referee.new(first_frames.size, settings, conditions)
  for peer, first_at in first_frames { referee.drive_by_frames(peer, length, first_at) }
  referee
}

test "a game that's driven by frames runs 60 ticks a second, whatever its frame rate" {
  var referee = framed(each(7ms, 20ms, 50ms), [0ms, 0ms])
  referee.watch_until(10s)
  expect referee.stalls() == 0 and referee.records.all(record => 597 <= record.ticks <= 601)
}

// Peer 1 freezes once in each period. This returns peer 0's delays from `start` to `end`.
fn Referee.delays_with_freezes(
  edit self,
  freeze: Duration,
  period: Duration,
  start: Duration,
  end: Duration,
) -> List<Int> {
  var delays = List<Int>()
  for count in 1..=end / period {
    @reset()
    @watch_until(period * count)
    if period * count > start { delays += @tallies[0].delays }
    @game.machines[1].due_at += freeze
  }

  delays
}

test "a machine that freezes every second doesn't swing the delay" {
  (prediction_limit, latency, freeze, longest) = each((0, 20ms, 200ms, 4), (8, 100ms, 300ms, 6))
  var referee = Referee.new(2, Settings { prediction_limit }, Conditions { latency })
  delays = referee.delays_with_freezes(freeze, period: 1s, start: 30s, end: 120s)
  expect delays.all(delay => 2 <= delay <= longest)
  expect delays.chunks_by(delay => delay).size - 1 <= 2
}

// The machine makes up for each freeze in a burst of ticks, and is then ahead of the others, who
// stalled.
test "a distant machine that's driven by frames and keeps freezing doesn't swing the delay" {
  settings = Settings { prediction_limit: 4, max_delay: 40 }
  conditions = Conditions { latency: 118_500us, restlessness: 1.0 }
  var referee = framed(8ms, [0ms, 0ms, 0ms], settings, conditions)
  delays = referee.delays_with_freezes(438ms, period: 1_438ms, start: 15s, end: 60s)
  expect delays.all(delay => 8 <= delay <= 9)
}

type UpTo8 = Int where 0 <= it <= 8

// A freeze is in units of 2 ms, and the play between two is in units of 0.1 s beyond half a second.
data Hiccups { freeze: u8, calm: UpTo8 }

// Every guess is wrong, so the right delay is the one that just covers the latency.
test "however often and long a machine freezes, the delay is within two ticks of the latency" (
  hiccups: Hiccups,
  has_third_player: Bool,
  has_frames: Bool,
  prediction_limit: UpTo8,
  latency_ms: u8,
) {
  set_time_limit(120s)
  settings = Settings { prediction_limit, max_delay: 40 }
  latency = 1ms + 500us * latency_ms
  players = if has_third_player { 3 } else { 2 }
  var referee = Referee.new(players, settings, Conditions { latency, restlessness: 1.0 })
  frame = if has_frames { 8ms } else { 0s }
  if has_frames {
    for peer in 0..players { referee.drive_by_frames(peer, frame) }
  }

  freeze = 2ms * hiccups.freeze
  period = freeze + 500ms + 100ms * hiccups.calm
  delays = referee.delays_with_freezes(freeze, period, start: 15s, end: 25s)

  // Frames can hold an input up at each end.
  least = latency.micros().ceil_div(settings.tick_length.micros())
  most = (latency + frame * 2).micros().ceil_div(settings.tick_length.micros())
  expect delays.all(delay => least - 2 <= delay <= most + 2)
}

test "three games that are driven by frames stop waiting for each other" {
  var referee = framed(33_334us, [0ms, 8ms, 16ms])
  referee.tally(start: 2m, end: 3m)
  expect referee.stalls() == 0 and referee.has_all_but_stopped_waiting()
}

// Each game is now and then a frame later or sooner than the other, as its frames slip past its
// ticks.
test "two games whose frames are nearly as long as their ticks stop waiting for each other" {
  var referee = framed(each(16_393us, 16_650us, 33_367us), [0ms, 40ms])
  referee.tally(start: 2m, end: 3m)
  expect referee.stalls() == 0 and referee.has_all_but_stopped_waiting()
}

const frame_rates = [
  20, 24, 25, 30, 40, 45, 48, 50, 55, 59, 60, 61, 72, 75, 85, 90, 100, 120, 144, 240,
]

// Two to four games with one frame rate. The route is in units of 0.3 ms, and each first frame is
// in units of 0.2 ms.
data Screens { rate: u8, more_players: UpTo8, route: u8, first_frames: [u8; 4] }

fn Screens.frame(self) -> Duration { 1s / frame_rates[@rate % frame_rates.size] }
fn Screens.latency(self) -> Duration { 1ms + 300us * @route }

// Returns a referee that has tallied the match once it has had time to settle.
fn Screens.settle(self, settings: Settings, restlessness: F64) -> Referee {
  first_frames = @first_frames[..2 + @more_players % 3].map(first => 200us * first)
  conditions = Conditions { latency: @latency(), restlessness }
  var referee = framed(@frame(), first_frames, settings, conditions)
  referee.tally(start: 25s, end: 35s)
  referee
}

// With this delay nobody stalls, so only waits can hold a peer back.
test "waits die away at any common frame rate" (screens: Screens) {
  set_time_limit(120s)
  referee = screens.settle(Settings { min_delay: 10, first_delay: 10 }, restlessness: 0.1)
  expect referee.has_all_but_stopped_waiting()
}

test "at 50 frames a second, the delay settles where nobody stalls" {
  (prediction_limit, latency, restlessness, least) = each((0, 10ms, 0.1, 2), (8, 140ms, 0.0, 0))
  var referee =
    framed(20ms, [0ms, 0ms], Settings { prediction_limit }, Conditions { latency, restlessness })
  referee.tally(start: 1m, end: 2m)
  expect referee.stalls() == 0 and referee.tallies[0].delays.all(delay => least <= delay <= 2)
}

// The delay that's needed changes as the frames slip past the ticks, which takes 17 s.
test "at 59.94 or 60.06 frames a second, the delay settles where nobody stalls" {
  conditions = Conditions { latency: each(9ms, 21ms, 38ms) }
  var referee =
    framed(each(16_683us, 16_650us), [0ms, 10ms], Settings { prediction_limit: 0 }, conditions)
  referee.tally(start: 90s, end: 150s)
  expect referee.stalls() == 0
}

test "two frame rates and a game without frames come to full speed together, with one delay" {
  var referee = Referee.new(3, Settings { prediction_limit: 0 })
  referee.drive_by_frames(0, 20ms)
  referee.drive_by_frames(1, 6_944us)
  referee.tally(start: 1m, end: 2m)
  expect referee.is_at_full_speed()
  expect referee.tallies.all(tally => tally.delays.all(delay => delay == 3))
}

test "at any common frame rate, a match comes to full speed" (
  screens: Screens,
  prediction_limit: UpTo8,
  is_calm: Bool,
) {
  set_time_limit(120s)
  settings = Settings { prediction_limit: prediction_limit / 3 }
  referee = screens.settle(settings, restlessness: if is_calm { 0.0 } else { 0.1 })
  expect referee.stalls() == 0 and referee.has_all_but_stopped_waiting()

  // Nor is that bought with needless delay. Frames can hold an input up at each end, and a lead of
  // a tick is left alone. The leads at the start may still count as a peak.
  needed = (screens.latency() + screens.frame() * 2) / settings.tick_length + 2
  expect referee.tallies[0].delays.all(delay => delay <= needed + 1)
}
