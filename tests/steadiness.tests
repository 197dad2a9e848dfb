// Whole matches that should settle down, on machines that go by frames or that keep freezing.
import lockstep { Settings }
import ../demo/world { Conditions, World }

// What happened over a stretch of a match.
data Tally {
  ticks: List<Int>,
  waited: List<Duration>,
  stalls: Int = 0,

  // The delay that peer 0 ran each tick with.
  delays: List<Int> = [],
}

fn play_until(edit game: World, end: Duration) -> Tally {
  players = game.machines.size
  var tally = Tally { ticks: List.filled(players, 0), waited: List.filled(players, 0s) }
  while game.machines.any(machine => machine.due_at < end) {
    turn = game.step()
    :run(run) = turn.advice.action else {
      tally.stalls += 1
      continue
    }

    tally.ticks[turn.peer] += 1
    tally.waited[turn.peer] += run.wait
    if turn.peer == 0 { tally.delays.push(game.machines[0].player.session.delay) }
  }

  expect game.is_in_agreement()
  tally
}

// There's a player for each of the first frames.
fn framed(
  length: Duration,
  first_frames: [Duration],
  settings: Settings = Settings {},
  conditions: Conditions = Conditions {},
) -> World {
  var game = World.new(first_frames.size, settings, conditions)
  for peer, first_at in first_frames { game.drive_by_frames(peer, length, first_at) }
  game
}

test "a game that's driven by frames runs 60 ticks a second, whatever its frame rate" {
  var game = framed(each(7ms, 20ms, 50ms), [0ms, 0ms])
  tally = play_until(edit game, 10s)
  expect tally.stalls == 0 and tally.ticks.all(ticks => 597 <= ticks <= 601)
}
