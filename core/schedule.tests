const usual = Settings { tick_length: 20ms }
const round_trip = 40ms

// Gives a turn after each of these gaps, and none of them follows a stall.
fn Schedule.play(edit self, gaps: [Duration]) {
  for gap in gaps {
    @note_run(@last_at, wait: 0s, settings: usual)
    @note_turn(@last_at + gap, round_trip, usual)
  }
}

fn Schedule.stall_for(edit self, gap: Duration) {
  @note_stall()
  @note_turn(@last_at + gap, round_trip, usual)
}

fn after(gaps: [Duration]) -> Schedule {
  var schedule = Schedule.new()
  schedule.play(gaps)
  schedule
}

expect not after([20ms, 50ms]).has_lost_time()
expect after([20ms, 51ms]).has_lost_time()

test "a freeze counts for 60 ticks and three round trips, whether or not the game makes up for it" {
  var schedule = after([20ms, 200ms])
  schedule.play(List.filled(each(0, 9), 0ms) + List.filled(65, 20ms))
  expect schedule.has_lost_time()
  schedule.play([20ms])
  expect not schedule.has_lost_time()
}

test "a slow machine goes on losing time" {
  gap = each(21ms, 40ms, 200ms)
  var schedule = after(List.filled(40, gap))
  for _ in 0..200 {
    schedule.play([gap])
    expect schedule.has_lost_time()
  }
}

test "frames lose no time, however long each is" {
  gaps: List<Duration> =
    each([25ms, 25ms, 25ms, 25ms, 0ms], [100ms, 0ms, 0ms, 0ms, 0ms], [18ms, 18ms, 27ms, 17ms, 20ms])
  var schedule = Schedule.new()
  for round in 0..40 {
    schedule.play(gaps)
    expect round < 14 or not schedule.has_lost_time()
  }
}

test "a stall loses no time, unless the machine freezes during it" {
  var schedule = after([20ms])
  for _ in 0..100 { schedule.stall_for(20ms) }
  expect not schedule.has_lost_time()
  schedule.stall_for(200ms)
  expect schedule.has_lost_time()
}

// Neither a late tick nor a little noise looks like frames.
expect not after([20ms, 21ms, 19ms, 19ms, 21ms, 200ms, 20ms]).has_frames
expect after([25ms, 25ms, 25ms, 25ms, 0ms, 200ms]).has_frames
expect after(List.filled(30, 19_900us)).has_frames
