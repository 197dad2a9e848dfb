const usual = Settings { tick_length: 20ms }
const round_trip = 40ms

// Gives a turn after each of these gaps, and none of them follows a stall.
fn Rhythm.play(edit self, gaps: [Duration]) {
  for gap in gaps {
    @note_turn(@last_at + gap, @last_at + usual.tick_length, round_trip, usual)
  }
}

fn after(gaps: [Duration]) -> Rhythm {
  var rhythm = Rhythm.new()
  rhythm.play(gaps)
  rhythm
}

expect not after([20ms, 50ms]).has_lost_time()
expect after([20ms, 51ms]).has_lost_time()

test "a freeze counts for 60 ticks and three round trips, whether or not the game makes up for it" {
  var rhythm = after([20ms, 200ms])
  rhythm.play(List.filled(each(0, 9), 0ms) + List.filled(65, 20ms))
  expect rhythm.has_lost_time()
  rhythm.play([20ms])
  expect not rhythm.has_lost_time()
}

test "a slow machine goes on losing time" {
  gap = each(21ms, 40ms, 200ms)
  var rhythm = after(List.filled(40, gap))
  for _ in 0..200 {
    rhythm.play([gap])
    expect rhythm.has_lost_time()
  }
}

test "frames lose no time, however long each is" {
  gaps: List<Duration> =
    each([25ms, 25ms, 25ms, 25ms, 0ms], [100ms, 0ms, 0ms, 0ms, 0ms], [18ms, 18ms, 27ms, 17ms, 20ms])
  var rhythm = Rhythm.new()
  for round in 0..40 {
    rhythm.play(gaps)
    expect round < 14 or not rhythm.has_lost_time()
  }
}

test "a stall loses no time, unless the machine freezes during it" {
  var rhythm = after([20ms])
  for _ in 0..100 {
    rhythm.note_turn(rhythm.last_at + 20ms, none, round_trip, usual)
  }

  expect not rhythm.has_lost_time()
  rhythm.note_turn(rhythm.last_at + 200ms, none, round_trip, usual)
  expect rhythm.has_lost_time()
}

// Neither a late tick nor a little noise looks like frames.
expect not after([20ms, 21ms, 19ms, 19ms, 21ms, 200ms, 20ms]).has_frames
expect after([25ms, 25ms, 25ms, 25ms, 0ms, 200ms]).has_frames
expect after(List.filled(30, 19_900us)).has_frames
