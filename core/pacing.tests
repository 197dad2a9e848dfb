const usual = Settings { tick_length: 20ms, max_slowdown_percent: 10 }

expect wait_for(-1s, usual, has_frames: false) == 0s
expect wait_for(10ms, usual, has_frames: false) == 0s
expect wait_for(18ms, usual, has_frames: false) == 1ms
expect wait_for(1h, usual, has_frames: false) == 2ms
expect wait_for(1h, Settings { ..usual, max_slowdown_percent: 50 }, has_frames: false) == 10ms
expect wait_for(20ms, usual, has_frames: true) == 0s
expect wait_for(28ms, usual, has_frames: true) == 1ms

test "a peer that looks slow is believed only once every sighting agrees" {
  var sightings = Sightings.new()
  sightings.add(5ms, now: 0s, round_trip: 0s)
  for _ in 0..15 {
    expect sightings.lead_of(0ms) is none
    sightings.add(100ms, now: 0s, round_trip: 0s)
  }

  expect sightings.lead_of(0ms) == 5ms

  sightings.add(120ms, now: 0s, round_trip: 0s)
  expect sightings.lead_of(0ms) == 100ms

  // One that has caught up is believed at once.
  sightings.add(-20ms, now: 0s, round_trip: 0s)
  expect sightings.lead_of(0ms) == -20ms
}

test "a sighting counts for two round trips, however often reports come" {
  var sightings = Sightings.new()
  for ms in 0..=320 {
    sightings.add(if ms == 7 { 5ms } else { 100ms }, now: 1ms * ms, round_trip: 150ms)
    expect sightings.lead_of(0ms) == if ms < 300 { none } else if ms < 320 { 5ms } else { 100ms }
  }
}
