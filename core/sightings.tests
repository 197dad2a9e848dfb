test "a peer that looks slow is believed only once every sighting agrees" {
  var sightings = Sightings.new()
  sightings.add(5ms, now: 0s, round_trip: 0s)
  for _ in 0..15 {
    expect sightings.earliest() is none
    sightings.add(100ms, now: 0s, round_trip: 0s)
  }

  expect sightings.earliest() == 5ms

  sightings.add(120ms, now: 0s, round_trip: 0s)
  expect sightings.earliest() == 100ms

  // One that has caught up is believed at once.
  sightings.add(-20ms, now: 0s, round_trip: 0s)
  expect sightings.earliest() == -20ms
}

test "a sighting counts for two round trips, however often reports come" {
  var sightings = Sightings.new()
  for ms in 0..=320 {
    sightings.add(if ms == 7 { 5ms } else { 100ms }, now: 1ms * ms, round_trip: 150ms)
    expect sightings.earliest() == if ms < 300 { none } else if ms < 320 { 5ms } else { 100ms }
  }
}
