const usual = Settings { tick_length: 20ms }

const confirmed_at_5 = Standing {
  now: 100ms,
  tick: 5,
  confirmed: 3,
  lateness_cap: none,
  was_stalled: false,
}

// The arrival of tick 2, whose slot we filled on tick 0, at time 0.
fn arrival(standing: Standing) -> Arrival? {
  var meter = Meter.new()
  meter.note_slot(2, filled_on: 0, now: 0s)
  meter.next_arrival(standing, usual)
}

expect arrival(confirmed_at_5) == Arrival { needed_delay: 5, exposed: 3 }
expect arrival(Standing { ..confirmed_at_5, confirmed: 2 }) is none

expect arrival(Standing { ..confirmed_at_5, now: 20ms, tick: 1 })
  == Arrival { needed_delay: 1, exposed: 0 }

test "noise in the game's timing doesn't change what a tick needed" {
  expect arrival(Standing { ..confirmed_at_5, now: each(91ms, 109ms) })?.needed_delay == 5
}

test "ticks that came due together each count" {
  expect arrival(Standing { ..confirmed_at_5, now: 85ms })?.needed_delay == 5
}

test "after a stall, part of a tick counts as a whole one" {
  stalled = Standing { ..confirmed_at_5, was_stalled: true }
  expect arrival(stalled)?.needed_delay == 5
  expect arrival(Standing { ..stalled, now: 101ms })?.needed_delay == 6
}

test "lateness that comes of our being ahead isn't counted" {
  expect arrival(Standing { ..confirmed_at_5, lateness_cap: 1s }) == arrival(confirmed_at_5)
  expect arrival(Standing { ..confirmed_at_5, lateness_cap: 40ms })
    == Arrival { needed_delay: 2, exposed: 3 }
}

test "each tick arrives once, and in order" {
  var meter = Meter.new()
  for tick in 1..4 { meter.note_slot(tick, filled_on: tick, now: 20ms * tick) }
  expect meter.next_arrival(confirmed_at_5, usual) == Arrival { needed_delay: 4, exposed: 4 }
  expect meter.next_arrival(confirmed_at_5, usual) == Arrival { needed_delay: 3, exposed: 3 }
  expect meter.next_arrival(confirmed_at_5, usual) is none
}
