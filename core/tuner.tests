const usual = Settings {}

// Gives the tuner one period of 60 ticks that all needed the same delay, in which `misses` of the
// guesses were wrong.
fn Tuner.play(edit self, needed: Size, misses: Size, rules: Settings = usual) {
  exposed = min(max(needed - @wanted, 0), rules.prediction_limit)
  for _ in 0..60 { @note_arrival(Arrival { needed_delay: needed, exposed }) }
  for _ in 0..misses { @note_rollback(exposed) }
  @review_if_due(@period_start + rules.review_period, rules, has_frames: false)
}

fn settled_delay(needed: Size, misses: Size, rules: Settings = usual) -> Ticks {
  var tuner = Tuner.new(rules.first_delay)
  for _ in 0..30 { tuner.play(needed, misses, rules) }
  tuner.wanted
}

// The more often guesses are wrong, the more of the lateness is covered by delay.
expect settled_delay(needed: 7, misses: 0) == 0
expect settled_delay(needed: 7, misses: 6) == 4
expect settled_delay(needed: 7, misses: 60) == 7

// The weights shift the balance.
expect settled_delay(7, 60, Settings { rollback_cost: 0.0 }) == 0
expect settled_delay(7, 6, Settings { rollback_cost: 100.0 }) == 7

// Even perfect guesses can't go beyond the prediction limit.
expect settled_delay(needed: 12, misses: 0) == 4
expect settled_delay(7, 0, Settings { prediction_limit: 0 }) == 7

// The limits hold at both ends.
expect settled_delay(needed: 500, misses: 0) == usual.max_delay
expect settled_delay(0, 0, Settings { min_delay: 1 }) == 1

test "a huge cost still gets the longest delay, when none is long enough" {
  most = F64.max_value()
  rules = each(
    Settings { stall_cost: most },
    Settings { rollback_cost: most },
    Settings { rollback_cost: 1e18 },
  )

  expect settled_delay(needed: 25, misses: 6, rules: rules) == usual.max_delay
}

test "the delay grows on the third bad review, and shrinks on the fifth good one" {
  var tuner = Tuner.new(2), history = List<Ticks>()
  for needed in [7, 7, 7, 1, 1, 1, 1, 1] {
    tuner.play(needed, 60)
    history.push(tuner.wanted)
  }

  expect history == [2, 2, 7, 7, 7, 7, 7, 1]
}

test "a freeze that spoils two reviews changes nothing" {
  var tuner = Tuner.new(2)
  for needed in [2, 2, 90, 90, 2, 2, 90, 2] {
    tuner.play(needed, 60)
    expect tuner.wanted == 2
  }
}

test "with frames, a rare tick that needs a little more is allowed for, until it's long past" {
  rules = Settings { prediction_limit: 0 }
  (has_frames, rare, allowed) = each((true, 3, 3), (true, 4, 4), (true, 5, 2), (false, 3, 2))
  var tuner = Tuner.new(2), history = List<Ticks>()
  tuner.note_arrival(Arrival { needed_delay: rare, exposed: 0 })
  for second in 1..=45 {
    for _ in 0..60 { tuner.note_arrival(Arrival { needed_delay: 2, exposed: 0 }) }
    tuner.review_if_due(1s * second, rules, has_frames)
    history.push(tuner.wanted)
  }

  expect history[2..44].all(delay => delay == allowed) and history[44] == 2
}

test "a delay that ends all guessing is kept" {
  var tuner = Tuner.new(2)
  for _ in 0..3 { tuner.play(7, 60) }
  for _ in 0..500 {
    tuner.play(7, 0)
    expect tuner.wanted == 7
  }
}

test "a delay that ends all guessing is given up if the guesses would have been right" {
  var tuner = Tuner.new(2)
  for _ in 0..3 { tuner.play(7, 60) }
  was_wrong = each(true, false)
  for _ in 0..90 {
    if tuner.wanted == 7 {
      for _ in 0..60 { tuner.note_guess(was_wrong) }
    }

    tuner.play(7, 0)
  }

  expect tuner.wanted == if was_wrong { 7 } else { 0 }
}

test "a long spell of good guesses is forgotten once they go wrong" {
  var tuner = Tuner.new(2)
  for _ in 0..500 { tuner.play(7, 0) }
  for _ in 0..5 { tuner.play(7, 60) }
  expect tuner.wanted >= 6
}

test "making rollbacks or stalls cost more never shortens the delay" (
  needs: List<u8>,
  limit: u8,
  rollback_costs: (settings.Cost, settings.Cost),
  stall_costs: (settings.Cost, settings.Cost),
) {
  var tuner = Tuner.new(2)
  tuner.note_arrival(Arrival { needed_delay: 0, exposed: 0 })
  for needed in needs {
    tuner.note_arrival(Arrival { needed_delay: needed, exposed: 0 })
  }

  cheap = Settings {
    prediction_limit: limit,
    rollback_cost: min(rollback_costs.0, rollback_costs.1),
    stall_cost: min(stall_costs.0, stall_costs.1),
  }

  dear = Settings {
    ..cheap,
    rollback_cost: max(rollback_costs.0, rollback_costs.1),
    stall_cost: max(stall_costs.0, stall_costs.1),
  }

  expect tuner.best_delay(cheap) <= tuner.best_delay(dear)
}
