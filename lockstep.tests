fn slots(start: Tick, end: Tick) -> Slots { Slots { start, end } }

test "the first input also fills the ticks that the delay skips" {
  var session = Session.new([1], Settings { first_delay: 2 })
  expect session.advance() == Advice { slots: slots(0, 3), action: :run(0) }
  expect session.advance() == Advice { slots: slots(3, 4), action: :run(1) }
}

test "a peer stalls at the prediction limit until the slowest inputs arrive" {
  var session = Session.new([1, 2], Settings { prediction_limit: 2, first_delay: 0 })
  session.note_inputs(1, 5)
  expect session.advance().action == :run(0)
  expect session.advance().action == :run(1)
  expect session.advance() == Advice { slots: slots(2, 3), action: :stall }
  expect session.advance() == Advice { slots: slots(3, 3), action: :stall }
  expect session.waiting_for() == [2]

  session.note_inputs(2, 1)
  session.note_inputs(2, 0)
  expect session.waiting_for().is_empty()
  expect session.advance() == Advice { slots: slots(3, 3), action: :run(2) }
  expect session.advance().action == :stall
}

test "peers with no delay and no prediction don't wait for each other forever" {
  settings = Settings { prediction_limit: 0, first_delay: 0 }
  var ann = Session.new([1], settings), bob = Session.new([0], settings)
  for tick in 0..3 {
    expect ann.advance().action == :stall and bob.advance().action == :stall
    ann.note_inputs(1, bob.next_slot)
    bob.note_inputs(0, ann.next_slot)
    expect ann.advance().action == :run(tick) and bob.advance().action == :run(tick)
  }
}

test "a peer that's alone never stalls" {
  var session = Session.new([], Settings { prediction_limit: 0 })
  for tick in 0..20 { expect session.advance().action == :run(tick) }
}

test "a stranger's inputs are refused" {
  var session = Session.new([1])
  expect session.note_inputs(7, 1) fails :unknown_peer
}
