test "a wrong guess is redone, and the players then agree" {
  now = Clock.monotonic()
  settings = Settings { first_delay: 0 }
  var ann = Player.new(0, 2, now, settings), bob = Player.new(1, 2, now, settings)
  for input in [0, 7, 7] {
    _ = ann.play(0, now)
    _ = bob.play(Input(input), now)
  }

  expect ann.states != bob.states
  for _ in 0..2 { ann.receive(bob.packet_for(0, now), now) }
  bob.receive(ann.packet_for(1, now), now)
  expect ann.states == bob.states
  expect ann.ticks_redone == 2 and bob.ticks_redone == 0
  expect bob.packet_for(0, now).inputs.is_empty()
}

test "a packet that's left over from the last match is dropped" {
  now = Clock.monotonic()
  var ann = Player.new(0, 2, now, Settings {}), bob = Player.new(1, 2, now, Settings {})
  _ = ann.play(0, now)
  _ = bob.play(7, now)
  bob.receive(ann.packet_for(1, now), now)
  left_over = bob.packet_for(0, now)

  ann = Player.new(0, 2, now, Settings {})
  ann.receive(left_over, now)
  expect ann.inputs[1].is_empty()
}

test "a player takes only the packets of its own match" {
  now = Clock.monotonic()
  number = each(6, 7)
  var ann = Player.new(0, 2, now, Settings { match_number: 7 })
  var bob = Player.new(1, 2, now, Settings { match_number: number })
  _ = bob.play(5, now)
  ann.receive(bob.packet_for(0, now), now)
  expect ann.inputs[1].is_empty() == (number != 7)
}
