import sim
import tasks

test "a wrong guess is redone, and the players then agree" {
  now = Clock.monotonic()
  settings = Settings { first_delay: 0 }
  var ann = Player.new(0, 2, now, settings), bob = Player.new(1, 2, now, settings)
  for input in [0, 7, 7] {
    _ = ann.play(0, now)
    _ = bob.play(Input(input), now)
  }

  expect ann.states != bob.states
  for _ in 0..2 { ann.receive(bob.packet_for(0, now), now) }
  bob.receive(ann.packet_for(1, now), now)
  expect ann.states == bob.states
  expect ann.ticks_redone == 2 and bob.ticks_redone == 0
  expect bob.packet_for(0, now).inputs.is_empty()
}

test "a packet that's left over from the last match is dropped" {
  now = Clock.monotonic()
  var ann = Player.new(0, 2, now, Settings {}), bob = Player.new(1, 2, now, Settings {})
  _ = ann.play(0, now)
  _ = bob.play(7, now)
  bob.receive(ann.packet_for(1, now), now)
  left_over = bob.packet_for(0, now)

  ann = Player.new(0, 2, now, Settings {})
  ann.receive(left_over, now)
  expect ann.inputs[1].is_empty()
}

test "a player takes only the packets of its own match" {
  now = Clock.monotonic()
  number = each(6, 7)
  var ann = Player.new(0, 2, now, Settings { match_number: 7 })
  var bob = Player.new(1, 2, now, Settings { match_number: number })
  _ = bob.play(5, now)
  ann.receive(bob.packet_for(0, now), now)
  expect ann.inputs[1].is_empty() == (number != 7)
}

test "a player panics if it has more of a leaver's inputs than were agreed" {
  now = Clock.monotonic()
  var ann = Player.new(0, 2, now, Settings {}), bob = Player.new(1, 2, now, Settings {})
  _ = bob.play(7, now)
  ann.receive(bob.packet_for(0, now), now)
  expect ann.inputs[1].size == 3

  expect inputs_after_removal(ann, [7, 7, 7]) == 3
  expect inputs_after_removal(ann, [7, 7, 7, 8]) == 4

  sim.allow_panics(1)
  expect tasks.isolated(() => inputs_after_removal(ann, [7, 7])) fails tasks.StopReport {
    reason: :panic,
    ..,
  }
}

fn inputs_after_removal(take player: Player, agreed: [Input]) -> Int {
  player.remove_peer(1, agreed)
  player.inputs[1].size
}

test "a leaver's inputs reach a player through another, and not from the leaver any more" {
  now = Clock.monotonic()
  var players = List.filled_by(3, me => Player.new(me, 3, now, Settings {}))
  for me in 0..3 { _ = players[me].play(Input(me + 5), now) }
  players[0].receive(players[2].packet_for(0, now), now)
  _ = players[2].play(9, now)

  players[0].session.give_up(2)
  for (from, to) in [(0, 1), (2, 1), (2, 0), (1, 0), (0, 1), (1, 0)] {
    players[to].receive(players[from].packet_for(to, now), now)
  }

  for edit player in players[..2] {
    _ = player.play(0, now)
    expect player.inputs[2] == [7, 7, 7] and player.dropped == [Drop { peer: 2, end: 3 }]
  }

  expect players[0].states == players[1].states
  expect players[0].packets(now).map(packet => packet.report.is_farewell) == [false, true]
}

test "a player doesn't use the inputs that come with a report that has it give up on the sender" {
  now = Clock.monotonic()
  var players = List.filled_by(3, me => Player.new(me, 3, now, Settings {}))
  _ = players[2].play(7, now)
  players[0].session.give_up(2)
  for (from, to) in [(0, 2), (2, 1)] { players[to].receive(players[from].packet_for(to, now), now) }

  expect players[1].session.why_gone(2) == :others_choice and players[1].inputs[2].is_empty()
}

test "a player takes a quitter's last inputs and redoes its guesses, unless it's of another match" {
  now = Clock.monotonic()
  number = each(6, 7)
  var ann = Player.new(0, 2, now, Settings { match_number: 7 })
  var bob = Player.new(1, 2, now, Settings { match_number: number })
  _ = ann.play(0, now)
  _ = bob.play(5, now)
  bob.session.quit()
  _ = bob.play(9, now)

  for packet in bob.packets(now) { ann.receive(packet, now) }
  _ = ann.play(0, now)
  if number == 7 {
    expect ann.inputs[1] == [5, 5, 5] and ann.dropped == [Drop { peer: 1, end: 3 }]
    expect ann.ticks_redone == 1
  } else {
    expect ann.inputs[1].is_empty() and ann.others == [1]
  }
}
