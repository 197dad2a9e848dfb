// The proof would hold of a match in which nothing could happen, so this plays one.
test "a match that the proof covers changes its delay, both before and after a peer leaves" {
  start = Clock.monotonic()
  var game = SameDelay.new(3, start, Settings { first_delay: 6, review_period: 30ms })
  for turn in 0..200 {
    now = start + 16_667us * turn
    if turn == 100 { game.stop_playing(2) }
    players = if turn < 100 { 3 } else { 2 }
    if turn == 102 { game.remove_leaver(0) }
    if turn == 105 { game.remove_leaver(1) }

    for me in 0..players {
      game.advance(me, now)
      for to in 0..players {
        if to != me { game.send(me, to, now, room_until: 1000) }
      }
    }

    // Packets arrive at once, and then only on every twelfth turn.
    if turn < 100 or turn % 12 == 0 {
      for index in max(game.network.sent.size - 24, 0)..game.network.sent.size {
        if game.network.sent[index].to < players { game.deliver(index, now) }
      }
    }
  }

  [ann, bob, cat] = game.delays else panic("there are three")
  expect ann == bob and ann[..100] == cat
  expect ann[0] == 6 and ann[99] < 6 and ann[100..].any(delay => delay > ann[99])
}
