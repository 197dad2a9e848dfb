// The proof would hold of a match in which nothing could happen, so this settles some drops in one.
test "a match that the proof covers passes inputs on, and settles two drops" {
  now = Clock.monotonic()
  var game = SameLastInput.new(4, now, Settings {})
  game.make_call(0, :note_inputs(3, 9))
  game.make_call(0, :give_up(3))
  game.make_call(1, :give_up(2))

  for _ in 0..3 {
    for (from, to) in [(0, 1), (1, 0)] {
      game.send(from, to, now)
      game.pass_on(from, to)
      game.deliver_letter(game.letters.size - 1, now)
      for index in 0..game.parcels.size { game.deliver_parcel(index, 9) }
    }
  }

  for me in [0, 1] {
    dropped = game.advance(me, now).sorted_by(drop => drop.peer)
    expect dropped == [Drop { peer: 2, end: 0 }, Drop { peer: 3, end: 9 }]
  }
}
