// The proof would hold of a Party in which nothing could happen, so this settles some drops in one.
test "a party that the proof covers passes inputs on, and settles two drops" {
  now = Clock.monotonic()
  var party = Party.new(4, now, Settings {})
  party.make_call(0, :note_inputs(3, 9))
  party.make_call(0, :give_up(3))
  party.make_call(1, :give_up(2))

  for _ in 0..3 {
    for (from, to) in [(0, 1), (1, 0)] {
      party.send(from, to, now)
      party.pass_on(from, to)
      party.deliver_letter(party.letters.size - 1, now)
      for index in 0..party.parcels.size { party.deliver_parcel(index, 9) }
    }
  }

  for me in [0, 1] {
    dropped = party.advance(me, now).sorted_by(drop => drop.peer)
    expect dropped == [Drop { peer: 2, end: 0 }, Drop { peer: 3, end: 9 }]
  }
}
