// The proof would hold of a match in which nothing could happen, so this has a peer quit in one.
test "in a match that the proof covers, a quitter's inputs are taken and passed on" {
  now = Clock.monotonic()
  var game = NothingAfterQuitting.new(3, now, Settings {})
  for call in [Call.advance(now), :quit, :advance(now), :quit] { game.make_call(2, call) }

  for (from, to) in [(2, 0), (0, 1), (1, 0)] {
    game.send(from, to, now)
    game.deliver_packet(game.packets.size - 1, now)
  }

  game.pass_on(0, 1)
  game.deliver_parcel(0)
  expect game.sessions[2].next_slot == 4 and game.quit_with[2] == 3
  expect game.sessions[1].report_for(0, now).gone[2].received == 3
}
