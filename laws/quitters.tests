// The proof would hold of a Lobby in which nothing could happen, so this has a peer quit in one.
test "in a lobby that the proof covers, a quitter's inputs are taken and passed on" {
  now = Clock.monotonic()
  var lobby = Lobby.new(3, now, Settings {})
  for call in [Call.advance(now), :quit, :advance(now), :quit] { lobby.make_call(2, call) }

  for (from, to) in [(2, 0), (0, 1), (1, 0)] {
    lobby.send(from, to, now)
    lobby.deliver_packet(lobby.packets.size - 1, now)
  }

  lobby.pass_on(0, 1)
  lobby.deliver_parcel(0)
  expect lobby.sessions[2].next_slot == 4 and lobby.quit_with[2] == 3
  expect lobby.sessions[1].report_for(0, now).gone[2].received == 3
}
