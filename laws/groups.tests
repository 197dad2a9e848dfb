// The proof would hold of a Room in which nothing could happen, so this splits one.
test "a room that the proof covers splits in two, when two peers stop hearing the group" {
  start = Clock.monotonic()
  var room = Room.new(4, Set.of([0, 1]), start, Settings { silence_limit: 2s })
  for (from, to, second) in [(0, 1, 1), (1, 0, 1), (2, 3, 1), (3, 2, 2)] {
    room.send(from, to, start + 1s * second)
    room.deliver(room.letters.size - 1, start + 1s * second)
  }

  now = start + 2s
  room.advance(2, now)
  for (from, to) in [(2, 0), (0, 3), (3, 1), (1, 0), (0, 1)] {
    room.send(from, to, now)
    room.deliver(room.letters.size - 1, now)
  }

  for me in [0, 1] {
    gone = [0, 1, 2, 3].filter(peer => room.sessions[me].why_gone(peer) is not none)
    expect gone == [2, 3]
  }
}
