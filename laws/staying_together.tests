// The proof would hold of a match in which nothing could happen, so this splits one.
test "a match that the proof covers splits in two, when two peers stop hearing the group" {
  start = Clock.monotonic()
  var game = StayingTogether.new(4, Set.of([0, 1]), start, Settings { silence_limit: 2s })
  for (from, to, second) in [(0, 1, 1), (1, 0, 1), (2, 3, 1), (3, 2, 2)] {
    game.send(from, to, start + 1s * second)
    game.deliver(game.letters.size - 1, start + 1s * second)
  }

  now = start + 2s
  game.advance(2, now)
  for (from, to) in [(2, 0), (0, 3), (3, 1), (1, 0), (0, 1)] {
    game.send(from, to, now)
    game.deliver(game.letters.size - 1, now)
  }

  for me in [0, 1] {
    gone = [0, 1, 2, 3].filter(peer => game.sessions[me].why_gone(peer) is not none)
    expect gone == [2, 3]
  }
}
