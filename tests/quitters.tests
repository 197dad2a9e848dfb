// Sessions that quit with inputs still to deliver.
import lockstep { Session, Slots }

fn at(time: Duration) -> MonotonicTime { MonotonicTime.distant_past() + 24h + time }

// Ann is peer 0 and Bob is peer 1.
data Pair { ann: Session, bob: Session }

// Ann has given inputs for ticks 0 to 6. Bob has those for ticks 0 to 2, and she knows it.
fn Pair.new() -> Pair {
  var pair = Pair { ann: Session.new([1], at(0s)), bob: Session.new([0], at(0s)) }
  pair.run_ann(1)
  pair.exchange()
  pair.run_ann(4)
  expect pair.ann.tick == 5 and pair.ann.unacknowledged(1) == Slots { start: 3, end: 7 }
  pair
}

fn Pair.run_ann(edit self, ticks: Size) {
  for _ in 0..ticks { expect @ann.advance(at(0s)).action is :run(_) }
}

// Ann's inputs reach Bob, and his report of that reaches her.
fn Pair.exchange(edit self) {
  @bob.hear(0, @ann.report_for(1, at(0s)), at(0s))
  @bob.note_inputs(0, @ann.unacknowledged(1).end)
  @ann.hear(1, @bob.report_for(0, at(0s)), at(0s))
}

test "a quitter owes the same inputs, whatever it does next" {
  var pair = Pair.new()
  pair.ann.quit()
  pair.run_ann(3)
  pair.ann.give_up(1)
  pair.ann.quit()
  expect pair.exchange() fails :unknown_peer
  expect pair.ann.unacknowledged(1) == Slots { start: 3, end: 7 }
}

test "each peer is owed inputs from its own acknowledgment, unless it had gone before we quit" {
  var ann = Session.new([1, 2, 3, 4], at(0s)), other = Session.new([0], at(0s))
  _ = ann.advance(at(0s))
  other.note_inputs(0, 2)
  ann.hear(1, other.report_for(0, at(0s)), at(0s))
  ann.give_up(3)
  other.give_up(0)
  ann.hear(4, other.report_for(0, at(0s)), at(0s))

  ann.quit()
  expect ann.unacknowledged(1) == Slots { start: 2, end: 3 }
  expect ann.unacknowledged(2) == Slots { start: 0, end: 3 }
  for peer in [3, 4] {
    expect ann.unacknowledged(peer) == Slots { start: 3, end: 3 }
  }
}
