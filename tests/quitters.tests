// Sessions that quit with inputs still to deliver.
import lockstep { Drop, Peer, Report, Session, Settings, Slots }

fn at(time: Duration) -> MonotonicTime { MonotonicTime.distant_past() + 24h + time }

// Ann is peer 0 and Bob is peer 1.
data Pair { ann: Session, bob: Session }

// Ann has given inputs for ticks 0 to 6. Bob has those for ticks 0 to 2, and she knows it.
fn Pair.new() -> Pair {
  var pair = Pair { ann: Session.new([1], at(0s)), bob: Session.new([0], at(0s)) }
  pair.run_ann(1)
  pair.exchange()
  pair.run_ann(4)
  expect pair.ann.tick == 5 and pair.ann.unacknowledged(1) == Slots { start: 3, end: 7 }
  pair
}

fn Pair.run_ann(edit self, ticks: Size) {
  for _ in 0..ticks { expect @ann.advance(at(0s)).action is :run(_) }
}

// Ann's inputs reach Bob, and his report of that reaches her.
fn Pair.exchange(edit self) {
  @bob.hear(0, @ann.report_for(1, at(0s)), at(0s))
  @bob.note_inputs(0, @ann.unacknowledged(1).end)
  @ann.hear(1, @bob.report_for(0, at(0s)), at(0s))
}

test "a quitter owes the same inputs, whatever it does next" {
  var pair = Pair.new()
  pair.ann.quit()
  pair.run_ann(3)
  pair.ann.give_up(1)
  pair.ann.quit()
  expect pair.exchange() fails :unknown_peer
  expect pair.ann.unacknowledged(1) == Slots { start: 3, end: 7 }
}

test "each peer is owed inputs from its own acknowledgment, unless it had gone before we quit" {
  var ann = Session.new([1, 2, 3, 4], at(0s)), other = Session.new([0], at(0s))
  _ = ann.advance(at(0s))
  other.note_inputs(0, 2)
  ann.hear(1, other.report_for(0, at(0s)), at(0s))
  ann.give_up(3)
  other.give_up(0)
  ann.hear(4, other.report_for(0, at(0s)), at(0s))

  ann.quit()
  expect ann.unacknowledged(1) == Slots { start: 2, end: 3 }
  expect ann.unacknowledged(2) == Slots { start: 0, end: 3 }
  for peer in [3, 4] {
    expect ann.unacknowledged(peer) == Slots { start: 3, end: 3 }
  }
}

data Farewell { report: Report, inputs: Slots }

fn farewell(sender: Session, recipient: Peer) -> Farewell {
  Farewell {
    report: sender.report_for(recipient, at(0s)),
    inputs: sender.unacknowledged(recipient),
  }
}

// Ann's farewell arrives, and this returns the drops in Bob's next advice.
fn Pair.part(edit self) -> List<Drop> {
  Farewell { report, inputs } = farewell(@ann, 1)
  @bob.hear_farewell(0, report, inputs)
  @bob.advance(at(0s)).dropped
}

// The ticket's cases 1 to 4.

test "a quitter's farewell brings its last inputs, and the next advice drops it" {
  var pair = Pair.new()
  pair.ann.quit()
  expect farewell(pair.ann, 1).inputs == Slots { start: 3, end: 7 }
  expect pair.part() == [Drop { peer: 0, end: 7 }] and pair.bob.why_gone(0) == :gave_up_on_us
}

test "the inputs that a quitter gives as it plays on alone don't go with its farewells" {
  var pair = Pair.new()
  pair.ann.quit()
  for _ in 0..10 {
    pair.run_ann(1)
    expect farewell(pair.ann, 1).inputs == Slots { start: 3, end: 7 }
  }

  expect pair.ann.next_slot == 17 and pair.part() == [Drop { peer: 0, end: 7 }]
}

test "a farewell to a peer that we gave up on has no inputs, even if we then quit" {
  var pair = Pair.new()
  pair.ann.give_up(1)
  if each(false, true) { pair.ann.quit() }
  pair.run_ann(each(0, 10))
  inputs = farewell(pair.ann, 1).inputs
  expect inputs.start == inputs.end and pair.part() == [Drop { peer: 0, end: 3 }]
}

test "a quitter whose inputs were all acknowledged sends none" {
  var pair = Pair.new()
  pair.exchange()
  pair.ann.quit()
  pair.run_ann(each(0, 10))
  inputs = farewell(pair.ann, 1).inputs
  expect inputs.start == inputs.end and pair.part() == [Drop { peer: 0, end: 7 }]
}

test "a farewell's inputs count as far as they came, leave no gap, and take none back" {
  var pair = Pair.new()
  pair.bob.note_inputs(0, 5)
  pair.ann.quit()
  (start, end, told) = each((3, 7, 7), (3, 6, 6), (3, 4, 5), (5, 7, 7), (6, 7, 5))
  pair.bob.hear_farewell(0, farewell(pair.ann, 1).report, Slots { start, end })
  expect pair.bob.advance(at(0s)).dropped == [Drop { peer: 0, end: told }]
}

test "a report that isn't a farewell of this match brings no inputs, and drops nobody" {
  var pair = Pair.new()
  ordinary = pair.ann.report_for(1, at(0s))
  pair.ann.quit()
  Farewell { report, inputs } = farewell(pair.ann, 1)
  wrong = each(ordinary, Report { ..report, match_number: 6 }, Report { ..report, received: 99 })
  expect pair.bob.hear_farewell(0, wrong, inputs) fails :impossible_report
  expect pair.bob.hear_farewell(7, report, inputs) fails :unknown_peer
  expect pair.bob.why_gone(0) is none and pair.bob.report_for(0, at(0s)).received == 3
}

test "a farewell that comes after we've given up on the quitter brings no inputs" {
  var pair = Pair.new()
  pair.ann.quit()
  pair.bob.give_up(0)
  expect pair.part() fails :unknown_peer
  expect pair.bob.advance(at(0s)).dropped == [Drop { peer: 0, end: 3 }]
}

test "a game that only hears a farewell isn't told of inputs that it didn't take" {
  var pair = Pair.new()
  pair.ann.quit()
  expect pair.exchange() fails :unknown_peer
  expect pair.bob.advance(at(0s)).dropped == [Drop { peer: 0, end: 3 }]
}

test "a quitter's inputs count even if it says that someone who's with us has dropped it" {
  var ann = Session.new([1, 2], at(0s)), bob = Session.new([0, 2], at(0s))
  var cat = Session.new([0, 1], at(0s))
  _ = ann.advance(at(0s))
  cat.give_up(0)
  ann.hear(2, farewell(cat, 0).report, at(0s))
  ann.quit()

  Farewell { report, inputs } = farewell(ann, 1)
  bob.hear_farewell(0, report, inputs)
  bob.hear(2, cat.report_for(1, at(0s)), at(0s))
  expect bob.why_gone(0) == :others_choice
  expect bob.to_pass_on(2).map(relay => relay.slots) == [Slots { start: 0, end: 3 }]
}

test "a leftover farewell ends a rematch, unless that has another match number" {
  var quitter = Session.new([1], at(0s))
  for _ in 0..5 { expect quitter.advance(at(0s)).action is :run(_) }
  quitter.quit()
  Farewell { report, inputs } = farewell(quitter, 1)
  expect inputs == Slots { start: 0, end: 7 }

  var rematch = Session.new([0], at(0s))
  rematch.hear_farewell(0, report, inputs)
  expect rematch.why_gone(0) == :gave_up_on_us
  expect rematch.advance(at(0s)).dropped == [Drop { peer: 0, end: 7 }]

  var renumbered = Session.new([0], at(0s), Settings { match_number: 1 })
  expect renumbered.hear_farewell(0, report, inputs) fails :impossible_report
  expect renumbered.why_gone(0) is none
}

test "a peer that a quitter removes by hand is owed nothing, and the others are owed as before" {
  var session = Session.new([1, 2], at(0s))
  expect session.advance(at(0s)).action is :run(_)
  session.quit()
  session.remove_peer(1)
  expect session.why_gone(1) == :removed
  expect session.unacknowledged(1) fails :unknown_peer
  expect session.report_for(1, at(0s)) fails :unknown_peer
  expect session.unacknowledged(2) == Slots { start: 0, end: 3 }
  expect session.advance(at(0s)).dropped == [Drop { peer: 2, end: 0 }]
}
