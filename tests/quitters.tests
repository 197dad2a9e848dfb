// Sessions that quit with inputs still to deliver.
import lockstep { Drop, Report, Session, Settings, Slots }
import ./helpers/table { Packet, Table, at }

const ann = 0
const bob = 1
const cat = 2

// Ann has given inputs for ticks 0 to 6. Bob has those for ticks 0 to 2, and she knows it.
fn Table.with_unsent_inputs() -> Table {
  var table = Table.new(2)
  table.run(ann, 1)
  table.exchange()
  table.run(ann, 4)
  expect table.sessions[ann].tick == 5
  expect table.sessions[ann].unacknowledged(bob) == Slots { start: 3, end: 7 }
  table
}

// Ann's inputs reach Bob, and his report of that reaches her.
fn Table.exchange(edit self) {
  @send(ann, bob)
  @tell(bob, ann)
}

// Ann's farewell arrives, and this returns the drops in Bob's next advice.
fn Table.part(edit self) -> List<Drop> {
  @send_farewell(ann, bob)
  @drops(bob)
}

test "a quitter owes the same inputs, whatever it does next" {
  var table = Table.with_unsent_inputs()
  table.sessions[ann].quit()
  table.run(ann, 3)
  table.sessions[ann].give_up(bob)
  table.sessions[ann].quit()
  expect table.exchange() fails :unknown_peer
  expect table.sessions[ann].unacknowledged(bob) == Slots { start: 3, end: 7 }
}

test "each peer is owed inputs from its own acknowledgment, unless it had gone before we quit" {
  var table = Table.new(5)
  table.run(ann, 1)
  table.sessions[1].note_inputs(ann, 2)
  table.tell(1, ann)
  table.sessions[ann].give_up(3)
  table.sessions[4].give_up(ann)
  table.tell(4, ann)

  table.sessions[ann].quit()
  expect table.sessions[ann].unacknowledged(1) == Slots { start: 2, end: 3 }
  expect table.sessions[ann].unacknowledged(2) == Slots { start: 0, end: 3 }
  for peer in [3, 4] {
    expect table.sessions[ann].unacknowledged(peer) == Slots { start: 3, end: 3 }
  }
}

test "a quitter's farewell brings its last inputs, and the next advice drops it" {
  var table = Table.with_unsent_inputs()
  table.sessions[ann].quit()
  expect table.packet(ann, bob).inputs == Slots { start: 3, end: 7 }
  expect table.part() == [Drop { peer: ann, end: 7 }]
    and table.sessions[bob].why_gone(ann) == :gave_up_on_us
}

test "the inputs that a quitter gives as it plays on alone don't go with its farewells" {
  var table = Table.with_unsent_inputs()
  table.sessions[ann].quit()
  for _ in 0..10 {
    table.run(ann, 1)
    expect table.packet(ann, bob).inputs == Slots { start: 3, end: 7 }
  }

  expect table.sessions[ann].next_slot == 17 and table.part() == [Drop { peer: ann, end: 7 }]
}

test "a farewell to a peer that we gave up on has no inputs, even if we then quit" {
  var table = Table.with_unsent_inputs()
  table.sessions[ann].give_up(bob)
  if each(false, true) { table.sessions[ann].quit() }
  table.run(ann, each(0, 10))
  inputs = table.packet(ann, bob).inputs
  expect inputs.start == inputs.end and table.part() == [Drop { peer: ann, end: 3 }]
}

test "a quitter whose inputs were all acknowledged sends none" {
  var table = Table.with_unsent_inputs()
  table.exchange()
  table.sessions[ann].quit()
  table.run(ann, each(0, 10))
  inputs = table.packet(ann, bob).inputs
  expect inputs.start == inputs.end and table.part() == [Drop { peer: ann, end: 7 }]
}

test "a farewell's inputs count as far as they came, leave no gap, and take none back" {
  var table = Table.with_unsent_inputs()
  table.sessions[bob].note_inputs(ann, 5)
  table.sessions[ann].quit()
  (start, end, told) = each((3, 7, 7), (3, 6, 6), (3, 4, 5), (5, 7, 7), (6, 7, 5))
  table.sessions[bob].hear_farewell(ann, table.packet(ann, bob).report, Slots { start, end })
  expect table.drops(bob) == [Drop { peer: ann, end: told }]
}

test "a report that isn't a farewell of this match brings no inputs, and drops nobody" {
  var table = Table.with_unsent_inputs()
  ordinary = table.packet(ann, bob).report
  table.sessions[ann].quit()
  Packet { report, inputs, .. } = table.packet(ann, bob)
  wrong = each(ordinary, Report { ..report, match_number: 6 }, Report { ..report, received: 99 })
  expect table.sessions[bob].hear_farewell(ann, wrong, inputs) fails :impossible_report
  expect table.sessions[bob].hear_farewell(7, report, inputs) fails :unknown_peer
  expect table.sessions[bob].why_gone(ann) is none
    and table.sessions[bob].report_for(ann, at(0s)).received == 3
}

test "a farewell that comes after we've given up on the quitter brings no inputs" {
  var table = Table.with_unsent_inputs()
  table.sessions[ann].quit()
  table.sessions[bob].give_up(ann)
  expect table.part() fails :unknown_peer
  expect table.drops(bob) == [Drop { peer: ann, end: 3 }]
}

test "a game that only hears a farewell isn't told of inputs that it didn't take" {
  var table = Table.with_unsent_inputs()
  table.sessions[ann].quit()
  expect table.exchange() fails :unknown_peer
  expect table.drops(bob) == [Drop { peer: ann, end: 3 }]
}

test "a quitter's inputs count even if it says that someone who's with us has dropped it" {
  var table = Table.new(3)
  table.run(ann, 1)
  table.sessions[cat].give_up(ann)
  table.tell(cat, ann)
  table.sessions[ann].quit()

  table.send_farewell(ann, bob)
  table.tell(cat, bob)
  expect table.sessions[bob].why_gone(ann) == :others_choice
  expect table.sessions[bob].to_pass_on(cat).map(relay => relay.slots)
    == [Slots { start: 0, end: 3 }]
}

test "a leftover farewell ends a rematch, unless that has another match number" {
  var last_match = Table.new(2)
  last_match.run(ann, 5)
  last_match.sessions[ann].quit()
  Packet { report, inputs, .. } = last_match.packet(ann, bob)
  expect inputs == Slots { start: 0, end: 7 }

  var rematch = Session.new([ann], at(0s))
  rematch.hear_farewell(ann, report, inputs)
  expect rematch.why_gone(ann) == :gave_up_on_us
  expect rematch.advance(at(0s)).dropped == [Drop { peer: ann, end: 7 }]

  var renumbered = Session.new([ann], at(0s), Settings { match_number: 1 })
  expect renumbered.hear_farewell(ann, report, inputs) fails :impossible_report
  expect renumbered.why_gone(ann) is none
}

test "a peer that a quitter removes by hand is owed nothing, and the others are owed as before" {
  var session = Session.new([1, 2], at(0s))
  expect session.advance(at(0s)).action is :run(_)
  session.quit()
  session.remove_peer(1)
  expect session.why_gone(1) == :removed
  expect session.unacknowledged(1) fails :unknown_peer
  expect session.report_for(1, at(0s)) fails :unknown_peer
  expect session.unacknowledged(2) == Slots { start: 0, end: 3 }
  expect session.advance(at(0s)).dropped == [Drop { peer: 2, end: 0 }]
}
