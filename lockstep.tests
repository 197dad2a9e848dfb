import bytes

fn at(time: Duration) -> MonotonicTime { MonotonicTime.distant_past() + 24h + time }

fn slots(start: Tick, end: Tick) -> Slots { Slots { start, end } }

test "the first input also fills the ticks that the delay skips" {
  var session = Session.new([1], at(0ms), Settings { first_delay: 2 })
  expect session.advance() == Advice { slots: slots(0, 3), action: :run(0) }
  expect session.advance() == Advice { slots: slots(3, 4), action: :run(1) }
}

test "a peer stalls at the prediction limit until the slowest inputs arrive" {
  var session = Session.new([1, 2], at(0ms), Settings { prediction_limit: 2, first_delay: 0 })
  session.note_inputs(1, 5)
  expect session.advance().action == :run(0)
  expect session.advance().action == :run(1)
  expect session.advance() == Advice { slots: slots(2, 3), action: :stall }
  expect session.advance() == Advice { slots: slots(3, 3), action: :stall }
  expect session.waiting_for() == [2]

  session.note_inputs(2, 1)
  session.note_inputs(2, 0)
  expect session.waiting_for().is_empty()
  expect session.advance() == Advice { slots: slots(3, 3), action: :run(2) }
  expect session.advance().action == :stall
}

test "peers with no delay and no prediction don't wait for each other forever" {
  settings = Settings { prediction_limit: 0, first_delay: 0 }
  var ann = Session.new([1], at(0ms), settings), bob = Session.new([0], at(0ms), settings)
  for tick in 0..3 {
    expect ann.advance().action == :stall and bob.advance().action == :stall
    ann.note_inputs(1, bob.next_slot)
    bob.note_inputs(0, ann.next_slot)
    expect ann.advance().action == :run(tick) and bob.advance().action == :run(tick)
  }
}

test "a peer that's alone never stalls" {
  var session = Session.new([], at(0ms), Settings { prediction_limit: 0 })
  for tick in 0..20 { expect session.advance().action == :run(tick) }
}

test "a stranger is refused" {
  var session = Session.new([1], at(0ms))
  expect session.note_inputs(7, 1) fails :unknown_peer
  expect session.hear(7, session.report_for(1, at(0ms)), at(0ms)) fails :unknown_peer
  expect session.report_for(7, at(0ms)) fails :unknown_peer
  expect session.unacknowledged(7) fails :unknown_peer
}

test "inputs are sent again until a report acknowledges them" {
  var ann = Session.new([1], at(0ms)), bob = Session.new([0], at(0ms))
  for _ in 0..3 { _ = ann.advance() }
  expect ann.unacknowledged(1) == slots(0, 5)

  overtaken = bob.report_for(0, at(10ms))
  bob.note_inputs(0, 4)
  ann.hear(1, bob.report_for(0, at(20ms)), at(30ms))
  ann.hear(1, overtaken, at(40ms))
  expect ann.unacknowledged(1) == slots(4, 5)
}

test "a round trip leaves out the time that the report was held, whatever the clocks say" {
  var ann = Session.new([1], at(-5s)), bob = Session.new([0], at(1h))
  bob.hear(0, ann.report_for(1, at(0ms)), at(2h + 30ms))
  expect bob.round_trip(0) is none

  reply = bob.report_for(0, at(2h + 500ms))
  ann.hear(1, reply, at(520ms))
  expect ann.round_trip(1) == 50ms

  // Hearing it again later isn't a longer trip.
  ann.hear(1, reply, at(900ms))
  expect ann.report_for(1, at(900ms)).round_trip == 50ms
}

test "a report from an earlier session is refused" {
  var session = Session.new([1], at(0ms), Settings { prediction_limit: 8, first_delay: 2 })
  _ = session.advance()
  report = Report { ..Session.new([0], at(0ms)).report_for(0, at(0ms)), tick: 11, received: 3 }
  expect session.hear(1, Report { ..report, received: 4 }, at(0ms)) fails :impossible_report
  expect session.hear(1, Report { ..report, tick: 12 }, at(0ms)) fails :impossible_report
  session.hear(1, report, at(0ms))
}

test "a report reads back from its bytes" (report: Report) {
  expect bytes.try_decode<Report>(bytes.encode(report)) == report
}
