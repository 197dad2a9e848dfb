import bytes
import codec
import ./tests/helpers/table { Table, at, routes_among }

fn slots(start: Tick, end: Tick) -> Slots { Slots { start, end } }
fn runs(tick: Tick) -> Action { :run(Run { tick, wait: 0s }) }

test "the first input also fills the ticks that the delay skips" {
  var session = Session.new([1], at(0ms), Settings { first_delay: 2 })
  expect session.advance(at(0ms)) == Advice { slots: slots(0, 3), action: runs(0) }
  expect session.advance(at(0ms)) == Advice { slots: slots(3, 4), action: runs(1) }
}

test "a peer stalls at the prediction limit until the slowest inputs arrive" {
  var session = Session.new([1, 2], at(0ms), Settings { prediction_limit: 2, first_delay: 0 })
  session.note_inputs(1, 5)
  expect session.advance(at(0ms)).action == runs(0)
  expect session.advance(at(0ms)).action == runs(1)
  expect session.advance(at(0ms)) == Advice { slots: slots(2, 3), action: :stall }
  expect session.advance(at(0ms)) == Advice { slots: slots(3, 3), action: :stall }
  expect session.waiting_for() == [2]

  session.note_inputs(2, 1)
  session.note_inputs(2, 0)
  expect session.waiting_for().is_empty()
  expect session.advance(at(0ms)) == Advice { slots: slots(3, 3), action: runs(2) }
  expect session.advance(at(0ms)).action == :stall
}

test "the longest delay and prediction limit fill 131,071 slots before a stall" {
  most = 65_535
  settings = Settings {
    prediction_limit: most,
    min_delay: most,
    first_delay: most,
    max_delay: most,
  }

  var session = Session.new([1], at(0ms), settings)
  expect session.advance(at(0ms)) == Advice { slots: slots(0, 65_536), action: runs(0) }
  for tick in 1..65_535 { expect session.advance(at(0ms)).action == runs(tick) }
  expect session.advance(at(0ms)).action == :stall
  expect session.next_slot == 131_071 and session.waiting_for() == [1]
}

test "peers with no delay and no prediction don't wait for each other forever" {
  settings = Settings { prediction_limit: 0, first_delay: 0 }
  var ann = Session.new([1], at(0ms), settings), bob = Session.new([0], at(0ms), settings)
  for tick in 0..3 {
    expect ann.advance(at(0ms)).action == :stall and bob.advance(at(0ms)).action == :stall
    ann.note_inputs(1, bob.next_slot)
    bob.note_inputs(0, ann.next_slot)
    expect ann.advance(at(0ms)).action == runs(tick) and bob.advance(at(0ms)).action == runs(tick)
  }
}

test "a peer that's alone never stalls" {
  var session = Session.new([], at(0ms), Settings { prediction_limit: 0 })
  for tick in 0..20 { expect session.advance(at(0ms)).action == runs(tick) }
}

test "a stranger is refused" {
  var session = Session.new([1], at(0ms))
  expect session.note_inputs(7, 1) fails :unknown_peer
  expect session.hear(7, session.report_for(1, at(0ms)), at(0ms)) fails :unknown_peer
  expect session.report_for(7, at(0ms)) fails :unknown_peer
  expect session.unacknowledged(7) fails :unknown_peer
}

test "inputs are sent again until a report acknowledges them" {
  var ann = Session.new([1], at(0ms)), bob = Session.new([0], at(0ms))
  for _ in 0..3 { _ = ann.advance(at(0ms)) }
  expect ann.unacknowledged(1) == slots(0, 5)

  overtaken = bob.report_for(0, at(10ms))
  bob.note_inputs(0, 4)
  ann.hear(1, bob.report_for(0, at(20ms)), at(30ms))
  ann.hear(1, overtaken, at(40ms))
  expect ann.unacknowledged(1) == slots(4, 5)
}

test "a round trip leaves out the time that the report was held, whatever the clocks say" {
  var ann = Session.new([1], at(-5s)), bob = Session.new([0], at(1h))
  bob.hear(0, ann.report_for(1, at(0ms)), at(2h + 30ms))
  expect bob.round_trip(0) is none

  reply = bob.report_for(0, at(2h + 500ms))
  ann.hear(1, reply, at(520ms))
  expect ann.round_trip(1) == 50ms

  // Hearing it again later isn't a longer trip.
  ann.hear(1, reply, at(900ms))
  expect ann.report_for(1, at(900ms)).round_trip == 50ms
}

test "a report that's further on than our inputs allow is refused" {
  var session = Session.new([1], at(0ms), Settings { prediction_limit: 8, first_delay: 2 })
  _ = session.advance(at(0ms))
  report = Report { ..Session.new([0], at(0ms)).report_for(0, at(0ms)), tick: 11, received: 3 }
  expect session.hear(1, Report { ..report, received: 4 }, at(0ms)) fails :impossible_report
  expect session.hear(1, Report { ..report, tick: 12 }, at(0ms)) fails :impossible_report
  session.hear(1, report, at(0ms))
}

test "a report from an aborted match is refused, and the match goes as if it had never come" {
  settings = Settings { match_number: 7 }
  var ann = Session.new([1], at(0ms), settings), bob = Session.new([0], at(0ms), settings)
  var untouched = copy ann
  aborted = Session.new([0], at(-90s), Settings { match_number: 6 })
  expect ann.hear(1, aborted.report_for(0, at(0ms)), at(0ms)) fails :impossible_report

  for tick in 0..600 {
    now = at(16_667us * tick)
    _ = bob.advance(now)
    report = bob.report_for(0, now)
    ann.hear(1, report, now)
    ann.note_inputs(1, bob.next_slot)
    untouched.hear(1, report, now)
    untouched.note_inputs(1, bob.next_slot)
    expect ann.advance(now) == untouched.advance(now)
    expect ann.report_for(1, now) == untouched.report_for(1, now)
    bob.hear(0, ann.report_for(1, now), now)
    bob.note_inputs(0, ann.next_slot)
  }
}

test "sessions that were given no number are in match 0" {
  var ann = Session.new([1], at(0ms))
  bob = each(Session.new([0], at(0ms)), Session.new([0], at(0ms), Settings { match_number: 0 }))
  expect ann.hear(1, bob.report_for(0, at(0ms)), at(0ms)) succeeds
}

test "a report reads back from its bytes" (report: Report) {
  expect bytes.try_decode<Report>(bytes.encode(report)) == report
}

test "a report that was written before there were match numbers reads back as one of match 0" {
  written =
    try codec.from_hex("8919000025022f1e369436f26b229343aa6ec7e0e00200826c5e09bf000200001a40420f00")
  expect bytes.try_decode<Report>(written) == Session.new([0], at(0ms)).report_for(0, at(1s))
}

test "a report that was written before there were drops reads back as one that names nobody" {
  written = try codec.from_hex(
    "8b19000025022f1e369436f26bf984229343aa6ec725ece0e00200826c5e09bf000200e0001a40420f0007"
  )

  session = Session.new([0], at(0ms), Settings { match_number: 7 })
  expect bytes.try_decode<Report>(written) == session.report_for(0, at(1s))
}

test "a report that was written before notices named stayers reads back as one that names none" {
  written = try codec.from_hex(
    "8e19000025022f1e369436f26bf984229343aaf3b4ccb5d0ba6ec725ece0e00200826c5e09bf000200e0001a40420f6062028251321e36c0108200000000"
  )
  var session = Session.new([0, 2], at(0ms))
  session.give_up(2)
  expect bytes.try_decode<Report>(written) == session.report_for(0, at(1s))
}

// With these, nobody stalls in a short test.
const roomy = Settings { tick_length: 20ms, prediction_limit: 1000 }

// The report that arrives `now` from a peer 30 ms away, which runs each tick at
// `origin + 20ms * tick`.
fn report_at(now: Duration, origin: Duration) -> Report {
  sent_at = now - 30ms
  tick = Tick.of((sent_at - origin) / 20ms + 1) else panic("the peer hasn't started")
  Report {
    ..Session.new([0], at(0ms), roomy).report_for(0, at(sent_at)),
    tick,
    due_in: origin + 20ms * tick - sent_at,
    echo: now - 60ms,
  }
}

// Has `session` hear enough such reports to believe them, in the two round trips up to `now`.
fn sight(edit session: Session, peer: Peer, origin: Duration, now: Duration) {
  for left in reverse 0..16 {
    heard_at = now - 8ms * left
    session.hear(peer, report_at(heard_at, origin), at(heard_at))
  }
}

// Returns a session that has run at full speed for a second, and is due to run tick 50.
fn after_a_second(others: [Peer]) -> Session {
  var session = Session.new(others, at(0ms), roomy)
  for tick in 0..50 { _ = session.advance(at(20ms * tick)) }
  session
}

test "the lead is over the slowest peer, and allows for the time that reports travel" {
  var session = after_a_second([1, 2])
  expect session.lead(at(1s)) is none
  sight(edit session, 1, origin: -45ms, now: 1s)
  expect session.lead(at(1s)) == -45ms
  sight(edit session, 2, origin: 70ms, now: 1s)
  expect session.lead(at(990ms)) == 70ms
  expect session.advance(at(1s)).action == :run(Run { tick: 50, wait: 2ms })
}

test "a lead is worked off in small waits that taper, and never overshoot" {
  var session = after_a_second([1]), now = 1s, waits = List<Duration>()
  for _ in 0..150 {
    sight(edit session, 1, origin: 100ms, now: now)
    :run(run) = session.advance(at(now)).action else panic("it stalled")
    waits.push(run.wait)
    now += 20ms + run.wait
  }

  expect waits[0] == 2ms and waits[149] == 0s and waits.reversed().is_sorted()
  expect session.lead(at(now)) is some(lead) and 10ms <= lead < 11ms
}

test "a peer that's behind isn't slowed, even if the reports' ticks are older than its own" {
  var session = after_a_second([1])
  sight(edit session, 1, origin: each(-500ms, -1ms, 0ms), now: 1s)
  expect session.advance(at(1s)).action == runs(50)
}

test "a peer that was ahead, and then froze, isn't slowed when it wakes with no news" {
  var session = after_a_second([1])
  sight(edit session, 1, origin: 100ms, now: 1s)
  expect session.advance(at(1200ms)).action == runs(50)
}

test "a peer that catches up at one reading of its clock is believed, in either order" {
  var session = after_a_second([1])
  sight(edit session, 1, origin: 100ms, now: 990ms)
  before = report_at(1s, origin: 100ms)
  after = Report { ..before, tick: 51 }
  for report in each([before, after], [after, before]) { session.hear(1, report, at(1s)) }
  expect session.advance(at(1s)).action == runs(50)
}

test "a report is taken to have traveled for half of the longer round trip, whoever timed it" {
  var session = after_a_second([1])
  sight(edit session, 1, origin: 100ms, now: 990ms)
  (theirs, lead) = each((20ms, 100ms), (60ms, 100ms), (160ms, 50ms))
  session.hear(1, Report { ..report_at(1s, origin: 100ms), round_trip: theirs }, at(1s))
  expect session.lead(at(1s)) == lead and session.round_trip(1) == 60ms
}

test "a lead isn't worked off as far as the other routes put it down to a lopsided one" {
  var session = after_a_second([1, 2])
  sight(edit session, 2, origin: 0ms, now: 990ms)
  sight(edit session, 1, origin: 100ms, now: 990ms)

  // By our reckoning, all three sessions started together.
  (theirs, lead) = each((0ms, 100ms), (30ms, 70ms), (-30ms, 100ms))
  session.hear(1, Report { ..report_at(1s, origin: 100ms), mean_start: theirs }, at(1s))
  expect session.report_for(1, at(1s)).mean_start == 0s and session.lead(at(1s)) == lead
}

test "a ring's skews share out its lopsidedness, whenever each session started" {
  starts = [0s, -90s, -1h]
  others: [[Peer; 2]; 3] = [[1, 2], [0, 2], [0, 1]]
  var sessions = List.filled_by(3, me => Session.new(others[me], at(starts[me])))
  extra = each(0ms, 180ms)
  for second in 0..40 {
    for from in 0..3 {
      for to in others[from] {
        sent = 1s * second + 300ms * from
        report = sessions[from].report_for(to, at(sent))
        transit = if from == 0 and to == 1 { 20ms + extra } else { 20ms }
        sessions[to].hear(from, report, at(sent + transit))
      }
    }
  }

  // Halving the round trip is out by half of the extra, and each of three routes takes a third.
  for (me, peer) in [(1, 0), (0, 2), (2, 1)] {
    skew = (try sessions[me].links.get(peer)).skew(sessions[me].mean_start())
    expect (skew - extra / 6).abs() <= 1us
  }
}

test "a peer that's short of our inputs stops our waits, but only on lopsided routes" {
  var session = after_a_second([1, 2])
  sight(edit session, 2, origin: 0ms, now: 990ms)
  sight(edit session, 1, origin: 100ms, now: 990ms)

  (spare, skew, is_slowed) =
    each((0, -11ms, false), (0, 11ms, false), (0, -10ms, true), (1, -11ms, true))
  report = Report { ..report_at(1s, origin: 0ms), tick: 1000, received: spare, mean_start: skew }
  session.hear(2, report, at(1s))
  expect (session.advance(at(1s)).action != runs(50)) == is_slowed
}

test "a report says whether its sender is plainly behind, allowing for the time that news travels" {
  var session = after_a_second([1])
  (origin, is_trailing) = each((100ms, false), (-10ms, false), (-20ms, true), (-100ms, true))

  // One slow trip doesn't make anyone look behind.
  session.hear(1, Report { ..report_at(1s, origin), round_trip: each(60ms, 200ms) }, at(1s))
  expect session.report_for(1, at(1s)).is_trailing == is_trailing
}

test "while a peer is behind, lateness counts for half the longest round trip and half a tick" {
  var session = after_a_second([1, 2])
  (is_trailing, origin, is_capped) =
    each((true, 100ms, true), (false, 100ms, false), (true, 16ms, true), (true, 15ms, false))
  sight(edit session, 1, origin, now: 990ms)
  session.hear(1, Report { ..report_at(1s, origin), is_trailing }, at(1s))
  session.hear(2, Report { ..report_at(1s, origin: 0ms), echo: 900ms }, at(1s))
  expect session.lateness_cap() == if is_capped { 100ms / 2 + 10ms } else { none }
}

test "lateness is capped after any machine freezes, and its reports say that it did" {
  var session = after_a_second([1])
  (is_ours, is_theirs) = (each(false, true), each(false, true))
  now = if is_ours { 1_200ms } else { 1s }
  session.hear(1, Report { ..report_at(now, origin: 0ms), has_lost_time: is_theirs }, at(now))
  _ = session.advance(at(now))
  expect session.lateness_cap() == if is_ours or is_theirs { 60ms / 2 + 10ms } else { none }
  expect session.report_for(1, at(now)).has_lost_time == is_ours
}

test "nobody is slowed for a peer whose distance is unknown" {
  var session = after_a_second([1])
  session.hear(1, Session.new([0], at(0ms), roomy).report_for(0, at(0ms)), at(1s))
  expect session.advance(at(1s)).action == runs(50)
}

test "a tick is confirmed once everyone's input for it is here" {
  var session = Session.new([1, 2], at(0ms), Settings { first_delay: 2 })
  session.note_inputs(1, 9)
  session.note_inputs(2, 5)
  expect session.confirmed() == 0
  _ = session.advance(at(0ms))
  expect session.confirmed() == 3
  for _ in 0..4 { _ = session.advance(at(0ms)) }
  expect session.confirmed() == 5
}

test "inputs that take six ticks are covered by delay only if they cause rollbacks" {
  is_guessed_wrongly = each(true, false)
  var session = Session.new([1], at(0ms), Settings { tick_length: 20ms, first_delay: 2 })
  for tick in 0..500 {
    // The peer filled this slot 6 ticks ago, and we've run 4 ticks on a guess at it.
    if tick >= 6 { session.note_inputs(1, tick - 3) }
    if tick >= 6 and is_guessed_wrongly { session.note_rollback(4) }
    expect session.advance(at(20ms * tick)).action == runs(tick)
  }

  expect session.wanted_delay() == if is_guessed_wrongly { 6 } else { 0 }
}

// A report from a peer that has run one tick.
fn report_wanting(
  delay: Ticks,
  proposal: Proposal = Proposal { from_tick: 0, delay: 2 },
) -> Report {
  report = Session.new([0], at(0ms)).report_for(0, at(0ms)) catch _ { panic("0 is its peer") }
  Report { ..report, tick: 1, wanted_delay: delay, proposal }
}

// Runs some ticks, and returns how many slots each of them filled.
fn slot_counts(edit session: Session, ticks: Size) -> List<Int> {
  List.filled_by(ticks, _ => {
    filled = session.advance(at(0ms)).slots
    filled.end - filled.start
  })
}

test "a longer delay repeats an input, and a shorter one skips some" {
  var session = Session.new([1], at(0ms), roomy)
  session.hear(1, report_wanting(5, Proposal { from_tick: 2, delay: 5 }), at(0ms))
  expect slot_counts(edit session, 4) == [3, 1, 4, 1]
  session.hear(1, report_wanting(3, Proposal { from_tick: 5, delay: 3 }), at(0ms))
  expect slot_counts(edit session, 5) == [1, 0, 0, 1, 1]
  expect session.delay == 3 and session.next_slot == 12
}

test "a proposal that's heard late takes effect at once" {
  var session = Session.new([1], at(0ms), roomy)
  _ = slot_counts(edit session, 10)
  session.hear(1, report_wanting(4, Proposal { from_tick: 3, delay: 4 }), at(0ms))
  expect slot_counts(edit session, 2) == [3, 1]
}

test "the longest delay that anyone wants is proposed, once everyone has been heard" {
  var session = Session.new([1, 2], at(0ms))
  session.hear(1, report_wanting(6), at(0ms))
  _ = session.advance(at(0ms))
  expect session.proposal.from_tick == 0

  session.hear(2, report_wanting(1), at(0ms))
  _ = session.advance(at(0ms))
  expect session.report_for(2, at(0ms)).proposal == Proposal { from_tick: 35, delay: 6 }
  expect session.delay == 2
}

test "rival proposals have the same winner in any order" (a: Proposal, b: Proposal) {
  settings = Settings { max_delay: 65_535 }
  var ann = Session.new([1], at(0ms), settings), bob = Session.new([1], at(0ms), settings)
  for proposal in [a, b] { ann.hear(1, report_wanting(2, proposal), at(0ms)) }
  for proposal in [b, a, b] { bob.hear(1, report_wanting(2, proposal), at(0ms)) }
  expect ann.proposal == bob.proposal
}

test "a proposal is passed on, so those who stay agree on it after its maker has left" {
  var bob = Session.new([0, 2], at(0ms)), cat = Session.new([0, 1], at(0ms))
  proposal = Proposal { from_tick: 30, delay: 5 }
  bob.hear(0, report_wanting(5, proposal), at(0ms))
  bob.remove_peer(0)
  cat.remove_peer(0)
  cat.hear(1, bob.report_for(2, at(0ms)), at(0ms))
  expect cat.proposal == proposal
}

test "a delay outside our limits is refused" {
  var session = Session.new([1], at(0ms), Settings { min_delay: 1, max_delay: 10 })
  delay = each(0, 11)
  report = each(report_wanting(delay), report_wanting(2, Proposal { from_tick: 9, delay }))
  expect session.hear(1, report, at(0ms)) fails :impossible_report
}

test "a peer that has left holds up neither ticks nor a change of delay" {
  var session = Session.new([1, 2], at(0ms), Settings { prediction_limit: 1 })
  session.note_inputs(1, 3)
  session.hear(1, report_wanting(6), at(0ms))
  expect session.advance(at(0ms)).action == runs(0)
  expect session.advance(at(0ms)).action == :stall

  session.remove_peer(2)
  expect session.advance(at(0ms)).action == runs(1)
  expect session.proposal.delay == 6
  expect session.remove_peer(2) fails :unknown_peer
  expect session.hear(2, report_wanting(2), at(0ms)) fails :unknown_peer
}

// Everyone has run tick 0, and heard from everyone else.
fn Table.started(size: Size) -> Table {
  var table = Table.new(size, Settings { prediction_limit: 2, first_delay: 0 })
  for peer in table.peers() { _ = table.advance(peer) }
  for (from, to) in routes_among(table.peers()) { table.send(from, to) }
  table
}

fn Table.propose(edit self, peer: Peer, delay: Ticks) {
  @sessions[peer].tuner = Tuner.new(delay)
  _ = @advance(peer)
  expect @sessions[peer].proposal.delay == delay
}

// These peers run as far as they can on each other's inputs, and at least 30 ticks if nobody else
// holds them up.
fn Table.play_among(edit self, peers: [Peer]) {
  for _ in 0..10 {
    for from in peers {
      @run_to_stall(from)
      for to in peers {
        if from != to { @send(from, to) }
      }
    }
  }
}

// Peer 0 gets as far ahead as it can, so that its proposal of 5 beats the last peer's proposal
// of 3. Peer 1 has all its inputs up to then.
fn Table.with_rivals(size: Size) -> Table {
  var table = Table.started(size)
  table.run_to_stall(0)
  table.send(0, 1)
  table.propose(0, 5)
  table.propose(size - 1, 3)
  table
}

test "those who stay switch together, though a leaver's last packet brings one of them a rival" {
  (ann, bob, cat) = (0, 1, 2)
  var table = Table.with_rivals(3)
  table.sessions[cat].remove_peer(ann)
  table.play_among([bob, cat])

  table.send(ann, bob)
  table.sessions[bob].remove_peer(ann)
  table.play_among([bob, cat])
  expect table.delays[bob][..30] == table.delays[cat][..30] and table.delays[bob].has(5)
}

test "if a rival's maker and its only hearer both leave, the rest switch apart but end with one delay" {
  (ann, bob, cat, dan) = (0, 1, 2, 3)
  var table = Table.with_rivals(4)
  for me in [cat, dan] { table.sessions[me].remove_peer(ann) }
  table.play_among([bob, cat, dan])
  table.sessions[dan].remove_peer(bob)
  table.play_among([cat, dan])

  table.send(ann, bob)
  table.send(bob, cat)
  table.sessions[cat].remove_peer(bob)
  table.play_among([cat, dan])
  expect table.delays[cat][11] == 0 and table.delays[dan][11] == 3
  expect table.delays[cat][13..30] == table.delays[dan][13..30] and table.delays[cat][13] == 5
}
