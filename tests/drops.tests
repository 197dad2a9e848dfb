// Sessions that lose a peer, with packets that arrive only when a test says so.
import bytes
import codec
import lockstep { Drop, Peer, Relay, Report, Session, Settings, Slots, Tick }
import ./helpers/table { Table, at, routes_among }

const limited = Settings { silence_limit: 2s }

test "a silence runs from the start, and then from when the newest report was heard" {
  var ann = Session.new([1], at(1s)), bob = Session.new([0], at(0s))
  expect ann.silence(1, at(1_200ms)) == 200ms and ann.silence(7, at(1_200ms)) is none

  ann.hear(1, bob.report_for(0, at(1_400ms)), at(1_500ms))
  expect ann.silence(1, at(1_800ms)) == 300ms
}

test "a refused, repeated or overtaken report doesn't end a silence" {
  var ann = Session.new([1], at(0s)), bob = Session.new([0], at(0s))
  newest = bob.report_for(0, at(900ms))
  ann.hear(1, newest, at(1s))

  later = bob.report_for(0, at(1_400ms))
  stale = each(
    newest,
    bob.report_for(0, at(800ms)),
    Report { ..later, match_number: 6 },
    Report { ..later, received: 99 },
  )

  ann.hear(1, stale, at(1_500ms)) catch :impossible_report {}
  expect ann.silence(1, at(2_500ms)) == 1_500ms
}

test "a report names the peers that have been silent for the limit, if there is one" {
  var ann = Session.new([1, 2], at(0s), limited)
  ann.hear(1, Session.new([0, 2], at(0s), limited).report_for(0, at(1s)), at(1s))
  (now, missing) = each((1_999ms, Set<Int>()), (2s, Set.of([2])), (3s, Set.of([1, 2])))
  expect ann.report_for(1, at(now)).missing == missing
  expect Session.new([1, 2], at(0s)).report_for(1, at(1h)).missing.is_empty()
}

test "once we give up on a peer we take nothing from it, but its inputs still hold us up" {
  var table = Table.new(3)
  edit ann = table.sessions[0]
  ann.note_inputs(1, 50)
  ann.note_inputs(2, 5)
  for _ in 0..2 { ann.give_up(2) }
  expect ann.give_up(7) fails :unknown_peer
  expect ann.note_inputs(2, 6) fails :unknown_peer

  while ann.advance(at(0s)).action is :run(_) {}
  expect ann.tick == 13 and ann.confirmed() == 5 and ann.waiting_for() == [2]
  expect ann.unacknowledged(2).start == ann.next_slot and ann.silence(2, at(1s)) is none
  expect table.tell(2, 0) fails :unknown_peer
}

test "we follow someone who's staying with us, and a farewell tells the one who's dropped" {
  var table = Table.new(3)
  table.sessions[0].give_up(2)
  table.tell(0, 1)
  for me in [0, 1] { table.tell(me, 2) }
  expect table.reasons(0) == [none, none, :our_choice]
  expect table.reasons(1) == [none, none, :others_choice]
  expect table.reasons(2) == [:gave_up_on_us, :gave_up_on_us, none]
}

test "a farewell counts even if it was made at the same moment as the last report" {
  var table = Table.new(2)
  table.tell(1, 0)
  table.sessions[1].quit()
  table.tell(1, 0)
  expect table.reasons(0) == [none, :gave_up_on_us]
}

test "a farewell from another match changes nothing" {
  var table = Table.new(2)
  table.sessions[1] = Session.new([0], at(0s), Settings { match_number: 6 })
  table.sessions[1].quit()
  expect table.tell(1, 0) fails :impossible_report
  expect table.reasons(0) == [none, none]
}

test "a peer that quits takes nobody with it, even if only one hears it go" {
  var table = Table.new(3)
  table.sessions[2].quit()
  table.tell(2, 0)
  table.tell(0, 1)
  table.tell(1, 0)
  for me in [0, 1] { expect table.reasons(me) == [none, none, :gave_up_on_us] }
}

test "a peer that was dropped doesn't turn the others against anyone, though they hear it first" {
  var table = Table.new(4)
  table.sessions[0].give_up(3)
  table.tell(0, 3)
  table.sessions[3].give_up(2)
  for me in [1, 2] { table.tell(3, me) }
  table.tell(2, 1)
  for me in [1, 2] {
    expect table.reasons(me) == [none, none, none, :others_choice]
  }
}

test "a dropped peer that gives up on another before it knows doesn't turn the rest on each other" {
  var table = Table.new(3)
  table.sessions[0].give_up(2)
  table.sessions[2].give_up(1)
  table.tell(2, 1)
  table.tell(1, 0)
  expect table.reasons(0) == [none, none, :our_choice]
  expect table.reasons(1) == [none, none, :gave_up_on_us]
}

test "two peers that were dropped together don't turn a third against the one who dropped them" {
  var table = Table.new(4)
  for peer in [2, 3] { table.sessions[0].give_up(peer) }
  table.send_farewell(0, 3)
  table.tell(3, 2)
  table.tell(2, 1)
  expect table.reasons(2) == [:gave_up_on_us, none, none, none]
  expect table.reasons(1) == [none, none, :others_choice, none]
}

test "two peers that were dropped together stay together, though one hears it from a bystander" {
  var table = Table.new(4)
  for peer in [2, 3] { table.sessions[0].give_up(peer) }
  for (from, to) in [(0, 3), (3, 1), (1, 2), (2, 3), (1, 0)] { table.tell(from, to) }
  expect table.reasons(2) == [none, :gave_up_on_us, none, none]
  expect table.reasons(3) == [:gave_up_on_us, :gave_up_on_us, none, none]
  expect table.reasons(0) == [none, none, :our_choice, :our_choice]
}

// Peer 0 drops peers 2 and 3. The news goes by way of 3 and then 1, and has just reached 4.
fn Table.with_news_at_third_hand() -> Table {
  var table = Table.new(5)
  for peer in [2, 3] { table.sessions[0].give_up(peer) }
  for (from, to) in [(0, 3), (3, 1), (1, 4)] { table.tell(from, to) }
  table
}

test "two peers that were dropped together stay together, though the news passes two bystanders" {
  var table = Table.with_news_at_third_hand()
  table.tell(4, 2)
  expect table.reasons(4) == [none, none, none, :others_choice, none]
  expect table.reasons(2) == [none, none, none, none, :gave_up_on_us]
}

test "a report that names a leaver's stayers is written as these bytes, and reads back" {
  report = Table.with_news_at_third_hand().packet(4, 2).report
  written = bytes.encode(report)
  expect codec.hex(written)
    == "8f190046090025022f1e369436f26bf984229343aaf3b4ccb5d0ba6ec725ece000e00200826c5e09bf000200e000006062038351321e3657d1c0608700620203000000"
  expect bytes.try_decode<Report>(written) == report
}

test "two peers that give up on each other are both dropped, if the others side differently" {
  var table = Table.new(4)
  for (me, peer) in [(0, 1), (1, 0)] { table.sessions[me].give_up(peer) }
  for (from, to) in [(0, 2), (1, 3), (2, 3), (3, 2)] { table.tell(from, to) }
  for me in [2, 3] {
    expect table.reasons(me) == [:others_choice, :others_choice, none, none]
  }
}

test "a peer that's removed by hand isn't given up on by the others, and gets no farewell" {
  var table = Table.new(3)
  if each(false, true) { table.sessions[0].give_up(2) }
  table.sessions[0].remove_peer(2)
  table.tell(0, 1)
  expect table.reasons(0) == [none, none, :removed] and table.reasons(1) == [none, none, none]
  expect table.tell(0, 2) fails :unknown_peer
  expect table.sessions[0].give_up(2) fails :unknown_peer
}

fn Table.pass_among(edit self, peers: [Peer]) {
  for _ in 0..3 {
    for (from, to) in routes_among(peers) { @pass(from, to) }
  }
}

// The others have these many of the last peer's inputs, and peer 0 has given up on it.
fn Table.with_leaver(counts: [Tick]) -> Table {
  var table = Table.new(counts.size + 1)
  for peer, count in counts { table.sessions[peer].note_inputs(counts.size, count) }
  table.sessions[0].give_up(counts.size)
  table
}

test "whoever has the most of a leaver's inputs passes them on, and each is then told once" {
  var table = Table.with_leaver([9, 4])
  table.tell(0, 1)
  table.tell(1, 0)
  expect table.sessions[0].to_pass_on(1) == [Relay { leaver: 2, slots: Slots { start: 4, end: 9 } }]
  expect table.sessions[1].to_pass_on(0).is_empty() and table.sessions[0].to_pass_on(2).is_empty()
  expect table.drops(0).is_empty() and table.drops(1).is_empty()

  table.pass_among([0, 1])
  expect table.sessions[0].to_pass_on(1).is_empty()
  for me in [0, 1] {
    expect table.drops(me) == [Drop { peer: 2, end: 9 }]
    expect table.drops(me).is_empty()
  }

  expect table.sessions[1].note_passed(0, 2, 10) fails :unknown_peer
  expect table.sessions[1].remove_peer(2) fails :unknown_peer
}

test "an overtaken report doesn't have inputs passed on again" {
  var table = Table.with_leaver([9, 4])
  table.tell(0, 1)
  overtaken = table.packet(1, 0)
  table.pass_among([0, 1])
  table.hear(overtaken)
  expect table.sessions[0].to_pass_on(1).is_empty()
}

test "inputs are taken as passed on only for a leaver, and from a peer that's with us" {
  var table = Table.with_leaver([4, 4, 4])
  table.sessions[0].give_up(2)
  (sender, leaver) = each((2, 3), (3, 3), (7, 3), (1, 1), (1, 7))
  expect table.sessions[0].note_passed(sender, leaver, 9) fails :unknown_peer
}

test "a drop isn't settled while someone could still get more from a second leaver" {
  var table = Table.with_leaver([9, 4, 4])
  for me in [1, 2] {
    table.tell(0, me)
    table.tell(me, 0)
  }

  // Peers 1 and 2 have the same, and peer 2 no longer listens to the one who has more.
  table.tell(1, 2)
  table.sessions[2].give_up(0)
  expect table.drops(2).is_empty()

  table.pass(0, 1)
  table.pass_among([1, 2])
  for me in [1, 2] {
    expect table.drops(me) == [Drop { peer: 0, end: 0 }, Drop { peer: 3, end: 9 }]
  }
}

test "a peer that has settled a drop goes on reporting it, for those that haven't" {
  var table = Table.with_leaver([4, 4])
  table.tell(0, 1)
  expect table.drops(1) == [Drop { peer: 2, end: 4 }]
  table.tell(1, 0)
  expect table.drops(0) == [Drop { peer: 2, end: 4 }]
}

test "three peers that drop each other in a ring don't leave a fourth waiting for good" {
  var table = Table.new(4)
  for peer in 0..3 { table.sessions[peer].give_up((peer + 1) % 3) }
  farewells = List.filled_by(3, peer => table.packet(peer, (peer + 1) % 3))
  for farewell in farewells { table.hear(farewell) }

  for peer in 0..3 {
    table.tell(peer, 3) catch :unknown_peer {}
  }

  table.pass_among([1, 3])
  for me in [1, 3] { expect table.drops(me).map(drop => drop.peer) == [0, 2] }
}

test "a peer that one game removes by hand is left for the others to remove, and holds up no more" {
  var table = Table.with_leaver([4, 4, 4])
  table.sessions[1].remove_peer(3)
  table.sessions[0].give_up(2)
  table.pass_among([0, 1])
  for me in [0, 1] { expect table.drops(me) == [Drop { peer: 2, end: 0 }] }
  expect table.sessions[0].confirmed() == 0

  table.sessions[0].note_inputs(1, 50)
  table.run_to_stall(0)
  expect table.sessions[0].waiting_for() == [3]
  table.sessions[0].remove_peer(3)
  expect table.sessions[0].advance(at(0s)).action is :run(_)
}

test "the inputs to keep reach back just as far as a peer that stays can be short of them" {
  var table = Table.new(3, Settings { first_delay: 10 })
  expect table.sessions[0].keep_from() == 0

  // Peer 1 runs as far as it can on 30 of the leaver's inputs.
  for (me, peer, end) in [(1, 0, 99), (1, 2, 30), (0, 2, 99)] {
    table.sessions[me].note_inputs(peer, end)
  }

  table.run_to_stall(1)
  filled = table.sessions[1].next_slot
  table.sessions[0].note_inputs(1, filled)
  table.run_to_stall(0)
  expect table.sessions[0].confirmed() == 49 and table.sessions[0].keep_from() == 30
}

test "a peer that we've given up on gets us no wait, and the delay that it wanted is ignored" {
  var table = Table.new(3, Settings { prediction_limit: 100 })
  for _ in 0..20 {
    table.time += 16_667us
    _ = table.sessions[0].advance(at(table.time))
    table.tell(0, 2)
    report = Report { ..table.sessions[2].report_for(0, at(table.time)), tick: 0, wanted_delay: 9 }
    table.sessions[0].hear(2, report, at(table.time))
  }

  has_given_up = each(false, true)
  if has_given_up { table.sessions[0].give_up(2) }
  for peer in [1, 2] {
    report = Report { ..table.sessions[peer].report_for(0, at(1s)), tick: 1 }
    wanted_delay = if peer == 2 { 9 } else { 2 }
    table.sessions[0].hear(peer, Report { ..report, wanted_delay }, at(table.time)) catch _ {}
  }

  :run(run) = table.sessions[0].advance(at(table.time)).action else panic("it stalled")
  expect (run.wait == 0s) == has_given_up
  expect table.sessions[0].proposal.delay == if has_given_up { 2 } else { 9 }
}

test "my only peer is dropped once it has been silent for the limit, and never without one" {
  has_limit = each(true, false)
  settings = if has_limit { limited } else { Settings {} }
  var session = Session.new([1], at(0s), settings)
  report = Session.new([0], at(0s), settings).report_for(0, at(980ms))
  session.hear(1, report, at(1s))
  session.note_inputs(1, 5)
  while session.advance(at(1s)).action is :run(_) {}
  expect session.tick == 13

  session.hear(1, report, at(1_500ms))
  stray = Session.new([0], at(0s), Settings { ..settings, match_number: 6 })
  expect session.hear(1, stray.report_for(0, at(1_480ms)), at(1_500ms)) fails :impossible_report
  expect session.silence(1, at(2_500ms)) == 1_500ms
  expect session.advance(at(2_999ms)).action == :stall

  advice = session.advance(at(if has_limit { 3s } else { 1h }))
  if has_limit {
    expect advice.dropped == [Drop { peer: 1, end: 5 }] and session.why_gone(1) == :fell_silent
    expect advice.action is :run(run) and run.tick == 13
  } else {
    expect advice.dropped.is_empty() and advice.action == :stall
  }
}

// Moves time on, and has each of these pairs send a report from its first peer to its second.
fn Table.tell_at(edit self, time: Duration, routes: [(Peer, Peer)]) {
  @time = time
  for (from, to) in routes { @tell(from, to) }
}

test "the missing are given up on together, and only if each of the others reports them all missing" {
  var table = Table.new(4, limited)
  table.tell_at(1s, [(0, 1), (0, 2), (1, 2)])
  (is_3_heard_by_2, is_2_heard_by_1) = (each(false, true), each(false, true))
  if is_3_heard_by_2 { table.tell(3, 2) }
  if is_2_heard_by_1 { table.tell(2, 1) }
  table.tell_at(2s, [(1, 0)])
  is_2_missing = each(false, true)
  if not is_2_missing { table.tell(2, 0) }

  _ = table.drops(0)
  expect table.reasons(0)
    == if is_2_missing and not is_2_heard_by_1 {
      [none, none, :fell_silent, :fell_silent]
    } else if not is_2_missing and not is_3_heard_by_2 {
      [none, none, none, :fell_silent]
    } else {
      [none, none, none, none]
    }
}

test "a peer that goes deaf doesn't act on an old report, which would turn the others on each other" {
  var table = Table.new(3, limited)

  // Peer 1 hasn't heard peer 0 for a while, and says so in the last report that peer 2 hears.
  table.tell_at(2s, [(0, 2), (2, 0), (2, 1)])
  table.tell_at(2_050ms, [(1, 2)])
  table.tell_at(3s, [(0, 1), (1, 0), (2, 0), (2, 1)])
  for time in [4s, 4_050ms] {
    table.time = time
    _ = table.drops(2)
    table.tell(2, 1)
  }

  table.tell(1, 0)
  for me in [0, 1] { expect table.reasons(me) == [none, none, :gave_up_on_us] }
}

test "two peers that go deaf together don't act on an old report, though they hear each other" {
  var table = Table.new(4, limited)

  // Peer 1 hasn't heard peer 0 for a while, and says so in the last reports that the two hear.
  table.tell_at(2s, [(0, 2), (0, 3), (2, 1), (3, 1)])
  table.tell_at(2_050ms, [(1, 2), (1, 3)])
  table.tell_at(3s, [(0, 1), (1, 0), (2, 0), (3, 0)])
  for time in [4s, 4_050ms] {
    table.tell_at(time, [(2, 3), (3, 2)])
    _ = table.drops(2)
    table.tell(2, 1)
  }

  table.tell(1, 0)
  for me in [0, 1] {
    expect table.reasons(me) == [none, none, :gave_up_on_us, none]
  }
}

test "a leaver's inputs that are passed on late, a few at a time, don't call for more delay" {
  var table = Table.with_leaver([9, 0])
  table.tell(0, 1)
  edit bob = table.sessions[1]
  bob.note_inputs(0, 50)
  while bob.advance(at(0s)).action is :run(_) {}
  for second in 1..=4 {
    bob.note_passed(0, 2, 2 * second)
    _ = bob.advance(at(1s * second))
  }

  expect bob.confirmed() == 8 and bob.wanted_delay() == 2
}
