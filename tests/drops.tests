// Sessions that lose a peer, with packets that arrive only when a test says so.
import lockstep { Peer, Reason, Report, Session, Settings }

fn at(time: Duration) -> MonotonicTime { MonotonicTime.distant_past() + 24h + time }

const limited = Settings { silence_limit: 2s }

test "a silence runs from the start, and then from when the newest report was heard" {
  var ann = Session.new([1], at(1s)), bob = Session.new([0], at(0s))
  expect ann.silence(1, at(1_200ms)) == 200ms and ann.silence(7, at(1_200ms)) is none

  ann.hear(1, bob.report_for(0, at(1_400ms)), at(1_500ms))
  expect ann.silence(1, at(1_800ms)) == 300ms
}

test "a refused, repeated or overtaken report doesn't end a silence" {
  var ann = Session.new([1], at(0s)), bob = Session.new([0], at(0s))
  newest = bob.report_for(0, at(900ms))
  ann.hear(1, newest, at(1s))

  later = bob.report_for(0, at(1_400ms))
  stale = each(
    newest,
    bob.report_for(0, at(800ms)),
    Report { ..later, match_number: 6 },
    Report { ..later, received: 99 },
  )

  ann.hear(1, stale, at(1_500ms)) catch :impossible_report {}
  expect ann.silence(1, at(2_500ms)) == 1_500ms
}

test "a report names the peers that have been silent for the limit, if there is one" {
  var ann = Session.new([1, 2], at(0s), limited)
  ann.hear(1, Session.new([0, 2], at(0s), limited).report_for(0, at(1s)), at(1s))
  (now, missing) = each((1_999ms, Set<Int>()), (2s, Set.of([2])), (3s, Set.of([1, 2])))
  expect ann.report_for(1, at(now)).missing == missing
  expect Session.new([1, 2], at(0s)).report_for(1, at(1h)).missing.is_empty()
}

// Peers are numbered from 0. Time stands still unless a test moves it on.
data Table { sessions: List<Session>, time: Duration = 0s }

fn Table.new(size: Size, settings: Settings = Settings {}) -> Table {
  peers = List.filled_by(size, peer => peer)
  Table {
    sessions: peers.map(me => Session.new(peers.filter(peer => peer != me), at(0s), settings)),
  }
}

// Sends a report and no inputs.
fn Table.tell(edit self, from: Peer, to: Peer) {
  report = @sessions[from].report_for(to, at(@time))
  @sessions[to].hear(from, report, at(@time))
}

// Returns why each peer has gone, as one of them sees it.
fn Table.reasons(self, me: Peer) -> List<Reason?> {
  List.filled_by(@sessions.size, peer => @sessions[me].why_gone(peer))
}

test "once we give up on a peer we take nothing from it, but its inputs still hold us up" {
  var table = Table.new(3)
  edit ann = table.sessions[0]
  ann.note_inputs(1, 50)
  ann.note_inputs(2, 5)
  for _ in 0..2 { ann.give_up(2) }
  expect ann.give_up(7) fails :unknown_peer
  expect ann.note_inputs(2, 6) fails :unknown_peer

  while ann.advance(at(0s)).action is :run(_) {}
  expect ann.tick == 13 and ann.confirmed() == 5 and ann.waiting_for() == [2]
  expect ann.unacknowledged(2).start == ann.next_slot and ann.silence(2, at(1s)) is none
  expect table.tell(2, 0) fails :unknown_peer
}

test "we follow someone who's staying with us, and a farewell tells the one who's dropped" {
  var table = Table.new(3)
  table.sessions[0].give_up(2)
  table.tell(0, 1)
  for stayer in [0, 1] { table.tell(stayer, 2) }
  expect table.reasons(0) == [none, none, :our_choice]
  expect table.reasons(1) == [none, none, :others_choice]
  expect table.reasons(2) == [:gave_up_on_us, :gave_up_on_us, none]
}

test "a farewell counts even if it was made at the same moment as the last report" {
  var table = Table.new(2)
  table.tell(1, 0)
  table.sessions[1].quit()
  table.tell(1, 0)
  expect table.reasons(0) == [none, :gave_up_on_us]
}

test "a farewell from another match changes nothing" {
  var table = Table.new(2)
  table.sessions[1] = Session.new([0], at(0s), Settings { match_number: 6 })
  table.sessions[1].quit()
  expect table.tell(1, 0) fails :impossible_report
  expect table.reasons(0) == [none, none]
}

test "a peer that quits takes nobody with it, even if only one hears it go" {
  var table = Table.new(3)
  table.sessions[2].quit()
  table.tell(2, 0)
  table.tell(0, 1)
  table.tell(1, 0)
  for stayer in [0, 1] { expect table.reasons(stayer) == [none, none, :gave_up_on_us] }
}

test "a peer that was dropped doesn't turn the others against anyone, though they hear it first" {
  var table = Table.new(4)
  table.sessions[0].give_up(3)
  table.tell(0, 3)
  table.sessions[3].give_up(2)
  for stayer in [1, 2] { table.tell(3, stayer) }
  table.tell(2, 1)
  for stayer in [1, 2] {
    expect table.reasons(stayer) == [none, none, none, :others_choice]
  }
}

test "nor does it by giving up on one of them before it knows" {
  var table = Table.new(3)
  table.sessions[0].give_up(2)
  table.sessions[2].give_up(1)
  table.tell(2, 1)
  table.tell(1, 0)
  expect table.reasons(0) == [none, none, :our_choice]
  expect table.reasons(1) == [none, none, :gave_up_on_us]
}

test "a peer that's removed by hand isn't given up on by the others, and gets no farewell" {
  var table = Table.new(3)
  if each(false, true) { table.sessions[0].give_up(2) }
  table.sessions[0].remove_peer(2)
  table.tell(0, 1)
  expect table.reasons(0) == [none, none, :removed] and table.reasons(1) == [none, none, none]
  expect table.tell(0, 2) fails :unknown_peer
  expect table.sessions[0].give_up(2) fails :unknown_peer
}
