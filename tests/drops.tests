// Sessions that lose a peer, with packets that arrive only when a test says so.
import lockstep { Report, Session, Settings }

fn at(time: Duration) -> MonotonicTime { MonotonicTime.distant_past() + 24h + time }

const limited = Settings { silence_limit: 2s }

test "a silence runs from the start, and then from when the newest report was heard" {
  var ann = Session.new([1], at(1s)), bob = Session.new([0], at(0s))
  expect ann.silence(1, at(1_200ms)) == 200ms and ann.silence(7, at(1_200ms)) is none

  ann.hear(1, bob.report_for(0, at(1_400ms)), at(1_500ms))
  expect ann.silence(1, at(1_800ms)) == 300ms
}

test "a refused, repeated or overtaken report doesn't end a silence" {
  var ann = Session.new([1], at(0s)), bob = Session.new([0], at(0s))
  newest = bob.report_for(0, at(900ms))
  ann.hear(1, newest, at(1s))

  later = bob.report_for(0, at(1_400ms))
  stale = each(
    newest,
    bob.report_for(0, at(800ms)),
    Report { ..later, match_number: 6 },
    Report { ..later, received: 99 },
  )

  ann.hear(1, stale, at(1_500ms)) catch :impossible_report {}
  expect ann.silence(1, at(2_500ms)) == 1_500ms
}

test "a report names the peers that have been silent for the limit, if there is one" {
  var ann = Session.new([1, 2], at(0s), limited)
  ann.hear(1, Session.new([0, 2], at(0s), limited).report_for(0, at(1s)), at(1s))
  (now, missing) = each((1_999ms, Set<Int>()), (2s, Set.of([2])), (3s, Set.of([1, 2])))
  expect ann.report_for(1, at(now)).missing == missing
  expect Session.new([1, 2], at(0s)).report_for(1, at(1h)).missing.is_empty()
}
