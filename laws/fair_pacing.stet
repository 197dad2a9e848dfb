// Fair pacing: a peer isn't slowed for one that's really ahead of it. This goes by when things
// really happened, where the claims on `Session.advance` go by what the reports say.
//
// Ann is peer 0 and Bob is peer 1, and either may have other peers too. All times are on one clock,
// but the sessions may have started at any times, which is all that clocks that disagree come to.
import lockstep { Action, Report, Session }
import ./common/call { Call, apply }

// Times are clamped at 36,000 years, so these laws keep well short of that.
const millennium = 24h * 365_250

// Ann sends a report, which Bob reads. Later he sends one, which she reads.
pub data Exchange {
  sent: MonotonicTime,
  read: MonotonicTime,
  replied: MonotonicTime,
  returned: MonotonicTime,
} where sent <= read <= replied <= returned

spec fn Exchange.out(self) -> Int { (@read - @sent).micros() }
spec fn Exchange.back(self) -> Int { (@returned - @replied).micros() }

// Neither report has been overtaken by a later one.
spec fn Exchange.is_fresh(self, ann: Session, bob: Session) -> Bool {
  (if bob.newest_from(0) is some(newest) { newest.sent_at < ann.age(@sent) })
    and (if ann.newest_from(1) is some(newest) { newest.sent_at < bob.age(@replied) })
}

spec fn is_young(session: Session, from: MonotonicTime, to: MonotonicTime) -> Bool {
  0s <= session.age(from) and session.age(to) <= millennium
}

// When a peer at full speed would have run tick 0, if it runs `tick` at this age of the session's.
spec fn origin(session: Session, tick: Int, age: Int) -> Int {
  age - session.settings.tick_length.micros() * tick
}

// Returns Bob's report.
pub fn exchange(edit ann: Session, edit bob: Session, times: Exchange) -> Report {
  proved require times.is_fresh(ann, bob)
  proved require is_young(ann, times.sent, times.returned)
    and is_young(bob, times.sent, times.returned)

  // The round trip is the time that the two reports really took.
  claim if succeeds and ann.has(1) {
    ann.round_trip(1) is some(trip) and trip.micros() == times.out() + times.back()
  }

  claim if succeeds and ann.has(1) {
    result.tick == bob.tick
      and result.sent_at == (old bob).age(times.replied)
      and ann.newest_from(1) == result
      and result.due_in >= 0s
  }

  claim identical(ann.settings, old ann.settings) and ann.tick == old ann.tick
  claim every now: MonotonicTime { ann.age(now) == (old ann).age(now) }

  // Ann puts Bob no later than he is, but for half of how much longer the way back took.
  claim if succeeds
      and ann.has(1)
      and result.due_in <= millennium
      and -origin(ann, bob.tick, 0) <= millennium.micros() {
    due = ann.age(times.replied).micros() + result.due_in.micros()
    error = times.back() - (times.out() + times.back()) / 2
    ann.has_sighted(1, origin(ann, bob.tick, due) + error, 1)
  }

  bob.hear(0, ann.report_for(1, times.sent), times.read)
  reply = bob.report_for(0, times.replied)
  ann.hear(1, reply, times.returned)
  reply
}

// A report says that its sender is due when its advice said to run next, and a stall doesn't put
// that off.
pub fn report_says_when_due(edit bob: Session, asked: MonotonicTime, now: MonotonicTime) -> Action {
  proved require bob.has(0) and asked <= now and is_young(bob, asked, now)
  proved require bob.settings.tick_length <= millennium

  claim bob.has(0) or bob.settings.silence_limit is not none
  claim not bob.has(0)
    or bob.report_for(0, now).due_in == match result {
      :run(run) => max(bob.settings.tick_length + run.wait - (now - asked), 0s)
      :stall => (old bob).report_for(0, now).due_in
    }

  bob.advance(asked).action
}

// One exchange whose way back took less than a tick longer than its way out is enough. Whatever Ann
// does next, and however the next 15 reports from Bob are held up or reordered, she counts herself
// behind him whenever he has really run her tick. `Session.advance` proves that she gets no wait if
// that's so of all her peers.
pub fn one_even_exchange_is_enough(
  edit ann: Session,
  edit bob: Session,
  times: Exchange,
  calls: [Call],
  now: MonotonicTime,
) -> Report {
  proved require times.is_fresh(ann, bob) and times.returned <= now
  proved require is_young(ann, times.sent, now) and is_young(bob, times.sent, now)
  proved require times.back() - times.out() < ann.settings.tick_length.micros()
  proved require reports_from_bob(calls) <= 15

  // Bob's tick never goes back, so a report from an earlier one is an old report that was
  // overtaken.
  proved require every call in calls {
    if call is :hear(1, report, _) {
      report.tick >= bob.tick or report.sent_at <= bob.age(times.replied)
    }
  }

  claim if succeeds
      and ann.has(1)
      and -origin(ann, ann.tick, 0) <= millennium.micros()
      and has_run_by(ann, result, times.replied, now) {
    ann.is_behind(1, now)
  }

  reply = exchange(edit ann, edit bob, times)
  spec is_in_range =
    reply.due_in <= millennium and -origin(ann, reply.tick, 0) <= millennium.micros()
  spec due = ann.age(times.replied).micros() + reply.due_in.micros()
  spec latest_origin = origin(ann, reply.tick, due) + ann.settings.tick_length.micros() / 2
  for done, call in calls {
    invariant if ann.has(1) {
      ann.newest_from(1) is some(newest)
        and newest.tick >= reply.tick
        and newest.sent_at >= reply.sent_at
    }

    invariant if ann.has(1) and is_in_range {
      ann.has_sighted(1, latest_origin, reports_from_bob(calls[..done]) + 1)
    }

    spec before = ann
    apply(edit ann, call)
    prove if ann.has(1) { before.has(1) }
    prove if ann.has(1) and call is not :hear(1, _, _) {
      identical(ann.newest_from(1), before.newest_from(1))
    }
  }

  reply
}

spec fn reports_from_bob(calls: [Call]) -> Int { calls.count(call => call is :hear(1, _, _)) }

// Whether the sender of a report could have run Ann's tick by now, without going faster than full
// speed.
spec fn has_run_by(ann: Session, report: Report, sent: MonotonicTime, now: MonotonicTime) -> Bool {
  ticks_to_go = ann.tick - report.tick
  ticks_to_go < 0
    or report.due_in.micros() + ann.settings.tick_length.micros() * ticks_to_go
      <= (now - sent).micros()
}
