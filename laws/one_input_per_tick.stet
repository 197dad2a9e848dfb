// One input for each tick: whatever calls a game makes, its slots have no gap or repeat.
import lockstep { Peer, Session, Settings, Tick }
import ./common/call { Call, apply }

// Returns the tick of every slot that was handed out, and how many ticks were run.
pub fn slots_given(
  others: [Peer],
  start: MonotonicTime,
  settings: Settings,
  calls: [Call],
) -> (List<Tick>, Int) {
  // The slots are 0, 1, 2 and so on, with no gap or repeat, and every tick that ran has one.
  claim every at, tick in result.0 { tick == at }
  claim result.1 <= result.0.size

  var session = Session.new(others, start, settings), given = List<Tick>(), ticks_run = 0
  for call in calls {
    invariant given.size == session.next_slot and ticks_run == session.tick

    // Each advice's slots carry on from the last, so the list stays 0, 1, 2 and so on.
    invariant every at, tick in given { tick == at }

    match call {
      :advance(now) => {
        advice = session.advance(now)
        for tick in advice.slots.start..advice.slots.end { given.push(tick) }

        if advice.action is :run(_) { ticks_run += 1 }
      }
      else => apply(edit session, call)
    }
  }

  (given, ticks_run)
}
