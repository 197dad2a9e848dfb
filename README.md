# lockstep

A Stet package that keeps the peers of a networked game, or any shared simulation, on the same tick.
It gently slows whoever is ahead, and renegotiates the input delay from how late inputs arrive and
how many ticks wrong guesses make you redo. It only gives advice: your game keeps the clock, the
sockets and the inputs, so the package needs no grants.

    stet add PATH/TO/THIS/FOLDER net/lockstep

```stet
import net/lockstep { Session }

fn main() {
  // Ann is peer 0 and Bob is peer 1. In a real game, each machine has one Session.
  now = Clock.monotonic()
  var ann = Session.new([1], now), bob = Session.new([0], now)

  // When a tick is due, ask what to do.
  advice = ann.advance(now)
  for tick in advice.slots.start..advice.slots.end { Console.print("use my input for tick {tick}") }
  match advice.action {
    :run(run) => Console.print("run tick {run.tick}, and wait {run.wait} longer than usual")
    :stall => Console.print("waiting for {ann.waiting_for()}")
  }

  // Then, even after a stall, send each peer a report and your inputs for the ticks that it lacks.
  report = ann.report_for(1, now)
  sent = ann.unacknowledged(1)

  // When that packet arrives:
  bob.hear(0, report, now)
  bob.note_inputs(0, sent.end)
}
```

[demo/player.stet](demo/player.stet) is a whole player, with guessing and rollback, to start from.
To watch two of them on a network that gets worse and then recovers, use `stet run demo/main.stet`.

## Using it

| Call | When |
|-|-|
| `Session.new(others, now, settings)` | At the start. Every peer needs the same settings. |
| `advance(now)` | When a tick is due, after reading the network. After `:run`, the next is due in `tick_length + run.wait`. After `:stall`, ask again soon, and don't try to make up the lost time. |
| `report_for(peer, now)`, `unacknowledged(peer)` | After each `advance`, to make that peer's packet. A report can be written with `bytes.encode`. Packets may be lost, repeated or reordered. |
| `hear(peer, report, now)`, `note_inputs(peer, end)` | When a packet arrives. Both fail for a peer that isn't in the session, and `hear` for an impossible report. Catch that, and drop the packet. |
| `note_rollback(redone)` | When a wrong guess made you run ticks again. |
| `remove_peer(peer)` | When someone leaves. |
| `tick`, `delay`, `proposal`, `confirmed()`, `lead(now)`, `round_trip(peer)`, `wanted_delay()`, `waiting_for()` | To see how things stand. |

`advice.slots` usually has one tick. It has several when the delay grows, so your input is repeated,
and none for a few ticks when it shrinks, so save a button press for the next slot.

| Setting | Default | |
|-|-|-|
| `tick_length` | 1/60 s | |
| `max_slowdown_percent` | 10 | The longest wait after one tick, as a share of the tick. |
| `prediction_limit` | 8 | How many ticks may be run on guesses. 0 is plain lockstep. |
| `min_delay`, `first_delay`, `max_delay` | 0, 2, 10 | In ticks. Make them equal for a fixed delay. |
| `rollback_cost` | 1.5 | A rollback of n ticks is as bad as playing n² times this many ticks with one more tick of delay. |
| `stall_cost` | 50 | The same, for stalling as long as a tick. |
| `review_period` | 1 s | How often the delay is reconsidered. |

## What's proved

These hold whatever calls you make, and whatever the reports and clocks say:

- The slots that you're given are ticks 0, 1, 2 and so on, with no gap or repeat, however the delay
  changes. No tick is run without its slot.
- You're never told to run more than `prediction_limit` ticks past the inputs that you've noted for
  any peer in the session, and you're never stalled short of that.
- A wait is never more than `max_slowdown_percent` of a tick.
- You get no wait if, for every other peer, its newest report says that it has run your tick, or one
  of the reports that are kept puts it there by now, allowing half a round trip for its travel.
  How well the reports tell where the peers really are is only tested.
- Two peers can't wait for each other forever: once each has the other's inputs, one of them runs.
- The delay stays between `min_delay` and `max_delay`, and changes only to a proposed one, at or
  after the tick that was named. A proposal that you make names a tick that nobody can reach on the
  inputs that you've given so far.
- Nothing overflows or indexes out of range. The package panics only if it counts more than 2^56
  ticks.

## What's only tested

Simulated matches of two to four peers, with jitter, loss, repeats, outages, freezes and slow
machines, check that:

- everyone runs each tick with the same delay, as long as each packet of inputs has a fresh report
- a lead is worked off, and no match is left stuck
- the delay follows the lateness and the rollbacks, and ignores a freeze or a slow machine
- the peer that's really last isn't slowed, after late starts, freezes and jumps in latency. That
  can't hold on every network, and [NOTES.md](NOTES.md) says why.
