# lockstep

A Stet package that keeps the peers of a networked game, or any shared simulation, on the same tick.
It gently slows whoever is ahead, and renegotiates the input delay from how late inputs arrive and
how many ticks wrong guesses make you redo. When a peer goes, those who stay drop it and agree
on its last input. It only gives advice: your game keeps the clock, the sockets and the inputs, so
the package needs no grants.

    stet add PATH/TO/THIS/FOLDER net/lockstep

```stet
import net/lockstep { Session }

fn main() {
  // Ann is peer 0 and Bob is peer 1. In a real game, each machine has one Session.
  now = Clock.monotonic()
  var ann = Session.new([1], now), bob = Session.new([0], now)

  // When a tick is due, ask what to do.
  advice = ann.advance(now)
  for tick in advice.slots.start..advice.slots.end { Console.print("use my input for tick {tick}") }
  match advice.action {
    :run(run) => Console.print("run tick {run.tick}, and wait {run.wait} longer than usual")
    :stall => Console.print("waiting for {ann.waiting_for()}")
  }

  // Then, even after a stall, send each peer a report and your inputs for the ticks that it lacks.
  report = ann.report_for(1, now)
  sent = ann.unacknowledged(1)

  // When that packet arrives:
  bob.hear(0, report, now)
  bob.note_inputs(0, sent.end)
}
```

[demo/player.stet](demo/player.stet) is a whole player, with guessing, rollback and drops.
To watch two of them on a network that gets worse and then recovers, use `stet run demo/main.stet`.

## Using it

| Call | When |
|-|-|
| `Session.new(others, now, settings)` | At the start. Every peer needs the same settings, and the same number for each peer. |
| `advance(now)` | When a tick is due, after reading the network. After `:run`, the next is due in `tick_length + run.wait`. After `:stall`, ask again soon, and don't try to make up the lost time. |
| `report_for(peer, now)`, `unacknowledged(peer)` | After each `advance`, to make that peer's packet. A report can be written with `bytes.encode`. Packets may be lost, repeated or reordered. |
| `hear(peer, report, now)`, `note_inputs(peer, end)` | When a packet arrives. Both fail for a peer that isn't in the session or was given up on, and `hear` for a report that's impossible or from another match. Catch that, and drop the packet. |
| `hear_farewell(peer, report, inputs)` | In place of those two, if `report.is_farewell`. See [Quitting](#quitting). |
| `note_rollback(redone)` | When a wrong guess made you run ticks again. |
| `note_guess(was_wrong)` | When you run a tick whose inputs all came in time. It's optional: see below. |
| `to_pass_on(peer)`, `note_passed(sender, leaver, end)`, `give_up(peer)`, `quit()` | See [When a peer goes](#when-a-peer-goes). |
| `remove_peer(peer)` | When someone leaves, if your game has its own way to agree on its inputs. Everyone who stays then has to remove it, even with `silence_limit` set, or they all stall. |
| `tick`, `delay`, `proposal`, `confirmed()`, `lead(now)`, `round_trip(peer)`, `wanted_delay()`, `waiting_for()`, `silence(peer, now)`, `why_gone(peer)`, `keep_from()` | To see how things stand. |

`advice.slots` usually has one tick. It has several when the delay grows, so your input is repeated,
and none after a stall or for a few ticks when it shrinks, so save a button press for the next slot.

Once the delay covers the latency, nothing is guessed, so rollbacks no longer show whether it's
still needed. To have it come down when play is calm, say whether your guess would have been wrong,
as the demo's player does after `:run`:

```stet fragment
if run.tick < session.confirmed() {
  // Guess at each peer's input from its earlier ones, as you would if it were late.
  tick = run.tick
  session.note_guess(others.any(peer => inputs[peer][tick] != guess(inputs[peer][..tick], tick)))
}
```

At 100 ms each way, the delay then falls from 6 to 0 in under a minute of calm.

Give each match its own number, as in `Session.new(others, now, Settings { match_number: 7 })`, and
`hear` refuses a report that's left over from another. The demo's `Player.new` takes the same
settings. A report has no checksum, so catching damaged packets is your job.

| Setting | Default | |
|-|-|-|
| `tick_length` | 1/60 s | |
| `max_slowdown_percent` | 10 | The longest wait after one tick, as a share of the tick. |
| `prediction_limit` | 8 | How many ticks may be run on guesses. 0 is plain lockstep. |
| `min_delay`, `first_delay`, `max_delay` | 0, 2, 10 | In ticks. Make them equal for a fixed delay. |
| `rollback_cost` | 1.5 | A rollback of n ticks is as bad as playing n² times this many ticks with one more tick of delay. |
| `stall_cost` | 50 | The same, for stalling as long as a tick. |
| `review_period` | 1 s | How often the delay is reconsidered. |
| `match_number` | 0 | Any whole number that the peers of this match agree on. |
| `silence_limit` | none | A peer that has been silent for this long is missing. |

## When a peer goes

`silence(peer, now)` is the time since you heard a peer's newest report, or else since your session
started. Set `silence_limit`, and a peer that's been silent for that long is *missing*. Your session
gives up on a peer when:

- it's missing, and everyone that you still hear has since reported all of your missing peers as
  missing too. So you give up on them all at once, and while someone still hears one of them, the
  stall goes on.
- you call `give_up(peer)`, or `quit()` to give up on everyone. These need no limit.
- someone who's staying with you reports having given up on it.
- it reports having given up on you, or having parted from someone who's staying with you. Reports
  say who was staying with each leaver, so peers that were dropped together stay together.

That's final. You take nothing more from it, get no waits on its account, and ignore the delay that
it wanted. Its inputs still hold you to the prediction limit until those who stay all have the
longest run of them that any has. Your game carries those inputs, as the demo's player does:

```stet fragment
// In each packet, add the leavers' inputs that its recipient lacks.
for relay in session.to_pass_on(recipient) {
  run = copy inputs[relay.leaver][relay.slots.start..relay.slots.end]
  packet.passed.push(Passed { leaver: relay.leaver, first_tick: relay.slots.start, inputs: run })
}

// When a packet arrives, use only the inputs that the session takes. A farewell may bring a
// quitter's last ones.
if packet.report.is_farewell {
  slots = Slots { start: packet.first_tick, end: packet.first_tick + packet.inputs.size }
  session.hear_farewell(packet.sender, packet.report, slots) catch _ { return }
  store(packet.sender, packet.first_tick, packet.inputs)
  return
}

// Another report may have you give up on its sender too, so `note_inputs` can fail after `hear`.
session.hear(packet.sender, packet.report, now) catch _ { return }
session.note_inputs(packet.sender, packet.first_tick + packet.inputs.size) catch _ { return }
store(packet.sender, packet.first_tick, packet.inputs)
for passed in packet.passed {
  end = passed.first_tick + passed.inputs.size
  session.note_passed(packet.sender, passed.leaver, end) catch _ { continue }
  store(passed.leaver, passed.first_tick, passed.inputs)
}

// The advice tells you of each drop once. You have all of that peer's inputs before `drop.end`.
advice = session.advance(now)
for drop in advice.dropped { play_without(drop.peer, from_tick: drop.end) }
```

You may have run ticks from `drop.end` on with guesses, so redo any that the drop changes.

**Keep every other peer's inputs from `keep_from()` on,** in case they have to be passed on. It
never goes back, and trails `confirmed()` by at most `prediction_limit + max_delay + 1` ticks, which
is 19 by default.

**Go on sending to a peer that you've given up on,** for as long as it might be listening, and for a
moment after you quit. `report_for` then makes a farewell, and `unacknowledged` is empty unless you
gave up on that peer by quitting. Once a peer hears the farewell, its `why_gone(you)` is
`:gave_up_on_us`, where it would have been `:fell_silent`. So after a freeze, read the network
before you call `advance`.

**A split network can't be told from peers that have left.** Each side drops the other and plays on
by itself, even a side of one. That's so even if only one side has stopped hearing the other. If
only one side may go on, such as the larger, your game has to decide that.

### Quitting

The inputs that you gave before `quit()` go with your farewells, so a last press of Resign counts
even if its packet was lost or never sent. Make your packets as usual:

```stet fragment
advice = session.advance(now)
for _ in advice.slots.start..advice.slots.end { inputs[me].push(input) }

// A press that hasn't had a slot isn't an input yet, so save it and quit on a later turn. If a
// stall goes on, no slot comes, so quit anyway. The press then doesn't count.
has_slot = advice.slots.end > advice.slots.start
if input == resign and (has_slot or now - pressed_at >= 1s) { session.quit() }

// Go on doing this for a moment after you quit, since a farewell can be lost too.
for peer in others_at_start {
  missing = session.unacknowledged(peer)
  send(peer, session.report_for(peer, now), missing.start, inputs[me][missing.start..missing.end])
}
```

For a peer that was still with you, `unacknowledged` stays as it was when you quit, so keep those
inputs. Any that you give as you play on alone never count for the others.

The recipient takes them with `hear_farewell`, as above. They count toward `drop.end`, and are
passed on like any others, so it's enough for one peer that stays to take them. Plain `hear` drops
the quitter without them, and a peer that has already given up on it refuses the farewell.

## Frames and freezes

Your game may be driven by frames. On each one, read the network, and then call `advance` for each
tick that's due. Count each tick from when the last one was due, and after a stall, try again on the
next frame. The session notices that you make up for late ticks, so there's nothing to set.

Pacing leaves a lead of up to half a tick alone. **If your game is driven by frames, it leaves up to
a whole tick,** however many peers there are. A wait can put such a game back by a tick at once, so
working off less would only put someone else ahead.

A machine that freezes or runs slowly makes the others stall, but doesn't drive up the delay.

## Lopsided routes

No peer can time one direction of a route alone, so one that's slower one way than the other makes a
peer look ahead when it isn't. That holds someone back once, and then the waits die away. With two
peers, one ends up behind by up to half the difference between the two directions. With more, waits
put nobody further behind the last starter than the greatest such difference, plus a tick. A route
that's too slow for the delay and the prediction limit to cover also stalls its far end, until that
peer is far enough behind.

Three or more peers check their routes against each other, so that they don't wait for each other in
a ring. As much of a lead as the check puts down to a lopsided route is left alone. If that's over
half a tick on any of your routes, you also get no wait while a peer is short of your inputs.

## Limits

- **A leftover farewell ends a rematch that has the same match number,** as it does if you keep the
  default. The new session drops its sender at once, so give each match its own number.
- **Settings that differ can stop a match partway,** and not at its start. If one peer's `max_delay`
  is higher, for example, all goes well until it wants a delay that another doesn't allow. Its
  reports are then refused, and they stall.
- **Two peers that give up on each other can both be dropped.** Each of the others sides with the
  one that it hears first, and if they side differently, they drop both.
- **A slow machine leaves the delay no margin for loss.** While one is behind, or has just frozen,
  the delay covers only the latency, so lost packets stall the others more than they would.

## What's proved

A session only counts inputs, so the proofs say how many each peer has, and not what's in them.
Storing and sending the right ones is your game's job. That the demo's player does so is only
tested.

### Of one session

These hold whatever calls you make, and whatever the reports and clocks say:

- The slots that you're given are ticks 0, 1, 2 and so on, with no gap or repeat, however the delay
  changes. No tick is run without its slot.
- You're never told to run more than `prediction_limit` ticks past the inputs that you've noted for
  any peer, and you're never stalled short of that. `waiting_for()` lists exactly the peers that
  hold you up. A leaver counts until you're told of its drop, or remove it.
- `confirmed()` is the first tick for which you lack anyone's input, including your own. It never
  goes back. Leavers count here in the same way.
- For a peer that's with you, `unacknowledged(peer)` runs from the most that its reports have
  acknowledged to your last slot. Its start never goes back, so you're never asked to send that peer
  an earlier input again.
- For a peer that was with you when you quit, `unacknowledged(peer)` stays just as it was, unless
  you remove it. For one that you gave up on in any other way it's empty, even if you then quit.
- `hear_farewell` gives up on the sender alone, and takes its inputs unless they'd leave a gap. If
  it fails, it changes nothing.
- `keep_from()` never goes back, and trails `confirmed()` by at most
  `prediction_limit + max_delay + 1` ticks. You're never asked to pass on an input before it, or one
  that you haven't noted.
- A drop's `end` is the most inputs that you've noted for that peer, and is never before a tick that
  was confirmed.
- A refused, repeated or overtaken report doesn't end a silence, and a newer one does.
- `advance` and `hear` give up on a peer exactly when the rules in
  [When a peer goes](#when-a-peer-goes) say to, taking each report at its word. A peer that was
  given up on never comes back. The reason that `why_gone` gives is only tested.
- A quitter's farewell costs you nobody but the quitter.
- If you stop hearing everyone while nobody is missing, your session gives up on nobody, or on
  everyone at once.
- A wait is never more than `max_slowdown_percent` of a tick.
- You get no wait if, for every peer that's still with you, its newest report says that it has run
  your tick, or a recent one puts it within half a tick of doing so. A report is taken to have
  traveled for half of your round trip or its sender's, whichever is longer.
- In a match of two, you do get a wait if you're ahead, unless your settings round it down to 0.
  You're ahead once enough reports have come, all the recent ones put the other peer more than half
  a tick (and 8 us) behind you, and it hasn't said that it has run your tick. If you've ever asked
  for a tick sooner after the last than its advice said, as a game that's driven by frames does, it
  may take a whole tick. With more peers that's only tested, since the proof excuses any wait that
  the check for [lopsided routes](#lopsided-routes) holds back, rightly or not. That waits work off
  a lead and then die away is only tested too.
- The delay stays between `min_delay` and `max_delay`, and changes only to a proposed one, at or
  after the tick that was named. A proposal that you make is for the longest delay that you want, or
  that's wanted in the newest report of anyone still with you. Which delay you want, and that it
  gets proposed, are only tested.
- A report that was made under another match number is refused, and changes nothing.
- Nothing overflows or indexes out of range. The package panics only if it counts more than 2^56
  ticks.

The demo's player is left unchanged by a packet from another match. When it removes a peer by hand,
it checks on every call that it has no more of that peer's inputs than were agreed, and panics if it
has.

### Of peers together

These are proved in [laws/](laws/), of any number of real sessions on a network that may lose,
repeat, reorder or hold up any packet. They assume that everyone has the same settings, and that
each packet has a fresh report, which is heard before its inputs are noted, or with them if it's a
farewell, as in the examples above. Packets aren't forged, damaged or left over from another match
with the same number.

- A report is never refused, unless its sender was removed or given up on.
- A peer that's with you really has all your inputs before `unacknowledged(peer)`, so a packet
  leaves no gap. Nor is it waiting for anyone's input from before your `keep_from()`.
- A quitter's farewell leaves no gap either. If neither had given up on the other before it quit,
  any one whole farewell that you take leaves you with exactly the inputs that it had given by then.
- Nobody ever notes an input that a peer gave after quitting, from a packet or as it's passed on.
- From when you're told of a drop, everyone who's still with you has noted exactly that many of the
  leaver's inputs, and never takes more. So none of them is told of another `end`, whatever is lost
  and whoever else leaves. That drops do get settled is only tested.

**Peers who hear each other stay together.** Take any group in which no member ever goes missing for
another. No member gives up on another, whoever stops hearing them, and however many of the others
die, quit or are given up on by any game. That assumes that:

- no member quits, and no game removes a peer by hand
- no game calls `give_up` on a member, unless it's outside the group and has already parted from
  one.

That the group then drops the others and plays on is only tested. So is a group that an outsider
drops by calling `give_up` on each member, or whose members have only just begun to hear each other.

These two are proved only of matches with no silence limit, in which nobody gives up or quits:

- The game never locks up. Once each of the others has asked for advice and its inputs have arrived,
  a peer that none of them is behind runs. If a peer removes you, you have to remove it too.
- Everyone runs each tick with the same delay. That still holds for those who stay when one peer
  stops playing, whenever each of them then removes it. The proof doesn't cover a second leaver, or
  a peer that plays on after it's removed, and [NOTES.md](NOTES.md) says what can happen then.

These are proved of any two peers that haven't given up on each other, for a session that's under
1,000 years old, on clocks that run at the same rate but needn't agree:

- `round_trip(peer)` is the time that a report and its echo really took to be read.
- You get no wait if each of the others has really run your tick, as long as for each of them:
  - one of the last 16 reports that you heard from it wasn't overtaken, and took less than a tick
    longer to reach you than the last report of yours that it had read took to reach it
  - since sending that report, it has run no tick sooner than its advice said.

## What's only tested

Simulated matches of two to six peers, with jitter, loss, repeats, outages, freezes, slow machines,
frames, leavers, splits, and routes that differ by pair and by direction, check that:

- the peer that's really last isn't slowed after late starts, freezes and jumps in latency, even if
  more than 16 reports are on their way. That can't hold on every network, so every match checks
  that it's slowed only within the limit that [NOTES.md](NOTES.md) gives.
- a peer that's really ahead sees its lead, and on even routes works it off
- on steady routes, however lopsided, the match returns to full speed, and nobody is held back by
  more than the limit above. [NOTES.md](NOTES.md) says where that stops.
- on even routes, games that are driven by frames come to full speed, at 20 common rates from 20 to
  240 a second. [NOTES.md](NOTES.md) says where that stops too.
- a delay is proposed when one is needed, and follows the lateness and the rollbacks. With a slow
  machine, or one that freezes once or again and again, it still settles within two ticks of what
  the latency calls for. Any time that packets wait for a frame counts as latency.
- with `note_guess`, the delay comes down in a calm and goes up again in a fight
- those who stay carry on at full speed as peers leave one after another
- with the limit set, peers that die, quit, freeze, go deaf or go unheard are dropped, and those who
  hear each other play on together. Dropped peers don't turn them against each other.
- whatever befalls the routes between two or three houses, housemates play on together
- a quitter's last inputs get through 20% loss, and reach all who stay if only one hears it go
- whatever mix of cuts, deaths and giving up came before, every drop is settled and nobody is left
  stalled once the network works again
- everyone runs each tick with the same delay when one leaver is given up on
- the demo's players see the same game as those they play on with, and no confirmed tick changes

Plain tests check that a report reads back from its bytes, and that those who stay end up with one
delay when two peers leave at once. No test has clocks that drift, and nothing has been run on a
real network.
