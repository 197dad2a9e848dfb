# lockstep

This Stet package keeps the players of a networked game, or of any shared simulation, on the same
tick. It gently slows whoever is ahead, and changes the input delay to suit the network. When a
player goes, it has the rest agree on that player's last input. It only gives advice: your game
keeps the clock, the sockets and the inputs, so the package needs no grants.

## How it works

Each machine is a *peer*, and has one `Session`. The game moves in *ticks*, and each tick needs one
input from every peer. Your place for that input is a *slot*. You fill it a few ticks early, so that
the input has time to travel, and that number of ticks is the *delay*. All peers share one delay,
which is the longest that any of them wants.

If someone's input is late, your game guesses it, and *rolls back* to redo those ticks if the guess
was wrong. The *prediction limit* is how many ticks you may run on guesses. Beyond it you *stall*
until more inputs come. A tick is *confirmed* once you have everyone's input for it.

Each packet carries a *report* of where its sender stands. If the reports show that you have a
*lead* over someone, you're told to add a small *wait* after each tick until it's gone.

## A game's loop

Add the package to your project:

    stet add PATH/TO/THIS/FOLDER net/lockstep

In this program, Ann and Bob are 20 ms apart, and Bob starts 80 ms late. Save it as src/main.stet,
and run it with `stet run src/main.stet`.

```stet
import net/lockstep { Peer, Report, Session, Tick }

data Packet { report: Report, first_tick: Tick, inputs: List<u8>, arrives_at: MonotonicTime }

// One machine's game. Both lists of inputs are by tick.
data Game {
  other: Peer,
  session: Session,
  due_at: MonotonicTime,
  inbox: Deque<Packet> = Deque(),
  mine: List<u8> = [],
  theirs: List<u8> = [],
  waited: Duration = 0s,
}

// This is the body of a game's loop. It returns the packet to send.
fn Game.take_turn(edit self, input: u8, now: MonotonicTime) -> Packet {
  // Read the network first, and drop any packet that the session refuses.
  while @inbox.first()?.arrives_at is some(time) and time <= now {
    packet = @inbox.pop_front() else break
    @session.hear(@other, packet.report, now) catch _ { continue }
    @session.note_inputs(@other, packet.first_tick + packet.inputs.size) catch _ { continue }
    for offset, theirs in packet.inputs {
      if packet.first_tick + offset == @theirs.size { @theirs.push(theirs) }
    }
  }

  // Ask for advice, and put the player's input in each slot that it gives.
  advice = @session.advance(now)
  for _ in advice.slots.start..advice.slots.end { @mine.push(input) }
  match advice.action {
    :run(run) => {
      // A real game simulates `run.tick` here, and guesses at any input that it lacks.
      @due_at = now + @session.settings.tick_length + run.wait
      @waited += run.wait
    }
    :stall => @due_at = now + 2ms
  }

  // Even after a stall, send a fresh report and all the inputs that the other peer may lack.
  unsent = @session.unacknowledged(@other)
  Packet {
    report: @session.report_for(@other, now),
    first_tick: unsent.start,
    inputs: copy @mine[unsent.start..unsent.end],
    arrives_at: now + 20ms,
  }
}

fn main() {
  start = Clock.monotonic()
  var ann = Game { other: 1, session: Session.new([1], start), due_at: start }
  var bob = Game { other: 0, session: Session.new([0], start), due_at: start + 80ms }

  // This counts through two seconds, where a real game would sleep until its `due_at`.
  for step in 1..=20_000 {
    now = start + 100us * step
    if ann.due_at <= now { bob.inbox.push_back(ann.take_turn(0, now)) }
    if bob.due_at <= now { ann.inbox.push_back(bob.take_turn(0, now)) }
    if step % 4_000 == 0 {
      ticks = "Ann is on tick {ann.session.tick} and Bob on {bob.session.tick}"
      Console.print("{ticks}. She has waited {ann.waited.ms()} ms, and he {bob.waited.ms()} ms.")
    }
  }
}
```

Ann waits a little after each tick, until she's less than a tick ahead. Bob is behind, so he never
waits:

```text
Ann is on tick 24 and Bob on 20. She has waited 4 ms, and he 0 ms.
Ann is on tick 46 and Bob on 44. She has waited 41 ms, and he 0 ms.
Ann is on tick 69 and Bob on 68. She has waited 56 ms, and he 0 ms.
Ann is on tick 92 and Bob on 92. She has waited 65 ms, and he 0 ms.
Ann is on tick 116 and Bob on 115. She has waited 65 ms, and he 0 ms.
```

In this folder, `stet run demo/game_loop.stet` runs the same program. For a whole player, with
guessing, rollback and peers that go, copy [demo/player.stet](demo/player.stet).
`stet run demo/main.stet` shows two of those on a network that gets worse and then recovers.

## The calls

| Call | When to make it |
|-|-|
| `Session.new(others, now, settings)` | Call it at the start. Every peer needs the same settings, and the same number for each peer. |
| `advance(now)` | Call it when a tick is due, after reading the network. After `:stall`, ask again soon, and don't try to make up the lost time. |
| `report_for(peer, now)`, `unacknowledged(peer)` | Call them after each `advance`, to make that peer's packet. `bytes.encode` writes a report. Packets may be lost, repeated or reordered. |
| `hear(peer, report, now)`, `note_inputs(peer, end)` | Call them when a packet arrives, and drop it if either fails. Both refuse a peer that isn't in the session, and `hear` refuses a report that's impossible or from another match. |
| `note_rollback(redone)` | Call it when a wrong guess made you run ticks again. |
| `note_guess(was_wrong)` | You may call it when you run a tick whose inputs all came in time. |
| `tick`, `delay`, `proposal`, `confirmed()`, `lead(now)`, `round_trip(peer)`, `wanted_delay()`, `waiting_for()` | Read these to see how things stand. A *proposal* is a change of delay from a named tick. |

`advice.slots` usually has one tick. It has several when the delay grows, so your input is repeated.
It has none after a stall, or for a few ticks when the delay shrinks, so save a button press for the
next slot.

Once the delay covers the latency, nothing is guessed, so rollbacks no longer show whether it's
still needed. Use `note_guess` to say whether your guess would have been wrong, as the demo's player
does. At 100 ms each way, the delay then falls from 6 to 0 in under a minute of calm play.

| Setting | Default | Meaning |
|-|-|-|
| `tick_length` | 1/60 s | This is how long a tick lasts at full speed. |
| `max_slowdown_percent` | 10 | No wait is longer than this share of a tick. |
| `prediction_limit` | 8 | This many ticks may be run on guesses. 0 is plain lockstep. |
| `min_delay`, `first_delay`, `max_delay` | 0, 2, 10 | These are in ticks. Make them equal for a fixed delay. |
| `rollback_cost` | 1.5 | A rollback of n ticks is as bad as playing n² times this many ticks with one more tick of delay. |
| `stall_cost` | 50 | Stalling for a tick is as bad as playing this many ticks with one more tick of delay. |
| `review_period` | 1 s | The delay is *reviewed* this often. |
| `match_number` | 0 | Give each match its own, and a report that's left over from another is refused. |
| `silence_limit` | none | A peer that has been silent for this long is *missing*. |

## When a peer goes

To *give up* on a peer is to stop listening to it for good. It's then a *leaver*, and is no longer
*with you*. Any report that you make for it is a *farewell*, which tells it so. Those who stay pass
the leaver's inputs to each other, until they all have the longest run that any has. That *settles*
its *drop*, and your next advice says where its inputs end. Until then, they still hold you to the
prediction limit.

Your session gives up on a peer in four cases, and `why_gone(peer)` then gives the reason:

- You call `give_up(peer)`, or `quit()` to give up on everyone.
- It's missing, and everyone that you still hear has since reported all of your missing peers as
  missing too. So you give up on them all at once, and while someone still hears one of them, the
  stall goes on. `silence(peer, now)` is the time since you heard its newest report, or else since
  your session started.
- Someone who's staying with you reports having given up on it.
- It reports having given up on you, or having parted from someone who's staying with you. Reports
  say who was staying with each leaver, so peers that were dropped together stay together.

Your game has these jobs, which [the demo's player](demo/player.stet) shows in full:

- **Pass on leavers' inputs.** Put those that `to_pass_on(peer)` lists in each packet, and take them
  with `note_passed(sender, leaver, end)`. Keep every other peer's inputs from `keep_from()` on, in
  case they have to be passed on.
- **Take a farewell by `hear_farewell(peer, report, inputs)`,** in place of `hear` and
  `note_inputs`, whenever `report.is_farewell`.
- **Use only the inputs that the session takes.** A report may have you give up on its sender, so
  `note_inputs` can fail after `hear` succeeds.
- **Act on `advice.dropped`,** which tells you of each drop once. Play without that peer from
  `drop.end` on, and redo any guessed ticks that this changes.
- **Go on sending farewells** for as long as a leaver might be listening. Once it hears one, its
  `why_gone(you)` is `:gave_up_on_us`, where it would have been `:fell_silent`. So after a freeze,
  read the network before you call `advance`.

If your game has its own way to agree on a leaver's inputs, *remove* that peer by hand with
`remove_peer(peer)`. Everyone who stays then has to remove it, even with `silence_limit` set, or
they all stall.

### Quitting

The inputs that you gave before `quit()` go with your farewells, so a last press of Resign counts
even if its packet was lost. Any that you give as you play on alone never count for the others.

```stet fragment
advice = session.advance(now)
for _ in advice.slots.start..advice.slots.end { inputs[me].push(input) }

// A press that hasn't had a slot isn't an input yet, so save it and quit on a later turn. If a
// stall goes on, no slot comes, so quit anyway. The press then doesn't count.
has_slot = advice.slots.end > advice.slots.start
if input == resign and (has_slot or now - pressed_at >= 1s) { session.quit() }
```

Keep those inputs, and go on sending packets as usual for a moment, since a farewell can be lost
too. It's enough for one peer that stays to take them. Plain `hear` drops the quitter without them,
and a peer that has already given up on it refuses the farewell.

## Frames and freezes

Your game may be *driven by frames*. On each one, read the network, and then call `advance` for each
tick that's due. Count each tick from when the last one was due, and after a stall, try again on the
next frame. The session notices that you make up for late ticks, so there's nothing to set.

Pacing leaves a lead of up to half a tick alone. If your game is driven by frames, it leaves up to a
whole tick, however many peers there are, since a wait can put such a game back by a tick at once.

A machine that freezes or runs slowly makes the others stall, but doesn't drive up the delay.

## Lopsided routes

A route is *lopsided* if it's slower one way than the other. No peer can time one direction alone,
so such a route makes a peer look ahead when it isn't. That holds someone back once, and then the
waits die away. With two peers, one ends up behind by up to half the difference between the two
directions. With more, waits put nobody further behind the last starter than the greatest such
difference, plus a tick. A route that's too slow for the delay and the prediction limit to cover
also stalls its far end, until that peer is far enough behind.

Three or more peers check their routes against each other, so that they don't wait for each other in
a ring. That check can hold back a wait.

## Limits

- **A report has no checksum,** so catching damaged packets is your job.
- **A split network can't be told from peers that have left.** Each side drops the other and plays
  on by itself, even a side of one, and even if only one side has stopped hearing the other. If only
  one side may go on, your game has to decide which.
- **Two peers that give up on each other can both be dropped.** Each of the others sides with the
  one that it hears first, and if they side differently, they drop both.
- **A leftover farewell ends a rematch that has the same match number,** as it does if you keep the
  default. The new session drops its sender at once.
- **Settings that differ can stop a match partway.** If one peer's `max_delay` is higher, all goes
  well until it wants a delay that another doesn't allow. Its reports are then refused, and they
  stall.
- **A slow machine leaves the delay no margin for loss.** While one is behind, or has just frozen,
  the delay covers only the latency, so lost packets stall the others more than they would.

[NOTES.md](NOTES.md) has the rules that must always hold, and the finer ones.

## What's proved

A session only counts inputs, so the proofs say how many each peer has, and not what's in them. Each
item links to its proof. Most are named for a rule in NOTES.md.

### Of one session

These hold whatever calls you make, and whatever the reports and clocks say.

- **[One input for each tick](laws/one_input_per_tick.stet).** Your slots are ticks 0, 1, 2 and so
  on, with no gap or repeat, and no tick is run without its slot.
- **[The prediction limit](laws/prediction_limit.stet).** You're never told to run beyond it, and
  [never stalled short of it](lockstep.stet). A leaver counts until you're told of its drop, or
  remove it.
- **[Fair pacing](lockstep.stet).** No wait is longer than `max_slowdown_percent` allows.
  - You get none if, for every peer that's with you, its newest report says that it has run your
    tick, or a recent one puts it within half a tick of doing so. A report is taken to have traveled
    for half of your round trip or its sender's, whichever is longer.
  - In a match of two, you do get one if you're ahead, unless your settings round it down to 0.
    You're ahead once enough reports have come, all the recent ones put the other peer more than
    half a tick (and 8 us) behind you, and it hasn't said that it has run your tick. If you've ever
    asked for a tick sooner than your advice said, it may take a whole tick. With more peers, the
    proof excuses any wait that the check for lopsided routes holds back, rightly or not.
- **[The same delay](lockstep.stet).** The delay stays within your limits, and changes only to a
  proposed one, at or after the tick that was named. A proposal of yours is for the longest delay
  that's wanted by you, or in the newest report of anyone who's with you.
- **[Other matches](laws/other_matches.stet).** A report with another match number is refused, and
  changes nothing.
- **[History stands](laws/history_stands.stet).** `confirmed()`, `keep_from()` and the start of
  `unacknowledged(peer)` never go back, and no drop ends before a confirmed tick. You're asked to
  [pass on](session/drops.stet) only inputs that you've noted, from `keep_from()` on. That trails
  `confirmed()` by at most `prediction_limit + max_delay + 1` ticks.
- **Giving up.** [`advance`](lockstep.stet) and [`hear`](session/reports.stet) give up on a peer
  exactly in [the cases above](#when-a-peer-goes), taking each report at its word, and it never
  comes back.
- **[Staying together](laws/staying_together.stet).** A quitter's farewell costs you nobody but the
  quitter. If you stop hearing everyone while nobody is missing, you give up on nobody, or on
  everyone at once.
- **[The counts](session/inputs.stet).** `confirmed()`, `waiting_for()` and a drop's `end` follow
  exactly from the inputs that you've given and noted. For a peer that's with you,
  `unacknowledged(peer)` runs from the most that it has acknowledged to your last slot.
- **[No crashes](lockstep.stet).** Nothing overflows or indexes out of range. The package panics
  only if it counts more than 2^56 ticks.

The demo's player is proved to be left unchanged by a packet from another match. When it removes a
peer, it checks on every call that it has no more of that peer's inputs than were agreed, and panics
if it has.

### Of peers together

These hold of any number of real sessions, on a network that may lose, repeat, reorder or hold up
any packet. They assume that everyone has the same settings, and that each packet has a fresh
report, which is heard before its inputs are noted, or with them if it's a farewell. Packets aren't
forged, damaged or left over from another match with the same number.

- **[Packets fit](laws/network.stet).** A report is never refused, unless its sender was removed or
  given up on. A peer that's with you really has all your inputs before `unacknowledged(peer)`.
- **[History stands](laws/history_stands.stet).** A peer that's with you isn't waiting for anyone's
  input from before your `keep_from()`.
- **[A quitter's inputs](laws/quitters_inputs.stet).** A farewell leaves no gap. If neither of you
  had given up on the other before it quit, any one whole farewell that you take leaves you with
  exactly the inputs that it had given by then. Nobody ever notes a later one.
- **[The same last input](laws/same_last_input.stet).** From when you're told of a drop, everyone
  who's still with you has noted exactly that many of the leaver's inputs, and never takes more.
- **[Staying together](laws/staying_together.stet).** In a group whose members never go missing for
  each other, none gives up on another, whoever stops hearing them, and however many others die,
  quit or are given up on. This assumes that no member quits, and no game removes a peer. It also
  assumes that no game calls `give_up` on a member, unless it's outside the group and has already
  parted from one.
- **[No lockup](laws/no_lockup.stet).** Once each of the others has asked for advice and its inputs
  have arrived, a peer that none of them is behind runs. This assumes that there's no silence limit,
  that nobody gives up or quits, and that you remove any peer that removes you.
- **[The same delay](laws/same_delay.stet).** Everyone runs each tick with the same delay. That
  still holds for those who stay when one peer stops playing, whenever each of them removes it. This
  assumes that there's no silence limit, and that nobody gives up or quits. It doesn't cover a
  second leaver, or a peer that plays on after it's removed.
- **[Fair pacing](laws/fair_pacing.stet).** `round_trip(peer)` is the time that a report and its
  echo really took to be read, and you get no wait if each of the others has really run your tick.
  This is for peers that haven't given up on each other, in sessions under 1,000 years old, on
  clocks that run at the same rate but needn't agree. The part about waits assumes two more things
  of each of the others:
  - One of the last 16 reports that you heard from it wasn't overtaken, and took less than a tick
    longer to reach you than the last report of yours that it had read took to reach it.
  - Since sending that report, it has run no tick sooner than its advice said.

## What's only tested

The tests simulate matches of two to six peers, with jitter, loss, repeats, outages, freezes, slow
machines, frames, leavers, splits and lopsided routes. No test has clocks that drift, and nothing
has been run on a real network.

- **Pacing.** A peer that's really ahead sees its lead, and on even routes works it off. The one
  that's really last isn't slowed after late starts, freezes or jumps in latency, even with more
  than 16 reports on their way, except as [NOTES.md](NOTES.md#pacing) allows.
- **Full speed.** Waits die away on steady routes, however lopsided, and nobody is held back by more
  than [the limit above](#lopsided-routes). On even routes, games that are driven by frames come to
  full speed at 20 common rates from 20 to 240 a second. NOTES.md says where each of these stops.
- **Choosing the delay.** A delay is proposed when one is needed, and follows the lateness, the
  rollbacks and `note_guess`. With a machine that's slow or keeps freezing, it still settles within
  two ticks of what the latency calls for, counting any time that packets wait for a frame.
- **Changing the delay.** Everyone runs each tick with the same delay when one leaver is given up
  on, and those who stay end up with one delay when two leave at once.
- **Drops.** With the silence limit set, peers that die, quit, freeze, go deaf or go unheard are
  dropped, and `why_gone` gives the right reason. Once the network works again, every drop is
  settled and nobody is left stalled. Those who stay carry on at full speed.
- **Groups.** Peers who hear each other drop the rest and play on together, whatever befalls the
  routes between two or three houses. They also stay together if an outsider calls `give_up` on each
  of them, or if they've only just begun to hear each other.
- **Quitting.** A quitter's last inputs get through 20% loss, and reach all who stay even if only
  one hears it go.
- **The inputs themselves.** The demo's players store and send the right ones, so those who play on
  together see the same game, and no confirmed tick changes. A report reads back from its bytes.

## Working on the package

Start at [lockstep.stet](lockstep.stet), which lists the session's parts. Each file in
[laws/](laws/) proves one rule, and no game runs it. To test a few calls in an exact order, use a
[Table](tests/helpers/table.tests), and for a whole match, a [Referee](tests/helpers/referee.tests).
`stet prove --thorough` and `stet test --thorough --scripts` check everything.
