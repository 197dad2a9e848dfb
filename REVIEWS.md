# Reviews

## 2027-01-09, at 88fcd1b

### Bug: dropping two peers at once can make those who stay drop each other

**Input.** Four new sessions, 0 to 3, with the default settings. Each report is made just before
it's heard, and no other packet has arrived yet.

1. Peer 0 calls `give_up(2)` and `give_up(3)`. Nobody else calls `give_up` or `quit`.
2. Peer 3 takes peer 0's farewell, with `hear_farewell`.
3. Peer 2 hears a report from peer 3.
4. Peer 1 hears a report from peer 2.

**Right answer.** Peers 0 and 1 stay together and drop 2 and 3. Peer 0 never gave up on peer 1, and
rule 12 in NOTES.md says that a peer that was dropped never makes the others drop each other.

**What it did.** Peer 1 gives up on peer 0, and its `why_gone(0)` is `:gave_up_on_us`, which isn't
so.

In a whole match, take four of the demo's players in `World.new(4, Settings {}, Conditions {})`. At
5 s peer 0 gives up on 2 and 3, and its packets to 1 and 2 are lost for the next 80 ms. At 8 s peer
0 is alone, and peer 1 is playing on with peer 2, whom peer 0 had dropped. Plain loss does it too.
With 5 ms routes, 30 ms of jitter and 20% loss, it happened in 10 of 2,000 matches in which peer 0
dropped three of six players. It never happened when just one peer was dropped.

### For the owner to decide

Each of these follows the rules as they're written, but could hurt a player.

- **A peer can miss a Resign, though the farewell reaches it.** This is the open question in
  NOTES.md. Of three players, peer 2 resigns and quits, and each of the others quits once it has run
  that tick on real inputs. With 20 ms routes, 30 ms of jitter and 20% loss, one of them never got
  the press in 4 of 1,000 matches. It takes only this: peer 1 hears of the quit from peer 0 first,
  so refuses the farewell, and peer 0 quits before passing the inputs on. Two peers that quit at
  once don't get each other's last inputs either.
- **With README.md's example, a stalled player can't resign.** It quits only on a turn that gives a
  slot, and a lasting stall gives none. With three players, a 2 s silence limit and only the route
  from 0 to 2 cut, nobody was dropped or given a slot from 6 s to 600 s. Should the example quit
  anyway after a while?
- **A leftover farewell ends a rematch that keeps the same match number,** as the default does. A
  quitter is told to go on sending farewells. A new session that got one from a 60 s match dropped
  its sender at tick 0, though it dropped nobody for an ordinary packet from that match.
- **An outage that ends right at the silence limit can part peers who always heard each other.**
  With a 2 s limit and 30 ms of jitter, nothing passes between peers 0 and 1 and peers 2 and 3 for
  2.02 s. A pair was broken up in 58 of 100 matches, and in none at 2 s or 2.1 s. README.md gives a
  split like this only for two peers whose own packets still get out.
- **Two peers that give up on each other can both be dropped,** as NOTES.md says. It happened when
  both used `give_up` to end the stall from a broken route between them.

### What else was tried, with no bug found

- 600,000 random orders of lost, repeated and late packets among three to five sessions, with
  quitters and at most one dropped peer. Those who stayed never lost each other.
- Ticks of 1 ms to 1 s, limits of 0 and 65,535, costs of 0, and slowdowns of 1% and 100%. Each match
  ran at full speed, with one delay and the same game.
- An hour of play on clocks that drift by up to 0.5% each way. Nobody stalled, or got more than a
  tick ahead.
- A session of 256 peers, half of them gone. Its advice and reports took under 1 ms a turn.

## 2027-01-09, at 6f47710

This one looked at pacing and the delay, where the last looked mostly at drops. The bug above is
still open.

Bugs 1 and 3 need a game that's driven by frames, which the demo's `World` isn't. Each of the demo's
players makes its session on its first frame. On every frame it reads the packets that have arrived,
and then calls `play` and sends its packets for each tick that's due. After `:run`, the next is due
`tick_length + run.wait` after the last one was due. After `:stall`, it's due on the next frame, so
no lost time is made up. Routes are even, with no jitter or loss, and an input changes on one tick
in ten.

### Bug 1: in a game that's driven by frames, the delay keeps falling too low, and everyone stalls

**Input.** Two players with `Settings { prediction_limit: 0 }` start together, on 10 ms routes. Each
has a frame every 20 ms.

**Right answer.** The delay stays at 2 and nobody stalls. Rule 7 in NOTES.md says that on a steady
network, a match whose machines keep up returns to full speed. These do keep up: with the delay
fixed at 2, they run at 100% with no stall.

**What it did.** The delay is 2 for six seconds, then 1 for three, over and over. After half an
hour, each player still stalled 146 times a minute, and the game ran at 94% of full speed.

With random starts and routes of 5 to 54 ms, stalls went on in this many of 40 matches:

| Players | Frames a second | Ticks a second | Matches | Slowest |
|-|-|-|-|-|
| 2 | 50 | 60 | 18 | 94% |
| 2 | 75 | 60 | 9 | 97% |
| 2 | 60 | 120 | 8 | 95% |
| 3 | 30 | 60 | 13 | 91% |
| 2 | 60 | 60 | 0 | 100% |

A prediction limit of 2 did about the same at 50 and 75 frames a second. The default settings do it
too if no input changes and the routes take 140 ms: the first example then runs at 97%.

### Bug 2: a machine that freezes every second swings everyone's delay up and down for good

**Input.** `World.new(2, Settings { prediction_limit: 0 }, Conditions {})`, so routes take 20 ms.
Once a second, add 200 ms to `machines[1].due_at`.

**Right answer.** The delay settles at 2 to 4. It's 2 without the freezes, and README.md says that
with a freeze or a slow machine it "still settles within two ticks of what the latency calls for".

**What it did.** It went to 10 at 5 s, to 2 at 10 s, to 10 at 13 s and so on, with 29 changes in two
minutes. It's the freezing peer that asks for 10. The match is no faster for it, with 2,885 ticks a
minute against 2,880 at a fixed delay of 2. The other peer stalls for 10 s a minute and not 12.

Freezes of 100 ms on 40 ms routes swing it between 4 and 7. With the default settings, freezes of
300 ms on 100 ms routes swing it between 4 and 10, where it's 3 without them.

### Bug 3: three or more games that are driven by frames can wait for each other forever

**Input.** Three players with the default settings, on 20 ms routes. Each has a frame every
33,334 us, which is two ticks, and their first frames are at 0, 8 and 16 ms.

**Right answer.** The waits die away, by rule 7. They did in every match of two that was tried at
that frame rate.

**What it did.** After half an hour, each player still got over 400 waits a minute. The harm is
small, at 9 ticks lost a minute. At one tick a frame, 7 of 40 matches of six players did it, and
lost up to 18 ticks a minute, each of which is a frame in which nothing moves. If each packet is
heard with the time that it arrived, so did 14 of 60 matches of three.

### For the owner to decide

- **A slightly slow machine makes the other player stutter on a bad network.** This is the want of a
  margin that NOTES.md gives. With no prediction, 40 ms routes, 30 ms of jitter and 10% loss, a
  player stalls for 0.1 s a minute. If the other's ticks take 1 ms too long, that's 3.3 s, and the
  delay stays at 6. At a fixed delay of 8 it's 0.5 s.
- **Settings that differ can stop a match partway, and not at its start.** README.md does ask for
  the same ones. With `max_delay` at 10 for one player and 6 for the other, on 150 ms routes with
  every guess wrong, both played for 3 s and then stalled for good. The demo's player shows no sign
  of why.

### What else was tried, with no bug found

- 1,260 steady matches in the demo's `World`, with 2 to 12 players, prediction limits of 0 to 8,
  even and lopsided routes, and calm and restless play. In its second minute, none had a stall or
  more than 1 ms of waits.
- 4,000 matches of three or four in which one player quits, amid cuts, loss and 32,000 changes of
  delay. Those who stayed all dropped it, ran each tick with the same delay and saw the same game.
- One machine of two that takes up to ten times too long over every tick. The delay stayed within a
  tick of what the latency calls for.

All of it was simulated.

## Since then

The bugs in both reviews are mended, and each input above is now a test. README.md gives the limits
that the owner chose to keep.
