# Reviews

## 2027-01-09, at 88fcd1b

### Bug: dropping two peers at once can make those who stay drop each other

**Input.** Four new sessions, 0 to 3, with the default settings. Each report is made just before
it's heard, and no other packet has arrived yet.

1. Peer 0 calls `give_up(2)` and `give_up(3)`. Nobody else calls `give_up` or `quit`.
2. Peer 3 takes peer 0's farewell, with `hear_farewell`.
3. Peer 2 hears a report from peer 3.
4. Peer 1 hears a report from peer 2.

**Right answer.** Peers 0 and 1 stay together and drop 2 and 3. Peer 0 never gave up on peer 1, and
rule 12 in NOTES.md says that a peer that was dropped never makes the others drop each other.

**What it did.** Peer 1 gives up on peer 0, and its `why_gone(0)` is `:gave_up_on_us`, which isn't
so.

In a whole match, take four of the demo's players in `World.new(4, Settings {}, Conditions {})`. At
5 s peer 0 gives up on 2 and 3, and its packets to 1 and 2 are lost for the next 80 ms. At 8 s peer
0 is alone, and peer 1 is playing on with peer 2, whom peer 0 had dropped. Plain loss does it too.
With 5 ms routes, 30 ms of jitter and 20% loss, it happened in 10 of 2,000 matches in which peer 0
dropped three of six players. It never happened when just one peer was dropped.

### For the owner to decide

Each of these follows the rules as they're written, but could hurt a player.

- **A peer can miss a Resign, though the farewell reaches it.** This is the open question in
  NOTES.md. Of three players, peer 2 resigns and quits, and each of the others quits once it has run
  that tick on real inputs. With 20 ms routes, 30 ms of jitter and 20% loss, one of them never got
  the press in 4 of 1,000 matches. It takes only this: peer 1 hears of the quit from peer 0 first,
  so refuses the farewell, and peer 0 quits before passing the inputs on. Two peers that quit at
  once don't get each other's last inputs either.
- **With README.md's example, a stalled player can't resign.** It quits only on a turn that gives a
  slot, and a lasting stall gives none. With three players, a 2 s silence limit and only the route
  from 0 to 2 cut, nobody was dropped or given a slot from 6 s to 600 s. Should the example quit
  anyway after a while?
- **A leftover farewell ends a rematch that keeps the same match number,** as the default does. A
  quitter is told to go on sending farewells. A new session that got one from a 60 s match dropped
  its sender at tick 0, though it dropped nobody for an ordinary packet from that match.
- **An outage that ends right at the silence limit can part peers who always heard each other.**
  With a 2 s limit and 30 ms of jitter, nothing passes between peers 0 and 1 and peers 2 and 3 for
  2.02 s. A pair was broken up in 58 of 100 matches, and in none at 2 s or 2.1 s. README.md gives a
  split like this only for two peers whose own packets still get out.
- **Two peers that give up on each other can both be dropped,** as NOTES.md says. It happened when
  both used `give_up` to end the stall from a broken route between them.

### What else was tried, with no bug found

- 600,000 random orders of lost, repeated and late packets among three to five sessions, with
  quitters and at most one dropped peer. Those who stayed never lost each other.
- Ticks of 1 ms to 1 s, limits of 0 and 65,535, costs of 0, and slowdowns of 1% and 100%. Each match
  ran at full speed, with one delay and the same game.
- An hour of play on clocks that drift by up to 0.5% each way. Nobody stalled, or got more than a
  tick ahead.
- A session of 256 peers, half of them gone. Its advice and reports took under 1 ms a turn.
