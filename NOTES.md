# Notes

## Open questions about the spec
- **May two games that are driven by frames leave a lead of up to a tick alone, as three may?** The
  ticket allows it only for three or more. But at frame rates near the tick rate, such as 61 a
  second, two also waited for each other for good, against rule 7. So it goes by whether a game is
  driven by frames, and not by how many peers it has. Other games still leave only half a tick.

## Rules that must always hold
1. Every tick gets exactly one input from me, even when the delay grows or shrinks, and whatever I
   say about my guesses.
2. I'm never told to run beyond the prediction limit.
3. If I'm behind all the others, as their reports show it, I'm never slowed for pacing.
4. If I'm ahead, I'm slowed gently: no tick gets more than a small wait.
5. The game never locks up: once the inputs that were sent arrive, whoever is furthest behind runs.
6. We all change to the same delay, at a tick named in advance, and within the limits that we set.
   The cases in which some of us may switch on another tick are listed below.
7. On a steady network, a match whose machines keep up returns to full speed, whether or not it's
   driven by frames.
8. A report with another match number changes nothing in my session.
9. Those who play on together agree on each leaver's last input, whatever is lost and whoever else
   leaves.
10. No input for a tick that I was told is confirmed is ever changed or taken back.
11. With the silence limit set, if nobody who stays hears a peer and they all hear each other, it's
    dropped and play goes on.
12. A peer that has quit, was dropped or hears nobody never makes the others drop each other.
13. Giving up is final. I take no more reports or inputs from that peer, get no waits on its
    account, and ignore the delay that it wanted. Its inputs hold me to the prediction limit until
    its drop is settled.
14. The tick from which I must keep the others' inputs never goes back, and I'm never asked to pass
    on an earlier one.
15. A quitter's farewell leaves no gap after the inputs that its recipient had acknowledged.
16. No input that a game gives after quitting ever counts in the others' game.
17. When one game alone gives up on peers, however many, it and those that it kept never drop each
    other because of that.
18. Peers that stop hearing all the rest never make the rest drop each other, so long as the rest
    hear each other.

## Other rules that a user would notice
- Everyone starts at tick 0 and reports to everyone else. Nobody can join later.
- A peer that's about to drop us, since it has sided with someone who did, is gone for the reason
  `:gave_up_on_us`.
- Until a drop is settled, reports may list who was staying with each leaver. When 256 peers split
  in half, that makes them about 18 KB for a few turns.
- A quitter's farewell brings its inputs whatever the reason that we then give for dropping it.
- Apart from those inputs, a peer that quits looks the same as one that has dropped all the others.
- A peer that gives up on the others for silence before it reads their farewells never learns that
  it was dropped. That happens if all that was sent to it during a long freeze is lost.
- The time that inputs take while a drop is being settled doesn't count toward the delay.
- The package times round trips itself, from times that the reports echo. So they include the time
  that reports spend in queues.
- All peers share one delay, which is the longest that any of them wants.
- The first input also fills the ticks before the first delay.
- Who's behind is judged from reports, each taken to have traveled for half a round trip. Where they
  leave doubt, we don't slow the peer. One that's really last can still be slowed if every recent
  report from some peer took more than a tick longer to reach it than its own took the other way, or
  for as long as it takes to hear that the others have leapt ahead.
- With three or more peers, the routes are checked against each other. As much of a lead as that
  puts down to a lopsided route is left alone, and `lead(now)` leaves it out.
- If that's over half a tick on any of our routes, we get no wait while some peer's newest report
  says that it can't run its next tick without more of our inputs.
- A network is too slow for full speed if the routes round some pair or ring of peers average more
  than `max_delay` plus `prediction_limit` ticks, or come within a tick of that. Stalls can then go
  on, and waits too.
- In calm play round a lopsided ring of about five peers or more, whose routes come within a
  millisecond of what the delay and the prediction limit cover, a brief stall can pass round for
  good. Nobody gets a wait, and it has cost up to 0.5% of speed. No delay is added for it.
- Under jitter, a small wait can still come now and then, less and less often.
- Pacing is by the slowest peer, and goes by the least lead that its recent reports show. Those are
  at least the last 16 that timed a round trip, and span at least two round trips. There's no pacing
  until there are that many.
- A game is taken to be driven by frames, for the rest of the match, once it has asked for ticks
  sooner after the last than its advice said, by more than an eighth of a tick in all.
- A stall isn't pacing. A peer that's behind can still stall for want of inputs.
- A peer wants a longer delay after three reviews in a row call for one, and a shorter one after
  five. A change has to save at least a quarter of a tick's cost.
- A game that's driven by frames also allows for the most that any tick needed in each of its last
  40 reviews, if that's within two ticks of the least that one needs now. So its delay takes 45
  reviews to follow a small fall in latency.
- If frames slip past ticks more slowly than that, as they do at 59.99 a second, the delay can come
  down by a tick between peaks. If it only just covers the latency, the next peak then brings a
  brief stall.
- While a peer is plainly behind us, and for 60 ticks and three round trips after any machine loses
  time, lateness counts for no more than half our longest round trip plus half a tick. So the delay
  follows the latency and not the machines. If the other routes show that one takes over half a tick
  more than half its round trip, that extra counts too.
- A peer is plainly behind us if it says so, and our own lead is over a quarter of a tick more than
  pacing leaves alone.
- A machine loses time when it falls behind its own schedule by over half a tick more than a frame
  or a tick, whichever is longer, at once or bit by bit. Stalls and waits don't count.
- Hiccups that are shorter than that count as lateness. So the delay of a game that's driven by
  frames and keeps freezing can still move by a tick or two.
- While everyone is stalling for want of delay, a lead can't be told from a slow route. So the first
  change may be to twice the delay that's needed, until five reviews have called for less.
- How often guesses are wrong is taken to be one in ten at first. It's learned from rollbacks, and
  from `note_guess`, each call of which weighs as much as one tick that was run on a guess. It's one
  rate for all peers, so one restless player can keep the delay up, however near it is.
- A proposal names a tick about three prediction limits and three delays ahead. Of two rivals the
  later wins, or else the longer. No new one is made until everyone has switched to the last.
- That's enough notice for one peer to leave while it spreads. If several leave at once, if a
  peer that was removed or given up on goes on playing with some of the others, or if reports travel
  apart from inputs, peers may switch on different ticks. Those who play on together still end up
  with one delay, and each tick still gets one input from each.
- A proposal that's heard after its tick takes effect at once.
- Peers are trusted. A report is refused if it acknowledges inputs that we haven't given, is beyond
  the prediction limit or has a delay outside our limits, but a peer that lies can still slow a
  game, or have another dropped. Catching damaged packets is the game's job: a report that names a
  far-off tick stops the delay from ever changing.
- A delay or a prediction limit can be at most 65,535 ticks.
