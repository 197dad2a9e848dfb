# Notes

README.md explains the words that are used here. "I" am one peer's game.

## Rules that must always hold
1. **One input for each tick.** Every tick gets exactly one input from me, even when the delay grows
   or shrinks.
2. **The prediction limit.** I'm never told to run beyond it. A leaver's inputs hold me to it until
   its drop is settled.
3. **Fair pacing.** If I'm behind all the others, as their reports show it, I'm never slowed for
   pacing. If I'm ahead, I'm slowed gently: no tick gets more than a small wait.
4. **No lockup.** Once the inputs that were sent arrive, whoever is furthest behind runs.
5. **Full speed.** On a steady network, a match whose machines keep up returns to full speed,
   whether or not it's driven by frames. The exceptions are under [Pacing](#pacing).
6. **The same delay.** We all change to the same delay, at a tick named in advance, and within the
   limits that we set. The exceptions are under [Changing the delay](#changing-the-delay).
7. **Other matches.** A report with another match number changes nothing in my session.
8. **History stands.** No input for a tick that I was told is confirmed is ever changed or taken
   back. The tick from which I must keep the others' inputs never goes back, and I'm never asked to
   pass on an earlier one.
9. **Giving up.** With the silence limit set, if nobody who stays hears a peer and they all hear
   each other, it's dropped and play goes on. Giving up is final: I take no more reports or inputs
   from that peer, get no waits on its account, and ignore the delay that it wanted.
10. **The same last input.** Those who play on together agree on each leaver's last input, whatever
    is lost and whoever else leaves.
11. **Staying together.** Those who stay never drop each other on account of those who go. That
    covers a peer that has quit, was dropped or hears nobody, any number that one game alone gives
    up on, and, so long as the rest hear each other, any number that stop hearing all the rest.
12. **A quitter's inputs.** A quitter's farewell leaves no gap after the inputs that its recipient
    had acknowledged, and no input that a game gives after quitting ever counts in the others' game.

## Other rules that a user would notice

### The match
- Everyone starts at tick 0 and reports to everyone else. Nobody can join later.
- The first input also fills the ticks before the first delay.
- A delay or a prediction limit can be at most 65,535 ticks.
- Peers are trusted. A report is refused if it acknowledges inputs that we haven't given, is beyond
  the prediction limit or has a delay outside our limits. But a peer that lies can still slow a game
  or have another dropped, and a damaged report that names a far-off tick stops the delay from ever
  changing.

### Pacing
- The package times round trips itself, from times that the reports echo. So they include the time
  that reports spend in queues.
- Pacing is by the slowest peer, and goes by the least lead that its recent reports show. Those are
  at least the last 16 that timed a round trip, and span at least two round trips. There's no pacing
  until there are that many.
- Where reports leave doubt, we don't slow a peer. One that's really last can still be slowed if
  every recent report from some peer took more than a tick longer to reach it than its own took the
  other way, or for as long as it takes to hear that the others have leapt ahead.
- A stall isn't pacing. A peer that's behind can still stall for want of inputs.
- As much of a lead as the check of routes puts down to a lopsided one is left alone, and
  `lead(now)` leaves it out. If that's over half a tick on any of our routes, we get no wait while
  some peer's newest report says that it can't run its next tick without more of our inputs.
- A game is taken to be driven by frames, for the rest of the match, once it has asked for ticks
  sooner after the last than its advice said, by more than an eighth of a tick in all.
- Under jitter, a small wait can still come now and then, less and less often.
- A network is too slow for full speed if the routes round some pair or ring of peers average more
  than `max_delay` plus `prediction_limit` ticks, or come within a tick of that. Stalls can then go
  on, and waits too.
- In calm play round a lopsided ring of about five peers or more, whose routes come within a
  millisecond of what the delay and the prediction limit cover, a brief stall can pass round for
  good. Nobody gets a wait, and it has cost up to 0.5% of speed. No delay is added for it.
- If frames slip past ticks very slowly, as they do at 59.99 a second, the delay can come down by a
  tick between the peaks that they bring. If it only just covers the latency, the next peak then
  brings a brief stall.

### Choosing the delay
- A peer wants a longer delay after three reviews in a row call for one, and a shorter one after
  five. A change has to save at least a quarter of a tick's cost.
- How often guesses are wrong is taken to be one in ten at first. It's learned from rollbacks, and
  from `note_guess`, each call of which weighs as much as one tick that was run on a guess. It's one
  rate for all peers, so one restless player can keep the delay up, however near it is.
- A game that's driven by frames also allows for the most that any tick needed in each of its last
  40 reviews, if that's within two ticks of the least that one needs now. So its delay takes 45
  reviews to follow a small fall in latency.
- While a peer is plainly behind us, and for 60 ticks and three round trips after any machine loses
  time, lateness counts for no more than half our longest round trip plus half a tick. If the other
  routes show that one takes over half a tick more than half its round trip, that extra counts too.
  - A peer is plainly behind us if it says so, and our own lead is over a quarter of a tick more
    than pacing leaves alone.
  - A machine loses time when it falls behind its own schedule by over half a tick more than a frame
    or a tick, whichever is longer, at once or bit by bit. Stalls and waits don't count. Shorter
    hiccups count as lateness, so the delay of a game that's driven by frames and keeps freezing can
    still move by a tick or two.
- The time that inputs take while a drop is being settled doesn't count toward the delay.
- While everyone is stalling for want of delay, a lead can't be told from a slow route. So the first
  change may be to twice the delay that's needed, until five reviews have called for less.

### Changing the delay
- A proposal names a tick about three prediction limits and three delays ahead. Of two rivals the
  later wins, or else the longer. No new one is made until everyone has switched to the last, and
  one that's heard after its tick takes effect at once.
- That's enough notice for one peer to leave while it spreads. If several leave at once, if a peer
  that was removed or given up on goes on playing with some of the others, or if reports travel
  apart from inputs, peers may switch on different ticks. Those who play on together still end up
  with one delay.

### Leavers
- A report that's refused, repeated or overtaken doesn't end a silence.
- For a peer that was with us when we quit, `unacknowledged(peer)` stays as it was, unless we remove
  it. For one that we gave up on in any other way it's empty, even if we then quit.
- A peer that's about to drop us, since it has sided with someone who did, is gone for the reason
  `:gave_up_on_us`. A peer that quits looks like one that has dropped all the others.
- `hear_farewell` takes the inputs that come with it unless they'd leave a gap, whatever the reason
  that we then give for dropping their sender. If it fails, it changes nothing.
- A peer that gives up on the others for silence before it reads their farewells never learns that
  it was dropped. That happens if all that was sent to it during a long freeze is lost.
- Until a drop is settled, reports may list who was staying with each leaver. When 256 peers split
  in half, that makes them about 18 KB for a few turns.
