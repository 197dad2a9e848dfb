# Notes

## Open questions about the spec
- **What does "behind all the others" mean, when news of the others is always late?** No peer can
  know where the others are at this instant. We judge by their reports, and take each report to have
  traveled for half a round trip. Where the reports leave doubt, we don't slow the peer.
- **Is the delay shared, or does each peer have its own?** We share one, since the spec has peers
  propose it to each other. It's the longest that any peer wants.

## Rules that must always hold
1. Every tick gets exactly one input from me, even when the delay grows or shrinks.
2. I'm never told to run beyond the prediction limit.
3. If I'm behind all the others, I'm never slowed for pacing.
4. If I'm ahead, I'm slowed gently: no tick gets more than a small wait.
5. The game never locks up: once the inputs that were sent arrive, whoever is furthest behind runs.
6. We all change to the same delay, at a tick named in advance, and within the limits that we set.
