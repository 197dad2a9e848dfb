// How a session notices that a peer has gone.
part of lockstep

// Returns how long it is since a peer's newest report was heard, or else since the session started.
// It's none if the peer isn't with us.
pub fn Session.silence(self, peer: Peer, now: MonotonicTime) -> Duration? {
  now - @started - (try @links.get(peer)).heard_at()
}

fn Session.missing(self, time: Duration) -> Set<Peer> {
  var missing = Set<Peer>()
  for peer, link in @links {
    if link.is_missing(time, @settings) { missing.add(peer) }
  }

  missing
}
