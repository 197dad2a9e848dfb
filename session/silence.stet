// Notices which peers are missing, and gives up on them once nobody else hears them either.
part of lockstep

// Returns how long it is since a peer's newest report was heard, or else since the session started.
// It's none if the peer isn't with us.
pub fn Session.silence(self, peer: Peer, now: MonotonicTime) -> Duration? {
  now - @started - (try @links.get(peer)).heard_at()
}

fn Session.missing(self, time: Duration) -> Set<Peer> {
  claim every peer: Peer { result.has(peer) == @is_missing(peer, time) }

  var missing = Set<Peer>()
  for peer, link in @links {
    if link.is_missing(time, @settings) { missing.add(peer) }
  }

  missing
}

fn Session.give_up_on_silent(edit self, time: Duration) {
  claim @only_gives_up(old self) and @owes_the_same(old self) and @has_same_stayers(old self)
  claim every peer, _ in old @links { @has(peer) == not (old self).is_lost(peer, time) }
  claim if @settings.silence_limit is none { identical(self, old self) }

  // It's all of them or none. Those that are left out might hear the rest, and would follow us in
  // dropping them.
  missing = @missing(time)
  if missing.is_empty() or not @is_heard_by_nobody(missing) { return }

  for peer in missing {
    invariant @only_gives_up(old self) and @owes_the_same(old self) and @has_same_stayers(old self)
    invariant every other, _ in old @links {
      @has(other) == (_rest.has(other) or not missing.has(other))
    }

    @part_with(peer, :fell_silent)
  }
}

// If we've stopped hearing someone, its last report may tell of an outage that's long over. So a
// report counts against a peer only if we heard it after that peer went missing.
fn Session.is_heard_by_nobody(self, missing: Set<Peer>) -> Bool {
  @links.all(
    (other, witness) => missing.has(other) or @links.all((peer, link) => {
      not missing.has(peer)
        or (witness.reports_missing(peer) and link.is_missing(witness.heard_at(), @settings))
    })
  )
}
