// Counts everyone's inputs: the slots that we fill, those that have arrived, and those that hold us
// to the prediction limit.
part of lockstep

// A longer delay makes one input fill several slots. After a shorter one, the slots are already
// filled for a few ticks.
fn Session.fill_slots(edit self, time: Duration) -> Slots {
  start = @next_slot
  @next_slot = max(start, later_tick(@tick, @delay + 1))
  for tick in start..@next_slot { @meter.note_slot(tick, @tick, time) }
  Slots { start, end: @next_slot }
}

// Records that you have a peer's inputs for all ticks before `end`, with no gaps. A lower number
// than before changes nothing.
pub fn Session.note_inputs(edit self, peer: Peer, end: Tick) fails Refusal {
  claim fails == not (old self).has(peer)
  claim @changes_only_link(peer, old self)
  claim @received_from(peer) == (old self).received_from(peer).map(before => max(before, end))
  claim @acknowledged_by(peer) == (old self).acknowledged_by(peer)

  edit link = @links.get(peer) else fail :unknown_peer
  link.note_inputs(end)
}

// Returns the ticks whose inputs a peer may still lack. Send them all in each packet, and a lost
// packet needs no retry. A peer that we've given up on gets none, unless that was by quitting. It
// then gets those that it hadn't acknowledged when we quit, and no later ones.
pub fn Session.unacknowledged(self, peer: Peer) -> Slots fails Refusal {
  claim fails == not (@has(peer) or @has_given_up_on(peer))
  claim if succeeds {
    if @owed_to(peer) is some(owed) {
      result == owed
    } else {
      result.start == (@acknowledged_by(peer) else @next_slot) and result.end == @next_slot
    }
  }

  if @has_given_up_on(peer) {
    return @gone[peer].owed else Slots { start: @next_slot, end: @next_slot }
  }

  link = @links.get(peer) else fail :unknown_peer
  Slots { start: link.acknowledged, end: @next_slot }
}

// Returns the first tick that anyone's input is missing for. No earlier tick will be guessed at
// again.
pub fn Session.confirmed(self) -> Tick {
  claim result <= @next_slot and every peer: Peer { result <= (@awaited_from(peer) else result) }
  claim result == @next_slot or any peer: Peer { @awaited_from(peer) == result }

  min(@next_slot, @least_received() else @next_slot)
}

// Lists the peers whose inputs have to arrive, or whose drop has to be settled, before the next
// tick can run.
pub fn Session.waiting_for(self) -> List<Peer> {
  claim every peer: Peer {
    result.has(peer)
      == (@awaited_from(peer) is some(end) and @tick >= end + @settings.prediction_limit)
  }

  @links.filter_map((peer, link) => if @is_stalled_by(link.received) { peer } else { none })
    + @gone.filter_map((peer, leaver) => {
      if not leaver.is_settled and @is_stalled_by(leaver.received) { peer } else { none }
    })
}

// Returns the first tick that we await anyone else's input for.
fn Session.least_received(self) -> Tick? {
  claim every peer: Peer {
    if @awaited_from(peer) is some(end) { result is some(least) and least <= end }
  }

  claim result is none or any peer: Peer { @awaited_from(peer) == result }

  var least: Tick? = none
  for _, link in @links {
    invariant every peer, done in @links {
      _rest.has(peer) or (least is some(end) and end <= done.received)
    }

    least = min(least else link.received, link.received)
  }

  for _, leaver in @gone {
    invariant every peer: Peer {
      if @awaited_from(peer) is some(end) {
        _rest.has(peer) or (least is some(lowest) and lowest <= end)
      }
    }

    if not leaver.is_settled { least = min(least else leaver.received, leaver.received) }
  }

  least
}

fn Session.is_stalled_by(self, received: Tick) -> Bool {
  @tick >= received + @settings.prediction_limit
}
