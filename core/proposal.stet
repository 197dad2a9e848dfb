// How peers agree on a new delay, with no leader and no votes.
//
// Anyone may propose, and every report carries the best proposal that its sender knows of. So all
// peers end up with the same one, whatever is lost. To have them switch on the same tick too, a
// proposal names a tick that nobody can reach without hearing of it, and of all its rivals.
import ./settings { Settings, Tick, Ticks, later_tick }

// Proposes that everyone use this delay, beginning with the advice for `from_tick`.
pub data Proposal { from_tick: Tick, delay: Ticks }

// The later proposal wins, or the longer delay if they name the same tick.
pub fn Proposal.beats(self, other: Proposal) -> Bool {
  claim result
    == if @from_tick == other.from_tick {
      @delay > other.delay
    } else {
      @from_tick > other.from_tick
    }

  (@from_tick, @delay) > (other.from_tick, other.delay)
}

// Returns the tick for a proposal to name, if its maker has filled the slots before `next_slot`,
// and everyone is using `delay`.
pub fn first_safe_tick(next_slot: Tick, delay: Ticks, settings: Settings) -> Tick {
  // A peer can fill this many slots beyond the inputs that it has from another.
  reach = settings.prediction_limit + delay + 1

  // The proposal travels with all our later inputs, so a peer that hasn't heard it makes any rival
  // by this slot.
  rival_slot = later_tick(next_slot, reach)

  // If that peer leaves, its rival may reach just one of those who stay, who passes it on by this
  // slot.
  relay_slot = later_tick(rival_slot, reach)

  // Later inputs carry the winner. Without them, everyone stalls on the tick before this one.
  later_tick(relay_slot, settings.prediction_limit + 1)
}
