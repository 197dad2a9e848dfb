// What we keep of a peer that's no longer with us.
import ./report { Notice, Parting }
import ./settings { Peer, Slots, Tick }

// - `fell_silent`: it was missing, and nobody that we could hear still heard it.
// - `our_choice`: our game gave up on it.
// - `others_choice`: someone who was staying with us gave up on it.
// - `gave_up_on_us`: it dropped us, or quit.
// - `removed`: our game removed it by hand.
pub type Reason = fell_silent | our_choice | others_choice | gave_up_on_us | removed

pub data Departure {
  reason: Reason,

  // We have its inputs for all ticks before this one.
  received: Tick,

  // If it gave up on us, these are the peers of ours that it was staying with.
  stayers: Set<Peer> = Set(),

  // If it was with us when we quit, these are the inputs of ours that it hadn't acknowledged.
  owed: Slots? = none,

  // Until then, its inputs still hold us to the prediction limit.
  is_settled: Bool = false,
}

pub fn Departure.notice_for(self, recipient: Peer) -> Notice {
  parting: Parting = match @reason {
    :fell_silent | :our_choice | :others_choice => :given_up
    :gave_up_on_us => if @stayers.has(recipient) { :dropped_sender } else { :dropped_both }
    :removed => :removed
  }

  Notice { parting, received: @received }
}
