// What we keep of a peer that's no longer with us.
import ./settings { Peer, Slots, Tick }

// - `fell_silent`: it was missing, and nobody that we could hear still heard it.
// - `our_choice`: our game gave up on it.
// - `others_choice`: someone who was staying with us gave up on it.
// - `gave_up_on_us`: it dropped us, went with someone who did, or quit.
// - `removed`: our game removed it by hand.
pub type Reason = fell_silent | our_choice | others_choice | gave_up_on_us | removed

pub data Departure {
  reason: Reason,

  // We have its inputs for all ticks before this one.
  received: Tick,

  // The peers that were staying with it, if the news that parted us said so.
  stayers: Set<Peer> = Set(),

  // If it was with us when we quit, these are the inputs of ours that it hadn't acknowledged.
  owed: Slots? = none,

  // Until its drop is settled, its inputs still hold us to the prediction limit.
  is_settled: Bool = false,
}
