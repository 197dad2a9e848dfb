// The one message that peers send each other.
import bytes { Bytes }
import ./proposal { Proposal }
import ./settings { Peer, Tick, Ticks }

// A report says how things stand, and not what has changed, so it may be lost, repeated or
// overtaken.
pub data Report {
  match_number: Int = 0,

  // The next tick that the sender will run, and how soon it expects to.
  tick: Tick,
  due_in: Duration,

  // Whether the sender is plainly behind the recipient, which makes its inputs late.
  is_trailing: Bool,

  // Whether the sender's machine has lately frozen or run too slowly, which makes inputs late.
  has_lost_time: Bool = false,

  // The sender has the recipient's inputs for all ticks before this one.
  received: Tick,

  // The latest round trip that the sender measured to the recipient.
  round_trip: Duration?,

  // When this was sent, counted from the start of the sender's session.
  sent_at: Duration,

  // The `sent_at` of the recipient's newest report, plus the time that the sender has held it. The
  // recipient takes this from its own clock to get a round trip, so the clocks needn't agree.
  echo: Duration?,

  // When the peers' sessions started, on average, by the sender's reckoning and counted from the
  // start of its own.
  mean_start: Duration?,

  // The delay that would suit the sender best.
  wanted_delay: Ticks,

  // The best proposal that the sender has made or heard of. It may be in effect already.
  proposal: Proposal,

  // The peers that are still with the sender, but have been silent for the limit or longer.
  missing: Set<Peer> = Set(),

  // The peers that are no longer with the sender. They stay here for the rest of the match.
  gone: Map<Peer, Notice> = Map(),

  // Whether the recipient is in `gone`. Nothing but `match_number` and `gone` then counts.
  is_farewell: Bool = false,
}

// How a peer came to leave the sender, who has its inputs for all ticks before `received`.
pub data Notice {
  parting: Parting,
  received: Tick,

  // Until its drop is settled, the peers that the sender takes to be staying with it.
  stayers: Set<Peer> = Set(),
}

// Says which side gave up first, and which side the recipient is on. A side may be several peers,
// so the sender or the leaver may only have followed someone else. session/sides.stet has the rule.
//
// - `given_up`: the sender's side gave up first, and the recipient is on it.
// - `dropped_sender`: the leaver's side gave up first, and the recipient is on it.
// - `dropped_both`: the leaver's side gave up first, and the recipient is on the sender's.
// - `given_up_with_recipient`: the sender's side gave up first, and the recipient is on the
//   leaver's.
// - `removed`: the sender's game removed the leaver by hand, so there are no sides.
//
// The cases are declared in the order that they were added, since games can see that order in
// `Parting.all`. A report's bytes go by their names.
pub type Parting = given_up | dropped_sender | dropped_both | removed | given_up_with_recipient

pub Report is Bytes
